// The Go side of legacy.stet. stet adds its types and a main function to this package.
package main

import (
	"sort"

	"fewerbuses/dispatch"
)

func FirstAvailable(service Service) [][]Int {
	work := convert(service)
	return work.rules.FirstAvailableWith(work.trips, work.canVisit)
}

func EarliestFollowers(service Service, queues [][]Int) [][]Int {
	work := convert(service)
	followers := make([][]Int, len(work.trips))
	for index, first := range work.trips {
		for _, queue := range queues {
			// A bus that's in time for one departure is in time for the stop's later ones.
			at := sort.Search(len(queue), func(at int) bool {
				return work.rules.CanFollow(first, work.trips[queue[at]])
			})
			if at < len(queue) {
				followers[index] = append(followers[index], queue[at])
			}
		}
	}
	return followers
}

func MissedPullOuts(service Service, pullOuts []Int) []Int {
	work := convert(service)
	missed := make([]Int, len(work.trips))
	for first := range missed {
		missed[first] = sort.Search(len(pullOuts), func(at int) bool {
			return work.canVisit(first, pullOuts[at])
		})
	}
	return missed
}

func Accepts(service Service, days [][]Int) bool {
	work := convert(service)
	for _, day := range days {
		for at := 1; at < len(day); at++ {
			if !work.canFollow(day[at-1], day[at]) {
				return false
			}
		}
	}
	return true
}

// A Service in the old module's types.
type timetable struct {
	rules dispatch.Rules
	trips []dispatch.Trip

	// With no depot this is nil, which spares the old assignment a call for each bus that it tries.
	canVisit func(first, second int) bool
}

func (work *timetable) canFollow(first, second int) bool {
	return work.rules.CanFollow(work.trips[first], work.trips[second]) ||
		work.canVisit != nil && work.canVisit(first, second)
}

func convert(service Service) *timetable {
	rules := dispatch.Rules{
		EmptyMinutes:    make(map[dispatch.Leg]int64, len(service.EmptyRuns)),
		RecoveryMinutes: int64(service.Recovery),
	}
	for _, run := range service.EmptyRuns {
		leg := dispatch.Leg{From: dispatch.Stop(run.From), To: dispatch.Stop(run.To)}
		rules.EmptyMinutes[leg] = int64(run.Minutes)
	}
	work := &timetable{rules: rules, trips: asTrips(service.Journeys)}
	if roundTrips := asTrips(service.RoundTrips); len(roundTrips) > 0 {
		work.canVisit = func(first, second int) bool {
			return rules.CanFollow(roundTrips[first], roundTrips[second])
		}
	}
	return work
}

func asTrips(journeys []Journey) []dispatch.Trip {
	trips := make([]dispatch.Trip, len(journeys))
	for index, journey := range journeys {
		trips[index] = dispatch.Trip{
			From:    dispatch.Stop(journey.From),
			To:      dispatch.Stop(journey.To),
			Departs: int64(journey.Departs),
			Arrives: int64(journey.Arrives),
		}
	}
	return trips
}
