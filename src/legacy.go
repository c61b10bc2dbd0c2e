// The Go side of legacy.stet. stet adds its types and a main function to this package.
package main

import (
	"sort"

	"fewerbuses/dispatch"
)

func FirstAvailable(service Service) [][]Int {
	rules, trips := convert(service)
	return rules.FirstAvailable(trips)
}

func EarliestFollowers(service Service, queues [][]Int) [][]Int {
	rules, trips := convert(service)
	followers := make([][]Int, len(trips))
	for index, first := range trips {
		for _, queue := range queues {
			// A bus that's in time for one departure is in time for the stop's later ones.
			at := sort.Search(len(queue), func(at int) bool {
				return rules.CanFollow(first, trips[queue[at]])
			})
			if at < len(queue) {
				followers[index] = append(followers[index], queue[at])
			}
		}
	}
	return followers
}

func Accepts(service Service, days [][]Int) bool {
	rules, trips := convert(service)
	for _, day := range days {
		for at := 1; at < len(day); at++ {
			if !rules.CanFollow(trips[day[at-1]], trips[day[at]]) {
				return false
			}
		}
	}
	return true
}

func convert(service Service) (dispatch.Rules, []dispatch.Trip) {
	rules := dispatch.Rules{
		EmptyMinutes:    make(map[dispatch.Leg]int64, len(service.EmptyRuns)),
		RecoveryMinutes: int64(service.Recovery),
	}
	for _, run := range service.EmptyRuns {
		leg := dispatch.Leg{From: dispatch.Stop(run.From), To: dispatch.Stop(run.To)}
		rules.EmptyMinutes[leg] = int64(run.Minutes)
	}

	trips := make([]dispatch.Trip, len(service.Journeys))
	for index, journey := range service.Journeys {
		trips[index] = dispatch.Trip{
			From:    dispatch.Stop(journey.From),
			To:      dispatch.Stop(journey.To),
			Departs: int64(journey.Departs),
			Arrives: int64(journey.Arrives),
		}
	}
	return rules, trips
}
