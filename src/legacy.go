// The Go side of legacy.stet. stet adds its types and a main function to this package.
package main

import "fewerbuses/dispatch"

func FirstAvailable(service Service) [][]Int {
	rules, trips := convert(service)
	return rules.FirstAvailable(trips)
}

func Accepts(service Service, days [][]Int) bool {
	rules, trips := convert(service)
	for _, day := range days {
		for at := 1; at < len(day); at++ {
			if !rules.CanFollow(trips[day[at-1]], trips[day[at]]) {
				return false
			}
		}
	}
	return true
}

func convert(service Service) (dispatch.Rules, []dispatch.Trip) {
	rules := dispatch.Rules{
		EmptyMinutes:    make(map[dispatch.Leg]int64, len(service.EmptyRuns)),
		RecoveryMinutes: int64(service.Recovery),
	}
	for _, run := range service.EmptyRuns {
		leg := dispatch.Leg{From: dispatch.Stop(run.From), To: dispatch.Stop(run.To)}
		rules.EmptyMinutes[leg] = int64(run.Minutes)
	}

	trips := make([]dispatch.Trip, len(service.Journeys))
	for index, journey := range service.Journeys {
		trips[index] = dispatch.Trip{
			From:    dispatch.Stop(journey.From),
			To:      dispatch.Stop(journey.To),
			Departs: int64(journey.Departs),
			Arrives: int64(journey.Arrives),
		}
	}
	return rules, trips
}
