// Package dispatch is the authority's old scheduler. It decides whether one trip can follow
// another, and hands each trip to the first available bus.
package dispatch

import (
	"cmp"
	"slices"
)

// Stop numbers a place where trips begin or end.
type Stop int

// Trip is one published journey. Its times are minutes since the service day began.
type Trip struct {
	From, To         Stop
	Departs, Arrives int64
}

// Leg is a drive in one direction between two stops.
type Leg struct {
	From, To Stop
}

// Rules says what a bus has to do between two trips.
type Rules struct {
	// EmptyMinutes has the legs that a bus may drive empty.
	EmptyMinutes map[Leg]int64
	// RecoveryMinutes is the pause that has to follow each trip.
	RecoveryMinutes int64
}

// CanFollow reports whether a bus that has just run first can run second next.
func (rules Rules) CanFollow(first, second Trip) bool {
	spare := second.Departs - first.Arrives - rules.RecoveryMinutes
	if spare < 0 {
		return false
	}
	if minutes, listed := rules.EmptyMinutes[Leg{first.To, second.From}]; listed {
		return minutes <= spare
	}
	return first.To == second.From
}

// FirstAvailable takes the trips in order of departure, and hands each to the lowest-numbered bus
// that can run it next, or else to a new bus. It returns each bus's day, as indexes into trips.
func (rules Rules) FirstAvailable(trips []Trip) [][]int {
	return rules.FirstAvailableWith(trips, nil)
}

// FirstAvailableWith also lets a bus run one trip after another if hasDetour says that it can get
// there some other way. hasDetour is given indexes into trips, and may be nil.
func (rules Rules) FirstAvailableWith(trips []Trip, hasDetour func(first, second int) bool) [][]int {
	order := make([]int, len(trips))
	for index := range order {
		order[index] = index
	}
	slices.SortStableFunc(order, func(a, b int) int {
		return cmp.Compare(trips[a].Departs, trips[b].Departs)
	})

	var days [][]int
	for _, next := range order {
		bus := slices.IndexFunc(days, func(day []int) bool {
			last := day[len(day)-1]
			return rules.CanFollow(trips[last], trips[next]) || hasDetour != nil && hasDetour(last, next)
		})
		if bus < 0 {
			days = append(days, []int{next})
		} else {
			days[bus] = append(days[bus], next)
		}
	}
	return days
}
