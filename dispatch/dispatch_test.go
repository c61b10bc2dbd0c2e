package dispatch

import (
	"reflect"
	"testing"
)

const (
	market Stop = iota
	harbor
	airport
)

var rules = Rules{
	EmptyMinutes:    map[Leg]int64{{market, harbor}: 10, {airport, airport}: 3},
	RecoveryMinutes: 5,
}

func TestCanFollow(t *testing.T) {
	for _, c := range []struct {
		name     string
		end      Stop
		start    Stop
		gap      int64
		expected bool
	}{
		{"just enough to recover", market, market, 5, true},
		{"a minute short of recovering", market, market, 4, false},
		{"just enough to recover and drive", market, harbor, 15, true},
		{"a minute short of recovering and driving", market, harbor, 14, false},
		{"a leg that is only listed the other way", harbor, market, 600, false},
		{"just enough to turn round", airport, airport, 8, true},
		{"a minute short of turning round", airport, airport, 7, false},
		{"a trip that has already left", market, market, -60, false},
	} {
		first := Trip{From: harbor, Departs: 400, To: c.end, Arrives: 430}
		second := Trip{From: c.start, Departs: 430 + c.gap, To: harbor, Arrives: 1400}
		if actual := rules.CanFollow(first, second); actual != c.expected {
			t.Errorf("%s: got %v", c.name, actual)
		}
	}
}

func TestFirstAvailable(t *testing.T) {
	// The first bus is sent to the harbor, although the second is already there. That leaves no
	// bus for the trip from the market.
	days := rules.FirstAvailable([]Trip{
		{From: market, Departs: 50, To: airport, Arrives: 80},
		{From: airport, Departs: 0, To: market, Arrives: 30},
		{From: airport, Departs: 0, To: harbor, Arrives: 30},
		{From: harbor, Departs: 45, To: airport, Arrives: 80},
	})
	if expected := [][]int{{1, 3}, {2}, {0}}; !reflect.DeepEqual(days, expected) {
		t.Errorf("got %v, expected %v", days, expected)
	}
}

func TestDetour(t *testing.T) {
	// No leg leads from the harbor to the market, and only the second bus has a detour.
	days := rules.FirstAvailableWith([]Trip{
		{From: airport, Departs: 0, To: harbor, Arrives: 30},
		{From: airport, Departs: 0, To: harbor, Arrives: 30},
		{From: market, Departs: 50, To: airport, Arrives: 80},
		{From: harbor, Departs: 50, To: airport, Arrives: 80},
	}, func(first, second int) bool { return first == 1 && second == 2 })
	if expected := [][]int{{0, 3}, {1, 2}}; !reflect.DeepEqual(days, expected) {
		t.Errorf("got %v, expected %v", days, expected)
	}
}

func TestNoTrips(t *testing.T) {
	if days := rules.FirstAvailable(nil); len(days) != 0 {
		t.Errorf("got %v", days)
	}
}
