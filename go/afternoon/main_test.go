package main

import (
	"testing"
	"time"
)

func TestTheAfternoon(t *testing.T) {
	first, fair, err := playBoth()
	if err != nil {
		t.Fatal(err)
	}

	// The agency is left out, because some of its canceled batch starts in time under fair turns.
	jobs := map[string]int{"studio": 10_000, "architect": 1, "painter": 60, "slicer": 3600, "student": 12}
	for name, count := range jobs {
		if len(first.waits[name]) != count || len(fair.waits[name]) != count {
			t.Errorf("the %s ran %d and %d jobs of %d", name, len(first.waits[name]), len(fair.waits[name]), count)
		}
	}
	if first.mean("student") < time.Hour || fair.longest("student") > 10*time.Second {
		t.Errorf("the student waited %v and %v", first.mean("student"), fair.longest("student"))
	}
	if wait := fair.longest("architect"); wait > 5*time.Minute {
		t.Errorf("the huge job waited %v", wait)
	}
	if gain := fair.longest("painter") - fair.longest("slicer"); gain.Abs() > 10*time.Second {
		t.Errorf("slicing gained %v", gain)
	}
}

func TestWaitsAreMeasuredFromSubmission(t *testing.T) {
	var requests []request
	for j := range workers + 1 {
		requests = append(requests, request{at: time.Hour, customer: "ann", id: string(rune(j)), cost: time.Minute})
	}
	got, err := play(&firstCome{}, requests)
	if err != nil || got.longest("ann") != time.Minute || got.end != time.Hour+2*time.Minute {
		t.Errorf("got %v, %v", got, err)
	}
}
