package main

import (
	"errors"
	"fmt"
	"testing"
	"time"

	"fairturns"
)

func TestTheAfternoon(t *testing.T) {
	first, fair, err := playBoth()
	if err != nil {
		t.Fatal(err)
	}

	// The agency is left out, because some of its canceled batch starts in time under fair turns.
	jobs := map[string]int{"studio": 10_000, "studio previews": 12, "architect": 1, "painter": 60, "slicer": 3600, "student": 12}
	for name, count := range jobs {
		if len(first.waits[name]) != count || len(fair.waits[name]) != count {
			t.Errorf("the %s ran %d and %d jobs of %d", name, len(first.waits[name]), len(fair.waits[name]), count)
		}
	}
	if first.mean("student") < time.Hour || fair.longest("student") > 10*time.Second {
		t.Errorf("the student waited %v and %v", first.mean("student"), fair.longest("student"))
	}
	if wait := fair.mean("studio previews"); wait >= 30*time.Second {
		t.Errorf("the studio's own previews waited %v", wait)
	}
	if wait := fair.longest("architect"); wait > 5*time.Minute {
		t.Errorf("the huge job waited %v", wait)
	}
	if gain := fair.longest("painter") - fair.longest("slicer"); gain.Abs() > 10*time.Second {
		t.Errorf("slicing gained %v", gain)
	}
}

// These are README.md's figures.
func TestTheMeanWaits(t *testing.T) {
	first, fair, err := playBoth()
	if err != nil {
		t.Fatal(err)
	}
	for name, want := range map[string][2]string{
		"studio":          {"1:43:42", "1:57:14"},
		"studio previews": {"1:40:57", "0:00:02"},
		"agency":          {"1:54:47", "0:05:48"},
		"architect":       {"3:11:30", "0:04:29"},
		"painter":         {"2:32:19", "0:06:16"},
		"slicer":          {"2:34:18", "0:06:10"},
		"student":         {"1:45:18", "0:00:02"},
	} {
		if got := [2]string{clock(first.mean(name)), clock(fair.mean(name))}; got != want {
			t.Errorf("the %s waited %v, want %v", name, got, want)
		}
	}
}

// The ratio is the same each time, and only the size of the weights differs.
func TestLargeWeightsDontMakeAPreviewWait(t *testing.T) {
	var requests []request
	for j := range 10_000 {
		requests = append(requests, request{customer: "studio", id: fmt.Sprint(j), cost: 40 * time.Second})
	}
	requests = append(requests, request{at: 10 * time.Minute, customer: "student", id: "preview", cost: 20 * time.Second})

	for _, weight := range []uint32{1, 1_000, 10_000, 1_000_000_000} {
		farm := fairturns.New()
		defer farm.Close()
		if err := errors.Join(farm.SetWeight("studio", 4*weight), farm.SetWeight("student", weight)); err != nil {
			t.Fatal(err)
		}
		got, err := play(farm, requests)
		if err != nil {
			t.Fatal(err)
		}
		if wait := got.longest("student"); wait != 0 {
			t.Errorf("at weights %d and %d the preview waited %v", 4*weight, weight, wait)
		}
	}
}

func TestWaitsAreMeasuredFromSubmission(t *testing.T) {
	var requests []request
	for j := range workers + 1 {
		requests = append(requests, request{at: time.Hour, customer: "ann", id: string(rune(j)), cost: time.Minute})
	}
	got, err := play(&firstCome{}, requests)
	if err != nil || got.longest("ann") != time.Minute || got.end != time.Hour+2*time.Minute {
		t.Errorf("got %v, %v", got, err)
	}
}
