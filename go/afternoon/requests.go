package main

import (
	"cmp"
	"fmt"
	"math/rand/v2"
	"slices"
	"strings"
	"time"
)

const workers = 40

type customer struct {
	name   string
	weight uint32
	story  string
}

var customers = []customer{
	{"studio", 4, "10,000 frames at noon, and a preview every 20 minutes in a second batch"},
	{"agency", 2, "150 frames every 45 minutes, and cancels one batch"},
	{"architect", 2, "one still that takes an hour"},
	{"painter", 1, "60 frames of a minute each, at 13:00"},
	{"slicer", 1, "the same work as the painter, in 3,600 tiles"},
	{"student", 1, "a preview every 20 minutes"},
}

// The studio's second batch. Every other job is in its customer's batch with the empty name.
const previews = "previews"

// row names the line of the report that a job counts in.
func row(customer, batch string) string { return strings.TrimSpace(customer + " " + batch) }

// A request submits a job, or cancels one. Times are counted from noon.
type request struct {
	at       time.Duration
	customer string
	batch    string
	id       string
	cost     time.Duration
	isCancel bool
}

// busyAfternoon makes up an afternoon's requests, in order of time. They're the same on every run.
func busyAfternoon() []request {
	const second, minute = time.Second, time.Minute
	random := rand.New(rand.NewPCG(12, 0))
	var requests []request
	submit := func(at time.Duration, name string, count int, least, most time.Duration) []request {
		for range count {
			cost := least + time.Duration(random.Int64N(int64((most-least)/second)+1))*second
			id := fmt.Sprint(name, "-", len(requests))
			requests = append(requests, request{at: at, customer: name, id: id, cost: cost})
		}
		return requests[len(requests)-count:]
	}

	submit(0, "studio", 10_000, 30*second, 70*second)
	submit(20*minute, "architect", 1, time.Hour, time.Hour)
	submit(time.Hour, "painter", 60, minute, minute)
	submit(time.Hour, "slicer", 3600, second, second)
	for at := 5 * minute; at < 4*time.Hour; at += 20 * minute {
		submit(at, "student", 1, 10*second, 30*second)
	}
	for at := 15 * minute; at < 4*time.Hour; at += 45 * minute {
		submit(at, "agency", 150, 40*second, 80*second)
	}

	// The agency notices a wrong logo two minutes too late.
	for _, job := range submit(130*minute, "agency", 150, 40*second, 80*second) {
		requests = append(requests, request{at: job.at + 2*minute, id: job.id, isCancel: true})
	}

	for at := 10 * minute; at < 4*time.Hour; at += 20 * minute {
		submit(at, "studio", 1, 10*second, 30*second)[0].batch = previews
	}

	slices.SortStableFunc(requests, func(a, b request) int { return cmp.Compare(a.at, b.at) })
	return requests
}
