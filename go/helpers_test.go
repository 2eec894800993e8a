package fairturns

import (
	"flag"
	"slices"
	"testing"
)

// These are the helpers that the tests in the other files share.

var slow = flag.Bool("slow", false, "run the tests that take minutes, as the scripts in slow/ do")

func farmOf(t *testing.T, weights map[string]uint32) *Scheduler {
	farm := New()
	t.Cleanup(farm.Close)
	for customer, weight := range weights {
		expect(t, farm.SetWeight(customer, weight), nil)
	}
	return farm
}

// next returns the zero Job if none is waiting.
func next(farm *Scheduler) Job {
	job, _ := farm.Next()
	return job
}

func expect[T comparable](t *testing.T, got, want T) {
	t.Helper()
	if got != want {
		t.Fatalf("got %v, want %v", got, want)
	}
}

func expectList[T comparable](t *testing.T, got []T, want ...T) {
	t.Helper()
	if !slices.Equal(got, want) {
		t.Fatalf("got %v, want %v", got, want)
	}
}

func must[T any](result T, err error) T {
	if err != nil {
		panic(err)
	}
	return result
}

func refusal[T any](_ T, err error) error { return err }

func panicOf(f func()) (reason any) {
	defer func() { reason = recover() }()
	f()
	return nil
}
