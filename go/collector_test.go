package fairturns

import (
	"fmt"
	"maps"
	"math/rand/v2"
	"runtime"
	"slices"
	"sync"
	"testing"
	"time"
)

// These tests make calls while Go collects garbage. If the collector finds a pointer that isn't one,
// it ends the process, and so the tests.

var garbage []byte

// underCollection repeats some work on a new farm, beside a goroutine that keeps the collector busy.
func underCollection(t *testing.T, work func(t *testing.T, farm *Scheduler)) {
	length := 2 * time.Second
	if *slow {
		length = 30 * time.Second
	}
	for name, disturb := range map[string]func(){
		"allocating": func() { garbage = make([]byte, 64<<10) },
		"collecting": runtime.GC,
	} {
		t.Run(name, func(t *testing.T) {
			var neighbor sync.WaitGroup
			defer neighbor.Wait()
			end := time.Now().Add(length)
			neighbor.Add(1)
			go func() {
				defer neighbor.Done()
				for time.Now().Before(end) {
					disturb()
				}
			}()
			farm := farmOf(t, map[string]uint32{"ann": 1})
			for time.Now().Before(end) {
				work(t, farm)
			}
		})
	}
}

// serveRequests runs forty requests, each on a goroutine of its own, under a lock.
func serveRequests(request func(id string)) {
	var lock sync.Mutex
	var requests sync.WaitGroup
	for i := range 40 {
		requests.Add(1)
		go func() {
			defer requests.Done()
			lock.Lock()
			defer lock.Unlock()
			request(fmt.Sprint("frame-", i))
		}()
	}
	requests.Wait()
}

func TestAnIdleFarmUnderCollection(t *testing.T) {
	underCollection(t, func(t *testing.T, farm *Scheduler) {
		serveRequests(func(id string) {
			farm.Submit("ann", id, time.Second)
			farm.Next()
			farm.Forget(id)
		})
		for range 1000 {
			if job, ok := farm.Next(); ok {
				t.Fatalf("an idle farm handed out %v", job)
			}
		}
	})
}

// Each of these leaves the farm as it found it, and says whether it got the right answers. Between
// them they get every kind of result: a job, a list, an empty one, nothing, and each refusal.
var everyKindOfCall = map[string]func(farm *Scheduler) bool{
	"no job": func(farm *Scheduler) bool {
		job, ok := farm.Next()
		return !ok && job == Job{}
	},
	"a job": func(farm *Scheduler) bool {
		return farm.Submit("ann", "", time.Second) == nil &&
			farm.Submit("ann", "", time.Second) == ErrAlreadySubmitted &&
			farm.Forget("") == ErrStillWaiting &&
			farm.ForgetBatch("ann", "") == ErrStillWaiting &&
			next(farm) == Job{"", "ann", time.Second, ""} &&
			farm.Cancel("") == ErrTooLate &&
			farm.Move("", "shot") == ErrTooLate &&
			farm.Forget("") == nil
	},
	"lists": func(farm *Scheduler) bool {
		return farm.Submit("ann", "a", time.Second) == nil &&
			farm.Move("a", "shot") == nil &&
			slices.Equal(must(farm.Batches("ann")), []Batch{{"shot", 1, 1, time.Second}}) &&
			slices.Equal(must(farm.CancelBatch("ann", "shot")), []string{"a"}) &&
			farm.Submit("ann", "a", time.Second) == ErrAlreadyCanceled &&
			farm.SubmitTo("ann", "shot", "b", time.Second) == ErrBatchCanceled &&
			farm.ForgetBatch("ann", "shot") == nil &&
			farm.Forget("a") == nil
	},
	"no batches": func(farm *Scheduler) bool { return len(must(farm.Batches("ann"))) == 0 },
	"no ids":     func(farm *Scheduler) bool { return len(must(farm.CancelBatch("ann", "gone"))) == 0 },
	"an unknown customer": func(farm *Scheduler) bool {
		return refusal(farm.Batches("bob")) == ErrUnknownCustomer &&
			refusal(farm.CancelBatch("bob", "shot")) == ErrUnknownCustomer &&
			farm.Submit("bob", "a", time.Second) == ErrUnknownCustomer &&
			farm.SetBatchWeight("bob", "shot", 2) == ErrUnknownCustomer &&
			farm.ForgetBatch("bob", "shot") == ErrUnknownCustomer
	},
	"an unknown job": func(farm *Scheduler) bool {
		return farm.Move("a", "shot") == ErrUnknownJob && farm.Status("a") == Unknown
	},
	"bad arguments": func(farm *Scheduler) bool {
		return farm.SetWeight("ann", 0) == ErrWeight &&
			farm.Submit("ann", "a", 0) == ErrCost &&
			farm.Cancel("\xff") == ErrNotUTF8
	},
	"a new farm": func(*Scheduler) bool {
		other := New()
		defer other.Close()
		return other.SetWeight("ann", 1) == nil && next(other) == Job{}
	},
}

// A call finds on the stack whatever the calls before it left there, so this draws them in any order.
func TestEveryKindOfCallUnderCollection(t *testing.T) {
	kinds, random := slices.Sorted(maps.Keys(everyKindOfCall)), rand.New(rand.NewPCG(1, 2))
	underCollection(t, func(t *testing.T, farm *Scheduler) {
		repeatOne := func(times int) {
			kind := kinds[random.IntN(len(kinds))]
			for range times {
				if !everyKindOfCall[kind](farm) {
					t.Errorf("%s: got a wrong answer", kind)
					return
				}
			}
		}
		serveRequests(func(string) { repeatOne(1) })
		repeatOne(1000)
	})
}
