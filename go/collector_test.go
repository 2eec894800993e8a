package fairturns

import (
	"fmt"
	"runtime"
	"sync"
	"testing"
	"time"
)

// These tests make calls while Go collects garbage. If the collector finds a pointer that isn't one,
// it ends the process, and so the tests.

var garbage []byte

// underCollection repeats some work on a new farm, beside a goroutine that keeps the collector busy.
func underCollection(t *testing.T, work func(t *testing.T, farm *Scheduler)) {
	length := 2 * time.Second
	if *slow {
		length = 30 * time.Second
	}
	for name, disturb := range map[string]func(){
		"allocating": func() { garbage = make([]byte, 64<<10) },
		"collecting": runtime.GC,
	} {
		t.Run(name, func(t *testing.T) {
			var neighbor sync.WaitGroup
			defer neighbor.Wait()
			end := time.Now().Add(length)
			neighbor.Add(1)
			go func() {
				defer neighbor.Done()
				for time.Now().Before(end) {
					disturb()
				}
			}()
			farm := farmOf(t, map[string]uint32{"ann": 1})
			for time.Now().Before(end) {
				work(t, farm)
			}
		})
	}
}

// serveRequests runs forty requests, each on a goroutine of its own, under a lock.
func serveRequests(request func(id string)) {
	var lock sync.Mutex
	var requests sync.WaitGroup
	for i := range 40 {
		requests.Add(1)
		go func() {
			defer requests.Done()
			lock.Lock()
			defer lock.Unlock()
			request(fmt.Sprint("frame-", i))
		}()
	}
	requests.Wait()
}

func TestAnIdleFarmUnderCollection(t *testing.T) {
	underCollection(t, func(t *testing.T, farm *Scheduler) {
		serveRequests(func(id string) {
			farm.Submit("ann", id, time.Second)
			farm.Next()
			farm.Forget(id)
		})
		for range 1000 {
			if job, ok := farm.Next(); ok {
				t.Fatalf("an idle farm handed out %v", job)
			}
		}
	})
}
