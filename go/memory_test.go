package fairturns

import (
	"fmt"
	"testing"
	"time"
)

// These tests check that the library's heap doesn't grow with what has gone. memory_linux_test.go
// measures the whole process.

func TestMemoryStaysLevelIfJobsAreForgotten(t *testing.T) {
	farm := farmOf(t, map[string]uint32{"ann": 1, "bob": 1})
	expect(t, farm.Submit("bob", "parked", 100*365*24*time.Hour), nil)
	churn := func(from, to int) uint64 {
		for j := from; j < to; j++ {
			done, dropped := fmt.Sprint("done ", j), fmt.Sprint("dropped ", j)
			expect(t, farm.Submit("ann", done, time.Second), nil)
			expect(t, farm.Submit("bob", dropped, time.Second), nil)
			expect(t, next(farm).ID, done)
			expect(t, farm.Cancel(dropped), nil)
			expect(t, farm.Forget(done), nil)
			expect(t, farm.Forget(dropped), nil)
		}
		return uint64(farm.heap.size)
	}
	expect(t, churn(100_000, 101_000), churn(101_000, 200_000))
}

func TestMemoryStaysLevelAsAJobMovesThroughNewBatches(t *testing.T) {
	farm := farmOf(t, map[string]uint32{"ann": 1})
	expect(t, farm.Submit("ann", "a", time.Second), nil)
	wander := func(from, to int) uint64 {
		for j := from; j < to; j++ {
			expect(t, farm.Move("a", fmt.Sprint("shot ", j)), nil)
		}
		return uint64(farm.heap.size)
	}
	expect(t, wander(100_000, 101_000), wander(101_000, 200_000))
}

// Queues jobs in weighted batches. Then it empties and clears those, in each way that there is.
func fillAndEmpty(t *testing.T, farm *Scheduler, customer string, batches []string) {
	for j, batch := range batches {
		expect(t, farm.SetBatchWeight(customer, batch, 2), nil)
		expect(t, farm.SubmitTo(customer, batch, fmt.Sprint(customer, j), time.Second), nil)
	}
	expect(t, farm.SetBatchWeight(customer, "parked", 2), nil)
	expect(t, farm.SubmitTo(customer, "parked", customer, 24*time.Hour), nil)
	must(farm.Batches(customer))
	half := len(batches) / 2
	for j, batch := range batches[:half] {
		if j%2 == 0 {
			expect(t, next(farm).ID, fmt.Sprint(customer, j))
		} else {
			expect(t, farm.Cancel(fmt.Sprint(customer, j)), nil)
		}
		expect(t, farm.SetBatchWeight(customer, batch, 1), nil)
	}
	for _, batch := range batches[half:] {
		must(farm.CancelBatch(customer, batch))
		expect(t, farm.ForgetBatch(customer, batch), nil)
	}
	for j := range batches {
		expect(t, farm.Forget(fmt.Sprint(customer, j)), nil)
	}
}

func TestEmptyBatchesTakeNoMemory(t *testing.T) {
	const jobs = 3_000
	together, apart := make([]string, jobs), make([]string, jobs)
	for j := range apart {
		apart[j] = fmt.Sprint("shot ", j)
	}
	memoryAfter := func(batches []string) int {
		farm := farmOf(t, map[string]uint32{"ann": 1, "bob": 1})

		// The heap's size counts small blocks that it keeps for reuse, so both farms first get those.
		fillAndEmpty(t, farm, "bob", apart)
		fillAndEmpty(t, farm, "ann", batches)
		return int(farm.heap.size)
	}
	if extra := memoryAfter(apart) - memoryAfter(together); extra >= jobs {
		t.Errorf("%d empty batches take %d bytes", jobs, extra)
	}
}
