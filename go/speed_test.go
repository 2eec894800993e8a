package fairturns

import (
	"fmt"
	"math/rand/v2"
	"testing"
	"time"
)

// These tests run large queues, and time the calls.

// The jobs are queued, a third are canceled in no order, and the rest are handed out.
func runJobs(t *testing.T, jobs, customers int) {
	farm, random := farmOf(t, nil), rand.New(rand.NewPCG(1, 2))
	for c := range customers {
		expect(t, farm.SetWeight(fmt.Sprint(c), uint32(c%5+1)), nil)
	}
	for j := range jobs {
		cost := time.Second + time.Duration(random.Int64N(int64(10*time.Minute)))
		expect(t, farm.Submit(fmt.Sprint(j%customers), fmt.Sprint(j), cost), nil)
	}
	t.Logf("the queues take %d MB", farm.heap.size>>20)
	for _, j := range random.Perm(jobs)[:jobs/3] {
		expect(t, farm.Cancel(fmt.Sprint(j)), nil)
	}
	handedOut, start := 0, time.Now()
	for _, ok := farm.Next(); ok; _, ok = farm.Next() {
		handedOut++
	}
	expect(t, handedOut, jobs-jobs/3)
	t.Logf("Next took %v on average", time.Since(start)/time.Duration(handedOut))
}

func TestAMillionJobs(t *testing.T) {
	for _, customers := range []int{1, 100} {
		t.Run(fmt.Sprint(customers, " customers"), func(t *testing.T) { runJobs(t, 1_000_000, customers) })
	}
}

func TestTenThousandCustomers(t *testing.T) {
	if *slow {
		runJobs(t, 1_000_000, 10_000)
	} else {
		runJobs(t, 20_000, 10_000)
	}
}

func TestTenThousandBatches(t *testing.T) {
	const batches, jobs = 10_000, 30_000
	farm, random := farmOf(t, map[string]uint32{"ann": 1}), rand.New(rand.NewPCG(1, 2))
	for j := range jobs {
		batch := fmt.Sprintf("%036d", j%batches) // It's as long as a UUID.
		cost := time.Second + time.Duration(random.Int64N(int64(10*time.Minute)))
		expect(t, farm.SetBatchWeight("ann", batch, uint32(j%5+1)), nil)
		expect(t, farm.SubmitTo("ann", batch, fmt.Sprint(j), cost), nil)
	}
	expect(t, len(must(farm.Batches("ann"))), batches)
	start := time.Now()
	for range 2_000 {
		expect(t, next(farm).Customer, "ann")
	}
	t.Logf("Next took %v on average", time.Since(start)/2_000)
}

func TestCancelingAHundredThousandJobs(t *testing.T) {
	farm := farmOf(t, map[string]uint32{"ann": 1})
	var ids []string
	for j := range 100_000 {
		ids = append(ids, fmt.Sprint("cut ", j))
		expect(t, farm.SubmitTo("ann", "cut", ids[j], time.Second), nil)
		expect(t, farm.SubmitTo("ann", "kept", fmt.Sprint("kept ", j), time.Second), nil)
	}
	start := time.Now()
	expectList(t, must(farm.CancelBatch("ann", "cut")), ids...)
	took := time.Since(start)
	t.Logf("CancelBatch took %v", took)
	expect(t, took < time.Second, true)
	expectList(t, must(farm.Batches("ann")), Batch{"kept", 1, 100_000, 100_000 * time.Second})
}

func TestMovingBetweenBatchesOfAHundredThousandJobs(t *testing.T) {
	const jobs = 200_000
	farm, random := farmOf(t, map[string]uint32{"ann": 1}), rand.New(rand.NewPCG(1, 2))
	batches, ids := [2]string{"left", "right"}, [2][]string{}
	for j := range jobs {
		ids[j%2] = append(ids[j%2], fmt.Sprint(j))
		expect(t, farm.SubmitTo("ann", batches[j%2], fmt.Sprint(j), time.Second), nil)
	}
	order, start := random.Perm(jobs), time.Now()
	for _, j := range order {
		expect(t, farm.Move(ids[j%2][j/2], batches[1-j%2]), nil)
	}
	took := time.Since(start) / jobs
	t.Logf("Move took %v on average", took)
	expect(t, took < 100*time.Microsecond, true)
	expectList(t, must(farm.CancelBatch("ann", "left")), ids[1]...)
	expectList(t, must(farm.CancelBatch("ann", "right")), ids[0]...)
}

// Each refill takes the turn from a huge job, after every other batch has saved up for that one.
func TestRefillingOneOfAHundredThousandBatches(t *testing.T) {
	const batches, refills = 100_000, 200
	farm := farmOf(t, map[string]uint32{"ann": 1})
	expect(t, farm.SubmitTo("ann", "tiles", "tile", time.Second), nil)
	for j := range batches {
		expect(t, farm.SubmitTo("ann", fmt.Sprint("shot ", j), fmt.Sprint(j), time.Hour), nil)
	}
	quickest := time.Hour
	for range refills {
		expect(t, next(farm).ID, "tile")
		expect(t, farm.Forget("tile"), nil)
		start := time.Now()
		expect(t, farm.SubmitTo("ann", "tiles", "tile", time.Second), nil)
		quickest = min(quickest, time.Since(start))
	}
	t.Logf("a refill took %v at best", quickest)
	expect(t, quickest < 100*time.Microsecond, true)

	// Their savings don't slow Next once they've all been moved to one batch.
	for j := range batches {
		expect(t, farm.Move(fmt.Sprint(j), "film"), nil)
	}
	start := time.Now()
	for range batches + 1 {
		expect(t, next(farm).Customer, "ann")
	}
	expect(t, time.Since(start)/batches < 100*time.Microsecond, true)
}
