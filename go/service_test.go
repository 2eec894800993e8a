package fairturns

import (
	"flag"
	"fmt"
	"math/rand/v2"
	"sync"
	"testing"
	"time"
)

// Customers submit, resend, move and cancel while workers take jobs, all under the service's own lock.
func TestCustomersAndWorkersAtOnce(t *testing.T) {
	const customers, workers, jobsEach = 4, 4, 2000
	farm := farmOf(t, nil)
	var lock sync.Mutex
	locked := func(f func()) { lock.Lock(); defer lock.Unlock(); f() }
	outcomes := map[string]int{} // How often each job was handed out or canceled.
	submitting := customers

	var group sync.WaitGroup
	for c := range customers {
		name := fmt.Sprint("customer ", c)
		expect(t, farm.SetWeight(name, uint32(c+1)), nil)
	}
	for c := range customers {
		group.Add(1)
		go func() {
			defer group.Done()
			name := fmt.Sprint("customer ", c)
			for j := range jobsEach {
				id, batch := fmt.Sprint(c, "/", j), fmt.Sprint("shot ", j%7)
				for range 2 {
					locked(func() { farm.SubmitTo(name, batch, id, time.Duration(j%90+1)*time.Second) })
				}
				if j%4 == 0 {
					locked(func() { farm.Move(id, fmt.Sprint("shot ", j%5)) })
				}
				if j%50 == 0 {
					locked(func() {
						for _, canceled := range must(farm.CancelBatch(name, batch)) {
							outcomes[canceled]++
						}
					})
					locked(func() { farm.ForgetBatch(name, batch) })
				} else if j%3 == 0 {
					locked(func() {
						if farm.Cancel(id) == nil {
							outcomes[id]++
						}
					})
				}
			}
			locked(func() { submitting-- })
		}()
	}
	for range workers {
		group.Add(1)
		go func() {
			defer group.Done()
			for done := false; !done; {
				locked(func() {
					job, ok := farm.Next()
					if ok {
						outcomes[job.ID]++
					}
					done = !ok && submitting == 0
				})
			}
		}()
	}
	group.Wait()

	expect(t, len(outcomes), customers*jobsEach)
	for _, count := range outcomes {
		expect(t, count, 1)
	}
}

var slow = flag.Bool("slow", false, "run the tests that take minutes, as the scripts in slow/ do")

// The jobs are queued, a third are canceled in no order, and the rest are handed out.
func runJobs(t *testing.T, jobs, customers int) {
	farm, random := farmOf(t, nil), rand.New(rand.NewPCG(1, 2))
	for c := range customers {
		expect(t, farm.SetWeight(fmt.Sprint(c), uint32(c%5+1)), nil)
	}
	for j := range jobs {
		cost := time.Second + time.Duration(random.Int64N(int64(10*time.Minute)))
		expect(t, farm.Submit(fmt.Sprint(j%customers), fmt.Sprint(j), cost), nil)
	}
	t.Logf("the queues take %d MB", farm.heap.size>>20)
	for _, j := range random.Perm(jobs)[:jobs/3] {
		expect(t, farm.Cancel(fmt.Sprint(j)), nil)
	}
	handedOut, start := 0, time.Now()
	for _, ok := farm.Next(); ok; _, ok = farm.Next() {
		handedOut++
	}
	expect(t, handedOut, jobs-jobs/3)
	t.Logf("Next took %v on average", time.Since(start)/time.Duration(handedOut))
}

func TestAMillionJobs(t *testing.T) {
	for _, customers := range []int{1, 100} {
		t.Run(fmt.Sprint(customers, " customers"), func(t *testing.T) { runJobs(t, 1_000_000, customers) })
	}
}

func TestTenThousandCustomers(t *testing.T) {
	if *slow {
		runJobs(t, 1_000_000, 10_000)
	} else {
		runJobs(t, 20_000, 10_000)
	}
}

func TestMemoryStaysLevelIfJobsAreForgotten(t *testing.T) {
	farm := farmOf(t, map[string]uint32{"ann": 1, "bob": 1})
	expect(t, farm.Submit("bob", "parked", 100*365*24*time.Hour), nil)
	churn := func(from, to int) uint64 {
		for j := from; j < to; j++ {
			done, dropped := fmt.Sprint("done ", j), fmt.Sprint("dropped ", j)
			expect(t, farm.Submit("ann", done, time.Second), nil)
			expect(t, farm.Submit("bob", dropped, time.Second), nil)
			expect(t, next(farm).ID, done)
			expect(t, farm.Cancel(dropped), nil)
			expect(t, farm.Forget(done), nil)
			expect(t, farm.Forget(dropped), nil)
		}
		return uint64(farm.heap.size)
	}
	expect(t, churn(100_000, 101_000), churn(101_000, 200_000))
}

func TestTenThousandBatches(t *testing.T) {
	const batches, jobs = 10_000, 30_000
	farm, random := farmOf(t, map[string]uint32{"ann": 1}), rand.New(rand.NewPCG(1, 2))
	for j := range jobs {
		batch := fmt.Sprintf("%036d", j%batches) // It's as long as a UUID.
		cost := time.Second + time.Duration(random.Int64N(int64(10*time.Minute)))
		expect(t, farm.SetBatchWeight("ann", batch, uint32(j%5+1)), nil)
		expect(t, farm.SubmitTo("ann", batch, fmt.Sprint(j), cost), nil)
	}
	expect(t, len(must(farm.Batches("ann"))), batches)
	start := time.Now()
	for range 2_000 {
		expect(t, next(farm).Customer, "ann")
	}
	t.Logf("Next took %v on average", time.Since(start)/2_000)
}

func TestCancelingAHundredThousandJobs(t *testing.T) {
	farm := farmOf(t, map[string]uint32{"ann": 1})
	var ids []string
	for j := range 100_000 {
		ids = append(ids, fmt.Sprint("cut ", j))
		expect(t, farm.SubmitTo("ann", "cut", ids[j], time.Second), nil)
		expect(t, farm.SubmitTo("ann", "kept", fmt.Sprint("kept ", j), time.Second), nil)
	}
	start := time.Now()
	expectList(t, must(farm.CancelBatch("ann", "cut")), ids...)
	took := time.Since(start)
	t.Logf("CancelBatch took %v", took)
	expect(t, took < time.Second, true)
	expectList(t, must(farm.Batches("ann")), Batch{"kept", 1, 100_000, 100_000 * time.Second})
}

func TestMovingBetweenBatchesOfAHundredThousandJobs(t *testing.T) {
	const jobs = 200_000
	farm, random := farmOf(t, map[string]uint32{"ann": 1}), rand.New(rand.NewPCG(1, 2))
	batches, ids := [2]string{"left", "right"}, [2][]string{}
	for j := range jobs {
		ids[j%2] = append(ids[j%2], fmt.Sprint(j))
		expect(t, farm.SubmitTo("ann", batches[j%2], fmt.Sprint(j), time.Second), nil)
	}
	order, start := random.Perm(jobs), time.Now()
	for _, j := range order {
		expect(t, farm.Move(ids[j%2][j/2], batches[1-j%2]), nil)
	}
	took := time.Since(start) / jobs
	t.Logf("Move took %v on average", took)
	expect(t, took < 100*time.Microsecond, true)
	expectList(t, must(farm.CancelBatch("ann", "left")), ids[1]...)
	expectList(t, must(farm.CancelBatch("ann", "right")), ids[0]...)
}

func TestMemoryStaysLevelAsAJobMovesThroughNewBatches(t *testing.T) {
	farm := farmOf(t, map[string]uint32{"ann": 1})
	expect(t, farm.Submit("ann", "a", time.Second), nil)
	wander := func(from, to int) uint64 {
		for j := from; j < to; j++ {
			expect(t, farm.Move("a", fmt.Sprint("shot ", j)), nil)
		}
		return uint64(farm.heap.size)
	}
	expect(t, wander(100_000, 101_000), wander(101_000, 200_000))
}

// Queues jobs in weighted batches. Then it empties and clears those, in each way that there is.
func fillAndEmpty(t *testing.T, farm *Scheduler, customer string, batches []string) {
	for j, batch := range batches {
		expect(t, farm.SetBatchWeight(customer, batch, 2), nil)
		expect(t, farm.SubmitTo(customer, batch, fmt.Sprint(customer, j), time.Second), nil)
	}
	expect(t, farm.SetBatchWeight(customer, "parked", 2), nil)
	expect(t, farm.SubmitTo(customer, "parked", customer, 24*time.Hour), nil)
	must(farm.Batches(customer))
	half := len(batches) / 2
	for j, batch := range batches[:half] {
		if j%2 == 0 {
			expect(t, next(farm).ID, fmt.Sprint(customer, j))
		} else {
			expect(t, farm.Cancel(fmt.Sprint(customer, j)), nil)
		}
		expect(t, farm.SetBatchWeight(customer, batch, 1), nil)
	}
	for _, batch := range batches[half:] {
		must(farm.CancelBatch(customer, batch))
		expect(t, farm.ForgetBatch(customer, batch), nil)
	}
	for j := range batches {
		expect(t, farm.Forget(fmt.Sprint(customer, j)), nil)
	}
}

func TestEmptyBatchesTakeNoMemory(t *testing.T) {
	const jobs = 3_000
	together, apart := make([]string, jobs), make([]string, jobs)
	for j := range apart {
		apart[j] = fmt.Sprint("shot ", j)
	}
	memoryAfter := func(batches []string) int {
		farm := farmOf(t, map[string]uint32{"ann": 1, "bob": 1})

		// The heap's size counts small blocks that it keeps for reuse, so both farms first get those.
		fillAndEmpty(t, farm, "bob", apart)
		fillAndEmpty(t, farm, "ann", batches)
		return int(farm.heap.size)
	}
	if extra := memoryAfter(apart) - memoryAfter(together); extra >= jobs {
		t.Errorf("%d empty batches take %d bytes", jobs, extra)
	}
}

// Each refill takes the turn from a huge job, after every other batch has saved up for that one.
func TestRefillingOneOfAHundredThousandBatches(t *testing.T) {
	const batches, refills = 100_000, 200
	farm := farmOf(t, map[string]uint32{"ann": 1})
	expect(t, farm.SubmitTo("ann", "tiles", "tile", time.Second), nil)
	for j := range batches {
		expect(t, farm.SubmitTo("ann", fmt.Sprint("shot ", j), fmt.Sprint(j), time.Hour), nil)
	}
	quickest := time.Hour
	for range refills {
		expect(t, next(farm).ID, "tile")
		expect(t, farm.Forget("tile"), nil)
		start := time.Now()
		expect(t, farm.SubmitTo("ann", "tiles", "tile", time.Second), nil)
		quickest = min(quickest, time.Since(start))
	}
	t.Logf("a refill took %v at best", quickest)
	expect(t, quickest < 100*time.Microsecond, true)

	// Their savings don't slow Next once they've all been moved to one batch.
	for j := range batches {
		expect(t, farm.Move(fmt.Sprint(j), "film"), nil)
	}
	start := time.Now()
	for range batches + 1 {
		expect(t, next(farm).Customer, "ann")
	}
	expect(t, time.Since(start)/batches < 100*time.Microsecond, true)
}
