package fairturns

import (
	"fmt"
	"sync"
	"testing"
	"time"
)

// Customers submit, resend, move and cancel while workers take jobs, all under the service's own lock.
func TestCustomersAndWorkersAtOnce(t *testing.T) {
	const customers, workers, jobsEach = 4, 4, 2000
	farm := farmOf(t, nil)
	var lock sync.Mutex
	locked := func(f func()) { lock.Lock(); defer lock.Unlock(); f() }
	outcomes := map[string]int{} // How often each job was handed out or canceled.
	submitting := customers

	var group sync.WaitGroup
	for c := range customers {
		name := fmt.Sprint("customer ", c)
		expect(t, farm.SetWeight(name, uint32(c+1)), nil)
	}
	for c := range customers {
		group.Add(1)
		go func() {
			defer group.Done()
			name := fmt.Sprint("customer ", c)
			for j := range jobsEach {
				id, batch := fmt.Sprint(c, "/", j), fmt.Sprint("shot ", j%7)
				for range 2 {
					locked(func() { farm.SubmitTo(name, batch, id, time.Duration(j%90+1)*time.Second) })
				}
				if j%4 == 0 {
					locked(func() { farm.Move(id, fmt.Sprint("shot ", j%5)) })
				}
				if j%50 == 0 {
					locked(func() {
						for _, canceled := range must(farm.CancelBatch(name, batch)) {
							outcomes[canceled]++
						}
					})
					locked(func() { farm.ForgetBatch(name, batch) })
				} else if j%3 == 0 {
					locked(func() {
						if farm.Cancel(id) == nil {
							outcomes[id]++
						}
					})
				}
			}
			locked(func() { submitting-- })
		}()
	}
	for range workers {
		group.Add(1)
		go func() {
			defer group.Done()
			for done := false; !done; {
				locked(func() {
					job, ok := farm.Next()
					if ok {
						outcomes[job.ID]++
					}
					done = !ok && submitting == 0
				})
			}
		}()
	}
	group.Wait()

	expect(t, len(outcomes), customers*jobsEach)
	for _, count := range outcomes {
		expect(t, count, 1)
	}
}
