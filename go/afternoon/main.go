// Afternoon plays a busy afternoon on a render farm twice, and compares everyone's waits under fair
// turns with those under first come, first served.
package main

import (
	"errors"
	"fmt"
	"io"
	"log"
	"os"
	"slices"
	"text/tabwriter"
	"time"

	"fairturns"
)

// A queue is what the farm needs of a scheduler.
type queue interface {
	SubmitTo(customer, batch, id string, cost time.Duration) error
	Cancel(id string) error
	Next() (fairturns.Job, bool)
}

// firstCome hands out jobs in the order that they were submitted.
type firstCome struct{ jobs []fairturns.Job }

func (q *firstCome) SubmitTo(customer, batch, id string, cost time.Duration) error {
	q.jobs = append(q.jobs, fairturns.Job{ID: id, Customer: customer, Cost: cost, Batch: batch})
	return nil
}

func (q *firstCome) Cancel(id string) error {
	q.jobs = slices.DeleteFunc(q.jobs, func(job fairturns.Job) bool { return job.ID == id })
	return nil
}

func (q *firstCome) Next() (fairturns.Job, bool) {
	if len(q.jobs) == 0 {
		return fairturns.Job{}, false
	}
	job := q.jobs[0]
	q.jobs = q.jobs[1:]
	return job, true
}

// An outcome has each row's waits, from submitting a job until a worker starts on it, and the
// time when the farm finishes.
type outcome struct {
	waits map[string][]time.Duration
	end   time.Duration
}

func (o outcome) mean(name string) time.Duration {
	var total time.Duration
	for _, wait := range o.waits[name] {
		total += wait
	}
	return total / time.Duration(len(o.waits[name]))
}

func (o outcome) longest(name string) time.Duration { return slices.Max(o.waits[name]) }

// play runs the farm in simulated time. Each job takes just as long as its estimate.
func play(q queue, requests []request) (outcome, error) {
	result := outcome{waits: map[string][]time.Duration{}}
	submittedAt := map[string]time.Duration{}
	freeAt := make([]time.Duration, workers)
	for {
		now := slices.Min(freeAt)
		worker := slices.Index(freeAt, now)
		for ; len(requests) > 0 && requests[0].at <= now; requests = requests[1:] {
			var err error
			if r := requests[0]; r.isCancel {
				err = q.Cancel(r.id)
			} else {
				submittedAt[r.id] = r.at
				err = q.SubmitTo(r.customer, r.batch, r.id, r.cost)
			}
			if err != nil && !errors.Is(err, fairturns.ErrTooLate) {
				return result, err
			}
		}

		if job, ok := q.Next(); ok {
			name := row(job.Customer, job.Batch)
			result.waits[name] = append(result.waits[name], now-submittedAt[job.ID])
			freeAt[worker] = now + job.Cost
			result.end = max(result.end, freeAt[worker])
		} else if len(requests) > 0 {
			freeAt[worker] = requests[0].at
		} else {
			return result, nil
		}
	}
}

func playBoth() (first, fair outcome, err error) {
	farm := fairturns.New()
	defer farm.Close()
	for _, c := range customers {
		if err = farm.SetWeight(c.name, c.weight); err != nil {
			return
		}
	}
	if first, err = play(&firstCome{}, busyAfternoon()); err != nil {
		return
	}
	fair, err = play(farm, busyAfternoon())
	return
}

func report(out io.Writer, first, fair outcome) {
	fmt.Fprintf(out, "An afternoon on a farm of %d workers:\n", workers)
	for _, c := range customers {
		fmt.Fprintf(out, "  %-10s %s\n", c.name, c.story)
	}

	fmt.Fprint(out, "\nWaits for a worker, in h:mm:ss\n")
	table := tabwriter.NewWriter(out, 0, 0, 3, ' ', tabwriter.AlignRight)
	fmt.Fprint(table, "\t\tfirst come\t\tfair turns\t\t\n\tweight\tmean\tlongest\tmean\tlongest\t\n")
	for _, c := range customers {
		for _, name := range []string{c.name, row(c.name, previews)} {
			if len(fair.waits[name]) == 0 {
				continue
			}
			fmt.Fprintf(table, "%s\t%d\t%s\t%s\t%s\t%s\t\n", name, c.weight,
				clock(first.mean(name)), clock(first.longest(name)),
				clock(fair.mean(name)), clock(fair.longest(name)))
		}
	}
	table.Flush()

	const noon = 12 * time.Hour
	fmt.Fprintf(out, "\nThe farm finishes at %s under first come, and at %s under fair turns.\n",
		clock(noon+first.end), clock(noon+fair.end))
}

func clock(d time.Duration) string {
	seconds := int(d.Round(time.Second) / time.Second)
	return fmt.Sprintf("%d:%02d:%02d", seconds/3600, seconds/60%60, seconds%60)
}

func main() {
	first, fair, err := playBoth()
	if err != nil {
		log.Fatal(err)
	}
	report(os.Stdout, first, fair)
}
