# Fair turns for render jobs
This is a scheduling library that shares a render farm among customers, so that a small job gets its
turn during somebody else's enormous batch. Your service tells it which jobs have been submitted or
canceled, and asks it which goes next whenever a worker comes free. The workers, the scene files, the
locking and the billing stay in your service.

The library is written in Stet, and called from Go. It's [proved](#whats-proved) that no job is lost or
handed out twice, and that no customer gets far ahead of one who keeps waiting and cancels nothing. The
exact order of the jobs, and the Go package, are [only tested](#whats-only-tested).

## Build and run
You need Stet, Go 1.24 or later, and a C compiler. Run these commands in this folder. The first takes some
minutes, since it checks the proofs and runs the tests before it builds the library.

    stet release fairturns.stet --lib c -o go/lib
    cd go
    go run ./preview

The last command runs this program, which is in go/preview/main.go.

```go
// Preview shows a student's preview getting its turn among a studio's ten thousand frames.
package main

import (
	"fmt"
	"log"
	"time"

	"fairturns"
)

func main() {
	farm := fairturns.New()
	defer farm.Close()

	// The studio has agreed on four times the student's share.
	check(farm.SetWeight("studio", 4))
	check(farm.SetWeight("student", 1))

	// Each job has a customer, an id, and an estimate of how long it will take.
	for frame := range 10_000 {
		check(farm.Submit("studio", fmt.Sprint("frame-", frame), 40*time.Second))
	}
	check(farm.Submit("student", "preview", 20*time.Second))
	check(farm.Cancel("frame-1"))

	// Four workers come free, one after another, and each asks for a job.
	for range 4 {
		if job, ok := farm.Next(); ok {
			fmt.Println(job.ID, "for the", job.Customer)
		}
	}
}

func check(err error) {
	if err != nil {
		log.Fatal(err)
	}
}
```

It prints this. The preview was submitted last, but only two frames go before it.

```text
frame-0 for the studio
frame-2 for the studio
preview for the student
frame-3 for the studio
```

To use the library in your service, put `require fairturns v0.0.0` and `replace fairturns => PATH/go` in
your go.mod, where PATH is this folder, and import `"fairturns"`. If you vendor your modules, run
`go mod vendor` after each build of the library.

To check a change, run `stet prove --thorough` and `stet test --thorough --scripts` in this folder.

## How customers share the farm
From here on, "I" am one of the farm's customers.

A job's *cost* is the worker's time that it's expected to take. Each customer has a *weight*, and those
who have jobs waiting share the farm in proportion to their weights, measured in cost.

The library chooses by deficit round robin. Each customer saves up *credit*, which pays for a job's cost.
My *first job* is the one that my credit is being saved for. In each *round*, every waiting customer is
*granted* some credit, in proportion to their weight. When my credit covers my first job, I get a *turn*:
I pay for that job, and `Next` hands it out.

A round grants 2^-32 ms of credit for each unit of weight. Even at the largest weight that's less than
the smallest job, so a turn is never more than one job. Rounds in which nobody can pay are skipped in one
step.

**Only the ratios of the weights matter,** so a weight can be what a customer pays. A 20-second preview
waits for 80 seconds of a studio's work, give or take a frame, whether their weights are 4 and 1 or
40,000 and 10,000. A job also waits for a worker, since a running job is never interrupted.

**I'm only idle if I have nothing waiting when `Next` is called,** and that's when I lose any credit that
my last job left over. So a service that holds jobs back can submit my next one when the last is handed
out, and I get the same share.

## Batches
A *batch* is a named group of my jobs. My batches divide my share by weights of their own, so a studio's
preview needn't wait for its own frames, and more batches get it no more of the farm. For example, these
lines could go before the last loop in the program above.

```go
check(farm.SetBatchWeight("studio", "trailer", 3)) // Any other batch has weight 1.
check(farm.SubmitTo("studio", "trailer", "trailer-1", 40*time.Second))
check(farm.Move("frame-7000", "look")) // It no longer waits for the frames before it.
```

Within a batch, the oldest job goes first. When my first job is handed out, my batches take a turn to
choose the next, by deficit round robin again. Each has credit of its own for this, which it saves for its
oldest job. If I cancel that job, the savings pass to the batch's next, and pay for one job. A batch that
has nothing waiting at a `Next` saves nothing.

My first job stays first until it's handed out or canceled, unless a refill takes its turn, as described
below. When it's canceled, my oldest job takes its place, whichever batch that's in. **So a preview can
still wait for one huge job of my own.** It can also wait for a job from each of my other batches, however
high its batch's weight.

### Moving a job
`Move` regroups work that's already queued. The job keeps its id, its cost and its age, so it stands
among its new batch's jobs by when it was submitted. My first job stays first, even if a move puts it in a
batch with older jobs.

If I move a job, or move an older one ahead of it, what its batch had saved for it is then its alone. It
spends that when it's next the oldest in a batch, and saves no more while it's behind older jobs. If it's
canceled, those savings go with it. Moving a job away and straight back changes nothing.

### Refilling a batch
A batch keeps its part of my share even if it's fed one job at a time. A *refill* is the first job that I
submit to a batch after its last is handed out, and before the next `Next`, whoever that serves. A job
that's moved in isn't a refill, and nor is one for a batch that a cancellation emptied.

A refilled batch counts as never having run empty, so the refill becomes my first job if it would have had
that turn. Whatever else I've called meanwhile counts as coming after the turn. But a refill never goes
ahead of a job that I submitted with nothing else waiting, since that job is promised a short wait. The
refilled batch then only keeps the credit that it had left.

## A busy afternoon
`go run ./afternoon`, in the go folder, plays a made-up afternoon on 40 workers. It compares the library
with first come, first served. These are the mean waits for a worker, in h:mm:ss.

| Customer | Weight | Work | First come, first served | Fair turns |
|-|-:|-|-:|-:|
| studio | 4 | 10,000 frames at noon | 1:43:42 | 1:57:14 |
| studio previews | | a preview every 20 minutes, in a second batch | 1:40:57 | 0:00:02 |
| agency | 2 | 150 frames every 45 minutes | 1:54:47 | 0:05:48 |
| architect | 2 | one still that takes an hour | 3:11:30 | 0:04:29 |
| painter | 1 | 60 frames of a minute each | 2:32:19 | 0:06:16 |
| slicer | 1 | the same work in 3,600 tiles | 2:34:18 | 0:06:10 |
| student | 1 | a preview every 20 minutes | 1:45:18 | 0:00:02 |

## The calls
| Call | What it does |
|-|-|
| `SetWeight(customer, weight)` | Adds a customer, or changes their weight, which is at least 1. |
| `SubmitTo(customer, batch, id, cost)` | Queues a job in a batch. Its cost is above 0, and is rounded up to a millisecond. An id that's known is refused, whoever sent it. |
| `Submit(customer, id, cost)` | Queues a job in the batch with the empty name, which is like any other. |
| `Next()` | Hands out the next job, which names its batch, or returns false if none is waiting. |
| `Cancel(id)` | Stops a job, or returns `ErrTooLate` if it has been handed out. An unknown id is canceled too, so a cancellation can overtake its job. |
| `Status(id)` | Says whether a job is unknown, waiting, handed out or canceled. |
| `Forget(id)` | Frees an id that was handed out or canceled, and lets it be used again. Until then each id takes memory. |
| `SetBatchWeight(customer, batch, weight)` | Sets a batch's weight, which is at least 1, before or after its jobs arrive. |
| `CancelBatch(customer, batch)` | Cancels its waiting jobs, and returns their ids, oldest first. The batch, even an unknown one, then refuses jobs with `ErrBatchCanceled` until it's forgotten. That goes for the empty name too, and so for `Submit`. |
| `ForgetBatch(customer, batch)` | Clears its weight and cancellation, which take memory until then. It returns `ErrStillWaiting` if the batch has jobs waiting, and changes no id's status. |
| `Move(id, batch)` | Puts a waiting job in any batch of the same customer, and does nothing if it's there already. Both batches keep their weights. If the job isn't waiting, it returns `ErrTooLate`, `ErrAlreadyCanceled` or `ErrUnknownJob`, and an unknown id stays unknown. Otherwise it returns `ErrBatchCanceled` if the new batch is canceled. |
| `Batches(customer)` | Lists those with jobs waiting, in byte order of name, each with its weight, count of jobs and total cost. A total that's too long is given as the longest duration. |
| `Close()` | Frees the scheduler. |

The service holds a lock around each call, and checks who may cancel what. Calls that overlap panic.
Names and ids are UTF-8. Everything is in memory, so after a restart the service submits again the
jobs that were waiting.

### Memory and time
This is the most that a whole Go process took on Linux, with one customer, and ids and names of 36
bytes. Longer ones take more. An MB is a million bytes.

| Case | Memory |
|-|-:|
| A million waiting jobs in one batch | 375 MB |
| After all of those are handed out and forgotten | 375 MB |
| With the next million then waiting | 430 MB |
| A million waiting jobs, with a batch for each | 705 MB |

So forgetting jobs doesn't shrink the process, though later jobs mostly reuse the room.

**These times are typical, and aren't limits.** `Next` usually visits every waiting customer, which took
0.7 ms with 10,000 of them, and 1 ms if their names were as long as UUIDs. So does canceling a
customer's last job, which took 0.04 ms. `Next` also visits the waiting batches of the customer that it
serves, which took 0.15 ms with 10,000. `CancelBatch` and `Batches` visit each job that they cancel or
count, and canceling 100,000 took 0.07 s. Any other call usually takes a few microseconds, as `Move` did
between batches of 100,000 jobs. Now and then one has to resize a table, which can take over 0.1 s with
millions of jobs.

## What's proved
Stet's prover has checked that these rules hold for any run of calls on the Stet library. They're stated
in proved.stet, and on the calls in fairturns.stet.

### Jobs
- **No job is handed out twice, or after it's canceled,** as long as its id isn't forgotten.
- **No job is lost.** It waits until it's canceled, or handed out with the customer and cost that it was
  submitted with. `Next` only comes back empty when no job is waiting.
- **Every job is handed out in the end,** unless it's canceled or the service stops calling `Next`.
  That's so however huge it is, whatever else keeps arriving, and however often jobs are moved or batches
  refilled. It doesn't say how soon.
- **A waiting job is in exactly one batch,** the last that it was submitted or moved to, with the cost
  that it had. It names that batch when it's handed out.
- **A move changes no job's status, no other job's batch, and no customer's first job or credit.**
  It's refused just when the job isn't waiting or the new batch is canceled. A refused move changes
  nothing, and nor does one to the batch that the job is in.
- **A move leaves every job with just what its batches had saved for it.** How that's then spent is only
  tested.
- **My first job is the next of mine to be handed out,** unless it's canceled or a refill takes its turn.
  Which jobs count as refills, and which of those take the turn, is only tested.
- **Canceling a batch cancels exactly the jobs that were waiting in it,** and returns their ids.
- **Every call returns,** unless memory runs out or a counter overflows. The counters have room for
  2^48 jobs, and for 10^18 years of one customer's work.

### Shares and waits
These are about customers, and their weights and credit. They hold however anyone uses batches, but
**how my share is divided among my own batches is only tested.**

The first three rules limit the work that a *rival*, who is any other customer, is handed. Each rival has
their own limit, so many rivals can add up to a long wait. A rival is handed less than the sum of:
1. an *amount* of my work, which each rule names, times their weight, divided by mine;
2. their *head start*, which is the first job that they're handed, or their credit at the start if
   that's less;
3. 2 ms.

That's so however large the weights are, and a rival may slice, cancel, queue one job at a time, sit idle
and come back. If our weights change meanwhile, take my lowest and their highest.

- **I get my share if I have a job waiting whenever `Next` is called,** even one at a time. The limit
  holds over any stretch that starts with a job of mine waiting, as long as no cancellation, of a job or
  a batch, leaves me with none. The amount is all that I'm handed, plus my first job at the end. A job
  that I cancel while it's my first counts as handed to me, since what was saved for it may be lost.
  Canceling any other costs me nothing.
- **My small job gets its turn during a rival's enormous batch,** if I have nothing else waiting when I
  submit it. The limit holds until it's handed out, and the amount is its cost.
- **Canceling my other jobs doesn't stop me from being served,** as long as one job keeps waiting. The
  limit holds until I'm handed a job, and the amount is the largest that has been my first meanwhile.
  This promises one job, and not my share.
- **Setting my weight doesn't wipe my savings.** Setting the one that I have changes nothing at all, a
  higher one keeps my credit, and a lower one takes back at most the difference in one round's grant.
- **Credit can't be hoarded.** If I have nothing waiting when `Next` is called, I'm left with none. Apart
  from one round's grant, I only hold what was granted while my first job was waiting, so a job that I
  park and then cancel can't save up for one that comes later. Savings pay for one job, after which less
  than one round's grant is left.

The proofs stop at the Stet library's calls. They count estimated work that's handed out, and say nothing
of how long a job really runs. That a weight and a cost are at least 1 is checked on every call.

## What's only tested
Tests check each of these on some runs, and nothing proves it for all of them.
- That the order is exactly a textbook's deficit round robin, against a plain model, with cancellations,
  changes of weight, batches, moves and refills. That includes where a moved job stands in its new batch,
  that only it can spend its savings, and that moving a job away and straight back changes nothing.
- How my batches divide my share, and how long a job waits in one that was empty. NOTES.md has the two
  limits, and limits.tests tries them on some random runs, over every stretch between moves.
- Which batches are canceled, and so refuse jobs and moves: that only `CancelBatch` makes one so, and
  that it lasts until the batch is forgotten. When `ForgetBatch` is refused is only tested too.
- The list of batches, the order of a canceled batch's ids, and that a batch's weight lasts until it's
  forgotten, whatever is moved in or out.
- That queuing one job at a time gives exactly the same order as queuing them all at the start.
- That a refill gives the same order as if it had been queued before its batch ran empty, whatever is
  moved, canceled or reweighted in between.
- What share I get if my oldest jobs keep being canceled. The share proof counts those as handed out,
  and I can get little or nothing. NOTES.md says when.
- The afternoon's waits, and which reason a refusal gives.
- The Go package: its checks of arguments, its rounding, concurrent use under a lock, memory, a
  million jobs, the two programs, and that no kind of call upsets Go's garbage collector. test/hosts.sh runs
  these, and test/vendor.sh builds a service from its vendored copy. The scripts in slow/ share a million
  jobs among 10,000 customers, run longer beside the collector, and measure the memory above.

## Files
| File | What it has |
|-|-|
| fairturns.stet | The calls, and what has become of each id |
| rotation.stet | The ring of waiting customers, and whose turn it is |
| customer.stet | One customer's credit |
| queue.stet | Their waiting jobs, and which is first |
| batches.stet | The jobs and settings of their batches. The next five files are its parts |
| turns.stet | Whose turn it is among those batches |
| savings.stet | Where a job's savings can be, and when they pass from one place to another |
| moves.stet | How a job changes batches |
| refills.stet | How a refill gets the turn that it would have had |
| trimming.stet | How the batches give memory back |
| credit.stet | The units and the arithmetic of turns, for customers and batches alike |
| proved.stet | The laws about runs of calls, whose lemmas are in proofs/ |
| account.stet | What a call may do to a customer's credit and jobs, for the proofs |
| NAME.tests | The tests of NAME.stet. They share helpers.tests |
| model.tests, limits.tests | The plain model, and the random runs that try the limits on batches |
| go/ | The Go package, and the programs in preview/ and afternoon/ |
| test/, slow/ | The scripts that run the Go tests. Those in slow/ are run by hand |
| NOTES.md | The rules that must always hold, and the finer ones that this page leaves out |
