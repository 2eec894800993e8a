# Reviews

## 2027-01-07, at aa53122
**No bug was found.** Everything below was run through the Go package, on a release build.

### What was tried
- 8 million random calls of every kind, on 8 schedulers at once, against a separate model of each
  refusal, status, list and job handed out. The names included the empty one, NUL and U+10FFFF, the
  costs ran from 1 ns to the longest duration, and the weights from 1 to 4,294,967,295.
- The two limits on the order of batches, in 300,000 short runs that followed random moves, cancellations
  and changes of weight. Both held. The worst share was off by twice the largest job, and three is allowed.
- Bad UTF-8, a 100 MB id and batch name, ids with a long part in common, and 100,000 open schedulers.
- 5 million waiting jobs, and a million batches. Memory leveled off over 20 million moves, over 3 million
  batches that were filled, canceled and forgotten, and as 200 customers each queued 50,000 jobs and left.

### For the owner to decide
None of these breaks a rule, but each could hurt a user. Weights are 1 unless given.
1. **A preview can wait for a job from each of my other batches, whatever its weight.** The studio queues
   1,000 shots of ten 40-second frames, a batch for each. After one `Next`, it submits a 20-second preview
   to "look", of weight 4,294,967,295. 1,000 frames go first. With 50 batches of three one-hour stills,
   50 stills do. README.md spoke of just "one huge job of my own". Rivals' head starts add up in the same
   way: if those 50 batches are 50 customers, 49 stills go before a new customer's preview.
2. **A batch that's fed one job at a time loses its share.** "film" has 100 jobs of 10 seconds. "tiles",
   of weight 4, is sent a 1-second job whenever its last is handed out, before the next `Next`. It gets
   99 seconds to the film's 1,000. With two queued it gets 3,959. This is the fault that you had mended
   for customers. NOTES.md allows it for batches: "An empty batch saves nothing, even if it's refilled".
3. **Moving other jobs can hold back a large one that's never moved.** The studio queues 10,000 frames of
   40 seconds in "film", and then a one-hour still in "look". 91 frames go before the still. If it moves
   its last frame from "film" to "look" before every 50th `Next`, all 10,000 do, since each moved frame
   uses up what was saved for the still. NOTES.md only warns of moving the large job itself. Moving the
   still to "film" and straight back, just as often, also puts it behind all 10,000.
4. **New batches can hold back a large job for very long,** as NOTES.md says. Ann queues two one-hour
   stills. If she sends a 1-second job to a new batch before each `Next`, the second still goes after
   3,600 calls. If she sends two, to two new batches, it hasn't gone after 20,000.
5. **README.md's memory and times aren't upper limits.** It gives 210 to 280 MB for a million jobs. The
   process took 353 MB with ids and names as long as UUIDs, and 489 MB with a batch for each job, when
   `Next` took 27 ms. `Submit` averaged 1 microsecond over 5 million jobs, but the slowest took 138 ms.

Two gaps that you've already accepted are as NOTES.md describes them. A customer who keeps replacing a
large job is never served, and canceling a forgotten id succeeds though its job has run.

## 2027-01-07, at 95c0020
**One bug was found, and it kills the service.** This review looked where the last didn't, mostly at how
the Go package lives inside a Go process. It used a release build, and Go 1.26.8 on x86-64 Linux.

### Bug: calling `Next` when no job is waiting can crash the whole process
**Input.** Requests run on goroutines of their own, under a lock, and an idle worker asks for a job.
The first goroutine only stands in for a service that collects garbage often.

```go
go func() {
	for {
		runtime.GC()
	}
}()
farm := fairturns.New()
farm.SetWeight("ann", 1)
var lock sync.Mutex
for start := time.Now(); time.Since(start) < 30*time.Second; {
	var requests sync.WaitGroup
	for i := range 40 {
		requests.Add(1)
		go func() {
			defer requests.Done()
			lock.Lock()
			defer lock.Unlock()
			id := fmt.Sprint("frame-", i)
			farm.Submit("ann", id, time.Second)
			farm.Next()
			farm.Forget(id)
		}()
	}
	requests.Wait()
	for range 1000 {
		farm.Next() // Nothing is waiting, and no other call is running.
	}
}
```

**The right answer.** Each of those 1,000 calls returns false, and the program ends after 30 seconds.
README.md says that `Next` "returns false if none is waiting", and an idle farm is ordinary.

**What it did.** It died with `fatal error: found bad pointer in Go heap (incorrect use of unsafe or cgo?)`,
in 11 runs of 12, each within 2 seconds. Go can't recover from that, so the service goes down, and
forgets every id, weight and cancellation. The other run died of `found pointer to free object`.
- `stet build` gives the same crash as `stet release`.
- It doesn't need `runtime.GC`. If that goroutine just keeps allocating 64 KB slices, at Go's default
  settings, 6 runs of 6 die within 2 seconds.
- With `farm.Status("x")` in place of the idle `Next`, 4 runs of 4 lasted their full minute.
- It's much rarer in a quieter process. With no such goroutine, and one idle `Next` at the end of each
  request in place of the 1,000, 1 run of 4 died within 30 seconds. A small HTTP service with 40 polling
  workers lasted in all 6 runs, of 60 to 90 seconds.

### What else was tried, and held
- 30,000 random runs, each played five ways, gave the same order of jobs: as drawn, with each row of
  cancellations reversed, with refused calls and unchanged weights in between, with other names for
  customers and batches, and with a batch's jobs canceled one by one before `CancelBatch`.
- A million jobs were moved, canceled and forgotten, and a million batches listed and canceled, forward,
  backward, from both ends and at random. None of those took 5 seconds. A million idle customers and
  empty batches didn't slow `Next`.
- A separate module builds and runs as README.md says, also as a static or position-independent program.
  The demo prints README.md's table.

The checks under `-race`, `-asan` and `cgocheck2`, and of threads that exit, were cut short by a crash like
the one above, so they're worth repeating once it's mended.

### For the owner to decide
None of these breaks a rule. Weights are 1 unless given.
1. **Canceling one preview can put a huge job of mine ahead of the rest.** The studio queues ten one-hour
   stills in "stills", and then 20-second previews p0 to p99 in "look", of weight 1,000. Bob queues 10,000
   frames of 40 seconds. Once p0 is handed out, p2 waits for p1 and one of Bob's frames. If p1 is canceled
   then, p2 waits for a still and 90 frames. NOTES.md has the rule: "my oldest job takes its turn".
2. **A service that vendors its modules can't build.** After `go mod vendor`, `go build` stops with
   `lib/fairturns.h: No such file or directory`. README.md only promises `replace`.
3. **A batch for each job makes a large queue slow to hand out,** since `Next` visits every batch, as
   README.md says. 10,000 such jobs took 0.25 s in all, and 100,000 took 48 s.
4. **Forgetting jobs doesn't shrink the process.** It took 1.1 GB with 5 million jobs waiting, and just as
   much once all were handed out and forgotten. `Close` brought that down to 220 MB.
