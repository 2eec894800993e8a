# Reviews

## 2027-01-07, at aa53122
**No bug was found.** Everything below was run through the Go package, on a release build.

### What was tried
- 8 million random calls of every kind, on 8 schedulers at once, against a separate model of each
  refusal, status, list and job handed out. The names included the empty one, NUL and U+10FFFF, the
  costs ran from 1 ns to the longest duration, and the weights from 1 to 4,294,967,295.
- The two limits on the order of batches, in 300,000 short runs that followed random moves, cancellations
  and changes of weight. Both held. The worst share was off by twice the largest job, and three is allowed.
- Bad UTF-8, a 100 MB id and batch name, ids with a long part in common, and 100,000 open schedulers.
- 5 million waiting jobs, and a million batches. Memory leveled off over 20 million moves, over 3 million
  batches that were filled, canceled and forgotten, and as 200 customers each queued 50,000 jobs and left.

### For the owner to decide
None of these breaks a rule, but each could hurt a user. Weights are 1 unless given.
1. **A preview can wait for a job from each of my other batches, whatever its weight.** The studio queues
   1,000 shots of ten 40-second frames, a batch for each. After one `Next`, it submits a 20-second preview
   to "look", of weight 4,294,967,295. 1,000 frames go first. With 50 batches of three one-hour stills,
   50 stills do. README.md spoke of just "one huge job of my own". Rivals' head starts add up in the same
   way: if those 50 batches are 50 customers, 49 stills go before a new customer's preview.
2. **A batch that's fed one job at a time loses its share.** "film" has 100 jobs of 10 seconds. "tiles",
   of weight 4, is sent a 1-second job whenever its last is handed out, before the next `Next`. It gets
   99 seconds to the film's 1,000. With two queued it gets 3,959. This is the fault that you had mended
   for customers. NOTES.md allows it for batches: "An empty batch saves nothing, even if it's refilled".
3. **Moving other jobs can hold back a large one that's never moved.** The studio queues 10,000 frames of
   40 seconds in "film", and then a one-hour still in "look". 91 frames go before the still. If it moves
   its last frame from "film" to "look" before every 50th `Next`, all 10,000 do, since each moved frame
   uses up what was saved for the still. NOTES.md only warns of moving the large job itself. Moving the
   still to "film" and straight back, just as often, also puts it behind all 10,000.
4. **New batches can hold back a large job for very long,** as NOTES.md says. Ann queues two one-hour
   stills. If she sends a 1-second job to a new batch before each `Next`, the second still goes after
   3,600 calls. If she sends two, to two new batches, it hasn't gone after 20,000.
5. **README.md's memory and times aren't upper limits.** It gives 210 to 280 MB for a million jobs. The
   process took 353 MB with ids and names as long as UUIDs, and 489 MB with a batch for each job, when
   `Next` took 27 ms. `Submit` averaged 1 microsecond over 5 million jobs, but the slowest took 138 ms.

Two gaps that you've already accepted are as NOTES.md describes them. A customer who keeps replacing a
large job is never served, and canceling a forgotten id succeeds though its job has run.
