# Notes

## Open questions
- **How long is a job's id remembered?** The spec says that no job is handed out twice, but not when
  the library may let an id go. It keeps each one until the service calls `forget`. After that the id
  is new again, so the service should only forget a job that nobody can still submit a second time.
  A cancellation that comes later still succeeds, though the job has run, and the id takes memory again.
- **What if an estimate is wrong?** Shares are of estimated cost, which is all that the library is
  told. A customer who can understate costs gets more of the farm, so the service should do the
  estimating.
- **Should a customer keep the credit that was saved for a canceled job?** If all of it were kept, a huge
  job could be parked as a savings account, against rules 5 and 7. So the next job that's handed out
  inherits it, but only what was granted while that job was waiting too, and only enough to pay for
  itself and start one ordinary turn. That breaks rule 3 for two customers who always have work waiting.
  Here each has a rival of the same weight.
  - One replaces each large job before it has been saved up for. They're never served, and get 0
    seconds to the rival's 10,000. Letting a new job inherit would serve them, but then a job that's
    parked for a week would let its owner's next one go at once.
  - One has a small job ahead of each large one, and the large ones expire. Each small one ends the
    savings, so in the long run only the small ones go. Keeping the rest would give them their share,
    but in a burst that everyone else would wait for.

## Rules that must always hold
1. No job is handed out twice, or after I've canceled it.
2. None of my jobs is lost, and no worker is turned away while a job is waiting.
3. If I have a job waiting whenever a worker comes free, and cancel nothing, I get my agreed share over
   time.
4. Slicing a batch into tiny jobs, or queuing one job at a time, buys nobody extra.
5. Sitting idle for a week buys nobody extra.
6. My one huge job does eventually get picked, however many small ones keep arriving.
7. My small job gets its turn during somebody else's enormous batch. If I have nothing else waiting,
   each rival is first handed less than their head start, plus my job's cost times their weight divided
   by mine, plus 40 seconds. That's so however large the weights are, ours or anyone else's.
8. How far a rival can get ahead of their share doesn't grow when all weights are multiplied by one number.

## Other rules
- A customer whose queue was empty joins the round behind everyone who is waiting, and is granted one
  round's credit.
- Credit that's left when a customer's last job is handed out is lost at the next call of `Next`, unless
  they've submitted by then. Canceling their only job loses it at once.
- Canceling a job that isn't first in its queue costs no credit, and when several are canceled in a
  row, their order makes no difference.
- A new weight counts from the next round. What was saved at a mistaken one pays for at most one job.
- Jobs that are paid for in the same round go in the round's order. So multiplying all the weights can
  swap two jobs that are due within a millisecond of work of each other.
- A customer can't be removed. One who is idle takes a little memory, and no time.
- A job that was handed out is never queued again. To retry one whose worker died, the service
  submits it under a new id, and it's charged again.
