# Notes

## Open questions
None.

## Rules that must always hold
1. No job is handed out twice, or after I've canceled it, whether by its id or with its batch.
2. None of my jobs is lost, even when I cancel a batch that it isn't in, and no worker is turned away
   while a job is waiting.
3. If I have a job waiting whenever a worker comes free, and cancel nothing, I get my agreed share over
   time.
4. Slicing a batch into tiny jobs buys nobody extra. Queuing one job at a time neither loses a share nor
   buys extra, for a customer or for a batch.
5. Sitting idle for a week buys nobody extra.
6. Each job of mine is picked in the end, however huge it is, and however many small jobs and new batches
   keep arriving, mine or anyone else's.
7. My small job gets its turn during somebody else's enormous batch. If I have nothing else waiting,
   each rival is first handed less than their head start, plus my job's cost times their weight divided
   by mine, plus 2 ms. That's so however large the weights are, ours or anyone else's.
8. How far a rival can get ahead of their share doesn't grow when all weights are multiplied by one
   number.
9. However I split, weight or cancel my batches, it buys me nothing extra, and other customers keep
   their shares and the limits on their waits.
10. A job that I've moved is in exactly one batch, the last that I moved it to, with the cost that it had.
    The move changes no job's status, and no other job's batch.
11. No move loses what was saved for a job of mine, or gives it to another.
12. While memory lasts, no call that I make as README.md says crashes my service.

## Other rules
- What was saved for a canceled job passes on only as far as the next job was waiting too, and pays for
  one job. So customers who keep canceling their first job may fall short of their share. The owner
  accepts that, since the cures make everyone else wait.
  - One who replaces each large job before it has been saved up for is never served.
  - One whose large jobs expire, each behind a small one, is in the long run only handed the small ones.
- An id is remembered until `Forget`, and is new after it. So it can run again, and a cancellation that
  comes later succeeds though the job has run, and takes memory again.
- Shares are of estimated cost. A customer who can understate costs gets more of the farm, so the
  service should do the estimating.
- A customer whose queue was empty joins the round behind everyone who is waiting, and is granted one
  round's credit.
- Credit that's left when a customer's last job is handed out is lost at the next call of `Next`, unless
  they've submitted by then. Canceling their only job loses it at once.
- Canceling a job that isn't first in its queue costs no credit, and when several are canceled in a
  row, their order makes no difference.
- A new weight counts from the next round. What was saved at a mistaken one pays for at most one job.
- Jobs that are paid for in the same round go in the round's order. So multiplying all the weights can
  swap jobs that are due at almost the same time.
- A customer can't be removed. One who is idle takes a little memory, and no time.
- A job that was handed out is never queued again. To retry one whose worker died, the service
  submits it under a new id, and it's charged again.

### Batches
- Within a batch, the oldest job goes first. My *first job* is the one that my credit is being saved for.
  It stays first until it's handed out or canceled, or a refill takes its turn, even if a move puts it in a
  batch with older jobs.
- When my first job is handed out, my batches take turns to give the next, by weight and estimated cost.
  A tie goes to the older job. A batch that has nothing waiting at a `Next` saves nothing.
- A *refill* is the first job that I submit to a batch after its last is handed out, and before the next
  `Next`, whoever that serves. The batch counts as never having run empty, so the refill is my first job if
  it would have had that turn. Whatever else I've called meanwhile counts as coming after the turn.
  - A job that's moved in isn't a refill, and nor is one for a batch that a cancellation emptied.
  - A refill never goes ahead of a job that I submitted with nothing else waiting, which rule 7 protects.
    Its batch then only keeps what it had left.
- While I cancel nothing, move nothing and change no batch's weight, and leaving out what was saved for a
  job before a move:
  - Over any stretch in which two of my batches never run empty, each gets its weighted part of what the
    two are handed, give or take three times their largest job.
  - When I submit or move a job to an empty batch, each other batch of mine is first handed less than its
    next two jobs, plus my job's cost times that batch's weight divided by this one's, plus 2 ms.
- When my first job is canceled, my oldest job takes its turn, whichever batch that's in. A newer one
  couldn't inherit all that was saved while my other jobs waited.
- A batch's new weight counts from the next time that my batches take a turn. It keeps what it has saved.
- A canceled batch refuses jobs until it's forgotten. That goes for the empty name too, and so for `Submit`.
- A batch saves for its oldest job. If I cancel that job, the savings pass to the batch's next, and pay for
  one job.
- If I move that job, or move an older one ahead of it, the savings are its alone. It spends them when it's
  next the oldest in a batch, and if it's canceled they go with it.
  - Moving a job away and straight back changes nothing.
  - A job that I keep behind older ones saves no more until those have gone.
- An empty batch that isn't canceled and has weight 1 takes no memory, even if that weight was set.
- Each new batch gets its full weighted part. So if I add them faster than they're served, a large job of
  mine in another batch can wait very long, though it goes in the end. Raising its batch's weight helps.
