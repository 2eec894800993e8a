# Notes

## Open questions
None.

## Rules that must always hold
README.md explains the terms.

1. No job is handed out twice, or after I've canceled it, whether by its id or with its batch.
2. None of my jobs is lost, even when I cancel a batch that it isn't in, and no worker is turned away
   while a job is waiting.
3. If I have a job waiting whenever a worker comes free, and cancel nothing, I get my agreed share over
   time.
4. Slicing a batch into tiny jobs buys nobody extra. Queuing one job at a time neither loses a share nor
   buys extra, for a customer or for a batch.
5. Sitting idle for a week buys nobody extra.
6. Each job of mine is picked in the end, however huge it is, and however many small jobs and new batches
   keep arriving, mine or anyone else's.
7. My small job gets its turn during somebody else's enormous batch. If I have nothing else waiting,
   each rival is first handed less than their head start, plus my job's cost times their weight divided
   by mine, plus 2 ms. That's so however large the weights are, ours or anyone else's.
8. How far a rival can get ahead of their share doesn't grow when all weights are multiplied by one
   number.
9. However I split, weight or cancel my batches, it buys me nothing extra, and other customers keep
   their shares and the limits on their waits.
10. A job that I've moved is in exactly one batch, the last that I moved it to, with the cost that it had.
    The move changes no job's status, and no other job's batch.
11. No move loses what was saved for a job of mine, or gives it to another.
12. While memory lasts, no call that I make as README.md says crashes my service.

## Other rules
- What was saved for a canceled job passes on only as far as the next job was waiting too, and pays for
  one job. So customers who keep canceling their first job may fall short of their share. The owner
  accepts that, since the cures make everyone else wait.
  - One who replaces each large job before it has been saved up for is never served.
  - One whose large jobs expire, each behind a small one, is in the long run only handed the small ones.
- Canceling my only job loses my credit at once.
- When several jobs are canceled in a row, their order makes no difference.
- A cancellation that comes after its id is forgotten succeeds though the job has run, and takes memory
  again.
- A customer who can understate costs gets more of the farm, so the service should do the estimating.
- A customer whose queue was empty joins the round behind everyone who is waiting, and is granted one
  round's credit.
- A new weight counts from the next round. What was saved at a mistaken one pays for at most one job.
- Jobs that are paid for in the same round go in the round's order. So multiplying all the weights can
  swap jobs that are due at almost the same time.
- A customer can't be removed. One who is idle takes a little memory, and no time.
- A job that was handed out is never queued again. To retry one whose worker died, the service
  submits it under a new id, and it's charged again.

### Batches
- When two of my batches can pay in the same round, the turn goes to the older job.
- While I cancel nothing, move nothing and change no batch's weight, and leaving out what was saved for a
  job before a move:
  - Over any stretch in which two of my batches never run empty, each gets its weighted part of what the
    two are handed, give or take three times their largest job.
  - When I submit or move a job to an empty batch, each other batch of mine is first handed less than its
    next two jobs, plus my job's cost times that batch's weight divided by this one's, plus 2 ms.
- A batch's new weight counts from the next time that my batches take a turn. It keeps what it has saved.
- An empty batch that isn't canceled and has weight 1 takes no memory, even if that weight was set.
- Each new batch gets its full weighted part. So if I add them faster than they're served, a large job of
  mine in another batch can wait very long. Raising its batch's weight helps.
