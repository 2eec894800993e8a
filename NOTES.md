# Notes

## Open questions
- **Should large weights make long turns?** A turn is 10 seconds of work for each unit of weight, so at
  weights of 40,000 and 10,000 a preview can wait for a whole batch that it would pass at 4 and 1.
  Rule 7 then gives the student nothing. Scaling the grant to the weights, or refusing large ones, would
  change the order or the calls, so for now the service has to keep its weights small.
- **How long is a job's id remembered?** The spec says that no job is handed out twice, but not when
  the library may let an id go. It keeps each one until the service calls `forget`. After that the id
  is new again, so the service should only forget a job that nobody can still submit a second time.
  A cancellation that comes later still succeeds, though the job has run, and the id takes memory again.
- **What if an estimate is wrong?** Shares are of estimated cost, which is all that the library is
  told. A customer who can understate costs gets more of the farm, so the service should do the
  estimating.
- **Should a customer keep the credit that was saved for a canceled job?** If all of it were kept, a huge
  job could be parked as a savings account, against rules 5 and 7. So the next job that's handed out
  inherits it, but only what was granted while that job was waiting too, and only enough to pay for
  itself and start one ordinary turn. That breaks rule 3 for two customers who always have work waiting.
  Here each has a rival of the same weight.
  - One replaces each large job before it has been saved up for. They're never served, and get 0
    seconds to the rival's 10,000. Letting a new job inherit would serve them, but then a job that's
    parked for a week would let its owner's next one go at once.
  - One has a small job ahead of each large one, and the large ones expire. Each small one ends the
    savings, so in the long run only the small ones go. Keeping the rest would give them their share,
    but in a burst that everyone else would wait for.
- **Is a customer idle if their queue is only empty until their next call?** Today they are, so one who
  submits a job only when the last is handed out gets at most one job a round. With 1-second jobs at
  weight 4 against 1, that's a tenth of the rival's work and not four times it. Two queued jobs are
  enough for the full share. The alternative is to keep an empty queue's turn until the next `Next`.

## Rules that must always hold
1. No job is handed out twice, or after I've canceled it.
2. None of my jobs is lost, and no worker is turned away while a job is waiting.
3. While we all have work waiting, each of us gets our agreed share over time.
4. Slicing a batch into tiny jobs buys nobody extra.
5. Sitting idle for a week buys nobody extra.
6. My one huge job does eventually get picked, however many small ones keep arriving.
7. My small job gets its turn during somebody else's enormous batch.

## Other rules
- A customer who was idle joins the round behind everyone who is waiting, with one round's credit.
- Credit that's left when a customer's queue empties is lost.
- Canceling a job that isn't first in its queue costs no credit, and when several are canceled in a
  row, their order makes no difference.
- A higher weight adds credit from the customer's next grant. A lower one also shortens the turn that
  has already been granted, so a mistaken weight can be taken back at once. A turn is at most one job
  and one grant at the customer's present weight.
- A customer can't be removed. One who is idle takes a little memory, and no time.
- A job that was handed out is never queued again. To retry one whose worker died, the service
  submits it under a new id, and it's charged again.
