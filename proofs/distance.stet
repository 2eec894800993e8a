// Why each job comes to be first in its queue: no call sets the customer's oldest job back, and
// each change of the first job brings it nearer. Every job is the oldest in the end, if it hasn't
// gone by then.

part of queue

// No job has come in ahead of one that was waiting.
spec fn keeps_ages(before: Queue, after: Queue) -> Bool {
  before.is_empty() or after.is_empty() or before.oldest_ticket() <= after.oldest_ticket()
}

// The oldest job is the one that its batch is saving for, whichever batch that is.
proof fn oldest_is_head(queue: Queue) {
  claim if queue.get(queue.oldest_ticket()) is some(job) {
    queue.batches.head(job.batch)?.ticket == queue.oldest_ticket()
  }
}

// If a refill takes the latest turn, the oldest job still has the first round of it, if any.
proof fn more_rounds_save_more(queue: Queue, rounds: Rounds) {
  claim rounds == 0
    or queue.oldest_shortfall(:retaken(rounds)) <= queue.oldest_shortfall(after_one_round)
}

proof fn each_job_advances(before: Queue, after: Queue) {
  require keeps_ages(before, after)
  require if not before.is_empty()
      and not after.is_empty()
      and before.oldest_ticket() == after.oldest_ticket() {
    is_same_first = after.first_ticket == before.first_ticket
    after.oldest_distance().follows(before.oldest_distance(), is_same_first)
  }

  claim after.advances_from(before)
}
