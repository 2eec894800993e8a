// Why each job comes to be first in its queue: no call sets the customer's oldest job back, and
// each change of the first job brings it nearer. Every job is the oldest in the end, if it hasn't
// gone by then.

part of queue

// No job has come in ahead of one that was waiting.
spec fn keeps_ages(before: Queue, after: Queue) -> Bool {
  before.is_empty() or after.is_empty() or before.oldest_ticket() <= after.oldest_ticket()
}

// A first job was handed out, and then the oldest job had its turn or came nearer to it.
spec fn has_moved_up(before: Queue, after: Queue) -> Bool {
  after.get(before.first_ticket) is none
    and (after.first_ticket == after.oldest_ticket()
      or after.oldest_shortfall() < before.oldest_shortfall()
      or (after.oldest_shortfall() == before.oldest_shortfall()
        and after.batches.total_credit() < before.batches.total_credit()))
}

// No batch took a turn. If the first job is gone, the oldest has its place.
spec fn has_stood_still(before: Queue, after: Queue) -> Bool {
  after.batches.total_credit() <= before.batches.total_credit()
    and (after.first_ticket == after.oldest_ticket()
      or (after.first_ticket == before.first_ticket
        and after.oldest_shortfall() <= before.oldest_shortfall()))
}

// The oldest job is the one that its batch is saving for, whichever batch that is.
proof fn oldest_is_head(queue: Queue) {
  claim if queue.get(queue.oldest_ticket()) is some(job) {
    queue.batches.has_jobs(job.batch)
      and queue.batches.head(job.batch).ticket == queue.oldest_ticket()
      and queue.batches.head(job.batch).cost == job.cost
  }
}

proof fn each_job_advances(before: Queue, after: Queue) {
  require keeps_ages(before, after)
  require if not before.is_empty()
      and not after.is_empty()
      and before.oldest_ticket() == after.oldest_ticket() {
    has_stood_still(before, after) or has_moved_up(before, after)
  }

  claim after.advances_from(before)
}
