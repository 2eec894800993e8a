// Why each job comes to be first in its queue: no call moves it further away, and each change of
// the first job brings it nearer.

part of queue

// The job is still waiting, and none has come ahead of it.
spec fn keeps_place(before: Queue, after: Queue, ticket: Ticket) -> Bool {
  after.get(ticket) is not none and every other: Ticket {
    if other <= ticket and after.get(other) is not none { after.get(other) == before.get(other) }
  }
}

// A first job was handed out, and then this batch had a turn or came nearer to one.
spec fn has_moved_up(before: Queue, after: Queue, batch: Text) -> Bool {
  after.get(before.first_ticket) is none
    and (before.first()?.batch == batch
      or after.batches.head(batch).ticket == after.first_ticket
      or is_nearer_turn(before.batches, after.batches, batch))
}

// No batch took a turn. If the first job is gone, the oldest has its place.
spec fn has_stood_still(before: Queue, after: Queue) -> Bool {
  keeps_savings(before.batches, after.batches)
    and (after.first_ticket == before.first_ticket
      or (after.get(before.first_ticket) is none and after.first_ticket == after.oldest_ticket()))
}

proof fn job_advances(before: Queue, after: Queue, ticket: Ticket) {
  require keeps_place(before, after, ticket)
  require has_stood_still(before, after)
    or (after.get(ticket) is some(job) and has_moved_up(before, after, job.batch))
  claim after.distance(ticket)
    .follows(before.distance(ticket), after.first_ticket == before.first_ticket)

  if after.get(ticket) is some(job) {
    head = after.batches.head(job.batch)
    head_is_queued(after, ticket, job)
    prove before.batches.cost_at(job.batch, head.ticket) == head.cost
    prove before.get(after.oldest_ticket()) is not none

    // Its batch is saving for the same job as before, or for a later one.
    prove before.batches.head(job.batch) == head
      or before.batches.head(job.batch).ticket < head.ticket
  }
}

// A job's batch has an oldest job, which is in the queue too.
proof fn head_is_queued(queue: Queue, ticket: Ticket, job: Queued) {
  head = queue.batches.head(job.batch)

  require queue.get(ticket) == job

  claim queue.batches.has_jobs(job.batch) and head.ticket <= ticket
  claim queue.get(head.ticket) is some(oldest)
    and oldest.batch == job.batch
    and oldest.cost == head.cost
}

proof fn each_job_advances(before: Queue, after: Queue) {
  require every ticket: Ticket {
    if before.get(ticket) is not none and after.get(ticket) is some(job) {
      keeps_place(before, after, ticket)
        and (has_stood_still(before, after) or has_moved_up(before, after, job.batch))
    }
  }

  claim after.advances_from(before)

  prove every ticket: Ticket {
    if before.get(ticket) is not none and after.get(ticket) is not none {
      after.distance(ticket)
        .follows(before.distance(ticket), after.first_ticket == before.first_ticket)
    }
  } by {
    job_advances(before, after, ticket)
  }
}
