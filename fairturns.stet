// Shares a render farm among customers by weight, so that a small job gets its turn during somebody
// else's enormous batch. The service submits jobs, and calls `next` whenever a worker comes free.

pub module

// A panic would cost the service all of its queues.
must only panic explicitly

import ./batches { Batches, Settings, Ticket }
import ./credit
import ./rotation { Rotation, jobs_keep_savings }

pub type Weight = credit.Weight
pub type Cost = credit.Cost
pub type Job = rotation.Job
pub type Summary = batches.Summary

pub type Status = unknown | waiting | handed_out | canceled

// Why a call was refused.
pub type Refusal =
  | unknown_customer
  | already_submitted
  | already_canceled
  | batch_canceled
  | still_waiting
  | too_late
  | unknown_job

Refusal is Shown {
  fn text(self) -> Text {
    match self {
      :unknown_customer => "the customer has no weight yet"
      :already_submitted => "a job with this id was already submitted"
      :already_canceled => "a job with this id was already canceled"
      :batch_canceled => "the batch was canceled"
      :still_waiting => "the batch still has jobs waiting"
      :too_late => "the job has already been handed out"
      :unknown_job => "no job has this id"
    }
  }
}

// What has become of a job. One that's waiting can be found by its customer and ticket.
type Record = waiting(Text, Ticket) | handed_out | canceled

pub type Scheduler { internal readonly rotation: Rotation, records: Map<Text, Record> }
  // The queues hold exactly the jobs that are recorded as waiting, each in one place.
  claim every name: Text, ticket: Ticket {
    if @rotation.job_at(name, ticket) is some(job) {
      @records.get(job.id) is some(:waiting(owner, place)) and owner == name and place == ticket
    }
  }
  claim every id, record in @records {
    if record is :waiting(name, ticket) { @rotation.job_at(name, ticket)?.id == id }
  }

export fn Scheduler.new() -> Scheduler {
  claim every id: Text { result.status(id) == :unknown }

  Scheduler { rotation: Rotation.new(), records: Map() }
}

// Adds a customer, or changes their weight. They keep their jobs and their place in the round.
export fn Scheduler.set_weight(edit self, name: Str, weight: Weight) {
  claim @rotation.weight(name) == weight
  claim every id: Text { is_untouched(old self, self, id) }

  // A service can reload its weights as often as it likes.
  claim if weight == (old @rotation).weight(name) { identical(self, old self) }

  @rotation.set_weight(name, weight)
}

// Queues a job in the batch with the empty name.
export fn Scheduler.submit(edit self, name: Str, id: Str, cost: Cost) fails Refusal {
  claim succeeds
    == (old @rotation.customers.has(name)
      and (old self).status(id) == :unknown
      and not (old self).is_canceled(name, ""))
  claim if succeeds {
    @has_waiting(Job { id, customer: name, cost })
  } else {
    identical(self, old self)
  }

  claim every other: Text { other == id or is_untouched(old self, self, other) }

  @submit_to(name, "", id, cost)
}

// Queues a job behind the others in its batch. An id can only be used once, even by another
// customer, so a request that's sent twice doesn't render twice.
export fn Scheduler.submit_to(edit self, name: Str, batch: Str, id: Str, cost: Cost) fails Refusal {
  claim succeeds
    == (old @rotation.customers.has(name)
      and (old self).status(id) == :unknown
      and not (old self).is_canceled(name, batch))
  claim if succeeds {
    @has_waiting(Job { id, customer: name, cost, batch })
  } else {
    identical(self, old self)
  }

  claim every other: Text { other == id or is_untouched(old self, self, other) }
  claim if succeeds and not (old @rotation).is_waiting(name) {
    @is_first(name, id)
      and @rotation.account(name).credit
        == (old @rotation).account(name).credit + @rotation.weight(name)
  }

  settings = @batches_of(name).settings_of(batch)
  if @records.get(id) is some(record) {
    fail if record is :canceled { :already_canceled } else { :already_submitted }
  }

  if settings.is_canceled { fail :batch_canceled }
  @records[id] = :waiting(name, @rotation.add(name, batch, id, cost))
}

// Hands out the job that goes next, or returns none if no job is waiting.
export fn Scheduler.next(edit self) -> Job? {
  claim if result is some(job) {
    (old self).has_waiting(job) and @status(job.id) == :handed_out
  } else {
    every id: Text { (old self).status(id) != :waiting }
  }

  claim every id: Text { result?.id == id or is_untouched(old self, self, id) }

  job = try @rotation.next()
  @records[job.id] = :handed_out
  job
}

// Makes sure that a job is never handed out, or returns false if it already has been. An unknown id
// is canceled too, because a cancellation can overtake its job on the way through the service.
export fn Scheduler.cancel(edit self, id: Str) -> Bool {
  claim result == ((old self).status(id) != :handed_out)
  claim if result { @status(id) == :canceled } else { identical(self, old self) }
  claim every other: Text { other == id or is_untouched(old self, self, other) }

  match @records.get(id) {
    some(:handed_out) => return false
    some(:waiting(name, ticket)) => @rotation.cancel(name, [ticket])
    some(:canceled) | none => {}
  }

  @records[id] = :canceled
  true
}

// Frees the memory of an id that was handed out or canceled, after which it can be submitted again.
// Returns false, and does nothing, if the job is still waiting.
export fn Scheduler.forget(edit self, id: Str) -> Bool {
  claim result == ((old self).status(id) != :waiting)
  claim if result { @status(id) == :unknown } else { identical(self, old self) }
  claim every other: Text { other == id or is_untouched(old self, self, other) }

  if @records.get(id) is some(:waiting(_, _)) { return false }
  @records.swap_remove(id)
  true
}

// Says what has become of a job.
export fn Scheduler.status(self, id: Str) -> Status {
  claim terminates
  claim never panics

  record = @records.get(id) else return :unknown
  match record {
    :waiting(_, _) => :waiting
    :handed_out => :handed_out
    :canceled => :canceled
  }
}

// Sets a batch's part of its customer's share, before or after its jobs arrive.
export fn Scheduler.set_batch_weight(edit self, name: Str, batch: Str, weight: Weight)
    fails Refusal {
  claim succeeds == old @rotation.customers.has(name)
  claim if fails { identical(self, old self) }
  claim every id: Text { is_untouched(old self, self, id) }

  settings = @batches_of(name).settings_of(batch)
  @rotation.set_batch(name, batch, Settings { ..settings, weight })
}

// Cancels a batch's waiting jobs, and returns their ids, oldest first. More may be on their way, so
// the batch, even an unknown one, then refuses jobs until it's forgotten.
export fn Scheduler.cancel_batch(edit self, name: Str, batch: Str) -> List<Text> fails Refusal {
  claim succeeds == old @rotation.customers.has(name)
  claim if succeeds { @is_canceled(name, batch) } else { identical(self, old self) }
  claim if succeeds {
    every id: Text { result.has(id) == (old self).is_in_batch(name, batch, id) }
  }

  claim every id: Text {
    if (old self).is_in_batch(name, batch, id) {
      @status(id) == :canceled
    } else {
      is_untouched(old self, self, id)
    }
  }

  // A first job that's in any other batch stays first.
  claim every owner: Text {
    first = (old @rotation).account(owner).first_ticket
    if owner != name or (old @rotation).job_at(owner, first)?.batch != batch {
      @rotation.account(owner).first_ticket == first
        and @rotation.job_at(owner, first) == (old @rotation).job_at(owner, first)
    }
  }

  settings = @batches_of(name).settings_of(batch)
  tickets = @batches_of(name).tickets(batch)
  ids = @rotation.customers[name].queue.ids(tickets)

  // The tickets and the ids are of the same jobs, which are all of the batch's.
  prove every ticket in tickets {
    @rotation.job_at(name, ticket) is some(job) and ids.has(job.id) and job.batch == batch
  }

  prove every id in ids {
    @is_in_batch(name, batch, id) and tickets.has(@ticket_of(id))
  }

  prove every id: Text {
    if @is_in_batch(name, batch, id) { tickets.has(@ticket_of(id)) and ids.has(id) }
  }

  if not tickets.is_empty() { @rotation.cancel(name, tickets) }
  @rotation.set_batch(name, batch, Settings { ..settings, is_canceled: true })
  for at, id in ids {
    invariant every other: Text {
      @records.get(other)
        == if ids[..at].has(other) { some(Record.canceled) } else { (old @records).get(other) }
    }

    @records[id] = :canceled
  }

  ids
}

// Clears an empty batch's weight and cancellation, after which it takes no memory.
export fn Scheduler.forget_batch(edit self, name: Str, batch: Str) fails Refusal {
  claim if succeeds { not @is_canceled(name, batch) } else { identical(self, old self) }
  claim every id: Text { is_untouched(old self, self, id) }

  if @batches_of(name).has_jobs(batch) { fail :still_waiting }
  @rotation.set_batch(name, batch, Settings {})
}

// Puts a waiting job in another batch of its customer's, where it stands by when it was submitted.
// The customer's first job stays first, even if it's this one.
export fn Scheduler.move(edit self, id: Str, batch: Str) fails Refusal {
  claim if (old self).status(id) != :waiting { fails }
  claim every job: Job {
    if job.id == id and (old self).has_waiting(job) {
      fails == (old self).is_canceled(job.customer, batch)
        and (fails or @has_waiting(Job { ..job, batch }))
        and if job.batch == batch { identical(self, old self) }
    }
  }

  claim if fails { identical(self, old self) }
  claim @status(id) == (old self).status(id) and @ticket_of(id) == (old self).ticket_of(id)
  claim every other: Text { other == id or is_untouched(old self, self, other) }

  // Every job has just what its customer's batches had saved for it.
  claim jobs_keep_savings(old @rotation, @rotation)

  // Everyone keeps their credit and their first job.
  claim every name: Text { @rotation.account(name) == (old @rotation).account(name) }
  claim every name: Text, first: Text { @is_first(name, first) == (old self).is_first(name, first) }

  match @records.get(id) {
    some(:waiting(name, ticket)) => {
      if @is_canceled(name, batch) { fail :batch_canceled }
      @rotation.move(name, ticket, batch)
    }
    some(:handed_out) => fail :too_late
    some(:canceled) => fail :already_canceled
    none => fail :unknown_job
  }
}

// Lists a customer's batches that have jobs waiting, in byte order of name.
export fn Scheduler.batches(self, name: Str) -> List<Summary> fails Refusal {
  claim terminates
  claim never panics

  @batches_of(name).summaries()
}

// Whether this batch refuses jobs.
pub fn Scheduler.is_canceled(self, name: Str, batch: Str) -> Bool {
  @rotation.customers.get(name)?.queue.batches.settings_of(batch).is_canceled else false
}

fn Scheduler.batches_of(self, name: Str) -> read Batches fails Refusal {
  owner = @rotation.customers.get(name) else fail :unknown_customer
  owner.queue.batches
}

// Whether the job with this id is waiting in this batch.
pub spec fn Scheduler.is_in_batch(self, name: Text, batch: Text, id: Text) -> Bool {
  @records.get(id) is some(:waiting(owner, ticket))
    and owner == name
    and @rotation.job_at(name, ticket)?.batch == batch
}

// Whether a job with this id is waiting, with this customer, cost and batch.
pub spec fn Scheduler.has_waiting(self, job: Job) -> Bool {
  @records.get(job.id) is some(:waiting(owner, ticket))
    and owner == job.customer
    and @rotation.job_at(owner, ticket) is some(queued)
    and queued.cost == job.cost
    and queued.batch == job.batch
}

// Whether the job with this id is the first in this customer's queue.
pub spec fn Scheduler.is_first(self, name: Text, id: Text) -> Bool {
  @rotation.job_at(name, @rotation.account(name).first_ticket)?.id == id
}

// A waiting job's place in its customer's queue.
pub spec fn Scheduler.ticket_of(self, id: Text) -> Ticket {
  if @records.get(id) is some(:waiting(_, ticket)) { ticket } else { 0 }
}

// Whether a job has kept its status, and if it's waiting, its customer, cost, batch and ticket.
pub spec fn is_untouched(before: Scheduler, after: Scheduler, id: Text) -> Bool {
  after.records.get(id) == before.records.get(id) and match before.records.get(id) {
    some(:waiting(name, ticket)) =>
      after.rotation.job_at(name, ticket) == before.rotation.job_at(name, ticket)
    else => true
  }
}
