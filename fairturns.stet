// Shares a render farm among customers by weight, so that a small job gets its turn during somebody
// else's enormous batch. The service submits jobs, and calls `next` whenever a worker comes free.

pub module

import ./customer
import ./rotation { Rotation }

pub type Weight = customer.Weight
pub type Cost = customer.Cost
pub type Job = rotation.Job

pub type Status = unknown | waiting | handed_out | canceled

// Why a job wasn't queued.
pub type Refusal = unknown_customer | already_submitted | already_canceled

Refusal is Shown {
  fn text(self) -> Text {
    match self {
      :unknown_customer => "the customer has no weight yet"
      :already_submitted => "a job with this id was already submitted"
      :already_canceled => "a job with this id was already canceled"
    }
  }
}

// What has become of a job. One that's waiting can be found by its customer and ticket.
type Record = waiting(Text, customer.Ticket) | handed_out | canceled

pub type Scheduler { rotation: Rotation, records: Map<Text, Record> }

export fn Scheduler.new() -> Scheduler { Scheduler { rotation: Rotation.new(), records: Map() } }

// Adds a customer, or changes their weight. They keep their jobs and their place in the round.
export fn Scheduler.set_weight(edit self, name: Str, weight: Weight) {
  @rotation.set_weight(name, weight)
}

// Queues a job behind the customer's others. An id can only be used once, even by another customer,
// so a request that's sent twice doesn't render twice.
export fn Scheduler.submit(edit self, name: Str, id: Str, cost: Cost) fails Refusal {
  if not @rotation.customers.has(name) { fail :unknown_customer }
  if @records.get(id) is some(record) {
    fail if record is :canceled { :already_canceled } else { :already_submitted }
  }

  @records[id] = :waiting(name, @rotation.add(name, id, cost))
}

// Hands out the job that goes next, or returns none if no job is waiting.
export fn Scheduler.next(edit self) -> Job? {
  job = try @rotation.next()
  @records[job.id] = :handed_out
  job
}

// Makes sure that a job is never handed out, or returns false if it already has been. An unknown id
// is canceled too, because a cancellation can overtake its job on the way through the service.
export fn Scheduler.cancel(edit self, id: Str) -> Bool {
  match @records.get(id) {
    some(:handed_out) => return false
    some(:waiting(name, ticket)) => @rotation.cancel(name, ticket)
    some(:canceled) | none => {}
  }

  @records[id] = :canceled
  true
}

// Frees the memory of an id that was handed out or canceled, after which it can be submitted again.
// Returns false, and does nothing, if the job is still waiting.
export fn Scheduler.forget(edit self, id: Str) -> Bool {
  if @records.get(id) is some(:waiting(_, _)) { return false }
  @records.swap_remove(id)
  true
}

export fn Scheduler.status(self, id: Str) -> Status {
  record = @records.get(id) else return :unknown
  match record {
    :waiting(_, _) => :waiting
    :handed_out => :handed_out
    :canceled => :canceled
  }
}
