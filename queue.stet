// One customer's waiting jobs, and which of them is first.

import sorted { SortedMap }
import ./batches { Batches, Settings }
import ./customer { Cost, Ticket, counter_is_full }

// `granted_before` is all the credit that its customer had been granted when the job was queued.
pub data Queued { id: Text, batch: Text, cost: Cost, granted_before: i128 }

pub type Queue {
  pub readonly jobs: SortedMap<Ticket, Queued> = SortedMap.new(),
  pub readonly first_ticket: Ticket = 0,  // The job that credit is saved for, or 0 if there's none.
  pub readonly batches: Batches = Batches.new(),
  next_ticket: Ticket = 0,
}
  claim @jobs.is_valid()
  claim every ticket: Ticket {
    if @jobs.get(ticket) is not none { ticket < @next_ticket }
  }
  claim if @jobs.is_empty() { @first_ticket == 0 } else { @jobs.get(@first_ticket) is not none }

pub fn Queue.new() -> Queue { Queue {} }

pub fn Queue.is_empty(self) -> Bool { @jobs.is_empty() }

pub fn Queue.first(self) -> read Queued? { @jobs.get(@first_ticket) }

pub fn Queue.ids(self, tickets: [Ticket]) -> List<Text> {
  proved require every ticket in tickets { @get(ticket) is not none }

  tickets.map(ticket => copy (@jobs.get(ticket) else panic("each ticket has a job")).id)
}

// Queues a job, which is first if there's no other.
pub fn Queue.add(edit self, take job: Queued) -> Ticket {
  ticket = @next_ticket
  @next_ticket = ticket.checked_add(1) else counter_is_full()
  if @jobs.is_empty() { @first_ticket = ticket }
  @batches.add(job.batch, ticket, job.cost)
  _ = @jobs.put(ticket, job)
  ticket
}

// Removes the first job, to be handed out. The batch whose turn it is gives the next.
pub fn Queue.pop_first(edit self) -> Queued {
  proved require not @is_empty()

  job = @jobs.remove(@first_ticket) else panic("the first job is waiting")
  @batches.remove(job.batch, @first_ticket)
  @first_ticket = if @jobs.is_empty() { 0 } else { @batches.take_turn() }
  job
}

// Removes jobs that won't be handed out. If one was first, the oldest job takes its turn. Savings
// only pass to a job that was waiting too, so choosing a newer one would lose some, and a customer
// who kept canceling might never be served.
pub fn Queue.cancel(edit self, tickets: [Ticket]) {
  for ticket in tickets {
    if @jobs.remove(ticket) is some(job) { @batches.remove(job.batch, ticket) }
  }

  if not @jobs.has(@first_ticket) { @first_ticket = @jobs.first()?.key else 0 }
}

pub fn Queue.set_batch(edit self, batch: Str, settings: Settings) { @batches.set(batch, settings) }

pub spec fn Queue.get(self, ticket: Ticket) -> Queued? { @jobs.get(ticket) }
