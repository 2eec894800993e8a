// One customer's waiting jobs, and which of them is first.

part proofs/distance

import sorted { SortedMap }
import ./account { Distance }
import ./batches {
  Batches, Outcome, Settings, Ticket, after_one_round, before_turn, has_same_turn,
  heads_keep_savings,
}
import ./credit { Cost, Credit, Rounds, counter_is_full, credits_per_ms }

// `granted_before` is all the credit that its customer had been granted when the job was queued.
pub data Queued { id: Text, batch: Text, cost: Cost, granted_before: Credit }

pub type Queue {
  pub readonly jobs: SortedMap<Ticket, Queued> = SortedMap.new(),
  pub readonly first_ticket: Ticket = 0,  // The job that credit is saved for, or 0 if there's none.
  pub readonly batches: Batches = Batches.new(),
  next_ticket: Ticket = 0,
}
  claim @jobs.is_valid()
  claim every ticket: Ticket {
    if @jobs.get(ticket) is not none { ticket < @next_ticket }
  }
  claim if @jobs.is_empty() { @first_ticket == 0 } else { @jobs.get(@first_ticket) is not none }

  // The batches have exactly the queue's jobs.
  claim every ticket: Ticket {
    if @jobs.get(ticket) is some(job) { @batches.cost_at(job.batch, ticket) == job.cost }
  }
  claim every batch: Text, ticket: Ticket {
    if @batches.cost_at(batch, ticket) is not none { @jobs.get(ticket)?.batch == batch }
  }

pub fn Queue.new() -> Queue { Queue {} }

pub fn Queue.is_empty(self) -> Bool { @jobs.is_empty() }

pub fn Queue.first(self) -> read Queued? { @jobs.get(@first_ticket) }

pub fn Queue.ids(self, tickets: [Ticket]) -> List<Text> {
  proved require every ticket in tickets { @get(ticket) is not none }
  claim result.size == tickets.size
    and every at, ticket in tickets { @get(ticket)?.id == result[at] }

  tickets.map(ticket => copy (@jobs.get(ticket) else panic("each ticket has a job")).id)
}

// Queues a job. It's first if there's no other, or if it's a refill that's in time for the latest
// turn.
pub fn Queue.add(edit self, take job: Queued) -> Ticket {
  claim every other: Ticket {
    if (old self).get(other) is not none { other < result }
  }

  claim @get(result) == old job
  claim every other: Ticket { other == result or @get(other) == (old self).get(other) }
  claim if (old self).is_empty() { @first_ticket == result and not @may_change_first() }
  claim (@first_ticket == result and not @may_change_first()) or @first_ticket == old @first_ticket
  claim if (old self).is_open_to(old job.batch) {
    not @may_change_first()
  } else if not (old self).is_empty() {
    @first_ticket == old @first_ticket and @may_change_first() == (old self).may_change_first()
  }

  claim if @may_change_first() { (old self).may_change_first() }
  claim if @batches.awaits_refill() { (old @batches).awaits_refill() }
  claim @advances_from(old self)

  ticket = @next_ticket
  @next_ticket = ticket.checked_add(1) else counter_is_full()
  @batches.add(job.batch, ticket, job.cost)
  if @batches.is_refill(job.batch) {
    has_taken_turn = @batches.refill(job.batch, ticket, job.cost)
    if has_taken_turn { @first_ticket = ticket }
  }

  // A job that comes with nothing else waiting is promised a short wait, so no refill may delay it.
  if @jobs.is_empty() {
    @first_ticket = ticket
    @batches.close_turn()
  }

  _ = @jobs.put(ticket, job)
  proof oldest_is_head(old self)
  proof oldest_is_head(self)
  proof if @batches.outcome is :retaken(rounds) { more_rounds_save_more(self, rounds) }
  proof each_job_advances(old self, self)
  ticket
}

// Removes the first job, to be handed out. The batch whose turn it is gives the next.
pub fn Queue.pop_first(edit self) -> Queued {
  proved require not @is_empty() and not @may_change_first()
  claim if @is_empty() { @batches.awaits_refill() }
  claim if @batches.awaits_refill() { @batches.is_refill(result.batch) }
  claim (old self).first() == result and @get(old @first_ticket) is none
  claim every other: Ticket {
    other == old @first_ticket or @get(other) == (old self).get(other)
  }

  claim @advances_from(old self)

  job = @jobs.remove(@first_ticket) else panic("the first job is waiting")
  @batches.hand_out(job.batch, @first_ticket)
  prove if @jobs.entries().first() is some(oldest) {
    @batches.cost_at(oldest.value.batch, oldest.key) is not none
  }

  prove if @batches.head(job.batch) is some(head) { @jobs.get(head.ticket) is not none }

  @first_ticket = if @jobs.is_empty() { 0 } else { @batches.take_turn() }
  proof oldest_is_head(old self)
  proof oldest_is_head(self)
  proof each_job_advances(old self, self)
  job
}

// Removes jobs that won't be handed out. If one was first, the oldest job takes its turn. Savings
// only pass to a job that was waiting too, so choosing a newer one would lose some, and a customer
// who kept canceling might never be served.
pub fn Queue.cancel(edit self, tickets: [Ticket]) {
  claim every ticket: Ticket {
    @get(ticket) == if tickets.has(ticket) { none } else { (old self).get(ticket) }
  }

  claim @first_ticket
    == if tickets.has(old @first_ticket) { @oldest_ticket() } else { old @first_ticket }
  claim @advances_from(old self) and has_same_turn(old @batches, @batches)

  for at, ticket in tickets {
    invariant @jobs.is_valid() and has_same_turn(old @batches, @batches)
    invariant heads_keep_savings(old @batches, @batches)
    invariant every supposed: Outcome {
      @batches.total_credit(supposed) <= (old @batches).total_credit(supposed)
    }

    invariant if @jobs.has(@first_ticket) {
      @batches.prepaid_for(@first_ticket) == (old @batches).prepaid_for(@first_ticket)
    }

    invariant every other: Ticket {
      @jobs.get(other) == if tickets[..at].has(other) { none } else { (old @jobs).get(other) }
    }

    invariant every batch: Text, other: Ticket {
      @batches.cost_at(batch, other)
        == if tickets[..at].has(other) { none } else { (old @batches).cost_at(batch, other) }
    }

    if @jobs.remove(ticket) is some(job) { @batches.remove(job.batch, ticket) }
  }

  if not @jobs.has(@first_ticket) { @first_ticket = @jobs.first()?.key else 0 }
  proof oldest_is_head(old self)
  proof oldest_is_head(self)
  proof each_job_advances(old self, self)
}

// Puts a job in a batch. It keeps its ticket, and so its age, and the first job stays first.
pub fn Queue.move(edit self, ticket: Ticket, batch: Str) {
  proved require @get(ticket) is not none
  claim (old self).get(ticket) is some(was) and @get(ticket) == Queued { ..was, batch }
  claim every other: Ticket { other == ticket or @get(other) == (old self).get(other) }
  claim @first_ticket == old @first_ticket and @advances_from(old self)
  claim if (old self).get(ticket)?.batch == batch { identical(self, old self) }
  claim has_same_turn(old @batches, @batches)

  // No job gains or loses any savings, whether or not a refill then takes the latest turn.
  claim every other: Ticket, supposed: Outcome {
    @saved_for(other, supposed) == (old self).saved_for(other, supposed)
  }

  edit job = @jobs.get(ticket) else panic("the job is waiting")
  if job.batch == batch { return }
  @batches.move(job.batch, batch, ticket)
  job.batch = batch
  prove (old self).get(@oldest_ticket()) is not none
  proof oldest_is_head(self)
  proof each_job_advances(old self, self)
}

pub fn Queue.set_batch(edit self, batch: Str, settings: Settings) {
  claim identical(@jobs, old @jobs) and @first_ticket == old @first_ticket
  claim @batches.settings_of(batch) == settings and @advances_from(old self)
  claim has_same_turn(old @batches, @batches)

  @batches.set(batch, settings)
  proof oldest_is_head(old self)
  proof each_job_advances(old self, self)
}

pub fn Queue.stop_awaiting_refill(edit self) {
  claim identical(@jobs, old @jobs) and @first_ticket == old @first_ticket
  claim not @batches.awaits_refill() and @advances_from(old self)

  @batches.stop_awaiting_refill()
}

// The claims above are written in these terms.

pub spec fn Queue.get(self, ticket: Ticket) -> Queued? {
  claim if result is not none { not @is_empty() }

  @jobs.get(ticket)
}

pub spec fn Queue.oldest_ticket(self) -> Ticket {
  opaque

  claim if @is_empty() { result == 0 } else { @get(result) is not none }
  claim every ticket: Ticket {
    if @get(ticket) is not none { result <= ticket }
  }

  @jobs.entries().first()?.key else 0
}

// Whether a refill could take the first job's turn.
pub spec fn Queue.may_change_first(self) -> Bool { not @is_empty() and @batches.is_turn_open() }

// Whether a job that's submitted to this batch is such a refill.
pub spec fn Queue.is_open_to(self, batch: Text) -> Bool {
  @may_change_first() and @batches.is_refill(batch)
}

// What its customer's batches have saved for a job.
pub spec fn Queue.saved_for(self, ticket: Ticket, supposed: Outcome) -> Int {
  if @get(ticket) is some(job) { @batches.saved_for(job.batch, ticket, supposed) } else { 0 }
}

// What the oldest job lacks to take a turn.
spec fn Queue.oldest_shortfall(self, supposed: Outcome) -> Int {
  cost = @get(@oldest_ticket())?.cost else 0
  max(0, cost * credits_per_ms - @saved_for(@oldest_ticket(), supposed))
}

spec fn Queue.oldest_distance(self) -> Distance {
  claim result.is_sound()

  if @may_change_first() { @distance_in_open_turn() } else { @distance_after_closed_turn() }
}

spec fn Queue.distance_after_closed_turn(self) -> Distance {
  is_first = @oldest_ticket() == @first_ticket
  Distance {
    standing: if is_first { :first } else { :saving },
    shortfall: if is_first { 0 } else { @oldest_shortfall(@batches.outcome) },

    // What's prepaid for the first job has already been spent on its turn.
    batches_credit: @batches.total_credit(@batches.outcome) - @batches.prepaid_for(@first_ticket),
    stage: :closed,
  }
}

// A refill could still undo the latest turn, so this goes by the savings from before it.
spec fn Queue.distance_in_open_turn(self) -> Distance {
  is_first = @oldest_ticket() == @first_ticket
  lacked = @oldest_shortfall(before_turn)

  // Even one round brings it nearer, if its batch was saving for it when the turn was taken.
  gains_by_turn = @oldest_shortfall(after_one_round) < lacked
    and (is_first or @oldest_shortfall(@batches.outcome) < lacked)
  Distance {
    standing: if gains_by_turn { :saving } else { :passed_over },
    shortfall: if gains_by_turn { lacked } else { 0 },
    batches_credit: @batches.total_credit(before_turn),
    stage: if is_first { :open_with_oldest_first } else { :open },
  }
}

pub spec fn Queue.distance(self, ticket: Ticket) -> Distance {
  opaque

  claim result.is_sound()

  if @get(ticket) is none { return Distance {} }
  Distance { ..@oldest_distance(), from_oldest: ticket - @oldest_ticket() }
}

// No job is further from being first, and each is nearer if the first job has changed.
pub spec fn Queue.advances_from(self, before: Queue) -> Bool {
  every ticket: Ticket {
    if before.get(ticket) is not none and @get(ticket) is not none {
      @distance(ticket).follows(before.distance(ticket), @first_ticket == before.first_ticket)
    }
  }
}
