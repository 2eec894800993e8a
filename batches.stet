// One customer's batches, and whose turn it is among them. This only orders the customer's own
// jobs. When each is handed out still goes by the customer's credit, so batches can't buy them
// more.
//
// This file has the jobs in each batch, and its settings. The rest of the module is in its parts:
// - turns.stet chooses the batch whose job goes next.
// - savings.stet says where a job's savings can be, and when they pass from one place to another.
// - moves.stet puts a job in another batch.
// - refills.stet gives a batch that's refilled the turn that it would have had.
// - trimming.stet frees the room of what has been removed.

part turns, savings, moves, refills, trimming

import sorted { SortedMap }
import ./credit {
  Cost, Credit, Rounds, Weight, change, counter_is_full, credits_per_ms, price_of, rounds_short,
  sum_of,
}

// A job's place in its customer's queue. Later jobs have higher tickets.
pub type Ticket = Int

// What's remembered of a batch, whether or not it has jobs.
pub data Settings { weight: Weight = 1, is_canceled: Bool = false }

// A batch that has jobs waiting. A total that's too large for an Int is given as the largest.
pub data Summary { name: Text, weight: Weight, jobs: Int, total_cost: Int }

// A batch's oldest job.
pub data Head { ticket: Ticket, cost: Cost }

type Batch {
  weight: Weight,
  savings: Savings = Savings {},
  oldest: Head,  // Each turn reads this for every batch, and looking in `costs` is too slow.
  costs: SortedMap<Ticket, Cost> = SortedMap.new(),
}
  claim @costs.is_valid()
  claim @costs.is_empty() or @costs.get(@oldest.ticket) == @oldest.cost
  claim every ticket: Ticket {
    if @costs.get(ticket) is not none { @oldest.ticket <= ticket }
  }

fn Batch.summary(self, name: Str) -> Summary {
  var total_cost = 0
  for entry in @costs.iter() { total_cost = total_cost.saturating_add(entry.value) }
  Summary { name, weight: @weight, jobs: @costs.size, total_cost }
}

// A batch is only in `waiting` while it has jobs, so an empty one can't save any more.
pub type Batches {
  waiting: Map<Text, Batch> = Map(),
  settings: Map<Text, Settings> = Map(),
  aside: Map<Ticket, List<Aside>> = Map(),
  prepaid: Prepaid = Map(),
  emptied: Emptied? = none,                   // Until it's refilled, or a worker next comes free.
  pub readonly outcome: Outcome = :as_taken,  // Of the latest turn.
  removals: Size = 0,                         // From the maps, since they were last shrunk.
}
  claim every _, batch in @waiting { not batch.costs.is_empty() }
  claim every name, batch in @waiting { batch.weight == (@settings.get(name)?.weight else 1) }

  // Nothing is kept for an empty batch that has nothing to clear.
  claim every _, settings in @settings { settings != Settings {} }

pub fn Batches.new() -> Batches {
  claim every name: Text, ticket: Ticket { result.cost_at(name, ticket) is none }

  Batches {}
}

pub fn Batches.settings_of(self, name: Str) -> Settings { @settings.get(name) else Settings {} }

// A weight counts from the next round, and the batch keeps what it has saved.
pub fn Batches.set(edit self, name: Str, settings: Settings) {
  claim @settings_of(name) == settings and has_same_costs(old self, self)
  claim leaves_savings_alone(old self, self) and has_same_turn(old self, self)

  if settings == Settings {} { @settings.swap_remove(name) } else { @settings[name] = settings }
  if edit @waiting.get(name) is some(batch) { batch.weight = settings.weight }
  if settings == Settings {} { @note_removal() }
}

pub fn Batches.add(edit self, name: Str, ticket: Ticket, cost: Cost) {
  claim @cost_at(name, ticket) == cost and has_same_costs_except(old self, self, name, ticket)
  claim leaves_savings_alone(old self, self) and has_same_turn(old self, self)

  weight = @settings_of(name).weight
  edit batch = @waiting.get_or_insert(name, Batch { weight, oldest: Head { ticket, cost } })
  _ = batch.costs.put(ticket, cost)
  if ticket <= batch.oldest.ticket { batch.oldest = Head { ticket, cost } }
}

pub fn Batches.has_jobs(self, name: Str) -> Bool { @waiting.has(name) }

// The batches that have jobs waiting, in byte order of name.
pub fn Batches.summaries(self) -> List<Summary> {
  var summaries = @waiting.map((name, batch) => batch.summary(name))
  summaries.sort_by(summary => summary.name[..])
  summaries
}

// The tickets of a batch's jobs, oldest first.
pub fn Batches.tickets(self, name: Str) -> List<Ticket> {
  claim every ticket: Ticket { result.has(ticket) == (@cost_at(name, ticket) is not none) }

  @waiting.get(name)?.costs.keys() else []
}

// Removes a job that was handed out, and remembers its batch if it was the last there.
pub fn Batches.hand_out(edit self, name: Str, ticket: Ticket) {
  proved require @cost_at(name, ticket) is not none and @has_each_job_once()
  claim @cost_at(name, ticket) is none and has_same_costs_except(old self, self, name, ticket)
  claim heads_keep_savings(old self, self) and @outcome == old @outcome
  claim @total_credit(@outcome)
    <= (old self).total_credit(@outcome) - (old self).prepaid_for(ticket)
  claim if @has_jobs(name) { not @awaits_refill() } else { @is_refill(name) }

  weight = @waiting[name].weight
  credit = @waiting[name].savings.amount(@outcome)
  @remove(name, ticket)
  @emptied = if @has_jobs(name) { none } else { Emptied { name, weight, credit } }
}

// Removes a job that was handed out or canceled. What's left in its batch passes to the next job
// there, but what's aside or prepaid goes with the job.
pub fn Batches.remove(edit self, name: Str, ticket: Ticket) {
  proved require @cost_at(name, ticket) is not none and @has_each_job_once()
  claim @cost_at(name, ticket) is none and has_same_costs_except(old self, self, name, ticket)
  claim heads_keep_savings(old self, self) and has_same_turn(old self, self)
  claim every other: Ticket {
    other == ticket or @prepaid_for(other) == (old self).prepaid_for(other)
  }

  claim every supposed: Outcome {
    lost = (old self).prepaid_for(ticket)
      + if @has_jobs(name) { 0 } else { (old self).credit(name, supposed) }
    @total_credit(supposed) <= (old self).total_credit(supposed) - lost
  }

  @drop_savings_of(ticket)
  @take_out(name, ticket)
  @take_back_savings(name)
}

// Takes a job out of a batch, whose savings stay unless it's then empty.
fn Batches.take_out(edit self, name: Str, ticket: Ticket) {
  proved require @cost_at(name, ticket) is not none
  claim @cost_at(name, ticket) is none and has_same_costs_except(old self, self, name, ticket)
  claim has_same_turn(old self, self)
  claim every other: Ticket { @prepaid_for(other) == (old self).prepaid_for(other) }
  claim every other: Ticket, supposed: Outcome {
    @kept_for(other, supposed) == (old self).kept_for(other, supposed)
  }

  claim every other: Text, supposed: Outcome {
    if @has_jobs(other) {
      @credit(other, supposed) == (old self).credit(other, supposed)
    }
  }

  claim every supposed: Outcome {
    lost = if @has_jobs(name) { 0 } else { (old self).credit(name, supposed) }
    @total_credit(supposed) == (old self).total_credit(supposed) - lost
  }

  edit batch = @waiting[name]
  _ = batch.costs.remove(ticket)
  if batch.costs.first() is some(oldest) {
    batch.oldest = Head { ticket: oldest.key, cost: oldest.value }
  } else {
    @waiting.swap_remove(name)
    @note_removal()
  }
}

// The claims above are written in these terms.

pub spec fn Batches.is_empty(self) -> Bool { @waiting.is_empty() }

pub spec fn Batches.cost_at(self, name: Text, ticket: Ticket) -> Cost? {
  opaque

  claim if result is not none { @has_jobs(name) and not @is_empty() }

  if @waiting.get(name) is some(batch) { batch.costs.get(ticket) } else { none }
}

spec fn has_same_costs(a: Batches, b: Batches) -> Bool {
  every name: Text, ticket: Ticket { a.cost_at(name, ticket) == b.cost_at(name, ticket) }
}

spec fn has_same_costs_except(a: Batches, b: Batches, batch: Text, place: Ticket) -> Bool {
  every name: Text, ticket: Ticket {
    (name == batch and ticket == place) or a.cost_at(name, ticket) == b.cost_at(name, ticket)
  }
}

pub spec fn Batches.has_each_job_once(self) -> Bool {
  every a: Text, b: Text, ticket: Ticket {
    if @cost_at(a, ticket) is not none and @cost_at(b, ticket) is not none { a == b }
  }
}

pub spec fn Batches.head(self, name: Text) -> Head? {
  opaque

  claim (result is not none) == @has_jobs(name)
  claim if result is some(head) { @cost_at(name, head.ticket) == head.cost }
  claim every ticket: Ticket {
    if @cost_at(name, ticket) is not none { result is some(head) and head.ticket <= ticket }
  }

  @waiting.get(name)?.oldest
}
