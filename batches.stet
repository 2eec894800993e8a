// One customer's batches, and whose turn it is among them. This only orders the customer's own
// jobs. When each is handed out still goes by the customer's credit, so batches can't buy them
// more.
//
// It's deficit round robin again, with rounds and credit of its own. Each round grants a batch that
// has jobs one credit for each unit of its weight, and it takes a turn by paying for its oldest.

import sorted { SortedMap }
import ./credit { Credit, Rounds, Savings, change, rounds_short, sum_of }
import ./customer { Cost, Ticket, Weight, credits_per_ms }

// What's remembered of a batch, whether or not it has jobs.
pub data Settings { weight: Weight = 1, is_canceled: Bool = false }

// A batch that has jobs waiting. A total that's too large for an Int is given as the largest.
pub data Summary { name: Text, weight: Weight, jobs: Int, total_cost: Int }

type Batch {
  weight: Weight,
  savings: Savings = Savings {},
  oldest: Head,  // Each turn reads this for every batch, and looking in `costs` is too slow.
  costs: SortedMap<Ticket, Cost> = SortedMap.new(),
}
  claim @costs.is_valid()

// What jobs had saved before a move. Each can only spend its own.
type Prepaid = Map<Ticket, Credit>

// What a batch had saved for its oldest job, when a move took that job away or put an older one
// ahead of it.
data Parted { from: Text, savings: Savings }

// A batch whose last job has just been handed out, as it was then. A refill is in time for the turn
// that followed if it's due in fewer than `rounds`. Any is in time if no other batch took that
// turn.
data Emptied { name: Text, weight: Weight, credit: Credit, rounds: Rounds = i128.max_value() }

// The ticket of a batch's oldest job, and what the batch has to pay for it, in credits.
fn Batch.bill(self, prepaid: Prepaid) -> (Ticket, Credit) {
  price = i128(@oldest.cost) * credits_per_ms
  (@oldest.ticket, price - min(price, prepaid.get(@oldest.ticket) else 0))
}

// How many more rounds it takes to pay for the oldest job, and that job's ticket, to settle a tie.
fn Batch.due(self, prepaid: Prepaid) -> (Rounds, Ticket) {
  (ticket, price) = @bill(prepaid)
  (rounds_short(price, @savings.credit, @weight), ticket)
}

fn Batch.summary(self, name: Str) -> Summary {
  var total_cost = 0
  for entry in @costs.iter() { total_cost = total_cost.saturating_add(entry.value) }
  Summary { name, weight: @weight, jobs: @costs.size, total_cost }
}

// A batch is only in `waiting` while it has jobs, so an empty one can't save any more.
pub type Batches {
  waiting: Map<Text, Batch> = Map(),
  settings: Map<Text, Settings> = Map(),
  parted: Map<Ticket, List<Parted>> = Map(),  // The next turn makes these prepaid.
  prepaid: Prepaid = Map(),
  emptied: Emptied? = none,  // Until it's refilled, or a worker next comes free.
  retaken: Rounds? = none,   // How many rounds the latest turn has now, if a refill took it.
  removals: Size = 0,        // From the maps, since they were last shrunk.
}
  claim every _, batch in @waiting { not batch.costs.is_empty() }
  claim every name, batch in @waiting { batch.weight == (@settings.get(name)?.weight else 1) }

  // Nothing is kept for an empty batch that has nothing to clear.
  claim every _, settings in @settings { settings != Settings {} }

pub fn Batches.new() -> Batches {
  claim every name: Text, ticket: Ticket { result.cost_at(name, ticket) is none }

  Batches {}
}

pub fn Batches.settings_of(self, name: Str) -> Settings { @settings.get(name) else Settings {} }

// A weight counts from the next round, and the batch keeps what it has saved.
pub fn Batches.set(edit self, name: Str, settings: Settings) {
  claim @settings_of(name) == settings and has_same_costs(old self, self)
  claim keeps_savings(old self, self)

  if settings == Settings {} { @settings.swap_remove(name) } else { @settings[name] = settings }
  if edit @waiting.get(name) is some(batch) { batch.weight = settings.weight }
  if settings == Settings {} { @note_removal() }
}

pub fn Batches.add(edit self, name: Str, ticket: Ticket, cost: Cost) {
  claim @cost_at(name, ticket) == cost and differs_only_at(old self, self, name, ticket)
  claim keeps_savings(old self, self)

  weight = @settings_of(name).weight
  edit batch = @waiting.get_or_insert(name, Batch { weight, oldest: Head { ticket, cost } })
  _ = batch.costs.put(ticket, cost)
  if ticket < batch.oldest.ticket { batch.oldest = Head { ticket, cost } }
}

// If this new job refills the batch that has just been emptied, the batch gets what it would have
// had with the job queued all along. Returns whether that includes the latest turn.
pub fn Batches.refill(edit self, name: Str, ticket: Ticket, cost: Cost) -> Bool {
  if @emptied?.name != name { return false }
  Emptied { weight, credit, rounds, .. } = @emptied.take() else panic("it has this name")
  price = i128(cost) * credits_per_ms
  needed = rounds_short(price, credit, weight)
  is_in_time = needed < rounds  // It's the newest job, so it loses a tie.
  var saved = credit + min(needed, rounds) * weight
  if is_in_time {
    saved = change(price, saved, weight)
    @retaken = needed
  }

  // A move may have put an older job in the batch meanwhile.
  @parted.get_or_insert(ticket, []).push(Parted { from: name, savings: Savings.of(saved) })
  @rejoin(name)
  is_in_time
}

pub fn Batches.awaits_refill(self) -> Bool { @emptied is not none }

// No refill can take the first job's turn after this.
pub fn Batches.confirm_turn(edit self) {
  if edit @emptied is some(emptied) { emptied.rounds = 0 }
}

// A batch that's still empty when a worker comes free saves nothing.
pub fn Batches.forget_emptied(edit self) { @emptied = none }

pub fn Batches.has_jobs(self, name: Str) -> Bool { @waiting.has(name) }

// The batches that have jobs waiting, in byte order of name.
pub fn Batches.summaries(self) -> List<Summary> {
  var summaries = @waiting.map((name, batch) => batch.summary(name))
  summaries.sort_by(summary => summary.name[..])
  summaries
}

// The tickets of a batch's jobs, oldest first.
pub fn Batches.tickets(self, name: Str) -> List<Ticket> {
  claim every ticket: Ticket { result.has(ticket) == (@cost_at(name, ticket) is not none) }

  @waiting.get(name)?.costs.keys() else []
}

// Removes a job that was handed out, and remembers its batch if it was the last there.
pub fn Batches.hand_out(edit self, name: Str, ticket: Ticket) {
  proved require @cost_at(name, ticket) is not none

  weight = @waiting[name].weight
  credit = @waiting[name].savings.amount(@retaken)
  @remove(name, ticket)
  @emptied = if @has_jobs(name) { none } else { Emptied { name, weight, credit } }
}

// Removes a job that was handed out or canceled. What's left in its batch passes to the next job
// there, but savings that a move has parted from their batch go with the job.
pub fn Batches.remove(edit self, name: Str, ticket: Ticket) {
  proved require @cost_at(name, ticket) is not none
  claim @cost_at(name, ticket) is none and differs_only_at(old self, self, name, ticket)
  claim every other: Text { other == name or @head(other) == (old self).head(other) }
  claim (old self).head(name).ticket == ticket or @head(name) == (old self).head(name)
  claim keeps_savings(old self, self)

  if @parted.swap_remove(ticket) is not none { @note_removal() }
  if @prepaid.swap_remove(ticket) is not none { @note_removal() }
  @take_out(name, ticket)
}

fn Batches.take_out(edit self, name: Str, ticket: Ticket) {
  proved require @cost_at(name, ticket) is not none

  edit batch = @waiting[name]
  _ = batch.costs.remove(ticket)
  if batch.costs.first() is some(oldest) {
    batch.oldest = Head { ticket: oldest.key, cost: oldest.value }
    @rejoin(name)
  } else {
    @waiting.swap_remove(name)
    @note_removal()
  }
}

// Moves a job. A batch's credit was saved for its oldest job, so it's set aside for that job if
// another is about to take its place.
pub fn Batches.move(edit self, from: Str, to: Str, ticket: Ticket) {
  proved require from != to and @cost_at(from, ticket) is not none
  claim @cost_at(from, ticket) is none and @cost_at(to, ticket) == (old self).cost_at(from, ticket)
  claim every name: Text, other: Ticket {
    (other == ticket and (name == from or name == to))
      or @cost_at(name, other) == (old self).cost_at(name, other)
  }

  // Every job has just what was saved for it before, wherever it now stands.
  claim every name: Text, other: Ticket {
    if (old self).cost_at(name, other) is not none {
      @saved_for(if other == ticket { to } else { name }, other)
        == (old self).saved_for(name, other)
    }
  }

  claim @total_credit() == (old self).total_credit()

  cost = @waiting[from].costs.get(ticket) else panic("the job is in this batch")
  if @waiting[from].oldest.ticket == ticket { @set_aside(from) }
  if @waiting.get(to) is some(batch) and batch.oldest.ticket > ticket { @set_aside(to) }
  @take_out(from, ticket)
  @add(to, ticket, cost)
  @rejoin(to)
}

fn Batches.set_aside(edit self, name: Str) {
  proved require @has_jobs(name)

  edit batch = @waiting[name]
  if batch.savings == Savings {} { return }
  savings = replace(edit batch.savings, Savings {})
  @parted.get_or_insert(batch.oldest.ticket, []).push(Parted { from: name, savings })
}

// If a job is the oldest again in the batch that saved for it, it's as if it had never been moved.
fn Batches.rejoin(edit self, name: Str) {
  proved require @has_jobs(name)

  edit batch = @waiting[name]
  if batch.savings != Savings {} { return }
  edit parts = @parted.get(batch.oldest.ticket) else return
  at = parts.find_where(part => part.from == name) else return
  batch.savings = parts.swap_remove(at).savings
}

// A Map keeps the room of what's removed from it, so this frees that when it may be more than half.
fn Batches.note_removal(edit self) {
  if @removals < @waiting.size + @settings.size + @parted.size + @prepaid.size {
    @removals += 1
  } else {
    @waiting.shrink_to_fit()
    @settings.shrink_to_fit()
    @parted.shrink_to_fit()
    @prepaid.shrink_to_fit()
    @removals = 0
  }
}

// Grants rounds until a batch can pay for its oldest job. It pays, and that job's ticket is
// returned.
pub fn Batches.take_turn(edit self) -> Ticket {
  proved require not @is_empty()
  claim has_same_costs(old self, self)
  claim any name: Text { @has_jobs(name) and @head(name).ticket == result }

  // Each other batch has saved some more, unless the turn was paid for out of earlier savings.
  claim every name: Text {
    if @has_jobs(name) and @head(name).ticket != result { is_nearer_turn(old self, self, name) }
  }

  @settle()
  (name, rounds) = @find_payer()
  if rounds > 0 { @grant(rounds) }
  if edit @emptied is some(emptied) { emptied.rounds = rounds }
  edit payer = @waiting[name]
  (ticket, price) = payer.bill(@prepaid)
  payer.savings.credit = change(price, payer.savings.credit, payer.weight)
  ticket
}

// Puts savings right if the last turn was retaken, and makes those that moves have parted prepaid.
fn Batches.settle(edit self) {
  retaken = @retaken.take()
  if retaken is not none {
    for _, edit batch in @waiting { batch.savings.credit = batch.savings.amount(retaken) }
  }

  for ticket, parts in replace(edit @parted, Map()) {
    for part in parts {
      @prepaid[ticket] = sum_of(@prepaid.get(ticket) else 0, part.savings.amount(retaken))
    }
  }
}

fn Batches.grant(edit self, rounds: i128) {
  proved require rounds >= 1 and every _, batch in @waiting { rounds <= batch.due(@prepaid).0 }
  claim every name: Text { @has_jobs(name) == (old self).has_jobs(name) }
  claim every name, was in old @waiting {
    identical(@waiting[name].costs, was.costs)
      and @waiting[name].weight == was.weight
      and @waiting[name].savings.credit == was.savings.credit + rounds * was.weight
  }

  claim every name: Text {
    if @has_jobs(name) { @shortfall(name) < (old self).shortfall(name) }
  }

  for _, edit batch in @waiting {
    earlier = batch.savings.credit
    batch.savings = Savings { credit: earlier + rounds * batch.weight, earlier, rate: batch.weight }
  }
}

// Returns the batch that's due soonest, and how many rounds have to go by before then.
fn Batches.find_payer(self) -> (Text, i128) {
  proved require not @is_empty()
  claim @waiting.has(result.0) and result.1 == @waiting[result.0].due(@prepaid).0
  claim every _, batch in @waiting { result.1 <= batch.due(@prepaid).0 }

  var payer = 0, soonest = @waiting.value_at(0).due(@prepaid)
  for at in 1..@waiting.size {
    invariant 0 <= payer < @waiting.size and soonest.0 == @waiting.value_at(payer).due(@prepaid).0
    invariant every seen in 0..at { soonest.0 <= @waiting.value_at(seen).due(@prepaid).0 }

    due = @waiting.value_at(at).due(@prepaid)
    if due < soonest {
      payer = at
      soonest = due
    }
  }

  (@waiting.key_at(payer), soonest.0)
}

// The claims above are written in these terms.

pub spec fn Batches.is_empty(self) -> Bool { @waiting.is_empty() }

pub spec fn Batches.cost_at(self, name: Text, ticket: Ticket) -> Cost? {
  opaque

  claim if result is not none { @has_jobs(name) and not @is_empty() }

  if @waiting.get(name) is some(batch) { batch.costs.get(ticket) } else { none }
}

spec fn has_same_costs(a: Batches, b: Batches) -> Bool {
  every name: Text, ticket: Ticket { a.cost_at(name, ticket) == b.cost_at(name, ticket) }
}

spec fn differs_only_at(a: Batches, b: Batches, batch: Text, place: Ticket) -> Bool {
  every name: Text, ticket: Ticket {
    (name == batch and ticket == place) or a.cost_at(name, ticket) == b.cost_at(name, ticket)
  }
}

// A batch's oldest job. Both are 0 if it has none.
pub data Head { ticket: Ticket, cost: Int }

pub spec fn Batches.head(self, name: Text) -> Head {
  opaque

  claim if @has_jobs(name) { @cost_at(name, result.ticket) == result.cost }
  claim every ticket: Ticket {
    if @cost_at(name, ticket) is not none { result.ticket <= ticket }
  }

  batch = @waiting.get(name) else return Head { ticket: 0, cost: 0 }
  oldest = batch.costs.entries().first() else return Head { ticket: 0, cost: 0 }
  Head { ticket: oldest.key, cost: oldest.value }
}

pub spec fn Batches.credit(self, name: Text) -> Int {
  @waiting.get(name)?.savings.amount(@retaken) else 0
}

// All that has been saved for a job in this batch.
pub spec fn Batches.saved_for(self, name: Text, ticket: Ticket) -> Int {
  own = (@prepaid.get(ticket) else 0)
    + (@parted.get(ticket)?.sum(part => part.savings.amount(@retaken)) else 0)
  own + if ticket == @head(name).ticket { @credit(name) } else { 0 }
}

// What a batch lacks to pay for its oldest job.
pub spec fn Batches.shortfall(self, name: Text) -> Int {
  max(0, @head(name).cost * credits_per_ms - @saved_for(name, @head(name).ticket))
}

pub spec fn Batches.total_credit(self) -> Int {
  opaque

  claim result >= 0

  @waiting.values().sum(batch => batch.savings.amount(@retaken))
    + @parted.values().sum(parts => parts.sum(part => part.savings.amount(@retaken)))
    + @prepaid.values().sum()
}

// No batch has gained credit, and only one that's now empty has lost any.
pub spec fn keeps_savings(before: Batches, after: Batches) -> Bool {
  after.total_credit() <= before.total_credit() and every name: Text {
    if after.has_jobs(name) { after.credit(name) == before.credit(name) }
  }
}

// This batch lacks less than it did, or else the others have less to spend before the next round.
pub spec fn is_nearer_turn(before: Batches, after: Batches, name: Text) -> Bool {
  after.shortfall(name) < before.shortfall(name)
    or (after.shortfall(name) == before.shortfall(name)
      and after.total_credit() < before.total_credit())
}
