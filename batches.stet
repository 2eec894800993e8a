// One customer's batches, and whose turn it is among them. This only orders the customer's own
// jobs. When each is handed out still goes by the customer's credit, so batches can't buy them
// more.
//
// It's deficit round robin again, with rounds and credit of its own. Each round grants a batch that
// has jobs one credit for each unit of its weight, and it takes a turn by paying for its oldest.

part moves

import sorted { SortedMap }
import ./credit {
  Cost, Credit, Rounds, Savings, Weight, change, credits_per_ms, price_of, rounds_short, sum_of,
}

// A job's place in its customer's queue. Later jobs have higher tickets.
pub type Ticket = Int

// What's remembered of a batch, whether or not it has jobs.
pub data Settings { weight: Weight = 1, is_canceled: Bool = false }

// A batch that has jobs waiting. A total that's too large for an Int is given as the largest.
pub data Summary { name: Text, weight: Weight, jobs: Int, total_cost: Int }

// A batch's oldest job.
pub data Head { ticket: Ticket, cost: Cost }

type Batch {
  weight: Weight,
  savings: Savings = Savings {},
  oldest: Head,  // Each turn reads this for every batch, and looking in `costs` is too slow.
  costs: SortedMap<Ticket, Cost> = SortedMap.new(),
}
  claim @costs.is_valid()
  claim @costs.is_empty() or @costs.get(@oldest.ticket) == @oldest.cost
  claim every ticket: Ticket {
    if @costs.get(ticket) is not none { @oldest.ticket <= ticket }
  }

// A batch whose last job has just been handed out, as it was then. A refill is in time for the turn
// that followed if it's due in fewer than `rounds`. Any is in time if no other batch took that
// turn.
data Emptied { name: Text, weight: Weight, credit: Credit, rounds: Rounds = i128.max_value() }

fn Batch.price(self) -> Credit { price_of(@oldest.cost) }

// The ticket of a batch's oldest job, and what the batch has to pay for it, in credits.
fn Batch.bill(self, prepaid: Prepaid) -> (Ticket, Credit) {
  (@oldest.ticket, @price() - min(@price(), prepaid.get(@oldest.ticket) else 0))
}

// How many more rounds it takes to pay for the oldest job, and that job's ticket, to settle a tie.
fn Batch.due(self, prepaid: Prepaid) -> (Rounds, Ticket) {
  (ticket, price) = @bill(prepaid)
  (rounds_short(price, @savings.credit, @weight), ticket)
}

fn Batch.save_up(edit self, rounds: Rounds) {
  proved require 1 <= rounds <= rounds_short(@price(), @savings.credit, @weight)

  earlier = @savings.credit
  @savings = Savings { credit: earlier + rounds * @weight, earlier, rate: @weight }
}

fn Batch.summary(self, name: Str) -> Summary {
  var total_cost = 0
  for entry in @costs.iter() { total_cost = total_cost.saturating_add(entry.value) }
  Summary { name, weight: @weight, jobs: @costs.size, total_cost }
}

// A batch is only in `waiting` while it has jobs, so an empty one can't save any more.
pub type Batches {
  waiting: Map<Text, Batch> = Map(),
  settings: Map<Text, Settings> = Map(),
  parted: Map<Ticket, List<Parted>> = Map(),  // The next turn makes these prepaid.
  prepaid: Prepaid = Map(),
  emptied: Emptied? = none,  // Until it's refilled, or a worker next comes free.
  // How many rounds the latest turn has now, if a refill took it.
  pub readonly retaken: Rounds? = none,
  removals: Size = 0,  // From the maps, since they were last shrunk.
}
  claim every _, batch in @waiting { not batch.costs.is_empty() }
  claim every name, batch in @waiting { batch.weight == (@settings.get(name)?.weight else 1) }

  // Nothing is kept for an empty batch that has nothing to clear.
  claim every _, settings in @settings { settings != Settings {} }

pub fn Batches.new() -> Batches {
  claim every name: Text, ticket: Ticket { result.cost_at(name, ticket) is none }

  Batches {}
}

pub fn Batches.settings_of(self, name: Str) -> Settings { @settings.get(name) else Settings {} }

// A weight counts from the next round, and the batch keeps what it has saved.
pub fn Batches.set(edit self, name: Str, settings: Settings) {
  claim @settings_of(name) == settings and has_same_costs(old self, self)
  claim leaves_savings_alone(old self, self) and has_same_turn(old self, self)

  if settings == Settings {} { @settings.swap_remove(name) } else { @settings[name] = settings }
  if edit @waiting.get(name) is some(batch) { batch.weight = settings.weight }
  if settings == Settings {} { @note_removal() }
}

pub fn Batches.add(edit self, name: Str, ticket: Ticket, cost: Cost) {
  claim @cost_at(name, ticket) == cost and has_same_costs_except(old self, self, name, ticket)
  claim leaves_savings_alone(old self, self) and has_same_turn(old self, self)

  weight = @settings_of(name).weight
  edit batch = @waiting.get_or_insert(name, Batch { weight, oldest: Head { ticket, cost } })
  _ = batch.costs.put(ticket, cost)
  if ticket <= batch.oldest.ticket { batch.oldest = Head { ticket, cost } }
}

// If this new job refills the batch that has just been emptied, the batch gets what it would have
// had with the job queued all along. Returns whether that includes the latest turn.
pub fn Batches.refill(edit self, name: Str, ticket: Ticket, cost: Cost) -> Bool {
  spec is_refill = old @emptied?.name == name

  proved require @cost_at(name, ticket) is not none and @has_each_job_once()
  claim has_same_costs(old self, self)
  claim if not is_refill { not result and identical(self, old self) }
  claim if is_refill { not @awaits_refill() }
  claim if result {
    (old self).is_turn_open() and @retaken is not none
  } else {
    @retaken == old @retaken
  }

  claim every other: Ticket { @prepaid_for(other) == (old self).prepaid_for(other) }
  claim every batch: Text, other: Ticket, retaken: Rounds? {
    if other != ticket and @cost_at(batch, other) is not none {
      @saved_for(batch, other, retaken) == (old self).saved_for(batch, other, retaken)
    }
  }

  // Unless rounds are granted, it only has what its batch had left, and pays out of that.
  claim if result and @retaken == 0 { @total_credit(0) < (old self).total_credit(0) }
  claim if not (old self).is_turn_open() {
    @total_credit(@retaken) == (old self).total_credit(@retaken)
  }

  if @emptied?.name != name { return false }
  Emptied { weight, credit, rounds, .. } = @emptied.take() else panic("it has this name")
  price = price_of(cost)
  needed = rounds_short(price, credit, weight)
  is_in_time = needed < rounds  // It's the newest job, so it loses a tie.
  var saved = credit + min(needed, rounds) * weight
  if is_in_time {
    saved = change(price, saved, weight)
    @retaken = needed
  }

  // A move may have put an older job in the batch meanwhile.
  @keep_for(ticket, Parted { from: name, savings: Savings.of(saved) })
  @rejoin(name)
  is_in_time
}

pub fn Batches.awaits_refill(self) -> Bool { @emptied is not none }

// A refill has to be due in fewer than these rounds to take the latest turn.
fn Batches.note_rounds(edit self, rounds: Rounds) {
  claim identical(self, Batches { ..old self, emptied: @emptied })
    and has_same_costs(old self, self)
  claim leaves_savings_alone(old self, self) and @awaits_refill() == (old self).awaits_refill()
  claim @is_turn_open() == (@awaits_refill() and rounds > 0)

  if edit @emptied is some(emptied) { emptied.rounds = rounds }
}

// No refill can take the first job's turn after this.
pub fn Batches.close_turn(edit self) { @note_rounds(0) }

// A batch that's still empty when a worker comes free saves nothing.
pub fn Batches.stop_awaiting_refill(edit self) {
  claim identical(self, Batches { ..old self, emptied: none })
  claim has_same_costs(old self, self)
  claim every name: Text, ticket: Ticket, retaken: Rounds? {
    @saved_for(name, ticket, retaken) == (old self).saved_for(name, ticket, retaken)
  }

  claim @total_credit(@retaken) <= (old self).total_credit(@retaken)

  @emptied = none
}

pub fn Batches.has_jobs(self, name: Str) -> Bool { @waiting.has(name) }

// The batches that have jobs waiting, in byte order of name.
pub fn Batches.summaries(self) -> List<Summary> {
  var summaries = @waiting.map((name, batch) => batch.summary(name))
  summaries.sort_by(summary => summary.name[..])
  summaries
}

// The tickets of a batch's jobs, oldest first.
pub fn Batches.tickets(self, name: Str) -> List<Ticket> {
  claim every ticket: Ticket { result.has(ticket) == (@cost_at(name, ticket) is not none) }

  @waiting.get(name)?.costs.keys() else []
}

// Removes a job that was handed out, and remembers its batch if it was the last there.
pub fn Batches.hand_out(edit self, name: Str, ticket: Ticket) {
  proved require @cost_at(name, ticket) is not none and @has_each_job_once()
  claim @cost_at(name, ticket) is none and has_same_costs_except(old self, self, name, ticket)
  claim heads_keep_savings(old self, self) and @retaken == old @retaken
  claim @total_credit(@retaken)
    <= (old self).total_credit(@retaken) - (old self).prepaid_for(ticket)
  claim @awaits_refill() or @has_jobs(name)

  weight = @waiting[name].weight
  credit = @waiting[name].savings.amount(@retaken)
  @remove(name, ticket)
  @emptied = if @has_jobs(name) { none } else { Emptied { name, weight, credit } }
}

// Removes a job that was handed out or canceled. What's left in its batch passes to the next job
// there, but savings that a move has parted from their batch go with the job.
pub fn Batches.remove(edit self, name: Str, ticket: Ticket) {
  proved require @cost_at(name, ticket) is not none and @has_each_job_once()
  claim @cost_at(name, ticket) is none and has_same_costs_except(old self, self, name, ticket)
  claim heads_keep_savings(old self, self) and has_same_turn(old self, self)
  claim every other: Ticket {
    other == ticket or @prepaid_for(other) == (old self).prepaid_for(other)
  }

  claim every retaken: Rounds? {
    lost = (old self).prepaid_for(ticket)
      + if @has_jobs(name) { 0 } else { (old self).credit(name, retaken) }
    @total_credit(retaken) <= (old self).total_credit(retaken) - lost
  }

  @drop_savings_of(ticket)
  @take_out(name, ticket)
  @rejoin(name)
}

// Takes a job out of a batch, whose savings stay unless it's then empty.
fn Batches.take_out(edit self, name: Str, ticket: Ticket) {
  proved require @cost_at(name, ticket) is not none
  claim @cost_at(name, ticket) is none and has_same_costs_except(old self, self, name, ticket)
  claim has_same_turn(old self, self)
  claim every other: Ticket { @prepaid_for(other) == (old self).prepaid_for(other) }
  claim every other: Ticket, retaken: Rounds? {
    @kept_for(other, retaken) == (old self).kept_for(other, retaken)
  }

  claim every other: Text, retaken: Rounds? {
    if @has_jobs(other) { @credit(other, retaken) == (old self).credit(other, retaken) }
  }

  claim every retaken: Rounds? {
    lost = if @has_jobs(name) { 0 } else { (old self).credit(name, retaken) }
    @total_credit(retaken) == (old self).total_credit(retaken) - lost
  }

  edit batch = @waiting[name]
  _ = batch.costs.remove(ticket)
  if batch.costs.first() is some(oldest) {
    batch.oldest = Head { ticket: oldest.key, cost: oldest.value }
  } else {
    @waiting.swap_remove(name)
    @note_removal()
  }
}

// A Map keeps the room of what's removed from it, so this frees that when it may be more than half.
fn Batches.note_removal(edit self) {
  claim has_same_costs(old self, self)
    and every name: Text { @settings_of(name) == (old self).settings_of(name) }
  claim leaves_savings_alone(old self, self) and has_same_turn(old self, self)

  if @removals < @waiting.size + @settings.size + @parted.size + @prepaid.size {
    @removals += 1
  } else {
    @waiting.shrink_to_fit()
    @settings.shrink_to_fit()
    @parted.shrink_to_fit()
    @prepaid.shrink_to_fit()
    @removals = 0
  }
}

// Grants rounds until a batch can pay for its oldest job. It pays, and that job's ticket is
// returned.
pub fn Batches.take_turn(edit self) -> Ticket {
  proved require not @is_empty()
  claim has_same_costs(old self, self)
  claim any name: Text { @head(name)?.ticket == result }
  claim @awaits_refill() == (old self).awaits_refill()
  claim is_turn_for(result, old self, self)

  @bring_savings_up_to_date()
  spec counted = self
  prove every other: Text, ticket: Ticket {
    @shortfall(other, ticket, none) == (old self).shortfall(other, ticket, old @retaken)
  }

  prove every other: Text { @head(other) == (old self).head(other) }

  (name, rounds) = @find_payer()
  if rounds > 0 { @grant(rounds) }
  prove rounds == 0 or @total_credit(0) == counted.total_credit(none)
  @note_rounds(rounds)
  ticket = @pay(name)
  prove @head(name)?.ticket == ticket and counted.head(name)?.ticket == ticket
  prove is_turn_for(ticket, counted, self)
  ticket
}

// Has a batch pay for its oldest job, and returns that job's ticket.
fn Batches.pay(edit self, name: Str) -> Ticket {
  proved require @has_jobs(name) and @waiting[name].due(@prepaid).0 == 0
  claim has_same_costs(old self, self) and @head(name)?.ticket == result
  claim identical(self, Batches { ..old self, waiting: @waiting })
  claim every other: Text, retaken: Rounds? {
    (other == name and retaken is none)
      or @credit(other, retaken) == (old self).credit(other, retaken)
  }

  claim @total_credit(0) == (old self).total_credit(0)
  claim @total_credit(none) - @prepaid_for(result) < (old self).total_credit(none)

  edit payer = @waiting[name]
  (ticket, price) = payer.bill(@prepaid)
  payer.savings.credit = change(price, payer.savings.credit, payer.weight)
  ticket
}

// Puts savings right if the last turn was retaken, and makes those that moves have parted prepaid.
fn Batches.bring_savings_up_to_date(edit self) {
  claim has_same_costs(old self, self) and @emptied == old @emptied
  claim @retaken is none and @parted.is_empty()
  claim @total_credit(none) == (old self).total_credit(old @retaken)
  claim every name: Text { @credit(name, none) == (old self).credit(name, old @retaken) }
  claim every ticket: Ticket {
    @prepaid_for(ticket) == (old self).kept_for(ticket, old @retaken)
  }

  retaken = @retaken.take()
  if retaken is not none { @recount_batches(retaken) }
  prepay(edit @prepaid, replace(edit @parted, Map()), retaken)
}

fn Batches.recount_batches(edit self, retaken: Rounds?) {
  claim identical(self, Batches { ..old self, waiting: @waiting })
    and has_same_costs(old self, self)
  claim every name: Text { @credit(name, none) == (old self).credit(name, retaken) }
  claim @batches_credit(none) == (old self).batches_credit(retaken)

  for _, edit batch in @waiting { batch.savings.credit = batch.savings.amount(retaken) }
}

fn Batches.grant(edit self, rounds: Rounds) {
  proved require rounds >= 1 and every _, batch in @waiting { rounds <= batch.due(@prepaid).0 }
  claim has_same_costs(old self, self)
  claim identical(self, Batches { ..old self, waiting: @waiting })
  claim every name: Text { @has_jobs(name) == (old self).has_jobs(name) }
  claim every name, was in old @waiting {
    earlier = was.savings.credit
    identical(@waiting[name].costs, was.costs)
      and @waiting[name].oldest == was.oldest
      and @waiting[name].weight == was.weight
      and @waiting[name].savings.credit == earlier + rounds * was.weight
      and @waiting[name].savings.earlier == earlier
      and @waiting[name].savings.rate == was.weight
  }

  claim @batches_credit(0) == (old self).batches_credit(none)

  // The first round brings each batch's oldest job nearer.
  claim every name: Text, ticket: Ticket {
    if @head(name)?.ticket == ticket {
      saved = (old self).credit(name, none)
      saved + @prepaid_for(ticket) < (@cost_at(name, ticket) else 0) * credits_per_ms
        and @credit(name, 0) == saved
        and @credit(name, 1) > saved
        and @credit(name, none) > saved
    }
  }

  for _, edit batch in @waiting { batch.save_up(rounds) }
}

// Returns the batch that's due soonest, and how many rounds have to go by before then.
fn Batches.find_payer(self) -> (Text, Rounds) {
  proved require not @is_empty()
  claim @waiting.has(result.0) and result.1 == @waiting[result.0].due(@prepaid).0
  claim every _, batch in @waiting { result.1 <= batch.due(@prepaid).0 }

  var payer = 0, soonest = @waiting.value_at(0).due(@prepaid)
  for at in 1..@waiting.size {
    invariant 0 <= payer < @waiting.size and soonest.0 == @waiting.value_at(payer).due(@prepaid).0

    // No batch so far is due sooner.
    invariant every seen in 0..at { soonest.0 <= @waiting.value_at(seen).due(@prepaid).0 }

    due = @waiting.value_at(at).due(@prepaid)
    if due < soonest {
      payer = at
      soonest = due
    }
  }

  (@waiting.key_at(payer), soonest.0)
}

// The claims above are written in these terms.

pub spec fn Batches.is_empty(self) -> Bool { @waiting.is_empty() }

pub spec fn Batches.cost_at(self, name: Text, ticket: Ticket) -> Cost? {
  opaque

  claim if result is not none { @has_jobs(name) and not @is_empty() }

  if @waiting.get(name) is some(batch) { batch.costs.get(ticket) } else { none }
}

spec fn has_same_costs(a: Batches, b: Batches) -> Bool {
  every name: Text, ticket: Ticket { a.cost_at(name, ticket) == b.cost_at(name, ticket) }
}

spec fn has_same_costs_except(a: Batches, b: Batches, batch: Text, place: Ticket) -> Bool {
  every name: Text, ticket: Ticket {
    (name == batch and ticket == place) or a.cost_at(name, ticket) == b.cost_at(name, ticket)
  }
}

pub spec fn Batches.has_each_job_once(self) -> Bool {
  every a: Text, b: Text, ticket: Ticket {
    if @cost_at(a, ticket) is not none and @cost_at(b, ticket) is not none { a == b }
  }
}

pub spec fn Batches.head(self, name: Text) -> Head? {
  opaque

  claim (result is not none) == @has_jobs(name)
  claim if result is some(head) { @cost_at(name, head.ticket) == head.cost }
  claim every ticket: Ticket {
    if @cost_at(name, ticket) is not none { result is some(head) and head.ticket <= ticket }
  }

  @waiting.get(name)?.oldest
}

// Whether a refill could take the latest turn.
pub spec fn Batches.is_turn_open(self) -> Bool { @emptied is some(emptied) and emptied.rounds > 0 }

// The rest are about savings. Each is as it would be if the latest turn had been `retaken` with so
// many rounds. With 0, it's as it was before that turn, and with `none`, as that turn left it.

pub spec fn Batches.credit(self, name: Text, retaken: Rounds?) -> Int {
  @waiting.get(name)?.savings.exact_amount(retaken) else 0
}

pub spec fn Batches.prepaid_for(self, ticket: Ticket) -> Int { @prepaid.get(ticket) else 0 }

spec fn sum_of_parts(parts: [Parted], retaken: Rounds?) -> Int {
  claim result >= 0

  parts.sum(part => part.savings.exact_amount(retaken))
}

// What a job has kept through moves.
pub spec fn Batches.kept_for(self, ticket: Ticket, retaken: Rounds?) -> Int {
  @prepaid_for(ticket)
    + if @parted.get(ticket) is some(parts) { sum_of_parts(parts, retaken) } else { 0 }
}

// All that has been saved for a job in this batch.
pub spec fn Batches.saved_for(self, name: Text, ticket: Ticket, retaken: Rounds?) -> Int {
  claim result >= 0

  @kept_for(ticket, retaken)
    + if @head(name)?.ticket == ticket { @credit(name, retaken) } else { 0 }
}

spec fn Batches.batches_credit(self, retaken: Rounds?) -> Int {
  @waiting.values().sum(batch => batch.savings.exact_amount(retaken))
}

pub spec fn Batches.total_credit(self, retaken: Rounds?) -> Int {
  opaque

  claim result >= 0 and every ticket: Ticket { result >= @prepaid_for(ticket) }

  @batches_credit(retaken)
    + @parted.values().sum(parts => sum_of_parts(parts, retaken))
    + @prepaid.values().sum()
    + (@emptied?.credit else 0)
}

pub spec fn has_same_turn(a: Batches, b: Batches) -> Bool {
  a.retaken == b.retaken and a.emptied == b.emptied
}

pub spec fn has_same_totals(a: Batches, b: Batches) -> Bool {
  (every ticket: Ticket { a.prepaid_for(ticket) == b.prepaid_for(ticket) })
    and every retaken: Rounds? { a.total_credit(retaken) == b.total_credit(retaken) }
}

pub spec fn leaves_savings_alone(a: Batches, b: Batches) -> Bool {
  has_same_totals(a, b)
    and (every name: Text, retaken: Rounds? { a.credit(name, retaken) == b.credit(name, retaken) })
    and every ticket: Ticket, retaken: Rounds? {
      a.kept_for(ticket, retaken) == b.kept_for(ticket, retaken)
    }
}

// Each batch's oldest job has the same savings, if it's still waiting.
pub spec fn heads_keep_savings(before: Batches, after: Batches) -> Bool {
  every name: Text, ticket: Ticket, retaken: Rounds? {
    if before.head(name)?.ticket == ticket and after.cost_at(name, ticket) is not none {
      after.saved_for(name, ticket, retaken) == before.saved_for(name, ticket, retaken)
    }
  }
}

// What a job in this batch lacks to take a turn.
pub spec fn Batches.shortfall(self, name: Text, ticket: Ticket, retaken: Rounds?) -> Int {
  max(0, (@cost_at(name, ticket) else 0) * credits_per_ms - @saved_for(name, ticket, retaken))
}

// Either the turn was paid for out of earlier savings, or each round of it brought each batch's
// oldest job nearer to a turn of its own.
pub spec fn is_turn_for(payer: Ticket, before: Batches, after: Batches) -> Bool {
  total = before.total_credit(before.retaken)
  after.retaken is none
    and (not after.is_turn_open() or after.total_credit(0) == total)
    and every name: Text, ticket: Ticket {
      if before.head(name)?.ticket == ticket {
        lacked = before.shortfall(name, ticket, before.retaken)
        lacks = after.shortfall(name, ticket, none)
        if after.is_turn_open() {
          after.shortfall(name, ticket, 1) < lacked
            and after.shortfall(name, ticket, 0) == lacked
            and (ticket == payer or lacks < lacked)
        } else {
          ticket == payer
            or lacks < lacked
            or (lacks == lacked and after.total_credit(none) - after.prepaid_for(payer) < total)
        }
      }
    }
}
