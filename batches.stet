// One customer's batches, and whose turn it is among them. This only orders the customer's own
// jobs. When each is handed out still goes by the customer's credit, so batches can't buy them
// more.
//
// It's deficit round robin again, with rounds and credit of its own. Each round grants a batch that
// has jobs one credit for each unit of its weight, and it takes a turn by paying for its oldest.

import sorted { SortedMap }
import ./customer { Cost, Ticket, Weight, credits_per_ms }

// What's remembered of a batch, whether or not it has jobs.
pub data Settings { weight: Weight = 1, is_canceled: Bool = false }

// A batch that has jobs waiting. A total that's too large for an Int is given as the largest.
pub data Summary { name: Text, weight: Weight, jobs: Int, total_cost: Int }

type Batch { weight: Weight, credit: i128 = 0, costs: SortedMap<Ticket, Cost> = SortedMap.new() }
  claim @costs.is_valid() and @credit >= 0

// The ticket of a batch's oldest job, and what that costs in credits.
fn Batch.oldest(self) -> (Ticket, i128) {
  proved require not @costs.is_empty()

  oldest = @costs.first() else panic("a waiting batch has a job")
  (oldest.key, i128(oldest.value) * credits_per_ms)
}

// How many more rounds it takes to pay for the oldest job, and that job's ticket, to settle a tie.
fn Batch.due(self) -> (i128, Ticket) {
  proved require not @costs.is_empty()

  (ticket, price) = @oldest()
  (if @credit >= price { 0 } else { (price - @credit - 1) / @weight + 1 }, ticket)
}

fn Batch.summary(self, name: Str) -> Summary {
  var total_cost = 0
  for entry in @costs.iter() { total_cost = total_cost.saturating_add(entry.value) }
  Summary { name, weight: @weight, jobs: @costs.size, total_cost }
}

// A batch is only in `waiting` while it has jobs, so an empty one can't save anything.
pub type Batches {
  waiting: Map<Text, Batch> = Map(),
  settings: Map<Text, Settings> = Map(),
  removals: Size = 0,  // From either map, since they were last shrunk.
}
  claim every _, batch in @waiting { not batch.costs.is_empty() }
  claim every name, batch in @waiting { batch.weight == (@settings.get(name)?.weight else 1) }

  // Nothing is kept for an empty batch that has nothing to clear.
  claim every _, settings in @settings { settings != Settings {} }

pub fn Batches.new() -> Batches { Batches {} }

pub fn Batches.settings_of(self, name: Str) -> Settings { @settings.get(name) else Settings {} }

// A weight counts from the next round, and the batch keeps what it has saved.
pub fn Batches.set(edit self, name: Str, settings: Settings) {
  if settings == Settings {} { @settings.swap_remove(name) } else { @settings[name] = settings }
  if edit @waiting.get(name) is some(batch) { batch.weight = settings.weight }
  if settings == Settings {} { @note_removal() }
}

pub fn Batches.add(edit self, name: Str, ticket: Ticket, cost: Cost) {
  weight = @settings_of(name).weight
  _ = @waiting.get_or_insert(name, Batch { weight }).costs.put(ticket, cost)
}

pub fn Batches.has_jobs(self, name: Str) -> Bool { @waiting.has(name) }

// The batches that have jobs waiting, in byte order of name.
pub fn Batches.summaries(self) -> List<Summary> {
  var summaries = @waiting.map((name, batch) => batch.summary(name))
  summaries.sort_by(summary => summary.name[..])
  summaries
}

// The tickets of a batch's jobs, oldest first.
pub fn Batches.tickets(self, name: Str) -> List<Ticket> { @waiting.get(name)?.costs.keys() else [] }

// Removes a job that was handed out or canceled.
pub fn Batches.remove(edit self, name: Str, ticket: Ticket) {
  edit batch = @waiting[name]
  _ = batch.costs.remove(ticket)
  if batch.costs.is_empty() {
    @waiting.swap_remove(name)
    @note_removal()
  }
}

// A Map keeps the room of what's removed from it, so this frees that when it may be more than half.
fn Batches.note_removal(edit self) {
  if @removals < @waiting.size + @settings.size {
    @removals += 1
  } else {
    @waiting.shrink_to_fit()
    @settings.shrink_to_fit()
    @removals = 0
  }
}

// Grants rounds until a batch can pay for its oldest job. It pays, and that job's ticket is
// returned.
pub fn Batches.take_turn(edit self) -> Ticket {
  proved require not @waiting.is_empty()

  (name, rounds) = @find_payer()
  for _, edit batch in @waiting { batch.credit += rounds * batch.weight }

  // As with a customer's credit, savings for a canceled job can't pay for a burst of small ones.
  edit payer = @waiting[name]
  (ticket, price) = payer.oldest()
  payer.credit = min(payer.credit - price, payer.weight - 1)
  ticket
}

// Returns the batch that's due soonest, and how many rounds have to go by before then.
fn Batches.find_payer(self) -> (Text, i128) {
  proved require not @waiting.is_empty()

  var payer = 0, soonest = @waiting.value_at(0).due()
  for at in 1..@waiting.size {
    due = @waiting.value_at(at).due()
    if due < soonest {
      payer = at
      soonest = due
    }
  }

  (@waiting.key_at(payer), soonest.0)
}
