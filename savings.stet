// What a customer's batches have saved for each job. A job's savings are the sum of what it has in
// three places, which are all fields of Batches:
//
// 1. `waiting`. A batch saves for its oldest job, and that's the only place where rounds add to it.
//    When the job is handed out or canceled, what's left passes to the batch's next job.
// 2. `aside`. When a move takes a batch's oldest job away, or puts an older one ahead of it, the
//    batch's savings are set aside for that job. A refill's start here too, since a move may have
//    put an older job in its batch. The batch takes them back as soon as the job is its oldest.
// 3. `prepaid`. At each turn, whatever is still aside becomes prepaid, and never goes back to a
//    batch. It comes off the job's price when a batch pays for that job.
//
// What's aside or prepaid is one job's alone, and is dropped when that job is handed out or
// canceled. A batch that runs empty loses its savings, unless its last job was handed out. Then
// they wait in `emptied` for a refill, until a worker next comes free.

part of batches

// How the latest turn has come out. It stands as it was taken, unless a refill retakes it after
// fewer rounds.
pub type Outcome = as_taken | retaken(Rounds)

// Visiting every batch would make a refill slow. So savings know what they come to under any
// outcome, and are only recounted at the next turn.
data Savings {
  credit: Credit = 0,   // As the latest turn left it.
  earlier: Credit = 0,  // As it was before that turn.
  rate: u32 = 0,        // What each of that turn's rounds added.
}

// Savings that don't depend on the latest turn.
fn Savings.of(credit: Credit) -> Savings { Savings { credit, earlier: credit } }

fn Savings.amount(self, outcome: Outcome) -> Credit {
  claim result == @exact_amount(outcome)

  match outcome {
    :as_taken => @credit
    :retaken(rounds) => sum_of(@earlier, rounds.checked_mul(@rate) else counter_is_full())
  }
}

// What a batch has saved for a job that may not be its oldest.
data Aside { from: Text, savings: Savings }

type Prepaid = Map<Ticket, Credit>

// Sets a batch's savings aside for its oldest job, before another takes that job's place.
fn Batches.set_savings_aside(edit self, name: Str) {
  proved require @has_jobs(name) and @has_each_job_once()
  claim only_regroups(old self, self)
  claim every other: Text, supposed: Outcome {
    @credit(other, supposed) == if other == name { 0 } else { (old self).credit(other, supposed) }
  }

  edit batch = @waiting[name]
  if batch.savings == Savings {} { return }
  savings = replace(edit batch.savings, Savings {})
  @keep_aside(batch.oldest.ticket, Aside { from: name, savings })
}

fn Batches.keep_aside(edit self, ticket: Ticket, take part: Aside) {
  spec savings = old part.savings

  claim identical(self, Batches { ..old self, aside: @aside })
  claim every supposed: Outcome {
    @total_credit(supposed) == (old self).total_credit(supposed) + savings.exact_amount(supposed)
  }

  claim every other: Ticket, supposed: Outcome {
    @kept_for(other, supposed)
      == (old self).kept_for(other, supposed)
        + if other == ticket { savings.exact_amount(supposed) } else { 0 }
  }

  @aside.get_or_insert(ticket, []).push(part)
}

// A batch takes back what it saved for the job that's now its oldest, if that's still aside.
fn Batches.take_back_savings(edit self, name: Str) {
  proved require @has_each_job_once()
  claim only_regroups(old self, self)

  edit batch = @waiting.get(name) else return
  if batch.savings != Savings {} { return }  // It has set nothing aside.
  edit parts = @aside.get(batch.oldest.ticket) else return
  at = parts.find_where(part => part.from == name) else return
  batch.savings = parts.swap_remove(at).savings
}

// Drops what's aside or prepaid for a job.
fn Batches.drop_savings_of(edit self, ticket: Ticket) {
  claim has_same_costs(old self, self) and has_same_turn(old self, self)
  claim every name: Text, supposed: Outcome {
    @credit(name, supposed) == (old self).credit(name, supposed)
  }

  claim every other: Ticket {
    other == ticket or @prepaid_for(other) == (old self).prepaid_for(other)
  }

  claim every other: Ticket, supposed: Outcome {
    other == ticket or @kept_for(other, supposed) == (old self).kept_for(other, supposed)
  }

  claim every supposed: Outcome {
    @total_credit(supposed) <= (old self).total_credit(supposed) - (old self).prepaid_for(ticket)
  }

  if @aside.swap_remove(ticket) is not none { @note_removal() }
  if @prepaid.swap_remove(ticket) is not none { @note_removal() }
}

// Before a new turn, makes the latest one's outcome final, and makes what's aside prepaid.
fn Batches.bring_savings_up_to_date(edit self) {
  claim has_same_costs(old self, self) and @emptied == old @emptied
  claim @outcome is :as_taken and @aside.is_empty()
  claim @total_credit(:as_taken) == (old self).total_credit(old @outcome)
  claim every name: Text {
    @credit(name, :as_taken) == (old self).credit(name, old @outcome)
  }

  claim every ticket: Ticket {
    @prepaid_for(ticket) == (old self).kept_for(ticket, old @outcome)
  }

  outcome = replace(edit @outcome, :as_taken)
  if outcome is :retaken(_) { @recount_batches(outcome) }
  prepay(edit @prepaid, replace(edit @aside, Map()), outcome)
}

// Leaves each batch with what its savings come to under this outcome.
fn Batches.recount_batches(edit self, outcome: Outcome) {
  claim identical(self, Batches { ..old self, waiting: @waiting })
    and has_same_costs(old self, self)
  claim every name: Text { @credit(name, :as_taken) == (old self).credit(name, outcome) }
  claim @batches_credit(:as_taken) == (old self).batches_credit(outcome)

  for _, edit batch in @waiting { batch.savings.credit = batch.savings.amount(outcome) }
}

fn prepay(edit prepaid: Prepaid, aside: Map<Ticket, List<Aside>>, outcome: Outcome) {
  claim prepaid.values().sum()
    == (old prepaid).values().sum() + aside.values().sum(parts => sum_of_parts(parts, outcome))
  claim every ticket: Ticket {
    (prepaid.get(ticket) else 0)
      == ((old prepaid).get(ticket) else 0) + sum_of_parts(aside.get(ticket) else [], outcome)
  }

  for at in 0..aside.size {
    invariant prepaid.values().sum()
      == (old prepaid).values().sum()
        + aside.values()[..at].sum(parts => sum_of_parts(parts, outcome))
    invariant every ticket: Ticket {
      (prepaid.get(ticket) else 0)
        == ((old prepaid).get(ticket) else 0)
          + if aside.position(ticket) is some(place) and place < at {
            sum_of_parts(aside.value_at(place), outcome)
          } else {
            0
          }
    }

    (ticket, amount) = (aside.key_at(at), amount_of(aside.value_at(at), outcome))
    if amount > 0 { prepaid[ticket] = sum_of(prepaid.get(ticket) else 0, amount) }
  }
}

fn amount_of(parts: [Aside], outcome: Outcome) -> Credit {
  claim result == sum_of_parts(parts, outcome)

  var amount: Credit = 0
  for part in parts { amount = sum_of(amount, part.savings.amount(outcome)) }

  amount
}

// The claims above are written in these terms. While a refill may still come, a claim has to hold
// however the latest turn comes out. So each amount is given for a `supposed` outcome, which
// needn't be the real one.

pub const before_turn: Outcome = :retaken(0)
pub const after_one_round: Outcome = :retaken(1)

spec fn Savings.exact_amount(self, supposed: Outcome) -> Int {
  opaque

  claim result >= 0
  claim if supposed is :retaken(rounds) {
    (rounds > 0 and @rate > 0) or result == @earlier
  } else {
    result == @credit
  }

  claim if supposed is :retaken(rounds) and rounds >= 1 {
    result >= @earlier + @rate and (rounds > 1 or result == @earlier + @rate)
  }

  if supposed is :retaken(rounds) { @earlier + rounds * @rate } else { @credit }
}

pub spec fn Batches.credit(self, name: Text, supposed: Outcome) -> Int {
  @waiting.get(name)?.savings.exact_amount(supposed) else 0
}

pub spec fn Batches.prepaid_for(self, ticket: Ticket) -> Int { @prepaid.get(ticket) else 0 }

spec fn sum_of_parts(parts: [Aside], supposed: Outcome) -> Int {
  claim result >= 0

  parts.sum(part => part.savings.exact_amount(supposed))
}

// What's aside or prepaid for a job.
pub spec fn Batches.kept_for(self, ticket: Ticket, supposed: Outcome) -> Int {
  @prepaid_for(ticket)
    + if @aside.get(ticket) is some(parts) { sum_of_parts(parts, supposed) } else { 0 }
}

// All that has been saved for a job in this batch.
pub spec fn Batches.saved_for(self, name: Text, ticket: Ticket, supposed: Outcome) -> Int {
  claim result >= 0

  @kept_for(ticket, supposed)
    + if @head(name)?.ticket == ticket { @credit(name, supposed) } else { 0 }
}

spec fn Batches.batches_credit(self, supposed: Outcome) -> Int {
  @waiting.values().sum(batch => batch.savings.exact_amount(supposed))
}

pub spec fn Batches.total_credit(self, supposed: Outcome) -> Int {
  opaque

  claim result >= 0 and every ticket: Ticket { result >= @prepaid_for(ticket) }

  @batches_credit(supposed)
    + @aside.values().sum(parts => sum_of_parts(parts, supposed))
    + @prepaid.values().sum()
    + (@emptied?.credit else 0)
}

pub spec fn has_same_totals(a: Batches, b: Batches) -> Bool {
  (every ticket: Ticket { a.prepaid_for(ticket) == b.prepaid_for(ticket) })
    and every supposed: Outcome { a.total_credit(supposed) == b.total_credit(supposed) }
}

pub spec fn leaves_savings_alone(a: Batches, b: Batches) -> Bool {
  has_same_totals(a, b)
    and (every name: Text, supposed: Outcome {
      a.credit(name, supposed) == b.credit(name, supposed)
    })
    and every ticket: Ticket, supposed: Outcome {
      a.kept_for(ticket, supposed) == b.kept_for(ticket, supposed)
    }
}

// Each batch's oldest job has the same savings, if it's still waiting.
pub spec fn heads_keep_savings(before: Batches, after: Batches) -> Bool {
  every name: Text, ticket: Ticket, supposed: Outcome {
    if before.head(name)?.ticket == ticket and after.cost_at(name, ticket) is not none {
      after.saved_for(name, ticket, supposed) == before.saved_for(name, ticket, supposed)
    }
  }
}

// Savings have only passed between a batch and its oldest job.
spec fn only_regroups(before: Batches, after: Batches) -> Bool {
  has_same_costs(before, after)
    and has_same_turn(before, after)
    and has_same_totals(before, after)
    and every name: Text, ticket: Ticket, supposed: Outcome {
      if before.cost_at(name, ticket) is not none {
        after.saved_for(name, ticket, supposed) == before.saved_for(name, ticket, supposed)
      }
    }
}
