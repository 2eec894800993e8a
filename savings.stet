// What a customer's batches have saved for each job.

part of batches

// A refill can have the latest turn taken again, with fewer rounds. Visiting every batch would make
// that slow, so savings know what they'd come to, and are put right at the next turn.
data Savings {
  credit: Credit = 0,   // As the latest turn left it.
  earlier: Credit = 0,  // As it was before that turn.
  rate: u32 = 0,        // What each of that turn's rounds added.
}

// Savings that don't depend on the latest turn.
fn Savings.of(credit: Credit) -> Savings { Savings { credit, earlier: credit } }

// `retaken` is how many rounds the latest turn has now, if it was taken again.
fn Savings.amount(self, retaken: Rounds?) -> Credit {
  claim result == @exact_amount(retaken)

  rounds = retaken else return @credit
  sum_of(@earlier, rounds.checked_mul(@rate) else counter_is_full())
}

// What jobs had saved before a move. Each can only spend its own.
type Prepaid = Map<Ticket, Credit>

// What a batch had saved for its oldest job, when a move took that job away or put an older one
// ahead of it.
data Parted { from: Text, savings: Savings }

fn Batches.set_aside(edit self, name: Str) {
  proved require @has_jobs(name) and @has_each_job_once()
  claim only_regroups(old self, self)
  claim every other: Text, retaken: Rounds? {
    @credit(other, retaken) == if other == name { 0 } else { (old self).credit(other, retaken) }
  }

  edit batch = @waiting[name]
  if batch.savings == Savings {} { return }
  savings = replace(edit batch.savings, Savings {})
  @keep_for(batch.oldest.ticket, Parted { from: name, savings })
}

fn Batches.keep_for(edit self, ticket: Ticket, take part: Parted) {
  spec savings = old part.savings

  claim identical(self, Batches { ..old self, parted: @parted })
  claim every retaken: Rounds? {
    @total_credit(retaken) == (old self).total_credit(retaken) + savings.exact_amount(retaken)
  }

  claim every other: Ticket, retaken: Rounds? {
    @kept_for(other, retaken)
      == (old self).kept_for(other, retaken)
        + if other == ticket { savings.exact_amount(retaken) } else { 0 }
  }

  @parted.get_or_insert(ticket, []).push(part)
}

// If a job is the oldest again in the batch that saved for it, it's as if it had never been moved.
fn Batches.rejoin(edit self, name: Str) {
  proved require @has_each_job_once()
  claim only_regroups(old self, self)

  edit batch = @waiting.get(name) else return
  if batch.savings != Savings {} { return }  // It hasn't been parted from them.
  edit parts = @parted.get(batch.oldest.ticket) else return
  at = parts.find_where(part => part.from == name) else return
  batch.savings = parts.swap_remove(at).savings
}

// Drops what a job has kept through moves.
fn Batches.drop_savings_of(edit self, ticket: Ticket) {
  claim has_same_costs(old self, self) and has_same_turn(old self, self)
  claim every name: Text, retaken: Rounds? {
    @credit(name, retaken) == (old self).credit(name, retaken)
  }

  claim every other: Ticket {
    other == ticket or @prepaid_for(other) == (old self).prepaid_for(other)
  }

  claim every other: Ticket, retaken: Rounds? {
    other == ticket or @kept_for(other, retaken) == (old self).kept_for(other, retaken)
  }

  claim every retaken: Rounds? {
    @total_credit(retaken) <= (old self).total_credit(retaken) - (old self).prepaid_for(ticket)
  }

  if @parted.swap_remove(ticket) is not none { @note_removal() }
  if @prepaid.swap_remove(ticket) is not none { @note_removal() }
}

fn prepay(edit prepaid: Prepaid, parted: Map<Ticket, List<Parted>>, retaken: Rounds?) {
  claim prepaid.values().sum()
    == (old prepaid).values().sum() + parted.values().sum(parts => sum_of_parts(parts, retaken))
  claim every ticket: Ticket {
    (prepaid.get(ticket) else 0)
      == ((old prepaid).get(ticket) else 0) + sum_of_parts(parted.get(ticket) else [], retaken)
  }

  for at in 0..parted.size {
    invariant prepaid.values().sum()
      == (old prepaid).values().sum()
        + parted.values()[..at].sum(parts => sum_of_parts(parts, retaken))
    invariant every ticket: Ticket {
      (prepaid.get(ticket) else 0)
        == ((old prepaid).get(ticket) else 0)
          + if parted.position(ticket) is some(place) and place < at {
            sum_of_parts(parted.value_at(place), retaken)
          } else {
            0
          }
    }

    (ticket, amount) = (parted.key_at(at), amount_of(parted.value_at(at), retaken))
    if amount > 0 { prepaid[ticket] = sum_of(prepaid.get(ticket) else 0, amount) }
  }
}

fn amount_of(parts: [Parted], retaken: Rounds?) -> Credit {
  claim result == sum_of_parts(parts, retaken)

  var amount: Credit = 0
  for part in parts { amount = sum_of(amount, part.savings.amount(retaken)) }

  amount
}

// Puts savings right if the last turn was retaken, and makes those that moves have parted prepaid.
fn Batches.bring_savings_up_to_date(edit self) {
  claim has_same_costs(old self, self) and @emptied == old @emptied
  claim @retaken is none and @parted.is_empty()
  claim @total_credit(none) == (old self).total_credit(old @retaken)
  claim every name: Text { @credit(name, none) == (old self).credit(name, old @retaken) }
  claim every ticket: Ticket {
    @prepaid_for(ticket) == (old self).kept_for(ticket, old @retaken)
  }

  retaken = @retaken.take()
  if retaken is not none { @recount_batches(retaken) }
  prepay(edit @prepaid, replace(edit @parted, Map()), retaken)
}

fn Batches.recount_batches(edit self, retaken: Rounds?) {
  claim identical(self, Batches { ..old self, waiting: @waiting })
    and has_same_costs(old self, self)
  claim every name: Text { @credit(name, none) == (old self).credit(name, retaken) }
  claim @batches_credit(none) == (old self).batches_credit(retaken)

  for _, edit batch in @waiting { batch.savings.credit = batch.savings.amount(retaken) }
}

// The claims above are written in these terms.

spec fn Savings.exact_amount(self, retaken: Rounds?) -> Int {
  opaque

  claim result >= 0
  claim if retaken is some(rounds) {
    (rounds > 0 and @rate > 0) or result == @earlier
  } else {
    result == @credit
  }

  claim if retaken is some(rounds) and rounds >= 1 {
    result >= @earlier + @rate and (rounds > 1 or result == @earlier + @rate)
  }

  if retaken is some(rounds) { @earlier + rounds * @rate } else { @credit }
}

// The rest are about savings. Each is as it would be if the latest turn had been `retaken` with so
// many rounds. With 0, it's as it was before that turn, and with `none`, as that turn left it.

pub spec fn Batches.credit(self, name: Text, retaken: Rounds?) -> Int {
  @waiting.get(name)?.savings.exact_amount(retaken) else 0
}

pub spec fn Batches.prepaid_for(self, ticket: Ticket) -> Int { @prepaid.get(ticket) else 0 }

spec fn sum_of_parts(parts: [Parted], retaken: Rounds?) -> Int {
  claim result >= 0

  parts.sum(part => part.savings.exact_amount(retaken))
}

// What a job has kept through moves.
pub spec fn Batches.kept_for(self, ticket: Ticket, retaken: Rounds?) -> Int {
  @prepaid_for(ticket)
    + if @parted.get(ticket) is some(parts) { sum_of_parts(parts, retaken) } else { 0 }
}

// All that has been saved for a job in this batch.
pub spec fn Batches.saved_for(self, name: Text, ticket: Ticket, retaken: Rounds?) -> Int {
  claim result >= 0

  @kept_for(ticket, retaken)
    + if @head(name)?.ticket == ticket { @credit(name, retaken) } else { 0 }
}

spec fn Batches.batches_credit(self, retaken: Rounds?) -> Int {
  @waiting.values().sum(batch => batch.savings.exact_amount(retaken))
}

pub spec fn Batches.total_credit(self, retaken: Rounds?) -> Int {
  opaque

  claim result >= 0 and every ticket: Ticket { result >= @prepaid_for(ticket) }

  @batches_credit(retaken)
    + @parted.values().sum(parts => sum_of_parts(parts, retaken))
    + @prepaid.values().sum()
    + (@emptied?.credit else 0)
}

pub spec fn has_same_totals(a: Batches, b: Batches) -> Bool {
  (every ticket: Ticket { a.prepaid_for(ticket) == b.prepaid_for(ticket) })
    and every retaken: Rounds? { a.total_credit(retaken) == b.total_credit(retaken) }
}

pub spec fn leaves_savings_alone(a: Batches, b: Batches) -> Bool {
  has_same_totals(a, b)
    and (every name: Text, retaken: Rounds? { a.credit(name, retaken) == b.credit(name, retaken) })
    and every ticket: Ticket, retaken: Rounds? {
      a.kept_for(ticket, retaken) == b.kept_for(ticket, retaken)
    }
}

// Each batch's oldest job has the same savings, if it's still waiting.
pub spec fn heads_keep_savings(before: Batches, after: Batches) -> Bool {
  every name: Text, ticket: Ticket, retaken: Rounds? {
    if before.head(name)?.ticket == ticket and after.cost_at(name, ticket) is not none {
      after.saved_for(name, ticket, retaken) == before.saved_for(name, ticket, retaken)
    }
  }
}

// Savings have only passed between a batch and its oldest job.
spec fn only_regroups(before: Batches, after: Batches) -> Bool {
  has_same_costs(before, after)
    and has_same_turn(before, after)
    and has_same_totals(before, after)
    and every name: Text, ticket: Ticket, retaken: Rounds? {
      if before.cost_at(name, ticket) is not none {
        after.saved_for(name, ticket, retaken) == before.saved_for(name, ticket, retaken)
      }
    }
}
