// How a job keeps its savings through moves. A move parts them from their batch. If the job is that
// batch's oldest again before the next turn, they rejoin it. Otherwise they're prepaid from then
// on.

part of batches

// What jobs had saved before a move. Each can only spend its own.
type Prepaid = Map<Ticket, Credit>

// What a batch had saved for its oldest job, when a move took that job away or put an older one
// ahead of it.
data Parted { from: Text, savings: Savings }

// Moves a job. A batch's credit was saved for its oldest job, so it's set aside for that job if
// another is about to take its place.
pub fn Batches.move(edit self, from: Str, to: Str, ticket: Ticket) {
  proved require from != to and @cost_at(from, ticket) is not none and @has_each_job_once()
  claim is_move(old self, self, from, to, ticket)

  if @waiting[from].oldest.ticket == ticket { @set_aside(from) }
  if @waiting.get(to) is some(batch) and batch.oldest.ticket > ticket { @set_aside(to) }
  prove only_regroups(old self, self)
  @relocate(from, to, ticket)
  spec moved = self
  @rejoin(from)
  @rejoin(to)
  prove only_regroups(moved, self)
}

// Changes a job's batch, once no batch holds savings that would then be another job's.
fn Batches.relocate(edit self, from: Str, to: Str, ticket: Ticket) {
  proved require from != to and @cost_at(from, ticket) is not none and @has_each_job_once()
  proved require every retaken: Rounds? {
    (@head(from)?.ticket != ticket or @credit(from, retaken) == 0)
      and ((@head(to)?.ticket else ticket) < ticket or @credit(to, retaken) == 0)
  }

  claim is_move(old self, self, from, to, ticket)

  cost = @waiting[from].costs.get(ticket) else panic("the job is in this batch")
  @take_out(from, ticket)
  @add(to, ticket, cost)
  prove every name: Text {
    name == from or name == to or @head(name) == (old self).head(name)
  }

  prove (old self).head(from)?.ticket == ticket or @head(from) == (old self).head(from)
  prove if (old self).head(to) is some(head) and head.ticket < ticket { @head(to) == head }
}

fn Batches.set_aside(edit self, name: Str) {
  proved require @has_jobs(name) and @has_each_job_once()
  claim only_regroups(old self, self)
  claim every other: Text, retaken: Rounds? {
    @credit(other, retaken) == if other == name { 0 } else { (old self).credit(other, retaken) }
  }

  edit batch = @waiting[name]
  if batch.savings == Savings {} { return }
  savings = replace(edit batch.savings, Savings {})
  @keep_for(batch.oldest.ticket, Parted { from: name, savings })
}

fn Batches.keep_for(edit self, ticket: Ticket, take part: Parted) {
  spec savings = old part.savings

  claim identical(self, Batches { ..old self, parted: @parted })
  claim every retaken: Rounds? {
    @total_credit(retaken) == (old self).total_credit(retaken) + savings.exact_amount(retaken)
  }

  claim every other: Ticket, retaken: Rounds? {
    @kept_for(other, retaken)
      == (old self).kept_for(other, retaken)
        + if other == ticket { savings.exact_amount(retaken) } else { 0 }
  }

  @parted.get_or_insert(ticket, []).push(part)
}

// If a job is the oldest again in the batch that saved for it, it's as if it had never been moved.
fn Batches.rejoin(edit self, name: Str) {
  proved require @has_each_job_once()
  claim only_regroups(old self, self)

  edit batch = @waiting.get(name) else return
  if batch.savings != Savings {} { return }  // It hasn't been parted from them.
  edit parts = @parted.get(batch.oldest.ticket) else return
  at = parts.find_where(part => part.from == name) else return
  batch.savings = parts.swap_remove(at).savings
}

// Drops what a job has kept through moves.
fn Batches.drop_savings_of(edit self, ticket: Ticket) {
  claim has_same_costs(old self, self) and has_same_turn(old self, self)
  claim every name: Text, retaken: Rounds? {
    @credit(name, retaken) == (old self).credit(name, retaken)
  }

  claim every other: Ticket {
    other == ticket or @prepaid_for(other) == (old self).prepaid_for(other)
  }

  claim every other: Ticket, retaken: Rounds? {
    other == ticket or @kept_for(other, retaken) == (old self).kept_for(other, retaken)
  }

  claim every retaken: Rounds? {
    @total_credit(retaken) <= (old self).total_credit(retaken) - (old self).prepaid_for(ticket)
  }

  if @parted.swap_remove(ticket) is not none { @note_removal() }
  if @prepaid.swap_remove(ticket) is not none { @note_removal() }
}

fn prepay(edit prepaid: Prepaid, parted: Map<Ticket, List<Parted>>, retaken: Rounds?) {
  claim prepaid.values().sum()
    == (old prepaid).values().sum() + parted.values().sum(parts => sum_of_parts(parts, retaken))
  claim every ticket: Ticket {
    (prepaid.get(ticket) else 0)
      == ((old prepaid).get(ticket) else 0) + sum_of_parts(parted.get(ticket) else [], retaken)
  }

  for at in 0..parted.size {
    invariant prepaid.values().sum()
      == (old prepaid).values().sum()
        + parted.values()[..at].sum(parts => sum_of_parts(parts, retaken))
    invariant every ticket: Ticket {
      (prepaid.get(ticket) else 0)
        == ((old prepaid).get(ticket) else 0)
          + if parted.position(ticket) is some(place) and place < at {
            sum_of_parts(parted.value_at(place), retaken)
          } else {
            0
          }
    }

    (ticket, amount) = (parted.key_at(at), amount_of(parted.value_at(at), retaken))
    if amount > 0 { prepaid[ticket] = sum_of(prepaid.get(ticket) else 0, amount) }
  }
}

fn amount_of(parts: [Parted], retaken: Rounds?) -> Credit {
  claim result == sum_of_parts(parts, retaken)

  var amount: Credit = 0
  for part in parts { amount = sum_of(amount, part.savings.amount(retaken)) }

  amount
}

// The claims above are written in these terms.

// Savings have only passed between a batch and its oldest job.
spec fn only_regroups(before: Batches, after: Batches) -> Bool {
  has_same_costs(before, after)
    and has_same_turn(before, after)
    and has_same_totals(before, after)
    and every name: Text, ticket: Ticket, retaken: Rounds? {
      if before.cost_at(name, ticket) is not none {
        after.saved_for(name, ticket, retaken) == before.saved_for(name, ticket, retaken)
      }
    }
}

// This job has changed batches. Every job has just what was saved for it before, wherever it now
// stands.
pub spec fn is_move(before: Batches, after: Batches, from: Text, to: Text, ticket: Ticket) -> Bool {
  after.cost_at(from, ticket) is none
    and after.cost_at(to, ticket) == before.cost_at(from, ticket)
    and (every name: Text, other: Ticket {
      (other == ticket and (name == from or name == to))
        or after.cost_at(name, other) == before.cost_at(name, other)
    })
    and has_same_turn(before, after)
    and has_same_totals(before, after)
    and every name: Text, other: Ticket, retaken: Rounds? {
      if before.cost_at(name, other) is not none {
        after.saved_for(if other == ticket { to } else { name }, other, retaken)
          == before.saved_for(name, other, retaken)
      }
    }
}
