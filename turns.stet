// Whose turn it is among one customer's batches. It's deficit round robin again, with rounds and
// credit of its own. Each round grants a batch that has jobs one credit for each unit of its
// weight, and it takes a turn by paying for its oldest.

part of batches

fn Batch.price(self) -> Credit { price_of(@oldest.cost) }

// The ticket of a batch's oldest job, and what the batch has to pay for it, in credits.
fn Batch.bill(self, prepaid: Prepaid) -> (Ticket, Credit) {
  (@oldest.ticket, @price() - min(@price(), prepaid.get(@oldest.ticket) else 0))
}

// How many more rounds it takes to pay for the oldest job, and that job's ticket, to settle a tie.
fn Batch.due(self, prepaid: Prepaid) -> (Rounds, Ticket) {
  (ticket, price) = @bill(prepaid)
  (rounds_short(price, @savings.credit, @weight), ticket)
}

fn Batch.save_up(edit self, rounds: Rounds) {
  proved require 1 <= rounds <= rounds_short(@price(), @savings.credit, @weight)

  earlier = @savings.credit
  @savings = Savings { credit: earlier + rounds * @weight, earlier, rate: @weight }
}

// Grants rounds until a batch can pay for its oldest job. It pays, and that job's ticket is
// returned.
pub fn Batches.take_turn(edit self) -> Ticket {
  proved require not @is_empty()
  claim has_same_costs(old self, self)
  claim any name: Text { @head(name)?.ticket == result }
  claim @emptied?.name == old @emptied?.name
  claim is_turn_for(result, old self, self)

  @bring_savings_up_to_date()
  spec counted = self
  prove every other: Text { @head(other) == (old self).head(other) }

  (name, rounds) = @find_payer()
  if rounds > 0 { @grant(rounds) }
  prove rounds == 0 or @total_credit(before_turn) == counted.total_credit(:as_taken)
  @note_turn(:taken_after(rounds))
  ticket = @pay(name)
  prove @head(name)?.ticket == ticket and counted.head(name)?.ticket == ticket
  prove is_turn_for(ticket, counted, self)
  ticket
}

// Has a batch pay for its oldest job, and returns that job's ticket.
fn Batches.pay(edit self, name: Str) -> Ticket {
  proved require @has_jobs(name) and @waiting[name].due(@prepaid).0 == 0
  claim has_same_costs(old self, self) and @head(name)?.ticket == result
  claim identical(self, Batches { ..old self, waiting: @waiting })
  claim every other: Text, supposed: Outcome {
    (other == name and supposed is :as_taken)
      or @credit(other, supposed) == (old self).credit(other, supposed)
  }

  claim @total_credit(before_turn) == (old self).total_credit(before_turn)
  claim @total_credit(:as_taken) - @prepaid_for(result) < (old self).total_credit(:as_taken)

  edit payer = @waiting[name]
  (ticket, price) = payer.bill(@prepaid)
  payer.savings.credit = change(price, payer.savings.credit, payer.weight)
  ticket
}

fn Batches.grant(edit self, rounds: Rounds) {
  proved require rounds >= 1 and every _, batch in @waiting { rounds <= batch.due(@prepaid).0 }
  claim has_same_costs(old self, self)
  claim identical(self, Batches { ..old self, waiting: @waiting })
  claim every name: Text { @has_jobs(name) == (old self).has_jobs(name) }
  claim every name, was in old @waiting {
    earlier = was.savings.credit
    identical(@waiting[name].costs, was.costs)
      and @waiting[name].oldest == was.oldest
      and @waiting[name].weight == was.weight
      and @waiting[name].savings.credit == earlier + rounds * was.weight
      and @waiting[name].savings.earlier == earlier
      and @waiting[name].savings.rate == was.weight
  }

  claim @batches_credit(before_turn) == (old self).batches_credit(:as_taken)

  // The first round brings each batch's oldest job nearer.
  claim every name: Text, ticket: Ticket {
    if @head(name)?.ticket == ticket {
      saved = (old self).credit(name, :as_taken)
      saved + @prepaid_for(ticket) < (@cost_at(name, ticket) else 0) * credits_per_ms
        and @credit(name, before_turn) == saved
        and @credit(name, after_one_round) > saved
        and @credit(name, :as_taken) > saved
    }
  }

  for _, edit batch in @waiting { batch.save_up(rounds) }
}

// Returns the batch that's due soonest, and how many rounds have to go by before then.
fn Batches.find_payer(self) -> (Text, Rounds) {
  proved require not @is_empty()
  claim @waiting.has(result.0) and result.1 == @waiting[result.0].due(@prepaid).0
  claim every _, batch in @waiting { result.1 <= batch.due(@prepaid).0 }

  var payer = 0, soonest = @waiting.value_at(0).due(@prepaid)
  for at in 1..@waiting.size {
    invariant 0 <= payer < @waiting.size and soonest.0 == @waiting.value_at(payer).due(@prepaid).0

    // No batch so far is due sooner.
    invariant every seen in 0..at { soonest.0 <= @waiting.value_at(seen).due(@prepaid).0 }

    due = @waiting.value_at(at).due(@prepaid)
    if due < soonest {
      payer = at
      soonest = due
    }
  }

  (@waiting.key_at(payer), soonest.0)
}

// The claims above are written in these terms.

// What a job in this batch lacks to take a turn.
pub spec fn Batches.shortfall(self, name: Text, ticket: Ticket, supposed: Outcome) -> Int {
  max(0, (@cost_at(name, ticket) else 0) * credits_per_ms - @saved_for(name, ticket, supposed))
}

// Either the turn was paid for out of earlier savings, or each round of it brought each batch's
// oldest job nearer to a turn of its own.
pub spec fn is_turn_for(payer: Ticket, before: Batches, after: Batches) -> Bool {
  total = before.total_credit(before.outcome)
  after.outcome is :as_taken
    and (not after.is_turn_open() or after.total_credit(before_turn) == total)
    and every name: Text, ticket: Ticket {
      if before.head(name)?.ticket == ticket {
        lacked = before.shortfall(name, ticket, before.outcome)
        lacks = after.shortfall(name, ticket, :as_taken)
        if after.is_turn_open() {
          after.shortfall(name, ticket, after_one_round) < lacked
            and after.shortfall(name, ticket, before_turn) == lacked
            and (ticket == payer or lacks < lacked)
        } else {
          ticket == payer
            or lacks < lacked
            or (lacks == lacked
              and after.total_credit(:as_taken) - after.prepaid_for(payer) < total)
        }
      }
    }
}
