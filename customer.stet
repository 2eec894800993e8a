// One customer's queue of jobs, and the credit that pays for them.

import ./account { Account, has_paid, has_saved, joins_queue, keeps_credit }
import ./batches { Settings, Ticket }
import ./credit {
  Cost, Credit, Rounds, Weight, change, counter_is_full, credits_per_ms, price_of, rounds_short,
  sum_of,
}
import ./queue { Queue, Queued }

// A customer's rounds are only added up in proofs.
pub spec data RoundTally { count: Int }

pub type Customer {
  pub readonly weight: Weight,
  pub readonly credit: Credit = 0,

  // All that `save_up` has ever added to the credit. As a Credit, it would cost each `next` a range
  // check for every waiting customer.
  pub readonly granted: i128 = 0,

  // Choosing a job reads this for every waiting customer, and looking in each queue is too slow.
  first_price: Credit = 0,
  pub readonly queue: Queue = Queue.new(),

  // How many rounds' grants `save_up` has ever added.
  pub readonly rounds_saved: ProofOnly<RoundTally> = proof_only(RoundTally { count: 0 }),
}
  claim every ticket: Ticket {
    if @queue.get(ticket) is some(job) { 0 <= job.granted_before <= @granted }
  }
  claim every earlier: Ticket, later: Ticket {
    if earlier < later and @queue.get(earlier) is some(a) and @queue.get(later) is some(b) {
      a.granted_before <= b.granted_before
    }
  }
  claim @granted >= 0
  claim @first_price == (@queue.first()?.cost else 0) * credits_per_ms

  // A customer has at most a round's grant beyond what was granted while their first job waited.
  claim if @queue.first() is some(first) {
    @credit <= @granted - first.granted_before + @weight
  } else {
    @credit <= @weight
  }

  // What counts as granted is exactly the rounds that were saved for.
  claim every method {
    rounds = @rounds_saved.count - old @rounds_saved.count
    @granted == old @granted + rounds * @weight
  }

pub fn Customer.new(weight: Weight) -> Customer { Customer { weight } }

// What the first job in a queue costs in credits, or 0 if there's none.
fn price_of_first(queue: Queue) -> Credit {
  if queue.first() is some(first) { price_of(first.cost) } else { 0 }
}

pub fn Customer.is_waiting(self) -> Bool { not @queue.is_empty() }

// Puts a job at the back of its batch. If the queue was empty, the customer is granted one round's
// credit, however long they were away.
pub fn Customer.add(edit self, batch: Str, id: Str, cost: Cost) -> Ticket {
  claim every other: Ticket {
    if (old @queue).get(other) is not none { other < result }
  }

  claim @queue.advances_from(old @queue)
  claim (old @queue).get(result) is none and @is_waiting()
  claim keeps_credit((old self).account(), @account()) and @weight == old @weight
  claim if (old self).is_waiting() {
    joins_queue((old self).account(), @account(), (old @queue).is_open_to(batch))
  } else {
    @credit == old @credit + @weight and @first_ticket() == result
  }

  claim if @awaits_refill() { (old self).awaits_refill() }
  claim @queue.get(result) is some(job) and job.id == id and job.cost == cost and job.batch == batch
  claim @queue.get(result)?.granted_before == old @granted  // It has no right to earlier savings.
  claim every other: Ticket {
    other == result or @queue.get(other) == (old @queue).get(other)
  }

  was_waiting = @is_waiting()
  ticket = @queue.add(Queued { id, batch, cost, granted_before: @granted })
  @credit = min(@credit, credit_limit(@queue, @weight, @granted))  // The first job may be new.
  @first_price = price_of_first(@queue)
  if not was_waiting { @save_up(1) }
  ticket
}

// Whether the last job that they were handed emptied its batch, and it's not too late to refill
// that.
pub fn Customer.awaits_refill(self) -> Bool { @queue.batches.awaits_refill() }

pub fn Customer.can_pay(self) -> Bool { @is_waiting() and @credit >= @first_price }

// How many more rounds' grants it takes to pay for the first job.
pub fn Customer.rounds_short(self) -> Rounds {
  claim result >= 0 and (result == 0) == (@credit >= @first_price)
  claim if result > 0 {
    @credit + (result - 1) * @weight < @first_price <= @credit + result * @weight
  }

  rounds_short(@first_price, @credit, @weight)
}

pub fn Customer.save_up(edit self, rounds: Rounds) {
  proved require 1 <= rounds <= @rounds_short() and not @queue.may_change_first()
  claim has_saved((old self).account(), @account(), rounds)
  claim identical(@queue, old @queue)

  amount = rounds * @weight
  @credit += amount
  @granted = @granted.checked_add(amount) else counter_is_full()
  @rounds_saved = proof_only(RoundTally { count: @rounds_saved.count + rounds })
}

// Pays for the first job, and removes it. The customer keeps the change.
pub fn Customer.pay_for_first(edit self) -> Queued {
  require @can_pay()
  proved require not @queue.may_change_first()
  claim @is_waiting() or @awaits_refill()
  claim has_paid((old self).account(), @account())
  claim @credit < @weight and @queue.advances_from(old @queue)
  claim result.cost * credits_per_ms == (old self).account().first_price
  claim (old @queue).get((old self).first_ticket()) == result
  claim @queue.get((old self).first_ticket()) is none
  claim every other: Ticket {
    other == (old self).first_ticket() or @queue.get(other) == (old @queue).get(other)
  }

  first = @queue.pop_first()
  @credit = change(@first_price, @credit, @weight)
  @first_price = price_of_first(@queue)
  first
}

// A customer who has nothing waiting loses their credit.
pub fn Customer.forfeit_if_idle(edit self) {
  claim identical(self, Customer {
    ..old self,
    credit: if @is_waiting() { old @credit } else { 0 },
  })

  if not @is_waiting() { @credit = 0 }
}

// A worker has come free, so it's too late to refill what the last one emptied.
pub fn Customer.stop_awaiting_refill(edit self) {
  claim @account() == Account {
    ..(old self).account(),
    credit: if @is_waiting() { old @credit } else { 0 },
    may_change_first: false,
  }

  claim identical(@queue.jobs, old @queue.jobs) and @queue.advances_from(old @queue)
  claim not @awaits_refill()

  @queue.stop_awaiting_refill()
  @forfeit_if_idle()
}

// Removes jobs without paying for them.
pub fn Customer.cancel(edit self, tickets: [Ticket]) {
  proved require @is_waiting()
  claim @queue.advances_from(old @queue) and @awaits_refill() == (old self).awaits_refill()
  claim every ticket: Ticket {
    @queue.get(ticket) == if tickets.has(ticket) { none } else { (old @queue).get(ticket) }
  }

  claim keeps_credit((old self).account(), @account()) and @weight == old @weight
  claim if not tickets.has((old self).first_ticket()) { @account() == (old self).account() }

  // No job that's still waiting loses what was saved while it waited.
  claim every other: Ticket {
    if @queue.get(other) is some(job) { @credit >= min(old @credit, @granted - job.granted_before) }
  }

  @queue.cancel(tickets)
  @credit = min(@credit, credit_limit(@queue, @weight, @granted))
  @first_price = price_of_first(@queue)
  @forfeit_if_idle()
}

// A weight counts from the next grant. A lower one also lowers the limit on credit.
pub fn Customer.set_weight(edit self, weight: Weight) {
  claim identical(self, Customer { ..old self, weight, credit: @credit })
  claim keeps_credit((old self).account(), @account())

  // Savings aren't lost. A lower weight takes back at most the difference in one round's grant.
  claim 0 <= old @credit - @credit <= max(0, old @weight - weight)

  @weight = weight
  @credit = min(@credit, credit_limit(@queue, weight, @granted))
}

pub fn Customer.set_batch(edit self, batch: Str, settings: Settings) {
  claim @account() == (old self).account() and @queue.advances_from(old @queue)
  claim @awaits_refill() == (old self).awaits_refill()

  @queue.set_batch(batch, settings)
}

pub fn Customer.move(edit self, ticket: Ticket, batch: Str) {
  proved require @queue.get(ticket) is not none
  claim (old @queue).get(ticket) is some(was) and @queue.get(ticket) == Queued { ..was, batch }
  claim every other: Ticket {
    other == ticket or @queue.get(other) == (old @queue).get(other)
  }

  claim @account() == (old self).account() and @queue.advances_from(old @queue)
  claim @awaits_refill() == (old self).awaits_refill()

  @queue.move(ticket, batch)
}

// The most credit that a customer may hold, which is one grant and what was granted while their
// first job waited. Without a limit, a huge job could collect credit for a week, and then be
// canceled to pay for one that has just come. The first job's cost doesn't matter here, since it
// may be canceled too, and leave the savings to a larger one.
fn credit_limit(queue: Queue, weight: Weight, granted: Credit) -> Credit {
  proved require if queue.first() is some(job) { 0 <= job.granted_before <= granted }

  first = queue.first() else return weight
  sum_of(granted - first.granted_before, weight)
}

// The ticket of the job that's next in the queue.
pub spec fn Customer.first_ticket(self) -> Int { @queue.first_ticket }

pub spec fn Customer.account(self) -> Account {
  claim result.is_sound()

  first = @queue.first()
  Account {
    weight: @weight,
    credit: @credit,
    granted: @granted,
    rounds_saved: @rounds_saved.count,
    first_ticket: @first_ticket(),
    first_price: (first?.cost else 0) * credits_per_ms,
    granted_while_waiting: if first is some(job) { @granted - job.granted_before } else { 0 },
    may_change_first: @queue.may_change_first(),
  }
}
