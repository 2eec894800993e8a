// Deficit round robin: whose turn it is, and when credit is granted.
//
// The customers who have work stand in a ring. The one at the front is handed jobs for as long as
// their credit covers the next one, and then goes to the back. The credit for a turn is granted on
// taking a place at the back. That makes the same choices as granting it on reaching the front, and
// needs no flag for a turn that has begun.

import ./customer { Cost, Customer, Queued, Round, Ticket, Weight, has_saved, quantum_ms }

// A job that has been handed out, with the customer and the cost that it was submitted with.
pub data Job { id: Text, customer: Text, cost: Cost }

pub type Rotation {
  pub readonly customers: Map<Text, Customer> = Map(),
  pub readonly ring: Deque<Text> = Deque(),
}
  // The ring has each customer who is waiting, once, and nobody else.
  claim every name in @ring { @customers.has(name) and @customers[name].is_waiting() }
  claim every name, customer in @customers {
    if customer.is_waiting() { @ring.items().has(name) }
  }
  claim every i in 0..@ring.size {
    every j in 0..i { @ring.items()[i] != @ring.items()[j] }
  }

  // Those whose turn is in this round stand ahead of those whose turn is in the next one.
  claim every i in 0..@ring.size {
    every j in 0..i { @turn_at(j) <= @turn_at(i) <= @turn_at(j) + 1 }
  }

pub fn Rotation.new() -> Rotation {
  claim result.customers.is_empty()

  Rotation {}
}

pub fn Rotation.set_weight(edit self, name: Str, weight: Weight) {
  claim has_same_jobs(self, old self)
  claim @weight(name) == weight
  claim if weight == (old self).weight(name) { identical(self, old self) }
  claim every other: Text { other == name or is_charged(old self, self, other, 0) }

  @customers.get_or_insert(name, Customer.new(weight)).set_weight(weight)
}

// Queues a job. A customer who was idle joins at the back, behind everyone who is already waiting.
pub fn Rotation.add(edit self, name: Str, id: Str, cost: Cost) -> Ticket {
  require @customers.has(name)
  claim (old self).job_at(name, result) is none
  claim @job_at(name, result) is some(job) and job.id == id and job.cost == cost
  claim differs_only_at(self, old self, name, result)
  claim every anyone: Text { is_charged(old self, self, anyone, 0) }

  spec next_round = Round { number: @round() + 1 }
  edit customer = @customers[name]
  if not customer.is_waiting() { @ring.push_back(name) }
  customer.add(id, cost, proof_only(next_round))
}

// Removes a queued job. A customer who has no others leaves the ring.
pub fn Rotation.cancel(edit self, name: Str, ticket: Ticket) {
  require @customers.has(name)
  claim @job_at(name, ticket) is none and differs_only_at(self, old self, name, ticket)
  claim every other: Text { other == name or is_charged(old self, self, other, 0) }
  claim gains_nothing(old self, self, name, 0)

  edit customer = @customers[name]
  customer.cancel(ticket)
  if not customer.is_waiting() { @ring.retain(other => other != name) }
}

// Removes and returns the job that goes next, or returns none if nobody is waiting.
pub fn Rotation.next(edit self) -> Job? {
  claim (result is none) == (old @ring).is_empty()
  claim if result is some(job) {
    took_first(old self, self, job)
  } else {
    identical(self, old self)
  }

  claim if result is some(job) { charges_only(old self, self, job) }

  if @ring.is_empty() { return none }
  payer = @find_payer()
  for passed in 0..payer {
    invariant only_saved(old self, self)
    invariant payer < @ring.size and @can_pay_at(payer - passed)
    invariant every place in 0..payer - passed { not @can_pay_at(place) }

    @pass_turn()
  }

  @serve_front()
}

// Returns the place in the ring of the first customer who can pay, after granting as many whole
// rounds as it takes for there to be one.
fn Rotation.find_payer(edit self) -> Size {
  require not @ring.is_empty()
  claim only_saved(old self, self)
  claim result < @ring.size and @can_pay_at(result)
  claim every place in 0..result { not @can_pay_at(place) }

  if @first_payer() is some(place) { return place }
  @skip_rounds()
  @first_payer() else panic("somebody can pay after the skipped rounds")
}

fn Rotation.first_payer(self) -> Size? {
  claim if result is some(place) { place < @ring.size and @can_pay_at(place) }
  claim every place in 0..(result else @ring.size) { not @can_pay_at(place) }

  for place, name in @ring {
    if @customers[name].can_pay() { return place }
  }

  none
}

// Grants at once all the rounds in which nobody could pay, so that a huge job takes no longer to
// choose than a small one. Whole rounds leave the ring's order as it was.
fn Rotation.skip_rounds(edit self) {
  proved require @ring.size > 0 and every place in 0..@ring.size { not @can_pay_at(place) }
  claim only_saved(old self, self)
  claim any place in 0..@ring.size { @can_pay_at(place) }

  var rounds = Int.max_value()
  spec var soonest = 0
  for place, name in @ring {
    invariant rounds >= 1 and 0 <= soonest < @ring.size
    invariant every earlier in 0..place { rounds <= @customers[@ring[earlier]].rounds_short() }
    invariant if place > 0 {
      rounds == @customers[@ring[soonest]].rounds_short()
    } else {
      rounds == Int.max_value()
    }

    short = @customers[name].rounds_short()
    spec soonest = if short <= rounds { place } else { soonest }
    rounds = min(rounds, short)
  }

  for place, name in @ring {
    invariant every other: Text { @customers.has(other) == (old @customers).has(other) }
    invariant every other, was in old @customers {
      if @ring.items()[..place].has(other) {
        has_saved(was, @customers[other], rounds)
      } else {
        identical(@customers[other], was)
      }
    }

    @customers[name].save_up(rounds)
  }
}

// Sends the customer at the front, who can't pay, to the back.
fn Rotation.pass_turn(edit self) {
  proved require @ring.size > 0 and not @can_pay_at(0)
  claim only_saved(old self, self)
  claim @ring.size == old @ring.size
  claim every place in 1..@ring.size { @can_pay_at(place - 1) == (old self).can_pay_at(place) }

  name = @ring.pop_front() else panic("somebody is waiting")
  @customers[name].save_up(1)
  @ring.push_back(name)
}

fn Rotation.serve_front(edit self) -> Job {
  proved require @ring.size > 0 and @can_pay_at(0)
  claim took_first(old self, self, result) and charges_only(old self, self, result)

  name = copy @ring[0]
  edit customer = @customers[name]
  paid = customer.pay_for_first()
  if not customer.is_waiting() { @ring.pop_front() }
  Job { id: paid.id, customer: name, cost: paid.cost }
}

// The claims above are written in these terms. The first few are about which jobs are queued.

pub spec fn Rotation.job_at(self, name: Text, ticket: Ticket) -> Queued? {
  if @customers.get(name) is some(customer) { customer.queue.get(ticket) } else { none }
}

pub spec fn has_same_jobs(a: Rotation, b: Rotation) -> Bool {
  every name: Text, ticket: Ticket { a.job_at(name, ticket) == b.job_at(name, ticket) }
}

pub spec fn differs_only_at(a: Rotation, b: Rotation, owner: Text, place: Ticket) -> Bool {
  every name: Text, ticket: Ticket {
    (name == owner and ticket == place) or a.job_at(name, ticket) == b.job_at(name, ticket)
  }
}

// The job was the first in its customer's queue, and it alone has left.
pub spec fn took_first(before: Rotation, after: Rotation, job: Job) -> Bool {
  customer = before.customers.get(job.customer) else return false
  ticket = customer.first_ticket()
  queued = customer.queue.get(ticket) else return false
  queued.id == job.id
    and queued.cost == job.cost
    and after.job_at(job.customer, ticket) is none
    and differs_only_at(after, before, job.customer, ticket)
}

spec fn Rotation.can_pay_at(self, place: Int) -> Bool {
  name = @ring.items().get(place) else return false
  @customers.get(name) is some(customer) and customer.can_pay()
}

// The rest are about shares. They count credit as if every customer had been granted some in every
// round, and an idle one had wasted it, so that any two customers can be compared by the round.

// The round of the coming turn of the customer at this place in the ring.
spec fn Rotation.turn_at(self, place: Int) -> Int {
  name = @ring.items().get(place) else return 0
  @customers.get(name)?.turn.number else 0
}

// The round that's being played. The count starts again whenever nobody is waiting.
pub spec fn Rotation.round(self) -> Int { @turn_at(0) }

pub spec fn Rotation.is_waiting(self, name: Text) -> Bool {
  @customers.get(name) is some(customer) and customer.is_waiting()
}

pub spec fn Rotation.weight(self, name: Text) -> Int { @customers.get(name)?.weight else 0 }

// The cost of the job that's first in a customer's queue, or 0 if they're idle.
pub spec fn Rotation.first_cost(self, name: Text) -> Int {
  @customers.get(name)?.queue.entries().first()?.value.cost else 0
}

// A customer's credit for all the rounds so far, including the one that's being played.
pub spec fn Rotation.due(self, name: Text) -> Int { @round() * @weight(name) * quantum_ms }

// How much of the rounds' credit a customer has spent or wasted.
pub spec fn Rotation.used(self, name: Text) -> Int {
  if @customers.get(name) is some(customer) and customer.is_waiting() {
    customer.turn.number * customer.weight * quantum_ms - customer.credit
  } else {
    @due(name)
  }
}

// A customer who was handed this amount of work paid for it, with credit from rounds that have
// begun, and got back nothing that they had spent or wasted.
pub spec fn gains_nothing(before: Rotation, after: Rotation, name: Text, amount: Int) -> Bool {
  after.weight(name) == before.weight(name)
    and if before.ring.size > 0 and after.ring.size > 0 {
      min(after.used(name), after.due(name)) >= min(before.used(name), before.due(name)) + amount
    }
}

// A customer was charged at least this amount, and exactly that if they were waiting throughout.
pub spec fn is_charged(before: Rotation, after: Rotation, name: Text, amount: Int) -> Bool {
  gains_nothing(before, after, name, amount)
    and if before.is_waiting(name) and after.is_waiting(name) {
      after.used(name) == before.used(name) + amount
    }
}

pub spec fn charges_only(before: Rotation, after: Rotation, job: Job) -> Bool {
  every name: Text {
    is_charged(before, after, name, if name == job.customer { job.cost } else { 0 })
  }
}

// Turns went by, and nothing was handed out.
spec fn only_saved(before: Rotation, after: Rotation) -> Bool {
  has_same_jobs(before, after) and after.ring.size == before.ring.size and every name: Text {
    after.is_waiting(name) == before.is_waiting(name) and is_charged(before, after, name, 0)
  }
}
