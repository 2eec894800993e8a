// Deficit round robin: whose turn it is, and when credit is granted.
//
// The customers who have work stand in a ring. The one at the front is handed a job if their credit
// covers it, and otherwise goes to the back. The credit for a turn is granted on taking a place at
// the back. That makes the same choices as granting it on reaching the front, and needs no flag for
// a turn that has begun.
//
// A customer whose queue empties leaves the ring, but keeps their change until a worker next comes
// free. If they submit by then, they go to the back with that and a grant. That's just where they'd
// be if the job had been queued all along, since change never pays for a job.

import ./account { Account, Distance, has_paid, has_saved, joins_queue, keeps_credit }
import ./batches { Settings, Ticket }
import ./credit { Cost, Rounds, Weight, credits_per_ms }
import ./customer { Customer }
import ./queue { Queued }

// A job that has been handed out, with the customer and cost that it was submitted with, and the
// batch that it was last in.
pub data Job { id: Text, customer: Text, cost: Cost, batch: Text = "" }

pub type Rotation {
  pub readonly customers: Map<Text, Customer> = Map(),
  pub readonly ring: Deque<Text> = Deque(),
  pub readonly just_emptied: Text? = none,  // Whose batch the latest call of `next` emptied.
}
  // Nobody else can refill a batch, or has credit without a job waiting.
  claim every name, customer in @customers {
    @just_emptied == name
      or (not customer.awaits_refill() and (customer.is_waiting() or customer.credit == 0))
  }
  claim if @just_emptied is some(name) { @customers.has(name) }

  // The ring has each customer who is waiting, once, and nobody else.
  claim every name in @ring { @customers.has(name) and @customers[name].is_waiting() }
  claim every name, customer in @customers {
    if customer.is_waiting() { @ring.items().has(name) }
  }
  claim every i in 0..@ring.size {
    every j in 0..i { @ring.items()[i] != @ring.items()[j] }
  }

pub fn Rotation.new() -> Rotation {
  claim result.customers.is_empty()

  Rotation {}
}

pub fn Rotation.set_weight(edit self, name: Str, weight: Weight) {
  claim has_same_jobs(self, old self)
  claim @weight(name) == weight
  claim if weight == (old self).weight(name) { identical(self, old self) }
  claim @account(name).first_ticket == (old self).account(name).first_ticket
  claim changes_only(old self, self, name) and keeps_order(old self, self)
  claim jobs_advance(old self, self)

  @customers.get_or_insert(name, Customer.new(weight)).set_weight(weight)
}

pub fn Rotation.set_batch(edit self, name: Str, batch: Str, settings: Settings) {
  require @customers.has(name)
  claim has_same_jobs(self, old self) and keeps_order(old self, self)
  claim jobs_advance(old self, self)
  claim every other: Text { @account(other) == (old self).account(other) }

  @customers[name].set_batch(batch, settings)
}

// Queues a job. A customer who had none joins at the back, behind everyone who is already waiting.
pub fn Rotation.add(edit self, name: Str, batch: Str, id: Str, cost: Cost) -> Ticket {
  require @customers.has(name)
  claim (old self).job_at(name, result) is none
  claim @job_at(name, result) is some(job)
    and job.id == id
    and job.cost == cost
    and job.batch == batch
  claim has_same_jobs_except(self, old self, name, result)
  claim changes_only(old self, self, name) and keeps_order(old self, self)
  claim jobs_advance(old self, self)
  claim @weight(name) == (old self).weight(name)
  claim if (old self).is_waiting(name) {
    joins_queue((old self).account(name), @account(name), (old self).is_open_to(name, batch))
  } else {
    @account(name).first_ticket == result
  }

  edit customer = @customers[name]
  if not customer.is_waiting() { @ring.push_back(name) }
  customer.add(batch, id, cost)
}

pub fn Rotation.move(edit self, name: Str, ticket: Ticket, batch: Str) {
  proved require @customers.has(name) and @job_at(name, ticket) is not none
  claim (old self).job_at(name, ticket) is some(was)
    and @job_at(name, ticket) == Queued { ..was, batch }
  claim has_same_jobs_except(self, old self, name, ticket) and keeps_order(old self, self)
  claim jobs_advance(old self, self)
  claim every other: Text { @account(other) == (old self).account(other) }
  claim if (old self).job_at(name, ticket)?.batch == batch { identical(self, old self) }
  claim jobs_keep_savings(old self, self)

  @customers[name].move(ticket, batch)
}

// Removes queued jobs. A customer who has no others leaves the ring.
pub fn Rotation.cancel(edit self, name: Str, tickets: [Ticket]) {
  proved require @is_waiting(name)
  claim every owner: Text, ticket: Ticket {
    is_removed = owner == name and tickets.has(ticket)
    @job_at(owner, ticket) == if is_removed { none } else { (old self).job_at(owner, ticket) }
  }

  claim changes_only(old self, self, name) and keeps_order(old self, self)
  claim jobs_advance(old self, self)
  claim @weight(name) == (old self).weight(name)
  claim if not tickets.has((old self).account(name).first_ticket) {
    @account(name) == (old self).account(name)
  }

  claim passes_to_oldest(old self, self, name)

  edit customer = @customers[name]
  customer.cancel(tickets)
  if not customer.is_waiting() { @ring.retain(other => other != name) }

  spec gap = (old self).place(name)
  spec has_left = (old self).is_waiting(name) and not @is_waiting(name)
  proof filter_removes_one(old @ring.items(), name, gap)

  // Those who stood behind a customer who has left each move up one place.
  prove every other: Text {
    if @is_waiting(other) {
      @place(other)
        == (old self).place(other) - if has_left and (old self).place(other) > gap { 1 } else { 0 }
    }
  }
}

// Removes and returns the job that goes next, or returns none if nobody is waiting.
pub fn Rotation.next(edit self) -> Job? {
  claim (result is none) == (old @ring).is_empty()
  claim if result is some(job) {
    took_first(old self, self, job)
  } else {
    has_same_jobs(old self, self)
  }

  claim if result is some(job) { takes_turns(old self, self, job) }
  claim jobs_advance(old self, self)

  // Whoever has nothing waiting when a worker comes free saves nothing for later.
  claim every name: Text {
    if not (old self).is_waiting(name) {
      @account(name) == Account { ..(old self).account(name), credit: 0 }
    }
  }

  @stop_awaiting_refill()
  if @ring.is_empty() { return none }
  (payer, rounds) = @find_payer()
  if rounds > 0 { @skip_rounds(rounds) }
  for passed in 0..payer {
    invariant went_round(old self, self, rounds, passed) and @just_emptied is none
    invariant payer < @ring.size and @can_pay_at(payer - passed)

    @pass_turn()
  }

  @serve_front()
}

// Takes the change from a batch or a customer that ran empty, unless they've submitted since.
fn Rotation.stop_awaiting_refill(edit self) {
  claim went_round(old self, self, 0, 0) and identical(@ring, old @ring) and @just_emptied is none

  if @just_emptied.take() is some(name) { @customers[name].stop_awaiting_refill() }
}

// Returns the place in the ring of the first customer who will be able to pay, and how many whole
// rounds have to go by before then.
fn Rotation.find_payer(self) -> (Size, Rounds) {
  proved require @ring.size > 0
  claim @is_soonest(result.0, result.1, @ring.size)

  var payer: Size = 0, rounds = @customers[@ring[0]].rounds_short()
  for place, name in @ring {
    // The payer is the soonest so far, and the earliest in the ring if there's a tie.
    invariant @is_soonest(payer, rounds, place)

    short = @customers[name].rounds_short()
    if short < rounds {
      payer = place
      rounds = short
    }

    if rounds == 0 { break }
  }

  (payer, rounds)
}

// Grants at once the rounds in which nobody could pay, so that a huge job takes no longer to choose
// than a small one. Whole rounds leave the ring's order as it was.
fn Rotation.skip_rounds(edit self, rounds: Rounds) {
  proved require @just_emptied is none
  proved require rounds >= 1 and every place in 0..@ring.size { rounds <= @rounds_short_at(place) }
  claim went_round(old self, self, rounds, 0)
  claim every place in 0..@ring.size {
    @can_pay_at(place) == ((old self).rounds_short_at(place) == rounds)
  }

  for place, name in @ring {
    invariant every other: Text { @customers.has(other) == (old @customers).has(other) }
    invariant every other, was in old @customers {
      if @ring.items()[..place].has(other) {
        has_saved(was.account(), @customers[other].account(), rounds)
          and identical(@customers[other].queue, was.queue)
      } else {
        identical(@customers[other], was)
      }
    }

    @customers[name].save_up(rounds)
  }
}

// Sends the customer at the front, who can't pay, to the back.
fn Rotation.pass_turn(edit self) {
  proved require @just_emptied is none and @ring.size > 0 and not @can_pay_at(0)
  claim went_round(old self, self, 0, 1)
  claim every place in 1..@ring.size { @can_pay_at(place - 1) == (old self).can_pay_at(place) }

  name = @ring.pop_front() else panic("somebody is waiting")
  @customers[name].save_up(1)
  @ring.push_back(name)
}

fn Rotation.serve_front(edit self) -> Job {
  proved require @just_emptied is none and @ring.size > 0 and @can_pay_at(0)
  claim took_first(old self, self, result) and serves_front(old self, self, result)
  claim jobs_advance(old self, self)

  name = copy @ring[0]
  edit customer = @customers[name]
  paid = customer.pay_for_first()
  if customer.awaits_refill() { @just_emptied = name }
  if not customer.is_waiting() { _ = @ring.pop_front() }
  Job { id: paid.id, customer: name, cost: paid.cost, batch: paid.batch }
}

// The claims above are written in these terms. The first few are about which jobs are queued.

pub spec fn Rotation.job_at(self, name: Text, ticket: Ticket) -> Queued? {
  if @customers.get(name) is some(customer) { customer.queue.get(ticket) } else { none }
}

pub spec fn has_same_jobs(a: Rotation, b: Rotation) -> Bool {
  every name: Text, ticket: Ticket { a.job_at(name, ticket) == b.job_at(name, ticket) }
}

pub spec fn has_same_jobs_except(a: Rotation, b: Rotation, owner: Text, place: Ticket) -> Bool {
  every name: Text, ticket: Ticket {
    (name == owner and ticket == place) or a.job_at(name, ticket) == b.job_at(name, ticket)
  }
}

// What its customer's batches have saved for a job.
spec fn Rotation.saved_for(self, name: Text, ticket: Ticket) -> Int {
  opaque

  customer = @customers.get(name) else return 0
  customer.queue.saved_for(ticket, customer.queue.batches.outcome)
}

pub spec fn jobs_keep_savings(a: Rotation, b: Rotation) -> Bool {
  every name: Text, ticket: Ticket { a.saved_for(name, ticket) == b.saved_for(name, ticket) }
}

// The job was the first in its customer's queue, and it alone has left.
pub spec fn took_first(before: Rotation, after: Rotation, job: Job) -> Bool {
  customer = before.customers.get(job.customer) else return false
  ticket = customer.first_ticket()
  queued = customer.queue.get(ticket) else return false
  queued.id == job.id
    and queued.cost == job.cost
    and queued.batch == job.batch
    and after.job_at(job.customer, ticket) is none
    and has_same_jobs_except(after, before, job.customer, ticket)
}

pub spec fn Rotation.distance(self, name: Text, ticket: Ticket) -> Distance {
  claim result.is_sound()

  @customers.get(name)?.queue.distance(ticket) else Distance {}
}

// No job is further from being its customer's first, and each is nearer if their first has changed.
pub spec fn jobs_advance(before: Rotation, after: Rotation) -> Bool {
  every name: Text, ticket: Ticket {
    if before.job_at(name, ticket) is not none and after.job_at(name, ticket) is not none {
      is_same_first = after.customers.get(name)?.queue.first_ticket
        == before.customers.get(name)?.queue.first_ticket
      after.distance(name, ticket).follows(before.distance(name, ticket), is_same_first)
    }
  }
}

// If this customer has a different first job, it's their oldest.
pub spec fn passes_to_oldest(before: Rotation, after: Rotation, name: Text) -> Bool {
  first = after.account(name).first_ticket
  first == before.account(name).first_ticket or every ticket: Ticket {
    if after.job_at(name, ticket) is not none { first <= ticket }
  }
}

spec fn Rotation.can_pay_at(self, place: Int) -> Bool {
  name = @ring.items().get(place) else return false
  @customers.get(name) is some(customer) and customer.can_pay()
}

spec fn Rotation.rounds_short_at(self, place: Int) -> Int {
  name = @ring.items().get(place) else return 0
  @customers.get(name)?.rounds_short() else 0
}

// The payer is this many rounds short. Everyone ahead of them is more, and nobody in the first
// `seen` places is fewer.
spec fn Rotation.is_soonest(self, payer: Int, rounds: Int, seen: Int) -> Bool {
  0 <= payer < @ring.size
    and rounds == @rounds_short_at(payer)
    and (every place in 0..payer { rounds < @rounds_short_at(place) })
    and (every place in 0..seen { rounds <= @rounds_short_at(place) })
}

// The rest are about credit, and the order of turns.

pub spec fn Rotation.account(self, name: Text) -> Account {
  claim result.is_sound()
  claim result.is_waiting() == @ring.items().has(name)
  claim result.first_price == (@job_at(name, result.first_ticket)?.cost else 0) * credits_per_ms

  // No job has waited longer than the first, if that's the oldest.
  claim every ticket: Ticket {
    if @job_at(name, ticket) is some(job) {
      result.is_waiting()
        and job.granted_before <= result.granted
        and if result.first_ticket <= ticket {
          result.granted - job.granted_before <= result.granted_while_waiting
        }
    }
  }

  @customers.get(name)?.account() else Account {
    weight: 0,
    credit: 0,
    granted: 0,
    rounds_saved: 0,
    first_ticket: 0,
    first_price: 0,
    granted_while_waiting: 0,
    may_change_first: false,
  }
}

pub spec fn Rotation.is_waiting(self, name: Text) -> Bool { @account(name).is_waiting() }

// Whether a job that's submitted to this batch is a refill that could take the first job's turn.
pub spec fn Rotation.is_open_to(self, name: Text, batch: Text) -> Bool {
  opaque

  claim if result { @account(name).may_change_first }

  @customers.get(name) is some(customer) and customer.queue.is_open_to(batch)
}

pub spec fn Rotation.weight(self, name: Text) -> Int { @account(name).weight }

// How many customers stand ahead of this one. Everyone in the ring is ahead of one who is idle.
pub spec fn Rotation.place(self, name: Text) -> Int {
  opaque

  claim 0 <= result <= @ring.size
  claim (result < @ring.size) == @is_waiting(name)
  claim if result < @ring.size { @ring.items()[result] == name }
  claim every at in 0..@ring.size {
    if @ring.items()[at] == name { at == result }
  }

  @ring.items().find_where(other => other == name) else @ring.size
}

pub spec fn Rotation.rounds_since(self, before: Rotation, name: Text) -> Int {
  @account(name).rounds_saved - before.account(name).rounds_saved
}

// No account has changed but this one, which was granted nothing to save.
pub spec fn changes_only(before: Rotation, after: Rotation, name: Text) -> Bool {
  keeps_credit(before.account(name), after.account(name)) and every other: Text {
    other == name or after.account(other) == before.account(other)
  }
}

// Those who are still waiting have kept their order, and any newcomer is behind them. Each has kept
// their place, unless somebody ahead of them has left.
pub spec fn keeps_order(before: Rotation, after: Rotation) -> Bool {
  every name: Text, other: Text {
    if before.is_waiting(name) and after.is_waiting(name) {
      was_ahead = before.place(other) <= before.place(name)
      after.place(name) <= before.place(name)
        and if after.is_waiting(other) {
          (after.place(other) <= after.place(name)) == was_ahead
            and if was_ahead { after.place(other) <= before.place(other) }
        } else {
          if was_ahead { after.place(name) < before.place(name) }
        }
    }
  }
}

// This is deficit round robin. Some whole rounds went by, and then those who stood ahead of the
// job's customer saved up for one more and went to the back. That customer paid for the job.
pub spec fn takes_turns(before: Rotation, after: Rotation, job: Job) -> Bool {
  payer = before.account(job.customer)
  rounds = after.rounds_since(before, job.customer)
  passed = before.place(job.customer)
  left = if after.is_waiting(job.customer) { 0 } else { 1 }
  rounds >= 0
    and payer.first_price == job.cost * credits_per_ms
    and has_saved(payer, payer.after_saving(rounds), rounds)
    and has_paid(payer.after_saving(rounds), after.account(job.customer))
    and (left == 1 or after.place(job.customer) == 0)
    and every name: Text {
      name == job.customer or has_turned_with_ring(before, after, name, rounds, passed, left)
    }
}

// What becomes of a customer when whole rounds go by, some more turns are passed, and then the
// customer at the front leaves, if `left` is 1.
pub spec fn has_turned_with_ring(
  before: Rotation,
  after: Rotation,
  name: Text,
  rounds: Int,
  passed: Int,
  left: Int,
) -> Bool {
  account = before.account(name)
  place = before.place(name)
  if not account.is_waiting() {
    after.account(name) == Account { ..account, credit: 0 }
  } else if place < passed {
    has_saved(account, after.account(name), rounds + 1)
      and after.place(name) == place + before.ring.size - passed - left
  } else {
    has_saved(account, after.account(name), rounds) and after.place(name) == place - passed - left
  }
}

// Turns went by, and nothing was handed out.
spec fn went_round(before: Rotation, after: Rotation, rounds: Int, passed: Int) -> Bool {
  rounds >= 0
    and has_same_jobs(before, after)
    and (every name: Text, ticket: Ticket {
      after.distance(name, ticket).follows(before.distance(name, ticket), true)
    })
    and after.ring.size == before.ring.size
    and every name: Text { has_turned_with_ring(before, after, name, rounds, passed, 0) }
}

spec fn serves_front(before: Rotation, after: Rotation, job: Job) -> Bool {
  takes_turns(before, after, job)
    and before.place(job.customer) == 0
    and after.rounds_since(before, job.customer) == 0
}

// Filtering out a name that's in just one place removes that place.
proof fn filter_removes_one(names: [Text], name: Text, place: Int) {
  require place >= 0 and every at in 0..names.size { (names[at] == name) == (at == place) }
  claim names.filter(other => other != name)
    == if place < names.size { names.without(place) } else { names }

  if names.size > 0 { filter_removes_one(names[..names.size - 1], name, place) }
}
