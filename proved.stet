// The rules of NOTES.md, as laws about any run of calls. Each law is a function that makes the
// calls on the real scheduler. Work is counted in credits. This file is only here for its proofs,
// and nothing imports it.

part proofs/progress, proofs/savings, proofs/shares

import sorted
import ./account { Account, Distance, has_paid, has_saved, keeps_credit }
import ./batches { Ticket }
import ./credit { counter_is_full, credits_per_ms }
import ./fairturns { Cost, Job, Scheduler, Weight }
import ./rotation { Rotation, jobs_advance, keeps_order, passes_to_oldest, takes_turns }

pub type Call =
  | set_weight(Text, Weight)
  | submit(Text, Text, Cost)
  | next
  | cancel(Text)
  | forget(Text)
  | submit_to(Text, Text, Text, Cost)
  | set_batch_weight(Text, Text, Weight)
  | cancel_batch(Text, Text)
  | forget_batch(Text, Text)
  | move(Text, Text)

// Whether this call cancels the job, by its id or with its batch.
fn Call.cancels(self, job: Job) -> Bool {
  self == :cancel(job.id) or self == :cancel_batch(job.customer, job.batch)
}

// Whether this call submits a refill that's accepted, while that could take this customer's first
// job's turn.
spec fn Call.refills(self, farm: Scheduler, name: Text) -> Bool {
  match self {
    :submit(owner, id, _) => owner == name and accepts_refill(farm, name, "", id)
    :submit_to(owner, batch, id, _) => owner == name and accepts_refill(farm, name, batch, id)
    else => false
  }
}

spec fn accepts_refill(farm: Scheduler, name: Text, batch: Text, id: Text) -> Bool {
  farm.rotation.is_open_to(name, batch)
    and farm.status(id) == :unknown
    and not farm.is_canceled(name, batch)
}

// A waiting job as this call should leave it. Only a move that isn't refused changes its batch.
fn Call.leaves(self, farm: Scheduler, take job: Job) -> Job {
  if self is :move(id, batch) and id == job.id and not farm.is_canceled(job.customer, batch) {
    job.batch = batch
  }

  job
}

// Makes a call, and returns the job that it hands out.
fn make(edit farm: Scheduler, call: Call) -> Job? {
  // Every call returns, unless a counter overflows or one queue reaches 2^48 jobs.
  claim terminates
  claim never panics except [counter_is_full, sorted.SortedMap.count_one_more]

  // A weight only changes when it's set.
  claim every name: Text {
    farm.rotation.weight(name)
      == if call is :set_weight(owner, weight) and owner == name {
        weight
      } else {
        (old farm.rotation).weight(name)
      }
  }

  // A job is handed out as it is, or canceled, or else keeps waiting, with the same age.
  claim every job: Job {
    if (old farm).has_waiting(job) and not call.cancels(job) {
      if result?.id == job.id {
        result == job
      } else {
        farm.has_waiting(call.leaves(old farm, job))
          and farm.ticket_of(job.id) == (old farm).ticket_of(job.id)
      }
    }
  }

  // A job keeps its right to what was granted while it waited.
  claim every name: Text, ticket: Ticket {
    if (old farm.rotation).job_at(name, ticket) is some(was)
        and farm.rotation.job_at(name, ticket) is some(job) {
      job.granted_before == was.granted_before
    }
  }

  // A customer's first job goes before their others, unless a refill takes its turn.
  claim every name: Text, id: Text {
    is_canceled = call == :cancel(id)
      or (call is :cancel_batch(owner, batch) and (old farm).is_in_batch(owner, batch, id))
    if (old farm).is_first(name, id)
        and not is_canceled
        and not call.refills(old farm, name)
        and result?.id != id {
      farm.is_first(name, id) and result?.customer != name
    }
  }

  claim jobs_advance(old farm.rotation, farm.rotation)
  claim if result is none {
    every name: Text {
      call.refills(old farm, name) or passes_to_oldest(old farm.rotation, farm.rotation, name)
    }
  }

  // Only a worker who finds no job at all ends a call in some other way.
  claim (call == :next and (old farm.rotation).ring.is_empty())
    or is_fair_step(old farm.rotation, farm.rotation, result)
  claim if result is none {
    every name: Text {
      withdrawn = price_withdrawn(old farm.rotation, call, name)
      if call.refills(old farm, name) {
        farm.rotation.is_waiting(name)
      } else {
        keeps_first(old farm.rotation, farm.rotation, name, withdrawn)
      }
    }
  }

  match call {
    :set_weight(name, weight) => farm.set_weight(name, weight)
    :submit(name, id, cost) => farm.submit(name, id, cost) catch _ {}
    :next => return farm.next()
    :cancel(id) => _ = farm.cancel(id)
    :forget(id) => _ = farm.forget(id)
    :submit_to(name, batch, id, cost) => farm.submit_to(name, batch, id, cost) catch _ {}
    :set_batch_weight(name, batch, weight) => farm.set_batch_weight(name, batch, weight) catch _ {}
    :cancel_batch(name, batch) => _ = farm.cancel_batch(name, batch) catch _ {}
    :forget_batch(name, batch) => farm.forget_batch(name, batch) catch _ {}
    :move(id, batch) => farm.move(id, batch) catch _ {}
  }

  none
}

// No job is handed out twice, or after it's canceled, however often it's submitted again.
pub fn times_handed_out(edit farm: Scheduler, id: Text, calls: [Call]) -> Int {
  require not calls.has(:forget(id))
  claim result <= 1
  claim if (old farm).status(id) is :canceled | :handed_out { result == 0 }

  var times = 0
  for call in calls {
    invariant times == 0 or (times == 1 and farm.status(id) == :handed_out)
    invariant if (old farm).status(id) is :canceled | :handed_out {
      times == 0 and farm.status(id) == (old farm).status(id)
    }

    if make(edit farm, call)?.id == id { times += 1 }
  }

  times
}

// A job that isn't canceled keeps waiting until it's handed out, with the customer and cost that it
// had, and in the last batch that it was moved to. Until then it's in that batch and no other.
pub fn is_never_lost(edit farm: Scheduler, job: Job, calls: [Call]) -> ProofOnly<Bool> {
  proved require farm.has_waiting(job)
  claim result

  var current = copy job
  for call in calls {
    invariant farm.has_waiting(current) and is_same_job(current, job)

    if call.cancels(current) { break }
    current = call.leaves(farm, current)
    if make(edit farm, call) is some(picked) and picked.id == job.id {
      return proof_only(picked == current)
    }
  }

  proof_only(farm.status(job.id) == :waiting and is_in_one_batch(farm, current))
}

// Once I've canceled a batch, a job that was waiting in it is never handed out, even if the batch
// is forgotten and the job is sent again.
pub fn goes_with_its_batch(edit farm: Scheduler, job: Job, calls: [Call]) -> Bool {
  proved require farm.has_waiting(job)
  require not calls.has(:forget(job.id))
  claim succeeds and result

  ids = farm.cancel_batch(job.customer, job.batch)
  ids.has(job.id) and times_handed_out(edit farm, job.id, calls) == 0
}

// The service, which makes whatever calls it likes before each worker comes free.
pub port Service {
  calls_until_worker_is_free() -> List<Call>
}

// If workers keep coming free, a job that isn't canceled is handed out in the end. That's so for
// any job, however huge or far back in its queue, and whatever customers, batches, jobs and weights
// keep arriving, and however often it or any other job is moved. The law is that this loop ends.
pub fn is_handed_out_in_the_end(edit farm: Scheduler, job: Job) -> Bool {
  proved require farm.has_waiting(job)
  claim terminates
  claim never panics except [counter_is_full, sorted.SortedMap.count_one_more]
  claim result

  spec ticket = farm.ticket_of(job.id)
  var current = copy job
  loop {
    // The job is still waiting, in whichever batch it has been moved to.
    invariant farm.has_waiting(current) and is_same_job(current, job)
    invariant farm.ticket_of(job.id) == ticket
    decreases (
      way_to(farm.rotation, job.customer, ticket).distance.from_oldest,
      Int(way_to(farm.rotation, job.customer, ticket).distance.standing),
      way_to(farm.rotation, job.customer, ticket).distance.shortfall,
      way_to(farm.rotation, job.customer, ticket).distance.batches_credit,
      Int(way_to(farm.rotation, job.customer, ticket).distance.stage),
      way_to(farm.rotation, job.customer, ticket).shortfall,
      way_to(farm.rotation, job.customer, ticket).place,
      way_to(farm.rotation, job.customer, ticket).front_credit,
    )

    spec start = way_to(farm.rotation, job.customer, ticket)
    for call in Service.calls_until_worker_is_free() {
      invariant farm.has_waiting(current) and is_same_job(current, job)
      invariant farm.ticket_of(job.id) == ticket
      invariant not start.is_shorter_than(way_to(farm.rotation, job.customer, ticket))

      if call.cancels(current) { return true }
      current = call.leaves(farm, current)
      spec before = farm.rotation
      picked = make(edit farm, call)
      if picked?.id == job.id { return picked == current }
      proof gets_nearer(before, farm.rotation, picked, job.customer, ticket)
    }

    spec before = farm.rotation
    picked = make(edit farm, :next)
    if picked?.id == job.id { return picked == current }
    prove picked is not none
    proof gets_nearer(before, farm.rotation, picked, job.customer, ticket)
  }
}

// If I have a job waiting whenever a worker comes free, and never cancel my only one, no rival gets
// ahead of me, weight for weight, by more than their head start, a job of mine and two rounds'
// credit. That doesn't grow with the length of the run, and any call may be made in it. If our
// weights change, it holds for my least and their most. A job that I cancel while it's first in my
// queue counts as mine, since its savings may go with it.
pub fn shares_are_fair(
  edit farm: Scheduler,
  me: Text,
  my_least: Weight,
  rival: Text,
  their_most: Weight,
  calls: [Call],
) -> ProofOnly<Bool> {
  claim result

  spec start = farm.rotation
  spec terms = Terms { me, my_least, rival, their_most }
  spec var applies = terms.hold_in(start)
  spec var mine = 0
  spec var theirs = Work { total: 0, first: 0 }
  for call in calls {
    invariant if applies { terms.hold_in(start) and terms.fit(farm.rotation) }
    invariant if applies { terms.i_keep_up(start, farm.rotation, mine) }
    invariant if applies { terms.rival_keeps_within(start, farm.rotation, theirs) }

    spec before = farm.rotation
    spec withdrawn = price_withdrawn(farm.rotation, call, me)
    spec is_refill = call.refills(farm, me)
    picked = make(edit farm, call)
    spec was_idle = call == :next and not before.is_waiting(me)
    spec canceled_all = withdrawn > 0 and not farm.rotation.is_waiting(me)
    spec applies = applies and terms.fit(farm.rotation) and not was_idle and not canceled_all
    proof my_step(terms, start, before, farm.rotation, picked, mine, withdrawn, is_refill)
    proof rival_step(terms, start, before, farm.rotation, picked, theirs)
    spec mine += price_to(me, picked) + withdrawn
    spec theirs = theirs.plus(price_to(rival, picked))
  }

  spec their_work = theirs.beyond_head_start(start.account(rival))
  spec my_first = farm.rotation.account(me).first_price
  proof compare_shares(terms, start, farm.rotation, mine, theirs)
  proof_only(
    if applies {
      their_work * my_least <= (mine + my_first + 2 * my_least) * their_most
        and terms.is_within_share(their_work, mine + my_first)
    }
  )
}

// If I have nothing else waiting, my job goes before any rival has had more turns than it takes
// rounds to pay for it, however large their batch. Those turns come to less than their head start
// and a round's credit for each, which is their share beside my job, whatever the weights' size.
pub fn small_job_gets_its_turn(
  edit farm: Scheduler,
  job: Job,
  my_least: Weight,
  rival: Text,
  their_most: Weight,
  calls: [Call],
) -> ProofOnly<Bool> {
  proved require farm.rotation.customers.has(job.customer) and farm.status(job.id) == :unknown
  proved require not farm.rotation.is_waiting(job.customer)
  proved require not farm.is_canceled(job.customer, job.batch)
  claim succeeds and result

  farm.submit_to(job.customer, job.batch, job.id, job.cost)
  spec price = job.cost * credits_per_ms
  spec start = farm.rotation
  spec terms = Terms { me: job.customer, my_least, rival, their_most }
  spec var applies = terms.hold_in(start)
  spec var latest = start
  spec var theirs = Work { total: 0, first: 0 }
  var current = copy job
  for call in calls {
    invariant identical(latest, farm.rotation)
    invariant farm.has_waiting(current) and is_same_job(current, job)
    invariant farm.is_first(job.customer, job.id)
      and latest.account(job.customer).first_price == price
      and not latest.account(job.customer).may_change_first
    invariant if applies { terms.hold_in(start) and terms.hold_in(farm.rotation) }
    invariant if applies { terms.i_keep_up(start, farm.rotation, 0) }
    invariant if applies { terms.rival_keeps_within(start, farm.rotation, theirs) }

    if call.cancels(current) { break }
    current = call.leaves(farm, current)
    picked = make(edit farm, call)
    if picked?.id == job.id { break }
    spec applies = applies and terms.hold_in(farm.rotation)
    proof my_step(terms, start, latest, farm.rotation, picked, 0, 0, false)
    proof rival_step(terms, start, latest, farm.rotation, picked, theirs)
    spec theirs = theirs.plus(price_to(rival, picked))
    spec latest = farm.rotation
  }

  spec their_work = theirs.beyond_head_start(start.account(rival))
  spec rounds = price.ceil_div(my_least)
  proof limit_wait(terms, start, latest, theirs, rounds)
  proof turns_are_within_share(terms, their_work, price, rounds)
  proof_only(
    if applies {
      their_work < rounds * their_most and terms.is_within_share(their_work, price)
    }
  )
}

// Canceling the jobs ahead of one that's waiting doesn't keep me from being served, whatever their
// sizes and whichever goes first. Before I'm handed a job, no rival has had more turns than it
// takes rounds to pay for the largest that has been first in my queue, and one more.
pub fn is_served_despite_canceling(
  edit farm: Scheduler,
  job: Job,
  my_least: Weight,
  rival: Text,
  their_most: Weight,
  calls: [Call],
) -> ProofOnly<Bool> {
  proved require farm.has_waiting(job)
  claim result

  spec start = farm.rotation
  spec ticket = farm.ticket_of(job.id)
  spec terms = Terms { me: job.customer, my_least, rival, their_most }
  spec var applies = terms.hold_in(start)
  spec var latest = start
  spec var largest = start.account(job.customer).first_price
  spec var theirs = Work { total: 0, first: 0 }
  var current = copy job
  for call in calls {
    invariant identical(latest, farm.rotation)
    invariant farm.has_waiting(current) and is_same_job(current, job)
    invariant farm.ticket_of(job.id) == ticket
    invariant latest.job_at(job.customer, ticket)?.granted_before
      == start.job_at(job.customer, ticket)?.granted_before
    invariant if applies { terms.hold_in(start) and terms.hold_in(latest) }
    invariant if applies { terms.i_keep_savings(start, latest, largest) }
    invariant if applies { terms.rival_keeps_within(start, latest, theirs) }

    if call.cancels(current) { break }
    current = call.leaves(farm, current)
    spec is_refill = call.refills(farm, job.customer)
    picked = make(edit farm, call)
    if picked?.customer == job.customer { break }

    // My job was waiting, so this can't have been a worker who found none.
    prove latest.is_waiting(job.customer) and not latest.ring.is_empty()
    spec applies = applies and terms.hold_in(farm.rotation)
    proof savings_step(terms, start, latest, farm.rotation, picked, ticket, largest, is_refill)
    proof rival_step(terms, start, latest, farm.rotation, picked, theirs)
    spec largest = max(largest, farm.rotation.account(job.customer).first_price)
    spec theirs = theirs.plus(price_to(rival, picked))
    spec latest = farm.rotation
  }

  spec their_work = theirs.beyond_head_start(start.account(rival))
  spec rounds = largest.ceil_div(my_least)
  proof limit_saving(terms, start, latest, theirs, largest, rounds)
  proof turns_are_within_share(terms, their_work, largest, rounds)
  proof_only(
    if applies {
      their_work < (rounds + 1) * their_most and terms.is_within_share(their_work, largest)
    }
  )
}

spec fn is_same_job(a: Job, b: Job) -> Bool {
  a.id == b.id and a.customer == b.customer and a.cost == b.cost
}

// Of its customer's batches, just the one that this job names holds it, and at its cost.
spec fn is_in_one_batch(farm: Scheduler, job: Job) -> Bool {
  owner = farm.rotation.customers.get(job.customer) else return false
  every batch: Text {
    owner.queue.batches.cost_at(batch, farm.ticket_of(job.id))
      == if batch == job.batch { some(job.cost) } else { none }
  }
}

// Two customers who are compared, and the limits on their weights.
spec data Terms { me: Text, my_least: Int, rival: Text, their_most: Int }

spec fn Terms.fit(self, now: Rotation) -> Bool {
  now.weight(@me) >= @my_least and now.weight(@rival) <= @their_most
}

spec fn Terms.hold_in(self, now: Rotation) -> Bool { now.is_waiting(@me) and @fit(now) }

// The rival's work is less than mine, times their weight, divided by my weight, plus 2 ms.
// Only the ratio of our weights comes into this, and not their size.
spec fn Terms.is_within_share(self, theirs: Int, mine: Int) -> Bool {
  (theirs - 2 * credits_per_ms) * @my_least < mine * @their_most
}

// The price of all the jobs that a customer is handed in a run, and of the first of them.
spec data Work { total: Int, first: Int }

spec fn Work.plus(self, price: Int) -> Work {
  Work { total: @total + price, first: if @total == 0 { price } else { @first } }
}

// A customer's head start is the first job that they're handed, as far as their credit at the start
// pays for it. A job that they park and then cancel doesn't count, however huge it is.
spec fn Work.beyond_head_start(self, start: Account) -> Int { @total - min(@first, start.credit) }

// What any call may do to the credit and the order of turns.
spec fn is_fair_step(before: Rotation, after: Rotation, picked: Job?) -> Bool {
  if picked is some(job) {
    takes_turns(before, after, job)
  } else {
    keeps_order(before, after)
      and every name: Text { keeps_credit(before.account(name), after.account(name)) }
  }
}

spec fn price_to(name: Text, picked: Job?) -> Int {
  if picked is some(job) and job.customer == name { job.cost * credits_per_ms } else { 0 }
}

// The price of the job that's first in a customer's queue, if this call cancels it.
spec fn price_withdrawn(now: Rotation, call: Call, name: Text) -> Int {
  first = now.job_at(name, now.account(name).first_ticket) else return 0
  if call == :cancel(first.id) or call == :cancel_batch(name, first.batch) {
    first.cost * credits_per_ms
  } else {
    0
  }
}

// A waiting customer has the same first job, unless its price was withdrawn.
spec fn keeps_first(before: Rotation, after: Rotation, name: Text, withdrawn: Int) -> Bool {
  if before.is_waiting(name) {
    is_same = after.account(name).first_ticket == before.account(name).first_ticket
    withdrawn == before.account(name).first_price
      or (withdrawn == 0 and after.is_waiting(name) and is_same)
  }
}
