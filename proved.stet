// The rules of NOTES.md, as laws about any run of calls. Each law is a function that makes the
// calls on the real scheduler. This file is only here for its proofs, and nothing imports it.

import sorted
import ./customer { counter_is_full, quantum_ms }
import ./fairturns { Cost, Job, Scheduler, Weight }
import ./rotation { gains_nothing, is_charged }

pub type Call =
  | set_weight(Text, Weight)
  | submit(Text, Text, Cost)
  | next
  | cancel(Text)
  | forget(Text)

// Makes a call, and returns the job that it hands out.
fn make(edit farm: Scheduler, call: Call) -> Job? {
  // Every call returns, unless a counter overflows or one queue reaches 2^48 jobs.
  claim terminates
  claim never panics except [counter_is_full, sorted.SortedMap.count_one_more]

  match call {
    :set_weight(name, weight) => farm.set_weight(name, weight)
    :submit(name, id, cost) => farm.submit(name, id, cost) catch _ {}
    :next => return farm.next()
    :cancel(id) => _ = farm.cancel(id)
    :forget(id) => _ = farm.forget(id)
  }

  none
}

// No job is handed out twice, or after it's canceled, however often it's submitted again.
pub fn times_handed_out(edit farm: Scheduler, id: Text, calls: [Call]) -> Int {
  require not calls.has(:forget(id))
  claim result <= 1
  claim if (old farm).status(id) is :canceled | :handed_out { result == 0 }

  var times = 0
  for call in calls {
    invariant times == 0 or (times == 1 and farm.status(id) == :handed_out)
    invariant if (old farm).status(id) is :canceled | :handed_out {
      times == 0 and farm.status(id) == (old farm).status(id)
    }

    if make(edit farm, call)?.id == id { times += 1 }
  }

  times
}

// A job that isn't canceled keeps waiting until it's handed out, just as it was submitted.
pub fn is_never_lost(edit farm: Scheduler, job: Job, calls: [Call]) -> Bool {
  proved require farm.has_waiting(job.customer, job.id, job.cost)
  require not calls.has(:cancel(job.id))
  claim result

  for call in calls {
    invariant farm.has_waiting(job.customer, job.id, job.cost)

    if make(edit farm, call) is some(picked) and picked.id == job.id { return picked == job }
  }

  farm.status(job.id) == :waiting
}

// While I have work waiting, no rival gets ahead of me, weight for weight, by more than a job of
// theirs, a job of mine and three rounds' credit. That doesn't grow with the length of the run, and
// the rival may slice, cancel, leave and come back as they like. It also limits what a rival can be
// handed before my first job is picked, since until then `mine` is 0.
pub fn shares_are_fair(
  edit farm: Scheduler,
  me: Text,
  rival: Text,
  calls: [Call],
) -> ProofOnly<Bool> {
  proved require farm.rotation.is_waiting(me)
  claim result

  spec start = farm.rotation
  spec var mine = 0
  spec var theirs = 0
  spec var applies = true
  for call in calls {
    invariant if applies { farm.rotation.is_waiting(me) }
    invariant if applies { is_charged(start, farm.rotation, me, mine) }
    invariant if applies { gains_nothing(start, farm.rotation, rival, theirs) }

    spec applies = applies and not changes_terms(farm, call, me, rival)
    picked = make(edit farm, call)
    spec applies = applies and farm.rotation.is_waiting(me)
    spec mine += cost_to(me, picked)
    spec theirs += cost_to(rival, picked)
  }

  spec my_weight = start.weight(me)
  spec their_weight = start.weight(rival)
  spec rounds = farm.rotation.round() - start.round()
  prove if applies {
    theirs - start.first_cost(rival) <= (rounds + 1) * their_weight * quantum_ms
  }

  prove if applies {
    mine + farm.rotation.first_cost(me) >= (rounds - 2) * my_weight * quantum_ms
  }

  proof_only(
    if applies {
      (theirs - start.first_cost(rival)) * my_weight
        <= (mine + farm.rotation.first_cost(me) + 3 * my_weight * quantum_ms) * their_weight
    }
  )
}

// Whether a call sets one of our weights, or cancels a job of mine.
spec fn changes_terms(farm: Scheduler, call: Call, me: Text, rival: Text) -> Bool {
  match call {
    :set_weight(name, _) => name == me or name == rival
    :cancel(id) => farm.is_owner(me, id)
    else => false
  }
}

spec fn cost_to(name: Text, picked: Job?) -> Int {
  if picked is some(job) and job.customer == name { job.cost } else { 0 }
}
