// The rules of NOTES.md, as laws about any run of calls. Each law is a function that makes the
// calls on the real scheduler. This file is only here for its proofs, and nothing imports it.

import sorted
import ./customer { counter_is_full }
import ./fairturns { Cost, Job, Scheduler, Weight }

pub type Call =
  | set_weight(Text, Weight)
  | submit(Text, Text, Cost)
  | next
  | cancel(Text)
  | forget(Text)

// Makes a call, and returns the job that it hands out.
fn make(edit farm: Scheduler, call: Call) -> Job? {
  // Every call returns, unless a counter overflows or one queue reaches 2^48 jobs.
  claim terminates
  claim never panics except [counter_is_full, sorted.SortedMap.count_one_more]

  match call {
    :set_weight(name, weight) => farm.set_weight(name, weight)
    :submit(name, id, cost) => farm.submit(name, id, cost) catch _ {}
    :next => return farm.next()
    :cancel(id) => _ = farm.cancel(id)
    :forget(id) => _ = farm.forget(id)
  }

  none
}

// No job is handed out twice, or after it's canceled, however often it's submitted again.
pub fn times_handed_out(edit farm: Scheduler, id: Text, calls: [Call]) -> Int {
  require not calls.has(:forget(id))
  claim result <= 1
  claim if (old farm).status(id) is :canceled | :handed_out { result == 0 }

  var times = 0
  for call in calls {
    invariant times == 0 or (times == 1 and farm.status(id) == :handed_out)
    invariant if (old farm).status(id) is :canceled | :handed_out {
      times == 0 and farm.status(id) == (old farm).status(id)
    }

    if make(edit farm, call)?.id == id { times += 1 }
  }

  times
}

// A job that isn't canceled keeps waiting until it's handed out, just as it was submitted.
pub fn is_never_lost(edit farm: Scheduler, job: Job, calls: [Call]) -> Bool {
  proved require farm.has_waiting(job.customer, job.id, job.cost)
  require not calls.has(:cancel(job.id))
  claim result

  for call in calls {
    invariant farm.has_waiting(job.customer, job.id, job.cost)

    if make(edit farm, call) is some(picked) and picked.id == job.id { return picked == job }
  }

  farm.status(job.id) == :waiting
}
