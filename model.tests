// Compares the scheduler with deficit round robin as a textbook has it: credit is granted on
// reaching the front, every round is played out, and everything is a list that's searched from the
// start.

import random
import ./fairturns { Scheduler, Status }

table Who | weight: u32 {
  ann     | 1
  bob     | 1
  cat     | 2
  dan     | 5
}

// These are below, at and just above a round's credit, and many rounds' worth.
table Length | ms: Int {
  blink      | 1
  short      | 3_000
  round      | 10_000
  over       | 10_001
  medium     | 35_000
  long       | 240_000
}

type Id = Int where 0 <= it < 24
type Step = submit(Who, Id, Length) | next | cancel(Id) | forget(Id)

data PlainJob { id: Id, cost: Int, turns_missed: Int = 0 }
data Lane { who: Who, jobs: List<PlainJob>, deficit: Int = 0, has_begun: Bool = false }
data Model { lanes: List<Lane> = [], statuses: List<Status> = List.filled(24, Status.unknown) }

fn Lane.quantum(self) -> Int { Int(@who.weight) * 10_000 }

fn Model.submit(edit self, who: Who, id: Id, cost: Int) -> Bool {
  if @statuses[id] != :unknown { return false }
  @statuses[id] = :waiting
  if not @lanes.any(lane => lane.who == who) { @lanes.push(Lane { who, jobs: [] }) }
  for edit lane in @lanes {
    if lane.who == who { lane.jobs.push(PlainJob { id, cost }) }
  }

  true
}

fn Model.next(edit self) -> (Text, Text, Int)? {
  while not @lanes.is_empty() {
    var lane = @lanes.remove(0)
    if not lane.has_begun { lane.deficit += lane.quantum() }
    lane.has_begun = lane.jobs[0].cost <= lane.deficit
    if lane.has_begun {
      job = lane.jobs.remove(0)
      lane.deficit -= job.cost
      @statuses[job.id] = :handed_out
      who = lane.who
      if not lane.jobs.is_empty() { @lanes.insert(0, lane) }
      return ("{job.id}", who.name, job.cost)
    }

    for edit job in lane.jobs { job.turns_missed += 1 }
    @lanes.push(lane)
  }

  none
}

fn Model.cancel(edit self, id: Id) -> Bool {
  if @statuses[id] == :handed_out { return false }
  @statuses[id] = :canceled
  for edit lane in @lanes {
    lane.jobs.retain(job => job.id != id)

    // Between turns, a deficit is less than the first job's cost, and was saved while it waited.
    if lane.jobs.first() is some(first) {
      saved = min(first.cost - 1, first.turns_missed * lane.quantum())
      lane.deficit = min(lane.deficit, saved + if lane.has_begun { lane.quantum() } else { 0 })
    }
  }

  @lanes.retain(lane => not lane.jobs.is_empty())
  true
}

fn Model.forget(edit self, id: Id) -> Bool {
  if @statuses[id] == :waiting { return false }
  @statuses[id] = :unknown
  true
}

fn accepts(edit farm: Scheduler, who: Who, id: Id, cost: Int) -> Bool {
  farm.submit(who.name, "{id}", cost) catch _ { return false }
  true
}

// Takes the steps in both, and then hands out whatever is left.
fn agrees(steps: [Step]) -> Bool {
  var farm = Scheduler.new(), model = Model {}
  for who in Who.all { farm.set_weight(who.name, who.weight) }
  for step in steps + List.filled(25, Step.next) {
    same_answer = match step {
      :submit(who, id, length) =>
        accepts(edit farm, who, id, length.ms) == model.submit(who, id, length.ms)
      :next => farm.next().map(job => (job.id, job.customer, job.cost)) == model.next()
      :cancel(id) => farm.cancel("{id}") == model.cancel(id)
      :forget(id) => farm.forget("{id}") == model.forget(id)
    }

    if not same_answer { return false }
    for id, status in model.statuses {
      if farm.status("{id}") != status { return false }
    }
  }

  true
}

test "the scheduler agrees with the textbook" (steps: List<Step>) { expect agrees(steps) }

// Generated lists are short, so their queues seldom grow deep enough to inherit credit.
test "it still agrees over a long, busy run" {
  var rng = random.new(each(0..20)), steps = List<Step>()
  for _ in 0..1000 {
    id = rng.below(24)
    steps.push(:forget(id))
    steps.push(match rng.below(10) {
      0..=5 => :submit(Who.all[rng.below(4)], id, Length.all[rng.below(6)])
      6 | 7 => :cancel(id)
      else => :next
    })
  }

  expect agrees(steps)
}
