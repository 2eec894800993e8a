// Compares the scheduler with deficit round robin as a textbook has it: credit is granted on
// reaching the front, and everything is a list that's searched from the start. A textbook has no
// cancellations or changes of weight, and drops an empty queue's credit at once, so those follow
// NOTES.md.

import random
import ./fairturns { Scheduler, Status }

table Who | first_weight: u32 {
  ann     | 1
  bob     | 1
  cat     | 2
  dan     | 5
}

table Tier | weight: u32 {
  basic    | 1
  double   | 2
  large    | 5
  mistaken | 40_000
  huge     | 3_000_000_000
  greatest | 0xffff_ffff
}

// The first two take just a few rounds to pay for at the largest weights.
table Length | ms: Int {
  blink      | 1
  wink       | 2
  short      | 3_000
  even       | 10_000
  over       | 10_001
  medium     | 35_000
  long       | 240_000
}

type Id = Int where 0 <= it < 24
type Step = submit(Who, Id, Length) | next | cancel(Id) | forget(Id) | set_weight(Who, Tier)

data PlainJob { id: Id, cost: Int, granted_while_waiting: Int = 0 }

fn PlainJob.price(self) -> Int { @cost * 4_294_967_296 }

// The size of a turn is promised when the lane goes to the back, and is 0 once the turn has begun.
data Lane { who: Who, jobs: List<PlainJob>, deficit: Int = 0, promised: Int }

data Model {
  weights: List<u32> = Who.all.map(who => who.first_weight),
  lanes: List<Lane> = [],
  change: List<Int> = List.filled(4, 0),  // What's kept for each until a worker comes free.
  statuses: List<Status> = List.filled(24, Status.unknown),
}

fn Model.quantum(self, who: Who) -> Int { @weights[Int(who)] }

// Takes away any credit beyond one turn and what was granted while the first job waited.
fn Model.trim(edit self, who: Who) {
  quantum = @quantum(who)
  @change[Int(who)] = min(@change[Int(who)], quantum)
  for edit lane in @lanes {
    if lane.who != who { continue }
    saved = lane.jobs[0].granted_while_waiting
    lane.deficit = min(lane.deficit, saved + quantum)
    lane.promised = min(lane.promised, saved + quantum - lane.deficit)
  }
}

fn Model.set_weight(edit self, who: Who, weight: u32) {
  is_lower = weight < @weights[Int(who)]
  @weights[Int(who)] = weight
  if is_lower { @trim(who) }
}

fn Model.submit(edit self, who: Who, id: Id, cost: Int) -> Bool {
  if @statuses[id] != :unknown { return false }
  @statuses[id] = :waiting
  if edit @lanes.first_where(lane => lane.who == who) is some(lane) {
    lane.jobs.push(PlainJob { id, cost })
  } else {
    promised = @quantum(who)
    job = PlainJob { id, cost, granted_while_waiting: promised }
    @lanes.push(Lane { who, jobs: [job], deficit: replace(edit @change[Int(who)], 0), promised })
  }

  true
}

// There are too many rounds to play them all. This plays them in strides of half the size each
// time, and leaves out any stride after which somebody could pay.
fn Model.hurry(edit self) {
  for power in reverse 0..50 {
    stride = i128(1 << power)
    if @lanes.any(lane => {
      lane.deficit + lane.promised + stride * @quantum(lane.who) >= lane.jobs[0].price()
    }) {
      continue
    }

    for edit lane in @lanes {
      amount = Int(stride * @weights[Int(lane.who)])
      lane.deficit += amount
      for edit job in lane.jobs { job.granted_while_waiting += amount }
    }
  }
}

fn Model.next(edit self) -> (Text, Text, Int)? {
  @change = List.filled(4, 0)
  @hurry()
  while not @lanes.is_empty() {
    var lane = @lanes.remove(0)
    lane.deficit += lane.promised
    lane.promised = 0
    if lane.jobs[0].price() <= lane.deficit {
      job = lane.jobs.remove(0)
      lane.deficit -= job.price()
      if lane.deficit >= @quantum(lane.who) { lane.deficit = @quantum(lane.who) - 1 }
      @statuses[job.id] = :handed_out
      who = lane.who
      if lane.jobs.is_empty() { @change[Int(who)] = lane.deficit } else { @lanes.insert(0, lane) }
      return ("{job.id}", who.name, job.cost)
    }

    lane.promised = @quantum(lane.who)
    for edit job in lane.jobs { job.granted_while_waiting += lane.promised }
    @lanes.push(lane)
  }

  none
}

fn Model.cancel(edit self, id: Id) -> Bool {
  if @statuses[id] == :handed_out { return false }
  @statuses[id] = :canceled
  first_of = @lanes.first_where(lane => lane.jobs[0].id == id)?.who
  for edit lane in @lanes { lane.jobs.retain(job => job.id != id) }
  @lanes.retain(lane => not lane.jobs.is_empty())
  if first_of is some(who) { @trim(who) }
  true
}

fn Model.forget(edit self, id: Id) -> Bool {
  if @statuses[id] == :waiting { return false }
  @statuses[id] = :unknown
  true
}

fn accepts(edit farm: Scheduler, who: Who, id: Id, cost: Int) -> Bool {
  farm.submit(who.name, "{id}", cost) catch _ { return false }
  true
}

// Takes the steps in both, and then hands out whatever is left.
fn agrees(steps: [Step]) -> Bool {
  var farm = Scheduler.new(), model = Model {}
  for who in Who.all { farm.set_weight(who.name, who.first_weight) }
  for step in steps + List.filled(25, Step.next) {
    same_answer = match step {
      :submit(who, id, length) =>
        accepts(edit farm, who, id, length.ms) == model.submit(who, id, length.ms)
      :next => farm.next().map(job => (job.id, job.customer, job.cost)) == model.next()
      :cancel(id) => farm.cancel("{id}") == model.cancel(id)
      :forget(id) => farm.forget("{id}") == model.forget(id)
      :set_weight(who, tier) => {
        farm.set_weight(who.name, tier.weight)
        model.set_weight(who, tier.weight)
        true
      }
    }

    if not same_answer { return false }
    for id, status in model.statuses {
      if farm.status("{id}") != status { return false }
    }
  }

  true
}

test "the scheduler agrees with the textbook" (steps: List<Step>) { expect agrees(steps) }

// Generated lists are short, so their queues seldom grow deep enough to inherit credit.
test "it still agrees over a long, busy run" {
  var rng = random.new(each(0..20)), steps = List<Step>()
  tiers = each(0, 3, 4, 6)  // The weights stay as they are, vary a little, or are sometimes huge.
  lengths = each(2, 7)
  for _ in 0..1000 {
    id = rng.below(24)
    if tiers > 0 and rng.below(5) == 0 {
      steps.push(:set_weight(Who.all[rng.below(4)], Tier.all[rng.below(tiers)]))
    }

    steps.push(:forget(id))
    steps.push(match rng.below(10) {
      0..=5 => :submit(Who.all[rng.below(4)], id, Length.all[rng.below(lengths)])
      6 | 7 => :cancel(id)
      else => :next
    })
  }

  expect agrees(steps)
}
