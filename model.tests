// Compares the scheduler with deficit round robin as a textbook has it: credit is granted on
// reaching the front, and everything is a list that's searched from the start. A textbook has no
// cancellations or changes of weight, and drops an empty queue's credit at once, so those follow
// README.md and NOTES.md, as do batches, moves and refills.

import random
import ./fairturns { Job, Scheduler, Status, Summary }

table Who | first_weight: u32 {
  ann     | 1
  bob     | 1
  cat     | 2
  dan     | 5
}

table Tier | weight: u32 {
  basic    | 1
  double   | 2
  large    | 5
  mistaken | 40_000
  huge     | 3_000_000_000
  greatest | 0xffff_ffff
}

// The first two take just a few rounds to pay for at the largest weights.
table Length | ms: Int {
  blink      | 1
  wink       | 2
  short      | 3_000
  even       | 10_000
  over       | 10_001
  medium     | 35_000
  long       | 240_000
}

type Id = Int where 0 <= it < 24
type Shot = film | look | trailer  // These are in order of name.

type Step =
  | submit(Who, Shot, Id, Length)
  | next
  | cancel(Id)
  | forget(Id)
  | set_weight(Who, Tier)
  | set_batch_weight(Who, Shot, Tier)
  | cancel_batch(Who, Shot)
  | forget_batch(Who, Shot)
  | move(Id, Shot)

// Each job has savings of its own: what each batch has saved for it since its customer's batches
// last took a turn, or while it has been that batch's oldest, and what it has kept from before.
data PlainJob {
  id: Id,
  shot: Shot,
  cost: Int,
  arrival: Int,
  granted_while_waiting: Int = 0,
  saved_in: List<i128> = [0, 0, 0],
  kept: i128 = 0,
}

fn PlainJob.price(self) -> Int { @cost * 4_294_967_296 }

data PlainBatch { weight: u32 = 1, is_canceled: Bool = false }

// The size of a turn is promised when the lane goes to the back, and is 0 once the turn has begun.
// The first job is at the front, and the others are in order of age.
data Lane { who: Who, jobs: List<PlainJob>, deficit: Int = 0, promised: Int }

// What has happened to a lane's jobs. They're known by their arrival, since an id can be used
// again.
type Event = added(PlainJob) | removed(Int) | moved(Int, Shot)

// A lane as it was before the latest call of `next` emptied one of its batches, and the events
// since.
data Replay {
  lane: Lane,
  batches: List<PlainBatch>,
  events: List<Event> = [],
  has_restarted: Bool = false,  // Whether a job has come to the lane while it was empty.
}

data Model {
  weights: List<u32> = Who.all.map(who => who.first_weight),
  lanes: List<Lane> = [],
  change: List<Int> = List.filled(4, 0),  // What's kept for each until a worker comes free.
  batches: List<List<PlainBatch>> = List.filled(4, List.filled(3, PlainBatch {})),
  statuses: List<Status> = List.filled(24, Status.unknown),
  arrivals: Int = 0,
  replay: Replay? = none,
}

fn Model.quantum(self, who: Who) -> Int { @weights[Int(who)] }

// Takes away any credit beyond one turn and what was granted while the first job waited.
fn Model.trim(edit self, who: Who) {
  quantum = @quantum(who)
  @change[Int(who)] = min(@change[Int(who)], quantum)
  for edit lane in @lanes {
    if lane.who != who { continue }
    saved = lane.jobs[0].granted_while_waiting
    lane.deficit = min(lane.deficit, saved + quantum)
    lane.promised = min(lane.promised, saved + quantum - lane.deficit)
  }
}

fn Model.set_weight(edit self, who: Who, weight: u32) {
  is_lower = weight < @weights[Int(who)]
  @weights[Int(who)] = weight
  if is_lower { @trim(who) }
}

fn Model.submit(edit self, who: Who, shot: Shot, id: Id, cost: Int) -> Bool {
  if @statuses[id] != :unknown or @batches[Int(who)][Int(shot)].is_canceled { return false }
  @statuses[id] = :waiting
  @arrivals += 1
  var job = PlainJob { id, shot, cost, arrival: @arrivals }
  was_empty = not @lanes.any(lane => lane.who == who)
  if edit @lanes.first_where(lane => lane.who == who) is some(lane) {
    lane.jobs.push(job)
  } else {
    promised = @quantum(who)
    job.granted_while_waiting = promised
    @lanes.push(Lane { who, jobs: [job], deficit: replace(edit @change[Int(who)], 0), promised })
  }

  if edit @replay is some(replay) and replay.lane.who == who {
    if replay.lane.jobs[0].shot == shot {
      @replay_with(job)
    } else {
      replay.events.push(:added(job))
      if was_empty { replay.has_restarted = true }
    }
  }

  true
}

fn Model.note(edit self, who: Who, event: Event) {
  if edit @replay is some(replay) and replay.lane.who == who { replay.events.push(event) }
}

// Plays the last turn and all that followed again, with this job queued before them.
fn Model.replay_with(edit self, refill: PlainJob) {
  replay = @replay.take() else panic("a batch was emptied")
  var again = copy replay.lane
  again.jobs.push(refill)
  _ = again.remove(0)

  // Another job that came to an empty lane stays first, and so there's no turn to take again.
  if not replay.has_restarted { again.choose_first(replay.batches) }
  takes_turn = not replay.has_restarted and again.jobs[0].arrival == refill.arrival
  for event in replay.events {
    match event {
      :added(job) => again.jobs.push(job)
      :removed(arrival) => again.cancel(arrival)
      :moved(arrival, shot) => again.move(arrival, shot)
    }
  }

  edit lane = @lanes.first_where(lane => lane.who == again.who) else panic("it has the refill")
  first = if takes_turn { refill.id } else { lane.jobs[0].id }
  lane.jobs.sort_by(job => (job.id != first, job.arrival))
  for edit job in lane.jobs {
    replayed = again.jobs.first_where(other => other.id == job.id) else panic("both have the job")
    job = PlainJob { ..replayed, granted_while_waiting: job.granted_while_waiting }
  }

  @trim(again.who)
}

// There are too many rounds to play them all. This plays them in strides of half the size each
// time, and leaves out any stride after which somebody could pay.
fn Model.hurry(edit self) {
  for power in reverse 0..50 {
    stride = i128(1 << power)
    if @lanes.any(lane => {
      lane.deficit + lane.promised + stride * @quantum(lane.who) >= lane.jobs[0].price()
    }) {
      continue
    }

    for edit lane in @lanes {
      amount = Int(stride * @weights[Int(lane.who)])
      lane.deficit += amount
      for edit job in lane.jobs { job.granted_while_waiting += amount }
    }
  }
}

// Where a batch's oldest job is.
fn Lane.oldest_in(self, shot: Shot) -> Int? {
  oldest = try @jobs.filter(job => job.shot == shot).min_by(job => job.arrival)
  @jobs.find_where(job => job == oldest)
}

// What a batch has left of its savings for its oldest job passes to the next.
fn Lane.remove(edit self, at: Int) -> PlainJob {
  was_oldest = @oldest_in(@jobs[at].shot) == at
  job = @jobs.remove(at)
  if was_oldest and @oldest_in(job.shot) is some(heir) {
    @jobs[heir].saved_in[Int(job.shot)] += job.saved_in[Int(job.shot)]
  }

  job
}

fn Lane.move(edit self, arrival: Int, shot: Shot) {
  if edit @jobs.first_where(job => job.arrival == arrival) is some(job) { job.shot = shot }
}

fn Lane.cancel(edit self, arrival: Int) {
  if @jobs.find_where(job => job.arrival == arrival) is some(at) { _ = @remove(at) }
}

// Moves the job of the batch whose turn it is to the front. It finds by halving how many rounds go
// by.
fn Lane.choose_first(edit self, batches: [PlainBatch]) {
  @jobs.sort_by(job => job.arrival)
  oldest = Shot.all.filter_map(shot => @oldest_in(shot)).sorted()
  for at, edit job in @jobs {
    for shot in Shot.all {
      if shot != job.shot or not oldest.has(at) {
        job.kept += replace(edit job.saved_in[Int(shot)], 0)
      }
    }
  }

  var rounds: i128 = 1 << 51
  for power in reverse 0..52 {
    fewer = rounds - (1 << power)
    if fewer >= 0 and oldest.any(at => @jobs[at].is_due(batches, fewer)) { rounds = fewer }
  }

  payer = oldest.filter(at => @jobs[at].is_due(batches, rounds))[0]
  for at in oldest {
    edit job = @jobs[at]
    weight = batches[Int(job.shot)].weight
    saved = job.saved_in[Int(job.shot)] + rounds * weight
    change = min(saved - max(0, job.price() - job.kept), weight - 1)
    job.saved_in[Int(job.shot)] = if at == payer { change } else { saved }
  }

  job = @jobs.remove(payer)
  @jobs.insert(0, job)
}

fn PlainJob.is_due(self, batches: [PlainBatch], rounds: i128) -> Bool {
  @kept + @saved_in.sum() + rounds * batches[Int(@shot)].weight >= @price()
}

fn Model.next(edit self) -> Job? {
  @change = List.filled(4, 0)
  @replay = none
  @hurry()
  while not @lanes.is_empty() {
    var lane = @lanes.remove(0)
    lane.deficit += lane.promised
    lane.promised = 0
    if lane.jobs[0].price() <= lane.deficit {
      if lane.jobs.count(job => job.shot == lane.jobs[0].shot) == 1 {
        @replay = Replay { lane, batches: @batches[Int(lane.who)] }
      }

      job = lane.remove(0)
      lane.deficit -= job.price()
      if lane.deficit >= @quantum(lane.who) { lane.deficit = @quantum(lane.who) - 1 }
      @statuses[job.id] = :handed_out
      who = lane.who
      if not lane.jobs.is_empty() { lane.choose_first(@batches[Int(who)]) }
      if lane.jobs.is_empty() { @change[Int(who)] = lane.deficit } else { @lanes.insert(0, lane) }
      return Job { id: "{job.id}", customer: who.name, cost: job.cost, batch: job.shot.name }
    }

    lane.promised = @quantum(lane.who)
    for edit job in lane.jobs { job.granted_while_waiting += lane.promised }
    @lanes.push(lane)
  }

  none
}

// A waiting job's customer and arrival.
fn Model.find(self, id: Id) -> (Who, Int)? {
  for lane in @lanes {
    if lane.jobs.first_where(job => job.id == id) is some(job) { return (lane.who, job.arrival) }
  }

  none
}

fn Model.cancel(edit self, id: Id) -> Bool {
  if @statuses[id] == :handed_out { return false }
  @statuses[id] = :canceled
  (who, arrival) = @find(id) else return true
  was_first = @lanes.any(lane => lane.jobs[0].id == id)
  for edit lane in @lanes { lane.cancel(arrival) }
  @note(who, :removed(arrival))
  @lanes.retain(lane => not lane.jobs.is_empty())
  if was_first { @trim(who) }
  true
}

fn Model.forget(edit self, id: Id) -> Bool {
  if @statuses[id] == :waiting { return false }
  @statuses[id] = :unknown
  true
}

// A batch's jobs, oldest first.
fn Model.jobs_in(self, who: Who, shot: Shot) -> List<PlainJob> {
  lane = @lanes.first_where(lane => lane.who == who) else return []
  lane.jobs.filter(job => job.shot == shot).sorted_by(job => job.arrival)
}

fn Model.move(edit self, id: Id, shot: Shot) -> Bool {
  (who, arrival) = @find(id) else return false
  if @batches[Int(who)][Int(shot)].is_canceled { return false }
  for edit lane in @lanes { lane.move(arrival, shot) }
  @note(who, :moved(arrival, shot))
  true
}

// It cancels them one at a time, newest first, since the order should make no difference.
fn Model.cancel_batch(edit self, who: Who, shot: Shot) -> List<Text> {
  jobs = @jobs_in(who, shot)
  for job in reverse jobs { _ = @cancel(job.id) }
  @batches[Int(who)][Int(shot)].is_canceled = true
  jobs.map(job => "{job.id}")
}

fn Model.forget_batch(edit self, who: Who, shot: Shot) -> Bool {
  if not @jobs_in(who, shot).is_empty() { return false }
  @batches[Int(who)][Int(shot)] = PlainBatch {}
  true
}

fn Model.summaries(self, who: Who) -> List<Summary> {
  all = Shot.all.map(shot => {
    jobs = @jobs_in(who, shot)
    weight = @batches[Int(who)][Int(shot)].weight
    Summary { name: shot.name, weight, jobs: jobs.size, total_cost: jobs.sum(job => job.cost) }
  })

  all.filter(summary => summary.jobs > 0)
}

fn is_accepted<E>(call: fn() fails E) -> Bool {
  call() catch _ { return false }
  true
}

// Moves each job to every batch that will have it, and straight back.
fn Scheduler.make_round_trips(edit self, lanes: [Lane]) {
  for job in lanes.flat_map(lane => lane.jobs) {
    for shot in Shot.all {
      if is_accepted(() => @move("{job.id}", shot.name)) { @move("{job.id}", job.shot.name) }
    }
  }
}

// Takes the steps in both, and then hands out whatever is left. The model isn't told of round
// trips.
fn agrees(steps: [Step], has_round_trips: Bool = false) -> Bool {
  var farm = Scheduler.new(), model = Model {}
  for who in Who.all { farm.set_weight(who.name, who.first_weight) }
  for step in steps + List.filled(25, Step.next) {
    if has_round_trips { farm.make_round_trips(model.lanes) }
    same_answer = match step {
      :submit(who, shot, id, length) => is_accepted(
        () => farm.submit_to(who.name, shot.name, "{id}", length.ms)
      ) == model.submit(who, shot, id, length.ms)
      :next => farm.next() == model.next()
      :cancel(id) => farm.cancel("{id}") == model.cancel(id)
      :forget(id) => farm.forget("{id}") == model.forget(id)
      :set_weight(who, tier) => {
        farm.set_weight(who.name, tier.weight)
        model.set_weight(who, tier.weight)
        true
      }
      :set_batch_weight(who, shot, tier) => {
        farm.set_batch_weight(who.name, shot.name, tier.weight)
        model.batches[Int(who)][Int(shot)].weight = tier.weight
        true
      }
      :cancel_batch(who, shot) =>
        farm.cancel_batch(who.name, shot.name) == model.cancel_batch(who, shot)
      :forget_batch(who, shot) =>
        is_accepted(() => farm.forget_batch(who.name, shot.name)) == model.forget_batch(who, shot)
      :move(id, shot) => is_accepted(() => farm.move("{id}", shot.name)) == model.move(id, shot)
    }

    if not same_answer { return false }
    if Who.all.any(who => farm.batches(who.name) != model.summaries(who)) { return false }
    for id, status in model.statuses {
      if farm.status("{id}") != status { return false }
    }
  }

  true
}

test "the scheduler agrees with the textbook" (steps: List<Step>) { expect agrees(steps) }

// A run that draws on this many of the tiers, lengths and shots.
fn busy_run(seed: Int, tiers: Int, lengths: Int, shots: Int) -> List<Step> {
  var rng = random.new(seed), steps = List<Step>()
  for _ in 0..1000 {
    id = rng.below(24)
    if tiers > 0 and rng.below(5) == 0 {
      steps.push(:set_weight(Who.all[rng.below(4)], Tier.all[rng.below(tiers)]))
    }

    if shots > 1 {
      (who, shot) = (Who.all[rng.below(4)], Shot.all[rng.below(shots)])
      match rng.below(20) {
        0 => steps.push(:cancel_batch(who, shot))
        1..=6 => steps.push(:forget_batch(who, shot))
        7..=12 => steps.push(:set_batch_weight(who, shot, Tier.all[rng.below(tiers)]))
        else => {}
      }
    }

    shot = Shot.all[if shots > 1 { rng.below(shots) } else { 0 }]
    steps.push(:forget(id))
    steps.push(match rng.below(10) {
      0..=5 => :submit(Who.all[rng.below(4)], shot, id, Length.all[rng.below(lengths)])
      6 | 7 => :cancel(id)
      else => :next
    })
  }

  steps
}

// Generated lists are short, so their queues seldom grow deep enough to inherit credit.
test "the scheduler agrees with the textbook over a long, busy run" {
  tiers = each(0, 3, 4, 6)  // The weights stay as they are, vary a little, or are sometimes huge.
  expect agrees(busy_run(each(0..20), tiers, each(2, 7), 1))
}

test "the scheduler agrees with the textbook over a long run with batches" {
  expect agrees(busy_run(each(0..10), each(1, 3, 6), each(2, 7), 3))
}

test "the scheduler agrees with the textbook over a long run with moves" {
  seed = each(0..10)
  var rng = random.new(seed + 100), steps = List<Step>()
  for step in busy_run(seed, each(1, 6), each(2, 7), 3) {
    steps.push(step)
    if rng.below(3) == 0 { steps.push(:move(rng.below(24), Shot.all[rng.below(3)])) }
  }

  expect agrees(steps)
}

// Ann's batches are short here, so they keep running empty, with all kinds of calls before a
// refill.
test "the scheduler agrees with the textbook over a long run with many refills" {
  var rng = random.new(each(0..10)), steps = List<Step>()
  (tiers, lengths) = (each(1, 6), each(2, 7))
  for _ in 0..1000 {
    (id, shot, tier) = (rng.below(8), Shot.all[rng.below(3)], Tier.all[rng.below(tiers)])
    who = if rng.below(8) == 0 { Who.bob } else { Who.ann }
    steps.push(:forget(id))
    steps.push(match rng.below(16) {
      0..=6 => :submit(who, shot, id, Length.all[rng.below(lengths)])
      7 | 8 => :move(id, shot)
      9 => :cancel(id)
      10 => :set_batch_weight(who, shot, tier)
      11 => if rng.below(2) == 0 { :set_weight(who, tier) } else { :forget_batch(who, shot) }
      else => :next
    })
  }

  expect agrees(steps, has_round_trips: each(false, true))
}

test "moving jobs away and straight back changes nothing" {
  expect agrees(busy_run(each(0..3), each(1, 6), each(2, 7), 3), has_round_trips: true)
}
