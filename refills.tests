// Tests which jobs are refills, and the turns that they get.

import random
import ./fairturns { Job, Scheduler, Weight }
import ./helpers {
  batch_count, batch_weights, costs, drain, farm_of, fill, ids_of, second, submit_many,
}

// Hands out the next job. If that was one of Ann's tiles, she submits another.
fn Scheduler.next_and_refill(edit self) -> Job {
  job = @next() else panic("the jobs ran out")
  if job.batch == "tiles" {
    expect @forget(job.id)
    @submit_to("ann", "tiles", job.id, job.cost)
  }

  job
}

// How many tiles go before this job, if Ann keeps one queued.
fn Scheduler.tiles_before(edit self, id: Str) -> Int {
  var tiles = 0
  loop {
    job = @next_and_refill()
    if job.id == id { return tiles }
    if job.batch == "tiles" { tiles += 1 }
  }
}

test "a batch that's fed one job at a time gets its part" {
  var farm = farm_of([("ann", 1)])
  fill(edit farm, "film", 100, 10 * second)
  if each(false, true) {
    farm.set_batch_weight("ann", "tiles", 4)
    fill(edit farm, "tiles", 1, second)
    expect 3_940 <= farm.tiles_before("film 99") <= 3_980
  } else {
    fill(edit farm, "tiles", 1, 10 * second)
    expect 96 <= farm.tiles_before("film 99") <= 100
  }
}

test "a refill takes the turn of a huge job that isn't due yet" {
  var farm = farm_of([("ann", 1)])
  farm.set_batch_weight("ann", "tiles", 4)
  fill(edit farm, "tiles", 1, second)
  farm.submit_to("ann", "look", "still", 3600 * second)
  expect 14_390 <= farm.tiles_before("still") <= 14_410
}

test "refilling a batch of the greatest weight buys nothing extra" {
  var farm = farm_of([("ann", 1), ("bob", 1)]), anns = 0
  farm.set_batch_weight("ann", "tiles", 0xffff_ffff)
  fill(edit farm, "film", 1_000, 10 * second)
  fill(edit farm, "tiles", 1, 10 * second)
  submit_many(edit farm, "bob", 1_000, 10 * second)
  for _ in 0..200 {
    if farm.next_and_refill().customer == "ann" { anns += 1 }
  }

  expect 99 <= anns <= 101
}

test "a batch that's still empty when any worker comes free saves nothing" {
  is_late = each(false, true)
  var farm = farm_of([("ann", 1), ("bob", 1)])
  fill(edit farm, "tiles", 1, second)
  farm.submit_to("ann", "look", "still", 3600 * second)
  farm.submit("bob", "frame", 10 * second)
  expect farm.next()?.id == "tiles 0"
  if is_late { expect farm.next()?.id == "frame" }
  farm.submit_to("ann", "tiles", "refill", second)
  expect ids_of(drain(edit farm)).last() == if is_late { "refill" } else { "still" }
}

test "a refill doesn't delay a job that I submitted with nothing else waiting" {
  var farm = farm_of([("ann", 1)])
  farm.set_batch_weight("ann", "stills", 0xffff_ffff)
  fill(edit farm, "stills", 1, 3600 * second)
  _ = farm.next()
  farm.submit_to("ann", "look", "preview", 20 * second)
  farm.submit_to("ann", "stills", "refill", 3600 * second)
  expect ids_of(drain(edit farm)) == ["preview", "refill"]
}

// Ann has just queued a tile, and then a one-hour still in another batch.
fn tile_and_still() -> Scheduler {
  var farm = farm_of([("ann", 1)])
  farm.submit_to("ann", "tiles", "t1", second)
  farm.submit_to("ann", "look", "still", 3600 * second)
  farm
}

test "a job that's moved into an emptied batch isn't a refill" {
  var farm = tile_and_still()
  farm.submit_to("ann", "look", "t2", second)
  expect farm.next()?.id == "t1"
  farm.move("t2", "tiles")
  expect farm.next()?.id == "still"
  expect farm.next() == Job { id: "t2", customer: "ann", cost: second, batch: "tiles" }
}

test "a job for a batch that a cancellation emptied isn't a refill" {
  var farm = tile_and_still()
  farm.submit_to("ann", "tiles", "t2", second)
  expect farm.next()?.id == "t1" and farm.cancel("t2")
  farm.submit_to("ann", "tiles", "t3", second)
  expect ids_of(drain(edit farm)) == ["still", "t3"]
}

test "only a refill takes my first job's turn, though another job came before it" {
  has_refill = each(false, true)
  var farm = tile_and_still()
  expect farm.next()?.id == "t1"
  farm.submit_to("ann", "other", "x", second)
  if has_refill { farm.submit_to("ann", "tiles", "t2", second) }
  expect ids_of(drain(edit farm)) == if has_refill { ["t2", "x", "still"] } else { ["still", "x"] }
}

test "an emptied batch can still be refilled after it's canceled and forgotten" {
  var farm = tile_and_still()
  expect farm.next()?.id == "t1"
  expect farm.cancel_batch("ann", "tiles").is_empty()
  expect farm.submit_to("ann", "tiles", "t2", second) fails :batch_canceled
  farm.forget_batch("ann", "tiles")
  farm.submit_to("ann", "tiles", "t2", second)
  expect ids_of(drain(edit farm)) == ["t2", "still"]
}

// The rest plays each run twice: once with some jobs held back until their batch's last has been
// handed out, and once with them queued before that. The jobs should go in the same order.

// A call that submits nothing. The ids are the numbers of the jobs.
type Change = weigh(Int, Weight) | move(Int, Int) | cancel(Int)
type Kind = weigh | move | cancel

fn Scheduler.make(edit self, change: Change) {
  match change {
    :weigh(batch, weight) => @set_batch_weight("ann", "{batch}", weight)
    :move(id, batch) => @move("{id}", "{batch}")
    :cancel(id) => expect @cancel("{id}")
  }
}

data Twins {
  fed: Scheduler = farm_of([("ann", 1)]),
  eager: Scheduler = farm_of([("ann", 1)]),
  rng: random.Rng,
  waiting: List<Int> = [],
  submitted: Int = 0,
  left_empty: Text? = none,
}

// Queues a job in both.
fn Twins.submit(edit self, cost: Int) {
  batch = @rng.below(batch_count)
  @fed.submit_to("ann", "{batch}", "{@submitted}", cost)
  @eager.submit_to("ann", "{batch}", "{@submitted}", cost)
  @waiting.push(@submitted)
  @submitted += 1
}

// Makes a few changes to both, each of a kind that's drawn from these.
fn Twins.change(edit self, kinds: [Kind]) {
  while not @waiting.is_empty() and @rng.below(2) == 0 {
    (at, batch) = (@rng.below(@waiting.size), @rng.below(batch_count))
    change: Change = match kinds[@rng.below(kinds.size)] {
      :weigh => :weigh(batch, batch_weights[@rng.below(batch_weights.size)])
      :move => :move(@waiting[at], batch)
      :cancel => :cancel(@waiting.remove(at))
    }

    @fed.make(change)
    @eager.make(change)
  }
}

// Hands out a job from both. If that empties its batch, the batch usually gets one of this cost.
fn Twins.next(edit self, cost: Int, kinds_of_change: [Kind]) {
  job = @fed.next() else panic("a job is waiting")
  is_emptied = job.customer == "ann" and not @fed.batches("ann").any(left => left.name == job.batch)

  // If the call before left this batch empty too, the twin's job would be a refill of that one.
  is_refilled = is_emptied and @left_empty != job.batch and @rng.below(5) > 0
  @left_empty = if is_emptied and not is_refilled { job.batch } else { none }
  if is_refilled { @eager.submit_to("ann", job.batch, "{@submitted}", cost) }
  expect @eager.next() == job
  @waiting.retain(id => job.id != "{id}")
  @change(kinds_of_change)
  if is_refilled {
    @fed.submit_to("ann", job.batch, "{@submitted}", cost)
    @waiting.push(@submitted)
    @submitted += 1
  }
}

test "a refill gets just the turn that it would have had, whatever calls come before it" {
  var twins = Twins { rng: random.new(each(0..30)) }
  kinds_of_cost = each(1, 3, 6)
  kinds_of_change: List<Kind> =
    each([:weigh], [:weigh, :move, :move], [:weigh, :move, :move, :cancel])

  // What's saved for a canceled job only passes to one that was waiting too, so with cancellations
  // Ann's turns among customers can differ. So she only has a rival in the runs without any.
  if not kinds_of_change.has(:cancel) {
    twins.fed.set_weight("bob", 1)
    twins.eager.set_weight("bob", 1)
    for at in 0..300 {
      twins.fed.submit("bob", "bob {at}", costs[at % kinds_of_cost])
      twins.eager.submit("bob", "bob {at}", costs[at % kinds_of_cost])
    }
  }

  for _ in 0..300 {
    twins.change(kinds_of_change)
    while twins.waiting.size <= twins.rng.below(4) {
      twins.submit(costs[twins.rng.below(kinds_of_cost)])
    }

    twins.next(costs[twins.rng.below(kinds_of_cost)], kinds_of_change)
  }
}
