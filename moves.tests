// Tests where a moved job stands, and that every job keeps its savings through a move.

import ./fairturns { Job, Refusal, Scheduler }
import ./helpers { drain, farm_of, fill, hand_out, hand_out_until, second, submit_many }

test "a frame that's moved to a new batch goes soon, and the others keep their order" {
  var farm = farm_of([("ann", 1)])
  for frame in 1..=10_000 { farm.submit_to("ann", "film", "f{frame}", 40 * second) }
  earlier = hand_out(edit farm, 600)
  farm.move("f7000", "look")
  var jobs = earlier + hand_out(edit farm, 9_400)
  at = jobs.find_where(job => job.id == "f7000") else panic("f7000 was never handed out")
  expect at <= 603 and farm.next() is none
  expect jobs.remove(at) == Job { id: "f7000", customer: "ann", cost: 40 * second, batch: "look" }
  for place, job in jobs {
    frame = place + if place < 6_999 { 1 } else { 2 }
    expect job.id == "f{frame}" and job.batch == "film"
  }
}

// Submits Ann's jobs a1, a2 and so on, of ten seconds each, one to each of these batches.
fn Scheduler.spread(edit self, names: [Str]) {
  for at, batch in names { @submit_to("ann", batch, "a{at + 1}", 10 * second) }
}

fn ids_and_batches(jobs: [Job]) -> List<Text> { jobs.map(job => "{job.id} in {job.batch}") }

test "a moved job stands in its new batch by when it was submitted" {
  var farm = farm_of([("ann", 1)])
  farm.spread(["x", "y", "x", "y", "x"])
  farm.move("a4", "x")
  farm.move("a2", "x")
  expect farm.batches("ann") == [Summary { name: "x", weight: 1, jobs: 5, total_cost: 50 * second }]
  expect ids_and_batches(drain(edit farm))
    == ["a1 in x", "a2 in x", "a3 in x", "a4 in x", "a5 in x"]
}

test "a moved job is listed in its new batch alone, and both batches keep their weights" {
  var farm = farm_of([("ann", 1)])
  farm.set_batch_weight("ann", "rush", 5)
  farm.submit_to("ann", "shot", "a1", 10 * second)
  farm.submit_to("ann", "shot", "a2", 2)
  farm.submit_to("ann", "shot", "a3", 30 * second)
  farm.move("a2", "rush")
  farm.move("a3", "")
  listed = [
    Summary { name: "", weight: 1, jobs: 1, total_cost: 30 * second },
    Summary { name: "rush", weight: 5, jobs: 1, total_cost: 2 },
    Summary { name: "shot", weight: 1, jobs: 1, total_cost: 10 * second },
  ]
  expect farm.batches("ann") == listed
  farm.move("a2", "rush")
  expect farm.batches("ann") == listed

  // The weight outlasts a move that leaves the batch empty.
  farm.move("a2", "shot")
  farm.move("a2", "rush")
  expect farm.batches("ann") == listed

  expect farm.forget_batch("ann", "rush") fails :still_waiting
  farm.move("a2", "shot")
  farm.forget_batch("ann", "rush")
}

test "a moved job is canceled with its new batch, and not with its old one" {
  var farm = farm_of([("ann", 1), ("bob", 1)])
  farm.spread(["shot", "shot", "shot", "keep"])
  farm.submit_to("bob", "shot", "b1", 10 * second)
  farm.move("a2", "keep")
  farm.move("a4", "shot")
  expect farm.cancel_batch("ann", "shot") == ["a1", "a3", "a4"]
  expect ids_and_batches(drain(edit farm)).sorted() == ["a2 in keep", "b1 in shot"]
}

test "a move is refused if the job isn't waiting, or else if the batch is canceled" {
  var farm = farm_of([("ann", 1), ("bob", 1)])
  farm.spread(["shot", "shot", "shot"])
  expect farm.next()?.id == "a1" and farm.cancel("a2")
  _ = farm.cancel_batch("ann", "gone")
  _ = farm.cancel_batch("bob", "other")
  expect farm.move("a1", "gone") fails :too_late
  expect farm.move("a2", "gone") fails :already_canceled
  expect farm.move("a3", "gone") fails :batch_canceled
  expect farm.move("a9", "gone") fails :unknown_job
  expect farm.status("a9") == :unknown
  expect farm.batches("ann")
    == [Summary { name: "shot", weight: 1, jobs: 1, total_cost: 10 * second }]
  farm.move("a3", "other")
  expect farm.next() == Job { id: "a3", customer: "ann", cost: 10 * second, batch: "other" }
}

test "moving my jobs to new batches of the greatest weight buys nothing extra" {
  var farm = farm_of([("ann", 1), ("bob", 1)])
  for name in ["ann", "bob"] { submit_many(edit farm, name, 1_000, 10 * second) }

  var anns = 0
  for call in 0..200 {
    farm.set_batch_weight("ann", "new {call}", 0xffff_ffff)
    farm.move("ann {999 - call}", "new {call}")
    if farm.next()?.customer == "ann" { anns += 1 }
  }

  expect 99 <= anns <= 101
}

test "my first job stays first, though a move puts it in a batch with an older one" {
  (id, batch) = each(("preview", "film"), ("a2", "look"))
  var farm = farm_of([("ann", 1)])
  farm.spread(["film", "film"])
  farm.submit_to("ann", "look", "preview", second)
  expect farm.next()?.id == "a1"
  farm.move(id, batch)
  expect ids_and_batches(drain(edit farm)) == ["preview in {batch}", "a2 in {batch}"]
}

// Ann's still has to save up while a hundred tiles go, and more keep coming. Before each tile, this
// makes some moves. It returns how many tiles go before the still, and gives up at a thousand.
fn tiles_before_still(make_moves: fn(edit Scheduler, Int) fails Refusal) -> Int {
  var farm = farm_of([("ann", 1)])
  fill(edit farm, "tiles", 2, second)
  farm.submit_to("ann", "stills", "still", 100 * second)
  for tiles in 0..1_000 {
    farm.submit_to("ann", "tiles", "tiles {tiles + 2}", second)
    make_moves(edit farm, tiles)
    if farm.next()?.id == "still" { return tiles }
  }

  1_000
}

test "my huge job is picked just as soon, though I keep moving it" {
  expect tiles_before_still((_, _) => {}) == 100
  expect tiles_before_still((farm, tiles) => farm.move("still", "new {tiles}")) == 100
  expect tiles_before_still((farm, _) => {
    for batch in ["other", "stills"] { farm.move("still", batch) }
  }) == 100
}

test "moving my still behind older tiles and back doesn't delay it" {
  expect tiles_before_still((farm, _) => {
    for batch in ["tiles", "stills"] { farm.move("still", batch) }
  }) == 100
}

test "newer jobs that pass through my still's batch don't take its savings" {
  expect tiles_before_still((farm, tiles) => {
    for batch in ["stills", "tiles"] { farm.move("tiles {tiles + 2}", batch) }
  }) == 100
}

test "an older job that passes through my still's batch takes no savings, even if it's my first" {
  id = each("sketch", "tiles 60")
  var farm = farm_of([("ann", 1)])

  // Beside these, the sketch saves almost nothing of its own.
  for batch in ["tiles", "stills"] { farm.set_batch_weight("ann", batch, 1024) }
  fill(edit farm, "tiles", 200, second)
  farm.submit_to("ann", "sketches", "sketch", 10 * second)
  farm.submit_to("ann", "stills", "still", 100 * second)
  _ = hand_out(edit farm, 60)
  for batch in ["stills", "other"] { farm.move(id, batch) }
  expect hand_out_until(edit farm, "still").last()?.id == "tiles 100"
}

test "a job that's moved and then canceled leaves its savings to no job in its new batch" {
  var farm = farm_of([("ann", 1)])
  fill(edit farm, "tiles", 200, second)
  farm.submit_to("ann", "long", "decoy", 1_000 * second)
  _ = hand_out(edit farm, 60)
  farm.submit_to("ann", "stills", "still", 100 * second)
  farm.move("decoy", "stills")
  tiles = hand_out(edit farm, each(0, 1))
  expect farm.cancel("decoy")
  expect tiles.size + hand_out_until(edit farm, "still").size == 101
}

// Ann queues ten thousand frames and a one-hour still, and makes some moves before every 50th call.
// Returns the frames that go before the still.
fn frames_before_still(make_moves: fn(edit Scheduler, Int) fails Refusal) -> List<Text> {
  var farm = farm_of([("ann", 1)]), frames = List<Text>()
  for frame in 1..=10_000 { farm.submit_to("ann", "film", "f{frame}", 40 * second) }
  farm.submit_to("ann", "look", "still", 3600 * second)
  for call in 1..=200 {
    if call % 50 == 0 { make_moves(edit farm, call / 50) }
    job = farm.next() else panic("the jobs ran out")
    if job.id == "still" { break }
    frames.push(job.id)
  }

  frames
}

test "frames that are moved ahead of my still don't spend what was saved for it" {
  frames = frames_before_still((farm, times) => farm.move("f{10_001 - times}", "look"))
  expect 89 <= frames.size <= 95 and frames.has("f10000")
}

test "my still keeps its savings as it passes behind older frames" {
  expect frames_before_still((_, _) => {}).size == 91
  expect frames_before_still((farm, _) => {
    for batch in ["film", "look"] { farm.move("still", batch) }
  }).size == 91
}

test "a larger job that passes through my still's batch doesn't carry off its savings" {
  has_moves = each(false, true)
  var farm = farm_of([("ann", 1)])
  fill(edit farm, "tiles", 2, second)
  farm.submit_to("ann", "long", "ten hours", 36_000 * second)
  farm.submit_to("ann", "look", "still", 3600 * second)
  for call in 1..=3_601 {
    farm.submit_to("ann", "tiles", "tiles {call + 1}", second)
    if has_moves and call % 100 == 0 {
      for batch in ["look", "long"] { farm.move("ten hours", batch) }
    }

    expect (farm.next()?.id == "still") == (call == 3_601)
  }
}
