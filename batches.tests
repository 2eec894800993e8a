import ./fairturns { Job, Refusal, Scheduler }
import ./helpers { drain, farm_of, fill, hand_out, hand_out_until, ids_of, second, submit_many }

test "my preview doesn't wait for my own ten thousand frames" {
  var farm = farm_of([("ann", 1)])
  fill(edit farm, "film", 10_000, 40 * second)
  _ = hand_out(edit farm, 600)
  farm.submit_to("ann", "look", "preview", 20 * second)
  expect farm.next()?.id == "film 600"
  expect farm.next() == Job { id: "preview", customer: "ann", cost: 20 * second, batch: "look" }
}

test "it does wait if they're all in the batch with the empty name" {
  var farm = farm_of([("ann", 1)])
  for at in 0..10_000 { farm.submit("ann", "frame {at}", 40 * second) }
  _ = hand_out(edit farm, 600)
  farm.submit("ann", "preview", 20 * second)
  expect hand_out(edit farm, 9_400).all(job => job.batch == "")
  expect farm.next() == Job { id: "preview", customer: "ann", cost: 20 * second, batch: "" }
}

test "my first job stays first, however huge it is" {
  var farm = farm_of([("ann", 1)])
  fill(edit farm, "stills", 2, 3600 * second)
  fill(edit farm, "look", 1, 1)
  expect ids_of(drain(edit farm)) == ["stills 0", "look 0", "stills 1"]
}

test "a tie goes to the older job" {
  var farm = farm_of([("ann", 1)])
  for batch in ["first", "z", "a", "m"] { fill(edit farm, batch, 1, second) }
  expect ids_of(drain(edit farm)) == ["first 0", "z 0", "a 0", "m 0"]
}

test "batches share by cost, and not by count" {
  var farm = farm_of([("ann", 1)])
  fill(edit farm, "frames", 100, 60 * second)
  fill(edit farm, "tiles", 6_000, second)
  expect 2_640 <= hand_out_until(edit farm, "frames 49").count(job => job.batch == "tiles") <= 3_300
}

test "huge jobs are picked though I keep adding new batches" {
  var farm = farm_of([("ann", 1)])
  fill(edit farm, "stills", 2, 3600 * second)
  for call in 0..10_000 {
    fill(edit farm, "new {call}", 1, second)
    _ = farm.next()
  }

  expect farm.status("stills 0") == :handed_out and farm.status("stills 1") == :handed_out
}

test "an empty batch saves nothing for later" {
  var farm = farm_of([("ann", 1)])
  farm.submit_to("ann", "a", "earlier", 10 * second)
  fill(edit farm, "b", 10_000, 10 * second)
  _ = hand_out(edit farm, 5_000)
  fill(edit farm, "a", 1_000, 10 * second)
  expect 47 <= hand_out(edit farm, 100).count(job => job.batch == "a") <= 53
}

test "my oldest job takes the turn and the savings of a first job that's canceled" {
  var farm = farm_of([("ann", 1), ("bob", 1)])
  fill(edit farm, "film", 1, 1)
  farm.submit_to("ann", "film", "final", 100 * second)
  fill(edit farm, "draft", 1, 95 * second)
  expect farm.next()?.id == "film 0"
  submit_many(edit farm, "bob", 100, 10 * second)
  expect hand_out(edit farm, 9).all(job => job.customer == "bob")

  // The retake is due sooner than the final, but has no right to what was saved before it came.
  farm.submit_to("ann", "look", "retake", second)
  expect farm.cancel("draft 0")
  expect hand_out_until(edit farm, "final").size <= 1
  expect farm.status("retake") == :waiting
}

test "a parked job's savings don't pass to a newer batch" {
  var farm = farm_of([("ann", 1), ("bob", 1)])
  fill(edit farm, "decoy", 1, 1_000_000 * second)
  submit_many(edit farm, "bob", 500, 10 * second)
  _ = hand_out(edit farm, 400)
  fill(edit farm, "real", 1, 500 * second)
  expect farm.cancel("decoy 0")
  expect hand_out_until(edit farm, "real 0").size == 49
}

test "batches share by the ratio of their weights, and each keeps its order" {
  var farm = farm_of([("ann", 1)])
  if each(false, true) {
    farm.set_batch_weight("ann", "film", 1_000_000_000)
    farm.set_batch_weight("ann", "trailer", 3_000_000_000)
  } else {
    farm.set_batch_weight("ann", "trailer", 3)
  }

  fill(edit farm, "film", 1_000, 40 * second)
  fill(edit farm, "trailer", 1_000, 40 * second)
  jobs = hand_out(edit farm, 400)
  expect 297 <= jobs.count(job => job.batch == "trailer") <= 303
  for batch in ["film", "trailer"] {
    for at, job in jobs.filter(job => job.batch == batch) { expect job.id == "{batch} {at}" }
  }
}

test "a batch's weight can be set after its jobs arrive" {
  var farm = farm_of([("ann", 1)])
  fill(edit farm, "film", 1_000, 40 * second)
  fill(edit farm, "trailer", 1_000, 40 * second)
  _ = hand_out(edit farm, 100)
  farm.set_batch_weight("ann", "trailer", 9)
  expect 89 <= hand_out(edit farm, 100).count(job => job.batch == "trailer") <= 91
  farm.set_batch_weight("ann", "trailer", 1)
  expect 49 <= hand_out(edit farm, 100).count(job => job.batch == "trailer") <= 51
}

test "a thousand batches of the greatest weight buy nothing extra" {
  var farm = farm_of([("ann", 1), ("bob", 1), ("cy", 1)])
  for at in 0..1_000 {
    farm.set_batch_weight("ann", "shot {at}", 0xffff_ffff)
    fill(edit farm, "shot {at}", 1, 10 * second)
  }

  submit_many(edit farm, "bob", 1_000, 10 * second)
  expect 99 <= hand_out(edit farm, 200).count(job => job.customer == "ann") <= 101
  farm.submit("cy", "preview", 10 * second)
  expect hand_out_until(edit farm, "preview").count(job => job.customer == "ann") <= 2
}

test "reloading a batch's weight, or taking back a mistaken one, doesn't hold up its huge job" {
  weights: List<Weight> = each([1], [1000, 1])
  var farm = farm_of([("ann", 1)])
  fill(edit farm, "stills", 2, 100 * second)
  fill(edit farm, "tiles", 200, second)
  for _ in 0..101 {
    for weight in weights { farm.set_batch_weight("ann", "stills", weight) }
    _ = farm.next()
  }

  expect farm.status("stills 1") == :handed_out
}

test "a canceled batch loses just its waiting jobs, and refuses more until it's forgotten" {
  var farm = farm_of([("ann", 1), ("bob", 1)])
  for id in ["a1", "a2", "a3"] { farm.submit_to("ann", "shot", id, second) }
  expect farm.next()?.id == "a1"
  farm.submit_to("ann", "other", "a4", second)
  farm.submit_to("bob", "shot", "b1", second)
  expect farm.cancel_batch("ann", "shot") == ["a2", "a3"]
  expect farm.cancel_batch("ann", "shot").is_empty()
  expect farm.status("a1") == :handed_out
  expect farm.status("a2") == :canceled and farm.status("a3") == :canceled
  expect farm.status("a4") == :waiting and farm.status("b1") == :waiting

  expect farm.submit_to("ann", "shot", "a5", second) fails :batch_canceled
  farm.set_batch_weight("ann", "shot", 5)
  expect farm.submit_to("ann", "shot", "a5", second) fails :batch_canceled
  expect farm.status("a5") == :unknown
  expect farm.submit_to("ann", "shot", "a1", second) fails :already_submitted

  expect farm.forget_batch("ann", "other") fails :still_waiting
  farm.forget_batch("ann", "shot")
  farm.submit_to("ann", "shot", "a5", second)
  expect farm.batches("ann").last()
    == Summary { name: "shot", weight: 1, jobs: 1, total_cost: second }
  expect farm.submit_to("ann", "shot", "a2", second) fails :already_canceled
  expect ids_of(drain(edit farm)).sorted() == ["a4", "a5", "b1"]
}

test "a cancellation can overtake a batch, even the one with the empty name" {
  var farm = farm_of([("ann", 1), ("bob", 1)])
  expect farm.cancel_batch("ann", "").is_empty()
  expect farm.submit("ann", "a", second) fails :batch_canceled
  farm.submit("bob", "b", second)
  farm.forget_batch("ann", "")
  farm.submit("ann", "a", second)
}

test "canceling a batch that has no jobs doesn't cost me my change" {
  var farm = farm_of([("ann", 3_000_000_000)])
  fill(edit farm, "film", 1, 1)
  _ = farm.next()
  _ = farm.cancel_batch("ann", "film")
  expect farm.rotation.customers["ann"].credit == 6_000_000_000 - credits_per_ms
}

test "a batch that keeps replacing its job doesn't hold up my others" {
  var farm = farm_of([("ann", 1)])
  fill(edit farm, "film", 1_000, 10 * second)
  fill(edit farm, "trailer", 1, 10 * second)
  for draft in 0..50 {
    farm.submit_to("ann", "look", "draft {draft}", second)
    _ = farm.cancel("draft {draft - 1}")
    _ = farm.next()
  }

  expect farm.status("trailer 0") == :handed_out
}

test "the batches that have jobs are listed by name, with their weights and totals" {
  longest = Int.max_value()
  var farm = farm_of([("ann", 1)])
  farm.set_batch_weight("ann", "b", 7)
  farm.set_batch_weight("ann", "unused", 2)
  farm.submit_to("ann", "b", "frame", 40 * second)
  farm.submit_to("ann", "b", "tile", 2)
  fill(edit farm, "Z", 2, longest)
  farm.submit("ann", "plain", second)
  expect farm.batches("ann") == [
    Summary { name: "", weight: 1, jobs: 1, total_cost: second },
    Summary { name: "Z", weight: 1, jobs: 2, total_cost: longest },
    Summary { name: "b", weight: 7, jobs: 2, total_cost: 40_002 },
  ]
  expect farm.cancel("frame")
  expect farm.batches("ann").last() == Summary { name: "b", weight: 7, jobs: 1, total_cost: 2 }
}

test "each call refuses a customer who has no weight" {
  var farm = farm_of([("ann", 1)])
  expect farm.submit_to("bob", "shot", "a", second) fails :unknown_customer
  expect farm.set_batch_weight("bob", "shot", 2) fails :unknown_customer
  expect farm.cancel_batch("bob", "shot") fails :unknown_customer
  expect farm.forget_batch("bob", "shot") fails :unknown_customer
  expect farm.batches("bob") fails :unknown_customer
}

test "a frame that's moved to a new batch goes soon, and the others keep their order" {
  var farm = farm_of([("ann", 1)])
  for frame in 1..=10_000 { farm.submit_to("ann", "film", "f{frame}", 40 * second) }
  earlier = hand_out(edit farm, 600)
  farm.move("f7000", "look")
  var jobs = earlier + hand_out(edit farm, 9_400)
  at = jobs.find_where(job => job.id == "f7000") else panic("f7000 was never handed out")
  expect at <= 603 and farm.next() is none
  expect jobs.remove(at) == Job { id: "f7000", customer: "ann", cost: 40 * second, batch: "look" }
  for place, job in jobs {
    frame = place + if place < 6_999 { 1 } else { 2 }
    expect job.id == "f{frame}" and job.batch == "film"
  }
}

// Submits Ann's jobs a1, a2 and so on, of ten seconds each, one to each of these batches.
fn Scheduler.spread(edit self, names: [Str]) {
  for at, batch in names { @submit_to("ann", batch, "a{at + 1}", 10 * second) }
}

fn ids_and_batches(jobs: [Job]) -> List<Text> { jobs.map(job => "{job.id} in {job.batch}") }

test "a moved job stands in its new batch by when it was submitted" {
  var farm = farm_of([("ann", 1)])
  farm.spread(["x", "y", "x", "y", "x"])
  farm.move("a4", "x")
  farm.move("a2", "x")
  expect farm.batches("ann") == [Summary { name: "x", weight: 1, jobs: 5, total_cost: 50 * second }]
  expect ids_and_batches(drain(edit farm))
    == ["a1 in x", "a2 in x", "a3 in x", "a4 in x", "a5 in x"]
}

test "a moved job is listed in its new batch alone, and both batches keep their weights" {
  var farm = farm_of([("ann", 1)])
  farm.set_batch_weight("ann", "rush", 5)
  farm.submit_to("ann", "shot", "a1", 10 * second)
  farm.submit_to("ann", "shot", "a2", 2)
  farm.submit_to("ann", "shot", "a3", 30 * second)
  farm.move("a2", "rush")
  farm.move("a3", "")
  listed = [
    Summary { name: "", weight: 1, jobs: 1, total_cost: 30 * second },
    Summary { name: "rush", weight: 5, jobs: 1, total_cost: 2 },
    Summary { name: "shot", weight: 1, jobs: 1, total_cost: 10 * second },
  ]
  expect farm.batches("ann") == listed
  farm.move("a2", "rush")
  expect farm.batches("ann") == listed

  // The weight outlasts a move that leaves the batch empty.
  farm.move("a2", "shot")
  farm.move("a2", "rush")
  expect farm.batches("ann") == listed

  expect farm.forget_batch("ann", "rush") fails :still_waiting
  farm.move("a2", "shot")
  farm.forget_batch("ann", "rush")
}

test "a moved job is canceled with its new batch, and not with its old one" {
  var farm = farm_of([("ann", 1), ("bob", 1)])
  farm.spread(["shot", "shot", "shot", "keep"])
  farm.submit_to("bob", "shot", "b1", 10 * second)
  farm.move("a2", "keep")
  farm.move("a4", "shot")
  expect farm.cancel_batch("ann", "shot") == ["a1", "a3", "a4"]
  expect ids_and_batches(drain(edit farm)).sorted() == ["a2 in keep", "b1 in shot"]
}

test "a move is refused if the job isn't waiting, or else if the batch is canceled" {
  var farm = farm_of([("ann", 1), ("bob", 1)])
  farm.spread(["shot", "shot", "shot"])
  expect farm.next()?.id == "a1" and farm.cancel("a2")
  _ = farm.cancel_batch("ann", "gone")
  _ = farm.cancel_batch("bob", "other")
  expect farm.move("a1", "gone") fails :too_late
  expect farm.move("a2", "gone") fails :already_canceled
  expect farm.move("a3", "gone") fails :batch_canceled
  expect farm.move("a9", "gone") fails :unknown_job
  expect farm.status("a9") == :unknown
  expect farm.batches("ann")
    == [Summary { name: "shot", weight: 1, jobs: 1, total_cost: 10 * second }]
  farm.move("a3", "other")
  expect farm.next() == Job { id: "a3", customer: "ann", cost: 10 * second, batch: "other" }
}

test "moving my jobs to new batches of the greatest weight buys nothing extra" {
  var farm = farm_of([("ann", 1), ("bob", 1)])
  for name in ["ann", "bob"] { submit_many(edit farm, name, 1_000, 10 * second) }

  var anns = 0
  for call in 0..200 {
    farm.set_batch_weight("ann", "new {call}", 0xffff_ffff)
    farm.move("ann {999 - call}", "new {call}")
    if farm.next()?.customer == "ann" { anns += 1 }
  }

  expect 99 <= anns <= 101
}

test "my first job stays first, though a move puts it in a batch with an older one" {
  (id, batch) = each(("preview", "film"), ("a2", "look"))
  var farm = farm_of([("ann", 1)])
  farm.spread(["film", "film"])
  farm.submit_to("ann", "look", "preview", second)
  expect farm.next()?.id == "a1"
  farm.move(id, batch)
  expect ids_and_batches(drain(edit farm)) == ["preview in {batch}", "a2 in {batch}"]
}

// Ann's still has to save up while a hundred tiles go, and more keep coming. Before each tile, this
// makes some moves. It returns how many tiles go before the still, and gives up at a thousand.
fn tiles_before_still(make_moves: fn(edit Scheduler, Int) fails Refusal) -> Int {
  var farm = farm_of([("ann", 1)])
  fill(edit farm, "tiles", 2, second)
  farm.submit_to("ann", "stills", "still", 100 * second)
  for tiles in 0..1_000 {
    farm.submit_to("ann", "tiles", "tiles {tiles + 2}", second)
    make_moves(edit farm, tiles)
    if farm.next()?.id == "still" { return tiles }
  }

  1_000
}

test "my huge job is picked just as soon, though I keep moving it" {
  expect tiles_before_still((_, _) => {}) == 100
  expect tiles_before_still((farm, tiles) => farm.move("still", "new {tiles}")) == 100
  expect tiles_before_still((farm, _) => {
    for batch in ["other", "stills"] { farm.move("still", batch) }
  }) == 100
}

test "moving it behind the two tiles that are older doesn't set it back" {
  expect tiles_before_still((farm, _) => {
    for batch in ["tiles", "stills"] { farm.move("still", batch) }
  }) == 100
}

test "newer jobs that pass through its batch don't take its savings" {
  expect tiles_before_still((farm, tiles) => {
    for batch in ["stills", "tiles"] { farm.move("tiles {tiles + 2}", batch) }
  }) == 100
}

test "an older job that passes through takes none of them, even if it's my first" {
  id = each("sketch", "tiles 60")
  var farm = farm_of([("ann", 1)])

  // Beside these, the sketch saves almost nothing of its own.
  for batch in ["tiles", "stills"] { farm.set_batch_weight("ann", batch, 1024) }
  fill(edit farm, "tiles", 200, second)
  farm.submit_to("ann", "sketches", "sketch", 10 * second)
  farm.submit_to("ann", "stills", "still", 100 * second)
  _ = hand_out(edit farm, 60)
  for batch in ["stills", "other"] { farm.move(id, batch) }
  expect hand_out_until(edit farm, "still").last()?.id == "tiles 100"
}

test "a job that's moved and then canceled leaves its savings to no job in its new batch" {
  var farm = farm_of([("ann", 1)])
  fill(edit farm, "tiles", 200, second)
  farm.submit_to("ann", "long", "decoy", 1_000 * second)
  _ = hand_out(edit farm, 60)
  farm.submit_to("ann", "stills", "still", 100 * second)
  farm.move("decoy", "stills")
  tiles = hand_out(edit farm, each(0, 1))
  expect farm.cancel("decoy")
  expect tiles.size + hand_out_until(edit farm, "still").size == 101
}

// Ann queues ten thousand frames and a one-hour still, and makes some moves before every 50th call.
// Returns the frames that go before the still.
fn frames_before_still(make_moves: fn(edit Scheduler, Int) fails Refusal) -> List<Text> {
  var farm = farm_of([("ann", 1)]), frames = List<Text>()
  for frame in 1..=10_000 { farm.submit_to("ann", "film", "f{frame}", 40 * second) }
  farm.submit_to("ann", "look", "still", 3600 * second)
  for call in 1..=200 {
    if call % 50 == 0 { make_moves(edit farm, call / 50) }
    job = farm.next() else panic("the jobs ran out")
    if job.id == "still" { break }
    frames.push(job.id)
  }

  frames
}

test "frames that are moved ahead of my still don't spend what was saved for it" {
  frames = frames_before_still((farm, times) => farm.move("f{10_001 - times}", "look"))
  expect 89 <= frames.size <= 95 and frames.has("f10000")
}

test "my still keeps its savings as it passes behind older frames" {
  expect frames_before_still((_, _) => {}).size == 91
  expect frames_before_still((farm, _) => {
    for batch in ["film", "look"] { farm.move("still", batch) }
  }).size == 91
}

test "a larger job that passes through doesn't carry off my still's savings" {
  has_moves = each(false, true)
  var farm = farm_of([("ann", 1)])
  fill(edit farm, "tiles", 2, second)
  farm.submit_to("ann", "long", "ten hours", 36_000 * second)
  farm.submit_to("ann", "look", "still", 3600 * second)
  for call in 1..=3_601 {
    farm.submit_to("ann", "tiles", "tiles {call + 1}", second)
    if has_moves and call % 100 == 0 {
      for batch in ["look", "long"] { farm.move("ten hours", batch) }
    }

    expect (farm.next()?.id == "still") == (call == 3_601)
  }
}

// Hands out the next job. If that was one of Ann's tiles, she submits another.
fn Scheduler.next_and_refill(edit self) -> Job {
  job = @next() else panic("the jobs ran out")
  if job.batch == "tiles" {
    expect @forget(job.id)
    @submit_to("ann", "tiles", job.id, job.cost)
  }

  job
}

// How many tiles go before this job, if Ann keeps one queued.
fn Scheduler.tiles_before(edit self, id: Str) -> Int {
  var tiles = 0
  loop {
    job = @next_and_refill()
    if job.id == id { return tiles }
    if job.batch == "tiles" { tiles += 1 }
  }
}

test "a batch that's fed one job at a time gets its part" {
  var farm = farm_of([("ann", 1)])
  fill(edit farm, "film", 100, 10 * second)
  if each(false, true) {
    farm.set_batch_weight("ann", "tiles", 4)
    fill(edit farm, "tiles", 1, second)
    expect 3_940 <= farm.tiles_before("film 99") <= 3_980
  } else {
    fill(edit farm, "tiles", 1, 10 * second)
    expect 96 <= farm.tiles_before("film 99") <= 100
  }
}

test "a refill takes the turn of a huge job that isn't due yet" {
  var farm = farm_of([("ann", 1)])
  farm.set_batch_weight("ann", "tiles", 4)
  fill(edit farm, "tiles", 1, second)
  farm.submit_to("ann", "look", "still", 3600 * second)
  expect 14_390 <= farm.tiles_before("still") <= 14_410
}

test "refilling a batch of the greatest weight buys nothing extra" {
  var farm = farm_of([("ann", 1), ("bob", 1)]), anns = 0
  farm.set_batch_weight("ann", "tiles", 0xffff_ffff)
  fill(edit farm, "film", 1_000, 10 * second)
  fill(edit farm, "tiles", 1, 10 * second)
  submit_many(edit farm, "bob", 1_000, 10 * second)
  for _ in 0..200 {
    if farm.next_and_refill().customer == "ann" { anns += 1 }
  }

  expect 99 <= anns <= 101
}

test "a batch that's still empty when any worker comes free saves nothing" {
  is_late = each(false, true)
  var farm = farm_of([("ann", 1), ("bob", 1)])
  fill(edit farm, "tiles", 1, second)
  farm.submit_to("ann", "look", "still", 3600 * second)
  farm.submit("bob", "frame", 10 * second)
  expect farm.next()?.id == "tiles 0"
  if is_late { expect farm.next()?.id == "frame" }
  farm.submit_to("ann", "tiles", "refill", second)
  expect ids_of(drain(edit farm)).last() == if is_late { "refill" } else { "still" }
}

test "a refill doesn't delay a job that I submitted with nothing else waiting" {
  var farm = farm_of([("ann", 1)])
  farm.set_batch_weight("ann", "stills", 0xffff_ffff)
  fill(edit farm, "stills", 1, 3600 * second)
  _ = farm.next()
  farm.submit_to("ann", "look", "preview", 20 * second)
  farm.submit_to("ann", "stills", "refill", 3600 * second)
  expect ids_of(drain(edit farm)) == ["preview", "refill"]
}
