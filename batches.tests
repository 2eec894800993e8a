// Tests how batches divide a share, and the calls that weight, cancel, forget and list them.

import ./fairturns { Job }
import ./helpers { drain, farm_of, fill, hand_out, hand_out_until, ids_of, second, submit_many }

test "my preview doesn't wait for my own ten thousand frames" {
  var farm = farm_of([("ann", 1)])
  fill(edit farm, "film", 10_000, 40 * second)
  _ = hand_out(edit farm, 600)
  farm.submit_to("ann", "look", "preview", 20 * second)
  expect farm.next()?.id == "film 600"
  expect farm.next() == Job { id: "preview", customer: "ann", cost: 20 * second, batch: "look" }
}

test "my preview waits for my own frames if they're all in the batch with the empty name" {
  var farm = farm_of([("ann", 1)])
  for at in 0..10_000 { farm.submit("ann", "frame {at}", 40 * second) }
  _ = hand_out(edit farm, 600)
  farm.submit("ann", "preview", 20 * second)
  expect hand_out(edit farm, 9_400).all(job => job.batch == "")
  expect farm.next() == Job { id: "preview", customer: "ann", cost: 20 * second, batch: "" }
}

test "my first job stays first, however huge it is" {
  var farm = farm_of([("ann", 1)])
  fill(edit farm, "stills", 2, 3600 * second)
  fill(edit farm, "look", 1, 1)
  expect ids_of(drain(edit farm)) == ["stills 0", "look 0", "stills 1"]
}

test "a tie goes to the older job" {
  var farm = farm_of([("ann", 1)])
  for batch in ["first", "z", "a", "m"] { fill(edit farm, batch, 1, second) }
  expect ids_of(drain(edit farm)) == ["first 0", "z 0", "a 0", "m 0"]
}

test "batches share by cost, and not by count" {
  var farm = farm_of([("ann", 1)])
  fill(edit farm, "frames", 100, 60 * second)
  fill(edit farm, "tiles", 6_000, second)
  expect 2_640 <= hand_out_until(edit farm, "frames 49").count(job => job.batch == "tiles") <= 3_300
}

test "huge jobs are picked though I keep adding new batches" {
  var farm = farm_of([("ann", 1)])
  fill(edit farm, "stills", 2, 3600 * second)
  for call in 0..10_000 {
    fill(edit farm, "new {call}", 1, second)
    _ = farm.next()
  }

  expect farm.status("stills 0") == :handed_out and farm.status("stills 1") == :handed_out
}

test "an empty batch saves nothing for later" {
  var farm = farm_of([("ann", 1)])
  farm.submit_to("ann", "a", "earlier", 10 * second)
  fill(edit farm, "b", 10_000, 10 * second)
  _ = hand_out(edit farm, 5_000)
  fill(edit farm, "a", 1_000, 10 * second)
  expect 47 <= hand_out(edit farm, 100).count(job => job.batch == "a") <= 53
}

test "my oldest job takes the turn and the savings of a first job that's canceled" {
  var farm = farm_of([("ann", 1), ("bob", 1)])
  fill(edit farm, "film", 1, 1)
  farm.submit_to("ann", "film", "final", 100 * second)
  fill(edit farm, "draft", 1, 95 * second)
  expect farm.next()?.id == "film 0"
  submit_many(edit farm, "bob", 100, 10 * second)
  expect hand_out(edit farm, 9).all(job => job.customer == "bob")

  // The retake is due sooner than the final, but has no right to what was saved before it came.
  farm.submit_to("ann", "look", "retake", second)
  expect farm.cancel("draft 0")
  expect hand_out_until(edit farm, "final").size <= 1
  expect farm.status("retake") == :waiting
}

test "a parked job's savings don't pass to a newer batch" {
  var farm = farm_of([("ann", 1), ("bob", 1)])
  fill(edit farm, "decoy", 1, 1_000_000 * second)
  submit_many(edit farm, "bob", 500, 10 * second)
  _ = hand_out(edit farm, 400)
  fill(edit farm, "real", 1, 500 * second)
  expect farm.cancel("decoy 0")
  expect hand_out_until(edit farm, "real 0").size == 49
}

test "batches share by the ratio of their weights, and each keeps its order" {
  var farm = farm_of([("ann", 1)])
  if each(false, true) {
    farm.set_batch_weight("ann", "film", 1_000_000_000)
    farm.set_batch_weight("ann", "trailer", 3_000_000_000)
  } else {
    farm.set_batch_weight("ann", "trailer", 3)
  }

  fill(edit farm, "film", 1_000, 40 * second)
  fill(edit farm, "trailer", 1_000, 40 * second)
  jobs = hand_out(edit farm, 400)
  expect 297 <= jobs.count(job => job.batch == "trailer") <= 303
  for batch in ["film", "trailer"] {
    for at, job in jobs.filter(job => job.batch == batch) { expect job.id == "{batch} {at}" }
  }
}

test "a batch's weight can be set after its jobs arrive" {
  var farm = farm_of([("ann", 1)])
  fill(edit farm, "film", 1_000, 40 * second)
  fill(edit farm, "trailer", 1_000, 40 * second)
  _ = hand_out(edit farm, 100)
  farm.set_batch_weight("ann", "trailer", 9)
  expect 89 <= hand_out(edit farm, 100).count(job => job.batch == "trailer") <= 91
  farm.set_batch_weight("ann", "trailer", 1)
  expect 49 <= hand_out(edit farm, 100).count(job => job.batch == "trailer") <= 51
}

test "a thousand batches of the greatest weight buy nothing extra" {
  var farm = farm_of([("ann", 1), ("bob", 1), ("cy", 1)])
  for at in 0..1_000 {
    farm.set_batch_weight("ann", "shot {at}", 0xffff_ffff)
    fill(edit farm, "shot {at}", 1, 10 * second)
  }

  submit_many(edit farm, "bob", 1_000, 10 * second)
  expect 99 <= hand_out(edit farm, 200).count(job => job.customer == "ann") <= 101
  farm.submit("cy", "preview", 10 * second)
  expect hand_out_until(edit farm, "preview").count(job => job.customer == "ann") <= 2
}

test "reloading a batch's weight, or taking back a mistaken one, doesn't hold up its huge job" {
  weights: List<Weight> = each([1], [1000, 1])
  var farm = farm_of([("ann", 1)])
  fill(edit farm, "stills", 2, 100 * second)
  fill(edit farm, "tiles", 200, second)
  for _ in 0..101 {
    for weight in weights { farm.set_batch_weight("ann", "stills", weight) }
    _ = farm.next()
  }

  expect farm.status("stills 1") == :handed_out
}

test "a canceled batch loses just its waiting jobs, and refuses more until it's forgotten" {
  var farm = farm_of([("ann", 1), ("bob", 1)])
  for id in ["a1", "a2", "a3"] { farm.submit_to("ann", "shot", id, second) }
  expect farm.next()?.id == "a1"
  farm.submit_to("ann", "other", "a4", second)
  farm.submit_to("bob", "shot", "b1", second)
  expect farm.cancel_batch("ann", "shot") == ["a2", "a3"]
  expect farm.cancel_batch("ann", "shot").is_empty()
  expect farm.status("a1") == :handed_out
  expect farm.status("a2") == :canceled and farm.status("a3") == :canceled
  expect farm.status("a4") == :waiting and farm.status("b1") == :waiting

  expect farm.submit_to("ann", "shot", "a5", second) fails :batch_canceled
  farm.set_batch_weight("ann", "shot", 5)
  expect farm.submit_to("ann", "shot", "a5", second) fails :batch_canceled
  expect farm.status("a5") == :unknown
  expect farm.submit_to("ann", "shot", "a1", second) fails :already_submitted

  expect farm.forget_batch("ann", "other") fails :still_waiting
  farm.forget_batch("ann", "shot")
  farm.submit_to("ann", "shot", "a5", second)
  expect farm.batches("ann").last()
    == Summary { name: "shot", weight: 1, jobs: 1, total_cost: second }
  expect farm.submit_to("ann", "shot", "a2", second) fails :already_canceled
  expect ids_of(drain(edit farm)).sorted() == ["a4", "a5", "b1"]
}

test "a cancellation can overtake a batch, even the one with the empty name" {
  var farm = farm_of([("ann", 1), ("bob", 1)])
  expect farm.cancel_batch("ann", "").is_empty()
  expect farm.submit("ann", "a", second) fails :batch_canceled
  farm.submit("bob", "b", second)
  farm.forget_batch("ann", "")
  farm.submit("ann", "a", second)
}

test "canceling a batch that has no jobs doesn't cost me my change" {
  var farm = farm_of([("ann", 3_000_000_000)])
  fill(edit farm, "film", 1, 1)
  _ = farm.next()
  _ = farm.cancel_batch("ann", "film")
  expect farm.rotation.customers["ann"].credit == 6_000_000_000 - credits_per_ms
}

test "a batch that keeps replacing its job doesn't hold up my others" {
  var farm = farm_of([("ann", 1)])
  fill(edit farm, "film", 1_000, 10 * second)
  fill(edit farm, "trailer", 1, 10 * second)
  for draft in 0..50 {
    farm.submit_to("ann", "look", "draft {draft}", second)
    _ = farm.cancel("draft {draft - 1}")
    _ = farm.next()
  }

  expect farm.status("trailer 0") == :handed_out
}

test "the batches that have jobs are listed by name, with their weights and totals" {
  longest = Int.max_value()
  var farm = farm_of([("ann", 1)])
  farm.set_batch_weight("ann", "b", 7)
  farm.set_batch_weight("ann", "unused", 2)
  farm.submit_to("ann", "b", "frame", 40 * second)
  farm.submit_to("ann", "b", "tile", 2)
  fill(edit farm, "Z", 2, longest)
  farm.submit("ann", "plain", second)
  expect farm.batches("ann") == [
    Summary { name: "", weight: 1, jobs: 1, total_cost: second },
    Summary { name: "Z", weight: 1, jobs: 2, total_cost: longest },
    Summary { name: "b", weight: 7, jobs: 2, total_cost: 40_002 },
  ]
  expect farm.cancel("frame")
  expect farm.batches("ann").last() == Summary { name: "b", weight: 7, jobs: 1, total_cost: 2 }
}

test "each call refuses a customer who has no weight" {
  var farm = farm_of([("ann", 1)])
  expect farm.submit_to("bob", "shot", "a", second) fails :unknown_customer
  expect farm.set_batch_weight("bob", "shot", 2) fails :unknown_customer
  expect farm.cancel_batch("bob", "shot") fails :unknown_customer
  expect farm.forget_batch("bob", "shot") fails :unknown_customer
  expect farm.batches("bob") fails :unknown_customer
}
