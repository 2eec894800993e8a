import ./helpers { farm_of, hand_out, hand_out_until, second, submit_many }

test "a job is handed out once, as it was submitted" {
  var farm = farm_of([("ann", 1)])
  expect farm.next() is none and farm.status("a") == :unknown
  farm.submit("ann", "a", 5)
  expect farm.status("a") == :waiting
  expect farm.next() == Job { id: "a", customer: "ann", cost: 5 }
  expect farm.next() is none and farm.status("a") == :handed_out
}

test "an id can't be submitted again, while it waits or afterward" {
  var farm = farm_of([("ann", 1), ("bob", 1)])
  farm.submit("ann", "a", 5)
  expect farm.submit(each("ann", "bob"), "a", 9) fails :already_submitted
  expect farm.next() == Job { id: "a", customer: "ann", cost: 5 }
  expect farm.submit(each("ann", "bob"), "a", 9) fails :already_submitted
  expect farm.next() is none
}

test "a customer needs a weight first, and the refusal doesn't use up the id" {
  var farm = Scheduler.new()
  expect farm.submit("ann", "a", 5) fails :unknown_customer
  farm.set_weight("ann", 1)
  farm.submit("ann", "a", 5)
}

test "a student's preview doesn't wait for a studio's ten thousand frames" {
  var farm = farm_of([("studio", 4), ("student", 1)])
  submit_many(edit farm, "studio", 10_000, 40 * second)
  farm.submit("student", "preview", 20 * second)
  expect hand_out_until(edit farm, "preview").size == 2
}

// A farm where the studio has queued 10,000 jobs of this many seconds.
fn farm_with_busy_studio(studio: Weight, student: Weight, seconds: Int) -> Scheduler {
  var farm = farm_of([("studio", studio), ("student", student)])
  submit_many(edit farm, "studio", 10_000, seconds * second)
  farm
}

// How many of the studio's jobs go before one that the student sends after 600 calls of `next`.
fn Scheduler.students_wait(edit self, seconds: Int) -> Int {
  _ = hand_out(edit self, 600)
  @submit("student", "preview", seconds * second)
  hand_out_until(edit self, "preview").count(job => job.customer == "studio")
}

test "a preview's wait goes by the ratio of the weights, and not by their size" {
  weights: [(Weight, Weight)] = [
    (4, 1),
    (4_000, 1_000),
    (40_000, 10_000),
    (39_999, 10_000),
    (4_294_967_295, 1_073_741_824),
  ]
  (studio, student) = each(weights)
  var farm = farm_with_busy_studio(studio, student, 40)
  expect farm.students_wait(20) <= 3
}

test "other customers' weights don't lengthen a preview's wait, whether they're waiting or idle" {
  var farm = farm_with_busy_studio(40_000, 10_000, 40)
  farm.set_weight("light", 1)
  submit_many(edit farm, "light", 10, 40 * second)
  farm.set_weight("heavy", 4_294_967_295)
  expect farm.students_wait(20) <= 3
}

test "a tiny job doesn't wait for a long turn of a far heavier customer's" {
  var farm = farm_with_busy_studio(1_000, 1, 40)
  expect farm.students_wait(1) <= 26
}

test "a huge job goes when its share has paid for it, at large weights too" {
  var farm = farm_with_busy_studio(10_000, 10_000, 1)
  expect 3_500 <= farm.students_wait(3600) <= 3_601
}

test "a customer who comes back gets their share at once, at large weights too" {
  var farm = farm_of([("ann", 40_000), ("bob", 40_000)]), ann = 0
  farm.submit("ann", "earlier", 10 * second)
  submit_many(edit farm, "bob", 10_000, 10 * second)
  for _ in 0..5_000 { _ = farm.next() }
  submit_many(edit farm, "ann", 1_000, 10 * second)
  for _ in 0..100 {
    if farm.next()?.customer == "ann" { ann += 1 }
  }

  expect 45 <= ann <= 55
}

test "equal customers take turns, however large their weight and small their jobs" {
  weight: Weight = each(1, 40_000, 0xffff_ffff)
  var farm = farm_of([("ann", weight), ("bob", weight)])
  submit_many(edit farm, "ann", 100, 1)
  submit_many(edit farm, "bob", 100, 1)
  for at in 0..100 {
    expect farm.next()?.id == "ann {at}" and farm.next()?.id == "bob {at}"
  }
}

test "a huge job is picked when its share has paid for it, though small ones keep arriving" {
  sender = each("ann", "bob")
  var farm = farm_of([("ann", 1), ("bob", 1)])
  farm.submit("ann", "huge", 3600 * second)
  submit_many(edit farm, "bob", 2, second)
  var small_jobs = 0
  while farm.next()?.id != "huge" {
    small_jobs += 1
    expect small_jobs <= 3600
    farm.submit(sender, "more {small_jobs}", second)
  }
}

test "slicing a batch buys nothing extra" {
  slice = each(1, 7, 1000, 60_000)
  var farm = farm_of([("whole", 1), ("sliced", 1)])
  submit_many(edit farm, "whole", 2, 60 * second)
  submit_many(edit farm, "sliced", 130 * second / slice + 1, slice)

  // The slices that go before the second frame come to just less than both frames.
  expect hand_out_until(edit farm, "whole 1").size - 1 == (120 * second - 1) / slice
}

test "sitting idle buys nothing extra" {
  var farm = farm_of([("busy", 1), ("idle", 1)])
  farm.submit("idle", "last week", 1)
  submit_many(edit farm, "busy", 200, 10 * second)
  for _ in 0..each(1, 2, 100) { _ = farm.next() }
  submit_many(edit farm, "idle", 50, 10 * second)

  var lead = 0
  for _ in 0..100 {
    lead += if farm.next()?.customer == "idle" { 1 } else { -1 }
    expect lead <= 1
  }
}

test "a canceled job is never handed out, wherever it was in the queue" {
  var farm = farm_of([("ann", 1)])
  submit_many(edit farm, "ann", 3, second)
  canceled = each(0..3)
  expect farm.cancel("ann {canceled}") and farm.status("ann {canceled}") == :canceled
  expect farm.cancel("ann {canceled}")
  expect farm.submit("ann", "ann {canceled}", second) fails :already_canceled
  for at in 0..3 {
    if at != canceled { expect farm.next()?.id == "ann {at}" }
  }

  expect farm.next() is none
}

test "it's too late to cancel a job that has been handed out" {
  var farm = farm_of([("ann", 1)])
  farm.submit("ann", "a", 5)
  _ = farm.next()
  expect not farm.cancel("a") and farm.status("a") == :handed_out
}

test "a cancellation that overtakes its job still stops it" {
  var farm = farm_of([("ann", 1)])
  expect farm.cancel("a")
  expect farm.submit("ann", "a", 5) fails :already_canceled
  expect farm.next() is none
}

test "canceling everything and coming back doesn't give a second place in the ring" {
  var farm = farm_of([("ann", 1), ("bob", 1)])
  farm.submit("ann", "mistake", second)
  submit_many(edit farm, "bob", 3, 10 * second)
  _ = farm.cancel("mistake")
  submit_many(edit farm, "ann", 3, 10 * second)
  for at in 0..3 {
    expect farm.next()?.id == "bob {at}" and farm.next()?.id == "ann {at}"
  }
}

test "parking a huge job and canceling it later buys nothing extra" {
  var farm = farm_of([("busy", 1), ("sly", 1)])
  farm.submit("sly", "decoy", 1_000_000 * second)
  submit_many(edit farm, "busy", 500, 10 * second)
  _ = hand_out_until(edit farm, "busy 399")
  farm.submit("sly", "real", 500 * second)
  _ = farm.cancel("decoy")

  // It's saved up for from nothing, as it would be for a newcomer.
  expect hand_out_until(edit farm, "real").size == 49
}

test "a customer whose oldest jobs keep expiring is still served" {
  var farm = farm_of([("ann", 1), ("bob", 1)])
  submit_many(edit farm, "ann", 20, 100 * second)
  submit_many(edit farm, "bob", 20, 10 * second)
  for at in 0..9 {
    expect farm.next()?.customer == "bob"
    _ = farm.cancel("ann {at}")
  }

  expect farm.next()?.id == "ann 9"
}

test "a huge job keeps its savings, in whichever order the jobs ahead of it are canceled" {
  var farm = farm_of([("ann", 1), ("bob", 1)])
  farm.submit("ann", "draft", 3600 * second)
  farm.submit("ann", "thumbnail", second)
  farm.submit("ann", "final", 3600 * second)
  submit_many(edit farm, "bob", 1000, 10 * second)
  for _ in 0..350 { _ = farm.next() }
  for id in each(["draft", "thumbnail"], ["thumbnail", "draft"]) { expect farm.cancel(id) }

  // With the 350 that have gone, that's as many as if it had been first all along.
  expect hand_out_until(edit farm, "final").size == 9
}

// Bob always has 10-second jobs waiting. At every fifth call of `next`, Ann submits a revision with
// jobs of these costs, and cancels what's left of an older one. They have the same weight. Returns
// the seconds of work that Ann and Bob are handed in a thousand calls.
fn work_with_revisions(seconds: [Int], revisions_kept: Int) -> (Int, Int) {
  var farm = farm_of([("ann", 1), ("bob", 1)]), ann = 0, bob = 0
  submit_many(edit farm, "bob", 1000, 10 * second)
  for revision in 0..200 {
    for at, cost in seconds { farm.submit("ann", "{revision}/{at}", cost * second) }
    for at in 0..seconds.size { _ = farm.cancel("{revision - revisions_kept}/{at}") }
    for _ in 0..5 {
      job = farm.next() else panic("Bob's jobs ran out")
      if job.customer == "ann" { ann += job.cost } else { bob += job.cost }
    }
  }

  (ann / second, bob / second)
}

test "a customer whose oldest revisions keep expiring gets their share, thumbnails and all" {
  (ann, bob) = work_with_revisions([100, 1], 20)
  expect (ann - bob).abs() <= 100  // That's one of her large jobs.
}

// These fall short of a share, which NOTES.md allows.
test "jobs that are each replaced before they're paid for are never handed out" {
  expect work_with_revisions([100], 1) == (0, 10_000)
}

test "a small job that's handed out ends the savings for the large one behind it" {
  // Only 13 large jobs go, before the expiries catch up with the front of the queue.
  expect work_with_revisions([1, 100], 20) == (13 * 100 + 181, 8_060)
}

// Ann has jobs of this cost, and submits another whenever one is handed out. She has four times
// Bob's weight. Returns how many she's handed while he's handed 100 that are ten times as large.
fn work_with_top_ups(bobs_weight: Weight, cost: Cost, jobs_queued: Int) -> Int {
  var farm = farm_of([("ann", 4 * bobs_weight), ("bob", bobs_weight)]), ann = 0
  submit_many(edit farm, "bob", 100, 10 * cost)
  submit_many(edit farm, "ann", jobs_queued, cost)
  while farm.status("bob 99") == :waiting {
    if farm.next()?.customer == "ann" {
      ann += 1
      farm.submit("ann", "more {ann}", cost)
    }
  }

  ann
}

// Her 4,000th is due with his last, and he wins the tie.
test work_with_top_ups {
  1, second, 1        => 3_999
  1, second, 2        => 3_999
  10_000, second, 1   => 3_999
  10_000, second, 2   => 3_999
  1_000_000_000, 1, 1 => 3_999
  1_000_000_000, 1, 2 => 3_999
}

// A customer who keeps this many jobs queued, with these two costs by turns.
data Feeder { weight: Weight, costs: [Cost; 2], jobs_queued: Depth }
type Depth = Int where 1 <= it <= 3

fn Feeder.submit(self, edit farm: Scheduler, name: Str, number: Int) {
  farm.submit(name, "{name}/{number}", @costs[number % 2])
}

// Whether the jobs go in the same order as if they had all been queued at the start.
fn is_same_order_when_fed(feeders: [Feeder]) -> Bool {
  calls = 30
  var eager = Scheduler.new(), fed = Scheduler.new(), submitted = List<Int>()
  for at, feeder in feeders {
    eager.set_weight("{at}", feeder.weight)
    fed.set_weight("{at}", feeder.weight)
    for number in 0..calls { feeder.submit(edit eager, "{at}", number) }
    for number in 0..feeder.jobs_queued { feeder.submit(edit fed, "{at}", number) }
    submitted.push(feeder.jobs_queued)
  }

  for _ in 0..calls {
    picked = fed.next()
    if picked != eager.next() { return false }
    if picked?.customer.to_int() is some(at) {
      feeders[at].submit(edit fed, "{at}", submitted[at])
      submitted[at] += 1
    }
  }

  true
}

test "holding jobs back until they're needed neither gains nor loses a turn" (feeders: [Feeder]) {
  expect is_same_order_when_fed(feeders)
}

// Leftover credit counts for most here.
test "holding back the smallest jobs at large weights neither gains nor loses a turn" {
  expect is_same_order_when_fed([
    Feeder { weight: each(16_384, 0xffff_ffff), costs: [1, each(1, 2)], jobs_queued: each(1, 2) },
    Feeder { weight: each(52_429, 3_000_000_000), costs: [1, 1], jobs_queued: each(1, 2) },
  ])
}

test "a higher weight counts from the next grant" {
  var farm = farm_of([("ann", 1), ("bob", 1)])
  submit_many(edit farm, "ann", 9, 10 * second)
  submit_many(edit farm, "bob", 9, 10 * second)
  farm.set_weight("ann", 3)
  expect hand_out_until(edit farm, "bob 0").size == 2
    and hand_out_until(edit farm, "bob 1").size == 3
}

test "a lower weight ends a long run of jobs at once" {
  var farm = farm_of([("ann", 1000), ("bob", 1)])
  submit_many(edit farm, "ann", 900, 10 * second)
  submit_many(edit farm, "bob", 9, 10 * second)
  expect farm.next()?.id == "ann 0"
  farm.set_weight("ann", 1)
  expect hand_out_until(edit farm, "bob 0").size == 0
    and hand_out_until(edit farm, "bob 1").size == 1
}

// Ann has a one-hour job, and Bob sends a steady stream of 10-second ones. Before every hundredth
// call, Ann's weight is set to each of these in turn. Returns how many of Bob's jobs go first.
fn jobs_before_huge(reloaded_weights: [Weight]) -> Int {
  var farm = farm_of([("ann", 1), ("bob", 1)])
  farm.submit("ann", "huge", 3600 * second)
  submit_many(edit farm, "bob", 1, 10 * second)
  for count in 0..1000 {
    if count % 100 == 99 {
      for weight in reloaded_weights { farm.set_weight("ann", weight) }
    }

    farm.submit("bob", "more {count}", 10 * second)
    if farm.next()?.id == "huge" { return count }
  }

  panic("the huge job was never handed out")
}

test "reloading the weights doesn't hold up a huge job" {
  expect jobs_before_huge([]) == 359
  expect jobs_before_huge([1]) == 359
}

test "a mistaken weight that's taken back doesn't hold up a huge job" {
  expect jobs_before_huge([1000, 1]) == 359
}

test "a job can't be forgotten while it waits" {
  var farm = farm_of([("ann", 1)])
  farm.submit("ann", "a", 5)
  expect not farm.forget("a")
  expect farm.next()?.id == "a"
}

test "a forgotten id is new again, and its old job doesn't come back" {
  var farm = farm_of([("ann", 1), ("bob", 1)])
  farm.submit("ann", "a", 5)
  if each(true, false) { _ = farm.cancel("a") } else { _ = farm.next() }
  expect farm.forget("a") and farm.status("a") == :unknown
  farm.submit("bob", "a", 9)
  expect farm.next() == Job { id: "a", customer: "bob", cost: 9 }
  expect farm.next() is none
}

test "a cancellation that comes after its job is forgotten is taken for a new one" {
  var farm = farm_of([("ann", 1)])
  farm.submit("ann", "a", 5)
  expect farm.next()?.id == "a" and farm.forget("a")
  expect farm.cancel("a") and farm.status("a") == :canceled
}

test "over a long run, work is shared by weight whatever the jobs' sizes" {
  var farm = farm_of([("tiles", 1), ("frames", 2), ("stills", 5)]), work = Map<Text, Int>()
  submit_many(edit farm, "tiles", 4000, 3 * second)
  submit_many(edit farm, "frames", 500, 47 * second)
  submit_many(edit farm, "stills", 100, 600 * second)
  while (work.get("tiles") else 0) < 10_000 * second {
    job = farm.next() else panic("the jobs ran out")
    work.get_or_insert(job.customer, 0) += job.cost
  }

  // Each is within one of their own jobs of their share.
  expect (work["frames"] - 20_000 * second).abs() <= 47 * second
  expect (work["stills"] - 50_000 * second).abs() <= 600 * second
}

test "reloading weights, and canceling at the back of a queue, doesn't change the order" {
  weights: [(Str, Weight)] = [("tiles", 1), ("frames", 2), ("stills", 5)]
  var calm = farm_of(weights)
  submit_many(edit calm, "tiles", 400, 3 * second)
  submit_many(edit calm, "frames", 50, 47 * second)
  submit_many(edit calm, "stills", 10, 600 * second)
  var busy = copy calm
  for count in 0..300 {
    for (name, weight) in weights {
      busy.set_weight(name, weight)
      busy.submit(name, "{name} mistake {count}", second)
      expect busy.cancel("{name} mistake {count}")
    }

    expect busy.next() == calm.next()
  }
}

test "a huge job is picked though new customers keep arriving" {
  var farm = farm_of([("ann", 10_000_000)]), arrivals = 0
  farm.submit("ann", "huge", 3600 * second)
  loop {
    arrivals += 1
    expect arrivals <= 360  // At their weight, 360 ms is the share that matches her hour.
    farm.set_weight("new {arrivals}", 1000)
    submit_many(edit farm, "new {arrivals}", 1, 1)
    if farm.next()?.id == "huge" { break }
  }
}

test "a huge job at the back of a queue is picked, whatever goes on around it" {
  var farm = farm_of([("ann", 2), ("bob", 1)])
  submit_many(edit farm, "ann", 3, 600 * second)
  farm.submit("ann", "huge", 3600 * second)
  submit_many(edit farm, "bob", 1000, 10 * second)
  for count in 0..1000 {
    farm.set_weight("ann", 1)
    farm.set_weight("ann", 2)
    if count == 20 { expect farm.cancel("ann 0") }
    farm.set_weight("new {count}", 1000)
    farm.submit("new {count}", "trial {count}", second)
    if count % 2 == 0 { expect farm.cancel("trial {count}") }
    if farm.next()?.id == "huge" {
      expect farm.status("bob 999") == :waiting
      return
    }
  }

  panic("the huge job was never handed out")
}
