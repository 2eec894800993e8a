// Each customer is a name, a weight, and the costs of their jobs in seconds.
fn rotation_of(customers: [(Str, Weight, List<Int>)]) -> Rotation {
  var rotation = Rotation.new()
  for (name, weight, costs) in customers {
    rotation.set_weight(name, weight)
    for seconds in costs { _ = rotation.add(name, "film", "frame", seconds * 1000) }
  }

  rotation
}

// The names of the customers who get the next jobs, run together.
fn Rotation.served(edit self, count: Int) -> Text {
  var names = ""
  for _ in 0..count { names.add(@next()?.customer else "-") }
  names
}

test "each customer is handed as many jobs as their weight pays for" {
  var rotation = rotation_of([("a", 1, List.filled(3, 10)), ("b", 3, List.filled(7, 10))])
  expect rotation.served(11) == "bbabbbabba-"
}

test "a job that one round can't pay for is saved up for" {
  var rotation = rotation_of([("a", 1, [25, 5]), ("b", 1, List.filled(4, 10))])
  expect rotation.served(7) == "bbaabb-"
}

test "a newcomer waits for their share to pay for their job, and no longer" {
  var rotation = rotation_of([("a", 2, List.filled(9, 10)), ("b", 1, [])])
  expect rotation.served(1) == "a"
  _ = rotation.add("b", "film", "frame", 10_000)
  expect rotation.served(3) == "aba"
}

test "change is kept for a job that comes before the next worker, and for no later one" {
  var rotation = rotation_of([("a", 3_000_000_000, [1]), ("b", 1, each([], [1]))])
  expect rotation.served(1) == "a"
  change = rotation.customers["a"].credit
  expect change > 0
  is_late = each(false, true)
  if is_late { _ = rotation.next() }
  _ = rotation.add("a", "film", "frame", 1000)
  expect rotation.customers["a"].credit == 3_000_000_000 + if is_late { 0 } else { change }
}

test "rounds in which nobody can pay take no time" {
  var rotation = rotation_of([("a", 1, [9_000_000_000_000_000]), ("b", 2, [9_000_000_000_000_000])])
  expect rotation.served(3) == "ba-"
}

test "a tie goes to whoever is earlier in the ring" {
  a: Weight = each(1, 2)
  b: Weight = each(1, 2)
  var rotation = rotation_of([("a", a, [100 * Int(a)]), ("b", b, [100 * Int(b)])])
  expect rotation.served(2) == "ab"
}
