const ms = credits_per_ms

fn with_jobs(weight: Weight, costs: [Cost]) -> Customer {
  var customer = Customer.new(weight)
  for at, cost in costs { _ = customer.add("film", "job {at}", cost) }

  customer
}

test "a customer starts with one round's credit, however many jobs they bring" {
  expect with_jobs(3, []).credit == 0
  expect with_jobs(3, [5]).credit == 3
  expect with_jobs(3, [5, 5, 5]).credit == 3
}

test "one round never pays for a job, even the smallest at the greatest weight" {
  expect not with_jobs(0xffff_ffff, [1]).can_pay()
}

test "jobs are paid for in order, and the change is kept" {
  var customer = with_jobs(3_000_000_000, [1, 2, 2])
  customer.save_up(1)
  expect customer.pay_for_first().id == "job 0"
  customer.save_up(3)
  expect customer.pay_for_first().id == "job 1"
  expect customer.credit == 15_000_000_000 - 3 * ms and not customer.can_pay()
}

test "a large job takes several rounds to save for" {
  var customer = with_jobs(1 << 31, [2])
  expect customer.rounds_short() == 3
  customer.save_up(2)
  expect customer.rounds_short() == 1
  customer.save_up(1)
  expect customer.can_pay()
}

test "the change outlasts an empty queue, until the customer is found idle" {
  var customer = with_jobs(3_000_000_000, [1])
  customer.save_up(1)
  _ = customer.pay_for_first()
  expect customer.credit == 6_000_000_000 - ms and not customer.can_pay()
  customer.forfeit_if_idle()
  expect customer.credit == 0
}

test "the largest cost can be saved for, at the least and the greatest weight" {
  var customer = with_jobs(each(1, 0xffff_ffff), [Int.max_value()])
  customer.save_up(customer.rounds_short())
  expect customer.pay_for_first().cost == Int.max_value()
}

test "canceling a job further back leaves the credit alone" {
  var customer = with_jobs(1, [900_000, 5])
  customer.save_up(50)
  customer.cancel([1])
  expect customer.credit == 51
}

test "a job that was waiting too inherits the credit of a canceled one" {
  var customer = with_jobs(1, [900_000, 900_000])
  customer.save_up(50)
  customer.cancel([0])
  expect customer.credit == 51
}

test "a job inherits nothing that was granted before it came" {
  var customer = with_jobs(1, [900_000])
  customer.save_up(48)
  _ = customer.add("film", "late", 900_000)
  customer.save_up(2)
  customer.cancel([0])
  expect customer.credit == 3
}

test "savings that a small job inherits pay for it, and leave less than a round's grant" {
  var customer = with_jobs(10, [900_000, 1_000, 1_000])
  customer.save_up(50_000 * ms)
  customer.cancel([0])
  expect customer.pay_for_first().cost == 1_000 and customer.credit == 9
}

test "savings at a mistaken weight pay for one job, and leave less than a round's grant" {
  var customer = with_jobs(10, [900_000, 1_000])
  customer.set_weight(4_000_000_000)
  customer.save_up(customer.rounds_short())
  customer.set_weight(10)
  expect customer.pay_for_first().cost == 900_000 and customer.credit == 9
}

test "canceling the only job loses the credit" {
  var customer = with_jobs(1, [900_000])
  customer.save_up(50)
  customer.cancel([0])
  expect customer.credit == 0
}

test "the same weight, or a higher one, leaves the credit alone" {
  var customer = with_jobs(3, [9_000_000])
  customer.save_up(50)
  customer.set_weight(each(3, 4, 0xffff_ffff))
  expect customer.credit == 153
}

test "a lower weight leaves what the first job saved, and cuts the rest to one grant" {
  var customer = with_jobs(3, [9_000_000])
  customer.save_up(50)
  _ = customer.add("film", "late", 9_000_000)
  customer.save_up(2)
  customer.set_weight(2)
  expect customer.credit == 159
  customer.cancel([0])
  expect customer.credit == 6 + 2
  customer.set_weight(1)
  expect customer.credit == 6 + 1
}
