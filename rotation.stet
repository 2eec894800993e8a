// Deficit round robin: whose turn it is, and when credit is granted.
//
// The customers who have work stand in a ring. The one at the front is handed jobs for as long as
// their credit covers the next one, and then goes to the back. The credit for a turn is granted on
// taking a place at the back. That makes the same choices as granting it on reaching the front, and
// needs no flag for a turn that has begun.

import ./customer { Cost, Customer, Ticket, Weight }

// A job that has been handed out, with the customer and the cost that it was submitted with.
pub data Job { id: Text, customer: Text, cost: Cost }

pub type Rotation {
  pub readonly customers: Map<Text, Customer> = Map(),
  pub readonly ring: Deque<Text> = Deque(),
}

pub fn Rotation.new() -> Rotation { Rotation {} }

pub fn Rotation.set_weight(edit self, name: Str, weight: Weight) {
  @customers.get_or_insert(name, Customer.new(weight)).set_weight(weight)
}

// Queues a job. A customer who was idle joins at the back, behind everyone who is already waiting.
pub fn Rotation.add(edit self, name: Str, id: Str, cost: Cost) -> Ticket {
  require @customers.has(name)

  edit customer = @customers[name]
  if not customer.is_waiting() { @ring.push_back(name) }
  customer.add(id, cost)
}

// Removes a queued job. A customer who has no others leaves the ring.
pub fn Rotation.cancel(edit self, name: Str, ticket: Ticket) {
  require @customers.has(name)

  edit customer = @customers[name]
  customer.cancel(ticket)
  if not customer.is_waiting() { @ring.retain(other => other != name) }
}

// Removes and returns the job that goes next, or returns none if nobody is waiting.
pub fn Rotation.next(edit self) -> Job? {
  if @ring.is_empty() { return none }
  for _ in 0..@find_payer() { @pass_turn() }
  @serve_front()
}

// Returns the place in the ring of the first customer who can pay, after granting as many whole
// rounds as it takes for there to be one.
fn Rotation.find_payer(edit self) -> Size {
  if @first_payer() is some(place) { return place }
  @skip_rounds()
  @first_payer() else panic("somebody can pay after the skipped rounds")
}

fn Rotation.first_payer(self) -> Size? {
  for place, name in @ring {
    if @customers[name].can_pay() { return place }
  }

  none
}

// Grants at once all the rounds in which nobody could pay, so that a huge job takes no longer to
// choose than a small one. Whole rounds leave the ring's order as it was.
fn Rotation.skip_rounds(edit self) {
  var rounds = Int.max_value()
  for name in @ring { rounds = min(rounds, @customers[name].rounds_short()) }
  for name in @ring { @customers[name].save_up(rounds) }
}

// Sends the customer at the front, who can't pay, to the back.
fn Rotation.pass_turn(edit self) {
  name = @ring.pop_front() else panic("somebody is waiting")
  @customers[name].save_up(1)
  @ring.push_back(name)
}

fn Rotation.serve_front(edit self) -> Job {
  name = copy @ring[0]
  edit customer = @customers[name]
  paid = customer.pay_for_first()
  if not customer.is_waiting() { @ring.pop_front() }
  Job { id: paid.id, customer: name, cost: paid.cost }
}
