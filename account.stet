// What each call may do to one customer, in the terms that the proofs use. None of this is built.

// A customer's standing, in credits. Their weight is also what one round grants them. The last
// four are about the job that's first in their queue, and are 0 or false if it's empty.
pub spec data Account {
  weight: Int,
  credit: Int,
  granted: Int,
  rounds_saved: Int,
  first_ticket: Int,
  first_price: Int,
  granted_while_waiting: Int,
  may_change_first: Bool,  // Whether a refill could take its turn.
}

pub spec fn Account.is_waiting(self) -> Bool { @first_price > 0 }

// The most that a customer could hold at this weight: one round's grant, and what was granted while
// their first job waited.
pub spec fn Account.limit(self, weight: Int) -> Int { @granted_while_waiting + weight }

pub spec fn Account.is_sound(self) -> Bool {
  0 <= @credit <= @limit(@weight)
    and if @is_waiting() {
      @weight >= 1 and @granted_while_waiting >= 0
    } else {
      @first_price == 0 and @granted_while_waiting == 0 and not @may_change_first
    }
}

// What any call but `next` may do. A customer whose queue was empty saves up for one round when a
// job comes, and one who cancels their only job loses their credit. Anyone else keeps as much as
// their limit allows.
pub spec fn keeps_credit(before: Account, after: Account) -> Bool {
  rounds = if after.is_waiting() and not before.is_waiting() { 1 } else { 0 }
  grant = if rounds == 1 { after.weight } else { 0 }
  after.rounds_saved == before.rounds_saved + rounds
    and after.granted == before.granted + grant
    and (before.may_change_first or not after.may_change_first)
    and if not before.is_waiting() {
      after.granted_while_waiting == grant
        and after.credit == min(before.credit, after.weight) + grant
    } else if after.is_waiting() {
      after.credit == min(before.credit, after.limit(after.weight))
        and (has_same_first(before, after) or after.first_ticket != before.first_ticket)
    } else {
      after.credit == 0
    }
}

// A job that comes to a queue that has others changes nothing, unless it's a refill that could take
// the first job's turn. Whether or not it does, no other can then.
pub spec fn joins_queue(before: Account, after: Account, may_take_turn: Bool) -> Bool {
  if may_take_turn { after.is_waiting() and not after.may_change_first } else { after == before }
}

spec fn has_same_first(before: Account, after: Account) -> Bool {
  after.first_ticket == before.first_ticket
    and after.first_price == before.first_price
    and after.granted_while_waiting == before.granted_while_waiting
}

// The account after this many more rounds' grants, by when it's too late for a refill.
pub spec fn Account.after_saving(self, rounds: Int) -> Account {
  amount = rounds * @weight
  Account {
    ..self,
    credit: @credit + amount,
    granted: @granted + amount,
    rounds_saved: @rounds_saved + rounds,
    granted_while_waiting: @granted_while_waiting + amount,
    may_change_first: false,
  }
}

// The customer saved up for this many rounds, and needed every one of them.
pub spec fn has_saved(before: Account, after: Account, rounds: Int) -> Bool {
  after == before.after_saving(rounds)
    and (rounds == 0 or after.credit < after.first_price + after.weight)
}

// The customer paid for their first job, and kept the change, as far as it's less than a round's
// grant.
pub spec fn has_paid(before: Account, after: Account) -> Bool {
  before.is_sound()
    and before.credit >= before.first_price
    and after.weight == before.weight
    and after.rounds_saved == before.rounds_saved
    and after.credit == min(before.credit - before.first_price, before.weight - 1)
    and if after.is_waiting() { after.first_ticket != before.first_ticket }
}

// How far a job is from being its customer's first. Every job is the oldest in the end, so all but
// the top field are about the oldest job. A field only grows when one that's above it shrinks.
pub spec data Distance {
  from_oldest: Int = 0,  // In tickets.
  standing: Standing = :first,
  shortfall: Int = 0,       // What the oldest job lacks for a turn. Each round brings this down.
  batches_credit: Int = 0,  // What the batches can spend. A turn with no rounds brings this down.
  stage: Stage = :open_with_oldest_first,
}

// How the oldest job stands, from nearest to furthest.
pub type Standing =
  | first   // It's first, and no refill can take its turn.
  | saving  // Its shortfall says how near it is.
  // An open turn saved nothing for it, so it may have any shortfall once that closes.
  | passed_over

// A turn is open while a refill could retake it, and doesn't count until it has closed. But the
// first job can change twice before then: when the turn is taken, and when that job is canceled for
// the oldest. These stages, from nearest to furthest, make each of those a step nearer.
pub type Stage = open_with_oldest_first | open | closed

pub spec fn Distance.is_sound(self) -> Bool {
  @from_oldest >= 0 and @shortfall >= 0 and @batches_credit >= 0
}

pub spec fn Distance.is_shorter_than(self, other: Distance) -> Bool {
  if @from_oldest != other.from_oldest { return @from_oldest < other.from_oldest }
  if @standing != other.standing { return Int(@standing) < Int(other.standing) }
  if @shortfall != other.shortfall { return @shortfall < other.shortfall }
  if @batches_credit != other.batches_credit { return @batches_credit < other.batches_credit }
  Int(@stage) < Int(other.stage)
}

// What a call may do to a job's distance. It never grows, and it shrinks when the first job
// changes.
pub spec fn Distance.follows(self, before: Distance, is_same_first: Bool) -> Bool {
  @is_shorter_than(before) or (self == before and is_same_first)
}
