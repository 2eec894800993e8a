// Why shares are fair. Time is counted in the rounds that I save for: each one adds a grant to what
// I'm sure of, and at most a grant to what a rival can be handed.

part of proved

// The part of a customer's credit that they'd get to spend if their weight fell to this. A refill
// has no right to what was granted before it came, beyond one round.
spec fn sure_credit(account: Account, least: Int) -> Int {
  if account.may_change_first { return min(account.credit, least) }
  min(account.credit, min(account.limit(least), account.first_price - 1 + least))
}

// Each round that I've saved for has added to my work or my credit.
spec fn Terms.i_keep_up(self, start: Rotation, now: Rotation, mine: Int) -> Bool {
  granted = now.rounds_since(start, @me) * @my_least
  mine + sure_credit(now.account(@me), @my_least)
    >= sure_credit(start.account(@me), @my_least) + granted
}

// The rival has only had their credit from the start, and one grant for each of mine. The grant for
// a turn that comes after my next one is extra, but can't be spent yet. If my queue has just
// emptied, I count as being at the front. Once they've paid for a job, less than a grant is left of
// what they had at the start.
spec fn Terms.rival_keeps_within(self, start: Rotation, now: Rotation, theirs: Work) -> Bool {
  grant = @their_most
  rounds = now.rounds_since(start, @me)
  credit = start.account(@rival).credit
  opening = if theirs.total == 0 { credit } else { min(credit, theirs.first + grant - 1) }
  allowance = opening + rounds * grant
  is_behind = not now.is_waiting(@me) or now.place(@rival) > now.place(@me)
  extra = if now.is_waiting(@rival) and is_behind { grant } else { 0 }
  rounds >= 0
    and 0 <= theirs.first <= theirs.total <= allowance
    and theirs.total + now.account(@rival).credit <= allowance + extra
}

// One call, in which our weights fit and no job was handed out while I had none waiting.
spec fn Terms.cover(self, before: Rotation, after: Rotation, picked: Job?) -> Bool {
  is_fair_step(before, after, picked)
    and @fit(before)
    and @fit(after)
    and (picked is none or before.is_waiting(@me))
}

// One call keeps `i_keep_up`. Canceling my first job loses less sure credit than that job cost.
proof fn my_step(
  terms: Terms,
  start: Rotation,
  before: Rotation,
  after: Rotation,
  picked: Job?,
  mine: Int,
  withdrawn: Int,
  is_refill: Bool,
) {
  require terms.my_least >= 1 and withdrawn >= 0
  require if is_refill {
    before.account(terms.me).may_change_first and after.is_waiting(terms.me) and withdrawn == 0
  } else if picked is none {
    keeps_first(before, after, terms.me, withdrawn)
  }

  claim if terms.cover(before, after, picked)
      and (withdrawn == 0 or after.is_waiting(terms.me))
      and terms.i_keep_up(start, before, mine) {
    terms.i_keep_up(start, after, mine + price_to(terms.me, picked) + withdrawn)
  }

  if terms.cover(before, after, picked) and picked is some(job) {
    rounds = after.rounds_since(before, terms.me)
    saving_keeps_up(before.account(terms.me), rounds, terms.my_least)
  }
}

// Saving at a higher weight is sure to give at least what the least weight would have.
proof fn saving_keeps_up(account: Account, rounds: Int, least: Int) {
  saved = account.after_saving(rounds)

  require account.is_waiting() and account.is_sound() and has_saved(account, saved, rounds)
  require rounds >= 0 and 1 <= least <= account.weight

  claim sure_credit(saved, least) >= sure_credit(account, least) + rounds * least
}

// One call keeps `rival_keeps_within`, since nobody saves twice between two of my turns.
proof fn rival_step(
  terms: Terms,
  start: Rotation,
  before: Rotation,
  after: Rotation,
  picked: Job?,
  theirs: Work,
) {
  require terms.their_most >= 1
  claim if terms.cover(before, after, picked) and terms.rival_keeps_within(start, before, theirs) {
    terms.rival_keeps_within(start, after, theirs.plus(price_to(terms.rival, picked)))
  }

  if terms.cover(before, after, picked) and picked is some(job) {
    rounds = after.rounds_since(before, job.customer)
    prove rounds * before.weight(terms.rival) <= rounds * terms.their_most
    passed = before.place(job.customer)
    prove after.rounds_since(before, terms.me)
      == rounds + if before.place(terms.me) < passed { 1 } else { 0 }
    prove after.rounds_since(start, terms.me) * terms.their_most
      == before.rounds_since(start, terms.me) * terms.their_most
        + rounds * terms.their_most
        + if before.place(terms.me) < passed { terms.their_most } else { 0 }
  }
}

// Both of our totals are measured against the same rounds, which then cancel out.
proof fn compare_shares(terms: Terms, start: Rotation, now: Rotation, mine: Int, theirs: Work) {
  require terms.my_least >= 1 and terms.their_most >= 1
  claim if terms.hold_in(start)
      and terms.fit(now)
      and terms.i_keep_up(start, now, mine)
      and terms.rival_keeps_within(start, now, theirs) {
    theirs.beyond_head_start(start.account(terms.rival)) * terms.my_least
      <= (mine + now.account(terms.me).first_price + 2 * terms.my_least) * terms.their_most
  }

  if terms.hold_in(start)
      and terms.fit(now)
      and terms.i_keep_up(start, now, mine)
      and terms.rival_keeps_within(start, now, theirs) {
    rounds = now.rounds_since(start, terms.me)
    prove theirs.beyond_head_start(start.account(terms.rival)) <= (rounds + 1) * terms.their_most
    prove mine + now.account(terms.me).first_price >= (rounds - 1) * terms.my_least
  }
}

// My first job is paid for by this many rounds, counting the one that I was granted on joining.
proof fn limit_wait(terms: Terms, start: Rotation, now: Rotation, theirs: Work, rounds: Int) {
  require terms.my_least >= 1 and terms.their_most >= 1
  require start.account(terms.me).credit >= start.weight(terms.me)
  require now.account(terms.me).first_price <= rounds * terms.my_least
  claim if terms.hold_in(start)
      and terms.hold_in(now)
      and terms.i_keep_up(start, now, 0)
      and terms.rival_keeps_within(start, now, theirs) {
    theirs.beyond_head_start(start.account(terms.rival)) < rounds * terms.their_most
  }
}

// A rival's grants for the rounds that pay for my work are their share, and two more are under 2
// ms.
proof fn turns_are_within_share(terms: Terms, theirs: Int, mine: Int, rounds: Int) {
  require terms.my_least >= 1 and 1 <= terms.their_most < credits_per_ms
  require (rounds - 1) * terms.my_least <= mine
  claim if theirs < (rounds + 1) * terms.their_most { terms.is_within_share(theirs, mine) }

  if theirs < (rounds + 1) * terms.their_most {
    mul_monotonic(theirs - 2 * credits_per_ms + 1, (rounds - 1) * terms.their_most, terms.my_least)
  }
}
