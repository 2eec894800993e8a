// Why canceling can't keep me from being served: until I'm handed a job, I keep every grant that
// was made while one of my jobs waited, and I only save for as long as my first job needs it.

part of proved

// I still have what each round since the start added, and the last of those rounds was needed.
spec fn Terms.i_keep_savings(self, start: Rotation, now: Rotation, largest: Int) -> Bool {
  grant = @my_least
  saved = now.rounds_since(start, @me) * grant
  me = now.account(@me)
  me.first_price <= largest
    and saved <= me.credit
    and saved <= me.granted - start.account(@me).granted <= me.granted_while_waiting
    and saved - grant < largest
    and (not me.may_change_first or me.granted == start.account(@me).granted)
}

// One call keeps `i_keep_savings`. A job that comes to be first has waited at least as long as the
// one with this ticket, which was there at the start.
proof fn savings_step(
  terms: Terms,
  start: Rotation,
  before: Rotation,
  after: Rotation,
  picked: Job?,
  ticket: Ticket,
  largest: Int,
  is_refill: Bool,
) {
  require terms.my_least >= 1 and is_fair_step(before, after, picked)
  require picked?.customer != terms.me
  require if is_refill {
    before.account(terms.me).may_change_first
  } else if picked is none {
    passes_to_oldest(before, after, terms.me)
  }

  require start.job_at(terms.me, ticket) is not none
  require after.job_at(terms.me, ticket)?.granted_before
    == start.job_at(terms.me, ticket)?.granted_before
  claim if terms.hold_in(before)
      and terms.hold_in(after)
      and terms.i_keep_savings(start, before, largest) {
    terms.i_keep_savings(start, after, max(largest, after.account(terms.me).first_price))
  }

  me = after.account(terms.me)

  // The limit on my credit is the first job's, and that job has seen every grant since the start.
  prove if terms.hold_in(before) and terms.i_keep_savings(start, before, largest) {
    me.granted_while_waiting >= me.granted - start.account(terms.me).granted
  }

  if terms.hold_in(before) and terms.hold_in(after) and picked is some(job) {
    rounds = after.rounds_since(before, terms.me)
    prove rounds == 0 or (rounds - 1) * terms.my_least <= (rounds - 1) * before.weight(terms.me)
  }
}

// I've saved for no more rounds than pay for my largest job, and a rival has one turn for each.
proof fn limit_saving(
  terms: Terms,
  start: Rotation,
  now: Rotation,
  theirs: Work,
  largest: Int,
  rounds: Int,
) {
  require terms.my_least >= 1 and terms.their_most >= 1
  require largest <= rounds * terms.my_least
  claim if terms.i_keep_savings(start, now, largest)
      and terms.rival_keeps_within(start, now, theirs) {
    theirs.beyond_head_start(start.account(terms.rival)) < (rounds + 1) * terms.their_most
  }
}
