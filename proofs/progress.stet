// Why a waiting job is handed out in the end: no call moves it further from its turn, and each job
// that's handed out before it brings it nearer.

part of proved

// How far a job is from being handed out. None of these is ever negative, and one only grows when
// one that's above it shrinks.
spec data Way {
  distance: Distance,  // From being its customer's first.
  shortfall: Int,      // What the first job lacks, in savings that no weight could take back.
  place: Int,          // Its customer's place in the ring.
  front_credit: Int,   // What's left of the turn at the front.
}

spec fn way_to(now: Rotation, name: Text, ticket: Int) -> Way {
  account = now.account(name)
  Way {
    distance: now.distance(name, ticket),
    shortfall: max(0, account.first_price - min(account.credit, account.granted_while_waiting)),
    place: now.place(name),
    front_credit: if now.ring.size > 0 { now.account(now.ring.items()[0]).credit } else { 0 },
  }
}

spec fn Way.is_shorter_than(self, other: Way) -> Bool {
  if @distance != other.distance { return @distance.is_shorter_than(other.distance) }
  if @shortfall != other.shortfall { return @shortfall < other.shortfall }
  if @place != other.place { return @place < other.place }
  @front_credit < other.front_credit
}

proof fn gets_nearer(before: Rotation, after: Rotation, picked: Job?, name: Text, ticket: Ticket) {
  require is_fair_step(before, after, picked) and jobs_advance(before, after)
  require before.job_at(name, ticket) is not none and after.job_at(name, ticket) is not none
  claim not way_to(before, name, ticket).is_shorter_than(way_to(after, name, ticket))
  claim if picked is not none {
    way_to(after, name, ticket).is_shorter_than(way_to(before, name, ticket))
  }

  prove before.is_waiting(name) and after.is_waiting(name)

  is_same_first = after.account(name).first_ticket == before.account(name).first_ticket
  prove after.distance(name, ticket).follows(before.distance(name, ticket), is_same_first)

  front = before.ring.items()[0]
  prove before.place(front) == 0
  if picked is some(job) {
    rounds = after.rounds_since(before, job.customer)
    prove rounds == 0 or rounds * before.weight(name) >= 1
  }
}
