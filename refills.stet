// How a batch that's refilled gets the turn that it would have had. A refill is the first job
// that's submitted to a batch after its last is handed out, and before a worker next comes free.
//
// By then another batch has usually taken the following turn, since nobody knew that a refill would
// come. So the emptied batch is remembered, and the refill retakes that turn if it was due sooner.

part of batches

// A batch whose last job has just been handed out, as it was then.
data Emptied { name: Text, weight: Weight, credit: Credit, turn: FollowingTurn = :free }

// What has become of the turn that follows that job.
type FollowingTurn =
  | free                 // No other job was waiting, so no turn was taken.
  | taken_after(Rounds)  // Another batch took it, after this many rounds.
  | closed               // A job has come with nothing else waiting, and that one stays first.

// Whether a refill gets this turn, if it needs so many rounds. As the newest job, it loses a tie.
fn FollowingTurn.goes_to_refill(self, needed: Rounds) -> Bool {
  match self {
    :free => true
    :taken_after(rounds) => needed < rounds
    :closed => false
  }
}

// How many rounds a refill would have saved for in this turn, if it needs so many.
fn FollowingTurn.rounds_for_refill(self, needed: Rounds) -> Rounds {
  match self {
    :free => needed
    :taken_after(rounds) => min(needed, rounds)
    :closed => 0
  }
}

pub fn Batches.awaits_refill(self) -> Bool { @emptied is not none }

// Whether a job that's submitted to this batch now is a refill.
pub fn Batches.is_refill(self, name: Str) -> Bool { @emptied?.name == name }

// Gives a refill that has just been added what its batch would have had with that job queued all
// along. Returns whether that includes the latest turn.
pub fn Batches.refill(edit self, name: Str, ticket: Ticket, cost: Cost) -> Bool {
  proved require @is_refill(name) and @cost_at(name, ticket) is not none and @has_each_job_once()
  claim has_same_costs(old self, self) and not @awaits_refill()
  claim if result {
    (old self).is_turn_open() and @outcome is :retaken(_)
  } else {
    @outcome == old @outcome
  }

  claim every other: Ticket { @prepaid_for(other) == (old self).prepaid_for(other) }
  claim every batch: Text, other: Ticket, supposed: Outcome {
    if other != ticket and @cost_at(batch, other) is not none {
      @saved_for(batch, other, supposed) == (old self).saved_for(batch, other, supposed)
    }
  }

  // Unless rounds are granted, it only has what its batch had left, and pays out of that.
  claim if result and @outcome == before_turn {
    @total_credit(before_turn) < (old self).total_credit(before_turn)
  }

  claim if not (old self).is_turn_open() {
    @total_credit(@outcome) == (old self).total_credit(@outcome)
  }

  Emptied { weight, credit, turn, .. } = @emptied.take() else panic("a batch awaits this refill")
  price = price_of(cost)
  needed = rounds_short(price, credit, weight)
  is_in_time = turn.goes_to_refill(needed)
  var saved = credit + turn.rounds_for_refill(needed) * weight
  if is_in_time {
    saved = change(price, saved, weight)
    @outcome = :retaken(needed)
  }

  // The savings stay aside if a move has put an older job in the batch meanwhile.
  @keep_aside(ticket, Aside { from: name, savings: Savings.of(saved) })
  @take_back_savings(name)
  is_in_time
}

// Remembers what has become of the turn, in case a refill comes.
fn Batches.note_turn(edit self, turn: FollowingTurn) {
  claim identical(self, Batches { ..old self, emptied: @emptied })
    and has_same_costs(old self, self)
  claim leaves_savings_alone(old self, self) and @emptied?.name == old @emptied?.name
  claim @is_turn_open() == (@awaits_refill() and turn.is_open())

  if edit @emptied is some(emptied) { emptied.turn = turn }
}

// No refill can take the first job's turn after this.
pub fn Batches.close_turn(edit self) { @note_turn(:closed) }

// A batch that's still empty when a worker comes free saves nothing.
pub fn Batches.stop_awaiting_refill(edit self) {
  claim identical(self, Batches { ..old self, emptied: none })
  claim has_same_costs(old self, self)
  claim every name: Text, ticket: Ticket, supposed: Outcome {
    @saved_for(name, ticket, supposed) == (old self).saved_for(name, ticket, supposed)
  }

  claim @total_credit(@outcome) <= (old self).total_credit(@outcome)

  @emptied = none
}

// The claims above are written in these terms.

// A turn that took no rounds can't be beaten.
spec fn FollowingTurn.is_open(self) -> Bool { self != :closed and self != :taken_after(0) }

// Whether a refill could take the latest turn.
pub spec fn Batches.is_turn_open(self) -> Bool {
  @emptied is some(emptied) and emptied.turn.is_open()
}

pub spec fn has_same_turn(a: Batches, b: Batches) -> Bool {
  a.outcome == b.outcome and a.emptied == b.emptied
}
