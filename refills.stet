// How a batch that's refilled gets the turn that it would have had.

part of batches

// A batch whose last job has just been handed out, as it was then. A refill is in time for the turn
// that followed if it's due in fewer than `rounds`. Any is in time if no other batch took that
// turn.
data Emptied { name: Text, weight: Weight, credit: Credit, rounds: Rounds = i128.max_value() }

// If this new job refills the batch that has just been emptied, the batch gets what it would have
// had with the job queued all along. Returns whether that includes the latest turn.
pub fn Batches.refill(edit self, name: Str, ticket: Ticket, cost: Cost) -> Bool {
  spec is_refill = old @emptied?.name == name

  proved require @cost_at(name, ticket) is not none and @has_each_job_once()
  claim has_same_costs(old self, self)
  claim if not is_refill { not result and identical(self, old self) }
  claim if is_refill { not @awaits_refill() }
  claim if result {
    (old self).is_turn_open() and @retaken is not none
  } else {
    @retaken == old @retaken
  }

  claim every other: Ticket { @prepaid_for(other) == (old self).prepaid_for(other) }
  claim every batch: Text, other: Ticket, retaken: Rounds? {
    if other != ticket and @cost_at(batch, other) is not none {
      @saved_for(batch, other, retaken) == (old self).saved_for(batch, other, retaken)
    }
  }

  // Unless rounds are granted, it only has what its batch had left, and pays out of that.
  claim if result and @retaken == 0 { @total_credit(0) < (old self).total_credit(0) }
  claim if not (old self).is_turn_open() {
    @total_credit(@retaken) == (old self).total_credit(@retaken)
  }

  if @emptied?.name != name { return false }
  Emptied { weight, credit, rounds, .. } = @emptied.take() else panic("it has this name")
  price = price_of(cost)
  needed = rounds_short(price, credit, weight)
  is_in_time = needed < rounds  // It's the newest job, so it loses a tie.
  var saved = credit + min(needed, rounds) * weight
  if is_in_time {
    saved = change(price, saved, weight)
    @retaken = needed
  }

  // A move may have put an older job in the batch meanwhile.
  @keep_for(ticket, Parted { from: name, savings: Savings.of(saved) })
  @rejoin(name)
  is_in_time
}

pub fn Batches.awaits_refill(self) -> Bool { @emptied is not none }

// A refill has to be due in fewer than these rounds to take the latest turn.
fn Batches.note_rounds(edit self, rounds: Rounds) {
  claim identical(self, Batches { ..old self, emptied: @emptied })
    and has_same_costs(old self, self)
  claim leaves_savings_alone(old self, self) and @awaits_refill() == (old self).awaits_refill()
  claim @is_turn_open() == (@awaits_refill() and rounds > 0)

  if edit @emptied is some(emptied) { emptied.rounds = rounds }
}

// No refill can take the first job's turn after this.
pub fn Batches.close_turn(edit self) { @note_rounds(0) }

// A batch that's still empty when a worker comes free saves nothing.
pub fn Batches.stop_awaiting_refill(edit self) {
  claim identical(self, Batches { ..old self, emptied: none })
  claim has_same_costs(old self, self)
  claim every name: Text, ticket: Ticket, retaken: Rounds? {
    @saved_for(name, ticket, retaken) == (old self).saved_for(name, ticket, retaken)
  }

  claim @total_credit(@retaken) <= (old self).total_credit(@retaken)

  @emptied = none
}

// The claims above are written in these terms.

// Whether a refill could take the latest turn.
pub spec fn Batches.is_turn_open(self) -> Bool { @emptied is some(emptied) and emptied.rounds > 0 }

pub spec fn has_same_turn(a: Batches, b: Batches) -> Bool {
  a.retaken == b.retaken and a.emptied == b.emptied
}
