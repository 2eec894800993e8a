// How a job changes batches, without any job gaining or losing savings.

part of batches

// Moves a job. A batch's credit was saved for its oldest job, so it's set aside for that job if
// another is about to take its place.
pub fn Batches.move(edit self, from: Str, to: Str, ticket: Ticket) {
  proved require from != to and @cost_at(from, ticket) is not none and @has_each_job_once()
  claim is_move(old self, self, from, to, ticket)

  if @waiting[from].oldest.ticket == ticket { @set_savings_aside(from) }
  if @waiting.get(to) is some(batch) and batch.oldest.ticket > ticket { @set_savings_aside(to) }
  prove only_regroups(old self, self)
  @relocate(from, to, ticket)
  spec moved = self
  @take_back_savings(from)
  @take_back_savings(to)
  prove only_regroups(moved, self)
}

// Changes a job's batch, once no batch holds savings that would then be another job's.
fn Batches.relocate(edit self, from: Str, to: Str, ticket: Ticket) {
  proved require from != to and @cost_at(from, ticket) is not none and @has_each_job_once()
  proved require every supposed: Outcome {
    (@head(from)?.ticket != ticket or @credit(from, supposed) == 0)
      and ((@head(to)?.ticket else ticket) < ticket or @credit(to, supposed) == 0)
  }

  claim is_move(old self, self, from, to, ticket)

  cost = @waiting[from].costs.get(ticket) else panic("the job is in this batch")
  @take_out(from, ticket)
  @add(to, ticket, cost)
  prove every name: Text {
    name == from or name == to or @head(name) == (old self).head(name)
  }

  prove (old self).head(from)?.ticket == ticket or @head(from) == (old self).head(from)
  prove if (old self).head(to) is some(head) and head.ticket < ticket { @head(to) == head }
}

// The claims above are written in these terms.

// This job has changed batches. Every job has just what was saved for it before, wherever it now
// stands.
pub spec fn is_move(before: Batches, after: Batches, from: Text, to: Text, ticket: Ticket) -> Bool {
  after.cost_at(from, ticket) is none
    and after.cost_at(to, ticket) == before.cost_at(from, ticket)
    and (every name: Text, other: Ticket {
      (other == ticket and (name == from or name == to))
        or after.cost_at(name, other) == before.cost_at(name, other)
    })
    and has_same_turn(before, after)
    and has_same_totals(before, after)
    and every name: Text, other: Ticket, supposed: Outcome {
      if before.cost_at(name, other) is not none {
        after.saved_for(if other == ticket { to } else { name }, other, supposed)
          == before.saved_for(name, other, supposed)
      }
    }
}
