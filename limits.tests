// Tests the two limits on the order of a customer's batches, as NOTES.md words them. Unlike the
// model, this knows nothing of rounds or credit.

import random
import ./fairturns { Weight }
import ./helpers { batch_count, batch_weights, costs, farm_of }

// The costs of a batch's jobs that are waiting, and of those that have been handed out, and how
// many jobs have been moved to it.
data Tally { weight: Weight = 1, waiting: List<Int> = [], handed: List<Int> = [], moves: Int = 0 }

// The batches as they were before each call of a run, and at its end.
type History = List<List<Tally>>

fn Tally.handed_since(self, start: Tally) -> [Int] { @handed[start.handed.size..] }

// The history is of the last 200 calls, which follow others that cancel jobs and change weights.
fn play(seed: Int, kinds_of_cost: Int, has_moves: Bool = false) -> History {
  var rng = random.new(seed), farm = farm_of([("ann", 1)]), history = History()
  var tallies = List.filled(batch_count, Tally {}), ids = List.filled(batch_count, List<Int>())
  for call in 0..300 {
    is_calm = call >= 100
    if is_calm { history.push(tallies) }
    batch = rng.below(batch_count)
    if has_moves and not ids[batch].is_empty() and rng.below(if is_calm { 12 } else { 3 }) == 0 {
      (at, target) = (rng.below(ids[batch].size), rng.below(batch_count))
      (id, cost) = (ids[batch].remove(at), tallies[batch].waiting.remove(at))
      farm.move("{id}", "{target}")
      place = ids[target].count(other => other < id)
      ids[target].insert(place, id)
      tallies[target].waiting.insert(place, cost)
      tallies[target].moves += 1
      continue
    }

    match rng.below(if is_calm { 10 } else { 20 }) {
      0..=4 => if farm.next() is some(job) and job.batch.to_int() is some(payer) {
        at = ids[payer].find_where(id => job.id == "{id}") else panic("it names another batch")
        _ = ids[payer].remove(at)
        cost = tallies[payer].waiting.remove(at)
        tallies[payer].handed.push(cost)
      }
      10..=11 => if not ids[batch].is_empty() {
        expect farm.cancel("{ids[batch].remove(0)}")
        _ = tallies[batch].waiting.remove(0)
      }
      12..=13 => {
        tallies[batch].weight = batch_weights[rng.below(batch_weights.size)]
        farm.set_batch_weight("ann", "{batch}", tallies[batch].weight)
      }
      else => {
        cost = costs[rng.below(kinds_of_cost)]
        farm.submit_to("ann", "{batch}", "{call}", cost)
        ids[batch].push(call)
        tallies[batch].waiting.push(cost)
      }
    }
  }

  history + [tallies]
}

// Until one of the two runs empty, `a` has its part, give or take three times their largest job.
fn shares_by_weight(history: [List<Tally>], a: Int, b: Int) -> Bool {
  start = history[0]
  var largest = 0
  for now in history {
    (some(next_a), some(next_b)) = (now[a].waiting.first(), now[b].waiting.first()) else break
    largest = max(largest, max(next_a, next_b))

    // After a move, the job that's handed out may never have been the oldest in its batch.
    for batch in [a, b] {
      if now[batch].handed_since(start[batch]).last() is some(cost) { largest = max(largest, cost) }
    }

    mine = i128(now[a].handed_since(start[a]).sum())
    both = mine + now[b].handed_since(start[b]).sum()
    whole = i128(now[a].weight) + now[b].weight
    if (mine * whole - both * now[a].weight).abs() > whole * 3 * largest { return false }
  }

  true
}

// If the first call submits or moves a job to `mine` while it's empty, `other` isn't handed too
// much before that job.
fn waits_little(history: [List<Tally>], mine: Int, other: Int) -> Bool {
  start = history[0]
  if not start[mine].waiting.is_empty() { return true }
  cost = history[1][mine].waiting.first() else return true
  history.all(now => {
    beyond_two = now[other].handed_since(start[other]).sum()
      - now[other].handed_since(start[other]).first_items(2).sum()
    not now[mine].handed_since(start[mine]).is_empty()
      or i128(beyond_two - 2) * now[mine].weight < i128(cost) * now[other].weight
  })
}

test "the limits on batches hold over each stretch, whatever was canceled or changed before it" {
  history = play(each(0..20), each(1, 3, 4, 6))
  for from in 0..history.size - 1 {
    for a in 0..batch_count {
      for b in 0..a {
        expect shares_by_weight(history[from..], a, b)
        expect waits_little(history[from..], a, b) and waits_little(history[from..], b, a)
      }
    }
  }
}

// How many of a history's states come before its first move.
fn until_a_move(history: [List<Tally>]) -> Int {
  moves = history.map(now => now.sum(tally => tally.moves))
  moves.count(total => total == moves[0])
}

test "the limits on batches hold between moves, and for a job just moved to an empty batch" {
  history = play(each(0..40), each(1, 3, 4, 6), has_moves: true)
  for from in 0..history.size - 1 {
    calm = history[from..from + until_a_move(history[from..])]
    calm_after_one_call = history[from..from + 1 + until_a_move(history[from + 1..])]
    for a in 0..batch_count {
      for b in 0..a {
        expect shares_by_weight(calm, a, b)
        expect waits_little(calm_after_one_call, a, b) and waits_little(calm_after_one_call, b, a)
      }
    }
  }
}
