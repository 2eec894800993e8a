// Tests the two limits on the order of a customer's batches, as NOTES.md words them. Unlike the
// model, this knows nothing of rounds or credit.

import random
import ./fairturns { Scheduler, Weight }

const batch_count = 4
const weights: [Weight] = [1, 1, 2, 7, 1000, 2_200_000_000, 3_000_000_000, 0xffff_ffff]
const costs: [Int] = [1, 2, 3, 40, 1000, 60_000]

// The costs of a batch's jobs that are waiting, and of those that have been handed out.
data Tally { weight: Weight = 1, waiting: List<Int> = [], handed: List<Int> = [] }

// The batches as they were before each call of a run, and at its end.
type History = List<List<Tally>>

fn Tally.handed_since(self, start: Tally) -> [Int] { @handed[start.handed.size..] }

// The history is of the last 200 calls, which follow others that cancel jobs and change weights.
fn play(seed: Int, kinds_of_cost: Int) -> History {
  var rng = random.new(seed), farm = Scheduler.new(), history = History()
  var tallies = List.filled(batch_count, Tally {}), ids = List.filled(batch_count, List<Text>())
  farm.set_weight("ann", 1)
  for call in 0..300 {
    is_calm = call >= 100
    if is_calm { history.push(tallies) }
    batch = rng.below(batch_count)
    match rng.below(if is_calm { 10 } else { 20 }) {
      0..=4 => if farm.next()?.batch.to_int() is some(payer) {
        _ = ids[payer].remove(0)
        cost = tallies[payer].waiting.remove(0)
        tallies[payer].handed.push(cost)
      }
      10..=11 => if not ids[batch].is_empty() {
        expect farm.cancel(ids[batch].remove(0))
        _ = tallies[batch].waiting.remove(0)
      }
      12..=13 => {
        tallies[batch].weight = weights[rng.below(weights.size)]
        farm.set_batch_weight("ann", "{batch}", tallies[batch].weight)
      }
      else => {
        cost = costs[rng.below(kinds_of_cost)]
        farm.submit_to("ann", "{batch}", "{call}", cost)
        ids[batch].push("{call}")
        tallies[batch].waiting.push(cost)
      }
    }
  }

  history + [tallies]
}

// Until one of the two runs empty, `a` has its part, give or take three times their largest job.
fn shares_by_weight(history: [List<Tally>], a: Int, b: Int) -> Bool {
  start = history[0]
  var largest = 0
  for now in history {
    (some(next_a), some(next_b)) = (now[a].waiting.first(), now[b].waiting.first()) else break
    largest = max(largest, max(next_a, next_b))
    mine = i128(now[a].handed_since(start[a]).sum())
    both = mine + now[b].handed_since(start[b]).sum()
    whole = i128(now[a].weight) + now[b].weight
    if (mine * whole - both * now[a].weight).abs() > whole * 3 * largest { return false }
  }

  true
}

// If the first call submits to `mine` while it's empty, `other` isn't handed too much before that
// job.
fn waits_little(history: [List<Tally>], mine: Int, other: Int) -> Bool {
  start = history[0]
  if not start[mine].waiting.is_empty() { return true }
  cost = history[1][mine].waiting.first() else return true
  history.all(now => {
    beyond_two = now[other].handed_since(start[other]).sum()
      - now[other].handed_since(start[other]).first_items(2).sum()
    not now[mine].handed_since(start[mine]).is_empty()
      or i128(beyond_two - 2) * now[mine].weight < i128(cost) * now[other].weight
  })
}

test "the limits hold over each stretch, whatever was canceled or changed before it" {
  history = play(each(0..20), each(1, 3, 4, 6))
  for from in 0..history.size - 1 {
    for a in 0..batch_count {
      for b in 0..a {
        expect shares_by_weight(history[from..], a, b)
        expect waits_little(history[from..], a, b) and waits_little(history[from..], b, a)
      }
    }
  }
}
