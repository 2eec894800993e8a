// The units and the arithmetic of deficit round robin, which customers and batches both go by. Each
// round grants credit, and a turn is taken by paying a job's price out of that.

// What a millisecond of estimated work costs. A round grants one credit for each unit of weight, so
// even the largest weight's grant buys less than the smallest job, and no turn is longer than one
// job. That's why the size of the weights doesn't decide a wait.
pub const credits_per_ms = 1 << 32

// A customer or a batch of weight 2 gets twice the share of one of weight 1.
pub type Weight = u32 where it >= 1

// A job's estimated work, in milliseconds. It can't be 0, or a stream of free jobs would make a
// turn that never ends.
pub type Cost = Int where it >= 1

// It's an i128, since the largest job costs nearly 2^95 credits.
pub type Credit = i128 where it >= 0
pub type Rounds = i128 where it >= 0

pub fn price_of(cost: Cost) -> Credit { i128(cost) * credits_per_ms }

pub fn sum_of(a: Credit, b: Credit) -> Credit { a.checked_add(b) else counter_is_full() }

// How many more rounds it takes to save up this price.
pub fn rounds_short(price: Credit, credit: Credit, weight: Weight) -> Rounds {
  claim (result == 0) == (credit >= price)
  claim if result > 0 {
    credit + (result - 1) * weight < price <= credit + result * weight
  }

  if credit < price { (price - credit - 1) / weight + 1 } else { 0 }
}

// What's kept after paying. It's less than a round's grant, or what was saved for a canceled job
// could pay for a burst of small ones.
pub fn change(price: Credit, credit: Credit, weight: Weight) -> Credit {
  proved require credit >= price

  min(credit - price, weight - 1)
}

// It takes 2^63 jobs from one customer to get here, or credit for 2^95 ms of work.
pub fn counter_is_full() -> never { panic("a customer's count of jobs or credit has overflowed") }
