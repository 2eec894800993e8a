// What a batch has saved for a job, and the sums that its turns go by.

import ./customer { Weight, counter_is_full }

pub type Credit = i128 where it >= 0
pub type Rounds = i128 where it >= 0

// A refill can have the latest turn taken again, with fewer rounds. Visiting every batch would make
// that slow, so savings know what they'd come to, and are put right at the next turn.
pub data Savings {
  credit: Credit = 0,   // As the latest turn left it.
  earlier: Credit = 0,  // As it was before that turn.
  rate: u32 = 0,        // What each of that turn's rounds added.
}

// Savings that don't depend on the latest turn.
pub fn Savings.of(credit: Credit) -> Savings { Savings { credit, earlier: credit } }

// `retaken` is how many rounds the latest turn has now, if it was taken again.
pub fn Savings.amount(self, retaken: Rounds?) -> Credit {
  claim result == @exact_amount(retaken)

  rounds = retaken else return @credit
  sum_of(@earlier, rounds.checked_mul(@rate) else counter_is_full())
}

pub fn sum_of(a: Credit, b: Credit) -> Credit { a.checked_add(b) else counter_is_full() }

// How many more rounds it takes to save up this price.
pub fn rounds_short(price: Credit, credit: Credit, weight: Weight) -> Rounds {
  claim (result == 0) == (credit >= price)
  claim if result > 0 {
    credit + (result - 1) * weight < price <= credit + result * weight
  }

  if credit >= price { 0 } else { (price - credit - 1) / weight + 1 }
}

// What's left after paying. As with a customer's credit, savings for a canceled job can't pay for a
// burst of small ones.
pub fn change(price: Credit, credit: Credit, weight: Weight) -> Credit {
  proved require credit >= price

  min(credit - price, weight - 1)
}

pub spec fn Savings.exact_amount(self, retaken: Rounds?) -> Int {
  opaque

  claim result >= 0
  claim if retaken is some(rounds) {
    (rounds > 0 and @rate > 0) or result == @earlier
  } else {
    result == @credit
  }

  claim if retaken is some(rounds) and rounds >= 1 {
    result >= @earlier + @rate and (rounds > 1 or result == @earlier + @rate)
  }

  if retaken is some(rounds) { @earlier + rounds * @rate } else { @credit }
}
