// Prices what commitments give to usage: at a commitment's rate, or at list price if that's lower.
import ./shares { Nanos }

// Some capacity, and its price: the fee for it, or the list cost of the usage that it covers. A
// premium can double a fee, which may then be too large for an Int.
pub data Lot { amount: Nanos, price: u64 }

// Returns the price of `a.amount * b.amount`, at the lower of the two rates.
spec fn lower_price(a: Lot, b: Lot) -> Int { min(Int(a.price) * b.amount, Int(b.price) * a.amount) }

// Returns the exact price of a lot's trade with `others`, times their total amount.
spec fn scaled_price(lot: Lot, others: [Lot]) -> Int {
  others.sum(other => lower_price(lot, other))
}

// Trades each lot with all of `others`, in proportion to their amounts, and each part at the lower
// of its two rates. Returns what each lot comes to.
pub fn trade(lots: [Lot], others: [Lot]) -> List<Nanos> {
  spec whole = others.sum(other => other.amount)

  require others.any(other => other.amount > 0)
  claim result.size == lots.size
  claim every at, lot in lots {
    (result[at] * whole - scaled_price(lot, others)).abs() < whole
  }

  claim result.sum() == lots.sum(lot => scaled_price(lot, others)) / whole

  // No lot comes to more than its own price, and none to less unless the other side has a lower
  // rate.
  claim every at, lot in lots {
    result[at] <= lot.price
      and (result[at] == lot.price or others.any(other => is_cheaper(other, lot)))
  } by {
    at_own_price(lot, others)
  }

  ladder = Ladder.of(others)

  // What one lot loses to rounding is carried into the next.
  var prices = List<Nanos>(), carry: i128 = 0
  for at, lot in lots {
    invariant prices.size == at and 0 <= carry < whole
    invariant prices.sum() * whole + carry == lots[..at].sum(done => scaled_price(done, others))
    invariant every i in 0..at {
      (prices[i] * whole - scaled_price(lots[i], others)).abs() < whole
    }

    proof same_trade(lot, others, ladder.lots)
    due = ladder.scaled_price(lot) + carry
    prices.push(Int(due / ladder.total().amount))
    carry = due % ladder.total().amount
  }

  prices
}

// Lots from the lowest rate to the highest, so that a trade needn't visit every pair. `below[n]` is
// the total of the first n.
type Ladder { lots: List<Lot>, below: List<Lot> }
  claim every lot in @lots { lot.amount > 0 }
  claim every j in 0..@lots.size {
    every i in 0..j { not is_cheaper(@lots[j], @lots[i]) }
  }
  claim @below.size == @lots.size + 1 and are_totals(@below, @lots)

spec fn are_totals(totals: [Lot], lots: [Lot]) -> Bool {
  totals.size <= lots.size + 1 and every n, total in totals {
    total.amount == lots[..n].sum(lot => lot.amount)
      and total.price == lots[..n].sum(lot => lot.price)
  }
}

fn Ladder.of(others: [Lot]) -> Ladder {
  claim is_permutation(result.lots, others.filter(lot => lot.amount > 0))
  claim result.total().amount == others.sum(lot => lot.amount)

  var lots = others.filter(lot => lot.amount > 0)
  lots.sort_with(is_cheaper)

  var below: List<Lot> = [Lot { amount: 0, price: 0 }]
  for at, lot in lots {
    invariant below.size == at + 1 and are_totals(below, lots)

    below.push(Lot { amount: below[at].amount + lot.amount, price: below[at].price + lot.price })
  }

  Ladder { lots, below }
}

fn Ladder.total(self) -> Lot { @below[@lots.size] }

fn Ladder.scaled_price(self, lot: Lot) -> i128 {
  claim result == scaled_price(lot, @lots)

  count = @lots.partition_point(other => is_cheaper(other, lot))
  proof sum_scaled(
    @lots[..count],
    lot.amount,
    other => Int(other.price),
    other => lower_price(lot, other),
  )
  proof sum_scaled(
    @lots[count..],
    Int(lot.price),
    other => other.amount,
    other => lower_price(lot, other),
  )

  cheaper = @below[count]
  i128(cheaper.price) * lot.amount + i128(lot.price) * (@total().amount - cheaper.amount)
}

fn is_cheaper(a: Lot, b: Lot) -> Bool { i128(a.price) * b.amount < i128(b.price) * a.amount }

// Neither the order of the other side nor its empty lots change a price.
proof fn same_trade(lot: Lot, others: [Lot], sorted: [Lot]) {
  require is_permutation(sorted, others.filter(other => other.amount > 0))
  claim scaled_price(lot, sorted) == scaled_price(lot, others)
}

proof fn at_own_price(lot: Lot, others: [Lot]) {
  spec own_price = Int(lot.price) * others.sum(other => other.amount)

  claim scaled_price(lot, others) <= own_price
  claim scaled_price(lot, others) == own_price or others.any(other => is_cheaper(other, lot))
}

// Both sides of a trade come to the same.
pub proof fn trade_balances(a: [Lot], b: [Lot]) {
  claim a.sum(lot => scaled_price(lot, b)) == b.sum(lot => scaled_price(lot, a))
}
