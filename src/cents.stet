// Rounds exact amounts to cents that still add up.
import ./inputs { Number }
import ./shares { Nanos }

pub type Usd = Decimal(2)

pub const nanos_per_cent = 10_000_000

// A dollar that goes in is a dollar that comes out.
claim Usd(1).units * nanos_per_cent == Number(1).units

// True if `cents` is the nearest to `amount`. Half a cent rounds up.
pub spec fn is_nearest(cents: Int, amount: Int) -> Bool {
  -nanos_per_cent < 2 * (cents * nanos_per_cent - amount) <= nanos_per_cent
}

pub fn nearest(amount: Nanos) -> Int {
  claim is_nearest(result, amount)

  amount / nanos_per_cent + Int(2 * (amount % nanos_per_cent) >= nanos_per_cent)
}

// True if `cents` is `amount` rounded either up or down.
pub spec fn is_rounding_of(cents: Int, amount: Int) -> Bool {
  -nanos_per_cent < cents * nanos_per_cent - amount < nanos_per_cent
}

// Rounds each amount up or down so that they come to `total` cents. Those that are nearest to the
// next cent go up, and of two that are as near, the earlier. An amount may be below zero.
pub fn round_to_total(amounts: [Int], total: Int) -> List<Int> {
  proved require is_rounding_of(total, amounts.sum())
  claim result.size == amounts.size and result.sum() == total
  claim every i in 0..amounts.size { is_rounding_of(result[i], amounts[i]) }

  var cents = amounts.map(amount => amount.floor_div(nanos_per_cent))
  var order = List.filled_by(amounts.size, at => at)
  order.sort_by(at => -amounts[at].floor_mod(nanos_per_cent))

  for at in order[..total - cents.sum()] { cents[at] += 1 }
  cents
}
