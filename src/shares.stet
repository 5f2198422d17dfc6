// Divides amounts without losing or inventing any part of them.

// Billionths of a dollar, or of a size unit.
pub type Nanos = Int where it >= 0

// Returns `amount * part / whole`, rounded down.
pub fn portion(amount: Nanos, part: Nanos, whole: Nanos) -> Nanos {
  require part <= whole, whole > 0
  claim result * whole <= amount * part < (result + 1) * whole
  claim result <= amount
  claim if part == whole { result == amount }

  amount.mul_div(part, whole, :floor) else never
}

// Divides `amount` in proportion to `weights`.
pub fn split(amount: Nanos, weights: [Nanos]) -> List<Nanos> {
  require amount == 0 or weights.sum() > 0
  claim result.size == weights.size and result.sum() == amount
  claim if amount <= weights.sum() {
    every i in 0..weights.size { result[i] <= weights[i] }
  }

  claim if amount == weights.sum() {
    every i in 0..weights.size { result[i] == weights[i] }
  }

  whole = weights.sum()
  if amount == whole { return copy weights }

  // What one share loses to rounding is carried into the next, so nothing is left over at the end.
  var shares = List<Nanos>(), carry: i128 = 0
  for at, weight in weights {
    invariant shares.size == at and 0 <= carry < whole
    invariant shares.sum() * whole + carry == amount * weights[..at].sum()
    invariant if amount <= whole {
      every i in 0..at { shares[i] <= weights[i] }
    }

    due = i128(amount) * weight + carry
    shares.push(Int(due / whole))
    carry = due % whole
  }

  shares
}
