// Refuses input that's too large to count exactly. No sum in a statement is larger than one of the
// Totals, or than an hour's size units, so the ledger works those out here as input is added.
import ./inputs { Problem }
import ./shares { Nanos }

pub type Totals {
  fees_and_list_cost: Nanos = 0,
  most_covered: Nanos = 0,  // What all of the commitments could cover in an hour.
}

pub fn Totals.new() -> Totals { Totals {} }

pub fn Totals.with_commitment(self, fees: Nanos, most_covered: Nanos) -> Totals fails Problem {
  Totals {
    fees_and_list_cost: sum(@fees_and_list_cost, fees),
    most_covered: sum(@most_covered, most_covered),
  }
}

pub fn Totals.with_usage(self, list_cost: Nanos) -> Totals fails Problem {
  Totals { ..self, fees_and_list_cost: sum(@fees_and_list_cost, list_cost) }
}

pub fn sum(a: Nanos, b: Nanos) -> Nanos fails Problem { a.checked_add(b) else fail :too_large }

pub fn product(amount: Nanos, count: Nanos) -> Nanos fails Problem {
  amount.checked_mul(count) else fail :too_large
}
