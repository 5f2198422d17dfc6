// Works out what borrowers pay lenders on top of an hour's prices. It only reads an hour that's
// been settled, so a premium can't change who gets a discount.
import ./coverage { Loan, Reach, full_price }
import ./inputs { Premium }
import ./pools { Market }
import ./trades { Lot, trade }
import ./shares { Nanos, split }

// The premium that each of a Market's demands paid, and that each of its supplies earned.
pub data Premiums { paid: List<Nanos>, earned: List<Nanos> }

pub spec fn Premiums.fits(self, market: Market) -> Bool {
  @paid.size == market.demands.size
    and @earned.size == market.supplies.size
    // What borrowers pay is what lenders earn.
    and @paid.sum() == @earned.sum()
    // Usage pays only on what it borrowed, and that still costs no more than list price.
    and (every at, demand in market.demands { @paid[at] <= demand.borrowed.savings() })
    // A commitment earns nothing unless it's lent, and for a fee.
    and every at, supply in market.supplies { @earned[at] == 0 or supply.is_lent_for_a_fee() }
}

// The commitments of one reach that were lent, and the loans that they made together. Each `at` is
// a position in a Market.
data Lending { lenders: List<Lender> = [], borrowers: List<Borrower> = [] }
data Lender { at: Size, amount: Nanos, fee: Nanos }
data Borrower { at: Size, loan: Loan }

// Unless `premium` is 0, the market's demands have to have kept their loans.
pub fn Premiums.of(market: Market, premium: Premium) -> Premiums {
  claim result.fits(market)
  claim if premium == 0 { result.paid.sum() == 0 }

  var paid = List<Nanos>.filled(market.demands.size, 0)
  var earned = List<Nanos>.filled(market.supplies.size, 0)
  if premium == 0 { return Premiums { paid, earned } }

  lendings = find_lendings(market)
  for _, lending in lendings {
    invariant paid.sum() == earned.sum()
    invariant every at, amount in paid {
      amount <= savings_in(lendings.entry_list(), at) - savings_in(_rest.entry_list(), at)
    }

    invariant every at, supply in market.supplies { earned[at] == 0 or supply.is_lent_for_a_fee() }

    (payments, earnings) = lending.premiums(premium)
    spec before = paid
    for k, borrower in lending.borrowers {
      invariant every at, amount in paid {
        amount <= before[at] + savings_of(lending.borrowers[..k], at)
      }

      paid[borrower.at] += payments[k]
    }

    for k, lender in lending.lenders { earned[lender.at] += earnings[k] }
  }

  Premiums { paid, earned }
}

// Returns what the demand at this position saved by these loans.
spec fn savings_of(borrowers: [Borrower], at: Int) -> Int {
  borrowers.sum(borrower => if borrower.at == at { borrower.loan.covered.savings() } else { 0 })
}

spec fn savings_in(lendings: [MapEntry<Reach, Lending>], at: Int) -> Int {
  lendings.sum(entry => savings_of(entry.value.borrowers, at))
}

fn find_lendings(market: Market) -> Map<Reach, Lending> {
  claim every at, demand in market.demands {
    savings_in(result.entry_list(), at) <= demand.borrowed.savings()
  }

  claim every _, lending in result {
    every lender in lending.lenders {
      lender.fee == 0
        or (market.supplies.get(lender.at) is some(supply) and supply.is_lent_for_a_fee())
    }
  }

  var lendings = Map<Reach, Lending>()
  for at, supply in market.supplies {
    if supply.lent == 0 { continue }
    lender = Lender { at, amount: supply.lent, fee: supply.lent_fee() }
    lendings.get_or_insert(supply.reach, Lending {}).lenders.push(lender)
  }

  for at, demand in market.demands {
    invariant every j, other in market.demands {
      savings_in(lendings.entry_list(), j) <= if j < at { other.borrowed.savings() } else { 0 }
    }

    spec before = lendings
    for k, loan in demand.loans {
      invariant every j: Size {
        savings_in(lendings.entry_list(), j)
          == savings_in(before.entry_list(), j)
            + if j == at { demand.loans[..k].sum(done => done.covered.savings()) } else { 0 }
      }

      lendings[loan.reach].borrowers.push(Borrower { at, loan })
    }
  }

  lendings
}

// Returns the premium that each borrower pays, and that each lender earns. It's what the same trade
// comes to with the premium added to each fee, less what it came to without. So, like a fee, it's
// held to list price for each commitment by itself.
fn Lending.premiums(self, premium: Premium) -> (List<Nanos>, List<Nanos>) {
  claim result.0.size == @borrowers.size and result.1.size == @lenders.size
  claim result.0.sum() == result.1.sum()
  claim every k, borrower in @borrowers { result.0[k] <= borrower.loan.covered.savings() }
  claim every k, lender in @lenders { lender.fee > 0 or result.1[k] == 0 }

  at_list = @borrowers.map(borrower => {
    Lot { amount: borrower.loan.amount, price: u64(borrower.loan.covered.list_cost) }
  })

  at_fees = @lenders.map(lender => Lot { amount: lender.amount, price: u64(lender.fee) })
  at_premium = @lenders.map(lender => {
    Lot { amount: lender.amount, price: with_premium(lender.fee, premium) }
  })

  owed = rises(@borrowers.map(borrower => borrower.loan.covered.paid), trade(at_list, at_premium))
  due = rises(trade(at_fees, at_list), trade(at_premium, at_list))

  // Rounding can leave the two sides a few billionths apart.
  total = min(owed.sum(), due.sum())
  (split(total, owed), split(total, due))
}

fn with_premium(fee: Nanos, premium: Premium) -> u64 {
  u64(fee) + u64(fee.mul_div(premium.units, full_price, :half_even) else never)
}

// Returns how much each price rose. One that didn't may have been rounded up before, and down
// after.
fn rises(before: [Nanos], after: [Nanos]) -> List<Nanos> {
  List.filled_by(before.size, k => max(after[k] - before[k], 0))
}
