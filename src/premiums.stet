// Works out what borrowers pay lenders on top of an hour's prices. It only reads an hour that's
// been settled, so a premium can't change who gets a discount.
import ./coverage { Loan, Reach, full_price }
import ./inputs { Premium }
import ./pools { Market }
import ./rates { Lot, trade }
import ./shares { Nanos, split }

// The premium that each of a Market's demands paid, and that each of its supplies earned.
pub data Premiums { paid: List<Nanos>, earned: List<Nanos> }

// The commitments of one reach that were lent, and the loans that they made together. Each `at` is
// a position in a Market.
data Lending { lenders: List<Lender> = [], borrowers: List<Borrower> = [] }
data Lender { at: Size, amount: Nanos, fee: Nanos }
data Borrower { at: Size, loan: Loan }

pub fn Premiums.of(market: Market, premium: Premium) -> Premiums {
  var paid = List<Nanos>.filled(market.demands.size, 0)
  var earned = List<Nanos>.filled(market.supplies.size, 0)
  if premium == 0 { return Premiums { paid, earned } }

  for _, lending in find_lendings(market) {
    (payments, earnings) = lending.premiums(premium)
    for k, borrower in lending.borrowers { paid[borrower.at] += payments[k] }
    for k, lender in lending.lenders { earned[lender.at] += earnings[k] }
  }

  Premiums { paid, earned }
}

fn find_lendings(market: Market) -> Map<Reach, Lending> {
  var lendings = Map<Reach, Lending>()
  for at, supply in market.supplies {
    if supply.lent == 0 { continue }
    lender = Lender { at, amount: supply.lent, fee: supply.lent_fee() }
    lendings.get_or_insert(supply.reach, Lending {}).lenders.push(lender)
  }

  for at, demand in market.demands {
    for loan in demand.loans { lendings[loan.reach].borrowers.push(Borrower { at, loan }) }
  }

  lendings
}

// Returns the premium that each borrower pays, and that each lender earns. It's what the same trade
// comes to with the premium added to each fee, less what it came to without. So, like a fee, it's
// held to list price for each commitment by itself.
fn Lending.premiums(self, premium: Premium) -> (List<Nanos>, List<Nanos>) {
  at_list = @borrowers.map(borrower => {
    Lot { amount: borrower.loan.amount, price: u64(borrower.loan.covered.list_cost) }
  })

  at_fees = @lenders.map(lender => Lot { amount: lender.amount, price: u64(lender.fee) })
  at_premium = @lenders.map(lender => {
    Lot { amount: lender.amount, price: with_premium(lender.fee, premium) }
  })

  owed = rises(@borrowers.map(borrower => borrower.loan.covered.paid), trade(at_list, at_premium))
  due = rises(trade(at_fees, at_list), trade(at_premium, at_list))

  // Rounding can leave the two sides a few billionths apart.
  total = min(owed.sum(), due.sum())
  (split(total, owed), split(total, due))
}

fn with_premium(fee: Nanos, premium: Premium) -> u64 {
  u64(fee) + u64(fee.mul_div(premium.units, full_price, :half_even) else never)
}

// Returns how much each price rose. One that didn't may have been rounded up before, and down
// after.
fn rises(before: [Nanos], after: [Nanos]) -> List<Nanos> {
  List.filled_by(before.size, k => max(after[k] - before[k], 0))
}
