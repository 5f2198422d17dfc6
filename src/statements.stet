// What each team is charged, in whole cents.
import ./accounts { Account }
import ./cents { Usd, is_nearest, is_rounding_of, nearest, round_to_total }
import ./shares { Nanos }

pub data Charge {
  list_cost: Usd,         // The usage at list price, for comparison.
  on_demand: Usd,         // Usage that had no discount.
  own: Usd,               // Usage that the team's own commitments covered.
  borrowed: Usd,          // Usage that other teams' commitments covered.
  wasted: Usd,            // Fees of the team's own commitments that no usage paid for.
  cost: Usd,              // What the team owes: the four above, less any premium that it earned.
  borrowed_savings: Usd,  // How much less than list price the borrowed usage cost.
}

pub data TeamCharge { team: Text, charge: Charge }

// `bill` is what the company owes: every fee, and list price for the usage that had no discount.
pub data Statement { teams: List<TeamCharge>, bill: Usd }

// The same with a premium on borrowing, which is part of a borrower's `borrowed`. These are types
// of their own, since a program that names every field of the others has to keep compiling.
pub data PremiumCharge { team: Text, charge: Charge, premium_earned: Usd }
pub data PremiumStatement { teams: List<PremiumCharge>, bill: Usd }

pub spec fn Charge.adds_up(self) -> Bool { @on_demand + @own + @borrowed + @wasted == @cost }

pub spec fn Statement.adds_up(self) -> Bool {
  @teams.sum(row => row.charge.cost) == @bill and every row in @teams { row.charge.adds_up() }
}

pub spec fn PremiumCharge.adds_up(self) -> Bool {
  @charge.on_demand + @charge.own + @charge.borrowed + @charge.wasted - @premium_earned
    == @charge.cost
}

pub spec fn PremiumStatement.adds_up(self) -> Bool {
  @teams.sum(row => row.charge.cost) == @bill and every row in @teams { row.adds_up() }
}

// True if each figure is the account's own, in cents.
internal spec fn Charge.shows(self, account: Account) -> Bool {
  is_nearest(@list_cost.units, account.list_cost)
    and is_rounding_of(@on_demand.units, account.on_demand)
    and is_rounding_of(@own.units, account.own)
    and is_rounding_of(@borrowed.units, account.borrowed + account.premium_paid)
    and is_rounding_of(@wasted.units, account.wasted)
    and is_rounding_of(@cost.units, account.exact_cost())
    and is_nearest(@borrowed_savings.units, account.borrowed_savings - account.premium_paid)
}

internal spec fn PremiumCharge.shows(self, account: Account) -> Bool {
  @charge.shows(account) and is_rounding_of(@premium_earned.units, account.premium_earned)
}

// Rounds the accounts of these teams, whose costs come to `bill`.
internal fn PremiumStatement.of(
  teams: [Text],
  accounts: [Account],
  bill: Nanos,
) -> PremiumStatement {
  require teams.size == accounts.size
  proved require accounts.sum(account => account.exact_cost()) == bill
  claim result.adds_up()
  claim is_nearest(result.bill.units, bill)
  claim result.teams.size == accounts.size
  claim every at, row in result.teams { row.team == teams[at] and row.shows(accounts[at]) }

  bill_cents = nearest(bill)
  costs = round_to_total(accounts.map(account => account.cost()), bill_cents)
  PremiumStatement {
    teams: List.filled_by(teams.size, at => round_account(teams[at], accounts[at], costs[at])),
    bill: Usd.units(bill_cents),
  }
}

fn round_account(team: Str, account: Account, cost_cents: Int) -> PremiumCharge {
  proved require is_rounding_of(cost_cents, account.exact_cost())
  claim result.adds_up() and result.charge.cost.units == cost_cents and result.shows(account)
  claim result.team == team

  exact: [Int; 5] = [
    account.on_demand,
    account.own,
    account.borrowed + account.premium_paid,
    account.wasted,
    -account.premium_earned,
  ]
  parts = round_to_total(exact, cost_cents)
  charge = Charge {
    list_cost: Usd.units(nearest(account.list_cost)),
    on_demand: Usd.units(parts[0]),
    own: Usd.units(parts[1]),
    borrowed: Usd.units(parts[2]),
    wasted: Usd.units(parts[3]),
    cost: Usd.units(cost_cents),
    borrowed_savings: Usd.units(nearest(account.borrowed_savings - account.premium_paid)),
  }

  PremiumCharge { team, charge, premium_earned: Usd.units(-parts[4]) }
}

// Returns the same figures as a Statement. That has no place for a premium, so none may be earned.
internal fn PremiumStatement.without_premium(self) -> Statement {
  proved require every row in @teams { row.premium_earned == 0 }
  claim if @adds_up() { result.adds_up() }

  Statement {
    teams: @teams.map(row => TeamCharge { team: row.team, charge: row.charge }),
    bill: @bill,
  }
}

// Returns the sum of the teams' charges.
pub fn Statement.total(self) -> Charge { total_of(@teams.map(row => row.charge)) }

// Returns the sum of the teams' charges.
pub fn PremiumStatement.total(self) -> Charge { total_of(@teams.map(row => row.charge)) }

pub fn PremiumStatement.total_premium_earned(self) -> Usd { @teams.sum(row => row.premium_earned) }

fn total_of(charges: [Charge]) -> Charge {
  Charge {
    list_cost: charges.sum(charge => charge.list_cost),
    on_demand: charges.sum(charge => charge.on_demand),
    own: charges.sum(charge => charge.own),
    borrowed: charges.sum(charge => charge.borrowed),
    wasted: charges.sum(charge => charge.wasted),
    cost: charges.sum(charge => charge.cost),
    borrowed_savings: charges.sum(charge => charge.borrowed_savings),
  }
}
