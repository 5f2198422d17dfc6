// Each team's exact costs, added up over the hours.
import ./coverage { Demand }
import ./pools { Market }
import ./shares { Nanos }

pub data Account {
  list_cost: Nanos = 0,         // Its usage at list price.
  on_demand: Nanos = 0,         // The part of that which had no discount.
  own: Nanos = 0,               // What it paid to use its own commitments.
  borrowed: Nanos = 0,          // What it paid to use those of other teams.
  borrowed_savings: Nanos = 0,  // How much less that was than list price.
  wasted: Nanos = 0,            // The fees of its commitments that no usage paid for.
}

pub fn Account.cost(self) -> Nanos { @on_demand + @own + @borrowed + @wasted }

// Returns what the accounts pay toward commitments, whether used or wasted.
pub spec fn fees_carried(accounts: [Account]) -> Int {
  accounts.sum(account => account.own + account.borrowed + account.wasted)
}

// Adds an hour whose commitments have been applied. Their fees have to be in `wasted` already,
// since a fee is waste until usage pays for it.
pub fn post(edit accounts: [Account], market: Market) {
  claim fees_carried(accounts) == fees_carried(old accounts) + market.imbalance()

  for demand in market.demands { accounts[demand.team].add_usage(demand) }
  for supply in market.supplies { accounts[supply.team].wasted -= supply.earned }
}

fn Account.add_usage(edit self, demand: Demand) {
  @list_cost += demand.list_cost
  @on_demand += demand.uncovered()
  @own += demand.own.paid
  @borrowed += demand.borrowed.paid
  @borrowed_savings += demand.borrowed.list_cost - demand.borrowed.paid
}
