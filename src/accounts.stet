// Each team's exact costs, added up over the hours.
import ./coverage { Demand, Supply }
import ./pools { Market }
import ./premiums { Premiums }
import ./shares { Nanos }

pub data Account {
  list_cost: Nanos = 0,         // Its usage at list price.
  on_demand: Nanos = 0,         // The part of that which had no discount.
  own: Nanos = 0,               // What it paid to use its own commitments.
  borrowed: Nanos = 0,          // What it paid to use those of other teams.
  borrowed_savings: Nanos = 0,  // How much less that was than list price.
  wasted: Nanos = 0,            // The fees of its commitments that no usage paid for.
  premium_paid: Nanos = 0,      // What it paid on top of `borrowed`, out of `borrowed_savings`.
  premium_earned: Nanos = 0,    // What other teams paid on top for its commitments.
}

pub fn Account.cost(self) -> Int {
  @on_demand + @own + @borrowed + @premium_paid + @wasted - @premium_earned
}

// The same for claims, in which it can't overflow.
pub spec fn Account.exact_cost(self) -> Int {
  @on_demand + @own + @borrowed + @premium_paid + @wasted - @premium_earned
}

// Returns what the accounts pay toward commitments, whether used or wasted.
pub spec fn fees_carried(accounts: [Account]) -> Int {
  accounts.sum(account => account.own + account.borrowed + account.wasted)
}

// Returns how much more premium was paid than earned, which should always be 0.
pub spec fn premium_imbalance(accounts: [Account]) -> Int {
  accounts.sum(account => account.premium_paid - account.premium_earned)
}

pub proof fn costs_add_up(accounts: [Account]) {
  require premium_imbalance(accounts) == 0
  claim accounts.sum(account => account.exact_cost())
    == fees_carried(accounts) + accounts.sum(account => account.on_demand)
}

// True if the team's usage cost no more than list price, even without what borrowing saved.
pub spec fn Account.is_within_list_price(self) -> Bool {
  @on_demand + @own + @borrowed + @borrowed_savings <= @list_cost
}

pub spec fn Account.has_premiums_of(self, other: Account) -> Bool {
  @premium_paid == other.premium_paid and @premium_earned == other.premium_earned
}

pub spec fn Account.without_premiums(self) -> Account {
  Account { ..self, premium_paid: 0, premium_earned: 0 }
}

pub type Column = list_cost | on_demand | own | borrowed | borrowed_savings | wasted

pub spec fn Account.amount(self, column: Column) -> Int {
  match column {
    :list_cost => @list_cost
    :on_demand => @on_demand
    :own => @own
    :borrowed => @borrowed
    :borrowed_savings => @borrowed_savings
    :wasted => @wasted
  }
}

// Returns what an hour adds to a column of a team's account. Only the team's own usage adds to any
// column, and only what its own commitments earned comes off its waste.
pub spec fn posting(market: Market, team: Int, column: Column) -> Int {
  usage_total(market.demands, team, column)
    - if column is :wasted { earnings(market.supplies, team) } else { 0 }
}

pub spec fn usage_total(demands: [Demand], team: Int, column: Column) -> Int {
  demands.sum(demand => if demand.team == team { usage_amount(demand, column) } else { 0 })
}

spec fn usage_amount(demand: Demand, column: Column) -> Int {
  match column {
    :list_cost => demand.list_cost
    :on_demand => demand.list_cost - demand.own.list_cost - demand.borrowed.list_cost
    :own => demand.own.paid
    :borrowed => demand.borrowed.paid
    :borrowed_savings => demand.borrowed.list_cost - demand.borrowed.paid
    :wasted => 0
  }
}

pub spec fn earnings(supplies: [Supply], team: Int) -> Int {
  claim result >= 0

  supplies.sum(supply => if supply.team == team { supply.earned } else { 0 })
}

// True if the team has a commitment that was lent for a fee.
pub spec fn lends(supplies: [Supply], team: Int) -> Bool {
  any supply in supplies { supply.team == team and supply.is_lent_for_a_fee() }
}

// True if the hour's premiums took no more from the team than it saved by borrowing then, and gave
// it nothing unless it lent.
pub spec fn Account.follows_premiums(self, before: Account, market: Market, team: Int) -> Bool {
  @premium_paid <= before.premium_paid + posting(market, team, :borrowed_savings)
    and (@premium_earned == before.premium_earned or lends(market.supplies, team))
}

// Returns the list cost of the hour's usage that had no discount.
pub spec fn undiscounted(market: Market) -> Int { market.demands.sum(demand => demand.uncovered()) }

// Adds an hour whose commitments have been applied. Their fees have to be in `wasted` already,
// since a fee is waste until usage pays for it.
pub fn post(edit accounts: [Account], market: Market) {
  claim fees_carried(accounts) == fees_carried(old accounts) + market.imbalance()
  claim accounts.sum(account => account.on_demand)
    == (old accounts).sum(account => account.on_demand) + undiscounted(market)
  claim every team, account in accounts {
    every column: Column {
      account.amount(column) == (old accounts)[team].amount(column) + posting(market, team, column)
    }
  }

  claim every team, account in accounts {
    if (old accounts)[team].is_within_list_price() { account.is_within_list_price() }
  }

  claim premium_imbalance(accounts) == premium_imbalance(old accounts)
  claim every team, account in accounts { account.has_premiums_of((old accounts)[team]) }

  for at, demand in market.demands {
    invariant every team, account in accounts {
      every column: Column {
        account.amount(column)
          == (old accounts)[team].amount(column) + usage_total(market.demands[..at], team, column)
      }
    }

    accounts[demand.team].add_usage(demand)
  }

  spec charged = accounts
  for at, supply in market.supplies {
    invariant every team, account in accounts {
      every column: Column {
        account.amount(column)
          == charged[team].amount(column)
            - if column is :wasted { earnings(market.supplies[..at], team) } else { 0 }
      }
    }

    accounts[supply.team].wasted -= supply.earned
  }
}

// Adds the premiums of an hour that's been posted.
pub fn post_premiums(edit accounts: [Account], market: Market, premiums: Premiums) {
  proved require premiums.fits(market)
  claim premium_imbalance(accounts) == premium_imbalance(old accounts)
  claim fees_carried(accounts) == fees_carried(old accounts)
  claim accounts.sum(account => account.on_demand)
    == (old accounts).sum(account => account.on_demand)
  claim every team, account in accounts {
    account.without_premiums() == (old accounts)[team].without_premiums()
      and account.follows_premiums((old accounts)[team], market, team)
  }

  claim if premiums.paid.sum() == 0 {
    every team, account in accounts { account.has_premiums_of((old accounts)[team]) }
  }

  for at, demand in market.demands {
    invariant every team, account in accounts {
      account.premium_paid
        <= (old accounts)[team].premium_paid
          + usage_total(market.demands[..at], team, :borrowed_savings)
    }

    accounts[demand.team].premium_paid += premiums.paid[at]
  }

  for at, supply in market.supplies { accounts[supply.team].premium_earned += premiums.earned[at] }
}

fn Account.add_usage(edit self, demand: Demand) {
  claim every column: Column {
    @amount(column) == (old self).amount(column) + usage_amount(demand, column)
  }

  @list_cost += demand.list_cost
  @on_demand += demand.uncovered()
  @own += demand.own.paid
  @borrowed += demand.borrowed.paid
  @borrowed_savings += demand.borrowed.list_cost - demand.borrowed.paid
}
