// The terms that the ledger's claims use. Nothing here runs.
part of ledger

// Returns what a team has run of a family in an hour.
spec fn Ledger.used(self, hour: Hour, team: Text, family: Size) -> Used {
  number = @teams.find(team) else return Used {}
  @hours.get(hour)?.by_team_and_family.get((number, family)) else Used {}
}

// Returns the list cost of all of a team's usage.
spec fn Ledger.list_cost_of(self, team: Text) -> Int {
  number = @teams.find(team) else return 0
  team_list_cost(@hours, number)
}

spec fn team_list_cost(hours: Map<Hour, HourOfUsage>, team: Int) -> Int {
  hours.entry_list().sum(entry => entry.value.list_cost_of(team))
}

// Returns the fees of all of a team's commitments, for their hours in the period.
spec fn Ledger.fees_of(self, team: Text) -> Int {
  number = @teams.find(team) else return 0
  team_fees(@holdings, number)
}

spec fn team_fees(holdings: [Holding], team: Int) -> Int {
  holdings.sum(holding => if holding.team == team { holding.fees } else { 0 })
}

// True if this is `before`, with perhaps more teams.
spec fn Ledger.follows(self, before: Ledger) -> Bool {
  @period == before.period
    and identical(@prices, before.prices)
    and identical(@cards, before.cards)
    and every team: Text {
      before.teams.find(team) is none or @teams.find(team) == before.teams.find(team)
    }
}

// True if this is `before` with one more commitment, and the same usage.
spec fn Ledger.has_added(self, purchase: Purchase, before: Ledger) -> Bool {
  (buyer, term, hourly_fee) = match purchase {
    :plain(commitment) => (commitment.team, commitment.term, commitment.hourly_fee.units)
    :on_card(commitment) => (commitment.team, commitment.term, commitment.hourly_fee.units)
  }

  in_force = term.hours_shared_with(before.period)

  // It's held once, as it was bought, whatever its fee.
  is_held = @holdings.last() is some(holding)
    and @holdings == before.holdings + [holding]
    and @teams.find(buyer) == holding.team
    and holding.term == term
    and holding.hourly_fee == hourly_fee
    and is_benefit_of(purchase, @prices, @cards, holding.reach, holding.capacity)

  @follows(before)
    and identical(@hours, before.hours)
    and (if in_force > 0 { is_held } else { @holdings == before.holdings })
    // Its fees go to the team that bought it, and to no other.
    and (every team: Text {
      @fees_of(team) == before.fees_of(team) + if team == buyer { hourly_fee * in_force } else { 0 }
    })
    and every team: Text { @list_cost_of(team) == before.list_cost_of(team) }
}

// True if there's one market for each hour that has usage, and it settles that hour.
spec fn Ledger.is_settled_by(self, markets: [Market]) -> Bool {
  markets.size == @hours.size and every at, market in markets {
    settles(market, @hours.entry_list()[at], @holdings, @ranks(), @cards.by_number(@prices))
  }
}

// True if this is the account of the team with this name and rank. It has all of that team's usage
// and fees, and that team's postings from these markets, and nothing else.
spec fn Ledger.explains(self, account: Account, team: Text, rank: Int, markets: [Market]) -> Bool {
  account.list_cost == @list_cost_of(team)
    and account.is_within_list_price()
    and account.wasted <= @fees_of(team)
    and has_fair_premiums(account, rank, markets)
    and every column: Column {
      account.amount(column)
        == postings(markets, rank, column) + if column is :wasted { @fees_of(team) } else { 0 }
    }
}

// True if the team's premium leaves what it borrowed at or below list price, and it earned none
// unless it lent for a fee.
spec fn has_fair_premiums(account: Account, rank: Int, markets: [Market]) -> Bool {
  account.premium_paid <= account.borrowed_savings
    and (account.premium_earned == 0 or any market in markets { lends(market.supplies, rank) })
}

spec fn postings(markets: [Market], rank: Int, column: Column) -> Int {
  markets.sum(market => posting(market, rank, column))
}
