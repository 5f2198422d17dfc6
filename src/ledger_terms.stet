// The terms that the ledger's claims use. Nothing here runs.
part of ledger

// Returns what a team has run of a family in an hour.
spec fn Ledger.used(self, hour: Hour, team: Text, family: Size) -> Used {
  number = @teams.find(team) else return Used {}
  @hours.get(hour)?.by_team_and_family.get((number, family)) else Used {}
}

// Returns the list cost of all of a team's usage.
spec fn Ledger.list_cost_of(self, team: Text) -> Int {
  number = @teams.find(team) else return 0
  team_list_cost(@hours, number)
}

spec fn team_list_cost(hours: Map<Hour, HourOfUsage>, team: Int) -> Int {
  hours.entry_list().sum(entry => entry.value.list_cost_of(team))
}

spec fn HourOfUsage.list_cost_of(self, team: Int) -> Int {
  @by_team_and_family.entry_list()
    .sum(entry => if entry.key.0 == team { entry.value.list_cost } else { 0 })
}

// Returns the fees of all of a team's commitments, for their hours in the period.
spec fn Ledger.fees_of(self, team: Text) -> Int {
  number = @teams.find(team) else return 0
  team_fees(@holdings, number)
}

spec fn team_fees(holdings: [Holding], team: Int) -> Int {
  holdings.sum(holding => if holding.team == team { holding.fees } else { 0 })
}

// True if this is `before`, with perhaps more teams.
spec fn Ledger.follows(self, before: Ledger) -> Bool {
  @period == before.period
    and identical(@prices, before.prices)
    and identical(@cards, before.cards)
    and every team: Text {
      before.teams.find(team) is none or @teams.find(team) == before.teams.find(team)
    }
}

// True if the holding has the commitment's own team, term, fee and benefit.
spec fn Ledger.holds(self, holding: Holding, commitment: Commitment) -> Bool {
  @teams.find(commitment.team) == holding.team
    and holding.term == commitment.term
    and holding.hourly_fee == commitment.hourly_fee.units
    and is_benefit_of(commitment, @prices, holding.reach, holding.capacity)
}

// The same for a commitment with a card, which has its fee to give in each hour.
spec fn Ledger.holds_on_card(self, holding: Holding, commitment: CardCommitment) -> Bool {
  @teams.find(commitment.team) == holding.team
    and holding.term == commitment.term
    and holding.hourly_fee == commitment.hourly_fee.units
    and holding.capacity == commitment.hourly_fee.units
    and holding.reach is :card(number)
    and @cards.find(commitment.card) == number
}

// A reservation covers `count` machines' units in their family. A spend commitment covers any
// family, up to the list cost that its fee would pay for at the discount.
spec fn is_benefit_of(
  commitment: Commitment,
  prices: PriceList,
  reach: Reach,
  capacity: Int,
) -> Bool {
  match commitment.benefit {
    :reservation(machine, count) => {
      prices.units_of(machine) is some(units)
        and reach is :family(family)
        and family == prices.family_of(machine)
        and capacity == units * count
    }
    :spend(discount) => {
      whole = 100 * 1_000_000_000
      reach is :anything
        and capacity == commitment.hourly_fee.units * whole / (whole - discount.units)
    }
  }
}

// True if there's one market for each hour that has usage, and it settles that hour.
spec fn Ledger.is_settled_by(self, markets: [Market]) -> Bool {
  markets.size == @hours.size and every at, market in markets {
    settles(market, @hours.entry_list()[at], @holdings, @ranks(), @cards.by_number(@prices))
  }
}

// True if the market has just this hour's usage and commitments, and keeps the rules.
spec fn settles(
  market: Market,
  hour: MapEntry<Hour, HourOfUsage>,
  holdings: [Holding],
  ranks: Ranks,
  cards: [Card],
) -> Bool {
  is_permutation(usage_lines(market.demands), lines_in(hour.value, ranks))
    and is_permutation(offers(market.supplies), offers_in(holdings, hour.key, ranks))
    and keeps_every_rule(market, cards)
}

spec fn lines_in(usage: HourOfUsage, ranks: Ranks) -> [UsageLine] {
  usage.by_team_and_family.entry_list().map(entry => UsageLine {
    team: rank_of(entry.key.0, ranks.teams),
    family: rank_of(entry.key.1, ranks.families),
    units: entry.value.units,
    list_cost: entry.value.list_cost,
  })
}

// Returns an offer for each holding that's in force in the hour, and has anything to give.
spec fn offers_in(holdings: [Holding], hour: Hour, ranks: Ranks) -> [Offer] {
  holdings.filter(holding => holding.term.has(hour) and holding.capacity > 0).map(holding => Offer {
    team: rank_of(holding.team, ranks.teams),
    reach: ranked(holding.reach, ranks),
    capacity: holding.capacity,
    fee: holding.hourly_fee,
  })
}

spec fn ranked(reach: Reach, ranks: Ranks) -> Reach? {
  if reach is :family(number) { Reach.family(try ranks.families.get(number)) } else { reach }
}

spec fn rank_of(number: Size, ranks: [Size]) -> Int {
  if number < ranks.size { ranks[number] } else { -1 }
}

// True if this is the account of the team with this name and rank. It has all of that team's usage
// and fees, and that team's postings from these markets, and nothing else.
spec fn Ledger.explains(self, account: Account, team: Text, rank: Int, markets: [Market]) -> Bool {
  account.list_cost == @list_cost_of(team)
    and account.is_within_list_price()
    and account.wasted <= @fees_of(team)
    and has_fair_premiums(account, rank, markets)
    and every column: Column {
      account.amount(column)
        == postings(markets, rank, column) + if column is :wasted { @fees_of(team) } else { 0 }
    }
}

// True if the team's premium leaves what it borrowed at or below list price, and it earned none
// unless it lent for a fee.
spec fn has_fair_premiums(account: Account, rank: Int, markets: [Market]) -> Bool {
  account.premium_paid <= account.borrowed_savings
    and (account.premium_earned == 0 or any market in markets { lends(market.supplies, rank) })
}

spec fn postings(markets: [Market], rank: Int, column: Column) -> Int {
  markets.sum(market => posting(market, rank, column))
}
