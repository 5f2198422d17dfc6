// The lemmas behind the ledger's claims, and the terms that only they need.
part of ledger

// A team that has no number yet has no usage and no fees.
proof fn nothing_is_unnumbered(ledger: Ledger) {
  claim team_list_cost(ledger.hours, ledger.teams.size()) == 0
  claim team_fees(ledger.holdings, ledger.teams.size()) == 0
}

spec fn ranked_fees(holdings: [Holding], ranks: Ranks, rank: Int) -> Int {
  holdings.sum(holding => if rank_of(holding.team, ranks.teams) == rank { holding.fees } else { 0 })
}

spec fn is_opening(account: Account, fees: Int) -> Bool {
  account.wasted == fees and account == Account { wasted: account.wasted }
}

// True if each account is its opening one, with these markets posted to it.
spec fn is_posted(accounts: [Account], opening: [Account], markets: [Market]) -> Bool {
  accounts.size == opening.size
    and every rank, account in accounts { has_postings(account, opening[rank], rank, markets) }
}

spec fn has_postings(account: Account, opening: Account, rank: Int, markets: [Market]) -> Bool {
  account.is_within_list_price()
    and account.wasted <= opening.wasted
    and has_fair_premiums(account, rank, markets)
    and every column: Column {
      account.amount(column) == opening.amount(column) + postings(markets, rank, column)
    }
}

proof fn one_more_posted(
  accounts: [Account],
  before: [Account],
  opening: [Account],
  markets: [Market],
  market: Market,
) {
  require is_posted(before, opening, markets), accounts.size == before.size
  require every rank, account in accounts {
    account.is_within_list_price()
      and account.follows_premiums(before[rank], market, rank)
      and every column: Column {
        account.amount(column) == before[rank].amount(column) + posting(market, rank, column)
      }
  }

  claim is_posted(accounts, opening, markets + [market])
}

// A team's demands in a market have the list cost that the ledger holds for it in that hour.
proof fn same_list_cost(market: Market, usage: HourOfUsage, ranks: Ranks, number: Int, rank: Int) {
  require is_permutation(usage_lines(market.demands), lines_in(usage, ranks))
  require every other: Size { (rank_of(other, ranks.teams) == rank) == (other == number) }
  claim posting(market, rank, :list_cost) == usage.list_cost_of(number)

  permutation_sum(
    usage_lines(market.demands),
    lines_in(usage, ranks),
    line => if line.team == rank { line.list_cost } else { 0 },
  )
}

proof fn same_list_costs(
  markets: [Market],
  hours: [MapEntry<Hour, HourOfUsage>],
  ranks: Ranks,
  number: Int,
  rank: Int,
) {
  require markets.size == hours.size
  require every at, market in markets {
    is_permutation(usage_lines(market.demands), lines_in(hours[at].value, ranks))
  }

  require every other: Size { (rank_of(other, ranks.teams) == rank) == (other == number) }
  claim postings(markets, rank, :list_cost) == hours.sum(hour => hour.value.list_cost_of(number))

  if markets.size > 0 {
    last = markets.size - 1
    same_list_costs(markets[..last], hours[..last], ranks, number, rank)
    same_list_cost(markets[last], hours[last].value, ranks, number, rank)
  }
}

// Turns what's known of a rank into what's claimed of the team that has it.
proof fn explained(
  ledger: Ledger,
  holdings: [Holding],
  ranks: Ranks,
  cards: [Card],
  markets: [Market],
  opening: Account,
  account: Account,
  team: Text,
  rank: Int,
) {
  require rank >= 0,
    ledger.teams.find(team) is some(number)
      and every other: Size { (rank_of(other, ranks.teams) == rank) == (other == number) }
  require is_permutation(holdings, ledger.holdings)
  require markets.size == ledger.hours.size
  require every at, market in markets {
    settles(market, ledger.hours.entry_list()[at], ledger.holdings, ranks, cards)
  }

  require is_opening(opening, ranked_fees(holdings, ranks, rank)),
    has_postings(account, opening, rank, markets)
  claim ledger.explains(account, team, rank, markets)

  if ledger.teams.find(team) is some(number) {
    same_list_costs(markets, ledger.hours.entry_list(), ranks, number, rank)
  }
}
