// Settles each of the ledger's hours, and posts it to the teams' accounts.
part of ledger

// Each team's account before it's rounded to cents, in the order of the teams' names. The
// proofs also keep the markets that were posted to them, one for each hour that had usage.
internal data Books { accounts: List<Account>, markets: ProofOnly<List<Market>> }

internal fn Ledger.books(self, premium: Premium = 0) -> Books {
  claim fees_carried(result.accounts) == @holdings.sum(holding => holding.fees)
  claim premium_imbalance(result.accounts) == 0
  claim if premium == 0 {
    every account in result.accounts { account.has_premiums_of(Account {}) }
  }

  claim @is_settled_by(result.markets)

  // Each market is worked out from the ledger alone, whatever the premium's size.
  claim every at, market in result.markets {
    seen = @hours.entry_list()[at]
    identical(
      market,
      settle_hour(
        @holdings_by_id(),
        seen.key,
        seen.value,
        @ranks(),
        @cards.by_number(@prices),
        premium > 0,
      ),
    )
  }

  claim result.accounts.sum(account => account.on_demand)
    == result.markets.sum(market => undiscounted(market))
  claim result.accounts.size == @teams.size() and every rank, team in @teams.sorted_names() {
    @explains(result.accounts[rank], team, rank, result.markets)
  }

  ranks = @ranks()
  cards = @cards.by_number(@prices)
  holdings = @holdings_by_id()

  var accounts = opening_accounts(holdings, ranks)
  spec opening = accounts

  // An hour with no usage needs no visit, since its fees stay wasted.
  spec var markets: [Market] = []
  for hour, usage in @hours {
    invariant fees_carried(accounts) == @holdings.sum(holding => holding.fees)
    invariant accounts.sum(account => account.on_demand) == markets.sum(done => undiscounted(done))
    invariant if premium == 0 {
      every account in accounts { account.has_premiums_of(Account {}) }
    }

    invariant is_posted(accounts, opening, markets)
    invariant markets.size + _rest.size() == @hours.size
    invariant identical(_rest.entry_list(), @hours.entry_list()[markets.size..])
    invariant every at, done in markets {
      settles(done, @hours.entry_list()[at], @holdings, ranks, cards)
    }

    invariant every at, done in markets {
      seen = @hours.entry_list()[at]
      identical(done, settle_hour(holdings, seen.key, seen.value, ranks, cards, premium > 0))
    }

    market = settle_hour(holdings, hour, usage, ranks, cards, keeps_loans: premium > 0)
    spec before = accounts
    post(edit accounts, market)
    post_premiums(edit accounts, market, Premiums.of(market, premium))
    proof one_more_posted(accounts, before, opening, markets, market)

    spec entry = @hours.entry_list()[markets.size]
    prove entry.key == hour and identical(entry.value, usage)
    proof same_offers(holdings, @holdings, hour, ranks)
    prove settles(market, entry, @holdings, ranks, cards)
    spec markets += [market]
  }

  prove every rank, team in @teams.sorted_names() {
    @explains(accounts[rank], team, rank, markets)
  } by {
    explained(self, holdings, ranks, cards, markets, opening[rank], accounts[rank], team, rank)
  }

  Books { accounts, markets: proof_only(markets) }
}

fn Ledger.holdings_by_id(self) -> List<Holding> { @holdings.sorted_by(holding => holding.id[..]) }

// Returns the accounts as they'd be with no usage, when every fee is its purchaser's waste.
fn opening_accounts(holdings: [Holding], ranks: Ranks) -> List<Account> {
  claim result.size == ranks.teams.size
  claim fees_carried(result) == holdings.sum(holding => holding.fees)
  claim result.sum(account => account.on_demand) == 0 and premium_imbalance(result) == 0
  claim every rank, account in result { is_opening(account, ranked_fees(holdings, ranks, rank)) }

  var accounts = List.filled(ranks.teams.size, Account {})
  for holding in holdings { accounts[ranks.teams[holding.team]].wasted += holding.fees }

  accounts
}

fn Ledger.ranks(self) -> Ranks {
  // No two teams share a rank, and no two families do.
  claim @teams.is_ranking(@teams.sorted_names(), result.teams)
  claim every j in 0..result.families.size {
    every i in 0..j { result.families[i] != result.families[j] }
  }

  Ranks { teams: @teams.ranks(), families: @prices.family_ranks() }
}

// A premium only moves money between teams. The bill is the same at any premium, and so is each
// hour's sharing, and all else in each team's account. At 0 no loans are kept, and that this
// changes nothing else is only tested.
pub proof fn only_moves_money(ledger: Ledger, a: Premium, b: Premium) {
  require a > 0, b > 0
  claim if ledger.books(a) returns at_a and ledger.books(b) returns at_b {
    identical(at_a.markets, at_b.markets) and every rank, account in at_a.accounts {
      account.without_premiums() == at_b.accounts[rank].without_premiums()
    }
  }

  claim if ledger.statement_with_premium(a) returns at_a
      and ledger.statement_with_premium(b) returns at_b {
    at_a.bill == at_b.bill
  }
}
