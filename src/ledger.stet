// The library's front door. Make a Ledger for a billing period, add commitments and usage in any
// order, and ask for its statement.
part ledger_books, ledger_terms, proofs/ledger

import ./accounts {
  Account, Column, costs_add_up, fees_carried, lends, post, post_premiums, posting,
  premium_imbalance, undiscounted, usage_total,
}
import ./calendar { Hour, Period }
import ./cards { Card, RateCards }
import ./cents { is_nearest, nanos_per_cent }
import ./holdings { Allowance, Holding, is_benefit_of }
import ./hour_markets {
  HourOfUsage, Ranks, Used, lines_in, rank_of, same_offers, settle_hour, settles,
}
import ./inputs { CardCommitment, CardProblem, Commitment, Premium, Problem, Purchase, Usage }
import ./numbering { Numbering }
import ./pools { Market }
import ./premiums { Premiums }
import ./prices { PriceList }
import ./rules { usage_lines }
import ./size_limit { Totals }
import ./statements { PremiumStatement, Statement }

pub type Ledger {
  period: Period,
  internal readonly prices: PriceList,
  internal readonly cards: RateCards,
  teams: Numbering<Text> = Numbering.new(),
  commitment_ids: Set<Text> = Set(),
  internal readonly holdings: List<Holding> = [],
  hours: Map<Hour, HourOfUsage> = Map(),
  totals: Totals = Totals.new(),
}
  claim every holding in @holdings {
    holding.team < @teams.size()
      and holding.fees == holding.hourly_fee * holding.term.hours_shared_with(@period)
  }
  claim every hour, usage in @hours {
    @period.has(hour) and every key, _ in usage.by_team_and_family { key.0 < @teams.size() }
  }

pub fn Ledger.new(
  period: Period,
  take prices: PriceList,
  take cards: RateCards = RateCards.new(),
) -> Ledger {
  claim result.period == period and identical(result.prices, prices)
  claim identical(result.cards, cards)
  claim result.holdings.is_empty() and result.hours.size == 0

  Ledger { period, prices, cards }
}

// A commitment that's refused leaves the ledger as it was.
pub fn Ledger.add_commitment(edit self, commitment: Commitment) fails Problem {
  claim if fails { identical(self, old self) } else { @has_added(:plain(commitment), old self) }

  @add_purchase(:plain(commitment)) catch CardProblem(_) { panic("it names no card") }
}

// Adds a spend commitment that has one of the ledger's rate cards. No other commitment of either
// sort may have its id. One that's refused leaves the ledger as it was.
pub fn Ledger.add_card_commitment(edit self, commitment: CardCommitment)
    fails Problem | CardProblem {
  claim if fails { identical(self, old self) } else { @has_added(:on_card(commitment), old self) }

  @add_purchase(:on_card(commitment))
}

// Adds a commitment of either sort. It's inline, so that going through a Purchase costs no time.
internal inline fn Ledger.add_purchase(edit self, purchase: Purchase) fails Problem | CardProblem {
  claim if fails { identical(self, old self) } else { @has_added(purchase, old self) }

  :plain(Commitment { id, team, term, hourly_fee, .. })
    | :on_card(CardCommitment { id, team, term, hourly_fee, .. }) = purchase

  proof nothing_is_unnumbered(self)
  if @commitment_ids.has(id) { fail Problem.repeated_commitment(id) }

  // One that has expired may be for a machine that no longer has a price, or a withdrawn card.
  hours = term.hours_shared_with(@period)
  if hours > 0 {
    Allowance { reach, capacity, most_covered } = Allowance.of(purchase, @prices, @cards)
    fees = size_limit.product(hourly_fee.units, hours)
    @totals = @totals.with_commitment(fees, most_covered)
    @holdings.push(Holding {
      id,
      team: @teams.number(team),
      term,
      reach,
      capacity,
      hourly_fee: hourly_fee.units,
      fees,
    })
  }

  _ = @commitment_ids.add(id)
}

// Usage of the same team, machine and hour adds up. Usage that's refused leaves the ledger as it
// was.
pub fn Ledger.add_usage(edit self, usage: Usage) fails Problem {
  claim if fails { identical(self, old self) }
  claim @follows(old self) and @holdings == old @holdings

  // It's counted once, under its own hour, team and family.
  claim if succeeds {
    @prices.load(usage.machine, usage.quantity) returns added and every hour: Hour {
      every team: Text {
        every family: Size {
          now = @used(hour, team, family)
          before = (old self).used(hour, team, family)
          if hour == usage.hour
              and team == usage.team
              and family == added.family
              and added.list_cost > 0 {
            now.units == before.units + added.units
              and now.list_cost == before.list_cost + added.list_cost
          } else {
            now == before
          }
        }
      }
    }
  }

  claim if succeeds {
    @prices.load(usage.machine, usage.quantity) returns added and every team: Text {
      @list_cost_of(team)
        == (old self).list_cost_of(team) + if team == usage.team { added.list_cost } else { 0 }
    }
  }

  claim every team: Text { @fees_of(team) == (old self).fees_of(team) }

  proof nothing_is_unnumbered(self)
  if not @period.has(usage.hour) { fail :outside_period }
  load = @prices.load(usage.machine, usage.quantity)
  totals = @totals.with_usage(load.list_cost)
  units = size_limit.sum(@hours.get(usage.hour)?.units else 0, load.units)

  team = @teams.number(usage.team)
  if load.list_cost == 0 { return }  // What's free mustn't use up a reservation.

  @totals = totals
  edit hour = @hours.get_or_insert(usage.hour, HourOfUsage {})
  hour.units = units
  edit used = hour.by_team_and_family.get_or_insert((team, load.family), Used {})
  used.units += load.units
  used.list_cost += load.list_cost

  spec earlier = (old @hours).get(usage.hour) else HourOfUsage {}
  prove every number: Size {
    @hours[usage.hour].list_cost_of(number)
      == earlier.list_cost_of(number) + if number == team { load.list_cost } else { 0 }
  }

  prove every number: Size {
    team_list_cost(@hours, number)
      == team_list_cost(old @hours, number) + if number == team { load.list_cost } else { 0 }
  }

  prove every other: Text { other == usage.team or @teams.find(other) != team }
}

// Applies the commitments to the usage, an hour at a time. Teams are listed by name.
pub fn Ledger.statement(self) -> Statement {
  spec books = @books()

  claim result.adds_up()

  // Each hour is settled once, and each team is shown its own part of those hours.
  claim @is_settled_by(books.markets)
  claim @teams.is_ranking(result.teams.map(row => row.team), @ranks().teams)
  claim result.teams.size == books.accounts.size and every rank, row in result.teams {
    row.charge.shows(books.accounts[rank])
      and @explains(books.accounts[rank], row.team, rank, books.markets)
  }

  // The bill is the fees in force, and list price for the usage that had no discount.
  claim is_nearest(
    result.bill.units,
    @holdings.sum(holding => holding.fees) + books.markets.sum(market => undiscounted(market)),
  )

  // Whatever other teams run or buy, mine is never charged for more waste than its own fees, nor
  // more in all than those fees and its usage at list price. Rounding adds less than a cent.
  claim every row in result.teams {
    (row.charge.wasted.units - 1) * nanos_per_cent < @fees_of(row.team)
      and (row.charge.cost.units - 1) * nanos_per_cent
        < @fees_of(row.team) + @list_cost_of(row.team)
  }

  @statement_with_premium(0).without_premium()
}

// The same, where a borrower pays `premium` percent more for what it borrows, up to list price, and
// the purchaser earns that.
pub fn Ledger.statement_with_premium(self, premium: Premium) -> PremiumStatement {
  spec books = @books(premium)

  claim result.adds_up()
  claim if premium == 0 {
    every row in result.teams { row.premium_earned == 0 }
  }

  // Each hour is settled once, and each team is shown its own part of those hours.
  claim @is_settled_by(books.markets)
  claim @teams.is_ranking(result.teams.map(row => row.team), @ranks().teams)
  claim result.teams.size == books.accounts.size and every rank, row in result.teams {
    row.shows(books.accounts[rank])
      and @explains(books.accounts[rank], row.team, rank, books.markets)
  }

  // No premium is in the bill.
  claim is_nearest(
    result.bill.units,
    @holdings.sum(holding => holding.fees) + books.markets.sum(market => undiscounted(market)),
  )

  // Whatever the premium, borrowing never loses my team money, and it's never charged more than its
  // own fees and its usage at list price.
  claim every row in result.teams {
    row.charge.borrowed_savings >= 0
      and (row.charge.wasted.units - 1) * nanos_per_cent < @fees_of(row.team)
      and (row.charge.cost.units - 1) * nanos_per_cent
        < @fees_of(row.team) + @list_cost_of(row.team)
  }

  accounts = @books(premium).accounts
  bill = @holdings.sum(holding => holding.fees) + accounts.sum(account => account.on_demand)

  // The search is very slow without this step.
  proof costs_add_up(accounts)
  PremiumStatement.of(@teams.sorted_names(), accounts, bill)
}
