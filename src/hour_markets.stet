// Builds one hour's Market from the ledger's commitments and usage, and settles it.
import ./calendar { Hour }
import ./cards { Card }
import ./coverage { Demand, Reach, Supply }
import ./holdings { Holding }
import ./pools { Market }
import ./rounds
import ./rules { Offer, UsageLine, keeps_every_rule, offers, usage_lines }
import ./shares { Nanos }

// What ran in one hour, by the numbers of the team and the family. `units` is the total.
pub data HourOfUsage { by_team_and_family: Map<(Size, Size), Used> = Map(), units: Nanos = 0 }
pub data Used { units: Nanos = 0, list_cost: Nanos = 0 }

pub spec fn HourOfUsage.list_cost_of(self, team: Int) -> Int {
  @by_team_and_family.entry_list()
    .sum(entry => if entry.key.0 == team { entry.value.list_cost } else { 0 })
}

// Rounding depends on the order of a Market's lists. They're sorted by these, so that the order of
// the input can't move a cent.
pub data Ranks { teams: List<Size>, families: List<Size> }

// Applies an hour's commitments to its usage.
pub fn settle_hour(
  holdings: [Holding],
  hour: Hour,
  usage: HourOfUsage,
  ranks: Ranks,
  cards: [Card],
  keeps_loans: Bool,
) -> Market {
  var market = Market {
    supplies: supplies(holdings, hour, ranks),
    demands: demands(usage, ranks, keeps_loans),
  }

  rounds.apply(edit market, cards)
  market
}

// Returns the commitments that are in force in this hour, each with its full capacity.
fn supplies(holdings: [Holding], hour: Hour, ranks: Ranks) -> List<Supply> {
  claim result.sum(supply => supply.earned) == 0
  claim every supply in result { supply.spare() == supply.capacity and supply.earned == 0 }

  // An hour has just the capacity that was bought for it, whatever other hours left unused.
  claim result.sum(supply => supply.capacity)
    == holdings.sum(holding => if holding.term.has(hour) { holding.capacity } else { 0 })

  claim offers(result) == offers_in(holdings, hour, ranks)

  var found = List<Supply>()
  for holding in holdings {
    if not holding.term.has(hour) or holding.capacity == 0 { continue }
    reach: Reach = if holding.reach is :family(number) {
      :family(ranks.families[number])
    } else {
      holding.reach
    }

    found.push(Supply.new(ranks.teams[holding.team], reach, holding.capacity, holding.hourly_fee))
  }

  found
}

fn demands(usage: HourOfUsage, ranks: Ranks, keeps_loans: Bool) -> List<Demand> {
  claim result.sum(demand => demand.paid()) == 0
  claim every demand in result { demand.is_untouched() }
  claim is_permutation(usage_lines(result), lines_in(usage, ranks))

  var found = List<Demand>()
  for (team, family), used in usage.by_team_and_family {
    found.push(
      Demand.new(ranks.teams[team], ranks.families[family], used.units, used.list_cost, keeps_loans)
    )
  }

  found.sort_by(demand => (demand.team, demand.family))
  found
}

// True if the market has just this hour's usage and commitments, and keeps the rules.
pub spec fn settles(
  market: Market,
  hour: MapEntry<Hour, HourOfUsage>,
  holdings: [Holding],
  ranks: Ranks,
  cards: [Card],
) -> Bool {
  is_permutation(usage_lines(market.demands), lines_in(hour.value, ranks))
    and is_permutation(offers(market.supplies), offers_in(holdings, hour.key, ranks))
    and keeps_every_rule(market, cards)
}

pub spec fn lines_in(usage: HourOfUsage, ranks: Ranks) -> [UsageLine] {
  usage.by_team_and_family.entry_list().map(entry => UsageLine {
    team: rank_of(entry.key.0, ranks.teams),
    family: rank_of(entry.key.1, ranks.families),
    units: entry.value.units,
    list_cost: entry.value.list_cost,
  })
}

// Returns an offer for each holding that's in force in the hour, and has anything to give.
pub spec fn offers_in(holdings: [Holding], hour: Hour, ranks: Ranks) -> [Offer] {
  holdings.filter(holding => holding.term.has(hour) and holding.capacity > 0).map(holding => Offer {
    team: rank_of(holding.team, ranks.teams),
    reach: ranked(holding.reach, ranks),
    capacity: holding.capacity,
    fee: holding.hourly_fee,
  })
}

spec fn ranked(reach: Reach, ranks: Ranks) -> Reach? {
  if reach is :family(number) { Reach.family(try ranks.families.get(number)) } else { reach }
}

pub spec fn rank_of(number: Size, ranks: [Size]) -> Int {
  if number < ranks.size { ranks[number] } else { -1 }
}

// Sorting the holdings changes nothing but the order of an hour's offers.
pub proof fn same_offers(a: [Holding], b: [Holding], hour: Hour, ranks: Ranks) {
  require is_permutation(a, b)
  claim is_permutation(offers_in(a, hour, ranks), offers_in(b, hour, ranks))
}
