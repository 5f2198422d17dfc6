// Spends the fees of the commitments that have cards. Those on one card give in proportion, so they
// pay into one purse, and are charged once at the end, however many discounts the card has.
import ./cards { Card }
import ./coverage { Demand, Route, Source, Supply, card_route }
import ./inputs { Number, Percent }
import ./pools { Market, give }
import ./shares { Nanos, split }

// The commitments on a card that one route leads from, by their positions in a Market, and the fee
// that each has unspent as the round begins. `funds` is the sum of those.
data Purse { card: Size, supplies: List<Size> = [], spares: List<Nanos> = [], funds: Nanos = 0 }

// What the usage that shares in proportion has in common.
data Tier { route: Route, card: Size, discount: Percent }

// Covers each team's usage from its own commitments with cards, or everyone's from what's spare.
pub fn run_card_round(edit market: Market, cards: [Card], source: Source) {
  purses = find_purses(market.supplies, source)
  tiers = find_tiers(market.demands, purses, cards, source)
  drawn = draw_tiers(edit market.demands, tiers, purses, cards, source)
  charge(edit market.supplies, purses, drawn, source)
}

fn find_purses(supplies: [Supply], source: Source) -> Map<Route, Purse> {
  var purses = Map<Route, Purse>()
  for at, supply in supplies {
    :card(card) = supply.reach else continue
    if supply.spare() == 0 { continue }
    edit purse = purses.get_or_insert(card_route(supply.team, card, source), Purse { card })
    purse.supplies.push(at)
    purse.spares.push(supply.spare())
    purse.funds += supply.spare()
  }

  purses
}

// Groups the positions of the usage that a purse could cover. Usage has a tier for each such card.
fn find_tiers(
  demands: [Demand],
  purses: Map<Route, Purse>,
  cards: [Card],
  source: Source,
) -> Map<Tier, List<Size>> {
  var funded = Set<Size>()
  for _, purse in purses { _ = funded.add(purse.card) }

  var tiers = Map<Tier, List<Size>>()
  for card in funded {
    for at, demand in demands {
      if demand.uncovered() == 0 { continue }
      discount = cards[card].discounts.get(demand.family) else continue
      route = card_route(demand.team, card, source)
      if purses.has(route) {
        tiers.get_or_insert(Tier { route, card, discount }, []).push(at)
      }
    }
  }

  tiers
}

// Tiers go in the order of these. Only those of different teams tie, and they don't compete.
fn Tier.priority(self, cards: [Card]) -> (Int, Int, Int) {
  (cards[@card].rows, -@discount.units, cards[@card].rank)
}

// Covers the tiers in turn, and returns how much was drawn from each purse.
fn draw_tiers(
  edit demands: [Demand],
  tiers: Map<Tier, List<Size>>,
  purses: Map<Route, Purse>,
  cards: [Card],
  source: Source,
) -> Map<Route, Nanos> {
  var drawn = Map<Route, Nanos>()
  for tier in tiers.keys().sorted_by(tier => tier.priority(cards)) {
    edit total = drawn.get_or_insert(tier.route, 0)
    total += draw_tier(edit demands, tier, tiers[tier], purses[tier.route].funds - total, source)
  }

  drawn
}

// Covers as much of a tier's usage as `funds` pays for, in proportion. Returns what that came to.
fn draw_tier(
  edit demands: [Demand],
  tier: Tier,
  members: [Size],
  funds: Nanos,
  source: Source,
) -> Nanos {
  if funds == 0 { return 0 }
  prices: List<Nanos> = members.map(at => demands[at].price_at(tier.discount))
  total = min(funds, prices.sum())
  payments = split(total, prices)
  for k, at in members {
    demands[at].draw(source, tier.card, tier.discount, payments[k])
  }

  total
}

// Takes what was drawn from each purse out of its commitments, in proportion to their unspent fees.
fn charge(
  edit supplies: [Supply],
  purses: Map<Route, Purse>,
  drawn: Map<Route, Nanos>,
  source: Source,
) {
  for route, total in drawn {
    purse = purses[route]
    shares = split(total, purse.spares)
    give(edit supplies, purse.supplies, source, proof_only(route), shares, payments: shares)
  }
}
