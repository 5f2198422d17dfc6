// Spends the fees of the commitments that have cards. Those on one card give in proportion, so they
// pay into one purse, and are charged once at the end, however many discounts the card has.
part card_terms, proofs/card_rounds

import ./cards { Card }
import ./coverage { Demand, Route, Source, Supply, card_route }
import ./inputs { Percent }
import ./pools { Market, demands_follow, give, supplies_follow }
import ./rules {
  deepest_comes_first, discount_for, goes_before, is_eligible, keeps_card_rules, stays_on_card,
}
import ./shares { Nanos, split }

// The commitments on a card that one route leads from, by their positions in a Market, and the fee
// that each has unspent as the round begins. `funds` is the sum of those.
data Purse { card: Size, supplies: List<Size> = [], spares: List<Nanos> = [], funds: Nanos = 0 }

// What the usage that shares in proportion has in common.
data Tier { route: Route, card: Size, discount: Percent }

// Covers each team's usage from its own commitments with cards, or everyone's from what's spare.
pub fn run_card_round(edit market: Market, cards: [Card], source: Source) {
  proved require every demand in market.demands { demand.draws(source).size == 0 }
  proved require source is :borrowed or every supply in market.supplies { supply.lent == 0 }
  claim market.imbalance() == (old market).imbalance() and market.follows(old market, :card, source)
  claim market.has_same_excess(old market)
  claim is_done(market, cards, source)
  claim keeps_card_rules(market, cards, source)

  purses = find_purses(market.supplies, source)
  tiers = find_tiers(market.demands, purses, cards, source)
  drawn = draw_tiers(edit market.demands, tiers, purses, cards, source)
  charge(edit market.supplies, purses, drawn, source)

  proof rules_follow(market, purses, drawn, cards, source)
}

fn find_purses(supplies: [Supply], source: Source) -> Map<Route, Purse> {
  claim are_purses(result, supplies, source)
  claim every i in 0..supplies.size { is_in_purse(i, result, supplies, source) }

  var purses = Map<Route, Purse>()
  for at, supply in supplies {
    invariant every i in 0..at { is_in_purse(i, purses, supplies, source) }

    :card(card) = supply.reach else continue
    if supply.spare() == 0 { continue }
    edit purse = purses.get_or_insert(card_route(supply.team, card, source), Purse { card })
    purse.supplies.push(at)
    purse.spares.push(supply.spare())
    purse.funds += supply.spare()
  }

  purses
}

// Groups the positions of the usage that a purse could cover. Usage has a tier for each such card.
fn find_tiers(
  demands: [Demand],
  purses: Map<Route, Purse>,
  cards: [Card],
  source: Source,
) -> Map<Tier, List<Size>> {
  proved require every route, purse in purses { card_of(route) == purse.card }
  claim are_tiers(result, demands, cards, source)
  claim every tier: Tier {
    is_listed(tier, result, demands, demands.size, purses, cards, source)
  }

  var funded = Set<Size>()
  for _, purse in purses { _ = funded.add(purse.card) }

  var tiers = Map<Tier, List<Size>>()
  for card in funded {
    invariant are_tiers(tiers, demands, cards, source)
    invariant every tier: Tier {
      _rest.has(tier.card) or is_listed(tier, tiers, demands, demands.size, purses, cards, source)
    }

    spec before = tiers
    for at, demand in demands {
      invariant are_tiers(tiers, demands, cards, source)
      invariant every tier: Tier {
        if tier.card == card {
          is_listed(tier, tiers, demands, at, purses, cards, source)
        } else {
          tiers.get(tier) == before.get(tier)
        }
      }

      if demand.uncovered() == 0 { continue }
      discount = cards[card].discounts.get(demand.family) else continue
      route = card_route(demand.team, card, source)
      if purses.has(route) {
        tiers.get_or_insert(Tier { route, card, discount }, []).push(at)
      }
    }
  }

  tiers
}

// Tiers go in the order of these. Only those of different teams tie, and they don't compete.
fn Tier.priority(self, cards: [Card]) -> (Int, Int, Int) {
  (cards[@card].row_count, -@discount.units, cards[@card].rank)
}

// Covers the tiers in turn, and returns how much was drawn from each purse.
fn draw_tiers(
  edit demands: [Demand],
  tiers: Map<Tier, List<Size>>,
  purses: Map<Route, Purse>,
  cards: [Card],
  source: Source,
) -> Map<Route, Nanos> {
  proved require every demand in demands { demand.draws(source).size == 0 }
  proved require are_tiers(tiers, demands, cards, source)
  proved require every tier: Tier {
    is_listed(tier, tiers, demands, demands.size, purses, cards, source)
  }

  claim demands_follow(demands, old demands, :card, source)
  claim has_drawn(demands, old demands, result)
  claim every tier: Tier { is_closed(tier, demands, purses, result, cards, source) }
  claim is_in_order(demands, purses, result, cards, source)

  var drawn = Map<Route, Nanos>()
  order = tiers.keys().sorted_by(tier => tier.priority(cards))
  for at, tier in order {
    invariant demands_follow(demands, old demands, :card, source)
    invariant has_drawn(demands, old demands, drawn)
    invariant every other: Tier {
      order[at..].has(other) or is_closed(other, demands, purses, drawn, cards, source)
    }

    invariant is_in_order(demands, purses, drawn, cards, source)

    prove every other in order[at..] {
      not goes_before(other.card, other.discount, tier.card, tier.discount, cards)
    }

    spec demands_before = demands
    spec drawn_before = drawn
    so_far = drawn.get(tier.route) else 0
    drawn[tier.route] =
      so_far + draw_tier(edit demands, tier, tiers[tier], purses[tier.route].funds - so_far, source)

    proof one_more_tier(tier, demands, demands_before, purses, drawn, drawn_before, cards, source)
  }

  drawn
}

// Covers as much of a tier's usage as `funds` pays for, in proportion. Returns what that came to.
fn draw_tier(
  edit demands: [Demand],
  tier: Tier,
  members: [Size],
  funds: Nanos,
  source: Source,
) -> Nanos {
  proved require every at in members {
    at < demands.size and card_route(demands[at].team, tier.card, source) == tier.route
  }

  claim result <= funds
  claim result == funds
    or every at in members { at < demands.size and demands[at].uncovered() == 0 }
  claim demands_follow(demands, old demands, :card, source)
  claim has_paid(demands, old demands, tier.route, result)
  claim every at, demand in demands {
    if funds > 0 and members.has(at) {
      draws_only_in(tier, demand, (old demands)[at], source)
    } else {
      demand.draws(source) == (old demands)[at].draws(source)
    }
  }

  if funds == 0 { return 0 }
  prices: List<Nanos> = members.map(at => demands[at].price_at(tier.discount))
  total = min(funds, prices.sum())
  payments = split(total, prices)
  for k, at in members {
    invariant has_paid(demands, old demands, tier.route, payments[..k].sum())
    invariant every j, demand in demands {
      demand.price_at(tier.discount) <= (old demands)[j].price_at(tier.discount)
    }

    invariant every done in 0..k {
      payments[done] != prices[done] or demands[members[done]].uncovered() == 0
    }

    demands[at].draw(source, tier.card, tier.discount, payments[k])
  }

  total
}

// Takes what was drawn from each purse out of its commitments, in proportion to their unspent fees.
fn charge(
  edit supplies: [Supply],
  purses: Map<Route, Purse>,
  drawn: Map<Route, Nanos>,
  source: Source,
) {
  proved require are_purses(purses, supplies, source)
  proved require every i in 0..supplies.size { is_in_purse(i, purses, supplies, source) }
  claim supplies_follow(supplies, old supplies, source)
  claim supplies.sum(supply => supply.earned)
    == (old supplies).sum(supply => supply.earned) + drawn.values().sum()
  claim every route: Route {
    supplies.sum(supply => supply.given_by(route))
      == (old supplies).sum(supply => supply.given_by(route)) + (drawn.get(route) else 0)
  }

  claim are_charged(supplies, purses, drawn, source)

  for route, total in drawn {
    invariant supplies_follow(supplies, old supplies, source)
    invariant every other: Route {
      supplies.sum(supply => supply.given_by(other))
        == (old supplies).sum(supply => supply.given_by(other))
          + if _rest.has(other) { 0 } else { drawn.get(other) else 0 }
    }

    invariant every supply in supplies {
      _rest.has(supply.route(source)) or is_charged(supply, purses, drawn, source)
    }

    purse = purses[route]
    shares = split(total, purse.spares)
    give(edit supplies, purse.supplies, source, proof_only(route), shares, payments: shares)
  }
}
