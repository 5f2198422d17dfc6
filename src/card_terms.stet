// The terms that the claims in card_rounds.stet use. Nothing here runs.
part of card_rounds

// True if another round of this source would have nothing to do.
pub spec fn is_done(market: Market, cards: [Card], source: Source) -> Bool {
  every supply in market.supplies {
    every demand in market.demands {
      if supply.reach is :card(_)
          and is_eligible(demand, supply, cards)
          and (source is :borrowed or supply.team == demand.team) {
        supply.spare() == 0 or demand.uncovered() == 0
      }
    }
  }
}

spec fn card_of(route: Route) -> Size? {
  match route {
    :own_card(_, card) | :lent_card(card) => card
    else => none
  }
}

// True if each purse has only supplies of its own route, and what those have spare.
spec fn are_purses(purses: Map<Route, Purse>, supplies: [Supply], source: Source) -> Bool {
  every route, purse in purses {
    card_of(route) == purse.card
      and purse.funds == purse.spares.sum()
      and purse.spares.size == purse.supplies.size
      and every k, at in purse.supplies {
        at < supplies.size
          and supplies[at].route(source) == route
          and supplies[at].spare() == purse.spares[k]
      }
  }
}

// True if the supply at `i` is in its route's purse, or else has no card or nothing to give.
spec fn is_in_purse(
  i: Size,
  purses: Map<Route, Purse>,
  supplies: [Supply],
  source: Source,
) -> Bool {
  if supplies.get(i) is some(supply) and supply.reach is :card(_) and supply.spare() > 0 {
    purses.get(supply.route(source)) is some(purse) and purse.supplies.has(i) and purse.funds > 0
  } else {
    true
  }
}

spec fn Tier.has(self, demand: Demand, cards: [Card], source: Source) -> Bool {
  discount_for(demand, @card, cards) == @discount
    and card_route(demand.team, @card, source) == @route
}

// True if each tier lists only its own usage.
spec fn are_tiers(
  tiers: Map<Tier, List<Size>>,
  demands: [Demand],
  cards: [Card],
  source: Source,
) -> Bool {
  every tier, members in tiers {
    tier.card < cards.size
      and every at in members { at < demands.size and tier.has(demands[at], cards, source) }
  }
}

// True if the tier lists all that its purse could cover, of the first `count` demands.
spec fn is_listed(
  tier: Tier,
  tiers: Map<Tier, List<Size>>,
  demands: [Demand],
  count: Int,
  purses: Map<Route, Purse>,
  cards: [Card],
  source: Source,
) -> Bool {
  every at, demand in demands {
    if at < count
        and tier.has(demand, cards, source)
        and demand.uncovered() > 0
        and purses.has(tier.route) {
      tiers.get(tier) is some(members) and members.has(at)
    }
  }
}

// True if the usage has paid and taken just `amount` since it was `before`, all by this route.
spec fn has_paid(demands: [Demand], before: [Demand], route: Route, amount: Int) -> Bool {
  demands.sum(demand => demand.paid()) == before.sum(demand => demand.paid()) + amount
    and every other: Route {
      demands.sum(demand => demand.taken_by(other))
        == before.sum(demand => demand.taken_by(other)) + if other == route { amount } else { 0 }
    }
}

// True if the usage has paid and taken just what `drawn` says, since it was `before`.
spec fn has_drawn(demands: [Demand], before: [Demand], drawn: Map<Route, Nanos>) -> Bool {
  demands.sum(demand => demand.paid()) == before.sum(demand => demand.paid()) + drawn.values().sum()
    and every route: Route {
      demands.sum(demand => demand.taken_by(route))
        == before.sum(demand => demand.taken_by(route)) + (drawn.get(route) else 0)
    }
}

spec fn is_spent(route: Route, purses: Map<Route, Purse>, drawn: Map<Route, Nanos>) -> Bool {
  purse = purses.get(route) else return true
  (drawn.get(route) else 0) == purse.funds
}

// True if the tier's purse is spent, or its usage is all covered.
spec fn is_closed(
  tier: Tier,
  demands: [Demand],
  purses: Map<Route, Purse>,
  drawn: Map<Route, Nanos>,
  cards: [Card],
  source: Source,
) -> Bool {
  is_spent(tier.route, purses, drawn) or every demand in demands {
    if tier.has(demand, cards, source) { demand.uncovered() == 0 }
  }
}

// True if each draw is at its card's discount, and took nothing from a tier that goes before it:
// neither that tier's funds, nor its usage.
spec fn is_in_order(
  demands: [Demand],
  purses: Map<Route, Purse>,
  drawn: Map<Route, Nanos>,
  cards: [Card],
  source: Source,
) -> Bool {
  stays_on_card(demands, cards, source)
    and deepest_comes_first(demands, cards, source)
    and spends_in_order(demands, purses, drawn, cards, source)
}

spec fn spends_in_order(
  demands: [Demand],
  purses: Map<Route, Purse>,
  drawn: Map<Route, Nanos>,
  cards: [Card],
  source: Source,
) -> Bool {
  every demand in demands {
    every draw in demand.draws(source) {
      every card: Size {
        if discount_for(demand, card, cards) is some(discount)
            and goes_before(card, discount, draw.card, draw.discount, cards) {
          is_spent(card_route(demand.team, card, source), purses, drawn)
        }
      }
    }
  }
}

// True if any draws that `demand` has made since it was `before` are this tier's.
spec fn draws_only_in(tier: Tier, demand: Demand, before: Demand, source: Source) -> Bool {
  every draw in demand.draws(source) {
    before.draws(source).has(draw) or (draw.card == tier.card and draw.discount == tier.discount)
  }
}

// True if the supply has nothing left, given that it has a card and its purse is spent.
spec fn is_charged(
  supply: Supply,
  purses: Map<Route, Purse>,
  drawn: Map<Route, Nanos>,
  source: Source,
) -> Bool {
  if supply.reach is :card(_) and is_spent(supply.route(source), purses, drawn) {
    supply.spare() == 0
  }
}

spec fn are_charged(
  supplies: [Supply],
  purses: Map<Route, Purse>,
  drawn: Map<Route, Nanos>,
  source: Source,
) -> Bool {
  every supply in supplies { is_charged(supply, purses, drawn, source) }
}
