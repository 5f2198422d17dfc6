// The lemmas behind the claims in card_rounds.stet.
part of card_rounds

// Drawing in a tier keeps the order, if all that go before it are closed.
proof fn one_more_tier(
  tier: Tier,
  demands: [Demand],
  before: [Demand],
  purses: Map<Route, Purse>,
  drawn: Map<Route, Nanos>,
  drawn_before: Map<Route, Nanos>,
  cards: [Card],
  source: Source,
) {
  require is_in_order(before, purses, drawn_before, cards, source)
  require every other: Tier {
    if goes_before(other.card, other.discount, tier.card, tier.discount, cards) {
      is_closed(other, before, purses, drawn_before, cards, source)
    }
  }

  require demands_follow(demands, before, :card, source)
  require every route: Route {
    if is_spent(route, purses, drawn_before) { is_spent(route, purses, drawn) }
  }

  require every at, demand in demands {
    demand.draws(source) == before[at].draws(source)
      or (tier.has(demand, cards, source)
        and not is_spent(tier.route, purses, drawn_before)
        and draws_only_in(tier, demand, before[at], source))
  }

  claim is_in_order(demands, purses, drawn, cards, source)
  claim every other: Tier {
    if is_closed(other, before, purses, drawn_before, cards, source) {
      is_closed(other, demands, purses, drawn, cards, source)
    }
  }

  prove every other in before {
    every card: Size {
      if discount_for(other, card, cards) is some(discount)
          and goes_before(card, discount, tier.card, tier.discount, cards) {
        is_closed(
          Tier { route: card_route(other.team, card, source), card, discount },
          before,
          purses,
          drawn_before,
          cards,
          source,
        )
      }
    }
  }

  prove stays_on_card(demands, cards, source)

  deepest_still_first(
    tier,
    demands,
    before,
    is_spent(tier.route, purses, drawn_before),
    cards,
    source,
  )
  prove spends_in_order(demands, purses, drawn, cards, source)
}

// A tier draws only if its purse isn't spent, and then all the deeper usage there is covered.
proof fn deepest_still_first(
  tier: Tier,
  demands: [Demand],
  before: [Demand],
  was_spent: Bool,
  cards: [Card],
  source: Source,
) {
  require deepest_comes_first(before, cards, source)
  require demands.size == before.size and every at, demand in demands {
    demand.team == before[at].team
      and demand.family == before[at].family
      and demand.uncovered() <= before[at].uncovered()
  }

  require was_spent or every other in before {
    if discount_for(other, tier.card, cards) is some(discount)
        and discount > tier.discount
        and card_route(other.team, tier.card, source) == tier.route {
      other.uncovered() == 0
    }
  }

  require every at, demand in demands {
    demand.draws(source) == before[at].draws(source)
      or (tier.has(demand, cards, source)
        and not was_spent
        and draws_only_in(tier, demand, before[at], source))
  }

  claim deepest_comes_first(demands, cards, source)

  prove every at, demand in demands {
    every draw in demand.draws(source) {
      before[at].draws(source).has(draw)
        or (not was_spent
          and draw.card == tier.card
          and draw.discount == tier.discount
          and card_route(demand.team, tier.card, source) == tier.route)
    }
  }
}

// Turns what's known of purses and tiers into what's claimed of commitments and usage.
proof fn rules_follow(
  market: Market,
  purses: Map<Route, Purse>,
  drawn: Map<Route, Nanos>,
  cards: [Card],
  source: Source,
) {
  require every tier: Tier {
    is_closed(tier, market.demands, purses, drawn, cards, source)
  }

  require is_in_order(market.demands, purses, drawn, cards, source)
  require are_charged(market.supplies, purses, drawn, source)
  require source is :borrowed or every supply in market.supplies { supply.lent == 0 }
  claim is_done(market, cards, source)
  claim keeps_card_rules(market, cards, source)

  prove every supply in market.supplies {
    every demand in market.demands {
      if supply.reach is :card(card) and discount_for(demand, card, cards) is some(discount) {
        is_closed(
          Tier { route: card_route(demand.team, card, source), card, discount },
          market.demands,
          purses,
          drawn,
          cards,
          source,
        )
      }
    }
  }
}
