// The rules that every hour has to keep, as the proofs state them. Nothing here runs, and nothing
// here uses the code that forms the pools.
import ./cards { Card }
import ./coverage { Demand, Reach, Route, Source, Supply }
import ./inputs { Percent }
import ./pools { Market }

// What a demand and a supply are, apart from what the hour does with them.
pub spec data UsageLine { team: Int, family: Int, units: Int, list_cost: Int }
pub spec data Offer { team: Int, reach: Reach?, capacity: Int, fee: Int }

pub spec fn usage_lines(demands: [Demand]) -> [UsageLine] {
  demands.map(demand => UsageLine {
    team: demand.team,
    family: demand.family,
    units: demand.units,
    list_cost: demand.list_cost,
  })
}

pub spec fn offers(supplies: [Supply]) -> [Offer] {
  supplies.map(supply => Offer {
    team: supply.team,
    reach: supply.reach,
    capacity: supply.capacity,
    fee: supply.fee,
  })
}

pub spec fn keeps_every_rule(market: Market, cards: [Card]) -> Bool {
  opaque

  market.imbalance() == 0
    and stays_on_route(market)
    and own_comes_first(market, cards)
    and narrowest_comes_first(market, cards, :own)
    and narrowest_comes_first(market, cards, :borrowed)
    and nothing_idles(market, cards)
    and keeps_card_rules(market, cards, :own)
    and keeps_card_rules(market, cards, :borrowed)
}

pub spec fn is_eligible(demand: Demand, supply: Supply, cards: [Card]) -> Bool {
  match supply.reach {
    :family(family) => family == demand.family
    :card(card) => discount_for(demand, card, cards) is not none
    :anything => true
  }
}

// Returns the discount in a card's row for this usage, if it has one.
pub spec fn discount_for(demand: Demand, card: Int, cards: [Card]) -> Percent? {
  (try cards.get(card)).discounts.get(demand.family)
}

// True if nothing has been given, taken or paid yet.
pub spec fn is_untouched(market: Market) -> Bool {
  (every supply in market.supplies { supply.spare() == supply.capacity and supply.earned == 0 })
    and every demand in market.demands { demand.is_untouched() }
}

// Usage takes just what commitments give, route by route. So a reservation covers only its own
// family and region, a card's fees pay only for what's drawn on that card, and no capacity is used
// by two teams.
pub spec fn stays_on_route(market: Market) -> Bool {
  every route: Route { market.excess(route) == 0 }
}

pub proof fn untouched_is_balanced(market: Market) {
  require is_untouched(market)
  claim market.imbalance() == 0
  claim stays_on_route(market)
}

// Wherever a team has a commitment and usage that's eligible for it, the team used all of that
// commitment itself, or covered all of that usage itself.
pub spec fn own_comes_first(market: Market, cards: [Card]) -> Bool {
  every supply in market.supplies {
    every demand in market.demands {
      if demand.team == supply.team and is_eligible(demand, supply, cards) {
        supply.kept == supply.capacity or demand.own.list_cost == demand.list_cost
      }
    }
  }
}

// No commitment sits idle while usage that it could cover pays list price.
pub spec fn nothing_idles(market: Market, cards: [Card]) -> Bool {
  every supply in market.supplies {
    every demand in market.demands {
      if is_eligible(demand, supply, cards) { supply.spare() == 0 or demand.uncovered() == 0 }
    }
  }
}

// Usage takes from its team's flat commitments only if the team has used up the reservations and
// cards that could cover it, and from its team's cards only if it has used up those reservations.
// It borrows from either only if everyone's narrower ones are used up.
pub spec fn narrowest_comes_first(market: Market, cards: [Card], source: Source) -> Bool {
  every supply in market.supplies {
    every demand in market.demands {
      if is_eligible(demand, supply, cards) and took_wider(demand, supply, source) {
        has_nothing_for(demand, supply, source)
      }
    }
  }
}

// True if the supply is used up, as far as this usage and source go. For `:own` that means by its
// own team, and another team's doesn't count.
spec fn has_nothing_for(demand: Demand, supply: Supply, source: Source) -> Bool {
  match source {
    :own => supply.team != demand.team or supply.kept == supply.capacity
    :borrowed => supply.spare() == 0
  }
}

spec fn took_wider(demand: Demand, supply: Supply, source: Source) -> Bool {
  match supply.reach {
    :family(_) => demand.taken(:flat, source) != 0 or demand.draws(source).size > 0
    :card(_) => demand.taken(:flat, source) != 0
    :anything => false
  }
}

pub spec fn keeps_card_rules(market: Market, cards: [Card], source: Source) -> Bool {
  stays_on_card(market.demands, cards, source)
    and deepest_comes_first(market.demands, cards, source)
    and cards_go_in_order(market, cards, source)
}

// A card discounts only the usage that it has a row for, and by just what that row says.
pub spec fn stays_on_card(demands: [Demand], cards: [Card], source: Source) -> Bool {
  every demand in demands {
    every draw in demand.draws(source) { discount_for(demand, draw.card, cards) == draw.discount }
  }
}

// No fee goes to a smaller discount while usage with a deeper one on that card pays list price,
// except that the purchaser's usage comes before other teams'.
pub spec fn deepest_comes_first(demands: [Demand], cards: [Card], source: Source) -> Bool {
  every demand in demands {
    every draw in demand.draws(source) {
      every other in demands {
        if discount_for(other, draw.card, cards) is some(discount)
            and discount > draw.discount
            and (source is :borrowed or other.team == demand.team) {
          other.uncovered() == 0
        }
      }
    }
  }
}

// Usage draws on its team's card only if the team has used up each card that offers to go before
// it, and on a spare card only if everyone has.
pub spec fn cards_go_in_order(market: Market, cards: [Card], source: Source) -> Bool {
  every demand in market.demands {
    every draw in demand.draws(source) {
      every supply in market.supplies {
        if supply.reach is :card(card)
            and discount_for(demand, card, cards) is some(discount)
            and goes_before(card, discount, draw.card, draw.discount, cards) {
          has_nothing_for(demand, supply, source)
        }
      }
    }
  }
}

// Fewer rows go first, then the deeper discount, and then the name that sorts first.
pub spec fn goes_before(
  card: Int,
  discount: Percent,
  other: Int,
  other_discount: Percent,
  cards: [Card],
) -> Bool {
  a = cards.get(card) else return false
  b = cards.get(other) else return false
  if a.row_count != b.row_count { return a.row_count < b.row_count }
  if discount != other_discount { return discount > other_discount }
  a.rank < b.rank
}
