// The rules that every hour has to keep, as the proofs state them. Nothing here runs, and nothing
// here uses the code that forms the pools.
import ./coverage { Demand, Reach, Route, Supply }
import ./pools { Market }

// What a demand and a supply are, apart from what the hour does with them.
pub spec data UsageLine { team: Int, family: Int, units: Int, list_cost: Int }
pub spec data Offer { team: Int, reach: Reach?, capacity: Int, fee: Int }

pub spec fn usage_lines(demands: [Demand]) -> [UsageLine] {
  demands.map(demand => UsageLine {
    team: demand.team,
    family: demand.family,
    units: demand.units,
    list_cost: demand.list_cost,
  })
}

pub spec fn offers(supplies: [Supply]) -> [Offer] {
  supplies.map(supply => Offer {
    team: supply.team,
    reach: supply.reach,
    capacity: supply.capacity,
    fee: supply.fee,
  })
}

pub spec fn keeps_every_rule(market: Market) -> Bool {
  opaque

  market.imbalance() == 0
    and stays_on_route(market)
    and own_comes_first(market)
    and narrowest_comes_first(market)
    and nothing_idles(market)
}

pub spec fn is_eligible(demand: Demand, supply: Supply) -> Bool {
  supply.reach is :anything or supply.family() == demand.family
}

// True if nothing has been given, taken or paid yet.
pub spec fn is_untouched(market: Market) -> Bool {
  (every supply in market.supplies { supply.spare() == supply.capacity and supply.earned == 0 })
    and every demand in market.demands { demand.is_untouched() }
}

// Usage takes just what commitments give, route by route. So a reservation covers only its own
// family and region, and no capacity is used by two teams.
pub spec fn stays_on_route(market: Market) -> Bool {
  every route: Route { market.excess(route) == 0 }
}

pub proof fn untouched_is_balanced(market: Market) {
  require is_untouched(market)
  claim market.imbalance() == 0
  claim stays_on_route(market)
}

// Wherever a team has a commitment and usage that's eligible for it, the team used all of that
// commitment itself, or covered all of that usage itself.
pub spec fn own_comes_first(market: Market) -> Bool {
  every supply in market.supplies {
    every demand in market.demands {
      if demand.team == supply.team and is_eligible(demand, supply) {
        supply.kept == supply.capacity or demand.own.list_cost == demand.list_cost
      }
    }
  }
}

// No commitment sits idle while usage that it could cover pays list price.
pub spec fn nothing_idles(market: Market) -> Bool {
  every supply in market.supplies {
    every demand in market.demands {
      if is_eligible(demand, supply) { supply.spare() == 0 or demand.uncovered() == 0 }
    }
  }
}

// Usage takes from its team's spend commitments only if the team has used up its reservations for
// that family, and borrows from spend commitments only if everyone's are used up.
pub spec fn narrowest_comes_first(market: Market) -> Bool {
  every supply in market.supplies {
    every demand in market.demands {
      if supply.family() == demand.family {
        (demand.team != supply.team
            or demand.taken(:spend, :own) == 0
            or supply.kept == supply.capacity)
          and (demand.taken(:spend, :borrowed) == 0 or supply.spare() == 0)
      }
    }
  }
}
