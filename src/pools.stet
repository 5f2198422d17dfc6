// Shares some commitments among some usage, with every member taking part in proportion.
import ./coverage { Demand, Kind, MeasuredKind, Route, Source, Supply }
import ./trades { Lot, trade, trade_balances }
import ./shares { Nanos, split }

// Every commitment and all the usage of one hour.
pub data Market { supplies: List<Supply>, demands: List<Demand> }

// Positions in a Market. Each of these supplies may cover each of these demands.
pub data Pool { kind: MeasuredKind, source: Source, supplies: List<Size>, demands: List<Size> }

// Returns how much more usage has paid than commitments have earned, which should always be 0.
pub spec fn Market.imbalance(self) -> Int {
  @demands.sum(demand => demand.paid()) - @supplies.sum(supply => supply.earned)
}

// Returns how much more usage has taken by this route than commitments have given. That too should
// always be 0.
pub spec fn Market.excess(self, route: Route) -> Int {
  @demands.sum(demand => demand.taken_by(route)) - @supplies.sum(supply => supply.given_by(route))
}

pub spec fn Market.has_same_excess(self, before: Market) -> Bool {
  every route: Route { @excess(route) == before.excess(route) }
}

// True if each of the pool's supplies may cover each of its demands.
pub spec fn Market.allows(self, pool: Pool) -> Bool {
  every i in pool.supplies {
    every j in pool.demands {
      i < @supplies.size
        and j < @demands.size
        and @supplies[i].route(pool.source) == @demands[j].route(pool.kind, pool.source)
    }
  }
}

// True if this is `before`, after some sharing of this kind and source alone.
pub spec fn Market.follows(self, before: Market, kind: Kind, source: Source) -> Bool {
  supplies_follow(@supplies, before.supplies, source)
    and demands_follow(@demands, before.demands, kind, source)
}

pub spec fn supplies_follow(now: [Supply], before: [Supply], source: Source) -> Bool {
  now.size == before.size and every at in 0..now.size { now[at].follows(before[at], source) }
}

pub spec fn demands_follow(now: [Demand], before: [Demand], kind: Kind, source: Source) -> Bool {
  now.size == before.size and every at in 0..now.size { now[at].follows(before[at], kind, source) }
}

// True if the pool's supplies are used up, or its demands are all covered.
pub spec fn Market.has_run_out(self, pool: Pool) -> Bool {
  (every at in pool.supplies { at < @supplies.size and @supplies[at].spare() == 0 })
    or every at in pool.demands { at < @demands.size and @demands[at].uncovered() == 0 }
}

// Returns how much each of the pool's demands would take.
pub fn Market.wants(self, pool: Pool) -> List<Nanos> {
  pool.demands.map(at => @demands[at].wanted(pool.kind))
}

// Returns how much each of the pool's supplies has left.
pub fn Market.spares(self, pool: Pool) -> List<Nanos> {
  pool.supplies.map(at => @supplies[at].spare())
}

// Gives each of the pool's demands up to its amount in `wants`. Whichever side is larger is cut
// back in proportion.
pub fn Market.share(edit self, pool: Pool, wants: [Nanos]) {
  require wants.size == pool.demands.size
  proved require @allows(pool)
  claim @has_same_excess(old self)
  claim @imbalance() == (old self).imbalance() and @follows(old self, pool.kind, pool.source)
  claim if wants == (old self).wants(pool) { @has_run_out(pool) }

  spares = @spares(pool)
  matched = min(spares.sum(), wants.sum())
  if matched == 0 { return }

  spec route = @supplies[pool.supplies[0]].route(pool.source)
  prove route == @demands[pool.demands[0]].route(pool.kind, pool.source)

  given = split(matched, spares)
  received = split(matched, wants)

  at_fees = List.filled_by(given.size, k => {
    Lot { amount: given[k], price: u64(@supplies[pool.supplies[k]].fee_for(given[k])) }
  })

  at_list = List.filled_by(received.size, k => {
    list_cost = @demands[pool.demands[k]].worth(pool.kind, received[k])
    Lot { amount: received[k], price: u64(list_cost) }
  })

  // All of the usage takes the same mix of the commitments. Each is held to list price by itself,
  // so that one that costs more can't draw on what another saves.
  proof trade_balances(at_list, at_fees)
  cover(edit @demands, pool, proof_only(route), received, payments: trade(at_list, at_fees))
  give(
    edit @supplies,
    pool.supplies,
    pool.source,
    proof_only(route),
    given,
    payments: trade(at_fees, at_list),
  )
}

// Shares until one side of the pool runs out.
pub fn Market.share_all(edit self, pool: Pool) {
  proved require @allows(pool)
  claim @has_same_excess(old self)
  claim @imbalance() == (old self).imbalance() and @follows(old self, pool.kind, pool.source)
  claim @has_run_out(pool)

  @share(pool, @wants(pool))
}

fn cover(
  edit demands: [Demand],
  pool: Pool,
  route: ProofOnly<Route>,
  amounts: [Nanos],
  payments: [Nanos],
) {
  require payments.size == pool.demands.size
  proved require amounts.size == pool.demands.size
  proved require every at in pool.demands {
    at < demands.size and demands[at].route(pool.kind, pool.source) == route
  }

  claim every other: Route {
    demands.sum(demand => demand.taken_by(other))
      == (old demands).sum(demand => demand.taken_by(other))
        + if other == route { amounts.sum() } else { 0 }
  }

  claim demands.sum(demand => demand.paid())
    == (old demands).sum(demand => demand.paid()) + payments.sum()
  claim demands_follow(demands, old demands, pool.kind, pool.source)
  claim every k, at in pool.demands {
    at < demands.size
      and if amounts[k] == (old demands)[at].wanted(pool.kind) { demands[at].uncovered() == 0 }
  }

  for k, at in pool.demands {
    invariant every j in 0..demands.size {
      demands[j].wanted(pool.kind) <= (old demands)[j].wanted(pool.kind)
    }

    demands[at].cover(pool.kind, pool.source, amounts[k], payments[k])
  }
}

// Takes each of `amounts` from the supply at that one of `positions`.
pub fn give(
  edit supplies: [Supply],
  positions: [Size],
  source: Source,
  route: ProofOnly<Route>,
  amounts: [Nanos],
  payments: [Nanos],
) {
  require payments.size == positions.size
  proved require amounts.size == positions.size
  proved require every at in positions {
    at < supplies.size and supplies[at].route(source) == route
  }

  claim every other: Route {
    supplies.sum(supply => supply.given_by(other))
      == (old supplies).sum(supply => supply.given_by(other))
        + if other == route { amounts.sum() } else { 0 }
  }

  claim supplies.sum(supply => supply.earned)
    == (old supplies).sum(supply => supply.earned) + payments.sum()
  claim supplies_follow(supplies, old supplies, source)
  claim every k, at in positions {
    at < supplies.size and supplies[at].spare() <= (old supplies)[at].spare() - amounts[k]
  }

  for k, at in positions { supplies[at].give(source, amounts[k], payments[k]) }
}
