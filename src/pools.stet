// Shares some commitments among some usage, with every member taking part in proportion.
import ./coverage { Demand, Kind, Source, Supply }
import ./shares { Nanos, split }

// Every commitment and all the usage of one hour.
pub data Market { supplies: List<Supply>, demands: List<Demand> }

// Positions in a Market. Each of these supplies may cover each of these demands.
pub data Pool { kind: Kind, source: Source, supplies: List<Size>, demands: List<Size> }

// Returns how much more usage has paid than commitments have earned, which should always be 0.
pub spec fn Market.imbalance(self) -> Int {
  @demands.sum(demand => demand.paid()) - @supplies.sum(supply => supply.earned)
}

// Returns how much each of the pool's demands would take.
pub fn Market.wants(self, pool: Pool) -> List<Nanos> {
  pool.demands.map(at => @demands[at].wanted(pool.kind))
}

// Returns how much each of the pool's supplies has left.
pub fn Market.spares(self, pool: Pool) -> List<Nanos> {
  pool.supplies.map(at => @supplies[at].spare())
}

// Gives each of the pool's demands up to its amount in `wants`. Whichever side is larger is cut
// back in proportion.
pub fn Market.share(edit self, pool: Pool, wants: [Nanos]) {
  require wants.size == pool.demands.size
  claim @imbalance() == (old self).imbalance()

  spares = @spares(pool)
  matched = min(spares.sum(), wants.sum())
  if matched == 0 { return }

  given = split(matched, spares)
  received = split(matched, wants)

  // The commitments may have different rates, so all of the usage pays their average.
  fees = List.filled_by(given.size, k => @supplies[pool.supplies[k]].fee_for(given[k]))
  paid = cover(edit @demands, pool, received, fees: split(fees.sum(), received))
  give(edit @supplies, pool, given, payments: split(paid, fees))
}

// Returns what the demands paid in all.
fn cover(edit demands: [Demand], pool: Pool, amounts: [Nanos], fees: [Nanos]) -> Nanos {
  claim demands.sum(demand => demand.paid()) == (old demands).sum(demand => demand.paid()) + result

  var paid = 0
  for k, at in pool.demands {
    paid += demands[at].cover(pool.kind, pool.source, amounts[k], fees[k])
  }

  paid
}

fn give(edit supplies: [Supply], pool: Pool, amounts: [Nanos], payments: [Nanos]) {
  require payments.size == pool.supplies.size
  claim supplies.sum(supply => supply.earned)
    == (old supplies).sum(supply => supply.earned) + payments.sum()

  for k, at in pool.supplies { supplies[at].give(pool.source, amounts[k], payments[k]) }
}
