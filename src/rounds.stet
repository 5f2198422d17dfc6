// Decides which commitments meet which usage in an hour, and in what order.
import ./coverage { Kind, Source }
import ./pools { Market, Pool }

// Applies the hour's commitments. Each team uses its own before any are lent, and within each of
// those two stages the narrowest go first.
pub fn apply(edit market: Market) {
  run_round(edit market, :reservation, :own)
  run_round(edit market, :spend, :own)
  run_round(edit market, :reservation, :borrowed)
  run_round(edit market, :spend, :borrowed)
}

fn run_round(edit market: Market, kind: Kind, source: Source) {
  for _, pool in find_pools(market, kind, source) { market.share(pool, market.wants(pool)) }
}

// What the members of a pool have in common. A field is none if it doesn't matter in the round.
data Scope { team: Size?, family: Size? }

fn scope(kind: Kind, source: Source, team: Size, family: Size?) -> Scope {
  Scope {
    team: if source is :own { team } else { none },
    family: if kind is :reservation { family } else { none },
  }
}

// Groups the commitments of one kind with the usage that they may cover.
fn find_pools(market: Market, kind: Kind, source: Source) -> Map<Scope, Pool> {
  var pools = Map<Scope, Pool>()
  for at, supply in market.supplies {
    if supply.kind() != kind { continue }
    empty = Pool { kind, source, supplies: [], demands: [] }
    pools.get_or_insert(scope(kind, source, supply.team, supply.family), empty).supplies.push(at)
  }

  for at, demand in market.demands {
    if edit pools.get(scope(kind, source, demand.team, demand.family)) is some(pool) {
      pool.demands.push(at)
    }
  }

  pools
}
