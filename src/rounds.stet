// Decides which commitments meet which usage in an hour, and in what order.
part proofs/rounds

import ./card_rounds { run_card_round }
import ./cards { Card }
import ./coverage { Demand, MeasuredKind, Source, Supply }
import ./pools { Market, Pool }
import ./rules { is_untouched, keeps_every_rule, offers, untouched_is_balanced, usage_lines }
import ./shares { Nanos, split }

// Applies the hour's commitments. Each team uses its own before any are lent, and within each of
// those two stages the narrowest go first.
pub fn apply(edit market: Market, cards: [Card]) {
  proved require is_untouched(market)
  claim keeps_every_rule(market, cards)

  // No capacity is added to the hour's, no usage is dropped, and neither changes hands.
  claim offers(market.supplies) == offers((old market).supplies)
  claim usage_lines(market.demands) == usage_lines((old market).demands)

  proof untouched_is_balanced(market)
  run_round(edit market, :reservation, :own)
  spec own_reserved = market
  prove has_taken_nothing_wider(market, :own) and has_taken_nothing_wider(market, :borrowed)
  run_card_round(edit market, cards, :own)
  spec own_carded = market
  prove has_taken_nothing_wider(market, :borrowed)
  spend_beyond_reservations(edit market)
  run_round(edit market, :flat, :own)
  spec own_spent = market
  prove market.follows(own_carded, :flat, :own)
  proof stage_keeps_order(own_reserved, own_carded, market, cards, :own)
  proof stage_leaves_nothing(own_reserved, own_carded, market, cards, :own)
  prove rules.own_comes_first(market, cards)

  run_round(edit market, :reservation, :borrowed)
  spec lent_reserved = market
  prove has_taken_nothing_wider(market, :borrowed)
  run_card_round(edit market, cards, :borrowed)
  spec lent_carded = market
  run_round(edit market, :flat, :borrowed)
  proof stage_keeps_order(lent_reserved, lent_carded, market, cards, :borrowed)
  proof stage_leaves_nothing(lent_reserved, lent_carded, market, cards, :borrowed)

  prove is_later_without_draws_or_flat(lent_reserved, own_spent, :own)
  prove is_later_without_draws_or_flat(lent_carded, own_spent, :own)
  proof order_lasts(market, own_spent, cards, :own)
  prove rules.stays_on_route(market)
  prove rules.own_comes_first(market, cards)
  prove rules.nothing_idles(market, cards)
}

spec fn meet(supply: Supply, demand: Demand, kind: MeasuredKind, source: Source) -> Bool {
  supply.reach.kind() == kind
    and (kind is :flat or supply.family() == demand.family)
    and (source is :borrowed or supply.team == demand.team)
}

// True if a round of this kind and source would have nothing to do.
spec fn is_done(market: Market, kind: MeasuredKind, source: Source) -> Bool {
  every supply in market.supplies {
    every demand in market.demands {
      if meet(supply, demand, kind, source) { supply.spare() == 0 or demand.uncovered() == 0 }
    }
  }
}

fn run_round(edit market: Market, kind: MeasuredKind, source: Source) {
  claim market.imbalance() == (old market).imbalance() and market.follows(old market, kind, source)
  claim market.has_same_excess(old market)
  claim is_done(market, kind, source)

  for _, pool in find_pools(market, kind, source) { market.share_all(pool) }
}

// Puts each team's flat spend commitments first to the usage that no spare reservation would reach.
// Otherwise they could crowd out a reservation, while other usage went at list price.
fn spend_beyond_reservations(edit market: Market) {
  claim market.imbalance() == (old market).imbalance() and market.follows(old market, :flat, :own)
  claim market.has_same_excess(old market)

  wants = beyond_reservations(market)
  for _, pool in find_pools(market, :flat, :own) {
    market.share(pool, pool.demands.map(at => wants[at]))
  }
}

// Returns the list cost that each demand would have left if the spare reservations were lent now.
fn beyond_reservations(market: Market) -> List<Nanos> {
  var left: List<Nanos> = market.demands.map(demand => demand.uncovered())
  for _, pool in find_pools(market, :reservation, :borrowed) {
    wants = market.wants(pool)
    loans = split(min(market.spares(pool).sum(), wants.sum()), wants)
    for k, at in pool.demands { left[at] -= market.demands[at].worth(:reservation, loans[k]) }
  }

  left
}

// What the members of a pool have in common. A field is none if it doesn't matter in the round.
data Scope { team: Size?, family: Size? }

fn scope(kind: MeasuredKind, source: Source, team: Size, family: Size?) -> Scope {
  Scope {
    team: if source is :own { team } else { none },
    family: if kind is :reservation { family } else { none },
  }
}

// Groups the commitments of one kind with the usage that they may cover.
fn find_pools(market: Market, kind: MeasuredKind, source: Source) -> Map<Scope, Pool> {
  claim every _, pool in result { pool.kind == kind and pool.source == source }
  claim every _, pool in result { market.allows(pool) }
  claim every i in 0..market.supplies.size { is_pooled(i, result, market, kind, source) }
  claim every j, demand in market.demands {
    if result.get(scope(kind, source, demand.team, demand.family)) is some(pool) {
      pool.demands.has(j)
    }
  }

  var pools = Map<Scope, Pool>()
  for at, supply in market.supplies {
    invariant every key, pool in pools { is_within(key, pool, market, kind, source) }
    invariant every i in 0..at { is_pooled(i, pools, market, kind, source) }

    if supply.reach.kind() != kind { continue }
    empty = Pool { kind, source, supplies: [], demands: [] }
    pools.get_or_insert(scope(kind, source, supply.team, supply.family()), empty).supplies.push(at)
  }

  for at, demand in market.demands {
    invariant every key, pool in pools { is_within(key, pool, market, kind, source) }
    invariant every i in 0..market.supplies.size { is_pooled(i, pools, market, kind, source) }
    invariant every j, done in market.demands[..at] {
      if pools.get(scope(kind, source, done.team, done.family)) is some(pool) {
        pool.demands.has(j)
      }
    }

    if edit pools.get(scope(kind, source, demand.team, demand.family)) is some(pool) {
      pool.demands.push(at)
    }
  }

  pools
}

// True if the pool is for this round, and all of its members have the scope `key`.
spec fn is_within(
  key: Scope,
  pool: Pool,
  market: Market,
  kind: MeasuredKind,
  source: Source,
) -> Bool {
  pool.kind == kind
    and pool.source == source
    and (every i in pool.supplies {
      market.supplies.get(i) is some(supply)
        and supply.reach.kind() == kind
        and scope(kind, source, supply.team, supply.family()) == key
    })
    and every j in pool.demands {
      market.demands.get(j) is some(demand)
        and scope(kind, source, demand.team, demand.family) == key
    }
}

// True if the supply at `i` is in its scope's pool, or else is of another kind.
spec fn is_pooled(
  i: Size,
  pools: Map<Scope, Pool>,
  market: Market,
  kind: MeasuredKind,
  source: Source,
) -> Bool {
  if market.supplies.get(i) is some(supply) and supply.reach.kind() == kind {
    pools.get(scope(kind, source, supply.team, supply.family())) is some(pool)
      and pool.supplies.has(i)
  } else {
    true
  }
}
