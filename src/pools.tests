// Lends spend commitments, each a capacity and a fee, to usage with these list costs.
fn lend(commitments: [(Nanos, Nanos)], list_costs: [Nanos]) -> Market {
  var market = Market {
    supplies: commitments.map(((capacity, fee)) => Supply.new(0, :anything, capacity, fee)),
    demands: list_costs.map(list_cost => Demand.new(1, 0, 1, list_cost)),
  }

  pool = Pool {
    kind: :flat,
    source: :borrowed,
    supplies: List.filled_by(commitments.size, at => at),
    demands: List.filled_by(list_costs.size, at => at),
  }

  market.share_all(pool)
  market
}

test "too little is divided in proportion to usage" {
  market = lend([(200, 100)], [100, 300])
  expect market.demands.map(demand => demand.uncovered()) == [50, 150]
  expect market.demands.map(demand => demand.paid()) == [25, 75]
}

test "too much is left idle in proportion to what's spare" {
  market = lend([(100, 50), (300, 150)], [200])
  expect market.supplies.map(supply => supply.spare()) == [50, 150]
  expect market.supplies.map(supply => supply.earned) == [25, 75]
}

test "usage pays the average rate, and each commitment earns its own" {
  market = lend([(100, 40), (100, 80)], [100, 100])
  expect market.demands.map(demand => demand.paid()) == [60, 60]
  expect market.supplies.map(supply => supply.earned) == [40, 80]
}

test "commitments that cost more than list price earn only list price" {
  market = lend([(100, 100), (100, 300)], [200])
  expect market.supplies.map(supply => supply.earned) == [100, 100]
}

test "an empty side changes nothing" {
  expect lend([], [100]).demands[0].uncovered() == 100
  expect lend([(100, 50)], []).supplies[0].spare() == 100
}
