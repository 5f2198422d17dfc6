import ./coverage { Demand, Supply }
import ./shares { Nanos }

const ads = 0
const web = 1
const general = 0
const compute = 1

// In these tests a size unit lists at 1, and every commitment is at half price.
fn reservation(team: Size, family: Size, units: Nanos) -> Supply {
  Supply.new(team, :family(family), capacity: units, fee: units / 2)
}

fn spend(team: Size, capacity: Nanos) -> Supply {
  Supply.new(team, :anything, capacity, capacity / 2)
}

fn usage(team: Size, family: Size, units: Nanos) -> Demand {
  Demand.new(team, family, units, units)
}

fn applied(supplies: List<Supply>, demands: List<Demand>) -> Market {
  var market = Market { supplies, demands }
  apply(edit market)
  market
}

// Returns what each supply kept and lent.
fn Market.uses(self) -> List<(Int, Int)> { @supplies.map(supply => (supply.kept, supply.lent)) }

test "a reservation is used before a spend commitment" {
  team = each(ads, web)
  market = applied([spend(ads, 100), reservation(ads, general, 100)], [usage(team, general, 120)])
  expect market.supplies.map(supply => supply.spare()) == [80, 0]
}

test "a reservation covers only its own family" {
  market =
    applied([reservation(ads, general, 100)], [usage(ads, compute, 50), usage(web, compute, 50)])

  expect market.uses() == [(0, 0)]
}

test "the purchaser is served in full before anything is lent" {
  supply = each(reservation(web, general, 100), spend(web, 100))
  market = applied([supply], [usage(ads, general, 500), usage(web, general, 80)])
  expect market.uses() == [(80, 20)]
  expect market.demands.map(demand => demand.uncovered()) == [480, 0]
}

test "a team doesn't borrow while its own commitment is idle" {
  market = applied([reservation(ads, general, 100), spend(web, 100)], [usage(web, general, 130)])
  expect market.uses() == [(0, 30), (100, 0)]
}

test "a spend commitment goes first where no spare reservation reaches" {
  market = applied(
    [reservation(ads, general, 60), spend(web, 140)],
    [usage(web, general, 100), usage(web, compute, 100)],
  )

  expect market.uses() == [(0, 60), (140, 0)]
  expect market.demands.map(demand => demand.uncovered()) == [0, 0]
}
