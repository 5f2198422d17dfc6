import ./cards { Card }
import ./coverage { Demand, Supply }
import ./inputs { Percent }
import ./rounds

const ads = 0
const ml = 1
const web = 2

fn flat(team: Size, capacity: Nanos, fee: Nanos) -> Supply {
  Supply.new(team, :anything, capacity, fee)
}

// In these tests a size unit lists at 1.
fn usage(team: Size, list_cost: Nanos, family: Size = 0) -> Demand {
  Demand.new(team, family, list_cost, list_cost, keeps_loans: true)
}

// Returns what each demand paid and each supply earned. The one card has 50% off family 0, and 5%
// off family 1.
fn charged(
  premium: Premium,
  supplies: List<Supply>,
  demands: List<Demand>,
) -> (List<Nanos>, List<Nanos>) {
  discounts: List<(Size, Percent)> = [(0, 50), (1, 5)]
  var market = Market { supplies, demands }
  rounds.apply(edit market, [Card { row_count: 2, rank: 0, discounts: Map.of_pairs(discounts) }])
  Premiums { paid, earned } = Premiums.of(market, premium)
  (paid, earned)
}

test "a borrower pays a premium for any kind of commitment, and its purchaser pays none" {
  supply = each(
    Supply.new(web, :family(0), capacity: 1000, fee: 500),
    Supply.new(web, :card(0), capacity: 500, fee: 500),
    flat(web, capacity: 1000, fee: 500),
  )

  expect charged(10, [supply], [usage(ads, 600), usage(web, 200)]) == ([30, 0], [30])
}

test "each lender earns on its own fee, and a free one earns nothing" {
  supplies: List<Supply> = [flat(ml, 100, 40), flat(web, 100, 0), flat(web, 100, 20)]
  expect charged(100, supplies, [usage(ads, 100), usage(ads, 200, family: 1)])
    == ([20, 40], [40, 0, 20])
}

test "a premium stops at list price" {
  (fee, premium): (Nanos, Nanos) = each((900, 90), (950, 50), (1000, 0), (1200, 0))
  expect charged(10, [flat(web, 1000, fee)], [usage(ads, 1000)]) == ([premium], [premium])
}

test "one commitment's premium can't draw on what another saves" {
  expect charged(10, [flat(ml, 1000, 950), flat(web, 1000, 500)], [usage(ads, 2000)])
    == ([100], [50, 50])
}

test "nor can one row of a card draw on what another saves" {
  supply = Supply.new(web, :card(0), capacity: 2000, fee: 2000)
  expect charged(10, [supply], [usage(ads, 1000), usage(ads, 1000, family: 1)]) == ([50, 50], [100])
}

test "it may stop for one borrower of a reservation, and not for another" {
  supply = Supply.new(web, :family(0), capacity: 20, fee: 2000)
  cheap = Demand.new(ads, 0, units: 10, list_cost: 1020, keeps_loans: true)
  dear = Demand.new(ml, 0, units: 10, list_cost: 3000, keeps_loans: true)
  expect charged(10, [supply], [cheap, dear]) == ([20, 100], [120])
}

test "it goes to the nearest billionth" {
  (fee, premium): (Nanos, Nanos) = each((14, 1), (15, 2), (25, 2), (26, 3))
  expect charged(10, [flat(web, 100, fee)], [usage(ads, 100)]) == ([premium], [premium])
}
