import ./coverage { Demand, Supply }
import ./inputs { Percent }
import ./shares { Nanos }

const ads = 0
const web = 1
const general = 0
const compute = 1

// In these tests a size unit lists at 1, and every commitment is at half price.
fn reservation(team: Size, family: Size, units: Nanos) -> Supply {
  Supply.new(team, :family(family), capacity: units, fee: units / 2)
}

fn spend(team: Size, capacity: Nanos) -> Supply {
  Supply.new(team, :anything, capacity, capacity / 2)
}

fn usage(team: Size, family: Size, units: Nanos) -> Demand {
  Demand.new(team, family, units, units)
}

fn applied(supplies: List<Supply>, demands: List<Demand>, cards: [Card] = []) -> Market {
  var market = Market { supplies, demands }
  apply(edit market, cards)
  market
}

// Returns what each supply kept and lent.
fn Market.uses(self) -> List<(Int, Int)> { @supplies.map(supply => (supply.kept, supply.lent)) }

test "a reservation is used before a spend commitment" {
  team = each(ads, web)
  market = applied([spend(ads, 100), reservation(ads, general, 100)], [usage(team, general, 120)])
  expect market.supplies.map(supply => supply.spare()) == [80, 0]
}

test "a reservation covers only its own family" {
  market =
    applied([reservation(ads, general, 100)], [usage(ads, compute, 50), usage(web, compute, 50)])

  expect market.uses() == [(0, 0)]
}

test "the purchaser is served in full before anything is lent" {
  supply = each(reservation(web, general, 100), spend(web, 100))
  market = applied([supply], [usage(ads, general, 500), usage(web, general, 80)])
  expect market.uses() == [(80, 20)]
  expect market.demands.map(demand => demand.uncovered()) == [480, 0]
}

test "a team doesn't borrow while its own commitment is idle" {
  market = applied([reservation(ads, general, 100), spend(web, 100)], [usage(web, general, 130)])
  expect market.uses() == [(0, 30), (100, 0)]
}

test "a spend commitment goes first where no spare reservation reaches" {
  market = applied(
    [reservation(ads, general, 60), spend(web, 140)],
    [usage(web, general, 100), usage(web, compute, 100)],
  )

  expect market.uses() == [(0, 60), (140, 0)]
  expect market.demands.map(demand => demand.uncovered()) == [0, 0]
}

fn on_card(team: Size, card: Size, fee: Nanos) -> Supply { Supply.new(team, :card(card), fee, fee) }

fn card(row_count: Size, rank: Size, discounts: List<(Size, Percent)>) -> Card {
  Card { row_count, rank, discounts: Map.of_pairs(discounts) }
}

fn Market.spares_left(self) -> List<Int> { @supplies.map(supply => supply.spare()) }
fn Market.uncovered(self) -> List<Int> { @demands.map(demand => demand.uncovered()) }

test "a card covers only its own rows" {
  team = each(ads, web)
  market = applied(
    [on_card(ads, 0, 100)],
    [usage(team, general, 40), usage(team, compute, 50)],
    [card(1, 0, [(general, 50)])],
  )
  expect market.uncovered() == [0, 50] and market.spares_left() == [80]
}

test "the deepest discount goes first" {
  team = each(ads, web)
  cards = [card(2, 0, [(general, 20), (compute, 50)])]
  market =
    applied([on_card(ads, 0, 90)], [usage(team, general, 100), usage(team, compute, 100)], cards)
  expect market.uncovered() == [50, 0]
}

test "the purchaser's usage goes before another team's deeper discount" {
  cards = [card(2, 0, [(general, 20), (compute, 50)])]
  market =
    applied([on_card(web, 0, 90)], [usage(ads, compute, 100), usage(web, general, 100)], cards)
  expect market.uses() == [(80, 10)] and market.uncovered() == [80, 0]
}

test "a card comes after a reservation, and before a flat commitment" {
  team = each(ads, web)
  supplies = [spend(ads, 100), on_card(ads, 0, 50), reservation(ads, general, 100)]
  cards = [card(1, 0, [(general, 50)])]
  expect applied(supplies, [usage(team, general, 120)], cards).spares_left() == [100, 40, 0]
  expect applied(supplies, [usage(team, general, 220)], cards).spares_left() == [80, 0, 0]
}

test "a team's card goes to its deepest discount, whatever it might borrow" {
  market = applied(
    [reservation(ads, general, 100), on_card(web, 0, 50)],
    [usage(web, general, 100), usage(web, compute, 100)],
    [card(2, 0, [(general, 50), (compute, 20)])],
  )

  expect market.uses() == [(0, 0), (50, 0)] and market.uncovered() == [0, 100]
}

test "fewer rows go first, then the deeper discount, and then the name" {
  team = each(ads, web)
  (loser, winner) = each(
    (card(3, 0, [(general, 60)]), card(2, 1, [(general, 50)])),
    (card(2, 0, [(general, 40)]), card(2, 1, [(general, 50)])),
    (card(2, 1, [(general, 50)]), card(2, 0, [(general, 50)])),
  )

  market = applied(
    [on_card(ads, 0, 100), on_card(ads, 1, 100)],
    [usage(team, general, 100)],
    [loser, winner],
  )
  expect market.spares_left() == [100, 50]
}

test "cards with equally many rows take turns, by their discounts" {
  cards = [card(2, 0, [(general, 60), (compute, 20)]), card(2, 1, [(general, 30), (compute, 50)])]
  market = applied(
    [on_card(ads, 0, 500), on_card(ads, 1, 500)],
    [usage(ads, general, 100), usage(ads, compute, 100)],
    cards,
  )

  expect market.uses() == [(40, 0), (50, 0)]
}

test "usage with one discount shares in proportion to what's uncovered" {
  market = applied(
    [reservation(web, compute, 100), on_card(2, 0, 100)],
    [usage(ads, general, 300), usage(web, compute, 200)],
    [card(2, 0, [(general, 50), (compute, 50)])],
  )

  expect market.uncovered() == [150, 50]
}

test "commitments on one card give in proportion to their unspent fees" {
  market = applied(
    [on_card(ads, 0, 300), on_card(web, 0, 300)],
    [usage(ads, general, 400), usage(2, general, 400)],
    [card(1, 0, [(general, 50)])],
  )

  expect market.uses() == [(200, 50), (0, 150)]
  expect market.supplies.map(supply => supply.earned) == [250, 150]
}
