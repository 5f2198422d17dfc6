test "usage that a reservation half covers wants half as much of anything else" {
  var demand = Demand.new(team: 0, family: 0, units: 8, list_cost: 1000)
  demand.cover(:reservation, :own, amount: 4, payment: 300)
  expect demand.wanted(:reservation) == 4
  expect demand.wanted(:flat) == 500

  demand.cover(:flat, :borrowed, amount: 500, payment: 400)
  expect demand.wanted(:reservation) == 0
  expect demand.own == Covered { list_cost: 500, paid: 300 }
  expect demand.borrowed == Covered { list_cost: 500, paid: 400 }
}

test "a commitment that's used in thirds earns its whole fee" {
  var supply = Supply.new(team: 0, reach: :anything, capacity: 3, fee: 100)
  for source in [Source.own, Source.borrowed, Source.borrowed] {
    supply.give(source, 1, supply.fee_for(1))
  }

  expect (supply.kept, supply.lent, supply.earned) == (1, 2, 100)
}

test "a fee of 3 covers 6 at 50% off, or 3.75 at 20% off" {
  (discount, list_cost): (Percent, Nanos) = each((50, 600), (20, 375), (0, 300))
  var demand = Demand.new(team: 0, family: 0, units: 8, list_cost: 1000)
  demand.draw(:own, card: 0, discount: discount, payment: 300)
  expect demand.own == Covered { list_cost, paid: 300 }
}

test "the least usage still pays something on a card, and no more is covered than there is" {
  var demand = Demand.new(team: 0, family: 0, units: 1, list_cost: 3)
  expect demand.price_at(99.999999999) == 1
  demand.draw(:borrowed, card: 0, discount: 99.999999999, payment: 1)
  expect demand.borrowed == Covered { list_cost: 3, paid: 1 }
}

test "usage keeps a loan for each step at which it borrows something" {
  var demand = Demand.new(team: 0, family: 7, units: 10, list_cost: 1000, keeps_loans: true)
  demand.cover(:reservation, :own, amount: 1, payment: 50)
  demand.draw(:own, card: 0, discount: 50, payment: 50)
  demand.cover(:reservation, :borrowed, amount: 2, payment: 120)
  demand.draw(:borrowed, card: 2, discount: 20, payment: 0)
  demand.draw(:borrowed, card: 3, discount: 20, payment: 80)
  demand.cover(:flat, :borrowed, amount: 0, payment: 0)
  demand.cover(:flat, :borrowed, amount: 400, payment: 300)
  expect demand.loans == [
    Loan { reach: :family(7), amount: 2, covered: Covered { list_cost: 200, paid: 120 } },
    Loan { reach: :card(3), amount: 80, covered: Covered { list_cost: 100, paid: 80 } },
    Loan { reach: :anything, amount: 400, covered: Covered { list_cost: 400, paid: 300 } },
  ]
}
