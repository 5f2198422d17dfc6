import ./inputs { Machine, Price }

fn rate(card: Str, region: Str, family: Str, discount: Percent) -> Rate {
  Rate { card, region, family, discount }
}

fn two_cards() -> RateCards {
  var cards = RateCards.new()
  cards.add(rate("wide", "west", "m5", 50))
  cards.add(rate("narrow", "west", "m5", 40))
  cards.add(rate("wide", "north", "r6", 55))
  cards.add(rate("wide", "west", "c5", 20))
  cards
}

test "the rows with one name make a card, and those with no price still count" {
  var prices = PriceList.new()
  for (region, family) in [("west", "m5"), ("east", "m5"), ("west", "c5")] {
    prices.add(Price {
      machine: Machine { region, family, size: "large" },
      units: 4,
      hourly_price: 1,
    })
  }

  cards = two_cards()
  expect cards.find("wide") == 0 and cards.find("narrow") == 1 and cards.find("Wide") is none
  expect cards.deepest_discount(0) == 55
  expect cards.by_number(prices) == [
    Card { row_count: 3, rank: 1, discounts: Map.of_pairs([(1, 20), (2, 50)]) },
    Card { row_count: 1, rank: 0, discounts: Map.of_pairs([(2, 40)]) },
  ]
}

test "a card's second row for a region and family is refused, even if the two agree" {
  var cards = two_cards()
  expect cards.add(rate("wide", "west", "m5", each(50, 30))) fails :repeated_rate(_)
  expect cards == two_cards()
}
