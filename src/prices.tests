fn machine(region: Str, size: Str) -> Machine { Machine { region, family: "m5", size } }

fn sample() -> PriceList {
  var prices = PriceList.new()
  prices.add(Price { machine: machine("west", "large"), units: 4, hourly_price: 0.096 })
  prices.add(Price { machine: machine("west", "nano"), units: 0.25, hourly_price: 0.006 })
  prices.add(Price { machine: machine("east", "large"), units: 4, hourly_price: 0.1 })
  prices
}

test "sizes of a family convert to the same units" {
  load = Load { family: 0, units: 2_000_000_000, list_cost: 48_000_000 }
  expect sample().load(machine("west", "large"), 0.5) == load
  expect sample().load(machine("west", "nano"), 8) == load
}

test "the same family in another region is another family" {
  expect sample().load(machine("east", "large"), 1).family == 1
}

test "the least usage still has units" {
  expect sample().load(machine("west", "nano"), 0.000000001).units == 1
}

// Returns the list cost, in billionths, of a machine that lists at 0.1.
fn list_cost(quantity: Amount) -> Nanos {
  sample().load(machine("east", "large"), quantity).list_cost
}

test "a row's list cost goes to the nearest billionth, and a tie to the even one" {
  expect list_cost(0.000000014) == 1
  expect list_cost(0.000000016) == 2
  expect list_cost(0.000000015) == 2
  expect list_cost(0.000000025) == 2
}

test "a machine has exactly one price" {
  var prices = sample()
  again = Price { machine: machine("west", "large"), units: 4, hourly_price: 1 }
  expect prices.add(again) fails :repeated_price(_)
  expect prices.load(machine("east", "nano"), 1) fails :no_price(_)
}

test "a load that can't be counted is refused" {
  expect sample().load(machine("west", "large"), 9_000_000_000) fails :too_large
}
