fn lots(pairs: [(Nanos, Nanos)]) -> List<Lot> {
  pairs.map(((amount, price)) => Lot { amount, price })
}

test "usage pays the list price when the fee is higher" {
  expect trade(lots([(8, 1000)]), lots([(8, 1500)])) == [1000]
}

test "a fee may be above one team's list price, and below another's" {
  at_fees = lots([(10, 1000), (0, 0), (10, 200)])
  at_list = lots([(10, 500), (10, 1500)])
  expect trade(at_list, at_fees) == [350, 600]
  expect trade(at_fees, at_list) == [750, 0, 200]
}

test "the greatest lots can be traded" {
  most = lots([(Int.max_value(), Int.max_value())])
  expect trade(most, most) == [Int.max_value()]
}
