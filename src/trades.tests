fn lots(pairs: [(Nanos, u64)]) -> List<Lot> {
  pairs.map(((amount, price)) => Lot { amount, price })
}

test "usage pays the list price when the fee is higher" {
  expect trade(lots([(8, 1000)]), lots([(8, 1500)])) == [1000]
}

test "a fee may be above one team's list price, and below another's" {
  at_fees = lots([(10, 1000), (0, 0), (10, 200)])
  at_list = lots([(10, 500), (10, 1500)])
  expect trade(at_list, at_fees) == [350, 600]
  expect trade(at_fees, at_list) == [750, 0, 200]
}

test "the greatest lots can be traded" {
  most = lots([(Int.max_value(), u64(Int.max_value()))])
  expect trade(most, most) == [Int.max_value()]
}

test "so can a lot at twice the greatest fee" {
  most = lots([(Int.max_value(), u64(Int.max_value()))])
  doubled = lots([(Int.max_value(), 2 * u64(Int.max_value()))])
  expect trade(most, doubled) == [Int.max_value()] and trade(doubled, most) == [Int.max_value()]
}
