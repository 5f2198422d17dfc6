expect portion(10, 1, 3) == 3
expect portion(Int.max_value(), Int.max_value(), Int.max_value()) == Int.max_value()

expect split(100, [1, 1, 1]) == [33, 33, 34]
expect split(6, [0, 10, 20]) == [0, 2, 4]
expect split(0, [0, 0]) == [0, 0]
expect split(0, []).is_empty()

test "each share is within one of its exact proportion" (amount: u32, sizes: List<u16>) {
  weights: List<Nanos> = sizes.map(size => Int(size))
  whole = weights.sum()
  if whole == 0 { return }

  for at, share in split(amount, weights) {
    expect (share * whole - Int(amount) * weights[at]).abs() < whole
  }
}
