expect nearest(4_999_999) == 0
expect nearest(5_000_000) == 1
expect nearest(Int.max_value()) == 922_337_203_685

expect round_to_total([], 0).is_empty()
expect round_to_total([333_333_333, 333_333_333, 333_333_334], 100) == [33, 33, 34]
expect round_to_total([15_000_000, 15_000_000], 3) == [2, 1]
expect round_to_total([1_000_000_000, 4_000_000, 4_000_000], 101) == [100, 1, 0]
expect round_to_total([-600_000_000, 600_000_000], 0) == [-60, 60]
expect round_to_total([-4_000_000, -6_000_000, 10_000_000], 0) == [0, -1, 1]
expect round_to_total([5_000_000, -5_000_000], 0) == [1, -1]

test "no amount is rounded up past one that was nearer" (sizes: List<u32>) {
  amounts: List<Nanos> = sizes.map(size => Int(size))
  cents = round_to_total(amounts, nearest(amounts.sum()))
  gains = List.filled_by(amounts.size, at => cents[at] * nanos_per_cent - amounts[at])
  for gain in gains { expect gains.all(other => gain - other <= nanos_per_cent) }
}

test "nor is one that's below zero" (sizes: List<i32>, rest: u32) {
  // The last amount brings the total to `rest`.
  var amounts: List<Int> = sizes.map(size => Int(size))
  amounts.push(rest - amounts.sum())
  cents = round_to_total(amounts, nearest(rest))
  gains = List.filled_by(amounts.size, at => cents[at] * nanos_per_cent - amounts[at])
  for gain in gains { expect gains.all(other => gain - other <= nanos_per_cent) }
}
