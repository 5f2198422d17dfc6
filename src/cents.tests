expect nearest(4_999_999) == 0
expect nearest(5_000_000) == 1
expect nearest(Int.max_value()) == 922_337_203_685

expect round_to_total([], 0).is_empty()
expect round_to_total([333_333_333, 333_333_333, 333_333_334], 100) == [33, 33, 34]
expect round_to_total([15_000_000, 15_000_000], 3) == [2, 1]
expect round_to_total([1_000_000_000, 4_000_000, 4_000_000], 101) == [100, 1, 0]

test "no amount is rounded up past one that was nearer" (sizes: List<u32>) {
  amounts: List<Nanos> = sizes.map(size => Int(size))
  cents = round_to_total(amounts, nearest(amounts.sum()))
  gains = List.filled_by(amounts.size, at => cents[at] * nanos_per_cent - amounts[at])
  for gain in gains { expect gains.all(other => gain - other <= nanos_per_cent) }
}
