const edges: List<Int> = [Int.min_value(), Int.min_value() + 1, -1, 0, 1, Int.max_value()]

fn sum_of(pairs: [(Int, Int)]) -> WideSum {
  var sum = WideSum.of(0)
  for (a, b) in pairs { sum.add_product(a, b) }
  sum
}

fn exact_sum_of(pairs: [(Int, Int)]) -> big.Integer {
  var sum = big.Integer.from_int(0)
  for (a, b) in pairs { sum = sum.add(big.Integer.from_int(a).mul_int(b)) }
  sum
}

test "a wide sum equals a sum of big integers as products come and go" (pairs: List<(Int, Int)>) {
  var sum = sum_of(pairs)
  for at, (a, b) in pairs {
    expect sum.to_integer() == exact_sum_of(pairs[at..])
    sum.subtract_product(a, b)
  }

  expect sum == WideSum.of(0)
}

test "the largest products add up exactly, on either side of an i128's limits" {
  pairs = List.filled(each(1..=5), (each(edges), each(edges)))
  expect sum_of(pairs).to_integer() == exact_sum_of(pairs)
}

test "a wide sum reads back from its record" (sum: WideSum) {
  var record = [u8(0); record_size]
  sum.store(edit record)
  expect WideSum.load(record) == sum
}
