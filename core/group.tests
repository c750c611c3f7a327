fn group_of(values: [Int], capacity: Capacity) -> Group {
  var group = Group.new()
  for value in values { group.add(value, capacity) }
  group
}

test "a group that's built from its rows has their figures" (
  values: List<Int>,
  capacity: Capacity,
) {
  group = group_of(values, capacity)
  expect group.row_count == values.size and group.total == values.sum(value => i128(value))
  expect group.low() == values.min() and group.high() == values.max()
}

test "a total can pass the largest Int and come back" {
  var group = group_of([Int.max_value(), Int.max_value(), Int.min_value()], 2)
  group.remove(Int.min_value())
  expect group.total == i128(Int.max_value()) * 2
  group.remove(Int.max_value())
  expect group.total == Int.max_value() and group.low() == Int.max_value()
}

test "a rescan is needed once either end has run out" {
  sign = each(1, -1)
  var group = group_of([1, 2, 3, 4, 5].map(value => value * sign), 2)
  group.remove(sign)
  expect not group.needs_rescan() and group.is_short(2)
  group.remove(2 * sign)
  expect group.needs_rescan()
}

test "an empty group needs no rescan" {
  var group = group_of([1, 2], 1)
  group.remove(1)
  group.remove(2)
  expect not group.needs_rescan()
}

test "a group reads back from its record" (values: List<Int>, capacity: Capacity) {
  huge = each(0, Int.min_value(), Int.max_value())
  group = group_of(values + [huge, huge, huge], capacity)
  var record = [u8(0); record_size]
  group.store(edit record)
  expect Group.load(record) == group
}
