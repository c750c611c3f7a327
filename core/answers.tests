fn answers_of(values: [Int], capacity: Capacity) -> Answers {
  var answers = Answers.new()
  for value in values { answers.add(value, capacity) }
  answers
}

test "answers that are added have the figures of a recount" (
  values: List<Int>,
  capacity: Capacity,
) {
  answers = answers_of(values, capacity)
  expect answers.count == values.size and answers.total == values.sum(value => i128(value))
  expect answers.low() == values.min() and answers.high() == values.max()
}

test "a total can pass the largest Int and come back" {
  var answers = answers_of([Int.max_value(), Int.max_value(), Int.min_value()], 2)
  answers.remove(Int.min_value())
  expect answers.total == i128(Int.max_value()) * 2
  answers.remove(Int.max_value())
  expect answers.total == Int.max_value() and answers.low() == Int.max_value()
}

test "a rescan is needed once either end has run out" {
  sign = each(1, -1)
  var answers = answers_of([1, 2, 3, 4, 5].map(value => value * sign), 2)
  answers.remove(sign)
  expect not answers.needs_rescan() and answers.is_short(2)
  answers.remove(2 * sign)
  expect answers.needs_rescan()
}

test "a group with no answers needs no rescan" {
  var answers = answers_of([1, 2], 1)
  answers.remove(1)
  answers.remove(2)
  expect not answers.needs_rescan()
}

test "answers read back from their record" (values: List<Int>, capacity: Capacity) {
  huge = each(0, Int.min_value(), Int.max_value())
  answers = answers_of(values + [huge, huge, huge], capacity)
  var record = [u8(0); record_size]
  answers.store(edit record)
  expect Answers.load(record) == answers
}
