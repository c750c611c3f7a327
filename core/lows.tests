fn lows_of(values: [Int], capacity: Capacity) -> Lows {
  var lows = Lows.new()
  for value in values { lows.add(value, capacity) }
  lows
}

test "runner-ups take the lowest value's place until they run out" {
  var lows = lows_of([40, 10, 30, 20], 3)
  for value in [10, 20, 30] {
    expect lows.lowest() == value
    lows.remove(value)
  }

  expect lows.lowest() is none and lows.is_short(3)
}

test "a new value isn't taken for the lowest while a lower one may have been forgotten" {
  var lows = lows_of([10, 20], 1)
  lows.remove(10)
  lows.add(25, 1)
  expect lows.lowest() is none
  lows.add(15, 1)
  expect lows.lowest() == 15
}

test "ties don't crowd out the runner-ups" {
  var lows = lows_of(List.filled(1000, 0) + [7], 2)
  for _ in 0..1000 { lows.remove(0) }
  expect lows.lowest() == 7
}

test "the ends of Int's range are ordinary values" {
  var lows = lows_of([Int.max_value(), Int.min_value() + 1, Int.min_value()], 1)
  expect lows.lowest() == Int.min_value()
  expect lows_of([Int.max_value()], 1).lowest() == Int.max_value()
}

type Value = Int where -6 <= it <= 6
type Step = add(Value) | remove(u8)

test "the lows are just what a plain list has up to their cutoff" (
  steps: List<Step>,
  capacity: Capacity,
) {
  var lows = Lows.new(), values = List<Int>()
  for step in steps {
    match step {
      :add(value) => {
        lows.add(value, capacity)
        values.push(value)
      }
      :remove(pick) => if values.size > 0 { lows.remove(values.remove(Int(pick) % values.size)) }
    }

    kept = lows.entries[..lows.size].flat_map(entry => List.filled(entry.count, entry.value))
    expect kept == values.filter(value => value <= lows.cutoff).sorted()
    expect lows.size <= capacity
  }
}
