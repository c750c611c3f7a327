import random

test "it agrees with a Map as it grows, churns and empties" (seed: u32) {
  var rng = random.new(seed), table = KeyedTable.new(2, 3), model = Map<List<Int>, Int>()
  spread = 1 + rng.below(12)
  for step in 0..600 {
    key: List<Int> = [rng.below(spread), -rng.below(spread)]
    expect table.find(key) == model.position(key)
    if rng.below(600) > step {
      index = table.find_or_add(key)
      table.values_at(index)[0] += step
      model.get_or_insert(key, 0) += step
    } else if table.find(key) is some(index) {
      table.swap_remove(index)
      model.swap_remove(key)
    }
  }

  found = List.filled_by(table.size, index => (copy table.key_at(index), table.values_at(index)[0]))
  expect found == model.into_list()
}

test "a key can be empty" {
  var table = KeyedTable.new(0, 0)
  expect table.find([]) is none
  expect table.find_or_add([]) == 0 and table.find_or_add([]) == 0 and table.size == 1
  table.swap_remove(0)
  expect table.find([]) is none
}

test "evenly spaced keys don't pile up" {
  step = each(1, -1, 10, 1000, 1 << 16, 1 << 32, 1 << 50)
  var table = KeyedTable.new(1, 1), extra_probes = 0
  for i in 0..4096 { _ = table.find_or_add([i * step]) }
  for i in 0..4096 {
    hash = hash_of([i * step])
    extra_probes += (table.probe([i * step], hash) - table.home(hash)) & (table.slots.size - 1)
  }

  expect extra_probes < 4096
}
