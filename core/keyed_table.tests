import random

test "a keyed table agrees with a Map as it grows, churns and empties" (seed: u32) {
  var rng = random.new(seed), table = KeyedTable.new(2, 3), model = Map<List<Int>, Int>()
  spread = 1 + rng.below(12)
  for step in 0..600 {
    key: List<Int> = [rng.below(spread), -rng.below(spread)]
    expect table.find(key) == model.position(key)
    if rng.below(600) > step {
      index = table.find_or_add(key)
      table.values_at(index)[0] += step
      model.get_or_insert(key, 0) += step
    } else if table.find(key) is some(index) {
      table.swap_remove(index)
      model.swap_remove(key)
    }
  }

  found = List.filled_by(table.size, index => (copy table.key_at(index), table.values_at(index)[0]))
  expect found == model.into_list()
}

test "a key can be empty" {
  var table = KeyedTable.new(0, 0)
  expect table.find([]) is none
  expect table.find_or_add([]) == 0 and table.find_or_add([]) == 0 and table.size == 1
  table.swap_remove(0)
  expect table.find([]) is none
}

// How many slots a lookup passes before it finds its key, on average and rounded down.
fn extra_probes(keys: [List<Int>]) -> Int {
  var table = KeyedTable.new(keys[0].size, keys[0].size)
  for key in keys { _ = table.find_or_add(key) }
  total = keys.sum(key => {
    hash = hash_of(key)
    (table.probe(key, hash) - table.home(hash)) & (table.slots.size - 1)
  })

  total / keys.size
}

// Every way to answer some questions, when each answer is one of these codes.
fn all_answers(codes: [Int], questions: Size) -> List<List<Int>> {
  List.filled_by(codes.size.pow(questions), n => {
    List.filled_by(questions, question => codes[n / codes.size.pow(question) % codes.size])
  })
}

test "evenly spaced keys don't pile up" {
  step = each(1, -1, 10, 1000, 1 << 16, 1 << 32, 1 << 50)
  expect extra_probes(List.filled_by(4096, i => [i * step])) == 0
}

test "keys whose cells are all 0 or -1 don't pile up" {
  expect extra_probes(all_answers([0, -1], 10)) == 0
}

const common_codes: List<Int> = [0, 1, -1, -2, 9, -9, 99, 1 << 32, Int.min_value(), Int.max_value()]

test "long keys don't pile up, whichever two common codes they use" {
  second = each(1..common_codes.size)
  codes = [common_codes[each(0..second)], common_codes[second]]
  expect extra_probes(all_answers(codes, 11)) == 0
}

test "long keys don't pile up with any three codes, after any first cell" (
  first: Int,
  codes: [Int; 3],
) {
  if Set.of(codes).size < 3 { return }
  expect extra_probes(all_answers(codes, 7).map(answers => [first] + answers)) == 0
}
