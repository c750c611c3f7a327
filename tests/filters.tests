// A summary with a filter only has the rows that meet all of its conditions.

import summaries { Change, Condition, Definition, Store }
import summaries/simulated_disk { SimulatedDisk }
import summaries/storage { Storage }
import ./helpers/setup { incomes, open, within }

with Storage = SimulatedDisk.new()

// Each group's region, row count and total.
fn totals(store: Store) -> List<(Int, Size, i128)> {
  store.read("a").groups.map(group => (group.key[0], group.row_count, group.total))
}

// Row n is in region n, and has an income of ten times that.
fn with_ten_regions(filter: List<Condition>) -> Store {
  var store = open()
  _ = store.commit(List.filled_by(10, n => Change.put(n, [n, 10 * n])))
  store.define("a", Definition { ..incomes, filter })
  store
}

test "a row belongs if every condition has a range that holds its cell, ends included" {
  store = with_ten_regions([
    within("region", [(7, 9), (1, 3), (3, 3), (5, 5)]),
    within("income", [(20, Int.max_value())]),
    within("income", [(Int.min_value(), 80)]),
  ])

  expect totals(store) == [(2, 1, 20), (3, 1, 30), (5, 1, 50), (7, 1, 70), (8, 1, 80)]
}

test "a revision takes a row in or out, and a group goes when its last row is filtered out" {
  var store = with_ten_regions([within("income", [(10, 20)])])
  _ = store.commit([:put(1, [1, 21]), :put(3, [2, 15]), :put(4, [2, 9]), :delete(5)])
  expect totals(store) == [(1, 1, 10), (2, 1, 20)]
  Storage.crash(each(0..8))

  store = open()
  _ = store.catch_up("a")
  expect totals(store) == [(2, 2, 35)] and store.read_group("a", [1]).figures is none
}

test "rows that are filtered out use up no runner-ups, and a rescan leaves them out" {
  var store = open()
  _ = store.commit(List.filled_by(10, n => Change.put(n, [9, n])))
  store.define("a", Definition { ..incomes, runner_ups: 0, filter: [within("income", [(3, 6)])] })
  _ = store.commit([:delete(0), :delete(9), :put(1, [9, -1]), :put(8, [4, 8])])
  _ = store.catch_up("a")
  expect store.status()[0].rescans == 0

  _ = store.commit([:put(3, [9, 2])])
  _ = store.catch_up("a")
  expect store.status()[0].rescans == 1 and totals(store) == [(9, 3, 15)]
  expect store.read("a").groups[0].low == 4
}

test "a filter is saved, shown and compared as it was written" {
  (first, second) = (within("region", [(1, 2), (3, 4)]), within("income", [(0, 99)]))
  _ = with_ten_regions([first, second])
  Storage.crash(1)

  var store = open()
  expect store.status()[0].definition.filter == [first, second]
  store.define("a", Definition { ..incomes, filter: [first, second] })
  others: List<List<Condition>> = [[], [second, first], [within("region", [(1, 4)]), second]]
  for filter in others {
    expect store.define("a", Definition { ..incomes, filter }) fails :defined_differently("a")
  }
}

fn define_with(edit store: Store, condition: Condition) {
  store.define("a", Definition { ..incomes, filter: [within("region", [(1, 1)]), condition] })
}

test "a condition needs a known column and a range, and no range may start above its end" {
  var store = open()
  written = Storage.sectors_written
  expect define_with(edit store, within("age", [(1, 2)])) fails :no_such_column("age")
  expect define_with(edit store, within("income", [])) fails :no_ranges("income")
  expect define_with(edit store, within("income", [(1, 2), (5, 4)])) fails :backward_range("income")
  expect store.status().is_empty() and Storage.sectors_written == written
}
