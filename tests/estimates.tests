// The income of employed people, by region, weighted to the population.

import summaries { Change, Condition, Definition, Store }
import summaries/simulated_disk { SimulatedDisk }
import summaries/storage { Storage }
import ./helpers/disks { pages_of }
import ./helpers/setup { incomes, open_for_estimates, rescans_of, shown, within }

with Storage = SimulatedDisk.new()

const pay = Definition {
  group_by: ["region"],
  measure: "income",
  filter: [within("employed", [(1, 1)])],
  missing: [-9, -8],
  weight: "weight",
}

const pay_at_1: List<Text> = [
  "[4]: 1, 0; 0, none, none; 50, 0, 0",
  "[9]: 3, 2; 130000, 50000, 80000; 600, 400, 23000000",
]

fn with_six_rows() -> Store {
  var store = open_for_estimates()
  _ = store.commit([
    :put(1, [9, 1, 80_000, 100]),
    :put(2, [9, 1, 50_000, 300]),
    :put(3, [9, 1, -9, 200]),
    :put(4, [9, 0, 12_000, 150]),
    :put(5, [4, 1, -8, 50]),
    :put(6, [2, 0, 9000, 70]),
  ])

  store.define("pay", pay)
  store.define("tight", Definition { ..pay, runner_ups: 0 })
  store
}

fn groups_at(store: Store, name: Str, commit: Size) -> List<Text> {
  reading = store.read(name)
  expect reading.commit == commit
  reading.groups.map(shown)
}

test "an estimate has the employed, their answers and their weights" {
  var store = with_six_rows()
  expect groups_at(store, "pay", 1) == pay_at_1
  expect store.read_group("pay", [4]).figures.map(shown) == pay_at_1[0]
  expect store.read_group("pay", [2]).figures is none

  store.define("all", incomes)
  all = groups_at(store, "all", 1)
  expect all.size == 3 and all[2] == "[9]: 4, 4; 141991, -9, 80000; 4, 4, 141991"
}

test "revisions take rows in and out of an estimate once it catches up" {
  var store = with_six_rows()
  _ = store.commit([
    :put(4, [9, 1, 12_000, 150]),
    :put(1, [9, 0, 80_000, 100]),
    :put(5, [4, 0, -8, 50]),
  ])

  expect groups_at(store, "pay", 1) == pay_at_1
  _ = store.catch_up("pay")
  expect groups_at(store, "pay", 2) == ["[9]: 3, 2; 62000, 12000, 50000; 650, 450, 16800000"]
}

test "one group gains its first answer and another loses its last, with no rescan" {
  var store = with_six_rows()
  _ = store.commit([
    :put(3, [4, 1, 60_000, 210]),
    :put(1, [9, 1, -9, 100]),
    :put(2, [9, 1, -8, 300]),
  ])
  _ = store.catch_up("tight")
  expected: List<Text> = [
    "[4]: 2, 1; 60000, 60000, 60000; 260, 210, 12600000",
    "[9]: 2, 0; 0, none, none; 400, 0, 0",
  ]

  expect groups_at(store, "tight", 2) == expected and rescans_of(store, "tight") == 0
  Storage.crash(each(0..8))
  expect groups_at(open_for_estimates(), "tight", 2) == expected
}

test "weights become zero and negative, and rows without answers go, with no rescan" {
  var store = with_six_rows()
  _ = store.commit([
    :put(1, [9, 1, 80_000, 0]),
    :put(2, [9, 1, 50_000, -5]),
    :delete(3),
    :delete(4),
  ])
  _ = store.catch_up("tight")
  expect groups_at(store, "tight", 2)
    == [pay_at_1[0], "[9]: 2, 2; 130000, 50000, 80000; -5, -5, -250000"]
  expect rescans_of(store, "tight") == 0
}

test "a lagging estimate rescans at its own commit, and is recounted there if it's damaged" {
  var store = with_six_rows()
  _ = store.commit([:delete(2)])
  _ = store.commit([:put(4, [9, 1, 12_000, 150]), :put(3, [9, 1, 70_000, 200])])
  _ = store.catch_up("tight", 2)
  expected: List<Text> = [pay_at_1[0], "[9]: 2, 1; 80000, 80000, 80000; 300, 100, 8000000"]
  expect groups_at(store, "tight", 2) == expected

  expect Storage.flip_bit(:pages, pages_of("tight").records, 200)
  Storage.crash(each(0..8))
  store = open_for_estimates()
  expect groups_at(store, "tight", 2) == expected and rescans_of(store, "tight") == 1
  _ = store.catch_up("tight")
  expect groups_at(store, "tight", 3)[1] == "[9]: 3, 3; 162000, 12000, 80000; 450, 450, 23800000"
}

test "weights and weighted totals are exact for the most extreme cells" {
  least = Int.min_value()
  var store = with_six_rows()
  _ = store.commit(List.filled_by(5, i => Change.put(11 + i, [1, 1, least, least])))
  _ = store.catch_up("pay")
  (sum, product) = ("-46116860184273879040", "425352958651173079329218259289710264320")
  expected = "[1]: 5, 5; {sum}, {least}, {least}; {sum}, {sum}, {product}"
  expect groups_at(store, "pay", 2)[0] == expected
  Storage.crash(each(0..8))
  store = open_for_estimates()
  expect groups_at(store, "pay", 2)[0] == expected

  _ = store.commit(List.filled_by(4, i => Change.delete(12 + i)))
  _ = store.catch_up("pay")
  expect "{store.read("pay").groups[0].weighted_total}" == "85070591730234615865843651857942052864"
}

test "a filter can have several conditions and ranges, and can be on the measure" {
  var store = with_six_rows()
  filter: List<Condition> = [within("region", [(3, 4), (9, 16)]), within("income", [(-9, 50_000)])]
  store.define("mid", Definition { group_by: [], measure: "income", filter, missing: [-9] })
  expect groups_at(store, "mid", 1) == ["[]: 4, 3; 61992, -8, 50000; 4, 3, 61992"]
}

test "a definition that's refused changes nothing, and one that's saved has all three parts" {
  var store = with_six_rows()
  (statuses, written) = (store.status(), Storage.sectors_written)
  expect store.define("new", Definition { ..pay, weight: "wt" }) fails :no_such_column("wt")
  on_age = Definition { ..pay, filter: [within("age", [(15, 64)])] }
  expect store.define("new", on_age) fails :no_such_column("age")
  backward = Definition { ..pay, filter: [within("region", [(5, 4)])] }
  expect store.define("new", backward) fails :backward_range("region")
  empty = Definition { ..pay, filter: [within("region", [])] }
  expect store.define("new", empty) fails :no_ranges("region")
  expect store.define("pay", Definition { ..pay, missing: [-9] }) fails :defined_differently("pay")
  expect store.status() == statuses and Storage.sectors_written == written

  Storage.crash(each(0..8))
  store = open_for_estimates()
  expect store.status() == statuses and statuses[0].definition == pay
  reopened = Storage.sectors_written
  store.define("pay", pay)
  expect Storage.sectors_written == reopened and groups_at(store, "pay", 1) == pay_at_1
}
