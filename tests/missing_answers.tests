// A row whose measure is a missing code is one of its group's rows, but isn't an answer.

import summaries { Change, Definition, Store }
import summaries/simulated_disk { SimulatedDisk }
import summaries/storage { Storage }
import ./helpers/setup { incomes, open, rescans_of, within }

with Storage = SimulatedDisk.new()

const answered = Definition { ..incomes, missing: [-9, 99], runner_ups: 0 }

// Region 9 has a row for each income, and their ids count from 0.
fn with_incomes(values: [Int], definition: Definition = answered) -> Store {
  var store = open()
  _ = store.commit(List.filled_by(values.size, id => Change.put(id, [9, values[id]])))
  store.define("a", definition)
  store
}

fn revise(edit store: Store, changes: [Change]) {
  _ = store.commit(changes)
  _ = store.catch_up("a")
}

// Each group's rows, answers, total, low and high.
fn unweighted_figures(store: Store) -> List<(Size, Size, i128, Int?, Int?)> {
  store.read("a").groups.map(group => {
    (group.row_count, group.answer_count, group.total, group.low, group.high)
  })
}

test "a missing code counts as a row, and reaches no total, low or high" {
  expect unweighted_figures(with_incomes([-9, 10, 99, -8, 99])) == [(5, 2, 2, -8, 10)]
  Storage.crash(each(0..8))
  expect unweighted_figures(open()) == [(5, 2, 2, -8, 10)]
}

test "a group with no answers stays until its last row goes" {
  var store = with_incomes([-9, 99])
  revise(edit store, [:delete(0)])
  store = open()
  expect unweighted_figures(store) == [(1, 0, 0, none, none)]
  revise(edit store, [:delete(1)])
  expect unweighted_figures(store) == []
}

test "unanswered rows come, go and change without a rescan" {
  var store = with_incomes([10, 20, 30, -9, 99])
  revise(edit store, [:put(3, [9, 99]), :put(4, [4, -9]), :put(5, [9, -9])])
  revise(edit store, [:delete(3), :delete(4)])
  expect unweighted_figures(store) == [(4, 3, 60, 10, 30)] and rescans_of(store, "a") == 0
}

test "a group that loses its last answer needs no rescan, then or for its next answer" {
  var store = with_incomes([10, 20, 30, -9])
  _ = store.commit([:put(0, [9, -9]), :delete(2), :put(1, [9, 99])])
  if each(false, true) {
    _ = store.catch_up("a")
    expect unweighted_figures(store) == [(3, 0, 0, none, none)] and rescans_of(store, "a") == 0
    store = open()
  }

  value = each(5, 20, 50)
  revise(edit store, [:put(3, [9, value])])
  expect unweighted_figures(store) == [(3, 1, value, value, value)] and rescans_of(store, "a") == 0
}

test "a rescan finds the low and the high among the answers" {
  var store = with_incomes([10, 20, 30, 40, -9, 99])
  revise(edit store, [:put(0, [9, -9]), :put(3, [9, 99])])
  expect unweighted_figures(store) == [(6, 2, 50, 20, 30)] and rescans_of(store, "a") == 1
}

test "in a key or a filter, a missing code is an ordinary number" {
  store = with_incomes([-9, -9, 10, 99], Definition {
    ..answered,
    group_by: ["income"],
    filter: [within("income", [(-9, 10)])],
  })

  expect store.read("a").groups.map(group => group.key[0]) == [-9, 10]
  expect unweighted_figures(store) == [(2, 0, 0, none, none), (1, 1, 10, 10, 10)]
}

test "missing codes are saved, shown and compared as they were written" {
  _ = with_incomes([])
  var store = open()
  expect store.status()[0].definition == answered
  store.define("a", answered)
  others: List<List<Int>> = [[], [-9], [99, -9], [-9, 99, 99]]
  for missing in others {
    expect store.define("a", Definition { ..answered, missing }) fails :defined_differently("a")
  }
}
