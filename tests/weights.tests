// A weight says how many people a row stands for.

import summaries { Change, Definition, Store }
import summaries/simulated_disk { SimulatedDisk }
import summaries/storage { Storage }

with Storage = SimulatedDisk.new()

const weighted = Definition { group_by: [], measure: "income", weight: "weight" }

fn open_with_weights() -> Store { Store.open(["income", "weight"]) }

// The rows' ids count from 0.
fn with_rows(rows: [[Int; 2]], definition: Definition = weighted) -> Store {
  var store = open_with_weights()
  _ = store.commit(List.filled_by(rows.size, id => Change.put(id, copy rows[id][..])))
  store.define("a", definition)
  store
}

// The one group's weight of rows, weight of answers and weighted total.
fn weights(store: Store) -> Text {
  [group] = store.read("a").groups else panic("there's one group")
  "{group.row_weight}, {group.answer_weight}, {group.weighted_total}"
}

test "any whole number is a weight, and the total, low and high take no notice of it" {
  store = with_rows([[10, 0], [20, 7], [30, -2]])
  group = store.read("a").groups[0]
  expect (group.answer_count, group.total, group.low, group.high) == (3, 60, 10, 30)
  expect weights(store) == "5, 5, 80" and weights(open_with_weights()) == "5, 5, 80"
}

test "in a weight, a missing code is an ordinary number, even in the measure's own column" {
  rows = [[-9, 5], [4, -9]]
  if each(false, true) {
    expect weights(with_rows(rows, Definition { ..weighted, missing: [-9] })) == "-4, -9, -36"
  } else {
    by_itself = Definition { ..weighted, missing: [-9], weight: "income" }
    expect weights(with_rows(rows, by_itself)) == "-5, 4, 16"
  }
}

test "changes to weights alone force no rescan" (incomes: List<Int>, changes: List<(Size, Int)>) {
  rows = (incomes + [-9]).map(income => [income, 1])
  var store = with_rows(rows, Definition { ..weighted, missing: [-9], runner_ups: each(0, 1) })
  for (pick, weight) in changes {
    id = pick % rows.size
    _ = store.commit([:put(id, [rows[id][0], weight])])
    _ = store.catch_up("a")
  }

  store.define("fresh", Definition { ..weighted, missing: [-9] })
  expect store.status()[0].rescans == 0 and store.read("a") == store.read("fresh")
}

test "a change of weight gives the runner-up that it takes straight back" {
  var store =
    with_rows([[10, 1], [20, 1], [30, 1], [40, 1]], Definition { ..weighted, runner_ups: 1 })
  _ = store.commit([:put(0, [10, 2]), :put(1, [20, 3]), :put(2, [30, 4]), :put(3, [40, 5])])
  _ = store.commit([:delete(0), :delete(3)])
  _ = store.catch_up("a")
  expect weights(store) == "7, 7, 180" and store.status()[0].rescans == 0
}

test "the weight is saved, shown and compared, and has to be a column" {
  _ = with_rows([])
  var store = open_with_weights()
  expect store.status()[0].definition == weighted
  store.define("a", weighted)
  expect store.define("a", Definition { ..weighted, weight: none }) fails :defined_differently("a")
  expect store.define("b", Definition { ..weighted, weight: "wt" }) fails :no_such_column("wt")
}
