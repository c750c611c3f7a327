// Defining, reading and removing a summary.

import summaries { Definition, GroupReading, Reading, Store }
import summaries/simulated_disk { SimulatedDisk }
import summaries/storage { Storage }
import ./helpers/setup { incomes, nation, open, plain, within }

with Storage = SimulatedDisk.new()

const wellington = plain([9], 2, 400, 100, 300)
const canterbury = plain([13], 1, -50, -50, -50)

fn with_three_rows() -> Store {
  var store = open()
  _ = store.commit([:put(1, [13, -50]), :put(2, [9, 300]), :put(3, [9, 100])])
  store.define("regions", incomes)
  store
}

test "a new summary counts the rows that are there, and survives a crash" {
  expected = Reading { commit: 1, groups: [wellington, canterbury] }
  expect with_three_rows().read("regions") == expected
  Storage.crash(each(0..8))
  expect open().read("regions") == expected
}

test "one group can be read by its key" {
  store = with_three_rows()
  expect store.read_group("regions", [9]) == GroupReading { commit: 1, figures: wellington }
  expect store.read_group("regions", [2]) == GroupReading { commit: 1, figures: none }
  expect store.read_group("regions", [9, 1]) fails :wrong_key_size(1)
}

test "with nothing to group by, all the rows make one group" {
  var store = with_three_rows()
  store.define("nation", nation)
  expect store.read("nation").groups == [plain([], 3, 350, -50, 300)]
}

test "summaries are listed in order of their names' bytes, and groups in order of key" {
  var store = open()
  _ = store.commit([:put(1, [10, 1]), :put(2, [-3, 1]), :put(3, [2, 1]), :put(4, [-20, 1])])
  for name in ["b", "t2", "B", "t10"] { store.define(name, incomes) }
  expect store.status().map(status => status.name) == ["B", "b", "t10", "t2"]
  expect store.read("b").groups.map(group => group.key[0]) == [-20, -3, 2, 10]
}

test "a name keeps its definition until the summary is removed" {
  var store = with_three_rows()
  _ = store.commit([:delete(1)])
  store.define("regions", incomes)
  expect store.read("regions").commit == 1

  other = Definition { ..incomes, runner_ups: 1 }
  expect store.define("regions", other) fails :defined_differently("regions")
  store.remove_summary("regions")
  expect store.remove_summary("regions") fails :no_such_summary("regions")
  store = open()
  expect store.read("regions") fails :no_such_summary("regions")
  store.define("regions", other)
  expect store.read("regions") == Reading { commit: 2, groups: [wellington] }
}

test "a definition has to name the store's columns" {
  var store = open()
  expect store.define("a", Definition { ..incomes, measure: "age" }) fails :no_such_column("age")
  expect store.define("a", Definition { ..incomes, group_by: ["iwi"] }) fails :no_such_column("iwi")
  expect store.define("a", Definition {
    ..incomes,
    group_by: ["region", "region"],
  }) fails :repeated_column("region")

  store.define("a", incomes)
}

test "the widest row and the widest key fit in a page" {
  names = List.filled_by(511, i => "q{i}")
  columns = names.map(name => name[..])
  var store = Store.open(columns)
  _ = store.commit([:put(1, List.filled_by(511, i => i))])
  expect store.define("a", Definition {
    group_by: copy names[..474],
    measure: "q510",
  }) fails :too_many_columns(473)

  store.define("a", Definition { group_by: copy names[..473], measure: "q510" })
  store.checkpoint()

  key = List.filled_by(473, i => i)
  expect Store.open(columns).read("a").groups == [plain(key, 1, 510, 510, 510)]
}

test "missing codes or a weight leave less of a page for the key, and a filter doesn't" {
  names = List.filled_by(511, i => "q{i}")
  columns = names.map(name => name[..])
  var store = Store.open(columns)
  _ = store.commit([:put(1, List.filled_by(511, i => i))])
  ungrouped = Definition { group_by: [], measure: "q510" }
  (parts, limit) = each(
    (Definition { ..ungrouped, missing: [-9] }, 465),
    (Definition { ..ungrouped, weight: "q1" }, 465),
    (Definition { ..ungrouped, filter: [within("q1", [(1, 1)])] }, 473),
  )

  too_wide = Definition { ..parts, group_by: copy names[..limit + 1] }
  expect store.define("a", too_wide) fails :too_many_columns(limit)

  store.define("a", Definition { ..parts, group_by: copy names[..limit] })
  key = List.filled_by(limit, i => i)
  expect Store.open(columns).read("a").groups == [plain(key, 1, 510, 510, 510)]
}

test "a definition with very many ranges and codes is saved whole" {
  var store = with_three_rows()
  long = Definition {
    ..incomes,
    filter: [within("region", List.filled_by(100_000, i => (3 * i, 3 * i)))],
    missing: List.filled_by(100_000, i => -i - 1),
  }

  store.define("long", long)
  store = open()
  expect store.status()[0].definition == long and store.read("long").groups == [wellington]
}

test "a removed summary's pages are used again" {
  var store = with_three_rows(), ends = List<Size>()
  for _ in 0..10 {
    store.remove_summary("regions")
    store.define("regions", incomes)
    ends.push(Storage.end(:pages))
  }

  expect ends[9] == ends[2]
}
