// A summary folds in the log when it's asked to, up to the commit that it's asked for.

import summaries { Change, Definition, Figures, GroupReading, Reading, Store }
import summaries/simulated_disk { SimulatedDisk }
import summaries/storage { Storage }
import ./helpers/setup { incomes, open, plain, with_twenty_rows }

with Storage = SimulatedDisk.new()

fn figures(region: Int, row_count: Size, total: Int, low: Int, high: Int) -> Figures {
  plain([region], row_count, total, low, high)
}

test "summaries lag separately, and each recovers at its own position" {
  var store = with_twenty_rows()
  for name in ["b", "c"] { store.define(name, incomes) }
  for id in 1..=3 { _ = store.commit([:delete(id)]) }
  expect store.catch_up("b", 2) == 2 and store.catch_up("c") == 4
  store.checkpoint()
  Storage.crash(each(0..8))

  store = open()
  expect store.status().map(status => status.commit) == [1, 2, 4]
  expect store.read("a") == Reading { commit: 1, groups: [figures(9, 20, 2100, 10, 200)] }
  expect store.read("b") == Reading { commit: 2, groups: [figures(9, 19, 2090, 20, 200)] }
  for name in ["a", "b", "c"] {
    expect store.catch_up(name) == 4
    expect store.read(name) == Reading { commit: 4, groups: [figures(9, 17, 2040, 40, 200)] }
  }
}

test "a row leaves one group and joins another in the same commit, and takes its group with it" {
  var store = with_twenty_rows()
  _ = store.commit([:put(20, [13, 200])])
  _ = store.commit([:put(20, [2, 205])])
  _ = store.catch_up("a", 2)
  expect store.read("a").groups == [figures(9, 19, 1900, 10, 190), figures(13, 1, 200, 200, 200)]
  _ = store.catch_up("a", 3)
  expect store.read("a").groups == [figures(2, 1, 205, 205, 205), figures(9, 19, 1900, 10, 190)]
}

test "a group that's read by its key is as of its summary's commit, whether or not it's there" {
  var store = with_twenty_rows()
  _ = store.commit([:put(20, [13, 200])])
  expect store.read_group("a", [9])
    == GroupReading { commit: 1, figures: figures(9, 20, 2100, 10, 200) }
  expect store.read_group("a", [13]) == GroupReading { commit: 1, figures: none }

  _ = store.commit([:delete(20)])
  _ = store.catch_up("a", 2)
  expect store.read_group("a", [13])
    == GroupReading { commit: 2, figures: figures(13, 1, 200, 200, 200) }
  _ = store.catch_up("a")
  expect store.read_group("a", [13]) == GroupReading { commit: 3, figures: none }
}

test "a row changes groups when any one cell of a long key changes" {
  names = List.filled_by(13, i => "q{i}")
  var store = Store.open(names.map(name => name[..])), cells = List.filled(13, 5)
  store.define("a", Definition { group_by: copy names[..12], measure: "q12" })
  _ = store.commit([:put(1, cells)])
  cells[each(0..12)] = 6
  _ = store.commit([:put(1, cells)])
  _ = store.catch_up("a")
  expect store.read("a").groups == [plain(cells[..12], 1, 5, 5, 5)]
}

test "a group whose total is zero stays until its last row goes" {
  var store = open()
  store.define("a", incomes)
  _ = store.commit([:put(1, [9, 5]), :put(2, [9, -5]), :put(3, [9, 0])])
  _ = store.commit([:delete(1), :delete(2)])
  _ = store.commit([:delete(3)])
  _ = store.catch_up("a", 2)
  expect store.read("a").groups == [figures(9, 1, 0, 0, 0)]
  _ = store.catch_up("a")
  expect open().read("a") == Reading { commit: 3, groups: [] }
}

test "deleting the lowest or highest only forces a rescan once the runner-ups are gone" {
  runner_ups = each(0, 3, 7)
  from_top = each(false, true)
  _ = with_twenty_rows(Definition { ..incomes, runner_ups })
  var store = open()  // The runner-ups have to come back from the disk.
  for deleted in 1..20 {
    _ = store.commit([:delete(if from_top { 21 - deleted } else { deleted })])
    _ = store.catch_up("a")
    found = store.read("a").groups[0]
    expect (found.low, found.high)
      == if from_top { (10, 200 - 10 * deleted) } else { (10 + 10 * deleted, 200) }
    expect store.status()[0].rescans == deleted / (runner_ups + 1)
  }
}

test "a lagging summary rescans the rows as they were at its commit" {
  var store = with_twenty_rows(Definition { ..incomes, runner_ups: 0 })
  _ = store.commit([:delete(1), :delete(20)])
  _ = store.commit([:put(2, [9, 1]), :put(30, [9, 999]), :put(19, [13, 190])])
  _ = store.commit([:delete(2), :put(30, [9, -7])])
  _ = store.catch_up("a", 2)
  expect store.status()[0].rescans == 1
  expect store.read("a") == Reading { commit: 2, groups: [figures(9, 18, 1890, 20, 190)] }
}

test "a summary can't go back, or ahead of the log" {
  var store = with_twenty_rows()
  expect store.catch_up("a", 0) fails :already_past(0)
  expect store.catch_up("a", 2) fails :no_such_commit(2)
  expect store.catch_up("b") fails :no_such_summary("b")
  expect store.catch_up("a", 1) == 1
}

test "the log is kept for a lagging summary, and let go when it catches up or is removed" {
  var store = with_twenty_rows()
  for id in 1..=5 { _ = store.commit([:delete(id)]) }
  store.checkpoint()
  expect Storage.sectors_used(:log) == 5
  if each(false, true) { _ = store.catch_up("a") } else { store.remove_summary("a") }
  expect Storage.sectors_used(:log) == 0

  // A crash may undo the discard, which wasn't synced.
  Storage.crash(each(0..8))
  expect open().last_commit() == 6 and Storage.sectors_used(:log) == 0
}

test "no page is leaked as rows and groups come and go" {
  var store = open(), ends = List<Size>()
  store.define("a", incomes)
  puts = List.filled_by(400, id => Change.put(id, [id % 40, id]))
  deletes = List.filled_by(400, id => Change.delete(id))
  for _ in 0..8 {
    for changes in [puts, puts, deletes] {
      _ = store.commit(changes)
      _ = store.catch_up("a")
      store.checkpoint()
    }

    ends.push(Storage.end(:pages))
  }

  expect ends[7] == ends[1]
}
