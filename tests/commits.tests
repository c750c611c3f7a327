// Commits change the rows, through the one store that was opened last.

import summaries { Store }
import summaries/simulated_disk { SimulatedDisk }
import summaries/storage { Damaged, DiskFailure, Storage }
import ./helpers/disks { first_root_copy, second_root_copy, sectors_of }
import ./helpers/setup { cells_of, incomes, nation, open, with_old_release, with_three_commits }

with Storage = SimulatedDisk.new()

test "commits survive a crash, whether or not the rows were saved" {
  var store = open()
  expect store.commit([:put(1, [9, 100]), :put(2, [9, 200])]) == 1
  if each(false, true) { store.checkpoint() }
  expect store.commit([:delete(1), :put(2, [13, 250])]) == 2
  Storage.crash(each(0..8))

  store = open()
  expect store.last_commit() == 2 and store.row(1) is none and cells_of(store, 2) == [13, 250]
}

test "a commit's changes apply in order" {
  var store = open()
  _ = store.commit([:put(1, [9, 1]), :delete(1), :put(1, [9, 2]), :put(1, [9, 3])])
  expect cells_of(store, 1) == [9, 3] and cells_of(open(), 1) == [9, 3]
}

test "a commit with one bad change is refused whole" {
  var store = open()
  _ = store.commit([:put(1, [9, 100])])
  expect store.commit([:delete(1), :put(2, [9])]) fails :wrong_cell_count(2)
  expect store.commit([:delete(1), :put(2, [9, 0, 0])]) fails :wrong_cell_count(2)
  expect store.commit([:put(1, [9, 0]), :delete(3)]) fails :no_such_row(3)
  expect store.commit([:delete(1), :delete(1)]) fails :no_such_row(1)
  expect store.last_commit() == 1 and cells_of(store, 1) == [9, 100]
  expect store.commit([]) == 2
}

test "the columns have to be distinct, fit in a page and match the disk's" {
  names = List.filled_by(512, i => "q{i}")
  expect Store.open(names.map(name => name[..])) fails :too_many_columns(511)
  expect Store.open(["age", "age"]) fails :repeated_column("age")
  var store = open()
  expect Store.open(["income", "region"]) fails :other_columns(["region", "income"])
  expect store.commit([]) == 1
}

test "after the disk fails, nothing is read or written until the store is reopened" {
  var store = open()
  Storage.fail_after(1)
  expect store.commit([:put(1, [9, 100])]) fails DiskFailure {}
  Storage.reconnect()
  expect store.row(1) fails :must_reopen
  expect store.commit([]) fails :must_reopen
  expect open().row(1) is none
}

test "of two stores on one disk, only the one opened later can write" {
  var earlier = open(), later = open()
  expect earlier.commit([:put(1, [9, 100])]) fails :must_reopen
  expect later.commit([:put(1, [9, 200])]) == 1
  expect cells_of(open(), 1) == [9, 200]
}

test "an earlier store can't write in any way, however often the disk has been opened since" {
  var earlier = open()
  earlier.define("a", incomes)
  _ = earlier.commit([:put(1, [9, 100])])

  // The same catalog comes back to the same page, so only the root's count tells these apart.
  for _ in 0..each(0..4) { earlier = open() }
  for _ in 0..each(1..=4) { _ = open() }

  written = Storage.sectors_written
  match each(0..5) {
    0 => expect earlier.commit([]) fails :must_reopen
    1 => expect earlier.checkpoint() fails :must_reopen
    2 => expect earlier.define("b", incomes) fails :must_reopen
    3 => expect earlier.catch_up("a") fails :must_reopen
    else => expect earlier.remove_summary("a") fails :must_reopen
  }

  expect Storage.sectors_written == written
}

test "an earlier store gives its last rows and figures, until it tries to write" {
  var earlier = with_old_release(), later = open()
  _ = later.commit([:put(1, [9, 5])])
  expect earlier.last_commit() == 3 and cells_of(earlier, 1) == [9, 100]
  expect earlier.catch_up("published", 1) == 1
  earlier.define("published", incomes)

  expect earlier.catch_up("published") fails :must_reopen
  expect earlier.row(1) fails :must_reopen
  expect cells_of(later, 1) == [9, 5] and later.commit([]) == 5
}

test "a store can have no columns" {
  var store = Store.open([])
  expect store.commit([:put(7, [])]) == 1
  store.checkpoint()
  Storage.crash(each(0..8))

  store = Store.open([])
  expect cells_of(store, 7) == List<Int>() and store.row(8) is none
  expect store.define("nation", nation) fails :no_such_column("income")
}

test "a commit takes four syncs, even if it has to mend a copy of the root" {
  var store = with_three_commits()
  if each(none, first_root_copy, second_root_copy) is some(root_copy) {
    expect Storage.flip_bit(:pages, root_copy, 200)
  }

  earlier = Storage.sync.calls.size
  _ = store.commit([:put(4, [4, 10])])
  expect Storage.sync.calls.size - earlier == 4

  pages = sectors_of(:pages)
  expect pages[first_root_copy] == pages[second_root_copy]
}

test "revising all day doesn't fill the disk" {
  var store = open()
  for revision in 0..5000 { _ = store.commit([:put(revision % 10, [9, revision])]) }
  expect Storage.sectors_used(:log) <= 2048 and Storage.sectors_used(:pages) < 100
  expect cells_of(open(), 9) == [9, 4999]
}

test "a failure's text says what was wrong" {
  expect "{summaries.Refusal.no_such_row(7)}" == "there's no row 7 to delete"
  expect "{Damaged { area: :log, sector: 3 }}" == "the store is damaged, at sector 3 of its log"
}
