// One copy of the root may be damaged, out of date or another disk's, and no commit is lost.

import summaries/simulated_disk { SimulatedDisk }
import summaries/storage { Damaged, Storage, sector_size }
import ./helpers/disks {
  first_root_copy, other_root_copy, put_sector, root_copies, second_root_copy, sectors_of,
  whole_disk,
}
import ./helpers/outages { finishes }
import ./helpers/setup { cells_of, incomes, open, release, with_old_release }
import ./helpers/steps { Step, store_after }

with Storage = SimulatedDisk.new()

test "no commit is lost when one copy of the root misses a write" {
  var store = open(), stale = [u8(0); sector_size]
  root_copy = each(root_copies)
  Storage.read(:pages, root_copy, edit stale)
  _ = store.commit([:put(1, [9, 100])])
  store.checkpoint()
  Storage.write(:pages, root_copy, stale)

  store = open()
  expect store.last_commit() == 1 and cells_of(store, 1) == [9, 100]
}

test "a store survives a crash after one copy of its root has decayed while it was open" {
  var store = open()
  _ = store.commit([:put(1, [9, 100])])
  expect Storage.flip_bit(:pages, each(root_copies), 300)
  Storage.fail_after(each(0..16))
  _ = finishes(() => store.checkpoint())
  Storage.crash(each(0..16))
  expect cells_of(open(), 1) == [9, 100]
}

// This looks just like a crash that tore the first copy to be written, as README.md says.
test "if one copy of the root misses a catch-up and the other is damaged, only the catch-up is lost" {
  var store = open()
  _ = store.commit([:put(1, [9, 100])])
  store.define("published", incomes)
  _ = store.commit([:put(2, [9, 200])])
  earlier = sectors_of(:pages)
  _ = store.catch_up("published")

  stale = each(root_copies)
  put_sector(:pages, stale, earlier[stale])
  expect Storage.flip_bit(:pages, other_root_copy(stale), 200)
  store = open()
  expect store.last_commit() == 2 and store.read("published") == release
  expect cells_of(store, 1) == [9, 100] and cells_of(store, 2) == [9, 200]
}

fn busy_root() -> List<u8> {
  with Storage = SimulatedDisk.new() {
    var other = open()
    for id in 0..12 { _ = other.commit([:put(id, [4, id])]) }
    other.checkpoint()
    sectors_of(:pages)[first_root_copy]
  }
}

test "a busier disk's root in one copy doesn't cost the good copy" {
  foreign = busy_root()
  _ = with_old_release()
  root_copy = each(root_copies)
  put_sector(:pages, root_copy, foreign)
  earlier = whole_disk()
  expect open() fails Damaged { area: :pages, .. }
  expect whole_disk() == earlier

  Storage.discard(:pages, root_copy, 1)
  store = open()
  expect store.last_commit() == 3 and store.read("published") == release
}

test "another disk's root with fewer commits doesn't cost the good copy, even if its catalog is here" {
  foreign = with Storage = SimulatedDisk.new() {
    for _ in 0..5 { _ = open() }
    sectors_of(:pages)[first_root_copy]
  }

  var store = open()
  _ = store.commit([:put(1, [9, 100])])
  store.checkpoint()
  root_copy = each(root_copies)
  put_sector(:pages, root_copy, foreign)
  earlier = whole_disk()
  expect open() fails Damaged { area: :pages, sector: first_root_copy }
  expect whole_disk() == earlier

  Storage.discard(:pages, root_copy, 1)
  expect open().last_commit() == 1
}

test "another disk's root is mended if it's the earlier one and leads nowhere" {
  _ = with_old_release()
  for _ in 0..20 { _ = open() }
  put_sector(:pages, each(root_copies), busy_root())
  expect open().last_commit() == 3
    and sectors_of(:pages)[first_root_copy] == sectors_of(:pages)[second_root_copy]
}

// Two disks are most alike early on, so this tries every way that one of them can start.
test "whatever disk one copy of the root is from, every commit is there or can be got back" {
  set_time_limit(120s)
  others = List.filled_by(each(0..3), id => Step.put(u8(id), 1))
    + List.filled(each(0..7), each(Step.checkpoint, Step.reopen))
  foreign = with Storage = SimulatedDisk.new() {
    _ = store_after(others)
    sectors_of(:pages)[first_root_copy]
  }

  own = List.filled_by(3, id => each(Step.put(u8(id), 2), Step.checkpoint, Step.reopen))
  expected = store_after(own)
  root_copy = each(root_copies)
  put_sector(:pages, root_copy, foreign)
  store = open() catch Damaged(_) {
    Storage.discard(:pages, root_copy, 1)
    open()
  }

  expect store.last_commit() == expected.last_commit()
  for id in 0..3 { expect cells_of(store, id) == cells_of(expected, id) }
}
