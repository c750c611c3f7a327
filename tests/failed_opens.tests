// An `open` that fails with `Damaged` leaves the disk as it was.

import summaries/simulated_disk { SimulatedDisk }
import summaries/storage { Damaged, Storage }
import ./helpers/disks {
  first_root_copy, put_sector, root_copies, second_root_copy, sectors_of, whole_disk,
}
import ./helpers/setup { cells_of, open, release, with_old_release }
import ./helpers/steps { Step, store_after }

with Storage = SimulatedDisk.new()

fn busy_root() -> List<u8> {
  with Storage = SimulatedDisk.new() {
    var other = open()
    for id in 0..12 { _ = other.commit([:put(id, [4, id])]) }
    other.checkpoint()
    sectors_of(:pages)[first_root_copy]
  }
}

test "a busier disk's root in one copy doesn't cost the other copy" {
  foreign = busy_root()
  _ = with_old_release()
  root_copy = each(root_copies)
  put_sector(:pages, root_copy, foreign)
  earlier = whole_disk()
  expect open() fails Damaged { area: :pages, .. }
  expect whole_disk() == earlier

  Storage.discard(:pages, root_copy, 1)
  store = open()
  expect store.last_commit() == 3 and store.read("published") == release
}

test "nor does a root with fewer commits, whose catalog happens to be on this disk too" {
  foreign = with Storage = SimulatedDisk.new() {
    for _ in 0..5 { _ = open() }
    sectors_of(:pages)[first_root_copy]
  }

  var store = open()
  _ = store.commit([:put(1, [9, 100])])
  store.checkpoint()
  root_copy = each(root_copies)
  put_sector(:pages, root_copy, foreign)
  earlier = whole_disk()
  expect open() fails Damaged { area: :pages, sector: first_root_copy }
  expect whole_disk() == earlier

  Storage.discard(:pages, root_copy, 1)
  expect open().last_commit() == 1
}

test "another disk's root is mended if it's the earlier one and leads nowhere" {
  _ = with_old_release()
  for _ in 0..20 { _ = open() }
  put_sector(:pages, each(root_copies), busy_root())
  expect open().last_commit() == 3
    and sectors_of(:pages)[first_root_copy] == sectors_of(:pages)[second_root_copy]
}

// Two disks are most alike early on, so this tries every way that one of them can start.
test "whatever disk one copy of the root is from, every commit is there or can be got back" {
  set_time_limit(120s)
  others = List.filled_by(each(0..3), id => Step.put(u8(id), 1))
    + List.filled(each(0..7), each(Step.checkpoint, Step.reopen))
  foreign = with Storage = SimulatedDisk.new() {
    _ = store_after(others)
    sectors_of(:pages)[first_root_copy]
  }

  own = List.filled_by(3, id => each(Step.put(u8(id), 2), Step.checkpoint, Step.reopen))
  expected = store_after(own)
  root_copy = each(root_copies)
  put_sector(:pages, root_copy, foreign)
  store = open() catch Damaged(_) {
    Storage.discard(:pages, root_copy, 1)
    open()
  }

  expect store.last_commit() == expected.last_commit()
  for id in 0..3 { expect cells_of(store, id) == cells_of(expected, id) }
}
