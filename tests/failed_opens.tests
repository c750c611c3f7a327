// An `open` that fails with `Damaged` leaves the disk as it was.

import summaries/simulated_disk { SimulatedDisk }
import summaries/storage { Damaged, Storage }
import ./setup { open, put_sector, release, sectors_of, whole_disk, with_old_release }

with Storage = SimulatedDisk.new()

test "a busier disk's root in one copy doesn't cost the other copy" {
  foreign = with Storage = SimulatedDisk.new() {
    var other = open()
    for id in 0..12 { _ = other.commit([:put(id, [4, id])]) }
    other.checkpoint()
    sectors_of(:pages)[0]
  }

  _ = with_old_release()
  root_copy = each(0, 8)
  put_sector(:pages, root_copy, foreign)
  earlier = whole_disk()
  expect open() fails Damaged { area: :pages, .. }
  expect whole_disk() == earlier

  Storage.discard(:pages, root_copy, 1)
  store = open()
  expect store.last_commit() == 3 and store.read("published") == release
}

test "nor does a root with fewer commits, whose catalog happens to be on this disk too" {
  foreign = with Storage = SimulatedDisk.new() {
    for _ in 0..5 { _ = open() }
    sectors_of(:pages)[0]
  }

  var store = open()
  _ = store.commit([:put(1, [9, 100])])
  store.checkpoint()
  root_copy = each(0, 8)
  put_sector(:pages, root_copy, foreign)
  earlier = whole_disk()
  expect open() fails Damaged { area: :pages, sector: 0 }
  expect whole_disk() == earlier

  Storage.discard(:pages, root_copy, 1)
  expect open().last_commit() == 1
}
