// A commit that returned is there after `open`, or else the damage is reported.

import summaries/simulated_disk { SimulatedDisk }
import summaries/storage { Area, Damaged, Storage, sector_size }
import ./helpers/disks {
  first_root_copy, other_root_copy, put_sector, root_copies, second_root_copy, sectors_of,
}
import ./helpers/outages { each_outage }
import ./helpers/setup { cells_of, incomes, open, release, with_three_commits, with_two_commits }

with Storage = SimulatedDisk.new()

test "damage to a sector that the latest commit wrote is reported or is harmless" {
  area = each(Area.all)
  var store = with_two_commits(), earlier = sectors_of(area)
  _ = store.commit([:put(3, [4, 70_000])])
  later = sectors_of(area)
  earlier.grow_to(later.size, List.filled(sector_size, u8(0)))
  sector = each(0..later.size)
  if earlier[sector] == later[sector] { return }

  match each(0..3) {
    0 => expect Storage.flip_bit(area, sector, 200)
    1 => Storage.discard(area, sector, 1)
    else => Storage.write(area, sector, earlier[sector])
  }

  Storage.sync()
  Storage.crash(1)
  if area == :log {
    expect open() fails Damaged { area: :log, sector: 2 }
  } else {
    store = open()
    expect store.last_commit() == 3 and cells_of(store, 3) == [4, 70_000]
  }
}

test "damage to both of the last two commits is reported" {
  _ = with_three_commits()
  expect Storage.flip_bit(:log, 1, 200) and Storage.flip_bit(:log, 2, 200)
  Storage.crash(1)
  expect open() fails Damaged { area: :log, sector: 1 }
}

test "damage that a catch-up has met is still reported by the next open" {
  var store = with_three_commits()
  expect Storage.flip_bit(:log, 2, 200)
  expect store.catch_up("incomes") fails Damaged { area: :log, sector: 2 }
  for _ in 0..2 { expect open() fails Damaged { area: :log, sector: 2 } }
}

test "a commit that's cut short at any call happens whole or not at all, and isn't damage" {
  var store = with_three_commits()
  outage = each_outage(12)
  Storage.fail_after(outage.calls)
  has_returned = outage.spares(() => {
    commit = store.commit([:put(4, [4, 10])])
    expect commit == 4
  })

  Storage.crash(each(0..40))

  store = open()
  found = (store.last_commit(), cells_of(store, 4))
  expect found == (4, [4, 10]) or (not has_returned and found == (3, none))
}

test "a commit takes four syncs, even if it has to mend a copy of the root" {
  var store = with_three_commits()
  if each(none, first_root_copy, second_root_copy) is some(root_copy) {
    expect Storage.flip_bit(:pages, root_copy, 200)
  }

  earlier = Storage.sync.calls.size
  _ = store.commit([:put(4, [4, 10])])
  expect Storage.sync.calls.size - earlier == 4

  pages = sectors_of(:pages)
  expect pages[first_root_copy] == pages[second_root_copy]
}

// This looks just like a crash that tore the first copy to be written, as README.md says.
test "if one copy of the root misses a catch-up and the other is damaged, only the catch-up is lost" {
  var store = open()
  _ = store.commit([:put(1, [9, 100])])
  store.define("published", incomes)
  _ = store.commit([:put(2, [9, 200])])
  earlier = sectors_of(:pages)
  _ = store.catch_up("published")

  stale = each(root_copies)
  put_sector(:pages, stale, earlier[stale])
  expect Storage.flip_bit(:pages, other_root_copy(stale), 200)
  store = open()
  expect store.last_commit() == 2 and store.read("published") == release
  expect cells_of(store, 1) == [9, 100] and cells_of(store, 2) == [9, 200]
}
