// `open` creates a store on a blank disk, and mustn't do so over anything else.

import summaries { Store }
import summaries/simulated_disk { SimulatedDisk }
import summaries/storage { Area, Damaged, Storage, sector_size }
import ./helpers/disks {
  first_data_sector, first_root_copy, other_root_copy, put_sector, root_copies, second_root_copy,
  sectors_of, whole_disk,
}
import ./helpers/outages { each_outage }
import ./helpers/setup { cells_of, incomes, open }
import ./helpers/steps { Step, store_after }

with Storage = SimulatedDisk.new()

// `end` only has to be somewhere past what an area holds. A file that's trimmed gives the least
// such answer, and one whose space is set aside beforehand gives more.
type Resized { spare_sectors: Size }

Resized is Storage {
  forward read, write, discard, sync

  fn end(self, area: Area) -> Size {
    var end = Storage.end(area), sector = [u8(0); sector_size]
    while end > 0 {
      Storage.read(area, end - 1, edit sector)
      if sector.any(byte => byte != 0) { break }
      end -= 1
    }

    end + @spare_sectors
  }
}

// One copy of the root takes its first write, and silently misses the rest.
type Stuck { root_copy: Size, is_written: Bool = false }

Stuck is Storage {
  forward read, discard, sync, end

  fn write(edit self, area: Area, first_sector: Size, bytes: [u8]) {
    if area == :pages and first_sector == @root_copy and replace(edit @is_written, true) { return }
    Storage.write(area, first_sector, bytes)
  }
}

test "a store whose roots are wiped isn't replaced by an empty one, even if its log is empty" {
  with Storage = Resized { spare_sectors: 0 } {
    var store = open()
    _ = store.commit([:put(1, [9, 100])])
    store.checkpoint()
    Storage.discard(:pages, 0, first_data_sector)
    expect open() fails Damaged { area: :pages, sector: first_root_copy }
  }
}

test "a store can be created on a blank disk that has room set aside" {
  with Storage = Resized { spare_sectors: 100 } {
    var store = open()
    expect store.commit([:put(1, [9, 100])]) == 1 and open().last_commit() == 1
  }
}

// The root's first copy is left out, since a crash during creation can garble that one.
test "a disk is blank only if it holds nothing" (
  area: Area,
  sector: u8,
  at: u8,
  spare_sectors: u8,
) {
  if area == :pages and sector == first_root_copy { return }
  var bytes = [u8(0); sector_size]
  bytes[2 * Int(at)] = 1
  Storage.write(area, sector, bytes)
  with Storage = Resized { spare_sectors } { expect open() fails Damaged { .. } }

  expect Storage.sectors_written == 1
  Storage.discard(area, sector, 1)
  with Storage = Resized { spare_sectors } { expect open().last_commit() == 0 }
}

test "a store isn't started afresh when the only intact copy of its root is the very first" {
  with Storage = Stuck { root_copy: first_root_copy } {
    var store = open()
    _ = store.commit([:put(1, [9, 100])])
    if each(true, false) { store.checkpoint() }
    store.define("published", incomes)
    _ = store.commit([:put(2, [9, 200])])
    _ = store.commit([:put(3, [9, 300])])
  }

  expect Storage.flip_bit(:pages, second_root_copy, 200)
  earlier = whole_disk()
  expect open() fails Damaged { area: :pages, sector: first_root_copy }
  expect whole_disk() == earlier
}

test "a store isn't started afresh when one copy of its root is stuck and a crash tears the other" {
  var disk = SimulatedDisk.new(), stuck = Stuck { root_copy: each(root_copies) }
  var store = with Storage = edit disk {
    with Storage = edit stuck { open() }
  }

  with Storage = edit disk {
    with Storage = edit stuck { _ = store.commit([:put(1, [9, 100])]) }
  }

  outage = each_outage(12)
  disk.fail_after(outage.calls)
  with Storage = edit disk {
    with Storage = edit stuck {
      _ = outage.spares(() => {
        commit = store.commit([:put(2, [9, 1])])
        expect commit == 2
      })
    }
  }

  disk.crash(each(0..40))
  with Storage = edit disk {
    store = open() catch Damaged(_) { return }
    expect store.last_commit() is 1 | 2 and cells_of(store, 1) == [9, 100]
  }
}

// With the last of these, the catalog takes three pages.
const long_columns: List<Text> = ["region", "income", "x".repeat(9000)]

fn first_columns(count: Size) -> List<Str> { long_columns[..count].map(name => name[..]) }

type RootDamage = garbled | wiped | out_of_date

test "whatever a store has done, it isn't taken for new when its root has lost track of that" (
  steps: List<Step>,
  is_first_copy_stuck: Bool,
  damage: RootDamage,
  has_long_catalog: Bool,
) {
  set_time_limit(120s)
  stuck = if is_first_copy_stuck { first_root_copy } else { second_root_copy }
  other = other_root_copy(stuck)
  columns = first_columns(if has_long_catalog { 3 } else { 2 })
  with Storage = Resized { spare_sectors: 0 } {
    used = with Storage = Stuck { root_copy: stuck } { store_after(steps, columns) }
    match damage {
      :garbled => put_sector(:pages, other, [1; sector_size])
      :wiped => Storage.discard(:pages, other, 1)
      :out_of_date => put_sector(:pages, other, sectors_of(:pages)[stuck])
    }

    store = Store.open(columns) catch Damaged(_) { return }
    expect store.last_commit() == used.last_commit()
    expect store.status().size == used.status().size
  }
}

test "a disk whose first open was cut short opens as new, even with fewer columns" {
  outage = each_outage(35)
  Storage.fail_after(outage.calls)
  _ = outage.spares(() => {
    opened = Store.open(first_columns(3))
    expect opened.last_commit() == 0
  })

  Storage.crash(each(0..20))

  store = open() catch :other_columns(_) { Store.open(first_columns(3)) }
  expect store.last_commit() == 0
}
