// A disk that can't be read or written keeps the store shut, but only until it works again.

import summaries { Store }
import summaries/simulated_disk { SimulatedDisk }
import summaries/storage { Area, DiskFailure, Storage, sector_size }
import ./helpers/disks { disk_changes, first_root_copy, pages_of, second_root_copy }
import ./helpers/setup { open, release, with_old_release }

with Storage = SimulatedDisk.new()

// Fails every read of one sector of the pages.
type Unreadable { sector: Size }

Unreadable is Storage {
  forward write, discard, sync, end

  fn read(self, area: Area, first_sector: Size, edit bytes: [u8]) {
    end = first_sector + bytes.size / sector_size
    if area == :pages and first_sector <= @sector < end { fail DiskFailure {} }
    Storage.read(area, first_sector, edit bytes)
  }
}

type ReadOnly {}

ReadOnly is Storage {
  forward read, sync, end

  fn write(self, _area: Area, _first_sector: Size, _bytes: [u8]) { fail DiskFailure {} }
  fn discard(self, _area: Area, _first_sector: Size, _sector_count: Size) { fail DiskFailure {} }
}

// The damaged entry would leave `salvage` no way to recount the summary, if it took a failed read
// for damage.
test "a sector that can't be read isn't taken for damage, and costs no summary" {
  _ = with_old_release()
  expect Storage.flip_bit(:log, 1, 200)
  earlier = disk_changes()
  pages = pages_of("published")
  sector = each(pages.records, pages.directory, first_root_copy, second_root_copy)
  with Storage = Unreadable { sector } {
    expect open() fails DiskFailure {}
    expect Store.salvage(["region", "income"]) fails DiskFailure {}
  }

  expect disk_changes() == earlier
  store = open()
  expect store.status()[0].rescans == 0 and store.read("published") == release
}

test "a disk that can't be written can't be opened or salvaged" {
  _ = with_old_release()
  with Storage = ReadOnly {} {
    expect open() fails DiskFailure {}
    expect Store.salvage(["region", "income"]) fails DiskFailure {}
  }

  store = open()
  expect store.last_commit() == 3
  expect store.status()[0].rescans == 0 and store.read("published") == release
}
