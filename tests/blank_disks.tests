// `open` creates a store on a blank disk, and mustn't do so over anything else.

import summaries { Store }
import summaries/simulated_disk { SimulatedDisk }
import summaries/storage { Area, Damaged, Storage, sector_size }

with Storage = SimulatedDisk.new()

// `end` only has to be somewhere past what an area holds. A file that's trimmed gives the least
// such answer, and one whose space is set aside beforehand gives more.
type Resized { spare_sectors: Size }

Resized is Storage {
  forward read, write, discard, sync

  fn end(self, area: Area) -> Size {
    var end = Storage.end(area), sector = [u8(0); sector_size]
    while end > 0 {
      Storage.read(area, end - 1, edit sector)
      if sector.any(byte => byte != 0) { break }
      end -= 1
    }

    end + @spare_sectors
  }
}

fn open() -> Store { Store.open(["region", "income"]) }

test "a store whose roots are wiped isn't replaced by an empty one, even if its log is empty" {
  with Storage = Resized { spare_sectors: 0 } {
    var store = open()
    _ = store.commit([:put(1, [9, 100])])
    store.checkpoint()
    Storage.discard(:pages, 0, 16)
    expect open() fails Damaged { area: :pages, sector: 0 }
  }
}

test "a store can be created on a blank disk that has room set aside" {
  with Storage = Resized { spare_sectors: 100 } {
    var store = open()
    expect store.commit([:put(1, [9, 100])]) == 1 and open().last_commit() == 1
  }
}

// The first sector of the pages is left out, since a crash during creation can garble that one.
test "a disk is blank only if it holds nothing" (
  area: Area,
  sector: u8,
  at: u8,
  spare_sectors: u8,
) {
  if area == :pages and sector == 0 { return }
  var bytes = [u8(0); sector_size]
  bytes[2 * Int(at)] = 1
  Storage.write(area, sector, bytes)
  with Storage = Resized { spare_sectors } { expect open() fails Damaged { .. } }

  expect Storage.sectors_written == 1
  Storage.discard(area, sector, 1)
  with Storage = Resized { spare_sectors } { expect open().last_commit() == 0 }
}
