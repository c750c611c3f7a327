// The disk that a store is kept on. simulated_disk.stet provides one.

pub module

pub const sector_size = 512

// A disk has two separate runs of sectors, like two files. The log only grows at its end and is
// discarded from its start, and pages are reused.
pub type Area = log | pages

// The disk didn't do what was asked, though it may have done part of it.
pub data DiskFailure {}

DiskFailure is Shown {
  fn text(self) -> Text { "the disk failed" }
}

// What was read from the disk isn't what a store wrote there.
pub data Damaged { area: Area, sector: Size }

Damaged is Shown {
  fn text(self) -> Text {
    "the store is damaged, at sector {@sector} of its {@area.name}"
  }
}

// Reads and writes cover whole sectors. A sector that was never written, or was discarded, reads as
// zeros. Until a sync, a crash may undo or garble any sector that has been changed, and no other.
pub port Storage {
  read(area: Area, first_sector: Size, edit bytes: [u8]) fails DiskFailure
    require bytes.size % sector_size == 0

  write(area: Area, first_sector: Size, bytes: [u8]) fails DiskFailure
    require bytes.size % sector_size == 0

  discard(area: Area, first_sector: Size, sector_count: Size) fails DiskFailure
  sync() fails DiskFailure

  // Every sector from this one on reads as zeros.
  end(area: Area) -> Size fails DiskFailure
}
