// What the root says of the log: where it ends, and a digest of its commits. The end keeps damage
// to the latest commits from passing for a write that a crash tore. The digest tells this disk from
// one with other commits, even after their entries have been discarded.

import xxh
import ../storage { Storage, sector_size }
import ./log { Position }

// A root in one of the first two formats has zeros here, like that of a store with no commits. So
// recovery also takes the catalog's `last_commit`, which is only as recent as the catalog.
pub data History { end: Position, digest: u64 }

// Adds a commit's entry, which takes the log to `end`.
pub fn History.with_entry(self, entry: [u8], end: Position) -> History {
  History { end, digest: xxh.xxh64(entry, @digest) }
}

// Adds the commits up to `end` that recovery has found, from as much of their log as was kept. The
// sectors aren't checked, since `open` may have no need of them.
pub fn History.with_log(self, first_kept_sector: Size, end: Position) -> History {
  var hash = xxh.Xxh64.new(@digest), sector = [u8(0); sector_size]
  for number in max(first_kept_sector, @end.sector)..end.sector {
    Storage.read(:log, number, edit sector)
    hash.add(sector)
  }

  History { end, digest: hash.digest() }
}

pub fn History.store(self, edit bytes: [u8], at: Size) {
  bytes.store_le64(at, u64(@end.commit))
  bytes.store_le64(at + 8, u64(@end.sector))
  bytes.store_le64(at + 16, @digest)
}

pub fn History.load(bytes: [u8], at: Size) -> History {
  end = Position { commit: Size(bytes.load_le64(at)), sector: Size(bytes.load_le64(at + 8)) }
  History { end, digest: bytes.load_le64(at + 16) }
}
