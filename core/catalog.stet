// The catalog says where everything on the disk is, and which commit each part has reached.

import bytes { Bytes }
import ./definition { Definition }
import ./log { Position }
import ./record_pages { SavedRecords }

pub data Catalog {
  columns: List<Text>,
  // The last commit when this was saved. A commit saves no catalog, so the root's `History` may
  // have a later one. But this is the only record in the first two formats, or if the root is
  // stale.
  last_commit: Size,
  // The log is known to have been discarded up to this sector.
  log_start: Size,
  rows: Checkpoint,
  summaries: Map<Text, SavedSummary>,
}

pub data SavedSummary { definition: Definition, checkpoint: Checkpoint }

// Some saved records, and the point in the log that they're up to.
pub data Checkpoint { position: Position, records: SavedRecords }

Catalog is Bytes

// The rows and each summary recover from their own positions, so the log is kept from the earliest.
pub fn Catalog.first_needed_sector(self) -> Size {
  claim result <= @rows.position.sector
  claim every _, summary in @summaries { result <= summary.checkpoint.position.sector }

  var first = @rows.position.sector
  for _, summary in @summaries { first = min(first, summary.checkpoint.position.sector) }
  first
}

pub fn Catalog.encode(self) -> List<u8> { bytes.encode(self) }

// These bytes could be anything.
pub fn Catalog.try_decode(saved: [u8]) -> Catalog? { bytes.try_decode<Catalog>(saved) }

pub fn Catalog.decode(saved: [u8]) -> Catalog {
  Catalog.try_decode(saved) else panic("a catalog that passes its checksum came from encode")
}
