// Decides whether a disk is new or has a store. A disk that has lost track of its store mustn't
// pass for new, or an empty store would be written over it.

import ../storage { Area, Damaged, Storage, sector_size }
import ./catalog { Catalog }
import ./pager { Pager, empty_root, history_in }
import ./root { Root }

// A first `open` takes a disk through these in order. It writes `empty_root` before anything else,
// and ends by publishing a catalog.
pub type DiskState =
  | blank
  // It has `empty_root`, and perhaps some pages of a first `open` that was cut short.
  | unfinished
  | in_use(Pager, Catalog)

// Fails if the disk holds anything that doesn't fit what its root says.
pub fn examine() -> DiskState {
  claim Storage.write never called and Storage.discard never called

  latest = root.recover() else {
    if holds_anything() { fail root.damage }
    return :blank
  }

  if latest == empty_root {
    if shows_use() { fail root.damage }
    return :unfinished
  }

  (pages, encoded) = Pager.open(latest)
  if has_rival(latest) { fail root.damage }
  :in_use(pages, Catalog.decode(encoded))
}

// The root's first copy doesn't count, since a crash may have garbled the very first write.
fn holds_anything() -> Bool {
  not is_blank_from(:pages, root.first_copy + 1) or not is_blank_from(:log, 0)
}

// A root can be `empty_root` because it's out of date. So this looks for what only a call after the
// first `open` could have left: any log, or a catalog that has a commit or a summary.
fn shows_use() -> Bool {
  not is_blank_from(:log, 0) or pager.has_chain_where(bytes => {
    Catalog.try_decode(bytes) is some(found)
      and (found.last_commit > 0 or not found.summaries.is_empty())
  })
}

// A later root never has fewer commits, so if the other copy has more, one of them is another
// disk's. If both lead to a catalog here, there's no telling which.
fn has_rival(latest: Root) -> Bool {
  root.intact_copies().any(other => {
    history_in(other).end.commit > history_in(latest).end.commit and pager.leads_to_catalog(other)
  })
}

fn is_blank_from(area: Area, first_sector: Size) -> Bool {
  var sector = [u8(0); sector_size]
  for number in first_sector..Storage.end(area) {
    Storage.read(area, number, edit sector)
    if sector.any(byte => byte != 0) { return false }
  }

  true
}
