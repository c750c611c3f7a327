// Where things are on a test's disk, and ways to look at it and overwrite it.

import summaries/simulated_disk { SimulatedDisk }
import summaries/storage { Area, Storage, sector_size }
import ../../core/catalog { Catalog, Checkpoint }
import ../../core/disk_state
import ../../core/pager
import ../../core/root

pub const page_size = 4096
pub const sectors_per_page = page_size / sector_size

// The first two pages each start with a copy of the root, and the pages for data follow.
pub const first_root_copy: Size = 0
pub const second_root_copy: Size = 8
pub const root_copies: List<Size> = [first_root_copy, second_root_copy]
pub const first_data_sector: Size = 16

pub fn other_root_copy(root_copy: Size) -> Size {
  if root_copy == first_root_copy { second_root_copy } else { first_root_copy }
}

// The sectors where the first page of some saved records starts, and their directory.
pub data SavedPages { records: Size, directory: Size }

pub fn pages_of(name: Str) -> SavedPages { pages_at(saved_catalog().summaries[name].checkpoint) }
pub fn pages_of_rows() -> SavedPages { pages_at(saved_catalog().rows) }

pub fn page_of_catalog() -> Size {
  pager.catalog_in(root.intact_copies()[0]).number * sectors_per_page
}

pub fn sectors_of(area: Area) -> List<List<u8>> {
  var bytes = List.filled(Storage.end(area) * sector_size, u8(0))
  Storage.read(area, 0, edit bytes)
  bytes.chunks(sector_size).map(sector => copy sector)
}

pub fn put_sector(area: Area, sector: Size, bytes: [u8]) {
  Storage.write(area, sector, bytes)
  Storage.sync()
}

// A copy of a disk, with one sector replaced.
pub fn overwritten(
  take disk: SimulatedDisk,
  area: Area,
  sector: Size,
  bytes: [u8],
) -> SimulatedDisk {
  with Storage = edit disk { Storage.write(area, sector, bytes) }
  disk
}

pub fn whole_disk() -> List<List<List<u8>>> { Area.all.map(area => sectors_of(area)) }

// How many writes and discards the test's disk has had.
pub fn disk_changes() -> Int { Storage.write.calls.size + Storage.discard.calls.size }

// A directory starts with the number of its first page of records.
fn pages_at(checkpoint: Checkpoint) -> SavedPages {
  directory = checkpoint.records.directory
  listed = pager.intact_chain(directory) else panic("the directory is damaged already")
  SavedPages {
    records: Size(listed.load_le64(0)) * sectors_per_page,
    directory: directory.number * sectors_per_page,
  }
}

fn saved_catalog() -> Catalog {
  :in_use(_, saved) = disk_state.examine() else panic("the disk has no store")
  saved
}
