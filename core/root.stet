// The root is the one record that's overwritten in place, and everything else is found from it. It
// has two copies, which are written one after the other, so that a crash can only tear one.

import crc
import ../storage { Damaged, Storage, sector_size }

// The copies are a page apart, in the sectors before `reserved_sectors`.
pub const first_copy = 0
pub const second_copy = 8
pub const reserved_sectors = 16

// The failure for a disk whose root is lost, or can't be trusted.
pub const damage = Damaged { area: :pages, sector: first_copy }

// A copy holds a checksum (4 bytes), the name of the format, and the contents. The earlier formats
// are still read. Their names are replaced, since the code that wrote them could drop commits, or
// couldn't read a definition's filter, missing codes or weight.
const format_name = "summary4"
const readable_formats: List<Text> = ["summary1", "summary2", "summary3", format_name]
const contents_at = 12

pub const contents_size = sector_size - contents_at

// A root starts with its version (8 bytes), which each replacement has to raise.
pub type Root = [u8; contents_size]
type Sector = [u8; sector_size]

pub fn raise_version(edit root: Root) { root.store_le64(0, root.load_le64(0) + 1) }

// Replaces the root. Everything that was written earlier is synced first, since it may refer to
// that.
pub fn write(root: Root) {
  // Each copy is only touched once everything before it is safe, including the other copy.
  claim before Storage.write(_, _, _) {
    Storage.sync returned _ and after Storage.write(_, _, _) returned _ { Storage.sync returned _ }
  }

  claim if succeeds {
    Storage.write(area: :pages, first_sector: first_copy) called
      and Storage.write(area: :pages, first_sector: second_copy) called
  }

  var sector: Sector = [0; sector_size]
  sector[4..contents_at].copy_from(format_name)
  sector[contents_at..].copy_from(root)
  sector.store_le32(0, checksum(sector))

  // One copy has to be good while the other is replaced, and either may have decayed since `open`.
  Storage.sync()
  second = read_copy(second_copy)
  if latest_of(read_copy(first_copy), second) is some(latest) and second != latest {
    write_copy(second_copy, sector)
    write_copy(first_copy, sector)
  } else {
    write_copy(first_copy, sector)
    write_copy(second_copy, sector)
  }
}

// Returns the latest root, or none if neither copy is intact.
pub fn recover() -> Root? {
  // If only the program died, a copy may be readable but not yet safe.
  Storage.sync()
  latest_of(read_copy(first_copy), read_copy(second_copy)).map(root_in)
}

// The root in each copy that's intact, whether or not it's the latest.
pub fn intact_copies() -> List<Root> {
  [read_copy(first_copy), read_copy(second_copy)].filter(is_intact).map(root_in)
}

// Whether this is still the disk's root.
pub fn is_current(root: Root) -> Bool {
  latest_of(read_copy(first_copy), read_copy(second_copy)).map(root_in) == root
}

// Makes both copies hold the root that `recover` returned. That could be another disk's, so first
// load what it leads to.
pub fn mend() {
  first = read_copy(first_copy)
  second = read_copy(second_copy)
  latest = latest_of(first, second) else return
  if first != latest { write_copy(first_copy, latest) }
  if second != latest { write_copy(second_copy, latest) }
}

// Either copy can be intact but out of date, if the disk dropped a write to it.
fn latest_of(first: Sector, second: Sector) -> Sector? {
  if not is_intact(first) {
    return if is_intact(second) { second } else { none }
  }

  if is_intact(second) and version_in(second) > version_in(first) { second } else { first }
}

fn is_intact(sector: Sector) -> Bool {
  sector.load_le32(0) == checksum(sector)
    and readable_formats.any(name => sector[4..].starts_with(name))
}

fn version_in(sector: Sector) -> u64 { sector.load_le64(contents_at) }

fn root_in(sector: Sector) -> Root {
  var root: Root = [0; contents_size]
  root.copy_from(sector[contents_at..])
  root
}

fn read_copy(number: Size) -> Sector {
  var sector: Sector = [0; sector_size]
  Storage.read(:pages, number, edit sector)
  sector
}

fn write_copy(number: Size, sector: Sector) {
  Storage.write(:pages, number, sector)
  Storage.sync()
}

fn checksum(sector: Sector) -> u32 { crc.crc32c(0, sector[4..]) }
