// A disk in memory, which can be made to fail, to crash and to decay.

pub module

import random
import ./storage { Area, DiskFailure, Storage, sector_size }

type Sector = [u8; sector_size]
type Address { area: Area, sector: Size }

// What a sector held before a change that hasn't been synced.
type Undo { address: Address, contents: Sector? }

pub type SimulatedDisk {
  sectors: Map<Address, Sector> = Map(),
  unsynced: List<Undo> = [],
  ends: [Size; 2] = [0, 0],
  calls_until_failure: Size? = none,
  pub readonly sectors_written: Size = 0,
}

pub fn SimulatedDisk.new() -> SimulatedDisk { SimulatedDisk {} }

// The number of sectors of an area that hold something.
pub fn SimulatedDisk.sectors_used(self, area: Area) -> Int {
  @sectors.count((address, _) => address.area == area)
}

// Lets this many more calls succeed. The rest fail, until `crash` or `reconnect`.
pub fn SimulatedDisk.fail_after(edit self, calls: Size) { @calls_until_failure = calls }

// Makes the disk work again with nothing lost, as when a program dies and its machine stays up.
// What wasn't synced can still be lost in a later crash.
pub fn SimulatedDisk.reconnect(edit self) { @calls_until_failure = none }

// Cuts the power and restores it. The seed decides which changes since the last sync are kept,
// which are lost, and which are torn partway through a sector.
pub fn SimulatedDisk.crash(edit self, seed: Int) {
  var rng = random.new(seed)

  // If every sector had even odds, a long write would never survive whole, or nearly whole.
  loss_rate = [0.0, 0.05, 0.5, 1.0][rng.below(4)]
  while @unsynced.pop() is some(undo) {
    if not rng.chance(loss_rate) { continue }
    if rng.chance(0.25) and edit @sectors.get(undo.address) is some(sector) {
      tear = rng.below(sector_size)
      sector[tear..].copy_from(rng.bytes(sector_size - tear))
    } else if undo.contents is some(contents) {
      @sectors[undo.address] = contents
    } else {
      @sectors.swap_remove(undo.address)
    }
  }

  @reconnect()
}

// Flips one bit of a sector, as decay would. Returns false if the sector holds nothing.
pub fn SimulatedDisk.flip_bit(edit self, area: Area, sector: Size, bit: Size) -> Bool {
  require bit < 8 * sector_size

  edit contents = @sectors.get(Address { area, sector }) else return false
  contents[bit / 8] ^= u8(1 << (bit % 8))
  true
}

fn SimulatedDisk.count_call(edit self) {
  calls = @calls_until_failure else return
  if calls == 0 { fail DiskFailure {} }
  @calls_until_failure = calls - 1
}

pub SimulatedDisk is Storage {
  fn read(edit self, area: Area, first_sector: Size, edit bytes: [u8]) {
    @count_call()
    for i in 0..bytes.size / sector_size {
      edit part = bytes[i * sector_size..(i + 1) * sector_size]
      match @sectors.get(Address { area, sector: first_sector + i }) {
        some(contents) => part.copy_from(contents)
        none => part.fill(0)
      }
    }
  }

  fn write(edit self, area: Area, first_sector: Size, bytes: [u8]) {
    @count_call()
    count = bytes.size / sector_size
    var contents: Sector = [0; sector_size]
    for i in 0..count {
      address = Address { area, sector: first_sector + i }
      contents.copy_from(bytes[i * sector_size..(i + 1) * sector_size])
      @unsynced.push(Undo { address, contents: @sectors.put(address, contents) })
    }

    @ends[Int(area)] = max(@ends[Int(area)], first_sector + count)
    @sectors_written += count
  }

  fn discard(edit self, area: Area, first_sector: Size, sector_count: Size) {
    @count_call()
    for sector in first_sector..first_sector + sector_count {
      address = Address { area, sector }
      if @sectors.swap_remove(address) is some(contents) {
        @unsynced.push(Undo { address, contents })
      }
    }
  }

  fn sync(edit self) {
    @count_call()
    @unsynced.clear()
  }

  fn end(edit self, area: Area) -> Size {
    @count_call()
    @ends[Int(area)]
  }
}
