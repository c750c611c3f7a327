with Storage = SimulatedDisk.new()

fn filled(byte: u8) -> List<u8> { List.filled(sector_size, byte) }

fn sector_at(area: Area, sector: Size) -> List<u8> {
  var bytes = filled(0xff)
  Storage.read(area, sector, edit bytes)
  bytes
}

test "a sector reads as it was written, or else as zeros" {
  Storage.write(:log, 3, filled(1) + filled(2))
  Storage.discard(:log, 0, 4)
  expect sector_at(:log, 3) == filled(0) and sector_at(:log, 4) == filled(2)
  expect sector_at(:pages, 4) == filled(0)
  expect Storage.end(:log) == 5 and Storage.end(:pages) == 0 and Storage.sectors_used(:log) == 1
}

test "a crash keeps what was synced, and keeps, loses or tears the rest" {
  var kept = 0, lost = 0, torn = 0
  for seed in 0..100 {
    Storage.write(:pages, 0, filled(1) + filled(1))
    Storage.sync()
    Storage.write(:pages, 1, filled(2))
    Storage.crash(seed)
    expect sector_at(:pages, 0) == filled(1)
    found = sector_at(:pages, 1)
    if found == filled(2) { kept += 1 } else if found == filled(1) { lost += 1 } else { torn += 1 }
  }

  expect kept > 0 and lost > 0 and torn > 0
}

test "a failed disk stays failed until it's reconnected" {
  Storage.fail_after(1)
  Storage.write(:log, 0, filled(1))
  expect Storage.sync() fails DiskFailure {}
  expect sector_at(:log, 0) fails DiskFailure {}
  Storage.reconnect()
  expect sector_at(:log, 0) == filled(1)
}

test "a bit can be flipped in a sector that holds something" {
  Storage.write(:log, 0, filled(0))
  expect Storage.flip_bit(:log, 0, 9) and not Storage.flip_bit(:log, 1, 9)
  expect sector_at(:log, 0)[..3] == [0, 2, 0]
}
