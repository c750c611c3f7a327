import ../simulated_disk { SimulatedDisk }
import ../storage { DiskFailure }

with Storage = SimulatedDisk.new()

fn entry_of(size: Size, seed: Int) -> List<u8> { List.filled_by(size, i => u8((i + seed) % 251)) }

fn recovered(known_commit: Size = 0) -> (Position, List<List<u8>>) {
  var entries = List<List<u8>>()
  end = recover(Position {}, known_commit, Position {}, entry => entries.push(copy entry))
  clear_after(end)
  (end, entries)
}

test "entries of every size around a sector's edge survive a crash" {
  around_edge = List.filled_by(7, i => payload_size + 1 - i)
  entries = (around_edge + [0, 1, 2 * payload_size, 5000]).map(size => entry_of(size, size))
  var end = Position {}
  for entry in entries { end = append(end, entry) }
  Storage.crash(each(0..8))
  expect recovered() == (end, entries)
}

test "a replay starts and stops where it's told to" {
  first = append(Position {}, "one")
  second = append(first, "two")
  end = append(second, "three")
  var seen = List<u8>()
  expect replay(first, 2, end, entry => seen.extend(entry)) == second and seen == "two".bytes
}

test "two torn attempts at one commit never add up to an entry" {
  seed = each(0..150)
  start = append(Position {}, "safe")
  attempts = [entry_of(700, 1), entry_of(700, 2)]
  for i, attempt in attempts {
    Storage.fail_after(1)  // The write goes through, and the sync doesn't.
    expect append(start, attempt) fails DiskFailure {}
    Storage.crash(2 * seed + i)
    (end, entries) = recovered()
    if end != start {
      expect entries == [copy "safe".bytes, attempt]
      return
    }

    expect entries == [copy "safe".bytes]
  }
}

test "an unsynced entry that recovery has seen can't be lost later" {
  Storage.fail_after(1)
  expect append(Position {}, "seen") fails DiskFailure {}
  Storage.reconnect()
  before = recovered()
  Storage.crash(each(0..8))
  expect before.0.commit == 1 and recovered() == before
}

test "decay isn't mistaken for the end of the log" {
  first = append(Position {}, entry_of(700, 0))
  _ = append(first, "later")
  expect Storage.flip_bit(:log, each(0, 1), each(0, 40, 100, 4095))
  expect recovered() fails Damaged { area: :log, sector: 0 }
}

test "decay in the last entry is reported if that's known to have been whole" {
  _ = append(Position {}, "last")
  expect Storage.flip_bit(:log, 0, 200)
  expect recovered(1) fails Damaged { area: :log, sector: 0 }
}

test "decay is reported however far on the next whole sector is" {
  var end = append(Position {}, entry_of(each(1, 10) * payload_size, 0))
  expect Storage.flip_bit(:log, 0, 200)
  for _ in 0..each(0, 1, 5) {
    next = append(end, "lost too")
    expect Storage.flip_bit(:log, end.sector, 200)
    end = next
  }

  _ = append(end, "later")
  expect recovered() fails Damaged { area: :log, sector: 0 }
}

test "recovery leaves nothing of a long torn entry for the next attempt to pick up" {
  start = append(Position {}, "safe")
  _ = append(start, entry_of(10 * payload_size, 0))
  Storage.discard(:log, start.sector + each(0, 5, 9, 10), 1)
  expect recovered().0 == start
  Storage.crash(each(0..8))
  expect Storage.sectors_used(:log) == 1
}

test "a whole sector of another commit isn't replayed as this one's" {
  _ = append(append(Position {}, "one"), "two")
  var sector = [u8(0); sector_size]
  Storage.read(:log, 0, edit sector)
  Storage.write(:log, 1, sector)
  expect recovered(2) fails Damaged { area: :log, sector: 1 }
}

// The sectors that an entry takes, when it's the first commit.
fn sectors_of(entry: [u8]) -> List<List<u8>> {
  end = append(Position {}, entry)
  var bytes = List.filled(end.sector * sector_size, u8(0))
  Storage.read(:log, 0, edit bytes)
  Storage.discard(:log, 0, end.sector)
  bytes.chunks(sector_size).map(sector => copy sector)
}

type EntrySize = Int where 0 <= it <= 4 * payload_size

test "however the sectors of two attempts at a commit are mixed, only a whole attempt is replayed" (
  sizes: [EntrySize; 2],
  picks: List<u8>,
) {
  attempts = [entry_of(sizes[0], 1), entry_of(sizes[1], 2)]
  sectors = sectors_of(attempts[0]) + sectors_of(attempts[1])
  for number, pick in picks {
    Storage.write(:log, number, sectors[Int(pick) % sectors.size])
  }

  entries = recovered().1
  expect entries.is_empty() or entries == [attempts[0]] or entries == [attempts[1]]
}

// Adds an entry as the format "summary1" did, with no trailer.
fn append_first_format(end: Position, entry: [u8]) -> Position {
  count = max(1, entry.size.ceil_div(payload_size))
  for i in 0..count {
    rest = entry[i * payload_size..]
    var sector = List.filled(4, u8(0))
    sector.put_le64(u64(end.commit + 1))
    sector.put_le64(u64(rest.size))
    sector.extend(rest.first_items(payload_size))
    sector.grow_to(sector_size, 0)
    sector.store_le32(0, checksum(sector))
    Storage.write(:log, end.sector + i, sector)
  }

  Position { commit: end.commit + 1, sector: end.sector + count }
}

// The first few entries are in the first format, as on a disk that a later version has added to.
fn append_all(entries: [List<u8>], first_format_count: Int) -> Position {
  var end = Position {}
  for i, entry in entries {
    end = if i < first_format_count { append_first_format(end, entry) } else { append(end, entry) }
  }

  end
}

fn copy_sector(from: Size, to: Size) {
  var sector = [u8(0); sector_size]
  Storage.read(:log, from, edit sector)
  Storage.write(:log, to, sector)
}

test "in any format, wherever a sector lands, an entry is only ever visited as it was written" (
  sizes: [EntrySize; 3],
) {
  set_time_limit(120s)
  entries = List.filled_by(sizes.size, i => entry_of(sizes[i], i))
  for first_format_count in 1..=entries.size {
    end = append_all(entries, first_format_count)
    expect recovered() == (end, entries)
    for from in 0..end.sector {
      for to in 0..=end.sector {
        Storage.discard(:log, 0, end.sector + 1)
        _ = append_all(entries, first_format_count)
        copy_sector(from, to)

        // The last commits may go if nothing records them.
        var seen = List<List<u8>>()
        _ = recover(Position {}, 0, Position {}, entry => seen.push(copy entry)) catch Damaged(_) {
          end
        }

        expect seen == entries.first_items(seen.size)

        // A write that went astray leaves its own place blank, too.
        for has_moved in [false, true] {
          if has_moved { Storage.discard(:log, from, 1) }
          seen.clear()
          _ = replay(
            Position {},
            end.commit,
            end,
            entry => seen.push(copy entry),
          ) catch Damaged(_) {
            end
          }

          expect seen == entries.first_items(seen.size)
        }
      }
    }

    Storage.discard(:log, 0, end.sector + 1)
  }
}

test "an entry in the first format is read although the next one is torn, or has a flipped bit" {
  first = append_first_format(Position {}, entry_of(each(0, 700), 0))
  Storage.sync()
  Storage.fail_after(1)
  expect append(first, entry_of(700, 1)) fails DiskFailure {}
  Storage.crash(each(0..20))
  end = recovered().0
  expect end.commit is 1 | 2
  if end.commit == 2 { expect Storage.flip_bit(:log, first.sector, 200) }
  expect replay(Position {}, 1, end, _ => {}) == first
}
