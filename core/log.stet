// The log of commits. Each commit's entry starts on a new sector, so writing one never puts an
// earlier one at risk.
//
// A sector holds a checksum (4 bytes), the commit's number (8), how many of the entry's bytes are
// left counting its own (8), and then as many of those as fit. The entry's bytes end with a
// checksum of their own (4), since sectors that are each intact could be the wrong ones, or out of
// order.

import crc
import ../storage { Damaged, Storage, sector_size }

const commit_at = 4
const bytes_left_at = 12
const header_size = 20
const payload_size = sector_size - header_size
const trailer_size = 4

// This bit is set in the count of bytes left. Entries in the format "summary1" have no trailer.
const has_trailer: u64 = 1 << 63

// The point just after a commit: its number, and the sector where the next one's entry starts.
pub data Position { commit: Size = 0, sector: Size = 0 }

// Adds the next commit's entry, and returns the new end of the log.
pub fn append(end: Position, entry: [u8]) -> Position {
  claim if succeeds {
    result.commit == end.commit + 1 and result.sector > end.sector
  }

  claim if succeeds {
    Storage.write called and after Storage.write(_, _, _) returned _ { Storage.sync returned _ }
  }

  // It never overwrites an earlier entry.
  claim before Storage.write(area, first_sector, _) { area == :log and first_sector >= end.sector }

  commit = end.commit + 1
  whole = concat([entry, crc.crc32c(0, entry).le_bytes()])
  count = whole.size.ceil_div(payload_size)
  var bytes = List.filled(count * sector_size, u8(0))
  for i in 0..count {
    edit sector = bytes[i * sector_size..(i + 1) * sector_size]
    rest = whole[i * payload_size..]
    payload = rest.first_items(payload_size)
    sector.store_le64(commit_at, u64(commit))
    sector.store_le64(bytes_left_at, u64(rest.size) | has_trailer)
    sector[header_size..header_size + payload.size].copy_from(payload)
    sector.store_le32(0, checksum(sector))
  }

  Storage.write(:log, end.sector, bytes)
  Storage.sync()
  Position { commit, sector: end.sector + count }
}

// Visits the entries after `start`, up to and including `last_commit`, which all have to be there.
// The log is known to reach `known_end`.
pub fn replay(
  start: Position,
  last_commit: Size,
  known_end: Position,
  visit: fn([u8]),
) -> Position {
  var position = start, entry = List<u8>()
  while position.commit < last_commit {
    position = read_commit(position, known_end, edit entry) else fail damaged_at(position)
    visit(entry)
  }

  position
}

// Visits every whole entry after `start`, and returns the end of the log. The log is known to have
// reached `known_commit`, and `known_end`, which may be earlier.
pub fn recover(
  start: Position,
  known_commit: Size,
  known_end: Position,
  visit: fn([u8]),
) -> Position {
  claim if succeeds { result.commit >= known_commit }

  var end = replay(start, known_commit, known_end, visit), entry = List<u8>()
  while read_commit(end, known_end, edit entry) is some(next) {
    visit(entry)
    end = next
  }

  // A commit only starts once the one before it is synced. So if a later one has left a trace, this
  // entry was whole once, and dropping it would lose a commit that had returned.
  if has_trace_after(end, commit => commit > end.commit + 1) { fail damaged_at(end) }
  end
}

// Clears away what a crash left after the end that `recover` returned. The next commit reuses its
// number, and the sectors of the two mustn't get mixed up.
pub fn clear_after(end: Position) {
  claim before Storage.discard(area, first, _) { area == :log and first >= end.sector }

  Storage.discard(:log, end.sector, max(Storage.end(:log) - end.sector, 0))

  // This also covers an entry that was recovered but never synced, if only the program had died.
  Storage.sync()
}

// Whether a whole entry follows this position, which recovery would take as a commit.
pub fn continues_past(position: Position) -> Bool {
  var entry = List<u8>()
  read_entry(position, edit entry) is not none
}

// Reads the commit that follows a position, and returns the position after it. Returns none if any
// of it is missing or wrong in a way that a crash could explain.
fn read_commit(position: Position, known_end: Position, edit entry: List<u8>) -> Position? {
  (end, had_trailer) = try read_entry(position, edit entry)

  // With no trailer, an entry's last sector passes for the whole of it if it lands on the first.
  if not had_trailer and not is_end_of_commit(end, known_end) { fail damaged_at(position) }
  end
}

// Whether something other than a commit's own entry shows that it ends here.
fn is_end_of_commit(end: Position, known_end: Position) -> Bool {
  if end.commit == known_end.commit { return end == known_end }

  // The next commit's sector needn't be intact, since only its number matters here.
  var sector = [u8(0); sector_size]
  Storage.read(:log, end.sector, edit sector)
  if sector.load_le64(commit_at) == end.commit + 1 { return true }

  // The first formats didn't record where their last commit ends.
  end.commit > known_end.commit and not has_trace_after(end, commit => commit == end.commit)
}

// Whether any intact sector after a position is from a commit that passes the test.
fn has_trace_after(position: Position, is_wanted: fn(u64) -> Bool) -> Bool {
  var sector = [u8(0); sector_size]
  for number in position.sector..Storage.end(:log) {
    Storage.read(:log, number, edit sector)
    if is_intact(sector) and is_wanted(sector.load_le64(commit_at)) { return true }
  }

  false
}

// Reads the entry that follows a position. Returns the position after it and whether it had a
// trailer, or none if any of it is missing or wrong.
fn read_entry(position: Position, edit entry: List<u8>) -> (Position, Bool)? {
  commit = position.commit + 1
  var number = position.sector, sector = [u8(0); sector_size], expected: u64? = none
  entry.clear()
  loop {
    Storage.read(:log, number, edit sector)
    if not is_intact(sector) or sector.load_le64(commit_at) != commit { return none }
    flagged = sector.load_le64(bytes_left_at)
    if expected is some(count) and flagged != count { return none }
    bytes_left = Size(flagged & ~has_trailer)
    entry.extend(sector[header_size..].first_items(bytes_left))
    number += 1
    if bytes_left > payload_size {
      expected = flagged - payload_size
      continue
    }

    had_trailer = (flagged & has_trailer) != 0
    if had_trailer and not strip_trailer(edit entry) { return none }
    return (Position { commit, sector: number }, had_trailer)
  }
}

// Removes the checksum at the end of an entry, and returns whether it matches the rest.
fn strip_trailer(edit entry: List<u8>) -> Bool {
  stored = entry.le32(entry.size - trailer_size) else return false
  entry.truncate(entry.size - trailer_size)
  stored == crc.crc32c(0, entry)
}

fn checksum(sector: [u8]) -> u32 { crc.crc32c(0, sector[commit_at..]) }
fn is_intact(sector: [u8]) -> Bool { sector.load_le32(0) == checksum(sector) }
fn damaged_at(position: Position) -> Damaged { Damaged { area: :log, sector: position.sector } }
