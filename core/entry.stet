// What a commit's entry in the log holds: each changed row, as it was before and after. With both,
// a summary can fold a change without looking at the rows, which may have moved on since.
//
// A change is a byte of flags, the row's id, its old cells if it had any, and its new cells if it
// has any. Numbers are zigzag varints.

import leb128

const has_before: u8 = 1
const has_after: u8 = 2

pub fn add_change(edit entry: List<u8>, id: Int, before: [Int]?, after: [Int]?) {
  var flags: u8 = 0
  if before is not none { flags |= has_before }
  if after is not none { flags |= has_after }
  entry.push(flags)
  leb128.put_zigzag(edit entry, id)
  if before is some(cells) { add_cells(edit entry, cells) }
  if after is some(cells) { add_cells(edit entry, cells) }
}

// Visits the changes in order, with each one's id, old cells and new cells.
pub fn each_change(entry: [u8], width: Size, visit: fn(Int, [Int]?, [Int]?)) {
  var at = 0, before = List.filled(width, 0), after = List.filled(width, 0)
  while at < entry.size {
    flags = entry[at]
    at += 1
    id = read_number(entry, edit at)
    existed = (flags & has_before) != 0
    exists = (flags & has_after) != 0
    if existed { read_cells(entry, edit at, edit before) }
    if exists { read_cells(entry, edit at, edit after) }
    visit(id, if existed { before[..] } else { none }, if exists { after[..] } else { none })
  }
}

fn add_cells(edit entry: List<u8>, cells: [Int]) {
  for cell in cells { leb128.put_zigzag(edit entry, cell) }
}

fn read_cells(entry: [u8], edit at: Int, edit cells: [Int]) {
  for edit cell in cells { cell = read_number(entry, edit at) }
}

fn read_number(entry: [u8], edit at: Int) -> Int {
  leb128.from_zigzag(leb128.read(entry, edit at) else panic("an entry comes from add_change"))
}
