// The rows as of the latest commit, and the pages that they're saved in.

import ./keyed_table { KeyedTable }
import ./pager { Pager, page_size }
import ./record_pages { RecordPages, SavedRecords, load_word, store_word, word_size }

// A row and its id have to fit in a page.
pub const max_width = page_size / word_size - 1

// A row's index in the table is also its index among the saved records, each of which is an id and
// then the row's cells.
pub type Rows { pub readonly width: Size, by_id: KeyedTable, pages: RecordPages }

pub fn Rows.new(width: Size) -> Rows {
  Rows { width, by_id: KeyedTable.new(1, 1 + width), pages: RecordPages.new(record_size(width)) }
}

pub fn Rows.load(edit pager: Pager, saved: SavedRecords, width: Size) -> Rows {
  var by_id = KeyedTable.new(1, 1 + width, saved.count)
  pages = RecordPages.load(edit pager, saved, record_size(width), record => {
    index = by_id.find_or_add([load_word(record, 0)])
    for column, edit cell in by_id.values_at(index) { cell = load_word(record, 1 + column) }
  })

  Rows { width, by_id, pages }
}

pub fn Rows.save(edit self, edit pager: Pager) -> SavedRecords {
  @pages.save(edit pager, @by_id.size, (index, edit record) => {
    store_word(edit record, 0, @by_id.key_at(index)[0])
    for column, cell in @by_id.values_at(index) { store_word(edit record, 1 + column, cell) }
  })
}

pub fn Rows.saved_bytes(self) -> Int { @by_id.size * record_size(@width) }
pub fn Rows.get(self, id: Int) -> [Int]? { @by_id.values_at(try @by_id.find([id])) }

// Starts fetching a row that will be needed soon, and one that will be needed later. Each row has
// to be named as the later one first.
pub fn Rows.prefetch(self, soon: Int, later: Int) {
  _ = @by_id.prefetch_record([soon])
  @by_id.prefetch_slot([later])
}

pub fn Rows.each(self, visit: fn(Int, [Int])) {
  for index in 0..@by_id.size { visit(@by_id.key_at(index)[0], @cells_at(index)) }
}

inline fn Rows.cells_at(self, index: Size) -> [Int] {
  claim if index < @by_id.size { result == @listed()[index] }

  @by_id.values_at(index)
}

// Adds a row, or replaces the one that has this id.
pub fn Rows.put(edit self, id: Int, cells: [Int]) {
  require cells.size == @width

  index = @by_id.find_or_add([id])
  @by_id.values_at(index).copy_from(cells)
  @pages.mark(index)
}

// Deletes a row, which has to be there. The last row moves into the gap.
pub fn Rows.delete(edit self, id: Int) {
  index = @by_id.find([id]) else panic("only a row that exists is deleted")
  @by_id.swap_remove(index)
  @pages.mark(index)
}

fn record_size(width: Size) -> Int { (1 + width) * word_size }

// Each row's cells.
pub spec fn Rows.listed(self) -> [List<Int>] {
  opaque

  claim result.size == @by_id.size

  range_list(0, @by_id.size).map(index => @by_id.values_of(index))
}

pub spec fn Rows.has_same_cells(self, other: Rows) -> Bool { identical(@by_id, other.by_id) }
