// The rows as of the latest commit. They're packed end to end, so that a rescan reads them in
// order.

import ./pager { Pager, page_size }
import ./record_pages { RecordPages, SavedRecords, load_word, store_word, word_size }

// A row and its id have to fit in a page.
pub const max_width = page_size / word_size - 1

// A row's position among the ids is also its position in `cells` and among the saved records, each
// of which is an id and then the row's cells.
pub type Rows {
  pub readonly width: Size,
  ids: Map<Int, ()> = Map(),
  cells: List<Int> = [],
  pages: RecordPages,
}

pub fn Rows.new(width: Size) -> Rows { Rows { width, pages: RecordPages.new(record_size(width)) } }

pub fn Rows.load(edit pager: Pager, saved: SavedRecords, width: Size) -> Rows {
  var ids = Map<Int, ()>(), cells = List<Int>()
  ids.reserve(saved.count)
  cells.reserve(saved.count * width)
  pages = RecordPages.load(edit pager, saved, record_size(width), record => {
    ids[load_word(record, 0)] = ()
    for column in 0..width { cells.push(load_word(record, 1 + column)) }
  })

  Rows { width, ids, cells, pages }
}

pub fn Rows.save(edit self, edit pager: Pager) -> SavedRecords {
  @pages.save(edit pager, @ids.size, (index, edit record) => {
    store_word(edit record, 0, @ids.key_at(index))
    for column, cell in @cells.chunk(index, @width) { store_word(edit record, 1 + column, cell) }
  })
}

pub fn Rows.count(self) -> Size { @ids.size }
pub fn Rows.saved_bytes(self) -> Int { @ids.size * record_size(@width) }
pub fn Rows.get(self, id: Int) -> [Int]? { @cells.chunk(try @ids.position(id), @width) }

pub fn Rows.each(self, visit: fn(Int, [Int])) {
  for index in 0..@ids.size { visit(@ids.key_at(index), @cells.chunk(index, @width)) }
}

// Adds a row, or replaces the one that has this id.
pub fn Rows.put(edit self, id: Int, cells: [Int]) {
  require cells.size == @width

  count = @ids.size
  index = @ids.position_or_insert(id, ())
  if index == count { @cells.extend(cells) } else { @cells.chunk(index, @width).copy_from(cells) }
  @pages.mark(index)
}

// Deletes a row, which has to be there. The last row moves into the gap.
pub fn Rows.delete(edit self, id: Int) {
  index = @ids.position(id) else panic("only a row that exists is deleted")
  @ids.swap_remove(id)
  last = @ids.size
  @cells.copy_items(last * @width, index * @width, @width)
  @cells.truncate(last * @width)
  @pages.mark(index)
}

fn record_size(width: Size) -> Int { (1 + width) * word_size }
