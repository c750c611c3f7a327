// The pages that hold an array of records of one size. Its owner keeps the records in memory and
// says which have changed, and a save only writes the pages that hold those.

import ../storage { Damaged }
import ./pager { Chain, Page, PageRef, Pager, page_size, ref_size }

pub type RecordSize = Int where 1 <= it <= page_size

// What the catalog needs to find the records again. The directory lists their pages in order.
pub data SavedRecords { count: Size, directory: PageRef }

pub type RecordPages {
  record_size: RecordSize,
  pages: List<PageRef> = [],
  directory: Chain? = none,
  is_changed: List<Bool> = [],
}

pub fn RecordPages.new(record_size: RecordSize) -> RecordPages { RecordPages { record_size } }

// Visits each saved record in order. If a page is damaged, those before it are given up.
pub fn RecordPages.load(
  edit pager: Pager,
  saved: SavedRecords,
  record_size: RecordSize,
  visit: fn([u8]),
) -> RecordPages {
  (directory, refs) = pager.load_chain(saved.directory)
  var loaded = RecordPages { record_size, directory }, page: Page = [0; page_size]
  per_page = loaded.per_page()
  for first in 0..saved.count by per_page {
    ref = PageRef.load(refs, loaded.pages.size * ref_size)
    pager.load(ref, edit page) catch Damaged(damage) {
      loaded.retire(edit pager)
      fail damage
    }

    loaded.pages.push(ref)
    for i in 0..min(per_page, saved.count - first) { visit(page.chunk(i, record_size)) }
  }

  loaded
}

// Notes that a record is new or has changed. Dropping the last record needs no mark.
pub fn RecordPages.mark(edit self, index: Size) {
  number = index / @per_page()
  if number >= @is_changed.size { @is_changed.grow_to(number + 1, false) }
  @is_changed[number] = true
}

// Writes the pages that have changed, calling `store` to fill in each of their records. Nothing
// leads to them until the result is published.
pub fn RecordPages.save(
  edit self,
  edit pager: Pager,
  count: Size,
  store: fn(Size, edit [u8]),
) -> SavedRecords {
  per_page = @per_page()
  page_count = count.ceil_div(per_page)
  if @directory is some(directory) and page_count == @pages.size and not @is_changed.has(true) {
    return SavedRecords { count, directory: directory.first }
  }

  while @pages.size > page_count and @pages.pop() is some(ref) { pager.retire(ref) }
  for number, is_changed in @is_changed.first_items(page_count) {
    if not is_changed { continue }
    var page: Page = [0; page_size]
    first = number * per_page
    for i in 0..min(per_page, count - first) { store(first + i, edit page.chunk(i, @record_size)) }
    ref = pager.write(page)
    if number < @pages.size {
      pager.retire(replace(edit @pages[number], ref))
    } else {
      @pages.push(ref)
    }
  }

  @is_changed.clear()
  SavedRecords { count, directory: @write_directory(edit pager) }
}

// Gives up all of the pages.
pub fn RecordPages.retire(take self, edit pager: Pager) {
  for ref in @pages { pager.retire(ref) }
  if @directory is some(directory) { pager.retire_chain(directory) }
}

fn RecordPages.write_directory(edit self, edit pager: Pager) -> PageRef {
  var refs = List.filled(@pages.size * ref_size, u8(0))
  for i, ref in @pages { ref.store(edit refs, i * ref_size) }
  directory = pager.write_chain(refs)
  if replace(edit @directory, directory) is some(previous) { pager.retire_chain(previous) }
  directory.first
}

fn RecordPages.per_page(self) -> Int { page_size / @record_size }

// Records are made of Ints, each in 8 bytes.
pub const word_size = 8

pub fn load_word(record: [u8], index: Size) -> Int { Int.wrap(record.load_le64(index * word_size)) }

pub fn store_word(edit record: [u8], index: Size, word: Int) {
  record.store_le64(index * word_size, u64.wrap(word))
}

// An i128 takes two words, of which the high one is first.
pub fn load_i128(record: [u8], index: Size) -> i128 {
  i128(load_word(record, index)) * (1 << 64) + record.load_le64((index + 1) * word_size)
}

pub fn store_i128(edit record: [u8], index: Size, number: i128) {
  store_word(edit record, index, Int(number >> 64))
  record.store_le64((index + 1) * word_size, u64.wrap(number))
}
