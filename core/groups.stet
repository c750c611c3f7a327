// All the groups of one summary, and the pages that they're saved in.

import ./group { Group }
import ./keyed_table { KeyedTable }
import ./lows { Capacity }
import ./pager { Pager, page_size }
import ./record_pages { RecordPages, SavedRecords, load_word, store_word, word_size }

// A group and its key have to fit in a page.
pub const max_key_width = (page_size - group.record_size) / word_size

// Updates are applied this many at a time, so that their waits for memory overlap.
const batch_size = 32

// Which of a row's cells make its group's key, which one is added up, and how many values each
// group keeps at either end.
pub data Layout { key_columns: List<Size>, value_column: Size, capacity: Capacity }

// A group's figures. Its key has one cell for each column that the summary is grouped by.
pub data Figures { key: List<Int>, row_count: Size, total: i128, low: Int, high: Int }

// `rejoin` is like `join`, except that it skips a row whose group isn't there.
type Move = join | rejoin | leave
type Update { move: Move, value: Int }

// A key's index is also its group's index, in `groups` and among the saved records. Each of those
// is a group and then its key.
pub type Groups {
  layout: Layout,
  keys: KeyedTable,
  groups: List<Group> = [],
  pages: RecordPages,
  // The updates that haven't been applied yet, and their keys end to end.
  batch: List<Update> = [],
  batch_keys: List<Int> = [],
  // Whether any group has run out of runner-ups since the last `settle`.
  has_run_out: Bool = false,
}

pub fn Groups.new(layout: Layout) -> Groups {
  width = layout.key_columns.size
  Groups { layout, keys: KeyedTable.new(width, width), pages: RecordPages.new(record_size(layout)) }
}

pub fn Groups.load(edit pager: Pager, saved: SavedRecords, layout: Layout) -> Groups {
  width = layout.key_columns.size
  var keys = KeyedTable.new(width, width, saved.count), groups = List<Group>()
  groups.reserve(saved.count)
  pages = RecordPages.load(edit pager, saved, record_size(layout), record => {
    _ = keys.find_or_add(List.filled_by(width, i => load_word(record[group.record_size..], i)))
    groups.push(Group.load(record))
  })

  Groups { layout, keys, groups, pages }
}

pub fn Groups.save(edit self, edit pager: Pager) -> SavedRecords {
  require @is_settled()

  @pages.save(edit pager, @groups.size, (index, edit record) => {
    @groups[index].store(edit record)
    for i, cell in @keys.key_at(index) { store_word(edit record[group.record_size..], i, cell) }
  })
}

pub fn Groups.retire(take self, edit pager: Pager) { @pages.retire(edit pager) }

pub fn Groups.get(self, key: [Int]) -> Figures? {
  require @is_settled()

  figures_of(key, @groups[try @keys.find(key)])
}

// Every group's figures, in order of key.
pub fn Groups.all(self) -> List<Figures> {
  require @is_settled()

  figures = List.filled_by(@groups.size, index => figures_of(@keys.key_at(index), @groups[index]))
  figures.sorted_by(each_group => each_group.key[..])
}

// Takes in a change to one row. Call `settle` after the last change, before reading or saving.
pub fn Groups.fold(edit self, before: [Int]?, after: [Int]?) {
  if before is some(earlier) and after is some(later) and @layout.sees_alike(earlier, later) {
    return
  }

  if before is some(cells) { @enqueue(:leave, cells) }
  if after is some(cells) { @enqueue(:join, cells) }
}

pub fn Groups.is_settled(self) -> Bool { @batch.is_empty() and not @has_run_out }

// Finishes the changes. It rescans if any group is then without its low or high, and returns
// whether it did. `rescan` has to pass every row to `Refill.add`, as the rows were after the last
// change.
pub fn Groups.settle<E>(edit self, rescan: fn(edit Refill) fails E) -> Bool fails E {
  @apply_batch()

  // A group that ran out may have been emptied since, or been given a new low or high.
  is_needed = @has_run_out and @groups.any(found => found.needs_rescan())
  if is_needed { @refill(rescan) }
  @has_run_out = false
  is_needed
}

// The groups that are being counted again.
pub type Refill { recount: Groups }

pub fn Refill.add(edit self, cells: [Int]) { @recount.enqueue(:rejoin, cells) }

// Reading the rows is the main cost, so every group that's short of runner-ups is topped up.
// Otherwise they'd run out one after another, and each would cost a rescan of its own.
fn Groups.refill<E>(edit self, rescan: fn(edit Refill) fails E) fails E {
  var refill = Refill { recount: Groups.new(@layout) }, short = List<Size>()
  for index, found in @groups {
    if not found.is_short(@layout.capacity) { continue }
    short.push(index)
    _ = refill.recount.index_or_add(@keys.key_at(index))
  }

  rescan(edit refill)
  refill.recount.apply_batch()
  for i, index in short {
    @groups[index] = refill.recount.groups[i]
    @pages.mark(index)
  }
}

inline fn Groups.enqueue(edit self, move: Move, cells: [Int]) {
  start = @batch_keys.size
  for column in @layout.key_columns { @batch_keys.push(cells[column]) }
  @keys.prefetch_slot(@batch_keys[start..])
  @batch.push(Update { move, value: cells[@layout.value_column] })
  if @batch.size == batch_size { @apply_batch() }
}

fn Groups.apply_batch(edit self) {
  width = @layout.key_columns.size
  var keys = @batch_keys.take(), batch = @batch.take()
  for i in 0..batch.size {
    if @keys.prefetch_record(keys[i * width..(i + 1) * width]) is some(index) {
      @groups[index].prefetch()
    }
  }

  for i, update in batch {
    key = keys[i * width..(i + 1) * width]
    match update.move {
      :join => @join(@index_or_add(key), update.value)
      :rejoin => if @keys.find(key) is some(index) { @join(index, update.value) }
      :leave => @leave(
        @keys.find(key) else panic("a row only leaves a group that it has joined"),
        update.value,
      )
    }
  }

  // The lists go back empty, so that the next batch can use their memory.
  keys.clear()
  batch.clear()
  (@batch_keys, @batch) = (keys, batch)
}

inline fn Groups.index_or_add(edit self, key: [Int]) -> Size {
  index = @keys.find_or_add(key)
  if index == @groups.size { @groups.push(Group.new()) }
  index
}

fn Groups.join(edit self, index: Size, value: Int) {
  @groups[index].add(value, @layout.capacity)
  @pages.mark(index)
}

fn Groups.leave(edit self, index: Size, value: Int) {
  edit found = @groups[index]
  found.remove(value)
  if found.needs_rescan() { @has_run_out = true }

  // The last group moves into the gap, and so onto the page that's marked.
  if found.row_count == 0 {
    @keys.swap_remove(index)
    @groups.swap_remove(index)
  }

  @pages.mark(index)
}

// Whether two rows only differ in columns that the summary ignores.
fn Layout.sees_alike(self, a: [Int], b: [Int]) -> Bool {
  a[@value_column] == b[@value_column] and @key_columns.all(column => a[column] == b[column])
}

fn figures_of(key: [Int], found: Group) -> Figures {
  Figures {
    key: copy key,
    row_count: found.row_count,
    total: found.total,
    low: found.low() else panic("a group is refilled before it's read"),
    high: found.high() else panic("a group is refilled before it's read"),
  }
}

fn record_size(layout: Layout) -> Int { group.record_size + layout.key_columns.size * word_size }
