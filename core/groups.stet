// All the groups of one summary, and the pages that they're saved in.

import ./group { Group }
import ./keyed_table { KeyedTable }
import ./lows { Capacity }
import ./pager { Pager, page_size }
import ./record_pages { RecordPages, SavedRecords, load_word, store_word, word_size }

// A group and its key have to fit in a page.
pub const max_key_width = (page_size - group.record_size) / word_size

// Which of a row's cells make its group's key, which one is added up, and how many values each
// group keeps at either end.
pub data Layout { key_columns: List<Size>, value_column: Size, capacity: Capacity }

// A group's figures. Its key has one cell for each column that the summary is grouped by.
pub data Figures { key: List<Int>, row_count: Size, total: i128, low: Int, high: Int }

// A key's index is also its group's index, in `groups` and among the saved records. Each of those
// is a group and then its key.
pub type Groups {
  pub readonly layout: Layout,
  keys: KeyedTable,
  groups: List<Group> = [],
  pages: RecordPages,
  // Room for the key of the row in hand, so that finding its group allocates nothing.
  key: List<Int> = [],
  // Whether any group has run out of runner-ups since the last `refill`.
  has_run_out: Bool = false,
}

pub fn Groups.new(layout: Layout) -> Groups {
  width = layout.key_columns.size
  Groups { layout, keys: KeyedTable.new(width, width), pages: RecordPages.new(record_size(layout)) }
}

pub fn Groups.load(edit pager: Pager, saved: SavedRecords, layout: Layout) -> Groups {
  width = layout.key_columns.size
  var keys = KeyedTable.new(width, width, saved.count), groups = List<Group>()
  groups.reserve(saved.count)
  pages = RecordPages.load(edit pager, saved, record_size(layout), record => {
    _ = keys.find_or_add(List.filled_by(width, i => load_word(record[group.record_size..], i)))
    groups.push(Group.load(record))
  })

  Groups { layout, keys, groups, pages }
}

pub fn Groups.save(edit self, edit pager: Pager) -> SavedRecords {
  require not @has_run_out

  @pages.save(edit pager, @groups.size, (index, edit record) => {
    @groups[index].store(edit record)
    for i, cell in @keys.key_at(index) { store_word(edit record[group.record_size..], i, cell) }
  })
}

pub fn Groups.retire(take self, edit pager: Pager) { @pages.retire(edit pager) }

pub fn Groups.get(self, key: [Int]) -> Figures? { figures_of(key, @groups[try @keys.find(key)]) }

// Every group's figures, in order of key.
pub fn Groups.all(self) -> List<Figures> {
  figures = List.filled_by(@groups.size, index => figures_of(@keys.key_at(index), @groups[index]))
  figures.sorted_by(each_group => each_group.key[..])
}

// Applies a change to one row. Call `refill` after the last change, before reading or saving.
pub fn Groups.fold(edit self, before: [Int]?, after: [Int]?) {
  if before is some(earlier) and after is some(later) and @layout.sees_alike(earlier, later) {
    return
  }

  if before is some(cells) { @leave(cells) }
  if after is some(cells) { @join(cells) }
}

// Rescans if any group is without its low or high, and returns whether it did. `rescan` has to
// pass every row to `Refill.add`, as the rows were after the last change that was folded.
pub fn Groups.refill<E>(edit self, rescan: fn(edit Refill) fails E) -> Bool fails E {
  // A group that ran out may have been emptied since, or been given a new low or high.
  is_needed = @has_run_out and @groups.any(found => found.needs_rescan())
  if is_needed {
    // Reading the rows is the main cost, so every group that's short of runner-ups is topped up.
    // Otherwise they'd run out one after another, and each would cost a rescan of its own.
    short = List
      .filled_by(@groups.size, index => index)
      .filter(index => @groups[index].is_short(@layout.capacity))
    var refill = Refill { recount: Groups.new(@layout) }
    for index in short { _ = refill.recount.keys.find_or_add(@keys.key_at(index)) }
    refill.recount.groups.grow_to(short.size, Group.new())
    rescan(edit refill)
    for i, index in short {
      @groups[index] = refill.recount.groups[i]
      @pages.mark(index)
    }
  }

  @has_run_out = false
  is_needed
}

// The groups that are being counted again.
pub type Refill { recount: Groups }

// Counts a row, if it's in one of them.
pub fn Refill.add(edit self, cells: [Int]) {
  edit recount = @recount
  recount.layout.copy_key(cells, edit recount.key)
  index = recount.keys.find(recount.key) else return
  recount.groups[index].add(cells[recount.layout.value_column], recount.layout.capacity)
}

fn Groups.join(edit self, cells: [Int]) {
  @layout.copy_key(cells, edit @key)
  index = @keys.find_or_add(@key)
  if index == @groups.size { @groups.push(Group.new()) }
  @groups[index].add(cells[@layout.value_column], @layout.capacity)
  @pages.mark(index)
}

fn Groups.leave(edit self, cells: [Int]) {
  @layout.copy_key(cells, edit @key)
  index = @keys.find(@key) else panic("a row only leaves a group that it has joined")
  edit found = @groups[index]
  found.remove(cells[@layout.value_column])
  if found.needs_rescan() { @has_run_out = true }

  // The last group moves into the gap, and so onto the page that's marked.
  if found.row_count == 0 {
    @keys.swap_remove(index)
    @groups.swap_remove(index)
  }

  @pages.mark(index)
}

fn Layout.copy_key(self, cells: [Int], edit key: List<Int>) {
  key.clear()
  for column in @key_columns { key.push(cells[column]) }
}

// Whether two rows only differ in columns that the summary ignores.
fn Layout.sees_alike(self, a: [Int], b: [Int]) -> Bool {
  a[@value_column] == b[@value_column] and @key_columns.all(column => a[column] == b[column])
}

fn figures_of(key: [Int], found: Group) -> Figures {
  Figures {
    key: copy key,
    row_count: found.row_count,
    total: found.total,
    low: found.low() else panic("a group is refilled before it's read"),
    high: found.high() else panic("a group is refilled before it's read"),
  }
}

fn record_size(layout: Layout) -> Int { group.record_size + layout.key_columns.size * word_size }
