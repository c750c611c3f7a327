// A summary: its groups, and the point in the log that they're up to.

import ./catalog { Checkpoint, SavedSummary }
import ./definition { Definition }
import ./entry
import ./groups { Groups }
import ./layout { Layout }
import ./log { Position }
import ./pager { Pager }
import ./rows { Rows }

// Between calls, the groups in memory are the ones that `saved` leads to.
pub type Summary {
  pub readonly saved: SavedSummary,
  pub readonly groups: Groups,
  pub readonly rescans: Size = 0,
}

// Starts a summary from the current rows, which are as of `log_end`. It's apart from `build_at`
// because it reads no log. So `define` can't fail with `Damaged`, and its count can be proved.
pub fn Summary.build(
  edit pager: Pager,
  definition: Definition,
  layout: Layout,
  rows: Rows,
  log_end: Position,
) -> Summary {
  claim if succeeds {
    result.position() == log_end
      and result.groups.is_valid()
      and result.groups.is_settled()
      and is_permutation(result.groups.members, layout.members_in(rows.listed()))
  }

  Summary.start(edit pager, definition, log_end, count_current(layout, rows))
}

// Starts a summary at a position, from the rows as they were then.
pub fn Summary.build_at(
  edit pager: Pager,
  definition: Definition,
  layout: Layout,
  position: Position,
  rows: Rows,
  log_end: Position,
) -> Summary {
  Summary.start(edit pager, definition, position, count_at(layout, position, rows, log_end))
}

pub fn Summary.load(edit pager: Pager, saved: SavedSummary, layout: Layout) -> Summary {
  claim if succeeds { result.saved == saved and result.rescans == 0 }

  Summary { saved, groups: Groups.load(edit pager, saved.checkpoint.records, layout) }
}

// Takes the place of a summary whose pages are damaged, which counts as a rescan. It writes
// nothing, so the result still leads to those pages until it's saved.
pub fn Summary.recount(
  saved: SavedSummary,
  layout: Layout,
  rows: Rows,
  log_end: Position,
) -> Summary {
  claim if succeeds { result.stands_for(saved) and result.rescans == 1 }

  Summary { saved, groups: count_at(layout, saved.checkpoint.position, rows, log_end), rescans: 1 }
}

// Writes the pages that have changed, if any have.
pub fn Summary.save(edit self, edit pager: Pager) {
  claim @stands_for(old @saved) and @rescans == old @rescans

  @saved.checkpoint.records = @groups.save(edit pager)
}

pub fn Summary.retire(take self, edit pager: Pager) { @groups.retire(edit pager) }

pub fn Summary.position(self) -> Position { @saved.checkpoint.position }

// Folds in the log up to the target commit, and saves the pages that changed. It rescans at most
// once, however many groups run out on the way.
pub fn Summary.catch_up(edit self, edit pager: Pager, target: Size, rows: Rows, log_end: Position) {
  require @position().commit <= target <= log_end.commit

  position = log.replay(@position(), target, log_end, logged => {
    entry.each_change(logged, rows.width, (_, before, after) => @groups.fold(before, after))
  })

  has_rescanned = @groups.settle((edit refill) => {
    each_row_at(position, rows, log_end, cells => refill.add(cells))
  })

  if has_rescanned { @rescans += 1 }
  @saved.checkpoint.position = position
  @save(edit pager)
}

// Makes a new summary of groups that were counted at a position, and saves them.
fn Summary.start(
  edit pager: Pager,
  definition: Definition,
  position: Position,
  take groups: Groups,
) -> Summary {
  checkpoint = Checkpoint { position, records: groups.save(edit pager) }
  Summary { saved: SavedSummary { definition, checkpoint }, groups }
}

fn count_current(layout: Layout, rows: Rows) -> Groups {
  claim result.is_valid() and result.is_settled()
  claim is_permutation(result.members, layout.members_in(rows.listed()))

  var groups = Groups.new(layout)
  spec var done = 0
  rows.each((_, cells) => {
    // The groups stay sound, and have taken in just the rows that have been visited.
    invariant groups.is_valid() and groups.layout == layout and 0 <= done <= rows.listed().size
    invariant is_permutation(groups.members, layout.members_in(rows.listed()[..done]))

    // The rows are visited in the order that they're listed.
    prove done < rows.listed().size
    prove cells == rows.listed()[done]
    proof layout.members_grow(rows.listed(), done)
    groups.fold(none, cells)
    spec done += 1
  })

  finish_count(groups)
}

// Counts the rows as they were at a position, which takes all of the log from there to `log_end`.
fn count_at(layout: Layout, position: Position, rows: Rows, log_end: Position) -> Groups {
  var groups = Groups.new(layout)
  each_row_at(position, rows, log_end, cells => groups.fold(none, cells))
  finish_count(groups)
}

fn finish_count(take groups: Groups) -> Groups {
  _ = groups.settle((edit _) => panic("adding rows uses up no runner-ups"))
  groups
}

// Visits the rows as they were at an earlier position. A row that has changed since then is taken
// from the log, where its first change says what it was.
fn each_row_at(position: Position, rows: Rows, log_end: Position, visit: fn([Int])) {
  var changed = Set<Int>()
  _ = log.replay(position, log_end.commit, log_end, logged => {
    entry.each_change(logged, rows.width, (id, before, _) => {
      if changed.add(id) and before is some(cells) { visit(cells) }
    })
  })

  rows.each((id, cells) => if not changed.has(id) { visit(cells) })
}

// Whether this has a saved summary's definition, and is at its position.
pub spec fn Summary.stands_for(self, saved: SavedSummary) -> Bool {
  @saved.definition == saved.definition and @position() == saved.checkpoint.position
}
