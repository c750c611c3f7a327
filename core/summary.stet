// A summary: its groups, and the point in the log that they're up to.

import ./catalog { Checkpoint, SavedSummary }
import ./definition { Definition }
import ./entry
import ./groups { Groups, Layout }
import ./log { Position }
import ./pager { Pager }
import ./rows { Rows }

// Between calls, the groups in memory are the ones that `saved` leads to.
pub type Summary {
  pub readonly saved: SavedSummary,
  pub readonly groups: Groups,
  pub readonly rescans: Size = 0,
}

// Counts the current rows, which are as of `log_end`.
pub fn Summary.build(
  edit pager: Pager,
  definition: Definition,
  layout: Layout,
  rows: Rows,
  log_end: Position,
) -> Summary {
  claim if succeeds {
    result.position() == log_end
      and result.groups.is_valid()
      and result.groups.is_settled()
      and is_permutation(result.groups.members, layout.members_in(rows.listed()))
  }

  var groups = Groups.new(layout)
  spec var done = 0
  rows.each((_, cells) => {
    invariant groups.is_valid() and groups.layout == layout and 0 <= done <= rows.listed().size
    invariant is_permutation(groups.members, layout.members_in(rows.listed()[..done]))

    prove done < rows.listed().size
    prove cells == rows.listed()[done]
    proof layout.members_grow(rows.listed(), done)
    groups.fold(none, cells)
    spec done += 1
  })

  _ = groups.settle((edit _) => panic("adding rows uses up no runner-ups"))
  checkpoint = Checkpoint { position: log_end, records: groups.save(edit pager) }
  Summary { saved: SavedSummary { definition, checkpoint }, groups }
}

// Counts the rows as they were at a position, which takes all of the log from there to `log_end`.
pub fn count_at(layout: Layout, position: Position, rows: Rows, log_end: Position) -> Groups {
  var groups = Groups.new(layout)
  each_row_at(position, rows, log_end, cells => groups.fold(none, cells))
  _ = groups.settle((edit _) => panic("adding rows uses up no runner-ups"))
  groups
}

// Starts a summary at a position, from the rows as they were then.
pub fn Summary.build_at(
  edit pager: Pager,
  definition: Definition,
  layout: Layout,
  position: Position,
  rows: Rows,
  log_end: Position,
) -> Summary {
  var groups = count_at(layout, position, rows, log_end)
  checkpoint = Checkpoint { position, records: groups.save(edit pager) }
  Summary { saved: SavedSummary { definition, checkpoint }, groups }
}

pub fn Summary.load(edit pager: Pager, saved: SavedSummary, layout: Layout) -> Summary {
  claim if succeeds { result.saved == saved and result.rescans == 0 }

  Summary { saved, groups: Groups.load(edit pager, saved.checkpoint.records, layout) }
}

// Takes the place of a summary whose pages are damaged, given a count of the rows as they were
// where it was saved. That's a rescan.
pub fn Summary.restore(edit pager: Pager, saved: SavedSummary, take groups: Groups) -> Summary {
  claim if succeeds { result.stands_for(saved) and result.rescans == 1 }

  checkpoint = Checkpoint { ..saved.checkpoint, records: groups.save(edit pager) }
  Summary { saved: SavedSummary { ..saved, checkpoint }, groups, rescans: 1 }
}

pub fn Summary.retire(take self, edit pager: Pager) { @groups.retire(edit pager) }

pub fn Summary.position(self) -> Position { @saved.checkpoint.position }

// Folds in the log up to the target commit, and saves the pages that changed. It rescans at most
// once, however many groups run out on the way.
pub fn Summary.catch_up(edit self, edit pager: Pager, target: Size, rows: Rows, log_end: Position) {
  require @position().commit <= target <= log_end.commit

  position = log.replay(@position(), target, log_end, logged => {
    entry.each_change(logged, rows.width, (_, before, after) => @groups.fold(before, after))
  })

  has_rescanned = @groups.settle((edit refill) => {
    each_row_at(position, rows, log_end, cells => refill.add(cells))
  })

  if has_rescanned { @rescans += 1 }
  @saved.checkpoint = Checkpoint { position, records: @groups.save(edit pager) }
}

// Visits the rows as they were at an earlier position. A row that has changed since then is taken
// from the log, where its first change says what it was.
fn each_row_at(position: Position, rows: Rows, log_end: Position, visit: fn([Int])) {
  var changed = Set<Int>()
  _ = log.replay(position, log_end.commit, log_end, logged => {
    entry.each_change(logged, rows.width, (id, before, _) => {
      if changed.add(id) and before is some(cells) { visit(cells) }
    })
  })

  rows.each((id, cells) => if not changed.has(id) { visit(cells) })
}

// Whether this has a saved summary's definition, and is at its position.
pub spec fn Summary.stands_for(self, saved: SavedSummary) -> Bool {
  @saved.definition == saved.definition and @position() == saved.checkpoint.position
}
