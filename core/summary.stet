// A summary: its groups, and the point in the log that they're up to.

import ./catalog { Checkpoint, SavedSummary }
import ./definition { Definition }
import ./groups { Groups, Layout }
import ./log { Position }
import ./pager { Pager }
import ./rows { Rows }

// Between calls, the groups in memory are the ones that `saved` leads to.
pub type Summary { pub readonly saved: SavedSummary, pub readonly groups: Groups }

// Counts the current rows, which are as of `log_end`.
pub fn Summary.build(
  edit pager: Pager,
  definition: Definition,
  layout: Layout,
  rows: Rows,
  log_end: Position,
) -> Summary {
  var groups = Groups.new(layout)
  rows.each((_, cells) => groups.fold(none, cells))
  checkpoint = Checkpoint { position: log_end, records: groups.save(edit pager) }
  Summary { saved: SavedSummary { definition, checkpoint }, groups }
}

pub fn Summary.load(edit pager: Pager, saved: SavedSummary, layout: Layout) -> Summary {
  Summary { saved, groups: Groups.load(edit pager, saved.checkpoint.records, layout) }
}

pub fn Summary.retire(take self, edit pager: Pager) { @groups.retire(edit pager) }

pub fn Summary.position(self) -> Position { @saved.checkpoint.position }
