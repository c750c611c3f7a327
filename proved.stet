// This file is only here for its proofs, and the package's users can't import it.

import ./core/answers
import ./core/group {
  Group, Response, SpecResponse, answer_weight_of, answers_in, row_weight_of, weighted_total_of,
}
import ./core/groups { Figures, Groups, Layout, is_recount }
import ./core/lows { Capacity }

// A row joins with a response, or the row at a position leaves.
pub type Step = join(Response) | leave(Size)

// Takes the same steps in a group and in a plain list of its rows. Whatever they are, the group's
// figures are those of a recount.
pub fn follow(steps: [Step], capacity: Capacity) -> (Group, List<Response>) {
  spec kept = result.0.answers
  spec given = answers_in(in_spec(result.1))

  claim result.0.row_count == result.1.size and kept.count == given.size
  claim kept.total == given.sum()
  claim result.0.row_weight == row_weight_of(in_spec(result.1))
    and result.0.answer_weight == answer_weight_of(in_spec(result.1))
    and result.0.weighted_total.value() == weighted_total_of(in_spec(result.1))
  claim kept.needs_rescan() or (kept.low() == given.min() and kept.high() == given.max())

  var group = Group.new(), values = List<Response>()
  for step in steps {
    invariant group.describes(in_spec(values))

    match step {
      :join(value) => {
        group.add(value, capacity)
        values.push(value)
      }
      :leave(at) => if at < values.size { group.remove(values.remove(at)) }
    }
  }

  proof answers.ends_are_exact(group.answers, answers_in(in_spec(values)))
  (group, values)
}

// Only a removal can force a rescan, so a rescan always finds the low and the high.
pub fn recount(values: [Response], capacity: Capacity) -> Group {
  claim result.describes(in_spec(values)) and not result.answers.needs_rescan()

  var group = Group.new()
  for at, value in values {
    invariant group.describes(in_spec(values[..at])) and not group.answers.needs_rescan()
    invariant at > 0 or group == Group.new()

    group.add(value, capacity)
  }

  group
}

// A row is added, or the row at a position is revised or deleted.
pub type RowChange = add(List<Int>) | revise(Size, List<Int>) | delete(Size)

// Makes the same changes to a summary's groups and to a plain list of rows, and settles the groups
// after each run of changes, as a catch-up does. Returns what a read would show, and the rows.
pub fn follow_rows(runs: [List<RowChange>], layout: Layout) -> (List<Figures>, List<List<Int>>) {
  spec expected = layout.members_in(result.1)

  // Each group has the figures of a recount, and so has at least one row.
  claim every figures in result.0 { is_recount(figures, expected) and figures.row_count > 0 }

  // Each row's group is there, and only once.
  claim every member in expected {
    any figures in result.0 { figures.key == member.key }
  }

  claim every j in 0..result.0.size {
    every i in 0..j { result.0[i].key < result.0[j].key }
  }

  var summary = Groups.new(layout), rows = List<List<Int>>()
  for changes in runs {
    for change in changes {
      // The summary has taken in exactly the list's rows, in some order.
      invariant is_permutation(summary.members, layout.members_in(rows))
      invariant summary.is_valid() and summary.layout == layout

      make_change(edit summary, edit rows, change)
    }

    settle(edit summary, rows)
  }

  shown = summary.all()
  prove every figures in shown { is_recount(figures, layout.members_in(rows)) } by {
    groups.recount_in_any_order(figures, summary.members, layout.members_in(rows))
  }

  (shown, rows)
}

fn make_change(edit summary: Groups, edit rows: List<List<Int>>, change: RowChange) {
  proved require summary.is_valid()
    and is_permutation(summary.members, summary.layout.members_in(rows))
  claim summary.is_valid() and summary.layout == old summary.layout
  claim is_permutation(summary.members, summary.layout.members_in(rows))

  match change {
    :add(cells) => {
      summary.fold(none, cells[..])
      rows.push(cells)
    }
    :revise(at, cells) => if at < rows.size {
      summary.fold(rows[at][..], cells[..])
      rows[at] = cells
    }
    :delete(at) => if at < rows.size {
      summary.fold(rows[at][..], none)
      _ = rows.remove(at)
    }
  }
}

fn settle(edit summary: Groups, rows: [List<Int>]) {
  proved require summary.is_valid()
    and is_permutation(summary.members, summary.layout.members_in(rows))
  claim summary.is_valid() and summary.is_settled()
  claim summary.layout == old summary.layout and summary.members == old summary.members

  spec layout = summary.layout
  _ = summary.settle((edit refill) => {
    spec start = refill
    for at, cells in rows {
      invariant refill.continues(start) and refill.members() == layout.members_in(rows[..at])

      refill.add(cells)
    }
  })
}

spec fn in_spec(responses: [Response]) -> [SpecResponse] {
  responses.map(response => response.as_spec())
}
