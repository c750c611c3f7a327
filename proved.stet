// This file is only here for its proofs, and the package's users can't import it.

import ./core/answers
import ./core/figures { Figures, is_recount, recount_in_any_order }
import ./core/filter { belongs }
import ./core/group {
  Group, Response, Responses, SpecResponse, answer_weight_of, answers_in, row_weight_of,
  weighted_total_of,
}
import ./core/groups { Groups }
import ./core/layout { Layout }
import ./core/lows { Capacity }
import ./core/members { Member, responses_in }
import ./core/wide_sum { WideSum }

// A row joins with a response, or the row at a position leaves.
pub type Step = join(Response) | leave(Size)

// Takes the same steps in a group and in a plain list of its rows. Whatever they are, the group's
// figures are those of a recount.
pub fn follow(steps: [Step], capacity: Capacity) -> (Group, List<Response>) {
  spec kept = result.0.answers
  spec given = answers_in(in_spec(result.1))

  claim result.0.row_count == result.1.size and kept.count == given.size
  claim kept.total == given.sum()
  claim result.0.row_weight == row_weight_of(in_spec(result.1))
    and result.0.answer_weight == answer_weight_of(in_spec(result.1))
    and result.0.weighted_total.value() == weighted_total_of(in_spec(result.1))
  claim kept.needs_rescan() or (kept.low() == given.min() and kept.high() == given.max())

  var group = Group.new(), responses = List<Response>()
  for step in steps {
    invariant group.describes(in_spec(responses))

    match step {
      :join(response) => {
        group.add(response, capacity)
        responses.push(response)
      }
      :leave(at) => if at < responses.size { group.remove(responses.remove(at)) }
    }
  }

  proof answers.ends_are_exact(group.answers, answers_in(in_spec(responses)))
  (group, responses)
}

// Only a removal can force a rescan, so a rescan always finds the low and the high.
pub fn rescan(responses: [Response], capacity: Capacity) -> Group {
  claim result.describes(in_spec(responses)) and not result.answers.needs_rescan()

  var group = Group.new()
  for response in responses { group.add(response, capacity) }

  group
}

// A change to a weight alone takes the row out of its group, and puts the same answer back.
pub fn reweigh(edit group: Group, response: Response, weight: Int, capacity: Capacity) {
  // That never leaves the group in need of a rescan.
  claim every rows: Responses {
    if (old group).describes(rows.list) and not (old group).answers.needs_rescan() {
      not group.answers.needs_rescan()
    }
  }

  group.remove(response)
  group.add(Response { ..response, weight }, capacity)
}

// A product is at most 2^126, and a group has at most 2^56 rows. That leaves room for one more.
pub fn change_weighted_total(edit total: WideSum, weight: Int, value: Int, is_leaving: Bool) {
  proved require -(1 << 182) <= total.value() <= 1 << 182
  claim never panics

  if is_leaving { total.subtract_product(weight, value) } else { total.add_product(weight, value) }
}

// A row is added, or the row at a position is revised or deleted.
pub type RowChange = add(List<Int>) | revise(Size, List<Int>) | delete(Size)

// Makes the same changes to a summary's groups and to a plain list of rows, and settles the groups
// after each run of changes, as a catch-up does. Returns what a read would show, and the rows.
pub fn follow_rows(runs: [List<RowChange>], layout: Layout) -> (List<Figures>, List<List<Int>>) {
  spec expected = layout.members_in(result.1)

  // Each group has the figures of a recount, and so has at least one row.
  claim every figures in result.0 { is_recount(figures, expected) and figures.row_count > 0 }

  // Each row's group is there, and only once.
  claim every member in expected {
    any figures in result.0 { figures.key == member.key }
  }

  claim every j in 0..result.0.size {
    every i in 0..j { result.0[i].key < result.0[j].key }
  }

  var summary = Groups.new(layout), rows = List<List<Int>>()
  for changes in runs {
    for change in changes {
      // The summary has taken in exactly the list's rows, in some order.
      invariant is_permutation(summary.members, layout.members_in(rows))

      make_change(edit summary, edit rows, change)
    }

    settle(edit summary, rows)
  }

  shown = summary.all()
  prove every figures in shown { is_recount(figures, layout.members_in(rows)) } by {
    recount_in_any_order(figures, summary.members, layout.members_in(rows))
  }

  (shown, rows)
}

// What a recount means, straight from the cells: no row that's filtered out, and no missing code,
// reaches a total, a low or a high.
pub proof fn only_answers_count(figures: Figures, rows: [List<Int>], layout: Layout) {
  require is_recount(figures, layout.members_in(rows))

  claim figures.total == rows.sum(cells => answer_in(cells, figures.key, layout) else 0)
  claim figures.weighted_total.value()
    == rows.sum(cells => weighted_answer_in(cells, figures.key, layout))
  claim if figures.low is some(low) {
    any cells in rows { answer_in(cells, figures.key, layout) == low }
  }

  claim if figures.high is some(high) {
    any cells in rows { answer_in(cells, figures.key, layout) == high }
  }

  answers_of_rows(rows, figures.key, layout)
}

fn make_change(edit summary: Groups, edit rows: List<List<Int>>, change: RowChange) {
  proved require summary.is_valid()
    and is_permutation(summary.members, summary.layout.members_in(rows))
  claim summary.is_valid() and summary.layout == old summary.layout
  claim is_permutation(summary.members, summary.layout.members_in(rows))

  match change {
    :add(cells) => {
      summary.fold(none, cells[..])
      rows.push(cells)
    }
    :revise(at, cells) => if at < rows.size {
      summary.fold(rows[at][..], cells[..])
      rows[at] = cells
    }
    :delete(at) => if at < rows.size {
      summary.fold(rows[at][..], none)
      _ = rows.remove(at)
    }
  }
}

fn settle(edit summary: Groups, rows: [List<Int>]) {
  proved require summary.is_valid()
    and is_permutation(summary.members, summary.layout.members_in(rows))
  claim summary.is_valid() and summary.is_settled()
  claim summary.layout == old summary.layout and summary.members == old summary.members

  spec layout = summary.layout
  _ = summary.settle((edit refill) => {
    spec start = refill
    for at, cells in rows {
      invariant refill.continues(start) and refill.members() == layout.members_in(rows[..at])

      refill.add(cells)
    }
  })
}

spec fn in_spec(responses: [Response]) -> [SpecResponse] {
  responses.map(response => response.as_spec())
}

// A row's measure, if it passes the filter, has this key and isn't a missing code.
spec fn answer_in(cells: [Int], key: [Int], layout: Layout) -> Int? {
  measure = cells.get(layout.measure_column) else 0
  is_in_group = belongs(cells, layout.filter) and layout.member_of(cells).key == key
  if is_in_group and not layout.missing.has(measure) { measure } else { none }
}

spec fn weighted_answer_in(cells: [Int], key: [Int], layout: Layout) -> Int {
  weight = if layout.weight_column is some(column) { cells.get(column) else 0 } else { 1 }
  if answer_in(cells, key, layout) is some(answer) { weight * answer } else { 0 }
}

proof fn answers_of_rows(rows: [List<Int>], key: [Int], layout: Layout) {
  spec responses = responses_in(layout.members_in(rows), key)

  claim answers_in(responses).sum() == rows.sum(cells => answer_in(cells, key, layout) else 0)
  claim weighted_total_of(responses) == rows.sum(cells => weighted_answer_in(cells, key, layout))
  claim every value in answers_in(responses) {
    any cells in rows { answer_in(cells, key, layout) == value }
  }

  if rows.last() is some(cells) {
    answers_of_rows(rows[..rows.size - 1], key, layout)
    layout.members_grow(rows, rows.size - 1)
    one_more_row(layout.members_in(rows[..rows.size - 1]), cells, key, layout)
  }
}

proof fn one_more_row(earlier: [Member], cells: [Int], key: [Int], layout: Layout) {
  spec before = responses_in(earlier, key)
  spec after = responses_in(earlier + layout.members_of(cells), key)

  claim answers_in(after)
    == answers_in(before)
      + if answer_in(cells, key, layout) is some(answer) { [answer] } else { [] }
  claim weighted_total_of(after)
    == weighted_total_of(before) + weighted_answer_in(cells, key, layout)

  members.responses_after_joining(earlier, layout.member_of(cells), key)
}
