// What a read shows of a group, and what it means for that to equal a recount.

import big
import ./group { answers_in }
import ./members { Member, responses_in }

// A group's figures. Its key has one cell for each column that the summary is grouped by.
pub data Figures {
  key: List<Int>,
  row_count: Size,
  answer_count: Size,
  // These are of the answers, without weights. A group that has none has no low and no high.
  total: i128,
  low: Int?,
  high: Int?,
  row_weight: i128,
  answer_weight: i128,
  // The sum of weight times measure over the answers.
  weighted_total: big.Integer,
}

// Whether these are the figures of a recount of the rows that have their key, which some do.
pub spec fn is_recount(figures: Figures, rows: [Member]) -> Bool {
  responses = responses_in(rows, figures.key)
  values = answers_in(responses)
  responses.size > 0
    and figures.row_count == responses.size
    and figures.answer_count == values.size
    and figures.total == values.sum()
    and figures.row_weight == group.row_weight_of(responses)
    and figures.answer_weight == group.answer_weight_of(responses)
    and figures.weighted_total.value() == group.weighted_total_of(responses)
    and if figures.low is some(low) and figures.high is some(high) {
      values.has(low) and values.has(high) and every value in values { low <= value <= high }
    } else {
      values.size == 0 and figures.low is none and figures.high is none
    }
}

pub proof fn recount_in_any_order(figures: Figures, a: [Member], b: [Member]) {
  require is_permutation(a, b), is_recount(figures, a)
  claim is_recount(figures, b)

  members.responses_after_reordering(a, b, figures.key)
  group.answers_after_reordering(responses_in(a, figures.key), responses_in(b, figures.key))
}
