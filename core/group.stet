// One group's running figures.

import ./answers { Answers }
import ./lows { Capacity }
import ./record_pages { load_i128, load_word, store_i128, store_word, word_size }
import ./wide_sum { WideSum }

// What one row adds to its group. It has no answer if its measure is a missing code.
pub data Response { answer: Int?, weight: Int }

pub type Group {
  pub readonly row_count: Size = 0,
  pub readonly row_weight: i128 = 0,
  pub readonly answer_weight: i128 = 0,
  pub readonly weighted_total: WideSum = WideSum.of(0),
  pub readonly answers: Answers = Answers.new(),
}

pub fn Group.new() -> Group {
  claim result.describes([])

  Group {}
}

pub fn Group.add(edit self, response: Response, capacity: Capacity) {
  claim every responses: List<Response> {
    if (old self).describes(responses) { @describes(responses + [response]) }
  }

  @row_count += 1
  @row_weight += response.weight
  value = response.answer else return
  @answer_weight += response.weight
  @weighted_total.add_product(response.weight, value)
  @answers.add(value, capacity)
}

// Removes a row, which the group has to have.
pub fn Group.remove(edit self, response: Response) {
  claim every responses: List<Response> {
    every at in 0..responses.size {
      if (old self).describes(responses) and responses[at] == response {
        @describes(responses.without(at))
      }
    }
  }

  @row_count -= 1
  @row_weight -= response.weight
  value = response.answer else return
  @answer_weight -= response.weight
  @weighted_total.subtract_product(response.weight, value)
  @answers.remove(value)

  // A group may outlast its answers. If it kept their cutoffs, its next could force a rescan.
  if @answers.count == 0 { @answers = Answers.new() }
}

// A full record holds the answers, the row count, the two weights and the weighted total. If every
// row is an answer that weighs 1, the rest follow from the answers, so a plain record has only
// those. That's the only form that disks before `summary4` have.
pub table Form | record_size: Size {
  plain        | answers.record_size
  full         | weighted_total_at + wide_sum.record_size
}

const weighted_total_at = answers.record_size + 5 * word_size

pub fn form_for(missing: [Int], is_weighted: Bool) -> Form {
  if missing.is_empty() and not is_weighted { :plain } else { :full }
}

pub fn Group.store(self, edit record: [u8], form: Form) {
  @answers.store(edit record)
  if form == :plain { return }

  edit rest = record[answers.record_size..]
  store_word(edit rest, 0, @row_count)
  store_i128(edit rest, 1, @row_weight)
  store_i128(edit rest, 3, @answer_weight)
  @weighted_total.store(edit record[weighted_total_at..])
}

pub fn Group.load(record: [u8], form: Form) -> Group {
  loaded = Answers.load(record)
  if form == :plain {
    return Group {
      row_count: loaded.count,
      row_weight: loaded.count,
      answer_weight: loaded.count,
      weighted_total: WideSum.of(loaded.total),
      answers: loaded,
    }
  }

  rest = record[answers.record_size..]
  Group {
    row_count: Size(load_word(rest, 0)),
    row_weight: load_i128(rest, 1),
    answer_weight: load_i128(rest, 3),
    weighted_total: WideSum.load(record[weighted_total_at..]),
    answers: loaded,
  }
}

// Whether these are the figures of a group that has these rows.
pub spec fn Group.describes(self, responses: [Response]) -> Bool {
  @row_count == responses.size
    and @row_weight == row_weight_of(responses)
    and @answer_weight == answer_weight_of(responses)
    and @weighted_total.value() == weighted_total_of(responses)
    and @answers.describes(answers_in(responses))
    and (@answers.count > 0 or @answers == Answers.new())
}

pub spec fn answers_in(responses: [Response]) -> [Int] {
  responses.filter(response => response.answer is not none).map(response => response.answer else 0)
}

pub spec fn row_weight_of(responses: [Response]) -> Int {
  responses.sum(response => response.weight)
}

pub spec fn answer_weight_of(responses: [Response]) -> Int {
  responses.sum(response => if response.answer is none { 0 } else { response.weight })
}

pub spec fn weighted_total_of(responses: [Response]) -> Int {
  responses.sum(response => if response.answer is some(value) {
    response.weight * value
  } else {
    0
  })
}
