// One group's running figures.

import ./answers { Answers }
import ./lows { Capacity }
import ./record_pages { load_i128, load_word, store_i128, store_word, word_size }
import ./wide_sum { WideSum }

// What one row adds to its group. It has no answer if its measure is a missing code.
pub data Response { answer: Int?, weight: Int }

pub type Group {
  pub readonly row_count: Size = 0,
  pub readonly row_weight: i128 = 0,
  pub readonly answer_weight: i128 = 0,
  pub readonly weighted_total: WideSum = WideSum.of(0),
  pub readonly answers: Answers = Answers.new(),
}

pub fn Group.new() -> Group {
  claim result.describes([])

  Group {}
}

pub fn Group.add(edit self, response: Response, capacity: Capacity) {
  claim @row_count == old @row_count + 1
  claim every earlier: Responses {
    if (old self).describes(earlier.list) {
      @describes(earlier.list + [response.as_spec()])
        and (old @answers.needs_rescan() or not @answers.needs_rescan())
    }
  }

  @row_count += 1
  @row_weight += response.weight
  value = response.answer else return
  @answer_weight += response.weight
  @weighted_total.add_product(response.weight, value)
  @answers.add(value, capacity)
}

// Removes a row, which the group has to have.
pub fn Group.remove(edit self, response: Response) {
  claim every earlier: Responses {
    every at in 0..earlier.list.size {
      if (old self).describes(earlier.list) and earlier.list[at] == response.as_spec() {
        @describes(earlier.list.without(at))
      }
    }
  } by {
    answers_after_removal(earlier.list, at)
  }

  // Only an answer uses up runner-ups, and losing the last one asks for no rescan.
  claim if response.answer is none { @answers == old @answers }
  claim if response.answer is not none and old @answers.count == 1 { @answers == Answers.new() }

  @row_count -= 1
  @row_weight -= response.weight
  value = response.answer else return
  @answer_weight -= response.weight
  @weighted_total.subtract_product(response.weight, value)
  @answers.remove(value)

  // A group may outlast its answers. If it kept their cutoffs, its next could force a rescan.
  if @answers.count == 0 { @answers = Answers.new() }
}

// A full record holds the answers, the row count, the two weights and the weighted total. If every
// row is an answer that weighs 1, the rest follow from the answers, so a plain record has only
// those. That's the only form that disks before `summary4` have.
pub table Form | record_size: Size {
  plain        | answers.record_size
  full         | weighted_total_at + wide_sum.record_size
}

const weighted_total_at = answers.record_size + 5 * word_size

pub fn form_for(missing: [Int], is_weighted: Bool) -> Form {
  if missing.is_empty() and not is_weighted { :plain } else { :full }
}

pub fn Group.store(self, edit record: [u8], form: Form) {
  @answers.store(edit record)
  if form == :plain { return }

  edit rest = record[answers.record_size..]
  store_word(edit rest, 0, @row_count)
  store_i128(edit rest, 1, @row_weight)
  store_i128(edit rest, 3, @answer_weight)
  @weighted_total.store(edit record[weighted_total_at..])
}

pub fn Group.load(record: [u8], form: Form) -> Group {
  loaded = Answers.load(record)
  if form == :plain {
    return Group {
      row_count: loaded.count,
      row_weight: loaded.count,
      answer_weight: loaded.count,
      weighted_total: WideSum.of(loaded.total),
      answers: loaded,
    }
  }

  rest = record[answers.record_size..]
  Group {
    row_count: Size(load_word(rest, 0)),
    row_weight: load_i128(rest, 1),
    answer_weight: load_i128(rest, 3),
    weighted_total: WideSum.load(record[weighted_total_at..]),
    answers: loaded,
  }
}

// The claims above are written in terms of these.

// A proof's numbers and lists have no limits, and neither do these.
pub spec data SpecResponse { answer: Int?, weight: Int }
pub spec data Responses { list: List<SpecResponse> }

pub spec fn Response.as_spec(self) -> SpecResponse {
  SpecResponse { answer: @answer, weight: @weight }
}

// Whether these are the figures of a group that has these rows.
pub spec fn Group.describes(self, responses: [SpecResponse]) -> Bool {
  opaque

  claim if result { @row_count == responses.size }

  @row_count == responses.size
    and @row_weight == row_weight_of(responses)
    and @answer_weight == answer_weight_of(responses)
    and @weighted_total.value() == weighted_total_of(responses)
    and @answers.describes(answers_in(responses))
    and (@answers.count > 0 or @answers == Answers.new())
}

pub spec fn answers_in(responses: [SpecResponse]) -> [Int] {
  responses.filter(response => response.answer is not none).map(response => response.answer else 0)
}

pub spec fn row_weight_of(responses: [SpecResponse]) -> Int {
  responses.sum(response => response.weight)
}

pub spec fn answer_weight_of(responses: [SpecResponse]) -> Int {
  responses.sum(response => if response.answer is none { 0 } else { response.weight })
}

pub spec fn weighted_total_of(responses: [SpecResponse]) -> Int {
  responses.sum(response => if response.answer is some(value) {
    response.weight * value
  } else {
    0
  })
}

// An answer is as far into the answers as there are answers before it.
proof fn answers_after_removal(responses: [SpecResponse], at: Int) {
  require 0 <= at < responses.size

  spec all = answers_in(responses)
  spec rest = answers_in(responses.without(at))
  spec place = answers_in(responses[..at]).size
  claim if responses[at].answer is some(value) {
    place < all.size and all[place] == value and rest == all.without(place)
  } else {
    rest == all
  }

  answers_of_both(responses[..at], responses[at + 1..])
}

proof fn answers_of_both(a: [SpecResponse], b: [SpecResponse]) {
  claim answers_in(a + b) == answers_in(a) + answers_in(b)
}

pub proof fn answers_after_reordering(a: [SpecResponse], b: [SpecResponse]) {
  require is_permutation(a, b)
  claim is_permutation(answers_in(a), answers_in(b))
}

pub proof fn order_is_ignored(group: Group, a: [SpecResponse], b: [SpecResponse]) {
  require is_permutation(a, b), group.describes(a)
  claim group.describes(b)

  answers_after_reordering(a, b)
}
