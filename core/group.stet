// One group's running figures.

import ./answers { Answers }
import ./lows { Capacity }
import ./record_pages { load_word, store_word, word_size }

// What one row adds to its group. It has no answer if its measure is a missing code.
pub data Response { answer: Int? }

pub type Group { pub readonly row_count: Size = 0, pub readonly answers: Answers = Answers.new() }

pub fn Group.new() -> Group {
  claim result.describes([])

  Group {}
}

pub fn Group.add(edit self, response: Response, capacity: Capacity) {
  claim every responses: List<Response> {
    if (old self).describes(responses) { @describes(responses + [response]) }
  }

  @row_count += 1
  value = response.answer else return
  @answers.add(value, capacity)
}

// Removes a row, which the group has to have.
pub fn Group.remove(edit self, response: Response) {
  claim every responses: List<Response> {
    every at in 0..responses.size {
      if (old self).describes(responses) and responses[at] == response {
        @describes(responses.without(at))
      }
    }
  }

  @row_count -= 1
  value = response.answer else return
  @answers.remove(value)

  // A group may outlast its answers. If it kept their cutoffs, its next could force a rescan.
  if @answers.count == 0 { @answers = Answers.new() }
}

// A record starts with the answers. If every row is an answer, the other figures follow from those,
// so a plain record has no more. That's the only form that disks before `summary4` have.
pub table Form | record_size: Size {
  plain        | answers.record_size
  full         | answers.record_size + word_size
}

pub fn form_for(missing: [Int]) -> Form {
  if missing.is_empty() { :plain } else { :full }
}

pub fn Group.store(self, edit record: [u8], form: Form) {
  @answers.store(edit record)
  if form == :plain { return }

  edit rest = record[answers.record_size..]
  store_word(edit rest, 0, @row_count)
}

pub fn Group.load(record: [u8], form: Form) -> Group {
  loaded = Answers.load(record)
  if form == :plain { return Group { row_count: loaded.count, answers: loaded } }

  rest = record[answers.record_size..]
  Group { row_count: Size(load_word(rest, 0)), answers: loaded }
}

// Whether these are the figures of a group that has these rows.
pub spec fn Group.describes(self, responses: [Response]) -> Bool {
  @row_count == responses.size
    and @answers.describes(answers_in(responses))
    and (@answers.count > 0 or @answers == Answers.new())
}

pub spec fn answers_in(responses: [Response]) -> [Int] {
  responses.filter(response => response.answer is not none).map(response => response.answer else 0)
}
