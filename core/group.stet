// One group's running figures.

import ./answers { Answers }
import ./lows { Capacity }

pub type Group { pub readonly row_count: Size = 0, pub readonly answers: Answers = Answers.new() }

pub fn Group.new() -> Group {
  claim result.describes([])

  Group {}
}

pub fn Group.add(edit self, value: Int, capacity: Capacity) {
  claim every values: List<Int> {
    if (old self).describes(values) { @describes(values + [value]) }
  }

  @row_count += 1
  @answers.add(value, capacity)
}

// Removes a row, which the group has to have.
pub fn Group.remove(edit self, value: Int) {
  claim every values: List<Int> {
    every at in 0..values.size {
      if (old self).describes(values) and values[at] == value { @describes(values.without(at)) }
    }
  }

  @row_count -= 1
  @answers.remove(value)
}

pub const record_size = answers.record_size

pub fn Group.store(self, edit record: [u8]) { @answers.store(edit record) }

pub fn Group.load(record: [u8]) -> Group {
  loaded = Answers.load(record)
  Group { row_count: loaded.count, answers: loaded }
}

// Whether these are the figures of a group whose rows have these values.
pub spec fn Group.describes(self, values: [Int]) -> Bool {
  @row_count == values.size and @answers.describes(values)
}
