// One group's answers: how many there are, and their total, lowest and highest value.

import ./lows { Capacity, Lows }
import ./record_pages { load_i128, load_word, store_i128, store_word, word_size }

pub type Answers {
  pub readonly count: Size = 0,
  // An i128 holds the sum of any number of Ints that fits in a Size.
  pub readonly total: i128 = 0,
  lows: Lows = Lows.new(),
  // The highest values are kept as the lowest of their mirror images.
  highs: Lows = Lows.new(),
}

pub fn Answers.new() -> Answers {
  claim result.describes([])

  Answers {}
}

// These two return none if the group has no answers or has run out of runner-ups.
pub fn Answers.low(self) -> Int? { @lows.lowest() }
pub fn Answers.high(self) -> Int? { mirror(try @highs.lowest()) }

// Whether the low or the high can only be found from the group's rows.
pub fn Answers.needs_rescan(self) -> Bool { @count > 0 and (@low() is none or @high() is none) }

// Whether a rescan could find more runner-ups.
pub fn Answers.is_short(self, capacity: Capacity) -> Bool {
  @lows.is_short(capacity) or @highs.is_short(capacity)
}

pub fn Answers.add(edit self, value: Int, capacity: Capacity) {
  claim every values: List<Int> {
    if (old self).describes(values) { @describes(values + [value]) }
  }

  @count += 1
  @total += value
  @lows.add(value, capacity)
  @highs.add(mirror(value), capacity)
}

// Removes an answer, which the group has to have.
pub fn Answers.remove(edit self, value: Int) {
  claim every values: List<Int> {
    every at in 0..values.size {
      if (old self).describes(values) and values[at] == value { @describes(values.without(at)) }
    }
  }

  // It uses up at most one runner-up at each end, and needs no rescan while both ends have one.
  claim @lows.size >= old @lows.size - 1 and @highs.size >= old @highs.size - 1
  claim if old @lows.size > 1 and old @highs.size > 1 { not @needs_rescan() }

  @count -= 1
  @total -= value
  @lows.remove(value)
  @highs.remove(mirror(value))
}

// A record holds the count, the total's high and low words, the lows and the highs.
const lows_at = 3 * word_size
const highs_at = lows_at + lows.record_size
pub const record_size = highs_at + lows.record_size

pub fn Answers.store(self, edit record: [u8]) {
  store_word(edit record, 0, @count)
  store_i128(edit record, 1, @total)
  @lows.store(edit record[lows_at..highs_at])
  @highs.store(edit record[highs_at..])
}

pub fn Answers.load(record: [u8]) -> Answers {
  Answers {
    count: Size(load_word(record, 0)),
    total: load_i128(record, 1),
    lows: Lows.load(record[lows_at..highs_at]),
    highs: Lows.load(record[highs_at..]),
  }
}

// Reverses the order of the Ints. Unlike negation, it can't overflow.
fn mirror(value: Int) -> Int { -1 - value }

// Whether these are the figures of a group that has these answers.
pub spec fn Answers.describes(self, values: [Int]) -> Bool {
  @count == values.size
    and @total == values.sum()
    and (every value in values { Int.min_value() <= value <= Int.max_value() })
    and @lows.is_valid()
    and @highs.is_valid()
    and (every value: Int {
      value > @lows.cutoff or @lows.count_of(value) == values.count_of(value)
    })
    and (every value: Int {
      -1 - value > @highs.cutoff or @highs.count_of(-1 - value) == values.count_of(value)
    })
}

pub proof fn ends_are_exact(answers: Answers, values: [Int]) {
  require answers.describes(values)
  claim if answers.low() is some(low) {
    values.has(low) and every value in values { low <= value }
  }

  claim if answers.high() is some(high) {
    values.has(high) and every value in values { value <= high }
  }
}

// So a rescan, which only tops up the groups that are short, leaves none without its low or high.
pub proof fn run_out_is_short(answers: Answers, values: [Int], capacity: Capacity) {
  require answers.describes(values), answers.needs_rescan()
  claim answers.is_short(capacity)
}
