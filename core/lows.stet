// The lowest few values of a group. When the lowest is deleted, a runner-up takes its place, so the
// group's rows only have to be read again once all of these are gone.

import ./record_pages { load_word, store_word, word_size }

// The lowest value and seven runner-ups.
pub const max_capacity = 8

pub type Capacity = Int where 1 <= it <= max_capacity

// Equal values share an entry. Survey answers are full of ties, and a thousand zeros would
// otherwise crowd out every runner-up.
pub data Entry { value: Int, count: Int }

// The first `size` entries are the group's values up to `cutoff`, lowest first. Nothing is known
// about the values above it.
pub type Lows {
  pub readonly cutoff: Int = Int.max_value(),
  pub readonly size: Int = 0,
  pub readonly entries: [Entry; max_capacity] = [Entry { value: 0, count: 0 }; max_capacity],
} where 0 <= size <= max_capacity

pub fn Lows.new() -> Lows { Lows {} }

// Returns none if the group is empty, or if all the values that were kept have been removed.
pub fn Lows.lowest(self) -> Int? {
  claim (result is none) == (@size == 0)
  claim if @is_valid() and result is some(lowest) {
    lowest <= @cutoff
      and @count_of(lowest) > 0
      and every value: Int { value >= lowest or @count_of(value) == 0 }
  }

  if @size > 0 { @entries[0].value } else { none }
}

// Whether a rescan could find more runner-ups.
pub fn Lows.is_short(self, capacity: Capacity) -> Bool {
  @size < capacity and @cutoff < Int.max_value()
}

pub fn Lows.add(edit self, value: Int, capacity: Capacity) {
  claim if (old self).is_valid() { @is_valid() }
  claim if (old self).is_valid() { @cutoff <= old @cutoff }
  claim if (old self).is_valid() {
    every other: Int {
      other > @cutoff or @count_of(other) == (old self).count_of(other) + Int(other == value)
    }
  }

  // A value is only forgotten to make room for a lower one, or because there's no room for it.
  claim @size >= old @size and (@cutoff == old @cutoff or @size >= capacity)
  claim value > old @cutoff or @size > 0

  if value > @cutoff { return }
  at = @position_of(value)
  if at < @size and @entries[at].value == value {
    @entries[at].count += 1
    return
  }

  if @size >= capacity {
    // There's no room, so the highest value is forgotten, which may be the new one.
    if at == @size {
      @cutoff = value - 1
      return
    }

    @size -= 1
    @cutoff = @entries[@size].value - 1
  }

  for i in reverse at..@size { @entries[i + 1] = @entries[i] }
  @entries[at] = Entry { value, count: 1 }
  @size += 1
}

// Removes one occurrence of a value, which the group has to have.
pub fn Lows.remove(edit self, value: Int) {
  claim if (old self).is_valid() { @is_valid() }
  claim if (old self).is_valid() {
    every other: Int {
      other > @cutoff or @count_of(other) == (old self).count_of(other) - Int(other == value)
    }
  }

  // It uses up one runner-up at most.
  claim @cutoff == old @cutoff and @size >= old @size - 1

  if value > @cutoff { return }
  at = @position_of(value)
  if at == @size or @entries[at].value != value { panic("the group doesn't have this value") }
  @entries[at].count -= 1
  if @entries[at].count > 0 { return }

  for i in at + 1..@size { @entries[i - 1] = @entries[i] }
  @size -= 1
}

// A record holds the cutoff, the size, and each entry's value and count.
pub const record_size = (2 + 2 * max_capacity) * word_size

pub fn Lows.store(self, edit record: [u8]) {
  store_word(edit record, 0, @cutoff)
  store_word(edit record, 1, @size)
  for i, entry in @entries {
    store_word(edit record, 2 + 2 * i, entry.value)
    store_word(edit record, 3 + 2 * i, entry.count)
  }
}

pub fn Lows.load(record: [u8]) -> Lows {
  var lows = Lows { cutoff: load_word(record, 0), size: load_word(record, 1) }
  for i in 0..max_capacity {
    lows.entries[i] = Entry {
      value: load_word(record, 2 + 2 * i),
      count: load_word(record, 3 + 2 * i),
    }
  }

  lows
}

// Where the value's entry is, or where it would go.
fn Lows.position_of(self, value: Int) -> Int {
  claim 0 <= result <= @size and every i in 0..result { @entries[i].value < value }
  claim result == @size or @entries[result].value >= value

  var at = 0
  while at < @size and @entries[at].value < value { at += 1 }
  at
}

// The claims above are written in terms of these.

pub spec fn Lows.is_valid(self) -> Bool {
  every j in 0..@size {
    @entries[j].count > 0
      and @entries[j].value <= @cutoff
      and every i in 0..j { @entries[i].value < @entries[j].value }
  }
}

// How many times a value is kept.
pub spec fn Lows.count_of(self, value: Int) -> Int {
  @entries[..@size].sum(entry => if entry.value == value { entry.count } else { 0 })
}
