// A hash table of records that are each a fixed number of Ints, and start with their key.
//
// The records are packed end to end, so a lookup reads one slot and one record, where a Map with
// lists for keys would follow a pointer too. Removing a record moves the last one into its place.

// A slot is 0 if it's empty. Otherwise its low bits are a record's index plus 1, and the rest are
// from that record's hash, so that other keys' records seldom have to be read.
const index_mask: u64 = (1 << 40) - 1

const min_slots = 8
const golden_ratio: u64 = 0x9e37_79b9_7f4a_7c15

pub type KeyedTable {
  pub readonly key_width: Size,
  width: Size,
  pub readonly size: Size = 0,
  words: List<Int> = [],
  // These are probed in order from a key's home. Their number is a power of two, and at least half
  // of them are empty.
  slots: List<u64>,
  // Each record's key, and which slot leads to it.
  pub readonly keys: ProofOnly<List<List<Int>>> = proof_only([]),
  places: ProofOnly<List<Int>> = proof_only([]),
}

pub fn KeyedTable.new(key_width: Size, width: Size, expected_size: Size = 0) -> KeyedTable {
  require key_width <= width
  claim result.is_valid() and result.size == 0 and result.key_width == key_width

  slots = List.filled(max(min_slots, 2 << expected_size.bit_width()), u64(0))
  var table = KeyedTable { key_width, width, slots }
  table.words.reserve(expected_size * width)
  table
}

pub fn KeyedTable.key_at(self, index: Size) -> [Int] {
  claim if @is_packed() and index < @size { result == @keys[index] }

  @words[index * @width..index * @width + @key_width]
}

// The rest of a record, after its key.
pub fn KeyedTable.values_at(self, index: Size) -> edit [Int] {
  @words[index * @width + @key_width..(index + 1) * @width]
}

pub inline fn KeyedTable.find(self, key: [Int]) -> Size? {
  claim if @is_valid() and key.size == @key_width {
    if result is some(index) { index < @size and @keys[index] == key } else { not @keys.has(key) }
  }

  slot = @slots[@probe(key, hash_of(key))]
  if slot == 0 { none } else { index_in(slot) }
}

// Returns the key's index. If it's new, its record goes last, with zeros for its values.
pub inline fn KeyedTable.find_or_add(edit self, key: [Int]) -> Size {
  require key.size == @key_width
  claim @key_width == old @key_width and @width == old @width
  claim if (old self).is_valid() { @is_valid() and result < @size and @keys[result] == key }
  claim if (old self).is_valid() {
    @keys == if result < old @size { old @keys } else { old @keys + [copy key] }
  }

  hash = hash_of(key)
  at = @probe(key, hash)
  if @slots[at] != 0 { return index_in(@slots[at]) }

  index = @size
  @slots[at] = slot_for(hash, index)
  @words.extend(key)
  @words.grow_by(@width - @key_width, 0)
  @size += 1
  @keys = proof_only(@keys + [copy key])
  @places = proof_only(@places + [at])
  prove if (old self).is_valid() { @is_packed() }
  if 2 * @size > @slots.size { @rehash(2 * @slots.size) }
  index
}

pub fn KeyedTable.swap_remove(edit self, index: Size) {
  require index < @size
  claim @key_width == old @key_width and @width == old @width and @size == old @size - 1
  claim if (old self).is_valid() {
    @is_valid() and every i in 0..@size {
      @keys[i] == (old @keys)[if i == index { @size } else { i }]
    }
  }

  @vacate(@probe(@key_at(index), hash_of(@key_at(index))))
  last = @size - 1
  if index < last {
    hash = hash_of(@key_at(last))
    at = @probe(@key_at(last), hash)
    @slots[at] = slot_for(hash, index)
    @words.copy_items(last * @width, index * @width, @width)
  }

  @words.truncate(last * @width)
  @size = last
  @keys =
    proof_only(if @keys.size > last { @keys.with_item_at(index, @keys[last])[..last] } else { [] })
  @places = proof_only(
    if @places.size > last { @places.with_item_at(index, @places[last])[..last] } else { [] }
  )
  prove if (old self).is_valid() { @is_packed() }
}

// Starts fetching the slot that a later lookup will read.
pub inline fn KeyedTable.prefetch_slot(self, key: [Int]) { @slots.prefetch(@home(hash_of(key))) }

// The same for its record, once the slot has had time to arrive. Returns the index that the key
// probably has, which is only good for fetching more.
pub inline fn KeyedTable.prefetch_record(self, key: [Int]) -> Size? {
  hash = hash_of(key)
  var at = @home(hash)
  while @slots[at] != 0 and (@slots[at] ^ hash) > index_mask { at = @next(at) }
  if @slots[at] == 0 { return none }
  @words.prefetch(index_in(@slots[at]) * @width)
  index_in(@slots[at])
}

// Returns the key's slot, or the empty one where it would go.
inline fn KeyedTable.probe(self, key: [Int], hash: u64) -> Size {
  spec is_sound = @is_packed() and @has_no_strays() and key.size == @key_width

  claim if is_sound { result < @slots.size and @is_reachable(result, hash) }
  claim if is_sound {
    @slots[result] == 0 or @keys[index_of(@slots[result])] == key
  }

  claim if is_sound and hash == hash_of(key) {
    every index in 0..@size {
      if @is_filed(index) and @keys[index] == key { result == @places[index] }
    }
  }

  var at = @home(hash)
  loop {
    // It has passed no empty slot, and hasn't passed the key's.
    invariant if is_sound { at < @slots.size and @is_reachable(at, hash) }
    invariant if is_sound and hash == hash_of(key) {
      every index in 0..@size {
        if @is_filed(index) and @keys[index] == key {
          @steps(@home_of(hash), at) <= @steps(@home_of(hash), @places[index])
        }
      }
    }

    slot = @slots[at]
    if slot == 0 or ((slot ^ hash) <= index_mask and @has_key(index_in(slot), key)) { return at }
    at = @next(at)
  }
}

// For the few Ints of a key, this is faster than comparing slices.
inline fn KeyedTable.has_key(self, index: Size, key: [Int]) -> Bool {
  claim if @is_packed() and index < @size and key.size == @key_width {
    result == (@keys[index] == key)
  }

  for i, cell in key {
    if @words[index * @width + i] != cell { return false }
  }

  true
}

// Empties a slot, and moves back any later ones that a probe could no longer reach across the gap.
fn KeyedTable.vacate(edit self, slot_at: Size) {
  spec is_sound = (old self).is_valid() and slot_at < old @slots.size and (old @slots)[slot_at] != 0
  spec removed = if is_sound { index_of((old @slots)[slot_at]) } else { -1 }

  claim identical(self, KeyedTable { ..old self, slots: @slots, places: @places })
  claim if is_sound { @is_packed() and @has_no_strays() }
  claim if is_sound {
    every index in 0..@size { index == removed or @is_filed(index) }
  }

  claim if is_sound {
    every at in 0..@slots.size { index_of(@slots[at]) != removed }
  }

  mask = @slots.size - 1
  var gap = slot_at, at = @next(slot_at)
  while @slots[at] != 0 {
    invariant @slots.size == old @slots.size and @places.size == old @places.size
    invariant if is_sound {
      every other in 0..@slots.size {
        other == gap or (@is_owned(other) and index_of(@slots[other]) != removed)
      }
    }

    invariant if is_sound {
      every index in 0..@size {
        index == removed or (@is_filed(index) and @places[index] != gap)
      }
    }

    // The records between the gap and here don't need the gap.
    invariant if is_sound {
      every index in 0..@size {
        if index != removed and @steps(gap, @places[index]) < @steps(gap, at) {
          @steps(@home_of(@hash_at(index)), @places[index]) < @steps(gap, @places[index])
        }
      }
    }

    home = @home(hash_of(@key_at(index_in(@slots[at]))))
    prove if is_sound { ((at - home) & mask) == @steps(home, at) } by {
      wraps(home, at, @slots.size)
    }

    prove if is_sound { ((at - gap) & mask) == @steps(gap, at) } by { wraps(gap, at, @slots.size) }
    if ((at - home) & mask) >= ((at - gap) & mask) {
      @slots[gap] = @slots[at]
      @places =
        proof_only(if at == gap { @places } else { replaced(@places, index_of(@slots[at]), gap) })
      gap = at
    }

    at = @next(at)
  }

  // No probe gets past this empty slot, so none crosses the gap.
  prove if is_sound {
    every index in 0..@size {
      index == removed
        or @steps(@home_of(@hash_at(index)), @places[index])
          <= @steps(@home_of(@hash_at(index)), at)
    }
  }

  prove if is_sound {
    every index in 0..@size {
      index == removed
        or @steps(@home_of(@hash_at(index)), @places[index])
          < @steps(@home_of(@hash_at(index)), gap)
    }
  }

  @slots[gap] = 0
}

fn KeyedTable.rehash(edit self, slot_count: Size) {
  spec is_sound = (old self).is_packed() and slot_count.is_power_of_two()

  claim identical(self, KeyedTable { ..old self, slots: @slots, places: @places })
  claim if is_sound { @is_valid() }

  @slots = List.filled(slot_count, u64(0))
  for index in 0..@size {
    invariant @slots.size == slot_count and @places.size == old @places.size
    invariant if is_sound {
      every at in 0..slot_count { @is_owned(at) and index_of(@slots[at]) < index }
    }

    invariant if is_sound {
      every done in 0..index { @is_filed(done) }
    }

    hash = hash_of(@key_at(index))
    var at = @home(hash)
    while @slots[at] != 0 {
      invariant if is_sound { at < slot_count and @is_reachable(at, hash) }

      at = @next(at)
    }

    @slots[at] = slot_for(hash, index)
    @places = proof_only(replaced(@places, index, at))
  }
}

fn KeyedTable.home(self, hash: u64) -> Size {
  claim if @slots.size.is_power_of_two() { result == @home_of(hash) }

  Size(hash & u64(@slots.size - 1))
}

fn KeyedTable.next(self, at: Size) -> Size {
  claim if @slots.size.is_power_of_two() and at < @slots.size {
    result == if at + 1 == @slots.size { 0 } else { at + 1 }
  }

  (at + 1) & (@slots.size - 1)
}

fn index_in(slot: u64) -> Size {
  claim result == index_of(slot)

  Size(slot & index_mask) - 1
}

fn slot_for(hash: u64, index: Size) -> u64 {
  require index < index_mask  // That many records wouldn't fit in memory.
  claim result != 0 and index_of(result) == index and has_tag(result, hash)

  (hash & ~index_mask) | u64(index + 1)
}

inline fn hash_of(key: [Int]) -> u64 {
  claim never panics
  claim terminates

  // `mix` leaves 0 and -1 as they are. Without the addition, a run of those would cancel out.
  var hash: u64 = 0
  for cell in key { hash = mix(hash ^ u64.wrap(cell)) +% golden_ratio }

  // One round leaves patterns in ids that are evenly spaced.
  mix(hash)
}

fn mix(bits: u64) -> u64 { (bits *% golden_ratio) ^ bits.mul_high(golden_ratio) }

// The claims above are written in terms of these.

// Whether every record can be found from its key, and nothing else can.
pub spec fn KeyedTable.is_valid(self) -> Bool {
  @is_packed() and @has_no_strays() and every index in 0..@size { @is_filed(index) }
}

// Whether the records start with `keys`, which are all different.
pub spec fn KeyedTable.is_packed(self) -> Bool {
  @key_width <= @width
    and @slots.size.is_power_of_two()
    and @words.size == @size * @width
    and @keys.size == @size
    and @places.size == @size
    and (every index in 0..@size {
      (index + 1) * @width <= @words.size
        and @keys[index] == @words[index * @width..index * @width + @key_width]
    })
    and every j in 0..@size {
      every i in 0..j { @keys[i] != @keys[j] }
    }
}

spec fn KeyedTable.has_no_strays(self) -> Bool {
  every at in 0..@slots.size { @is_owned(at) }
}

// Whether a slot is empty, or is the place of the record that it leads to.
spec fn KeyedTable.is_owned(self, at: Int) -> Bool {
  @slots.get(at) is some(slot) and (slot == 0 or @places.get(index_of(slot)) == at)
}

// Whether a probe for a record's key gets as far as a slot that leads to it.
spec fn KeyedTable.is_filed(self, index: Int) -> Bool {
  @places.get(index) is some(at)
    and @slots.get(at) is some(slot)
    and index_of(slot) == index
    and has_tag(slot, @hash_at(index))
    and @is_reachable(at, @hash_at(index))
}

// Whether there's no empty slot on the way to this one from a hash's home.
spec fn KeyedTable.is_reachable(self, at: Int, hash: u64) -> Bool {
  every other in 0..@slots.size {
    if @steps(@home_of(hash), other) < @steps(@home_of(hash), at) { @slots[other] != 0 }
  }
}

spec fn KeyedTable.steps(self, from: Int, to: Int) -> Int {
  if from <= to { to - from } else { to - from + @slots.size }
}

spec fn KeyedTable.hash_at(self, index: Int) -> u64 {
  if @keys.get(index) is some(key) and key.size <= 1 << 48 { hash_of(key) } else { 0 }
}

spec fn KeyedTable.home_of(self, hash: u64) -> Int { remainder(hash, @slots.size) }

spec fn remainder(hash: u64, count: Int) -> Int {
  opaque

  claim 0 <= result and (result < count or count <= 0)

  if count > 0 { hash % count } else { 0 }
}

// This is -1 for an empty slot.
spec fn index_of(slot: u64) -> Int {
  opaque

  claim if slot == 0 { result == -1 }

  Int(slot & index_mask) - 1
}

spec fn has_tag(slot: u64, hash: u64) -> Bool { (slot ^ hash) <= index_mask }

spec fn replaced<T: Exact>(items: [T], index: Int, item: T) -> [T] {
  if 0 <= index < items.size { items.with_item_at(index, item) } else { items }
}

proof fn wraps(from: Size, to: Size, count: Size) {
  require count.is_power_of_two(), from < count, to < count
  claim ((to - from) & (count - 1)) == if from <= to { to - from } else { to - from + count }
}

pub spec fn KeyedTable.values_of(self, index: Int) -> [Int] {
  (start, end) = (index * @width + @key_width, (index + 1) * @width)
  if 0 <= start <= end <= @words.size { @words[start..end] } else { [] }
}
