// A hash table of records that are each a fixed number of Ints, and start with their key.
//
// The records are packed end to end, so a lookup reads one slot and one record, where a Map with
// lists for keys would follow a pointer too. Removing a record moves the last one into its place.

// A slot is 0 if it's empty. Otherwise its low bits are a record's index plus 1, and the rest are
// from that record's hash, so that other keys' records seldom have to be read.
const index_mask: u64 = (1 << 40) - 1

const min_slots = 8

pub type KeyedTable {
  key_width: Size,
  width: Size,
  pub readonly size: Size = 0,
  words: List<Int> = [],
  // These are probed in order from a key's home. Their number is a power of two, and at least half
  // of them are empty.
  slots: List<u64>,
}

pub fn KeyedTable.new(key_width: Size, width: Size, expected_size: Size = 0) -> KeyedTable {
  require key_width <= width

  slots = List.filled(max(min_slots, 2 << expected_size.bit_width()), u64(0))
  var table = KeyedTable { key_width, width, slots }
  table.words.reserve(expected_size * width)
  table
}

pub fn KeyedTable.key_at(self, index: Size) -> [Int] {
  @words[index * @width..index * @width + @key_width]
}

// The rest of a record, after its key.
pub fn KeyedTable.values_at(self, index: Size) -> edit [Int] {
  @words[index * @width + @key_width..(index + 1) * @width]
}

pub inline fn KeyedTable.find(self, key: [Int]) -> Size? {
  slot = @slots[@probe(key, hash_of(key))]
  if slot == 0 { none } else { index_in(slot) }
}

// Returns the key's index. If it's new, its record goes last, with zeros for its values.
pub inline fn KeyedTable.find_or_add(edit self, key: [Int]) -> Size {
  require key.size == @key_width

  hash = hash_of(key)
  at = @probe(key, hash)
  if @slots[at] != 0 { return index_in(@slots[at]) }

  index = @size
  @slots[at] = slot_for(hash, index)
  @words.extend(key)
  @words.grow_by(@width - @key_width, 0)
  @size += 1
  if 2 * @size > @slots.size { @rehash(2 * @slots.size) }
  index
}

pub fn KeyedTable.swap_remove(edit self, index: Size) {
  require index < @size

  @vacate(@probe(@key_at(index), hash_of(@key_at(index))))
  last = @size - 1
  if index < last {
    hash = hash_of(@key_at(last))
    at = @probe(@key_at(last), hash)
    @slots[at] = slot_for(hash, index)
    @words.copy_items(last * @width, index * @width, @width)
  }

  @words.truncate(last * @width)
  @size = last
}

// Starts fetching the slot that a later lookup will read.
pub inline fn KeyedTable.prefetch_slot(self, key: [Int]) { @slots.prefetch(@home(hash_of(key))) }

// The same for its record, once the slot has had time to arrive. Returns the index that the key
// probably has, which is only good for fetching more.
pub inline fn KeyedTable.prefetch_record(self, key: [Int]) -> Size? {
  hash = hash_of(key)
  var at = @home(hash)
  while @slots[at] != 0 and (@slots[at] ^ hash) > index_mask { at = @next(at) }
  if @slots[at] == 0 { return none }
  @words.prefetch(index_in(@slots[at]) * @width)
  index_in(@slots[at])
}

// Returns the key's slot, or the empty one where it would go.
inline fn KeyedTable.probe(self, key: [Int], hash: u64) -> Size {
  var at = @home(hash)
  loop {
    slot = @slots[at]
    if slot == 0 or ((slot ^ hash) <= index_mask and @has_key(index_in(slot), key)) { return at }
    at = @next(at)
  }
}

// For the few Ints of a key, this is faster than comparing slices.
inline fn KeyedTable.has_key(self, index: Size, key: [Int]) -> Bool {
  for i, cell in key {
    if @words[index * @width + i] != cell { return false }
  }

  true
}

// Empties a slot, and moves back any later ones that a probe could no longer reach across the gap.
fn KeyedTable.vacate(edit self, slot_at: Size) {
  mask = @slots.size - 1
  var gap = slot_at, at = @next(slot_at)
  while @slots[at] != 0 {
    home = @home(hash_of(@key_at(index_in(@slots[at]))))
    if ((at - home) & mask) >= ((at - gap) & mask) {
      @slots[gap] = @slots[at]
      gap = at
    }

    at = @next(at)
  }

  @slots[gap] = 0
}

fn KeyedTable.rehash(edit self, slot_count: Size) {
  @slots = List.filled(slot_count, u64(0))
  for index in 0..@size {
    hash = hash_of(@key_at(index))
    var at = @home(hash)
    while @slots[at] != 0 { at = @next(at) }
    @slots[at] = slot_for(hash, index)
  }
}

fn KeyedTable.home(self, hash: u64) -> Size { Size(hash & u64(@slots.size - 1)) }
fn KeyedTable.next(self, at: Size) -> Size { (at + 1) & (@slots.size - 1) }
fn index_in(slot: u64) -> Size { Size(slot & index_mask) - 1 }

fn slot_for(hash: u64, index: Size) -> u64 {
  require index < index_mask  // That many records wouldn't fit in memory.

  (hash & ~index_mask) | u64(index + 1)
}

inline fn hash_of(key: [Int]) -> u64 {
  var hash: u64 = 0
  for cell in key { hash = mix(hash ^ u64.wrap(cell)) }

  // One round leaves patterns in ids that are evenly spaced.
  mix(hash)
}

fn mix(bits: u64) -> u64 {
  multiplier: u64 = 0x9e37_79b9_7f4a_7c15
  (bits *% multiplier) ^ bits.mul_high(multiplier)
}
