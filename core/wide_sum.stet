// A sum of products of two Ints. One product fits in an i128, but two may not. This has 192 bits,
// which hold the sum of as many as fit in a Size, and unlike a big.Integer it never allocates.

import big
import ./record_pages { load_i128, store_i128, word_size }

const low_range: i128 = 1 << 64

pub type WideSum { high: i128 = 0, low: u64 = 0 }

pub fn WideSum.of(amount: i128) -> WideSum {
  claim result.value() == amount

  WideSum { high: amount >> 64, low: u64.wrap(amount) }
}

pub fn WideSum.add_product(edit self, a: Int, b: Int) {
  claim @value() == (old self).value() + a * b

  @add(i128(a) * b)
}

pub fn WideSum.subtract_product(edit self, a: Int, b: Int) {
  claim @value() == (old self).value() - a * b

  @add(-(i128(a) * b))
}

fn WideSum.add(edit self, amount: i128) {
  claim @value() == (old self).value() + amount

  carried = WideSum.of(amount + @low)
  @high += carried.high
  @low = carried.low
}

pub fn WideSum.to_integer(self) -> big.Integer {
  claim result.value() == @value()

  // Nearly every sum is this small, and takes one allocation in place of several.
  if Int.of(@high) is some(high) { return big.Integer.from_i128(high * low_range + @low) }
  big.Integer.from_i128(@high)
    .mul(big.Integer.from_i128(low_range))
    .add(big.Integer.from_i128(@low))
}

pub const record_size = 3 * word_size

pub fn WideSum.store(self, edit record: [u8]) {
  store_i128(edit record, 0, @high)
  record.store_le64(2 * word_size, @low)
}

pub fn WideSum.load(record: [u8]) -> WideSum {
  WideSum { high: load_i128(record, 0), low: record.load_le64(2 * word_size) }
}

pub spec fn WideSum.value(self) -> Int { @high * low_range + @low }
