import ../simulated_disk { SimulatedDisk }

with Storage = SimulatedDisk.new()

pub fn root_of(byte: u8) -> Root { [byte; contents_size] }

fn recover_and_mend() -> Root? {
  found = recover()
  mend()
  found
}

test "a blank disk has no root, and nor may one whose first write was cut short" {
  expect recover() is none
  Storage.fail_after(each(0..7))
  write(root_of(1)) catch _ {}
  Storage.crash(each(0..20))
  found = recover()
  expect found is none or found == root_of(1)
}

test "however often writes and recoveries are cut short, the root is the old one or the new one" {
  seed = each(0..40)
  write(root_of(0))
  var latest = root_of(0)
  for attempt in 1..=50 {
    Storage.fail_after((attempt + seed) % 8)
    write(root_of(u8(attempt))) catch _ {}
    if attempt % 4 != 0 { Storage.crash(seed * 1000 + attempt) }
    Storage.fail_after(attempt % 7)
    _ = recover_and_mend() catch _ { none }
    Storage.crash(seed * 1000 + 500 + attempt)

    found = recover_and_mend() else panic("the root is gone")
    expect found == latest or found == root_of(u8(attempt))
    latest = found
  }
}

test "either copy of the root can decay, and is mended" {
  write(root_of(1))
  write(root_of(2))
  for sector in [first_copy, second_copy, first_copy] {
    expect Storage.flip_bit(:pages, sector, 300 + sector)
    expect is_current(root_of(2)) and not is_current(root_of(1))
    expect recover_and_mend() == root_of(2)
  }
}

test "recovery doesn't put the root's second copy at risk while the first is unsynced" {
  calls = each(3..=6)
  write(root_of(1))
  for seed in 0..400 {
    Storage.fail_after(4)
    write(root_of(u8(2 + seed % 2))) catch _ {}
    Storage.fail_after(calls)
    _ = recover_and_mend() catch _ { none }
    Storage.crash(seed)
    expect recover() is not none
  }
}

test "a write that's cut short leaves the old root or the new one, even if one copy was spoiled" {
  spoiled = each(first_copy, second_copy)
  write(root_of(1))
  stale = read_copy(spoiled)
  write(root_of(2))
  match each(0..3) {
    0 => expect Storage.flip_bit(:pages, spoiled, 300)
    1 => Storage.discard(:pages, spoiled, 1)
    else => Storage.write(:pages, spoiled, stale)
  }

  Storage.sync()
  Storage.fail_after(each(0..=9))
  write(root_of(3)) catch _ {}
  Storage.crash(each(0..20))
  found = recover()
  expect found == root_of(2) or found == root_of(3)
}
