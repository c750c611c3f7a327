import ../simulated_disk { SimulatedDisk }

with Storage = SimulatedDisk.new()

fn bytes_of(size: Size, seed: Int) -> List<u8> { List.filled_by(size, i => u8((i + seed) % 251)) }

// A pager for the disk as it stands, which gets its first root if it has none.
pub fn reopened() -> Pager {
  saved = root.recover() else {
    root.write(empty_root)
    return Pager.new()
  }

  (pager, _) = Pager.open(saved)
  root.mend()
  pager
}

fn saved_catalog() -> List<u8>? { Pager.open(try root.recover()).1 }

test "a catalog of any size around a page's edge reads back" {
  size = each(0, 1, chain_payload_size, chain_payload_size + 1, 3 * chain_payload_size)
  expect saved_catalog() is none
  var pager = reopened()
  pager.publish(bytes_of(size, 0))
  Storage.crash(3)
  expect saved_catalog() == bytes_of(size, 0)
}

test "a crash during a publish leaves the old catalog or the new one" {
  var pager = reopened()
  for version in 0..3 { pager.publish(bytes_of(9000, version)) }
  Storage.fail_after(each(0..=10))
  returned = {
    pager.publish(bytes_of(9000, 3))
    true
  } catch _ {
    false
  }

  Storage.crash(each(0..10))
  found = saved_catalog()
  expect found == bytes_of(9000, 3) or (not returned and found == bytes_of(9000, 2))
}

test "a retired page isn't reused before the next publish" {
  var pager = reopened()
  first = pager.write([1; page_size])
  pager.publish("one")
  pager.retire(first)
  expect pager.write([2; page_size]).number != first.number
  pager.publish("two")
  expect pager.write([3; page_size]).number == first.number
}

test "publishing again and again takes no more room, even across restarts" {
  for version in 0..10 {
    var pager = reopened()
    for _ in 0..3 { pager.publish(bytes_of(9000, version)) }
  }

  expect Storage.end(:pages) == (first_page + 6) * sectors_per_page
}

test "a decayed page is reported" {
  var pager = reopened()
  pager.publish("catalog")
  expect Storage.flip_bit(:pages, root.reserved_sectors + each(0, 7), 9)
  expect reopened() fails Damaged { area: :pages, sector: 16 }
}

test "a pager can tell that another has published" {
  var pager = reopened()
  pager.publish("same")
  expect pager.is_current()
  var other = reopened()
  other.publish("same")
  expect other.is_current() and not pager.is_current()
}
