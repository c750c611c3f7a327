import ../simulated_disk { SimulatedDisk }
import ./root { root_of }

with Storage = SimulatedDisk.new()

test "a disk whose first root was cut short is blank or unfinished, and isn't damaged" {
  expect examine() is :blank
  calls = each(0..=7)
  Storage.fail_after(calls)
  root.write(empty_root) catch _ {}
  Storage.crash(each(0..20))
  state = examine()
  expect state is :unfinished or (state is :blank and calls < 7)
}

test "a disk with both copies of its root damaged isn't taken for a blank one" {
  root.write(root_of(1))
  for sector in [root.first_copy, root.second_copy] { expect Storage.flip_bit(:pages, sector, 300) }
  expect examine() fails Damaged { .. }
}

test "a disk with both copies of its root wiped isn't taken for a blank one, if it has a log" {
  root.write(root_of(1))
  Storage.write(:log, 0, [u8(1); sector_size])
  Storage.discard(:pages, 0, root.reserved_sectors)
  expect examine() fails Damaged { area: :pages, sector: 0 }
}
