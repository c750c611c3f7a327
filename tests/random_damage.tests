// Damage anywhere on the disk, after a random run, is harmless or is reported.

import random { Rng }
import summaries/simulated_disk { SimulatedDisk }
import summaries/storage { Area, Damaged, Storage, sector_size }
import ./helpers/disks { overwritten, root_copies, whole_disk }
import ./helpers/trial { Trial, open_trial }

test "a flipped bit is harmless or is reported, and never gives a wrong figure" {
  set_time_limit(120s)
  area = each(Area.all)
  var rng = random.new(7), start = Trial.new(), reported = 0
  start.run(edit rng, 35)

  end = with Storage = edit start.disk { Storage.end(area) }
  for sector in 0..end {
    var disk = copy start.disk
    if not disk.flip_bit(area, sector, rng.below(4096)) { continue }
    if start.reports_damage(disk, area) { reported += 1 }
  }

  expect reported > 0
}

test "a sector that lands on another is harmless or is reported" (seed: u32, area: Area) {
  set_time_limit(120s)
  var rng = random.new(seed), start = Trial.new()
  start.run(edit rng, 25)

  // The sectors of one commit or one page are the most alike, so the two are near each other.
  sectors = start.sectors_of(area)
  for _ in 0..min(sectors.size, 20) {
    to = rng.below(sectors.size)
    bytes = sectors.get(to + rng.between(-3, 3)) else continue
    _ = start.reports_damage(overwritten(start.disk, area, to, bytes), area)
  }
}

test "a sector that misses a write is harmless or is reported" (seed: u32, area: Area) {
  set_time_limit(120s)
  var rng = random.new(seed), trial = Trial.new()
  trial.run(edit rng, 20)

  var earlier = trial.sectors_of(area)
  expect trial.attempt(trial.random_action(edit rng))

  later = trial.sectors_of(area)
  earlier.grow_to(later.size, List.filled(sector_size, u8(0)))
  for sector, bytes in earlier {
    if bytes == later[sector] { continue }
    _ = trial.reports_damage(overwritten(trial.disk, area, sector, bytes), area)
  }
}

// Flips a bit in a sector or wipes it, at random. Either copy of the root is a likely choice.
fn spoil_a_sector(edit disk: SimulatedDisk, edit rng: Rng) {
  area = Area.all[rng.below(2)]
  end = with Storage = edit disk { Storage.end(area) }
  sector = if area == :pages and rng.chance(0.2) {
    root_copies[rng.below(2)]
  } else {
    rng.below(end + 1)
  }

  if rng.chance(0.7) {
    _ = disk.flip_bit(area, sector, rng.below(4096))
  } else {
    with Storage = edit disk { Storage.discard(area, sector, 1) }
  }
}

test "whatever a crash and damage have left, an open that reports it changes nothing" (seed: u32) {
  set_time_limit(120s)
  var rng = random.new(seed), trial = Trial.new()
  trial.run(edit rng, 25)
  trial.disk.fail_after(rng.below(12))
  _ = trial.attempt(trial.random_action(edit rng))
  trial.disk.crash(seed)

  for _ in 0..10 {
    var disk = copy trial.disk
    for _ in 0..rng.between(1, 6) { spoil_a_sector(edit disk, edit rng) }
    earlier = with Storage = edit disk { whole_disk() }
    _ = open_trial(edit disk).last_commit() catch Damaged(_) {
      with Storage = edit disk { expect whole_disk() == earlier }
      0
    }
  }
}
