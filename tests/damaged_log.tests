// Damage to the log is reported, so that no commit that returned is lost in silence.

import random
import summaries { Change, Reading }
import summaries/simulated_disk { SimulatedDisk }
import summaries/storage { Area, Damaged, Storage, sector_size }
import ./helpers/disks { overwritten, root_copies, sectors_of }
import ./helpers/setup {
  cells_of, incomes, open, plain, with_three_commits, with_twenty_rows, with_two_commits,
}
import ./helpers/trial { Trial, id_count, open_trial, random_row }

with Storage = SimulatedDisk.new()

test "damage to a sector that the latest commit wrote is reported or is harmless" {
  area = each(Area.all)
  var store = with_two_commits(), earlier = sectors_of(area)
  _ = store.commit([:put(3, [4, 70_000])])
  later = sectors_of(area)
  earlier.grow_to(later.size, List.filled(sector_size, u8(0)))
  sector = each(0..later.size)
  if earlier[sector] == later[sector] { return }

  match each(0..3) {
    0 => expect Storage.flip_bit(area, sector, 200)
    1 => Storage.discard(area, sector, 1)
    else => Storage.write(area, sector, earlier[sector])
  }

  Storage.sync()
  Storage.crash(1)
  if area == :log {
    expect open() fails Damaged { area: :log, sector: 2 }
  } else {
    store = open()
    expect store.last_commit() == 3 and cells_of(store, 3) == [4, 70_000]
  }
}

test "damage to both of the last two commits is reported" {
  _ = with_three_commits()
  expect Storage.flip_bit(:log, 1, 200) and Storage.flip_bit(:log, 2, 200)
  Storage.crash(1)
  expect open() fails Damaged { area: :log, sector: 1 }
}

test "damage that a catch-up has met is still reported by the next open" {
  var store = with_three_commits()
  expect Storage.flip_bit(:log, 2, 200)
  expect store.catch_up("incomes") fails Damaged { area: :log, sector: 2 }
  for _ in 0..2 { expect open() fails Damaged { area: :log, sector: 2 } }
}

test "a catch-up that meets damage partway shows none of what it had folded" {
  var store = with_twenty_rows()
  for id in 1..=2 { _ = store.commit([:delete(id)]) }
  store.checkpoint()
  expect Storage.flip_bit(:log, 2, 200)
  expect store.catch_up("a") fails Damaged { area: :log, sector: 2 }
  expect store.read("a") fails :must_reopen
  expect open().read("a") == Reading { commit: 1, groups: [plain([9], 20, 2100, 10, 200)] }
}

test "a commit isn't cut short when one of its log sectors lands on another" {
  var store = open()
  store.define("a", incomes)
  _ = store.commit(List.filled_by(245, i => Change.put(100 + i, [9, 100])))
  expect Storage.sectors_used(:log) == 3

  var sector = [u8(0); sector_size]
  Storage.read(:log, 2, edit sector)
  Storage.write(:log, each(0, 1), sector)
  expect open() fails Damaged { area: :log, sector: 0 }
}

test "if every commit since some point is damaged, the first of them is reported" {
  var store = with_twenty_rows()
  for id in 1..=3 { _ = store.commit([:delete(id)]) }
  kept = each(1..=3)
  for sector in kept..4 { expect Storage.flip_bit(:log, sector, 200) }
  expect open() fails Damaged { area: :log, sector: kept }
}

test "damage to the last commit is reported, whatever was saved after it" {
  var rng = random.new(5), trial = Trial.new()
  for name in ["cells", "nation"] { expect trial.attempt(:define(name)) }
  changes = List.filled_by(id_count, id => Change.put(id, random_row(edit rng, none)))
  expect trial.attempt(:commit(changes)) and trial.disk.sectors_used(:log) == 2

  // Dropping the commit now would leave a summary ahead of the rows, or take back what was read.
  match each(0..5) {
    0 => expect trial.attempt(:catch_up("cells", 1))
    1 => expect trial.attempt(:define("regions"))
    2 => expect trial.attempt(:remove("cells"))
    3 => trial.reopen(none)
    else => {}
  }

  expect trial.disk.flip_bit(:log, each(0, 1), each(0, 40, 100, 4095))
  expect open_trial(edit trial.disk) fails Damaged { area: :log, sector: 0 }
}

test "however much of the log's end is spoiled, no commit that returned is dropped" (seed: u32) {
  set_time_limit(120s)
  var rng = random.new(seed), trial = Trial.new()
  trial.run(edit rng, rng.below(20))
  first = trial.sectors_of(:log).size
  var earlier_pages = List<List<u8>>()
  for _ in 0..rng.between(1, 3) {
    earlier_pages = trial.sectors_of(:pages)
    expect trial.attempt(:commit(trial.random_changes(edit rng)))
  }

  var disk = copy trial.disk
  end = trial.sectors_of(:log).size
  first_spoiled = rng.between(first, end - 1)
  for sector in first_spoiled..end {
    if sector > first_spoiled and rng.chance(0.2) { continue }
    if rng.chance(0.5) {
      expect disk.flip_bit(:log, sector, rng.below(4096))
    } else {
      disk = overwritten(disk, :log, sector, [0; sector_size])
    }
  }

  // Either copy of the root may have missed its last write as well.
  for root_copy in root_copies {
    stale = overwritten(disk, :pages, root_copy, earlier_pages[root_copy])
    expect trial.reports_damage(stale, :log)
  }

  expect trial.reports_damage(disk, :log)
}
