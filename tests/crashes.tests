// Whatever call a crash cuts short, the store comes back with that call done or not done.

import random { Rng }
import summaries { Change, NotKept }
import summaries/simulated_disk { SimulatedDisk }
import summaries/storage { Area, Damaged, Storage, sector_size }
import ./helpers/disks {
  first_data_sector, overwritten, page_size, root_copies, sectors_per_page, whole_disk,
}
import ./helpers/outages { each_outage, finishes }
import ./helpers/setup { cells_of, open, with_three_commits }
import ./helpers/trial {
  Action, Trial, definitions, id_count, open_trial, random_row, salvage_trial, trial_columns,
}

with Storage = SimulatedDisk.new()

// Tries an action on copies of the disk, which fail one call later each time and then crash.
fn Trial.crash_at_each_call(self, action: Action) {
  var calls = 0, has_finished = false
  while not has_finished {
    for seed in 0..6 {
      var disk = copy @disk
      store = open_trial(edit disk)
      var trial = Trial { disk, store, model: @model, positions: @positions }
      trial.disk.fail_after(calls)
      has_finished = trial.attempt(action)
      trial.disk.crash(calls * 6 + seed)
      trial.reopen(if has_finished { none } else { action })
      trial.check()
      trial.catch_up_and_check()
    }

    calls += 1
  }
}

test "every summary equals a recount at its commit, through a long run of crashes" (seed: u32) {
  set_time_limit(120s)
  var rng = random.new(seed), trial = Trial.new()
  for _ in 0..100 {
    action = trial.random_action(edit rng)
    if rng.chance(0.3) { trial.disk.fail_after(rng.below(17)) }
    has_finished = trial.attempt(action)
    trial.disk.reconnect()
    if not has_finished or rng.chance(0.1) {
      // Sometimes only the program dies, and sometimes recovery is cut short as well.
      loop {
        if rng.chance(0.7) { trial.disk.crash(rng.below(1 << 30)) } else { trial.disk.reconnect() }
        if rng.chance(0.5) { break }
        trial.disk.fail_after(rng.below(64))
        _ = finishes(() => { _ = open_trial(edit trial.disk) })
      }

      trial.reopen(if has_finished { none } else { action })
    }

    trial.check()
  }

  trial.catch_up_and_check()
}

test "a summary that starts at any commit equals a recount there, unless the log is gone" (
  seed: u32,
) {
  set_time_limit(120s)
  var rng = random.new(seed), trial = Trial.new()
  trial.run(edit rng, 60)
  expect trial.attempt(:checkpoint)
  earliest = trial.earliest_promised()
  for _ in 0..3 {
    expect trial.attempt(:commit(trial.random_changes(edit rng)))
  }

  with Storage = edit trial.disk {
    for commit in 0..=trial.model.last_commit() {
      definition = definitions[rng.below(definitions.size)].1
      if commit < earliest {
        expect trial.store.define_at("added", definition, commit) fails NotKept { commit, earliest }
        continue
      }

      trial.store.define_at("added", definition, commit)
      for target in [commit, rng.between(commit, trial.model.last_commit())] {
        _ = trial.store.catch_up("added", target)
        expect trial.store.read("added").groups == trial.model.recount(definition, target)
      }

      trial.store.remove_summary("added")
    }
  }

  trial.check()
}

test "a crash at any call of any action leaves it done or not done" {
  set_time_limit(120s)
  kind = each(0..8)
  var rng = random.new(each(1, 2)), start = Trial.new()
  start.run(edit rng, 30)
  for name in ["cells", "nation", "estimate", "squares"] {
    if not start.positions.has(name) { _ = start.attempt(:define(name)) }
  }

  for name in ["nation", "squares"] { expect start.attempt(:remove(name)) }
  for _ in 0..3 {
    expect start.attempt(:commit(start.random_changes(edit rng)))
  }

  actions: List<Action> = [
    :commit(List.filled_by(id_count, id => Change.put(id, [id % 3, id % 14, id, 0]))),
    :catch_up("cells", start.model.last_commit() - 1),
    :catch_up("estimate", start.model.last_commit() - 1),
    :define("nation"),
    :define("squares"),
    :define_at("squares", start.model.last_commit() - 2),
    :remove("cells"),
    :checkpoint,
  ]

  start.crash_at_each_call(actions[kind])
}

test "a crash at any call of a commit that saves the rows first leaves it done or not done" {
  set_time_limit(120s)
  var rng = random.new(3), start = Trial.new()
  start.run(edit rng, 30)
  expect start.attempt(:checkpoint)

  // The rows are saved after a megabyte of log, and even an empty commit takes a sector.
  for _ in 1..(1 << 20) / sector_size { expect start.attempt(:commit([])) }
  expect start.attempt(:commit([:put(0, [0, 0, 1, 0]), :put(1, [1, 1, 2, 1])]))
  start.catch_up_and_check()

  action: Action = :commit([:delete(0), :put(1, [2, 2, 3, 2]), :put(2, [0, 3, 4, 3])])
  start.crash_at_each_call(action)

  // It did save the rows, since only its own entry is left in the log.
  start.reopen(none)
  expect start.attempt(action) and start.disk.sectors_used(:log) == 1
}

test "a commit that's cut short at any call happens whole or not at all, and isn't damage" {
  var store = with_three_commits()
  outage = each_outage(12)
  Storage.fail_after(outage.calls)
  has_returned = outage.spares(() => {
    commit = store.commit([:put(4, [4, 10])])
    expect commit == 4
  })

  Storage.crash(each(0..40))

  store = open()
  found = (store.last_commit(), cells_of(store, 4))
  expect found == (4, [4, 10]) or (not has_returned and found == (3, none))
}

test "a crash while a store is being created leaves a disk that opens" {
  var disk = SimulatedDisk.new()
  seed = each(0..10)
  for attempt in 0..2 {
    disk.fail_after(each(0..25))
    _ = finishes(() => { _ = open_trial(edit disk) })
    disk.crash(seed + 10 * attempt)
  }

  expect open_trial(edit disk).last_commit() == 0
}

test "a flipped bit is harmless or is reported, and never gives a wrong figure" {
  set_time_limit(120s)
  area = each(Area.all)
  var rng = random.new(7), start = Trial.new(), reported = 0
  start.run(edit rng, 35)

  end = with Storage = edit start.disk { Storage.end(area) }
  for sector in 0..end {
    var disk = copy start.disk
    if not disk.flip_bit(area, sector, rng.below(4096)) { continue }
    if start.reports_damage(disk, area) { reported += 1 }
  }

  expect reported > 0
}

test "a sector that lands on another is harmless or is reported" (seed: u32, area: Area) {
  set_time_limit(120s)
  var rng = random.new(seed), start = Trial.new()
  start.run(edit rng, 25)

  // The sectors of one commit or one page are the most alike, so the two are near each other.
  sectors = start.sectors_of(area)
  for _ in 0..min(sectors.size, 20) {
    to = rng.below(sectors.size)
    bytes = sectors.get(to + rng.between(-3, 3)) else continue
    _ = start.reports_damage(overwritten(start.disk, area, to, bytes), area)
  }
}

test "a sector that misses a write is harmless or is reported" (seed: u32, area: Area) {
  set_time_limit(120s)
  var rng = random.new(seed), trial = Trial.new()
  trial.run(edit rng, 20)

  var earlier = trial.sectors_of(area)
  expect trial.attempt(trial.random_action(edit rng))

  later = trial.sectors_of(area)
  earlier.grow_to(later.size, List.filled(sector_size, u8(0)))
  for sector, bytes in earlier {
    if bytes == later[sector] { continue }
    _ = trial.reports_damage(overwritten(trial.disk, area, sector, bytes), area)
  }
}

test "damage to the last commit is reported, whatever was saved after it" {
  var rng = random.new(5), trial = Trial.new()
  for name in ["cells", "nation"] { expect trial.attempt(:define(name)) }
  changes = List.filled_by(id_count, id => Change.put(id, random_row(edit rng, none)))
  expect trial.attempt(:commit(changes)) and trial.disk.sectors_used(:log) == 2

  // Dropping the commit now would leave a summary ahead of the rows, or take back what was read.
  match each(0..5) {
    0 => expect trial.attempt(:catch_up("cells", 1))
    1 => expect trial.attempt(:define("regions"))
    2 => expect trial.attempt(:remove("cells"))
    3 => trial.reopen(none)
    else => {}
  }

  expect trial.disk.flip_bit(:log, each(0, 1), each(0, 40, 100, 4095))
  expect open_trial(edit trial.disk) fails Damaged { area: :log, sector: 0 }
}

test "however much of the log's end is spoiled, no commit that returned is dropped" (seed: u32) {
  set_time_limit(120s)
  var rng = random.new(seed), trial = Trial.new()
  trial.run(edit rng, rng.below(20))
  first = trial.sectors_of(:log).size
  var earlier_pages = List<List<u8>>()
  for _ in 0..rng.between(1, 3) {
    earlier_pages = trial.sectors_of(:pages)
    expect trial.attempt(:commit(trial.random_changes(edit rng)))
  }

  var disk = copy trial.disk
  end = trial.sectors_of(:log).size
  first_spoiled = rng.between(first, end - 1)
  for sector in first_spoiled..end {
    if sector > first_spoiled and rng.chance(0.2) { continue }
    if rng.chance(0.5) {
      expect disk.flip_bit(:log, sector, rng.below(4096))
    } else {
      disk = overwritten(disk, :log, sector, [0; sector_size])
    }
  }

  // Either copy of the root may have missed its last write as well.
  for root_copy in root_copies {
    stale = overwritten(disk, :pages, root_copy, earlier_pages[root_copy])
    expect trial.reports_damage(stale, :log)
  }

  expect trial.reports_damage(disk, :log)
}

test "only the rows' pages and the catalog's can keep a store shut" (seed: u32) {
  set_time_limit(120s)
  var rng = random.new(seed), trial = Trial.new()
  trial.run(edit rng, 25)
  expect trial.attempt(:checkpoint)
  row_pages = trial.model.rows().size.ceil_div(page_size / (8 * (1 + trial_columns.size)))
  for _ in 0..8 {
    action = trial.random_action(edit rng)
    if action is not :checkpoint { expect trial.attempt(action) }
  }

  // Each page is tried alone.
  var spare = List<Size>(), vital_count = 0, recounted = Set<Text>()
  for first in first_data_sector..trial.sectors_of(:pages).size by sectors_per_page {
    var disk = copy trial.disk
    expect disk.flip_bit(:pages, first + rng.below(sectors_per_page), rng.below(4096))
    statuses = open_trial(edit disk).status() catch Damaged(_) {
      vital_count += 1
      continue
    }

    expect statuses.sum(status => status.rescans) <= 1
    recounted.extend(statuses.filter(status => status.rescans == 1).map(status => status.name))
    spare.push(first)
  }

  // The rows also have a directory.
  expect vital_count == row_pages + 2 and recounted == Set.of(trial.positions.keys())

  // Any of the others can go together, and the recounts can be cut short.
  for first in spare {
    if rng.chance(0.5) { expect trial.disk.flip_bit(:pages, first, rng.below(4096)) }
  }

  for _ in 0..rng.below(4) {
    trial.disk.fail_after(rng.below(160))
    _ = finishes(() => { _ = open_trial(edit trial.disk) })
    trial.disk.crash(rng.below(1 << 30))
  }

  trial.reopen(none)
  trial.check()
  trial.run(edit rng, 5)
  trial.reopen(none)
  expect trial.store.status().all(status => status.rescans == 0)
  trial.catch_up_and_check()
}

// Flips a bit in a sector or wipes it, at random. Either copy of the root is a likely choice.
fn spoil_a_sector(edit disk: SimulatedDisk, edit rng: Rng) {
  area = Area.all[rng.below(2)]
  end = with Storage = edit disk { Storage.end(area) }
  sector = if area == :pages and rng.chance(0.2) {
    root_copies[rng.below(2)]
  } else {
    rng.below(end + 1)
  }

  if rng.chance(0.7) {
    _ = disk.flip_bit(area, sector, rng.below(4096))
  } else {
    with Storage = edit disk { Storage.discard(area, sector, 1) }
  }
}

test "whatever a crash and damage have left, an open that reports it changes nothing" (seed: u32) {
  set_time_limit(120s)
  var rng = random.new(seed), trial = Trial.new()
  trial.run(edit rng, 25)
  trial.disk.fail_after(rng.below(12))
  _ = trial.attempt(trial.random_action(edit rng))
  trial.disk.crash(seed)

  for _ in 0..10 {
    var disk = copy trial.disk
    for _ in 0..rng.between(1, 6) { spoil_a_sector(edit disk, edit rng) }
    earlier = with Storage = edit disk { whole_disk() }
    _ = open_trial(edit disk).last_commit() catch Damaged(_) {
      with Storage = edit disk { expect whole_disk() == earlier }
      0
    }
  }
}

test "salvaging removes just the damaged summaries that are behind a damaged commit" (seed: u32) {
  set_time_limit(120s)
  var rng = random.new(seed), trial = Trial.new()
  trial.run(edit rng, 15)
  entry_sector = trial.sectors_of(:log).size
  expect trial.attempt(:commit(trial.random_changes(edit rng)))
  spoiled_commit = trial.model.last_commit()
  trial.run(edit rng, 15)
  expect trial.attempt(:checkpoint)

  // While the log is sound, an ordinary open shows which summaries a page belongs to.
  var damaged = List<Text>()
  for first in first_data_sector..trial.sectors_of(:pages).size by sectors_per_page {
    if rng.chance(0.6) { continue }
    var disk = copy trial.disk
    expect disk.flip_bit(:pages, first, 200)
    statuses = open_trial(edit disk).status() catch Damaged(_) { continue }
    damaged = statuses.filter(status => status.rescans == 1).map(status => status.name)
    expect trial.disk.flip_bit(:pages, first, 200)
  }

  _ = trial.disk.flip_bit(:log, entry_sector, rng.below(4096))
  lost = damaged.filter(name => trial.positions[name] < spoiled_commit)
  var spare = copy trial.disk
  expect lost.is_empty() == ((open_trial(edit spare).last_commit() > 0) catch Damaged(_) { false })
  expect salvage_trial(edit spare).1 == lost

  for _ in 0..rng.below(4) {
    trial.disk.fail_after(rng.below(160))
    _ = finishes(() => { _ = salvage_trial(edit trial.disk) })
    trial.disk.crash(rng.below(1 << 30))
  }

  removed = salvage_trial(edit trial.disk).1
  expect removed == lost or removed.is_empty()
  trial.positions.retain((name, _) => not lost.has(name))
  trial.disk.crash(seed)
  trial.reopen(none)
  trial.check()
}
