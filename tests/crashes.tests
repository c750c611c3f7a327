// Runs a store beside the plain version while its disk fails and crashes, and checks everything
// that can be read after every step.

import random { Rng }
import summaries { Change, Definition, GroupReading, NotKept, Store }
import summaries/simulated_disk { SimulatedDisk }
import summaries/storage { Area, Damaged, Storage, sector_size }
import ./helpers/disks {
  first_data_sector, page_size, root_copies, sectors_of, sectors_per_page, whole_disk,
}
import ./helpers/model { Model }
import ./helpers/outages { finishes }
import ./helpers/setup { cells_of, within }

const columns: List<Text> = ["region", "industry", "income", "hours"]
const id_count = 120

const trades = within("industry", [(9, 12), (1, 4), (4, 5)])
const in_work = within("hours", [(1, Int.max_value())])

// Some of these rescan all the time and some seldom, and "cells" has enough groups for many pages.
const definitions: List<(Text, Definition)> = [
  ("nation", Definition { group_by: [], measure: "income" }),
  ("regions", Definition { group_by: ["region"], measure: "income", runner_ups: 1 }),
  ("hours", Definition { group_by: ["region"], measure: "hours", runner_ups: 0 }),
  ("cells", Definition { group_by: ["industry", "region"], measure: "income", runner_ups: 0 }),
  ("shifts", Definition { group_by: ["region", "industry", "hours"], measure: "income" }),
  (
    "trades",
    Definition {
      group_by: ["industry"],
      measure: "income",
      runner_ups: 0,
      filter: [trades, in_work],
    },
  ),
  (
    "answered",
    Definition {
      group_by: ["industry", "region"],
      measure: "hours",
      runner_ups: 0,
      missing: [0, 2],
    },
  ),
  // Incomes reach both ends of an Int, so these weighted totals outgrow an i128.
  ("squares", Definition { group_by: [], measure: "income", weight: "income" }),
  (
    "estimate",
    Definition {
      group_by: ["region", "industry"],
      measure: "hours",
      runner_ups: 0,
      filter: [trades],
      missing: [3],
      weight: "income",
    },
  ),
]

type Action =
  | commit(List<Change>)
  | catch_up(Text, Size)
  | define(Text)
  | define_at(Text, Size)
  | remove(Text)
  | checkpoint

// `positions` has the commit that each summary should be at.
type Trial { disk: SimulatedDisk, store: Store, model: Model, positions: Map<Text, Int> = Map() }

fn open(edit disk: SimulatedDisk) -> Store {
  with Storage = edit disk { Store.open(columns.map(name => name[..])) }
}

fn Trial.new() -> Trial {
  var disk = SimulatedDisk.new()
  store = open(edit disk)
  Trial { disk, store, model: Model.new(columns) }
}

fn definition_of(name: Text) -> Definition { Map.of_pairs(definitions)[name] }

fn random_income(edit rng: Rng) -> Int {
  if rng.chance(0.03) {
    [Int.min_value(), Int.max_value()][rng.below(2)]
  } else {
    rng.between(-40, 40)
  }
}

// A revision often changes just one cell, which may be the only thing that a summary notices.
fn random_row(edit rng: Rng, current: List<Int>?) -> List<Int> {
  fresh: List<Int> = [rng.below(3), rng.below(14), random_income(edit rng), rng.below(4)]
  var revised = copy current else return fresh
  if rng.chance(0.5) { return fresh }
  column = rng.below(columns.size)
  revised[column] = fresh[column]
  revised
}

// The share of deletions varies, so that groups both grow large and empty out.
fn Trial.random_changes(self, edit rng: Rng) -> List<Change> {
  delete_rate = rng.float()
  var ids = Set.of(@model.rows().keys()), changes = List<Change>()
  for _ in 0..[0, 1, 5, 40, 150][rng.below(5)] {
    id = rng.below(id_count)
    if ids.has(id) and rng.chance(delete_rate) {
      _ = ids.swap_remove(id)
      changes.push(:delete(id))
    } else if rng.chance(1.0 - delete_rate) {
      _ = ids.add(id)
      changes.push(:put(id, random_row(edit rng, @model.rows().get(id))))
    }
  }

  changes
}

// A new summary can be sure of any commit from the one that's furthest behind.
fn Trial.earliest_promised(self) -> Int { @positions.values().min() else @model.last_commit() }

fn Trial.random_action(self, edit rng: Rng) -> Action {
  name = definitions[rng.below(definitions.size)].0
  position = @positions.get(name) else {
    if rng.chance(0.5) { return :define(name) }
    return :define_at(name, rng.between(@earliest_promised(), @model.last_commit()))
  }

  match rng.below(20) {
    0 => :remove(name)
    1..=2 => :checkpoint
    3..=10 => :commit(@random_changes(edit rng))
    else => :catch_up(name, position + rng.below(@model.last_commit() - position + 1))
  }
}

// Returns false if the disk failed, and then the action may or may not have happened.
fn Trial.attempt(edit self, action: Action) -> Bool {
  has_finished = with Storage = edit @disk { finishes(() => act(edit @store, action)) }
  if has_finished { @record(action) } else { @check_refuses_everything() }
  has_finished
}

// What the store has in memory may be ahead of the disk, and a crash would take that back. So it
// mustn't show any of it or build on it, even once the disk works again.
fn Trial.check_refuses_everything(edit self) {
  expect @store.last_commit() fails :must_reopen
  expect @store.row(0) fails :must_reopen
  expect @store.status() fails :must_reopen

  @disk.reconnect()
  with Storage = edit @disk {
    expect @store.commit([]) fails :must_reopen
    expect @store.checkpoint() fails :must_reopen
    for (name, definition) in definitions {
      expect @store.read(name) fails :must_reopen
      expect @store.read_group(name, definition.group_by.map(_ => 0)) fails :must_reopen
      expect @store.define(name, definition) fails :must_reopen
      expect @store.define_at(name, definition, 0) fails :must_reopen
      expect @store.catch_up(name) fails :must_reopen
      expect @store.remove_summary(name) fails :must_reopen
    }
  }
}

fn act(edit store: Store, action: Action) {
  match action {
    :commit(changes) => _ = store.commit(changes)
    :catch_up(name, target) => _ = store.catch_up(name, target)
    :define(name) => store.define(name, definition_of(name))
    :define_at(name, commit) => store.define_at(name, definition_of(name), commit)
    :remove(name) => store.remove_summary(name)
    :checkpoint => store.checkpoint()
  }
}

fn Trial.record(edit self, action: Action) {
  match action {
    :commit(changes) => @model.commit(changes)
    :catch_up(name, target) | :define_at(name, target) => @positions[name] = target
    :define(name) => @positions[name] = @model.last_commit()
    :remove(name) => @positions.swap_remove(name)
    :checkpoint => {}
  }
}

fn Trial.has_same_positions(self) -> Bool {
  @store.last_commit() == @model.last_commit()
    and Map.of(@store.status(), status => (status.name, Int(status.commit))) == @positions
}

// The store has to be just as it was before an action that was cut short, or just as it would be
// after it.
fn Trial.reopen(edit self, unfinished: Action?) {
  @store = open(edit @disk)
  if unfinished is some(action) and not @has_same_positions() { @record(action) }
}

fn Trial.check(self) {
  expect @has_same_positions()
  for id in 0..id_count { expect cells_of(@store, id) == @model.rows().get(id) }

  for name, position in @positions {
    reading = @store.read(name)
    expect reading.commit == position
    expect reading.groups == @model.recount(definition_of(name), position)
    for figures in reading.groups {
      expect @store.read_group(name, figures.key) == GroupReading { commit: position, figures }
    }
  }
}

fn Trial.run(edit self, edit rng: Rng, steps: Size) {
  for _ in 0..steps { expect @attempt(@random_action(edit rng)) }
}

fn Trial.catch_up_and_check(edit self) {
  for name in @positions.keys() {
    has_finished = @attempt(:catch_up(name, @model.last_commit()))
    expect has_finished
  }

  @check()
}

// Tries an action on copies of the disk, which fail one call later each time and then crash.
fn Trial.crash_at_each_call(self, action: Action) {
  var calls = 0, has_finished = false
  while not has_finished {
    for seed in 0..6 {
      var disk = copy @disk
      store = open(edit disk)
      var trial = Trial { disk, store, model: @model, positions: @positions }
      trial.disk.fail_after(calls)
      has_finished = trial.attempt(action)
      trial.disk.crash(calls * 6 + seed)
      trial.reopen(if has_finished { none } else { action })
      trial.check()
      trial.catch_up_and_check()
    }

    calls += 1
  }
}

// Opens a damaged copy of the disk, and returns whether that was reported. If it wasn't, everything
// has to read just as it would have.
fn Trial.reports_damage(self, take disk: SimulatedDisk, area: Area) -> Bool {
  {
    store = open(edit disk)
    var trial = Trial { disk, store, model: @model, positions: @positions }
    trial.check()
    trial.catch_up_and_check()
    false
  } catch Damaged(damage) {
    expect damage.area == area
    true
  }
}

fn Trial.sectors_of(edit self, area: Area) -> List<List<u8>> {
  with Storage = edit @disk { sectors_of(area) }
}

fn overwritten(take disk: SimulatedDisk, area: Area, sector: Size, bytes: [u8]) -> SimulatedDisk {
  with Storage = edit disk { Storage.write(area, sector, bytes) }
  disk
}

test "every summary equals a recount at its commit, through a long run of crashes" (seed: u32) {
  set_time_limit(120s)
  var rng = random.new(seed), trial = Trial.new()
  for _ in 0..100 {
    action = trial.random_action(edit rng)
    if rng.chance(0.3) { trial.disk.fail_after(rng.below(17)) }
    has_finished = trial.attempt(action)
    trial.disk.reconnect()
    if not has_finished or rng.chance(0.1) {
      // Sometimes only the program dies, and sometimes recovery is cut short as well.
      loop {
        if rng.chance(0.7) { trial.disk.crash(rng.below(1 << 30)) } else { trial.disk.reconnect() }
        if rng.chance(0.5) { break }
        trial.disk.fail_after(rng.below(64))
        _ = finishes(() => { _ = open(edit trial.disk) })
      }

      trial.reopen(if has_finished { none } else { action })
    }

    trial.check()
  }

  trial.catch_up_and_check()
}

test "a summary that starts at any commit equals a recount there, unless the log is gone" (
  seed: u32,
) {
  set_time_limit(120s)
  var rng = random.new(seed), trial = Trial.new()
  trial.run(edit rng, 60)
  expect trial.attempt(:checkpoint)
  earliest = trial.earliest_promised()
  for _ in 0..3 {
    expect trial.attempt(:commit(trial.random_changes(edit rng)))
  }

  with Storage = edit trial.disk {
    for commit in 0..=trial.model.last_commit() {
      definition = definitions[rng.below(definitions.size)].1
      if commit < earliest {
        expect trial.store.define_at("added", definition, commit) fails NotKept { commit, earliest }
        continue
      }

      trial.store.define_at("added", definition, commit)
      for target in [commit, rng.between(commit, trial.model.last_commit())] {
        _ = trial.store.catch_up("added", target)
        expect trial.store.read("added").groups == trial.model.recount(definition, target)
      }

      trial.store.remove_summary("added")
    }
  }

  trial.check()
}

test "a crash at any call of any action leaves it done or not done" {
  set_time_limit(120s)
  kind = each(0..8)
  var rng = random.new(each(1, 2)), start = Trial.new()
  start.run(edit rng, 30)
  for name in ["cells", "nation", "estimate", "squares"] {
    if not start.positions.has(name) { _ = start.attempt(:define(name)) }
  }

  for name in ["nation", "squares"] { expect start.attempt(:remove(name)) }
  for _ in 0..3 {
    expect start.attempt(:commit(start.random_changes(edit rng)))
  }

  actions: List<Action> = [
    :commit(List.filled_by(id_count, id => Change.put(id, [id % 3, id % 14, id, 0]))),
    :catch_up("cells", start.model.last_commit() - 1),
    :catch_up("estimate", start.model.last_commit() - 1),
    :define("nation"),
    :define("squares"),
    :define_at("squares", start.model.last_commit() - 2),
    :remove("cells"),
    :checkpoint,
  ]

  start.crash_at_each_call(actions[kind])
}

test "a crash at any call of a commit that saves the rows first leaves it done or not done" {
  set_time_limit(120s)
  var rng = random.new(3), start = Trial.new()
  start.run(edit rng, 30)
  expect start.attempt(:checkpoint)

  // The rows are saved after a megabyte of log, and even an empty commit takes a sector.
  for _ in 1..(1 << 20) / sector_size { expect start.attempt(:commit([])) }
  expect start.attempt(:commit([:put(0, [0, 0, 1, 0]), :put(1, [1, 1, 2, 1])]))
  start.catch_up_and_check()

  action: Action = :commit([:delete(0), :put(1, [2, 2, 3, 2]), :put(2, [0, 3, 4, 3])])
  start.crash_at_each_call(action)

  // It did save the rows, since only its own entry is left in the log.
  start.reopen(none)
  expect start.attempt(action) and start.disk.sectors_used(:log) == 1
}

test "a crash while a store is being created leaves a disk that opens" {
  var disk = SimulatedDisk.new()
  seed = each(0..10)
  for attempt in 0..2 {
    disk.fail_after(each(0..25))
    _ = finishes(() => { _ = open(edit disk) })
    disk.crash(seed + 10 * attempt)
  }

  expect open(edit disk).last_commit() == 0
}

test "a flipped bit is harmless or is reported, and never gives a wrong figure" {
  set_time_limit(120s)
  area = each(Area.all)
  var rng = random.new(7), start = Trial.new(), reported = 0
  start.run(edit rng, 35)

  end = with Storage = edit start.disk { Storage.end(area) }
  for sector in 0..end {
    var disk = copy start.disk
    if not disk.flip_bit(area, sector, rng.below(4096)) { continue }
    if start.reports_damage(disk, area) { reported += 1 }
  }

  expect reported > 0
}

test "a sector that lands on another is harmless or is reported" (seed: u32, area: Area) {
  set_time_limit(120s)
  var rng = random.new(seed), start = Trial.new()
  start.run(edit rng, 25)

  // The sectors of one commit or one page are the most alike, so the two are near each other.
  sectors = start.sectors_of(area)
  for _ in 0..min(sectors.size, 20) {
    to = rng.below(sectors.size)
    bytes = sectors.get(to + rng.between(-3, 3)) else continue
    _ = start.reports_damage(overwritten(start.disk, area, to, bytes), area)
  }
}

test "a sector that misses a write is harmless or is reported" (seed: u32, area: Area) {
  set_time_limit(120s)
  var rng = random.new(seed), trial = Trial.new()
  trial.run(edit rng, 20)

  var earlier = trial.sectors_of(area)
  expect trial.attempt(trial.random_action(edit rng))

  later = trial.sectors_of(area)
  earlier.grow_to(later.size, List.filled(sector_size, u8(0)))
  for sector, bytes in earlier {
    if bytes == later[sector] { continue }
    _ = trial.reports_damage(overwritten(trial.disk, area, sector, bytes), area)
  }
}

test "damage to the last commit is reported, whatever was saved after it" {
  var rng = random.new(5), trial = Trial.new()
  for name in ["cells", "nation"] { expect trial.attempt(:define(name)) }
  changes = List.filled_by(id_count, id => Change.put(id, random_row(edit rng, none)))
  expect trial.attempt(:commit(changes)) and trial.disk.sectors_used(:log) == 2

  // Dropping the commit now would leave a summary ahead of the rows, or take back what was read.
  match each(0..5) {
    0 => expect trial.attempt(:catch_up("cells", 1))
    1 => expect trial.attempt(:define("regions"))
    2 => expect trial.attempt(:remove("cells"))
    3 => trial.reopen(none)
    else => {}
  }

  expect trial.disk.flip_bit(:log, each(0, 1), each(0, 40, 100, 4095))
  expect open(edit trial.disk) fails Damaged { area: :log, sector: 0 }
}

test "however much of the log's end is spoiled, no commit that returned is dropped" (seed: u32) {
  set_time_limit(120s)
  var rng = random.new(seed), trial = Trial.new()
  trial.run(edit rng, rng.below(20))
  first = trial.sectors_of(:log).size
  var earlier_pages = List<List<u8>>()
  for _ in 0..rng.between(1, 3) {
    earlier_pages = trial.sectors_of(:pages)
    expect trial.attempt(:commit(trial.random_changes(edit rng)))
  }

  var disk = copy trial.disk
  end = trial.sectors_of(:log).size
  first_spoiled = rng.between(first, end - 1)
  for sector in first_spoiled..end {
    if sector > first_spoiled and rng.chance(0.2) { continue }
    if rng.chance(0.5) {
      expect disk.flip_bit(:log, sector, rng.below(4096))
    } else {
      disk = overwritten(disk, :log, sector, [0; sector_size])
    }
  }

  // Either copy of the root may have missed its last write as well.
  for root_copy in root_copies {
    stale = overwritten(disk, :pages, root_copy, earlier_pages[root_copy])
    expect trial.reports_damage(stale, :log)
  }

  expect trial.reports_damage(disk, :log)
}

test "only the rows' pages and the catalog's can keep a store shut" (seed: u32) {
  set_time_limit(120s)
  var rng = random.new(seed), trial = Trial.new()
  trial.run(edit rng, 25)
  expect trial.attempt(:checkpoint)
  row_pages = trial.model.rows().size.ceil_div(page_size / (8 * (1 + columns.size)))
  for _ in 0..8 {
    action = trial.random_action(edit rng)
    if action is not :checkpoint { expect trial.attempt(action) }
  }

  // Each page is tried alone.
  var spare = List<Size>(), vital_count = 0, recounted = Set<Text>()
  for first in first_data_sector..trial.sectors_of(:pages).size by sectors_per_page {
    var disk = copy trial.disk
    expect disk.flip_bit(:pages, first + rng.below(sectors_per_page), rng.below(4096))
    statuses = open(edit disk).status() catch Damaged(_) {
      vital_count += 1
      continue
    }

    expect statuses.sum(status => status.rescans) <= 1
    recounted.extend(statuses.filter(status => status.rescans == 1).map(status => status.name))
    spare.push(first)
  }

  // The rows also have a directory.
  expect vital_count == row_pages + 2 and recounted == Set.of(trial.positions.keys())

  // Any of the others can go together, and the recounts can be cut short.
  for first in spare {
    if rng.chance(0.5) { expect trial.disk.flip_bit(:pages, first, rng.below(4096)) }
  }

  for _ in 0..rng.below(4) {
    trial.disk.fail_after(rng.below(160))
    _ = finishes(() => { _ = open(edit trial.disk) })
    trial.disk.crash(rng.below(1 << 30))
  }

  trial.reopen(none)
  trial.check()
  trial.run(edit rng, 5)
  trial.reopen(none)
  expect trial.store.status().all(status => status.rescans == 0)
  trial.catch_up_and_check()
}

// Flips a bit in a sector or wipes it, at random. Either copy of the root is a likely choice.
fn spoil_a_sector(edit disk: SimulatedDisk, edit rng: Rng) {
  area = Area.all[rng.below(2)]
  end = with Storage = edit disk { Storage.end(area) }
  sector = if area == :pages and rng.chance(0.2) {
    root_copies[rng.below(2)]
  } else {
    rng.below(end + 1)
  }

  if rng.chance(0.7) {
    _ = disk.flip_bit(area, sector, rng.below(4096))
  } else {
    with Storage = edit disk { Storage.discard(area, sector, 1) }
  }
}

test "whatever a crash and damage have left, an open that reports it changes nothing" (seed: u32) {
  set_time_limit(120s)
  var rng = random.new(seed), trial = Trial.new()
  trial.run(edit rng, 25)
  trial.disk.fail_after(rng.below(12))
  _ = trial.attempt(trial.random_action(edit rng))
  trial.disk.crash(seed)

  for _ in 0..10 {
    var disk = copy trial.disk
    for _ in 0..rng.between(1, 6) { spoil_a_sector(edit disk, edit rng) }
    earlier = with Storage = edit disk { whole_disk() }
    _ = open(edit disk).last_commit() catch Damaged(_) {
      with Storage = edit disk { expect whole_disk() == earlier }
      0
    }
  }
}

fn salvage(edit disk: SimulatedDisk) -> (Store, List<Text>) {
  with Storage = edit disk { Store.salvage(columns.map(name => name[..])) }
}

test "salvaging removes just the damaged summaries that are behind a damaged commit" (seed: u32) {
  set_time_limit(120s)
  var rng = random.new(seed), trial = Trial.new()
  trial.run(edit rng, 15)
  entry_sector = trial.sectors_of(:log).size
  expect trial.attempt(:commit(trial.random_changes(edit rng)))
  spoiled_commit = trial.model.last_commit()
  trial.run(edit rng, 15)
  expect trial.attempt(:checkpoint)

  // While the log is sound, an ordinary open shows which summaries a page belongs to.
  var damaged = List<Text>()
  for first in first_data_sector..trial.sectors_of(:pages).size by sectors_per_page {
    if rng.chance(0.6) { continue }
    var disk = copy trial.disk
    expect disk.flip_bit(:pages, first, 200)
    statuses = open(edit disk).status() catch Damaged(_) { continue }
    damaged = statuses.filter(status => status.rescans == 1).map(status => status.name)
    expect trial.disk.flip_bit(:pages, first, 200)
  }

  _ = trial.disk.flip_bit(:log, entry_sector, rng.below(4096))
  lost = damaged.filter(name => trial.positions[name] < spoiled_commit)
  var spare = copy trial.disk
  expect lost.is_empty() == ((open(edit spare).last_commit() > 0) catch Damaged(_) { false })
  expect salvage(edit spare).1 == lost

  for _ in 0..rng.below(4) {
    trial.disk.fail_after(rng.below(160))
    _ = finishes(() => { _ = salvage(edit trial.disk) })
    trial.disk.crash(rng.below(1 << 30))
  }

  removed = salvage(edit trial.disk).1
  expect removed == lost or removed.is_empty()
  trial.positions.retain((name, _) => not lost.has(name))
  trial.disk.crash(seed)
  trial.reopen(none)
  trial.check()
}
