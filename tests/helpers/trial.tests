// Runs a store beside the model, and checks everything that can be read against it.

import random { Rng }
import summaries { Change, Definition, GroupReading, Store }
import summaries/simulated_disk { SimulatedDisk }
import summaries/storage { Area, Damaged, Storage }
import ./disks { sectors_of }
import ./model { Model }
import ./outages { finishes }
import ./setup { cells_of, within }

pub const trial_columns: List<Text> = ["region", "industry", "income", "hours"]
pub const id_count = 120

const trades = within("industry", [(9, 12), (1, 4), (4, 5)])
const in_work = within("hours", [(1, Int.max_value())])

// Some of these rescan all the time and some seldom, and "cells" has enough groups for many pages.
pub const definitions: List<(Text, Definition)> = [
  ("nation", Definition { group_by: [], measure: "income" }),
  ("regions", Definition { group_by: ["region"], measure: "income", runner_ups: 1 }),
  ("hours", Definition { group_by: ["region"], measure: "hours", runner_ups: 0 }),
  ("cells", Definition { group_by: ["industry", "region"], measure: "income", runner_ups: 0 }),
  ("shifts", Definition { group_by: ["region", "industry", "hours"], measure: "income" }),
  (
    "trades",
    Definition {
      group_by: ["industry"],
      measure: "income",
      runner_ups: 0,
      filter: [trades, in_work],
    },
  ),
  (
    "answered",
    Definition {
      group_by: ["industry", "region"],
      measure: "hours",
      runner_ups: 0,
      missing: [0, 2],
    },
  ),
  // Incomes reach both ends of an Int, so these weighted totals outgrow an i128.
  ("squares", Definition { group_by: [], measure: "income", weight: "income" }),
  (
    "estimate",
    Definition {
      group_by: ["region", "industry"],
      measure: "hours",
      runner_ups: 0,
      filter: [trades],
      missing: [3],
      weight: "income",
    },
  ),
]

pub type Action =
  | commit(List<Change>)
  | catch_up(Text, Size)
  | define(Text)
  | define_at(Text, Size)
  | remove(Text)
  | checkpoint

// `positions` has the commit that each summary should be at.
pub data Trial {
  disk: SimulatedDisk,
  store: Store,
  model: Model,
  positions: Map<Text, Int> = Map(),
}

pub fn open_trial(edit disk: SimulatedDisk) -> Store {
  with Storage = edit disk { Store.open(trial_columns.map(name => name[..])) }
}

pub fn salvage_trial(edit disk: SimulatedDisk) -> (Store, List<Text>) {
  with Storage = edit disk { Store.salvage(trial_columns.map(name => name[..])) }
}

pub fn Trial.new() -> Trial {
  var disk = SimulatedDisk.new()
  store = open_trial(edit disk)
  Trial { disk, store, model: Model.new(trial_columns) }
}

fn definition_of(name: Text) -> Definition { Map.of_pairs(definitions)[name] }

fn random_income(edit rng: Rng) -> Int {
  if rng.chance(0.03) {
    [Int.min_value(), Int.max_value()][rng.below(2)]
  } else {
    rng.between(-40, 40)
  }
}

// A revision often changes just one cell, which may be the only thing that a summary notices.
pub fn random_row(edit rng: Rng, current: List<Int>?) -> List<Int> {
  fresh: List<Int> = [rng.below(3), rng.below(14), random_income(edit rng), rng.below(4)]
  var revised = copy current else return fresh
  if rng.chance(0.5) { return fresh }
  column = rng.below(trial_columns.size)
  revised[column] = fresh[column]
  revised
}

// The share of deletions varies, so that groups both grow large and empty out.
pub fn Trial.random_changes(self, edit rng: Rng) -> List<Change> {
  delete_rate = rng.float()
  var ids = Set.of(@model.rows().keys()), changes = List<Change>()
  for _ in 0..[0, 1, 5, 40, 150][rng.below(5)] {
    id = rng.below(id_count)
    if ids.has(id) and rng.chance(delete_rate) {
      _ = ids.swap_remove(id)
      changes.push(:delete(id))
    } else if rng.chance(1.0 - delete_rate) {
      _ = ids.add(id)
      changes.push(:put(id, random_row(edit rng, @model.rows().get(id))))
    }
  }

  changes
}

// A new summary can be sure of any commit from the one that's furthest behind.
pub fn Trial.earliest_promised(self) -> Int { @positions.values().min() else @model.last_commit() }

pub fn Trial.random_action(self, edit rng: Rng) -> Action {
  name = definitions[rng.below(definitions.size)].0
  position = @positions.get(name) else {
    if rng.chance(0.5) { return :define(name) }
    return :define_at(name, rng.between(@earliest_promised(), @model.last_commit()))
  }

  match rng.below(20) {
    0 => :remove(name)
    1..=2 => :checkpoint
    3..=10 => :commit(@random_changes(edit rng))
    else => :catch_up(name, position + rng.below(@model.last_commit() - position + 1))
  }
}

// Returns false if the disk failed, and then the action may or may not have happened.
pub fn Trial.attempt(edit self, action: Action) -> Bool {
  has_finished = with Storage = edit @disk { finishes(() => act(edit @store, action)) }
  if has_finished { @record(action) } else { @check_refuses_everything() }
  has_finished
}

// What the store has in memory may be ahead of the disk, and a crash would take that back. So it
// mustn't show any of it or build on it, even once the disk works again.
fn Trial.check_refuses_everything(edit self) {
  expect @store.last_commit() fails :must_reopen
  expect @store.row(0) fails :must_reopen
  expect @store.status() fails :must_reopen

  @disk.reconnect()
  with Storage = edit @disk {
    expect @store.commit([]) fails :must_reopen
    expect @store.checkpoint() fails :must_reopen
    for (name, definition) in definitions {
      expect @store.read(name) fails :must_reopen
      expect @store.read_group(name, definition.group_by.map(_ => 0)) fails :must_reopen
      expect @store.define(name, definition) fails :must_reopen
      expect @store.define_at(name, definition, 0) fails :must_reopen
      expect @store.catch_up(name) fails :must_reopen
      expect @store.remove_summary(name) fails :must_reopen
    }
  }
}

fn act(edit store: Store, action: Action) {
  match action {
    :commit(changes) => _ = store.commit(changes)
    :catch_up(name, target) => _ = store.catch_up(name, target)
    :define(name) => store.define(name, definition_of(name))
    :define_at(name, commit) => store.define_at(name, definition_of(name), commit)
    :remove(name) => store.remove_summary(name)
    :checkpoint => store.checkpoint()
  }
}

fn Trial.record(edit self, action: Action) {
  match action {
    :commit(changes) => @model.commit(changes)
    :catch_up(name, target) | :define_at(name, target) => @positions[name] = target
    :define(name) => @positions[name] = @model.last_commit()
    :remove(name) => @positions.swap_remove(name)
    :checkpoint => {}
  }
}

fn Trial.has_same_positions(self) -> Bool {
  @store.last_commit() == @model.last_commit()
    and Map.of(@store.status(), status => (status.name, Int(status.commit))) == @positions
}

// The store has to be just as it was before an action that was cut short, or just as it would be
// after it.
pub fn Trial.reopen(edit self, unfinished: Action?) {
  @store = open_trial(edit @disk)
  if unfinished is some(action) and not @has_same_positions() { @record(action) }
}

pub fn Trial.check(self) {
  expect @has_same_positions()
  for id in 0..id_count { expect cells_of(@store, id) == @model.rows().get(id) }

  for name, position in @positions {
    reading = @store.read(name)
    expect reading.commit == position
    expect reading.groups == @model.recount(definition_of(name), position)
    for figures in reading.groups {
      expect @store.read_group(name, figures.key) == GroupReading { commit: position, figures }
    }
  }
}

pub fn Trial.run(edit self, edit rng: Rng, steps: Size) {
  for _ in 0..steps { expect @attempt(@random_action(edit rng)) }
}

pub fn Trial.catch_up_and_check(edit self) {
  for name in @positions.keys() {
    has_finished = @attempt(:catch_up(name, @model.last_commit()))
    expect has_finished
  }

  @check()
}

// Opens a damaged copy of the disk, and returns whether that was reported. If it wasn't, everything
// has to read just as it would have.
pub fn Trial.reports_damage(self, take disk: SimulatedDisk, area: Area) -> Bool {
  {
    store = open_trial(edit disk)
    var trial = Trial { disk, store, model: @model, positions: @positions }
    trial.check()
    trial.catch_up_and_check()
    false
  } catch Damaged(damage) {
    expect damage.area == area
    true
  }
}

pub fn Trial.sectors_of(edit self, area: Area) -> List<List<u8>> {
  with Storage = edit @disk { sectors_of(area) }
}
