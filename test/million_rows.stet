// Times a day of revisions to a million rows, and checks the summaries against a recount.

import big
import random { Rng }
import summaries { Change, Condition, Definition, Figures, Range, Reading, Store }
import summaries/simulated_disk { SimulatedDisk }
import summaries/storage { Area, Storage }

const row_count = 1_000_000
const columns: List<Text> = ["region", "area", "industry", "income", "hours"]

// These have 16, 2,400 and 45,600 groups.
const tables: List<(Text, Definition)> = [
  ("regions", Definition { group_by: ["region"], measure: "hours" }),
  ("areas", Definition { group_by: ["area"], measure: "income" }),
  ("cells", Definition { group_by: ["area", "industry"], measure: "income" }),
]

// This has 36,000 groups. The hours stand in for answers, and the incomes for weights.
const estimate = Definition {
  group_by: ["area", "industry"],
  measure: "hours",
  filter: [
    Condition {
      column: "industry",
      ranges: [Range { from: 0, to: 9 }, Range { from: 14, to: 18 }],
    },
  ],
  missing: [0, 79],
  weight: "income",
}

data WrongSummary { name: Text }

fn open() -> Store { Store.open(columns.map(name => name[..])) }

fn random_row(edit rng: Rng) -> List<Int> {
  area = rng.below(2400)
  [area % 16, area, rng.below(19), rng.below(20_000_000), rng.below(80)]
}

fn load(edit store: Store, edit rng: Rng) {
  for first in 0..row_count by 10_000 {
    _ = store.commit(List.filled_by(10_000, i => Change.put(first + i, random_row(edit rng))))
  }
}

// Catches every summary up after each commit.
fn revise(edit store: Store, edit rng: Rng, commits: Size, changes_each: Size) {
  names = store.status().map(status => status.name)
  for _ in 0..commits {
    changes =
      List.filled_by(changes_each, _ => Change.put(rng.below(row_count), random_row(edit rng)))
    _ = store.commit(changes)
    for name in names { _ = store.catch_up(name) }
  }
}

fn column_of(name: Text) -> Size { columns.find(name) else panic("no such column") }

fn meets(cells: [Int], condition: Condition) -> Bool {
  cell = cells[column_of(condition.column)]
  condition.ranges.any(range => range.from <= cell <= range.to)
}

fn recount(store: Store, definition: Definition) -> List<Figures> {
  key_columns = definition.group_by.filter_map(name => columns.find(name))
  measure = column_of(definition.measure)
  weight_column = definition.weight.map(name => column_of(name))
  var groups = Map<List<Int>, Figures>()
  for id in 0..row_count {
    cells = store.row(id) else continue
    if not definition.filter.all(condition => meets(cells, condition)) { continue }
    key = key_columns.map(column => cells[column])
    value = cells[measure]
    weight = if weight_column is some(column) { cells[column] } else { 1 }
    edit group = groups.get_or_insert_by(key, () => Figures {
      key,
      row_count: 0,
      answer_count: 0,
      total: 0,
      low: none,
      high: none,
      row_weight: 0,
      answer_weight: 0,
      weighted_total: big.Integer.from_int(0),
    })

    group.row_count += 1
    group.row_weight += weight
    if definition.missing.has(value) { continue }

    group.answer_count += 1
    group.total += value
    group.low = min(group.low else value, value)
    group.high = max(group.high else value, value)
    group.answer_weight += weight
    if weight_column is not none {
      group.weighted_total = group.weighted_total.add(big.Integer.from_i128(i128(weight) * value))
    }
  }

  // Adding big integers row by row would make a plain recount look slower than it has to be.
  if weight_column is none {
    for _, edit group in groups { group.weighted_total = big.Integer.from_i128(group.total) }
  }

  groups.values().sorted_by(group => group.key[..])
}

// Deletes nine rows in ten, and then the rest. The summaries only catch up afterward, so they have
// to rescan rows that are no longer there.
fn withdraw_all(edit store: Store) {
  most = row_count / 10 * 9
  thinned = store.commit(List.filled_by(most, id => Change.delete(id)))
  expected = tables.map(((_, definition)) => recount(store, definition))
  _ = store.commit(List.filled_by(row_count - most, i => Change.delete(most + i)))
  for i, (name, _) in tables {
    _ = store.catch_up(name, thinned)
    if store.read(name).groups != expected[i] { fail WrongSummary { name } }
    _ = store.catch_up(name)
    if not store.read(name).groups.is_empty() { fail WrongSummary { name } }
  }
}

// Notes where the first write went, to find a summary's page. A script can't use the tests'
// helpers.
type Watcher { first_sector: Size? = none }

Watcher is Storage {
  forward read, discard, sync, end

  fn write(edit self, area: Area, first_sector: Size, bytes: [u8]) {
    if @first_sector is none { @first_sector = first_sector }
    Storage.write(area, first_sector, bytes)
  }
}

// Damages a page of the largest summary, which has fallen a million revisions behind.
fn recover_from_decay(edit disk: SimulatedDisk, edit store: Store, edit rng: Rng) {
  var watcher = Watcher {}
  with Storage = edit disk {
    load(edit store, edit rng)
    with Storage = edit watcher { _ = store.catch_up("cells") }
    load(edit store, edit rng)
  }

  expected = store.read("cells")
  _ = disk.flip_bit(:pages, watcher.first_sector else panic("a catch-up saves a page"), 200)
  timed("open, and recount a damaged summary", () => {
    store = with Storage = edit disk { open() }
  })

  is_recounted = store.status().all(status => status.rescans == Int(status.name == "cells"))
  if not is_recounted or store.read("cells") != expected { fail WrongSummary { name: "cells" } }
}

// Damages a page of a release's table, and the last of a million revisions since.
fn lose_release(edit disk: SimulatedDisk, edit store: Store, edit rng: Rng) {
  var watcher = Watcher {}
  log_end = with Storage = edit disk {
    store = open()
    load(edit store, edit rng)
    with Storage = edit watcher { store.define("release", estimate) }
    load(edit store, edit rng)
    store.checkpoint()
    Storage.end(:log)
  }

  expected = (store.last_commit(), recount(store, estimate), store.read("estimate"))
  _ = disk.flip_bit(:pages, watcher.first_sector else panic("a new summary saves a page"), 200)
  _ = disk.flip_bit(:log, log_end - 1, 200)
  timed("salvage, and remove a lost summary", () => {
    (salvaged, removed) = with Storage = edit disk { Store.salvage(columns.map(name => name[..])) }
    if removed != ["release"] { fail WrongSummary { name: "release" } }
    store = salvaged
  })

  if (store.last_commit(), recount(store, estimate), store.read("estimate")) != expected {
    fail WrongSummary { name: "estimate" }
  }
}

// Starts the estimate at a commit where no other summary is, once every row has been revised since.
fn add_to_release(edit store: Store, edit rng: Rng) {
  release = store.last_commit()
  expected = Reading { commit: release, groups: recount(store, estimate) }
  load(edit store, edit rng)
  timed("define an estimate a million revisions back", () => {
    store.define_at("added", estimate, release)
  })

  if store.read("added") != expected { fail WrongSummary { name: "added" } }
  _ = store.catch_up("added")
  if store.read("added").groups != recount(store, estimate) { fail WrongSummary { name: "added" } }
  store.remove_summary("added")
}

// Starts again with only the estimate. At the end, every row has the largest product there is.
fn keep_estimate(edit store: Store, edit rng: Rng) {
  for (name, _) in tables { store.remove_summary(name) }
  load(edit store, edit rng)
  timed("define an estimate", () => store.define("estimate", estimate))
  timed("100 commits of 10,000 revisions to it", () => revise(edit store, edit rng, 100, 10_000))
  store = open()
  if store.read("estimate").groups != recount(store, estimate) {
    fail WrongSummary { name: "estimate" }
  }

  least = Int.min_value()
  _ = store.commit(List.filled_by(row_count, id => Change.put(id, [0, 0, 0, least, least])))
  _ = store.catch_up("estimate")
  totals = open().read("estimate").groups.map(group => group.weighted_total)
  if totals != [big.Integer.from_int(row_count).shl(126)] { fail WrongSummary { name: "estimate" } }
}

fn timed<E>(label: Str, work: fn() fails E) fails E {
  start = Clock.monotonic()
  work()
  Console.print("{"{(Clock.monotonic() - start).ms()}".pad_start(6)} ms  {label}")
}

fn main() {
  var disk = SimulatedDisk.new(), rng = random.new(1)
  var store = with Storage = edit disk { open() }
  with Storage = edit disk {
    timed("load 1,000,000 rows", () => load(edit store, edit rng))
    timed("define 3 summaries", () => for (name, wanted) in tables { store.define(name, wanted) })
    timed("100 commits of 10,000 revisions", () => revise(edit store, edit rng, 100, 10_000))
    timed("1,000 commits of 100 revisions", () => revise(edit store, edit rng, 1000, 100))
    timed("10,000 commits of 1 revision", () => revise(edit store, edit rng, 10_000, 1))
  }

  for status in store.status() {
    Console.print("{status.name} rescanned {status.rescans} times")
  }

  disk.crash(1)
  timed("open after a crash", () => {
    store = with Storage = edit disk { open() }
  })

  timed(
    "one full recount of each summary",
    () => for (name, definition) in tables {
      if store.read(name).groups != recount(store, definition) { fail WrongSummary { name } }
    },
  )

  recover_from_decay(edit disk, edit store, edit rng)
  with Storage = edit disk {
    add_to_release(edit store, edit rng)
    timed("delete every row, and catch up late", () => withdraw_all(edit store))
    keep_estimate(edit store, edit rng)
  }

  lose_release(edit disk, edit store, edit rng)
}
