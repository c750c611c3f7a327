// Adding a table to a release that's already out, while editing has gone on.

import random
import summaries { Change, Definition, NotKept, Store }
import summaries/simulated_disk { SimulatedDisk }
import summaries/storage { Damaged, Storage }
import ./helpers/disks { disk_changes }
import ./helpers/outages { each_outage }
import ./helpers/setup { cells_of, incomes, open_for_estimates, shown, within }
import ./helpers/trial { Trial, definitions }

with Storage = SimulatedDisk.new()

const pay = Definition {
  group_by: ["region"],
  measure: "income",
  filter: [within("employed", [(1, 1)])],
  missing: [-9],
  weight: "weight",
}

// The groups of `pay` at each commit.
const pay_at: List<List<Text>> = [
  [],
  ["[4]: 1, 0; 0, none, none; 50, 0, 0", "[9]: 2, 2; 130000, 50000, 80000; 400, 400, 23000000"],
  ["[4]: 2, 1; 70000, 70000, 70000; 150, 100, 7000000"],
  [
    "[2]: 1, 1; 30000, 30000, 30000; 80, 80, 2400000",
    "[4]: 2, 2; 115000, 40000, 75000; 160, 160, 10250000",
  ],
]

// "published" is left at commit 1, of 3. Commit n's entry is in log sector n - 1.
fn with_release() -> Store {
  var store = open_for_estimates()
  _ = store.commit([
    :put(1, [9, 1, 80_000, 100]),
    :put(2, [9, 1, 50_000, 300]),
    :put(3, [4, 1, -9, 50]),
    :put(4, [4, 0, 12_000, 150]),
  ])

  store.define("published", incomes)
  _ = store.commit([:put(1, [4, 1, 70_000, 100]), :delete(2)])
  _ = store.commit([
    :put(5, [2, 1, 30_000, 80]),
    :put(3, [4, 1, 40_000, 50]),
    :put(1, [4, 1, 75_000, 110]),
  ])

  store
}

fn expect_pay(store: Store, commit: Size, name: Str = "pay") {
  reading = store.read(name)
  expect reading.commit == commit and reading.groups.map(shown) == pay_at[commit]
}

test "a summary that starts at a release's commit has the rows as they were then" {
  var store = with_release()
  published = store.read("published")
  store.define_at("pay", pay, 1)
  expect_pay(store, 1)
  expect store.status().map(status => (status.name, status.commit, status.rescans))
    == [("pay", 1, 0), ("published", 1, 0)]
  expect store.read("published") == published
  expect store.last_commit() == 3 and cells_of(store, 1) == [4, 1, 75_000, 110]
}

test "a summary can start where no other is, and catch up from there" {
  var store = with_release()
  store.define_at("pay", pay, 2)
  expect_pay(store, 2)
  expect store.catch_up("pay") == 3
  expect_pay(store, 3)
}

test "a summary can start at the empty store, or at the latest commit" {
  var store = with_release()
  store.define_at("pay", pay, 0)
  expect_pay(store, 0)
  expect store.catch_up("pay", 1) == 1
  expect_pay(store, 1)

  store.define_at("second", pay, 3)
  store.define("third", pay)
  for name in ["second", "third"] { expect_pay(store, 3, name) }
}

test "an invalid definition is refused first, then a future commit, then a name that's taken" {
  var store = with_release()
  earlier = (store.status(), store.read("published"), disk_changes())
  ages = Definition { ..incomes, measure: "age" }
  expect store.define_at("pay", pay, 4) fails :no_such_commit(4)
  expect store.define_at("published", incomes, 4) fails :no_such_commit(4)
  expect store.define_at("published", pay, 4) fails :no_such_commit(4)
  expect store.define_at("ages", ages, 4) fails :no_such_column("age")
  expect store.define_at("published", pay, 1) fails :defined_differently("published")
  expect (store.status(), store.read("published"), disk_changes()) == earlier
}

test "defining a summary again at another commit leaves it where it is" {
  var store = with_release()
  store.define_at("pay", pay, 1)
  store.define_at("pay", pay, 2)
  store.define("pay", pay)
  expect_pay(store, 1)
  _ = store.catch_up("pay")
  store.define_at("pay", pay, 1)
  expect_pay(store, 3)
}

test "an added summary outlasts the release's other tables, and a crash" {
  var store = with_release()
  if each(false, true) { store.checkpoint() }
  store.define_at("pay", pay, 1)
  store.remove_summary("published")
  Storage.crash(each(0..8))

  store = open_for_estimates()
  expect_pay(store, 1)
  expect store.catch_up("pay", 2) == 2
  expect_pay(store, 2)
}

test "a define_at that's cut short at any call leaves the summary at its commit, or not there" {
  var store = with_release()
  outage = each_outage(20)
  Storage.fail_after(outage.calls)
  has_finished = outage.spares(() => store.define_at("pay", pay, 1))
  Storage.crash(each(0..8))

  store = open_for_estimates()
  if has_finished or store.status().size > 1 { expect_pay(store, 1) }
  expect store.last_commit() == 3 and store.read("published").commit == 1
}

test "a commit whose log has been discarded can't be started at, and that changes nothing" {
  var store = with_release()
  _ = store.catch_up("published", 2)
  store.checkpoint()
  if each(false, true) {
    Storage.crash(each(0..8))
    store = open_for_estimates()
  }

  earlier = (store.status(), disk_changes())
  commit = each(0, 1)
  expect store.define_at("pay", pay, commit) fails NotKept { commit, earliest: 2 }
  expect (store.status(), disk_changes()) == earlier

  store.define_at("pay", pay, 2)
  expect_pay(store, 2)
}

test "a program can make the same calls each time it starts, even once the commit's log has gone" {
  var store = with_release()
  store.define_at("pay", pay, 1)
  for name in ["pay", "published"] { _ = store.catch_up(name) }
  store.checkpoint()
  expect Storage.sectors_used(:log) == 0

  store = open_for_estimates()
  store.define_at("pay", pay, 1)
  expect_pay(store, 3)
  expect store.define_at("published", pay, 1) fails :defined_differently("published")
  expect store.define_at("other", pay, 1) fails NotKept { commit: 1, earliest: 3 }
}

test "a release's commit is kept through the checkpoints that later commits take" {
  var store = with_release()
  for _ in 0..2100 { _ = store.commit([:put(1, [2, 1, 1, 1])]) }
  expect store.define_at("pay", pay, 0) fails NotKept { commit: 0, earliest: 1 }
  for commit in [2, 1] {
    store.define_at("pay {commit}", pay, commit)
    expect_pay(store, commit, "pay {commit}")
  }
}

test "a summary that starts at an earlier commit has the runner-ups that it had then" {
  var store = open_for_estimates()
  _ = store.commit(List.filled_by(20, id => Change.put(id, [9, 1, id, 1])))
  for id in 0..20 { _ = store.commit([:delete(id)]) }
  store.define_at("incomes", incomes, 1)
  for deleted in 1..=8 {
    _ = store.catch_up("incomes", 1 + deleted)
    expect store.read("incomes").groups[0].low == deleted
    expect store.status()[0].rescans == deleted / 8
  }
}

test "damage to the log that a new summary needs is reported, and adds no summary" {
  var store = with_release()
  store.checkpoint()
  sector = each(1, 2)
  expect Storage.flip_bit(:log, sector, 200)
  expect store.define_at("pay", pay, each(1, 2)) fails Damaged { area: :log, sector }
  expect store.status() fails :must_reopen
  expect open_for_estimates().status().map(status => status.name) == ["published"]
}

test "a summary that starts beside another, or at the latest commit, needs no earlier log" {
  var store = with_release()
  expect Storage.flip_bit(:log, 0, 200)
  store.define_at("pay", pay, 1)
  expect_pay(store, 1)

  expect Storage.flip_bit(:log, 2, 200)
  store.define_at("latest", pay, 3)
  expect_pay(store, 3, "latest")
}

test "a summary that starts at any commit equals a recount there, unless the log is gone" (
  seed: u32,
) {
  set_time_limit(120s)
  var rng = random.new(seed), trial = Trial.new()
  trial.run(edit rng, 60)
  expect trial.attempt(:checkpoint)
  earliest = trial.earliest_promised()
  for _ in 0..3 {
    expect trial.attempt(:commit(trial.random_changes(edit rng)))
  }

  with Storage = edit trial.disk {
    for commit in 0..=trial.model.last_commit() {
      definition = definitions[rng.below(definitions.size)].1
      if commit < earliest {
        expect trial.store.define_at("added", definition, commit) fails NotKept { commit, earliest }
        continue
      }

      trial.store.define_at("added", definition, commit)
      for target in [commit, rng.between(commit, trial.model.last_commit())] {
        _ = trial.store.catch_up("added", target)
        expect trial.store.read("added").groups == trial.model.recount(definition, target)
      }

      trial.store.remove_summary("added")
    }
  }

  trial.check()
}
