// Whatever call a crash cuts short, the store comes back with that call done or not done.

import random
import summaries { Change }
import summaries/simulated_disk { SimulatedDisk }
import summaries/storage { Storage, sector_size }
import ./helpers/outages { each_outage, finishes }
import ./helpers/setup { cells_of, open, with_three_commits }
import ./helpers/trial { Action, Trial, id_count, open_trial }

with Storage = SimulatedDisk.new()

// Tries an action on copies of the disk, which fail one call later each time and then crash.
fn Trial.crash_at_each_call(self, action: Action) {
  var calls = 0, has_finished = false
  while not has_finished {
    for seed in 0..6 {
      var disk = copy @disk
      store = open_trial(edit disk)
      var trial = Trial { disk, store, model: @model, positions: @positions }
      trial.disk.fail_after(calls)
      has_finished = trial.attempt(action)
      trial.disk.crash(calls * 6 + seed)
      trial.reopen(if has_finished { none } else { action })
      trial.check()
      trial.catch_up_and_check()
    }

    calls += 1
  }
}

test "every summary equals a recount at its commit, through a long run of crashes" (seed: u32) {
  set_time_limit(120s)
  var rng = random.new(seed), trial = Trial.new()
  for _ in 0..100 {
    action = trial.random_action(edit rng)
    if rng.chance(0.3) { trial.disk.fail_after(rng.below(17)) }
    has_finished = trial.attempt(action)
    trial.disk.reconnect()
    if not has_finished or rng.chance(0.1) {
      // Sometimes only the program dies, and sometimes recovery is cut short as well.
      loop {
        if rng.chance(0.7) { trial.disk.crash(rng.below(1 << 30)) } else { trial.disk.reconnect() }
        if rng.chance(0.5) { break }
        trial.disk.fail_after(rng.below(64))
        _ = finishes(() => { _ = open_trial(edit trial.disk) })
      }

      trial.reopen(if has_finished { none } else { action })
    }

    trial.check()
  }

  trial.catch_up_and_check()
}

test "a crash at any call of any action leaves it done or not done" {
  set_time_limit(120s)
  kind = each(0..8)
  var rng = random.new(each(1, 2)), start = Trial.new()
  start.run(edit rng, 30)
  for name in ["cells", "nation", "estimate", "squares"] {
    if not start.positions.has(name) { _ = start.attempt(:define(name)) }
  }

  for name in ["nation", "squares"] { expect start.attempt(:remove(name)) }
  for _ in 0..3 {
    expect start.attempt(:commit(start.random_changes(edit rng)))
  }

  actions: List<Action> = [
    :commit(List.filled_by(id_count, id => Change.put(id, [id % 3, id % 14, id, 0]))),
    :catch_up("cells", start.model.last_commit() - 1),
    :catch_up("estimate", start.model.last_commit() - 1),
    :define("nation"),
    :define("squares"),
    :define_at("squares", start.model.last_commit() - 2),
    :remove("cells"),
    :checkpoint,
  ]

  start.crash_at_each_call(actions[kind])
}

test "a crash at any call of a commit that saves the rows first leaves it done or not done" {
  set_time_limit(120s)
  var rng = random.new(3), start = Trial.new()
  start.run(edit rng, 30)
  expect start.attempt(:checkpoint)

  // The rows are saved after a megabyte of log, and even an empty commit takes a sector.
  for _ in 1..(1 << 20) / sector_size { expect start.attempt(:commit([])) }
  expect start.attempt(:commit([:put(0, [0, 0, 1, 0]), :put(1, [1, 1, 2, 1])]))
  start.catch_up_and_check()

  action: Action = :commit([:delete(0), :put(1, [2, 2, 3, 2]), :put(2, [0, 3, 4, 3])])
  start.crash_at_each_call(action)

  // It did save the rows, since only its own entry is left in the log.
  start.reopen(none)
  expect start.attempt(action) and start.disk.sectors_used(:log) == 1
}

test "a commit that's cut short at any call happens whole or not at all, and isn't damage" {
  var store = with_three_commits()
  outage = each_outage(12)
  Storage.fail_after(outage.calls)
  has_returned = outage.spares(() => {
    commit = store.commit([:put(4, [4, 10])])
    expect commit == 4
  })

  Storage.crash(each(0..40))

  store = open()
  found = (store.last_commit(), cells_of(store, 4))
  expect found == (4, [4, 10]) or (not has_returned and found == (3, none))
}

test "a crash while a store is being created leaves a disk that opens" {
  var disk = SimulatedDisk.new()
  seed = each(0..10)
  for attempt in 0..2 {
    disk.fail_after(each(0..25))
    _ = finishes(() => { _ = open_trial(edit disk) })
    disk.crash(seed + 10 * attempt)
  }

  expect open_trial(edit disk).last_commit() == 0
}
