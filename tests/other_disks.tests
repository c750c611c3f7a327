// A store refuses to write to a disk that has other commits than its own.

import summaries { Change, Store }
import summaries/simulated_disk { SimulatedDisk }
import summaries/storage { Storage }
import ./helpers/disks { disk_changes }
import ./helpers/outages { finishes }
import ./helpers/setup { cells_of, incomes, nation, open }
import ./helpers/steps { Step, take_steps }

type Survey { disk: SimulatedDisk, store: Store }

// Each change is a commit of its own, and "incomes" stays at commit 0.
fn survey_of(changes: [Change]) -> Survey {
  var disk = SimulatedDisk.new()
  var store = with Storage = edit disk { open() }
  with Storage = edit disk {
    store.define("incomes", incomes)
    for change in changes { _ = store.commit([change]) }
  }

  Survey { disk, store }
}

fn Survey.take_steps(edit self, steps: [Step]) {
  with Storage = edit @disk { take_steps(edit @store, steps) }
}

// Commits with a disk that fails after some calls, and opens it again.
fn Survey.cut_short(edit self, change: Change, calls: Size) {
  @disk.fail_after(calls)
  with Storage = edit @disk {
    _ = finishes(() => { _ = @store.commit([change]) })
  }

  @disk.reconnect()
  @take_steps([:reopen])
}

// Tries each kind of call that would write, on a run of its own.
fn expect_refusal(edit store: Store, edit disk: SimulatedDisk) {
  with Storage = edit disk {
    earlier = disk_changes()
    match each(0..6) {
      0 => expect store.commit([:put(2, [9, 200])]) fails :must_reopen
      1 => expect store.catch_up("incomes") fails :must_reopen
      2 => expect store.checkpoint() fails :must_reopen
      3 => expect store.define("nation", nation) fails :must_reopen
      4 => expect store.define_at("nation", nation, store.status()[0].commit) fails :must_reopen
      else => expect store.remove_summary("incomes") fails :must_reopen
    }

    expect disk_changes() == earlier
  }

  expect store.last_commit() fails :must_reopen
}

test "a store doesn't replace a commit on another survey's disk" {
  var a = survey_of([:put(1, [9, 100])]), b = survey_of([:put(1, [4, 500]), :put(2, [4, 600])])
  expect_refusal(edit a.store, edit b.disk)
  reopened = with Storage = edit b.disk { open() }
  expect reopened.last_commit() == 2 and cells_of(reopened, 2) == [4, 600]
}

test "a store doesn't change another survey's disk that has as many commits" {
  var a = survey_of([:put(1, [9, 100])]), b = survey_of([:put(1, [4, 500])])
  expect_refusal(edit a.store, edit b.disk)
}

test "one different commit tells two disks apart, whatever both surveys did before and since" (
  before: List<Step>,
  since: List<Step>,
  is_overwritten: Bool,
) {
  set_time_limit(120s)
  var a = survey_of([]), b = survey_of([])
  a.take_steps(before + [Step.put(0, 1)])
  b.take_steps(before + [Step.put(0, 2)])

  // This leaves the same rows and figures on both, and discards the log that differs.
  var steps = since
  if is_overwritten { steps.extend([:put(0, 3), :catch_up, :checkpoint]) }

  // The summary has to be there and behind, for each call to have something to write.
  steps.extend([:define, :put(1, 4)])
  a.take_steps(steps)
  b.take_steps(steps)
  expect_refusal(edit a.store, edit b.disk)
}

test "a commit that was cut short is another disk's own too, if opening that disk would find it" {
  var a = survey_of([:put(1, [9, 100])]), b = survey_of([:put(1, [9, 100])])
  b.disk.fail_after(each(0..=12))
  with Storage = edit b.disk {
    _ = finishes(() => { _ = b.store.commit([:put(2, [4, 600])]) })
  }

  b.disk.reconnect()

  var spare = copy b.disk
  found = with Storage = edit spare { open() }
  if found.last_commit() == 2 { expect_refusal(edit a.store, edit b.disk) }
}

test "commits that only recovery has recorded tell two disks apart" {
  var a = survey_of([]), b = survey_of([])
  calls = each(0..=12)
  a.cut_short(:put(1, [9, 100]), calls)
  b.cut_short(:put(1, [4, 500]), calls)
  if a.store.last_commit() == 1 { expect_refusal(edit a.store, edit b.disk) }
}

test "a store can go on with an exact copy of its disk, and then refuses the original" {
  var a = survey_of([:put(1, [9, 100])]), twin = copy a.disk
  with Storage = edit twin {
    earlier = Storage.write.calls.size
    expect a.store.commit([:put(2, [9, 200])]) == 2 and Storage.write.calls.size > earlier
  }

  expect_refusal(edit a.store, edit a.disk)
}
