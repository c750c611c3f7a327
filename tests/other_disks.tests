// A store refuses to write to a disk that has other commits than its own.

import summaries { Change, Store }
import summaries/simulated_disk { SimulatedDisk }
import summaries/storage { Storage }
import ./setup { cells_of, incomes, nation, open }

type Survey { disk: SimulatedDisk, store: Store }

// Each change is a commit of its own, and "incomes" stays at commit 0.
fn survey_of(changes: [Change]) -> Survey {
  var disk = SimulatedDisk.new()
  var store = with Storage = edit disk { open() }
  with Storage = edit disk {
    store.define("incomes", incomes)
    for change in changes { _ = store.commit([change]) }
  }

  Survey { disk, store }
}

// Tries each kind of call that would write, on a run of its own.
fn expect_refusal(edit store: Store, edit disk: SimulatedDisk) {
  with Storage = edit disk {
    earlier = (Storage.write.calls.size, Storage.discard.calls.size)
    match each(0..5) {
      0 => expect store.commit([:put(2, [9, 200])]) fails :must_reopen
      1 => expect store.catch_up("incomes") fails :must_reopen
      2 => expect store.checkpoint() fails :must_reopen
      3 => expect store.define("nation", nation) fails :must_reopen
      else => expect store.remove_summary("incomes") fails :must_reopen
    }

    expect (Storage.write.calls.size, Storage.discard.calls.size) == earlier
  }

  expect store.last_commit() fails :must_reopen
}

test "a store doesn't replace a commit on another survey's disk" {
  var a = survey_of([:put(1, [9, 100])]), b = survey_of([:put(1, [4, 500]), :put(2, [4, 600])])
  expect_refusal(edit a.store, edit b.disk)
  reopened = with Storage = edit b.disk { open() }
  expect reopened.last_commit() == 2 and cells_of(reopened, 2) == [4, 600]
}

test "a store doesn't change another survey's disk that has as many commits" {
  var a = survey_of([:put(1, [9, 100])]), b = survey_of([:put(1, [4, 500])])
  expect_refusal(edit a.store, edit b.disk)
}
