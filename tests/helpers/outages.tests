// Cuts a call short with a disk that fails partway. A helper can't change a test's disk, so the
// test itself has to call `fail_after`.

import summaries/storage { DiskFailure }

// Whether the work got to its end, and wasn't stopped by the disk. Any other failure is passed on.
pub fn finishes<E>(work: fn() fails E | DiskFailure) -> Bool fails E {
  work() catch DiskFailure(_) { return false }
  true
}

// The disk is to fail after this many calls.
pub type Outage { pub readonly calls: Size, is_latest: Bool }

// Runs the test once for each number of calls, up to one that's enough for the work.
pub fn each_outage(enough_calls: Size) -> Outage {
  calls = each(0..=enough_calls)
  Outage { calls, is_latest: calls == enough_calls }
}

// Whether the work finishes. It has to for the latest outage, or some of its calls were never
// tried.
pub fn Outage.spares<E>(self, work: fn() fails E | DiskFailure) -> Bool fails E {
  has_finished = finishes(work)
  expect has_finished or not @is_latest
  has_finished
}
