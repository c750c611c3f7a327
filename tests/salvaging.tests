// `salvage` opens a store without the summaries that can neither be loaded nor recounted.

import random
import summaries { Change, NotKept, Reading, Store }
import summaries/simulated_disk { SimulatedDisk }
import summaries/storage { Damaged, Storage }
import ./helpers/disks {
  first_data_sector, pages_of, pages_of_rows, root_copies, sectors_per_page, whole_disk,
}
import ./helpers/outages { each_outage, finishes }
import ./helpers/setup { cells_of, incomes, open, plain, release, with_old_release }
import ./helpers/trial { Trial, open_trial, salvage_trial }

with Storage = SimulatedDisk.new()

const latest = Reading { commit: 3, groups: [plain([9], 3, 600, 100, 300)] }

fn salvage() -> (Store, List<Text>) { Store.salvage(["region", "income"]) }
fn names_in(store: Store) -> List<Text> { store.status().map(status => status.name) }

// The sector of the log that has one of `with_old_release`'s commits.
fn entry_of(commit: Size) -> Size { commit - 1 }

// Returns a page of the release. It's lost once that and the entry of commit 2 are damaged.
fn start_release_and_current() -> Size {
  var store = with_old_release()
  store.define("current", incomes)
  pages = pages_of("published")
  each(pages.records, pages.directory)
}

fn expect_all_but_release(store: Store) {
  expect store.last_commit() == 3 and names_in(store) == ["current"]
  for id in 1..=3 { expect cells_of(store, id) == [9, 100 * id] }
  expect store.read("current") == latest
}

test "salvage removes a release that can't be recounted, and keeps everything else" {
  page = start_release_and_current()
  expect Storage.flip_bit(:pages, page, 200) and Storage.flip_bit(:log, entry_of(2), 200)
  expect open() fails Damaged { area: :log, sector: 1 }
  (salvaged, removed) = salvage()
  expect removed == ["published"] and Storage.sectors_used(:log) == 0
  expect_all_but_release(salvaged)

  Storage.crash(each(0..8))
  var store = open()
  expect_all_but_release(store)
  expect Storage.sectors_used(:log) == 0 and store.commit([:put(4, [9, 400])]) == 4
  store.define("published", incomes)
  expect store.read("published") == Reading { commit: 4, groups: [plain([9], 4, 1000, 100, 400)] }
}

test "a salvage that's cut short at any call and tried again leaves the store as one try would" {
  page = start_release_and_current()
  expect Storage.flip_bit(:pages, page, 200) and Storage.flip_bit(:log, entry_of(2), 200)
  outage = each_outage(45)
  Storage.fail_after(outage.calls)
  has_returned = outage.spares(() => {
    (_, names) = salvage()
    expect names == ["published"]
  })

  Storage.crash(each(0..8))

  is_removed = (names_in(open()) == ["current"]) catch Damaged(_) { false }
  expect is_removed or not has_returned
  (store, removed) = salvage()
  expect removed.is_empty() == is_removed and Storage.sectors_used(:log) == 0
  expect_all_but_release(store)
}

test "salvage keeps a summary that can be loaded or recounted" {
  _ = with_old_release()
  (is_page_spoiled, is_entry_spoiled) = each((false, false), (true, false), (false, true))
  if is_page_spoiled {
    expect Storage.flip_bit(:pages, pages_of("published").records, 200)
  }

  if is_entry_spoiled { expect Storage.flip_bit(:log, entry_of(2), 200) }
  (store, removed) = salvage()
  expect removed.is_empty() and store.read("published") == release
  expect store.status()[0].rescans == Int(is_page_spoiled)
}

test "salvage removes lost summaries together, names them in order, and keeps the others" {
  var store = with_old_release()
  for (name, commit) in [("z", 1), ("recounted", 2), ("a", 1)] {
    store.define_at(name, incomes, commit)
    expect Storage.flip_bit(:pages, pages_of(name).records, 200)
  }

  expect Storage.flip_bit(:log, entry_of(2), 200)
  outage = each_outage(60)
  Storage.fail_after(outage.calls)
  has_returned = outage.spares(() => {
    (_, names) = salvage()
    expect names == ["a", "z"]
  })

  Storage.crash(each(0..4))

  (salvaged, removed) = salvage()
  expect removed.is_empty() or (removed == ["a", "z"] and not has_returned)
  expect names_in(salvaged) == ["published", "recounted"] and salvaged.read("published") == release
  expect salvaged.read("recounted") == Reading { commit: 2, groups: [plain([9], 2, 300, 100, 200)] }

  // "published" still needs the log after commit 1.
  expect Storage.sectors_used(:log) == 2
}

test "salvage fails and removes nothing if the rows, a later commit or the root are damaged" {
  var store = with_old_release()
  _ = store.commit([:put(4, [9, 400])])
  if each(false, true) {
    expect Storage.flip_bit(:log, entry_of(2), 200)
    expect Storage.flip_bit(:pages, pages_of("published").records, 200)
  }

  match each(0..3) {
    0 => expect Storage.flip_bit(:pages, pages_of_rows().records, 200)
    1 => expect Storage.flip_bit(:log, entry_of(4), 200)
    else => for root_copy in root_copies { expect Storage.flip_bit(:pages, root_copy, 200) }
  }

  earlier = whole_disk()
  expect salvage() fails Damaged { .. }
  expect whole_disk() == earlier
}

test "like open, salvage creates a store, refuses other columns and shuts out an earlier store" {
  var (store, removed) = salvage()
  expect store.last_commit() == 0 and removed.is_empty()
  expect Store.salvage(["region"]) fails :other_columns(["region", "income"])
  _ = salvage()
  expect store.commit([]) fails :must_reopen
}

test "the pages of a summary that salvage has removed are used again" {
  var store = open(), ends = List<Size>()
  _ = store.commit(List.filled_by(100, id => Change.put(id, [id, id])))
  for _ in 0..6 {
    // This takes ten pages, and the damage is in the first.
    store.define_at("published", incomes, store.last_commit())
    entry_sector = Storage.end(:log)
    _ = store.commit([])
    store.checkpoint()
    expect Storage.flip_bit(:pages, pages_of("published").records, 200)
    expect Storage.flip_bit(:log, entry_sector, 200)

    (salvaged, removed) = salvage()
    expect removed == ["published"]
    store = salvaged
    ends.push(Storage.end(:pages))
  }

  expect ends[5] == ends[1]
}

test "a release that salvage has removed can only be defined again at a commit that's still kept" {
  _ = with_old_release()
  expect Storage.flip_bit(:log, entry_of(2), 200)
  pages = pages_of("published")
  expect Storage.flip_bit(:pages, each(pages.records, pages.directory), 200)
  var (store, removed) = salvage()
  expect removed == ["published"]

  not_kept = NotKept { commit: 1, earliest: 3 }
  expect store.define_at("published", incomes, 1) fails NotKept { commit: 1, earliest: 3 }
  expect "{not_kept}" == "commit 1 is no longer kept, and the earliest that is kept is 3"
  store.define_at("published", incomes, 3)
  expect store.read("published") == latest
}

test "salvaging removes just the damaged summaries that are behind a damaged commit" (seed: u32) {
  set_time_limit(120s)
  var rng = random.new(seed), trial = Trial.new()
  trial.run(edit rng, 15)
  entry_sector = trial.sectors_of(:log).size
  expect trial.attempt(:commit(trial.random_changes(edit rng)))
  spoiled_commit = trial.model.last_commit()
  trial.run(edit rng, 15)
  expect trial.attempt(:checkpoint)

  // While the log is sound, an ordinary open shows which summaries a page belongs to.
  var damaged = List<Text>()
  for first in first_data_sector..trial.sectors_of(:pages).size by sectors_per_page {
    if rng.chance(0.6) { continue }
    var disk = copy trial.disk
    expect disk.flip_bit(:pages, first, 200)
    statuses = open_trial(edit disk).status() catch Damaged(_) { continue }
    damaged = statuses.filter(status => status.rescans == 1).map(status => status.name)
    expect trial.disk.flip_bit(:pages, first, 200)
  }

  _ = trial.disk.flip_bit(:log, entry_sector, rng.below(4096))
  lost = damaged.filter(name => trial.positions[name] < spoiled_commit)
  var spare = copy trial.disk
  expect lost.is_empty() == ((open_trial(edit spare).last_commit() > 0) catch Damaged(_) { false })
  expect salvage_trial(edit spare).1 == lost

  for _ in 0..rng.below(4) {
    trial.disk.fail_after(rng.below(160))
    _ = finishes(() => { _ = salvage_trial(edit trial.disk) })
    trial.disk.crash(rng.below(1 << 30))
  }

  removed = salvage_trial(edit trial.disk).1
  expect removed == lost or removed.is_empty()
  trial.positions.retain((name, _) => not lost.has(name))
  trial.disk.crash(seed)
  trial.reopen(none)
  trial.check()
}
