// A disk that an earlier version wrote has to stay readable.

import codec
import summaries { Definition, Reading, Store }
import summaries/simulated_disk { SimulatedDisk }
import summaries/storage { Area, Damaged, Storage, sector_size }
import ./helpers/disks {
  SavedPages, page_of_catalog, pages_of, pages_of_rows, put_sector, root_copies, sectors_of,
  whole_disk,
}
import ./helpers/outages { each_outage }
import ./helpers/setup {
  cells_of, incomes, open, plain, shown, with_old_release, with_three_commits,
}

with Storage = SimulatedDisk.new()

// Each line has an area, a sector's number, and its bytes in hex, without the zeros at the end.
const summary1: [u8] = embed "samples/summary1.txt"
const summary2: [u8] = embed "samples/summary2.txt"
const summary3: [u8] = embed "samples/summary3.txt"

// This is the same as summary2 but for the income that commit 2 put, which commit 3 replaced.
const summary2_twin: [u8] = embed "samples/summary2_twin.txt"

// In the first format, "published" was defined, and then commit 1 put rows 101 to 300, each
// (9, 100). That takes log sectors 0 to 2.
const summary1_long: [u8] = embed "samples/summary1_long.txt"

const canterbury = plain([13], 1, -50, -50, -50)

// In the first two formats, every sample's summary was saved with these figures.
const first_reading = Reading { commit: 1, groups: [plain([9], 2, 400, 100, 300), canterbury] }

fn write_sample(sample: [u8]) {
  for line in sample.utf8_lossy().lines() {
    [area, number, hex] = line.words().list() else panic("a line has three words")
    var sector = codec.from_hex(hex) else panic("the bytes are in hex")
    sector.grow_to(sector_size, 0)
    Storage.write(
      Area.from_name(area) else panic("no such area"),
      Size(number.to_int() else panic("no such sector")),
      sector,
    )
  }

  Storage.sync()
}

// Its summary was saved at commit 1 and its rows at commit 2. Commit 3 takes two sectors of log.
test "a disk in the first format can be read, added to and caught up" {
  write_sample(summary1)
  var store = open()
  expect store.read("regions") == first_reading
  expect store.commit([:put(1, [2, 7])]) == 4
  store = open()
  expect store.catch_up("regions") == 4
  expect store.read("regions").groups == [plain([2], 51, (50 << 50) + 7, 7, 1 << 50), canterbury]
}

// Its summary was saved at commit 1 and its rows at commit 3. Only the log has commit 4.
test "a disk in the second format can be read, added to and caught up" {
  write_sample(summary2)
  var store = open()
  expect store.read("regions") == first_reading
  expect store.commit([:put(1, [2, 8])]) == 5
  store = open()
  expect store.catch_up("regions") == 5
  expect store.read("regions").groups
    == [plain([2], 2, 15, 7, 8), plain([9], 1, 400, 400, 400), canterbury]
}

// Its summary was saved at commit 1. Commit 2 put an income of -9.
test "a disk in the third format can be read, added to and caught up" {
  write_sample(summary3)
  var store = open()
  expect store.read("regions")
    == Reading { commit: 1, groups: [plain([9], 1, 83_000, 83_000, 83_000)] }

  expect store.status()[0].rescans == 0 and store.commit([:delete(1)]) == 3
  store = open()
  expect store.catch_up("regions") == 3
  expect store.read("regions").groups == [plain([9], 1, -9, -9, -9)]
}

test "a disk in the third format keeps its summary, beside a new one that has a missing code" {
  write_sample(summary3)
  var store = open()
  store.define("answered", Definition { group_by: ["region"], measure: "income", missing: [-9] })
  if each(false, true) {
    Storage.crash(1)
    store = open()
  }

  expect store.status().map(status => (status.commit, status.rescans)) == [(2, 0), (1, 0)]
  expect store.read("regions").groups.map(shown) == ["[9]: 1, 1; 83000, 83000, 83000; 1, 1, 83000"]
  expect store.read("answered").groups.map(shown) == ["[9]: 2, 1; 83000, 83000, 83000; 2, 1, 83000"]
}

test "a table can be added to a release on a disk in an earlier format" {
  write_sample(each(summary1, summary2, summary3))
  var store = open()
  store.define_at("added", store.status()[0].definition, 1)
  store = open()
  expect store.read("added") == store.read("regions")
  for name in ["added", "regions"] { _ = store.catch_up(name) }
  expect store.read("added") == store.read("regions")
}

// Older code can't read a definition's new parts, and only opens the formats that it can name.
test "opening a disk in an earlier format puts the new format's name in both copies of its root" {
  write_sample(each(summary1, summary2, summary3))
  _ = open()
  expect sectors_of(:pages)[each(root_copies)][4..].starts_with("summary4")
}

test "once an earlier format's disk has been opened, damage to its last commit is reported" {
  write_sample(each(summary1, summary2))
  _ = open()
  expect Storage.flip_bit(:log, 3, 200)
  expect open() fails Damaged { area: :log, .. }
}

test "two disks in an earlier format are told apart by the log from before their rows were saved" {
  write_sample(summary2)
  var store = open()
  with Storage = SimulatedDisk.new() {
    write_sample(summary2_twin)
    _ = open()
    expect store.catch_up("regions", 2) fails :must_reopen
  }
}

test "an earlier format's disk survives a crash at any call of its first open, even with a recount" {
  write_sample(summary2)
  if each(false, true) {
    expect Storage.flip_bit(:pages, pages_of("regions").records, 200)
  }

  outage = each_outage(50)
  Storage.fail_after(outage.calls)
  _ = outage.spares(() => {
    opened = open()
    expect opened.last_commit() == 4
  })

  Storage.crash(each(0..8))

  store = open()
  expect store.last_commit() == 4 and store.read("regions") == first_reading
}

test "an earlier format's disk can be salvaged, and keeps its commits" {
  write_sample(summary2)
  expect Storage.flip_bit(:pages, pages_of("regions").records, 200)
    and Storage.flip_bit(:log, 1, 200)
  expect open() fails Damaged { area: :log, sector: 1 }
  expect Store.salvage(["region", "income"]).1 == ["regions"]
  Storage.crash(each(0..8))

  var store = open()
  expect store.last_commit() == 4 and store.status().is_empty() and store.commit([]) == 5
}

fn copy_log_sector(from: Size, to: Size) { put_sector(:log, to, sectors_of(:log)[from]) }

fn long_rows_in(store: Store) -> Int {
  List.filled_by(200, i => cells_of(store, 101 + i)).count(cells => cells == [9, 100])
}

fn expect_damaged_log(sector: Size) {
  earlier = whole_disk()
  expect open() fails Damaged { area: :log, sector }
  expect whole_disk() == earlier
}

test "a long commit in the first format is read whole" {
  write_sample(summary1_long)
  _ = open()
  var store = open()
  _ = store.catch_up("published")
  store.define("again", incomes)
  expect store.read(each("published", "again"))
    == Reading { commit: 1, groups: [plain([9], 200, 20_000, 100, 100)] }
}

test "a sector of a long commit in the first format is reported if it lands on another" {
  write_sample(summary1_long)
  _ = open()
  (from, to) = (each(0..3), each(0..3))
  if from == to { return }
  copy_log_sector(from, to)
  expect_damaged_log(0)
}

test "a misplaced sector of log in the first format is reported if it leaves part of a change" {
  write_sample(summary1)
  _ = open()
  copy_log_sector(3, 2)
  expect_damaged_log(2)
}

test "after a checkpoint, each call that reads a misplaced sector in the first format reports it" {
  write_sample(summary1_long)
  var store = open()
  store.checkpoint()
  copy_log_sector(each(1, 2), 0)
  store = open()
  expect long_rows_in(store) == 200
  if each(true, false) {
    expect store.catch_up("published") fails Damaged { area: :log, sector: 0 }
  } else {
    expect store.define_at("again", incomes, 0) fails Damaged { area: :log, sector: 0 }
  }
}

test "a sector that's misplaced while a disk is in the first format may cost its commit, but whole" {
  write_sample(summary1_long)
  (from, to) = (each(0..3), each(0..3))
  if from == to { return }
  copy_log_sector(from, to)
  if (from, to) == (2, 0) {
    expect_damaged_log(0)
  } else {
    store = open()
    expect store.last_commit() == 0 and long_rows_in(store) == 0
  }
}

test "a store puts its pages where earlier versions did" {
  with Storage = SimulatedDisk.new() {
    write_sample(summary2)
    expect pages_of("regions").records == 32
  }

  with Storage = SimulatedDisk.new() {
    _ = with_old_release()
    expect pages_of("published") == SavedPages { records: 32, directory: 40 }
    expect pages_of_rows().records == 24
  }

  var store = with_three_commits()
  store.checkpoint()
  expect pages_of("incomes") == SavedPages { records: 40, directory: 56 }
  expect pages_of_rows() == SavedPages { records: 32, directory: 48 } and page_of_catalog() == 72
}
