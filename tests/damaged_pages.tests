// `open` recounts a summary whose pages are damaged, at the commit where it was saved. Damage to
// the rows' pages or the catalog's keeps the store shut.

import random
import summaries { Change, Reading }
import summaries/simulated_disk { SimulatedDisk }
import summaries/storage { Damaged, Storage }
import ./helpers/disks {
  first_data_sector, page_of_catalog, page_size, pages_of, pages_of_rows, sectors_per_page,
}
import ./helpers/outages { each_outage, finishes }
import ./helpers/setup { incomes, open, plain, with_three_commits }
import ./helpers/trial { Trial, open_trial, trial_columns }

with Storage = SimulatedDisk.new()

const incomes_at_1 = Reading { commit: 1, groups: [plain([9], 1, 83_000, 83_000, 83_000)] }

const nation_at_3 = Reading { commit: 3, groups: [plain([], 3, 204_000, 51_000, 83_000)] }

test "a summary with a damaged page is recounted where it was saved, and is saved again" {
  var store = with_three_commits()
  _ = store.catch_up("nation")
  pages = pages_of("incomes")
  expect Storage.flip_bit(
    :pages,
    each(pages.records, pages.directory) + each(0..sectors_per_page),
    200,
  )

  for rescans in [1, 0] {
    store = open()
    expect store.last_commit() == 3 and store.status().map(status => status.rescans) == [rescans, 0]
    expect store.read("incomes") == incomes_at_1 and store.read("nation") == nation_at_3
    Storage.crash(1)
  }
}

test "a crash at any call of an open that recounts leaves the summary where it was saved" {
  var store = with_three_commits()
  _ = store.commit([:put(1, [4, 10]), :delete(2)])
  store.checkpoint()
  pages = pages_of("incomes")
  expect Storage.flip_bit(:pages, each(pages.records, pages.directory), 200)

  outage = each_outage(40)
  Storage.fail_after(outage.calls)
  _ = outage.spares(() => {
    opened = open()
    expect opened.last_commit() == 4
  })

  Storage.crash(each(0..8))

  store = open()
  expect store.read("incomes") == incomes_at_1 and store.catch_up("incomes") == 4
  expect store.read("incomes").groups == [plain([4], 2, 70_010, 10, 70_000)]
}

test "damage to the rows or the catalog still keeps the store shut" {
  var store = with_three_commits()
  store.checkpoint()
  rows = pages_of_rows()
  sector = each(rows.records, rows.directory, page_of_catalog())
  expect Storage.flip_bit(:pages, sector, 200)
  expect open() fails Damaged { area: :pages, sector }
}

test "a recount fails if the log since the summary's commit is damaged, and needs none before it" {
  var store = with_three_commits()
  store.checkpoint()
  sector = each(0..3)
  expect Storage.flip_bit(:pages, pages_of("incomes").records, 200)
  expect Storage.flip_bit(:log, sector, 200)
  if sector == 0 {
    expect open().read("incomes") == incomes_at_1
  } else {
    expect open() fails Damaged { area: :log, sector }
  }
}

test "a summary that's recounted again and again takes the room of at most two copies" {
  var store = open(), ends = List<Size>()
  _ = store.commit(List.filled_by(100, id => Change.put(id, [id, id])))
  store.define("incomes", incomes)  // This takes ten pages.
  room = Storage.end(:pages) + 10 * sectors_per_page

  // Each page is damaged in turn, apart from the root's, the catalog's and the rows'.
  for _ in 0..4 {
    var recounts = 0
    for sector in first_data_sector..Storage.end(:pages) by sectors_per_page {
      expect Storage.flip_bit(:pages, sector, 200)
      recounts += open().status()[0].rescans catch Damaged(_) {
        expect Storage.flip_bit(:pages, sector, 200)
        0
      }
    }

    expect recounts > 0
    ends.push(Storage.end(:pages))
  }

  expect ends[3] == ends[1] and ends[3] <= room
}

test "only the rows' pages and the catalog's can keep a store shut" (seed: u32) {
  set_time_limit(120s)
  var rng = random.new(seed), trial = Trial.new()
  trial.run(edit rng, 25)
  expect trial.attempt(:checkpoint)
  row_pages = trial.model.rows().size.ceil_div(page_size / (8 * (1 + trial_columns.size)))
  for _ in 0..8 {
    action = trial.random_action(edit rng)
    if action is not :checkpoint { expect trial.attempt(action) }
  }

  // Each page is tried alone.
  var spare = List<Size>(), vital_count = 0, recounted = Set<Text>()
  for first in first_data_sector..trial.sectors_of(:pages).size by sectors_per_page {
    var disk = copy trial.disk
    expect disk.flip_bit(:pages, first + rng.below(sectors_per_page), rng.below(4096))
    statuses = open_trial(edit disk).status() catch Damaged(_) {
      vital_count += 1
      continue
    }

    expect statuses.sum(status => status.rescans) <= 1
    recounted.extend(statuses.filter(status => status.rescans == 1).map(status => status.name))
    spare.push(first)
  }

  // The rows also have a directory.
  expect vital_count == row_pages + 2 and recounted == Set.of(trial.positions.keys())

  // Any of the others can go together, and the recounts can be cut short.
  for first in spare {
    if rng.chance(0.5) { expect trial.disk.flip_bit(:pages, first, rng.below(4096)) }
  }

  for _ in 0..rng.below(4) {
    trial.disk.fail_after(rng.below(160))
    _ = finishes(() => { _ = open_trial(edit trial.disk) })
    trial.disk.crash(rng.below(1 << 30))
  }

  trial.reopen(none)
  trial.check()
  trial.run(edit rng, 5)
  trial.reopen(none)
  expect trial.store.status().all(status => status.rescans == 0)
  trial.catch_up_and_check()
}
