# summaries
This Stet package keeps tables of counts, totals, lows and highs up to date while the rows behind
them are revised. It's for a program that can't afford to recompute every table after each edit,
such as one for a statistics team that corrects survey responses all day.

You keep rows in a *store*, and change them in numbered *commits*. A *summary* is a table over those
rows, such as income by region. It only catches up when you ask, and then it works from the changes
and seldom has to read all the rows. Every read says which commit it reflects, and after a crash
each summary comes back at the commit that it had reached.

The package comes with a simulated disk, which lives in memory. To keep a store on a real one, you
provide the five operations of the `Storage` port in storage.stet.

## Keeping a table up to date
Add the package to your project with `stet add PATH/TO/THIS/FOLDER stats/summaries`. Then save this
program as src/main.stet, and run it with `stet run src/main.stet`:

```stet
import stats/summaries { Definition, Store }
import stats/summaries/simulated_disk { SimulatedDisk }
import stats/summaries/storage { Storage }

fn main() {
  var disk = SimulatedDisk.new()
  with Storage = edit disk {
    var store = Store.open(["region", "income"])
    store.define("incomes", Definition { group_by: ["region"], measure: "income" })
    _ = store.commit([:put(1, [9, 83_000]), :put(2, [9, 51_000])])
    _ = store.catch_up("incomes")
    _ = store.commit([:delete(2)])
  }

  disk.crash(1)
  with Storage = edit disk {
    var store = Store.open(["region", "income"])
    print_incomes(store)
    _ = store.catch_up("incomes")
    print_incomes(store)
  }
}

fn print_incomes(store: Store) {
  reading = store.read("incomes")
  for group in reading.groups {
    (some(low), some(high)) = (group.low, group.high) else continue  // It has no answers.
    figures = "{group.total}, from {low} to {high}"
    Console.print("commit {reading.commit}: region {group.key[0]} has {figures}")
  }
}
```

It prints:

```text
commit 1: region 9 has 134000, from 51000 to 83000
commit 2: region 9 has 83000, from 83000 to 83000
```

A row is an id and one whole number for each column, as in a coded survey file, where a region is
its code and money is in cents. Commit 1 puts rows 1 and 2 in region 9, and commit 2 deletes row 2.
The rows that have the same `group_by` cells make a *group*, and the `measure` is the column that's
added up. The crash loses neither commit. The summary comes back at commit 1, since that's as far as
it had been caught up.

For a longer story, run `stet build demo/main.stet -o tmp/demo && tmp/demo` in this folder.

## What's proved, and what's only tested
In short, the arithmetic in memory and the order of writes are proved. That the right data comes
back from the disk is only tested.

- **It's proved** that figures which start from no rows, and are kept up to date in memory, equal a
  full recount, provided that they're given the right changes and rows. A row leaves one group and
  joins another together, and a group disappears with its last row.
- **It's also proved** that a call on an open store syncs all that it wrote before it succeeds, that
  no such call takes a summary backward, and that an `open` which reports damage has written
  nothing.
- **It's only tested** that a summary equals a recount *at the commit that it names*, before or
  after a crash, and that a commit which returned is never lost. The tests compare the store with a
  plain recount, through random runs of failures, crashes and damage.

[The proofs in full](#the-proofs-in-full) and [Where the proofs stop](#where-the-proofs-stop) have
the details.

## The calls
The store writes each commit to a *log*, which summaries catch up from. Now and then it saves all
the rows, which is a *checkpoint*, and it discards the log that nothing needs any more.

| Call | What it does |
|-|-|
| `Store.open(columns)` | Recovers the store on the disk, or creates one. Recounts any damaged summary. |
| `Store.salvage(columns)` | The same, but removes any summary that can't be loaded or recounted, and names them. |
| `commit(changes)` | Puts and deletes rows, all or none, and returns the commit's number. |
| `define(name, definition)` | Adds a summary as of the latest commit. Repeating it does nothing. |
| `define_at(name, definition, commit)` | The same, as of that commit. |
| `catch_up(name)`, `catch_up(name, commit)` | Folds the log into one summary, and saves it. |
| `read(name)`, `read_group(name, key)` | Returns the commit, and each group's figures. |
| `status()` | Lists the summaries, with their definitions, commits and rescans. |
| `remove_summary(name)` | Removes a summary. Until then, the log is kept from where it has got to. |
| `row(id)`, `last_commit()` | Return a current row, and the latest commit's number. |
| `checkpoint()` | Saves the rows, so that there's less log to replay. `commit` does this when it's due. |

Each group keeps a few *runner-ups* behind its lowest and highest value, so that it can replace one
that's deleted. If they run out, the catch-up has to read all the rows again, which is a *rescan*. A
*recount* works out a whole summary from the rows.

A call can fail in four ways:
- A `Refusal` says what was wrong with the call, such as a column that doesn't exist.
- `NotKept` means that `define_at` was given a commit whose log has been discarded.
- `DiskFailure` means that the disk didn't do what it was asked.
- `Damaged` means that what was read from the disk isn't what the store wrote there.

After a `DiskFailure`, `Damaged` or the refusal `must_reopen`, every call is refused until you open
the store again. The call that failed either happened whole or didn't happen. Any other `Refusal`
changes nothing, and nor does `NotKept`.

Make one call at a time on each disk. If the disk's commits aren't the ones that a `Store` has, any
call that would write is refused with `must_reopen`, and leaves the disk alone.

To test your own program, `SimulatedDisk` can `fail_after` some calls, `flip_bit` and `crash`. A
crash may lose or tear whatever wasn't synced.

## Estimates for a population
A definition can have a filter, missing codes and a weight, in any mix. This is the mean income of
employed people, by region, weighted to the population:

```stet
import big
import stats/summaries { Condition, Definition, Range, Store }
import stats/summaries/simulated_disk { SimulatedDisk }
import stats/summaries/storage { Storage }

const pay = Definition {
  group_by: ["region"],
  measure: "income",
  filter: [Condition { column: "employed", ranges: [Range { from: 1, to: 1 }] }],
  missing: [-9, -8],
  weight: "weight",
}

fn main() {
  with Storage = SimulatedDisk.new() {
    var store = Store.open(["region", "employed", "income", "weight"])
    _ = store.commit([
      :put(1, [9, 1, 80_000, 100]),
      :put(2, [9, 1, 50_000, 300]),
      :put(3, [9, 1, -9, 200]),
      :put(4, [9, 0, 12_000, 150]),
    ])

    store.define("pay", pay)
    for group in store.read("pay").groups {
      // Divide by the weight of the answers, not of the rows. If that's 0, there's no mean.
      people = big.Integer.from_i128(group.answer_weight)
      mean = group.weighted_total.divide_to_float(people) else continue
      Console.print("region {group.key[0]}: {mean}")  // region 9: 57500
    }
  }
}
```

- **`filter`:** A row belongs to the summary only if it meets every condition. It meets one if its
  cell is in any of the ranges, with both ends included.
- **`missing`:** A row whose measure is one of these codes is in its group, but isn't an *answer*.
  In a filter, a key or a weight, they're ordinary numbers.
- **`weight`:** Any whole number is a weight, even 0 or less. With no weight column, a row weighs 1.

| A group's figures | What they are |
|-|-|
| `row_count`, `answer_count` | How many rows it has, and how many of those are answers |
| `total`, `low`, `high` | Of the answers, without weights. With no answers, they're 0, none and none. |
| `row_weight`, `answer_weight` | The sum of the rows' weights, and of the answers' |
| `weighted_total` | The sum of weight times measure over the answers |

The total and the weights are i128s, and the weighted total is a `big.Integer`, so all are exact.

A definition is refused if it names an unknown column (`no_such_column`), has a condition with no
ranges (`no_ranges`), or has a range that starts above its end (`backward_range`).

## Adding a table to a release
A *release* is a set of tables that were published together. Leave its summaries at the commit that
was published. `define_at` starts another one there, so it agrees with them however much has been
edited since:

```stet
import stats/summaries { Definition, Store }
import stats/summaries/simulated_disk { SimulatedDisk }
import stats/summaries/storage { Storage }

fn main() {
  with Storage = SimulatedDisk.new() {
    var store = Store.open(["region", "income"])
    _ = store.commit([:put(1, [9, 80_000]), :put(2, [4, 50_000])])
    store.define("published", Definition { group_by: ["region"], measure: "income" })
    _ = store.commit([:delete(2)])  // Editing goes on.

    release = store.read("published").commit
    store.define_at("nation", Definition { group_by: [], measure: "income" }, release)
    reading = store.read("nation")
    Console.print("commit {reading.commit}: {reading.groups[0].total}")  // commit 1: 130000
  }
}
```

The new summary stays at that commit until you catch it up. The commit isn't part of the definition,
so defining the name again does nothing, wherever the summary has got to. A commit that doesn't
exist yet is refused with `no_such_commit`, even if the name is taken.

**Keep at least one of a release's tables at its commit,** for as long as you may want to add to it.
The log is only kept from the summary that's furthest behind, or from the rows' last checkpoint if
that's earlier. A new summary at any commit before that, even commit 0, fails with `NotKept`, which
gives the `earliest` commit that's left and changes nothing. To be sure of every commit, define a
summary before the first one and never catch it up, which keeps the whole log.

`define_at` reads all the log after its commit, and may read some before it to find the place. So it
can fail with `Damaged`, which `define` can't.

## Limits
- All the rows and groups are held in memory, as well as on the disk.
- A row or a group has to fit in a 4 KB page, so a store has at most 511 columns. A summary can be
  grouped by up to 473 of them, or 465 if it has missing codes or a weight.
- A sector that can't be read makes `open` and `salvage` fail with `DiskFailure`, even where a
  flipped bit in that sector would be mended.
- A disk that can't be written can't be opened, since `open` and `salvage` always write.
- Deleting a group's values from the lowest up, with a catch-up after each, forces a rescan for
  every eight. So does deleting them from the highest down. One catch-up rescans at most once, so
  catch up after all such deletions if you can.
- Each row is tried against a definition's ranges and codes one by one, so thousands of them make a
  summary slow. Each catch-up saves the list of all the summaries, so thousands of summaries make
  that slow.

## Speed
test/million_rows.stet has a million rows and three summaries, of 16, 2,400 and 45,600 groups. On
one core, with random revisions, it took about:

| Work | Time |
|-|-|
| Committing 1 revision, and catching all three up | 0.04 ms |
| The same with 100 revisions | 1 ms |
| The same with 10,000 revisions | 30 ms |
| Recounting all three instead | 600 ms |
| Opening after a crash | 700 ms |
| Opening, and recounting the largest a million revisions back | 900 ms |

Its first 1.1 million revisions forced 4 rescans. It ends with a summary of 36,000 groups that has a
filter, missing codes and a weight, where committing 10,000 revisions and catching up took 20 ms.
Starting that one a million revisions back took 200 ms, and salvaging the store from a lost one that
far back took 350 ms. The run peaked at 560 MB, including the simulated disk.

A commit takes four syncs, and a checkpoint takes three. So the occasional commit that starts with a
checkpoint takes seven.

## How it works
A disk has two areas, one for the log and one for pages. Both are made of 512-byte *sectors*.

- **The log** has an *entry* for each commit, with each changed row's old and new cells. So a
  summary can fold it in however far behind it is.
- **A group** keeps its 8 lowest and 8 highest distinct answers, with a count for each, unless its
  definition asks for fewer `runner_ups` than 7. If all of one end's are deleted, that catch-up
  reads the rows once, as they were at its commit, and tops up every other group too. For that it
  also reads all the log after that commit, so a summary that's far behind is quicker to catch up in
  one call than in many.
- **Pages** hold the saved rows and each summary's groups. They're never overwritten while they're
  in use.
- **The catalog** lists the summaries. It says where their pages and the rows' are, and which commit
  each has reached.
- **The root** is a small record that leads to the catalog, and it has two copies. A summary's
  changed pages and its new commit take effect together, when the root is replaced. The root also
  has the last commit's number, so that a damaged entry can't pass for one that a crash tore.
  Recording that takes three of a commit's four syncs.
- **The format** on disk has had four versions, from `summary1` to `summary4`. A disk in an earlier
  one still opens, and becomes `summary4`, which older code refuses. In the first two formats, the
  root didn't record the commits.

To tell its own disk from another, a store checks a digest of all the commits, which is in the root,
before each change. The digest has 64 bits, and guards against mistakes and not forgery. An exact
copy of the disk can't be told from it, so the store goes on with the copy. Nor can two disks from
the first two formats, if all that differed between them had been overwritten or discarded before a
later version opened them.

## Damage
- **A commit that returned** is there after `open`, or `open` fails with `Damaged`. That includes
  the latest commits, whether a sector has a flipped bit, was wiped or missed a write.
- **A summary whose own pages are damaged** is recounted by `open`, at the commit where it was
  saved, and is saved again. `status` then shows 1 rescan for it, which is a sign that the disk is
  decaying.
- **Damage to the rows, the catalog, both copies of the root, or log that's needed** fails with
  `Damaged`, apart from what the next list says can't be noticed. A recount needs all the log after
  its summary's commit.
- **An `open` that fails with `Damaged`** writes and discards nothing. So if one copy of the root is
  another disk's, you can still wipe it. The copies are sectors 0 and 8 of the pages.

This damage can't be noticed:
- The whole disk is put back as it was earlier, or is wiped.
- The latest commits' entries are damaged or gone, and neither copy of the root records them any
  more, because both are out of date, or one is and the other is damaged.
- One copy of the root missed the latest writes, and the other is damaged. That can look just like a
  crash, so `open` uses the intact copy. Any `define`, `define_at`, `catch_up` or `remove_summary`
  that it missed is undone, although the call returned, and so is a removal by `salvage`. Commits
  are still found, if the log has them.
- One copy of the root is replaced by another disk's that has had more changes, and whose catalog is
  the same as an old one that's still on this disk. Changes to summaries since that one are undone.
- On a disk in one of the first two formats, the latest commits were damaged before a later version
  first opened it, and nothing had been saved after them. They then go whole.
- Log that the first format wrote has no checksum of each whole entry. One of its sectors that lands
  on another is noticed. But two misplaced sectors may not be, and nor may another disk's, or one
  that moved and left a blank before a later version first opened the disk.
- A whole entry in the log is replaced by another disk's entry with the same number and place.
- The damage happens to match a 32-bit checksum.

### Getting the rows back when a summary is lost
If a summary's pages are damaged, and so is the log since its commit, `open` fails even though the
rows may be intact. That's likeliest for an old release. `salvage` opens the store without it:

```stet
import stats/summaries { Store }

fn open_without_lost_tables() -> Store {
  (store, removed) = Store.salvage(["region", "income"])
  for name in removed { Console.print("{name} was lost, and has been removed") }
  store
}
```

It removes only the summaries that can neither be loaded nor recounted, and returns their names in
order of name. **That can't be taken back,** so use `open` unless you've chosen to give them up. The
removal is saved before it returns, and frees their pages and the log that only they needed. If it's
cut short, all of them are removed or none is, and you can call it again. That call only names those
that it removes itself.

In every other way it's `open`. It recounts what it can and keeps every commit. For any other damage
it fails with `Damaged`, and changes nothing.

## The proofs in full
The claims are in proved.stet, summaries.stet, opening.stet and core/. They say nothing about a call
that panics or never ends, or about what's read back from the disk. The next section lists what's
only tested.

**A summary's figures, in memory.** Start with no rows, and add, revise and delete any. Provided
that the summary is given each change, and that a rescan is given the rows as they then are:
- Each group's figures equal a recount of the rows that pass the filter, whether you read all the
  groups or one by its key. That's both counts, the total, low and high, both weights and the
  weighted total, none of which rounds or wraps. A group lacks a low and a high just when it has no
  answers.
- A row that's filtered out reaches no figure, and a missing code reaches no total, low or high.
- A row whose key changes leaves one group and joins the other, and no other row moves.
- The groups are exactly those that have rows, each once and in order of key. So a group disappears
  when its last row does, or is filtered out.

The count that `define` starts from takes each stored row once, by the columns, ranges and codes
that the definition names.

**Runner-ups.**
- Deleting an answer uses up at most one runner-up at each end of its group. The group needs no
  rescan if both ends had one.
- A row that stays filtered out, or that's removed with no answer, uses up none.
- A group needs no rescan for losing its last answer, gaining a row, or having a row taken out and
  put back with another weight.

**Overflow.** A weighted total can't overflow while it's within 2^182, which is as far as 2^56 rows
can take it.

**Calls on a store that's open.**
- `read` and `read_group` name the summary's own commit. A `catch_up` that succeeds leaves it at the
  commit that you asked for, and no call takes it backward.
- A summary that `define_at` adds has the definition and the commit that you asked for, and 0
  rescans. If the name is taken, `define_at` changes nothing.
- `define_at` never fails with `NotKept` for a name that's taken, for the latest commit, or for a
  commit that any summary is at or behind.
- A summary is only changed by a call that names it, and the rows only by `commit`. Each commit gets
  the next number.
- A call that fails with `NotKept`, or is refused for any reason but `must_reopen`, changes nothing
  in memory or on the disk.
- After a `DiskFailure` or `Damaged`, the store refuses every call and leaves the disk alone.

**The order of saving.**
- A call writes or discards only after checking that the disk's root is the store's own, and that
  the log has no later commit. If it succeeds, it has synced all that it wrote.
- A commit writes to the log only from its end on, and syncs. Only then does it record itself in the
  root, and only then return. If it takes a checkpoint, it does so before it changes any row.
- A call that adds, catches up or removes a summary saves a catalog that says so, and replaces the
  root, before it returns. That leaves the root's record of the commits as it was.
- When a new root is written, everything else is synced before each of its two copies, including the
  other copy.
- Old log is discarded only after the root has been replaced, and only from before the saved rows'
  commit and every summary's.

**Recovery.** An `open` or a `salvage` that fails with `Damaged` has written and discarded nothing.
When either finds a catalog, and recovers from it:
- It reaches the last commit that the root or the catalog records, and clears only the log that's
  past the last commit it found.
- It has each of the catalog's summaries, with its saved definition and commit, even one that it had
  to recount, unless it has removed that one. It loads no page after it has saved one, so a recount
  can't overwrite one that's still to be loaded.
- `open` removes none. `salvage` removes one only after loading it and counting the rows at its
  commit have both failed with `Damaged`.

## Where the proofs stop
That a summary equals a recount *at the commit that it names*, before or after a crash, is tested
and not proved. So is the rule that a commit that returned is never lost. The proof of the figures
doesn't cover a summary that `open` loaded or recounted, or that `define_at` added. These are only
tested too:
- Which commits and definitions are accepted, and which are refused.
- That `define` keeps the definition and the count that it made, and that repeating it does nothing.
- Storing the rows, logging and replaying their changes, and giving a catch-up the right ones.
- That the log's end moves past the whole of each entry, so that the next can't overwrite it.
- Finding a commit in the log, and the rows as they were then, for `define_at`, a rescan or a
  recount.
- That `open` recovers a store that's there, and doesn't start an empty one in its place.
- Telling a torn write from damage, choosing between the root's copies, and how `open` mends one.
- That a misplaced sector of the log is noticed, in each format.
- That `open` recounts just the summaries that are damaged.
- That `salvage` gets past a lost summary, returns the right names in order, and removes all or none
  in a crash.
- The formats on disk, and which pages are saved and freed.
- That the checks before a write notice another store, or a disk with other commits.
- That `read` and `read_group` hand on the groups' figures unchanged, and what `status` lists.
- That rescans are rare: a group keeps as many runner-ups as its definition asks for, and a summary
  rescans only when a group needs it.
- That the sums other than the weighted total never stop a call by overflowing.

That the hash spreads its keys is only tested too, and keys that are chosen to collide would make it
slow. Checksums are checked at run time, whenever the disk is read.

The tests compare summaries, with and without filters, missing codes and weights, with the plain
recount in tests/helpers/model.tests.

| In tests/ | What the tests do |
|-|-|
| crashes.tests | They make random runs of disk failures, crashes and interrupted recoveries. They also crash at each disk call of each kind of change, including a commit that takes a checkpoint. |
| random_damage.tests | They flip a bit in each sector, copy sectors over their neighbors, and undo single writes. |
| damaged_log.tests, damaged_root.tests, damaged_pages.tests | They spoil the end of the log, either copy of the root, and any of the summaries' pages together. |
| salvaging.tests | They remove lost summaries. |
| blank_disks.tests, other_disks.tests, formats.tests, disk_failures.tests | They try disks that look new, have other commits, are in an earlier format, or can't be read or written. |
| The others | They try the everyday calls, estimates and releases. |

To check a change, run `stet prove --thorough` and then `stet test --thorough --scripts`.
