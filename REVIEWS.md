# Reviews
Each is of the code at the commit that it names. README.md says what holds today.

## 2027-01-07, at 0411d69
Tried from callers that aren't committed:
- 1,500 random runs against a recount of my own, with 96,000 commits, 17,000 summaries from
  `define_at` and 20,000 disk failures. They had 1 to 511 columns, the largest and smallest Ints as
  ids, keys, measures and weights, many ties, 0 to 7 runner-ups and odd names. Nothing was wrong.
- Each limit on columns and one past it, no columns, a 1 MB name, 400,000 evenly spaced ids at 11
  spacings, two stores on one disk, and a copy of a disk. Nothing was wrong.
- Missed writes together with flipped bits or crashes. That found the two bugs below. Each takes two
  faults.

In both, the columns are region and income, and `published` is income by region.

### Bug 1: `open` starts an empty store over one that has commits, and then gives wrong rows
**Input.** Use a `Storage` that forwards to a `SimulatedDisk`, except that sector 0 of the pages
takes its first write and silently misses the rest. Open the blank disk, commit row 1 = (9, 100),
checkpoint, define `published`, commit row 2 = (9, 200), and commit row 3 = (9, 300). Call
`flip_bit(:pages, 8, 200)`. On the plain disk, open, commit row 7 = (1, 1), and open again.

**Right answer.** The first of those two opens has commit 3 and all three rows, or fails with
`Damaged`. NOTES.md's rule 4 says so, and that `open` only creates a store on a disk that holds
nothing. README.md doesn't excuse it, since the latest commits' entries are intact.

**What it did.** `open` succeeded at commit 0, with no row 1 and no summaries. The next commit was
given the number 1 again. The second `open` succeeded at commit 3, still without row 1 or
`published`. No call failed.
- Without the checkpoint, `open` also gives commit 0. The next commit is refused with `must_reopen`,
  and the next `open` is at commit 3 with row 1, but `published` is gone.
- A crash can stand in for the flipped bit. With that sector stuck, open and commit row 1. Then call
  `fail_after(10)`, try to commit row 2 = (9, 1), and `crash(10)`. `open` gives commit 0.

### Bug 2: a missed write and a flipped bit undo a saved change to a summary, with no warning
**Input.** Commit row 1 = (9, 100), define `published`, and commit row 2 = (9, 200). Read sector 0
of the pages. Call `define_at("extra", …, 1)` with the same definition. Write the old sector back
and sync, as if it had missed that write. Call `flip_bit(:pages, 8, 200)`, and open.

**Right answer.** `extra` is at commit 1, or `open` fails with `Damaged`. README.md says that damage
to both copies of the root fails, and NOTES.md counts a sector that's out of date as damage. The
list of damage that can't be noticed only excuses such a root when commits' entries are lost too.
If this can't be told from a crash, then it's that promise that's wrong.

**What it did.** `open` succeeded, and there was no `extra`. With `catch_up("published")` in place
of `define_at`, `published` went back from commit 2 to 1. With `remove_summary`, it came back.

### Known gaps that could hurt, for the owner to decide
- **Old commits go without anyone asking.** With no summary left behind, `define_at` at commit 0
  worked for 2,048 one-row commits, and failed with `NotKept` after the next. The ticket says that a
  summary at commit 0 has no groups, and names no such failure. It's the open question in NOTES.md.
- **An old release can lock everyone out of the current rows.** Leave `published` at commit 1, make
  two more commits, and checkpoint. Flip a bit in commit 2's entry, and one in a page of
  `published`. `open` fails with `Damaged`, although the rows are intact, and the summary can't be
  removed without opening. With only the entry damaged, `open` gives no sign of it, but `published`
  can't be caught up, and no table can be added to its release.
- **Some damage gives wrong figures silently,** as README.md says. With another disk's entry for
  commit 1 in the log, a total was 777 and not 100. With both copies of the root out of date and the
  last entry wiped, `open` was at commit 1 and not 2.
- **An earlier `Store` goes on reading old data** after another has opened the disk and committed.
- **Rescans add up when rows go lowest first.** Deleting the lowest 40,000 of 100,000 rows in one
  group, a commit each, forced 5,000 rescans and took 14 s. Catching a lagging summary up through
  those one commit at a time took 38 s, and 10 ms in one call.
- **Other slow cases are mild.** Catching up each of 1,000 summaries took 0.2 s, and each of 6,000
  took 12 s. Defining a summary of a million rows with 5,000 missing codes took 0.9 s, and one of
  50,000 keys that were chosen to collide took 7 s.

## 2027-01-07, at 1632c51
The code is as it was, so bugs 1 and 2 are still open. This review looked at what that one didn't,
from callers that aren't committed, mostly with a `Storage` on two real files:
- 2,000 random runs on disks that this repository's own older code wrote, in the formats `summary1`
  to `summary3`, with calls cut short and upgrades partway. Each matched a recount of my own.
- 2,000 random runs on a harsher disk than `SimulatedDisk`. A call that fails has already written,
  and a crash garbles discarded sectors too, or mixes a sector's old and new bytes. Each matched.
- 30,000 disks with one fault each, in all four formats: a flipped bit, a wiped sector, a file cut
  short, a sector copied from anywhere on the disk, or the two files swapped. That found bug 3.
- Two million rows and groups, 100,000 catch-ups of one commit each, and a million ids and keys in
  each of six patterns. Nothing was slow. With two million groups, a small catch-up takes 2.5 ms.
- README.md's three examples in a project that uses `stet add`, a release of it, and the demo.
  Nothing was wrong.

### Bug 3: one misplaced sector of `summary1` log loses rows silently, or makes `open` panic
It takes one fault, in an entry of more than one sector that the first format's code wrote. Opening
the disk with today's code beforehand doesn't help. The columns are region and income.

**Input.** With the code at 69941a5, open a blank disk, define `published` as income by region, and
put rows 101 to 300, each (9, 100), in one commit. That takes log sectors 0 to 2. Open the disk with
today's code, so that it becomes `summary4`. Copy log sector 1 over sector 0, and open it again.
Catch `published` up, and define `again` with the same definition.

**Right answer.** `open` has all 200 rows, or fails with `Damaged`, as it does if the commit was
written in a later format. NOTES.md says so in rule 4, and that a sector that's "intact but
misplaced" is reported. README.md's list of damage that can't be noticed only excuses an old disk's
damage from before a later version first opened it.

**What it did.** `open` succeeded at commit 1 with 118 rows. At commit 1, `published` had 200 rows
and a total of 20,000, and `again` had 118 and 11,800, which also breaks rule 1. No call failed.
- With sector 2 copied over sector 0, `open` succeeded with 36 rows, and wiped sectors 1 and 2,
  which were intact.
- With the committed sample, in tests/formats.tests: `write_sample(summary1)`, open, copy log sector
  3 over sector 2, and open. It panics with "only a row that exists is deleted".
- In 300 random commits of 150 to 400 rows, a sector copied over its neighbor gave 233 panics, 15
  wrong answers with no warning, and 52 `Damaged`. In `summary2` and `summary4`, all were `Damaged`.

### More gaps that could hurt, for the owner to decide
- **A sector that can't be read keeps the store shut, even where a flipped bit wouldn't.** Real
  disks often report decay as a read error. With a `Storage` that fails to read one page of a
  summary, or one copy of the root, until it's written again, `open` failed with `DiskFailure` each
  time. It didn't recount the summary or use the other copy, although the rows were intact.
- **Another disk's root in one copy destroys the good copy.** Copy sector 0 of the pages from a disk
  that has had more changes. `open` wrote it over sector 8 as well, and then failed with `Damaged`.
  NOTES.md says that one copy of the root is mended, but doesn't mention other disks' sectors.
- **A disk that can't be written can't be read.** `open` always writes, so it fails with
  `DiskFailure` on a read-only disk, such as a release's archive.
