# Reviews

## 2027-01-07, at 0411d69
Tried from callers that aren't committed:
- 1,500 random runs against a recount of my own, with 96,000 commits, 17,000 summaries from
  `define_at` and 20,000 disk failures. They had 1 to 511 columns, the largest and smallest Ints as
  ids, keys, measures and weights, many ties, 0 to 7 runner-ups and odd names. Nothing was wrong.
- Each limit on columns and one past it, no columns, a 1 MB name, 400,000 evenly spaced ids at 11
  spacings, two stores on one disk, and a copy of a disk. Nothing was wrong.
- Missed writes together with flipped bits or crashes. That found the two bugs below. Each takes two
  faults.

In both, the columns are region and income, and `published` is income by region.

### Bug 1: `open` starts an empty store over one that has commits, and then gives wrong rows
**Input.** Use a `Storage` that forwards to a `SimulatedDisk`, except that sector 0 of the pages
takes its first write and silently misses the rest. Open the blank disk, commit row 1 = (9, 100),
checkpoint, define `published`, commit row 2 = (9, 200), and commit row 3 = (9, 300). Call
`flip_bit(:pages, 8, 200)`. On the plain disk, open, commit row 7 = (1, 1), and open again.

**Right answer.** The first of those two opens has commit 3 and all three rows, or fails with
`Damaged`. NOTES.md's rule 4 says so, and that `open` only creates a store on a disk that holds
nothing. README.md doesn't excuse it, since the latest commits' entries are intact.

**What it did.** `open` succeeded at commit 0, with no row 1 and no summaries. The next commit was
given the number 1 again. The second `open` succeeded at commit 3, still without row 1 or
`published`. No call failed.
- Without the checkpoint, `open` also gives commit 0. The next commit is refused with `must_reopen`,
  and the next `open` is at commit 3 with row 1, but `published` is gone.
- A crash can stand in for the flipped bit. With that sector stuck, open and commit row 1. Then call
  `fail_after(10)`, try to commit row 2 = (9, 1), and `crash(10)`. `open` gives commit 0.

### Bug 2: a missed write and a flipped bit undo a saved change to a summary, with no warning
**Input.** Commit row 1 = (9, 100), define `published`, and commit row 2 = (9, 200). Read sector 0
of the pages. Call `define_at("extra", …, 1)` with the same definition. Write the old sector back
and sync, as if it had missed that write. Call `flip_bit(:pages, 8, 200)`, and open.

**Right answer.** `extra` is at commit 1, or `open` fails with `Damaged`. README.md says that damage
to both copies of the root fails, and NOTES.md counts a sector that's out of date as damage. The
list of damage that can't be noticed only excuses such a root when commits' entries are lost too.
If this can't be told from a crash, then it's that promise that's wrong.

**What it did.** `open` succeeded, and there was no `extra`. With `catch_up("published")` in place
of `define_at`, `published` went back from commit 2 to 1. With `remove_summary`, it came back.

### Known gaps that could hurt, for the owner to decide
- **Old commits go without anyone asking.** With no summary left behind, `define_at` at commit 0
  worked for 2,048 one-row commits, and failed with `NotKept` after the next. The ticket says that a
  summary at commit 0 has no groups, and names no such failure. It's the open question in NOTES.md.
- **An old release can lock everyone out of the current rows.** Leave `published` at commit 1, make
  two more commits, and checkpoint. Flip a bit in commit 2's entry, and one in a page of
  `published`. `open` fails with `Damaged`, although the rows are intact, and the summary can't be
  removed without opening. With only the entry damaged, `open` gives no sign of it, but `published`
  can't be caught up, and no table can be added to its release.
- **Some damage gives wrong figures silently,** as README.md says. With another disk's entry for
  commit 1 in the log, a total was 777 and not 100. With both copies of the root out of date and the
  last entry wiped, `open` was at commit 1 and not 2.
- **An earlier `Store` goes on reading old data** after another has opened the disk and committed.
- **Rescans add up when rows go lowest first.** Deleting the lowest 40,000 of 100,000 rows in one
  group, a commit each, forced 5,000 rescans and took 14 s. Catching a lagging summary up through
  those one commit at a time took 38 s, and 10 ms in one call.
- **Other slow cases are mild.** Catching up each of 1,000 summaries took 0.2 s, and each of 6,000
  took 12 s. Defining a summary of a million rows with 5,000 missing codes took 0.9 s, and one of
  50,000 keys that were chosen to collide took 7 s.
