# Notes

## Open questions about the spec
None.

## Rules that must always hold
1. Every figure of a summary equals a full recount at the commit that it names, including after a
   crash. A row that's filtered out reaches no figure, and a missing code reaches no total, low or
   high. Weights and weighted totals never round, wrap or stop a call, whatever the cells hold.
2. A row that changes groups leaves one and joins the other together. No read shows it in both or
   in neither.
3. A group disappears when its last row does, or is filtered out. One with rows but no answers
   stays, with no low and no high.
4. Deleting a group's lowest or highest value forces no rescan while it has a runner-up. Only
   answers use those up. Changes to weights alone, or to rows that are filtered out or unanswered,
   never force a rescan, and nor does a group's losing its last answer.
5. A commit that returned is never lost in silence, to a crash or to damage, and its number is never
   given to another. `open` has all of it, or fails with `Damaged`, and never starts a store afresh
   over a logged commit. One that a crash cut short happened whole or not at all, and is never
   reported as damage.
6. Each summary comes back from a crash at its own saved position, and never goes backward. The
   exception looks just like a crash: if one copy of the root missed a change to a summary and the
   other is damaged, `open` uses the intact copy, and that change is undone.
7. A summary is given up only when the caller asks, by `remove_summary` or `salvage`. If its own
   pages are damaged, `open` recounts it at the commit where it was saved, even after a crash during
   an earlier try. `salvage` gives up only those that can neither be loaded nor recounted, and all
   of them together or none.
8. Defining a summary changes no row and no other summary. A definition that's refused, or fails
   with `NotKept`, changes nothing.
9. A store never writes or discards on a disk that it can't trust. If the disk holds other commits
   than its own, a call that would write is refused with `must_reopen`. An `open` that fails with
   `Damaged` has changed nothing, whatever the damage.

## Other rules that a user would notice
- There are no blanks in a row, so a missing answer is a code too.
- A commit's changes apply in order. One that deletes a missing row, or has the wrong number of
  cells, is refused whole. An empty commit still gets a number.
- A summary can't be caught up to a commit that it has passed, or one that doesn't exist yet.
- `define_at` checks the definition, then that the commit exists, then the name, and last that the
  commit is still kept. So repeating it does nothing, even once that commit's log has gone.
- A summary's name can't be given another definition until the summary is removed. Definitions are
  compared as written, so the same conditions, ranges or codes in another order make another one.
  One that's invalid is refused for that, even if its name is taken.
- Ranges may overlap, a code may be listed twice, and several conditions may name one column. An
  empty filter, or an empty list of codes, is the same as none.
- A store's columns are fixed when it's created, and `open` refuses any others.
- Groups are read in order of key, and `status` lists summaries in order of their names' bytes, so
  `B` is before `b` and `t10` is before `t2`. With no `group_by`, there's one group, or none if
  there are no rows.
- Opening a store stops any earlier `Store` on that disk from writing. Until that one tries to
  write, it gives its last rows and figures, and a `catch_up`, `define` or `define_at` with nothing
  to do succeeds. After that it refuses everything.
- Damage is only reported when it's read, and includes a sector that's intact but misplaced or out
  of date. Apart from a summary's own pages, only one copy of the root is ever repaired. Each change
  mends that, and so does an `open` that succeeds.
- `open` doesn't guess which copy of the root is this disk's own. If one is from a disk that has had
  more changes or more commits, it may fail with `Damaged` until that sector is wiped.
- `open` only creates a store on a blank disk, or one whose first `open` was cut short. A disk with
  no root is `Damaged` if it holds anything but its first sector of pages. One with only the root
  that a first `open` starts by writing is `Damaged` if it has any log, or any catalog with a commit
  or a summary.
- Unless it's the last, an entry in the format `summary1` is only trusted if the start of the next
  one shows where it ends. So catching up to its commit is `Damaged` if that sector was wiped or
  replaced.
