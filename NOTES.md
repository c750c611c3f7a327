# Notes

## Open questions about the spec
None.

## Rules that must always hold
1. Every figure of a summary equals a full recount at the commit that it names, including after a
   crash.
2. A row that changes groups leaves one and joins the other together. No read shows it in both or
   in neither.
3. A group disappears when its last row does, or is filtered out. One with rows but no answers
   stays, with no low and no high.
4. A commit that returned is never lost in silence, to a crash or to damage, and its number is never
   given to another. `open` has it, or fails with `Damaged`. One that a crash cut short happened
   whole or not at all, and is never reported as damage.
5. Each summary comes back from a crash at its own saved position, and never goes backward. The
   exception looks just like a crash: if one copy of the root missed a change to a summary and the
   other is damaged, `open` uses the intact copy, and that change is undone.
6. Deleting a group's lowest or highest value forces no rescan while it has a runner-up. Only
   answers use those up. Changes to weights alone, or to rows that are filtered out or unanswered,
   never force a rescan, and nor does a group's losing its last answer.
7. A summary whose own pages are damaged doesn't keep the store shut. `open` recounts it at the
   commit where it was saved, and it equals a full recount there, including after a crash during
   that `open`.
8. A store never changes a disk that holds other commits than its own. A call that would write there
   is refused with `must_reopen`, and writes and discards nothing.
9. A row that's filtered out reaches no figure, and a missing code never reaches a total, a low or a
   high.
10. Weights and weighted totals are exact, whatever the cells hold. They never round, wrap or stop a
    call.
11. Defining a summary changes no row and no other summary. A definition that's refused, or fails
    with `NotKept`, changes nothing.
12. An `open` that fails with `Damaged` writes and discards nothing, whatever the damage.
13. A commit is never opened in part, and a store is never started afresh over a logged commit.
14. A summary is given up only when the caller asks, by `remove_summary` or `salvage`. `salvage`
    gives up only those that can neither be loaded nor recounted, and all of them together or none.

## Other rules that a user would notice
- A row is an id and one whole number for each named column, as in a coded survey file: a region is
  its code, and money is in cents. There are no blanks, so a missing answer is a code too.
- A summary catches up only when the caller asks. Nothing runs in the background.
- A commit's changes apply in order. One that deletes a missing row, or has the wrong number of
  cells, is refused whole. An empty commit still gets a number.
- A summary can't be caught up to a commit that it has passed, or one that doesn't exist yet.
- A summary is started at a given commit by `define_at`, and not by a third argument to `define`.
  It can fail with `Damaged` or `NotKept`, and adding those to `define` or to `Refusal` would break
  programs that list or match their failures.
- A summary can't start at a commit whose log has been discarded, even commit 0. That fails with
  `NotKept`. The log is kept from the summary that's furthest behind, or from the rows' last
  checkpoint if that's earlier.
- `define_at` checks the definition, then that the commit exists, then the name, and last that the
  commit is still kept. So repeating it does nothing, even once that commit's log has gone.
- A summary's name can't be given another definition until the summary is removed.
- Definitions are compared as written, so the same conditions, ranges or codes in another order make
  another definition. One that's invalid is refused for that, even if its name is taken.
- Ranges may overlap, a code may be listed twice, and several conditions may name one column. An
  empty filter, or an empty list of codes, is the same as none.
- A store's columns are fixed when it's created, and `open` refuses any others.
- A row or a group has to fit in a 4 KB page, so there are at most 511 columns, and 473 to group by.
  With missing codes or a weight, that's 465 to group by.
- Groups are read in order of key. With no `group_by`, there's one group, or none if there are no
  rows.
- Opening a store stops any earlier `Store` on that disk from writing. Until that one tries to
  write, it gives its last rows and figures, and a `catch_up`, `define` or `define_at` with nothing
  to do succeeds. After that it refuses everything.
- Damage other than a crash's is reported as `Damaged` when it's read, and isn't repaired. That
  includes a sector that's intact but misplaced or out of date. The exceptions are a summary's own
  pages, as in rule 7, one copy of the root, which is mended by each change and by an `open` that
  succeeds, and the damage that README.md says can't be noticed, which includes rule 5's.
- `salvage` is a call of its own, so that `open` keeps its signature. It returns the names that it
  removed in order of name, as `status` does. In every other way it's an `open`, and each rule about
  `open` holds for it too.
- `open` doesn't guess which copy of the root is this disk's own. If one is from a disk that has had
  more changes or more commits, it may fail with `Damaged` until that sector is wiped.
- `open` only creates a store on a blank disk, or one whose first `open` was cut short. A disk with
  no root is `Damaged` if it holds anything but its first sector of pages. One with only the root
  that a first `open` starts by writing is `Damaged` if it has any log, or any catalog with a commit
  or a summary.
- A disk in the format `summary1`, `summary2` or `summary3` still opens, and becomes `summary4`,
  which older code refuses.
- Unless it's the last, an entry in the format `summary1` is only trusted if the start of the next
  one shows where it ends. So catching up to its commit is `Damaged` if that sector was wiped or
  replaced.
