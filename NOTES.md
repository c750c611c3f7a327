# Notes

## Open questions about the spec
- **What is in a row?** The spec doesn't say. Here a row is an id and one whole number for each
  named column, as in a coded survey file: a region is its code, and money is in cents. There are no
  blanks, so a missing answer needs a status column to group by.
- **When does a summary catch up?** Only when the caller asks. Nothing runs in the background.

## Rules that must always hold
1. Every summary equals a full recount at the commit that it names, including after a crash.
2. A row that changes groups leaves one and joins the other together. No read shows it in both or
   in neither.
3. A group disappears when its last row does.
4. A commit that returned is never lost. One that a crash cut short happened whole or not at all.
5. Each summary comes back from a crash at its own saved position, and never goes backward.
6. Deleting a group's lowest or highest value forces no rescan while it has a runner-up.
