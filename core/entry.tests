type Cells = [Int; 2]
data Change { id: Int, before: Cells?, after: Cells? }

fn owned(cells: [Int]?) -> Cells? { cells.map(both => [both[0], both[1]]) }

test "changes read back as they were added" (changes: List<Change>) {
  var entry = List<u8>(), found = List<Change>()
  for change in changes {
    add_change(edit entry, change.id, change.before, change.after)
  }

  each_change(entry, 2, (id, before, after) => {
    found.push(Change { id, before: owned(before), after: owned(after) })
  })

  expect found == changes
}
