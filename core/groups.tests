import big
import ../simulated_disk { SimulatedDisk }
import ../storage { Storage }
import ./lows { Capacity }

// The rows here are a key, a measure and a cell that's ignored.
fn groups_of(rows: [[Int; 3]], capacity: Capacity) -> Groups {
  var groups = Groups.new(Layout { key_columns: [0], measure_column: 1, capacity })
  for row in rows { groups.fold(none, row[..]) }
  expect not settle(edit groups, rows)
  groups
}

fn settle(edit groups: Groups, rows: [[Int; 3]]) -> Bool {
  groups.settle((edit refill) => for row in rows { refill.add(row) })
}

fn figures(key: Int, row_count: Size, total: Int, low: Int, high: Int) -> Figures {
  Figures {
    key: [key],
    row_count,
    answer_count: row_count,
    total,
    low,
    high,
    row_weight: row_count,
    answer_weight: row_count,
    weighted_total: big.Integer.from_int(total),
  }
}

test "a row moves between groups, and an emptied group disappears" {
  var groups = groups_of([[2, 10, 0], [2, 30, 0], [1, 5, 0]], 2)
  expect groups.all() == [figures(1, 1, 5, 5, 5), figures(2, 2, 40, 10, 30)]
  groups.fold([1, 5, 0][..], [2, 6, 0][..])
  expect not settle(edit groups, [])
  expect groups.all() == [figures(2, 3, 46, 6, 30)] and groups.get([1]) is none
}

test "a change to an ignored column uses up no runner-up" {
  var groups = groups_of([[1, 10, 0], [1, 20, 0]], 1)
  groups.fold([1, 10, 0][..], [1, 10, 7][..])
  expect groups.is_settled()
}

test "there's no rescan for a group that ran out and then got a new low" {
  var groups = groups_of([[1, 10, 0], [1, 20, 0]], 1)
  groups.fold([1, 10, 0][..], [1, 5, 0][..])
  expect not settle(edit groups, []) and groups.all() == [figures(1, 2, 25, 5, 20)]
}

test "one group's rescan tops up another's runner-ups" {
  rows = List.filled_by(10, i => [i % 2, i, 0])
  var groups = groups_of(rows, 2)
  for row in rows[..3] { groups.fold(row[..], none) }
  expect settle(edit groups, rows[3..])
  groups.fold(rows[3][..], none)
  expect not settle(edit groups, rows[4..])
  expect groups.all() == [figures(0, 3, 18, 4, 8), figures(1, 3, 21, 5, 9)]
}

test "groups that span pages are saved as they come and go" with Storage = SimulatedDisk.new() {
  rows = List.filled_by(40, i => [i, -i, 0])
  var pager = Pager.new(), groups = groups_of(rows, 2)
  _ = groups.save(edit pager)
  for row in rows[..each(1, 4, 39, 40)] { groups.fold(row[..], none) }
  expect not settle(edit groups, [])
  saved = groups.save(edit pager)
  expect Groups.load(edit pager, saved, groups.layout).all() == groups.all()
}

test "a top-up is saved, even on a page with no other change" with Storage = SimulatedDisk.new() {
  rows = List.filled_by(200, i => [i % 40, i, 0])
  var pager = Pager.new(), groups = groups_of(rows, 2)
  for row in rows[..40] { groups.fold(row[..], none) }
  expect not settle(edit groups, [])
  _ = groups.save(edit pager)
  groups.fold(rows[40][..], none)
  expect settle(edit groups, rows[41..])
  saved = groups.save(edit pager)
  expect Groups.load(edit pager, saved, groups.layout).groups == groups.groups
}
