// Which rows belong to a summary.

// Both ends are included.
pub data Range { from: Int, to: Int }

// One condition of a filter, with its column given by position.
pub data Check { column: Size, ranges: List<Range> }

pub fn passes(cells: [Int], filter: [Check]) -> Bool {
  claim result == belongs(cells, filter)

  filter.all(check => check.ranges.any(range => range.from <= cells[check.column] <= range.to))
}

// A row has to meet every condition, and meets one if its cell is in any of its ranges.
pub spec fn belongs(cells: [Int], filter: [Check]) -> Bool {
  every check in filter {
    cells.get(check.column) is some(cell)
      and any range in check.ranges { range.from <= cell and cell <= range.to }
  }
}
