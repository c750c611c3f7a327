// This file is only here for its proofs, and the package's users can't import it.

import ./core/group { Group }
import ./core/lows { Capacity }

// A row joins with a value, or the row at a position leaves.
pub type Step = join(Int) | leave(Size)

// Takes the same steps in a group and in a plain list of its rows' values. Whatever they are, the
// group's figures are those of a recount.
pub fn follow(steps: [Step], capacity: Capacity) -> (Group, List<Int>) {
  claim result.0.row_count == result.1.size and result.0.total == result.1.sum()
  claim result.0.needs_rescan()
    or (result.0.low() == result.1.min() and result.0.high() == result.1.max())

  var group = Group.new(), values = List<Int>()
  for step in steps {
    invariant group.describes(values)

    match step {
      :join(value) => {
        group.add(value, capacity)
        values.push(value)
      }
      :leave(at) => if at < values.size { group.remove(values.remove(at)) }
    }
  }

  (group, values)
}

// Only a removal can force a rescan, so a rescan always finds the low and the high.
pub fn recount(values: [Int], capacity: Capacity) -> Group {
  claim result.describes(values) and not result.needs_rescan()

  var group = Group.new()
  for at, value in values {
    invariant group.describes(values[..at]) and not group.needs_rescan()
    invariant at > 0 or group == Group.new()

    group.add(value, capacity)
  }

  group
}
