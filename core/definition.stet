// What a caller asks a summary to keep.

import ./groups { Layout, max_key_width }
import ./lows { max_capacity }
import ./refusal { Refusal, check_columns }

pub type RunnerUps = Int where 0 <= it < max_capacity

// The rows that agree in every `group_by` column make a group, and `measure` is the column that's
// summarized. With nothing to group by, all rows make one group. Behind its lowest value and its
// highest, a group keeps up to `runner_ups` more.
pub data Definition {
  group_by: List<Text>,
  measure: Text,
  runner_ups: RunnerUps = max_capacity - 1,
}

pub fn layout_of(definition: Definition, columns: [Text]) -> Layout {
  claim if succeeds {
    result.key_columns.size == definition.group_by.size
      and (every i, column in result.key_columns { columns.get(column) == definition.group_by[i] })
      and columns.get(result.value_column) == definition.measure
      and result.capacity == definition.runner_ups + 1
  }

  check_columns(definition.group_by, max_key_width)
  Layout {
    key_columns: definition.group_by.map(name => position_of(name, columns)),
    value_column: position_of(definition.measure, columns),
    capacity: definition.runner_ups + 1,
  }
}

fn position_of(name: Text, columns: [Text]) -> Size {
  columns.find(name) else fail Refusal.no_such_column(name)
}
