// What a caller asks a summary to keep.

import ./filter { Check, Range }
import ./group { form_for }
import ./layout { Layout, max_key_width }
import ./lows { max_capacity }
import ./refusal { Refusal, check_columns }

pub type RunnerUps = Int where 0 <= it < max_capacity

// A row meets a condition if its cell in that column is in any of the ranges.
pub data Condition { column: Text, ranges: List<Range> }

// The rows that agree in every `group_by` column make a group, and `measure` is the column that's
// summarized. With nothing to group by, all rows make one group. Behind its lowest value and its
// highest, a group keeps up to `runner_ups` more.
pub data Definition {
  group_by: List<Text>,
  measure: Text,
  runner_ups: RunnerUps = max_capacity - 1,
  // Only the rows that meet every condition belong to the summary.
  filter: List<Condition> = [],
  // The values of the measure that mean "not answered".
  missing: List<Int> = [],
  // The column that says how many people a row stands for. Without one, every row weighs 1.
  weight: Text? = none,
}

pub fn layout_of(definition: Definition, columns: [Text]) -> Layout {
  claim if succeeds {
    result.key_columns.size == definition.group_by.size
      and (every i, column in result.key_columns { columns.get(column) == definition.group_by[i] })
      and columns.get(result.measure_column) == definition.measure
      and result.capacity == definition.runner_ups + 1
      and result.missing == definition.missing
      and if result.weight_column is some(column) {
        column < columns.size and definition.weight == columns[column]
      } else {
        definition.weight is none
      }
  }

  claim if succeeds {
    result.filter.size == definition.filter.size and every i, check in result.filter {
      columns.get(check.column) == definition.filter[i].column
        and check.ranges == definition.filter[i].ranges
    }
  }

  form = form_for(definition.missing, definition.weight is not none)
  check_columns(definition.group_by, max_key_width(form))
  Layout {
    key_columns: definition.group_by.map(name => position_of(name, columns)),
    measure_column: position_of(definition.measure, columns),
    capacity: definition.runner_ups + 1,
    filter: definition.filter.map(condition => check_of(condition, columns)),
    missing: definition.missing,
    weight_column: definition.weight.map(name => position_of(name, columns)),
  }
}

fn check_of(condition: Condition, columns: [Text]) -> Check {
  column = position_of(condition.column, columns)
  if condition.ranges.is_empty() { fail Refusal.no_ranges(condition.column) }
  if condition.ranges.any(range => range.from > range.to) {
    fail Refusal.backward_range(condition.column)
  }

  Check { column, ranges: condition.ranges }
}

fn position_of(name: Text, columns: [Text]) -> Size {
  columns.find(name) else fail Refusal.no_such_column(name)
}
