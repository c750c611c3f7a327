// A plain version of the store, written from the spec. It keeps every commit's rows in full, and
// works out a summary by counting them all again.

import big
import summaries { Change, Condition, Definition, Figures }

pub type Model { columns: List<Text>, history: List<Map<Int, List<Int>>> = [Map()] }

pub fn Model.new(columns: [Text]) -> Model { Model { columns: copy columns } }
pub fn Model.last_commit(self) -> Int { @history.size - 1 }
pub fn Model.rows(self) -> read Map<Int, List<Int>> { @history[@last_commit()] }

pub fn Model.commit(edit self, changes: [Change]) {
  var rows = copy @rows()
  for change in changes {
    match change {
      :put(id, cells) => rows[id] = cells
      :delete(id) => rows.swap_remove(id)
    }
  }

  @history.push(rows)
}

pub fn Model.recount(self, definition: Definition, commit: Int) -> List<Figures> {
  var rows_by_key = Map<List<Int>, List<List<Int>>>()
  for _, cells in @history[commit] {
    if definition.filter.any(condition => not @meets(cells, condition)) { continue }
    key = definition.group_by.map(name => @cell(cells, name))
    rows_by_key.get_or_insert(key, []).push(cells)
  }

  rows_by_key.keys().sorted().map(key => @figures_of(key, rows_by_key[key], definition))
}

fn Model.figures_of(self, key: [Int], rows: [List<Int>], definition: Definition) -> Figures {
  answered = rows.filter(cells => not definition.missing.has(@cell(cells, definition.measure)))
  values = answered.map(cells => @cell(cells, definition.measure))
  var weighted_total = big.Integer.from_int(0)
  for i, cells in answered {
    product = big.Integer.from_i128(@weight(cells, definition)).mul_int(values[i])
    weighted_total = weighted_total.add(product)
  }

  Figures {
    key,
    row_count: rows.size,
    answer_count: answered.size,
    total: values.sum(value => i128(value)),
    low: values.min(),
    high: values.max(),
    row_weight: rows.sum(cells => @weight(cells, definition)),
    answer_weight: answered.sum(cells => @weight(cells, definition)),
    weighted_total,
  }
}

fn Model.weight(self, cells: [Int], definition: Definition) -> i128 {
  @cell(cells, definition.weight else return 1)
}

fn Model.meets(self, cells: [Int], condition: Condition) -> Bool {
  cell = @cell(cells, condition.column)
  condition.ranges.count(range => cell >= range.from and cell <= range.to) > 0
}

fn Model.cell(self, cells: [Int], name: Text) -> Int {
  cells[@columns.find(name) else panic("no such column")]
}
