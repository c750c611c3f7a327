// A plain version of the store, written from the spec. It keeps every commit's rows in full, and
// works out a summary by counting them all again.

import summaries { Change, Condition, Definition, Figures }

pub type Model { columns: List<Text>, history: List<Map<Int, List<Int>>> = [Map()] }

pub fn Model.new(columns: [Text]) -> Model { Model { columns: copy columns } }
pub fn Model.last_commit(self) -> Int { @history.size - 1 }
pub fn Model.rows(self) -> read Map<Int, List<Int>> { @history[@last_commit()] }

pub fn Model.commit(edit self, changes: [Change]) {
  var rows = copy @rows()
  for change in changes {
    match change {
      :put(id, cells) => rows[id] = cells
      :delete(id) => rows.swap_remove(id)
    }
  }

  @history.push(rows)
}

pub fn Model.recount(self, definition: Definition, commit: Int) -> List<Figures> {
  var values_by_key = Map<List<Int>, List<Int>>()
  for _, cells in @history[commit] {
    if definition.filter.any(condition => not @meets(cells, condition)) { continue }
    key = definition.group_by.map(name => @cell(cells, name))
    values_by_key.get_or_insert(key, []).push(@cell(cells, definition.measure))
  }

  values_by_key.keys().sorted().map(key => {
    values = values_by_key[key].sorted()
    total = values.sum(value => i128(value))
    Figures { key, row_count: values.size, total, low: values[0], high: values[values.size - 1] }
  })
}

fn Model.meets(self, cells: [Int], condition: Condition) -> Bool {
  cell = @cell(cells, condition.column)
  condition.ranges.count(range => cell >= range.from and cell <= range.to) > 0
}

fn Model.cell(self, cells: [Int], name: Text) -> Int {
  cells[@columns.find(name) else panic("no such column")]
}
