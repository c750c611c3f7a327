// What a store may have done before a test's own calls. Its one summary is "incomes".

import summaries { Store }
import ./setup { incomes }

// `put` has a row's id and its income.
pub type Step = put(u8, u8) | empty_commit | define | catch_up | remove | checkpoint | reopen

// Every row is in region 9, which is the first column, and has its income in each of the others.
pub fn take_steps(edit store: Store, steps: [Step], columns: [Str] = ["region", "income"]) {
  for step in steps {
    match step {
      :put(id, income) => {
        var cells = List.filled(columns.size, Int(income))
        cells[0] = 9
        _ = store.commit([:put(id, cells)])
      }
      :empty_commit => _ = store.commit([])
      :define => store.define("incomes", incomes)
      :catch_up => if has_summary(store) { _ = store.catch_up("incomes") }
      :remove => if has_summary(store) { store.remove_summary("incomes") }
      :checkpoint => store.checkpoint()
      :reopen => store = Store.open(columns)
    }
  }
}

pub fn store_after(steps: [Step], columns: [Str] = ["region", "income"]) -> Store {
  var store = Store.open(columns)
  take_steps(edit store, steps, columns)
  store
}

fn has_summary(store: Store) -> Bool { not store.status().is_empty() }
