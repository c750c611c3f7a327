// A small survey that several files of tests start from.

import big
import summaries { Change, Condition, Definition, Figures, Range, Reading, Store }

pub const incomes = Definition { group_by: ["region"], measure: "income" }
pub const nation = Definition { group_by: [], measure: "income" }

pub fn within(column: Str, ranges: [(Int, Int)]) -> Condition {
  Condition { column, ranges: ranges.map(((from, to)) => Range { from, to }) }
}

// The figures of a group in a summary that has no missing codes and no weight.
pub fn plain(key: [Int], row_count: Size, total: Int, low: Int, high: Int) -> Figures {
  Figures {
    key,
    row_count,
    answer_count: row_count,
    total,
    low,
    high,
    row_weight: row_count,
    answer_weight: row_count,
    weighted_total: big.Integer.from_int(total),
  }
}

// The key: rows, answers; total, low, high; weight of rows, weight of answers, weighted total.
pub fn shown(group: Figures) -> Text {
  ends = [group.low, group.high].map(end => if end is some(value) { "{value}" } else { "none" })
  unweighted = "{group.row_count}, {group.answer_count}; {group.total}, {ends.join(", ")}"
  "{group.key}: {unweighted}; {group.row_weight}, {group.answer_weight}, {group.weighted_total}"
}

pub fn open() -> Store { Store.open(["region", "income"]) }
pub fn open_for_estimates() -> Store { Store.open(["region", "employed", "income", "weight"]) }

pub fn cells_of(store: Store, id: Int) -> List<Int>? { store.row(id).map(cells => copy cells) }

pub fn rescans_of(store: Store, name: Str) -> Size? {
  store.status().first_where(status => status.name == name)?.rescans
}

// "incomes" is saved at commit 1, and "nation" at 0. Commit n's entry is in log sector n - 1.
pub fn with_two_commits() -> Store {
  var store = open()
  store.define("incomes", incomes)
  store.define("nation", nation)
  _ = store.commit([:put(1, [9, 83_000])])
  _ = store.catch_up("incomes")
  _ = store.commit([:put(2, [9, 51_000])])
  store
}

pub fn with_three_commits() -> Store {
  var store = with_two_commits()
  _ = store.commit([:put(3, [4, 70_000])])
  store
}

pub const release = Reading { commit: 1, groups: [plain([9], 1, 100, 100, 100)] }

// "published" is left at commit 1, and the rows are saved at commit 3. Commit n's entry is in log
// sector n - 1.
pub fn with_old_release() -> Store {
  var store = open()
  _ = store.commit([:put(1, [9, 100])])
  store.define("published", incomes)
  _ = store.commit([:put(2, [9, 200])])
  _ = store.commit([:put(3, [9, 300])])
  store.checkpoint()
  store
}

// Region 9 has rows 1 to 20, and each one's income is ten times its id. That's commit 1.
pub fn with_twenty_rows(definition: Definition = incomes) -> Store {
  var store = open()
  _ = store.commit(List.filled_by(20, i => Change.put(i + 1, [9, 10 * (i + 1)])))
  store.define("a", definition)
  store
}
