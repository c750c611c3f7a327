// The reasons that a store refuses a call. All but `must_reopen` leave it just as it was.

pub type Refusal =
  | too_many_columns(Size)
  | repeated_column(Text)
  | other_columns(List<Text>)
  | wrong_cell_count(Int)
  | no_such_row(Int)
  | no_such_column(Text)
  | no_ranges(Text)
  | backward_range(Text)
  | no_such_summary(Text)
  | defined_differently(Text)
  | wrong_key_size(Size)
  | already_past(Size)
  | no_such_commit(Size)
  | must_reopen

pub Refusal is Shown {
  fn text(self) -> Text {
    match self {
      :too_many_columns(limit) => "a page has room for only {limit} columns"
      :repeated_column(name) => "the column {name} is named twice"
      :other_columns(names) => "the store on this disk has the columns {names.join(", ")}"
      :wrong_cell_count(id) => "row {id} doesn't have one cell for each column"
      :no_such_row(id) => "there's no row {id} to delete"
      :no_such_column(name) => "there's no column named {name}"
      :no_ranges(name) => "the condition on {name} has no ranges"
      :backward_range(name) => "the condition on {name} has a range that starts above its end"
      :no_such_summary(name) => "there's no summary named {name}"
      :defined_differently(name) => "the summary {name} already has another definition"
      :wrong_key_size(size) => "this summary's keys have {size.with_noun("cell", "cells")}"
      :already_past(commit) => "the summary is already past commit {commit}"
      :no_such_commit(commit) => "there's no commit {commit} yet"
      :must_reopen => "the store has to be opened again, since its disk failed or was reopened"
    }
  }
}

// Refuses a list of columns that's too long or has a name twice.
pub fn check_columns(names: [Text], limit: Size) {
  if names.size > limit { fail Refusal.too_many_columns(limit) }
  for i, name in names {
    if names[..i].has(name) { fail Refusal.repeated_column(name) }
  }
}
