// All the groups of one summary, and the pages that they're saved in.

part groups/batch, groups/moves, groups/rescan, groups/saving, groups/vocabulary

import ./answers
import ./figures { Figures, is_recount }
import ./filter { passes }
import ./group { Group, Response, Responses, answers_in }
import ./keyed_table { KeyedTable }
import ./layout { Layout }
import ./members { Member, responses_in, without_one }
import ./pager { Pager }
import ./record_pages { RecordPages, SavedRecords, load_word, store_word }

// A key's index is also its group's index, in `groups` and among the saved records.
pub type Groups {
  pub readonly layout: Layout,
  keys: KeyedTable,
  groups: List<Group> = [],
  pages: RecordPages,
  // The updates that haven't been applied yet, and their keys end to end.
  batch: List<Update> = [],
  batch_keys: List<Int> = [],
  // Whether any group has run out of runner-ups since the last `settle`.
  has_run_out: Bool = false,
  // The rows that have been taken in, those that `groups` has counted, and the batch between them.
  // A load doesn't restore these, so the proofs don't cover groups that were read from the disk.
  pub readonly members: ProofOnly<List<Member>> = proof_only([]),
  counted: ProofOnly<List<Member>> = proof_only([]),
  queued: ProofOnly<List<Queued>> = proof_only([]),
}

pub fn Groups.new(layout: Layout) -> Groups {
  claim result.is_valid()
    and result.is_settled()
    and result.members == []
    and result.layout == layout

  width = layout.key_columns.size
  Groups {
    layout,
    keys: KeyedTable.new(width, width),
    pages: RecordPages.new(layout.record_size()),
  }
}

pub fn Groups.get(self, key: [Int]) -> Figures? {
  require @is_settled()
  claim if @is_valid() and key.size == @layout.key_columns.size {
    if result is some(figures) {
      figures.key == key and is_recount(figures, @members)
    } else {
      every member in @members { member.key != key }
    }
  }

  @figures_at(try @keys.find(key))
}

// Every group's figures, in order of key.
pub fn Groups.all(self) -> List<Figures> {
  require @is_settled()
  claim if @is_valid() {
    every figures in result { is_recount(figures, @members) }
  }

  claim if @is_valid() {
    every member in @members {
      any figures in result { figures.key == member.key }
    }
  }

  claim if @is_valid() {
    every j in 0..result.size {
      every i in 0..j { result[i].key < result[j].key }
    }
  }

  unsorted = List.filled_by(@groups.size, index => @figures_at(index))
  prove if @is_valid() {
    every index, figures in unsorted {
      figures.key == @keys.keys[index] and is_recount(figures, @members)
    }
  }

  sorted = unsorted.sorted_by(each_group => each_group.key[..])
  prove if @is_valid() {
    every j in 0..sorted.size {
      every i in 0..j { sorted[i].key != sorted[j].key }
    }
  }

  prove every j in 0..sorted.size {
    every i in 0..j { not (sorted[j].key < sorted[i].key) }
  }

  sorted
}

// Takes in a change to one row. Call `settle` after the last change, before reading or saving.
pub fn Groups.fold(edit self, before: [Int]?, after: [Int]?) {
  spec leaving = old @layout.members_of(before)
  spec joining = old @layout.members_of(after)

  claim @layout == old @layout

  // A row leaves one group and joins the other in this one call, and no other row is touched.
  claim if (old self).is_valid() and every member in leaving { (old @members).has(member) } {
    @is_valid() and is_permutation(@members + leaving, old @members + joining)
  }

  // A change to a row that's filtered out, and stays out, does nothing at all.
  claim if leaving.size == 0 and joining.size == 0 { identical(self, old self) }

  // To the summary, a row that's filtered out is one that isn't there.
  earlier = if before is some(cells) and passes(cells, @layout.filter) { before } else { none }
  later = if after is some(cells) and passes(cells, @layout.filter) { after } else { none }
  if earlier is some(a) and later is some(b) and @layout.sees_alike(a, b) { return }

  if earlier is some(cells) { @enqueue(:leave, cells) }
  if later is some(cells) { @enqueue(:join, cells) }
}

pub fn Groups.is_settled(self) -> Bool { @batch.is_empty() and not @has_run_out }

// Finishes the changes. It rescans if any group is then without its low or high, and returns
// whether it did. `rescan` has to pass every row to `Refill.add`, as the rows were after the last
// change.
pub fn Groups.settle<E>(edit self, rescan: fn(edit Refill) fails E) -> Bool fails E {
  @apply_batch()

  // A group that ran out may have been emptied since, or been given a new low or high.
  is_needed = @has_run_out and @groups.any(found => found.answers.needs_rescan())
  if is_needed {
    var refill = @start_refill()
    rescan(edit refill)
    @finish_refill(refill)
  }

  @has_run_out = false
  is_needed
}

fn Groups.figures_at(self, index: Size) -> Figures {
  claim if @has_counted() and @has_no_empty_group() {
    result.key == @keys.keys[index] and is_recount(result, @counted)
  }

  found = @groups[index]
  proof if @has_counted() {
    answers.ends_are_exact(found.answers, answers_in(responses_in(@counted, @keys.keys[index])))
  }

  if found.answers.needs_rescan() { panic("a group is refilled before it's read") }
  Figures {
    key: copy @keys.key_at(index),
    row_count: found.row_count,
    answer_count: found.answers.count,
    total: found.answers.total,
    low: found.answers.low(),
    high: found.answers.high(),
    row_weight: found.row_weight,
    answer_weight: found.answer_weight,
    weighted_total: found.weighted_total.to_integer(),
  }
}
