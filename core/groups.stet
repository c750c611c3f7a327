// All the groups of one summary, and the pages that they're saved in.

import ./answers
import ./figures { Figures, is_recount }
import ./filter { passes }
import ./group { Group, Response, Responses, answers_in }
import ./keyed_table { KeyedTable }
import ./layout { Layout }
import ./members { Member, responses_in, without_one }
import ./pager { Pager }
import ./record_pages { RecordPages, SavedRecords, load_word, store_word }

// Updates are applied this many at a time, so that their waits for memory overlap.
const batch_size = 32

// `rejoin` is like `join`, except that it skips a row whose group isn't there.
type Move = join | rejoin | leave
type Update { move: Move, response: Response }

// The row that an update is about, and all the rows as they were before it.
spec data Queued { member: Member, earlier: List<Member> }

// A key's index is also its group's index, in `groups` and among the saved records.
pub type Groups {
  pub readonly layout: Layout,
  keys: KeyedTable,
  groups: List<Group> = [],
  pages: RecordPages,
  // The updates that haven't been applied yet, and their keys end to end.
  batch: List<Update> = [],
  batch_keys: List<Int> = [],
  // Whether any group has run out of runner-ups since the last `settle`.
  has_run_out: Bool = false,
  // The rows that have been taken in, those that `groups` has counted, and the batch between them.
  // A load doesn't restore these, so the proofs don't cover groups that were read from the disk.
  pub readonly members: ProofOnly<List<Member>> = proof_only([]),
  counted: ProofOnly<List<Member>> = proof_only([]),
  queued: ProofOnly<List<Queued>> = proof_only([]),
}

pub fn Groups.new(layout: Layout) -> Groups {
  claim result.is_valid()
    and result.is_settled()
    and result.members == []
    and result.layout == layout

  width = layout.key_columns.size
  Groups {
    layout,
    keys: KeyedTable.new(width, width),
    pages: RecordPages.new(layout.record_size()),
  }
}

pub fn Groups.load(edit pager: Pager, saved: SavedRecords, layout: Layout) -> Groups {
  (width, form) = (layout.key_columns.size, layout.form())
  var keys = KeyedTable.new(width, width, saved.count), groups = List<Group>()
  groups.reserve(saved.count)
  pages = RecordPages.load(edit pager, saved, layout.record_size(), record => {
    _ = keys.find_or_add(List.filled_by(width, i => load_word(record[form.record_size..], i)))
    groups.push(Group.load(record, form))
  })

  Groups { layout, keys, groups, pages }
}

pub fn Groups.save(edit self, edit pager: Pager) -> SavedRecords {
  require @is_settled()

  form = @layout.form()
  @pages.save(edit pager, @groups.size, (index, edit record) => {
    @groups[index].store(edit record, form)
    for i, cell in @keys.key_at(index) { store_word(edit record[form.record_size..], i, cell) }
  })
}

pub fn Groups.retire(take self, edit pager: Pager) { @pages.retire(edit pager) }

pub fn Groups.get(self, key: [Int]) -> Figures? {
  require @is_settled()
  claim if @is_valid() and key.size == @layout.key_columns.size {
    if result is some(figures) {
      figures.key == key and is_recount(figures, @members)
    } else {
      every member in @members { member.key != key }
    }
  }

  @figures_at(try @keys.find(key))
}

// Every group's figures, in order of key.
pub fn Groups.all(self) -> List<Figures> {
  require @is_settled()
  claim if @is_valid() {
    every figures in result { is_recount(figures, @members) }
  }

  claim if @is_valid() {
    every member in @members {
      any figures in result { figures.key == member.key }
    }
  }

  claim if @is_valid() {
    every j in 0..result.size {
      every i in 0..j { result[i].key < result[j].key }
    }
  }

  unsorted = List.filled_by(@groups.size, index => @figures_at(index))
  prove if @is_valid() {
    every index, figures in unsorted {
      figures.key == @keys.keys[index] and is_recount(figures, @members)
    }
  }

  sorted = unsorted.sorted_by(each_group => each_group.key[..])
  prove if @is_valid() {
    every j in 0..sorted.size {
      every i in 0..j { sorted[i].key != sorted[j].key }
    }
  }

  prove every j in 0..sorted.size {
    every i in 0..j { not (sorted[j].key < sorted[i].key) }
  }

  sorted
}

// Takes in a change to one row. Call `settle` after the last change, before reading or saving.
pub fn Groups.fold(edit self, before: [Int]?, after: [Int]?) {
  spec leaving = old @layout.members_of(before)
  spec joining = old @layout.members_of(after)

  claim @layout == old @layout

  // A row leaves one group and joins the other in this one call, and no other row is touched.
  claim if (old self).is_valid() and every member in leaving { (old @members).has(member) } {
    @is_valid() and is_permutation(@members + leaving, old @members + joining)
  }

  // A change to a row that's filtered out, and stays out, does nothing at all.
  claim if leaving.size == 0 and joining.size == 0 { identical(self, old self) }

  // To the summary, a row that's filtered out is one that isn't there.
  earlier = if before is some(cells) and passes(cells, @layout.filter) { before } else { none }
  later = if after is some(cells) and passes(cells, @layout.filter) { after } else { none }
  if earlier is some(a) and later is some(b) and @layout.sees_alike(a, b) { return }

  if earlier is some(cells) { @enqueue(:leave, cells) }
  if later is some(cells) { @enqueue(:join, cells) }
}

pub fn Groups.is_settled(self) -> Bool { @batch.is_empty() and not @has_run_out }

// Finishes the changes. It rescans if any group is then without its low or high, and returns
// whether it did. `rescan` has to pass every row to `Refill.add`, as the rows were after the last
// change.
pub fn Groups.settle<E>(edit self, rescan: fn(edit Refill) fails E) -> Bool fails E {
  @apply_batch()

  // A group that ran out may have been emptied since, or been given a new low or high.
  is_needed = @has_run_out and @groups.any(found => found.answers.needs_rescan())
  if is_needed {
    var refill = @start_refill()
    rescan(edit refill)
    @finish_refill(refill)
  }

  @has_run_out = false
  is_needed
}

// A rescan fills a fresh copy of each group that's short of runner-ups. `short` has the index that
// each of those has in the summary.
pub type Refill { fresh: Groups, short: List<Size> }

pub fn Refill.add(edit self, cells: [Int]) {
  claim @continues(old self)
  claim @members() == (old self).members() + @fresh.layout.members_of(cells)

  if passes(cells, @fresh.layout.filter) { @fresh.enqueue(:rejoin, cells) }
}

// Reading the rows is the main cost, so every group that's short of runner-ups is topped up.
// Otherwise they'd run out one after another, and each would cost a rescan of its own.
fn Groups.start_refill(self) -> Refill {
  claim result.members() == []
  claim if @is_valid() { result.is_for(self) }

  var refill = Refill { fresh: Groups.new(@layout), short: [] }
  for index, found in @groups {
    invariant if @is_valid() { refill.is_for_first(self, index) }

    prove if @is_valid() and found.answers.needs_rescan() {
      found.answers.is_short(@layout.capacity)
    } by {
      answers.run_out_is_short(
        found.answers,
        answers_in(responses_in(@counted, @keys.keys[index])),
        @layout.capacity,
      )
    }

    if not found.answers.is_short(@layout.capacity) { continue }
    refill.short.push(index)
    _ = refill.fresh.index_or_add(@keys.key_at(index))
  }

  refill
}

fn Groups.finish_refill(edit self, take refill: Refill) {
  spec is_sound = (old self).is_valid()
    and (old @batch).is_empty()
    and (old refill).is_for(old self)
    and is_permutation((old refill).members(), old @members)

  claim identical(self, Groups { ..old self, groups: @groups, pages: @pages })
  claim if is_sound {
    @is_valid() and every found in @groups { not found.answers.needs_rescan() }
  }

  refill.fresh.apply_batch()
  for i, index in refill.short {
    invariant if is_sound {
      every at, found in @groups {
        not found.answers.needs_rescan() or refill.short[i..].has(at)
      }
    }

    prove if is_sound {
      refill.fresh.groups[i].describes(responses_in(@counted, @keys.keys[index]))
    } by {
      members.responses_after_reordering(refill.members(), @counted, @keys.keys[index])
      group.order_is_ignored(
        refill.fresh.groups[i],
        responses_in(refill.members(), @keys.keys[index]),
        responses_in(@counted, @keys.keys[index]),
      )
    }

    @groups[index] = refill.fresh.groups[i]
    @pages.mark(index)
  }
}

inline fn Groups.enqueue(edit self, move: Move, cells: [Int]) {
  spec member = old @layout.member_of(cells)

  claim @layout == old @layout and @members == moved(old @members, move, member)
  claim if (old self).is_valid()
      and move != :rejoin
      and (move == :join or (old @members).has(member)) {
    @is_valid()
  }

  claim if (old self).is_refilling() and move == :rejoin {
    @is_refilling() and @keys.keys == old @keys.keys
  }

  start = @batch_keys.size
  for i, column in @layout.key_columns {
    invariant @batch_keys == old @batch_keys + member.key[..i]

    @batch_keys.push(cells[column])
  }

  @keys.prefetch_slot(@batch_keys[start..])
  @batch.push(Update { move, response: @layout.response_of(cells) })
  @queued = proof_only(@queued + [Queued { member, earlier: @members }])
  @members = proof_only(moved(@members, move, member))
  prove if (old self).is_queued() and (move != :leave or (old @members).has(member)) {
    @is_queued()
  }

  if @batch.size == batch_size { @apply_batch() }
}

fn Groups.apply_batch(edit self) {
  claim @layout == old @layout and @members == old @members and @batch.is_empty()
  claim if (old self).is_valid() { @is_valid() }
  claim if (old self).is_refilling() { @is_refilling() and @keys.keys == old @keys.keys }

  width = @layout.key_columns.size
  var keys = @batch_keys.take(), batch = @batch.take()
  for i in 0..batch.size {
    if @keys.prefetch_record(keys[i * width..(i + 1) * width]) is some(index) {
      @groups.prefetch(index)
    }
  }

  for i, update in batch {
    invariant if (old self).is_valid() {
      @counted == @members_before(i)
        and @has_counted()
        and @has_every_key()
        and @has_no_empty_group()
    }

    invariant if (old self).is_refilling() {
      @counted == @members_before(i)
        and @has_counted()
        and @keys.keys == old @keys.keys
        and not @has_run_out
    }

    key = keys[i * width..(i + 1) * width]
    match update.move {
      :join => @join(@index_or_add(key), update.response)
      :rejoin => @rejoin(key, update.response)
      :leave => @leave(
        @keys.find(key) else panic("a row only leaves a group that it has joined"),
        update.response,
      )
    }
  }

  // The lists go back empty, so that the next batch can use their memory.
  keys.clear()
  batch.clear()
  (@batch_keys, @batch) = (keys, batch)
  @queued = proof_only([])
}

inline fn Groups.index_or_add(edit self, key: [Int]) -> Size {
  claim identical(self, Groups { ..old self, keys: @keys, groups: @groups })
  claim if (old self).has_counted() and (old self).has_every_key() {
    @has_counted() and @has_every_key() and result < @groups.size and @keys.keys[result] == key
  }

  claim if (old self).has_counted() {
    if result < old @groups.size {
      @groups == old @groups and @keys.keys == old @keys.keys
    } else {
      result == old @groups.size
        and @groups == old @groups + [Group.new()]
        and @keys.keys == old @keys.keys + [copy key]
    }
  }

  proof members.responses_need_members(@counted, key)
  index = @keys.find_or_add(key)
  if index == @groups.size { @groups.push(Group.new()) }
  index
}

inline fn Groups.join(edit self, index: Size, response: Response) {
  spec member = Member { key: old @keys.keys.get(index) else [], response: response.as_spec() }

  claim identical(self, Groups { ..old self, groups: @groups, pages: @pages, counted: @counted })
  claim @counted == old @counted + [member]
  claim @groups.size == old @groups.size and every i, found in @groups {
    found.row_count == (old @groups)[i].row_count + Int(i == index)
  }

  claim if (old self).has_counted() { @has_counted() }

  prove every key in @keys.keys {
    responses_in(@counted + [member], key)
      == responses_in(@counted, key) + if key == member.key { [member.response] } else { [] }
  } by {
    // Only this group's responses change.
    members.responses_after_joining(@counted, member, key)
  }

  // Naming the group's rows says which list the claim of `add` is wanted for.
  spec earlier = Responses { list: responses_in(@counted, member.key) }
  edit found = @groups[index]
  found.add(response, @layout.capacity)
  prove if (old self).has_counted() { found.describes(earlier.list + [member.response]) }
  @counted = proof_only(@counted + [member])
  @pages.mark(index)
}

inline fn Groups.rejoin(edit self, key: [Int], response: Response) {
  spec member = Member { key, response: response.as_spec() }

  claim identical(self, Groups { ..old self, groups: @groups, pages: @pages, counted: @counted })
  claim if (old self).has_counted() and key.size == @keys.key_width {
    @has_counted() and @counted == old @counted + [member]
  }

  if @keys.find(key) is some(index) {
    @join(index, response)
  } else {
    @counted = proof_only(@counted + [member])
  }
}

fn Groups.leave(edit self, index: Size, response: Response) {
  spec member = Member { key: old @keys.keys.get(index) else [], response: response.as_spec() }
  spec is_sound = (old self).has_counted()
    and (old self).has_every_key()
    and (old self).has_no_empty_group()
    and (old @counted).has(member)

  claim @layout == old @layout and @members == old @members and @queued == old @queued
  claim @counted == without_one(old @counted, member)
  claim if is_sound {
    @has_counted() and @has_every_key() and @has_no_empty_group()
  }

  @counted = proof_only(without_one(@counted, member))
  prove every key in @keys.keys {
    if is_sound and key != member.key {
      responses_in(@counted, key) == responses_in(old @counted, key)
    }
  } by {
    // Only this group's responses change.
    members.responses_after_leaving(old @counted, member, key)
  }

  prove if is_sound {
    is_permutation(
      responses_in(@counted, member.key) + [member.response],
      responses_in(old @counted, member.key),
    )
  }

  edit found = @groups[index]
  spec earlier = Responses { list: responses_in(@counted, member.key) + [member.response] }
  prove if is_sound { found.describes(earlier.list) } by {
    group.order_is_ignored(found, responses_in(old @counted, member.key), earlier.list)
  }

  found.remove(response)
  prove if is_sound { found.describes(earlier.list.without(earlier.list.size - 1)) }
  prove if is_sound { found.describes(responses_in(@counted, member.key)) }
  if found.answers.needs_rescan() { @has_run_out = true }

  prove if is_sound { @has_every_key() }

  // The last group moves into the gap, and so onto the page that's marked.
  if found.row_count == 0 {
    @keys.swap_remove(index)
    @groups.swap_remove(index)
    prove if is_sound {
      every other in @counted { other.key != member.key }
    }

    prove if is_sound {
      every i in 0..old @keys.size {
        i == index or @keys.keys[if i == @keys.size { index } else { i }] == (old @keys.keys)[i]
      }
    }

    prove if is_sound {
      every key in old @keys.keys { key == member.key or @keys.keys.has(key) }
    }
  }

  @pages.mark(index)
}

fn Groups.figures_at(self, index: Size) -> Figures {
  claim if @has_counted() and @has_no_empty_group() {
    result.key == @keys.keys[index] and is_recount(result, @counted)
  }

  found = @groups[index]
  proof if @has_counted() {
    answers.ends_are_exact(found.answers, answers_in(responses_in(@counted, @keys.keys[index])))
  }

  if found.answers.needs_rescan() { panic("a group is refilled before it's read") }
  Figures {
    key: copy @keys.key_at(index),
    row_count: found.row_count,
    answer_count: found.answers.count,
    total: found.answers.total,
    low: found.answers.low(),
    high: found.answers.high(),
    row_weight: found.row_weight,
    answer_weight: found.answer_weight,
    weighted_total: found.weighted_total.to_integer(),
  }
}

// The claims above are written in terms of these.

// Whether the groups will be exactly those of `members`, once the batch is applied.
pub spec fn Groups.is_valid(self) -> Bool {
  @has_counted()
    and @has_every_key()
    and @has_no_empty_group()
    and @is_queued()
    and every update in @batch { update.move != :rejoin }
}

// The same for a refill, which only has some of the groups, and starts with them empty.
spec fn Groups.is_refilling(self) -> Bool {
  @has_counted()
    and @is_queued()
    and not @has_run_out
    and every update in @batch { update.move == :rejoin }
}

// Whether each group has the figures of the counted rows that have its key.
spec fn Groups.has_counted(self) -> Bool {
  @keys.is_valid()
    and @keys.key_width == @layout.key_columns.size
    and @keys.size == @groups.size
    and every index, found in @groups {
      found.describes(responses_in(@counted, @keys.keys[index]))
        and (@has_run_out or not found.answers.needs_rescan())
    }
}

spec fn Groups.has_every_key(self) -> Bool {
  every member in @counted { @keys.keys.has(member.key) }
}

spec fn Groups.has_no_empty_group(self) -> Bool {
  every found in @groups { found.row_count > 0 }
}

// Whether the batch leads from `counted` to `members`, and only removes rows that are there.
spec fn Groups.is_queued(self) -> Bool {
  width = @layout.key_columns.size
  @queued.size == @batch.size
    and @batch_keys.size == @batch.size * width
    and @counted == @members_before(0)
    and every i, queued in @queued {
      (i + 1) * width <= @batch_keys.size
        and queued.member.key == @batch_keys[i * width..(i + 1) * width]
        and queued.member.response == @batch[i].response.as_spec()
        and (@batch[i].move != :leave or queued.earlier.has(queued.member))
        and @members_before(i + 1) == moved(queued.earlier, @batch[i].move, queued.member)
    }
}

spec fn Groups.members_before(self, update: Int) -> [Member] {
  if @queued.get(update) is some(queued) { queued.earlier } else { @members }
}

spec fn moved(earlier: [Member], move: Move, member: Member) -> [Member] {
  if move == :leave { without_one(earlier, member) } else { earlier + [member] }
}

// The rows that a rescan has passed so far.
pub spec fn Refill.members(self) -> [Member] { @fresh.members }

// Whether this is still filling the same groups as an earlier one was.
pub spec fn Refill.continues(self, earlier: Refill) -> Bool {
  @short == earlier.short
    and @fresh.layout == earlier.fresh.layout
    and if earlier.fresh.is_refilling() {
      @fresh.is_refilling() and @fresh.keys.keys == earlier.fresh.keys.keys
    }
}

// Whether this is refilling some of those groups, including all that have run out.
spec fn Refill.is_for(self, groups: Groups) -> Bool { @is_for_first(groups, groups.groups.size) }

spec fn Refill.is_for_first(self, groups: Groups, count: Int) -> Bool {
  @fresh.layout == groups.layout
    and @fresh.is_refilling()
    and @short.size == @fresh.groups.size
    and (every i, index in @short {
      index < count and groups.keys.keys.get(index) == @fresh.keys.keys[i]
    })
    and every index, found in groups.groups {
      index >= count or not found.answers.needs_rescan() or @short.has(index)
    }
}
