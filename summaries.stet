// Keeps grouped totals, lows and highs current from a log of row changes.

pub module

part opening

import ./core/catalog { Catalog, Checkpoint }
import ./core/definition { layout_of }
import ./core/disk_state
import ./core/entry
import ./core/figures
import ./core/filter
import ./core/log { Position }
import ./core/pager { Pager, empty_root }
import ./core/refusal { check_columns }
import ./core/root
import ./core/rows { Rows }
import ./core/summary { Summary }
import ./storage { Damaged, DiskFailure, Storage, sector_size }

// A call fails with a Refusal or with one of storage's two failures. After one of those two, or
// `must_reopen`, the store refuses every call until it's opened again. Other refusals change
// nothing.
pub type Refusal = refusal.Refusal

// A summary can't start at this commit, since the log before `earliest` has been discarded. Like a
// refusal, this changes nothing. It's a type of its own because only `define_at` can fail with it.
pub data NotKept { commit: Size, earliest: Size }

NotKept is Shown {
  fn text(self) -> Text {
    "commit {@commit} is no longer kept, and the earliest that is kept is {@earliest}"
  }
}

pub type Definition = definition.Definition
pub type Condition = definition.Condition
pub type Range = filter.Range
pub type RunnerUps = definition.RunnerUps
pub type Figures = figures.Figures

// `put` has a row's id and its cells, one for each column. It replaces any row that has that id.
pub type Change = put(Int, List<Int>) | delete(Int)

// What a summary held at a commit. The groups are in order of key.
pub data Reading { commit: Size, groups: List<Figures> }

// The same for one group, which has no figures if it had no rows.
pub data GroupReading { commit: Size, figures: Figures? }

// `rescans` counts the times that the summary has had to read the rows again. It starts at 1 if
// `open` found the summary damaged and recounted it, and otherwise at 0.
pub data SummaryStatus { name: Text, definition: Definition, commit: Size, rescans: Size }

// The rows are saved once the log has grown by as much as they take up, or by this if it's more.
const min_bytes_between_checkpoints = 1 << 20

// How many changes ahead a commit starts fetching rows, which are seldom in the processor's cache.
const prefetch_distance = 4

pub unique type Store {
  columns: List<Text>,
  pager: Pager,
  rows: Rows,
  saved_rows: Checkpoint,
  summaries: Map<Text, Summary> = Map(),
  // The log has been discarded up to this sector.
  log_start: Size = 0,
  log_end: Position,
  // This is set while a call is changing things, so it stays set if the disk fails partway.
  is_unsettled: Bool = false,
}
  // Any failure but a refusal leaves the store unsettled, and then no call changes it or the disk.
  // `define_at` has its own claim, which counts `NotKept` as a refusal.
  claim every pub method except [define_at] { succeeds or fails Refusal or @is_unsettled }
  claim every pub method {
    if old @is_unsettled {
      fails Refusal
        and @is_unsettled
        and Storage.write never called
        and Storage.discard never called
    }
  }

  // Any other refusal changes nothing, in the store or on the disk.
  claim every pub method {
    if fails Refusal and not fails Refusal.must_reopen {
      identical(self, old self) and Storage.write never called and Storage.discard never called
    }
  }

  // A change that succeeds has synced all that it wrote, and leaves the store ready for the next.
  claim every pub method {
    if succeeds {
      not @is_unsettled and after Storage.write(_, _, _) returned _ { Storage.sync returned _ }
    }
  }

  // No call takes a summary backward.
  claim every pub method {
    every name, earlier in old @summaries {
      if @summaries.get(name) is some(later) {
        later.position().commit >= earlier.position().commit
      }
    }
  }

  // Only a commit changes the rows or the log's end.
  claim every pub method except [commit] {
    @log_end == old @log_end and @rows.has_same_cells(old @rows)
  }

  // It only writes or discards after finding that the disk has its own root, and no later entry.
  claim every pub method {
    before Storage.write(_, _, _) {
      last Pager.is_current returned true and last log.continues_past(old @log_end) returned false
    }
  }
  claim every pub method {
    before Storage.discard(_, _, _) {
      last Pager.is_current returned true and last log.continues_past(old @log_end) returned false
    }
  }

// Opens the store on the disk, recovering from any crash, or creates one if the disk is blank. A
// summary whose pages are damaged is recounted at the commit where it was saved. If it fails with
// `Damaged`, the disk is as it was.
pub fn Store.open(columns: [Str]) -> Store fails Refusal | Damaged | DiskFailure uses Storage {
  claim if succeeds {
    Store.publish returned _ and after Storage.write(_, _, _) returned _ { Storage.sync returned _ }
  }

  // It never makes a damaged disk worse.
  claim if fails Damaged(_) { Storage.write never called and Storage.discard never called }

  // It never gives a summary up.
  claim before Store.recover(_, _, _, may_remove) { not may_remove }

  Store.start(columns, may_remove: false).store
}

// The same, but it removes each summary that can neither be loaded nor recounted, where `open`
// would fail. The removal is saved, all or none, and their names are returned in order.
pub fn Store.salvage(columns: [Str]) -> (Store, List<Text>) fails Refusal | Damaged | DiskFailure
    uses Storage {
  claim if succeeds {
    Store.publish returned _ and after Storage.write(_, _, _) returned _ { Storage.sync returned _ }
  }

  claim if fails Damaged(_) { Storage.write never called and Storage.discard never called }

  Opened { store, removed } = Store.start(columns, may_remove: true)
  (store, removed.sorted())
}

// The number of the latest commit. Commits count from 1, so a new store is at 0.
pub fn Store.last_commit(self) -> Size fails Refusal {
  claim fails == @is_unsettled

  @check_settled()
  @log_end.commit
}

// A row's cells as of the latest commit.
pub fn Store.row(self, id: Int) -> [Int]? fails Refusal {
  claim fails == @is_unsettled

  @check_settled()
  @rows.get(id)
}

// Makes the changes in order, as one commit, and returns its number once it's safe from a crash. If
// the disk fails, the commit may still have happened, which `last_commit` shows after reopening.
pub fn Store.commit(edit self, changes: [Change]) -> Size fails Refusal | DiskFailure uses Storage {
  claim if succeeds { last log.append returned end and @log_end == end }
  claim if succeeds {
    result == old @log_end.commit + 1 and result == @log_end.commit
  }

  claim before log.append(end, _) { end == old @log_end }
  claim identical(@summaries, old @summaries)

  // The root has the commit before it returns, but never before its entry is safe in the log.
  claim if succeeds {
    last Pager.record(_, history) returned _ and history.end == @log_end
  }

  claim before Pager.record(recorder, history) {
    last log.append(_, logged) returned end
      and history == recorder.history().with_entry(logged, end)
  }

  // A checkpoint only saves the rows as they were before this commit, and at that position.
  claim before Store.checkpoint(store) {
    identical(store.rows, old @rows) and store.log_end == old @log_end
  }

  @check_settled()
  check_changes(@rows, changes)
  if @is_checkpoint_due() { @checkpoint() }

  @begin_change()
  var logged = List<u8>()
  for i, change in changes {
    if i + 2 * prefetch_distance < changes.size {
      @rows.prefetch(changes[i + prefetch_distance].id(), changes[i + 2 * prefetch_distance].id())
    }

    match change {
      :put(id, cells) => {
        entry.add_change(edit logged, id, @rows.get(id), cells)
        @rows.put(id, cells)
      }
      :delete(id) => {
        entry.add_change(edit logged, id, @rows.get(id), none)
        @rows.delete(id)
      }
    }
  }

  @log_end = log.append(@log_end, logged)
  @pager.record(@pager.history().with_entry(logged, @log_end))
  @end_change()
  @log_end.commit
}

// Saves the rows, so that `open` has less of the log to replay. `commit` does this when it's due.
pub fn Store.checkpoint(edit self) fails Refusal | DiskFailure uses Storage {
  claim if succeeds {
    @saved_rows.position == @log_end and Store.publish returned _
  }

  claim identical(@summaries, old @summaries)

  @begin_change()
  @saved_rows = Checkpoint { position: @log_end, records: @rows.save(edit @pager) }
  @publish()
  @end_change()
}

// Adds a summary, as of the latest commit. If it's there already with the same definition, it's
// left as it is, so a program can define its summaries each time that it starts.
pub fn Store.define(edit self, name: Str, wanted: Definition) fails Refusal | DiskFailure
    uses Storage {
  claim before Summary.build(_, _, used, counted, position) {
    used == layout_of(wanted, old @columns)
      and identical(counted, old @rows)
      and position == old @log_end
  }

  claim @keeps_others(old self, name)

  // A new summary is saved before anyone can read it.
  claim if succeeds and not (old @summaries).has(name) {
    @summaries[name].position() == @log_end
      and last Store.publish(store) returned _
      and identical(store.summaries, @summaries)
  }

  @check_settled()
  layout = layout_of(wanted, @columns)
  if @is_defined(name, wanted) { return }

  @begin_change()
  @summaries.put(name, Summary.build(edit @pager, wanted, layout, @rows, @log_end))
  @publish()
  @end_change()
}

// The same, but a new summary starts at this commit, with the rows as they were then. The commit
// isn't part of the definition. It's sure to be kept if any summary is at it or behind it.
pub fn Store.define_at(edit self, name: Str, wanted: Definition, commit: Size)
    fails Refusal | NotKept | Damaged | DiskFailure uses Storage {
  claim succeeds or fails Refusal or fails NotKept or @is_unsettled
  claim if fails NotKept(_) {
    identical(self, old self) and Storage.write never called and Storage.discard never called
  }

  claim before Summary.build_at(_, saved, used, _, counted, end) {
    saved == wanted
      and used == layout_of(wanted, old @columns)
      and identical(counted, old @rows)
      and end == old @log_end
  }

  claim @keeps_others(old self, name)
  claim if succeeds {
    commit <= @log_end.commit and @summaries[name].saved.definition == wanted
  }

  // A new summary is at the commit, with no rescans, and is saved before anyone can read it.
  claim if succeeds and not (old @summaries).has(name) {
    @summaries[name].position().commit == commit
      and @summaries[name].rescans == 0
      and last Store.publish(store) returned _
      and identical(store.summaries, @summaries)
  }

  // Starting the program again never moves a table, or fails because its log has gone.
  claim if (old @summaries).has(name) {
    identical(self, old self) and Storage.write never called and not fails NotKept
  }

  // A release's commit is never lost while one of its tables is still there.
  claim if fails NotKept(_) {
    commit < @log_end.commit and every _, kept in @summaries { commit < kept.position().commit }
  }

  @check_settled()
  layout = layout_of(wanted, @columns)
  if commit > @log_end.commit { fail Refusal.no_such_commit(commit) }
  if @is_defined(name, wanted) { return }
  nearest = @nearest_position(commit)

  @begin_change()
  position = log.replay(nearest, commit, @log_end, _ => {})
  @summaries.put(name, Summary.build_at(edit @pager, wanted, layout, position, @rows, @log_end))
  @publish()
  @end_change()
}

// Brings one summary up to a commit, by default the latest, and saves it there. Returns that
// commit.
pub fn Store.catch_up(edit self, name: Str, to: Size? = none) -> Size
    fails Refusal | Damaged | DiskFailure uses Storage {
  claim if succeeds {
    result == (to else @log_end.commit) and @summaries[name].position().commit == result
  }

  claim @keeps_others(old self, name)

  // It never goes backward, and a new position is saved before anyone can read it.
  claim if succeeds {
    result == (old @summaries)[name].position().commit
      or (result > (old @summaries)[name].position().commit
        and last Store.publish(store) returned _
        and store.summaries[name].position().commit == result)
  }

  @check_summary(name)
  target = to else @log_end.commit
  reached = @summaries[name].position().commit
  if target > @log_end.commit { fail Refusal.no_such_commit(target) }
  if target < reached { fail Refusal.already_past(target) }
  if target == reached { return target }

  @begin_change()
  @summaries[name].catch_up(edit @pager, target, @rows, @log_end)
  @publish()
  @end_change()
  target
}

// Removes a summary, and frees its pages and the part of the log that only it needed.
pub fn Store.remove_summary(edit self, name: Str) fails Refusal | DiskFailure uses Storage {
  claim if succeeds {
    last Store.publish(store) returned _ and not store.summaries.has(name)
  }

  claim @keeps_others(old self, name)

  @check_summary(name)
  @begin_change()
  removed = @summaries.swap_remove(name) else panic("the summary was just found")
  removed.retire(edit @pager)
  @publish()
  @end_change()
}

// Returns all of a summary's groups, and the commit that they reflect.
pub fn Store.read(self, name: Str) -> Reading fails Refusal {
  claim fails == (@is_unsettled or not @summaries.has(name))
  claim if succeeds {
    result.commit == @summaries[name].saved.checkpoint.position.commit
  }

  @check_summary(name)
  found = @summaries[name]
  Reading { commit: found.position().commit, groups: found.groups.all() }
}

// Returns one group. Its key has a cell for each column that the summary is grouped by.
pub fn Store.read_group(self, name: Str, key: [Int]) -> GroupReading fails Refusal {
  claim succeeds
    == (not @is_unsettled
      and @summaries.get(name) is some(asked)
      and key.size == asked.saved.definition.group_by.size)
  claim if succeeds {
    result.commit == @summaries[name].saved.checkpoint.position.commit
  }

  @check_summary(name)
  found = @summaries[name]
  key_size = found.saved.definition.group_by.size
  if key.size != key_size { fail Refusal.wrong_key_size(key_size) }
  GroupReading { commit: found.position().commit, figures: found.groups.get(key) }
}

// Lists the summaries in order of name, with how far each has got.
pub fn Store.status(self) -> List<SummaryStatus> fails Refusal {
  claim fails == @is_unsettled

  @check_settled()
  statuses = @summaries.map((name, found) => SummaryStatus {
    name,
    definition: found.saved.definition,
    commit: found.position().commit,
    rescans: found.rescans,
  })

  statuses.sorted_by(status => status.name[..])
}

// Saves the catalog, and then discards the part of the log that nothing in it needs.
fn Store.publish(edit self) {
  claim if succeeds { Pager.publish returned _ }
  claim before Pager.publish(_, published) {
    last Catalog.encode returned encoded and published == encoded
  }

  // The catalog has the log's last commit, and the positions of the rows and of every summary.
  claim before Catalog.encode(saved) {
    saved.last_commit == old @log_end.commit
      and saved.rows == old @saved_rows
      and (every name, kept in old @summaries { saved.summaries.get(name) == kept.saved })
      and every name, _ in saved.summaries { (old @summaries).has(name) }
  }

  claim before Storage.discard(area, _, _) { area == :log and Pager.publish returned _ }
  claim before Storage.discard(_, first, count) {
    first + count <= old @saved_rows.position.sector
      and every _, kept in old @summaries { first + count <= kept.position().sector }
  }

  var saved = Catalog {
    columns: @columns,
    last_commit: @log_end.commit,
    log_start: @log_start,
    rows: @saved_rows,
    summaries: Map(),
  }

  for name, each_summary in @summaries { saved.summaries[name] = each_summary.saved }
  @pager.publish(saved.encode())

  // If a crash undoes this, the saved catalog still has the old start, so it's done again.
  needed_from = saved.first_needed_sector()
  Storage.discard(:log, @log_start, needed_from - @log_start)
  @log_start = needed_from
}

fn Store.is_checkpoint_due(self) -> Bool {
  logged_bytes = (@log_end.sector - @saved_rows.position.sector) * sector_size
  logged_bytes >= max(@rows.saved_bytes(), min_bytes_between_checkpoints)
}

// Whether the summary is there already. It's refused if the name has another definition.
fn Store.is_defined(self, name: Str, wanted: Definition) -> Bool {
  existing = @summaries.get(name) else return false
  if existing.saved.definition != wanted { fail Refusal.defined_differently(name) }
  true
}

// The log can only be read forward from a known position, and is only kept from the earliest of
// those. This finds the last one that isn't past the commit.
fn Store.nearest_position(self, commit: Size) -> Position {
  known = @summaries.map((_, found) => found.position()) + [@saved_rows.position, @log_end]
  reachable = known.filter(position => position.commit <= commit)
  reachable.max_by(position => position.commit) else {
    earliest = known.map(position => position.commit).min() else panic("the log has an end")
    fail NotKept { commit, earliest }
  }
}

fn Store.check_settled(self) {
  if @is_unsettled { fail Refusal.must_reopen }
}

fn Store.check_summary(self, name: Str) {
  @check_settled()
  if not @summaries.has(name) { fail Refusal.no_such_summary(name) }
}

fn Store.begin_change(edit self) {
  @check_settled()
  @is_unsettled = true

  // The root stands for all of the disk's commits, apart from one that was cut short.
  if not @pager.is_current() or log.continues_past(@log_end) { fail Refusal.must_reopen }
}

fn Store.end_change(edit self) { @is_unsettled = false }

fn Change.id(self) -> Int {
  match self {
    :put(id, _) | :delete(id) => id
  }
}

fn check_changes(current: Rows, changes: [Change]) {
  // Whether each row that's to be deleted is there, after the changes that have been checked so
  // far.
  var exists = Map<Int, Bool>()
  for change in changes {
    if change is :delete(id) { exists[id] = current.get(id) is not none }
  }

  for change in changes {
    match change {
      :put(id, cells) => {
        if cells.size != current.width { fail Refusal.wrong_cell_count(id) }
        if exists.has(id) { exists[id] = true }
      }
      :delete(id) => {
        if not exists[id] { fail Refusal.no_such_row(id) }
        exists[id] = false
      }
    }
  }
}

// Whether every summary but the named one is just as it was.
spec fn Store.keeps_others(self, earlier: Store, name: Str) -> Bool {
  every other: Text {
    other == name or identical(@summaries.get(other), earlier.summaries.get(other))
  }
}
