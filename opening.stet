// How `open` and `salvage` get a store from a disk.

part of summaries

// `removed` names the summaries that were given up.
type Opened { store: Store, removed: List<Text> = [] }

fn Store.start(columns: [Str], may_remove: Bool) -> Opened {
  names: List<Text> = columns.map(name => copy name)
  check_columns(names, rows.max_width)

  var opened = match disk_state.examine() {
    :blank => {
      root.write(empty_root)
      Opened { store: Store.create(names) }
    }
    :unfinished => {
      root.mend()
      Opened { store: Store.create(names) }
    }
    :in_use(pages, saved) => Store.recover(pages, saved, names, may_remove)
  }

  // A new root also shuts out any Store that was opened on this disk earlier.
  opened.store.publish()
  opened
}

fn Store.create(take columns: List<Text>) -> Store {
  var pages = Pager.new(), empty = Rows.new(columns.size)
  saved_rows = Checkpoint { position: Position {}, records: empty.save(edit pages) }
  Store { columns, pager: pages, rows: empty, saved_rows, log_end: Position {} }
}

// Reads all that it needs before it changes the disk, so that damage leaves the disk as it was.
fn Store.recover(take pages: Pager, saved: Catalog, columns: [Text], may_remove: Bool) -> Opened {
  // It has every commit that the root or the catalog knows of.
  claim if succeeds {
    result.store.log_end.commit >= (old pages).history().end.commit
      and result.store.log_end.commit >= saved.last_commit
  }

  // Every summary comes back where it was saved, whether it's loaded or recounted, unless it's
  // named as removed.
  claim if succeeds {
    every name, kept in saved.summaries {
      if result.store.summaries.get(name) is some(found) {
        found.stands_for(kept)
      } else {
        result.removed.has(name)
      }
    }
  }

  // A summary is only removed on request, and only after loading it and recounting it met damage.
  claim if succeeds {
    every name in result.removed {
      may_remove
        and saved.summaries.get(name) is some(lost)
        and Summary.load(saved: lost) failed Damaged(_)
        and summary.count_at(position: lost.checkpoint.position) failed Damaged(_)
    }
  }

  // So a recount can't take a page that's still to be loaded.
  claim before Pager.load(_, _, _) { Pager.write never called }

  // It only clears the log past the last commit that it found.
  claim if succeeds {
    every Storage.discard(area, first, _) returned _ {
      area == :log and first >= result.store.log_end.sector
    }
  }

  if saved.columns != columns { fail Refusal.other_columns(saved.columns) }

  var opened = Store.read_back(pages, saved, may_remove)
  opened.store.repair(saved.first_needed_sector())
  opened
}

// The half of recovery that reads. It puts the whole store together in memory.
fn Store.read_back(take pages: Pager, saved: Catalog, may_remove: Bool) -> Opened {
  claim Storage.write never called and Storage.discard never called

  summaries = load_intact_summaries(edit pages, saved)
  (current, log_end) = load_latest_rows(edit pages, saved)
  var store = Store {
    columns: saved.columns,
    pager: pages,
    rows: current,
    saved_rows: saved.rows,
    summaries,
    log_start: saved.log_start,
    log_end,
  }

  removed = store.recount_damaged_summaries(saved, may_remove)
  Opened { store, removed }
}

// The half of recovery that writes. It can't fail with `Damaged`.
fn Store.repair(edit self, first_kept_sector: Size) fails DiskFailure {
  // This comes first, so that neither copy leads to a page that's taken to be free.
  root.mend()
  log.clear_after(@log_end)

  // Only those that were recounted have anything to write.
  for _, edit each_summary in @summaries { each_summary.save(edit @pager) }

  // The root lacks a commit that was cut short after it was logged, and all before `summary3`.
  recorded = @pager.history()
  if recorded.end != @log_end {
    @pager.record(recorded.with_log(first_kept_sector, @log_end))
  }
}

fn load_intact_summaries(edit pages: Pager, saved: Catalog) -> Map<Text, Summary> {
  var summaries = Map<Text, Summary>()
  for name, each_saved in saved.summaries {
    invariant all_stand_for(summaries, saved)
    invariant every done, kept in saved.summaries {
      _rest.has(done) or summaries.has(done) or Summary.load(saved: kept) failed Damaged(_)
    }

    layout = layout_of(each_saved.definition, saved.columns)
    loaded = Summary.load(edit pages, each_saved, layout) catch Damaged(_) { continue }
    summaries.put(name, loaded)
  }

  summaries
}

// Loads the saved rows, and replays the log over them. Returns the log's end too.
fn load_latest_rows(edit pages: Pager, saved: Catalog) -> (Rows, Position) {
  var current = Rows.load(edit pages, saved.rows.records, saved.columns.size)
  recorded_end = pages.history().end
  known_commit = max(saved.last_commit, recorded_end.commit)
  log_end = log.recover(saved.rows.position, known_commit, recorded_end, logged => {
    entry.each_change(logged, saved.columns.size, (id, _, after) => {
      if after is some(cells) { current.put(id, cells) } else { current.delete(id) }
    })
  })

  (current, log_end)
}

// Recounts each of the catalog's summaries that wasn't loaded. If the log that one needs is damaged
// too, this fails, unless it may remove that summary. Returns the names that it removed.
fn Store.recount_damaged_summaries(edit self, saved: Catalog, may_remove: Bool) -> List<Text> {
  var removed = List<Text>()
  for name, each_saved in saved.summaries {
    invariant if all_stand_for(old @summaries, saved) { all_stand_for(@summaries, saved) }
    invariant every done, _ in old @summaries { @summaries.has(done) }
    invariant every done, _ in saved.summaries {
      _rest.has(done) or @summaries.has(done) or removed.has(done)
    }

    invariant every done in removed {
      may_remove
        and not (old @summaries).has(done)
        and saved.summaries.get(done) is some(lost)
        and summary.count_at(position: lost.checkpoint.position) failed Damaged(_)
    }

    if @summaries.has(name) { continue }
    layout = layout_of(each_saved.definition, @columns)
    recounted = Summary.recount(each_saved, layout, @rows, @log_end) catch Damaged(damage) {
      if not may_remove { fail damage }
      removed.push(name)
      continue
    }

    @summaries.put(name, recounted)
  }

  removed
}

// Whether each of these summaries is one that the catalog has, at the same position.
spec fn all_stand_for(summaries: Map<Text, Summary>, saved: Catalog) -> Bool {
  every name, found in summaries {
    saved.summaries.get(name) is some(kept) and found.stands_for(kept)
  }
}
