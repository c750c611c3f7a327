// Saves the groups in pages, and loads them again.

part of groups

pub fn Groups.load(edit pager: Pager, saved: SavedRecords, layout: Layout) -> Groups {
  (width, form) = (layout.key_columns.size, layout.form())
  var keys = KeyedTable.new(width, width, saved.count), groups = List<Group>()
  groups.reserve(saved.count)
  pages = RecordPages.load(edit pager, saved, layout.record_size(), record => {
    _ = keys.find_or_add(List.filled_by(width, i => load_word(record[form.record_size..], i)))
    groups.push(Group.load(record, form))
  })

  Groups { layout, keys, groups, pages }
}

pub fn Groups.save(edit self, edit pager: Pager) -> SavedRecords {
  require @is_settled()

  form = @layout.form()
  @pages.save(edit pager, @groups.size, (index, edit record) => {
    @groups[index].store(edit record, form)
    for i, cell in @keys.key_at(index) { store_word(edit record[form.record_size..], i, cell) }
  })
}

pub fn Groups.retire(take self, edit pager: Pager) { @pages.retire(edit pager) }
