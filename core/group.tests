fn group_of(responses: [Response], capacity: Capacity) -> Group {
  var group = Group.new()
  for response in responses { group.add(response, capacity) }
  group
}

fn stored_and_loaded(group: Group, form: Form) -> Group {
  var record = List.filled(form.record_size, u8(0))
  group.store(edit record, form)
  Group.load(record, form)
}

test "a group reads back from a full record" (responses: List<Response>, capacity: Capacity) {
  group = group_of(responses, capacity)
  expect stored_and_loaded(group, :full) == group
}

test "a group of answers that weigh 1 reads back from a plain record" (values: List<Int>) {
  group = group_of(values.map(answer => Response { answer, weight: 1 }), 2)
  expect stored_and_loaded(group, :plain) == group
}

test "a group that has lost all its rows is as good as new" (responses: List<Response>) {
  var group = group_of(responses, 1)
  for response in responses { group.remove(response) }
  expect group == Group.new()
}
