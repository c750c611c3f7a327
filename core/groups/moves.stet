// One row joins its group or leaves it. A group is made for its first row, and goes with its last.

part of groups

inline fn Groups.index_or_add(edit self, key: [Int]) -> Size {
  claim identical(self, Groups { ..old self, keys: @keys, groups: @groups })
  claim if (old self).has_counted() and (old self).has_every_key() {
    @has_counted() and @has_every_key() and result < @groups.size and @keys.keys[result] == key
  }

  claim if (old self).has_counted() {
    if result < old @groups.size {
      @groups == old @groups and @keys.keys == old @keys.keys
    } else {
      result == old @groups.size
        and @groups == old @groups + [Group.new()]
        and @keys.keys == old @keys.keys + [copy key]
    }
  }

  proof members.responses_need_members(@counted, key)
  index = @keys.find_or_add(key)
  if index == @groups.size { @groups.push(Group.new()) }
  index
}

inline fn Groups.join(edit self, index: Size, response: Response) {
  spec member = Member { key: old @keys.keys.get(index) else [], response: response.as_spec() }

  claim identical(self, Groups { ..old self, groups: @groups, pages: @pages, counted: @counted })
  claim @counted == old @counted + [member]
  claim @groups.size == old @groups.size and every i, found in @groups {
    found.row_count == (old @groups)[i].row_count + Int(i == index)
  }

  claim if (old self).has_counted() { @has_counted() }

  prove every key in @keys.keys {
    responses_in(@counted + [member], key)
      == responses_in(@counted, key) + if key == member.key { [member.response] } else { [] }
  } by {
    // Only this group's responses change.
    members.responses_after_joining(@counted, member, key)
  }

  // Naming the group's rows says which list the claim of `add` is wanted for.
  spec earlier = Responses { list: responses_in(@counted, member.key) }
  edit found = @groups[index]
  found.add(response, @layout.capacity)

  // The group now has the figures of its earlier rows and this one.
  prove if (old self).has_counted() { found.describes(earlier.list + [member.response]) }
  @counted = proof_only(@counted + [member])
  @pages.mark(index)
}

inline fn Groups.rejoin(edit self, key: [Int], response: Response) {
  spec member = Member { key, response: response.as_spec() }

  claim identical(self, Groups { ..old self, groups: @groups, pages: @pages, counted: @counted })
  claim if (old self).has_counted() and key.size == @keys.key_width {
    @has_counted() and @counted == old @counted + [member]
  }

  if @keys.find(key) is some(index) {
    @join(index, response)
  } else {
    @counted = proof_only(@counted + [member])
  }
}

fn Groups.leave(edit self, index: Size, response: Response) {
  spec member = Member { key: old @keys.keys.get(index) else [], response: response.as_spec() }
  spec is_sound = (old self).has_counted()
    and (old self).has_every_key()
    and (old self).has_no_empty_group()
    and (old @counted).has(member)

  claim @layout == old @layout and @members == old @members and @queued == old @queued
  claim @counted == without_one(old @counted, member)
  claim if is_sound {
    @has_counted() and @has_every_key() and @has_no_empty_group()
  }

  @counted = proof_only(without_one(@counted, member))
  prove every key in @keys.keys {
    if is_sound and key != member.key {
      responses_in(@counted, key) == responses_in(old @counted, key)
    }
  } by {
    // Only this group's responses change.
    members.responses_after_leaving(old @counted, member, key)
  }

  edit found = @groups[index]
  spec earlier = Responses { list: responses_in(@counted, member.key) + [member.response] }
  prove if is_sound { found.describes(earlier.list) } by {
    group.order_is_ignored(found, responses_in(old @counted, member.key), earlier.list)
  }

  found.remove(response)
  prove if is_sound { found.describes(earlier.list.without(earlier.list.size - 1)) }
  prove if is_sound { found.describes(responses_in(@counted, member.key)) }
  if found.answers.needs_rescan() { @has_run_out = true }

  prove if is_sound { @has_every_key() }

  // The last group moves into the gap, and so onto the page that's marked.
  if found.row_count == 0 {
    @keys.swap_remove(index)
    @groups.swap_remove(index)
    prove if is_sound {
      every other in @counted { other.key != member.key }
    }

    prove if is_sound {
      every i in 0..old @keys.size {
        i == index or @keys.keys[if i == @keys.size { index } else { i }] == (old @keys.keys)[i]
      }
    }

    prove if is_sound {
      every key in old @keys.keys { key == member.key or @keys.keys.has(key) }
    }
  }

  @pages.mark(index)
}
