// The claims about groups are written in terms of these. None of this is built.

part of groups

// Whether the groups will be exactly those of `members`, once the batch is applied.
pub spec fn Groups.is_valid(self) -> Bool {
  @has_counted()
    and @has_every_key()
    and @has_no_empty_group()
    and @is_queued()
    and every update in @batch { update.move != :rejoin }
}

// The same for a refill, which only has some of the groups, and starts with them empty.
spec fn Groups.is_refilling(self) -> Bool {
  @has_counted()
    and @is_queued()
    and not @has_run_out
    and every update in @batch { update.move == :rejoin }
}

// Whether each group has the figures of the counted rows that have its key.
spec fn Groups.has_counted(self) -> Bool {
  @keys.is_valid()
    and @keys.key_width == @layout.key_columns.size
    and @keys.size == @groups.size
    and every index, found in @groups {
      found.describes(responses_in(@counted, @keys.keys[index]))
        and (@has_run_out or not found.answers.needs_rescan())
    }
}

spec fn Groups.has_every_key(self) -> Bool {
  every member in @counted { @keys.keys.has(member.key) }
}

spec fn Groups.has_no_empty_group(self) -> Bool {
  every found in @groups { found.row_count > 0 }
}

// Whether the batch leads from `counted` to `members`, and only removes rows that are there.
spec fn Groups.is_queued(self) -> Bool {
  width = @layout.key_columns.size
  @queued.size == @batch.size
    and @batch_keys.size == @batch.size * width
    and @counted == @members_before(0)
    and every i, queued in @queued {
      (i + 1) * width <= @batch_keys.size
        and queued.member.key == @batch_keys[i * width..(i + 1) * width]
        and queued.member.response == @batch[i].response.as_spec()
        and (@batch[i].move != :leave or queued.earlier.has(queued.member))
        and @members_before(i + 1) == moved(queued.earlier, @batch[i].move, queued.member)
    }
}

spec fn Groups.members_before(self, update: Int) -> [Member] {
  if @queued.get(update) is some(queued) { queued.earlier } else { @members }
}

spec fn moved(earlier: [Member], move: Move, member: Member) -> [Member] {
  if move == :leave { without_one(earlier, member) } else { earlier + [member] }
}

// The rows that a rescan has passed so far.
pub spec fn Refill.members(self) -> [Member] { @fresh.members }

// Whether this is still filling the same groups as an earlier one was.
pub spec fn Refill.continues(self, earlier: Refill) -> Bool {
  @short == earlier.short
    and @fresh.layout == earlier.fresh.layout
    and if earlier.fresh.is_refilling() {
      @fresh.is_refilling() and @fresh.keys.keys == earlier.fresh.keys.keys
    }
}

// Whether this is refilling some of those groups, including all that have run out.
spec fn Refill.is_for(self, groups: Groups) -> Bool { @is_for_first(groups, groups.groups.size) }

spec fn Refill.is_for_first(self, groups: Groups, count: Int) -> Bool {
  @fresh.layout == groups.layout
    and @fresh.is_refilling()
    and @short.size == @fresh.groups.size
    and (every i, index in @short {
      index < count and groups.keys.keys.get(index) == @fresh.keys.keys[i]
    })
    and every index, found in groups.groups {
      index >= count or not found.answers.needs_rescan() or @short.has(index)
    }
}
