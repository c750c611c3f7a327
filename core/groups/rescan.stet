// Finds more runner-ups in the rows, once a group has run out.

part of groups

// A rescan fills a fresh copy of each group that's short of runner-ups. `short` has the index that
// each of those has in the summary.
pub type Refill { fresh: Groups, short: List<Size> }

pub fn Refill.add(edit self, cells: [Int]) {
  claim @continues(old self)
  claim @members() == (old self).members() + @fresh.layout.members_of(cells)

  if passes(cells, @fresh.layout.filter) { @fresh.enqueue(:rejoin, cells) }
}

// Reading the rows is the main cost, so every group that's short of runner-ups is topped up.
// Otherwise they'd run out one after another, and each would cost a rescan of its own.
fn Groups.start_refill(self) -> Refill {
  claim result.members() == []
  claim if @is_valid() { result.is_for(self) }

  var refill = Refill { fresh: Groups.new(@layout), short: [] }
  for index, found in @groups {
    invariant if @is_valid() { refill.is_for_first(self, index) }

    prove if @is_valid() and found.answers.needs_rescan() {
      found.answers.is_short(@layout.capacity)
    } by {
      answers.run_out_is_short(
        found.answers,
        answers_in(responses_in(@counted, @keys.keys[index])),
        @layout.capacity,
      )
    }

    if not found.answers.is_short(@layout.capacity) { continue }
    refill.short.push(index)
    _ = refill.fresh.index_or_add(@keys.key_at(index))
  }

  refill
}

fn Groups.finish_refill(edit self, take refill: Refill) {
  spec is_sound = (old self).is_valid()
    and (old @batch).is_empty()
    and (old refill).is_for(old self)
    and is_permutation((old refill).members(), old @members)

  claim identical(self, Groups { ..old self, groups: @groups, pages: @pages })
  claim if is_sound {
    @is_valid() and every found in @groups { not found.answers.needs_rescan() }
  }

  refill.fresh.apply_batch()
  for i, index in refill.short {
    invariant if is_sound {
      every at, found in @groups {
        not found.answers.needs_rescan() or refill.short[i..].has(at)
      }
    }

    prove if is_sound {
      refill.fresh.groups[i].describes(responses_in(@counted, @keys.keys[index]))
    } by {
      members.responses_after_reordering(refill.members(), @counted, @keys.keys[index])
      group.order_is_ignored(
        refill.fresh.groups[i],
        responses_in(refill.members(), @keys.keys[index]),
        responses_in(@counted, @keys.keys[index]),
      )
    }

    @groups[index] = refill.fresh.groups[i]
    @pages.mark(index)
  }
}
