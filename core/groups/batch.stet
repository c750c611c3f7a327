// Queues changes to rows, and applies them to the groups a batch at a time.

part of groups

// Updates are applied this many at a time, so that their waits for memory overlap.
const batch_size = 32

// `rejoin` is like `join`, except that it skips a row whose group isn't there.
type Move = join | rejoin | leave
type Update { move: Move, response: Response }

// The row that an update is about, and all the rows as they were before it.
spec data Queued { member: Member, earlier: List<Member> }

inline fn Groups.enqueue(edit self, move: Move, cells: [Int]) {
  spec member = old @layout.member_of(cells)

  claim @layout == old @layout and @members == moved(old @members, move, member)
  claim if (old self).is_valid()
      and move != :rejoin
      and (move == :join or (old @members).has(member)) {
    @is_valid()
  }

  claim if (old self).is_refilling() and move == :rejoin {
    @is_refilling() and @keys.keys == old @keys.keys
  }

  start = @batch_keys.size
  for i, column in @layout.key_columns {
    invariant @batch_keys == old @batch_keys + member.key[..i]

    @batch_keys.push(cells[column])
  }

  @keys.prefetch_slot(@batch_keys[start..])
  @batch.push(Update { move, response: @layout.response_of(cells) })
  @queued = proof_only(@queued + [Queued { member, earlier: @members }])
  @members = proof_only(moved(@members, move, member))
  prove if (old self).is_queued() and (move != :leave or (old @members).has(member)) {
    @is_queued()
  }

  if @batch.size == batch_size { @apply_batch() }
}

fn Groups.apply_batch(edit self) {
  claim @layout == old @layout and @members == old @members and @batch.is_empty()
  claim if (old self).is_valid() { @is_valid() }
  claim if (old self).is_refilling() { @is_refilling() and @keys.keys == old @keys.keys }

  width = @layout.key_columns.size
  var keys = @batch_keys.take(), batch = @batch.take()
  for i in 0..batch.size {
    if @keys.prefetch_record(keys[i * width..(i + 1) * width]) is some(index) {
      @groups.prefetch(index)
    }
  }

  for i, update in batch {
    invariant if (old self).is_valid() {
      @counted == @members_before(i)
        and @has_counted()
        and @has_every_key()
        and @has_no_empty_group()
    }

    invariant if (old self).is_refilling() {
      @counted == @members_before(i)
        and @has_counted()
        and @keys.keys == old @keys.keys
        and not @has_run_out
    }

    key = keys[i * width..(i + 1) * width]
    match update.move {
      :join => @join(@index_or_add(key), update.response)
      :rejoin => @rejoin(key, update.response)
      :leave => @leave(
        @keys.find(key) else panic("a row only leaves a group that it has joined"),
        update.response,
      )
    }
  }

  // The lists go back empty, so that the next batch can use their memory.
  keys.clear()
  batch.clear()
  (@batch_keys, @batch) = (keys, batch)
  @queued = proof_only([])
}
