// Turns events into chunks of writes, and keeps track of which are still owed.
//
// It keeps to one rule: each slot of the store either holds what the community wants there, or is
// in the backlog. So an empty backlog means that every feed is right. The caller's part is to write
// a shard's chunks one after another, and to confirm each only once it's stored. settling.stet
// proves that this is enough.
import bytes { Bytes }
import ./backlog { Backlog }
import ./community { Community, Policy }
import ./events { Event }
import ./feeds { Shard, Slot, User, Write, chunk_text_size }

pub type Planner {
  pub readonly community: Community,
  pub readonly backlog: Backlog,
  last_stored: Map<Shard, Int> = Map(),  // This has the number of each shard's latest chunk.
}

pub Planner is Bytes

pub fn Planner.new() -> Planner {
  Planner { community: Community.new(), backlog: Backlog.new() }
}

// Returns the slots that this adds to the backlog, apart from those of an expiry's sweep.
pub fn Planner.consume(edit self, event: Event, policy: Policy) -> ignorable List<Slot> {
  require event.seq - 1 == @community.consumed
  claim identical(@community, applied(old @community, event, policy))
  claim every slot: Slot {
    is_changed = @community.wanted(slot) != (old @community).wanted(slot)
    if is_changed or (old @backlog).has(slot) { @backlog.has(slot) }
  }

  claim every user: User {
    is_active = match event.action {
      :post(post) => post.author == user
      :follow(pair) | :unfollow(pair) | :block(pair) | :unblock(pair) => pair.reader == user
      :visit(visit) => visit.reader == user
      :revise(_) | :delete(_) | :expire(_) => false
    }

    @backlog.activity(user) == if is_active { event.seq } else { (old @backlog).activity(user) }
  }

  if event.action.actor() is some(user) { @backlog.note_activity(user, event.seq) }
  stale = @community.apply(event, policy)
  added = @backlog.add_all_returning_new(take stale.slots)
  @backlog.add_sweep(take stale.sweep)
  added
}

// A claim can't call a method that edits, so it calls this.
pub fn applied(community: Community, event: Event, policy: Policy) -> Community {
  var after = copy community
  _ = after.apply(event, policy)
  after
}

// Returns the shard's next writes. Their slots stay in the backlog until they're confirmed.
pub fn Planner.next_chunk(self, shard: Shard, size: Int) -> List<Write> {
  claim every write in result { write.content == @community.wanted(write.slot) }
  claim every write in result {
    @backlog.has(write.slot) and write.slot.feed.shard() == shard
  }

  claim result.size <= max(size, 0)

  // A writer is never left idle while its shard has work.
  claim every slot: Slot {
    if size > 0 and @backlog.has(slot) and slot.feed.shard() == shard { not result.is_empty() }
  }

  // No slot is left waiting behind that of a reader who was active less recently.
  claim every slot: Slot {
    if @backlog.has(slot) and slot.feed.shard() == shard {
      (any write in result { write.slot == slot })
        or every write in result { not @backlog.outranks(slot, write.slot) }
    }
  }

  slots = @backlog.first(shard, size)
  var writes = List<Write>(), text_size = 0
  for at, slot in slots {
    invariant writes.size == at and every i in 0..at { writes[i].slot == slots[i] }

    write = Write { slot, content: @community.wanted(slot) }
    text_size += write.text_size()
    writes.push(write)
    if text_size >= chunk_text_size { break }
  }

  writes
}

// Returns the slots that a stored chunk has put right. That leaves out any that an edit, a deletion
// or a block overtook on its way to the store, and those have to be written again.
pub fn Planner.settled_by(self, chunk: [Write]) -> List<Slot> {
  claim every slot in result { chunk.has(Write { slot, content: @community.wanted(slot) }) }
  claim every write in chunk {
    if write.content == @community.wanted(write.slot) { result.has(write.slot) }
  }

  chunk.filter(write => write.content == @community.wanted(write.slot)).map(write => write.slot)
}

pub fn Planner.confirm(edit self, settled: [Slot]) {
  claim identical(@community, old @community)
  claim every user: User { @backlog.activity(user) == (old @backlog).activity(user) }
  claim every slot: Slot {
    @backlog.has(slot) == ((old @backlog).has(slot) and not settled.has(slot))
  }

  for slot in settled { @backlog.remove(slot) }
}

pub fn Planner.chunks_stored(self, shard: Shard) -> Int { @last_stored.get(shard) else 0 }

pub fn Planner.note_stored(edit self, shard: Shard, number: Int) {
  claim identical(@community, old @community) and identical(@backlog, old @backlog)
  claim every other: Shard {
    @chunks_stored(other) == if other == shard { number } else { (old self).chunks_stored(other) }
  }

  @last_stored[shard] = number
}
