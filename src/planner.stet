// Turns events into chunks of writes, and keeps track of which are still owed.
//
// It keeps to one rule: each slot of the store either holds what the community wants there, or is
// in the backlog. So an empty backlog means that every feed is right. The caller's part is to write
// a shard's chunks one after another, and to confirm each only once it's stored.
import bytes { Bytes }
import ./backlog { Backlog }
import ./community { Community, Policy }
import ./events { Event }
import ./feeds { Shard, Slot, Write, chunk_text_size }

pub type Planner { pub readonly community: Community, pub readonly backlog: Backlog }

pub Planner is Bytes

pub fn Planner.new() -> Planner {
  Planner { community: Community.new(), backlog: Backlog.new() }
}

pub fn Planner.consume(edit self, event: Event, policy: Policy) {
  require event.seq - 1 == @community.consumed
  claim every slot: Slot {
    is_changed = @community.wanted(slot) != (old @community).wanted(slot)
    if is_changed or (old @backlog).has(slot) { @backlog.has(slot) }
  }

  if event.action.actor() is some(user) { @backlog.note_activity(user, event.seq) }
  @backlog.add_all(@community.apply(event, policy))
}

// Returns the shard's next writes. Their slots stay in the backlog until they're confirmed.
pub fn Planner.next_chunk(self, shard: Shard, size: Int) -> List<Write> {
  claim every write in result { write.content == @community.wanted(write.slot) }

  var writes = List<Write>(), text_size = 0
  for slot in @backlog.first(shard, size) {
    write = Write { slot, content: @community.wanted(slot) }
    text_size += write.text_size()
    writes.push(write)
    if text_size >= chunk_text_size { break }
  }

  writes
}

// Returns the slots that a stored chunk has put right. That leaves out any that an edit, a deletion
// or a block overtook on its way to the store, and those have to be written again.
pub fn Planner.settled_by(self, chunk: [Write]) -> List<Slot> {
  claim every slot in result { chunk.has(Write { slot, content: @community.wanted(slot) }) }

  chunk.filter(write => write.content == @community.wanted(write.slot)).map(write => write.slot)
}

pub fn Planner.confirm(edit self, settled: [Slot]) {
  claim identical(@community, old @community)
  claim every slot: Slot {
    @backlog.has(slot) == ((old @backlog).has(slot) and not settled.has(slot))
  }

  for slot in settled { @backlog.remove(slot) }
}
