// The slots that still have to be written, and the order to write them in.
import sorted
import ./feeds { Feed, Item, Shard, Slot, User, shard_count }

// The feed with the lowest turn goes first.
type Turn = (Int, User)

pub type Backlog {
  pub readonly size: Int = 0,
  waiting: Map<Feed, Set<Item>> = Map(),
  last_active: Map<User, Int> = Map(),         // This has the number of each user's latest event.
  queues: List<sorted.SortedMap<Turn, Feed>>,  // Each shard has one, of its feeds in `waiting`.
}

pub fn Backlog.new() -> Backlog {
  claim every slot: Slot { not result.has(slot) }

  Backlog { queues: List.filled_by(shard_count, _ => sorted.SortedMap.new()) }
}

pub data SavedBacklog { last_active: Map<User, Int>, slots: List<Slot> }

pub Backlog is StandIn {
  fn stand_in(self) -> SavedBacklog { SavedBacklog { last_active: @last_active, slots: @slots() } }

  fn from_stand_in(take saved: SavedBacklog) -> Backlog? {
    var backlog = Backlog { ..Backlog.new(), last_active: take saved.last_active }
    backlog.add_all(saved.slots)
    backlog
  }
}

pub fn Backlog.slots(self) -> List<Slot> {
  var slots = List<Slot>()
  for feed, items in @waiting {
    for item in items { slots.push(Slot { feed, item }) }
  }

  slots
}

pub fn Backlog.has(self, slot: Slot) -> Bool {
  @waiting.get(slot.feed) is some(items) and items.has(slot.item)
}

pub fn Backlog.add(edit self, slot: Slot) {
  claim every other: Slot { @has(other) == ((old self).has(other) or other == slot) }

  if not @waiting.has(slot.feed) {
    @waiting[slot.feed] = Set()
    @enqueue(slot.feed)
  }

  if @waiting[slot.feed].add(slot.item) { @size += 1 }
}

pub fn Backlog.add_all(edit self, slots: [Slot]) {
  claim every slot: Slot { @has(slot) == ((old self).has(slot) or slots.has(slot)) }

  for slot in slots { @add(slot) }
}

pub fn Backlog.remove(edit self, slot: Slot) {
  claim every other: Slot { @has(other) == ((old self).has(other) and other != slot) }

  edit items = @waiting.get(slot.feed) else return
  if items.swap_remove(slot.item) { @size -= 1 }
  if items.is_empty() {
    _ = @waiting.swap_remove(slot.feed)
    @dequeue(slot.feed)
  }
}

// Moves the user's feeds to the front, along with whatever they're already waiting for.
pub fn Backlog.note_activity(edit self, user: User, seq: Int) {
  claim every slot: Slot { @has(slot) == (old self).has(slot) }

  queued = [Feed.home(user), Feed.shared_list(user)].filter(feed => @waiting.has(feed))
  for feed in queued { @dequeue(feed) }
  @last_active[user] = seq
  for feed in queued { @enqueue(feed) }
}

// Returns up to `count` of the shard's slots, those of the most recently active readers first.
// They stay in the backlog.
pub fn Backlog.first(self, shard: Shard, count: Int) -> List<Slot> {
  var slots = List<Slot>()
  for entry in @queues[shard].iter() {
    for item in @waiting[entry.value] {
      if slots.size >= count { return slots }
      slots.push(Slot { feed: entry.value, item })
    }
  }

  slots
}

fn Backlog.turn(self, feed: Feed) -> Turn {
  (-(@last_active.get(feed.owner()) else 0), feed.owner())
}

fn Backlog.enqueue(edit self, feed: Feed) {
  turn = @turn(feed)
  _ = @queues[feed.shard()].put(turn, feed)
}

fn Backlog.dequeue(edit self, feed: Feed) {
  turn = @turn(feed)
  _ = @queues[feed.shard()].remove(turn)
}
