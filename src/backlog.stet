// The slots that still have to be written, and the order to write them in.
import sorted
import ./feeds { Feed, Item, Shard, Slot, User, shard_count }

// The feed with the lowest turn goes first.
type Turn = (Int, User)
type Queue = sorted.SortedMap<Turn, Feed>

pub type Backlog {
  pub readonly size: Int = 0,
  waiting: Map<Feed, Set<Item>> = Map(),
  last_active: Map<User, Int> = Map(),  // This has the number of each user's latest event.
  queues: List<Queue>,                  // Each shard has one, of its feeds in `waiting`.
}
  claim @size == @waiting.values().sum(items => items.size)
  claim every _, items in @waiting { not items.is_empty() }
  claim @queues.size == shard_count and every queue in @queues { queue.is_valid() }
  claim every feed, _ in @waiting { @queues[feed.shard()].get(turn(@last_active, feed)) == feed }
  claim every shard, queue in @queues {
    every entry in queue.entries() {
      feed = entry.value
      @waiting.has(feed) and feed.shard() == shard and entry.key == turn(@last_active, feed)
    }
  }

pub fn Backlog.new() -> Backlog {
  claim every slot: Slot { not result.has(slot) }

  Backlog { queues: List.filled_by(shard_count, _ => sorted.SortedMap.new()) }
}

pub data SavedBacklog { last_active: Map<User, Int>, slots: List<Slot> }

pub Backlog is StandIn {
  fn stand_in(self) -> SavedBacklog { SavedBacklog { last_active: @last_active, slots: @slots() } }

  fn from_stand_in(take saved: SavedBacklog) -> Backlog? {
    var backlog = Backlog { ..Backlog.new(), last_active: take saved.last_active }
    backlog.add_all(saved.slots)
    backlog
  }
}

pub proof fn loads_as_saved(backlog: Backlog) {
  claim Backlog.from_stand_in(backlog.stand_in()) is some(loaded)
    and (every slot: Slot { loaded.has(slot) == backlog.has(slot) })
    and every user: User { loaded.activity(user) == backlog.activity(user) }
}

pub fn Backlog.slots(self) -> List<Slot> {
  claim every slot: Slot { result.has(slot) == @has(slot) }

  var slots = List<Slot>()
  for feed, items in @waiting {
    invariant every slot: Slot { slots.has(slot) == (@has(slot) and not _rest.has(slot.feed)) }

    spec earlier = slots
    for item in items {
      invariant every slot: Slot {
        is_added = slot.feed == feed and items.has(slot.item) and not _rest.has(slot.item)
        slots.has(slot) == (earlier.has(slot) or is_added)
      }

      slots.push(Slot { feed, item })
    }
  }

  slots
}

pub fn Backlog.has(self, slot: Slot) -> Bool {
  @waiting.get(slot.feed) is some(items) and items.has(slot.item)
}

pub fn Backlog.add(edit self, slot: Slot) {
  claim every other: Slot { @has(other) == ((old self).has(other) or other == slot) }

  if not @waiting.has(slot.feed) {
    @waiting[slot.feed] = Set()
    enqueue(edit @queues, @last_active, slot.feed)
  }

  if @waiting[slot.feed].add(slot.item) { @size += 1 }
}

pub fn Backlog.add_all(edit self, slots: [Slot]) {
  claim every slot: Slot { @has(slot) == ((old self).has(slot) or slots.has(slot)) }

  for slot in slots { @add(slot) }
}

pub fn Backlog.remove(edit self, slot: Slot) {
  claim every other: Slot { @has(other) == ((old self).has(other) and other != slot) }

  edit items = @waiting.get(slot.feed) else return
  if items.swap_remove(slot.item) { @size -= 1 }
  if items.is_empty() {
    _ = @waiting.swap_remove(slot.feed)
    dequeue(edit @queues, @last_active, slot.feed)
  }
}

// Moves the user's feeds to the front, along with whatever they're already waiting for.
pub fn Backlog.note_activity(edit self, user: User, seq: Int) {
  claim every slot: Slot { @has(slot) == (old self).has(slot) }
  claim every other: User {
    @activity(other) == if other == user { seq } else { (old self).activity(other) }
  }

  (home, list) = (Feed.home(user), Feed.shared_list(user))
  if @waiting.has(home) { dequeue(edit @queues, @last_active, home) }
  if @waiting.has(list) { dequeue(edit @queues, @last_active, list) }
  prove every shard, queue in @queues {
    every entry in queue.entries() {
      feed = entry.value
      @waiting.has(feed)
        and feed.shard() == shard
        and entry.key == turn(@last_active, feed)
        and feed.owner() != user
    }
  }

  @last_active[user] = seq
  prove every queue in @queues {
    every entry in queue.entries() { entry.key == turn(@last_active, entry.value) }
  }

  if @waiting.has(home) { enqueue(edit @queues, @last_active, home) }
  if @waiting.has(list) { enqueue(edit @queues, @last_active, list) }
}

// The number of the latest event that showed the user to be active, or 0 if none has.
pub spec fn Backlog.activity(self, user: User) -> Int { @last_active.get(user) else 0 }

// True if the owner of `slot`'s feed was active more recently than the owner of `other`'s.
pub spec fn Backlog.outranks(self, slot: Slot, other: Slot) -> Bool {
  @activity(slot.feed.owner()) > @activity(other.feed.owner())
}

// Returns up to `count` of the shard's slots, those of the most recently active readers first.
// They stay in the backlog.
pub fn Backlog.first(self, shard: Shard, count: Int) -> List<Slot> {
  claim result.size <= max(count, 0)
  claim every slot in result { @has(slot) and slot.feed.shard() == shard }
  claim every slot: Slot {
    if @has(slot) and slot.feed.shard() == shard and not result.has(slot) {
      result.size >= count and every served in result { not @outranks(slot, served) }
    }
  }

  claim every later in 0..result.size {
    every earlier in 0..later { not @outranks(result[later], result[earlier]) }
  }

  spec entries = @queues[shard].entries()
  proof @queues[shard].is_ascending_when_valid()
  prove every feed, _ in @waiting {
    if feed.shard() == shard {
      any at in 0..entries.size { entries[at].value == feed }
    }
  }

  var slots = List<Slot>()
  spec var done = 0
  for entry in @queues[shard].iter() {
    invariant not _rest.is_reversed()
    invariant 0 <= done <= entries.size and _rest.entries() == entries[done..]
    invariant slots.size <= max(count, 0)
    invariant every slot in slots { @has(slot) and slot.feed.shard() == shard }
    invariant every slot: Slot {
      every at in 0..done {
        if @has(slot) and slot.feed == entries[at].value { slots.has(slot) }
      }
    }

    invariant every slot in slots {
      every at in done..entries.size {
        @activity(slot.feed.owner()) >= @activity(entries[at].value.owner())
      }
    }

    invariant every later in 0..slots.size {
      every earlier in 0..later { not @outranks(slots[later], slots[earlier]) }
    }

    prove entry == entries[done]
    prove every at in done..entries.size {
      @activity(entry.value.owner()) >= @activity(entries[at].value.owner())
    }

    spec before = slots
    items = @waiting[entry.value]
    for item in items {
      invariant slots.size <= max(count, 0)
      invariant before.is_prefix_of(slots)
      invariant every at in before.size..slots.size {
        slots[at].feed == entry.value and @has(slots[at])
      }

      invariant every other in items {
        _rest.has(other) or slots.has(Slot { feed: entry.value, item: other })
      }

      if slots.size >= count { return slots }
      slots.push(Slot { feed: entry.value, item })
    }

    spec done += 1
  }

  slots
}

// The size is 0 just when nothing is waiting.
pub proof fn is_empty_at_size_zero(backlog: Backlog) {
  claim backlog.size >= 0
  claim (backlog.size == 0) == every slot: Slot { not backlog.has(slot) }

  prove every feed, items in backlog.waiting {
    every item in items { backlog.has(Slot { feed, item }) }
  }
}

fn turn(last_active: Map<User, Int>, feed: Feed) -> Turn {
  (~(last_active.get(feed.owner()) else 0), feed.owner())
}

fn enqueue(edit queues: [Queue], last_active: Map<User, Int>, feed: Feed) {
  _ = queues[feed.shard()].put(turn(last_active, feed), feed)
}

fn dequeue(edit queues: [Queue], last_active: Map<User, Int>, feed: Feed) {
  _ = queues[feed.shard()].remove(turn(last_active, feed))
}
