// The slots that still have to be written, and the order to write them in.
//
// Most are listed one by one. An expiry's stay in a sweep, and a feed's are only listed once the
// first of them has been written. Until then one is listed, to hold the feed's place in its queue.
import sorted
import ./feeds { Feed, Item, Shard, Slot, User, shard_count }
import ./sweeps { Sweep }

// The feed with the lowest turn goes first.
type Turn = (Int, User)
type Queue = sorted.SortedMap<Turn, Feed>

pub type Backlog {
  pub readonly size: Int = 0,  // This counts the slots that are listed.
  waiting: Map<Feed, Set<Item>> = Map(),
  last_active: Map<User, Int> = Map(),  // This has the number of each user's latest event.
  queues: List<Queue>,                  // Each shard has one, of its feeds in `waiting`.
  sweep: Sweep = Sweep.new(),
}
  claim @size == @waiting.values().sum(items => items.size)
  claim every _, items in @waiting { not items.is_empty() }
  claim every slot: Slot {
    if @sweep.has(slot) {
      @waiting.get(slot.feed) is some(items)
        and any item in items { @sweep.has(Slot { feed: slot.feed, item }) }
    }
  }
  claim @queues.size == shard_count and every queue in @queues { queue.is_valid() }
  claim every feed, _ in @waiting { @queues[feed.shard()].get(turn(@last_active, feed)) == feed }
  claim every shard, queue in @queues {
    every entry in queue.entries() {
      feed = entry.value
      @waiting.has(feed) and feed.shard() == shard and entry.key == turn(@last_active, feed)
    }
  }

pub fn Backlog.new() -> Backlog {
  claim every slot: Slot { not result.has(slot) }

  Backlog { queues: List.filled_by(shard_count, _ => sorted.SortedMap.new()) }
}

pub data SavedBacklog { last_active: Map<User, Int>, slots: List<Slot>, sweep: Sweep = Sweep.new() }

pub Backlog is StandIn {
  fn stand_in(self) -> SavedBacklog {
    SavedBacklog { last_active: @last_active, slots: @listed_slots(), sweep: @sweep }
  }

  fn from_stand_in(take saved: SavedBacklog) -> Backlog? {
    var backlog = Backlog { ..Backlog.new(), last_active: take saved.last_active }
    backlog.add_all(saved.slots)
    backlog.begin_sweep(take saved.sweep)
    backlog
  }
}

pub proof fn loads_as_saved(backlog: Backlog) {
  claim Backlog.from_stand_in(backlog.stand_in()) is some(loaded)
    and (every slot: Slot { loaded.has(slot) == backlog.has(slot) })
    and every user: User { loaded.activity(user) == backlog.activity(user) }
}

pub fn Backlog.listed_slots(self) -> List<Slot> {
  claim every slot: Slot { result.has(slot) == @is_listed(slot) }

  var slots = List<Slot>()
  for feed, items in @waiting {
    invariant every slot: Slot {
      slots.has(slot) == (@is_listed(slot) and not _rest.has(slot.feed))
    }

    spec earlier = slots
    for item in items {
      invariant every slot: Slot {
        is_added = slot.feed == feed and items.has(slot.item) and not _rest.has(slot.item)
        slots.has(slot) == (earlier.has(slot) or is_added)
      }

      slots.push(Slot { feed, item })
    }
  }

  slots
}

pub fn Backlog.has(self, slot: Slot) -> Bool { @is_listed(slot) or @sweep.contains(slot) }

fn Backlog.is_listed(self, slot: Slot) -> Bool {
  @waiting.get(slot.feed) is some(items) and items.has(slot.item)
}

pub fn Backlog.is_sweeping(self) -> Bool { not @sweep.is_empty() }

// Returns how many slots are waiting, listed or not. This is slow during a sweep.
pub fn Backlog.count(self) -> Int {
  claim (result == 0) == every slot: Slot { not @has(slot) }

  proof is_empty_at_size_zero(self)
  @size + @sweep.feeds().sum(feed => @unlisted_items(feed).size)
}

// Returns how many feeds each item is waiting in.
pub fn Backlog.count_by_item(self) -> Map<Item, Int> {
  var counts = Map<Item, Int>()
  for feed, items in @waiting {
    for item in items { counts.increment(item) }
    for item in @unlisted_items(feed) { counts.increment(item) }
  }

  counts
}

fn Backlog.unlisted_items(self, feed: Feed) -> List<Item> {
  claim every item: Item {
    slot = Slot { feed, item }
    result.has(item) == (@has(slot) and not @is_listed(slot))
  }

  var items = @sweep.items(feed)
  if @waiting.get(feed) is some(listed) { items.retain(item => not listed.has(item)) }
  items
}

pub fn Backlog.add(edit self, slot: Slot) {
  claim every other: Slot { @has(other) == ((old self).has(other) or other == slot) }
  claim every other: Slot {
    @is_listed(other) == ((old self).is_listed(other) or other == slot)
  }

  claim identical(@sweep, old @sweep)

  if not @waiting.has(slot.feed) {
    @waiting[slot.feed] = Set()
    enqueue(edit @queues, @last_active, slot.feed)
  }

  if @waiting[slot.feed].add(slot.item) { @size += 1 }
}

pub fn Backlog.add_all(edit self, slots: [Slot]) {
  claim every slot: Slot { @has(slot) == ((old self).has(slot) or slots.has(slot)) }
  claim every slot: Slot {
    @is_listed(slot) == ((old self).is_listed(slot) or slots.has(slot))
  }

  claim identical(@sweep, old @sweep)

  for slot in slots { @add(slot) }
}

// Adds every slot, as `add_all` does, and returns those that weren't already listed.
pub fn Backlog.add_all_returning_new(edit self, take slots: List<Slot>) -> List<Slot> {
  claim every slot: Slot {
    @has(slot) == ((old self).has(slot) or (old slots).has(slot))
  }

  var added = List<Slot>()
  for slot in take slots {
    size_before = @size
    @add(slot)
    if @size > size_before { added.push(slot) }
  }

  added
}

// There's one sweep at a time, so this lists all that's left of an earlier one.
pub fn Backlog.add_sweep(edit self, take sweep: Sweep) {
  claim every slot: Slot { @has(slot) == ((old self).has(slot) or sweep.has(slot)) }

  if sweep.is_empty() { return }
  unfinished = @sweep.feeds()
  for at, feed in unfinished {
    invariant every slot: Slot {
      if @sweep.has(slot) { unfinished[at..].has(slot.feed) }
    }

    @list_swept(feed)
  }

  @begin_sweep(sweep)
}

fn Backlog.begin_sweep(edit self, take sweep: Sweep) {
  proved require every slot: Slot { not @sweep.has(slot) }
  claim every slot: Slot { @has(slot) == ((old self).has(slot) or sweep.has(slot)) }

  @add_all(sweep.first_slots())
  @sweep = sweep
}

// Moves the feed's slots from the sweep to the list.
fn Backlog.list_swept(edit self, feed: Feed) {
  claim every slot: Slot { @has(slot) == (old self).has(slot) }
  claim every slot: Slot {
    @sweep.has(slot) == ((old @sweep).has(slot) and slot.feed != feed)
  }

  items = @sweep.items(feed)
  for at, item in items {
    invariant every slot: Slot { @has(slot) == (old self).has(slot) }
    invariant every done in 0..at { @is_listed(Slot { feed, item: items[done] }) }

    @add(Slot { feed, item })
  }

  @sweep.remove(feed)
}

pub fn Backlog.remove(edit self, slot: Slot) {
  claim every other: Slot { @has(other) == ((old self).has(other) and other != slot) }

  // Not for just any slot, or the chunks that an expiry overtook could list thousands of feeds.
  if @sweep.contains(slot) { @list_swept(slot.feed) }
  @unlist(slot)
}

fn Backlog.unlist(edit self, slot: Slot) {
  proved require not @sweep.has(slot)
  claim every other: Slot { @has(other) == ((old self).has(other) and other != slot) }

  edit items = @waiting.get(slot.feed) else return
  if items.swap_remove(slot.item) { @size -= 1 }
  if items.is_empty() {
    _ = @waiting.swap_remove(slot.feed)
    dequeue(edit @queues, @last_active, slot.feed)
  }
}

// Moves the user's feeds to the front, along with whatever they're already waiting for.
pub fn Backlog.note_activity(edit self, user: User, seq: Int) {
  claim every slot: Slot { @has(slot) == (old self).has(slot) }
  claim every other: User {
    @activity(other) == if other == user { seq } else { (old self).activity(other) }
  }

  (home, list) = (Feed.home(user), Feed.shared_list(user))
  if @waiting.has(home) { dequeue(edit @queues, @last_active, home) }
  if @waiting.has(list) { dequeue(edit @queues, @last_active, list) }
  prove every shard, queue in @queues {
    every entry in queue.entries() {
      feed = entry.value
      @waiting.has(feed)
        and feed.shard() == shard
        and entry.key == turn(@last_active, feed)
        and feed.owner() != user
    }
  }

  @last_active[user] = seq
  prove every queue in @queues {
    every entry in queue.entries() { entry.key == turn(@last_active, entry.value) }
  }

  if @waiting.has(home) { enqueue(edit @queues, @last_active, home) }
  if @waiting.has(list) { enqueue(edit @queues, @last_active, list) }
}

// The number of the latest event that showed the user to be active, or 0 if none has.
pub spec fn Backlog.activity(self, user: User) -> Int { @last_active.get(user) else 0 }

// True if the owner of `slot`'s feed was active more recently than the owner of `other`'s.
pub spec fn Backlog.outranks(self, slot: Slot, other: Slot) -> Bool {
  @activity(slot.feed.owner()) > @activity(other.feed.owner())
}

// Returns up to `count` of the shard's slots, those of the most recently active readers first.
// They stay in the backlog.
pub fn Backlog.first(self, shard: Shard, count: Int) -> List<Slot> {
  claim result.size <= max(count, 0)
  claim every slot in result { @has(slot) and slot.feed.shard() == shard }
  claim every slot: Slot {
    if @has(slot) and slot.feed.shard() == shard and not result.has(slot) {
      result.size >= count and every served in result { not @outranks(slot, served) }
    }
  }

  claim every later in 0..result.size {
    every earlier in 0..later { not @outranks(result[later], result[earlier]) }
  }

  spec entries = @queues[shard].entries()
  proof @queues[shard].is_ascending_when_valid()
  prove every feed, _ in @waiting {
    if feed.shard() == shard {
      any at in 0..entries.size { entries[at].value == feed }
    }
  }

  var slots = List<Slot>()
  spec var done = 0
  for entry in @queues[shard].iter() {
    invariant not _rest.is_reversed()
    invariant 0 <= done <= entries.size and _rest.entries() == entries[done..]
    invariant slots.size <= max(count, 0)
    invariant every slot in slots { @has(slot) and slot.feed.shard() == shard }
    invariant every slot: Slot {
      every at in 0..done {
        if @has(slot) and slot.feed == entries[at].value { slots.has(slot) }
      }
    }

    invariant every slot in slots {
      every at in done..entries.size {
        @activity(slot.feed.owner()) >= @activity(entries[at].value.owner())
      }
    }

    invariant every later in 0..slots.size {
      every earlier in 0..later { not @outranks(slots[later], slots[earlier]) }
    }

    prove entry == entries[done]
    prove every at in done..entries.size {
      @activity(entry.value.owner()) >= @activity(entries[at].value.owner())
    }

    @push_slots(entry.value, count, edit slots)
    if slots.size >= count { return slots }

    spec done += 1
  }

  slots
}

// Pushes the feed's slots, until there are `count` in all.
fn Backlog.push_slots(self, feed: Feed, count: Int, edit slots: List<Slot>) {
  require @waiting.has(feed)
  claim (old slots).is_prefix_of(slots) and slots.size <= max(count, (old slots).size)
  claim every at in (old slots).size..slots.size { slots[at].feed == feed and @has(slots[at]) }
  claim slots.size >= count or every item: Item {
    if @has(Slot { feed, item }) { slots.has(Slot { feed, item }) }
  }

  listed = @waiting[feed]
  for item in listed {
    invariant every other in listed { _rest.has(other) or slots.has(Slot { feed, item: other }) }

    if slots.size >= count { return }
    slots.push(Slot { feed, item })
  }

  if not @is_sweeping() { return }
  unlisted = @unlisted_items(feed)
  for at, item in unlisted {
    invariant every other in listed { slots.has(Slot { feed, item: other }) }
    invariant every done in 0..at { slots.has(Slot { feed, item: unlisted[done] }) }

    if slots.size >= count { return }
    slots.push(Slot { feed, item })
  }
}

// The size is 0 just when nothing is waiting.
pub proof fn is_empty_at_size_zero(backlog: Backlog) {
  claim backlog.size >= 0
  claim (backlog.size == 0) == every slot: Slot { not backlog.has(slot) }

  prove every feed, items in backlog.waiting {
    every item in items { backlog.has(Slot { feed, item }) }
  }
}

fn turn(last_active: Map<User, Int>, feed: Feed) -> Turn {
  (~(last_active.get(feed.owner()) else 0), feed.owner())
}

fn enqueue(edit queues: [Queue], last_active: Map<User, Int>, feed: Feed) {
  _ = queues[feed.shard()].put(turn(last_active, feed), feed)
}

fn dequeue(edit queues: [Queue], last_active: Map<User, Int>, feed: Feed) {
  _ = queues[feed.shard()].remove(turn(last_active, feed))
}
