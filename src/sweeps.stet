// The copies that an expiry removes, which can be far too many to list.
//
// A Sweep keeps them as the posts that expired and each feed's portions of those, and lists the
// slots of one feed at a time.
import bytes { Bytes }
import ./batches { Batch }
import ./feeds { Feed, Item, Position, Post, PostId, Slot, User, Window }

// A feed's part of one batch. It has a copy of each post there that the window covers.
data Portion { batch: Size, window: Window }

// A feed may have a great many portions, so `batches_of` leads to the few that could have a post.
pub type Sweep {
  batches: List<Batch> = [],
  portions: Map<Feed, List<Portion>> = Map(),
  batches_of: Map<PostId, List<Int>> = Map(),
}
  claim every _, portions in @portions { are_in_order(portions, @batches.size) }
  claim every at, batch in @batches {
    every id, _ in batch.posts { @batches_of.get(id) is some(places) and places.has(at) }
  }

// True if the portions are of different batches among the first `count`, in order.
spec fn are_in_order(portions: [Portion], count: Int) -> Bool {
  every later in 0..portions.size {
    portions[later].batch < count
      and every at in 0..later { portions[at].batch < portions[later].batch }
  }
}

fn check_order(portions: [Portion], count: Int) -> Bool {
  claim result == are_in_order(portions, count)

  every at in 0..portions.size {
    portions[at].batch < count and (at == 0 or portions[at - 1].batch < portions[at].batch)
  }
}

pub data SavedSweep { batches: List<Batch> = [], portions: Map<Feed, List<Portion>> = Map() }

// Existing stores have the field under its earlier name.
pub SavedSweep is Bytes { portions as "shares" }

pub Sweep is Bytes

pub Sweep is StandIn {
  fn stand_in(self) -> SavedSweep { SavedSweep { batches: @batches, portions: @portions } }

  fn from_stand_in(take saved: SavedSweep) -> Sweep? {
    SavedSweep { batches, portions } = take saved
    if not portions.all((_, theirs) => check_order(theirs, batches.size)) { return none }

    var batches_of = Map<PostId, List<Int>>()
    for at, batch in batches { note_batch(edit batches_of, batch, at) }
    Sweep { batches, portions, batches_of }
  }
}

pub proof fn loads_as_saved(sweep: Sweep) {
  claim Sweep.from_stand_in(sweep.stand_in()) is some(loaded)
    and every slot: Slot { loaded.has(slot) == sweep.has(slot) }
}

fn note_batch(edit batches_of: Map<PostId, List<Int>>, batch: Batch, at: Int) {
  claim every id, _ in batch.posts { batches_of.get(id) is some(places) and places.has(at) }
  claim every id, earlier in old batches_of {
    batches_of.get(id) is some(places) and every place in earlier { places.has(place) }
  }

  for id, _ in batch.posts { batches_of.get_or_insert(id, []).push(at) }
}

pub fn Sweep.new() -> Sweep {
  claim result.is_empty()

  Sweep {}
}

pub fn Sweep.is_empty(self) -> Bool { @portions.is_empty() }

pub fn Sweep.feeds(self) -> List<Feed> { @portions.keys() }

pub spec fn Sweep.has(self, slot: Slot) -> Bool {
  @portions.get(slot.feed) is some(portions)
    and portions.any(portion => covers(@batches, portion, slot.item))
}

fn covers(batches: [Batch], portion: Portion, item: Item) -> Bool {
  batches.get(portion.batch) is some(batch) and batch.covers(portion.window, item)
}

// This is `has`, without looking at each of the feed's portions.
pub fn Sweep.contains(self, slot: Slot) -> Bool {
  claim result == @has(slot)

  :post(id) = slot.item else return false
  places = @batches_of.get(id) else return false
  portions = @portions.get(slot.feed) else return false
  for place in places {
    at = portions.partition_point(portion => portion.batch < place)
    if portions.get(at) is some(portion) and covers(@batches, portion, slot.item) { return true }
  }

  false
}

// Adds each reader's copies of those posts that their window covers.
pub fn Sweep.add(edit self, take posts: Map<PostId, Position>, windows: Map<User, Window>) {
  claim every slot: Slot {
    if (old self).has(slot) { @has(slot) }
  }

  claim every reader, window in windows {
    every id, position in old posts {
      if window.covers_position(position) { @has(Slot { feed: :home(reader), item: :post(id) }) }
    }
  }

  if posts.is_empty() { return }
  (batch, at) = (Batch.new(posts), @batches.size)
  note_batch(edit @batches_of, batch, at)
  for reader, window in windows {
    invariant every feed, portions in @portions {
      is_done = feed is :home(owner) and windows.has(owner) and not _rest.has(owner)
      are_in_order(portions, if is_done { at + 1 } else { at })
    }

    invariant every feed, earlier in old @portions {
      @portions.get(feed) is some(portions) and every portion in earlier { portions.has(portion) }
    }

    invariant every other, theirs in windows {
      if batch.covers_any(theirs) and not _rest.has(other) {
        @portions.get(:home(other)) is some(portions)
          and portions.has(Portion { batch: at, window: theirs })
      }
    }

    if batch.covers_any(window) {
      @portions.get_or_insert(:home(reader), []).push(Portion { batch: at, window })
    }
  }

  @batches.push(batch)
}

// Adds these readers' copies of one post. A mention has no window, but a sweep is saved as windows.
// So the post gets a batch to itself, where any window that covers it stands for just that copy.
pub fn Sweep.add_mentions(edit self, post: Post, take readers: List<User>) {
  claim every slot: Slot {
    if (old self).has(slot) { @has(slot) }
  }

  claim every reader in old readers { @has(Slot { feed: :home(reader), item: :post(post.id) }) }

  var posts = Map<PostId, Position>(), windows = Map<User, Window>()
  posts[post.id] = post.position()
  for reader in take readers {
    windows[reader] = Window { after: post.seq, oldest: post.position() }
  }

  @add(posts, windows)
}

// Returns up to `count` of the items that the sweep has in this feed.
pub fn Sweep.items(self, feed: Feed, count: Int = Int.max_value()) -> List<Item> {
  claim every item in result { @has(Slot { feed, item }) }
  claim result.size >= count or every item: Item {
    if @has(Slot { feed, item }) { result.has(item) }
  }

  var items = List<Item>()
  portions = @portions.get(feed) else return items
  for at, portion in portions {
    invariant every item: Item {
      every done in 0..at {
        if covers(@batches, portions[done], item) { items.has(item) }
      }
    }

    @batches[portion.batch].push_covered(portion.window, count, edit items)
    if items.size >= count { return items }
  }

  items
}

// Returns a slot from each of the sweep's feeds.
pub fn Sweep.first_slots(self) -> List<Slot> {
  claim every slot in result { @has(slot) }
  claim every slot: Slot {
    if @has(slot) {
      any first in result { first.feed == slot.feed }
    }
  }

  var slots = List<Slot>()
  for feed, _ in @portions {
    invariant every slot: Slot {
      if @has(slot) and not _rest.has(slot.feed) {
        any first in slots { first.feed == slot.feed }
      }
    }

    if @items(feed, 1).first() is some(item) { slots.push(Slot { feed, item }) }
  }

  slots
}

// The posts are forgotten along with the last feed.
pub fn Sweep.remove(edit self, feed: Feed) {
  claim every slot: Slot { @has(slot) == ((old self).has(slot) and slot.feed != feed) }

  _ = @portions.swap_remove(feed)
  if @portions.is_empty() { self = Sweep {} }
}
