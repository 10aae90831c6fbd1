// The slots that an event makes stale.
//
// An expiry can make far too many to list. A Sweep keeps them as the posts that expired and the
// follows that brought those in, and lists the slots of one feed at a time.
import bytes { Bytes }
import ./feeds { Feed, Item, Position, PostId, Slot, User, Window }

pub data Stale { slots: List<Slot> = [], sweep: Sweep = Sweep.new() }

pub spec fn Stale.has(self, slot: Slot) -> Bool { @slots.has(slot) or @sweep.has(slot) }

// Some of one author's posts.
pub type Batch = Map<PostId, Position>

// A feed has a copy of each post in this batch that the window covers.
data Share { batch: Size, window: Window }

pub type Sweep { batches: List<Batch> = [], shares: Map<Feed, List<Share>> = Map() }
  claim every _, shares in @shares {
    every share in shares { share.batch < @batches.size }
  }

pub Sweep is Bytes

pub fn Sweep.new() -> Sweep {
  claim result.is_empty()

  Sweep {}
}

pub fn Sweep.is_empty(self) -> Bool { @shares.is_empty() }

pub fn Sweep.feeds(self) -> List<Feed> { @shares.keys() }

pub fn Sweep.has(self, slot: Slot) -> Bool {
  @shares.get(slot.feed) is some(shares) and shares.any(share => covers(@batches, share, slot.item))
}

fn covers(batches: [Batch], share: Share, item: Item) -> Bool {
  item is :post(id)
    and batches.get(share.batch) is some(batch)
    and batch.get(id) is some(position)
    and share.window.covers_position(position)
}

// Adds the followers' copies of these posts.
pub fn Sweep.add(edit self, batch: Batch, followers: Map<User, Window>) {
  claim every slot: Slot {
    if (old self).has(slot) { @has(slot) }
  }

  claim every reader, window in followers {
    every id, position in batch {
      if window.covers_position(position) { @has(Slot { feed: :home(reader), item: :post(id) }) }
    }
  }

  if batch.is_empty() { return }
  @batches.push(batch)
  for reader, window in followers {
    if batch.any((_, position) => window.covers_position(position)) {
      @shares.get_or_insert(:home(reader), []).push(Share { batch: @batches.size - 1, window })
    }
  }
}

// Returns up to `count` of the items that the sweep has in this feed.
pub fn Sweep.items(self, feed: Feed, count: Int = Int.max_value()) -> List<Item> {
  claim every item in result { @has(Slot { feed, item }) }
  claim result.size >= count or every item: Item {
    if @has(Slot { feed, item }) { result.has(item) }
  }

  var items = List<Item>()
  shares = @shares.get(feed) else return items
  for at, share in shares {
    invariant every item: Item {
      every done in 0..at {
        if covers(@batches, shares[done], item) { items.has(item) }
      }
    }

    spec earlier = items
    batch = @batches[share.batch]
    for id, position in batch {
      invariant every item in earlier { items.has(item) }
      invariant every other, place in batch {
        if share.window.covers_position(place) and not _rest.has(other) { items.has(:post(other)) }
      }

      if not share.window.covers_position(position) { continue }
      if items.size >= count { return items }
      items.push(:post(id))
    }
  }

  items
}

// Returns a slot from each of the sweep's feeds.
pub fn Sweep.first_slots(self) -> List<Slot> {
  claim every slot in result { @has(slot) }
  claim every slot: Slot {
    if @has(slot) {
      any first in result { first.feed == slot.feed }
    }
  }

  var slots = List<Slot>()
  for feed, _ in @shares {
    invariant every slot: Slot {
      if @has(slot) and not _rest.has(slot.feed) {
        any first in slots { first.feed == slot.feed }
      }
    }

    if @items(feed, 1).first() is some(item) { slots.push(Slot { feed, item }) }
  }

  slots
}

// The posts are forgotten along with the last feed.
pub fn Sweep.remove(edit self, feed: Feed) {
  claim every slot: Slot { @has(slot) == ((old self).has(slot) and slot.feed != feed) }

  _ = @shares.swap_remove(feed)
  if @shares.is_empty() { self = Sweep {} }
}
