// Some of one author's posts, sorted so that finding those in a follower's window doesn't look at
// the others. An expiry may take a great many posts that few followers have.
import ./feeds { Item, Position, PostId, Window }

data Entry { id: PostId, position: Position }

// A window covers the end of each list: the latest posts by time, and the latest to arrive.
pub type Batch {
  pub readonly posts: Map<PostId, Position>,
  by_time: List<Entry>,
  by_seq: List<Entry>,
}
  claim lists(@by_time, @posts) and lists(@by_seq, @posts)
  claim every later in 0..@by_time.size {
    every at in 0..later { @by_time[at].position <= @by_time[later].position }
  }
  claim every later in 0..@by_seq.size {
    every at in 0..later { @by_seq[at].position.1 <= @by_seq[later].position.1 }
  }

spec fn lists(entries: [Entry], posts: Map<PostId, Position>) -> Bool {
  (every entry in entries { posts.get(entry.id) == entry.position })
    and every id, position in posts { entries.has(Entry { id, position }) }
}

pub fn Batch.new(take posts: Map<PostId, Position>) -> Batch {
  claim identical(result.posts, old posts)

  entries = posts.map((id, position) => Entry { id, position })
  by_time = entries.sorted_by(entry => entry.position)
  Batch { posts, by_time, by_seq: entries.sorted_by(entry => entry.position.1) }
}

// Only the posts are saved.
pub Batch is StandIn {
  fn stand_in(self) -> Map<PostId, Position> { @posts }

  fn from_stand_in(take posts: Map<PostId, Position>) -> Batch? {
    claim result is some(loaded) and identical(loaded.posts, old posts)

    Batch.new(posts)
  }
}

pub fn Batch.covers(self, window: Window, item: Item) -> Bool {
  item is :post(id) and @posts.get(id) is some(position) and window.covers_position(position)
}

pub fn Batch.covers_any(self, window: Window) -> Bool {
  claim every item: Item {
    if @covers(window, item) { result }
  }

  (@by_time.last() is some(latest) and window.covers_position(latest.position))
    or (@by_seq.last() is some(last) and window.covers_position(last.position))
}

// Pushes the posts that the window covers, until there are `count` items in all.
pub fn Batch.push_covered(self, window: Window, count: Int, edit items: List<Item>) {
  claim every item in old items { items.has(item) }
  claim every item in items { (old items).has(item) or @covers(window, item) }
  claim items.size >= count or every item: Item {
    if @covers(window, item) { items.has(item) }
  }

  for at, entry in reverse @by_time {
    invariant every done in at..@by_time.size { items.has(:post(@by_time[done].id)) }

    if not window.covers_as_backfill(entry.position) { break }
    if items.size >= count { return }
    items.push(:post(entry.id))
  }

  for at, entry in reverse @by_seq {
    invariant every id, position in @posts {
      if window.covers_as_backfill(position) { items.has(:post(id)) }
    }

    invariant every done in at..@by_seq.size { items.has(:post(@by_seq[done].id)) }

    if not window.covers_as_new(entry.position) or items.size >= count { return }
    if not window.covers_as_backfill(entry.position) { items.push(:post(entry.id)) }
  }
}
