// One author's posts and audience, and what they call for in the feed store.
//
// Nothing here says what to write. `wanted` says what a slot should hold now, and each change
// returns the slots whose answer it may have changed. So a slot that's still waiting when its post
// is edited or deleted gets the latest version, or nothing.
import sorted
import ./feeds { Content, Feed, Item, Position, Post, PostId, Slot, User, Window }

pub type Author {
  pub readonly name: User,
  pub readonly posts: Map<PostId, Post> = Map(),  // Deleted posts aren't kept.
  pub readonly latest_seq: Int = 0,
  pub readonly followers: Map<User, Window> = Map(),
  pub readonly blocked_by: Set<User> = Set(),
  timeline: sorted.SortedMap<Position, PostId> = sorted.SortedMap.new(),
}
  claim every reader in @blocked_by { not @followers.has(reader) }
  claim @timeline.is_valid()
  claim every id, post in @posts {
    post.seq <= @latest_seq and @timeline.get(post.position()) == id
  }

pub fn Author.new(name: User) -> Author { Author { name } }

// Returns what this slot should hold of the author's, once work settles.
pub fn Author.wanted(self, slot: Slot) -> Content? {
  claim if slot.feed is :home(reader) and @blocked_by.has(reader) { result is none }

  :home(reader) = slot.feed else return none
  :post(id) = slot.item else return none
  window = try @followers.get(reader)
  post = try @posts.get(id)
  if window.covers(post) { :post(post) } else { none }
}

// True if `stale` has every slot that should hold something else after a change.
spec fn is_complete(stale: [Slot], before: Author, after: Author) -> Bool {
  every slot: Slot { after.wanted(slot) == before.wanted(slot) or stale.has(slot) }
}

pub fn Author.publish(edit self, post: Post) -> List<Slot> {
  require not @posts.has(post.id) and post.seq > @latest_seq
  claim is_complete(result, old self, self)

  @latest_seq = post.seq
  @posts[post.id] = post
  _ = @timeline.put(post.position(), post.id)
  @slots_of_post(post.id)
}

pub fn Author.revise(edit self, id: PostId, text: Str) -> List<Slot> {
  claim is_complete(result, old self, self)

  edit post = @posts.get(id) else return []
  post.text = text
  @slots_of_post(id)
}

// This returns the post's whole audience, and not only those that it's known to have reached,
// since a write can reach the store just before a crash and never be recorded.
pub fn Author.delete(edit self, id: PostId) -> List<Slot> {
  claim is_complete(result, old self, self)
  claim every feed: Feed { @wanted(Slot { feed, item: :post(id) }) is none }

  stale = @slots_of_post(id)
  if @posts.swap_remove(id) is some(post) { _ = @timeline.remove(post.position()) }
  stale
}

// Brings in the latest `backfill` posts. It does nothing if the reader already follows the author,
// or has blocked them.
pub fn Author.add_follower(edit self, reader: User, backfill: Size) -> List<Slot> {
  claim is_complete(result, old self, self)

  if @followers.has(reader) or @blocked_by.has(reader) { return [] }

  oldest = @oldest_of_latest(backfill)
  @followers[reader] = Window { after: @latest_seq, oldest }
  @slots_from(reader, oldest else return [])
}

pub fn Author.remove_follower(edit self, reader: User) -> List<Slot> {
  claim is_complete(result, old self, self)

  stale = @slots_of_follower(reader)
  @followers.swap_remove(reader)
  stale
}

// A block also ends the reader's follow, and lifting it doesn't bring that back.
pub fn Author.add_block(edit self, reader: User) -> List<Slot> {
  claim is_complete(result, old self, self)
  claim @blocked_by.has(reader)

  stale = @remove_follower(reader)
  @blocked_by.add(reader)
  stale
}

pub fn Author.remove_block(edit self, reader: User) {
  claim is_complete([], old self, self)

  @blocked_by.swap_remove(reader)
}

fn copy_slot(reader: User, id: PostId) -> Slot { Slot { feed: :home(reader), item: :post(id) } }

// Returns every slot that should hold this post.
fn Author.slots_of_post(self, id: PostId) -> List<Slot> {
  claim every feed: Feed {
    slot = Slot { feed, item: :post(id) }
    @wanted(slot) is none or result.has(slot)
  }

  post = @posts.get(id) else return []
  var slots = List<Slot>()
  for reader, window in @followers {
    invariant every other, theirs in @followers {
      if theirs.covers(post) and not _rest.has(other) { slots.has(copy_slot(other, id)) }
    }

    if window.covers(post) { slots.push(copy_slot(reader, id)) }
  }

  slots
}

// Returns every slot of this reader's feed that should hold something of the author's.
fn Author.slots_of_follower(self, reader: User) -> List<Slot> {
  claim every item: Item {
    slot = Slot { feed: :home(reader), item }
    @wanted(slot) is none or result.has(slot)
  }

  window = @followers.get(reader) else return []
  var slots = List<Slot>()
  for id, post in @posts {
    invariant every other_id, other in @posts {
      if window.covers(other) and not _rest.has(other_id) { slots.has(copy_slot(reader, other_id)) }
    }

    if window.covers(post) { slots.push(copy_slot(reader, id)) }
  }

  slots
}

// Returns the position of the oldest of the latest `count` posts.
fn Author.oldest_of_latest(self, count: Size) -> Position? {
  var oldest: Position? = none, left = count
  for entry in @timeline.iter().descending() {
    if left == 0 { break }
    (oldest, left) = (entry.key, left - 1)
  }

  oldest
}

// Returns the slots of this reader's feed for the posts from `oldest` on.
fn Author.slots_from(self, reader: User, oldest: Position) -> List<Slot> {
  claim every id, post in @posts {
    if post.position() >= oldest { result.has(copy_slot(reader, id)) }
  }

  var slots = List<Slot>()
  for entry in @timeline.iter().at_least(oldest) { slots.push(copy_slot(reader, entry.value)) }

  slots
}
