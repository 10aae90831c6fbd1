// What feeds are made of, and how a reader's feed is put together from them.
import bytes { Bytes }
import crc

pub type User = Text where it.size > 0, "can't be empty"
pub type PostId = Text where it.size > 0, "can't be empty"

// `seq` is the number of the event that made the post.
pub data Post { id: PostId, author: User, at: Moment, seq: Int, text: Text }

// Posts are ordered by posting time, and by their events if that's a tie.
pub type Position = (Moment, Int)

pub fn Post.position(self) -> Position { (@at, @seq) }

// Which of an author's posts a follower gets: all that arrived after the event `after`, and the
// earlier ones from `oldest` on.
pub data Window { after: Int, oldest: Position? }

pub fn Window.covers(self, post: Post) -> Bool { @covers_position(post.position()) }

pub fn Window.covers_position(self, position: Position) -> Bool {
  @covers_as_new(position) or @covers_as_backfill(position)
}

pub fn Window.covers_as_new(self, position: Position) -> Bool { position.1 > @after }

pub fn Window.covers_as_backfill(self, position: Position) -> Bool {
  @oldest is some(oldest) and position >= oldest
}

// Each reader has a home feed, and a popular author also has a shared list.
pub type Feed = home(User) | shared_list(User)

pub fn Feed.owner(self) -> read User {
  match self {
    :home(user) | :shared_list(user) => user
  }
}

// The store is split into shards, each with its own file and its own writer. Changing their number
// or `Feed.shard` would lose the feeds of an existing store.
pub const shard_count = 17
pub type Shard = Int where 0 <= it < shard_count

// The shared lists have a shard to themselves, so they never wait behind home feeds, and reading a
// feed takes two shards at most.
pub const shared_shard: Shard = 0

pub fn Feed.shard(self) -> Shard {
  match self {
    :shared_list(_) => shared_shard
    :home(reader) => 1 + Int(crc.crc32(0, reader)) % (shard_count - 1)
  }
}

// A feed holds copies of posts. A home feed also holds links to authors' shared lists.
pub type Item = post(PostId) | link(User)
pub type Content = post(Post) | link(Window)

// The place of one item in one feed. A feed can't hold an item twice, so a write can be repeated.
pub data Slot { feed: Feed, item: Item }

// Fills a slot, or empties it if there's no content.
pub data Write { slot: Slot, content: Content? }

pub fn Write.text_size(self) -> Size {
  if @content is some(:post(post)) { post.text.size } else { 0 }
}

// A chunk ends once it has this much text, so that copies of a long post don't fill the memory.
pub const chunk_text_size = 1 << 20

// A chunk's number among its shard's, from 1, and how many events had been consumed when it was
// taken. Both are 0 in a chunk that the first version wrote.
pub data Stamp { number: Int = 0, consumed: Int = 0 }

// Says that if the shard's latest chunk has this stamp, it lacks no new post from before event
// `seq`.
pub data Horizon { shard: Shard, stamp: Stamp, seq: Int }

// Writes that go to one shard together. Earlier versions wrote no horizons.
pub data Chunk { writes: List<Write>, stamp: Stamp = Stamp {}, horizons: List<Horizon> = [] }

pub Chunk is Bytes { is_saved = true }

// A shard's latest chunk, without its writes.
pub type Tip = Chunk where it.writes.is_empty()

// This stands for the tip of a shard that has no chunks.
pub const empty_tip: Tip = Chunk { writes: [] }

pub fn Chunk.tip(self) -> Tip { Chunk { writes: [], stamp: @stamp, horizons: @horizons } }

// What some or all of the feed store holds.
pub data Contents { slots: Map<Slot, Content> = Map() }

pub fn Contents.apply(edit self, take write: Write) {
  claim every slot: Slot {
    @slots.get(slot) == if slot == write.slot { write.content } else { (old @slots).get(slot) }
  }

  Write { slot, content } = take write
  match take content {
    some(filling) => @slots[slot] = filling
    none => _ = @slots.swap_remove(slot)
  }
}

// True if the slot holds the post, and is in the reader's own feed, or else in a shared list that
// their feed links to with a window that covers the post.
pub spec fn Contents.offers(self, reader: User, slot: Slot, post: Post) -> Bool {
  is_linked = slot.feed is :shared_list(author)
    and @slots.get(Slot { feed: :home(reader), item: :link(author) }) is some(:link(window))
    and window.covers(post)
  @slots.get(slot) == Content.post(post) and (slot.feed == :home(reader) or is_linked)
}

// Of two posts with the same time, the one from the later event comes first.
pub spec fn is_newest_first(posts: [Post]) -> Bool {
  every i in 1..posts.size {
    (above, below) = (posts[i - 1], posts[i])
    above.at > below.at or (above.at == below.at and above.seq >= below.seq)
  }
}

// Returns what a reader sees: the copies in their home feed, and the posts that its links lead to.
pub fn Contents.view(self, reader: User) -> List<Post> {
  claim is_newest_first(result)
  claim every post in result { result.count(shown => shown.id == post.id) == 1 }
  claim every post in result {
    any slot, _ in @slots { @offers(reader, slot, post) }
  }

  claim every slot, content in @slots {
    if content is :post(post) and @offers(reader, slot, post) {
      any shown in result { shown.id == post.id }
    }
  }

  var found = List<Post>()
  for slot, content in @slots {
    if content is :post(post) and @is_shown(reader, slot.feed, post) { found.push(post) }
  }

  merge(found)
}

fn Contents.is_shown(self, reader: User, feed: Feed, post: Post) -> Bool {
  match feed {
    :home(owner) => owner == reader
    :shared_list(author) => {
      link = @slots.get(Slot { feed: :home(reader), item: :link(author) })
      link is some(:link(window)) and window.covers(post)
    }
  }
}

// Returns each post once, newest first.
fn merge(posts: [Post]) -> List<Post> {
  claim is_newest_first(result)
  claim every post in posts { result.count(shown => shown.id == post.id) == 1 }
  claim every shown in result { posts.has(shown) }

  var ids = Set<PostId>(), merged = List<Post>()
  for post in posts {
    if ids.add(post.id) { merged.push(post) }
  }

  merged.sort_by(post => post.position())
  merged.reverse()
  merged
}
