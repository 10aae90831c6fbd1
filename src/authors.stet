// One author's posts and audience, and what they call for in the feed store.
//
// Nothing here says what to write. `wanted` says what a slot should hold now, and each change
// returns the slots whose answer it may have changed. So a slot that's still waiting when its post
// is edited or deleted gets the latest version, or nothing.
//
// A post is either copied or shared for all its life. So when an author crosses the popularity
// threshold, either way, nothing has to be moved, and no follow brings a post by both routes.
//
// A user whom a post mentions gets a copy either way, so no follow or unfollow has to move it. If
// they also link to it, `Contents.view` shows it once.
import sorted
import ./events { Count }
import ./feeds { Content, Feed, Item, Position, Post, PostId, Slot, User, Window }
import ./stale { Stale }
import ./sweeps { Sweep }

pub type Author {
  pub readonly name: User,
  pub readonly posts: Map<PostId, Post> = Map(),  // Deleted posts aren't kept.
  pub readonly shared_posts: Set<PostId> = Set(),
  pub readonly has_shared_list: Bool = false,
  pub readonly latest_seq: Int = 0,
  pub readonly followers: Map<User, Window> = Map(),
  pub readonly blocked_by: Set<User> = Set(),
  // These are kept apart from the posts, or each copy of a post would carry all of its names.
  pub readonly mentions: Map<PostId, Set<User>> = Map(),
  timeline: sorted.SortedMap<Position, PostId> = sorted.SortedMap.new(),
}
  claim every reader in @blocked_by { not @followers.has(reader) }
  claim every id in @shared_posts { @has_shared_list and @posts.has(id) }
  claim every id, readers in @mentions {
    @posts.has(id) and every reader in readers { not @blocked_by.has(reader) }
  }
  claim every _, window in @followers { window.after <= @latest_seq }
  claim @timeline.is_valid()
  claim every id, post in @posts {
    post.seq <= @latest_seq and @timeline.get(post.position()) == id
  }
  claim every id, post in @posts { post.id == id and post.author == @name }
  claim every entry in @timeline.entries() { entry.key.1 <= @latest_seq }
  claim every entry in @timeline.entries() {
    @posts.get(entry.value) is some(post) and post.position() == entry.key
  }
  claim every position: Position {
    @timeline.entries().count(entry => entry.key > position)
      == @posts.values().count(post => post.position() > position)
  }

pub fn Author.new(name: User) -> Author { Author { name } }

// An Author is saved without its timeline, which is rebuilt from its posts.
pub data SavedAuthor {
  name: User,
  posts: List<Post>,
  shared_posts: Set<PostId>,
  has_shared_list: Bool,
  latest_seq: Int,
  followers: Map<User, Window>,
  blocked_by: Set<User>,
  mentions: Map<PostId, Set<User>> = Map(),
}

pub Author is StandIn {
  fn stand_in(self) -> SavedAuthor {
    SavedAuthor {
      name: @name,
      posts: @posts.values(),
      shared_posts: @shared_posts,
      has_shared_list: @has_shared_list,
      latest_seq: @latest_seq,
      followers: @followers,
      blocked_by: @blocked_by,
      mentions: @mentions,
    }
  }

  fn from_stand_in(take saved: SavedAuthor) -> Author? {
    claim if is_loadable(saved) { result is not none }
    claim if result is some(loaded) { identical(loaded.stand_in(), saved) }

    SavedAuthor {
      name,
      posts,
      shared_posts,
      has_shared_list,
      latest_seq,
      followers,
      blocked_by,
      mentions,
    } = take saved

    var author = Author { name, latest_seq }
    spec all_posts = posts
    spec var done = 0
    for post in take posts {
      invariant author.posts.values() == all_posts[..done]
      invariant every position: Position {
        if author.timeline.has(position) {
          any at in 0..done { all_posts[at].position() == position }
        }
      }

      if post.seq > latest_seq
          or post.author != author.name
          or author.posts.has(post.id)
          or author.timeline.has(post.position()) {
        return none
      }

      _ = author.timeline.put(post.position(), post.id)
      author.posts[post.id] = post
      spec done += 1
    }

    is_sound = blocked_by.all(reader => not followers.has(reader))
      and shared_posts.all(id => has_shared_list and author.posts.has(id))
      and followers.all((_, window) => window.after <= latest_seq)
      and mentions.all((id, readers) => {
        author.posts.has(id) and readers.all(reader => not blocked_by.has(reader))
      })

    if not is_sound { return none }
    Author { ..author, shared_posts, has_shared_list, followers, blocked_by, mentions }
  }
}

spec fn is_loadable(saved: SavedAuthor) -> Bool {
  (every post in saved.posts { post.seq <= saved.latest_seq and post.author == saved.name })
    and (every at, post in saved.posts {
      every earlier in 0..at {
        saved.posts[earlier].id != post.id and saved.posts[earlier].position() != post.position()
      }
    })
    and (every reader in saved.blocked_by { not saved.followers.has(reader) })
    and (every id in saved.shared_posts {
      saved.has_shared_list and any post in saved.posts { post.id == id }
    })
    and (every id, readers in saved.mentions {
      (any post in saved.posts { post.id == id })
        and every reader in readers { not saved.blocked_by.has(reader) }
    })
    and every _, window in saved.followers { window.after <= saved.latest_seq }
}

// Loading never refuses an author that was saved, and loses nothing.
pub proof fn loads_as_saved(author: Author) {
  claim Author.from_stand_in(author.stand_in()) is some(loaded)
    and loaded.name == author.name
    and loaded.posts == author.posts
    and loaded.shared_posts == author.shared_posts
    and loaded.has_shared_list == author.has_shared_list
    and loaded.latest_seq == author.latest_seq
    and loaded.followers == author.followers
    and loaded.blocked_by == author.blocked_by
    and loaded.mentions == author.mentions
}

// Returns what this slot should hold of the author's, once work settles.
pub fn Author.wanted(self, slot: Slot) -> Content? {
  claim if slot.feed is :home(reader) and @blocked_by.has(reader) { result is none }

  match (slot.feed, slot.item) {
    (:home(reader), :post(id)) => {
      post = try @posts.get(id)
      if @copies_to_follower(reader, post) or @is_mentioned(reader, id) {
        :post(post)
      } else {
        none
      }
    }
    (:home(reader), :link(author)) => {
      window = try @followers.get(reader)
      if author == @name and @has_shared_list { :link(window) } else { none }
    }
    (:shared_list(author), :post(id)) => {
      post = try @posts.get(id)
      if author == @name and @shared_posts.has(id) { :post(post) } else { none }
    }
    (:shared_list(_), :link(_)) => none
  }
}

fn Author.copies_to_follower(self, reader: User, post: Post) -> Bool {
  @followers.get(reader) is some(window) and @copies_through(window, post)
}

// True if a follow with this window gets a copy of the post, and not just a link to it.
fn Author.copies_through(self, window: Window, post: Post) -> Bool {
  window.covers(post) and not @shared_posts.has(post.id)
}

// True if the post mentions the reader, and they haven't had its author blocked since it was made.
pub fn Author.is_mentioned(self, reader: User, id: PostId) -> Bool {
  @mentions.get(id) is some(readers) and readers.has(reader)
}

// True if the reader's follow brings them this post.
pub spec fn Author.is_followed(self, reader: User, id: PostId) -> Bool {
  @followers.get(reader) is some(window) and @posts.get(id) is some(post) and window.covers(post)
}

// True if the reader should see this post, once work settles.
pub spec fn Author.is_due(self, reader: User, id: PostId) -> Bool {
  @is_followed(reader, id) or @is_mentioned(reader, id)
}

// True if the post is one of the author's latest `count`.
pub spec fn Author.is_recent(self, id: PostId, count: Int) -> Bool {
  @posts.get(id) is some(post)
    and @posts.values().count(other => other.position() > post.position()) < count
}

// True if the post is dated earlier than `before`, and isn't one of the author's latest `keep`.
pub spec fn Author.is_expiring(self, id: PostId, before: Moment, keep: Int) -> Bool {
  @posts.get(id) is some(post) and post.at < before and not @is_recent(id, keep)
}

// A reader gets just the posts that they're due, and each by just one route unless it mentions
// them.
pub proof fn reaches_each_follower_once(author: Author, reader: User, id: PostId) {
  spec is_copied = author.wanted(copy_slot(reader, id)) is some(:post(_))
  spec is_linked = author.wanted(link_slot(reader, author.name)) is some(:link(linked))
    and author.wanted(shared_slot(author.name, id)) is some(:post(listed))
    and linked.covers(listed)
  claim if author.is_mentioned(reader, id) { is_copied } else { not (is_copied and is_linked) }
  claim author.is_due(reader, id) == (is_copied or is_linked)
}

// True if `stale` has every slot that should hold something else after a change.
pub spec fn is_complete(stale: [Slot], before: Author, after: Author) -> Bool {
  every slot: Slot { after.wanted(slot) == before.wanted(slot) or stale.has(slot) }
}

pub spec fn changes_only_post(id: PostId, before: Author, after: Author) -> Bool {
  identical(after.followers, before.followers)
    and identical(after.blocked_by, before.blocked_by)
    and (every other: PostId {
      other == id or after.posts.get(other) == before.posts.get(other)
    })
    and every reader: User {
      every other: PostId {
        other == id or after.is_mentioned(reader, other) == before.is_mentioned(reader, other)
      }
    }
}

// The post goes in the shared list if the author has at least `popular_at` followers.
pub fn Author.publish(edit self, post: Post, mentions: [User], popular_at: Int) -> List<Slot> {
  require post.author == @name and not @posts.has(post.id) and post.seq > @latest_seq
  claim is_complete(result, old self, self)
  claim changes_only_post(post.id, old self, self)
  claim @posts.get(post.id) == post
  claim every reader: User {
    @is_mentioned(reader, post.id) == (mentions.has(reader) and not @blocked_by.has(reader))
  }

  claim @shared_posts.has(post.id) == (@followers.size >= popular_at)
  claim every reader, window in old @followers {
    @followers.get(reader) == window and window.covers(post)
  }

  @latest_seq = post.seq
  @posts[post.id] = post
  _ = @timeline.put(post.position(), post.id)
  mentioned = Set.of(mentions).filter(reader => not @blocked_by.has(reader))
  if not mentioned.is_empty() { @mentions[post.id] = mentioned }
  if @followers.size < popular_at { return @slots_of_post(post.id) }

  var stale = List<Slot>()
  if not @has_shared_list {
    for reader, _ in @followers {
      invariant every other, _ in @followers {
        _rest.has(other) or stale.has(link_slot(other, @name))
      }

      stale.push(link_slot(reader, @name))
    }

    @has_shared_list = true
  }

  @shared_posts.add(post.id)
  stale.append(@slots_of_post(post.id))
  stale
}

pub fn Author.revise(edit self, id: PostId, text: Str) -> List<Slot> {
  claim is_complete(result, old self, self)
  claim changes_only_post(id, old self, self)
  claim identical(self, Author { ..old self, posts: @posts })
  claim @posts.get(id) == (old @posts).get(id).map(post => Post { ..post, text })

  edit post = @posts.get(id) else return []
  post.text = text
  @slots_of_post(id)
}

// This returns the post's whole audience, and not only those that it's known to have reached,
// since a write can reach the store just before a crash and never be recorded.
pub fn Author.delete(edit self, id: PostId) -> List<Slot> {
  claim is_complete(result, old self, self)
  claim changes_only_post(id, old self, self)
  claim not @posts.has(id)
  claim every feed: Feed { @wanted(Slot { feed, item: :post(id) }) is none }

  stale = @slots_of_post(id)
  @delete_without_listing(id)
  stale
}

// This is `delete` for a caller that has already noted the post's slots, as an expiry has.
pub fn Author.delete_without_listing(edit self, id: PostId) {
  claim changes_only_post(id, old self, self)
  claim not @posts.has(id)
  claim every slot: Slot {
    @wanted(slot) == if slot.item == :post(id) { none } else { (old self).wanted(slot) }
  }

  @shared_posts.swap_remove(id)
  _ = @mentions.swap_remove(id)
  if @posts.swap_remove(id) is some(post) { _ = @timeline.remove(post.position()) }
}

// Adds every slot that should hold one of these posts, without listing the copies.
pub fn Author.note_slots(self, ids: [PostId], edit stale: Stale) {
  claim every slot: Slot {
    is_held = slot.item is :post(id) and ids.has(id) and @wanted(slot) is not none
    if is_held or (old stale).has(slot) { stale.has(slot) }
  }

  var copied = Map<PostId, Position>()
  for at, id in ids {
    invariant identical(stale.sweep, (old stale).sweep)
    invariant every slot in (old stale).slots { stale.slots.has(slot) }
    invariant every done in 0..at {
      if @shared_posts.has(ids[done]) {
        stale.slots.has(shared_slot(@name, ids[done]))
      } else {
        @posts.get(ids[done]) is some(post) and copied.get(ids[done]) == post.position()
      }
    }

    if @shared_posts.has(id) {
      stale.slots.push(shared_slot(@name, id))
    } else {
      copied[id] = @posts[id].position()
    }
  }

  stale.sweep.add(copied, @followers)
  spec noted = stale
  for at, id in ids {
    invariant identical(stale.slots, noted.slots)
    invariant every slot: Slot {
      if noted.sweep.has(slot) { stale.sweep.has(slot) }
    }

    invariant every reader: User {
      every done in 0..at {
        if @is_only_mentioned(reader, ids[done]) { stale.sweep.has(copy_slot(reader, ids[done])) }
      }
    }

    @note_mentions(id, edit stale.sweep)
  }
}

spec fn Author.is_only_mentioned(self, reader: User, id: PostId) -> Bool {
  @is_mentioned(reader, id)
    and @posts.get(id) is some(post)
    and not @copies_to_follower(reader, post)
}

// Adds the copies of this post that only its mentions call for, so that none is counted twice.
fn Author.note_mentions(self, id: PostId, edit sweep: Sweep) {
  claim every slot: Slot {
    if (old sweep).has(slot) { sweep.has(slot) }
  }

  claim every reader: User {
    if @is_only_mentioned(reader, id) { sweep.has(copy_slot(reader, id)) }
  }

  readers = @mentions.get(id) else return
  post = @posts[id]
  var only_mentioned = List<User>()
  for reader in readers {
    invariant every other in readers {
      if not _rest.has(other) and not @copies_to_follower(other, post) { only_mentioned.has(other) }
    }

    if not @copies_to_follower(reader, post) { only_mentioned.push(reader) }
  }

  sweep.add_mentions(post, only_mentioned)
}

// Returns the posts that an expiry takes, oldest first.
pub fn Author.expiring(self, before: Moment, keep: Count) -> List<PostId> {
  claim every id: PostId { result.has(id) == @is_expiring(id, before, keep) }

  oldest_kept = @oldest_of_latest(keep)
  spec entries = @timeline.entries()

  // Every post is on the timeline, and those that expire are at its start.
  prove every id, post in @posts {
    any at in 0..entries.size {
      entries[at].key == post.position() and entries[at].value == id
    }
  }

  var ids = List<PostId>()
  for entry in @timeline.iter() {
    invariant ids.size <= entries.size and _rest.entries() == entries[ids.size..]

    // The ids so far are those of the timeline's first entries.
    invariant every at in 0..ids.size { ids[at] == entries[at].value }

    // Each of them expires.
    invariant every id in ids { @is_expiring(id, before, keep) }

    if entry.key.0 >= before or (oldest_kept is some(kept) and entry.key >= kept) { break }
    ids.push(entry.value)
  }

  ids
}

pub spec fn changes_only_follow_of(reader: User, before: Author, after: Author) -> Bool {
  identical(after.posts, before.posts)
    and identical(after.mentions, before.mentions)
    and identical(after.blocked_by, before.blocked_by)
    and every other: User {
      other == reader or after.followers.get(other) == before.followers.get(other)
    }
}

// Brings in the latest `backfill` posts. It does nothing if the reader already follows the author,
// or has blocked them.
pub fn Author.add_follower(edit self, reader: User, backfill: Size) -> List<Slot> {
  claim is_complete(result, old self, self)
  claim changes_only_follow_of(reader, old self, self)
  claim @followers.has(reader) == not @blocked_by.has(reader)
  claim if (old @followers).get(reader) is some(window) {
    @followers.get(reader) == window
  } else {
    every id: PostId {
      @is_followed(reader, id) == (@followers.has(reader) and @is_recent(id, backfill))
    }
  }

  if @followers.has(reader) or @blocked_by.has(reader) { return [] }

  oldest = @oldest_of_latest(backfill)
  @followers[reader] = Window { after: @latest_seq, oldest }
  var stale = if oldest is some(from) { @copies_from(reader, from) } else { [] }
  if @has_shared_list { stale.push(link_slot(reader, @name)) }
  stale
}

pub fn Author.remove_follower(edit self, reader: User) -> List<Slot> {
  claim is_complete(result, old self, self)
  claim changes_only_follow_of(reader, old self, self)
  claim not @followers.has(reader)

  stale = @slots_of_follower(reader)
  @followers.swap_remove(reader)
  stale
}

// A block also ends the reader's follow and mentions, and lifting it doesn't bring those back.
pub fn Author.add_block(edit self, reader: User) -> List<Slot> {
  claim is_complete(result, old self, self)
  claim @blocked_by.has(reader)
  claim every other: User {
    every id: PostId {
      @is_mentioned(other, id) == ((old self).is_mentioned(other, id) and other != reader)
    }
  }

  var stale = @remove_follower(reader)
  stale.append(remove_mentions(edit @mentions, reader))
  @blocked_by.add(reader)
  stale
}

// Returns the reader's slots for the posts that mentioned them.
fn remove_mentions(edit mentions: Map<PostId, Set<User>>, reader: User) -> List<Slot> {
  claim every id: PostId { mentions.has(id) == (old mentions).has(id) }
  claim every id, readers in mentions {
    every other: User {
      readers.has(other) == ((old mentions)[id].has(other) and other != reader)
    }
  }

  claim every id, readers in old mentions {
    if readers.has(reader) { result.has(copy_slot(reader, id)) }
  }

  var slots = List<Slot>()
  for id, edit readers in mentions {
    if readers.swap_remove(reader) { slots.push(copy_slot(reader, id)) }
  }

  slots
}

pub fn Author.remove_block(edit self, reader: User) {
  claim is_complete([], old self, self)

  @blocked_by.swap_remove(reader)
}

fn copy_slot(reader: User, id: PostId) -> Slot { Slot { feed: :home(reader), item: :post(id) } }

fn link_slot(reader: User, author: User) -> Slot {
  Slot { feed: :home(reader), item: :link(author) }
}

fn shared_slot(author: User, id: PostId) -> Slot {
  Slot { feed: :shared_list(author), item: :post(id) }
}

// Returns every slot that should hold this post. That of a mentioned follower may come twice.
fn Author.slots_of_post(self, id: PostId) -> List<Slot> {
  claim every feed: Feed {
    slot = Slot { feed, item: :post(id) }
    @wanted(slot) is none or result.has(slot)
  }

  post = @posts.get(id) else return []
  var slots = @mentions.get(id)?.map(reader => copy_slot(reader, id)) else []
  if @shared_posts.has(id) { return slots + [shared_slot(@name, id)] }

  for reader, window in @followers {
    invariant every other, theirs in @followers {
      if theirs.covers(post) and not _rest.has(other) { slots.has(copy_slot(other, id)) }
    }

    if window.covers(post) { slots.push(copy_slot(reader, id)) }
  }

  slots
}

// Returns every slot of this reader's feed that should hold something of the author's, apart from
// those that only a mention calls for.
fn Author.slots_of_follower(self, reader: User) -> List<Slot> {
  claim every item: Item {
    slot = Slot { feed: :home(reader), item }
    @wanted(slot) is none
      or result.has(slot)
      or (item is :post(id) and @is_only_mentioned(reader, id))
  }

  window = @followers.get(reader) else return []
  var slots = List<Slot>()
  for id, post in @posts {
    invariant every other_id, other in @posts {
      if @copies_through(window, other) and not _rest.has(other_id) {
        slots.has(copy_slot(reader, other_id))
      }
    }

    if @copies_through(window, post) { slots.push(copy_slot(reader, id)) }
  }

  if @has_shared_list { slots.push(link_slot(reader, @name)) }
  slots
}

// Returns the position of the oldest of the latest `count` posts.
fn Author.oldest_of_latest(self, count: Count) -> Position? {
  claim every id, post in @posts {
    @is_recent(id, count) == (result is some(from) and post.position() >= from)
  }

  spec entries = @timeline.entries()
  var oldest: Position? = none, left = count
  for entry in @timeline.iter().descending() {
    invariant 0 <= count - left <= entries.size
    invariant _rest.is_reversed()
    invariant _rest.entries() == entries[..entries.size - (count - left)]
    invariant if left == count {
      oldest is none
    } else {
      oldest == entries[entries.size - (count - left)].key
    }

    if left == 0 { break }
    (oldest, left) = (entry.key, left - 1)
  }

  prove count - left == min(count, entries.size)
  proof @timeline.is_ascending_when_valid()
  prove every i in 0..entries.size {
    entries.count(entry => entry.key > entries[i].key) == entries.size - 1 - i
  } by {
    later_entries_follow(entries, i)
  }

  prove every i in 0..entries.size {
    (entries.size - 1 - i < count) == (oldest is some(from) and entries[i].key >= from)
  }

  prove every _, post in @posts {
    any i in 0..entries.size { entries[i].key == post.position() }
  }

  oldest
}

proof fn later_entries_follow(entries: [sorted.Entry<Position, PostId>], at: Int) {
  require sorted.is_ascending(entries), 0 <= at < entries.size
  claim entries.count(entry => entry.key > entries[at].key) == entries.size - 1 - at
}

// Returns the slots of this reader's feed for the copied posts from `oldest` on.
fn Author.copies_from(self, reader: User, oldest: Position) -> List<Slot> {
  claim every id, post in @posts {
    if post.position() >= oldest and not @shared_posts.has(id) { result.has(copy_slot(reader, id)) }
  }

  var slots = List<Slot>()
  for entry in @timeline.iter().at_least(oldest) {
    invariant every id, post in @posts {
      if post.position() >= oldest and not @shared_posts.has(id) {
        slots.has(copy_slot(reader, id)) or _rest.entries().any(ahead => ahead.value == id)
      }
    }

    if not @shared_posts.has(entry.value) { slots.push(copy_slot(reader, entry.value)) }
  }

  slots
}
