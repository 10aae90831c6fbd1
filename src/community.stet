// All the authors. It passes each event to those that it concerns.
import bytes { Bytes }
import ./authors { Author }
import ./events { Action, Count, Event, NewPost, Pair }
import ./feeds { Content, Contents, Post, PostId, Slot, User }
import ./stale { Stale }

pub data Policy {
  popular_at: Int,  // An author with this many followers posts to a shared list.
  backfill: Size,   // A new follow brings in this many posts, and by default an expiry keeps them.
}

pub type Community {
  pub readonly consumed: Int = 0,  // This is the number of the latest event.
  authors: Map<User, Author> = Map(),
  author_of: Map<PostId, User> = Map(),
  pub readonly deleted: Set<PostId> = Set(),  // An expired post counts as deleted.
}
  claim every id in @deleted { not @author_of.has(id) }
  claim every name, author in @authors { author.name == name }
  claim every id, name in @author_of { @authors.get(name) is some(author) and author.posts.has(id) }
  claim every name, author in @authors {
    every id, _ in author.posts { @author_of.get(id) == name }
  }

pub Community is Bytes

pub fn Community.new() -> Community { Community {} }

// The post with its latest text, unless it's unknown or deleted.
pub spec fn Community.post(self, id: PostId) -> Post? {
  (try @authors.get(try @author_of.get(id))).posts.get(id)
}

pub spec fn Community.has_follow(self, pair: Pair) -> Bool {
  @authors.get(pair.author) is some(author) and author.followers.has(pair.reader)
}

pub spec fn Community.has_block(self, pair: Pair) -> Bool {
  @authors.get(pair.author) is some(author) and author.blocked_by.has(pair.reader)
}

// True if the reader's follow brings them this post.
pub spec fn Community.is_followed(self, reader: User, id: PostId) -> Bool {
  @author_of.get(id) is some(name)
    and @authors.get(name) is some(author)
    and author.is_followed(reader, id)
}

// True if a mention brings the reader this post.
pub spec fn Community.is_mentioned(self, reader: User, id: PostId) -> Bool {
  @author_of.get(id) is some(name)
    and @authors.get(name) is some(author)
    and author.is_mentioned(reader, id)
}

// True if the reader should see this post, once work settles.
pub spec fn Community.is_due(self, reader: User, id: PostId) -> Bool {
  @is_followed(reader, id) or @is_mentioned(reader, id)
}

// True if the post is one of its author's latest `count`.
pub spec fn Community.is_recent(self, id: PostId, count: Int) -> Bool {
  @author_of.get(id) is some(name)
    and @authors.get(name) is some(author)
    and author.is_recent(id, count)
}

// True if the action is an expiry that would take this post.
pub spec fn Community.is_expiring(self, id: PostId, action: Action, policy: Policy) -> Bool {
  action is :expire(expiry) and @is_old(id, expiry.before, expiry.keep else policy.backfill)
}

spec fn Community.is_old(self, id: PostId, before: Moment, keep: Int) -> Bool {
  @author_of.get(id) is some(name)
    and @authors.get(name) is some(author)
    and author.is_expiring(id, before, keep)
}

// Returns what this slot should hold once work settles.
pub fn Community.wanted(self, slot: Slot) -> Content? {
  claim if slot.item is :post(id) and @deleted.has(id) { result is none }

  name = match slot.item {
    :post(id) => try @author_of.get(id)
    :link(author) => author
  }

  (try @authors.get(name)).wanted(slot)
}

// Returns the number of the event that made the post, unless it's unknown or deleted.
pub fn Community.seq_of(self, id: PostId) -> Int? { @authors[try @author_of.get(id)].posts[id].seq }

// Returns the number of the author's earliest shared post from event `from` on.
pub fn Community.first_shared(self, name: User, from: Int) -> Int? {
  author = try @authors.get(name)
  author.shared_posts.map(id => author.posts[id].seq).filter(seq => seq >= from).min()
}

// In a store that holds just what's wanted, a reader sees just the posts that they're due.
pub proof fn shows_what_is_due(community: Community, store: Contents, reader: User) {
  require every slot: Slot { store.slots.get(slot) == community.wanted(slot) }
  claim every post in store.view(reader) {
    community.post(post.id) == post and community.is_due(reader, post.id)
  }

  claim every id: PostId {
    if community.post(id) is some(post) and community.is_due(reader, id) {
      store.view(reader).has(post)
    }
  }

  prove every id: PostId {
    if community.post(id) is some(post) and community.is_due(reader, id) {
      store.offers(reader, Slot { feed: :home(reader), item: :post(id) }, post)
        or store.offers(reader, Slot { feed: :shared_list(post.author), item: :post(id) }, post)
    }
  }
}

// Returns the slots that the event makes stale.
pub fn Community.apply(edit self, event: Event, policy: Policy) -> Stale {
  require event.seq - 1 == @consumed
  claim @consumed == event.seq
  claim every slot: Slot { @wanted(slot) == (old self).wanted(slot) or result.has(slot) }
  claim every id: PostId {
    is_deleted_now = event.action is :delete(deletion) and deletion.id == id
    is_expired_now = (old self).is_expiring(id, event.action, policy)
    @deleted.has(id) == ((old @deleted).has(id) or is_deleted_now or is_expired_now)
  }

  // An expiry never takes a post that's dated `before` or later, or one of its author's latest
  // `keep`. It takes every other.
  claim every id: PostId {
    if event.action is :expire(expiry) and (old self).post(id) is some(post) {
      is_kept = (old self).is_recent(id, expiry.keep else policy.backfill)
      @post(id) == if post.at >= expiry.before or is_kept { post } else { none }
    }
  }

  // A block lasts until that reader lifts it.
  claim every pair: Pair {
    is_kept = (old self).has_block(pair) and event.action != :unblock(pair)
    @has_block(pair) == (event.action == :block(pair) or is_kept)
  }

  // A follow lasts until an unfollow or a block.
  claim every pair: Pair {
    is_kept = (old self).has_follow(pair) and event.action != :unfollow(pair)
    @has_follow(pair) == ((event.action == :follow(pair) or is_kept) and not @has_block(pair))
  }

  // A post is made once, and after that an edit changes just its text.
  claim every id: PostId {
    was = (old self).post(id)
    @post(id) == match event.action {
      _ if @deleted.has(id) => none
      :post(new) if new.id == id and was is none => Post {
        id,
        author: new.author,
        at: new.at,
        seq: event.seq,
        text: new.text,
      }
      :revise(revision) if revision.id == id =>
        was.map(post => Post { ..post, text: revision.text })
      else => was
    }
  }

  // A follow brings in the recent posts and each later one, and they stay for as long as it does.
  claim every reader: User {
    every id: PostId {
      @is_followed(reader, id)
        == if @post(id) is some(post) {
          pair = Pair { reader, author: post.author }
          is_brought = if (old self).has_follow(pair) {
            (old self).is_followed(reader, id) or (old self).post(id) is none
          } else {
            @is_recent(id, policy.backfill)
          }

          @has_follow(pair) and is_brought
        } else {
          false
        }
    }
  }

  // A new post is due to those whom it names, until it goes or they block its author.
  claim every reader: User {
    every id: PostId {
      is_named = event.action is :post(new) and new.id == id and names(new, reader)
      @is_mentioned(reader, id)
        == (@post(id) is some(post)
          and not @has_block(Pair { reader, author: post.author })
          and if (old self).post(id) is none {
            is_named
          } else {
            (old self).is_mentioned(reader, id)
          })
    }
  }

  // Nobody has to follow an author to get a post that mentions them.
  claim every reader: User {
    if event.action is :post(new)
        and names(new, reader)
        and (old self).post(new.id) is none
        and not (old @deleted).has(new.id)
        and not (old self).has_block(Pair { reader, author: new.author }) {
      @is_due(reader, new.id)
    }
  }

  @consumed = event.seq
  slots = match event.action {
    :post(post) => @publish(post, event.seq, policy.popular_at)
    :revise(revision) => @revise(revision.id, revision.text)
    :delete(deletion) => @delete(deletion.id)
    :follow(pair) => @author(pair.author).add_follower(pair.reader, policy.backfill)
    :unfollow(pair) => @author(pair.author).remove_follower(pair.reader)
    :block(pair) => @author(pair.author).add_block(pair.reader)
    :unblock(pair) => {
      @author(pair.author).remove_block(pair.reader)
      []
    }
    :visit(_) => []
    :expire(expiry) => return @expire(expiry.before, expiry.keep else policy.backfill)
  }

  Stale { slots }
}

// A post's mentions change nothing that's due, but for that post to those whom they name. This is
// a proof that makes two edits, and the program never calls it.
pub fn mentions_change_no_other_feed(
  before: Community,
  new: NewPost,
  policy: Policy,
) -> ProofOnly<Bool> {
  claim result

  seq = before.consumed + 1
  var named = copy before, plain = copy before
  _ = named.apply(Event { seq, action: :post(new) }, policy)
  _ = plain.apply(Event { seq, action: :post(NewPost { ..new, mentions: none }) }, policy)
  proof_only(
    every reader: User {
      every id: PostId {
        named.post(id) == plain.post(id)
          and (named.is_due(reader, id) == plain.is_due(reader, id)
            or (id == new.id and names(new, reader)))
      }
    }
  )
}

spec fn names(post: NewPost, user: User) -> Bool {
  post.mentions is some(mentions) and mentions.has(user)
}

fn Community.author(edit self, name: User) -> edit Author {
  @authors.get_or_insert(name, Author.new(name))
}

// An id is only used once, so a post that's sent again can't undo an edit or a deletion.
fn Community.publish(edit self, new: NewPost, seq: Int, popular_at: Int) -> List<Slot> {
  if @author_of.has(new.id) or @deleted.has(new.id) { return [] }

  @author_of[new.id] = new.author
  post = Post { id: new.id, author: new.author, at: new.at, seq, text: new.text }
  stale = @author(new.author).publish(post, new.mentions else [], popular_at)
  prove every name, author in @authors {
    every id, _ in author.posts {
      if id == new.id { name == new.author } else { (old @author_of).get(id) == name }
    }
  }

  stale
}

fn Community.revise(edit self, id: PostId, text: Str) -> List<Slot> {
  name = @author_of.get(id) else return []
  @authors[name].revise(id, text)
}

// Deletes the post, and lists the slots that it leaves stale.
fn Community.delete(edit self, id: PostId) -> List<Slot> {
  @deleted.add(id)
  name = @author_of.swap_remove(id) else return []
  stale = @authors[name].delete(id)
  prove every other, author in @authors {
    every kept, _ in author.posts { kept != id and (old @author_of).get(kept) == other }
  }

  stale
}

fn Community.expire(edit self, before: Moment, keep: Count) -> Stale {
  (ids, stale) = @expiring(before, keep)
  @delete_all_without_listing(ids)
  stale
}

// Returns the posts that an expiry takes, and the slots that should hold them until then.
fn Community.expiring(self, before: Moment, keep: Count) -> (List<PostId>, Stale) {
  claim every id: PostId { result.0.has(id) == @is_old(id, before, keep) }
  claim every slot: Slot {
    if slot.item is :post(id) and result.0.has(id) and @wanted(slot) is not none {
      result.1.has(slot)
    }
  }

  var ids = List<PostId>(), stale = Stale {}
  for _, author in @authors {
    invariant every id: PostId {
      ids.has(id)
        == (@is_old(id, before, keep) and @author_of.get(id) is some(name) and not _rest.has(name))
    }

    invariant every slot: Slot {
      if slot.item is :post(id) and ids.has(id) and @wanted(slot) is not none { stale.has(slot) }
    }

    expiring = author.expiring(before, keep)
    author.note_slots(expiring, edit stale)
    ids.append(expiring)
  }

  (ids, stale)
}

// True if `after` is `before` with just these posts deleted.
spec fn lacks_only(ids: [PostId], before: Community, after: Community) -> Bool {
  after.consumed == before.consumed
    and (every id: PostId {
      after.deleted.has(id) == (before.deleted.has(id) or ids.has(id))
    })
    and (every id: PostId {
      after.post(id) == if ids.has(id) { none } else { before.post(id) }
    })
    and (every pair: Pair { after.has_follow(pair) == before.has_follow(pair) })
    and (every pair: Pair { after.has_block(pair) == before.has_block(pair) })
    and (every reader: User {
      every id: PostId {
        after.is_followed(reader, id) == (before.is_followed(reader, id) and not ids.has(id))
      }
    })
    and (every reader: User {
      every id: PostId {
        after.is_mentioned(reader, id) == (before.is_mentioned(reader, id) and not ids.has(id))
      }
    })
    and every slot: Slot {
      after.wanted(slot)
        == if slot.item is :post(id) and ids.has(id) { none } else { before.wanted(slot) }
    }
}

fn Community.delete_all_without_listing(edit self, ids: [PostId]) {
  claim lacks_only(ids, old self, self)

  for at, id in ids {
    invariant lacks_only(ids[..at], old self, self)

    @delete_without_listing(id)
  }
}

// An expiry's slots are too many to list, so it notes them in a sweep before it calls this.
fn Community.delete_without_listing(edit self, id: PostId) {
  claim lacks_only([id], old self, self)

  if @author_of.swap_remove(id) is some(name) { @authors[name].delete_without_listing(id) }
  @deleted.add(id)
}
