// All the authors. It passes each event to the one that it concerns.
import bytes { Bytes }
import ./authors { Author }
import ./events { Event, NewPost }
import ./feeds { Content, Post, PostId, Slot, User }

pub data Policy {
  popular_at: Int,  // An author with this many followers posts to a shared list.
  backfill: Size,   // A new follow brings in this many posts.
}

pub type Community {
  pub readonly consumed: Int = 0,  // This is the number of the latest event.
  authors: Map<User, Author> = Map(),
  author_of: Map<PostId, User> = Map(),
  pub readonly deleted: Set<PostId> = Set(),
}
  claim every id in @deleted { not @author_of.has(id) }

pub Community is Bytes

pub fn Community.new() -> Community { Community {} }

// Returns what this slot should hold once work settles.
pub fn Community.wanted(self, slot: Slot) -> Content? {
  claim if slot.item is :post(id) and @deleted.has(id) { result is none }

  name = match slot.item {
    :post(id) => try @author_of.get(id)
    :link(author) => author
  }

  (try @authors.get(name)).wanted(slot)
}

// Returns the slots that the event makes stale.
pub fn Community.apply(edit self, event: Event, policy: Policy) -> List<Slot> {
  require event.seq - 1 == @consumed
  claim @consumed == event.seq
  claim every slot: Slot { @wanted(slot) == (old self).wanted(slot) or result.has(slot) }
  claim every id in old @deleted { @deleted.has(id) }
  claim if event.action is :delete(deletion) { @deleted.has(deletion.id) }

  @consumed = event.seq
  match event.action {
    :post(post) => @publish(post, event.seq, policy.popular_at)
    :revise(revision) => @revise(revision.id, revision.text)
    :delete(deletion) => @delete(deletion.id)
    :follow(pair) => @author(pair.author).add_follower(pair.reader, policy.backfill)
    :unfollow(pair) => @author(pair.author).remove_follower(pair.reader)
    :block(pair) => @author(pair.author).add_block(pair.reader)
    :unblock(pair) => {
      @author(pair.author).remove_block(pair.reader)
      []
    }
    :visit(_) => []
  }
}

fn Community.author(edit self, name: User) -> edit Author {
  @authors.get_or_insert(name, Author.new(name))
}

// An id is only used once, so a post that's sent again can't undo an edit or a deletion.
fn Community.publish(edit self, new: NewPost, seq: Int, popular_at: Int) -> List<Slot> {
  if @author_of.has(new.id) or @deleted.has(new.id) { return [] }

  @author_of[new.id] = new.author
  post = Post { id: new.id, author: new.author, at: new.at, seq, text: new.text }
  @author(new.author).publish(post, popular_at)
}

fn Community.revise(edit self, id: PostId, text: Str) -> List<Slot> {
  name = @author_of.get(id) else return []
  @authors[name].revise(id, text)
}

fn Community.delete(edit self, id: PostId) -> List<Slot> {
  name = @author_of.swap_remove(id)
  @deleted.add(id)
  @authors[name else return []].delete(id)
}
