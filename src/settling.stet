// The proof that feeds settle correctly, however events, writes and crashes overlap.
//
// A Site puts the real planner beside a store's contents, and has a method for each thing that can
// happen to them. Every method keeps the type's claims, so those hold after any steps in any order.
// The program never makes a Site. The claims in worker.stet say that it takes the same steps.
import ./backlog
import ./community { Community, Policy }
import ./events { Action, Deletion, Event, Pair }
import ./feeds { Contents, PostId, Shard, Slot, User, Write }
import ./planner { Planner }

// A chunk on its way to the store, which has its first `stored` writes so far. `is_journaled` is
// true if the journal has been synced since the chunk was taken.
data Delivery { writes: List<Write>, is_journaled: Bool = false, stored: Size = 0 }

// An event that has been consumed, and what it came to.
pub data Consumed { action: Action, policy: Policy, earlier: Community }

pub type Site {
  pub readonly planner: Planner,
  pub readonly store: Contents,
  pub readonly history: ProofOnly<List<Consumed>>,
  journaled: Planner,  // This is what the journal would bring back after a crash.
  journaled_history: ProofOnly<List<Consumed>>,
  under_way: Map<Int, Delivery>,  // Each shard has one chunk at most.
}
  claim accounts_for(@planner, @store) and accounts_for(@journaled, @store)
  claim remembers(@planner, @history) and remembers(@journaled, @journaled_history)
  claim every shard, delivery in @under_way {
    every write in delivery.writes {
      write.slot.feed.shard() == shard
        and @planner.backlog.has(write.slot)
        and (@journaled.backlog.has(write.slot) or not delivery.is_journaled)
    }
  }
  claim every _, delivery in @under_way { has_no_conflict(delivery.writes) }
  claim every _, delivery in @under_way {
    every at, write in delivery.writes {
      at >= delivery.stored or @store.slots.get(write.slot) == write.content
    }
  }

// The planner's rule: each slot either holds what's wanted there, or is in the backlog.
spec fn accounts_for(planner: Planner, store: Contents) -> Bool {
  every slot: Slot {
    store.slots.get(slot) == planner.community.wanted(slot) or planner.backlog.has(slot)
  }
}

spec fn remembers(planner: Planner, history: [Consumed]) -> Bool {
  (every id: PostId { planner.community.deleted.has(id) == is_deleted(history, id) })
    and every pair: Pair {
      planner.community.has_block(pair) == is_blocked(history, pair)
    }
}

spec fn has_no_conflict(writes: [Write]) -> Bool {
  every one in writes {
    every other in writes { one.slot != other.slot or one.content == other.content }
  }
}

// True if the post was deleted, or has expired.
pub spec fn is_deleted(history: [Consumed], id: PostId) -> Bool {
  any event in history {
    event.action == :delete(Deletion { id })
      or event.earlier.is_expiring(id, event.action, event.policy)
  }
}

// True if the reader has blocked the author, and hasn't lifted that since.
pub spec fn is_blocked(history: [Consumed], pair: Pair) -> Bool {
  latest = history.last() else return false
  latest.action == :block(pair)
    or (latest.action != :unblock(pair) and is_blocked(history[..history.size - 1], pair))
}

// Once work settles, no feed holds a deleted or expired post, or one from a blocked author.
pub proof fn settled_feed_is_clean(site: Site, reader: User) {
  require site.planner.backlog.size == 0
  claim every post in site.store.view(reader) {
    not is_deleted(site.history, post.id)
      and not is_blocked(site.history, Pair { reader, author: post.author })
  }

  // A deleted post is out of the store, and not merely hidden.
  claim every _, content in site.store.slots {
    if content is :post(post) { not is_deleted(site.history, post.id) }
  }

  backlog.is_empty_at_size_zero(site.planner.backlog)
  settled_feed_is_exact(site, reader)
}

// Once work settles, a feed has every post that its reader is due, as it now stands, and no other.
pub proof fn settled_feed_is_exact(site: Site, reader: User) {
  require site.planner.backlog.size == 0

  spec known = site.planner.community
  claim every post in site.store.view(reader) {
    known.post(post.id) == post and known.is_due(reader, post.id)
  }

  claim every id: PostId {
    if known.post(id) is some(post) and known.is_due(reader, id) {
      site.store.view(reader).has(post)
    }
  }

  community.shows_what_is_due(known, site.store, reader)
}

pub fn Site.new() -> Site {
  Site {
    planner: Planner.new(),
    store: Contents {},
    history: proof_only([]),
    journaled: Planner.new(),
    journaled_history: proof_only([]),
    under_way: Map(),
  }
}

pub fn Site.consume(edit self, event: Event, policy: Policy) {
  require event.seq - 1 == @planner.community.consumed

  @history =
    proof_only(@history + [Consumed { action: event.action, policy, earlier: @planner.community }])
  @planner.consume(event, policy)
}

pub fn Site.take_chunk(edit self, shard: Shard, size: Int) {
  if @under_way.has(shard) { return }
  @under_way[shard] = Delivery { writes: @planner.next_chunk(shard, size) }
}

// This also stands for records that reach the disk without anyone's waiting for them.
pub fn Site.sync_journal(edit self) {
  @journaled = @planner
  @journaled_history = @history
  for _, edit delivery in @under_way { delivery.is_journaled = true }
}

// Returns false if the shard has no write that may be stored now.
pub fn Site.store_write(edit self, shard: Shard) -> Bool {
  edit delivery = @under_way.get(shard) else return false
  if not delivery.is_journaled { return false }
  @store.apply(delivery.writes.get(delivery.stored) else return false)
  delivery.stored += 1
  true
}

// The slots in `repeated` are written again even if they're right, as the worker's links may be.
pub fn Site.confirm_chunk(edit self, shard: Shard, repeated: [Slot] = []) {
  delivery = @under_way.get(shard) else return
  if delivery.stored < delivery.writes.size { return }
  var settled = @planner.settled_by(delivery.writes)
  settled.retain(slot => not repeated.has(slot))
  prove every slot in settled { @store.slots.get(slot) == @planner.community.wanted(slot) }
  @planner.confirm(settled)
  _ = @under_way.swap_remove(shard)
}

// The next run has whatever reached the store and the journal.
pub fn Site.crash(edit self) {
  @planner = @journaled
  @history = @journaled_history
  @under_way.clear()
}
