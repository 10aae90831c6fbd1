// How far a page can be trusted not to have a gap that a new post will fill.
//
// A shard's *horizon* is the number of the earliest post that hasn't reached all of its feeds yet,
// or else that of the next event. A page holds back the posts beyond its shards' horizons, so that
// no cursor gets ahead of a post that's on its way. Once a post has reached a shard, editing it,
// deleting it or bringing it to a new follower holds nothing back.
//
// Each chunk gives its shard's horizon. An idle shard's would soon be out of date, so a chunk also
// gives those of the shards that are read along with it, and nothing else has to be written.
//
// The worker keeps the horizons here, views.stet finds a reader's, and pages.stet holds posts back.
import sorted
import ./events { Event }
import ./feeds { Horizon, Item, PostId, Shard, Slot, Stamp, Tip, Write, shard_count, shared_shard }
import ./planner { Planner }

// Returns a shard's horizon, given its latest chunk and what other shards' chunks have said. It's
// none if only an earlier version of this program wrote to them.
pub fn of(shard: Shard, tip: Tip, heard: [Horizon]) -> Int? {
  own = furthest(shard, tip.stamp, tip.horizons)

  // Others may have spoken of a chunk that a crash lost, and whose stamp was then used again.
  if own is some(seq) and seq <= tip.stamp.consumed { return own }
  furthest(shard, tip.stamp, tip.horizons + heard)
}

fn furthest(shard: Shard, stamp: Stamp, horizons: [Horizon]) -> Int? {
  horizons.filter(each => each.shard == shard and each.stamp == stamp).map(each => each.seq).max()
}

// How many of an item's slots are waiting outside the chunk that's under way, and the earliest post
// that depends on them. A new follow's link has none, until its author shares another post.
data Awaited { left: Int = 0, since: Int? = none }

// Items are ranked by that post. The rest only tells them apart.
type Rank = (Int, Bool, Text)

fn rank(seq: Int, item: Item) -> Rank {
  match item {
    :post(id) => (seq, false, id)
    :link(author) => (seq, true, author)
  }
}

// Until a chunk is stored, a page may still find the one before it, which has this stamp. Its
// horizon can't get past `at_most`, the earliest post that was waiting when the new chunk was
// taken.
data Fallback { stamp: Stamp, at_most: Int }

// The new posts and links that one shard is waiting for.
type Ledger {
  stamp: Stamp,                // This is that of the latest chunk, stored or not.
  fallback: Fallback? = none,  // There's one while a chunk is under way.
  awaited: Map<Item, Awaited> = Map(),
  order: sorted.SortedMap<Rank, Item> = sorted.SortedMap.new(),
  links: Set<Slot> = Set(),  // Of a link's slots, only these count. The others are unfollows.
}

fn Ledger.horizon(self, consumed: Int) -> Int { @order.first()?.key.0 else (consumed + 1) }

// Returns the shard's horizon for each chunk that a page may find to be its latest, oldest first.
fn Ledger.report(self, shard: Shard, consumed: Int) -> List<Horizon> {
  seq = @horizon(consumed)
  latest = Horizon { shard, stamp: @stamp, seq }
  fallback = @fallback else return [latest]
  [Horizon { shard, stamp: fallback.stamp, seq: min(seq, fallback.at_most) }, latest]
}

fn Ledger.add(edit self, slot: Slot, since: Int?) {
  if slot.item is :link(_) and not @links.add(slot) { return }
  edit awaited = @awaited.get_or_insert(slot.item, Awaited {})
  awaited.left += 1
  if awaited.since is none and since is some(seq) { @hold(slot.item, seq) }
}

// Counts another slot of a post, if that's still spreading.
fn Ledger.add_again(edit self, slot: Slot) {
  if slot.item is :post(_) and edit @awaited.get(slot.item) is some(awaited) { awaited.left += 1 }
}

// Notes that the post numbered `seq` depends on whichever of the item's slots are waiting.
fn Ledger.hold(edit self, item: Item, seq: Int) {
  edit awaited = @awaited.get(item) else return
  if awaited.since is none {
    awaited.since = seq
    _ = @order.put(rank(seq, item), item)
  }
}

fn Ledger.remove(edit self, slot: Slot) {
  if slot.item is :link(_) and not @links.swap_remove(slot) { return }
  edit awaited = @awaited.get(slot.item) else return
  awaited.left -= 1
  if awaited.left == 0 { @forget(slot.item) }
}

fn Ledger.forget(edit self, item: Item) {
  if @awaited.swap_remove(item)?.since is some(seq) { _ = @order.remove(rank(seq, item)) }
}

// The chunk's slots no longer count as waiting, since a page that finds its stamp finds them too.
fn Ledger.begin_chunk(edit self, stamp: Stamp, writes: [Write]) {
  at_most = if @awaited.is_empty() { Int.max_value() } else { @horizon(stamp.consumed) }
  @fallback = Fallback { stamp: @stamp, at_most }
  @stamp = stamp
  for write in writes { @remove(write.slot) }
}

// Moves the horizon past posts that were deleted on their way, since nobody need wait for those.
fn Ledger.skip_deleted(edit self, deleted: Set<PostId>) {
  while @order.first()?.value is some(:post(id)) and deleted.has(id) { @forget(:post(id)) }
}

// The horizon of every shard, as a run goes on. It isn't saved, since the next run can work it out.
pub type Horizons { ledgers: List<Ledger> } where ledgers.size == shard_count

// `tips` has the latest chunk of each shard. The backlog doesn't say why a slot is waiting, so any
// post from a shard's horizon on is taken to be new there.
pub fn Horizons.resume(planner: Planner, tips: [Tip]) -> Horizons {
  require tips.size == shard_count

  (known, heard) = (planner.community, tips.flat_map(tip => tip.horizons))
  floors = List.filled_by(shard_count, shard => of(shard, tips[shard], heard) else 0)
  var ledgers = tips.map(tip => Ledger { stamp: tip.stamp })
  for slot in planner.backlog.listed_slots() {
    shard = slot.feed.shard()
    match slot.item {
      :post(id) => if known.seq_of(id) is some(seq) and seq >= floors[shard] {
        ledgers[shard].add(slot, seq)
      }
      :link(_) => if known.wanted(slot) is not none { ledgers[shard].add(slot, none) }
    }
  }

  for shard, edit ledger in ledgers {
    for item in ledger.awaited.keys() {
      if item is :link(author) and known.first_shared(author, floors[shard]) is some(seq) {
        ledger.hold(item, seq)
      }
    }
  }

  Horizons { ledgers }
}

// Call this once the planner has consumed an event, with the slots that it added to the backlog.
pub fn Horizons.note(edit self, event: Event, added: [Slot], planner: Planner) {
  for slot in added {
    edit ledger = @ledgers[slot.feed.shard()]
    if event.action is :post(_) { ledger.add(slot, event.seq) } else { ledger.add_again(slot) }
  }

  if event.action is :post(post) and added.any(slot => slot.feed is :shared_list(_)) {
    for edit ledger in @ledgers { ledger.hold(:link(post.author), event.seq) }
  }

  // The link may have been waiting already, for an unfollow.
  if event.action is :follow(pair) {
    link = Slot { feed: :home(pair.reader), item: :link(pair.author) }
    if planner.backlog.has(link) and planner.community.wanted(link) is not none {
      @ledgers[link.feed.shard()].add(link, none)
    }
  }
}

// True if a follow has called for this link since it was last put in a chunk.
pub fn Horizons.awaits_link(self, slot: Slot) -> Bool {
  slot.item is :link(_) and @ledgers[slot.feed.shard()].links.has(slot)
}

// Notes that a chunk is under way.
pub fn Horizons.begin_chunk(
  edit self,
  shard: Shard,
  stamp: Stamp,
  writes: [Write],
  deleted: Set<PostId>,
) {
  edit ledger = @ledgers[shard]
  ledger.begin_chunk(stamp, writes)
  ledger.skip_deleted(deleted)
}

// Returns the horizons to store with the chunk that the shard has just begun: its own, and those of
// the shards that are read along with it.
pub fn Horizons.for_chunk(self, shard: Shard) -> List<Horizon> {
  stamp = @ledgers[shard].stamp
  own = Horizon { shard, stamp, seq: @ledgers[shard].horizon(stamp.consumed) }
  var horizons: List<Horizon> = [own]
  for other, theirs in @ledgers {
    if are_read_together(shard, other) { horizons.append(theirs.report(other, stamp.consumed)) }
  }

  horizons
}

// A feed is read from one home shard and the shared lists, and never from two home shards.
fn are_read_together(one: Shard, other: Shard) -> Bool {
  one != other and (one == shared_shard or other == shared_shard)
}

// Notes that the chunk has been stored, and which of its writes have to be made again.
pub fn Horizons.end_chunk(edit self, shard: Shard, overtaken: [Write]) {
  edit ledger = @ledgers[shard]
  ledger.fallback = none
  for write in overtaken { ledger.add_again(write.slot) }
}
