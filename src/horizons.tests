// What pages hold back, when they're read between any of the worker's steps.
import random
import ./feeds { Feed, Post, shard_of }
import ./model { Person, Step, seq_in }
import ./pages { Cursor, Page }
import ./store { Loaded }
import ./views { View }
import ./worker { Rig }

fn Rig.load_home(self, person: Person) -> Loaded {
  home = Feed.home(person.name)
  @load(home.shard(), feed => feed == home)
}

fn Rig.view(self, person: Person, own: Loaded) -> View {
  View.of(person.name, own, lists => @load(shared_shard, feed => lists.has(feed)))
}

// Returns the posts that aren't held back.
fn View.released(self) -> [Post] { Page { limit: Int.max_value() }.show(@posts, @horizon) }

fn Rig.feed_of(self, person: Person) -> List<Post> { @view(person, @load_home(person)).posts }

fn Rig.held_back(self, person: Person) -> List<Text> {
  view = @view(person, @load_home(person))
  count = view.posts.size - view.released().size
  view.posts[..count].map(post => "{post.id}")
}

// Ann's post p7 is in her shared list, and Cy's p8 is copied. Ann and Cy share a shard.
fn settled_rig() -> Rig {
  var rig = Rig.new()
  rig.consume([:post(:p, :ann, 0), :post(:p, :cy, 0)])
  rig.settle()
  rig
}

fn Rig.write(edit self, shard: Shard, size: Int = 99) {
  for _ in 0..3 { expect @advance(shard, size) }
}

const cys_shard = shard_of(:cy)

test "an edit, a deletion, an expiry or a new follow doesn't hold back a later post" {
  var rig = settled_rig()
  rig.consume(
    each(
      [Step.revise(:p, 1), :visit(:bob)],
      [Step.delete(:p), :visit(:bob)],
      [Step.expire(0, 0), :visit(:bob)],
      [Step.follow(:ann, :cy), :visit(:bob)],
    )
  )

  // The slots that those made stale are left waiting, or under way.
  if each(false, true) { _ = rig.advance(cys_shard, 1) }
  rig.consume([:post(:p, :ann, 0), :post(:p, :ann, 0)])
  rig.write(shared_shard)
  expect rig.feed_of(:cy)[0].id == "p12" and rig.held_back(:cy).is_empty()
}

test "a new follow's link holds back nothing until its author shares another post" {
  var rig = settled_rig()
  rig.consume([:unfollow(:ann, :ann)])
  rig.settle()
  rig.consume([:follow(:ann, :ann), :post(:p, :bob, 0), :visit(:cy)])
  rig.consume([:post(:p, :bob, 0)])
  rig.write(cys_shard, 2)
  expect rig.feed_of(:cy)[0].id == "p13" and rig.held_back(:cy).is_empty()
}

test "a post is shown while it spreads, and holds back later ones until it's done or deleted" {
  var rig = settled_rig()
  rig.consume([:mention(:p, :bob, 0, [:ann]), :post(:p, :ann, 0), :visit(:cy)])
  rig.write(shared_shard)
  rig.write(cys_shard, 1)
  expect rig.feed_of(:cy)[1].id == "p9" and rig.held_back(:cy) == ["p10"]
  expect rig.held_back(:bob).is_empty()

  if each(false, true) { rig.consume([:delete(:q)]) }
  rig.write(cys_shard, 1)
  expect rig.held_back(:cy).is_empty()
}

test "writing a post to one feed again isn't taken for reaching another" {
  var rig = settled_rig()
  rig.consume([:mention(:p, :bob, 0, [:ann]), :post(:p, :ann, 0), :visit(:cy)])
  rig.write(shared_shard)

  // The edit comes while Cy's copy is under way, or after it.
  steps = each(1, 3)
  for _ in 0..steps { expect rig.advance(cys_shard, 1) }
  rig.consume([:revise(:q, 1)])
  for _ in steps..6 { expect rig.advance(cys_shard, 1) }
  expect rig.held_back(:cy) == ["p10"]
}

test "nothing stays held back for a link that turned out not to need writing" {
  var rig = settled_rig()
  rig.consume([:unfollow(:ann, :ann)])
  expect rig.advance(cys_shard, 9)
  rig.consume([:follow(:ann, :ann), :post(:p, :ann, 0), :post(:p, :ann, 0), :unfollow(:ann, :ann)])
  rig.settle()
  expect rig.held_back(:cy).is_empty()
}

test "a new follower isn't shown other posts ahead of one that waits for their link" {
  var rig = settled_rig()
  rig.consume([:unfollow(:ann, :ann), :follow(:ann, :cy), :post(:p, :cy, 0)])
  rig.settle()
  rig.consume([:follow(:ann, :ann), :post(:p, :ann, 0), :post(:p, :cy, 0)])
  if each(false, true) { rig.restart() }
  rig.write(shared_shard)
  expect rig.held_back(:ann) == ["p14"]
}

// Only the shared lists' chunks say that Cy's shard lacks nothing from before p9 and p10.
fn rig_with_idle_shard() -> Rig {
  var rig = settled_rig()
  rig.consume([:post(:p, :ann, 0), :post(:p, :ann, 0)])
  rig.settle()
  rig
}

test "a restart doesn't hold back what a page has shown" {
  var rig = rig_with_idle_shard()
  rig.consume([:unfollow(:ann, :ann), :follow(:ann, :ann), :revise(:r, 1), :visit(:cy)])
  rig.restart()
  rig.write(cys_shard, 1)
  expect rig.held_back(:cy).is_empty()
}

test "a page's shards are only read again if a compaction came between them" {
  var rig = rig_with_idle_shard()
  own = rig.load_home(:cy)
  rig.consume([:post(:p, :cy, 0)])
  rig.settle()
  rig.consume([:post(:p, :ann, 0)])
  rig.settle()
  expect rig.view(:cy, own) is View { horizon: some(11), is_overtaken: false, .. }
  rig.compact(shared_shard)
  expect rig.view(:cy, own).is_overtaken
}

test "a post that an earlier version left spreading holds back a later one" {
  var rig = settled_rig()
  rig.consume([:post(:p, :ann, 0), :post(:p, :ann, 0), :post(:p, :cy, 0)])
  rig.write(shared_shard)
  rig.downgrade()
  expect rig.held_back(:cy).is_empty()
  rig.consume([:post(:p, :ann, 0)])
  rig.write(shared_shard)
  expect rig.held_back(:cy) == ["p12"]
  rig.settle()
  expect rig.held_back(:cy).is_empty()
}

test "a horizon for a chunk that was lost isn't taken for that of the one in its place" {
  var rig = settled_rig()
  rig.consume([:post(:p, :bob, 0), :post(:p, :bob, 0), :post(:p, :ann, 0)])
  expect rig.advance(cys_shard, 9)
  rig.write(shared_shard)
  rig.crash()
  rig.write(cys_shard, 1)
  expect rig.held_back(:cy).has("p11")
}

const start_of_time = Cursor { at: Moment.epoch(), seq: 0 }

fn draw_shard(edit rng: random.Rng, person: Person) -> Shard {
  if rng.below(3) == 0 { shared_shard } else { shard_of(person) }
}

// A reader who catches up. `reading` is their home shard, if they're between a page's two reads.
data Reader {
  person: Person,
  reading: Loaded? = none,
  cursor: Cursor = start_of_time,
  shown: List<Text> = [],
  released: List<Text> = [],  // This has the posts that their latest page could have shown.
  had_link: Bool = false,
}

// Makes the first or the second of a page's reads.
fn Reader.read(edit self, rig: Rig, limit: Int) {
  var own = @reading.take() else {
    @reading = rig.load_home(@person)
    return
  }

  if rig.view(@person, own).is_overtaken { own = rig.load_home(@person) }
  view = rig.view(@person, own)
  released = view.released()

  // A post isn't held back again, unless a first link makes the shared lists' horizon count.
  has_link = own.contents.slots.any((slot, _) => slot.item is :link(_))
  if @had_link or not has_link {
    expect view.posts.all(post => released.has(post) or not @released.has(post.id))
  }

  (@released, @had_link) = (released.map(post => "{post.id}"), has_link)

  page = Page { limit, after: @cursor }.show(view.posts, view.horizon)
  @shown.append(page.reversed().map(post => "{post.id}"))
  if page.first() is some(first) { @cursor = Cursor.of(first) }
}

// True if a link, or a post from before this one, has yet to be written somewhere.
fn Rig.has_work_before(self, id: Str) -> Bool {
  @unfinished().any(item => match item {
    :post(other) => seq_in(other) < seq_in(id)
    :link(_) => true
  })
}

test "catching up skips nothing and waits for nothing needless, in any order of small steps" (
  seed: u64,
) {
  var rng = random.new(seed), rig = Rig.new()
  var readers = Map.of(Person.all, person => (person, Reader { person }))
  for _ in 0..300 {
    person = Person.all[rng.below(3)]
    shard = draw_shard(edit rng, person)
    match rng.below(40) {
      0..=5 => rig.consume([model.draw_step(edit rng)])
      6..=27 => _ = rig.advance(shard, 1 + rng.below(4))
      28..=36 => readers[person].read(rig, 1 + rng.below(3))
      37 | 38 => rig.compact(shard)
      else => rig.crash()
    }

    expect rig.held_back(person).all(id => rig.has_work_before(id))
  }

  rig.settle()
  for person in Person.all {
    expect rig.held_back(person).is_empty()
    for _ in 0..4 { readers[person].read(rig, 999) }
    rig.timeline.expect_caught_up(person, readers[person].shown)
  }
}

// A reader who takes a first page, goes through the rest of their feed by pages that have --before,
// and then catches up. They go back from that first page, or else forward to it from the start.
data Scroller {
  person: Person,
  is_forward: Bool,
  page: Page,  // This is the one that they'll ask for next.
  reading: Loaded? = none,
  shown: List<Cursor> = [],   // This is oldest first.
  starts: List<Cursor> = [],  // This has each page's first cursor.
  // These have been in the feed since the first page, and not above it.
  staying: List<Cursor> = [],
  is_done: Bool = false,
}

// Makes the first or the second of a page's reads.
fn Scroller.read(edit self, rig: Rig) {
  own = @reading.take() else {
    @reading = rig.load_home(@person)
    return
  }

  view = rig.view(@person, own)
  cursors = @page.show(view.posts, view.horizon).map(post => Cursor.of(post))
  if cursors.is_empty() {
    @is_done = @page.before is not none
    return
  }

  (first, last) = (cursors[0], cursors[cursors.size - 1])
  if @page.before is none {
    @staying = view.posts.map(post => Cursor.of(post)).filter(cursor => cursor.seq <= first.seq)
    (@page.before, @page.after) = (last, if @is_forward { start_of_time } else { none })
  } else if @is_forward {
    @page.after = first
  } else {
    @page.before = last
  }

  @starts.push(first)
  @shown = (@shown + cursors).sorted_by(cursor => cursor.seq)
}

fn Scroller.watch(edit self, feed: [Post]) {
  @staying.retain(cursor => feed.any(post => post.seq == cursor.seq))
}

test "paging back passes over nothing, and any of its pages will do to catch up from" (seed: u64) {
  var rng = random.new(seed), rig = Rig.new(), scrollers = List<Scroller>()
  is_upgrade = rng.below(4) == 0

  // Without this, every feed would link to Ann's list from the start.
  rig.consume([:post(:p, :ann, 0), :unfollow(Person.all[rng.below(3)], :ann)])
  for _ in 0..300 {
    person = Person.all[rng.below(3)]
    shard = draw_shard(edit rng, person)
    match rng.below(40) {
      0..=9 => rig.consume([model.draw_step(edit rng)])
      10..=34 => _ = rig.advance(shard, 1 + rng.below(4))
      35 | 36 => scrollers.push(Scroller {
        person,
        is_forward: rng.below(3) == 0,
        page: Page { limit: 1 + rng.below(3) },
      })
      37 | 38 => rig.compact(shard)
      else => if is_upgrade { rig.downgrade() } else { rig.crash() }
    }

    for edit scroller in scrollers {
      if scroller.is_done { continue }
      scroller.watch(rig.feed_of(scroller.person))
      if rng.below(4) == 0 { scroller.read(rig) }
    }
  }

  rig.settle()
  for edit scroller in scrollers {
    feed = rig.feed_of(scroller.person)
    while not scroller.is_done and not (scroller.starts.is_empty() and feed.is_empty()) {
      scroller.read(rig)
    }

    scroller.watch(feed)
    expect Set.of(scroller.shown).size == scroller.shown.size
    expect scroller.staying.all(cursor => scroller.shown.has(cursor))

    // A page of an earlier version's store may be past a post that's on its way.
    if is_upgrade { continue }
    for start in scroller.starts {
      earlier = scroller.shown.filter(cursor => cursor.seq <= start.seq).map(cursor => cursor.seq)
      later = Page { after: start }.show(feed, none).reversed().map(post => post.seq)
      rig.timeline.expect_caught_up(scroller.person, (earlier + later).map(seq => "p{seq}"))
    }
  }
}
