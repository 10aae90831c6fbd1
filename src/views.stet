// What a reader sees, which comes from their home shard and the shared lists that it links to.
// The two are read one after the other, perhaps while a worker is writing both.
import error
import ./feeds { Feed, Post, Shard, User, shared_shard }
import ./horizons
import ./store { Loaded }

pub data View {
  posts: List<Post> = [],
  horizon: Int? = none,        // A page may hold back the posts that came after this.
  is_overtaken: Bool = false,  // If so, reading again may give a later horizon.
}

// One more try is enough. The shared lists' first word on a shard is about a chunk that had already
// been stored, so the second read of that shard has it, and only another compaction could overtake
// that read too. Even then the view is safe, since a horizon that's too early just holds back more.
// Nor could this try until it succeeds, as an older copy of a shard may be overtaken every time.
pub fn read(folder: Path, reader: User) -> View {
  view = read_once(folder, reader)
  if view.is_overtaken { read_once(folder, reader) } else { view }
}

fn read_once(folder: Path, reader: User) -> View {
  View.of(reader, store.load_home(folder, reader), lists => store.load_lists(folder, lists))
}

// `load_lists` is only called if the reader's own feed links to some.
pub fn View.of(
  reader: User,
  take own: Loaded,
  load_lists: fn(Set<Feed>) -> Loaded fails error.Error,
) -> View {
  home = Feed.home(reader).shard()
  lists = Set.of(own.contents.slots.filter_map((slot, _) => {
    if slot.item is :link(author) { Feed.shared_list(author) } else { none }
  }))

  if lists.is_empty() {
    return View { posts: own.contents.view(reader), horizon: horizons.of(home, own.tip, []) }
  }

  shared = load_lists(lists)
  (horizon, is_overtaken) = (nearer_horizon(home, own, shared), was_overtaken(home, own, shared))
  for slot, content in shared.contents.slots { own.contents.slots[slot] = content }
  View { posts: own.contents.view(reader), horizon, is_overtaken }
}

// A new post may be on its way to either shard. Each one's chunks also speak for the other.
fn nearer_horizon(home: Shard, own: Loaded, shared: Loaded) -> Int? {
  of_home = horizons.of(home, own.tip, shared.heard)
  of_lists = horizons.of(shared_shard, shared.tip, own.heard)
  [of_home, of_lists].filter_map(horizon => horizon).min()
}

// True if the shared lists only speak of later chunks than the home shard had when it was read. A
// compaction between the two reads may have dropped what they said of that one, and without it a
// page would hold back posts that an earlier page has shown.
fn was_overtaken(home: Shard, own: Loaded, shared: Loaded) -> Bool {
  earliest = shared.heard.first_where(horizon => horizon.shard == home)
  earliest is some(heard) and heard.stamp.number > own.tip.stamp.number
}
