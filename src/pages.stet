// Pages of a feed, and the cursors that mark where one ends.
import json
import ./events { Seq }
import ./feeds { Position, Post, is_newest_first }

// A place in the order of every feed. A post's place never changes, and no other post shares it, so
// a cursor means the same whether or not its post is still there.
pub data Cursor { at: Moment, seq: Int }

// The time goes through JSON, as a printed `at` does. That also covers the years before 0 and after
// 9999, which a post can have and `time.parse` refuses.
pub Cursor is Shown {
  fn text(self) -> Text { "{json.encode(@at).trim_chars(`"`)}/{@seq}" }
}

pub Cursor is FromText {
  misfit = "must be a time, a slash and a seq, such as 2027-01-05T09:00:00.000Z/9"

  fn read(text: Str) -> Cursor? {
    (time, digits) = text.cut('/')
    at = try json.try_decode<Moment>(json.quote(time))
    Cursor { at, seq: try Seq.of(try (try digits).parse_digits(10)) }
  }
}

pub fn Cursor.of(post: Post) -> Cursor { Cursor { at: post.at, seq: post.seq } }

fn Cursor.position(self) -> Position { (@at, @seq) }

pub type Limit = Int where it >= 1

// With no limit and no cursor, a page is the whole feed.
pub data Page { limit: Limit? = none, before: Cursor? = none, after: Cursor? = none }

spec fn is_below(post: Post, cursor: Cursor) -> Bool {
  post.at < cursor.at or (post.at == cursor.at and post.seq < cursor.seq)
}

spec fn is_above(post: Post, cursor: Cursor) -> Bool {
  post.at > cursor.at or (post.at == cursor.at and post.seq > cursor.seq)
}

// True if the post is between the page's cursors.
pub spec fn Page.spans(self, post: Post) -> Bool {
  (if @before is some(cursor) { is_below(post, cursor) })
    and if @after is some(cursor) { is_above(post, cursor) }
}

// True if the page is full, and the post lies beyond its far end.
spec fn Page.has_no_room(self, shown: [Post], post: Post) -> Bool {
  shown.size == @limit and every other in shown {
    if @after is none {
      post.position() <= other.position()
    } else {
      post.position() >= other.position()
    }
  }
}

pub fn Page.is_whole_feed(self) -> Bool { self == Page {} }

// Returns the posts that this page shows. With `before`, it holds nothing back. That cursor is
// already below any post that's on its way, if it came from one of the reader's own pages, and the
// horizon may have moved back since.
pub fn Page.show(self, feed: [Post], horizon: Int?) -> [Post] {
  proved require is_newest_first(feed)
  claim is_newest_first(result)
  claim every post in result { feed.has(post) and @spans(post) }
  claim if @limit is some(limit) { result.size <= limit }
  claim every post in feed {
    may_wait = @before is none and not @is_whole_feed() and horizon is some(seq) and post.seq > seq
    if @spans(post) and not result.has(post) { may_wait or @has_no_room(result, post) }
  }

  @select(if @before is not none or @is_whole_feed() { feed } else { released(feed, horizon) })
}

// Returns the feed without the posts at its top that came after the horizon, since an earlier one
// may still land below them.
fn released(feed: [Post], horizon: Int?) -> [Post] {
  proved require is_newest_first(feed)
  claim is_newest_first(result)
  claim every post in result { feed.has(post) }
  claim every post in feed {
    result.has(post) or (horizon is some(limit) and post.seq > limit)
  }

  limit = horizon else return feed
  feed[(feed.find_where(post => post.seq <= limit) else feed.size)..]
}

// Returns the part of the feed that's on this page.
fn Page.select(self, feed: [Post]) -> [Post] {
  proved require is_newest_first(feed)
  claim is_newest_first(result)
  claim every post in result { feed.has(post) and @spans(post) }
  claim if @limit is some(limit) { result.size <= limit }
  claim every post in feed {
    if @spans(post) and not result.has(post) { @has_no_room(result, post) }
  }

  (start, end) = @span(feed)
  count = if @limit is some(limit) { min(limit, end - start) } else { end - start }
  if @after is none { feed[start..start + count] } else { feed[end - count..end] }
}

// Returns where the posts between the cursors start and end.
fn Page.span(self, feed: [Post]) -> (Int, Int) {
  proved require is_newest_first(feed)
  claim 0 <= result.0 <= result.1 <= feed.size
  claim every at, post in feed { @spans(post) == (result.0 <= at < result.1) }

  proof descends(feed)
  var start = 0, end = feed.size
  if @before is some(cursor) {
    start = feed.partition_point(post => post.position() >= cursor.position())
  }

  if @after is some(cursor) {
    end = feed.partition_point(post => post.position() > cursor.position())
  }

  (start, max(start, end))
}

proof fn descends(feed: [Post]) {
  require is_newest_first(feed)
  claim every below in 0..feed.size {
    every above in 0..below { feed[above].position() >= feed[below].position() }
  }
}

// Returns the page that a reader asks for next, going on in the same direction.
spec fn Page.next(self, shown: [Post]) -> Page {
  if shown.size == 0 { return self }
  if @after is none {
    Page { ..self, before: Cursor.of(shown[shown.size - 1]) }
  } else {
    Page { ..self, after: Cursor.of(shown[0]) }
  }
}

// The next page spans just the posts of this one's span that it didn't show, whatever the horizon.
// That depends only on their places, so whatever else changes in between, a post that stays is
// never passed over or shown twice.
pub proof fn next_page_has_the_rest(page: Page, feed: [Post], horizon: Int?, post: Post) {
  require is_newest_first(feed), feed.has(post)
  require every other in feed { other == post or other.seq != post.seq }

  // A reader who starts with no cursor goes both ways from there.
  spec shown = page.show(feed, horizon)
  spec is_above_start = page.before is none
    and page.after is none
    and shown.size > 0
    and is_above(post, Cursor.of(shown[0]))
  claim (page.next(shown).spans(post) or is_above_start)
    == (page.spans(post) and not shown.has(post))

  // Paging back never stops short, and other pages only wait for the horizon.
  claim if page.spans(post) and shown.size == 0 {
    page.before is none and horizon is some(limit) and post.seq > limit
  }

  descends(feed)
}

// Take a post from the horizon on that hasn't reached the feed, and isn't dated earlier than any
// that came before it. It will land above every cursor on a page that has no `before`, so catching
// up can't skip it.
pub proof fn no_cursor_passes_a_post_on_its_way(
  page: Page,
  feed: [Post],
  horizon: Int,
  coming: Post,
) {
  require is_newest_first(feed), coming.seq >= horizon
  require page.before is none, not page.is_whole_feed()
  require every post in feed {
    post.seq > coming.seq or (post.seq < coming.seq and post.at <= coming.at)
  }

  claim every shown in page.show(feed, horizon) { is_above(coming, Cursor.of(shown)) }

  descends(feed)
}

// Paging back from such a cursor only gives cursors that are below the post too, whatever has
// happened to the feed and its horizon since.
pub proof fn paging_back_stays_below(page: Page, feed: [Post], horizon: Int?, coming: Post) {
  require is_newest_first(feed)
  require page.before is some(cursor) and is_above(coming, cursor)
  claim every shown in page.show(feed, horizon) { is_above(coming, Cursor.of(shown)) }
}
