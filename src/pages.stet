// Pages of a feed, and the cursors that mark where one ends.
import json
import ./events { Seq }
import ./feeds { Position, Post, is_newest_first }

// A place in the order of every feed. A post's place never changes, and no other post shares it, so
// a cursor means the same whether or not its post is still there.
pub data Cursor { at: Moment, seq: Int }

// The time goes through JSON, as a printed `at` does. That also covers the years before 0 and after
// 9999, which a post can have and `time.parse` refuses.
pub Cursor is Shown {
  fn text(self) -> Text { "{json.encode(@at).trim_chars(`"`)}/{@seq}" }
}

pub Cursor is FromText {
  misfit = "must be a time, a slash and a seq, such as 2027-01-05T09:00:00.000Z/9"

  fn read(text: Str) -> Cursor? {
    (time, digits) = text.cut('/')
    at = try json.try_decode<Moment>(json.quote(time))
    Cursor { at, seq: try Seq.of(try (try digits).parse_digits(10)) }
  }
}

pub fn Cursor.of(post: Post) -> Cursor { Cursor { at: post.at, seq: post.seq } }

fn Cursor.position(self) -> Position { (@at, @seq) }

pub type Limit = Int where it >= 1

// With no limit and no cursor, a page is the whole feed.
pub data Page { limit: Limit? = none, before: Cursor? = none, after: Cursor? = none }

spec fn is_below(post: Post, cursor: Cursor) -> Bool {
  post.at < cursor.at or (post.at == cursor.at and post.seq < cursor.seq)
}

spec fn is_above(post: Post, cursor: Cursor) -> Bool {
  post.at > cursor.at or (post.at == cursor.at and post.seq > cursor.seq)
}

// True if the post is between the page's cursors.
pub spec fn Page.spans(self, post: Post) -> Bool {
  (if @before is some(cursor) { is_below(post, cursor) })
    and if @after is some(cursor) { is_above(post, cursor) }
}

// Returns the part of the feed that's on this page.
pub fn Page.select(self, feed: [Post]) -> [Post] {
  proved require is_newest_first(feed)
  claim is_newest_first(result)
  claim every post in result { feed.has(post) and @spans(post) }
  claim if @limit is some(limit) { result.size <= limit }

  // A post between the cursors is only left out of a full page, and lies beyond its far end.
  claim every post in feed {
    if @spans(post) and not result.has(post) {
      result.size == @limit and every shown in result {
        if @after is none {
          post.position() <= shown.position()
        } else {
          post.position() >= shown.position()
        }
      }
    }
  }

  var spanned = feed
  if @before is some(cursor) {
    spanned = spanned[spanned.partition_point(post => post.position() >= cursor.position())..]
  }

  if @after is some(cursor) {
    spanned = spanned[..spanned.partition_point(post => post.position() > cursor.position())]
  }

  limit = @limit else return spanned
  if @after is none { spanned.first_items(limit) } else { spanned.last_items(limit) }
}
