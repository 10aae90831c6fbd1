fn post(second: Int, seq: Int) -> Post {
  Post { id: "p{seq}", author: "ann", at: Moment.from_seconds(second), seq, text: "" }
}

fn place(second: Int, seq: Int) -> Cursor { Cursor.of(post(second, seq)) }

// The middle three are tied.
fn seqs(page: Page) -> List<Int> {
  feed = [post(30, 1), post(20, 8), post(20, 5), post(20, 2), post(10, 9)]
  expect page.select([]).is_empty()
  page.select(feed).map(shown => shown.seq)
}

test "a cursor splits a tie, and leaves out the post at its own place" {
  expect seqs(Page { before: place(20, 5) }) == [2, 9]
  expect seqs(Page { after: place(20, 5) }) == [1, 8]
  expect seqs(Page { before: place(20, 6) }) == [5, 2, 9]
  expect seqs(Page { after: place(20, 4) }) == [1, 8, 5]
  expect seqs(Page { before: place(30, 1), after: place(10, 9) }) == [8, 5, 2]
}

test "a limit keeps the newest posts, or with --after the oldest" {
  expect seqs(Page { limit: 2 }) == [1, 8]
  expect seqs(Page { limit: Int.max_value() }) == seqs(Page {})
  expect seqs(Page { limit: 2, before: place(20, 8) }) == [5, 2]
  expect seqs(Page { limit: 2, after: place(10, 9) }) == [5, 2]
  expect seqs(Page { limit: 2, before: place(30, 1), after: place(0, 1) }) == [2, 9]
}

test "a page is empty past either end, or if its cursors cross" {
  expect seqs(Page { before: place(10, 9) }).is_empty()
  expect seqs(Page { limit: 1, after: place(30, 1) }).is_empty()
  expect seqs(Page { before: place(20, 5), after: each(place(20, 5), place(30, 1)) }).is_empty()
}

test "every cursor is read as it was printed" (at: Moment, seq: Seq) {
  expect Cursor.read(Cursor { at, seq }.text()) == Cursor { at, seq }
}

test "a malformed cursor is refused" {
  at = "2027-01-05T09:00:00.000Z"
  expect Cursor.read(each("", "/", "9", "/9", "noon/9", "2027-01-05/9", at, " {at}/9")) is none
  ending = each("", "0", "-9", "+9", "9.0", "9 ", "nine", "9/9", "9223372036854775808")
  expect Cursor.read("{at}/{ending}") is none
}

test "only the top of a feed is held back, so a post with an earlier date leaves no gap" {
  feed = [post(40, 9), post(30, 7), post(20, 5), post(10, 8), post(0, 1)]
  expect released(feed, none) == feed and released(feed, 9) == feed
  expect released(feed, 8) == feed[1..] and released(feed, 6) == feed[2..]
  expect released(feed, 0).is_empty() and released([], 3).is_empty()
}

test "a page with --before holds nothing back, whatever its other options" {
  feed = [post(40, 9), post(30, 7), post(20, 5), post(10, 8), post(0, 1)]
  (top, bottom, horizon) = (place(50, 1), place(0, 1), each(0..10))
  expect Page { before: top }.show(feed, horizon) == feed
  expect Page { before: top, limit: 2 }.show(feed, horizon) == feed[..2]
  expect Page { before: top, after: bottom }.show(feed, horizon) == feed[..4]
  expect Page { before: place(40, 9), after: bottom, limit: 2 }.show(feed, horizon) == feed[2..4]
}
