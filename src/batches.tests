import ./model { Few, Id }

test "each post in a window is listed once, in whatever order the posts arrived" (
  given: List<(Id, Few, Few)>,
  after: Few,
  oldest: (Few, Few)?,
) {
  posts = Map.of(given, ((id, second, seq)) => (PostId(id.name), position(second, seq)))
  window = Window { after, oldest: oldest.map(((second, seq)) => position(second, seq)) }
  covered = posts.filter((_, place) => window.covers_position(place)).keys()

  var items = List<Item>()
  Batch.new(posts).push_covered(window, 99, edit items)
  expect items.size == covered.size and covered.all(id => items.has(:post(id)))
  expect Batch.new(posts).covers_any(window) == not covered.is_empty()
}

fn position(second: Int, seq: Int) -> Position { (Moment.from_seconds(second), seq) }
