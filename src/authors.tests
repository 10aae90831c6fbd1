fn Author.post(edit self, id: PostId, second: Int) -> List<Slot> {
  at = Moment.from_seconds(second)
  @publish(Post { id, author: @name, at, seq: @latest_seq + 1, text: "first" })
}

fn followed_by(readers: [User]) -> Author {
  var ann = Author.new("ann")
  for reader in readers { _ = ann.add_follower(reader, 0) }
  ann
}

test "a post, its edit and its deletion each go to every follower" {
  var ann = followed_by(["bob", "cy"])
  audience = [copy_slot("bob", "a"), copy_slot("cy", "a")]
  expect ann.post("a", 10) == audience
  expect ann.wanted(copy_slot("bob", "a")) is some(:post(Post { text: "first", .. }))
  expect ann.wanted(copy_slot("dee", "a")) is none

  expect ann.revise("a", "second") == audience
  expect ann.wanted(copy_slot("cy", "a")) is some(:post(Post { text: "second", .. }))

  expect ann.delete("a") == audience
  expect ann.wanted(copy_slot("cy", "a")) is none
  expect ann.revise("a", "third").is_empty() and ann.delete("a").is_empty()
}

test "a new follow brings in the latest posts by posting time, apart from deleted ones" {
  var ann = Author.new("ann")
  for (id, second) in [("d", 40), ("b", 20), ("c", 30), ("a", 10)] { _ = ann.post(id, second) }
  _ = ann.delete("c")
  expect ann.add_follower("bob", 2) == [copy_slot("bob", "b"), copy_slot("bob", "d")]
  expect ann.wanted(copy_slot("bob", "a")) is none
  expect ann.revise("a", "second").is_empty()
}

test "following again changes nothing" {
  var ann = followed_by(["bob"])
  _ = ann.post("a", 10)
  expect ann.add_follower("bob", 0).is_empty()
  expect ann.wanted(copy_slot("bob", "a")) is not none
}

test "a block takes the posts back, and the reader has to lift it and follow again" {
  var ann = followed_by(["bob"])
  _ = ann.post("a", 10)
  expect ann.add_block("bob") == [copy_slot("bob", "a")]
  expect ann.add_follower("bob", 5).is_empty() and ann.post("b", 20).is_empty()

  ann.remove_block("bob")
  expect ann.wanted(copy_slot("bob", "a")) is none
  expect ann.add_follower("bob", 5) == [copy_slot("bob", "a"), copy_slot("bob", "b")]
}
