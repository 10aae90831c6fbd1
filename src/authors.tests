const popular_at = 3

fn Author.post(edit self, id: PostId, second: Int, mentions: [User] = []) -> List<Slot> {
  at = Moment.from_seconds(second)
  @publish(
    Post { id, author: @name, at, seq: @latest_seq + 1, text: "first" },
    mentions,
    popular_at,
  )
}

fn followed_by(readers: [User]) -> Author {
  var ann = Author.new("ann")
  for reader in readers { _ = ann.add_follower(reader, 0) }
  ann
}

test "a post, its edit and its deletion each go to every follower" {
  var ann = followed_by(["bob", "cy"])
  audience = [copy_slot("bob", "a"), copy_slot("cy", "a")]
  expect ann.post("a", 10) == audience
  expect ann.wanted(copy_slot("bob", "a")) is some(:post(Post { text: "first", .. }))
  expect ann.wanted(copy_slot("dee", "a")) is none

  expect ann.revise("a", "second") == audience
  expect ann.wanted(copy_slot("cy", "a")) is some(:post(Post { text: "second", .. }))

  expect ann.delete("a") == audience
  expect ann.wanted(copy_slot("cy", "a")) is none
  expect ann.revise("a", "third").is_empty() and ann.delete("a").is_empty()
}

test "a new follow brings in the latest posts by posting time, apart from deleted ones" {
  var ann = Author.new("ann")
  for (id, second) in [("d", 40), ("b", 20), ("c", 30), ("a", 10)] { _ = ann.post(id, second) }
  _ = ann.delete("c")
  expect ann.add_follower("bob", 2) == [copy_slot("bob", "b"), copy_slot("bob", "d")]
  expect ann.wanted(copy_slot("bob", "a")) is none
  expect ann.revise("a", "second").is_empty()
}

test "following again changes nothing" {
  var ann = followed_by(["bob"])
  _ = ann.post("a", 10)
  expect ann.add_follower("bob", 0).is_empty()
  expect ann.wanted(copy_slot("bob", "a")) is not none
}

test "a block takes the posts back, and the reader has to lift it and follow again" {
  var ann = followed_by(["bob"])
  _ = ann.post("a", 10)
  expect ann.add_block("bob") == [copy_slot("bob", "a")]
  expect ann.add_follower("bob", 5).is_empty() and ann.post("b", 20).is_empty()

  ann.remove_block("bob")
  expect ann.wanted(copy_slot("bob", "a")) is none
  expect ann.add_follower("bob", 5) == [copy_slot("bob", "a"), copy_slot("bob", "b")]
}

test "a popular author's posts are written once, and each feed is linked once" {
  var ann = followed_by(["bob", "cy", "dee"])
  links = ["bob", "cy", "dee"].map(reader => link_slot(reader, "ann"))
  expect ann.post("a", 10) == links + [shared_slot("ann", "a")]
  expect ann.post("b", 20) == [shared_slot("ann", "b")]
  expect ann.revise("b", "second") == [shared_slot("ann", "b")]
  expect ann.delete("b") == [shared_slot("ann", "b")]
  expect ann.add_follower("eve", 5) == [link_slot("eve", "ann")]
  expect ann.add_block("eve") == [link_slot("eve", "ann")]
}

test "a post keeps its route when its author crosses the threshold, either way" {
  var ann = followed_by(["bob", "cy"])
  _ = ann.post("copied", 10)
  _ = ann.add_follower("dee", 5)
  _ = ann.post("shared", 20)
  expect ann.add_follower("eve", 5) == [copy_slot("eve", "copied"), link_slot("eve", "ann")]

  for reader in ["bob", "cy", "dee"] { _ = ann.remove_follower(reader) }
  expect ann.post("copied again", 30) == [copy_slot("eve", "copied again")]
  expect ann.delete("copied") == [copy_slot("eve", "copied")]
  expect ann.delete("shared") == [shared_slot("ann", "shared")]
}

test "a popular author's post is copied to just those whom it mentions" {
  var ann = followed_by(["bob", "cy", "dee"])
  _ = ann.post("a", 10)
  audience = [copy_slot("bob", "b"), copy_slot("eve", "b"), shared_slot("ann", "b")]
  expect ann.post("b", 20, ["bob", "eve", "bob"]) == audience
  expect ann.revise("b", "second") == audience
  expect ann.delete("b") == audience and ann.mentions.is_empty()
}

test "mentions don't make an author popular" {
  var ann = followed_by(["bob", "cy"])
  _ = ann.post("a", 10, ["dee", "eve", "fay"])
  expect ann.post("b", 20) == [copy_slot("bob", "b"), copy_slot("cy", "b")]
  expect not ann.has_shared_list
}
