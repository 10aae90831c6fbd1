import ./model { Person }

// Other modules' tests use this. None stands for the shared lists.
pub fn shard_of(reader: Person?) -> Shard {
  if reader is some(person) { Feed.home(person.name).shard() } else { shared_shard }
}

fn post(id: PostId, second: Int, seq: Int) -> Post {
  Post { id, author: "ann", at: Moment.from_seconds(second), seq, text: "" }
}

fn merged_ids(posts: [Post]) -> Text { merge(posts).map(each => each.id).join(" ") }

test "a feed is newest first, and the later event wins a tie" {
  expect merged_ids([]) == ""
  expect merged_ids([post("b", 20, 1), post("a", 10, 2), post("c", 30, 3)]) == "c b a"
  expect merged_ids([post("z", 10, 1), post("a", 10, 3), post("m", 10, 2)]) == "a m z"
}

test "a post that's found twice is shown once" {
  expect merged_ids([post("a", 10, 1), post("b", 20, 2), post("a", 10, 1)]) == "b a"
}

test "a window covers recent posts, and any that arrive later" {
  window = Window { after: 5, oldest: (Moment.from_seconds(20), 3) }
  expect window.covers(post("oldest", 20, 3)) and window.covers(post("newer", 30, 1))
  expect not window.covers(post("tied", 20, 2)) and not window.covers(post("older", 10, 5))
  expect window.covers(post("backdated", 10, 6))
}

test "a window with no recent posts covers only later ones" {
  window = Window { after: 5, oldest: none }
  expect not window.covers(post("earlier", 99, 5)) and window.covers(post("later", 1, 6))
}

test "feeds stay in the shards where existing stores have them" {
  expect ["ann", "bob", "cy"].map(reader => Int(Feed.home(reader).shard())) == [4, 1, 4]
  expect Feed.shared_list("ann").shard() == 0
}
