// An audience that's large enough for a worker to be stopped partway through it.
import /src/events { Action }
import /src/feeds { Feed, User }
import ./commands { ids }
import ./input { follow, post }

pub const crowd_size = 64

fn member(index: Int) -> User { "r{index + 1}" }

// Returns the crowd's follows of Ann, and then her post p, as events 1 to 65. Each reader is more
// recently active than the one before.
pub fn post_to_crowd() -> List<Action> {
  List.filled_by(crowd_size, index => follow(member(index), "ann")) + [post("p", "ann", 1)]
}

// Returns the ids in each reader's feed.
pub fn crowd_feeds() -> List<Text> { List.filled_by(crowd_size, index => ids(member(index))) }

// The work takes each feed from `before` to `after`. Checks that it hasn't begun on any feed until
// it has finished those of the more recently active readers in the same shard.
pub fn expect_active_readers_first(before: Str, after: Str) {
  shown = crowd_feeds()
  for reader in 0..crowd_size {
    for more_active in reader + 1..crowd_size {
      is_same_shard = Feed.home(member(reader)).shard() == Feed.home(member(more_active)).shard()
      if is_same_shard and shown[reader] != before { expect shown[more_active] == after }
    }
  }
}
