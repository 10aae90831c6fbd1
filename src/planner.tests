import ./feeds { Contents, shard_count, shard_of }
import ./model { Few, Model, Person, Step }

// A planner, a store, and the chunks that are on their way from one to the other.
type Rig {
  policy: Policy,
  model: Model,
  planner: Planner = Planner.new(),
  store: Contents = Contents {},
  under_way: Map<Int, List<Write>> = Map(),
}

fn Rig.new(policy: Policy) -> Rig { Rig { policy, model: Model.new(policy.backfill) } }

fn Rig.consume(edit self, steps: [Step]) {
  for step in steps {
    @model.apply(step.action())
    @planner.consume(Event { seq: @model.seq, action: step.action() }, @policy)
  }
}

fn Rig.begin(edit self, shard: Shard, size: Size) {
  if not @under_way.has(shard) { @under_way[shard] = @planner.next_chunk(shard, size) }
}

// If it isn't confirmed, the chunk reaches the store without the planner's knowing, as in a crash.
fn Rig.finish(edit self, shard: Shard, is_confirmed: Bool = true) {
  chunk = @under_way.swap_remove(shard) else return
  for write in chunk { @store.apply(write) }
  if is_confirmed { @planner.confirm(@planner.settled_by(chunk)) }
}

fn Rig.save_and_load(edit self) {
  loaded = bytes.try_decode<Planner>(bytes.encode(@planner)) else panic("it can't be read back")
  for shard in 0..shard_count {
    expect loaded.next_chunk(shard, 99) == @planner.next_chunk(shard, 99)
  }

  @planner = loaded
}

fn Rig.settle(edit self) {
  for shard in 0..shard_count {
    @finish(shard)
    @begin(shard, 99)
    @finish(shard)
  }

  expect @planner.backlog.size == 0
  for reader in Person.all { expect @store.view(reader.name) == @model.feed(reader.name) }

  // What's gone has to be out of the store, and not merely hidden.
  for slot, content in @store.slots { expect @planner.community.wanted(slot) == content }
}

fn Rig.ids(self, reader: Person) -> Text { @store.view(reader.name).map(post => post.id).join(" ") }

// None stands for the shared lists.
type Move =
  | consume(List<Step>)
  | begin(Person?, size: Few)
  | finish(Person?, is_confirmed: Bool)
  | change_threshold(Few)
  | save_and_load

test "feeds settle as the model says, however events and writes overlap" (
  moves: List<Move>,
  backfill: Few,
) {
  var rig = Rig.new(Policy { popular_at: 2, backfill })
  for move in moves {
    match move {
      :consume(steps) => rig.consume(steps)
      :begin(reader, size) => rig.begin(shard_of(reader), size)
      :finish(reader, is_confirmed) => rig.finish(shard_of(reader), is_confirmed)
      :change_threshold(followers) => rig.policy.popular_at = followers
      :save_and_load => rig.save_and_load()
    }
  }

  rig.settle()
}

// Ann has the post, Bob's copy is on its way, and Cy's hasn't been started.
fn half_spread() -> Rig {
  var rig = Rig.new(Policy { popular_at: 4, backfill: 5 })
  rig.consume([:follow(:cy, :ann), :follow(:bob, :ann), :follow(:ann, :ann), :post(:p, :ann, 1)])
  rig.begin(shard_of(:ann), 1)
  rig.finish(shard_of(:ann))
  rig.begin(shard_of(:bob), 1)
  expect rig.ids(:ann) == "p" and rig.ids(:bob) == "" and rig.ids(:cy) == ""
  rig
}

test "a deletion chases a post that's still spreading" {
  var rig = half_spread()
  rig.consume([:delete(:p)])
  expect rig.planner.next_chunk(shard_of(:cy), 9).all(write => write.content is none)

  rig.finish(shard_of(:bob))
  expect rig.ids(:bob) == "p"
  rig.settle()
  expect rig.store.slots.is_empty()
}

test "an expiry chases a post that's still spreading" {
  var rig = half_spread()
  rig.consume([:expire(2, 0)])
  rig.settle()
  expect rig.store.slots.is_empty()
}

test "a block catches a copy that's on its way" {
  var rig = half_spread()
  rig.consume([:block(:bob, :ann)])
  rig.settle()
  expect rig.ids(:bob) == "" and rig.ids(:cy) == "p"
}

test "a post is seen once when its author becomes popular while it's spreading" {
  var rig = half_spread()
  rig.policy.popular_at = 3
  rig.consume([:post(:q, :ann, 2)])
  rig.settle()
  expect Person.all.all(reader => rig.ids(reader) == "q p")
  expect rig.store.slots.count((slot, _) => slot.item == :post("q")) == 1
}

test "a chunk of long posts is cut short, but never to nothing" {
  var rig = half_spread()
  rig.consume([:post(:q, :ann, 2), :post(:r, :ann, 3)])
  expect rig.planner.next_chunk(shard_of(:bob), 9).size == 3

  revision = events.Revision { id: "p", text: "x".repeat(2 * chunk_text_size) }
  rig.planner.consume(Event { seq: rig.model.seq + 1, action: :revise(revision) }, rig.policy)
  expect rig.planner.next_chunk(shard_of(:bob), 9).size == 1
}

test "a block, a deletion or an expiry catches a mention that's on its way" {
  var rig = Rig.new(Policy { popular_at: each(0, 9), backfill: 0 })
  rig.consume([:mention(:p, :ann, 1, [:cy])])
  rig.begin(shard_of(:cy), 1)
  rig.consume([each(Step.block(:cy, :ann), :delete(:p), :expire(2, 0))])
  rig.finish(shard_of(:cy))
  expect rig.ids(:cy) == "p"
  rig.settle()
  expect rig.ids(:cy) == ""
}

test "a post that mentions a follower stays in their feed all through an unfollow" {
  var rig = Rig.new(Policy { popular_at: each(1, 9), backfill: 0 })
  rig.consume([:follow(:bob, :ann), :mention(:p, :ann, 1, [:bob])])
  rig.settle()
  rig.consume([:unfollow(:bob, :ann)])
  while rig.planner.backlog.size > 0 {
    rig.begin(shard_of(:bob), 1)
    rig.finish(shard_of(:bob))
    expect rig.ids(:bob) == "p"
  }
}
