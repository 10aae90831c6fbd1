import ./community { Policy }
import ./events { Event }
import ./feeds { shard_count }
import ./model { Few, Model, Id, Step }

test "each unfinished post, deletion and link is counted" {
  steps: List<Step> = [
    :follow(:bob, :ann),
    :post(:p, :ann, 1),
    :delete(:p),
    :follow(:cy, :ann),
    :post(:q, :ann, 2),
  ]
  var planner = Planner.new()
  for index, step in steps {
    planner.consume(
      Event { seq: index + 1, action: step.action() },
      Policy { popular_at: 2, backfill: 0 },
    )
  }

  expect of(planner).unfinished == [
    Unfinished { kind: :post, id: "q", feeds_left: 1 },
    Unfinished { kind: :deletion, id: "p", feeds_left: 1 },
    Unfinished { kind: :link, id: "ann", feeds_left: 2 },
  ]
}

fn Planner.consume_all(edit self, steps: [Step], policy: Policy) {
  for step in steps {
    @consume(Event { seq: @community.consumed + 1, action: step.action() }, policy)
  }
}

test "an expiry is reported just as the deletions of its posts would be" (
  steps: [List<Step>; 2],
  policy: (Few, Few),
  expiry: (Few, Few?),
) {
  // The fixed steps give the followers different windows.
  var written: List<Step> = [:post(:p, :ann, 1), :post(:q, :ann, 0), :follow(:bob, :ann)]
  written += [:post(:r, :ann, 0), :follow(:cy, :ann)] + steps[0]
  (given, expire) =
    (Policy { popular_at: policy.0 + 1, backfill: policy.1 }, Step.expire(expiry.0, expiry.1))
  var planner = Planner.new(), model = Model.new(given.backfill)
  planner.consume_all(written, given)
  for shard in 0..shard_count { planner.confirm(planner.backlog.first(shard, 99)) }
  planner.consume_all(steps[1], given)

  for step in written + steps[1] { model.apply(step.action()) }
  live = Id.all.filter(id => model.text_of(id.name) is not none)
  model.apply(expire.action())
  var deleting = copy planner
  deleting.consume_all(
    live.filter(id => model.text_of(id.name) is none).map(id => Step.delete(id)),
    given,
  )
  planner.consume_all([expire], given)
  expect of(planner).unfinished == of(deleting).unfinished
  expect planner.backlog.count() == deleting.backlog.count()
}

test "each mentioned user's feed is counted once, as a post spreads and as it goes" {
  // Bob's copy is the same one, whether it's for his follow or his mention.
  (popular_at, feeds_left) = each((2, 2), (1, 3))
  policy = Policy { popular_at, backfill: 0 }
  var planner = Planner.new()
  planner.consume_all([:follow(:bob, :ann), :mention(:p, :ann, 1, [:cy, :bob, :cy])], policy)
  expect of(planner).unfinished[0] == Unfinished { kind: :post, id: "p", feeds_left }

  for shard in 0..shard_count { planner.confirm(planner.backlog.first(shard, 99)) }
  planner.consume_all([each(Step.delete(:p), :expire(2, 0))], policy)
  expect of(planner).unfinished == [Unfinished { kind: :deletion, id: "p", feeds_left }]
}
