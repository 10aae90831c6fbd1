import ./community { Policy }
import ./events { Event }
import ./model { Step }

test "each unfinished post, deletion and link is counted" {
  steps: List<Step> = [
    :follow(:bob, :ann),
    :post(:p, :ann, 1),
    :delete(:p),
    :follow(:cy, :ann),
    :post(:q, :ann, 2),
  ]
  var planner = Planner.new()
  for index, step in steps {
    planner.consume(
      Event { seq: index + 1, action: step.action() },
      Policy { popular_at: 2, backfill: 0 },
    )
  }

  expect of(planner).unfinished == [
    Unfinished { kind: :post, id: "q", feeds_left: 1 },
    Unfinished { kind: :deletion, id: "p", feeds_left: 1 },
    Unfinished { kind: :link, id: "ann", feeds_left: 2 },
  ]
}
