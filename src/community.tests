import ./feeds { Contents, Write }
import ./model { Few, Model, Person, Step }

// Writes each stale slot at once, and compares every feed with the model's after each event.
fn check(steps: [Step], policy: Policy) -> Contents {
  var community = Community.new(), store = Contents {}, model = Model.new(policy.backfill)
  for step in steps {
    model.apply(step.action())
    for slot in community.apply(Event { seq: model.seq, action: step.action() }, policy) {
      store.apply(Write { slot, content: community.wanted(slot) })
    }

    for reader in Person.all { expect store.view(reader.name) == model.feed(reader.name) }
  }

  store
}

const usual = Policy { popular_at: 2, backfill: 2 }

test "feeds match the model, whatever the threshold" (
  steps: List<Step>,
  popular_at: Few,
  backfill: Few,
) {
  _ = check(steps, Policy { popular_at, backfill })
}

test "a follower of a popular author gets no more of the past than anyone else" {
  var steps: List<Step> = [:follow(:ann, :ann), :follow(:bob, :ann)]
  steps += [:post(:p, :ann, 1), :post(:q, :ann, 2), :post(:r, :ann, 3), :follow(:cy, :ann)]
  expect check(steps, usual).view("cy").map(post => post.id).join(" ") == "r q"
}

test "a deleted post doesn't come back, even if its deletion came first" {
  var steps: List<Step> = [:follow(:bob, :ann), :post(:p, :ann, 1), :delete(:p), :delete(:q)]
  steps += [:post(:p, :ann, 1), :revise(:p, 2), :post(:q, :ann, 1)]
  expect check(steps, usual).slots.is_empty()
}
