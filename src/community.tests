import ./feeds { Contents, Write }
import ./model { Few, Model, Person, Step }

// Writes each stale slot at once, and compares every feed with the model's after each event.
fn check(steps: [Step], policy: Policy) -> Contents {
  var community = Community.new(), store = Contents {}, model = Model.new(policy.backfill)
  for step in steps {
    model.apply(step.action())
    stale = community.apply(Event { seq: model.seq, action: step.action() }, policy)
    swept =
      stale.sweep.feeds().flat_map(feed => stale.sweep.items(feed).map(item => Slot { feed, item }))
    for slot in stale.slots + swept { store.apply(Write { slot, content: community.wanted(slot) }) }

    for reader in Person.all { expect store.view(reader.name) == model.feed(reader.name) }
  }

  store
}

const usual = Policy { popular_at: 2, backfill: 2 }

test "feeds match the model, whatever the threshold" (
  steps: List<Step>,
  popular_at: Few,
  backfill: Few,
) {
  _ = check(steps, Policy { popular_at, backfill })
}

test "a follower of a popular author gets no more of the past than anyone else" {
  var steps: List<Step> = [:follow(:ann, :ann), :follow(:bob, :ann)]
  steps += [:post(:p, :ann, 1), :post(:q, :ann, 2), :post(:r, :ann, 3), :follow(:cy, :ann)]
  expect check(steps, usual).view("cy").map(post => post.id).join(" ") == "r q"
}

test "a deleted post doesn't come back, even if its deletion came first" {
  var steps: List<Step> = [:follow(:bob, :ann), :post(:p, :ann, 1), :delete(:p), :delete(:q)]
  steps += [:post(:p, :ann, 1), :revise(:p, 2), :post(:q, :ann, 1)]
  expect check(steps, usual).slots.is_empty()
}

// Bob follows Ann and Cy. Ann's q and r are tied, and Cy has only the oldest post.
fn bobs_feed_after(later: [Step]) -> Text {
  var steps: List<Step> = [:follow(:bob, :ann), :follow(:bob, :cy), :post(:t, :cy, 0)]
  steps += [:post(:s, :ann, 3), :post(:q, :ann, 2), :post(:r, :ann, 2), :post(:p, :ann, 1)]
  policy = Policy { popular_at: each(1, 9), backfill: 2 }
  check(steps + later, policy).view("bob").map(post => post.id).join(" ")
}

test "an expiry takes only what's dated strictly earlier" {
  expect bobs_feed_after([:expire(2, 0)]) == "s r q"
}

test "an expiry keeps each author's latest live posts, old or new, in feed order" {
  (steps, left): (List<Step>, Str) = each(
    ([:expire(3, 1)], "s t"),
    ([:expire(3, 2)], "s r t"),
    ([:expire(3, none)], "s r t"),
    ([:delete(:s), :expire(3, 2)], "r q t"),
  )
  expect bobs_feed_after(steps) == left
}

test "an expired post isn't brought back by its id, an edit or a follow" {
  var steps: List<Step> = [:expire(3, 0), :post(:p, :ann, 3), :revise(:q, 1), :delete(:r)]
  steps += [:unfollow(:bob, :ann), :follow(:bob, :ann)]
  expect bobs_feed_after(steps) == "s"
}

test "an expiry acts once, so a later post spreads whatever its date, and a kept one stays" {
  steps: List<Step> = [
    :follow(:bob, :ann),
    :post(:p, :ann, 1),
    :expire(3, 1),
    :post(:q, :ann, 0),
    :post(:r, :ann, 3),
  ]
  expect check(steps, usual).view("bob").map(post => post.id).join(" ") == "r p q"
}

// Bob follows Ann, whose posts are copied or shared.
fn feed_after(reader: Person, later: [Step]) -> Text {
  policy = Policy { popular_at: each(1, 9), backfill: 1 }
  check([Step.follow(:bob, :ann)] + later, policy).view(reader.name).map(post => post.id).join(" ")
}

const to_both = Step.mention(:p, :ann, 1, [:bob, :cy, :cy])

test "a mention brings in just its own post, once, and it outlasts a follow" {
  steps: List<Step> = [:post(:q, :ann, 0), to_both, :post(:r, :ann, 2)]
  expect feed_after(:cy, steps) == "p"
  expect feed_after(:bob, steps) == "r p q"
  expect feed_after(:bob, steps + [:unfollow(:bob, :ann)]) == "p"
  expect feed_after(:cy, steps + [:follow(:cy, :ann)]) == "r p"
}

test "a deletion or an expiry takes a post from those whom it mentions" {
  expect feed_after(each(:bob, :cy), [to_both, each(Step.delete(:p), :expire(2, 0))]) == ""
}

test "a mention doesn't get past a block, and doesn't come back when that's lifted" {
  (reader, other): (Person, Person) = each((:bob, :cy), (:cy, :bob))
  steps: List<Step> = each([:block(reader, :ann), to_both], [to_both, :block(reader, :ann)])
  expect feed_after(reader, steps) == "" and feed_after(other, steps) == "p"

  lifted = steps + [:unblock(reader, :ann), :revise(:p, 1)]
  expect feed_after(reader, lifted) == ""
  expect feed_after(reader, lifted + [:mention(:q, :ann, 2, [reader])]) == "q"
}

test "an author can mention someone whom they've blocked" {
  expect feed_after(:cy, [:block(:ann, :cy), to_both]) == "p"
}

test "a post whose id has been used mentions nobody" {
  expect feed_after(:cy, [each(Step.post(:p, :ann, 1), :delete(:p)), to_both]) == ""
}

test "leaving one user out of every mention changes no other feed or shared list" (
  steps: List<Step>,
  left_out: Person,
  policy: (Few, Few),
) {
  without = steps.map(step => match step {
    :mention(id, author, second, people) =>
      Step.mention(id, author, second, people.filter(person => person != left_out))
    else => step
  })

  given = Policy { popular_at: policy.0, backfill: policy.1 }
  var stores = [check(steps, given), check(without, given)]
  for edit store in stores {
    store.slots.retain((slot, _) => slot.feed != :home(left_out.name))
  }

  expect stores[0] == stores[1]
}
