// Which posts a settled feed has.
import server/scenarios
import ../events { Action }
import ../main { with_tool }
import ../model { Few, Step }
import ./helpers/commands { consume, expect_feeds_of, ids }
import ./helpers/files { home_shard, parts_with }
import ./helpers/input { block, delete, drawn, first_post, follow, post, revise, unblock, visit }

test "feeds match the model, over two runs with different thresholds" (
  first: List<Step>,
  second: List<Step>,
  thresholds: (Few, Few),
  backfill: Few,
) with scenarios {
  with_tool(() => {
    options = "--chunk 2 --backfill {backfill} --popular"
    consume(drawn(first), "{options} {thresholds.0 + 1}")
    consume(drawn(first + second), "{options} {thresholds.1 + 1}")
    expect_feeds_of(drawn(first + second), backfill)
  })
}

// Ann's posts arrive out of order, and then Bob and Cy follow her.
const late_followers: List<Action> = [
  post("a1", "ann", 20),
  post("a3", "ann", 40),
  post("a2", "ann", 30),
  post("a0", "ann", 10),
  follow("bob", "ann"),
  follow("cy", "ann"),
]

// Ann's later posts are shared, or else copied.
fn consume_after_late_followers(events: [Action]) {
  consume(late_followers + events, "--backfill 2 --popular {each(2, 3)} --chunk 1")
  expect_feeds_of(late_followers + events, backfill: 2)
}

test "a follow brings in the latest posts by posting time, and any that arrive later"
    with scenarios {
  with_tool(() => {
    consume_after_late_followers([post("late", "ann", 0), post("a4", "ann", 50)])
    expect ids("cy") == "a4 a3 a2 late"
  })
}

test "a repeated follow changes nothing" with scenarios {
  with_tool(() => {
    consume_after_late_followers([post("a4", "ann", 50), visit("cy"), follow("cy", "ann")])
    expect ids("cy") == "a4 a3 a2"
  })
}

test "a block is one-way" with scenarios {
  with_tool(() => {
    consume_after_late_followers([
      follow("ann", "bob"),
      post("b1", "bob", 1),
      block("bob", "ann"),
      post("b2", "bob", 2),
    ])
    expect ids("bob") == "" and ids("ann") == "b2 b1"
  })
}

test "lifting a block brings back no follow and no mention, but later ones count" with scenarios {
  with_tool(() => {
    var events: List<Action> = [post("late", "ann", 0, mentions: ["bob"]), block("bob", "ann")]
    events += [follow("bob", "ann"), post("during", "ann", 50, mentions: ["bob"])]
    events += [unblock("bob", "ann"), post("a4", "ann", 70)]
    consume_after_late_followers(events + [post("again", "ann", 60, mentions: ["bob"])])
    expect ids("bob") == "again" and ids("cy") == "a4 again during a3 a2 late"

    consume([follow("bob", "ann")], "--backfill 1", first: 14)
    expect ids("bob") == "a4 again"
  })
}

test "a post is ignored if its id has been used, even by a deletion" with scenarios {
  with_tool(() => {
    again = [delete("ghost"), post("ghost", "ann", 2), post("p", "dee", 3, mentions: ["bob", "cy"])]
    consume(first_post + again)
    expect_feeds_of(first_post)
  })
}

test "an edit that comes before its post is ignored" with scenarios {
  with_tool(() => {
    consume([revise("p", "Too soon")] + first_post)
    expect_feeds_of(first_post)
  })
}

test "a new --backfill affects only later follows" with scenarios {
  with_tool(() => {
    earlier: List<Action> = [post("p", "ann", 1), post("q", "ann", 2), follow("bob", "ann")]
    later = [follow("bob", "ann"), follow("cy", "ann"), revise("p", "edited")]
    consume(earlier, "--backfill 1")
    consume(earlier + later, "--backfill 2")
    expect ids("bob") == "q" and ids("cy") == "q p"
  })
}

test "--popular decides which posts are shared and which are copied" with scenarios {
  with_tool(() => {
    var events: List<Action> = [follow("bob", "ann"), post("p", "ann", 1, "Copied")]
    events += [follow("cy", "ann"), post("q", "ann", 2), revise("q", "Shared")]
    consume(events, "--popular 2 --compact")
    expect parts_with("Shared") == ["journal", "shared"]
    expect parts_with("Copied") == ["feeds-01", home_shard("cy"), "journal"]
  })
}
