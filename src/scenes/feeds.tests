// Which posts a settled feed has.
import server/scenarios
import ../events { Action }
import ../main { with_tool }
import ../model { Few, Step }
import ./helpers/commands { consume, expect_feeds_of, ids }
import ./helpers/files { home_shard, parts_with }
import ./helpers/input { drawn, follow, post, revise }

test "feeds match the model, over two runs with different thresholds" (
  first: List<Step>,
  second: List<Step>,
  thresholds: (Few, Few),
  backfill: Few,
) with scenarios {
  with_tool(() => {
    options = "--chunk 2 --backfill {backfill} --popular"
    consume(drawn(first), "{options} {thresholds.0 + 1}")
    consume(drawn(first + second), "{options} {thresholds.1 + 1}")
    expect_feeds_of(drawn(first + second), backfill)
  })
}

test "a new --backfill affects only later follows" with scenarios {
  with_tool(() => {
    earlier: List<Action> = [post("p", "ann", 1), post("q", "ann", 2), follow("bob", "ann")]
    later = [follow("bob", "ann"), follow("cy", "ann"), revise("p", "edited")]
    consume(earlier, "--backfill 1")
    consume(earlier + later, "--backfill 2")
    expect ids("bob") == "q" and ids("cy") == "q p"
  })
}

test "--popular decides which posts are shared and which are copied" with scenarios {
  with_tool(() => {
    var events: List<Action> = [follow("bob", "ann"), post("p", "ann", 1, "Copied")]
    events += [follow("cy", "ann"), post("q", "ann", 2), revise("q", "Shared")]
    consume(events, "--popular 2 --compact")
    expect parts_with("Shared") == ["journal", "shared"]
    expect parts_with("Copied") == ["feeds-01", home_shard("cy"), "journal"]
  })
}
