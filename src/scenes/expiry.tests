// What an expiry takes, and how it carries on if the worker is stopped.
import server/scenarios { run_command }
import ../main { with_tool }
import ./helpers/commands { consume, consumed_count, expect_feeds_of, ids, settled, status }
import ./helpers/crowd { crowd_feeds, expect_active_readers_first, post_to_crowd }
import ./helpers/input { expire, first_half, first_post, follow, lines, post, second_half }
import ./helpers/stops { Interruption, drained_message, interrupt, start_slowly }

test "an expiry keeps the --backfill of its own run, even when a later run replays it"
    with scenarios {
  with_tool(() => {
    events = first_post + [post("q", "ann", 2), expire(3, none), follow("cy", "ann")]
    consume(events[..4], "--backfill 1")
    consume(events, "--backfill 2")
    expect ids("bob") == "q" and ids("cy") == "q"
  })
}

// Stops the worker while p, q and r are expiring from the crowd's feeds. A follow is waiting behind
// the expiry.
fn half_finish_expiry(how: Interruption) {
  consume(post_to_crowd() + [post("q", "ann", 2), post("r", "ann", 2)])
  running = start_slowly([expire(3, 0), follow("bob", "ann")], "--chunk 2", first: 68)
  scenarios.wait(1s)
  interrupt(running, how)

  left = crowd_feeds().map(shown => shown.words().count())
  expect left.has(0) and left.has(3)
  if how is :drain { expect running.stderr() == drained_message(68, left.sum()) }
}

test "an expiry serves active readers first, and a drain leaves the rest as deletions"
    with scenarios {
  with_tool(() => {
    half_finish_expiry(:drain)
    expect_active_readers_first(before: "r q p", after: "")

    feeds = crowd_feeds()
    unfinished = ["p", "q", "r"].map(id => {
      count = feeds.count(shown => shown.contains(id))
      `{"kind":"deletion","id":` + "\"{id}\",\"feeds_left\":{count}}"
    })

    expect status() == `{"consumed":68,"unfinished":[` + unfinished.join(",") + "]}"
  })
}

test "the next run finishes an expiry that was drained or killed" with scenarios {
  with_tool(() => {
    half_finish_expiry(each(:drain, :kill))
    scenarios.power_loss()
    expect run_command("run store", input: lines([follow("bob", "ann")], first: 69)) == settled(69)
    expect crowd_feeds().all(shown => shown == "") and ids("bob") == ""
  })
}

test "whatever fails during an expiry, sending the events after the status finishes it"
    with scenarios {
  set_time_limit(120s)
  with_tool(() => {
    // This takes a copied post and a shared one.
    earlier = first_half + second_half[..3]
    events = earlier + [expire(3, 1), post("t", "ann", 0)]
    options = "--popular 2 --chunk 1"
    consume(earlier, options)
    _ = simulate(() => run_command("run store {options}", input: lines(events)))
    scenarios.power_loss()

    consumed = consumed_count()
    consume(events[consumed..], options, first: consumed + 1)
    expect_feeds_of(events)
  })
}
