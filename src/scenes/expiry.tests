// What an expiry takes, and how it carries on if the worker is stopped.
import server/scenarios { count_files_containing, run_command }
import ../events { Action }
import ../main { with_tool }
import ./helpers/commands {
  bad_input, consume, consumed_count, cursor_at, expect_feed_of, expect_feeds_of, ids, page_of,
  paged, settled, status,
}
import ./helpers/crowd { crowd_feeds, expect_active_readers_first, post_to_crowd }
import ./helpers/input {
  delete, expire, first_half, first_post, follow, lines, post, revise, second_half, two_authors,
}
import ./helpers/stops { Interruption, drained_message, interrupt, start_slowly }

// After `two_authors`, this takes a1 and a2. It leaves d1 as one of Dee's latest two, and a3 for
// its date.
const first_expiry: List<Action> = [delete("d2"), post("a6", "ann", 70), expire(40, none)]

// The next event is number 14.
fn settle_first_expiry() {
  consume(two_authors, "--popular 2")
  expect run_command("run store --popular 2 --backfill 2 --compact", input: lines(first_expiry, 11))
    == settled(13)
}

test "old posts expire, and --compact erases their text" with scenarios {
  with_tool(() => {
    settle_first_expiry()
    expect ids("bob") == "a6 a5 a4 a3 d1"
    for text in ["Ancient", "Stale"] { expect count_files_containing(text) == 0 }
  })
}

test "pages carry on across the gap that an expiry leaves" with scenarios {
  with_tool(() => {
    settle_first_expiry()
    expect page_of("bob", "--limit 5 --before {cursor_at(50, 9)}")
      == [paged("a4", 50, 8), paged("a3", 40, 7), paged("d1", 10, 3)]
    expect page_of("cy", "--limit 2 --after {cursor_at(40, 7)}")
      == [paged("a5", 60, 10), paged("a4", 50, 8)]
  })
}

test "an expired post stays gone, though a later one spreads whatever its date" with scenarios {
  with_tool(() => {
    consume(two_authors, "--popular 2")
    later = [post("a1", "ann", 65), revise("a2", "Revived"), post("a0", "ann", 0)]
    consume(first_expiry + later, "--popular 2 --backfill 2 --compact", first: 11)
    expect ids("bob") == "a6 a5 a4 a3 d1 a0"
    expect page_of("bob", "--before {cursor_at(10, 3)}") == [paged("a0", 0, 16)]
  })
}

test "a new follow brings in just what the expiries have kept" with scenarios {
  with_tool(() => {
    settle_first_expiry()
    var later: List<Action> = [post("a0", "ann", 0), expire(80, 3), expire(20, 0)]
    later += [follow("eve", "ann"), follow("eve", "dee")]
    consume(later, first: 14)
    expect ids("eve") == "a6 a5 a4"
    expect_feed_of("eve", two_authors + first_expiry + later)
  })
}

test "an expiry that names an author, a reader or a post is a bad event, and takes nobody's posts"
    with scenarios {
  with_tool(() => {
    (field, value) = each(("author", `"ann"`), ("reader", "null"), ("id", `"p"`))
    events = first_post + [follow("bob", "cy"), post("q", "cy", 2), expire(3, 0)]
    input = lines(events).replace(`"keep":0`, "\"keep\":0,\"{field}\":{value}")
    expect run_command("run store", input: input) == bad_input(
      4,
      "line 5: \"{field}\": isn't allowed, since an expire acts on everyone's posts",
    )
    expect ids("bob") == "q p"
  })
}

test "an expiry with a negative keep is a bad event, and takes nothing" with scenarios {
  with_tool(() => {
    input = lines(first_post + [expire(2, 0)]).replace(`"keep":0`, `"keep":-1`)
    expect run_command("run store", input: input)
      == bad_input(2, `line 3: "keep": must be at least 0`)
    expect ids("bob") == "p"
  })
}

test "an expiry's other unknown fields are skipped" with scenarios {
  with_tool(() => {
    input = lines(first_post + [expire(2, 0)]).replace(`"keep":0`, `"keep":0,"note":"nightly"`)
    expect input.contains("nightly") and run_command("run store", input: input) == settled(3)
    expect ids("bob") == ""
  })
}

test "an expiry that has been consumed stands, even if it's sent again with an author"
    with scenarios {
  with_tool(() => {
    events = first_post + [expire(2, 0)]
    consume(events)
    again = lines(events).replace(`"keep":0`, `"keep":0,"author":"cy"`)
    expect again.contains("cy") and run_command("run store", input: again).exit_code == 0
    expect ids("bob") == ""
  })
}

test "an expiry keeps the --backfill of its own run, even when a later run replays it"
    with scenarios {
  with_tool(() => {
    events = first_post + [post("q", "ann", 2), expire(3, none), follow("cy", "ann")]
    consume(events[..4], "--backfill 1")
    consume(events, "--backfill 2")
    expect ids("bob") == "q" and ids("cy") == "q"
  })
}

// Stops the worker while p, q and r are expiring from the crowd's feeds. A follow is waiting behind
// the expiry.
fn half_finish_expiry(how: Interruption) {
  consume(post_to_crowd() + [post("q", "ann", 2), post("r", "ann", 2)])
  running = start_slowly([expire(3, 0), follow("bob", "ann")], "--chunk 2", first: 68)
  scenarios.wait(1s)
  interrupt(running, how)

  left = crowd_feeds().map(shown => shown.words().count())
  expect left.has(0) and left.has(3)
  if how is :drain { expect running.stderr() == drained_message(68, left.sum()) }
}

test "an expiry serves active readers first, and a drain leaves the rest as deletions"
    with scenarios {
  with_tool(() => {
    half_finish_expiry(:drain)
    expect_active_readers_first(before: "r q p", after: "")

    feeds = crowd_feeds()
    unfinished = ["p", "q", "r"].map(id => {
      count = feeds.count(shown => shown.contains(id))
      `{"kind":"deletion","id":` + "\"{id}\",\"feeds_left\":{count}}"
    })

    expect status() == `{"consumed":68,"unfinished":[` + unfinished.join(",") + "]}"
  })
}

test "the next run finishes an expiry that was drained or killed" with scenarios {
  with_tool(() => {
    half_finish_expiry(each(:drain, :kill))
    scenarios.power_loss()
    expect run_command("run store", input: lines([follow("bob", "ann")], first: 69)) == settled(69)
    expect crowd_feeds().all(shown => shown == "") and ids("bob") == ""
  })
}

test "whatever fails during an expiry, sending the events after the status finishes it"
    with scenarios {
  set_time_limit(120s)
  with_tool(() => {
    // This takes a copied post and a shared one.
    earlier = first_half + second_half[..3]
    events = earlier + [expire(3, 1), post("t", "ann", 0)]
    options = "--popular 2 --chunk 1"
    consume(earlier, options)
    _ = simulate(() => run_command("run store {options}", input: lines(events)))
    scenarios.power_loss()

    consumed = consumed_count()
    consume(events[consumed..], options, first: consumed + 1)
    expect_feeds_of(events)
  })
}
