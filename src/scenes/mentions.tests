// A post reaches the users whom it mentions.
import server/scenarios { CommandResult, count_files_containing, run_command }
import ../events { Action }
import ../main { with_tool }
import ./helpers/commands {
  bad_input, consume, consumed_count, expect_feeds_of, ids, page_of, paged, settled,
}
import ./helpers/input { block, delete, expire, follow, lines, post, revise, unfollow }

test "a mention reaches a user who doesn't follow the author, once and in order of time"
    with scenarios {
  with_tool(() => {
    var events: List<Action> = [follow("bob", "ann"), follow("cy", "dee")]
    events += [post("p1", "ann", 9, mentions: ["cy", "cy"]), post("p2", "ann", 10)]
    events += [post("p3", "dee", 8), post("p4", "dee", 11), revise("p1", "edited")]
    expect run_command("run store", input: lines(events)) == settled(7)
    expect page_of("cy", "--limit 5") == [paged("p4", 11, 6), paged("p1", 9, 3), paged("p3", 8, 5)]
    expect_feeds_of(events)
  })
}

test "a post's text isn't searched for names" with scenarios {
  with_tool(() => {
    consume([follow("bob", "ann"), post("p", "ann", 1, "Thanks, @cy", each(none, some([])))])
    expect ids("bob") == "p" and ids("cy") == ""
  })
}

test "an edit can't change who is mentioned" with scenarios {
  with_tool(() => {
    input = lines([post("p", "ann", 1, "Lnch?", ["cy"])])
      + `{"seq":2,"type":"edit","id":"p","text":"Lunch?","mentions":["eve"]}`
    expect run_command("run store", input: input) == settled(2)
    printed = `{"id":"p","author":"ann","at":"1970-01-01T00:00:01.000Z","text":"Lunch?"}` + "\n"
    expect run_command("feed store cy") == CommandResult { stdout: printed }
    expect ids("eve") == ""
  })
}

test "a popular author's mentions outlast an unfollow, and are still edited" with scenarios {
  with_tool(() => {
    var events: List<Action> = [follow("bob", "ann"), post("p", "ann", 1, mentions: ["bob", "cy"])]
    events += [post("q", "ann", 2), unfollow("bob", "ann"), revise("p", "edited")]
    expect run_command("run store --popular 1", input: lines(events)) == settled(5)
    expect ids("bob") == "p"
    expect_feeds_of(events)
  })
}

test "an author can mention themselves" with scenarios {
  with_tool(() => {
    events = [follow("bob", "ann"), post("p", "ann", 1), post("q", "ann", 2, mentions: ["ann"])]
    consume(events, "--popular {each(1, 2)}")
    expect ids("ann") == "q"
    expect_feeds_of(events)
  })
}

test "a post with a bad mention stops the intake, and reaches nobody" with scenarios {
  with_tool(() => {
    (mentions, problem) = each(
      (`["cy",""]`, `"mentions[1]": can't be empty`),
      ("null", `"mentions": must be a list of names`),
    )
    events = List.filled_by(3, n => post("p{n}", "ann", n, mentions: ["cy"]))
    bad = lines([events[1]], first: 2).replace(`["cy"]`, mentions)
    expect run_command("run store", input: lines(events[..1]) + bad + lines(events[2..], first: 3))
      == bad_input(1, "line 2: {problem}")
    expect ids("cy") == "p0"
    expect_feeds_of(events[..1])
  })
}

test "a snapshot keeps who is mentioned, and --compact erases their copies' text" with scenarios {
  with_tool(() => {
    var events: List<Action> = [follow("bob", "ann")]
    events.push(post("p", "ann", 1, mentions: ["ann", "bob", "cy"]))
    options = "--popular {each(1, 2)} --compact"
    consume(events, options)

    events += [unfollow("bob", "ann"), block("cy", "ann"), revise("p", "a secret")]
    consume(events, options)
    expect_feeds_of(events)
    expect ids("bob") == "p" and ids("cy") == ""

    consume(events + [each(delete("p"), expire(2, 0))], options)
    expect count_files_containing("a secret") == 0
  })
}

test "whatever fails, mentions arrive, and later deletions and blocks catch every copy"
    with scenarios {
  set_time_limit(120s)
  with_tool(() => {
    // The first post is copied, and the second is shared.
    events = [
      follow("bob", "ann"),
      post("p", "ann", 1, mentions: ["cy", "bob"]),
      follow("ann", "ann"),
      post("q", "ann", 2, mentions: ["cy", "bob"]),
      unfollow("bob", "ann"),
    ]
    options = "--popular 2 --chunk 1"
    consume(events[..1], options)
    _ = simulate(() => run_command("run store {options}", input: lines(events)))
    scenarios.power_loss()

    all_events = events[..consumed_count()] + [delete("p"), block("cy", "ann")]
    consume(all_events, options)
    expect_feeds_of(all_events)
  })
}
