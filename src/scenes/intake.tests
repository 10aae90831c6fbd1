// Which events the worker consumes, skips or stops at.
import server/scenarios { CommandResult, becomes_true, run_command, start_command }
import ../main { with_tool }
import ./helpers/commands { bad_input, consume, ids, refusal, settled, status }
import ./helpers/input { delete, first_post, follow, lines, post, unfollow }

test "events can come from a file" with scenarios {
  with_tool(() => {
    scenarios.write_file("events.jsonl", lines(first_post))
    expect run_command("run store events.jsonl") == settled(2)
    expect ids("bob") == "p"
  })
}

test "feeds can be read while the worker waits for more events, but it can't be run twice"
    with scenarios {
  with_tool(() => {
    running = start_command("run store")
    running.type_text(lines(first_post))
    scenarios.wait(1s)
    expect ids("bob") == "p"
    expect run_command("run store") == refusal("another process is using the journal: busy")

    running.type_text(lines([delete("p")], first: 3))
    expect becomes_true(1s, () => ids("bob") == "")
    running.close_input()
    expect running.wait_for_exit(1s) == 0
  })
}

fn settled_with_repeats(after: Int, repeats: Int) -> CommandResult {
  CommandResult {
    stderr: "fanout: skipped {repeats} of the events, as repeats\n" + settled(after).stderr,
  }
}

test "events that are sent again are skipped" with scenarios {
  with_tool(() => {
    consume(first_post + [unfollow("bob", "ann")])
    expect run_command("run store -", input: lines(first_post)) == settled_with_repeats(3, 2)
    expect ids("bob") == ""
  })
}

test "a deletion that reuses a number is skipped as a repeat" with scenarios {
  with_tool(() => {
    consume(first_post)
    expect run_command(each("run store", "run store --compact"), input: lines([delete("p")]))
      == settled_with_repeats(2, 1)
    expect ids("bob") == "p" and status() == `{"consumed":2,"unfinished":[]}`
  })
}

test "a repeat that makes no sense is skipped too, in the same run or a later one" with scenarios {
  with_tool(() => {
    nonsense = `{"seq":2,"type":"like"}` + "\n"
    input = lines(first_post) + nonsense + lines([post("q", "ann", 2)], first: 3)
    expect run_command("run store", input: input) == settled_with_repeats(3, 1)
    expect run_command("run store", input: nonsense + lines([delete("p")], first: 4))
      == settled_with_repeats(4, 1)
    expect ids("bob") == "q"
  })
}

test "the worker settles what came before a bad or missing event, and goes no further"
    with scenarios {
  with_tool(() => {
    (bad, later) = (`{"seq":3,"type":"delete"}` + "\n", lines([post("q", "ann", 2)], first: 4))
    expect run_command("run store", input: lines(first_post) + bad + later)
      == bad_input(2, `line 3: "id": is needed`)
    expect run_command("run store", input: "\n\n" + later)
      == bad_input(2, "line 3: expected event 3, but got 4")
    expect ids("bob") == "p"

    expect run_command("run store", input: lines([delete("p")], first: 3) + later).exit_code == 0
    expect ids("bob") == "q"
  })
}

test "a post may have a leap second, half of a surrogate pair in its text, and unknown fields"
    with scenarios {
  with_tool(() => {
    input = lines([follow("bob", "ann")])
      + `{"seq":2,"type":"post","id":"p","author":"ann","at":"2027-06-30T23:59:60Z",`
      + `"text":"Half \ud83d","likes":3}`
    expect run_command("run store", input: input) == settled(2)
    expect run_command("feed store bob") == CommandResult {
      stdout: `{"id":"p","author":"ann","at":"2027-07-01T00:00:00.000Z",`
        + "\"text\":\"Half \u{FFFD}\"}\n",
    }
  })
}

test "half of a surrogate pair in a name stops the intake" with scenarios {
  with_tool(() => {
    bad = `{"seq":3,"type":"follow","reader":"x\ud83d","author":"ann"}` + "\n"
    expect run_command("run store", input: lines(first_post) + bad + lines([delete("p")], first: 4))
      == bad_input(2, `line 3: "reader": has half of a surrogate pair`)
    expect ids("bob") == "p"
  })
}
