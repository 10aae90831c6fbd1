// These tests run the real main on a simulated machine.
import server/scenarios { CommandResult, becomes_true, run_command, start_command }
import ./model { Few, Model, Person, Step }

fn with_tool(scene: fn()) { scenarios.run(main, autostart: false, scene) }

// Returns the steps as lines of input, numbered from `first`.
fn lines(steps: [Step], first: Int = 1) -> Text {
  var text = ""
  for index, step in steps {
    text.add("\{\"seq\":{first + index},{json.encode(step.action())[1..]}\n")
  }

  text
}

fn ids(reader: Str) -> Text {
  printed = run_command("feed store {reader}")
  expect printed.exit_code == 0
  printed.stdout.lines().map(line => json.parse(line).at("id").text()).join(" ")
}

fn expect_feeds_of(steps: [Step], backfill: Size = 20) {
  var model = Model.new(backfill)
  for step in steps { model.apply(step.action()) }
  for reader in Person.all {
    expected = model.feed(reader.name).map(post => {
      "\{\"id\":\"{post.id}\",\"author\":\"{post.author}\",\"at\":{json.encode(post.at)},\"text\":\"{post.text}\"}\n"
    })

    expect run_command("feed store {reader.name}") == CommandResult { stdout: expected.join("") }
  }
}

const first_post: List<Step> = [:follow(:bob, :ann), :post(:p, :ann, 1)]

test "a post reaches a follower's feed" with scenarios {
  with_tool(() => {
    input = """
      \{"seq":1,"type":"follow","reader":"bob","author":"ann"}

      \{"seq":2,"type":"post","id":"p","author":"ann","at":"2027-01-06T10:00:00Z","text":"é\\nb"}
      """
    expect run_command("run store", input: input)
      == CommandResult { stderr: "fanout: settled after event 2\n" }
    printed = `{"id":"p","author":"ann","at":"2027-01-06T10:00:00.000Z","text":"é\nb"}` + "\n"
    expect run_command("feed store bob") == CommandResult { stdout: printed }
    expect run_command("feed store nobody") == CommandResult {}
  })
}

test "feeds match the model, over two runs with different thresholds" (
  first: List<Step>,
  second: List<Step>,
  thresholds: (Few, Few),
  backfill: Few,
) with scenarios {
  with_tool(() => {
    command = "run store --chunk 2 --backfill {backfill} --popular"
    expect run_command("{command} {thresholds.0 + 1}", input: lines(first)).exit_code == 0
    expect run_command("{command} {thresholds.1 + 1}", input: lines(first + second)).exit_code == 0
    expect_feeds_of(first + second, backfill)
  })
}

test "feeds can be read while the worker waits for more events, but it can't be run twice"
    with scenarios {
  with_tool(() => {
    running = start_command("run store")
    running.type_text(lines(first_post))
    scenarios.wait(1s)
    expect ids("bob") == "p"
    expect run_command("run store") == CommandResult {
      exit_code: 3,
      stderr: "fanout: another process is using the journal: busy\n",
    }

    running.type_text(lines([:delete(:p)], first: 3))
    expect becomes_true(1s, () => ids("bob") == "")
    running.close_input()
    expect running.wait_for_exit(1s) == 0
  })
}

test "events that are sent again are skipped" with scenarios {
  with_tool(() => {
    expect run_command("run store", input: lines(first_post + [:unfollow(:bob, :ann)])).exit_code
      == 0
    expect run_command("run store -", input: lines(first_post)).stderr
      == "fanout: skipped 2 of the events, as repeats\nfanout: settled after event 3\n"
    expect ids("bob") == ""
  })
}

test "the worker settles what came before a bad or missing event, and goes no further"
    with scenarios {
  with_tool(() => {
    later = lines([:post(:q, :ann, 2)], first: 4)
    stopped = "fanout: settled after event 2\nfanout: line 3: "
    expect run_command(
      "run store",
      input: lines(first_post) + `{"seq":3,"type":"delete"}` + "\n" + later,
    ) == CommandResult { exit_code: 1, stderr: stopped + "\"id\": is needed\n" }
    expect run_command("run store", input: "\n\n" + later)
      == CommandResult { exit_code: 1, stderr: stopped + "expected event 3, but got 4\n" }
    expect ids("bob") == "p"

    expect run_command("run store", input: lines([:delete(:p)], first: 3) + later).exit_code == 0
    expect ids("bob") == "q"
  })
}

test "wrong command lines are refused" with scenarios {
  with_tool(() => {
    expect run_command("feed store bob")
      == CommandResult { exit_code: 3, stderr: "fanout: there's no feed store at store\n" }
    expect run_command("run store missing").stderr.ends_with("missing: no such file or folder\n")
    for arguments in ["", "run", "feed store", "run store --chunk 0", "run store --backfill -1"] {
      expect run_command(arguments).exit_code == 2
    }
  })
}
