// These tests run the real main on a simulated machine.
import sim
import server/scenarios { CommandResult, becomes_true, run_command, start_command }
import ./model { Few, Id, Model, Person, Step, Timeline }

pub fn with_tool(scene: fn()) { scenarios.run(main, autostart: false, scene) }

// Returns the steps as lines of input, numbered from `first`.
fn lines(steps: [Step], first: Int = 1) -> Text {
  var text = ""
  for index, step in steps {
    text.add("\{\"seq\":{first + index},{json.encode(step.action())[1..]}\n")
  }

  text
}

fn ids(reader: Str) -> Text {
  printed = run_command("feed store {reader}")
  expect printed.exit_code == 0
  printed.stdout.lines().map(line => json.parse(line).at("id").text()).join(" ")
}

fn expect_feeds_of(steps: [Step], backfill: Size = 20) {
  var model = Model.new(backfill)
  for step in steps { model.apply(step.action()) }
  for reader in Person.all {
    expected = model.feed(reader.name).map(post => {
      "\{\"id\":\"{post.id}\",\"author\":\"{post.author}\",\"at\":{json.encode(post.at)},\"text\":\"{post.text}\"}\n"
    })

    expect run_command("feed store {reader.name}") == CommandResult { stdout: expected.join("") }
  }
}

const first_post: List<Step> = [:follow(:bob, :ann), :post(:p, :ann, 1)]

test "a post reaches a follower's feed" with scenarios {
  with_tool(() => {
    input = """
      \{"seq":1,"type":"follow","reader":"bob","author":"ann"}

      \{"seq":2,"type":"post","id":"p","author":"ann","at":"2027-01-06T10:00:00Z","text":"é\\nb"}
      """
    expect run_command("run store", input: input)
      == CommandResult { stderr: "fanout: settled after event 2\n" }
    printed = `{"id":"p","author":"ann","at":"2027-01-06T10:00:00.000Z","text":"é\nb"}` + "\n"
    expect run_command("feed store bob") == CommandResult { stdout: printed }
    expect run_command("feed store nobody") == CommandResult {}
  })
}

test "wrong command lines are refused" with scenarios {
  with_tool(() => {
    expect run_command("feed store bob")
      == CommandResult { exit_code: 3, stderr: "fanout: there's no feed store at store\n" }
    expect run_command("run store missing").stderr.ends_with("missing: no such file or folder\n")
    for arguments in ["", "run", "feed store", "run store --chunk 0", "run store --backfill -1"] {
      expect run_command(arguments).exit_code == 2
    }
  })
}

// Returns the id and the cursor of each post on the page.
fn page_of(reader: Str, options: Str) -> List<(Text, Text)> {
  printed = run_command("feed store {reader} {options}")
  expect printed.exit_code == 0 and printed.stderr == ""
  printed.stdout.lines().map(line => {
    post = json.parse(line)
    (post.at("id").text(), post.at("cursor").text())
  })
}

// Ann's first post is copied, and with a threshold of 2 her others are shared.
const dated_events = """
  \{"seq": 1, "type": "follow", "reader": "bob", "author": "ann"}
  \{"seq": 2, "type": "follow", "reader": "bob", "author": "dee"}
  \{"seq": 3, "type": "post", "id": "d1", "author": "dee", "at": "2027-01-01T08:00:00Z", "text": "Quiet"}
  \{"seq": 4, "type": "post", "id": "a1", "author": "ann", "at": "2027-01-02T09:00:00Z", "text": "Ancient"}
  \{"seq": 5, "type": "follow", "reader": "cy", "author": "ann"}
  \{"seq": 6, "type": "post", "id": "a2", "author": "ann", "at": "2027-01-03T09:00:00Z", "text": "Stale"}
  \{"seq": 7, "type": "post", "id": "a3", "author": "ann", "at": "2027-01-04T09:00:00Z", "text": "Edge"}
  \{"seq": 8, "type": "post", "id": "a4", "author": "ann", "at": "2027-01-05T09:00:00Z", "text": "Tie one"}
  \{"seq": 9, "type": "post", "id": "d2", "author": "dee", "at": "2027-01-05T10:00:00+01:00", "text": "Tie two"}
  \{"seq": 10, "type": "post", "id": "a5", "author": "ann", "at": "2027-01-06T09:00:00.000250Z", "text": "Fine"}

  """

test "old posts expire, their text is erased, and pages carry on across the gap" with scenarios {
  with_tool(() => {
    expect run_command("run store --popular 2", input: dated_events).exit_code == 0
    first_expiry = """
      \{"seq": 11, "type": "delete", "id": "d2"}
      \{"seq": 12, "type": "post", "id": "a6", "author": "ann", "at": "2027-01-07T09:00:00Z", "text": "Newest"}
      \{"seq": 13, "type": "expire", "before": "2027-01-04T09:00:00Z"}
      \{"seq": 14, "type": "post", "id": "a1", "author": "ann", "at": "2027-01-06T12:00:00Z", "text": "Again"}
      \{"seq": 15, "type": "edit", "id": "a2", "text": "Revived"}
      \{"seq": 16, "type": "post", "id": "a0", "author": "ann", "at": "2027-01-01T00:00:00Z", "text": "Late"}
      """
    expect run_command("run store --popular 2 --backfill 2 --compact", input: first_expiry)
      == CommandResult { stderr: "fanout: settled after event 16\n" }
    for text in ["Ancient", "Stale"] { expect scenarios.count_files_containing(text) == 0 }

    expect page_of("bob", "--limit 5 --before 2027-01-05T09:00:00.000Z/9") == [
      ("a4", "2027-01-05T09:00:00.000Z/8"),
      ("a3", "2027-01-04T09:00:00.000Z/7"),
      ("d1", "2027-01-01T08:00:00.000Z/3"),
      ("a0", "2027-01-01T00:00:00.000Z/16"),
    ]
    expect page_of("cy", "--limit 2 --after 2027-01-04T09:00:00.000Z/7")
      == [("a5", "2027-01-06T09:00:00.000250Z/10"), ("a4", "2027-01-05T09:00:00.000Z/8")]

    later_expiries = """
      \{"seq": 17, "type": "expire", "before": "2027-01-08T00:00:00Z", "keep": 3}
      \{"seq": 18, "type": "expire", "before": "2027-01-02T00:00:00Z", "keep": 0}
      \{"seq": 19, "type": "follow", "reader": "eve", "author": "ann"}
      \{"seq": 20, "type": "follow", "reader": "eve", "author": "dee"}
      \{"seq": 21, "type": "expire", "before": "2027-01-08T00:00:00Z", "keep": -1}
      """
    expect run_command("run store", input: later_expiries) == CommandResult {
      exit_code: 1,
      stderr: "fanout: settled after event 20\nfanout: line 5: \"keep\": must be at least 0\n",
    }

    expect run_command("feed store eve") == CommandResult {
      stdout: """
        \{"id":"a6","author":"ann","at":"2027-01-07T09:00:00.000Z","text":"Newest"}
        \{"id":"a5","author":"ann","at":"2027-01-06T09:00:00.000250Z","text":"Fine"}
        \{"id":"a4","author":"ann","at":"2027-01-05T09:00:00.000Z","text":"Tie one"}

        """,
    }
  })
}

test "a mention reaches a user who doesn't follow the author, and an edit can't redirect it"
    with scenarios {
  with_tool(() => {
    input = """
      \{"seq":1,"type":"follow","reader":"bob","author":"ann"}
      \{"seq":2,"type":"follow","reader":"cy","author":"dee"}
      \{"seq":3,"type":"post","id":"p1","author":"ann","at":"2027-01-07T09:00:00Z","text":"Lnch, Cy?","mentions":["cy","cy"]}
      \{"seq":4,"type":"post","id":"p2","author":"ann","at":"2027-01-07T10:00:00Z","text":"Thanks, @cy and @eve","mentions":[]}
      \{"seq":5,"type":"post","id":"p3","author":"dee","at":"2027-01-07T08:00:00Z","text":"Early"}
      \{"seq":6,"type":"post","id":"p4","author":"dee","at":"2027-01-07T11:00:00Z","text":"Late"}
      \{"seq":7,"type":"edit","id":"p1","text":"Lunch, Cy?","mentions":["eve"]}
      """
    expect run_command("run store", input: input)
      == CommandResult { stderr: "fanout: settled after event 7\n" }
    expect run_command("feed store cy --limit 5") == CommandResult {
      stdout: """
        \{"id":"p4","author":"dee","at":"2027-01-07T11:00:00.000Z","text":"Late","cursor":"2027-01-07T11:00:00.000Z/6"}
        \{"id":"p1","author":"ann","at":"2027-01-07T09:00:00.000Z","text":"Lunch, Cy?","cursor":"2027-01-07T09:00:00.000Z/3"}
        \{"id":"p3","author":"dee","at":"2027-01-07T08:00:00.000Z","text":"Early","cursor":"2027-01-07T08:00:00.000Z/5"}

        """,
    }

    expect ids("eve") == "" and ids("bob") == "p2 p1"
  })
}

test "a popular author's mentions outlast an unfollow, and may name the author" with scenarios {
  with_tool(() => {
    input = """
      \{"seq":1,"type":"follow","reader":"bob","author":"ann"}
      \{"seq":2,"type":"post","id":"q1","author":"ann","at":"2027-01-07T09:00:00Z","text":"Welcome, Bob and Cy","mentions":["bob","cy"]}
      \{"seq":3,"type":"post","id":"q2","author":"ann","at":"2027-01-07T10:00:00Z","text":"For followers"}
      \{"seq":4,"type":"post","id":"q3","author":"ann","at":"2027-01-07T11:00:00Z","text":"Note to self","mentions":["ann"]}
      \{"seq":5,"type":"unfollow","reader":"bob","author":"ann"}
      \{"seq":6,"type":"edit","id":"q1","text":"Welcome, both"}
      """
    expect run_command("run store --popular 1", input: input)
      == CommandResult { stderr: "fanout: settled after event 6\n" }
    expect run_command("feed store bob") == CommandResult {
      stdout: """
        \{"id":"q1","author":"ann","at":"2027-01-07T09:00:00.000Z","text":"Welcome, both"}

        """,
    }

    expect run_command("feed store ann") == CommandResult {
      stdout: """
        \{"id":"q3","author":"ann","at":"2027-01-07T11:00:00.000Z","text":"Note to self"}

        """,
    }
  })
}

test "a post with a bad mention stops the intake, and reaches nobody" with scenarios {
  with_tool(() => {
    input = """
      \{"seq":1,"type":"post","id":"r1","author":"ann","at":"2027-01-07T09:00:00Z","text":"Hi","mentions":["cy"]}
      \{"seq":2,"type":"post","id":"r2","author":"ann","at":"2027-01-07T10:00:00Z","text":"Hi again","mentions":["cy",""]}
      \{"seq":3,"type":"post","id":"r3","author":"ann","at":"2027-01-07T11:00:00Z","text":"Still there?","mentions":["cy"]}
      """
    expect run_command("run store", input: input) == CommandResult {
      exit_code: 1,
      stderr: "fanout: settled after event 1\nfanout: line 2: \"mentions[1]\": can't be empty\n",
    }

    expect run_command("feed store cy") == CommandResult {
      stdout: """
        \{"id":"r1","author":"ann","at":"2027-01-07T09:00:00.000Z","text":"Hi"}

        """,
    }
  })
}

test "a snapshot keeps who is mentioned, and --compact erases their copies' text" with scenarios {
  with_tool(() => {
    steps: List<Step> = [:follow(:bob, :ann), :mention(:p, :ann, 1, [:ann, :bob, :cy])]
    command = "run store --popular {each(1, 2)} --compact"
    expect run_command(command, input: lines(steps)).exit_code == 0

    later = steps + [:unfollow(:bob, :ann), :block(:cy, :ann), :revise(:p, 3)]
    expect run_command(command, input: lines(later)).exit_code == 0
    expect_feeds_of(later)
    expect ids("bob") == "p" and ids("cy") == ""

    ending = each(Step.delete(:p), :expire(2, 0))
    expect run_command(command, input: lines(later + [ending])).exit_code == 0
    expect scenarios.count_files_containing("version 3") == 0
  })
}

test "whatever fails, mentions arrive, and later deletions and blocks catch every copy"
    with scenarios {
  set_time_limit(120s)
  with_tool(() => {
    // The first post is copied, and the second is shared.
    var steps: List<Step> = [:follow(:bob, :ann), :mention(:p, :ann, 1, [:cy, :bob])]
    steps += [:follow(:ann, :ann), :mention(:q, :ann, 2, [:cy, :bob]), :unfollow(:bob, :ann)]
    command = "run store --popular 2 --chunk 1"
    expect run_command(command, input: lines(steps[..1])).exit_code == 0
    _ = simulate(() => run_command(command, input: lines(steps)))
    scenarios.power_loss()

    consumed = json.parse(run_command("status store").stdout).at("consumed").int()
    all_steps = steps[..consumed] + [:delete(:p), :block(:cy, :ann)]
    expect run_command(command, input: lines(all_steps)).exit_code == 0
    expect_feeds_of(all_steps)
  })
}

// Returns the events as lines of input, numbered from `first`.
fn numbered(members: [Text], first: Int = 1) -> Text {
  var text = ""
  for index, each in members { text.add("\{\"seq\":{first + index},{each}}\n") }
  text
}

fn follow_event(reader: Str, author: Str) -> Text {
  "\"type\":\"follow\",\"reader\":\"{reader}\",\"author\":\"{author}\""
}

fn post_event(id: Str, author: Str, second: Int) -> Text {
  at = json.encode(Moment.from_seconds(second))
  "\"type\":\"post\",\"id\":\"{id}\",\"author\":\"{author}\",\"at\":{at},\"text\":\"\""
}

test "an expiry that names an author is a bad event, and takes nobody's posts" with scenarios {
  with_tool(() => {
    var members: List<Text> = [follow_event("bob", "ann"), follow_event("bob", "cy")]
    members += [post_event("anns", "ann", 1), post_event("cys", "cy", 2)]
    members.push(`"type":"expire","before":"2028-01-01T00:00:00Z","keep":0,"author":"ann"`)
    result = run_command("run store", input: numbered(members))
    expect ids("bob") == "cys anns"
    expect result.exit_code == 1
    expect result.stderr.starts_with("fanout: settled after event 4\nfanout: line 5: \"author\": ")
  })
}

test "an expiry that has been consumed stands, even if it's sent again with an author"
    with scenarios {
  with_tool(() => {
    input = lines(first_post + [:expire(2, 0)])
    expect run_command("run store", input: input).exit_code == 0
    again = input.replace(`"keep":0`, `"keep":0,"author":"cy"`)
    expect again != input and run_command("run store", input: again).exit_code == 0
    expect ids("bob") == ""
  })
}

test "copied, shared and mentioned posts are caught up on, around events that are refused"
    with scenarios {
  with_tool(() => {
    var members: List<Text> = [follow_event("bob", "ann"), follow_event("bob", "star")]
    members += [follow_event("cy", "star"), post_event("first", "star", 0)]
    members += [post_event("copied", "ann", 1), post_event("shared", "star", 2)]
    expect run_command("run store --popular 2", input: numbered(members)).exit_code == 0

    everything = `"type":"expire","before":"2028-01-01T00:00:00Z","keep":0,`
    for (field, value) in [("author", `"ann"`), ("reader", "null"), ("id", `"first"`)] {
      result = run_command("run store", input: numbered(["{everything}\"{field}\":{value}"], 7))
      expect result.exit_code == 1 and result.stderr.contains("line 1: \"{field}\": ")
    }

    first: (Text, Text) = ("first", "1970-01-01T00:00:00.000Z/4")
    copied: (Text, Text) = ("copied", "1970-01-01T00:00:01.000Z/5")
    shared: (Text, Text) = ("shared", "1970-01-01T00:00:02.000Z/6")
    expect page_of("bob", "--limit 50 --after {first.1}") == [shared, copied]
    expect page_of("cy", "--limit 50") == [shared, first]

    members = [`"type":"expire","before":"1970-01-01T00:00:01Z","keep":0,"note":"nightly"`]
    members.push(post_event("hello", "dee", 3) + `,"mentions":["bob"]`)
    members.push(post_event("bad", "ann", 4) + `,"mentions":null`)
    expect run_command("run store", input: numbered(members, 7)) == CommandResult {
      exit_code: 1,
      stderr: "fanout: settled after event 8\nfanout: line 3: \"mentions\": must be a list of names\n",
    }

    expect page_of("bob", "--limit 2 --after {first.1}") == [shared, copied]
    expect page_of("bob", "--limit 50") == [("hello", "1970-01-01T00:00:03.000Z/8"), shared, copied]
  })
}
