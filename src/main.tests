// These tests run the real main on a simulated machine.
import random
import sim
import server/scenarios { CommandResult, becomes_true, run_command, start_command }
import ./model { Few, Id, Model, Person, Step, Timeline }
import ./events

pub fn with_tool(scene: fn()) { scenarios.run(main, autostart: false, scene) }

// Returns the steps as lines of input, numbered from `first`.
fn lines(steps: [Step], first: Int = 1) -> Text {
  var text = ""
  for index, step in steps {
    text.add("\{\"seq\":{first + index},{json.encode(step.action())[1..]}\n")
  }

  text
}

fn ids(reader: Str) -> Text {
  printed = run_command("feed store {reader}")
  expect printed.exit_code == 0
  printed.stdout.lines().map(line => json.parse(line).at("id").text()).join(" ")
}

fn expect_feeds_of(steps: [Step], backfill: Size = 20) {
  var model = Model.new(backfill)
  for step in steps { model.apply(step.action()) }
  for reader in Person.all {
    expected = model.feed(reader.name).map(post => {
      "\{\"id\":\"{post.id}\",\"author\":\"{post.author}\",\"at\":{json.encode(post.at)},\"text\":\"{post.text}\"}\n"
    })

    expect run_command("feed store {reader.name}") == CommandResult { stdout: expected.join("") }
  }
}

const first_post: List<Step> = [:follow(:bob, :ann), :post(:p, :ann, 1)]

test "a post reaches a follower's feed" with scenarios {
  with_tool(() => {
    input = """
      \{"seq":1,"type":"follow","reader":"bob","author":"ann"}

      \{"seq":2,"type":"post","id":"p","author":"ann","at":"2027-01-06T10:00:00Z","text":"é\\nb"}
      """
    expect run_command("run store", input: input)
      == CommandResult { stderr: "fanout: settled after event 2\n" }
    printed = `{"id":"p","author":"ann","at":"2027-01-06T10:00:00.000Z","text":"é\nb"}` + "\n"
    expect run_command("feed store bob") == CommandResult { stdout: printed }
    expect run_command("feed store nobody") == CommandResult {}
  })
}

test "wrong command lines are refused" with scenarios {
  with_tool(() => {
    expect run_command("feed store bob")
      == CommandResult { exit_code: 3, stderr: "fanout: there's no feed store at store\n" }
    expect run_command("run store missing").stderr.ends_with("missing: no such file or folder\n")
    for arguments in ["", "run", "feed store", "run store --chunk 0", "run store --backfill -1"] {
      expect run_command(arguments).exit_code == 2
    }
  })
}

fn status() -> Text { run_command("status store").stdout.trim() }

// A part of the store, by its place among the journal, the shared lists and the home shards.
type Part = Int where 0 <= it < 18

fn part_name(part: Part) -> Text {
  match part {
    0 => "journal"
    1 => "shared"
    else => "feeds-{(part - 1).zero_pad(2)}"
  }
}

fn home_shard(reader: Str) -> Text { part_name(feeds.Feed.home("{reader}").shard() + 1) }

// Returns the id and the cursor of each post on the page.
fn page_of(reader: Str, options: Str) -> List<(Text, Text)> {
  printed = run_command("feed store {reader} {options}")
  expect printed.exit_code == 0 and printed.stderr == ""
  printed.stdout.lines().map(line => {
    post = json.parse(line)
    (post.at("id").text(), post.at("cursor").text())
  })
}

// Ann's first post is copied, and with a threshold of 2 her others are shared.
const dated_events = """
  \{"seq": 1, "type": "follow", "reader": "bob", "author": "ann"}
  \{"seq": 2, "type": "follow", "reader": "bob", "author": "dee"}
  \{"seq": 3, "type": "post", "id": "d1", "author": "dee", "at": "2027-01-01T08:00:00Z", "text": "Quiet"}
  \{"seq": 4, "type": "post", "id": "a1", "author": "ann", "at": "2027-01-02T09:00:00Z", "text": "Ancient"}
  \{"seq": 5, "type": "follow", "reader": "cy", "author": "ann"}
  \{"seq": 6, "type": "post", "id": "a2", "author": "ann", "at": "2027-01-03T09:00:00Z", "text": "Stale"}
  \{"seq": 7, "type": "post", "id": "a3", "author": "ann", "at": "2027-01-04T09:00:00Z", "text": "Edge"}
  \{"seq": 8, "type": "post", "id": "a4", "author": "ann", "at": "2027-01-05T09:00:00Z", "text": "Tie one"}
  \{"seq": 9, "type": "post", "id": "d2", "author": "dee", "at": "2027-01-05T10:00:00+01:00", "text": "Tie two"}
  \{"seq": 10, "type": "post", "id": "a5", "author": "ann", "at": "2027-01-06T09:00:00.000250Z", "text": "Fine"}

  """

test "a page's lines end with cursors, which any reader can use" with scenarios {
  with_tool(() => {
    expect run_command("run store --popular 2", input: dated_events).exit_code == 0
    expect run_command("feed store bob --limit 2") == CommandResult {
      stdout: """
        \{"id":"a5","author":"ann","at":"2027-01-06T09:00:00.000250Z","text":"Fine","cursor":"2027-01-06T09:00:00.000250Z/10"}
        \{"id":"d2","author":"dee","at":"2027-01-05T09:00:00.000Z","text":"Tie two","cursor":"2027-01-05T09:00:00.000Z/9"}

        """,
    }

    tie = "2027-01-05T09:00:00.000Z/9"
    expect page_of("cy", "--before {tie}").map(post => post.0) == ["a4", "a3", "a2", "a1"]
    expect page_of("cy", "--after {tie}").map(post => post.0) == ["a5"]
    expect page_of("cy", "--after {tie} --before {tie}").is_empty()
    expect page_of("nobody", "--limit 1").is_empty()
  })
}

test "a malformed cursor or limit is refused" with scenarios {
  with_tool(() => {
    expect run_command("run store", input: lines(first_post)).exit_code == 0
    for options in ["--before 2027-01-05T09:00:00.000Z", "--after 9", "--limit 0", "--limit x"] {
      result = run_command("feed store bob {options}")
      expect result.exit_code == 2 and result.stdout == ""
    }
  })
}

test "a cursor is accepted even if its year isn't printed with four digits" with scenarios {
  with_tool(() => {
    input = lines(first_post + [:post(:q, :ann, 2)])
      .replace("1970-01-01T00:00:01.000Z", "0000-01-01T00:00:00+01:00")
      .replace("1970-01-01T00:00:02.000Z", "9999-12-31T23:59:59-01:00")
    expect run_command("run store", input: input).exit_code == 0
    (early, late) = ("-000001-12-31T23:00:00.000Z/2", "+010000-01-01T00:59:59.000Z/3")
    expect page_of("bob", "--after {early}") == [("q", late)]
    expect page_of("bob", "--before {late}") == [("p", early)]
  })
}

test "paging either way shows each post that stays just once, whatever happens between pages" (
  earlier: List<Step>,
  between: [List<Step>; 3],
  limit: Few,
  is_catching_up: Bool,
) with scenarios {
  set_time_limit(120s)
  with_tool(() => {
    // The fixed steps give Bob a feed of several pages, with ties, copies and shared posts.
    var history: List<Step> = [:follow(:bob, :ann), :follow(:bob, :cy), :post(:p, :ann, 2)]
    history += [:follow(:cy, :ann), :post(:q, :ann, 2), :post(:r, :cy, 2), :post(:s, :cy, 1)]
    history += earlier
    expect run_command("run store --popular 2", input: lines(history)).exit_code == 0

    var staying = ids("bob").words().map(id => "{id}"), shown = List<Text>(), turn = 0
    var from = if is_catching_up { "--after 1969-01-01T00:00:00Z/1" } else { "" }
    loop {
      page = page_of("bob", "--limit {limit + 1} {from}")
      if page.is_empty() { break }
      on_page = page.map(post => post.0)
      shown = if is_catching_up { on_page + shown } else { shown + on_page }
      from = if is_catching_up { "--after {page[0].1}" } else { "--before {page[page.size - 1].1}" }

      if between.get(turn) is some(steps) {
        history.extend(steps)
        expect run_command("run store --popular 2", input: lines(history)).exit_code == 0
        now = ids("bob")
        staying.retain(id => now.words().has(id))
      }

      turn += 1
    }

    expect Set.of(shown).size == shown.size
    expect shown.filter(id => staying.has(id)) == staying
  })
}

test "old posts expire, their text is erased, and pages carry on across the gap" with scenarios {
  with_tool(() => {
    expect run_command("run store --popular 2", input: dated_events).exit_code == 0
    first_expiry = """
      \{"seq": 11, "type": "delete", "id": "d2"}
      \{"seq": 12, "type": "post", "id": "a6", "author": "ann", "at": "2027-01-07T09:00:00Z", "text": "Newest"}
      \{"seq": 13, "type": "expire", "before": "2027-01-04T09:00:00Z"}
      \{"seq": 14, "type": "post", "id": "a1", "author": "ann", "at": "2027-01-06T12:00:00Z", "text": "Again"}
      \{"seq": 15, "type": "edit", "id": "a2", "text": "Revived"}
      \{"seq": 16, "type": "post", "id": "a0", "author": "ann", "at": "2027-01-01T00:00:00Z", "text": "Late"}
      """
    expect run_command("run store --popular 2 --backfill 2 --compact", input: first_expiry)
      == CommandResult { stderr: "fanout: settled after event 16\n" }
    for text in ["Ancient", "Stale"] { expect scenarios.count_files_containing(text) == 0 }

    expect page_of("bob", "--limit 5 --before 2027-01-05T09:00:00.000Z/9") == [
      ("a4", "2027-01-05T09:00:00.000Z/8"),
      ("a3", "2027-01-04T09:00:00.000Z/7"),
      ("d1", "2027-01-01T08:00:00.000Z/3"),
      ("a0", "2027-01-01T00:00:00.000Z/16"),
    ]
    expect page_of("cy", "--limit 2 --after 2027-01-04T09:00:00.000Z/7")
      == [("a5", "2027-01-06T09:00:00.000250Z/10"), ("a4", "2027-01-05T09:00:00.000Z/8")]

    later_expiries = """
      \{"seq": 17, "type": "expire", "before": "2027-01-08T00:00:00Z", "keep": 3}
      \{"seq": 18, "type": "expire", "before": "2027-01-02T00:00:00Z", "keep": 0}
      \{"seq": 19, "type": "follow", "reader": "eve", "author": "ann"}
      \{"seq": 20, "type": "follow", "reader": "eve", "author": "dee"}
      \{"seq": 21, "type": "expire", "before": "2027-01-08T00:00:00Z", "keep": -1}
      """
    expect run_command("run store", input: later_expiries) == CommandResult {
      exit_code: 1,
      stderr: "fanout: settled after event 20\nfanout: line 5: \"keep\": must be at least 0\n",
    }

    expect run_command("feed store eve") == CommandResult {
      stdout: """
        \{"id":"a6","author":"ann","at":"2027-01-07T09:00:00.000Z","text":"Newest"}
        \{"id":"a5","author":"ann","at":"2027-01-06T09:00:00.000250Z","text":"Fine"}
        \{"id":"a4","author":"ann","at":"2027-01-05T09:00:00.000Z","text":"Tie one"}

        """,
    }
  })
}

test "a mention reaches a user who doesn't follow the author, and an edit can't redirect it"
    with scenarios {
  with_tool(() => {
    input = """
      \{"seq":1,"type":"follow","reader":"bob","author":"ann"}
      \{"seq":2,"type":"follow","reader":"cy","author":"dee"}
      \{"seq":3,"type":"post","id":"p1","author":"ann","at":"2027-01-07T09:00:00Z","text":"Lnch, Cy?","mentions":["cy","cy"]}
      \{"seq":4,"type":"post","id":"p2","author":"ann","at":"2027-01-07T10:00:00Z","text":"Thanks, @cy and @eve","mentions":[]}
      \{"seq":5,"type":"post","id":"p3","author":"dee","at":"2027-01-07T08:00:00Z","text":"Early"}
      \{"seq":6,"type":"post","id":"p4","author":"dee","at":"2027-01-07T11:00:00Z","text":"Late"}
      \{"seq":7,"type":"edit","id":"p1","text":"Lunch, Cy?","mentions":["eve"]}
      """
    expect run_command("run store", input: input)
      == CommandResult { stderr: "fanout: settled after event 7\n" }
    expect run_command("feed store cy --limit 5") == CommandResult {
      stdout: """
        \{"id":"p4","author":"dee","at":"2027-01-07T11:00:00.000Z","text":"Late","cursor":"2027-01-07T11:00:00.000Z/6"}
        \{"id":"p1","author":"ann","at":"2027-01-07T09:00:00.000Z","text":"Lunch, Cy?","cursor":"2027-01-07T09:00:00.000Z/3"}
        \{"id":"p3","author":"dee","at":"2027-01-07T08:00:00.000Z","text":"Early","cursor":"2027-01-07T08:00:00.000Z/5"}

        """,
    }

    expect ids("eve") == "" and ids("bob") == "p2 p1"
  })
}

test "a popular author's mentions outlast an unfollow, and may name the author" with scenarios {
  with_tool(() => {
    input = """
      \{"seq":1,"type":"follow","reader":"bob","author":"ann"}
      \{"seq":2,"type":"post","id":"q1","author":"ann","at":"2027-01-07T09:00:00Z","text":"Welcome, Bob and Cy","mentions":["bob","cy"]}
      \{"seq":3,"type":"post","id":"q2","author":"ann","at":"2027-01-07T10:00:00Z","text":"For followers"}
      \{"seq":4,"type":"post","id":"q3","author":"ann","at":"2027-01-07T11:00:00Z","text":"Note to self","mentions":["ann"]}
      \{"seq":5,"type":"unfollow","reader":"bob","author":"ann"}
      \{"seq":6,"type":"edit","id":"q1","text":"Welcome, both"}
      """
    expect run_command("run store --popular 1", input: input)
      == CommandResult { stderr: "fanout: settled after event 6\n" }
    expect run_command("feed store bob") == CommandResult {
      stdout: """
        \{"id":"q1","author":"ann","at":"2027-01-07T09:00:00.000Z","text":"Welcome, both"}

        """,
    }

    expect run_command("feed store ann") == CommandResult {
      stdout: """
        \{"id":"q3","author":"ann","at":"2027-01-07T11:00:00.000Z","text":"Note to self"}

        """,
    }
  })
}

test "a post with a bad mention stops the intake, and reaches nobody" with scenarios {
  with_tool(() => {
    input = """
      \{"seq":1,"type":"post","id":"r1","author":"ann","at":"2027-01-07T09:00:00Z","text":"Hi","mentions":["cy"]}
      \{"seq":2,"type":"post","id":"r2","author":"ann","at":"2027-01-07T10:00:00Z","text":"Hi again","mentions":["cy",""]}
      \{"seq":3,"type":"post","id":"r3","author":"ann","at":"2027-01-07T11:00:00Z","text":"Still there?","mentions":["cy"]}
      """
    expect run_command("run store", input: input) == CommandResult {
      exit_code: 1,
      stderr: "fanout: settled after event 1\nfanout: line 2: \"mentions[1]\": can't be empty\n",
    }

    expect run_command("feed store cy") == CommandResult {
      stdout: """
        \{"id":"r1","author":"ann","at":"2027-01-07T09:00:00.000Z","text":"Hi"}

        """,
    }
  })
}

test "a snapshot keeps who is mentioned, and --compact erases their copies' text" with scenarios {
  with_tool(() => {
    steps: List<Step> = [:follow(:bob, :ann), :mention(:p, :ann, 1, [:ann, :bob, :cy])]
    command = "run store --popular {each(1, 2)} --compact"
    expect run_command(command, input: lines(steps)).exit_code == 0

    later = steps + [:unfollow(:bob, :ann), :block(:cy, :ann), :revise(:p, 3)]
    expect run_command(command, input: lines(later)).exit_code == 0
    expect_feeds_of(later)
    expect ids("bob") == "p" and ids("cy") == ""

    ending = each(Step.delete(:p), :expire(2, 0))
    expect run_command(command, input: lines(later + [ending])).exit_code == 0
    expect scenarios.count_files_containing("version 3") == 0
  })
}

test "whatever fails, mentions arrive, and later deletions and blocks catch every copy"
    with scenarios {
  set_time_limit(120s)
  with_tool(() => {
    // The first post is copied, and the second is shared.
    var steps: List<Step> = [:follow(:bob, :ann), :mention(:p, :ann, 1, [:cy, :bob])]
    steps += [:follow(:ann, :ann), :mention(:q, :ann, 2, [:cy, :bob]), :unfollow(:bob, :ann)]
    command = "run store --popular 2 --chunk 1"
    expect run_command(command, input: lines(steps[..1])).exit_code == 0
    _ = simulate(() => run_command(command, input: lines(steps)))
    scenarios.power_loss()

    consumed = json.parse(status()).at("consumed").int()
    all_steps = steps[..consumed] + [:delete(:p), :block(:cy, :ann)]
    expect run_command(command, input: lines(all_steps)).exit_code == 0
    expect_feeds_of(all_steps)
  })
}

// A reader who catches up, going on from each page's first cursor. `shown` is oldest first.
data CatchingUp { reader: Text, cursor: Text? = none, shown: List<Text> = [] }

// Returns false if the page was empty.
fn CatchingUp.read_page(edit self, limit: Int = 50) -> Bool {
  from = if @cursor is some(cursor) { "--after {cursor}" } else { "" }
  page = page_of(@reader, "--limit {limit} {from}")
  (_, first_cursor) = page.first() else return false
  @cursor = first_cursor
  @shown.append(page.reversed().map(post => post.0))
  true
}

// Returns the events as lines of input, numbered from `first`.
fn numbered(members: [Text], first: Int = 1) -> Text {
  var text = ""
  for index, each in members { text.add("\{\"seq\":{first + index},{each}}\n") }
  text
}

fn follow_event(reader: Str, author: Str) -> Text {
  "\"type\":\"follow\",\"reader\":\"{reader}\",\"author\":\"{author}\""
}

fn post_event(id: Str, author: Str, second: Int) -> Text {
  at = json.encode(Moment.from_seconds(second))
  "\"type\":\"post\",\"id\":\"{id}\",\"author\":\"{author}\",\"at\":{at},\"text\":\"\""
}

// Returns some readers whose feeds are in Bob's shard.
fn neighbors(count: Int) -> List<Text> {
  all_readers = List.filled_by(40 * count, n => "r{n}")
  copy all_readers.filter(reader => home_shard(reader) == home_shard("bob"))[..count]
}

const star_command = "run store --popular 10 --chunk 1"

// As events 1 to 20, Bob follows Ann and Star, and goes last in his shard. Only Star is popular.
fn settle_ann_and_star() {
  var members: List<Text> = [follow_event("bob", "ann"), follow_event("bob", "star")]
  members += neighbors(8).map(reader => follow_event(reader, "ann"))
  members += neighbors(9).map(reader => follow_event(reader, "star"))
  members.push(post_event("first", "star", 0))
  expect run_command(star_command, input: numbered(members)).exit_code == 0
}

// Returns a worker that has been sent these events, and takes a while over each chunk.
fn start_slowly(members: [Text], first: Int = 21) -> scenarios.HostProcess {
  sim.set_max_delay(0ms)
  running = start_command(star_command)
  scenarios.wait(1s)
  scenarios.set_disk_fault(:slow(100ms))
  running.type_text(numbered(members, first))
  running
}

test "catching up doesn't skip a copy that a later shared post overtakes" with scenarios {
  with_tool(() => {
    settle_ann_and_star()
    var bob = CatchingUp { reader: "bob" }
    expect bob.read_page()

    _running = start_slowly([post_event("copied", "ann", 1), post_event("shared", "star", 2)])
    for _ in 0..20 {
      scenarios.wait(500ms)
      _ = bob.read_page()
    }

    expect ids("bob") == "shared copied first"
    expect bob.shown == ["first", "copied", "shared"]
  })
}

type Interruption = drain | kill | power_loss

const braces = ascii_set("\{}")

fn action_lines(actions: [events.Action]) -> Text {
  numbered(actions.map(action => "{json.encode(action).trim_chars(braces)}"))
}

fn interrupt(running: scenarios.HostProcess, how: Interruption) {
  match how {
    :drain => running.signal(:term)
    :kill => running.signal(:kill)
    :power_loss => scenarios.power_loss()
  }

  _ = running.wait_for_exit(1m)
}

// A page may only leave out a post of the feed if `status` has an earlier one, or a link to do.
fn expect_no_needless_hold(reader: Str) {
  unfinished = json.parse(status()).at("unfinished").items().map(work => work.at("id").text())
  on_page = page_of(reader, "--limit 999").map(post => post.0)
  for id in ids(reader).words() {
    if not on_page.has("{id}") { expect unfinished.any(other => seq_in(other) < seq_in(id)) }
  }
}

// Returns 0 for an author's name.
fn seq_in(id: Str) -> Int { id.trim_prefix("p").to_int() else 0 }

// A scene with parameters is only tried a few times, so this draws its own cases.
test "catching up shows each new post once, however the worker is written to and stopped"
    with scenarios {
  set_time_limit(120s)
  var rng = random.new(each(0..10))
  with_tool(() => {
    command = "run store --popular 3 --chunk {1 + rng.below(2)} --backfill 1"
    var timeline = Timeline.new(1)
    expect run_command(command, input: action_lines(timeline.actions)).exit_code == 0

    var readers =
      Person.all.map(reader => CatchingUp { reader: reader.name, cursor: "1969-01-01T00:00:00Z/1" })
    var worker: scenarios.HostProcess? = none
    for _ in 0..8 {
      running = worker.take() else start_command(command)
      scenarios.wait(200ms)
      scenarios.set_disk_fault(:slow(100ms), optional: true)
      for _ in 0..=rng.below(4) {
        for _ in 0..rng.below(5) { _ = timeline.add(model.draw_step(edit rng)) }
        running.type_text(action_lines(timeline.actions))
        scenarios.wait(50ms * (1 + rng.below(6)))
        for edit reader in readers { _ = reader.read_page(1 + rng.below(3)) }
      }

      if Interruption.all.get(rng.below(4)) is some(how) {
        interrupt(running, how)
        for edit reader in readers {
          while reader.read_page() {}
          expect_no_needless_hold(reader.reader)
        }
      } else {
        worker = running
      }

      scenarios.set_disk_fault(:ok)
    }

    if worker is some(running) { interrupt(running, :drain) }
    expect run_command(command, input: action_lines(timeline.actions)).exit_code == 0
    for index, edit reader in readers {
      while reader.read_page() {}
      timeline.expect_caught_up(Person.all[index], reader.shown)
    }
  })
}

test "an expiry that names an author is a bad event, and takes nobody's posts" with scenarios {
  with_tool(() => {
    var members: List<Text> = [follow_event("bob", "ann"), follow_event("bob", "cy")]
    members += [post_event("anns", "ann", 1), post_event("cys", "cy", 2)]
    members.push(`"type":"expire","before":"2028-01-01T00:00:00Z","keep":0,"author":"ann"`)
    result = run_command("run store", input: numbered(members))
    expect ids("bob") == "cys anns"
    expect result.exit_code == 1
    expect result.stderr.starts_with("fanout: settled after event 4\nfanout: line 5: \"author\": ")
  })
}

test "an expiry that has been consumed stands, even if it's sent again with an author"
    with scenarios {
  with_tool(() => {
    input = lines(first_post + [:expire(2, 0)])
    expect run_command("run store", input: input).exit_code == 0
    again = input.replace(`"keep":0`, `"keep":0,"author":"cy"`)
    expect again != input and run_command("run store", input: again).exit_code == 0
    expect ids("bob") == ""
  })
}

test "copied, shared and mentioned posts are caught up on, around events that are refused"
    with scenarios {
  with_tool(() => {
    var members: List<Text> = [follow_event("bob", "ann"), follow_event("bob", "star")]
    members += [follow_event("cy", "star"), post_event("first", "star", 0)]
    members += [post_event("copied", "ann", 1), post_event("shared", "star", 2)]
    expect run_command("run store --popular 2", input: numbered(members)).exit_code == 0

    everything = `"type":"expire","before":"2028-01-01T00:00:00Z","keep":0,`
    for (field, value) in [("author", `"ann"`), ("reader", "null"), ("id", `"first"`)] {
      result = run_command("run store", input: numbered(["{everything}\"{field}\":{value}"], 7))
      expect result.exit_code == 1 and result.stderr.contains("line 1: \"{field}\": ")
    }

    first: (Text, Text) = ("first", "1970-01-01T00:00:00.000Z/4")
    copied: (Text, Text) = ("copied", "1970-01-01T00:00:01.000Z/5")
    shared: (Text, Text) = ("shared", "1970-01-01T00:00:02.000Z/6")
    expect page_of("bob", "--limit 50 --after {first.1}") == [shared, copied]
    expect page_of("cy", "--limit 50") == [shared, first]

    members = [`"type":"expire","before":"1970-01-01T00:00:01Z","keep":0,"note":"nightly"`]
    members.push(post_event("hello", "dee", 3) + `,"mentions":["bob"]`)
    members.push(post_event("bad", "ann", 4) + `,"mentions":null`)
    expect run_command("run store", input: numbered(members, 7)) == CommandResult {
      exit_code: 1,
      stderr: "fanout: settled after event 8\nfanout: line 3: \"mentions\": must be a list of names\n",
    }

    expect page_of("bob", "--limit 2 --after {first.1}") == [shared, copied]
    expect page_of("bob", "--limit 50") == [("hello", "1970-01-01T00:00:03.000Z/8"), shared, copied]
  })
}

test "after a drain, just the pages without --before hold back what the whole feed shows"
    with scenarios {
  with_tool(() => {
    settle_ann_and_star()
    running = start_slowly([post_event("copied", "ann", 1), post_event("shared", "star", 2)])
    expect becomes_true(1m, () => ids("bob") == "shared first")
    interrupt(running, :drain)
    scenarios.set_disk_fault(:ok)

    after = "--after 1969-01-01T00:00:00Z/1"
    before = "--before 2030-01-01T00:00:00Z/1"
    options: List<Text> = ["--limit 5", after, "--limit 5 {after}"]
    with_before = options.map(option => "{option} {before}") + [before]
    expect ids("bob") == "shared first"
    for option in options {
      expect page_of("bob", option).map(post => post.0) == ["first"]
    }

    for option in with_before {
      expect page_of("bob", option).map(post => post.0) == ["shared", "first"]
    }

    expect run_command(star_command).exit_code == 0
    for option in options + with_before { expect page_of("bob", option).size == 3 }
  })
}

// Bob follows Star while her shared posts are spreading, once he has seen Ann's later ones. This
// returns the worker, and the last cursor of his first page.
fn follow_star_midway() -> (scenarios.HostProcess, Text) {
  var members: List<Text> = [follow_event("bob", "ann")]
  members += List.filled_by(10, n => follow_event("r{n}", "star"))
  members += [post_event("first", "star", 0), post_event("a0", "ann", 1)]
  expect run_command(star_command, input: numbered(members)).exit_code == 0

  members = List.filled_by(100, n => post_event("s{n}", "star", 2))
  members += List.filled_by(6, n => post_event("a{n + 1}", "ann", 3 + n))
  running = start_slowly(members, first: 14)
  expect becomes_true(1m, () => page_of("bob", "--limit 2").map(post => post.0) == ["a6", "a5"])
  cursor = page_of("bob", "--limit 2")[1].1

  running.type_text(numbered([follow_event("bob", "star")], first: 120))
  expect becomes_true(1m, () => ids("bob").contains("s99"))
  (running, cursor)
}

test "paging back passes over nothing after a first follow of a popular author" with scenarios {
  with_tool(() => {
    (running, a5) = follow_star_midway()
    if Interruption.all.get(each(0..4)) is some(how) { interrupt(running, how) }

    page = page_of("bob", "--limit 2 --before {a5}")
    expect page.map(post => post.0) == ["a4", "a3"]
    expect status().contains(`"id":"s`)

    // Catching up from that page waits for Star's posts, and then misses nothing.
    var bob = CatchingUp { reader: "bob", cursor: page[0].1 }
    expect not bob.read_page()
    if running.exit_code() is none { interrupt(running, :drain) }
    scenarios.set_disk_fault(:ok)
    members: List<Text> = [post_event("shared", "star", 10), post_event("copied", "ann", 11)]
    expect run_command(star_command, input: numbered(members, 121)).exit_code == 0
    while bob.read_page(3) {}
    expect bob.shown == ["a5", "a6", "shared", "copied"]
  })
}

test "settled pages carry on across a first follow, a deletion and a mention" with scenarios {
  with_tool(() => {
    var members: List<Text> = [follow_event("bob", "ann"), follow_event("cy", "star")]
    members += [follow_event("dee", "star"), post_event("first", "star", 0)]
    members += [post_event("a1", "ann", 1), post_event("a2", "ann", 2), post_event("s1", "star", 3)]
    members += [post_event("a3", "ann", 4), post_event("a4", "ann", 5), post_event("a5", "ann", 6)]
    expect run_command("run store --popular 2", input: numbered(members)).exit_code == 0

    (a1, a2) = ("1970-01-01T00:00:01.000Z/5", "1970-01-01T00:00:02.000Z/6")
    (a4, a5) = ("1970-01-01T00:00:05.000Z/9", "1970-01-01T00:00:06.000Z/10")
    expect page_of("bob", "--limit 2") == [("a5", a5), ("a4", a4)]

    members = [follow_event("bob", "star"), `"type":"delete","id":"a4"`]
    members += [post_event("s2", "star", 7), post_event("hello", "eve", 8) + `,"mentions":["bob"]`]
    expect run_command("run store --popular 2", input: numbered(members, 11)).exit_code == 0
    for (options, expected) in [
      ("--limit 3 --before {a4}", "a3 s1 a2"),
      ("--before {a2}", "a1 first"),
      ("--limit 2 --after {a1} --before {a4}", "s1 a2"),
      ("--limit 5 --after {a5}", "hello s2"),
    ] {
      expect page_of("bob", options).map(post => post.0).join(" ") == expected
    }
  })
}
