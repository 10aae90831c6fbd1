// Pages hold a post back while an earlier one is spreading, so that catching up skips nothing.
import json
import random
import server/scenarios { HostProcess, becomes_true, start_command }
import ../events { Action }
import ../feeds { User }
import ../main { with_tool }
import ../model { Person, Timeline, seq_in }
import ./helpers/commands { consume, cursor_at, ids, page_of, paged, start_of_time, status }
import ./helpers/files { home_shard }
import ./helpers/input { expire, follow, lines, post }
import ./helpers/stops { Interruption, interrupt, start_slowly }

// A reader who catches up, going on from each page's first cursor. `shown` is oldest first.
data CatchingUp { reader: Text, cursor: Text? = none, shown: List<Text> = [] }

// Returns false if the page was empty.
fn CatchingUp.read_page(edit self, limit: Int = 50) -> Bool {
  from = if @cursor is some(cursor) { "--after {cursor}" } else { "" }
  page = page_of(@reader, "--limit {limit} {from}")
  @cursor = (page.first() else return false).cursor
  @shown.append(page.reversed().map(each => each.id))
  true
}

const overtaking: List<Action> = [post("copied", "ann", 1), post("shared", "star", 2)]

test "copied, shared and mentioned posts are caught up on, even from a post that has expired"
    with scenarios {
  with_tool(() => {
    var events: List<Action> = [follow("bob", "ann"), follow("bob", "star"), follow("cy", "star")]
    consume(events + [post("first", "star", 0)] + overtaking, "--popular 2")
    (first, copied, shared) = (paged("first", 0, 4), paged("copied", 1, 5), paged("shared", 2, 6))
    expect page_of("bob", "--limit 50 --after {first.cursor}") == [shared, copied]
    expect page_of("cy", "--limit 50") == [shared, first]

    consume([expire(1, 0), post("hello", "dee", 3, mentions: ["bob"])], first: 7)
    expect page_of("bob", "--limit 2 --after {first.cursor}") == [shared, copied]
    expect page_of("bob", "--limit 50") == [paged("hello", 3, 8), shared, copied]
  })
}

// With these, only Star is popular in the scenes below.
const star_options = "--popular 10 --chunk 1"

// Returns some readers whose feeds are in Bob's shard.
fn neighbors(count: Int) -> List<User> {
  all_readers = List.filled_by(40 * count, n => User("r{n}"))
  copy all_readers.filter(reader => home_shard(reader) == home_shard("bob"))[..count]
}

// As events 1 to 20, Bob follows Ann and Star, and goes last in his shard.
fn settle_ann_and_star() {
  var events: List<Action> = [follow("bob", "ann"), follow("bob", "star")]
  events += neighbors(8).map(reader => follow(reader, "ann"))
  events += neighbors(9).map(reader => follow(reader, "star"))
  consume(events + [post("first", "star", 0)], star_options)
}

test "catching up doesn't skip a copy that a later shared post overtakes" with scenarios {
  with_tool(() => {
    settle_ann_and_star()
    var bob = CatchingUp { reader: "bob" }
    expect bob.read_page()

    _running = start_slowly(overtaking, star_options, first: 21)
    for _ in 0..20 {
      scenarios.wait(500ms)
      _ = bob.read_page()
    }

    expect ids("bob") == "shared copied first"
    expect bob.shown == ["first", "copied", "shared"]
  })
}

test "after a drain, just the pages without --before hold back what the whole feed shows"
    with scenarios {
  with_tool(() => {
    settle_ann_and_star()
    running = start_slowly(overtaking, star_options, first: 21)
    expect becomes_true(1m, () => ids("bob") == "shared first")
    interrupt(running, :drain)

    (after, before) = ("--after {start_of_time}", "--before 2030-01-01T00:00:00Z/1")
    options: List<Text> = ["--limit 5", after, "--limit 5 {after}"]
    with_before = options.map(option => "{option} {before}") + [before]
    expect ids("bob") == "shared first"
    for option in options { expect ids("bob", option) == "first" }
    for option in with_before { expect ids("bob", option) == "shared first" }

    consume([], star_options)
    for option in options + with_before { expect page_of("bob", option).size == 3 }
  })
}

// Bob follows Star while her shared posts are spreading, once he has seen Ann's later ones. This
// returns the worker, and the last cursor of his first page.
fn follow_star_midway() -> (HostProcess, Text) {
  var events: List<Action> = [follow("bob", "ann")]
  events += List.filled_by(10, n => follow("r{n}", "star"))
  consume(events + [post("first", "star", 0), post("a0", "ann", 1)], star_options)

  events = List.filled_by(100, n => post("s{n}", "star", 2))
  events += List.filled_by(6, n => post("a{n + 1}", "ann", 3 + n))
  running = start_slowly(events, star_options, first: 14)
  expect becomes_true(1m, () => ids("bob", "--limit 2") == "a6 a5")
  cursor = page_of("bob", "--limit 2")[1].cursor

  running.type_text(lines([follow("bob", "star")], first: 120))
  expect becomes_true(1m, () => ids("bob").contains("s99"))
  (running, cursor)
}

test "paging back passes over nothing after a first follow of a popular author" with scenarios {
  with_tool(() => {
    (running, a5) = follow_star_midway()
    if Interruption.all.get(each(0..4)) is some(how) { interrupt(running, how) }

    page = page_of("bob", "--limit 2 --before {a5}")
    expect page.map(each => each.id) == ["a4", "a3"]
    expect status().contains(`"id":"s`)

    // Catching up from that page waits for Star's posts, and then misses nothing.
    var bob = CatchingUp { reader: "bob", cursor: page[0].cursor }
    expect not bob.read_page()
    if running.exit_code() is none { interrupt(running, :drain) }
    consume([post("shared", "star", 10), post("copied", "ann", 11)], star_options, first: 121)
    while bob.read_page(3) {}
    expect bob.shown == ["a5", "a6", "shared", "copied"]
  })
}

// A page may only leave out a post of the feed if `status` has an earlier one, or a link to do.
fn expect_no_needless_hold(reader: Str) {
  unfinished = json.parse(status())
    .at("unfinished")
    .items()
    .map(work => { (work.at("kind").text(), work.at("id").text()) })

  on_page = ids(reader, "--limit 999")
  for id in ids(reader).words() {
    if on_page.words().has(id) { continue }
    expect unfinished.any(((kind, other)) => kind == "link" or seq_in(other) < seq_in(id))
  }
}

// A scene with parameters is only tried a few times, so this draws its own cases.
test "catching up shows each new post once, however the worker is written to and stopped"
    with scenarios {
  set_time_limit(120s)
  var rng = random.new(each(0..10))
  with_tool(() => {
    options = "--popular 3 --chunk {1 + rng.below(2)} --backfill 1"
    var timeline = Timeline.new(1)
    consume(timeline.actions, options)

    var readers =
      Person.all.map(reader => CatchingUp { reader: reader.name, cursor: start_of_time })
    var worker: HostProcess? = none
    for _ in 0..8 {
      running = worker.take() else start_command("run store {options}")
      scenarios.wait(200ms)
      scenarios.set_disk_fault(:slow(100ms), optional: true)
      for _ in 0..=rng.below(4) {
        for _ in 0..rng.below(5) { _ = timeline.add(model.draw_step(edit rng)) }
        running.type_text(lines(timeline.actions))
        scenarios.wait(50ms * (1 + rng.below(6)))
        for edit reader in readers { _ = reader.read_page(1 + rng.below(3)) }
      }

      if Interruption.all.get(rng.below(4)) is some(how) {
        interrupt(running, how)
        for edit reader in readers {
          while reader.read_page() {}
          expect_no_needless_hold(reader.reader)
        }
      } else {
        worker = running
        scenarios.set_disk_fault(:ok)
      }
    }

    if worker is some(running) { interrupt(running, :drain) }
    consume(timeline.actions, options)
    for index, edit reader in readers {
      while reader.read_page() {}
      timeline.expect_caught_up(Person.all[index], reader.shown)
    }
  })
}
