// A store with a missing or damaged part is refused, and one that's still being created isn't.
import server/scenarios { CommandResult, run_command, start_command }
import ../events { Action }
import ../main { with_tool }
import ../model { Person, Step }
import ./helpers/commands { consume, expect_feed_of, refusal }
import ./helpers/files {
  Harm, Loss, Part, harm, home_shard, lose, overwrite, part_count, part_name, store_listing,
}
import ./helpers/input { delete, drawn, first_post, follow, lines, post }

fn missing(part: Str) -> CommandResult { refusal("{part}: this part of the store is missing") }

fn damaged(part: Str) -> CommandResult { refusal("{part}: this part of the store is damaged") }

test "a store that has lost Bob's shard is refused" with scenarios {
  with_tool(() => {
    consume(first_post)
    lose("feeds-01")
    for command in ["status store", "run store", "run store"] {
      expect run_command(command) == refusal("the store at store is missing feeds-01")
    }

    expect run_command("feed store bob") == missing("feeds-01")
  })
}

test "a feed or a page that links to a lost shared list is refused" with scenarios {
  with_tool(() => {
    consume(first_post, "--popular 1")
    lose("shared")
    expect run_command(each("feed store bob", "feed store bob --limit 1")) == missing("shared")
  })
}

test "a store that has lost its journal is refused" with scenarios {
  with_tool(() => {
    consume(first_post)
    lose("journal")
    expect run_command("run store", input: lines([delete("p")]))
      == refusal("the store at store is missing journal")
  })
}

// Settles the events and loses the parts. Returns the readers whose feeds are refused for lack of
// the shared lists.
fn expect_refused_after(events: [Action], losses: [(Part, Loss)]) -> List<Person> {
  consume(events, "--popular 2")
  feeds_before = Person.all.map(reader => run_command("feed store {reader.name}"))
  for (part, how) in losses { lose(part_name(part), how) }

  var lost = losses.map(((part, _)) => part).sorted().map(part => part_name(part))
  lost.dedup()
  listing = store_listing()
  for command in ["status store", "run store", "run store"] {
    expect run_command(command, input: lines(events + [delete("p")]))
      == refusal("the store at store is missing {lost.join(", ")}")
  }

  expect store_listing() == listing
  var without_lists = List<Person>()
  for index, reader in Person.all {
    shown = run_command("feed store {reader.name}")
    if lost.has(home_shard(reader.name)) {
      expect shown == missing(home_shard(reader.name))
    } else if shown != feeds_before[index] {
      expect lost.has("shared") and shown == missing("shared")
      without_lists.push(reader)
    }
  }

  without_lists
}

test "whichever parts a store loses, it's refused and left alone, and no feed is made up" (
  steps: List<Step>,
  losses: [(Part, Loss); 2],
) with scenarios {
  with_tool(() => { _ = expect_refused_after(drawn(steps), losses) })
}

// Drawn steps seldom make a link, and drawn losses seldom take the list that it leads to as well.
test "however the shared lists are lost, just the feeds that link to one are refused"
    with scenarios {
  with_tool(() => {
    events = first_post
      + [follow("cy", "ann"), post("q", "ann", 2), follow("ann", "bob"), post("r", "bob", 3)]
    expect expect_refused_after(events, [(1, each(Loss.all))]) == [:bob, :cy]
  })
}

test "a worker doesn't say that it has settled if a part was lost while it ran" (
  part: Part,
  how: Loss,
) with scenarios {
  with_tool(() => {
    running = start_command("run store")
    running.type_text(lines(first_post))
    scenarios.wait(1s)
    lose(part_name(part), how)
    running.close_input()
    expect running.wait_for_exit(1m) == 3
    expect not running.stderr().contains("settled") and running.stderr().contains(part_name(part))
    expect run_command("run store") == refusal("the store at store is missing {part_name(part)}")
  })
}

test "a store can be read while its first run creates it" with scenarios {
  set_time_limit(120s)
  with_tool(() => {
    read = each("status store", "feed store bob")
    (paused, other) = each(("run store", read), (read, "run store"))
    scenarios.check_concurrent(paused, other)
  })
}

test "a damaged shard is named to its own readers, and the others are served" with scenarios {
  with_tool(() => {
    events = first_post + [follow("cy", "ann"), post("q", "ann", 2)]
    consume(events, each("", "--popular 2 --compact"))
    overwrite("feeds-01", "damaged\n")
    expect run_command("feed store bob") == damaged("feeds-01")
    expect_feed_of("cy", events)
  })
}

test "run names a damaged shard, and not the journal" with scenarios {
  with_tool(() => {
    consume(first_post)
    consume(first_post + [post("q", "ann", 2)])
    harm("feeds-01", :flipped(40))
    for command in ["feed store bob", "run store"] {
      expect run_command(command) == damaged("feeds-01")
    }
  })
}

test "whichever part is harmed, and however, a refusal names that part and no other"
    with scenarios {
  part = each("journal", "shared", "feeds-01")
  how = each(Harm.flipped(2), :flipped(20), :flipped(40), :cut_short, :overwritten, :made_a_folder)
  with_tool(() => {
    events = first_post + [post("q", "ann", 2), post("r", "ann", 3, mentions: ["bob"])]
    for count in 2..=4 { consume(events[..count], "--popular 1") }

    harm(part, how)
    read = run_command(if part == "journal" { "status store" } else { "feed store bob" })
    ran = run_command("run store")
    expect ran.exit_code == 3
    if read == damaged(part) { expect ran == read }
    for result in [read, ran].filter(result => result.exit_code != 0) {
      names = List.filled_by(part_count, n => part_name(n))
      expect names.filter(name => result.stderr.contains(name)) == [part]
      expect not result.stderr.contains("stet")
    }
  })
}
