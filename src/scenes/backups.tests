// A part that's put back from an older copy is refused, unless it lacks nothing.
import server/scenarios { CommandResult, run_command, start_command }
import ../events { Action }
import ../main { with_tool }
import ../model { Person, Step }
import ./helpers/commands { consume, consumed_count, expect_feeds_of, refusal, settled, status }
import ./helpers/files { back_up, home_shard, lose, put_back, store_listing }
import ./helpers/first_version { write_first_version_store, write_unsettled_journal }
import ./helpers/input {
  delete, drawn, first_half, first_post, follow, lines, post, second_half, visit,
}

const bobs_shard_is_behind: CommandResult =
  refusal("the store at store lacks writes to feeds-01 that its journal counts as done")

test "a shard that's put back from before a deletion is refused" with scenarios {
  with_tool(() => {
    if each(true, false) { write_first_version_store() } else { consume(first_post) }
    older = back_up("feeds-01")
    consume([delete("p")], first: 3)
    latest = back_up("feeds-01")
    put_back("feeds-01", older)
    for _ in 0..2 {
      expect run_command("run store", input: lines([visit("bob")], first: 4))
        == bobs_shard_is_behind
    }

    put_back("feeds-01", latest)
    expect run_command("run store") == settled(3)
  })
}

test "a journal that's put back from before a post is refused" with scenarios {
  with_tool(() => {
    consume(first_post[..1])
    older = back_up("journal")
    consume(first_post)
    put_back("journal", older)
    expect run_command("run store", input: lines([delete("p")], first: 2))
      == refusal("the store at store has a journal that's older than feeds-01")
  })
}

test "a shard with a chunk that the journal never counted opens, but not after a later chunk"
    with scenarios {
  with_tool(() => {
    consume(first_post)

    // This is what a kill leaves, between storing the chunk and confirming it.
    lose("journal")
    write_unsettled_journal()
    older = back_up("feeds-01")
    consume([delete("p")], first: 3)
    put_back("feeds-01", older)
    expect run_command("run store") == bobs_shard_is_behind
  })
}

// Runs the worker on all of the events, and perhaps for long enough to compact every log.
fn run_for_a_while(events: [Action], is_long: Bool) {
  running = start_command("run store --popular 2 --chunk 2")
  running.type_text(lines(events))
  if is_long { scenarios.wait(61m) }
  running.close_input()
  expect running.wait_for_exit(1m) == 0
}

test "an older copy of a shard opens if it lacks nothing, even if the shard was compacted since"
    with scenarios {
  with_tool(() => {
    events = first_post + [follow("cy", "bob"), post("q", "bob", 1)]
    run_for_a_while(first_post, is_long: each(false, true))
    backup = back_up("feeds-01")
    run_for_a_while(events, is_long: true)
    put_back("feeds-01", backup)
    run_for_a_while(events, is_long: false)
    expect_feeds_of(events)
  })
}

type Restored = whole_store | journal | shared_lists | home(Person)

fn Restored.prefix(self) -> Text {
  match self {
    :whole_store => ""
    :journal => "journal"
    :shared_lists => "shared"
    :home(reader) => home_shard(reader.name)
  }
}

fn store_paths() -> List<Text> { store_listing().map(entry => entry.path) }

test "whatever is put back from an older copy, the worker refuses it or settles the right feeds" (
  earlier: List<Step>,
  later: List<Step>,
  are_long: (Bool, Bool),
  restored: Restored,
) with scenarios {
  set_time_limit(120s)
  with_tool(() => {
    // The fixed events make sure that most parts change after the copy.
    history = first_half + drawn(earlier + later) + second_half
    run_for_a_while(first_half + drawn(earlier), are_long.0)
    backup = back_up(restored.prefix())
    run_for_a_while(history, are_long.1)
    put_back(restored.prefix(), backup)

    (status_before, paths_before) = (status(), store_paths())
    events = history[..consumed_count()] + [visit("bob")]
    result = run_command("run store", input: lines(events))
    if result.exit_code == 0 or restored is :whole_store {
      expect result.exit_code == 0
      expect_feeds_of(events)
    } else {
      expect result.exit_code == 3 and result.stderr.contains(restored.prefix())
      expect status() == status_before and store_paths() == paths_before
    }
  })
}
