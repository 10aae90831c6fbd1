// Compaction erases deleted and replaced text from the store's files, hourly or on --compact.
import sim
import server/scenarios { becomes_true, count_files_containing, run_command, start_command }
import ../events { Action }
import ../main { with_tool }
import ../model { Model, Person, Step }
import ./helpers/commands { bad_input, consume, expect_feeds_of, settled, status }
import ./helpers/crowd { crowd_feeds, post_to_crowd }
import ./helpers/files { parts_with }
import ./helpers/input {
  block, delete, drawn, first_half, first_post, follow, lines, post, revise, second_half, unfollow,
  visit,
}
import ./helpers/stops { interrupt }

// Makes each text name its post, so that it can be found on the disk.
fn marked(take events: List<Action>) -> List<Action> {
  for edit event in events {
    match edit event {
      :post(new) => new.text = "words of {new.id} {new.text}"
      :revise(revision) => revision.text = "words of {revision.id} {revision.text}"
      else => {}
    }
  }

  events
}

test "a running worker erases deleted text from the disk, and restarts from its snapshot"
    with scenarios {
  with_tool(() => {
    events = first_post + [revise("p", "a secret"), post("q", "ann", 2), delete("p")]
    running = start_command("run store")
    running.type_text(lines(events[..4]))
    scenarios.wait(1s)
    running.type_text(lines(events))
    scenarios.wait(1s)
    expect count_files_containing("a secret") == 2
    scenarios.wait(2h)
    expect count_files_containing("a secret") == 0

    running.signal(:kill)
    all_events = events + [follow("cy", "ann"), post("p", "ann", 1)]
    consume(all_events)
    expect_feeds_of(all_events)
  })
}

test "deleted text is erased even if the deletion is the first thing that a run does"
    with scenarios {
  with_tool(() => {
    consume([
      each(visit("bob"), follow("bob", "ann")),
      post("p", "ann", 1),
      revise("p", "a secret"),
    ])
    running = start_command("run store")
    running.type_text(lines([delete("p")], first: 4))
    scenarios.wait(2h)
    expect count_files_containing("a secret") == 0
  })
}

test "deleted text is erased from a feed that lost the post in an earlier run" with scenarios {
  with_tool(() => {
    events = first_post + [revise("p", "a secret"), unfollow("bob", "ann"), delete("p")]
    for count in [3, 4] { consume(events[..count]) }

    running = start_command("run store")
    running.type_text(lines(events))
    scenarios.wait(2h)
    expect count_files_containing("a secret") == 0
  })
}

test "no file has a deleted post's text after an hour's running, whatever earlier runs did" (
  short_runs: [List<Step>; 2],
  long_run: [(List<Step>, u8); 2],
) with scenarios {
  set_time_limit(120s)
  with_tool(() => {
    var history = List<Step>()
    for steps in short_runs {
      consume(marked(drawn(steps)), "--popular 2", first: history.size + 1)
      history.extend(steps)
    }

    running = start_command("run store --popular 2")
    for (steps, minutes_before) in long_run {
      scenarios.wait(1m * Int(minutes_before))
      running.type_text(lines(marked(drawn(steps)), first: history.size + 1))
      history.extend(steps)
    }

    scenarios.wait(61m)
    for step in history {
      if step is :delete(id) { expect count_files_containing("words of {id} ") == 0 }
    }
  })
}

test "whatever fails while the logs are compacted, later deletions and blocks catch every copy"
    with scenarios {
  set_time_limit(120s)
  with_tool(() => {
    events = first_half + second_half
    running = start_command("run store --popular 2")
    running.type_text(lines(events))
    scenarios.wait(1s)
    simulate(() => scenarios.wait(2h))
    scenarios.power_loss()
    expect_feeds_of(events)

    later = [delete("r"), delete("t"), block("bob", "ann")]
    consume(later, first: events.size + 1)
    expect_feeds_of(events + later)
  })
}

// With a threshold of 2, Ann's first two posts are copied, and her third is shared.
const corrections: List<Action> = [
  follow("bob", "ann"),
  post("p", "ann", 1, "Copied"),
  post("q", "ann", 2, "Secret"),
  follow("cy", "ann"),
  post("r", "ann", 3, "Helo"),
  revise("r", "Shared"),
  delete("q"),
]

test "--compact erases the text that its own run deleted or replaced" with scenarios {
  with_tool(() => {
    expect run_command("run store --popular 2 --compact", input: lines(corrections)) == settled(7)
    for text in ["Secret", "Helo"] { expect count_files_containing(text) == 0 }
    expect_feeds_of(corrections)
  })
}

test "--compact erases deleted text even after a bad event" with scenarios {
  with_tool(() => {
    consume(corrections, "--popular 2 --compact")
    input = lines([delete("p")], first: 8) + lines([delete("r")], first: 10)
    expect run_command("run store --compact", input: input)
      == bad_input(8, "line 2: expected event 9, but got 10")
    expect count_files_containing("Copied") == 0
    expect status() == `{"consumed":8,"unfinished":[]}`
    expect_feeds_of(corrections + [delete("p")])
  })
}

test "--compact with no events erases what earlier runs left, and changes no feed" (
  runs: [List<Step>; 2],
) with scenarios {
  set_time_limit(120s)
  with_tool(() => {
    var history = List<Action>()
    for events in [first_half + drawn(runs[0]), second_half + drawn(runs[1])] {
      consume(marked(events), "--popular 2", first: history.size + 1)
      history.append(marked(events))
    }

    reads = Person.all.map(reader => "feed store {reader.name}") + ["status store"]
    shown = reads.map(read => run_command(read))
    expect count_files_containing("words of p ") > 0
    consume([], "--compact")
    expect reads.map(read => run_command(read)) == shown

    var model = Model.new(20)
    for event in history { model.apply(event) }
    for event in history {
      (id, text) = match event {
        :post(new) => (new.id, new.text)
        :revise(revision) => (revision.id, revision.text)
        else => continue
      }

      if model.text_of(id) != text { expect count_files_containing(text) == 0 }
    }
  })
}

test "whatever fails during --compact, it exits with 0 only if the text is gone, and can be rerun"
    with scenarios {
  set_time_limit(120s)
  with_tool(() => {
    events = first_half + [revise("p", "a secret")] + second_half
    consume(events[..5], "--popular 2")
    result = simulate(() => run_command("run store --popular 2 --compact", input: lines(events)))
    if result.exit_code != 0 { consume(events, "--compact") }

    expect count_files_containing("a secret") == 0
    scenarios.power_loss()
    consume([])
    expect_feeds_of(events)
  })
}

test "--compact exits with 3 if there's no room to finish, even after a bad event" with scenarios {
  with_tool(() => {
    consume(first_post + [revise("p", "a secret"), delete("p")])
    running = start_command("run store --compact")
    scenarios.wait(1s)
    scenarios.set_disk_fault(:full)
    running.type_text(each("", "nonsense\n"))
    running.close_input()
    expect running.wait_for_exit(1m) == 3
    expect running.stderr().contains("fanout: can't compact ")
    expect not running.stderr().contains("settled")

    scenarios.set_disk_fault(:ok)
    consume([], "--compact")
    expect count_files_containing("a secret") == 0
  })
}

test "a drain cuts --compact short, and the next one finishes it" with scenarios {
  with_tool(() => {
    sim.set_max_delay(0ms)
    consume(post_to_crowd() + [revise("p", "a secret")])
    running = start_command("run store --compact")
    running.type_text(lines([revise("p", "edited")], first: 67))
    scenarios.wait(1s)
    count_before = parts_with("a secret").size
    scenarios.set_disk_fault(:slow(1s))
    running.close_input()
    expect becomes_true(5m, () => parts_with("a secret").size < count_before)
    interrupt(running, :drain)

    // The journal is compacted last.
    expect parts_with("a secret").has("journal")

    consume([], "--compact")
    expect parts_with("a secret").is_empty() and crowd_feeds().all(shown => shown == "p")
  })
}
