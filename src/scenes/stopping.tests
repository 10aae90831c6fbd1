// Drains, kills, power cuts and a failing disk lose no work.
import server/scenarios { run_command, start_command }
import ../events { Action }
import ../main { with_tool }
import ./helpers/commands { consume, consumed_count, expect_feeds_of, refusal, settled, status }
import ./helpers/crowd { crowd_feeds, crowd_size, expect_active_readers_first, post_to_crowd }
import ./helpers/input { block, delete, first_half, first_post, lines, second_half }
import ./helpers/stops { drained_message, interrupt, start_slowly }

// Drains the worker while p is spreading, and returns how many feeds it has yet to reach.
fn half_spread_post() -> Int {
  running = start_slowly(post_to_crowd(), "--chunk 1")
  scenarios.wait(300ms)
  interrupt(running, :drain)

  left = crowd_feeds().count(shown => shown != "p")
  expect 0 < left < crowd_size and running.stderr() == drained_message(65, left)
  left
}

test "draining saves just how far a post has spread, and the next run finishes it" with scenarios {
  with_tool(() => {
    left = half_spread_post()
    scenarios.power_loss()
    expect status()
      == `{"consumed":65,"unfinished":[{"kind":"post","id":"p","feeds_left":` + "{left}}]}"

    consume([])
    expect crowd_feeds().all(shown => shown == "p")
    expect status() == `{"consumed":65,"unfinished":[]}`
  })
}

test "each shard serves its recently active readers first" with scenarios {
  with_tool(() => {
    _ = half_spread_post()
    expect_active_readers_first(before: "", after: "p")
  })
}

test "a deletion chases a post that an earlier run left half spread" with scenarios {
  with_tool(() => {
    _ = half_spread_post()
    consume([delete("p")], first: 66)
    expect crowd_feeds().all(shown => shown == "")
  })
}

test "an idle worker stops at a signal, and drops a line that it had only part of" with scenarios {
  with_tool(() => {
    running = start_command("run store")
    running.type_text(lines(first_post) + `{"seq":3,"ty`)
    scenarios.wait(1s)
    running.signal(:int)
    expect running.wait_for_exit(1s) == 130
    expect running.stderr() == settled(2).stderr
  })
}

// Runs the worker under a fault, settles what it's left with, and returns the events it consumed.
fn run_with_faults() -> List<Action> {
  options = "--popular 2 --chunk 2"
  consume(first_half, options)
  events = first_half + second_half
  result = simulate(() => run_command("run store {options}", input: lines(events)))
  scenarios.power_loss()
  if result.exit_code == 0 { expect_feeds_of(events) }

  // The threshold changes, to show that it doesn't matter to the events that are replayed.
  consume([], "--popular 1")
  consumed = consumed_count()
  expect consumed >= first_half.size
  copy events[..consumed]
}

test "whatever fails, the feeds settle to just the events that were consumed" with scenarios {
  set_time_limit(120s)
  with_tool(() => expect_feeds_of(run_with_faults()))
}

test "whatever fails, later deletions and blocks catch every copy" with scenarios {
  set_time_limit(120s)
  with_tool(() => {
    events = run_with_faults() + [delete("r"), delete("t"), block("bob", "ann")]
    consume(events)
    expect_feeds_of(events)
  })
}

test "whatever fails in a new store's first run, the next one finishes the work" with scenarios {
  set_time_limit(120s)
  with_tool(() => {
    _ = simulate(() => run_command("run store", input: lines(first_post)))
    for command in ["status store", "feed store bob"] {
      result = run_command(command)
      expect result.exit_code == 0 or result == refusal("there's no feed store at store")
    }

    consume(first_post)
    expect_feeds_of(first_post)
  })
}

test "a store whose first run was killed survives a power cut after its second" with scenarios {
  with_tool(() => {
    faults = "crash(Disk.sync_yielding, 2), power_loss(end_of_command, 1)"
    _ = simulate(replay: faults, () => run_command("run store", input: lines(first_post)))
    consume(first_post)
    expect_feeds_of(first_post)
  })
}

test "a full disk stops the worker with an error, and loses nothing" with scenarios {
  with_tool(() => {
    running = start_command("run store")
    scenarios.wait(1s)
    scenarios.set_disk_fault(:full)
    running.type_text(lines(first_post))
    expect running.wait_for_exit(1m) == 3
    expect running.stderr().ends_with("fanout: can't write to the journal: the disk is full\n")

    scenarios.set_disk_fault(:ok)
    consume(first_post)
    expect_feeds_of(first_post)
  })
}
