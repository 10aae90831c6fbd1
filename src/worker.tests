import bytes
import system { FakeDisk }

with Fs, Disk, FileInfo, FileControl = FakeDisk.new()

// Bob follows Ann, who makes 50 posts.
fn save_events() {
  var text = `{"seq":1,"type":"follow","reader":"bob","author":"ann"}` + "\n"
  for seq in 2..=51 {
    text.add("\{\"seq\":{seq},\"type\":\"post\",\"id\":\"p{seq}\",")
    text.add(`"author":"ann","at":"2027-01-06T10:00:00Z","text":""}` + "\n")
  }

  io.save("events", text)
}

fn run_with_small_backlog() -> Summary {
  policy = Policy { popular_at: 9, backfill: 0 }
  run(Settings { folder: "store", input: "events", policy, chunk_size: 2, max_backlog: 3 })
}

test "events wait while the backlog is full, and a drain leaves them for the next run" (
  milliseconds: u8,
) {
  save_events()
  first = tasks.cancel_when(
    () => run_with_small_backlog(),
    () => { _ = tasks.sleep(1ms * Int(milliseconds)) },
  )
  expect first.unfinished <= 3 and first.input_problem is none

  second = run_with_small_backlog()
  expect second
    == Summary { consumed: 51, unfinished: 0, repeats: first.consumed, input_problem: none }
  expect store.read_feed("store", "bob").size == 50
}

test "a run waits for a compaction that's due or was asked for, but only until it's drained" {
  must_compact = each(false, true)
  policy = Policy { popular_at: 9, backfill: 0 }
  settings = Settings { folder: "store", input: none, policy, chunk_size: 2, must_compact }
  var (log, _, shards) = open_store("store")
  if not must_compact {
    shards[1].log.set_checkpoint_size(1)
    with wal.Wal = edit shards[1].log { _ = wal.write(bytes.encode(Chunk { writes: [] })) }
  }

  // With no permits, a compaction goes on for as long as it's waited for.
  with wal.Wal = edit log,
      Journal = OpenJournal {},
      Work = State { planner: Planner.new(), is_stopping: true },
      store.Compactions = semaphore.Semaphore.new(0) {
    started = Clock.monotonic()
    _ = tasks.within(
      1m,
      () => tasks.all(
        () => {
          write_shard(settings, 1, edit shards[1])
          expect 10s <= Clock.monotonic() - started < 11s
        },
        () => tasks.limit_waits(10s, hurry_when_canceled),
      ),
    )
  }
}
