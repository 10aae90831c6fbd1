import system { FakeDisk }

with Fs, Disk, FileInfo, FileControl = FakeDisk.new()

// Bob follows Ann, who makes 50 posts.
fn save_events() {
  var text = `{"seq":1,"type":"follow","reader":"bob","author":"ann"}` + "\n"
  for seq in 2..=51 {
    text.add("\{\"seq\":{seq},\"type\":\"post\",\"id\":\"p{seq}\",")
    text.add(`"author":"ann","at":"2027-01-06T10:00:00Z","text":""}` + "\n")
  }

  io.save("events", text)
}

fn run_with_small_backlog() -> Summary {
  policy = Policy { popular_at: 9, backfill: 0 }
  run(Settings { folder: "store", input: "events", policy, chunk_size: 2, max_backlog: 3 })
}

test "events wait while the backlog is full, and a drain leaves them for the next run" (
  milliseconds: u8,
) {
  save_events()
  first = tasks.cancel_when(
    () => run_with_small_backlog(),
    () => { _ = tasks.sleep(1ms * Int(milliseconds)) },
  )
  expect first.unfinished <= 3 and first.input_problem is none

  second = run_with_small_backlog()
  expect second
    == Summary { consumed: 51, unfinished: 0, repeats: first.consumed, input_problem: none }
  expect store.read_feed("store", "bob").size == 50
}
