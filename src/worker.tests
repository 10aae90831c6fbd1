import bytes
import system { FakeDisk }
import ./feeds { Feed, Item, Write, empty_tip }
import ./model { Step, Timeline }
import ./store { Loaded }
import ./views

with Fs, Disk, FileInfo, FileControl = FakeDisk.new()

// Bob follows Ann, who makes 50 posts.
fn save_events() {
  var text = `{"seq":1,"type":"follow","reader":"bob","author":"ann"}` + "\n"
  for seq in 2..=51 {
    text.add("\{\"seq\":{seq},\"type\":\"post\",\"id\":\"p{seq}\",")
    text.add(`"author":"ann","at":"2027-01-06T10:00:00Z","text":""}` + "\n")
  }

  io.save("events", text)
}

fn run_with_small_backlog() -> Summary {
  policy = Policy { popular_at: 9, backfill: 0 }
  run(Settings { folder: "store", input: "events", policy, chunk_size: 2, max_backlog: 3 })
}

test "events wait while the backlog is full, and a drain leaves them for the next run" (
  milliseconds: u8,
) {
  save_events()
  first = tasks.cancel_when(
    () => run_with_small_backlog(),
    () => { _ = tasks.sleep(1ms * Int(milliseconds)) },
  )
  expect first.unfinished <= 3 and first.input_problem is none

  second = run_with_small_backlog()
  expect second
    == Summary { consumed: 51, unfinished: 0, repeats: first.consumed, input_problem: none }
  expect views.read("store", "bob").posts.size == 50
}

test "a run waits for a compaction that's due or was asked for, but only until it's drained" {
  must_compact = each(false, true)
  policy = Policy { popular_at: 9, backfill: 0 }
  settings = Settings { folder: "store", input: none, policy, chunk_size: 2, must_compact }
  var (log, _, shards) = open_store("store")
  if not must_compact {
    shards[1].log.set_checkpoint_size(1)
    with wal.Wal = edit shards[1].log { _ = wal.write(bytes.encode(Chunk { writes: [] })) }
  }

  // With no permits, a compaction goes on for as long as it's waited for.
  with wal.Wal = edit log,
      Journal = OpenJournal {},
      Work = State {
        ..State.new(Planner.new(), shards.map(shard => shard.tip)),
        is_stopping: true,
      },
      store.Compactions = semaphore.Semaphore.new(0) {
    started = Clock.monotonic()
    _ = tasks.within(
      1m,
      () => tasks.all(
        () => {
          write_shard(settings, 1, edit shards[1])
          expect 10s <= Clock.monotonic() - started < 11s
        },
        () => tasks.limit_waits(10s, drain_when_canceled),
      ),
    )
  }
}

// The worker's state and the store, with each thing that can happen to them as a step of its own.
// horizons.tests reads pages between those steps.
pub type Rig {
  pub readonly timeline: Timeline = Timeline.new(1),
  state: State = State.new(Planner.new(), List.filled(shard_count, empty_tip)),
  journaled: Planner = Planner.new(),
  logs: List<List<Chunk>> = List.filled(shard_count, []),
  under_way: Map<Int, Chunk> = Map(),
}

pub fn Rig.new() -> Rig { Rig {} }

// This also sends again the events that a crash lost.
pub fn Rig.consume(edit self, steps: [Step]) {
  for step in steps { _ = @timeline.add(step) }
  for action in @timeline.actions[@state.consumed()..] {
    event = Event { seq: @state.consumed() + 1, action }
    @state.consume(event, Policy { popular_at: 3, backfill: 1 })
  }
}

pub fn Rig.load(self, shard: Shard, is_needed: fn(Feed) -> Bool) -> Loaded {
  var loaded = Loaded {}
  for chunk in @logs[shard] { loaded.add(chunk, is_needed) }
  loaded
}

fn Rig.tip(self, shard: Shard) -> Tip { @logs[shard].last()?.tip() else empty_tip }

// Takes, stores or confirms a chunk. Returns false if the shard has nothing to do.
pub fn Rig.advance(edit self, shard: Shard, size: Int) -> Bool {
  chunk = @under_way.get(shard) else {
    task = @state.next_task(shard, size, @tip(shard).stamp.number + 1)
    some(:write(taken)) = task else return false
    @under_way[shard] = taken
    return true
  }

  if @tip(shard).stamp != chunk.stamp {
    @journaled = @state.planner
    @logs[shard].push(chunk)
  } else {
    _ = @state.confirm(shard, chunk)
    _ = @under_way.swap_remove(shard)
  }

  true
}

pub fn Rig.settle(edit self) {
  @consume([])
  for shard in 0..shard_count {
    while @advance(shard, 99) {}
  }
}

pub fn Rig.crash(edit self) {
  @under_way.clear()
  @state = State.new(@journaled, List.filled_by(shard_count, shard => @tip(shard)))
}

pub fn Rig.restart(edit self) {
  @journaled = @state.planner
  @crash()
}

pub fn Rig.compact(edit self, shard: Shard) {
  Loaded { contents, tip, .. } = @load(shard, _ => true)
  writes = contents.slots.map((slot, content) => Write { slot, content })
  @logs[shard] = [Chunk { ..tip, writes }]
}

// Leaves the store as a version that wrote no horizons would have.
pub fn Rig.downgrade(edit self) {
  for edit log in @logs {
    for edit chunk in log { chunk.horizons = [] }
  }

  @crash()
}

// Returns the posts and links that have yet to be written somewhere.
pub fn Rig.unfinished(self) -> List<Item> { @state.planner.backlog.count_by_item().keys() }
