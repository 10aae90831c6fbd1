// The worker. One task consumes events, while a task for each shard writes that shard's chunks.
import error
import io
import semaphore
import system
import tasks
import server/wal
import ./backlog
import ./community { Policy }
import ./events { Event }
import ./feeds { Chunk, Shard, Slot, Stamp, Tip, shard_count }
import ./horizons { Horizons }
import ./journal { Journal, OpenJournal }
import ./logs
import ./parts
import ./planner { Planner }
import ./store { OpenShard }

pub data Settings {
  folder: Path,
  input: Path?,  // None stands for standard input.
  policy: Policy,
  chunk_size: Int,
  must_compact: Bool = false,  // Once work has settled, compact every log, even if it isn't due.
  // Events wait in the input while this many slots are listed, which bounds the worker's memory.
  max_backlog: Int = 1_000_000,
}

pub data Summary { consumed: Int, unfinished: Int, repeats: Int, input_problem: Text? }

// A file's lines never have to be waited for, so the writers get a turn after this many.
const lines_per_turn = 256

const changed = tasks.Notify.new()

// Every run ends by stopping, but only a signal makes it drain. That may come after the intake has
// ended, while the writers are still compacting, so neither flag tells the other.
type State {
  planner: Planner,
  horizons: Horizons,
  is_stopping: Bool = false,  // The intake has ended, so the writers take no more chunks.
  is_draining: Bool = false,  // The run was canceled, so it waits for no compaction.
}

shared port Work = State {
  consumed,
  backlog_size,
  writes_left,
  has_room,
  consume,
  stop,
  begin_drain,
  has_begun_drain,
  next_task,
  confirm,
  snapshot,
}

type WriterTask = write(Chunk) | stop

fn State.new(take planner: Planner, tips: [Tip]) -> State {
  horizons = Horizons.resume(planner, tips)
  State { planner, horizons }
}

fn State.consumed(self) -> Int { @planner.community.consumed }

fn State.backlog_size(self) -> Int {
  claim (result == 0) == every slot: Slot { not @planner.backlog.has(slot) }

  proof backlog.is_empty_at_size_zero(@planner.backlog)
  @planner.backlog.size
}

fn State.writes_left(self) -> Int {
  claim (result == 0) == every slot: Slot { not @planner.backlog.has(slot) }

  @planner.backlog.count()
}

// Events also wait for an expiry's sweep, since a second one would list all of its slots at once.
fn State.has_room(self, max_backlog: Int) -> Bool {
  @planner.backlog.size < max_backlog and not @planner.backlog.is_sweeping()
}

fn State.snapshot(self) -> Planner {
  claim identical(result, @planner)

  @planner
}

fn State.consume(edit self, event: Event, policy: Policy) {
  claim @planner.community.consumed == event.seq
  claim identical(@planner.community, planner.applied((old @planner).community, event, policy))

  added = @planner.consume(event, policy)
  @horizons.note(event, added, @planner)
  changed.wake_all()
}

fn State.stop(edit self) {
  @is_stopping = true
  changed.wake_all()
}

fn State.begin_drain(edit self) {
  @is_draining = true
  changed.wake_all()
}

fn State.has_begun_drain(self) -> Bool { @is_draining }

// Returns none if the shard's writer has to wait. `number` is the one to give its next chunk.
fn State.next_task(edit self, shard: Shard, chunk_size: Int, number: Int) -> WriterTask? {
  claim (result is some(:stop)) == @is_stopping
  claim if result is some(:write(chunk)) { chunk.writes == @planner.next_chunk(shard, chunk_size) }
  claim if result is some(:write(chunk)) { chunk.stamp == Stamp { number, consumed: @consumed() } }
  claim if result is none and chunk_size > 0 {
    every slot: Slot {
      not (@planner.backlog.has(slot) and slot.feed.shard() == shard)
    }
  }

  if @is_stopping { return :stop }
  writes = @planner.next_chunk(shard, chunk_size)
  if writes.is_empty() { return none }
  stamp = Stamp { number, consumed: @consumed() }
  @horizons.begin_chunk(shard, stamp, writes, @planner.community.deleted)
  :write(Chunk { writes, stamp, horizons: @horizons.for_chunk(shard) })
}

// Returns the slots that the chunk has settled.
fn State.confirm(edit self, shard: Shard, chunk: Chunk) -> List<Slot> {
  claim @planner.chunks_stored(shard) == chunk.stamp.number
  claim every slot: Slot {
    result.has(slot)
      == ((old @planner).settled_by(chunk.writes).has(slot)
        and not (old @horizons).awaits_link(slot))
  }

  claim every slot: Slot {
    @planner.backlog.has(slot) == ((old @planner).backlog.has(slot) and not result.has(slot))
  }

  // A link that a follow overtook is written again even if it's right. A horizon may have been held
  // for it meanwhile, and only another chunk would release that.
  var settled = @planner.settled_by(chunk.writes)
  settled.retain(slot => not @horizons.awaits_link(slot))
  @planner.confirm(settled)
  @horizons.end_chunk(shard, chunk.writes.filter(write => @planner.backlog.has(write.slot)))
  @planner.note_stored(shard, chunk.stamp.number)
  changed.wake_all()
  settled
}

// Runs until the input has ended and every feed is right. If the task is canceled first, it drains:
// it takes no more events, finishes the chunks that are under way, and saves what's left to do.
// Even if it fails, no work is lost, since the next run carries on from the journal.
pub fn run(settings: Settings) -> Summary {
  claim never uses store.append except [write_chunks]
  claim never uses Work.confirm except [write_chunks]
  claim never uses Work.consume except [consume_lines]
  claim before logs.open(_, _, _) { parts.check returned _ }
  claim before run_intake(_) { parts.check_in_step returned _ }
  claim before run_writers(_, _) { parts.check_in_step returned _ }
  claim before summarize(_, _) { parts.check_whole returned _ }

  var (log, replayed, shards) = tasks.uncanceled(forever, () => open_store(settings.folder))
  was_whole = replayed.was_whole
  with wal.Wal = edit log,
      Journal = OpenJournal {},
      Work = State.new(take replayed.planner, shards.map(shard => shard.tip)) {
    if not was_whole { Journal.add(:whole) }
    (_, (repeats, input_problem)) = tasks.all(
      // A cancel mustn't cut a chunk short, so it's the intake that stops the writers.
      () => tasks.cancel_when(
        () => tasks.uncanceled(forever, () => run_writers(settings, edit shards)),
        drain_when_canceled,
      ),
      () => run_intake(settings),
    )

    // Only a write would have noticed a part that was removed during the run.
    parts.check_whole(settings.folder)
    summarize(repeats, input_problem)
  }
}

// Returns the journal's log, what it says, and the shards. It fails if a part is lost or out of
// date.
fn open_store(folder: Path) -> (wal.Writer, journal.Replayed, List<OpenShard>) {
  _ = parts.check(folder)
  (log, replayed) = journal.open(folder)
  shards = tasks.map_index(shard_count, shard => store.open(folder, shard))
  parts.check_in_step(folder, replayed.planner, shards.map(shard => shard.tip.stamp))
  (log, replayed, shards)
}

fn summarize(repeats: Int, input_problem: Text?) -> Summary {
  claim last Work.writes_left returned count and result.unfinished == count

  Summary { consumed: Work.consumed(), unfinished: Work.writes_left(), repeats, input_problem }
}

type BadInput { message: Text }

// The writers stop when this is dropped.
unique type Intake {} cleanup Work.stop()

// Returns how many events were repeats, and what was wrong with the input, if anything. It never
// goes past a bad or missing event, which might be a deletion or a block.
fn run_intake(settings: Settings) -> (Int, Text?) {
  _intake = Intake {}
  var repeats = 0, problem: Text? = none
  consume_lines(settings, edit repeats) catch failure {
    problem = match failure {
      BadInput(bad) => bad.message
      io.Error(e) => if e.reason is :canceled { none } else { "{e.unquoted()}" }
      error.Error(e) => fail e
    }
  }

  _ = changed.wait_until(forever, () => Work.backlog_size() == 0)
  (repeats, problem)
}

fn consume_lines(settings: Settings, edit repeats: Int) {
  claim before events.read_next(_, _) { events.read_next never failed }
  claim before events.read_next(_, count) { last Work.consumed returned seq and count == seq }
  claim before Work.consume(event, _) { last events.read_next returned read and read == event }
  claim before Work.consume(event, policy) {
    last Journal.add(record) returned _
      and record is :consumed(recorded, recorded_policy)
      and recorded == event
      and recorded_policy == policy
  }

  var input = io.reader_or_stdin(settings.input), line_number = 0
  while input.read_line() is some(line) {
    line_number += 1
    if line_number % lines_per_turn == 0 and not tasks.yield_now() { return }
    if line.trim().is_empty() { continue }

    next = events.read_next(line, Work.consumed()) catch refusal {
      fail BadInput { message: "line {line_number}: {refusal.reason}" }
    }

    event = next else {
      repeats += 1
      continue
    }

    if not changed.wait_until(forever, () => Work.has_room(settings.max_backlog)) { return }

    Journal.add(:consumed(event, settings.policy))
    Work.consume(event, settings.policy)
  }
}

fn run_writers(settings: Settings, edit shards: [OpenShard]) {
  tasks.cancel_when(
    () => {
      with store.Compactions = semaphore.Semaphore.new(1) {
        tasks.each(edit shards, (shard, edit opened) => write_shard(settings, shard, edit opened))
      }

      journal.sync()
      finish_compaction(settings, logs.journal_name)
    },
    () => journal.maintain(() => Work.snapshot()),
  )
}

fn write_shard(settings: Settings, shard: Shard, edit opened: OpenShard) {
  held = opened.tip.stamp.number
  with wal.Wal = edit opened.log {
    tasks.cancel_when(
      () => {
        write_chunks(shard, settings.chunk_size, held)
        finish_compaction(settings, logs.shard_name(shard))
      },
      () => store.maintain(settings.folder, shard),
    )
  }
}

// A drain doesn't wait for this.
fn finish_compaction(settings: Settings, log_name: Str) {
  claim if succeeds and settings.must_compact {
    wal.checkpoint_now returned true or Work.has_begun_drain returned true
  }

  // Closing a log abandons its compaction, so a log that only had short runs would grow forever.
  if Work.has_begun_drain() or not (settings.must_compact or wal.is_checkpoint_due()) { return }
  is_compacted = tasks.cancel_when(
    () => wal.checkpoint_now(),
    () => {
      _ = changed.wait_until(forever, () => Work.has_begun_drain())
    },
  )

  if settings.must_compact and not is_compacted and not Work.has_begun_drain() {
    fail error.other("can't compact {system.unquoted_line(log_name)}")
  }
}

fn drain_when_canceled() {
  _ = tasks.sleep(forever)
  Work.begin_drain()
}

// The numbers go on from the latest that the shard `held`, which the journal may not have counted.
fn write_chunks(shard: Shard, chunk_size: Int, held: Int) {
  claim before Work.next_task(asked, _, _) { asked == shard }
  claim before deliver(to, chunk) {
    to == shard and last next_task returned :ok(:write(taken)) and taken == chunk
  }

  claim never uses store.append except [deliver]
  claim never uses Work.confirm except [deliver]

  var number = held + 1
  while next_task(shard, chunk_size, number) is :ok(:write(chunk)) {
    deliver(shard, chunk)
    number += 1
  }
}

fn next_task(shard: Shard, chunk_size: Int, number: Int) -> tasks.Next<WriterTask> {
  changed.wait_for_item(() => Work.next_task(shard, chunk_size, number))
}

fn deliver(shard: Shard, chunk: Chunk) {
  // The store mustn't get ahead of the journal. After a power cut it could hold a post that the
  // worker had forgotten, and so could never delete.
  claim before store.append(_) { Journal.wait_synced returned :ok(true) }
  claim before Work.confirm(_, confirmed) { store.append(confirmed) returned _ }
  claim before store.append(stored) { stored == chunk }
  claim before Journal.add(record) {
    last Work.confirm returned settled and record == :stored(shard, chunk.stamp.number, settled)
  }

  claim if succeeds { Journal.add returned _ }

  journal.sync()
  store.append(chunk)
  Journal.add(:stored(shard, chunk.stamp.number, Work.confirm(shard, chunk)))
}
