// What the journal and the store's shards have in common. Each is a write-ahead log, in a folder of
// its own inside the store's.
import error
import io
import system
import tasks
import server/wal
import ./feeds { Shard, shared_shard }

// A log's name is also that of its folder, and the one that messages give.
pub const journal_name = "journal"

pub fn shard_name(shard: Shard) -> Text {
  if shard == shared_shard { "shared" } else { "feeds-{shard.zero_pad(2)}" }
}

pub fn has_folder(root: Path, name: Str) -> Bool { size_of("{root}/{name}") is not none }

// A log is two files, and one of them may be empty.
pub fn exists(root: Path, name: Str) -> Bool {
  first = size_of("{root}/{name}/{name}.0") else return false
  second = size_of("{root}/{name}/{name}.1") else return false
  first > 0 or second > 0
}

fn size_of(path: Path) -> Int? {
  stat = io.stat(path) catch e { fail error.other("{e}") }
  stat?.size
}

fn missing(name: Str) -> error.Error {
  error.with_subject(error.failed("this part of the store is missing", :missing, :app), name)
}

pub fn damaged(name: Str) -> error.Error {
  error.with_subject(error.failed("this part of the store is damaged", :damaged, :app), name)
}

// Rewords one of the library's failures, which call every log "the journal".
fn blame(name: Str, failure: error.Error) -> error.Error {
  match failure.cause {
    :missing => missing(name)
    :damaged => damaged(name)
    :busy if name == journal_name => failure  // It's right to say that another worker has it.
    else => {
      detail =
        failure.operator_message().trim_prefix("{name}: ").replace("the journal", "this part")
      error.other("{system.unquoted_line("{name}: {detail}")}")
    }
  }
}

// This creates the log if it's missing, so first make sure that it hasn't been lost.
pub fn open(root: Path, name: Str, replay: fn([u8]) -> Bool) -> wal.Writer {
  folder: Path = "{root}/{name}"

  // This syncs the folders' names, which a run that was killed may have left undone.
  for each in [root, folder] {
    io.make_folders(each) catch e { fail error.other("{e}") }
  }

  // A writer warns if it had to create its log, which is no news here.
  is_new = not exists(root, name)
  {
    if is_new { _ = wal.open(folder, name, _ => true) }
    wal.open(folder, name, replay)
  } catch e {
    fail blame(name, e)
  }
}

// Syncs and compacts the log that `Wal` provides, until the task is canceled.
pub fn maintain(
  dump: concurrent fn(wal.Checkpoint) -> Bool,
  can_replay: concurrent fn([u8]) -> Bool,
) {
  tasks.cancel_when(() => wal.run_writer(dump, can_replay), compact_hourly)
}

// This is what erases deleted text. The writer's own timer isn't enough, since it overlooks what
// earlier runs wrote, and what's written while it's starting. It only returns once it's canceled.
fn compact_hourly() {
  var compacted_through: Int? = none
  while tasks.sleep(1h) is :woke {
    latest = wal.last_seq()
    if compacted_through != latest and wal.checkpoint_now() { compacted_through = latest }
  }
}

// Replays a log over a copy of `empty`, even while a worker is writing it.
pub fn read<T: Copy>(root: Path, name: Str, empty: T, replay: fn(edit T, [u8]) -> Bool) -> T {
  loop {
    if not exists(root, name) { fail missing(name) }

    var state = copy empty
    wal.read("{root}/{name}", name, record => replay(edit state, record)) catch e {
      // The worker compacted the log during the read.
      if e.cause is :busy and tasks.sleep(10ms) is :woke { continue }
      fail blame(name, e)
    }

    return state
  }
}
