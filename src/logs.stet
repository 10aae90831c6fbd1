// What the journal and the store's shards have in common. Each is a write-ahead log, in a folder of
// its own inside the store's.
import error
import io
import tasks
import server/wal

// The store's folder. `is_new` is true if it had nothing in it when this run began.
pub data Root { path: Path, is_new: Bool }

pub fn Root.at(path: Path) -> Root {
  names = io.list_names(path) catch io.Error { reason: :missing, .. } { [] }
  Root { path, is_new: names.is_empty() }
}

pub fn open(root: Root, name: Str, replay: fn([u8]) -> Bool) -> wal.Writer {
  folder: Path = "{root.path}/{name}"

  // This syncs the folders' names, which a run that was killed may have left undone.
  for each in [root.path, folder] {
    io.make_folders(each) catch e { fail error.other("{e}") }
  }

  // A writer warns if it had to create its log, which is only news in an existing store.
  if root.is_new { _ = wal.open(folder, name, _ => true) }
  wal.open(folder, name, replay)
}

// Syncs and compacts the log that `Wal` provides, until the task is canceled.
pub fn maintain(
  dump: concurrent fn(wal.Checkpoint) -> Bool,
  can_replay: concurrent fn([u8]) -> Bool,
) {
  tasks.cancel_when(() => wal.run_writer(dump, can_replay), compact_hourly)
}

// This is what erases deleted text. The writer's own timer isn't enough, since it overlooks what
// earlier runs wrote, and what's written while it's starting. It only returns once it's canceled.
fn compact_hourly() {
  var compacted_through: Int? = none
  while tasks.sleep(1h) is :woke {
    latest = wal.last_seq()
    if compacted_through != latest and wal.checkpoint_now() { compacted_through = latest }
  }
}

// Closing a log abandons its compaction, so a log that only had short runs would grow forever.
pub fn finish_compaction() {
  if wal.is_checkpoint_due() { _ = wal.checkpoint_now() }
}

// Replays a log over a copy of `empty`, even while a worker is writing it.
pub fn read<T: Copy>(root: Path, name: Str, empty: T, replay: fn(edit T, [u8]) -> Bool) -> T {
  loop {
    var state = copy empty
    wal.read("{root}/{name}", name, record => replay(edit state, record)) catch e {
      // The worker compacted the log during the read.
      if e.cause is :busy and tasks.sleep(10ms) is :woke { continue }
      if e.cause is :missing {
        fail error.other("there's no feed store at {root.display()}")
      }

      fail e
    }

    return state
  }
}
