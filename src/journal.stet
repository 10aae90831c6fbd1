// The worker's own log, of the events that it has consumed and the slots that it has settled.
import bytes { Bytes }
import error
import server/wal
import ./community { Policy }
import ./events { Event }
import ./feeds { Shard, Slot }
import ./logs
import ./planner { Planner }

// An event keeps the policy that it was consumed under. Replaying it under another could share a
// post whose copies are already in the store, and nothing would ever remove those.
pub type Record =
  | snapshot(Planner)
  | consumed(Event, Policy)
  | stored(Shard, number: Int, settled: List<Slot>)  // This is a chunk that has been confirmed.
  | settled(List<Slot>)  // The first version wrote this in place of `:stored`.
  | whole  // Every shard has been created.

Record is Bytes { is_saved = true }

// What the journal says. `was_whole` is false if the store's first run may have been cut short
// before it created every shard.
pub data Replayed { planner: Planner = Planner.new(), was_whole: Bool = false }

// Returns the log, and what it says. While it's open, no other worker can start.
pub fn open(folder: Path) -> (wal.Writer, Replayed) {
  var replayed = Replayed {}
  log = logs.open(folder, logs.journal_name, record => replay(edit replayed, record))
  (log, replayed)
}

// This may be called while a worker is running.
pub fn read(folder: Path) -> Replayed { logs.read(folder, logs.journal_name, Replayed {}, replay) }

fn replay(edit replayed: Replayed, encoded: [u8]) -> Bool {
  record = bytes.try_decode<Record>(encoded) else return false

  // The first version had no `:whole`, and consumed events while it was creating the shards.
  if record is not :consumed(_, _) { replayed.was_whole = true }

  edit planner = replayed.planner
  match take record {
    :snapshot(saved) => planner = saved
    :consumed(event, policy) => {
      if event.seq - 1 != planner.community.consumed { return false }
      planner.consume(event, policy)
    }
    :stored(shard, number, slots) => {
      planner.note_stored(shard, number)
      planner.confirm(slots)
    }
    :settled(slots) => planner.confirm(slots)
    :whole => {}
  }

  true
}

// This is a port so that a shard's writer, which has a log of its own, can reach this one too.
pub port Journal {
  // Make the same change to the planner with no wait in between, or a snapshot could leave it out.
  add(record: Record) fails error.Error
  wait_synced() within forever -> Bool
}

// It uses the log that `Wal` provides around it.
pub data OpenJournal {}

pub OpenJournal is Journal {
  fn add(self, record: Record) fails error.Error {
    _ = wal.write(bytes.encode(record)) catch e {
      fail error.other("can't write to the journal: {e}")
    }
  }

  fn wait_synced(self) -> Journal.wait_synced {
    claim if result is :ok(true) { wal.wait_synced returned true }
    claim before wal.wait_synced(awaited) {
      last wal.last_seq returned latest and awaited == latest
    }

    :ok(wal.wait_synced(wal.last_seq()))
  }
}

// Waits until all that has been added would survive a power cut.
pub fn sync() {
  if Journal.wait_synced() is not :ok(true) { fail error.other("can't sync the journal") }
}

// Syncs the log and replaces it with snapshots, until the task is canceled.
pub fn maintain(current: concurrent fn() -> Planner) {
  logs.maintain(
    checkpoint => {
      checkpoint.put(bytes.encode(Record.snapshot(current())))
      true
    },
    record => bytes.try_decode<Record>(record) is not none,
  )
}
