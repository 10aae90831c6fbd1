// The worker's own log, of the events that it has consumed and the slots that it has settled.
import bytes { Bytes }
import error
import server/wal
import ./community { Policy }
import ./events { Event }
import ./feeds { Slot }
import ./logs
import ./planner { Planner }

// An event keeps the policy that it was consumed under. Replaying it under another could share a
// post whose copies are already in the store, and nothing would ever remove those.
pub type Record = snapshot(Planner) | consumed(Event, Policy) | settled(List<Slot>)

Record is Bytes { is_saved = true }

const log_name = "journal"

// Returns the log, and the planner that it describes. While it's open, no other worker can start.
pub fn open(root: logs.Root) -> (wal.Writer, Planner) {
  var planner = Planner.new()
  log = logs.open(root, log_name, record => replay(edit planner, record))
  (log, planner)
}

// This may be called while a worker is running.
pub fn read(folder: Path) -> Planner { logs.read(folder, log_name, Planner.new(), replay) }

fn replay(edit planner: Planner, record: [u8]) -> Bool {
  match take (bytes.try_decode<Record>(record) else return false) {
    :snapshot(saved) => planner = saved
    :consumed(event, policy) => {
      if event.seq - 1 != planner.community.consumed { return false }
      planner.consume(event, policy)
    }
    :settled(slots) => planner.confirm(slots)
  }

  true
}

// This is a port so that a shard's writer, which has a log of its own, can reach this one too.
pub port Journal {
  // Make the same change to the planner with no wait in between, or a snapshot could leave it out.
  add(record: Record) fails error.Error
  wait_synced() within forever -> Bool
}

// It uses the log that `Wal` provides around it.
pub data OpenJournal {}

pub OpenJournal is Journal {
  fn add(self, record: Record) fails error.Error {
    _ = wal.write(bytes.encode(record)) catch e {
      fail error.other("can't write to the journal: {e}")
    }
  }

  fn wait_synced(self) -> Journal.wait_synced {
    claim if result is :ok(true) { wal.wait_synced returned true }
    claim before wal.wait_synced(awaited) {
      last wal.last_seq returned latest and awaited == latest
    }

    :ok(wal.wait_synced(wal.last_seq()))
  }
}

// Waits until all that has been added would survive a power cut.
pub fn sync() {
  if Journal.wait_synced() is not :ok(true) { fail error.other("can't sync the journal") }
}

// Syncs the log and replaces it with snapshots, until the task is canceled.
pub fn maintain(current: concurrent fn() -> Planner) {
  logs.maintain(
    checkpoint => {
      checkpoint.put(bytes.encode(Record.snapshot(current())))
      true
    },
    record => bytes.try_decode<Record>(record) is not none,
  )
}
