// Checks that a store has all of its parts, and that none has been put back from an older copy.
//
// A store whose first run was cut short lacks parts too, but has lost nothing. To tell it apart,
// the journal is created before any shard's folder, and notes when every shard has been created.
import error
import system
import ./feeds { Shard, Stamp, shard_count }
import ./journal
import ./logs
import ./planner { Planner }

pub type Condition = absent | being_created | whole

// Fails if the store has lost a part. It changes nothing, and may be called while a worker is
// creating the store, so it looks for what's created later before what should have come earlier.
pub fn check(folder: Path) -> Condition {
  if missing(folder).is_empty() { return :whole }

  has_shard_folder = shard_names().any(name => logs.has_folder(folder, name))
  was_whole = if logs.exists(folder, logs.journal_name) {
    journal.read(folder).was_whole
  } else {
    has_shard_folder
  }

  if was_whole {
    check_whole(folder)
    return :whole
  }

  if logs.has_folder(folder, logs.journal_name) { :being_created } else { :absent }
}

// Fails unless the journal and every shard are there.
pub fn check_whole(folder: Path) {
  lost = missing(folder)
  if not lost.is_empty() { fail refusal(folder, "is missing {lost.join(", ")}") }
}

// Fails unless the shards, whose latest chunks have these stamps, are in step with the journal. An
// event is synced before any chunk that follows from it, and a chunk before it's counted as stored.
// So no crash puts them out of step, though it may leave a shard with chunks that weren't counted.
pub fn check_in_step(folder: Path, planner: Planner, stamps: [Stamp]) {
  require stamps.size == shard_count
  claim succeeds == every shard: Shard {
    stamps[shard].number >= planner.chunks_stored(shard)
      and stamps[shard].consumed <= planner.community.consumed
  }

  var behind = List<Text>(), ahead = List<Text>()
  for shard, stamp in stamps {
    if stamp.number < planner.chunks_stored(shard) { behind.push(logs.shard_name(shard)) }
    if stamp.consumed > planner.community.consumed { ahead.push(logs.shard_name(shard)) }
  }

  if not behind.is_empty() {
    fail refusal(folder, "lacks writes to {behind.join(", ")} that its journal counts as done")
  }

  if not ahead.is_empty() {
    fail refusal(folder, "has a journal that's older than {ahead.join(", ")}")
  }
}

fn refusal(folder: Path, problem: Str) -> error.Error {
  error.other("the store at {folder.display()} {system.unquoted_line(problem)}")
}

fn missing(folder: Path) -> List<Text> {
  ([logs.journal_name] + shard_names()).filter(name => not logs.exists(folder, name))
}

fn shard_names() -> List<Text> { List.filled_by(shard_count, shard => logs.shard_name(shard)) }
