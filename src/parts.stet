// Tells a store that has lost a part from one whose first run was cut short.
//
// The journal is created before any shard's folder, and notes when every shard has been created.
import ./feeds { shard_count }
import ./journal
import ./logs
import ./store

pub type Condition = absent | being_created | whole

// Fails if the store has lost a part. It changes nothing, and may be called while a worker is
// creating the store, so it looks for what's created later before what should have come earlier.
pub fn check(folder: Path) -> Condition {
  if missing(folder).is_empty() { return :whole }

  has_shard_folder = shard_names().any(name => logs.has_folder(folder, name))
  was_whole = if logs.exists(folder, journal.log_name) {
    journal.read(folder).was_whole
  } else {
    has_shard_folder
  }

  if was_whole {
    check_whole(folder)
    return :whole
  }

  if logs.has_folder(folder, journal.log_name) { :being_created } else { :absent }
}

// Fails unless the journal and every shard are there.
pub fn check_whole(folder: Path) {
  lost = missing(folder)
  if not lost.is_empty() { fail logs.missing(folder, lost.join(", ")) }
}

fn missing(folder: Path) -> List<Text> {
  ([journal.log_name] + shard_names()).filter(name => not logs.exists(folder, name))
}

fn shard_names() -> List<Text> { List.filled_by(shard_count, shard => store.log_name(shard)) }
