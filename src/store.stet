// The feed store. Each shard is a log of the chunks that were written to it.
import bytes
import error
import semaphore
import tasks
import server/wal
import ./feeds {
  Chunk, Contents, Feed, Horizon, Shard, Tip, User, Write, chunk_text_size, empty_tip, shared_shard,
}
import ./logs

const writes_per_checkpoint_record = 1000

// Compacting a shard holds all of it in memory, so the shards take turns.
pub shared port Compactions = semaphore.Semaphore

// Provide `Wal` with `log`, to call `append` and `maintain`. `tip` is from the latest chunk that
// the shard had when it was opened.
pub data OpenShard { log: wal.Writer, tip: Tip }

pub fn open(folder: Path, shard: Shard) -> OpenShard {
  // Decoding every record would slow the start of each run.
  var latest = bytes.encode<Chunk>(empty_tip)
  log = logs.open(folder, logs.shard_name(shard), record => {
    latest.clear()
    latest.extend(record)
    true
  })

  chunk = bytes.try_decode<Chunk>(latest) else fail logs.damaged(logs.shard_name(shard))
  OpenShard { log, tip: chunk.tip() }
}

// Syncs and compacts the shard's log, until the task is canceled.
pub fn maintain(folder: Path, shard: Shard) {
  logs.maintain(
    checkpoint => semaphore.with_permit(
      Compactions,
      () => compact(folder, shard, checkpoint),
    ) catch _ {
      false
    },
    record => bytes.try_decode<Chunk>(record) is not none,
  )
}

// Returns once the chunk would survive a power cut.
pub fn append(chunk: Chunk) {
  claim if succeeds { wal.wait_synced returned true }
  claim before wal.wait_synced(awaited) { last wal.write returned written and awaited == written }

  number = wal.write(bytes.encode(chunk)) catch e {
    fail error.other("can't write to the feeds: {e}")
  }

  if not wal.wait_synced(number) { fail error.other("can't sync the feeds") }
}

// Puts just what the shard holds now in the checkpoint, which drops deleted and replaced text.
fn compact(folder: Path, shard: Shard, checkpoint: wal.Checkpoint) -> Bool {
  // The read may also see later chunks. Those are replayed over the checkpoint, which is harmless.
  if not wal.wait_synced(wal.last_seq()) { return false }
  loaded = load_whole(folder, shard) catch e {
    Log.line("couldn't compact {logs.shard_name(shard)}: {e}")
    return false
  }

  // Every record carries the tip, since whichever is last has to.
  var chunk: Chunk = loaded.tip, text_size = 0
  for slot, content in loaded.contents.slots {
    write = Write { slot, content }
    text_size += write.text_size()
    chunk.writes.push(write)
    if chunk.writes.size == writes_per_checkpoint_record or text_size >= chunk_text_size {
      checkpoint.put(bytes.encode(chunk))
      chunk.writes.clear()
      text_size = 0
      if not checkpoint.yield_now() { return false }
    }
  }

  checkpoint.put(bytes.encode(chunk))
  true
}

// What was read from a shard. `heard` has the horizons from all of its chunks.
pub data Loaded {
  contents: Contents = Contents {},
  tip: Tip = empty_tip,
  heard: List<Horizon> = [],
}

pub fn Loaded.add(edit self, take chunk: Chunk, is_needed: fn(Feed) -> Bool) {
  @tip = chunk.tip()
  @heard.extend(chunk.horizons)
  for write in take chunk.writes {
    if is_needed(write.slot.feed) { @contents.apply(write) }
  }
}

// These may be called while a worker is writing.
pub fn load_home(folder: Path, reader: User) -> Loaded {
  home = Feed.home(reader)
  load(folder, home.shard(), feed => feed == home)
}

pub fn load_lists(folder: Path, lists: Set<Feed>) -> Loaded {
  load(folder, shared_shard, feed => lists.has(feed))
}

pub fn load_whole(folder: Path, shard: Shard) -> Loaded { load(folder, shard, _ => true) }

fn load(folder: Path, shard: Shard, is_needed: fn(Feed) -> Bool) -> Loaded {
  logs.read(folder, logs.shard_name(shard), Loaded {}, (edit loaded, record) => {
    loaded.add(bytes.try_decode<Chunk>(record) else return false, is_needed)
    true
  })
}
