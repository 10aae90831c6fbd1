// fanout run STORE [EVENTS]
// fanout feed STORE READER
// fanout status STORE
import cli
import error
import io
import json { Json }
import semaphore
import sockets
import system
import ./community { Policy }
import ./feeds { User }
import ./journal
import ./logs
import ./pages { Cursor, Page }
import ./parts
import ./planner { Planner }
import ./progress
import ./store
import ./views { View }
import ./worker

// A whole shard is only ever read into memory while holding a permit, and there's just one.
claim before store.load_whole(_, _) inside semaphore.with_permit { true }
claim before semaphore.Semaphore.new(permits) { permits == 1 }
claim before semaphore.Semaphore.new(_) { semaphore.Semaphore.new never called }

// Copies posts into followers' feeds.
type Command =
  | run(Run)        // consume events, and write the feeds
  | feed(Feed)      // print a reader's feed, newest first
  | status(Status)  // print the latest event's number, and the unfinished work

type Positive = Int where it >= 1

data Run {
  store: cli.File,             // the folder that holds the feeds, which is created if it's missing
  events: cli.FileOrDash?,     // lines of JSON, which otherwise come from standard input
  chunk: Positive = 500,       // write this many entries at a time to each shard
  popular: Positive = 10_000,  // an author with this many followers posts to a shared list
  backfill: Size = 20,         // a new follow brings in this many posts
  compact: Bool,               // end by rewriting the store, to erase deleted and replaced text
}

data Feed {
  store: cli.File,
  reader: User,
  limit: pages.Limit?,  // print at most this many posts: the newest, or with --after the oldest
  before: Cursor?,      // print only the posts below this place in the feed
  after: Cursor?,       // print only the posts above this place in the feed
}

data Status { store: cli.File }

Command is cli.Cli
Status is cli.Cli { store as "STORE" }
Run is cli.Cli { store as "STORE", events as "EVENTS" }

Feed is cli.Cli {
  store as "STORE", reader as "READER", before as "--before CURSOR", after as "--after CURSOR"
}

data PrintedPost is Json { id: Str, author: Str, at: Moment, text: Str, cursor: Cursor? }

table Failure | exit_code: u8 {
  input       | 1
  store       | 3
  output      | 4
}

fn report(failure: Failure, message: Str) -> u8 {
  io.report(failure.exit_code, "fanout: {system.unquoted_line(message)}")
}

fn run(options: Run) -> u8 {
  claim before worker.run(given) {
    given.policy.popular_at == options.popular
      and given.policy.backfill == options.backfill
      and given.must_compact == options.compact
  }

  settings = worker.Settings {
    folder: options.store.path(),
    input: options.events?.path(),
    policy: Policy { popular_at: options.popular, backfill: options.backfill },
    chunk_size: options.chunk,
    must_compact: options.compact,
  }

  (exit_code, received) =
    sockets.until_signal([:int, :term, :hup], forever, () => run_worker(settings))
  if exit_code == 0 and received is some(signal) { Signals.exit_with_signal(signal) }
  exit_code
}

fn run_worker(settings: worker.Settings) -> u8 {
  summary = worker.run(settings) catch e { return report(:store, e.operator_message()) }
  if summary.repeats > 0 {
    Log.line("fanout: skipped {summary.repeats} of the events, as repeats")
  }

  if summary.unfinished == 0 {
    Log.line("fanout: settled after event {summary.consumed}")
  } else {
    Log.line(
      "fanout: drained after event {summary.consumed}, with {summary.unfinished} writes to go"
    )
  }

  if summary.input_problem is some(problem) { report(:input, problem) } else { 0 }
}

fn no_store(folder: Path) -> error.Error {
  error.other("there's no feed store at {folder.display()}")
}

// A reader only needs their own shards, so the other parts are looked at only to explain a failure.
fn read_feed(folder: Path, reader: User) -> View {
  views.read(folder, reader) catch e {
    if e.cause is not :missing { fail e }
    match parts.check(folder) catch _ { fail e } {
      :absent => fail no_store(folder)
      :being_created => View {}
      :whole => views.read(folder, reader)  // The first run may have just created it.
    }
  }
}

fn read_planner(folder: Path) -> Planner {
  if parts.check(folder) is :absent { fail no_store(folder) }
  if logs.exists(folder, logs.journal_name) { journal.read(folder).planner } else { Planner.new() }
}

fn print_feed(options: Feed) -> u8 {
  view = read_feed(options.store.path(), options.reader) catch e {
    return report(:store, e.operator_message())
  }

  page = Page { limit: options.limit, before: options.before, after: options.after }
  io.with_stdout(
    add => for post in page.show(view.posts, view.horizon) {
      add(json.encode(PrintedPost {
        id: post.id,
        author: post.author,
        at: post.at,
        text: post.text,
        cursor: if page.is_whole_feed() { none } else { Cursor.of(post) },
      }))

      add("\n")
    }
  ) catch e {
    return report(:output, "the output is incomplete: {e}")
  }

  0
}

fn print_status(options: Status) -> u8 {
  planner = read_planner(options.store.path()) catch e {
    return report(:store, e.operator_message())
  }

  io.with_stdout(add => add("{json.encode(progress.of(planner))}\n")) catch e {
    return report(:output, "the output is incomplete: {e}")
  }

  0
}

fn main() -> u8 {
  match cli.read<Command>("fanout") catch e { return cli.report(e) } {
    :run(options) => run(options)
    :feed(options) => print_feed(options)
    :status(options) => print_status(options)
  }
}
