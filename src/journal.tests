import codec
import system { FakeDisk }
import tasks
import ./events { NewPost, Pair }
import ./model { Step }

with Fs, Disk, FileInfo, FileControl = FakeDisk.new()

const policy = Policy { popular_at: 9, backfill: 0 }

fn follow(seq: Int, reader: Text) -> Record {
  :consumed(Event { seq, action: :follow(Pair { reader, author: "ann" }) }, policy)
}

// Adds the records to the journal, and returns the planner that it held before.
fn reopen_and_add(records: [Record]) -> Planner {
  var (log, replayed) = open("store")
  with wal.Wal = edit log, Journal = OpenJournal {} {
    tasks.cancel_when(
      () => {
        for record in records { Journal.add(record) }
        sync()
      },
      () => maintain(() => panic("no snapshot is due")),
    )
  }

  replayed.planner
}

test "the journal brings back how far a post has spread" {
  post = NewPost { id: "p", author: "ann", at: Moment.epoch(), text: "" }
  _ = reopen_and_add([
    follow(1, "bob"),
    follow(2, "cy"),
    :consumed(Event { seq: 3, action: :post(post) }, policy),
    :settled([Slot { feed: :home("cy"), item: :post("p") }]),
  ])

  planner = reopen_and_add([])
  expect planner.community.consumed == 3
  expect planner.backlog.listed_slots() == [Slot { feed: :home("bob"), item: :post("p") }]
}

test "a journal that lacks an event is damaged" {
  _ = reopen_and_add([follow(1, "bob"), follow(3, "cy")])
  expect reopen_and_add([]) fails error.Error { cause: :damaged, .. }
}

// The first version of the program saved this, after the steps below.
const first_snapshot: List<Text> = [
  "wS6hgrl/qciEgywMS4nNu9BkQXBDYW5uQXFDYW5uZENhbm6H3zCYaPKTqb1Gyk/QdeNDYW5uYKIFrULYXZvC2PMs",
  "9RqAhB5BcAJJdmVyc2lvbiAxQ2FubhpAQg9BcQRDbmV3Q2FubmRDYm9igqdmn6IA4EJjeYKnZp+iAmIagIQeAmFB",
  "cQQBQ2JvYoffMJho8pOpvUbKT9B140Nib2JhQ2FubmBgYAUACGFBcoK4xtj0ZkNib2IFQ2FubgdCY3kDpQLerBDN",
  "waBzQXDBRhBDYm9iwbILQ2FubsFGEENib2LBoHNBcMFGEEJjecGyC0Nhbm7BRhBCY3nBoHNBccGgYENhbm4=",
]

test "a snapshot from an existing store is read as it was saved" {
  var steps: List<Step> = [:follow(:bob, :ann), :post(:p, :ann, 2), :follow(:cy, :ann)]
  steps += [:post(:q, :ann, 1), :post(:r, :bob, 1), :delete(:r), :block(:ann, :bob), :revise(:p, 1)]
  var expected = Planner.new(), loaded = Replayed {}
  for index, step in steps {
    event = Event { seq: index + 1, action: step.action() }
    expected.consume(event, Policy { popular_at: 2, backfill: 1 })
  }

  record = codec.from_base64(first_snapshot.join("")) else panic("it isn't base64")
  expect replay(edit loaded, record)
  expect bytes.encode(loaded.planner) == bytes.encode(expected)
}

test "a journal with a record that can't be read is damaged" {
  var replayed = Replayed {}
  expect not replay(edit replayed, "not a record")
}

// An earlier version saved this during an expiry. Cy is to lose r, which was backdated and came
// after his follow, and Bob is to lose s and t, which mention him.
const sweeping_snapshot: List<Text> = [
  "wS6hg7l/T52pyISDLAxLic270GBkQ2FubojfMMY1mGjyk6m9RspP0HXjQ2FubmBgYGJCY3mCp2afogLgYAQAQmN5",
  "iN8wxjWYaPKTqb1Gyk/QdeNCY3lgYGBgYAYAB2VBckFxQXBBc0F0YINnY7jG2PSC6bkP3WTBRhBCY3mhAq8W+MWC",
  "p2afogLgAMFGEENib2KiAq8W+MWCp2afogViGkBCDwUCgqdmn6IGYhpAQg8GA2RmQXBiGoCEHgFBcWIaQEIPAkFy",
  "YgAEZEF0YhpAQg8GQXNiGkBCDwViQXNiGkBCDwViQXRiGkBCDwZkQ2FubgRCY3kGogLerBDNwaBzQXLBRhBCY3nB",
  "oHNBc8FGEENib2I=",
]

test "a snapshot from an existing store has what's left of its expiry" {
  var loaded = Replayed {}
  record = codec.from_base64(sweeping_snapshot.join("")) else panic("it isn't base64")
  expect replay(edit loaded, record)
  expect loaded.planner.backlog.count() == 3
  for (reader, id) in [("cy", "r"), ("bob", "s"), ("bob", "t")] {
    expect loaded.planner.backlog.has(Slot { feed: :home(reader), item: :post(id) })
  }

  expect bytes.encode(Record.snapshot(loaded.planner)) == record
}
