import system { FakeDisk }
import tasks
import ./events { NewPost, Pair }

with Fs, Disk, FileInfo, FileControl = FakeDisk.new()

const policy = Policy { popular_at: 9, backfill: 0 }

fn follow(seq: Int, reader: Text) -> Record {
  :consumed(Event { seq, action: :follow(Pair { reader, author: "ann" }) }, policy)
}

// Adds the records to the journal, and returns the planner that it held before.
fn reopen_and_add(records: [Record]) -> Planner {
  var (log, planner) = open(logs.Root.at("store"))
  with wal.Wal = edit log, Journal = OpenJournal {} {
    tasks.cancel_when(
      () => {
        for record in records { Journal.add(record) }
        sync()
      },
      () => maintain(() => panic("no snapshot is due")),
    )
  }

  planner
}

test "the journal brings back how far a post has spread" {
  post = NewPost { id: "p", author: "ann", at: Moment.epoch(), text: "" }
  _ = reopen_and_add([
    follow(1, "bob"),
    follow(2, "cy"),
    :consumed(Event { seq: 3, action: :post(post) }, policy),
    :settled([Slot { feed: :home("cy"), item: :post("p") }]),
  ])

  planner = reopen_and_add([])
  expect planner.community.consumed == 3
  expect planner.backlog.slots() == [Slot { feed: :home("bob"), item: :post("p") }]
}

test "a journal that lacks an event is damaged" {
  _ = reopen_and_add([follow(1, "bob"), follow(3, "cy")])
  expect reopen_and_add([]) fails error.Error { cause: :damaged, .. }
}
