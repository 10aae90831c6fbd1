import system { FakeDisk }
import tasks
import ./feeds { Post, Slot, Window }
import ./views

with Fs, Disk, FileInfo, FileControl = FakeDisk.new(), Compactions = semaphore.Semaphore.new(1)

const folder: Path = "store"

fn put(feed: Feed, id: Text, second: Int, text: Str = "") -> Write {
  post = Post { id, author: "ann", at: Moment.from_seconds(second), seq: second, text }
  Write { slot: Slot { feed, item: :post(id) }, content: :post(post) }
}

fn remove(feed: Feed, id: Text) -> Write {
  Write { slot: Slot { feed, item: :post(id) }, content: none }
}

fn with_shard(shard: Shard, work: fn(fn(Chunk) fails error.Error) fails error.Error) {
  var opened = open(folder, shard)
  with wal.Wal = edit opened.log {
    tasks.cancel_when(() => work(append), () => maintain(folder, shard))
  }
}

// Stores each write as a chunk of its own.
fn store_all(writes: [Write]) {
  with_shard(writes[0].slot.feed.shard(), store => {
    for write in writes { store(Chunk { writes: [write] }) }
  })
}

fn ids(reader: User) -> Text {
  views.read(folder, reader).posts.map(post => post.id).join(" ")
}

test "a feed has its own copies and the shared posts in its window, in order of time" {
  cy = Feed.home("cy")
  link = Write {
    slot: Slot { feed: cy, item: :link("ann") },
    content: :link(Window { after: 1, oldest: none }),
  }

  store_all([put(cy, "d", 4), put(cy, "b", 2), put(cy, "gone", 5), put(:home("ann"), "x", 6), link])
  store_all([remove(cy, "gone"), put(cy, "b", 2)])
  store_all([
    put(:shared_list("ann"), "a", 1),
    put(:shared_list("ann"), "c", 3),
    put(:shared_list("eve"), "y", 7),
  ])
  expect ids("cy") == "d c b" and ids("ann") == "x"
}

test "compacting a shard as it's written keeps every post, and erases deleted text" {
  bob = Feed.home("bob")
  long = "x".repeat(2000)
  with_shard(bob.shard(), store => {
    store(Chunk { writes: [put(bob, "gone", 0, "a secret")] })
    store(Chunk { writes: [remove(bob, "gone")] })
    for batch in 0..30 {
      store(Chunk { writes: List.filled_by(100, i => put(bob, "{batch}.{i}", batch, long)) })
    }

    _ = tasks.sleep(1s)
  })

  expect views.read(folder, "bob").posts.size == 3000
  expect not Fs.files.any((_, contents) => contents.contains("a secret"))
}

// The record may be a deletion, so skipping it could show a deleted post.
test "a shard with a record that can't be read gives no feed, and isn't compacted" {
  bob = Feed.home("bob")
  with_shard(bob.shard(), store => store(Chunk { writes: [put(bob, "a", 1)] }))
  var opened = open(folder, bob.shard())
  with wal.Wal = edit opened.log {
    tasks.cancel_when(
      () => {
        expect wal.wait_synced(wal.write("not a chunk"))
        expect not wal.checkpoint_now()
      },
      () => maintain(folder, bob.shard()),
    )
  }

  expect views.read(folder, "bob") fails error.Error { cause: :damaged, .. }
}

test "a feed that's read while its shard is written and compacted has every stored post" {
  bob = Feed.home("bob")
  with_shard(bob.shard(), store => {
    store(Chunk { writes: [put(bob, "a", 1), put(bob, "gone", 2), remove(bob, "gone")] })
  })

  var opened = open(folder, bob.shard())
  with wal.Wal = edit opened.log {
    simulate(
      only: [],
      () => tasks.cancel_when(
        () => {
          _ = tasks.all(
            () => for _ in 0..3 {
              append(Chunk { writes: [put(bob, "a", 1)] })
              expect wal.checkpoint_now()
            },
            () => for _ in 0..20 {
              expect ids("bob") == "a"
              _ = tasks.yield_now()
            },
          )
        },
        () => maintain(folder, bob.shard()),
      ),
    )
  }
}
