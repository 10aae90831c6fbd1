// A Site that could never settle would meet all its claims, so this runs one to the end.
import ./feeds { shard_count, shard_of }
import ./model { Few, Model, Person, Step }

// None stands for the shared lists.
type Move =
  | consume(List<Step>)
  | take_chunk(Person?, size: Few)
  | store_write(Person?)
  | confirm_chunk(Person?)
  | deliver(Person?, size: Few)
  | sync_journal
  | crash

fn Site.deliver(edit self, shard: Shard, size: Int) {
  @take_chunk(shard, size)
  @sync_journal()
  while @store_write(shard) {}
  @confirm_chunk(shard)
}

test "a site settles as the model says, after crashes that lose the end of its journal" (
  moves: List<Move>,
  popular_at: Few,
  backfill: Few,
) {
  var site = Site.new(), consumed = List<Step>()
  for move in moves {
    match move {
      :consume(steps) => for step in steps {
        consumed.push(step)
        event = Event { seq: consumed.size, action: step.action() }
        site.consume(event, Policy { popular_at, backfill })
      }
      :take_chunk(reader, size) => site.take_chunk(shard_of(reader), size)
      :store_write(reader) => _ = site.store_write(shard_of(reader))
      :confirm_chunk(reader) => site.confirm_chunk(shard_of(reader))
      :deliver(reader, size) => site.deliver(shard_of(reader), size)
      :sync_journal => site.sync_journal()
      :crash => {
        site.crash()
        consumed.truncate(site.planner.community.consumed)
      }
    }
  }

  // The first chunk may be one that was already under way.
  for shard in 0..shard_count {
    for _ in 0..2 { site.deliver(shard, 99) }
  }

  var model = Model.new(backfill)
  for step in consumed { model.apply(step.action()) }
  expect site.planner.backlog.size == 0
  for reader in Person.all {
    expect site.store.view(reader.name) == model.feed(reader.name)
  }
}
