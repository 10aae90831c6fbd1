import bytes
import ./feeds { Window }
import ./model { Few, Id }

// These readers' feeds are all in one shard, except for the last.
table Reader | user: User {
  first      | "ann"
  second     | "cy"
  third      | "lee"
  elsewhere  | "bob"
}

type Step = add(Reader, Id) | remove(Reader, Id) | visit(Reader) | sweep(List<Reader>, List<Id>)

fn slot_of(reader: Reader, id: Id) -> Slot {
  Slot { feed: :home(reader.user), item: :post(id.name) }
}

fn sweep_of(readers: [Reader], ids: [Id]) -> Sweep {
  var sweep = Sweep.new()
  sweep.add(
    Map.of(ids, id => (slot_id(id), (Moment.epoch(), 1))),
    Map.of(readers, reader => (reader.user, Window { after: 0, oldest: none })),
  )
  sweep
}

fn slot_id(id: Id) -> feeds.PostId { id.name }

const crowded = Feed.home(Reader.first.user).shard()

expect Reader.all.count(reader => Feed.home(reader.user).shard() == crowded) == 3

fn served_order(backlog: Backlog) -> List<User> {
  backlog.first(crowded, 99).map(slot => copy slot.feed.owner())
}

test "a reader who visits moves to the front of a post that's already waiting" {
  var backlog = Backlog.new()
  for seq, reader in Reader.all {
    backlog.note_activity(reader.user, seq)
    backlog.add(slot_of(reader, :p))
  }

  expect served_order(backlog) == ["lee", "cy", "ann"]
  backlog.note_activity("ann", 9)
  expect served_order(backlog) == ["ann", "lee", "cy"]
}

test "no slot is served ahead of a more active reader's" (steps: List<Step>, count: Few) {
  var backlog = Backlog.new(), waiting = Set<Slot>(), visits = List<User>()
  for step in steps {
    match step {
      :add(reader, id) => {
        backlog.add(slot_of(reader, id))
        waiting.add(slot_of(reader, id))
      }
      :remove(reader, id) => {
        backlog.remove(slot_of(reader, id))
        waiting.swap_remove(slot_of(reader, id))
      }
      :visit(reader) => {
        visits.push(reader.user)
        backlog.note_activity(reader.user, visits.size)
      }
      :sweep(readers, ids) => {
        backlog.add_sweep(sweep_of(readers, ids))
        for reader in readers { waiting.extend(ids.map(id => slot_of(reader, id))) }
      }
    }

    expect backlog.count() == waiting.size
    if not backlog.is_sweeping() { expect backlog.size == waiting.size }
    here = waiting.filter(slot => slot.feed.shard() == crowded)
    served = Set.of(backlog.first(crowded, count))
    expect served.size == min(count, here.size) and here.has_all(served)
    for left in here.difference(served) {
      expect served.all(slot => latest_visit(visits, slot) >= latest_visit(visits, left))
    }
  }
}

fn latest_visit(visits: [User], slot: Slot) -> Int {
  visits.find_last_where(user => user == slot.feed.owner()) else -1
}

test "a feed's part of a sweep is listed only once some of it has been written" {
  var backlog = Backlog.new()
  backlog.add(slot_of(:second, :t))
  backlog.add_sweep(sweep_of(Reader.all, [:p, :q, :r]))
  backlog.remove(slot_of(:second, :t))
  expect backlog.size == 4 and backlog.count() == 12

  backlog.remove(slot_of(:first, :q))
  expect backlog.size == 5 and backlog.count() == 11

  // Nothing is left of the posts afterwards.
  for reader in Reader.all { backlog.remove(slot_of(reader, :p)) }
  expect backlog.stand_in().sweep.is_empty() and backlog.size == 7
  expect bytes.encode(backlog.stand_in().sweep) == bytes.encode(Sweep.new())
}
