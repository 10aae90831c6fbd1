import ./model { Few, Id }

// These readers' feeds are all in one shard, except for the last.
table Reader | user: User {
  first      | "ann"
  second     | "cy"
  third      | "lee"
  elsewhere  | "bob"
}

type Step = add(Reader, Id) | remove(Reader, Id) | visit(Reader)

fn slot_of(reader: Reader, id: Id) -> Slot {
  Slot { feed: :home(reader.user), item: :post(id.name) }
}

const crowded = Feed.home(Reader.first.user).shard()

expect Reader.all.count(reader => Feed.home(reader.user).shard() == crowded) == 3

fn served_order(backlog: Backlog) -> List<User> {
  backlog.first(crowded, 99).map(slot => copy slot.feed.owner())
}

test "a reader who visits moves to the front of a post that's already waiting" {
  var backlog = Backlog.new()
  for seq, reader in Reader.all {
    backlog.note_activity(reader.user, seq)
    backlog.add(slot_of(reader, :p))
  }

  expect served_order(backlog) == ["lee", "cy", "ann"]
  backlog.note_activity("ann", 9)
  expect served_order(backlog) == ["ann", "lee", "cy"]
}

test "no slot is served ahead of a more active reader's" (steps: List<Step>, count: Few) {
  var backlog = Backlog.new(), waiting = Set<Slot>(), visits = List<User>()
  for step in steps {
    match step {
      :add(reader, id) => {
        backlog.add(slot_of(reader, id))
        waiting.add(slot_of(reader, id))
      }
      :remove(reader, id) => {
        backlog.remove(slot_of(reader, id))
        waiting.swap_remove(slot_of(reader, id))
      }
      :visit(reader) => {
        visits.push(reader.user)
        backlog.note_activity(reader.user, visits.size)
      }
    }

    expect backlog.size == waiting.size
    here = waiting.filter(slot => slot.feed.shard() == crowded)
    served = Set.of(backlog.first(crowded, count))
    expect served.size == min(count, here.size) and here.has_all(served)
    for left in here.difference(served) {
      expect served.all(slot => latest_visit(visits, slot) >= latest_visit(visits, left))
    }
  }
}

fn latest_visit(visits: [User], slot: Slot) -> Int {
  visits.find_last_where(user => user == slot.feed.owner()) else -1
}
