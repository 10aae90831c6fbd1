// Stores from the first version of the program open as they are.
import server/scenarios { run_command }
import ../main { with_tool }
import ./helpers/commands {
  consume, consumed_count, expect_feeds_of, ids, page_of, paged, refusal, settled,
}
import ./helpers/files { Loss, lose }
import ./helpers/first_version { write_first_version_store, write_log, write_unsettled_journal }
import ./helpers/input { expire, first_post, lines, post }

test "a store from the first version opens" with scenarios {
  with_tool(() => {
    write_first_version_store()
    events = first_post + [post("q", "ann", 2)]
    expect run_command("run store", input: lines(events[2..], first: 3)) == settled(3)
    expect_feeds_of(events)
  })
}

test "a store from the first version is refused if it has lost a part" with scenarios {
  with_tool(() => {
    write_first_version_store()
    part = each("journal", "shared", "feeds-01")
    lose(part)
    expect run_command("run store") == refusal("the store at store is missing {part}")
  })
}

test "a first run that the first version left with events but few shards carries on"
    with scenarios {
  with_tool(() => {
    write_unsettled_journal()
    write_log("shared")
    lose("feeds-01", each(Loss.all))
    expect consumed_count() == 2
    expect ids("bob") == ""
    expect run_command("run store") == settled(2)
    expect_feeds_of(first_post)
  })
}

test "a post in a store from the first version can be paged and expired" with scenarios {
  with_tool(() => {
    write_first_version_store()
    expect page_of("bob", "--limit 1") == [paged("p", 1, 2)]
    consume([expire(2, 0)], first: 3)
    expect ids("bob") == ""
  })
}
