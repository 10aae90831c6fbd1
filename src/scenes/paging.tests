// Pages and cursors of a settled feed. catching_up.tests has those of one that's being written.
import server/scenarios { CommandResult, run_command }
import ../events { Action }
import ../main { with_tool }
import ../model { Few, Step }
import ./helpers/commands { PagedPost, consume, cursor_at, ids, page_of, paged, start_of_time }
import ./helpers/input { delete, drawn, first_post, follow, lines, post, two_authors }

test "a page's lines end with cursors, which have the time in UTC and to the microsecond"
    with scenarios {
  with_tool(() => {
    input = lines(two_authors)
      .replace("1970-01-01T00:00:50.000Z", "2027-01-05T10:00:00+01:00")
      .replace("1970-01-01T00:01:00.000Z", "2027-01-06T09:00:00.000250Z")
    expect run_command("run store --popular 2", input: input).exit_code == 0
    expect run_command("feed store bob --limit 2") == CommandResult {
      stdout: """
        \{"id":"a5","author":"ann","at":"2027-01-06T09:00:00.000250Z","text":"new","cursor":"2027-01-06T09:00:00.000250Z/10"}
        \{"id":"d2","author":"dee","at":"2027-01-05T09:00:00.000Z","text":"new","cursor":"2027-01-05T09:00:00.000Z/9"}

        """,
    }

    expect ids("bob", "--limit 1 --before 2027-01-05T09:00:00.000Z/9") == "a4"
  })
}

test "any reader can use a cursor, even that of a post which they don't have" with scenarios {
  with_tool(() => {
    consume(two_authors, "--popular 2")
    d2 = cursor_at(50, 9)
    expect ids("cy", "--before {d2}") == "a4 a3 a2 a1"
    expect ids("cy", "--after {d2}") == "a5"
    expect ids("cy", "--after {d2} --before {d2}") == ""
    expect ids("cy", "--after {cursor_at(45, 1)} --before {cursor_at(25, 1)}") == ""
    expect ids("nobody", "--limit 1") == ""
  })
}

test "a malformed cursor or limit is refused" with scenarios {
  with_tool(() => {
    consume(first_post)
    for options in ["--before 2027-01-05T09:00:00.000Z", "--after 9", "--limit 0", "--limit x"] {
      result = run_command("feed store bob {options}")
      expect result.exit_code == 2 and result.stdout == ""
    }
  })
}

test "a cursor is accepted even if its year isn't printed with four digits" with scenarios {
  with_tool(() => {
    input = lines(first_post + [post("q", "ann", 2)])
      .replace("1970-01-01T00:00:01.000Z", "0000-01-01T00:00:00+01:00")
      .replace("1970-01-01T00:00:02.000Z", "9999-12-31T23:59:59-01:00")
    expect run_command("run store", input: input).exit_code == 0
    (early, late) = ("-000001-12-31T23:00:00.000Z/2", "+010000-01-01T00:59:59.000Z/3")
    expect page_of("bob", "--after {early}") == [PagedPost { id: "q", cursor: late }]
    expect page_of("bob", "--before {late}") == [PagedPost { id: "p", cursor: early }]
  })
}

test "settled pages carry on across a first follow, a deletion and a mention" with scenarios {
  with_tool(() => {
    var events: List<Action> = [follow("bob", "ann"), follow("cy", "star"), follow("dee", "star")]
    events += [post("first", "star", 0), post("a1", "ann", 1), post("a2", "ann", 2)]
    events += [post("s1", "star", 3), post("a3", "ann", 4), post("a4", "ann", 5)]
    consume(events + [post("a5", "ann", 6)], "--popular 2")
    expect page_of("bob", "--limit 2") == [paged("a5", 6, 10), paged("a4", 5, 9)]

    events = [follow("bob", "star"), delete("a4"), post("s2", "star", 7)]
    consume(events + [post("hello", "eve", 8, mentions: ["bob"])], "--popular 2", first: 11)
    (a1, a2, a4, a5) = (cursor_at(1, 5), cursor_at(2, 6), cursor_at(5, 9), cursor_at(6, 10))
    expect ids("bob", "--limit 3 --before {a4}") == "a3 s1 a2"
    expect ids("bob", "--before {a2}") == "a1 first"
    expect ids("bob", "--limit 2 --after {a1} --before {a4}") == "s1 a2"
    expect ids("bob", "--limit 5 --after {a5}") == "hello s2"
  })
}

test "paging either way shows each post that stays just once, whatever happens between pages" (
  earlier: List<Step>,
  between: [List<Step>; 3],
  limit: Few,
  is_catching_up: Bool,
) with scenarios {
  set_time_limit(120s)
  with_tool(() => {
    // The fixed events give Bob a feed of several pages, with ties, copies and shared posts.
    var history: List<Action> = [follow("bob", "ann"), follow("bob", "cy"), post("p", "ann", 2)]
    history += [follow("cy", "ann"), post("q", "ann", 2), post("r", "cy", 2), post("s", "cy", 1)]
    history += drawn(earlier)
    consume(history, "--popular 2")

    var staying = ids("bob").words().map(id => "{id}"), shown = List<Text>(), turn = 0
    var from = if is_catching_up { "--after {start_of_time}" } else { "" }
    loop {
      page = page_of("bob", "--limit {limit + 1} {from}")
      if page.is_empty() { break }
      (on_page, first, last) = (page.map(each => each.id), page[0], page[page.size - 1])
      shown = if is_catching_up { on_page + shown } else { shown + on_page }
      from = if is_catching_up { "--after {first.cursor}" } else { "--before {last.cursor}" }

      if between.get(turn) is some(steps) {
        history += drawn(steps)
        consume(history, "--popular 2")
        now = ids("bob")
        staying.retain(id => now.words().has(id))
      }

      turn += 1
    }

    expect Set.of(shown).size == shown.size
    expect shown.filter(id => staying.has(id)) == staying
  })
}
