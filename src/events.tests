fn problem(line: Str) -> Text {
  _ = parse(line) catch e { return "{e}" }
  "none"
}

test "each kind of event is read" {
  at = Moment.from_seconds(60)
  pair = Pair { reader: "bob", author: "ann" }
  cases: List<(Text, Action)> = [
    (
      `"type":"post","id":"a","author":"ann","at":"1970-01-01T01:01:00+01:00","text":"hi"`,
      :post(NewPost { id: "a", author: "ann", at, text: "hi" }),
    ),
    (`"type":"edit","id":"a","text":""`, :revise(Revision { id: "a", text: "" })),
    (`"type":"delete","id":"a"`, :delete(Deletion { id: "a" })),
    (`"type":"follow","reader":"bob","author":"ann"`, :follow(pair)),
    (`"type":"unfollow","reader":"bob","author":"ann"`, :unfollow(pair)),
    (`"type":"block","reader":"bob","author":"ann"`, :block(pair)),
    (`"author":"ann","type":"unblock","reader":"bob"`, :unblock(pair)),
    (`"type":"visit","reader":"bob","device":"phone"`, :visit(Visit { reader: "bob" })),
  ]

  for (members, action) in cases {
    expect parse("\{\"seq\":7,{members}}") == Event { seq: 7, action }
  }
}

test "a bad event is refused with the reason" {
  expect problem(`{"type":"visit","reader":"bob"}`) == `"seq": is needed`
  expect problem(`{"seq":0,"type":"visit","reader":"bob"}`) == `"seq": must be at least 1`
  expect problem(`{"seq":1,"type":"visit","reader":""}`) == `"reader": can't be empty`
  expect problem(`{"seq":1,"type":"like"}`)
    == `"type": must be post, edit, delete, follow, unfollow, block, unblock or visit`
  expect problem(`{"seq":1,"type":"post","id":"a","author":"ann","at":"noon","text":""}`)
    == `"at": must be a date and time, such as 2026-01-02T03:04:05Z`
  expect problem(`{"seq":1,"type":"visit","rea`) == "must be JSON, but ends too soon"
}
