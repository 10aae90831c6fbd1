fn problem(line: Str) -> Text {
  _ = parse(line) catch refusal { return refusal.reason }
  "none"
}

test "each kind of event is read" {
  at = Moment.from_seconds(60)
  pair = Pair { reader: "bob", author: "ann" }
  cases: List<(Text, Action)> = [
    (
      `"type":"post","id":"a","author":"ann","at":"1970-01-01T01:01:00+01:00","text":"hi"`,
      :post(NewPost { id: "a", author: "ann", at, text: "hi" }),
    ),
    (`"type":"edit","id":"a","text":""`, :revise(Revision { id: "a", text: "" })),
    (`"type":"delete","id":"a"`, :delete(Deletion { id: "a" })),
    (`"type":"follow","reader":"bob","author":"ann"`, :follow(pair)),
    (`"type":"unfollow","reader":"bob","author":"ann"`, :unfollow(pair)),
    (`"type":"block","reader":"bob","author":"ann"`, :block(pair)),
    (`"author":"ann","type":"unblock","reader":"bob"`, :unblock(pair)),
    (`"type":"visit","reader":"bob","device":"phone"`, :visit(Visit { reader: "bob" })),
    (`"type":"expire","before":"1970-01-01T00:01:00Z"`, :expire(Expiry { before: at, keep: none })),
    (
      `"type":"expire","before":"1970-01-01T00:01:00Z","keep":0`,
      :expire(Expiry { before: at, keep: 0 }),
    ),
  ]

  for (members, action) in cases {
    expect parse("\{\"seq\":7,{members}}") == Event { seq: 7, action }
  }
}

test "a bad event is refused with the reason" {
  expect problem(`{"type":"visit","reader":"bob"}`) == `"seq": is needed`
  expect problem(`{"seq":0,"type":"visit","reader":"bob"}`) == `"seq": must be at least 1`
  expect problem(`{"seq":1,"type":"visit","reader":""}`) == `"reader": can't be empty`
  expect problem(`{"seq":1,"type":"like"}`)
    == `"type": must be post, edit, delete, follow, unfollow, block, unblock, visit or expire`
  expect problem(`{"seq":1,"type":"post","id":"a","author":"ann","at":"noon","text":""}`)
    == `"at": must be a date and time, such as 2026-01-02T03:04:05Z`
  expect problem(`{"seq":1,"type":"visit","rea`) == "must be JSON, but ends too soon"
}

test "an expiry with a bad time or count is refused" {
  start = `{"seq":1,"type":"expire"`
  before = each("", `,"before":null`, `,"before":5`, `,"before":"2027-01-01"`)
  expect problem(start + before + "}").starts_with(`"before": `)
  keep = each("-1", "1.5", `"5"`, "null", "true", "[]")
  expect problem(start + `,"before":"2027-01-01T00:00:00Z","keep":` + keep + "}")
    .starts_with(`"keep": `)
}

test "an event that has been consumed is skipped, whatever it says" {
  line = each(
    `{"seq":2,"type":"like"}`,
    `{"type":"like","seq":2}`,
    `{"seq":2}`,
    `{"seq":2,"type":"delete"}`,
    `{"seq":2,"type":"visit","reader":""}`,
    `{"seq":2,"type":"visit","type":"like"}`,
    `{"seq":2,"type":"post","id":[{"seq":3}],"author":null,"at":1e999}`,
  )
  expect read_next(line, each(2, 3)) is none
  expect read_next(line, 1) fails Refusal { .. }
}

// Such a line may be all that's left of a later event.
test "a line with no clear number is never taken for a repeat" {
  line = each(
    `{"type":"delete","id":"a"}`,
    `{"seq":0,"type":"delete","id":"a"}`,
    `{"seq":"2","type":"delete","id":"a"}`,
    `{"seq":2,"seq":3,"type":"delete","id":"a"}`,
    `{"seq":3,"seq":2,"type":"delete","id":"a"}`,
    `{"seq":2,"ty{"seq":3,"type":"delete","id":"a"}`,
    `{"seq":2}{"seq":3,"type":"delete","id":"a"}`,
    `{"seq":2`,
  )
  expect read_next(line, 2) fails Refusal { .. }
}

test "half of a surrogate pair is refused in an id or a name, which it would confuse with another" {
  (members, field) = each(
    (`"type":"post","id":"\ud800","author":"a","at":"1970-01-01T00:00:00Z","text":""`, "id"),
    (`"type":"post","id":"a","author":"\ud800","at":"1970-01-01T00:00:00Z","text":""`, "author"),
    (`"type":"edit","id":"a\udc00","text":""`, "id"),
    (`"type":"delete","id":"a\uD801"`, "id"),
    (`"type":"follow","reader":"\ud800","author":"ann"`, "reader"),
    (`"type":"unblock","reader":"bob","author":"\ud800"`, "author"),
    (`"type":"visit","reader":"\ud800"`, "reader"),
  )
  expect problem("\{\"seq\":1,{members}}") == "\"{field}\": has half of a surrogate pair"
}

test "a text or an unknown field may be cut inside an emoji, and an id may have a whole one" {
  line = `{"seq":1,"type":"edit","id":"\ud83d\ude00","text":"hi \ud83d","reader":"\ud83d"}`
  expect parse(line).action == :revise(Revision { id: "😀", text: "hi \u{FFFD}" })
}

fn post_with(mentions: Str) -> Text {
  `{"seq":1,"type":"post","id":"a","author":"ann","at":"1970-01-01T00:00:00Z","text":"@dee",`
    + "\"mentions\":{mentions}}"
}

test "a post's mentions are read as they're given" {
  (given, names): (Str, List<User>) = each(
    ("[]", []),
    (`["cy","ann","cy"]`, ["cy", "ann", "cy"]),
    (`["\ud83d\ude00"," Cy"]`, ["😀", " Cy"]),
  )
  expect parse(post_with(given)).action is :post(post) and post.mentions == names
}

test "mentions that aren't a list of names are refused" {
  given = each("null", `"cy"`, `""`, "7", "false", "\{}", `{"cy":1}`, `["cy"],"mentions":["bob"]`)
  expect problem(post_with(given)).starts_with(`"mentions": `)
}

test "a mention that isn't a name is refused" {
  name = each(`""`, "null", "7", `["cy"]`, `"\ud800"`, `"cy\udc00"`)
  expect problem(post_with("[\"bob\",{name}]")).starts_with(`"mentions[1]": `)
}

test "an edit's mentions are skipped, whatever they are" {
  mentions = each(`["cy"]`, "null", `[""]`, `["\ud800"]`)
  expect parse(`{"seq":1,"type":"edit","id":"a","text":"","mentions":` + mentions + "}").action
    == :revise(Revision { id: "a", text: "" })
}

table Field      | key: Str      | is_a_target: Bool {
  author         | "author"      | true
  escaped_author | `\u0061uthor` | true
  reader         | "reader"      | true
  id             | "id"          | true
  text           | "text"        | false
  note           | "note"        | false
}

test "an expiry is read just if it names no author, reader or post, whatever their values" (
  extra: List<(Field, json.Sample)>,
  is_type_first: Bool,
) {
  members = extra.map(((field, value)) => ",\"{field.key}\":{json.encode_deep(value.tree())}")
  own = `,"type":"expire","before":"1970-01-01T00:00:00Z"`
  line = `{"seq":1` + (if is_type_first { own + members.join("") } else { members.join("") + own })
  targets = extra.filter(((field, _)) => field.is_a_target)
  if targets.is_empty() {
    expect read_next(line + "}", 0)?.action
      == :expire(Expiry { before: Moment.epoch(), keep: none })
  } else {
    expect read_next(line + "}", 0) fails Refusal { .. }

    // A key that appears twice is named as it was spelled.
    named = problem(line + "}").cut(':').0.replace(`\x5cu0061`, "a")
    expect targets.any(((field, _)) => named == "\"{field.name.trim_prefix("escaped_")}\"")
  }
}

expect problem(`{"seq":1,"type":"expire","id":"p"}`)
  == `"id": isn't allowed, since an expire acts on everyone's posts`

expect problem(post_with("null")) == `"mentions": must be a list of names`

const a_time = "must be a date and time, such as 2026-01-02T03:04:05Z"

// Each field has a good value, and what a sender should be told of a value of another kind.
table Checked | event: Str | good: Str                | advice: Str {
  id          | "post"     | `"p"`                    | "must be a string"
  author      | "post"     | `"ann"`                  | "must be a string"
  at          | "post"     | `"2027-01-01T00:00:00Z"` | a_time
  text        | "post"     | `""`                     | "must be a string"
  mentions    | "post"     | "[]"                     | "must be a list of names"
  before      | "expire"   | `"2027-01-01T00:00:00Z"` | a_time
  keep        | "expire"   | "0"                      | "must be a whole number"
  reader      | "visit"    | `"bob"`                  | "must be a string"
}

test "a value of the wrong kind is refused with what to send in its place" {
  (wrong, value) = (each(Checked.all), each("null", "true", "7.5", `"cy"`, "[]", `{"cy":1}`))
  if value[0] == wrong.good[0] and wrong.advice != a_time { return }

  members = Checked.all.filter(field => field.event == wrong.event).map(field => {
    ",\"{field.name}\":{if field == wrong { value } else { field.good }}"
  })

  advice = if value == "null" and wrong is not :mentions { "is null" } else { wrong.advice }
  expect problem("\{\"seq\":1,\"type\":\"{wrong.event}\"{members.join("")}}")
    == "\"{wrong.name}\": {advice}"
}
