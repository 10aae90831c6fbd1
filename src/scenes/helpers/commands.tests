// Runs the commands on a store named `store`, and reads what they print.
import json
import server/scenarios { CommandResult, run_command }
import /src/events { Action }
import /src/model { Model, Person }
import ./input { lines }

// Sends a worker these events, numbered from `first`, and expects it to settle.
pub fn consume(events: [Action], options: Str = "", first: Int = 1) {
  expect run_command("run store {options}", input: lines(events, first)).exit_code == 0
}

pub fn settled(after: Int) -> CommandResult {
  CommandResult { stderr: "fanout: settled after event {after}\n" }
}

// How a run ends if the line that follows event `after` is a bad one.
pub fn bad_input(after: Int, problem: Str) -> CommandResult {
  CommandResult { exit_code: 1, stderr: settled(after).stderr + "fanout: {problem}\n" }
}

// How a command ends if it refuses the store.
pub fn refusal(reason: Str) -> CommandResult {
  CommandResult { exit_code: 3, stderr: "fanout: {reason}\n" }
}

pub fn status() -> Text { run_command("status store").stdout.trim() }

pub fn consumed_count() -> Int { json.parse(status()).at("consumed").int() }

// Returns the ids in a reader's feed, or on a page of it, with spaces between them.
pub fn ids(reader: Str, options: Str = "") -> Text {
  printed_posts(reader, options).map(post => post.at("id").text()).join(" ")
}

pub data PagedPost { id: Text, cursor: Text }

pub fn cursor_at(second: Int, seq: Int) -> Text { "{Moment.from_seconds(second)}/{seq}" }

// This is below every post that a scene makes.
pub const start_of_time = "1969-01-01T00:00:00Z/1"

pub fn paged(id: Str, second: Int, seq: Int) -> PagedPost {
  PagedPost { id, cursor: cursor_at(second, seq) }
}

pub fn page_of(reader: Str, options: Str) -> List<PagedPost> {
  printed_posts(reader, options).map(post => {
    PagedPost { id: post.at("id").text(), cursor: post.at("cursor").text() }
  })
}

fn printed_posts(reader: Str, options: Str) -> List<json.Doc> {
  printed = run_command("feed store {reader} {options}")
  expect printed.exit_code == 0 and printed.stderr == ""
  printed.stdout.lines().map(line => json.parse(line))
}

// Checks all that's printed for Ann, Bob and Cy against the model.
pub fn expect_feeds_of(events: [Action], backfill: Size = 20) {
  for reader in Person.all { expect_feed_of(reader.name, events, backfill) }
}

pub fn expect_feed_of(reader: Str, events: [Action], backfill: Size = 20) {
  var model = Model.new(backfill)
  for event in events { model.apply(event) }
  expected = model.feed(reader).map(post => {
    "\{\"id\":\"{post.id}\",\"author\":\"{post.author}\","
      + "\"at\":{json.encode(post.at)},\"text\":\"{post.text}\"}\n"
  })

  expect run_command("feed store {reader}") == CommandResult { stdout: expected.join("") }
}
