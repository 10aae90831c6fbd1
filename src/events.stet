// The events that the worker consumes, each of which is a line of JSON.
import format
import json { Json }
import ./feeds { PostId, User }

// Events are numbered from 1 with no gaps, which is how a repeated or a lost one is noticed.
pub type Seq = Int where it >= 1

pub data Event { seq: Seq, action: Action }

pub type Action =
  | post(NewPost)
  | revise(Revision)
  | delete(Deletion)
  | follow(Pair)
  | unfollow(Pair)
  | block(Pair)
  | unblock(Pair)
  | visit(Visit)
  | expire(Expiry)

// `mentions` is optional, since a plain list would take a null for an empty one.
pub data NewPost { id: PostId, author: User, at: Moment, text: Text, mentions: List<User>? = none }

pub data Revision { id: PostId, text: Text }
pub data Deletion { id: PostId }
pub data Pair { reader: User, author: User }
pub data Visit { reader: User }

// Posts that are dated earlier than `before` expire, apart from each author's latest `keep`.
pub data Expiry { before: Moment, keep: Count? }
pub type Count = Int where it >= 0

pub NewPost is Json { null_is_none = false }
pub Expiry is Json { null_is_none = false }

pub Action is Json {
  tag = :member("type")
  revise as "edit"
}

// Returns the user whom the event shows to be active, if it names one.
pub fn Action.actor(self) -> read User? {
  match self {
    :post(post) => post.author
    :follow(pair) | :unfollow(pair) | :block(pair) | :unblock(pair) => pair.reader
    :visit(visit) => visit.reader
    :revise(_) | :delete(_) | :expire(_) => none
  }
}

pub data Refusal { reason: Text }

// Returns the event that follows the first `consumed`, or none if the line repeats one of those.
// A repeat is known by its number alone, so the rest of it needn't make sense.
pub fn read_next(line: [u8], consumed: Int) -> Event? {
  claim (succeeds and result is none) == (seq_of(line) is some(seq) and seq <= consumed)
  claim if succeeds and result is some(event) { event.seq == consumed + 1 }

  if seq_of(line) is some(seq) and seq <= consumed { return none }

  event = parse(line)
  if event.seq - 1 != consumed {
    fail Refusal { reason: "expected event {consumed + 1}, but got {event.seq}" }
  }

  event
}

// A line is decoded whole just once. The small types below each read a few of its fields, whatever
// is wrong with the rest. They can't be one type, which would fail if any of its fields came twice.
data Numbered is Json { seq: Seq }

fn seq_of(line: [u8]) -> Seq? { json.try_decode<Numbered>(line.utf8_lossy())?.seq }

// Decoding lets through two things that an event mustn't have, so a line that may have one of them
// gets a second look. An expiry's target is reported ahead of anything else that's wrong with it.
fn parse(line: [u8]) -> Event {
  decoded = decode(line)
  if decoded.is_expiry(line) { check_no_target(line) }
  event = match take decoded {
    :event(read) => read
    :refused(reason) => fail Refusal { reason }
  }

  if line.contains(`\u`) { check_names(line, event.action) }
  event
}

data Line is Json { seq: Seq, action: format.Flat<Action> }
type Decoded = event(Event) | refused(reason: Text)

fn decode(line: [u8]) -> Decoded {
  Line { seq, action } = json.decode<Line>(line) catch e { return :refused(explain(e)) }
  :event(Event { seq, action: action.value })
}

// The library's advice on these values is for whoever declares the types, and not for a sender.
fn explain(problem: json.Error) -> Text {
  reason = "{problem.reason}"
  if problem.path == "mentions" and (reason.starts_with("is null") or reason == "must be a list") {
    `"mentions": must be a list of names`
  } else if reason.starts_with("must be a date and time") {
    "\"{problem.path}\": must be a date and time, such as 2026-01-02T03:04:05Z"
  } else {
    "{problem}"
  }
}

data Typed { name: Text }

Typed is Json { name as "type" }

fn Decoded.is_expiry(self, line: [u8]) -> Bool {
  match self {
    :event(event) => event.action is :expire(_)
    :refused(_) => json.try_decode<Typed>(line.utf8_lossy())?.name == "expire"
  }
}

// A RawJson is only none if it's missing, so a null counts too.
data Targets is Json { author: json.RawJson?, reader: json.RawJson?, id: json.RawJson? }

// Skipping one of these fields would expire more than its sender meant to, and for good.
fn check_no_target(line: [u8]) {
  given = json.decode<Targets>(line) catch e { fail Refusal { reason: "{e}" } }
  for (field, value) in [("author", given.author), ("reader", given.reader), ("id", given.id)] {
    if value is not none {
      fail Refusal {
        reason: "\"{field}\": isn't allowed, since an expire acts on everyone's posts",
      }
    }
  }
}

data PostNames is Json { id: PostId, author: User, mentions: List<User> = [] }

Deletion is Json
Pair is Json
Visit is Json

// `json.decode` reads any half of a surrogate pair as U+FFFD. That's harmless in a post's text, but
// it would make different ids or names the same, so those are read again strictly.
fn check_names(line: [u8], action: Action) {
  match action {
    :post(_) => check_strictly<PostNames>(line)
    :revise(_) | :delete(_) => check_strictly<Deletion>(line)
    :follow(_) | :unfollow(_) | :block(_) | :unblock(_) => check_strictly<Pair>(line)
    :visit(_) => check_strictly<Visit>(line)
    :expire(_) => {}
  }
}

fn check_strictly<T: Json + Owned>(line: [u8]) {
  _ = json.decode_strict<T>(line, ignores_unknown_names: true) catch e {
    fail Refusal { reason: "\"{e.path}\": {e.reason}" }
  }
}
