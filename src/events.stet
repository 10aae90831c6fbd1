// The events that the worker consumes, each of which is a line of JSON.
import format
import json { Json }
import ./feeds { PostId, User }

// Events are numbered from 1 with no gaps, which is how a repeated or a lost one is noticed.
pub type Seq = Int where it >= 1

pub data Event { seq: Seq, action: Action }

pub type Action =
  | post(NewPost)
  | revise(Revision)
  | delete(Deletion)
  | follow(Pair)
  | unfollow(Pair)
  | block(Pair)
  | unblock(Pair)
  | visit(Visit)

pub data NewPost { id: PostId, author: User, at: Moment, text: Text }
pub data Revision { id: PostId, text: Text }
pub data Deletion { id: PostId }
pub data Pair { reader: User, author: User }
pub data Visit { reader: User }

pub Action is Json {
  tag = :member("type")
  revise as "edit"
}

data Line is Json { seq: Seq, action: format.Flat<Action> }

fn parse(line: [u8]) -> Event {
  Line { seq, action } = json.decode<Line>(line)
  Event { seq, action: action.value }
}

data Numbered is Json { seq: Seq }

fn seq_of(line: [u8]) -> Seq? { json.try_decode<Numbered>(line.utf8_lossy())?.seq }

pub data Refusal { reason: Text }

// Returns the event that follows the first `consumed`, or none if the line repeats one of those.
// A repeat is known by its number alone, so the rest of it needn't make sense.
pub fn read_next(line: [u8], consumed: Int) -> Event? {
  claim (succeeds and result is none) == (seq_of(line) is some(seq) and seq <= consumed)
  claim if succeeds and result is some(event) { event.seq == consumed + 1 }

  if seq_of(line) is some(seq) and seq <= consumed { return none }

  event = parse(line) catch e { fail Refusal { reason: "{e}" } }
  if event.seq - 1 != consumed {
    fail Refusal { reason: "expected event {consumed + 1}, but got {event.seq}" }
  }

  event
}

// Returns the user whom the event shows to be active, if it names one.
pub fn Action.actor(self) -> read User? {
  match self {
    :post(post) => post.author
    :follow(pair) | :unfollow(pair) | :block(pair) | :unblock(pair) => pair.reader
    :visit(visit) => visit.reader
    :revise(_) | :delete(_) => none
  }
}
