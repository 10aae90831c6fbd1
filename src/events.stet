// The events that the worker consumes, each of which is a line of JSON.
import format
import json { Json }
import ./feeds { PostId, User }

// Events are numbered from 1 with no gaps, which is how a repeated or a lost one is noticed.
pub type Seq = Int where it >= 1

pub data Event { seq: Seq, action: Action }

pub type Action =
  | post(NewPost)
  | revise(Revision)
  | delete(Deletion)
  | follow(Pair)
  | unfollow(Pair)
  | block(Pair)
  | unblock(Pair)
  | visit(Visit)

pub data NewPost { id: PostId, author: User, at: Moment, text: Text }
pub data Revision { id: PostId, text: Text }
pub data Deletion { id: PostId }
pub data Pair { reader: User, author: User }
pub data Visit { reader: User }

pub Action is Json {
  tag = :member("type")
  revise as "edit"
}

data Line is Json { seq: Seq, action: format.Flat<Action> }

pub fn parse(line: [u8]) -> Event {
  Line { seq, action } = json.decode<Line>(line)
  Event { seq, action: action.value }
}

// Returns the user whom the event shows to be active, if it names one.
pub fn Action.actor(self) -> read User? {
  match self {
    :post(post) => post.author
    :follow(pair) | :unfollow(pair) | :block(pair) | :unblock(pair) => pair.reader
    :visit(visit) => visit.reader
    :revise(_) | :delete(_) => none
  }
}
