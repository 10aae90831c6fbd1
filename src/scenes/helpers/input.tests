// Builds the worker's input. A scene only spells out a line of JSON if it's about that spelling.
import json
import /src/events { Action, Count, Deletion, Expiry, NewPost, Pair, Revision, Visit }
import /src/feeds { PostId, User }
import /src/model { Step }

// Returns the events as lines of input, numbered from `first`.
pub fn lines(events: [Action], first: Int = 1) -> Text {
  var text = ""
  for index, event in events {
    text.add("\{\"seq\":{first + index},{json.encode(event)[1..]}\n")
  }

  text
}

// Returns the events that a test's generated steps stand for.
pub fn drawn(steps: [Step]) -> List<Action> { steps.map(step => step.action()) }

// Times are in seconds since 1970.
pub fn post(
  id: PostId,
  author: User,
  second: Int,
  text: Str = "new",
  mentions: List<User>? = none,
) -> Action {
  :post(NewPost { id, author, at: Moment.from_seconds(second), text, mentions })
}

pub fn revise(id: PostId, text: Str) -> Action { :revise(Revision { id, text }) }
pub fn delete(id: PostId) -> Action { :delete(Deletion { id }) }
pub fn follow(reader: User, author: User) -> Action { :follow(Pair { reader, author }) }
pub fn unfollow(reader: User, author: User) -> Action { :unfollow(Pair { reader, author }) }
pub fn block(reader: User, author: User) -> Action { :block(Pair { reader, author }) }
pub fn unblock(reader: User, author: User) -> Action { :unblock(Pair { reader, author }) }
pub fn visit(reader: User) -> Action { :visit(Visit { reader }) }

pub fn expire(before: Int, keep: Count?) -> Action {
  :expire(Expiry { before: Moment.from_seconds(before), keep })
}

pub const first_post: List<Action> = [follow("bob", "ann"), post("p", "ann", 1)]

// A history in two halves. Ann crosses a threshold of 2 in the second.
pub const first_half: List<Action> = [
  follow("bob", "ann"),
  post("p", "ann", 2),
  post("q", "ann", 3),
  follow("ann", "bob"),
]

pub const second_half: List<Action> = [
  post("r", "ann", 1),
  follow("cy", "ann"),
  post("s", "ann", 0),
  delete("p"),
  revise("q", "edited"),
  post("t", "bob", 1),
]

// Bob follows Ann and Dee, and Cy just Ann. With a threshold of 2, only her first post is copied.
// Dee's d2 is tied with Ann's a4.
pub const two_authors: List<Action> = [
  follow("bob", "ann"),
  follow("bob", "dee"),
  post("d1", "dee", 10, "Quiet"),
  post("a1", "ann", 20, "Ancient"),
  follow("cy", "ann"),
  post("a2", "ann", 30, "Stale"),
  post("a3", "ann", 40),
  post("a4", "ann", 50),
  post("d2", "dee", 50),
  post("a5", "ann", 60),
]
