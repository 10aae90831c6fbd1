// A plain model of what each reader should see once work settles. It knows nothing of slots,
// windows, chunks or popularity, and calls none of the program's code.
import random
import ./events { Action, Deletion, Expiry, NewPost, Pair, Revision, Visit }
import ./feeds { Post, User }

// There are only a few of each, so that generated steps often concern the same ones.
pub type Person = ann | bob | cy
pub type Id = p | q | r | s | t
pub type Few = Int where 0 <= it <= 3

pub type Step =
  | post(Id, author: Person, second: Few)
  | mention(Id, author: Person, second: Few, List<Person>)  // This is a post with mentions.
  | revise(Id, version: Few)
  | delete(Id)
  | follow(reader: Person, author: Person)
  | unfollow(reader: Person, author: Person)
  | block(reader: Person, author: Person)
  | unblock(reader: Person, author: Person)
  | visit(Person)
  | expire(before: Few, keep: Few?)

pub fn Step.action(self) -> Action {
  match self {
    :post(id, author, second) => {
      at = Moment.from_seconds(second)
      :post(NewPost { id: id.name, author: author.name, at, text: "new" })
    }
    :mention(id, author, second, people) => {
      (at, mentions) = (Moment.from_seconds(second), people.map(person => User(person.name)))
      :post(NewPost { id: id.name, author: author.name, at, text: "new", mentions })
    }
    :revise(id, version) => :revise(Revision { id: id.name, text: "version {version}" })
    :delete(id) => :delete(Deletion { id: id.name })
    :follow(reader, author) => :follow(pair(reader, author))
    :unfollow(reader, author) => :unfollow(pair(reader, author))
    :block(reader, author) => :block(pair(reader, author))
    :unblock(reader, author) => :unblock(pair(reader, author))
    :visit(reader) => :visit(Visit { reader: reader.name })
    :expire(second, keep) => :expire(Expiry { before: Moment.from_seconds(second), keep })
  }
}

fn pair(reader: Person, author: Person) -> Pair {
  Pair { reader: reader.name, author: author.name }
}

pub type Model {
  backfill: Size,
  pub readonly seq: Int = 0,
  posts: List<Post> = [],  // These are kept newest first.
  used_ids: Set<Text> = Set(),
  // For each follow, this has the ids of the posts that it has brought.
  follows: Map<Pair, Set<Text>> = Map(),
  // For each reader and author, this has the ids of the posts that mentions have brought.
  mentions: Map<Pair, Set<Text>> = Map(),
  blocks: Set<Pair> = Set(),
}

pub fn Model.new(backfill: Size) -> Model { Model { backfill } }

pub fn Model.apply(edit self, action: Action) {
  @seq += 1
  match action {
    :post(new) => if @used_ids.add(new.id) { @add_post(new) }
    :revise(revision) => for edit post in @posts {
      if post.id == revision.id { post.text = revision.text }
    }
    :delete(deletion) => {
      @used_ids.add(deletion.id)
      @posts.retain(post => post.id != deletion.id)
    }
    :follow(follow) => if not @blocks.has(follow) and not @follows.has(follow) {
      theirs = @posts.filter(post => post.author == follow.author)
      @follows[follow] = Set.of(theirs.first_items(@backfill).map(post => "{post.id}"))
    }
    :unfollow(follow) => _ = @follows.swap_remove(follow)
    :block(block) => {
      @blocks.add(block)
      _ = @follows.swap_remove(block)
      _ = @mentions.swap_remove(block)
    }
    :unblock(block) => @blocks.swap_remove(block)
    :visit(_) => {}
    :expire(expiry) => @expire(expiry.before, expiry.keep else @backfill)
  }
}

fn Model.expire(edit self, before: Moment, keep: Int) {
  var kept = List<Post>()
  for index, post in @posts {
    newer = @posts[..index].count(other => other.author == post.author)
    if post.at >= before or newer < keep { kept.push(post) }
  }

  @posts = kept
}

fn Model.add_post(edit self, new: NewPost) {
  post = Post { id: new.id, author: new.author, at: new.at, seq: @seq, text: new.text }
  @posts.insert(@posts.count(other => other.at > new.at), post)
  for follow in @follows.keys() {
    if follow.author == new.author { @follows[follow].add(new.id) }
  }

  for reader in new.mentions else [] {
    named = Pair { reader, author: new.author }
    if not @blocks.has(named) { @mentions.get_or_insert(named, Set()).add(new.id) }
  }
}

pub fn Model.feed(self, reader: User) -> List<Post> {
  @posts.filter(post => {
    both = Pair { reader, author: post.author }
    (@follows.get(both) is some(followed) and followed.has(post.id))
      or (@mentions.get(both) is some(mentioned) and mentioned.has(post.id))
  })
}

// Returns none if there's no such post, or it has been deleted or has expired.
pub fn Model.text_of(self, id: Str) -> Text? { @posts.first_where(post => post.id == id)?.text }

// A history in which posts arrive in time order, each with an id of its own.
pub type Timeline {
  pub readonly model: Model,
  pub readonly actions: List<Action> = [],
  posts: List<Post> = [],
  // For each reader, this has the posts that came to them when they were made, and have stayed.
  new_posts: Map<Person, List<Text>> = Map(),
}

// It starts with three followers for Ann, two for Cy and one for Bob.
pub fn Timeline.new(backfill: Size) -> Timeline {
  var timeline = Timeline { model: Model.new(backfill) }
  for reader in Person.all { _ = timeline.add(:follow(reader, :ann)) }
  for step in [Step.follow(:bob, :cy), :follow(:cy, :cy), :follow(:cy, :bob)] {
    _ = timeline.add(step)
  }

  timeline
}

// Most steps are posts, and follows are made more often than they're ended.
pub fn draw_step(edit rng: random.Rng) -> Step {
  (one, other) = (Person.all[rng.below(3)], Person.all[rng.below(3)])
  (id, few) = (Id.all[rng.below(3)], Few(rng.below(4)))
  match rng.below(24) {
    0..=9 => :post(id, one, 0)
    10..=12 => :mention(id, one, 0, [other])
    13..=16 => :follow(one, other)
    17 => :unfollow(one, other)
    18 => :block(one, other)
    19 | 20 => :unblock(one, other)
    21 => :revise(id, few)
    22 => :delete(id)
    else => :expire(3, few)
  }
}

// A step's id or time stands for one of the latest posts.
pub fn Timeline.add(edit self, step: Step) -> Action {
  seq = @actions.size + 1
  var action = step.action()
  match edit action {
    :post(new) => {
      (new.id, new.at) = ("p{seq}", Moment.from_seconds(seq / 2))
      @posts.push(Post { id: new.id, author: new.author, at: new.at, seq, text: new.text })
    }
    :revise(revision) => revision.id = @recent_id(revision.id)
    :delete(deletion) => deletion.id = @recent_id(deletion.id)
    :expire(expiry) => expiry.before = Moment.from_seconds(seq / 2 - expiry.before.seconds())
    else => {}
  }

  @actions.push(action)
  @model.apply(action)
  for reader in Person.all {
    feed = @model.feed(reader.name)
    edit ids = @new_posts.get_or_insert(reader, [])
    if action is :post(new) { ids.push(new.id) }
    ids.retain(id => feed.any(post => post.id == id))
  }

  action
}

// Returns the number of the event that made one of a timeline's posts.
pub fn seq_in(id: Str) -> Int {
  id.strip_prefix("p")?.to_int() else panic("it's a timeline's id")
}

fn Timeline.recent_id(self, name: Str) -> feeds.PostId {
  back = Int(Id.from_name(name) else panic("it's one of the few ids"))
  @posts.get(@posts.size - 1 - back)?.id else "unknown"
}

// Checks what a reader was shown by catching up from the start, once work has settled.
pub fn Timeline.expect_caught_up(self, reader: Person, shown: [Text]) {
  expected = @new_posts.get(reader) else []
  expect Set.of(shown).size == shown.size
  expect shown.filter(id => expected.has(id)) == expected
}
