# Notes

## Rules that must always hold
1. Once work settles, I have every post that I should, each with its latest text: those made since I followed its author, the recent ones from before, and those that mention me, whether or not I follow their author.
2. Once work settles, nobody's feed holds a deleted or expired post, even if it went while it was still spreading. Every rule here treats an expired post as deleted.
3. Once work settles, my feed holds nothing from an author whom I've blocked, not even a post that mentions me. Lifting the block brings no mention back, whether it was made before the block or during it.
4. I see each post once, even if its author crossed the popularity threshold midway, or I both follow them and am mentioned.
5. My feed is in order of posting time, whatever order the writes finished in.
6. A mention changes no feed but that of the user whom it names.
7. An expiry never takes a post that's dated `before` or later, or one of its author's latest `keep`. One that names an author, a reader or a post takes nothing.
8. My feed's writes don't queue behind those of a reader who was active less recently.
9. A drain, a kill or a power cut, at any moment, loses no work and never leaves a store that's refused. The next run carries on from where each post had got to.
10. The worker never says "settled" over a store that has lost its journal or a shard.
11. After `run --compact` exits with 0, no file in the store holds a deleted post's text.
12. Paging through my feed in either direction never passes over a post that stays in it, and never shows one twice, whatever happens between pages. A page with `--before` holds nothing back, whatever its other options, and whatever state the store was left in. A post that briefly leaves the feed, as README.md says one may, doesn't count as staying.
13. If posts arrive in time order, catching up from my own pages shows me each new post that stays in my feed exactly once, even while the worker is writing. If I start from a page with `--before`, I must have reached it by paging back from one that had none.

## Other rules

### Follows and blocks
- A "recent" post is one of the author's latest few by posting time, however old they are.
- A post that arrives after a follow reaches that follower, even if it's dated earlier.
- A repeated follow changes nothing. Authors see their own posts only if they follow or mention themselves.
- An unfollow takes all of that author's posts out of the feed, but for those that mention the reader. Following again brings in only the recent ones.
- A block is one-way. If Bob blocks Ann, her posts leave his feed, but she can still follow him.
- A block ends the reader's follow. A follow is ignored while the block lasts, and lifting the block doesn't bring the follow back.
- A post whose mention was blocked still reaches everyone else, and a later follow can bring it in as a recent post.

### Posts
- Of two posts with the same time, the one from the later event is shown first. An edit doesn't move a post.
- A post's id is used once. A later post with that id is ignored, along with its mentions, even if the first that was heard of it was its deletion. An edit of an unknown or deleted post is ignored too.
- Whether a post is copied or shared is settled when it arrives, so an author who falls below the threshold has new posts copied again.

### Mentions
- A name in `mentions` may be new, or the author's own, and one that's listed twice counts once. Anything but a list of names, even null, makes a bad event.
- A post's text is never searched for names, and an edit can't change who is mentioned.
- A mention isn't a follow. It brings in no other post, and doesn't count towards `--popular`.
- A mentioned user always gets a copy of their own, even if they follow a popular author. So `status` counts a shared post's list as one feed, and each mentioned user's as another.

### Expiry
- An expiry acts once, on the posts that came before it, so a post that arrives later spreads whatever its date.
- `keep` counts all of an author's live posts, old or new, whether or not a given reader has them. A `keep` of null is a bad event, since an expiry can't be undone.

### Input
- Every time, in an event or a cursor, is kept to the microsecond, and a leap second counts as the second after it.
- Ids and names are compared exactly, and can't be empty or have half of a surrogate pair, such as `\ud83d`. In a post's text, such a half becomes U+FFFD.
- Blank lines are skipped, and so are unknown fields, but for the three that an expiry can't have.
- A bad or missing event stops the intake, since it might be a deletion or a block. It holds up all later events until it's mended.
- An event whose `seq` has been consumed is skipped, whatever it says, and the exit code is still 0. So a sender that starts again from 1 loses its deletions and blocks. A line that isn't a JSON object with one valid `seq` is never taken for a repeat, since it may be what's left of a later event.

### The worker
- A user counts as active at each of their posts, follows, unfollows, blocks, unblocks and visits, in the order of those events, and at no other time. Each shard serves its own readers in that order, side by side with the others.
- Changing `--popular` or `--backfill` affects only later events.
- The worker takes no more events, not even deletions, while a million writes are waiting, or until an expiry has reached the last feed that it removes copies from.
- A chunk ends early once it has a megabyte of text.

### Compaction
- A deleted post's text stays in the store's files, where no command shows it, until they're compacted. That happens as they grow, after each hour of a run, and at the end of `run --compact`. The first hour's compaction rewrites every file, so it also erases what earlier runs left.
- A run finishes any compaction that's due before it ends, unless it's draining.
- If `--compact` can't finish, the run doesn't say "settled", and exits with 3 even after a bad event. If a drain cuts it short, some files may not have been rewritten.

### Pages
- A cursor needn't be one that was printed. Any time that a post could have, a slash and a `seq` from 1 will do. If `--after` is at or above `--before`, the page is empty.
- Only the top of a feed is held back. A post that's dated earlier than one which pages already show is shown as soon as it's written.
- A post counts as spreading in a shard until a chunk takes the last of its writes there, including any for edits or follows that came meanwhile. A shared post also counts as spreading until the shard's followers have their links. One that's deleted holds nothing back after the shard's next chunk.
- A post that was shown may be held back again if the reader's feed gets its first link to a shared list while an earlier shared post is spreading, or while work that an earlier version left is finished.

### Lost parts
- A part counts as missing if either of its files, NAME.0 and NAME.1, is gone, or both are empty. That goes for a shard that has never been written to as well.
- A journal that lacks an event, or whose snapshot contradicts itself, counts as damaged. So does a shard with a record that can't be read.
- A run that's refused consumes nothing and creates nothing. Nothing rebuilds a single part.
- If a part is removed while a worker runs, it exits with 3 at its next write there, or else when it ends.
- If a store's first run was cut short, it has lost nothing and the next run carries on. Meanwhile `status` and `feed` work too, and a shard that it hadn't created has empty feeds. If it hadn't even made the journal's folder, there's no store yet.

### Stores from earlier versions
- A post that was consumed before mentions existed mentions nobody, even if its event had that field.
- If an earlier version left a post spreading, a cursor that's taken before this version writes to the store may be past it.
- The first version didn't number its chunks. So a part that it replaced with an empty one isn't noticed, and nor is an older copy that lacks only what it wrote. `--compact` can't erase a post that such a store still shows.
- A store from the first version is taken for one whose first run was cut short if it lacks a shard, and its journal has neither counted a write as done nor been compacted. Creating the shard then loses nothing.
