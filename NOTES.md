# Notes

## Open questions about the spec
- May a shared post that mentions me drop out of my feed for a moment, if I unfollow its author while it's spreading? For now it may. It can show through my link before my own copy is written, and the link may go first. Even `feed` without options then lacks it, so it isn't counted as staying, and a page that's read just then can pass over it. That can't happen within the limits that README.md gives for catching up. In the same way, a power cut can take back a chunk that a page read before it was synced, until the next run writes it again.

## Rules that must always hold
1. Once work settles, I have every post that I should: those made since I followed its author, the recent ones from before, and those that mention me, each with its latest text.
2. Once work settles, nobody's feed holds a deleted post, even if it was deleted while it was still spreading.
3. Once work settles, my feed holds nothing from an author whom I've blocked, not even a post that mentions me.
4. I see each post once, even if its author crossed the popularity threshold midway, or I both follow them and am mentioned.
5. My feed is in order of posting time, whatever order the writes finished in.
6. Stopping the worker loses nothing. The next run carries on from where each post had got to.
7. My feed's writes don't queue behind those of a reader who was active less recently.
8. The worker never says "settled" over a store that has lost its journal or a shard.
9. A kill, a power cut or a drain, at any moment, never leaves a store that's refused.
10. After `run --compact` exits with 0, no file in the store holds a deleted post's text.
11. Paging through my feed in either direction never passes over a post that stays in it, and never shows one twice, whatever happens between pages.
12. Once work settles, no feed holds an expired post. Every rule here treats one as deleted.
13. An expiry never takes a post that's dated `before` or later, or one of its author's latest `keep`.
14. I don't have to follow an author to get a post that mentions me.
15. A mention changes no feed but that of the user whom it names.
16. A mention doesn't get past a block, and lifting a block brings no mention back, whether it was made before the block or during it.
17. If posts arrive in time order, catching up from my own pages shows me each new post that stays in my feed exactly once, even while the worker is writing. If I start from a page with `--before`, I must have reached it by paging back from one that had none.
18. An `expire` that names an author, a reader or a post expires nothing.
19. A page with `--before` holds nothing back, whatever its other options, and whatever state the store was left in.

## Other rules
- A block is one-way. If Bob blocks Ann, her posts leave his feed, but she can still follow him.
- A "recent" post is one of the author's latest few by posting time, however old they are.
- A bad or missing event stops the intake, since it might be a deletion or a block. It holds up all later events until it's mended.
- A block ends the reader's follow. A follow is ignored while the block lasts, and lifting the block doesn't bring the follow back.
- A block also ends that author's mentions of the reader for good. Such a post still reaches everyone else, and a later follow can bring it in as a recent post.
- An unfollow takes all of that author's posts out of the feed, but for those that mention the reader. Following again brings in only the recent ones.
- A repeated follow changes nothing. Authors see their own posts only if they follow or mention themselves.
- A post that arrives after a follow reaches that follower, even if it's dated earlier.
- Posting times are kept to the microsecond, and a leap second counts as the second after it.
- An edit doesn't move a post. Of two posts with the same time, the one from the later event is shown first.
- A post's id is used once. A later post with that id is ignored, along with its mentions, even if the first that was heard of it was its deletion. An edit of an unknown or deleted post is ignored too.
- Ids and names are compared exactly, and can't be empty or have half of a surrogate pair, such as `\ud83d`. In a post's text, such a half becomes U+FFFD. Blank lines and unknown fields are skipped, apart from an expiry's `author`, `reader` and `id`.
- An event whose `seq` has been consumed is skipped, whatever it says, and the exit code is still 0. So a sender that starts again from 1 loses its deletions and blocks. A line that isn't a JSON object with one valid `seq` is never taken for a repeat, since it may be what's left of a later event.
- A user counts as active at each of their posts, follows, unfollows, blocks, unblocks and visits, in the order of those events. Each shard serves its own readers in that order, side by side with the others.
- Whether a post is copied or shared is settled when it arrives, so an author who falls below the threshold has new posts copied again. Readers see no difference.
- A mentioned user always gets a copy of their own, even if they follow a popular author. So `status` counts a shared post's list as one feed, and each mentioned user's as another.
- A post that was consumed before mentions existed mentions nobody, even if its event had that field.
- Changing `--popular` or `--backfill` affects only later events.
- While a million writes are waiting, the worker takes no more events, not even deletions. A chunk ends early once it has a megabyte of text.
- A deleted post's text stays in the store's files, where no command shows it, until they're compacted. That happens as they grow, after each hour of a run, and at the end of `run --compact`. The first hour's compaction rewrites every file, so it also erases what earlier runs left.
- A run finishes any compaction that's due before it ends, unless it's draining.
- If `--compact` can't finish, the run exits with 3 and doesn't say "settled", even after a bad event. If a drain cuts it short, the run ends by that signal, and some files may not have been rewritten.
- Only an `expire` trims feeds. It acts once, on the posts that came before it, so a post that arrives later spreads whatever its date. It makes nobody active.
- `keep` counts all of an author's live posts, old or new, whether or not a given reader has them. If it's left out, it's the `--backfill` of the run that consumed the event. A `keep` of null is a bad event, since an expiry can't be undone.
- `before` and a cursor's time are kept to the microsecond, like posting times.
- Later events, even deletions, wait until an expiry has reached the last feed that it removes copies from. A drain doesn't wait.
- A post counts as spreading in a shard until a chunk takes the last of its writes there, including any for edits or follows that came meanwhile. A shared post also counts as spreading until the shard's followers have their links. One that's deleted holds nothing back after the shard's next chunk.
- A page without `--before` may briefly hold back a post that an earlier page showed. That happens if the reader's feed gets its first link to a shared list while an earlier shared post is spreading, or while work that an earlier version left is finished.
- Only the top of a feed is held back. A post that's dated earlier than one which pages already show is shown as soon as it's written.
- A cursor needn't be one that was printed. Any time that a post could have, a slash and a `seq` from 1 will do. If `--after` is at or above `--before`, the page is empty.
- A part counts as missing if either of its files, NAME.0 and NAME.1, is gone, or both are empty. That goes for a shard that has never been written to as well.
- `run` also refuses a journal that lacks events which a shard has writes for, since it couldn't delete those posts. Only `run` compares the parts, so `status` and `feed` show an older copy as it is.
- If a part is removed while a worker runs, it exits with 3 at its next write there, or else when it ends.
- If a store's first run was cut short, `status` and `feed` work too, and a shard that it hadn't created has empty feeds. If it hadn't even made the journal's folder, there's no store yet.
- A store from the first version is taken for one whose first run was cut short if it lacks a shard, and its journal has neither counted a write as done nor been compacted. Creating the shard then loses nothing.
