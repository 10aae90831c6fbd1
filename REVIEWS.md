# Reviews

## 2027-01-07, of 4865dde

**Tried, and found right.** 600 random histories of every kind of event against a separate model, over several runs with changing options, kills, drains, paging, and a search for deleted text after `--compact`. Odd times, names, `mentions` and JSON. A 100 MB post and a 2.3 GB journal. Logs cut short or with a bit flipped, a store behind a link, one inside another and one replaced in use, two workers, and `status` piped into `run`. No settled feed was ever wrong.

### Bugs
Options are the defaults unless they're given. Times are for `stet build`'s program on four cores.

**1. A reader who catches up with `--after` while the worker runs misses posts, even ones that arrive in time order.**
- Input: Bob follows `ann` and `star`. Then 9,000 others follow `ann`, 10,000 follow `star`, and `star` posts `first`. Let that settle, and keep Bob's cursor. Start a run in which `ann` posts `copied` at 00:00:01, and then `star` posts `shared` at 00:00:02. Until it has ended, repeat `feed STORE bob --limit 50 --after CURSOR`, going on from each page's first cursor, as README.md says to.
- Right: he's shown both posts. The ticket for pages (f8d3659) wants `--after` to work "so that a reader who's catching up skips nothing", and README.md gives no warning. Rule 11 in NOTES.md rules this out too, unless it's only meant for posts that were in the feed before the first page.
- Seen, five times out of five: he's shown `shared` and never `copied`, with exit code 0. His whole feed has both in the end.

**2. An expiry can take over a minute to remove no copies, and holds up a drain and every later `status`.**
- Input: `ann` makes 50,000 posts dated 2026-01-01 and 20 dated 2027-01-07. Then 1,000,000 users follow her, as when a site loads its archive and then its follows. Run that with `--backfill 1 --compact` (10 s), so no feed has an old post. Then run `{"seq":1050021,"type":"expire","before":"2026-06-01T00:00:00Z","keep":0}`, and send SIGTERM after 10 s.
- Right: the worker ends promptly, since README.md says that a drain doesn't wait for an expiry. `status` takes about the 0.5 s that it took before.
- Seen: the worker ended 74 s after the signal. Each `status` then took 75 s, and a run with no events 74 s, until a `--compact`. With 20,000 posts and 500,000 followers, the expiry took 15 s.

**3. An expiry takes quadratic time if a user who's often mentioned has writes waiting.**
- Input, as one file for a new store: `r8`, `r29` and `r36` follow `ann`. They share a shard with `support`, and go first there. She makes 1,000 posts dated 2027-01-07, 100,000 dated 2026-01-01 and 100,000 more dated 2027-01-07, each with `"mentions":["support"]`. Last comes the `expire` of bug 2, with the next `seq`.
- Right: about 10 s at most. The ticket for expiry allows twice what deletions take, and with 100,000 deletions in its place the run takes 5 s. If `support` follows her and isn't mentioned, the run with the expiry takes 4 s.
- Seen: 63 to 69 s, and then 53 to 65 s for `status`. Half as many posts took 17 s. The order matters, since without the first 1,000 posts it took 5 s.

### For the owner to decide
Each of these was tried. All but the last two follow from what README.md or NOTES.md says.
- **Blocking a spammer is slow.** After 200,000 posts that each mention one user, 50,000 of those users' blocks took 60 s, and the next `status` 57 s. Later events, deletions included, wait behind them.
- **One bad name in `mentions` stops the intake.** After `"mentions":[""]`, the next event's deletion wasn't consumed. If the site takes names from what users type, it has to check them.
- **A deletion that reuses a `seq` is dropped with exit code 0,** and its post stays in feeds. The only sign is a count of repeats.
- **A mention that's made during a block never arrives,** even once the block is lifted. This is already an open question in NOTES.md.
- **Catching up also misses a post that arrives late with an earlier date,** since it lands below the reader's cursor. Unlike bug 1, this happens on a settled store too.
- **`feed` can show a deleted post from a shard that's cut short,** with exit code 0, if the last worker was killed. README.md says that a damaged shard gives 3, though it admits this gap for an older copy. `run` does refuse that store, and after a clean stop so does `feed`.
- **A busy worker that's paused for 35 s fails when it resumes** (SIGSTOP, then SIGCONT; four times out of four). It exits with 3 and "can't sync the journal" or "can't sync the feeds", on a healthy disk. The next run carries on.

## 2027-01-07, second review, of 0f45ca6

This looked where the first didn't: upgrades, long runs, very large stores and restoring backups. The first review's findings weren't tried again.

**Tried, and found right.** 600 random histories against a separate model, each passed from builds of the four earlier versions up to this one, with kills and drains on the way, and then searched for deleted text after `--compact`. 15,000 calls of `feed` and `status` during 1,250 short runs that compacted, drained or were killed. A real hour's run, which erased deleted text. Spreading, expiring and compacting 60 million copies (14 GB), and a 4.4 GB snapshot. Three workers racing to create a store, 400 times. Limits on file size and open files, closed streams, a named pipe with no writer, logs cut short after `--compact`, odd store paths and options, and repeated keys, bad UTF-8 and deep nesting in events. No settled feed was ever wrong, and nothing was lost.

### Bugs
Options are the defaults unless they're given. Times are for `stet build`'s program on four cores, and memory is the peak resident size.

**1. An expiry that reaches millions of readers takes up to three times the memory of the same deletions.**
- Input: for each `i` below 5,000,000, `r{i}` follows `a{i % 1000}`. Then each of those 1,000 authors makes one post dated 2026-01-01. Run that with `--compact` (72 s). On one copy of the store, run `{"seq":5001001,"type":"expire","before":"2026-06-01T00:00:00Z","keep":0}`. On another, delete the 1,000 posts with an event each.
- Right: 2.5 GB at most. The ticket for expiry (f8d3659) says that one `expire` "should need no more than twice what such deletions do, in time or memory", and that its memory mustn't grow with the copies that it removes.
- Seen, twice each: the expiry took 3.6 GB, and the deletions 1.2 GB, which is about what a run with no events takes. With 3,000,000 readers of 600 authors it was 2.2 GB against 0.9 GB, and with 1,000,000 of 200 it was within the bound. So was removing 5 million copies from just 50,000 readers.

**2. A drain waits for a large shard's compaction, and prints a stack trace.**
- Input: take the first 5,000 names of `r0`, `r1`, … whose CRC-32 is a multiple of 16, which are all in `feeds-01`. They follow `ann`, and she makes 8,000 posts of 40 characters. Run that (270 s, 4 GB on disk, 11 GB of memory). This stands in for one shard of a site with 640 million copies. Then start `run STORE --compact < /dev/null`, and send SIGTERM after 8 s.
- Right: the worker ends promptly. README.md says that a drain ends "without waiting for any compaction", and the ticket for `--compact` (9edab80) names this very case. An idle worker on the same store ended 0.01 s after the signal.
- Seen, four times out of four (once with the signal at 4 s): it ended 26 to 29 s after the signal, which is longer than some supervisors wait before they kill. It printed "A task was canceled or timed out over 5 s ago, but it's still calling tasks.yield_now", and a stack trace. With 60 million copies spread over all of the shards, the wait was up to 3 s.

### For the owner to decide
Each of these was tried.
- **A backup that's copied over the store can be refused as damaged.** Run with `--compact`, back up with `cp -a STORE BACKUP`, run one more post, and restore with `cp -a BACKUP/. STORE/`. `run`, `status` and `feed` then exit with 3, and `run` says to copy it again or restore a backup, or else to remove `journal.end`. The same steps work if the backup didn't follow a `--compact`. README.md says to "replace the whole store", but not to remove the old one first.
- **Unfollowing a prolific author is slow.** With 30,000 followers and 100,000 shared posts, 20,000 unfollows took 43 s, though each removes one link. The next `status` took 44 s. README.md names this cost, but not that `status` pays it again.
- **So is deleting the old posts of an author who has since become popular.** On the store of the first review's bug 2, 20,000 deletions that removed no copies took 103 s, and the next `status` 88 s. README.md names this cost too.
- **Memory peaks at about four times the live posts' text.** With 4.4 GB of text and no followers, a run took 18 GB, and `status` alone 13 GB. README.md only says that the worker keeps live posts in memory.
- **The run after a kill can rewrite the whole store before it ends.** On a 5.6 GB store, a run of 1,500 posts takes about 4 s. When it was killed midway, the next run took 98 s or more, three times out of three. Killing an idle worker cost nothing.
- **An `expire` that names an `author` expires everyone's posts,** with exit code 0, since unknown fields are skipped. That can't be undone.
- **A part can't be moved to another disk behind a link.** With `feeds-01` as a link that leads out of the store, `run` and its readers' `feed` exit with 3, and advise editing package.stet.
