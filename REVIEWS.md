# Reviews

## 2027-01-07, of 4865dde

**Tried, and found right.** 600 random histories of every kind of event against a separate model, over several runs with changing options, kills, drains, paging, and a search for deleted text after `--compact`. Odd times, names, `mentions` and JSON. A 100 MB post and a 2.3 GB journal. Logs cut short or with a bit flipped, a store behind a link, one inside another and one replaced in use, two workers, and `status` piped into `run`. No settled feed was ever wrong.

### Bugs
Options are the defaults unless they're given. Times are for `stet build`'s program on four cores.

**1. A reader who catches up with `--after` while the worker runs misses posts, even ones that arrive in time order.**
- Input: Bob follows `ann` and `star`. Then 9,000 others follow `ann`, 10,000 follow `star`, and `star` posts `first`. Let that settle, and keep Bob's cursor. Start a run in which `ann` posts `copied` at 00:00:01, and then `star` posts `shared` at 00:00:02. Until it has ended, repeat `feed STORE bob --limit 50 --after CURSOR`, going on from each page's first cursor, as README.md says to.
- Right: he's shown both posts. The ticket for pages (f8d3659) wants `--after` to work "so that a reader who's catching up skips nothing", and README.md gives no warning. Rule 11 in NOTES.md rules this out too, unless it's only meant for posts that were in the feed before the first page.
- Seen, five times out of five: he's shown `shared` and never `copied`, with exit code 0. His whole feed has both in the end.

**2. An expiry can take over a minute to remove no copies, and holds up a drain and every later `status`.**
- Input: `ann` makes 50,000 posts dated 2026-01-01 and 20 dated 2027-01-07. Then 1,000,000 users follow her, as when a site loads its archive and then its follows. Run that with `--backfill 1 --compact` (10 s), so no feed has an old post. Then run `{"seq":1050021,"type":"expire","before":"2026-06-01T00:00:00Z","keep":0}`, and send SIGTERM after 10 s.
- Right: the worker ends promptly, since README.md says that a drain doesn't wait for an expiry. `status` takes about the 0.5 s that it took before.
- Seen: the worker ended 74 s after the signal. Each `status` then took 75 s, and a run with no events 74 s, until a `--compact`. With 20,000 posts and 500,000 followers, the expiry took 15 s.

**3. An expiry takes quadratic time if a user who's often mentioned has writes waiting.**
- Input, as one file for a new store: `r8`, `r29` and `r36` follow `ann`. They share a shard with `support`, and go first there. She makes 1,000 posts dated 2027-01-07, 100,000 dated 2026-01-01 and 100,000 more dated 2027-01-07, each with `"mentions":["support"]`. Last comes the `expire` of bug 2, with the next `seq`.
- Right: about 10 s at most. The ticket for expiry allows twice what deletions take, and with 100,000 deletions in its place the run takes 5 s. If `support` follows her and isn't mentioned, the run with the expiry takes 4 s.
- Seen: 63 to 69 s, and then 53 to 65 s for `status`. Half as many posts took 17 s. The order matters, since without the first 1,000 posts it took 5 s.

### For the owner to decide
Each of these was tried. All but the last two follow from what README.md or NOTES.md says.
- **Blocking a spammer is slow.** After 200,000 posts that each mention one user, 50,000 of those users' blocks took 60 s, and the next `status` 57 s. Later events, deletions included, wait behind them.
- **One bad name in `mentions` stops the intake.** After `"mentions":[""]`, the next event's deletion wasn't consumed. If the site takes names from what users type, it has to check them.
- **A deletion that reuses a `seq` is dropped with exit code 0,** and its post stays in feeds. The only sign is a count of repeats.
- **A mention that's made during a block never arrives,** even once the block is lifted. This is already an open question in NOTES.md.
- **Catching up also misses a post that arrives late with an earlier date,** since it lands below the reader's cursor. Unlike bug 1, this happens on a settled store too.
- **`feed` can show a deleted post from a shard that's cut short,** with exit code 0, if the last worker was killed. README.md says that a damaged shard gives 3, though it admits this gap for an older copy. `run` does refuse that store, and after a clean stop so does `feed`.
- **A busy worker that's paused for 35 s fails when it resumes** (SIGSTOP, then SIGCONT; four times out of four). It exits with 3 and "can't sync the journal" or "can't sync the feeds", on a healthy disk. The next run carries on.
