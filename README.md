# fanout

A worker that copies new posts into followers' feeds in resumable chunks. It serves recently active readers first, gives very popular authors one shared list that feeds link to, and chases edits, deletions and blocks through unfinished work. A post also reaches the users whom it mentions. Feeds can be read a page at a time, and old posts can expire.

## Using it
`stet build` writes the program to tmp/main.

    cat > /tmp/events.jsonl <<'END'
    {"seq":1,"type":"post","id":"p1","author":"ann","at":"2027-01-06T09:00:00Z","text":"Helo"}
    {"seq":2,"type":"follow","reader":"bob","author":"ann"}
    {"seq":3,"type":"post","id":"p2","author":"ann","at":"2027-01-06T10:00:00Z","text":"Oops"}
    {"seq":4,"type":"edit","id":"p1","text":"Hello"}
    {"seq":5,"type":"delete","id":"p2"}
    END
    tmp/main run data /tmp/events.jsonl  # fanout: settled after event 5
    tmp/main feed data bob               # {"id":"p1","author":"ann","at":"2027-01-06T09:00:00.000Z","text":"Hello"}
    tmp/main status data                 # {"consumed":5,"unfinished":[]}

- `run STORE [EVENTS]` consumes events from a file, a named pipe or standard input, and ends once the input has ended and work has settled. A store has one worker at a time.
  - `--chunk 500` is how many entries are written at a time to each shard of the store.
  - `--popular 10000` is how many followers it takes for an author's new posts to go in a shared list.
  - `--backfill 20` is how many posts a new follow brings in, and how many of each author's an expiry keeps by default.
  - `--compact` rewrites the store once work has settled, even after a bad event, so that no file holds a deleted post's text or text that an edit replaced. With no events, run `tmp/main run data --compact < /dev/null`. It took 13 s for a 2 GB store. Backups and the disk's freed blocks still have the old text.
- `feed STORE READER` prints a feed, newest first. With any of these options, each line ends with a `cursor`, such as `2027-01-06T09:00:00.000Z/1`. That marks a place in any reader's feed, even once its post has gone.
  - `--before CURSOR` keeps the posts below that place, and `--after CURSOR` those above it.
  - `--limit N` then keeps the newest N, or with `--after` the oldest N. So to go back, pass a page's last cursor to `--before`, and to catch up, pass its first to `--after`. A page still reads the reader's whole shard, so it takes about as long as the whole feed.
  - Paging in either direction never passes over a post that stays in the feed, and never shows one twice, whatever happens between pages.
  - A page with `--before` holds nothing back, and nor does `feed` without options. Other pages may hold back the newest posts while an earlier one is still spreading (see "Catching up").
- `status STORE` prints the number of the latest event that was consumed, and how many feeds each unfinished post, deletion or link to a shared list has left. Like `feed`, it works while a worker is running.

Each event is a line of JSON. `seq` numbers them from 1 with no gaps, for the whole life of the store.

| `type` | Other fields |
|-|-|
| `post` | `id`, `author`, `at` (RFC 3339), `text`, and optionally `mentions` (a list of names) |
| `edit` | `id`, `text` |
| `delete` | `id` |
| `follow`, `unfollow`, `block`, `unblock` | `reader`, who does it, and `author` |
| `visit` | `reader`, who is active now |
| `expire` | `before` (RFC 3339), and optionally `keep` (from 0) |

**Catching up.** If posts arrive in time order, going on with `--after` from any page's first cursor shows each later post once, whether it's copied, shared or a mention. That holds while the worker is writing, and through drains and kills. It has these limits:
- If the page that you start from had `--before`, the reader must have reached it by paging back from one of their own pages that had none. From any other `--before`, such as a date in the future or another reader's cursor, a page may be past a post that's still on its way.
- A page without `--before` holds a post back while an earlier one is still spreading to any feed in the reader's shard, or to any shared list if their feed links to one. So an active reader's copies are still written first, but their pages can lag while the worker is behind. If it's stopped midway, they lag until the next run.
- Such a page may even briefly hold back a post that an earlier page showed, as after a first follow of a popular author. It may then be empty, so keep your cursor and ask again.
- A post that arrives with an earlier date than one before it may land below a cursor, and so may the posts that a new follow brings in. Catching up doesn't show those.
- If an earlier version left a post spreading, a cursor that's taken before this version writes to the store may be past it.

**Mentions.** A post with `"mentions":["cy"]` also goes to Cy's feed, whether or not he follows its author, and is printed there like any other. The text is never searched for names.
- A name may be new, or the author's own, and one that's listed twice counts once. Anything but a list of names, even null, makes a bad event.
- A mention isn't a follow. It brings in no other post, doesn't count towards `--popular`, makes nobody active, and outlasts an unfollow.
- Edits, deletions and expiries reach mentioned users too, and `status` counts their feeds. An edit can't change who is mentioned.
- A mention doesn't reach a user who has blocked the author. A block also removes earlier ones, and lifting it brings none back.

**Expiry.** An `expire` deletes every post that's dated strictly earlier than `before`, except each author's latest `keep`. `status` shows its unfinished work as those posts' deletions, and `--compact` gives the space back. Later events wait for it, but a drain doesn't. It always acts on every author, so an `expire` that has `author`, `reader` or `id` is a bad event, whatever the value.

**Stopping.** SIGTERM, SIGINT or SIGHUP drains the worker: it takes no more events, finishes the chunks that are under way, saves how far each post has spread, and ends by that signal, without waiting for any compaction. A kill or a power cut loses no work either, though the last few chunks may be written again. In each case, send the next run every event after the one that `status` reports, since what was waiting in a pipe is gone. Earlier ones are skipped, so it's safe to send the whole file again.

**Exit codes.** 1 is for input that can't be read, or a bad or missing event. The worker settles what came before it, and goes no further. 2 is for a wrong command line, such as a malformed cursor, 3 for a store that's missing, refused, in use or failing, or a `--compact` that couldn't finish, and 4 for output that couldn't be written.

## Lost parts and backups
A store has 18 parts, each a folder: `journal`, `shared`, and `feeds-01` to `feeds-16`. To back it up, copy all of it while no worker is running.

- If a part is missing or empty, `run` and `status` exit with 3 and name it. A store whose first run was cut short has lost nothing, and carries on.
- If `run` finds a part damaged, it exits with 3 and names that part, as `feed` does.
- `run` also refuses a shard that lacks writes which the journal counts as done, and a journal that lacks events which a shard has writes for. A refused run consumes nothing and creates nothing.
- `feed` only needs the reader's own shard, and `shared` if their feed links to a list there. If one of those is missing or damaged, it exits with 3 and names it.

**What can't be noticed.**
- A whole store that's put back from an older copy. It shows posts that were deleted since, until it's sent the later events again. A store that has lost every part looks like a new one.
- A part from another store, or from a copy of this one that has since been run separately, if its counts of chunks and events happen to fit.
- Anything that went wrong under the first version of this program, which didn't number its chunks: a part that it replaced with an empty one, or an older copy that lacks only what it wrote. Nor can `--compact` erase a post that such a store still shows.
- An older copy of a part, by `feed` or `status`. They show what it holds until you recover.
- An older copy that lacks nothing, but dates from before a compaction. The feeds are right, but run `--compact` again to erase its text.

**To recover,** stop any worker and do one of these. Nothing rebuilds a single part.
1. Put the part back, if you have it as the last run left it.
2. Replace the whole store with one backup, and send every event after the one that `status` then reports.
3. Consume all of the events again into a new store, with the same `--backfill`.

Stores from earlier versions open as they are, but those versions may not read one that this one has written to.

## How it works
Each event marks *slots* as stale, where a slot is the place of one item in one feed. Meanwhile a writer for each of the store's 17 shards takes chunks of stale slots, and writes whatever they should hold at that moment. If an event overtakes a chunk on its way, those slots stay in the backlog and are written again. A journal records the events, the settled slots and the number of each shard's latest chunk. src/planner.stet and src/worker.stet are the places to start reading.

Each chunk also stores its shard's *horizon*, which is the earliest post that the shard still lacks, and those of the shards that are read along with it. That's how a page knows what to hold back without reading the journal (src/horizons.stet).

The worker keeps all follows, live posts and their mentions in memory, and one shard at a time while it compacts that. A million follows take up to about 1 GB at the peak, and it wrote 4.5 million copies in 13 s on one core. Editing or deleting a copied post looks at all of its author's followers, and an unfollow looks at all of their posts.

Each mentioned user gets a copy, even of a shared post. A post that mentions 2 million took 16 s and 1.6 GB. A block looks at all of the author's posts that mention anyone, which took 0.4 ms for 50,000 of them.

An expiry looks at every author. It keeps its removals as the posts that expired and the follows and mentions that brought them in (src/sweeps.stet), and lists a feed's slots only when that feed's turn comes. It looks once at each follower of an author who loses a post, and then only at the posts that they have. On a 2 GB store, removing 6.4 million copies took 9 s and 300 MB, about half of which was for compacting a shard. Deleting the same posts one by one took 11 s and 640 MB.

## What's proved
These rules are about calls that return. None rules out a panic, or says that work ever settles or how long it takes. Where one names `--backfill` or `--popular`, it's proved that the worker is given that option, but only tested that the worker hands it on to each event.

**Settled feeds.** A post is *due* to a reader if it belongs in their feed. src/settling.stet proves the first two of these for the real planner, with events, single writes, journal syncs and crashes in any order.
- Once work settles, no feed holds a deleted or expired post, or one from an author whom its reader has blocked and not since unblocked.
- Once work settles, a feed has every post that its reader is due, with its latest text, and no other.
- A follow makes the author's latest `--backfill` posts due to the reader, and each post that arrives later. They stay due until they're deleted or expire, or an unfollow or a block ends the follow. An edit changes only a post's text.
- A new post is also due to each user in its `mentions` who doesn't have its author blocked, with or without a follow. It stays due until it's deleted or expires, or they block the author. Nothing but a follow or a mention makes a post due.
- A post's mentions change nothing that's due to anyone, except that post to the users whom they name. They start no follow, and make nobody active.
- Whatever the store holds, the feed that's put together for a reader has no post twice, and is in order of posting time. It has just their own copies, and the shared posts that their links cover.

That proof stops at the disk. It supposes that a stored write stays stored, and that after a crash the journal brings back the planner as it was at its last sync or later.

**Expiry.** An expiry takes just the live posts that are dated earlier than `before` and aren't among their author's latest `keep`, or `--backfill` if that's left out. Their ids stay used. It changes no other post, follow or block, and makes nobody active.

**Pages.**
- A page has the feed's posts that are strictly between its cursors, newest first, apart from any that it holds back. If there are more than its limit, it has just that many: the newest, or with `--after` the oldest.
- A page with `--before` holds nothing back, and nor does one with no options. Others only hold back posts that came after the horizon.
- If you go on from each page's last cursor (with `--after`, its first), you never pass over a post that's in the feed from your first page to your last, and never see one twice, whatever the horizon does meanwhile. A page with `--before` is only empty once no post is left in its range. What's above your first page is left for catching up.
- No cursor on a page without `--before` is past a post from the horizon on that has yet to reach the feed, unless that's dated earlier than one which came before it. Nor is any cursor that you reach by paging back from there.

That the horizon is right is only tested: that the feed lacks no new post from before it, and that it moves on once they've spread. So is the promise about catching up as a whole. The proofs also suppose that no two posts in a feed have the same `seq`. That's only tested, as are printing and reading cursors and passing on the horizon and the options.

**Popular authors.** A new post goes in its author's shared list just when they have at least `--popular` followers.

**The backlog.**
- A run's count of unfinished writes is 0 just when no slot is waiting. That any other count is right is only tested.
- A writer that asks for a chunk gets one if its shard has any slot waiting, unless the worker is stopping.
- A chunk never takes a slot while leaving behind one of a more recently active reader in the same shard, and that includes an expiry's. A chunk that's already under way isn't overtaken.
- Confirming a chunk settles just those slots for which it wrote what they should now hold, apart from links that are marked to be written again. That only a follow marks one is only tested.

**The worker.**
- A line is skipped as a repeat just when the `seq` that's read from it has been consumed. Only the next event is consumed, and none after a line that was refused.
- An event is added to the journal before it's consumed. A chunk is stored only after the journal has been synced, and is confirmed only after it has been stored. The journal is then told of just the slots that it settled. That the right bytes are written is only tested.
- A whole shard is read for compaction only while holding a permit, and there's just one permit. The memory itself is only measured, by test/compaction.py and by hand with slow/memory.py.
- A run opens no log for writing before the check for lost parts has passed, and doesn't say "settled" or "drained" until the check that every part is there has passed. What those checks find on the disk is only tested.
- No event is consumed and no chunk is written until the shards have been compared with the journal. That passes just when no shard's latest chunk has a lower number than the journal's, or follows an event that the journal lacks. Numbering the chunks in order, and reading the numbers back, is only tested.
- With `--compact`, a log that can't be compacted is an error, unless the worker is draining. That the run tries every log and reports that error, and that the text is then gone, is only tested.
- Rebuilding an author, the backlog or an expiry's sweep from its saved form succeeds, and loses no post, mention, follow, block, waiting slot or reader's activity. Turning that form into bytes and back is only tested.

## What's only tested
- That work settles, and that the running program's feeds match a plain model's. That includes how its tasks are put together: one writer for each shard, waking them when there's work, and passing on the options.
- Catching up and paging back on a busy store, with the worker's steps, a page's two reads, compactions and crashes in drawn orders, and on the real program by test/catching_up.py.
- Reading events from JSON, their mentions included, refusing an `expire` that names an author, a reader or a post, loading a feed's shards, printing feeds, `status`, messages and exit codes.
- That an expiry writes only to the feeds that deletions would, and that later events wait for it. Its time and memory are measured by test/expiry.py, and with mentions by test/mentions.py. test/quick_expiries.py times it on stores of many other shapes.
- Refusing a store that has lost a part or has an older copy of one, and opening one from the first version.
- Replaying the journal, the store's files, and draining. So is compaction, with feeds read meanwhile, that it erases deleted text, that a drain doesn't wait for it, and that short runs don't let the files grow without bound.
- Recovery from kills, power cuts and a failing disk, on a simulated machine, while a store is created, while posts spread or expire and while logs are compacted. That includes that the store isn't refused afterwards. The gate tries about a ninth of the possible single faults. test/load.py also stops and kills the real program.

## What's checked at run time
- A journal that lacks an event, or whose snapshot has authors, posts and mentions that disagree, or an expiry that refers to posts which it lacks, is refused as damaged. So is a feed whose shard has a record that can't be read.
