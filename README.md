# fanout

On a community site, each post has to appear in the feed of everyone who follows its author. This program does that work. You send it the site's events, such as posts, follows and deletions, and it keeps a feed for each reader in a folder called the *store*.

It serves recently active readers first, and a very popular author's posts go in one shared list that feeds link to. Once it has nothing left to write, its work has *settled*. You can stop it at any time, and the next run carries on.

## Try it
Run these commands in the project's folder. They build the program, give it five events, and print Bob's feed.

```sh
stet build
cat > tmp/events.jsonl <<'END'
{"seq":1,"type":"post","id":"p1","author":"ann","at":"2027-01-06T09:00:00Z","text":"Helo"}
{"seq":2,"type":"follow","reader":"bob","author":"ann"}
{"seq":3,"type":"post","id":"p2","author":"ann","at":"2027-01-06T10:00:00Z","text":"Oops"}
{"seq":4,"type":"edit","id":"p1","text":"Hello"}
{"seq":5,"type":"delete","id":"p2"}
END
tmp/main run data tmp/events.jsonl
tmp/main feed data bob
tmp/main status data
```

The last three commands print a line each. Bob has Ann's first post as she edited it, and not the one that she deleted.

```
fanout: settled after event 5
{"id":"p1","author":"ann","at":"2027-01-06T09:00:00.000Z","text":"Hello"}
{"consumed":5,"unfinished":[]}
```

- `run STORE [EVENTS]` is the *worker*. It reads events from a file, a named pipe or standard input, and ends once the input has ended and work has settled. A store has one worker at a time.
- `feed STORE READER` prints a reader's feed, newest first. It can also print a page at a time, with a *cursor* to go on from.
- `status STORE` prints the number of the latest event, and how many feeds each unfinished post, deletion or link has left. Like `feed`, it works while a worker is running.

Each event is a line of JSON. Its `seq` numbers it, from 1 and with no gaps, for the whole life of the store.

| `type` | Other fields |
|-|-|
| `post` | `id`, `author`, `at` (RFC 3339), `text`, and optionally `mentions` (a list of names) |
| `edit` | `id`, `text` |
| `delete` | `id` |
| `follow`, `unfollow`, `block`, `unblock` | `reader`, who does it, and `author` |
| `visit` | `reader`, who is active now |
| `expire` | `before` (RFC 3339), and optionally `keep` (from 0) |

## What's proved
The compiler proves these rules for every input. None of them rules out a panic, or says that work ever settles.

**Feeds**
- Once work settles, no feed holds a deleted or expired post, or one from an author whom its reader has blocked and not since unblocked.
- Once work settles, a feed has just the posts that follows and mentions bring to it, each with its latest text.
- A follow brings the author's latest `--backfill` posts and every later one, until an unfollow or a block ends it.
- A mention brings one post to one user, unless they block its author. It changes nobody else's feed.
- A feed has no post twice, and is in order of posting time.
- An expiry takes just the posts that are dated earlier than `before` and aren't among their author's latest `keep`.
- A new post is shared just when its author has at least `--popular` followers.

The first two hold however events, writes and crashes overlap. Their proof, in src/settling.stet, stops at the disk. It supposes that a stored write stays stored, and that the worker's *journal* of events brings back what was synced to it.

**Pages**
- A page has the posts between its cursors, up to its limit, apart from any that it holds back.
- Going on from a page, in either direction, never passes over a post that stays in the feed, and never shows one twice.
- A page with `--before` holds nothing back. Other pages only hold back posts that came after the *horizon*, which is the earliest post that may still be on its way.
- If posts arrive in time order, no cursor on a page without `--before` gets past one that's still to come from the horizon on. Nor does a cursor that you reach by paging back from there.

**The worker**
- It consumes events in order, skips as repeats just the lines whose `seq` it has consumed, and goes no further than a bad one.
- It writes in *chunks*, each to one *shard* of the store. A chunk never serves a reader while leaving out a more recently active one in that shard.
- It syncs the journal before it stores a chunk, and only counts a write as done once it's stored and still right.
- It only reports that no work is left if none is, and its check for missing parts has passed. It consumes nothing until the shards have been compared with the journal.
- With `--compact`, a log that can't be compacted is an error, unless the worker has been told to stop. Only one shard at a time is loaded to be compacted.
- Rebuilding authors and waiting writes from their saved form loses none of them.

## What's only tested
- Work settles, and the running program's feeds match those of a plain model. That covers how its tasks fit together, and that the options reach the rules above.
- The horizon is right, so catching up shows each new post once. The proofs about pages also rely on each post's having its own `seq`.
- Drains, kills, power cuts and a failing disk lose nothing. The tests try a sample of the possible faults on a simulated machine, and also stop the real program.
- The right bytes are written and read back, and stores from earlier versions open.
- `--compact` tries every log and reports any error. Compaction erases deleted text, and keeps the files from growing without bound.
- The checks do find missing, damaged and outdated parts on the disk.
- Events and cursors are read and printed correctly, and so are `status`, messages and exit codes.
- An expiry writes only to the feeds that deletions would. Time and memory are only measured.

## The finer points
NOTES.md has the remaining rules, such as what happens to a repeated follow or a reused id.

### Options of `run`
| Option | Default | Meaning |
|-|-|-|
| `--popular N` | 10000 | An author with this many followers posts to a shared list. |
| `--backfill N` | 20 | A new follow brings in this many posts. It's also an expiry's default `keep`. |
| `--chunk N` | 500 | This many entries are written at a time to each shard. |
| `--compact` | | Once work settles, even after a bad event, the store is rewritten without deleted or replaced text. |

To compact a store without sending it events, run `tmp/main run data --compact < /dev/null`. Backups and the disk's freed blocks still have the old text.

### Mentions and expiry
A post with `"mentions":["cy"]` also goes to Cy's feed, whether or not he follows its author. It stays there after an unfollow, and edits and deletions reach it as usual.

An `expire` deletes every post that's dated strictly earlier than `before`, except each author's latest `keep`. It always acts on every author, so one that has an `author`, a `reader` or an `id` is a bad event, whatever the value. `status` shows its work as deletions, and `--compact` gives the space back.

### Pages
With any of these options, `feed` ends each line with a `cursor`, such as `2027-01-06T09:00:00.000Z/1`. A cursor marks a place in any reader's feed, even after its post has gone.
- `--before CURSOR` keeps the posts below that place. To go back, pass it a page's last cursor.
- `--after CURSOR` keeps the posts above that place. To catch up, pass it a page's first cursor.
- `--limit N` then keeps the newest N, or with `--after` the oldest N.

If posts arrive in time order, catching up shows each new one once, even while the worker is writing or after it's killed. To make that work, a page without `--before` holds a post back while an earlier one is still spreading in the reader's shard, or in the shared lists if their feed links to one. `feed` without options holds nothing back. There are some limits:
- Pages lag while the worker is behind. If it's stopped midway, they lag until the next run.
- A page may briefly hold back a post that an earlier page showed. If it's empty, keep your cursor and ask again.
- Catching up may not show a post that arrives with an earlier date, or the posts that a new follow brings in.
- Only catch up from a page with `--before` if the reader got there by paging back from one of their own pages that had none.
- An unfollow may briefly take a spreading shared post from a reader whom it mentions, and a power cut may briefly take back a post that was shown. A page that's read just then can pass over it.

### Stopping
SIGTERM, SIGINT or SIGHUP *drains* the worker. It takes no more events, finishes the chunks that are under way, saves its progress, and ends by that signal. It doesn't wait for an expiry, and it gives up any compaction. But a very large shard's compaction can hold it up, for about 20 seconds at 3.8 GB.

A kill or a power cut loses no work either. However the worker stopped, send the next run every event after the one that `status` reports. Earlier events are skipped, so it's safe to send the whole file again.

The run after a kill can be several times slower, since it may rewrite the store. A worker that was paused for long, as by SIGSTOP, may exit with 3 when it resumes, and the next run then carries on.

| Exit code | Meaning |
|-|-|
| 1 | The input couldn't be read, or an event was bad or missing. What came before it has settled. |
| 2 | The command line was wrong. |
| 3 | The store is missing, refused, in use or failing, or `--compact` couldn't finish. |
| 4 | The output couldn't be written. |

### Backups and lost parts
A store has 18 parts, each a folder. One is the `journal`, and the rest are the shards: `shared`, and `feeds-01` to `feeds-16`. A part can't be a link that leads out of the store. To back a store up, copy all of it while no worker is running.

`run` refuses a store with a part that's missing, damaged, or out of step with the journal, and names that part. `status` also refuses one that's missing a part, while `feed` only checks the shards that its reader needs. To recover, stop any worker and do one of these:
1. Put the part back, if you have it as the last run left it.
2. Remove the old store first, and then copy a whole backup into its place. One that's copied over a store can be refused as damaged. Then send every event after the one that `status` reports.
3. Send all of the events to a new store, with the same `--backfill`.

Some trouble goes unnoticed:
- A whole store from an older backup shows posts that were deleted since, until it's sent the later events. One that has lost every part looks new.
- `feed` and `status` show an older copy of a part as it is. After a kill, `feed` may also show a deleted post from a shard that has been cut short, though `run` refuses it.
- A part from another store, or from a copy that has been run separately, passes if its counts of chunks and events happen to fit.
- An older copy that lacks no writes passes too, but may have text that was since erased. Run `--compact` again.

Stores from earlier versions open as they are, but those versions may not read a store that this one has written to.

### Time and memory
The worker keeps every follow, live post and mention in memory. A million follows take up to about 1 GB, and memory has reached four times the size of the live posts' text. It also grows with the readers whom an expiry reaches, and took 3.6 GB for five million of them.

The worker wrote 4.5 million copies of posts in 13 seconds, and compacted a 2 GB store in about the same time. A page reads the reader's whole shard, so it takes about as long as the whole feed.

Some events are costly. An edit or a deletion of a copied post looks at all of its author's followers, an unfollow at all of the author's posts, and a block also at all of their posts that mention anyone. Tens of thousands of those can take a minute or more. `status` pays for them again, until the journal is next compacted.

## Working on it
Each event marks *slots* as stale, where a slot is the place of one item in one feed. A writer for each shard takes chunks of stale slots, and writes whatever they should hold at that moment. If an event overtakes a chunk, those slots are written again. Start reading at src/planner.stet and src/worker.stet, and at src/horizons.stet for how pages know what to hold back.

Each module's tests are beside it. Those in src/scenes/ run the whole program on a simulated machine, with a file for each group of rules, and the scripts in test/ run the built program. To check a change, run `stet prove --thorough` and `stet test --thorough --scripts`. The scripts in slow/ are run by hand, after `stet build`.
