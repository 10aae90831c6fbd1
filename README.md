# fanout

A worker that copies new posts into followers' feeds in resumable chunks. It serves recently active readers first, gives very popular authors one shared list that feeds link to, and chases edits, deletions and blocks through unfinished work.

## Using it
`stet build` writes the program to tmp/main.

    cat > /tmp/events.jsonl <<'END'
    {"seq":1,"type":"post","id":"p1","author":"ann","at":"2027-01-06T09:00:00Z","text":"Helo"}
    {"seq":2,"type":"follow","reader":"bob","author":"ann"}
    {"seq":3,"type":"post","id":"p2","author":"ann","at":"2027-01-06T10:00:00Z","text":"Oops"}
    {"seq":4,"type":"edit","id":"p1","text":"Hello"}
    {"seq":5,"type":"delete","id":"p2"}
    END
    tmp/main run data /tmp/events.jsonl  # fanout: settled after event 5
    tmp/main feed data bob               # {"id":"p1","author":"ann","at":"2027-01-06T09:00:00.000Z","text":"Hello"}
    tmp/main status data                 # {"consumed":5,"unfinished":[]}

- `run STORE [EVENTS]` consumes events from a file, a named pipe or standard input, and ends once the input has ended and work has settled. A store has one worker at a time.
  - `--chunk 500` is how many entries are written at a time to each shard of the store.
  - `--popular 10000` is how many followers it takes for an author's new posts to go in a shared list.
  - `--backfill 20` is how many posts a new follow brings in.
- `feed STORE READER` prints a feed, newest first.
- `status STORE` prints the number of the latest event that was consumed, and how many feeds each unfinished post, deletion or link to a shared list has left. Like `feed`, it works while a worker is running.

Each event is a line of JSON. `seq` numbers them from 1 with no gaps, for the whole life of the store.

| `type` | Other fields |
|-|-|
| `post` | `id`, `author`, `at` (RFC 3339), `text` |
| `edit` | `id`, `text` |
| `delete` | `id` |
| `follow`, `unfollow`, `block`, `unblock` | `reader`, who does it, and `author` |
| `visit` | `reader`, who is active now |

**Stopping.** SIGTERM, SIGINT or SIGHUP drains the worker: it takes no more events, finishes the chunks that are under way, saves how far each post has spread, and ends by that signal. A kill or a power cut loses no work either, though the last few chunks may be written again. In each case, send the next run every event after the one that `status` reports, since what was waiting in a pipe is gone. Earlier ones are skipped, so it's safe to send the whole file again.

**Exit codes.** 1 is for input that can't be read, or a bad or missing event. The worker settles what came before it, and goes no further. 2 is for a wrong command line, 3 for a store that's missing, in use or failing, and 4 for output that couldn't be written.

## How it works
Each event marks *slots* as stale, where a slot is the place of one item in one feed. Meanwhile a writer for each of the store's 17 shards takes chunks of stale slots, and writes whatever they should hold at that moment. If an event overtakes a chunk on its way, those slots stay in the backlog and are written again. A journal records the events and the settled slots. src/planner.stet and src/worker.stet are the places to start reading.

The worker keeps all follows and live posts in memory. A million follows take up to about 1 GB at the peak, and it wrote 4.5 million copies in 13 s on one core.

## What's proved
- Every event puts every slot whose right contents it changes in the backlog. A stored chunk settles only those slots for which it wrote just what they should now hold, and confirming it removes no others.
- No slot is meant to hold a deleted post, and a deleted post stays deleted. No slot of a reader's feed is meant to hold anything of an author's while that author is marked as blocked by them.
- A new post is due to everyone who follows its author. A post that's due to a reader is meant to reach them as a copy or through the shared list, and never both.
- The feed that's put together for a reader has no post twice, and is in order of posting time, whatever the store holds.
- A chunk is stored only after the journal has been synced, and is confirmed only after it has been stored.

## What's only tested
- That those parts add up to the right settled feeds, which are compared with a plain model's while events and writes overlap. That includes which posts count as recent, what text an edit leaves, passing each event to the right author, and following links when a feed is read.
- That recently active readers go first, and that the backlog gets emptied.
- Reading events, printing feeds, the journal, the store's files, and draining.
- Recovery from kills, power cuts and a failing disk, on a simulated machine. test/load.py also stops and kills the real program.
