#!/usr/bin/env python3
"""Runs the built program on a busy site, reading feeds meanwhile, and stopping it on the way."""
import random
import signal

from harness import Store, date, ids, send, stop

OPTIONS = ["--popular", "3000", "--backfill", "3"]
READERS, AUTHORS, EVENTS = 20_000, 50, 60_000
WATCHED = [f"r{n}" for n in range(0, READERS, 500)]


def make_events():
    """A few authors cross the threshold partway through, and posts arrive out of order."""
    rng, posts = random.Random(1), 0
    for seq in range(1, EVENTS + 1):
        author = f"a{int(AUTHORS ** rng.random())}"
        reader = rng.choice(WATCHED) if rng.random() < 0.05 else f"r{rng.randrange(READERS)}"
        kind = rng.choices(
            ["follow", "visit", "unfollow", "block", "unblock", "post", "edit", "delete"],
            [80, 6, 4, 4, 3, 2, 0.5, 0.5],
        )[0]
        event = {"seq": seq, "type": kind}
        if kind == "post":
            posts += 1
            at = date(seq + rng.randrange(2000))
            event.update(id=f"p{posts}", author=author, at=at, text="new " * 30)
        elif kind in ("edit", "delete"):
            event.update(id=f"p{posts - rng.randrange(20)}", text=f"edit {seq}")
        else:
            event.update(reader=reader, author=author)
        yield event


def expected_feed(events, reader):
    posts, follows, blocked = {}, {}, set()

    def newest_first(wanted):
        found = [posts[id] for id in wanted if id in posts]
        return sorted(found, key=lambda post: (post["at"], post["seq"]), reverse=True)

    for event in events:
        kind, author = event["type"], event.get("author")
        if kind == "post":
            posts[event["id"]] = dict(event)
            follows.get(author, []).append(event["id"])
        elif kind == "edit" and event["id"] in posts:
            posts[event["id"]]["text"] = event["text"]
        elif kind == "delete":
            posts.pop(event["id"], None)
        elif event.get("reader") != reader:
            continue
        elif kind == "follow" and author not in follows and author not in blocked:
            theirs = newest_first(id for id in posts if posts[id]["author"] == author)
            follows[author] = [post["id"] for post in theirs[:3]]
        elif kind == "unfollow":
            follows.pop(author, None)
        elif kind == "block":
            follows.pop(author, None)
            blocked.add(author)
        elif kind == "unblock":
            blocked.discard(author)

    shown = newest_first(id for brought in follows.values() for id in brought)
    return [{key: post[key] for key in ("id", "author", "at", "text")} for post in shown]


def stop_midway(store, lines, how):
    """Sends a worker these lines through a pipe, and the signal while it's still busy with them."""
    with store.start(*OPTIONS) as worker:
        for start in range(0, len(lines), 5000):
            shown = ids(store.feed(WATCHED[0]))
            assert len(shown) == len(set(shown))
            send(worker, lines[start : start + 5000])
        stop(worker, how)


def main():
    store, events = Store("store"), list(make_events())
    store.run([])
    saved = store.save(events)
    with open(saved) as file:
        lines = file.readlines()

    for count, how in [(20_000, signal.SIGTERM), (35_000, signal.SIGKILL), (50_000, signal.SIGTERM)]:
        stop_midway(store, lines[:count], how)
    store.run_file(saved, *OPTIONS)

    assert store.status() == {"consumed": EVENTS, "unfinished": []}
    for reader in WATCHED:
        assert store.feed(reader) == expected_feed(events, reader), reader


main()
