#!/usr/bin/env python3
"""Runs the built program on a busy site, reading feeds meanwhile, and stopping it on the way."""
import json
import os
import random
import signal
import subprocess
import time

PROGRAM = os.environ["PROGRAM"]
RUN = [PROGRAM, "run", "store", "events", "--popular", "3000", "--backfill", "3"]
READERS, AUTHORS, EVENTS = 20_000, 50, 60_000
WATCHED = [f"r{n}" for n in range(0, READERS, 500)]


def make_events():
    """A few authors cross the threshold partway through, and posts arrive out of order."""
    rng, posts = random.Random(1), 0
    for seq in range(1, EVENTS + 1):
        author = f"a{int(AUTHORS ** rng.random())}"
        reader = rng.choice(WATCHED) if rng.random() < 0.05 else f"r{rng.randrange(READERS)}"
        kind = rng.choices(
            ["follow", "visit", "unfollow", "block", "unblock", "post", "edit", "delete"],
            [80, 6, 4, 4, 3, 2, 0.5, 0.5],
        )[0]
        event = {"seq": seq, "type": kind}
        if kind == "post":
            posts += 1
            at = time.strftime("%Y-%m-%dT%H:%M:%S.000Z", time.gmtime(seq + rng.randrange(2000)))
            event.update(id=f"p{posts}", author=author, at=at, text="new " * 30)
        elif kind in ("edit", "delete"):
            event.update(id=f"p{posts - rng.randrange(20)}", text=f"edit {seq}")
        else:
            event.update(reader=reader, author=author)
        yield event


def expected_feed(events, reader):
    posts, follows, blocked = {}, {}, set()

    def newest_first(ids):
        found = [posts[id] for id in ids if id in posts]
        return sorted(found, key=lambda post: (post["at"], post["seq"]), reverse=True)

    for event in events:
        kind, author = event["type"], event.get("author")
        if kind == "post":
            posts[event["id"]] = dict(event)
            follows.get(author, []).append(event["id"])
        elif kind == "edit" and event["id"] in posts:
            posts[event["id"]]["text"] = event["text"]
        elif kind == "delete":
            posts.pop(event["id"], None)
        elif event.get("reader") != reader:
            continue
        elif kind == "follow" and author not in follows and author not in blocked:
            theirs = newest_first(id for id in posts if posts[id]["author"] == author)
            follows[author] = [post["id"] for post in theirs[:3]]
        elif kind == "unfollow":
            follows.pop(author, None)
        elif kind == "block":
            follows.pop(author, None)
            blocked.add(author)
        elif kind == "unblock":
            blocked.discard(author)

    shown = newest_first(id for ids in follows.values() for id in ids)
    return [{key: post[key] for key in ("id", "author", "at", "text")} for post in shown]


def ask(*arguments):
    printed = subprocess.run([PROGRAM, *arguments], check=True, stdout=subprocess.PIPE).stdout
    return [json.loads(line) for line in printed.splitlines()]


def stop_midway(lines, how):
    """Sends a worker these lines through a pipe, and the signal while it's still busy with them."""
    with subprocess.Popen(RUN[:3] + RUN[4:], stdin=subprocess.PIPE, text=True) as worker:
        for start in range(0, len(lines), 5000):
            ids = [post["id"] for post in ask("feed", "store", WATCHED[0])]
            assert len(ids) == len(set(ids))
            worker.stdin.writelines(lines[start : start + 5000])
            worker.stdin.flush()
        worker.send_signal(how)
        assert worker.wait(timeout=60) == -how


def main():
    events = list(make_events())
    lines = [json.dumps(event) + "\n" for event in events]
    with open("events", "w") as file:
        file.writelines(lines)

    subprocess.run(RUN[:3], stdin=subprocess.DEVNULL, check=True)
    for count, how in [(20_000, signal.SIGTERM), (35_000, signal.SIGKILL), (50_000, signal.SIGTERM)]:
        stop_midway(lines[:count], how)
    subprocess.run(RUN, check=True)

    assert ask("status", "store") == [{"consumed": EVENTS, "unfinished": []}]
    for reader in WATCHED:
        assert ask("feed", "store", reader) == expected_feed(events, reader), reader


main()
