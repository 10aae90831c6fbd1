#!/usr/bin/env python3
"""Runs the built program on expiries that have little to do in a large store, and times them."""
import json
import os
import random
import resource
import shutil
import signal
import subprocess
import time

PROGRAM = os.environ["PROGRAM"]
OLD, NEW = "2026-01-01T00:00:00Z", "2027-01-07T00:00:00Z"
EXPIRY = {"type": "expire", "before": "2026-06-01T00:00:00Z", "keep": 0}


def follow(reader, author="ann"):
    return {"type": "follow", "reader": reader, "author": author}


def post(id, at, author="ann", **more):
    return {"type": "post", "id": id, "author": author, "at": at, "text": "", **more}


def save_events(events, first_seq=1):
    with open("events", "w") as file:
        for n, event in enumerate(events):
            file.write(json.dumps({"seq": first_seq + n, **event}) + "\n")


def seconds(*arguments, limit=120):
    """Returns the processor time that the command took, which has to be within the limit."""
    command = subprocess.Popen([PROGRAM, *arguments], stdout=subprocess.DEVNULL)
    resource.prlimit(command.pid, resource.RLIMIT_CPU, (int(limit) + 1, int(limit) + 1))
    _, status, usage = os.wait4(command.pid, 0)
    taken = usage.ru_utime + usage.ru_stime
    assert status == 0 and taken < limit, f"{arguments} took {taken:.1f} s, of {limit:.1f} allowed"
    return taken


def feed_size(store, reader):
    return subprocess.check_output([PROGRAM, "feed", store, reader]).count(b"\n")


def an_expiry_that_removes_no_copies_is_quick():
    events = [post(f"old{n}", OLD) for n in range(50_000)]
    events += [post(f"new{n}", NEW) for n in range(20)]
    events += [follow(f"r{n}") for n in range(1_000_000)]
    save_events(events)
    seconds("run", "wide", "events", "--backfill", "1", "--compact")
    shutil.copytree("wide", "drained")
    limit = 3 * seconds("status", "wide") + 2

    save_events([EXPIRY], len(events) + 1)
    print(f"no copies: {seconds('run', 'wide', 'events', limit=limit):.1f} s")
    seconds("status", "wide", limit=limit)
    assert feed_size("wide", "r0") == 1

    with subprocess.Popen([PROGRAM, "run", "drained"], stdin=subprocess.PIPE) as worker:
        worker.stdin.write(open("events", "rb").read())
        worker.stdin.flush()
        time.sleep(2)
        worker.send_signal(signal.SIGTERM)
        assert worker.wait(timeout=20) == -signal.SIGTERM


def mentions_of_support(count):
    """`support` goes last in its shard, so it has writes waiting when the input ends."""
    events = [follow(reader) for reader in ["r8", "r29", "r36"]]
    for name, at, size in [("early", NEW, 1000), ("old", OLD, count), ("late", NEW, count)]:
        events += [post(f"{name}{n}", at, mentions=["support"]) for n in range(size)]
    return events


def an_expiry_of_many_mentions_costs_no_more_than_twice_what_deletions_do():
    events = mentions_of_support(100_000)
    save_events(events + [{"type": "delete", "id": f"old{n}"} for n in range(100_000)])
    limit = 2 * seconds("run", "deleting", "events")

    save_events(events + [EXPIRY])
    print(f"many mentions: {seconds('run', 'expiring', 'events', limit=limit):.1f} s")
    seconds("status", "expiring", limit=limit)
    assert feed_size("expiring", "support") == 101_000


MANY = 40_000


def archive(rng):
    """Many old posts, of which each later follower has a few or none."""
    dates = [f"2026-01-01T00:00:00.{n:06}Z" for n in range(MANY)]
    rng.choice([rng.shuffle, list.sort, list.reverse])(dates)
    events = [post(f"a{n}", at, "archivist") for n, at in enumerate(dates)]
    events += [post(f"kept{n}", NEW, "archivist") for n in range(rng.randrange(3))]
    events += [follow(f"f{n}", "archivist") for n in range(MANY // 5)]
    backdated = range(rng.randrange(2))
    return events + [post(f"b{n}", "2025-01-01T00:00:00Z", "archivist") for n in backdated]


def busy_feed(rng):
    """`support` has many old posts that came one by one, and many other writes waiting."""
    if rng.random() < 0.5:
        old = [post(f"m{n}", OLD, "caller", mentions=["support"]) for n in range(MANY)]
    else:
        old = [post(f"m{n}", OLD, f"c{n}") for n in range(MANY)]
        old += [follow("support", f"c{n}") for n in range(MANY)]

    # The other writes bring new posts, or take away old ones that another reader has too.
    is_leaving = rng.random() < 0.5
    others = [post(f"o{n}", OLD if is_leaving else NEW, "other") for n in range(MANY)]
    events = [follow("support", "other"), follow("r8", "other")] + others[:1000] + old
    events += others[1000:]
    if is_leaving:
        events.append({**follow("support", "other"), "type": "unfollow"})
    return events


def no_expiry_costs_much_more_than_writing_what_it_takes(seed):
    """So nothing that it does grows with the product of posts, readers, authors or writes."""
    rng = random.Random(seed)
    events = [archive, busy_feed][seed % 2](rng)
    options = ["events", "--backfill", str(rng.randrange(1, 3)), "--chunk", "100"]
    save_events(events)
    limit = 3 * seconds("run", f"plain-{seed}", *options) + 1

    save_events(events + [EXPIRY])
    seconds("run", f"drawn-{seed}", *options, limit=limit)
    seconds("status", f"drawn-{seed}", limit=limit)


for seed in range(8):
    no_expiry_costs_much_more_than_writing_what_it_takes(seed)
an_expiry_of_many_mentions_costs_no_more_than_twice_what_deletions_do()
an_expiry_that_removes_no_copies_is_quick()
