#!/usr/bin/env python3
"""Runs the built program on expiries that have little to do in a large store, and times them."""
import json
import os
import resource
import shutil
import signal
import subprocess
import time

PROGRAM = os.environ["PROGRAM"]
OLD, NEW = "2026-01-01T00:00:00Z", "2027-01-07T00:00:00Z"
EXPIRY = {"type": "expire", "before": "2026-06-01T00:00:00Z", "keep": 0}


def follow(reader, author="ann"):
    return {"type": "follow", "reader": reader, "author": author}


def post(id, at, author="ann", **more):
    return {"type": "post", "id": id, "author": author, "at": at, "text": "", **more}


def save_events(events, first_seq=1):
    with open("events", "w") as file:
        for n, event in enumerate(events):
            file.write(json.dumps({"seq": first_seq + n, **event}) + "\n")


def seconds(*arguments, limit=120):
    """Returns the processor time that the command took, which has to be within the limit."""
    command = subprocess.Popen([PROGRAM, *arguments], stdout=subprocess.DEVNULL)
    resource.prlimit(command.pid, resource.RLIMIT_CPU, (int(limit) + 1, int(limit) + 1))
    _, status, usage = os.wait4(command.pid, 0)
    taken = usage.ru_utime + usage.ru_stime
    assert status == 0 and taken < limit, f"{arguments} took {taken:.1f} s, of {limit:.1f} allowed"
    return taken


def feed_size(store, reader):
    return subprocess.check_output([PROGRAM, "feed", store, reader]).count(b"\n")


def an_expiry_that_removes_no_copies_is_quick():
    events = [post(f"old{n}", OLD) for n in range(50_000)]
    events += [post(f"new{n}", NEW) for n in range(20)]
    events += [follow(f"r{n}") for n in range(1_000_000)]
    save_events(events)
    seconds("run", "wide", "events", "--backfill", "1", "--compact")
    shutil.copytree("wide", "drained")
    limit = 3 * seconds("status", "wide") + 2

    save_events([EXPIRY], len(events) + 1)
    print(f"no copies: {seconds('run', 'wide', 'events', limit=limit):.1f} s")
    seconds("status", "wide", limit=limit)
    assert feed_size("wide", "r0") == 1

    with subprocess.Popen([PROGRAM, "run", "drained"], stdin=subprocess.PIPE) as worker:
        worker.stdin.write(open("events", "rb").read())
        worker.stdin.flush()
        time.sleep(2)
        worker.send_signal(signal.SIGTERM)
        assert worker.wait(timeout=20) == -signal.SIGTERM


def mentions_of_support(count):
    """`support` goes last in its shard, so it has writes waiting when the input ends."""
    events = [follow(reader) for reader in ["r8", "r29", "r36"]]
    for name, at, size in [("early", NEW, 1000), ("old", OLD, count), ("late", NEW, count)]:
        events += [post(f"{name}{n}", at, mentions=["support"]) for n in range(size)]
    return events


def an_expiry_of_many_mentions_costs_no_more_than_twice_what_deletions_do():
    events = mentions_of_support(100_000)
    save_events(events + [{"type": "delete", "id": f"old{n}"} for n in range(100_000)])
    limit = 2 * seconds("run", "deleting", "events")

    save_events(events + [EXPIRY])
    print(f"many mentions: {seconds('run', 'expiring', 'events', limit=limit):.1f} s")
    seconds("status", "expiring", limit=limit)
    assert feed_size("expiring", "support") == 101_000


an_expiry_of_many_mentions_costs_no_more_than_twice_what_deletions_do()
an_expiry_that_removes_no_copies_is_quick()
