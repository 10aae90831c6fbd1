#!/usr/bin/env python3
"""Runs the built program on an expiry of a million copies, and compares it with deletions."""
import json
import os
import pathlib
import shutil
import signal
import subprocess
import time

PROGRAM = os.environ["PROGRAM"]
READERS, AUTHORS, POSTS = 500, 20, 2500
FIRST_SEQ = READERS * AUTHORS + POSTS + 1


def date(n):
    return time.strftime("%Y-%m-%dT%H:%M:%SZ", time.gmtime(n))


def save_events(events, first_seq):
    with open("events", "w") as file:
        for n, event in enumerate(events):
            file.write(json.dumps({"seq": first_seq + n, **event}) + "\n")


def run(store, *options):
    """Returns the seconds of processor time and the peak MB that the run took."""
    _, status, usage = os.wait4(subprocess.Popen([PROGRAM, "run", store, "events", *options]).pid, 0)
    assert status == 0
    return usage.ru_utime + usage.ru_stime, usage.ru_maxrss >> 10


def ask(*arguments):
    printed = subprocess.run([PROGRAM, *arguments], check=True, stdout=subprocess.PIPE).stdout
    return [json.loads(line) for line in printed.splitlines()]


def size(store):
    return sum(file.stat().st_size for file in pathlib.Path(store).glob("*/*.[01]"))


def make_store():
    follows = [
        {"type": "follow", "reader": f"r{reader}", "author": f"a{author}"}
        for reader in range(READERS)
        for author in range(AUTHORS)
    ]
    posts = [
        {"type": "post", "id": f"p{n}", "author": f"a{n % AUTHORS}", "at": date(n), "text": ""}
        for n in range(POSTS)
    ]
    save_events(follows + posts, 1)
    run("full", "--compact")


def prepare(events):
    shutil.rmtree("store", ignore_errors=True)
    shutil.copytree("full", "store")
    save_events(events, FIRST_SEQ)


def expiry(count):
    return [{"type": "expire", "before": date(count), "keep": 0}]


def expect_expired(count):
    for reader in ["r0", f"r{READERS - 1}"]:
        ids = [post["id"] for post in ask("feed", "store", reader)]
        assert ids == [f"p{n}" for n in reversed(range(count, POSTS))]


def cost(events, count):
    prepare(events)
    seconds, mb = run("store")
    print(f"{len(events)} events removed {count * READERS} copies in {seconds:.1f} s and {mb} MB")
    expect_expired(count)
    return seconds, mb


def it_costs_no_more_than_twice_what_deletions_do():
    deleting = cost([{"type": "delete", "id": f"p{n}"} for n in range(2000)], 2000)
    small, large = cost(expiry(500), 500), cost(expiry(2000), 2000)
    assert large[0] < 2 * deleting[0] and large[1] < 2 * deleting[1]
    assert large[1] < 1.5 * small[1], "its memory grew with the copies"

    run("store", "--compact")
    assert size("store") < size("full") / 3


def a_stopped_expiry_carries_on(how):
    """Small chunks keep it going for long enough to be stopped, after a quarter of the copies."""
    prepare(expiry(2000) + [{"type": "visit", "reader": "r0"}])
    with subprocess.Popen([PROGRAM, "run", "store", "events", "--chunk", "20"]) as worker:
        while not 0 < copies_left() < 750_000:
            assert worker.poll() is None, "the expiry wasn't seen under way"
        worker.send_signal(how)
        assert worker.wait(timeout=60) == -how
    assert copies_left() > 0, "the drain waited for the expiry"
    assert ask("status", "store")[0]["consumed"] == FIRST_SEQ

    run("store")
    expect_expired(2000)


def copies_left():
    return sum(work["feeds_left"] for work in ask("status", "store")[0]["unfinished"])


make_store()
it_costs_no_more_than_twice_what_deletions_do()
for how in [signal.SIGTERM, signal.SIGKILL]:
    a_stopped_expiry_carries_on(how)
