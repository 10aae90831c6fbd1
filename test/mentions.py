#!/usr/bin/env python3
"""Runs the built program on a post that mentions a crowd, and on an expiry of many mentions."""
import json
import os
import pathlib
import shutil
import signal
import subprocess

PROGRAM = os.environ["PROGRAM"]


def save_events(events, first_seq):
    with open("events", "w") as file:
        for n, event in enumerate(events):
            file.write(json.dumps({"seq": first_seq + n, **event}) + "\n")


def run(store, events, first_seq, *options):
    """Returns the seconds of processor time and the peak MB that the run took."""
    save_events(events, first_seq)
    _, status, usage = os.wait4(subprocess.Popen([PROGRAM, "run", store, "events", *options]).pid, 0)
    assert status == 0
    return usage.ru_utime + usage.ru_stime, usage.ru_maxrss >> 10


def ask(*arguments):
    printed = subprocess.run([PROGRAM, *arguments], check=True, stdout=subprocess.PIPE).stdout
    return [json.loads(line) for line in printed.splitlines()]


def post(id, readers):
    fields = {"id": id, "author": "ann", "at": "2027-01-07T09:00:00Z", "text": "Hi"}
    return {"type": "post", **fields, "mentions": [f"r{n}" for n in range(readers)]}


def feeds_left(store):
    return sum(work["feeds_left"] for work in ask("status", store)[0]["unfinished"])


def a_post_reaches_a_crowd_across_a_drain():
    """Small chunks keep it going for long enough to be stopped."""
    crowd = 200_000
    run("crowd", [], 1)
    save_events([post("p", crowd)], 1)
    with subprocess.Popen([PROGRAM, "run", "crowd", "events", "--chunk", "1"]) as worker:
        while not 0 < feeds_left("crowd") < crowd:
            assert worker.poll() is None, "the post wasn't seen under way"
        worker.send_signal(signal.SIGTERM)
        assert worker.wait(timeout=60) == -signal.SIGTERM
    assert feeds_left("crowd") > 0

    run("crowd", [{"type": "edit", "id": "p", "text": "Hello"}], 2, "--compact")
    for n in [0, crowd // 2, crowd - 1, crowd]:
        texts = [shown["text"] for shown in ask("feed", "crowd", f"r{n}")]
        assert texts == (["Hello"] if n < crowd else [])
    size = sum(file.stat().st_size for file in pathlib.Path("crowd").glob("*/*.[01]"))
    assert size < 500 * crowd, "a copy carries more than its post"


def an_expiry_costs_no_more_than_twice_what_deletions_do():
    posts, readers = 1000, 500
    run("deleting", (post(f"p{n}", readers) for n in range(posts)), 1, "--compact")
    assert len(ask("feed", "deleting", "r0")) == posts
    shutil.copytree("deleting", "expiring")

    deleting = run("deleting", [{"type": "delete", "id": f"p{n}"} for n in range(posts)], posts + 1)
    expiry = {"type": "expire", "before": "2028-01-01T00:00:00Z", "keep": 0}
    expiring = run("expiring", [expiry], posts + 1)
    print(f"seconds and MB: {deleting} for deletions, and {expiring} for an expiry")
    assert expiring[0] < 2 * deleting[0] and expiring[1] < 2 * deleting[1]
    for store in ["deleting", "expiring"]:
        assert ask("feed", store, "r0") == ask("feed", store, f"r{readers - 1}") == []


an_expiry_costs_no_more_than_twice_what_deletions_do()
a_post_reaches_a_crowd_across_a_drain()
