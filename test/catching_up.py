#!/usr/bin/env python3
"""Runs the built program with readers who catch up while it writes."""
import json
import os
import subprocess
import time

PROGRAM = os.environ["PROGRAM"]


def lines(events, first_seq):
    return [json.dumps({"seq": first_seq + n, **event}) + "\n" for n, event in enumerate(events)]


def follow(reader, author):
    return {"type": "follow", "reader": reader, "author": author}


def post(id, author, second, **more):
    at = time.strftime("%Y-%m-%dT%H:%M:%SZ", time.gmtime(second))
    return {"type": "post", "id": id, "author": author, "at": at, "text": "", **more}


def page(store, *options):
    command = [PROGRAM, "feed", store, "bob", "--limit", "50", *options]
    printed = subprocess.run(command, check=True, stdout=subprocess.PIPE).stdout
    return [json.loads(line) for line in printed.splitlines()]


def expect_each_post_once(store, earlier, posts, batch_size):
    """The worker's input stays open, so Bob has to be shown the last post without its ending."""
    subprocess.run([PROGRAM, "run", store], input="".join(lines(earlier, 1)), text=True, check=True)
    cursor, shown, unsent = page(store)[0]["cursor"], [], lines(posts, len(earlier) + 1)
    with subprocess.Popen([PROGRAM, "run", store], stdin=subprocess.PIPE, text=True) as worker:
        deadline = time.monotonic() + 120
        while posts[-1]["id"] not in shown:
            assert time.monotonic() < deadline, "the last post was never shown"
            worker.stdin.writelines(unsent[:batch_size])
            worker.stdin.flush()
            del unsent[:batch_size]
            if found := page(store, "--after", cursor):
                cursor = found[0]["cursor"]
                shown += [each["id"] for each in reversed(found)]
    assert worker.returncode == 0
    assert shown == [each["id"] for each in posts]


def audience():
    """Bob is the least recently active, and only `star` is popular."""
    events = [follow("bob", "ann"), follow("bob", "star")]
    events += [follow("bob", f"a{n}") for n in range(200)]
    events += [follow(f"r{n}", "ann") for n in range(9000)]
    events += [follow(f"r{n}", "star") for n in range(10_000)]
    events += [follow(f"r{n}", f"a{n % 200}") for n in range(40_000)]
    return events + [post("first", "star", 0)]


def mixed_post(n):
    if n % 7 == 0:
        return post(f"p{n}", "stranger", n, mentions=["bob"])
    return post(f"p{n}", "ann" if n % 50 == 1 else "star" if n % 5 == 2 else f"a{n % 200}", n)


expect_each_post_once("two", audience(), [post("copied", "ann", 1), post("shared", "star", 2)], 2)
expect_each_post_once("many", audience(), [mixed_post(n) for n in range(1, 601)], 5)
