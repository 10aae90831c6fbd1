#!/usr/bin/env python3
"""Runs the built program with readers who catch up or page back while it writes."""
import json
import os
import subprocess
import time

PROGRAM = os.environ["PROGRAM"]


def lines(events, first_seq):
    return [json.dumps({"seq": first_seq + n, **event}) + "\n" for n, event in enumerate(events)]


def follow(reader, author):
    return {"type": "follow", "reader": reader, "author": author}


def post(id, author, second, **more):
    at = time.strftime("%Y-%m-%dT%H:%M:%SZ", time.gmtime(second))
    return {"type": "post", "id": id, "author": author, "at": at, "text": "", **more}


def page(store, *options, limit=50):
    command = [PROGRAM, "feed", store, "bob", "--limit", str(limit), *options]
    printed = subprocess.run(command, check=True, stdout=subprocess.PIPE).stdout
    return [json.loads(line) for line in printed.splitlines()]


def ids(posts):
    return [each["id"] for each in posts]


def expect_each_post_once(store, earlier, posts, batch_size):
    """The worker's input stays open, so Bob has to be shown the last post without its ending."""
    subprocess.run([PROGRAM, "run", store], input="".join(lines(earlier, 1)), text=True, check=True)
    cursor, shown, unsent = page(store)[0]["cursor"], [], lines(posts, len(earlier) + 1)
    with subprocess.Popen([PROGRAM, "run", store], stdin=subprocess.PIPE, text=True) as worker:
        deadline = time.monotonic() + 120
        while posts[-1]["id"] not in shown:
            assert time.monotonic() < deadline, "the last post was never shown"
            worker.stdin.writelines(unsent[:batch_size])
            worker.stdin.flush()
            del unsent[:batch_size]
            if found := page(store, "--after", cursor):
                cursor = found[0]["cursor"]
                shown += ids(reversed(found))
    assert worker.returncode == 0
    assert shown == ids(posts)


def expect_paging_back_after_first_follow(store, star_posts, *options):
    """Bob follows `star` between two pages, while her earlier posts may still be spreading."""
    command = [PROGRAM, "run", store, *options]
    earlier = [follow("bob", "ann")] + [follow(f"r{n}", "star") for n in range(10_000)]
    earlier += [post("first", "star", 0), post("a0", "ann", 1)]
    subprocess.run(command, input="".join(lines(earlier, 1)), text=True, check=True)

    later = [post(f"s{n}", "star", 2) for n in range(star_posts)]
    later += [post(f"a{n}", "ann", 2 + n) for n in range(1, 7)]
    *posts, last = lines(later + [follow("bob", "star")], len(earlier) + 1)
    with subprocess.Popen(command, stdin=subprocess.PIPE, text=True) as worker:
        worker.stdin.writelines(posts)
        worker.stdin.flush()
        deadline = time.monotonic() + 120
        while ids(first := page(store, limit=2)) != ["a6", "a5"]:
            assert time.monotonic() < deadline, "Ann's posts were never shown"

        worker.stdin.write(last)
        worker.stdin.close()
        is_running = True
        while is_running:
            is_running = worker.poll() is None
            assert ids(page(store, "--before", first[1]["cursor"], limit=2)) == ["a4", "a3"]
    assert worker.returncode == 0


def audience():
    """Bob is the least recently active, and only `star` is popular."""
    events = [follow("bob", "ann"), follow("bob", "star")]
    events += [follow("bob", f"a{n}") for n in range(200)]
    events += [follow(f"r{n}", "ann") for n in range(9000)]
    events += [follow(f"r{n}", "star") for n in range(10_000)]
    events += [follow(f"r{n}", f"a{n % 200}") for n in range(40_000)]
    return events + [post("first", "star", 0)]


def mixed_post(n):
    if n % 7 == 0:
        return post(f"p{n}", "stranger", n, mentions=["bob"])
    return post(f"p{n}", "ann" if n % 50 == 1 else "star" if n % 5 == 2 else f"a{n % 200}", n)


expect_each_post_once("two", audience(), [post("copied", "ann", 1), post("shared", "star", 2)], 2)
expect_each_post_once("many", audience(), [mixed_post(n) for n in range(1, 601)], 5)
expect_paging_back_after_first_follow("burst", 200_000)
expect_paging_back_after_first_follow("trickle", 5000, "--chunk", "1")
