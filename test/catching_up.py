#!/usr/bin/env python3
"""Runs the built program with readers who catch up or page back while it writes."""
import time

from harness import Store, date, follow, ids, post, send


def page(store, *options, limit=50):
    return store.feed("bob", "--limit", str(limit), *options)


def expect_each_post_once(store, earlier, posts, batch_size):
    """The worker's input stays open, so Bob has to be shown the last post without its ending."""
    store.run(earlier)
    cursor, shown, unsent = page(store)[0]["cursor"], [], list(store.lines(posts))
    with store.start() as worker:
        deadline = time.monotonic() + 120
        while posts[-1]["id"] not in shown:
            assert time.monotonic() < deadline, "the last post was never shown"
            send(worker, unsent[:batch_size])
            del unsent[:batch_size]
            if found := page(store, "--after", cursor):
                cursor = found[0]["cursor"]
                shown += ids(reversed(found))
    assert worker.returncode == 0
    assert shown == ids(posts)


def expect_paging_back_after_first_follow(store, star_posts, *options):
    """Bob follows `star` between two pages, while her earlier posts may still be spreading."""
    earlier = [follow("bob", "ann")] + [follow(f"r{n}", "star") for n in range(10_000)]
    store.run(earlier + [post("first", "star", date(0)), post("a0", "ann", date(1))], *options)

    later = [post(f"s{n}", "star", date(2)) for n in range(star_posts)]
    later += [post(f"a{n}", "ann", date(2 + n)) for n in range(1, 7)]
    *posts, last = store.lines(later + [follow("bob", "star")])
    with store.start(*options) as worker:
        send(worker, posts)
        deadline = time.monotonic() + 120
        while ids(first := page(store, limit=2)) != ["a6", "a5"]:
            assert time.monotonic() < deadline, "Ann's posts were never shown"

        send(worker, [last])
        worker.stdin.close()
        is_running = True
        while is_running:
            is_running = worker.poll() is None
            assert ids(page(store, "--before", first[1]["cursor"], limit=2)) == ["a4", "a3"]
    assert worker.returncode == 0


def audience():
    """Bob is the least recently active, and only `star` is popular."""
    events = [follow("bob", "ann"), follow("bob", "star")]
    events += [follow("bob", f"a{n}") for n in range(200)]
    events += [follow(f"r{n}", "ann") for n in range(9000)]
    events += [follow(f"r{n}", "star") for n in range(10_000)]
    events += [follow(f"r{n}", f"a{n % 200}") for n in range(40_000)]
    return events + [post("first", "star", date(0))]


def mixed_post(n):
    if n % 7 == 0:
        return post(f"p{n}", "stranger", date(n), mentions=["bob"])
    author = "ann" if n % 50 == 1 else "star" if n % 5 == 2 else f"a{n % 200}"
    return post(f"p{n}", author, date(n))


overtaking = [post("copied", "ann", date(1)), post("shared", "star", date(2))]
expect_each_post_once(Store("two"), audience(), overtaking, 2)
expect_each_post_once(Store("many"), audience(), [mixed_post(n) for n in range(1, 601)], 5)
expect_paging_back_after_first_follow(Store("burst"), 200_000)
expect_paging_back_after_first_follow(Store("trickle"), 5000, "--chunk", "1")
