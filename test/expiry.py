#!/usr/bin/env python3
"""Runs the built program on an expiry of a million copies, and stops it on the way."""
import signal

from harness import Store, date, expire, follow, ids, post, stop

READERS, AUTHORS, POSTS = 500, 20, 2500


def make_store():
    """Every reader has a copy of every post, and the post pN is dated at second N."""
    store = Store("full")
    follows = [follow(f"r{n}", f"a{author}") for n in range(READERS) for author in range(AUTHORS)]
    posts = [post(f"p{n}", f"a{n % AUTHORS}", date(n)) for n in range(POSTS)]
    store.run(follows + posts, "--compact")
    return store


def expect_expired(store, count):
    for reader in ["r0", f"r{READERS - 1}"]:
        assert ids(store.feed(reader)) == [f"p{n}" for n in reversed(range(count, POSTS))]


def a_stopped_expiry_carries_on(full, how):
    """Small chunks keep it going for long enough to be stopped, after a quarter of the copies."""
    store = full.copy(how.name)
    events = store.save([expire(date(2000)), {"type": "visit", "reader": "r0"}])
    with store.start(events, "--chunk", "20") as worker:
        while not 0 < store.writes_left() < 750_000:
            assert worker.poll() is None, "the expiry wasn't seen under way"
        stop(worker, how)
    assert store.writes_left() > 0, "the drain waited for the expiry"
    assert store.status()["consumed"] == full.seq + 1

    store.run_file(events)
    expect_expired(store, 2000)


def compacting_gives_the_space_back(full):
    store = full.copy("compacted")
    store.run([expire(date(2000))])
    store.run([], "--compact")
    assert store.size() < full.size() / 3


def main():
    full = make_store()
    compacting_gives_the_space_back(full)
    for how in [signal.SIGTERM, signal.SIGKILL]:
        a_stopped_expiry_carries_on(full, how)


if __name__ == "__main__":
    main()
