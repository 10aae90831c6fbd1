#!/usr/bin/env python3
"""Runs the built program with --compact on a store of 16 large shards."""
import signal
import time

from harness import MB, Store, delete, follow, post, stop

READERS, POSTS, TEXT_BYTES = 1000, 100, 4000


def make_store():
    """Every home shard is left with a deleted post's text."""
    store = Store("store")
    follows = [follow(f"r{n}") for n in range(READERS)]
    store.run(follows + [post(f"p{n}", text="x" * TEXT_BYTES) for n in range(POSTS)], "--compact")
    store.run([post("gone", text="a secret")])
    store.run([delete("gone")])
    assert len(shards_with_secret(store)) == 16
    return store


def shards_with_secret(store):
    return store.parts_with("a secret", "feeds-*")


def a_drain_cuts_it_short(store):
    size = store.size()
    with store.start("--compact") as worker:
        worker.stdin.close()
        while store.size() < size + 4 * MB:
            assert worker.poll() is None, "no shard was seen being rewritten"
            time.sleep(0.002)
        stop(worker, signal.SIGTERM)
    assert shards_with_secret(store), "the drain waited for every shard"


def one_shard_is_in_memory_at_a_time(store):
    extra_mb = store.run([], "--compact").mb - store.run([]).mb
    assert not shards_with_secret(store)
    shard_mb = store.size() / 16 / MB
    print(f"a shard has {shard_mb:.0f} MB, and compacting took {extra_mb} MB more than not")
    assert extra_mb < 2 * shard_mb


large = make_store()
a_drain_cuts_it_short(large)
one_shard_is_in_memory_at_a_time(large)
