#!/usr/bin/env python3
"""Runs the built program with --compact on a store of 16 large shards."""
import json
import os
import pathlib
import signal
import subprocess
import time

PROGRAM = os.environ["PROGRAM"]
COMPACT = [PROGRAM, "run", "store", "--compact"]
READERS, POSTS, TEXT_BYTES = 1000, 100, 4000
STORE = pathlib.Path("store")


def make_store():
    """Every home shard is left with a deleted post's text."""
    at = "2027-01-06T10:00:00Z"
    post = {"type": "post", "author": "ann", "at": at}
    runs = [
        [{"type": "follow", "reader": f"r{n}", "author": "ann"} for n in range(READERS)]
        + [{**post, "id": f"p{n}", "text": "x" * TEXT_BYTES} for n in range(POSTS)],
        [{**post, "id": "gone", "text": "a secret"}],
        [{"type": "delete", "id": "gone"}],
    ]
    seq = 1
    for events, options in zip(runs, [["--compact"], [], []]):
        lines = [json.dumps({"seq": seq + n, **event}) + "\n" for n, event in enumerate(events)]
        seq += len(events)
        subprocess.run(COMPACT[:3] + options, input="".join(lines), text=True, check=True)
    assert len(shards_with_secret()) == 16


def shards_with_secret():
    return {file.parent for file in STORE.glob("feeds-*/*") if b"a secret" in file.read_bytes()}


def store_size():
    return sum(file.stat().st_size for file in STORE.glob("*/*.[01]"))


def a_drain_cuts_it_short():
    size = store_size()
    with subprocess.Popen(COMPACT, stdin=subprocess.DEVNULL) as worker:
        while store_size() < size + (4 << 20):
            assert worker.poll() is None, "no shard was seen being rewritten"
            time.sleep(0.002)
        worker.send_signal(signal.SIGTERM)
        assert worker.wait(timeout=60) == -signal.SIGTERM
    assert shards_with_secret(), "the drain waited for every shard"


def peak_memory(command):
    _, status, usage = os.wait4(subprocess.Popen(command, stdin=subprocess.DEVNULL).pid, 0)
    assert status == 0
    return usage.ru_maxrss << 10


def one_shard_is_in_memory_at_a_time():
    extra = peak_memory(COMPACT) - peak_memory(COMPACT[:3])
    assert not shards_with_secret()
    shard = store_size() // 16
    print(f"a shard has {shard >> 20} MB, and compacting took {extra >> 20} MB more than not")
    assert extra < 2 * shard


make_store()
a_drain_cuts_it_short()
one_shard_is_in_memory_at_a_time()
