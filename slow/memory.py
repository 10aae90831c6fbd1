#!/usr/bin/env python3
"""Measures the worker's memory while all the shards of a 2 GB store are compacted together.

Run it by hand, after `stet build`. It waits for the logs' five-minute timer.
"""
import os
import pathlib
import resource
import sys
import tempfile
import time

sys.path.append(str(pathlib.Path(__file__).resolve().parent.parent / "test"))
from harness import MB, Store, follow, post, send

READERS, POSTS, TEXT_BYTES = 5000, 100, 4000

with tempfile.TemporaryDirectory() as folder:
    os.chdir(folder)
    store = Store("store")
    *posts, last = [post(f"p{n}", text="x" * TEXT_BYTES) for n in range(POSTS)]
    store.run([follow(f"r{n}") for n in range(READERS)] + posts)

    # In chunks of one, the last post puts enough records in every shard to start its timer.
    with store.start("--chunk", "1") as worker:
        time.sleep(5)
        send(worker, store.lines([last]))
        time.sleep(345)
    assert worker.returncode == 0
    store_mb = store.size() // MB

peak_mb = resource.getrusage(resource.RUSAGE_CHILDREN).ru_maxrss >> 10
print(f"the store has {store_mb} MB, and the worker took {peak_mb} MB")
assert peak_mb < store_mb / 4, "one shard is a sixteenth of the store"
