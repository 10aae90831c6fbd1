#!/usr/bin/env python3
"""Measures the worker's memory while all the shards of a 2 GB store are compacted together.

Run it by hand, as `slow/memory.py tmp/main`. It waits for the logs' five-minute timer.
"""
import json
import pathlib
import resource
import subprocess
import sys
import tempfile
import time

READERS, POSTS, TEXT_BYTES = 5000, 100, 4000


def events():
    for n in range(READERS):
        yield {"type": "follow", "reader": f"r{n}", "author": "ann"}
    for n in range(POSTS):
        at, text = "2027-01-06T10:00:00Z", "x" * TEXT_BYTES
        yield {"type": "post", "id": f"p{n}", "author": "ann", "at": at, "text": text}


with tempfile.TemporaryDirectory() as folder:
    command = [sys.argv[1], "run", folder, "--chunk", "1"]
    lines = [json.dumps({"seq": n + 1, **event}) + "\n" for n, event in enumerate(events())]
    subprocess.run(command[:3], input="".join(lines[:-1]), text=True, check=True)

    # In chunks of one, the last post puts enough records in every shard to start its timer.
    with subprocess.Popen(command, stdin=subprocess.PIPE, text=True) as worker:
        time.sleep(5)
        worker.stdin.write(lines[-1])
        worker.stdin.flush()
        time.sleep(345)
    assert worker.returncode == 0
    store_mb = sum(file.stat().st_size for file in pathlib.Path(folder).glob("*/*")) >> 20

peak_mb = resource.getrusage(resource.RUSAGE_CHILDREN).ru_maxrss >> 10
print(f"the store has {store_mb} MB, and the worker took {peak_mb} MB")
assert peak_mb < store_mb / 4, "one shard is a sixteenth of the store"
