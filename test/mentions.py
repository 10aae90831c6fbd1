#!/usr/bin/env python3
"""Runs the built program on a post that mentions a crowd, and drains it on the way."""
import signal

from harness import Store, edit, post, stop

CROWD = 200_000

store = Store("store")
store.run([])
events = store.save([post("p", text="Hi", mentions=[f"r{n}" for n in range(CROWD)])])

# Small chunks keep it going for long enough to be stopped.
with store.start(events, "--chunk", "1") as worker:
    while not 0 < store.writes_left() < CROWD:
        assert worker.poll() is None, "the post wasn't seen under way"
    stop(worker, signal.SIGTERM)
assert store.writes_left() > 0

store.run([edit("p", "Hello")], "--compact")
for n in [0, CROWD // 2, CROWD - 1, CROWD]:
    texts = [shown["text"] for shown in store.feed(f"r{n}")]
    assert texts == (["Hello"] if n < CROWD else [])
assert store.size() < 500 * CROWD, "a copy carries more than its post"
