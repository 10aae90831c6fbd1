#!/usr/bin/env python3
"""Runs the built program many times on a little input, and checks that its logs are compacted.

This depends on what's still under way when a run ends, which a simulated disk doesn't show.
"""
import random

from harness import MB, Store, delete, edit, follow, post, unfollow


def deleted_text_goes_as_the_logs_grow():
    store = Store("erasing")
    store.run([follow("bob"), post("first", text="a secret")])
    store.run([delete("first")])
    for n in range(12):
        store.run([post(f"p{n}", text="x" * MB)])
        store.run([delete(f"p{n}")])
    assert not store.parts_with("a secret"), store.parts_with("a secret")


def no_log_outgrows_what_it_holds(seed):
    """One post of at most 1 MB is live at a time, and a log is due when it has grown by 4 MB."""
    rng, store, live = random.Random(seed), Store(f"drawn-{seed}"), 0
    popular_at = ["1", "9"][seed % 2]
    for _ in range(25):
        events = []
        for _ in range(rng.randrange(4)):
            text, reader = "x" * rng.randrange(MB), rng.choice(["bob", "cy"])
            kind = rng.choice(["replace", "edit", "refollow"])
            if kind == "replace":
                events += [delete(f"p{live}"), post(f"p{live + 1}", text=text)]
                live += 1
            elif kind == "edit":
                events.append(edit(f"p{live}", text))
            else:
                events += [unfollow(reader), follow(reader)]
        store.run(events, "--popular", popular_at)
        too_large = {part: store.size(part) for part in store.parts() if store.size(part) > 7 * MB}
        assert not too_large, f"seed {seed}, after event {store.seq}: {too_large}"


deleted_text_goes_as_the_logs_grow()
for seed in range(4):
    no_log_outgrows_what_it_holds(seed)
