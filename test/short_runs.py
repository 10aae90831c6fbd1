#!/usr/bin/env python3
"""Runs the built program many times on a little input, and checks that its logs are compacted.

This depends on what's still under way when a run ends, which a simulated disk doesn't show.
"""
import json
import os
import pathlib
import random
import subprocess

PROGRAM = os.environ["PROGRAM"]
MB = 1 << 20


class Store:
    def __init__(self, name):
        self.folder, self.seq = pathlib.Path(name), 0

    def run(self, events, *options):
        lines = ""
        for event in events:
            self.seq += 1
            lines += json.dumps({"seq": self.seq, **event}) + "\n"
        path = self.folder.with_suffix(".jsonl")
        path.write_text(lines)
        subprocess.run([PROGRAM, "run", self.folder, path, *options], check=True)

    def files_with(self, text):
        return [file for file in self.folder.glob("*/*") if text.encode() in file.read_bytes()]

    def log_sizes(self):
        return {
            log.name: sum(file.stat().st_size for file in log.iterdir())
            for log in self.folder.iterdir()
        }


def follow(reader):
    return {"type": "follow", "reader": reader, "author": "ann"}


def post(id, text):
    return {"type": "post", "id": id, "author": "ann", "at": "2027-01-06T10:00:00Z", "text": text}


def delete(id):
    return {"type": "delete", "id": id}


def deleted_text_goes_as_the_logs_grow():
    store = Store("erasing")
    store.run([follow("bob"), post("first", "a secret")])
    store.run([delete("first")])
    for n in range(12):
        store.run([post(f"p{n}", "x" * MB)])
        store.run([delete(f"p{n}")])
    assert not store.files_with("a secret"), store.files_with("a secret")


def no_log_outgrows_what_it_holds(seed):
    """One post of at most 1 MB is live at a time, and a log is due when it has grown by 4 MB."""
    rng, store, live = random.Random(seed), Store(f"drawn-{seed}"), 0
    popular_at = ["1", "9"][seed % 2]
    for _ in range(25):
        events = []
        for _ in range(rng.randrange(4)):
            text, reader = "x" * rng.randrange(MB), rng.choice(["bob", "cy"])
            kind = rng.choice(["replace", "edit", "refollow"])
            if kind == "replace":
                events += [delete(f"p{live}"), post(f"p{live + 1}", text)]
                live += 1
            elif kind == "edit":
                events.append({"type": "edit", "id": f"p{live}", "text": text})
            else:
                events += [{**follow(reader), "type": "unfollow"}, follow(reader)]
        store.run(events, "--popular", popular_at)
        too_large = {log: size for log, size in store.log_sizes().items() if size > 7 * MB}
        assert not too_large, f"seed {seed}, after event {store.seq}: {too_large}"


deleted_text_goes_as_the_logs_grow()
for seed in range(4):
    no_log_outgrows_what_it_holds(seed)
