#!/usr/bin/env python3
"""Runs the built program many times on a little input, and checks that its logs are compacted.

This depends on what's still under way when a run ends, which a simulated disk doesn't show.
"""
import json
import os
import pathlib
import subprocess

PROGRAM = os.environ["PROGRAM"]
MB = 1 << 20


class Store:
    def __init__(self, name):
        self.folder, self.seq = pathlib.Path(name), 0

    def run(self, events, *options):
        lines = ""
        for event in events:
            self.seq += 1
            lines += json.dumps({"seq": self.seq, **event}) + "\n"
        path = self.folder.with_suffix(".jsonl")
        path.write_text(lines)
        subprocess.run([PROGRAM, "run", self.folder, path, *options], check=True)

    def files_with(self, text):
        return [file for file in self.folder.glob("*/*") if text.encode() in file.read_bytes()]


def follow(reader):
    return {"type": "follow", "reader": reader, "author": "ann"}


def post(id, text):
    return {"type": "post", "id": id, "author": "ann", "at": "2027-01-06T10:00:00Z", "text": text}


def delete(id):
    return {"type": "delete", "id": id}


def deleted_text_goes_as_the_logs_grow():
    store = Store("erasing")
    store.run([follow("bob"), post("first", "a secret")])
    store.run([delete("first")])
    for n in range(12):
        store.run([post(f"p{n}", "x" * MB)])
        store.run([delete(f"p{n}")])
    assert not store.files_with("a secret"), store.files_with("a secret")


deleted_text_goes_as_the_logs_grow()
