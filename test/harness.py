"""What the scripts in test/ and slow/ share: building events, and running the built program."""
import collections
import json
import os
import pathlib
import resource
import shutil
import subprocess
import time

BUILT = pathlib.Path(__file__).parent.parent / "tmp" / "main"
PROGRAM = os.path.abspath(os.environ.get("PROGRAM", BUILT))
MB = 1 << 20


def date(second):
    return time.strftime("%Y-%m-%dT%H:%M:%S.000Z", time.gmtime(second))


def post(id, author="ann", at=date(0), text="", **more):
    return {"type": "post", "id": id, "author": author, "at": at, "text": text, **more}


def edit(id, text):
    return {"type": "edit", "id": id, "text": text}


def delete(id):
    return {"type": "delete", "id": id}


def follow(reader, author="ann"):
    return {"type": "follow", "reader": reader, "author": author}


def unfollow(reader, author="ann"):
    return {"type": "unfollow", "reader": reader, "author": author}


def expire(before):
    return {"type": "expire", "before": before, "keep": 0}


def ids(posts):
    return [each["id"] for each in posts]


# A command's processor time and peak memory. The peak is never less than this script's own so far.
Cost = collections.namedtuple("Cost", ["seconds", "mb"])


def measure(*arguments, limit=None):
    """Runs the program, which has to succeed, and within `limit` seconds if there's one."""
    command = subprocess.Popen([PROGRAM, *arguments], stdout=subprocess.DEVNULL)
    if limit is not None:
        resource.prlimit(command.pid, resource.RLIMIT_CPU, (int(limit) + 1, int(limit) + 1))
    _, status, usage = os.wait4(command.pid, 0)
    seconds = usage.ru_utime + usage.ru_stime
    assert limit is None or seconds < limit, f"{arguments} took {seconds:.1f} s of {limit:.1f}"
    assert status == 0, f"{arguments} failed"
    return Cost(seconds, usage.ru_maxrss >> 10)


def ask(*arguments):
    printed = subprocess.check_output([PROGRAM, *arguments])
    return [json.loads(line) for line in printed.splitlines()]


def stop(worker, signal, timeout=60):
    worker.send_signal(signal)
    assert worker.wait(timeout) == -signal


class Store:
    """A store in the current folder. It numbers the events that it's given, on from the last."""

    def __init__(self, name, seq=0):
        self.name, self.seq = name, seq

    def copy(self, name):
        shutil.copytree(self.name, name)
        return Store(name, self.seq)

    def lines(self, events):
        for event in events:
            self.seq += 1
            yield json.dumps({"seq": self.seq, **event}) + "\n"

    def save(self, events):
        """Returns the name of a file that has the events."""
        with open(f"{self.name}.jsonl", "w") as file:
            file.writelines(self.lines(events))
        return file.name

    def run(self, events, *options, limit=None):
        return self.run_file(self.save(events), *options, limit=limit)

    def run_file(self, file, *options, limit=None):
        return measure("run", self.name, file, *options, limit=limit)

    def start(self, *arguments):
        """Returns a worker, which reads from its `stdin` unless it's given a file."""
        command = [PROGRAM, "run", self.name, *arguments]
        return subprocess.Popen(command, stdin=subprocess.PIPE, text=True)

    def feed(self, reader, *options):
        return ask("feed", self.name, reader, *options)

    def status(self):
        [printed] = ask("status", self.name)
        return printed

    def writes_left(self):
        return sum(work["feeds_left"] for work in self.status()["unfinished"])

    def parts(self):
        return [part.name for part in pathlib.Path(self.name).iterdir()]

    def size(self, part="*"):
        return sum(file.stat().st_size for file in pathlib.Path(self.name).glob(f"{part}/*.[01]"))

    def parts_with(self, text, part="*"):
        files = pathlib.Path(self.name).glob(f"{part}/*")
        return {file.parent.name for file in files if text.encode() in file.read_bytes()}


def send(worker, lines):
    worker.stdin.writelines(lines)
    worker.stdin.flush()
