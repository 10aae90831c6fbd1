#!/usr/bin/env python3
"""Measures the built program's expiries, in stores of many shapes.

To keep this quick, it draws just a few stores, and its largest are cut down to a size at which a
quadratic cost still shows. slow/full_expiry_costs.py runs the same checks in full.
"""
import random
import signal
import time

import expiry
from harness import Store, date, delete, expire, follow, measure, post, send, stop, unfollow

OLD, NEW = "2026-01-01T00:00:00Z", "2027-01-07T00:00:00Z"
EXPIRY = expire("2026-06-01T00:00:00Z")


def expect_within_twice(expiring, deleting):
    print(f"an expiry took {expiring}, and deletions {deleting}")
    assert expiring.seconds < 2 * deleting.seconds and expiring.mb < 2 * deleting.mb


def removing_followers_copies_costs_no_more_than_twice_what_deletions_do():
    full = expiry.make_store()

    def cost(name, events, count):
        store = full.copy(name)
        taken = store.run(events)
        expiry.expect_expired(store, count)
        return taken

    deleting = cost("deleting", [delete(f"p{n}") for n in range(2000)], 2000)
    small = cost("small", [expire(date(500))], 500)
    large = cost("large", [expire(date(2000))], 2000)
    expect_within_twice(large, deleting)
    assert large.mb < 1.5 * small.mb, "its memory grew with the copies"


def removing_mentioned_users_copies_costs_no_more_than_twice_what_deletions_do():
    posts, readers = 1000, [f"r{n}" for n in range(500)]
    deleting = Store("mentions-deleting")
    deleting.run((post(f"p{n}", text="Hi", mentions=readers) for n in range(posts)), "--compact")
    assert len(deleting.feed(readers[0])) == posts
    expiring = deleting.copy("mentions-expiring")

    expect_within_twice(expiring.run([EXPIRY]), deleting.run(delete(f"p{n}") for n in range(posts)))
    for store in [deleting, expiring]:
        assert store.feed(readers[0]) == store.feed(readers[-1]) == []


def expect_quick(store, events, *options, limit):
    """`status` replays the events, so it has the same limit."""
    taken = store.run(events, *options, limit=limit)
    measure("status", store.name, limit=limit)
    print(f"{store.name} took {taken.seconds:.1f} s of {limit:.1f}")


def an_expiry_that_removes_no_copies_is_quick(followers):
    wide = Store("wide")
    events = [post(f"old{n}", at=OLD) for n in range(50_000)]
    events += [post(f"new{n}", at=NEW) for n in range(20)]
    wide.run(events + [follow(f"r{n}") for n in range(followers)], "--backfill", "1", "--compact")
    drained = wide.copy("drained")

    expect_quick(wide, [EXPIRY], limit=3 * measure("status", wide.name).seconds + 2)
    assert len(wide.feed("r0")) == 1

    with drained.start() as worker:
        send(worker, drained.lines([EXPIRY]))
        time.sleep(2)
        stop(worker, signal.SIGTERM, timeout=20)


def an_expiry_of_one_users_mentions_costs_no_more_than_twice_what_deletions_do(count):
    """`support` goes last in its shard, so it has writes waiting when the input ends."""
    events = [follow(reader) for reader in ["r8", "r29", "r36"]]
    for name, at, size in [("early", NEW, 1000), ("old", OLD, count), ("late", NEW, count)]:
        events += [post(f"{name}{n}", at=at, mentions=["support"]) for n in range(size)]
    deleting = Store("support-deleting").run(events + [delete(f"old{n}") for n in range(count)])

    store = Store("support-expiring")
    expect_quick(store, events + [EXPIRY], limit=2 * deleting.seconds)
    assert len(store.feed("support")) == 1000 + count


MANY = 40_000


def archive(rng):
    """Many old posts, of which each later follower has a few or none."""
    dates = [f"2026-01-01T00:00:00.{n:06}Z" for n in range(MANY)]
    rng.choice([rng.shuffle, list.sort, list.reverse])(dates)
    events = [post(f"a{n}", "archivist", at) for n, at in enumerate(dates)]
    events += [post(f"kept{n}", "archivist", NEW) for n in range(rng.randrange(3))]
    events += [follow(f"f{n}", "archivist") for n in range(MANY // 5)]
    backdated = range(rng.randrange(2))
    return events + [post(f"b{n}", "archivist", "2025-01-01T00:00:00Z") for n in backdated]


def busy_feed(rng):
    """`support` has many old posts that came one by one, and many other writes waiting."""
    if rng.random() < 0.5:
        old = [post(f"m{n}", "caller", OLD, mentions=["support"]) for n in range(MANY)]
    else:
        old = [post(f"m{n}", f"c{n}", OLD) for n in range(MANY)]
        old += [follow("support", f"c{n}") for n in range(MANY)]

    # The other writes bring new posts, or take away old ones that another reader has too.
    is_leaving = rng.random() < 0.5
    others = [post(f"o{n}", "other", OLD if is_leaving else NEW) for n in range(MANY)]
    events = [follow("support", "other"), follow("r8", "other")] + others[:1000] + old
    events += others[1000:]
    if is_leaving:
        events.append(unfollow("support", "other"))
    return events


def no_expiry_costs_much_more_than_writing_what_it_takes(seed):
    """So nothing that it does grows with the product of posts, readers, authors or writes."""
    rng = random.Random(seed)
    events = [archive, busy_feed][seed % 2](rng)
    options = ["--backfill", str(rng.randrange(1, 3)), "--chunk", "100"]
    limit = 3 * Store(f"plain-{seed}").run(events, *options).seconds + 1
    expect_quick(Store(f"drawn-{seed}"), events + [EXPIRY], *options, limit=limit)


def main(drawn_stores, mentions, followers):
    # These compare memory, so they come before this script has held many events itself.
    removing_followers_copies_costs_no_more_than_twice_what_deletions_do()
    removing_mentioned_users_copies_costs_no_more_than_twice_what_deletions_do()

    for seed in range(drawn_stores):
        no_expiry_costs_much_more_than_writing_what_it_takes(seed)
    an_expiry_of_one_users_mentions_costs_no_more_than_twice_what_deletions_do(mentions)
    an_expiry_that_removes_no_copies_is_quick(followers)


if __name__ == "__main__":
    main(drawn_stores=4, mentions=40_000, followers=200_000)
