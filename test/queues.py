#!/usr/bin/env python3
"""Looks up a grant and replaces tokens while a slow change has the turn, and others are queued."""
import os
import resource
import time
from concurrent.futures import ThreadPoolExecutor

from broker import OPERATOR, approve, ask, flood, hire, must, new_token, open_office, psql, serving

FLOOD = int(os.environ.get("FLOOD", 200_000))
CROWD = int(os.environ.get("CROWD", 1000))

_, most_files = resource.getrlimit(resource.RLIMIT_NOFILE)
resource.setrlimit(resource.RLIMIT_NOFILE, (most_files, most_files))


def slowest_answer(officer, names):
    """Which rows a replacement locks may depend on the name, so this tries many."""

    def seconds(action, *arguments):
        start = time.monotonic()
        action(*arguments)
        return time.monotonic() - start

    with ThreadPoolExecutor(4) as pool:
        replacements = pool.map(lambda name: seconds(new_token, name), names)
        return max(seconds(must, officer, "GET", "/grants/1"), *replacements)


def check_beside(slow_change, queued, officer, engineer, names):
    with ThreadPoolExecutor(1 + queued) as pool:
        slow = pool.submit(slow_change)
        time.sleep(1)
        requests = [pool.submit(ask, engineer) for _ in range(queued)]
        time.sleep(1)
        assert not any(request.done() for request in requests), "the change wasn't slow enough"

        slowest = slowest_answer(officer, names)
        while not slow.done():
            time.sleep(0.1)
            slowest = max(slowest, slowest_answer(officer, names))
        slow.result()
        assert len({request.result() for request in requests}) == queued

    print(f"the slowest answer while {queued} changes were queued: {slowest:.3f} s")
    assert slowest < 1


with serving(copies=1):
    olga, bo = open_office(), hire("bo", "approver")
    ann, cy, di = (hire(name, "engineer") for name in ["ann", "cy", "di"])
    approve(bo, ask(ann))
    names = ["bo"] + [f"p{i}" for i in range(30)]
    for name in names[1:]:
        hire(name, "approver")

    flood("di", FLOOD)
    check_beside(lambda: must(OPERATOR, "DELETE", "/people/di/token"), 60, olga, cy, names)

    # This is more than the 512 requests that the server library runs at once.
    hold_turn = "do $$ begin perform from clock for update; perform pg_sleep(10); end $$"
    check_beside(lambda: psql(hold_turn), CROWD, olga, cy, names)
