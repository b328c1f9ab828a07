#!/usr/bin/env python3
"""Runs a lock-out and a policy that each end a flood of requests through the built program."""
import os

from broker import OPERATOR, deep_chain, flood, hire, must, open_office, policy, serving, timed

FLOOD = int(os.environ.get("FLOOD", 100_000))


def end_flood(officer, approver, leaver, *ending):
    """A leaver holds every other grant of the deepest chain, and has flooded the approvers."""
    _, root, tip = deep_chain(approver, [leaver, f"friend-of-{leaver}"], depth=100)
    flood(leaver, FLOOD)
    with timed("a page of the flood"):
        assert len(must(officer, "GET", "/requests?state=pending")["items"]) == 100

    with timed(f"{ending[2]} ending a chain of 101 and {FLOOD} requests"):
        must(*ending)
    assert must(officer, "GET", f"/grants/{tip}")["revoked_with"] == root
    assert must(officer, "GET", "/requests?state=pending")["items"] == []


with serving(copies=1):
    olga, bo = open_office(), hire("bo", "approver")
    end_flood(olga, bo, "ann", OPERATOR, "DELETE", "/people/ann/token")

    crowd = [f"p{i}" for i in range(199)]
    for name in crowd:
        hire(name, "engineer")
    without_cy = policy(1, eligible=crowd + ["friend-of-cy"])
    end_flood(olga, bo, "cy", olga, "POST", "/roles/dba/policies", without_cy)
