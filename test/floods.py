#!/usr/bin/env python3
"""Runs a lock-out and a policy that each end a flood of requests through the built program."""
import os

from broker import OPERATOR, approve, ask, hire, must, offer, open_office, policy, psql, serving, timed

FLOOD = int(os.environ.get("FLOOD", 100_000))


def end_flood(officer, approver, leaver, *ending):
    """A leaver holds every other grant of the deepest chain, and has flooded the approvers."""
    names = [leaver, f"friend-of-{leaver}"]
    tokens = [hire(name, "engineer") for name in names]
    root = tip = approve(approver, ask(tokens[0]))
    for depth in range(1, 101):
        tip = approve(approver, offer(tokens[1 - depth % 2], tip, names[depth % 2]))
    psql(f"""
        insert into request (role, requester, recipient, minutes, reason, requested_at)
        select 'dba', '{leaver}', '{leaver}', 10, 'flood', now() from generate_series(1, {FLOOD})""")
    with timed("a page of the flood"):
        assert len(must(officer, "GET", "/requests?state=pending")["items"]) == 100

    with timed(f"{ending[2]} ending a chain of 101 and {FLOOD} requests"):
        must(*ending)
    assert must(officer, "GET", f"/grants/{tip}")["revoked_with"] == root
    assert must(officer, "GET", "/requests?state=pending")["items"] == []


with serving(copies=1):
    olga, bo = open_office(), hire("bo", "approver")
    end_flood(olga, bo, "ann", OPERATOR, "DELETE", "/people/ann/token")

    crowd = [f"p{i}" for i in range(199)]
    for name in crowd:
        hire(name, "engineer")
    without_cy = policy(1, eligible=crowd + ["friend-of-cy"])
    end_flood(olga, bo, "cy", olga, "POST", "/roles/dba/policies", without_cy)
