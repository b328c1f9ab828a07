#!/usr/bin/env python3
"""Runs the longest policies and a long record of approvals through the built program."""
import os

from broker import ask, call, hire, must, open_office, policy, psql, serving, timed

SHIFTS = int(os.environ.get("SHIFTS", 50))


def longest_policies(officer):
    names = [f"p{i:03}".ljust(64, "x") for i in range(200)]
    tokens = [hire(name, "approver") for name in names]
    hire("one-more", "engineer")
    longest = policy(3, eligible=names[::-1], approvers=names)
    roles = [f"a{i:02}" for i in range(100)]
    for role in roles:
        must(officer, "POST", "/roles", {"name": role, "max_minutes": 60, "policy": longest})
        must(officer, "POST", "/roles/a00/policies", longest)
    assert call(officer, "POST", "/roles/a00/policies", policy(3, eligible=names + ["one-more"]))[0] == 400

    with timed("a page of 100 roles with the longest policies"):
        page = must(officer, "GET", "/roles")
    assert [role["policy"]["eligible"] for role in page["items"]] == [names[::-1]] * 100
    with timed("a page of 100 of the longest policies"):
        page = must(officer, "GET", "/roles/a00/policies")
    assert len(page["items"]) == 100
    assert len(must(officer, "GET", f"/roles/a00/policies?after={page['next']}")["items"]) == 1

    # Each of 100 requests has been approved twice in each of many shifts.
    requests = [ask(tokens[0], role) for role in roles]
    for _ in range(SHIFTS):
        must(officer, "POST", "/shifts", {"name": "day"})
        for name in names[1:3]:
            psql(f"""
                update clock set at = clock_timestamp();
                insert into approval (request_id, shift_id, approver, requester, recipient)
                select id, (select max(id) from shift), '{name}', requester, recipient from request""")
    with timed(f"a page of 100 requests with {2 * SHIFTS} approvals each"):
        page = must(officer, "GET", "/requests")
    assert {(len(each["approvals"]), each["approvals_left"]) for each in page["items"]} == {(2 * SHIFTS, 1)}
    with timed("the last approval of one"):
        grant = must(tokens[3], "POST", f"/requests/{requests[0]}/approve")
    assert grant["approvers"] == names[1:4]


with serving(copies=1):
    longest_policies(open_office())
