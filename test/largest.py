#!/usr/bin/env python3
"""Runs the largest inputs, the deepest chains and a very busy shift through the built program."""
import os

from broker import approve, ask, call, deep_chain, hire, must, offer, open_office, psql, serving, timed

CROWD = int(os.environ.get("CROWD", 20_000))


def largest_fields(officer, approver):
    name, year = "a" * 64, 366 * 24 * 60
    engineer = hire(name, "engineer")
    must(officer, "POST", "/roles", {"name": name, "max_minutes": year})
    request = {"role": name, "minutes": year, "reason": "\N{FIRE}" * 1000}
    grant = approve(approver, must(engineer, "POST", "/requests", request)["id"])
    for minutes, status in [(2**63, 400), (year + 1, 400), (year, 409), (year - 1, 200)]:
        assert call(engineer, "POST", f"/grants/{grant}/shorten", {"minutes": minutes})[0] == status
    for reason in ["x" * 1001, "a\0b"]:
        assert call(engineer, "POST", "/requests", dict(request, reason=reason))[0] == 400
    assert call(engineer, "GET", f"/grants/{2**63 - 1}")[0] == 404
    assert call(engineer, "GET", "/grants?" + "at&" * 1300)[1]["field"] == "at"
    assert call(engineer, "POST", "/grants/1/revoke", {"x": "x" * 65_000})[0] == 400

    for starts_at in ["9999-12-31T23:59:59.999999Z", "9999-12-31T23:59:59+23:59"]:
        must(officer, "POST", "/shifts", {"name": "last", "starts_at": starts_at})
    too_late = {"name": "last", "starts_at": "9999-12-31T23:59:59-23:59"}
    assert call(officer, "POST", "/shifts", too_late)[0] == 400
    latest = must(officer, "GET", "/shifts?limit=1")
    assert len(must(officer, "GET", f"/shifts?after={latest['next']}")["items"]) == 2
    assert must(officer, "GET", "/roles/dba/holders?at=0000-01-01T00:00:00Z")["items"] == []


def deepest_chains(officer, approver):
    tokens, root, tip = deep_chain(approver, ["ann", "cy"], depth=99)
    leaves = [approve(approver, offer(tokens[1], tip, "ann")) for _ in range(100)]
    further = {"to": "cy", "minutes": 1, "reason": "once more"}
    refusal = call(tokens[0], "POST", f"/grants/{leaves[0]}/pass-on", further)
    assert refusal[1]["code"] == "chain_too_long"

    first = must(officer, "GET", "/roles/dba/holders")
    with timed("a page of 100 chains of 101 grants"):
        page = must(officer, "GET", f"/roles/dba/holders?after={first['next']}")
    assert [len(holding["chain"]) for holding in page["items"]] == [101] * 100
    with timed("shortening them"):
        end = must(officer, "POST", f"/grants/{root}/shorten", {"minutes": 30})["expires_at"]
    assert must(officer, "GET", f"/grants/{leaves[-1]}")["expires_at"] == end
    with timed("revoking them"):
        assert must(officer, "POST", f"/grants/{root}/revoke")["descendants_ended"] == 199


def load_crowd(root):
    """The database searches onward from each new approval. So that those searches are short, this
    saves every other link of the line, then every other one of those that are left, and so on."""
    psql(f"""
        insert into person select 'p' || i, 'approver', sha256(int4send(i))
        from generate_series(1, {CROWD - 1}) i""")
    for power in range(CROWD.bit_length()):
        psql(f"""
            with turn as (update clock set at = clock_timestamp() returning at),
            closed as (
              insert into request (role, requester, recipient, parent_id, minutes, reason,
                  requested_at, state, closed_by, closed_at)
                select 'dba', 'root', 'p' || i, {root}, 10, 'load', at, 'approved', 'p' || (i - 1), at
                from turn, generate_series({2**power}, {CROWD}, {2 * 2**power}) i
                returning *),
            approved as (insert into approval select id, 1, closed_by, requester, recipient from closed)
            insert into role_grant (request_id, role, holder, parent_id, depth, requested_by,
                approved_by, starts_at, expires_at)
              select id, role, recipient, parent_id, 1, requester, closed_by, closed_at,
                closed_at + '10 minutes'
              from closed""")
    psql("analyze person, request, approval, role_grant")


def busiest_shift(officer, approver):
    """One grant is passed to a crowd, in which each was approved by the one before."""
    first, last = hire("p0", "approver"), hire(f"p{CROWD}", "approver")
    root = approve(approver, ask(hire("root", "engineer")))
    with timed("loading the crowd"):
        load_crowd(root)

    with timed(f"refusing a circle of {CROWD + 1}"):
        assert call(last, "POST", f"/requests/{ask(first)}/approve")[1]["code"] == "circle"
    with timed("approving beside it"):
        approve(approver, ask(first))
    for path in ["/roles/dba/holders", "/grants?state=active", "/requests"]:
        with timed(path):
            assert len(must(officer, "GET", path)["items"]) == 100
    with timed(f"shortening {CROWD} children"):
        end = must(officer, "POST", f"/grants/{root}/shorten", {"minutes": 9})["expires_at"]
    assert must(officer, "GET", f"/grants?holder=p{CROWD}")["items"][0]["expires_at"] == end
    with timed(f"revoking {CROWD} children"):
        assert must(officer, "POST", f"/grants/{root}/revoke")["descendants_ended"] == CROWD
    for path in ["/roles/dba/holders", "/grants?state=active&role=dba", "/requests?state=pending"]:
        with timed(path):
            assert len(must(officer, "GET", path)["items"]) == 1


with serving(copies=1):
    olga, bo = open_office(), hire("bo", "approver")
    largest_fields(olga, bo)
    deepest_chains(olga, bo)
    busiest_shift(olga, bo)
