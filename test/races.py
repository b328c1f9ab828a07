#!/usr/bin/env python3
"""Races approvals, revocations, shortenings, lock-outs, new tokens, policies and audits across two
real copies of the server."""
import threading
import time
from concurrent.futures import ThreadPoolExecutor
from datetime import datetime, timedelta

from broker import OPERATOR, approve, ask, call, hire, must, offer, open_office, policy, serving


def post_together(calls):
    return send_together([(token, "POST", path) for token, path in calls])


def send_together(calls):
    """Sends each (token, method, path, body?) at the same moment, to the two copies in turn."""
    start = threading.Barrier(len(calls))

    def send(index):
        start.wait()
        return call(*calls[index], copy=index % 2)

    with ThreadPoolExecutor(len(calls)) as pool:
        return list(pool.map(send, range(len(calls))))


def outcome(reply):
    return reply[1].get("code", str(reply[0]))


def race_circle(officer, ring):
    must(officer, "POST", "/shifts", {"name": "next"})
    requests = [ask(person) for person in ring]
    replies = post_together(
        [(person, f"/requests/{requests[i - 1]}/approve") for i, person in enumerate(ring)]
    )
    assert sorted(map(outcome, replies)) == ["201"] * (len(ring) - 1) + ["circle"], replies


def race_one_request(engineer, approvers):
    request = ask(engineer)
    replies = post_together([(person, f"/requests/{request}/approve") for person in approvers])
    assert sorted(map(outcome, replies)) == ["201"] + ["already_closed"] * (len(approvers) - 1)


def race_revocation(officer, ann, cy, approver, position):
    root = approve(approver, ask(ann))
    child = approve(approver, offer(ann, root, "cy"))
    calls = [(approver, f"/requests/{offer(cy, child, 'ann')}/approve") for _ in range(6)]
    calls.insert(position, (officer, f"/grants/{root}/revoke"))
    replies = post_together(calls)

    _, revocation = replies.pop(position)
    assert set(map(outcome, replies)) <= {"201", "parent_ended"}, replies
    granted = [grant["id"] for status, grant in replies if status == 201]
    assert revocation["descendants_ended"] == 1 + len(granted)
    for grant in granted:
        stored = must(officer, "GET", f"/grants/{grant}")
        assert (stored["state"], stored["ends_at"]) == ("revoked", revocation["grant"]["ends_at"])


def race_shortening(officer, ann, approver, attempt):
    """Two shortenings arrive with an approval of a child. Returns both grants as they end up."""
    root = approve(approver, ask(ann))
    calls = [
        (ann, "POST", f"/grants/{root}/shorten", {"minutes": 40}),
        (approver, "POST", f"/grants/{root}/shorten", {"minutes": 20}),
        (approver, "POST", f"/requests/{offer(ann, root, 'cy')}/approve"),
    ]
    turn = attempt % 3
    replies = send_together(calls[turn:] + calls[:turn])
    hers, his, approval = replies[-turn:] + replies[:-turn]
    assert outcome(hers) in ["200", "not_shorter"] and (his[0], approval[0]) == (200, 201), replies

    parent, child = (must(officer, "GET", f"/grants/{id}") for id in [root, approval[1]["id"]])
    assert parent == his[1] and parent["shortened_by"] == "p0", parent
    assert moment(parent["expires_at"]) - moment(parent["starts_at"]) == timedelta(minutes=20)
    assert child["expires_at"] == parent["expires_at"], child
    return [parent, child]


def moment(text):
    return datetime.fromisoformat(text.replace("Z", "+00:00"))


def race_lock_out(officer, engineer, name):
    """An approver's approvals are on their way to both copies as the operator locks them out."""
    approver, requests = hire(name, "approver"), [ask(engineer) for _ in range(12)]
    with ThreadPoolExecutor(1) as pool:
        sent = pool.submit(post_together, [(approver, f"/requests/{id}/approve") for id in requests])
        while not sent.done() and not approved_by(officer, name):
            pass
        must(OPERATOR, "DELETE", f"/people/{name}/token")
        at_lock_out = approved_by(officer, name)
        statuses = sorted(status for status, _ in sent.result())

    assert statuses == [201] * at_lock_out + [401] * (12 - at_lock_out), (at_lock_out, statuses)


def approved_by(officer, name):
    latest = must(officer, "GET", "/grants?limit=12")["items"]
    return sum(grant["approved_by"] == name for grant in latest)


def race_leaver(officer, approver, attempt):
    """Offers are approved as the operator locks out whoever made them, or would gain by them."""
    giver, taker = f"giver{attempt}", f"taker{attempt}"
    leaver = [giver, taker][attempt % 2]
    holder, _ = hire(giver, "engineer"), hire(taker, "engineer")
    root = approve(approver, ask(holder))
    calls = [(approver, "POST", f"/requests/{offer(holder, root, taker)}/approve") for _ in range(6)]
    calls.insert(attempt % 7, (OPERATOR, "DELETE", f"/people/{leaver}/token"))
    replies = send_together(calls)

    assert replies.pop(attempt % 7)[0] == 204
    assert set(map(outcome, replies)) <= {"201", "already_closed"}, replies
    gained = must(officer, "GET", f"/grants?holder={taker}")["items"]
    assert [grant["state"] for grant in gained] == ["revoked" for status, _ in replies if status == 201]
    state = must(officer, "GET", f"/grants/{root}")["state"]
    assert state == ("revoked" if leaver == giver else "active")


def race_two_person_rule(officer, ann, cy, approvers, attempt):
    """A role's last approval arrives with other approvals, with a policy, and with a lock-out."""
    role, bo = f"root{attempt}", hire(f"bo{attempt}", "approver")
    must(officer, "POST", "/roles", {"name": role, "max_minutes": 60, "policy": policy(2)})

    def grants(holder):
        found = must(officer, "GET", f"/grants?role={role}&holder={holder}")["items"]
        return [(grant["state"], grant["revoked_by"]) for grant in found]

    def last_approval_beside(engineer, other):
        path = f"/requests/{ask(engineer, role)}/approve"
        assert call(bo, "POST", path)[0] == 202
        order = 1 if attempt % 2 else -1
        approved, done = send_together([(approvers[0], "POST", path), other][::order])[::order]
        assert done[0] < 300, done
        return outcome(approved)

    request = ask(ann, role)
    replies = post_together([(person, f"/requests/{request}/approve") for person in approvers[:3]])
    assert sorted(map(outcome, replies)) == ["201", "202", "already_closed"], replies
    assert grants("ann") == [("active", None)]

    only_ann = (officer, "POST", f"/roles/{role}/policies", policy(2, eligible=["ann"]))
    after = last_approval_beside(cy, only_ann), grants("cy")
    assert after in [("201", [("revoked", "olga")]), ("already_closed", [])], after

    after = last_approval_beside(ann, (OPERATOR, "DELETE", f"/people/bo{attempt}/token")), grants("ann")
    assert after in [("201", [("active", None)] * 2), ("202", [("active", None)])], after


def race_replacement(officer, ann, eve, attempt):
    """An approver's token is replaced as they approve, and again as the last approval arrives."""
    role, name = f"vault{attempt}", f"robbed{attempt}"
    must(officer, "POST", "/roles", {"name": role, "max_minutes": 60, "policy": policy(2)})
    token, request = hire(name, "approver"), f"/requests/{ask(ann, role)}"

    def beside_replacement(approver):
        """Returns the approval's status, the new token, and the grants once that was answered."""
        with ThreadPoolExecutor(1) as pool:
            approval = pool.submit(call, approver, "POST", f"{request}/approve", copy=1)
            time.sleep(attempt % 14 / 2000)
            replaced = must(OPERATOR, "POST", f"/people/{name}/token")["token"]
            grants = must(officer, "GET", f"/grants?role={role}")["items"]
            return approval.result()[0], replaced, len(grants)

    status, token, _ = beside_replacement(token)
    assert status in [202, 401] and must(ann, "GET", request)["approvals_left"] == 2, status
    assert call(token, "POST", f"{request}/approve")[0] == 202

    status, _, grants = beside_replacement(eve)
    after = status, grants, must(ann, "GET", request)["approvals_left"]
    assert after in [(202, 0, 1), (201, 1, None)], after


def holders(officer, query="", copy=0):
    status, reply = call(officer, "GET", "/roles/dba/holders" + query, copy=copy)
    assert status == 200 and "next" not in reply, reply
    return reply["at"], [holding["chain"][-1]["id"] for holding in reply["items"]]


def race_audit(officer, engineer, approver):
    """One copy approves and revokes one grant after another, while the other is asked who holds it."""

    def churn():
        for _ in range(150):
            must(officer, "POST", f"/grants/{approve(approver, ask(engineer))}/revoke")

    with ThreadPoolExecutor(1) as pool:
        changes, answers = pool.submit(churn), []
        while not changes.done():
            answers.append(holders(officer, copy=1))
        changes.result()

    assert {len(held) for _, held in answers} == {0, 1}
    changed = [at for at, held in answers if holders(officer, f"?at={at}") != (at, held)]
    assert not changed, f"{len(changed)} of {len(answers)} answers changed"


with serving(copies=2):
    olga = open_office()
    ann, cy = hire("ann", "engineer"), hire("cy", "engineer")
    approvers = [hire(f"p{i}", "approver") for i in range(8)]
    race_audit(olga, ann, approvers[0])
    for attempt in range(42):
        race_circle(olga, approvers[: 2 + attempt % 7])
        race_one_request(ann, approvers)
        race_revocation(olga, ann, cy, approvers[0], attempt % 7)
        race_lock_out(olga, ann, f"leaver{attempt}")
        race_leaver(olga, approvers[0], attempt)
        race_two_person_rule(olga, ann, cy, approvers, attempt)
        race_replacement(olga, ann, approvers[0], attempt)
        shortened = race_shortening(olga, ann, approvers[0], attempt)

with serving(copies=1):
    assert [must(olga, "GET", f"/grants/{grant['id']}") for grant in shortened] == shortened
