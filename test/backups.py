#!/usr/bin/env python3
"""Moves to a backup by the steps in README.md, just as they're shown there."""
import os
import random
import re
import subprocess

from broker import (
    OPERATOR, PORT, approve, ask, call, hire, must, new_token, open_office, policy, psql,
    readme_block, serving,
)

URL = os.environ["DATABASE_URL"]
STEPS = readme_block("Moving to a backup", "bash")


def back_up():
    subprocess.run(["pg_dump", "-Fc", "-f", "broker.dump", URL], check=True)


def move(steps=STEPS):
    """Returns the operator's token. A script has one database, so the old one becomes a schema."""
    psql("alter schema public rename to old; create schema public")
    psql("drop table old.st_step cascade")  # or the server would take that schema for its own
    settings = dict(
        os.environ,
        OLD_URL=URL + ("&" if "?" in URL else "?") + "options=-csearch_path%3Dold",
        NEW_URL=URL,
        BACKUP="broker.dump",
        SPARE_PORT=str(PORT + 1),
        OPERATOR_TOKEN=OPERATOR,
    )
    script = steps + 'echo "$OPERATOR_TOKEN"'
    ran = subprocess.run(["bash", "-c", script], env=settings, check=True, stdout=subprocess.PIPE, text=True)
    *_, last_word, operator = ran.stdout.split()
    assert last_word == "Moved."
    return operator


def move_after_a_policy_and_a_shortening():
    with serving(copies=1):
        olga, bo, eve = open_office(), hire("bo", "approver"), hire("eve", "approver")
        ann, cy, di = (hire(name, "engineer") for name in ["ann", "cy", "di"])
        must(olga, "POST", "/roles", {"name": "root", "max_minutes": 480})
        four_hours = {"role": "dba", "minutes": 240, "reason": "an outage"}
        approve(bo, must(ann, "POST", "/requests", four_hours)["id"])
        approve(bo, ask(cy, "root"))
        assert ask(di) == 3
        back_up()

        must(ann, "POST", "/grants/1/shorten", {"minutes": 1})
        must(olga, "POST", "/roles/root/policies", policy(2, eligible=["ann"]))
        bo_again = new_token("bo")
        assert (ask(ann), approve(bo_again, 4)) == (4, 3)
        old_shift = must(olga, "GET", "/shifts/current")

    operator = move()
    with serving(copies=1, operator=operator):
        auditor = hire("auditor", "officer", operator)
        for role in ["dba", "root"]:
            assert must(auditor, "GET", f"/roles/{role}/holders")["items"] == [], f"{role} is held"
        assert must(auditor, "GET", "/requests?state=pending")["items"] == []
        for token in [olga, bo, bo_again, eve, ann, cy, di, OPERATOR]:
            assert call(token, "GET", "/roles")[0] == 401
        assert must(auditor, "GET", "/shifts/current")["id"] > old_shift["id"]

        bo, di = new_token("bo", operator), new_token("di", operator)
        status, refusal = call(di, "POST", "/requests", {"role": "root", "minutes": 60, "reason": "x"})
        assert (status, refusal["code"]) == (409, "not_eligible")
        request = ask(di)
        assert request > 4 and approve(bo, request) > 3
        assert call(bo, "POST", "/requests/4/approve")[0] == 404


def listed(officer, path):
    page = must(officer, "GET", path)
    assert "next" not in page, "that needs more than a page"
    return page["items"]


def do_something(rng, olga, tokens, kinds):
    """Sends a write of any kind, which may be refused. `tokens` has all that each person has had."""

    def anyone(*wanted):
        return rng.choice([name for name in kinds if kinds[name] in wanted])

    def some(*wanted):
        return rng.choice([None, [name for name in kinds if kinds[name] in wanted and rng.random() < 0.8]])

    def post(name, path, body=None):
        call(tokens[name][-1], "POST", path, body)

    rules = policy(rng.choice([1, 1, 2]), some("engineer", "approver"), some("approver"))
    role = rng.choice(listed(olga, "/roles"))["name"]
    wanted = {"minutes": 240, "reason": "an outage"}
    pending, held = listed(olga, "/requests?state=pending"), listed(olga, "/grants?state=active")
    step = rng.randrange(16)
    if step == 0:
        name = f"p{len(kinds)}"
        kinds[name] = rng.choice(["engineer", "approver", "officer"])
        tokens[name] = [hire(name, kinds[name])]
    elif step == 1:
        new = {"name": f"r{rng.randrange(99)}", "max_minutes": 480 + rng.randrange(9)}
        post("olga", "/roles", dict(new, policy=rng.choice([None, rules])))
    elif step == 2:
        post(anyone("officer"), f"/roles/{role}/policies", rules)
    elif step == 3:
        post("olga", "/shifts", {"name": "next", "starts_at": rng.choice([None, "2999-01-01T00:00:00Z"])})
    elif step == 4:
        must(OPERATOR, "DELETE", f"/people/{anyone('engineer', 'approver')}/token")
    elif step in [5, 6]:
        name = anyone("engineer", "approver")
        tokens[name].append(new_token(name))
    elif step == 7 and held:
        ending, body = rng.choice([("revoke", None), ("shorten", {"minutes": 1})])
        post("olga", f"/grants/{rng.choice(held)['id']}/{ending}", body)
    elif step in [8, 9] and held:
        grant = rng.choice(held)
        post(grant["holder"], f"/grants/{grant['id']}/pass-on", dict(wanted, to=anyone("engineer")))
    elif step in [10, 11, 12] and pending:
        post(anyone("approver"), f"/requests/{rng.choice(pending)['id']}/approve")
    else:
        post(anyone("engineer", "approver"), "/requests", dict(wanted, role=role))


def roles_and_policies(officer):
    return {
        (role["name"], role["max_minutes"]): role["policy"] and [role["policy"][field] for field in policy(1)]
        for role in listed(officer, "/roles")
    }


def move_after_anything(seed, steps_before_backup):
    """If that's None, there's no backup, and the move is to a new database."""
    psql("set client_min_messages = error; drop schema old, public cascade; create schema public")
    rng = random.Random(seed)
    with serving(copies=1):
        olga = open_office()
        kinds = {"bo": "approver", "eve": "approver", "ann": "engineer", "cy": "engineer"}
        tokens = {name: [hire(name, kind)] for name, kind in kinds.items()}
        kinds["olga"], tokens["olga"] = "officer", [olga]
        for step in range(160):
            if step == steps_before_backup:
                back_up()
            do_something(rng, olga, tokens, kinds)

        old_roles = roles_and_policies(olga)
        old_ids = {
            rows: max(row["id"] for row in listed(olga, f"/{rows}"))
            for rows in ["requests", "grants", "shifts"]
        }

    without_restore = re.sub(r"leave out these two lines.\n.*\n.*\n", "\n", STEPS)
    operator = move(without_restore if steps_before_backup is None else STEPS)
    with serving(copies=1, operator=operator):
        auditor = hire("auditor", "officer", operator)
        assert all(grant["state"] in ["revoked", "expired"] for grant in listed(auditor, "/grants"))
        assert listed(auditor, "/requests?state=pending") == []
        for token in sum(tokens.values(), [OPERATOR]):
            assert call(token, "GET", "/roles")[0] == 401
        assert [each["name"] for each in listed(auditor, "/people") if not each["locked_out"]] == ["auditor"]
        assert roles_and_policies(auditor) == old_roles
        assert must(auditor, "GET", "/shifts/current")["id"] > old_ids["shifts"]

        must(auditor, "POST", "/roles", {"name": "open", "max_minutes": 60})
        request = ask(new_token("ann", operator), "open")
        assert request > old_ids["requests"]
        assert approve(new_token("bo", operator), request) > old_ids["grants"]


move_after_a_policy_and_a_shortening()
for seed, steps_before_backup in enumerate([0, 20, 50, 80, 110, 159, None]):
    move_after_anything(seed, steps_before_backup)
