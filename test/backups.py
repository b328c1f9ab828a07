#!/usr/bin/env python3
"""Moves to a backup by the steps in README.md, just as they're shown there."""
import os
import pathlib
import re
import subprocess

from broker import (
    OPERATOR, PORT, approve, ask, call, hire, must, new_token, open_office, policy, psql, serving,
)

URL = os.environ["DATABASE_URL"]
README = (pathlib.Path(__file__).resolve().parent.parent / "README.md").read_text()
SECTION = README.split("\n## Moving to a backup\n")[1].split("\n## ")[0]
STEPS = "".join(re.findall(r"^```bash\n(.*?)^```$", SECTION, re.M | re.S))


def back_up():
    subprocess.run(["pg_dump", "-Fc", "-f", "broker.dump", URL], check=True)


def move():
    """Returns the operator's token. A script has one database, so the old one becomes a schema."""
    psql("alter schema public rename to old; create schema public")
    settings = dict(
        os.environ,
        OLD_URL=URL + ("&" if "?" in URL else "?") + "options=-csearch_path%3Dold",
        NEW_URL=URL,
        BACKUP="broker.dump",
        SPARE_PORT=str(PORT + 1),
        OPERATOR_TOKEN=OPERATOR,
    )
    script = STEPS + 'status=$?; echo "$OPERATOR_TOKEN"; exit $status'
    ran = subprocess.run(["bash", "-c", script], env=settings, check=True, stdout=subprocess.PIPE, text=True)
    return ran.stdout.split()[-1]


def move_after_a_policy_and_a_shortening():
    with serving(copies=1):
        olga, bo, eve = open_office(), hire("bo", "approver"), hire("eve", "approver")
        ann, cy, di = (hire(name, "engineer") for name in ["ann", "cy", "di"])
        must(olga, "POST", "/roles", {"name": "root", "max_minutes": 480})
        four_hours = {"role": "dba", "minutes": 240, "reason": "an outage"}
        approve(bo, must(ann, "POST", "/requests", four_hours)["id"])
        approve(bo, ask(cy, "root"))
        assert ask(di) == 3
        back_up()

        must(ann, "POST", "/grants/1/shorten", {"minutes": 1})
        must(olga, "POST", "/roles/root/policies", policy(2, eligible=["ann"]))
        bo_again = new_token("bo")
        assert (ask(ann), approve(bo_again, 4)) == (4, 3)
        old_shift = must(olga, "GET", "/shifts/current")

    operator = move()
    with serving(copies=1, operator=operator):
        auditor = hire("auditor", "officer", operator)
        for role in ["dba", "root"]:
            assert must(auditor, "GET", f"/roles/{role}/holders")["items"] == [], f"{role} is held"
        assert must(auditor, "GET", "/requests?state=pending")["items"] == []
        for token in [olga, bo, bo_again, eve, ann, cy, di, OPERATOR]:
            assert call(token, "GET", "/roles")[0] == 401
        assert must(auditor, "GET", "/shifts/current")["id"] > old_shift["id"]

        bo, di = new_token("bo", operator), new_token("di", operator)
        status, refusal = call(di, "POST", "/requests", {"role": "root", "minutes": 60, "reason": "x"})
        assert (status, refusal["code"]) == (409, "not_eligible")
        request = ask(di)
        assert request > 4 and approve(bo, request) > 3
        assert call(bo, "POST", "/requests/4/approve")[0] == 404


move_after_a_policy_and_a_shortening()
