"""Starts the built program, and calls it, for the scripts beside this file."""
import contextlib
import json
import os
import pathlib
import re
import subprocess
import time
import urllib.error
import urllib.request

OPERATOR = "the-operators-token-for-scripts"
PORT = int(os.environ["PORT"])
PROJECT = pathlib.Path(__file__).resolve().parent.parent


def call(token, method, path, body=None, copy=0):
    """Returns the status and the JSON of the reply from one copy of the server."""
    request = urllib.request.Request(
        f"http://127.0.0.1:{PORT + copy}{path}",
        data=None if body is None else json.dumps(body).encode(),
        method=method,
        headers={"authorization": f"Bearer {token}", "content-type": "application/json"},
    )
    try:
        reply = urllib.request.urlopen(request, timeout=40)
    except urllib.error.HTTPError as refusal:
        reply = refusal
    with reply:
        return reply.status, json.loads(reply.read() or "null")


def must(token, method, path, body=None):
    status, reply = call(token, method, path, body)
    assert status < 300, (method, path, status, reply)
    return reply


@contextlib.contextmanager
def serving(copies, operator=OPERATOR):
    servers = []
    try:
        for copy in range(copies):
            settings = dict(os.environ, PORT=str(PORT + copy), OPERATOR_TOKEN=operator)
            with open(f"server{copy}.log", "w") as log:
                servers.append(subprocess.Popen([os.environ["PROGRAM"]], env=settings, stderr=log))
        for copy in range(copies):
            wait_until_ready(copy)
        yield
    finally:
        for server in servers:
            server.kill()
            server.wait()


def wait_until_ready(copy):
    for _ in range(300):
        with contextlib.suppress(OSError):
            return urllib.request.urlopen(f"http://127.0.0.1:{PORT + copy}/healthz").close()
        time.sleep(0.1)
    raise AssertionError("the server didn't start:\n" + open(f"server{copy}.log").read())


@contextlib.contextmanager
def timed(what):
    start = time.monotonic()
    yield
    print(f"{what}: {time.monotonic() - start:.3f} s")


def psql(statements):
    subprocess.run(["psql", "-qX", os.environ["DATABASE_URL"], "-c", statements], check=True)


def hire(name, kind, operator=OPERATOR):
    must(operator, "POST", "/people", {"name": name, "kind": kind})
    return new_token(name, operator)


def new_token(name, operator=OPERATOR):
    return must(operator, "POST", f"/people/{name}/token")["token"]


def open_office():
    officer = hire("olga", "officer")
    must(officer, "POST", "/roles", {"name": "dba", "max_minutes": 480})
    must(officer, "POST", "/shifts", {"name": "day"})
    return officer


def policy(needed, eligible=None, approvers=None):
    return {"eligible": eligible, "approvers": approvers, "approvals_needed": needed}


def ask(token, role="dba"):
    return must(token, "POST", "/requests", {"role": role, "minutes": 60, "reason": "an outage"})["id"]


def offer(token, grant, to):
    body = {"to": to, "minutes": 60, "reason": "a handover"}
    return must(token, "POST", f"/grants/{grant}/pass-on", body)["id"]


def approve(token, request):
    return must(token, "POST", f"/requests/{request}/approve")["id"]


def deep_chain(approver, names, depth):
    """Hires two engineers, who pass a role back and forth `depth` times.
    Returns their tokens, the first grant and the last."""
    tokens = [hire(name, "engineer") for name in names]
    root = tip = approve(approver, ask(tokens[0]))
    for step in range(1, depth + 1):
        tip = approve(approver, offer(tokens[1 - step % 2], tip, names[step % 2]))
    return tokens, root, tip


def flood(name, count):
    """Saves that many pending requests from one person."""
    psql(f"""
        insert into request (role, requester, recipient, minutes, reason, requested_at)
        select 'dba', '{name}', '{name}', 10, 'flood', now() from generate_series(1, {count})""")


def readme_block(heading, language):
    """Returns the one block of that language in a section of README.md."""
    section = (PROJECT / "README.md").read_text().split(f"## {heading}\n")[1].split("\n##")[0]
    [block] = re.findall(rf"^```{language}\n(.*?)^```$", section, re.M | re.S)
    return block
