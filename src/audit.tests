import keys
import tasks
import server/scenarios { Reply, move_clock }
import ./scene {
  approve, ask, audit, delegate, hire, lock_out, map_chains, moment_at, open_office, outcome,
  revoke, shorten, test_keys, with_server,
}

with scenarios
with Keys, keys.KeyChecks = test_keys()

// Each holder's chain, as in "ann by bo > cy by ed".
fn chains(answer: Reply) -> List<Text> {
  map_chains(answer, grant => {
    "{answer.text_at("{grant}.holder")} by {answer.text_at("{grant}.approved_by")}"
  }).map(chain => chain.join(" > "))
}

test "an officer learns who held a role, through whom and on whose approval, even once it's revoked" {
  with_server(() => {
    (olga, bo, ed) = (open_office(), hire("bo", "approver"), hire("ed", "approver"))
    (ann, cy, _) = (hire("ann", "engineer"), hire("cy", "engineer"), hire("di", "engineer"))
    _ = olga.post("/roles", `{"name":"root","max_minutes":60}`)
    _ = approve(bo, ask(cy, role: "root"))
    root = approve(bo, ask(ann))
    move_clock(10m)
    child = delegate(ann, root.int_at("id"), "cy", ed)
    _ = delegate(cy, child, "di", bo)
    everyone = chains(olga.get("/roles/dba/holders"))
    expect everyone == ["ann by bo", "ann by bo > cy by ed", "ann by bo > cy by ed > di by bo"]

    move_clock(10m)
    revoked_at = moment_at(revoke(olga, child), "grant.ends_at")
    move_clock(24h)
    (start, end) = (moment_at(root, "starts_at"), moment_at(root, "expires_at"))
    expect chains(audit(olga, start - 1us)).is_empty()
    expect chains(audit(olga, start)) == ["ann by bo"]
    expect chains(audit(olga, revoked_at - 1us)) == everyone
    expect chains(audit(olga, revoked_at)) == ["ann by bo"]
    expect chains(audit(olga, end - 1us)) == ["ann by bo"]
    expect chains(audit(olga, end)).is_empty()
  })
}

test "a chain is whole even if its start is on an earlier page" {
  with_server(() => {
    (olga, ann, bo) = (open_office(), hire("ann", "engineer"), hire("bo", "approver"))
    (cy, _) = (hire("cy", "engineer"), hire("di", "engineer"))
    _ = delegate(cy, delegate(ann, approve(bo, ask(ann)).int_at("id"), "cy", bo), "di", bo)
    first = olga.get("/roles/dba/holders?limit=2")
    rest = olga.get("/roles/dba/holders?at={first.text_at("at")}&after={first.text_at("next")}")
    expect chains(rest) == ["ann by bo > cy by bo > di by bo"]
  })
}

test "only an officer asks, and a mistaken question isn't answered with nobody" {
  with_server(() => {
    olga = open_office()
    for kind in ["engineer", "approver"] {
      expect hire(kind, kind).get("/roles/dba/holders").status() == 403
    }

    expect olga.get("/roles/dab/holders").status() == 404
    expect olga.get("/roles/dba/holders?at=yesterday").status() == 400
    expect outcome(olga.get("/roles/dba/holders?at=2030-01-01T00:00:00Z")) == "400 in_the_future"
  })
}

test "an answer about now is final, even during an approval, revocation, shortening or lock-out" {
  (change, status) =
    each<(Str, Int)>(("approve", 201), ("revoke", 200), ("shorten", 200), ("lock out", 204))
  with_server(() => {
    (olga, ann, bo) = (open_office(), hire("ann", "engineer"), hire("bo", "approver"))
    (grant_id, request_id) = (approve(bo, ask(ann)).int_at("id"), ask(ann))
    move_clock(10m)
    (changed, answers) = simulate(only: [], () => {
      tasks.all(
        () => match change {
          "approve" => approve(bo, request_id)
          "revoke" => revoke(olga, grant_id)
          "shorten" => shorten(ann, grant_id, 5)
          else => lock_out("ann")
        },
        () => List.filled_by(3, _ => olga.get("/roles/dba/holders")),
      )
    })

    expect changed.status() == status
    for answer in answers {
      expect chains(audit(olga, moment_at(answer, "at"))) == chains(answer)
    }
  })
}

test "an answer stays true when the clock is set back to before its moment" {
  path = each("/roles/dba/holders", "/roles/dba/holders?at=2027-03-01T09:00:30Z")
  with_server(() => {
    (olga, ann, bo) = (open_office(), hire("ann", "engineer"), hire("bo", "approver"))
    (grant_id, request_id) = (approve(bo, ask(ann)).int_at("id"), ask(hire("cy", "engineer")))
    move_clock(40s)
    answer = olga.get(path)
    expect chains(answer) == ["ann by bo"]

    move_clock(-30s)
    expect revoke(olga, grant_id).status() == 200 and approve(bo, request_id).status() == 201
    expect chains(audit(olga, moment_at(answer, "at"))) == ["ann by bo"]
    expect chains(olga.get("/roles/dba/holders")) == ["cy by bo"]
  })
}
