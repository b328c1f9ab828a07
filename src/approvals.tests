import json
import keys
import tasks
import server/scenarios { move_clock }
import ./scene {
  Office, approve, ask, column, hire, moment_at, offer, open_office, outcome, revoke, set_policy,
  staffed_office, test_keys, with_server,
}

with scenarios
with Keys, keys.KeyChecks = test_keys()

test "only an approver approves, once, and only during a shift" {
  with_server(() => {
    (olga, bo) = (hire("olga", "officer"), hire("bo", "approver"))
    (ann, eve) = (hire("ann", "engineer"), hire("eve", "engineer"))
    _ = olga.post("/roles", `{"name":"dba","max_minutes":480}`)
    (id, refused) = (ask(ann), ask(ann))
    expect outcome(approve(bo, id)) == "409 no_shift"

    _ = olga.post("/shifts", `{"name":"day"}`)
    for client in [ann, eve, olga] { expect approve(client, id).status() == 403 }
    expect approve(bo, id).status() == 201
    expect ann.get("/requests/{id}").text_at("state") == "approved"
    expect outcome(approve(bo, id)) == "409 already_closed"

    _ = bo.post("/requests/{refused}/refuse", "")
    expect outcome(approve(bo, refused)) == "409 already_closed"
    expect olga.get("/grants").int_at("items.size") == 1
  })
}

test "a circle of any size is refused, and its request waits for another approver" {
  size = each(1..=4)
  with_server(() => {
    _ = open_office()
    ring = List.filled_by(size, i => hire("p{i}", "approver"))
    for i in 1..size { expect approve(ring[i - 1], ask(ring[i])).status() == 201 }

    last = ask(ring[0])
    refusal = if size == 1 { "409 own_request" } else { "409 circle" }
    expect outcome(approve(ring[size - 1], last)) == refusal
    expect approve(hire("outsider", "approver"), last).status() == 201
  })
}

test "a circle is refused even if each of its approvals is for a different role" {
  size = each(2, 3)
  with_server(() => {
    olga = open_office()
    ring = List.filled_by(size, i => hire("p{i}", "approver"))
    for i in 0..size {
      _ = olga.post("/roles", json.object().put("name", "r{i}").put("max_minutes", 60).finish())
      reply = approve(ring[i], ask(ring[(i + 1) % size], role: "r{i}"))
      expect outcome(reply) == if i < size - 1 { "201" } else { "409 circle" }
    }
  })
}

test "an approval counts for the rest of its shift, even once its grant has expired" {
  with_server(() => {
    (olga, ann, bo) = (open_office(), hire("ann", "approver"), hire("bo", "approver"))
    _ = olga.post("/shifts", `{"name":"late","starts_at":"2027-03-01T14:00:00Z"}`)
    expect approve(ann, ask(bo, minutes: 10)).status() == 201
    in_return = ask(ann)
    move_clock(4h)
    expect outcome(approve(bo, in_return)) == "409 circle"
    move_clock(1h)
    expect approve(bo, in_return).status() == 201
  })
}

test "an approval counts once its grant is revoked, and a refusal never does" {
  with_server(() => {
    (olga, ann, bo) = (open_office(), hire("ann", "approver"), hire("bo", "approver"))
    expect bo.post("/requests/{ask(ann)}/refuse", "").status() == 200
    expect revoke(olga, approve(ann, ask(bo)).int_at("id")).status() == 200
    expect outcome(approve(bo, ask(ann))) == "409 circle"
  })
}

test "when a circle's approvals arrive together, exactly one is refused" {
  size = each(2, 3)
  with_server(() => {
    olga = open_office()
    ring = List.filled_by(size, i => hire("p{i}", "approver"))
    ids = ring.map(client => ask(client))
    outcomes = simulate(
      only: [],
      () => tasks.map_index(size, i => outcome(approve(ring[i], ids[(i + 1) % size]))),
    )
    expect outcomes.sorted() == List.filled_by<Text>(size - 1, _ => "201") + ["409 circle"]
    expect olga.get("/grants").int_at("items.size") == size - 1
  })
}

test "a child is passed on in turn, and is cut short to end with its parent" {
  with_server(() => {
    (_, bo) = (open_office(), hire("bo", "approver"))
    (ann, cy, di) = (hire("ann", "engineer"), hire("cy", "engineer"), hire("di", "engineer"))
    root = approve(bo, ask(ann, minutes: 120))
    child = approve(bo, offer(ann, root.int_at("id"), "cy", minutes: 30).int_at("id"))
    expect moment_at(child, "expires_at") - moment_at(child, "starts_at") == 30m

    grandchild = approve(bo, offer(cy, child.int_at("id"), "di", minutes: 60).int_at("id"))
    expect grandchild.text_at("expires_at") == child.text_at("expires_at")
    expect grandchild.int_at("parent_id") == child.int_at("id") and grandchild.int_at("depth") == 2
    expect di.get("/grants?holder=di&state=active").json_at("items.0") == grandchild.body
  })
}

test "neither side of a delegation approves it, and its approval counts for both" {
  with_server(() => {
    (_, bo, ed) = (open_office(), hire("bo", "approver"), hire("ed", "approver"))
    (ann, cy) = (hire("ann", "approver"), hire("cy", "approver"))
    id = offer(ann, approve(bo, ask(ann)).int_at("id"), "cy").int_at("id")
    for side in [ann, cy] { expect outcome(approve(side, id)) == "409 own_request" }
    expect approve(ed, id).status() == 201
    for side in [ann, cy] { expect outcome(approve(side, ask(ed))) == "409 circle" }
  })
}

test "a grant's approver can be passed it, on a third person's approval" {
  with_server(() => {
    Office { bo, eve, ann, .. } = staffed_office()
    parent = approve(bo, ask(ann))
    offered = offer(ann, 1, "bo").int_at("id")
    expect outcome(approve(bo, offered)) == "409 own_request"

    child = approve(eve, offered)
    expect child.status() == 201 and child.text_at("holder") == "bo"
    expect child.int_at("parent_id") == 1
    expect child.text_at("expires_at") == parent.text_at("expires_at")
  })
}

test "a refused circle isn't remembered under its key, and a grant is, even once it's revoked" {
  with_server(() => {
    Office { olga, bo, eve, .. } = staffed_office()
    _ = approve(bo, ask(eve))
    (of_bo, keyed) = (ask(bo), eve.with_header("idempotency-key", "k"))
    expect outcome(approve(keyed, of_bo)) == "409 circle"

    _ = olga.post("/shifts", `{"name":"next"}`)
    made = approve(keyed, of_bo)
    expect made.status() == 201 and made.int_at("id") == 2
    expect revoke(olga, 2).status() == 200

    again = approve(keyed, of_bo)
    expect again.status() == 201 and again.body == made.body and again.text_at("state") == "active"
    expect column(olga.get("/grants"), "state") == "revoked active"
  })
}

test "while the clock is set far back, nothing is approved, but grants can be revoked" {
  with_server(() => {
    (olga, ann, bo) = (open_office(), hire("ann", "engineer"), hire("bo", "approver"))
    (grant_id, request_id) = (approve(bo, ask(ann)).int_at("id"), ask(ann))
    move_clock(-24h)
    expect approve(bo, request_id).status() == 503
    expect revoke(olga, grant_id).status() == 200
    move_clock(24h)
    expect approve(bo, request_id).status() == 201
  })
}

test "only a role's own approvers approve or refuse it, and its grant names its policy" {
  with_server(() => {
    Office { olga, bo, eve, fay, ann, di, .. } = staffed_office()
    earlier = ask(ann)
    policy = set_policy(olga, eligible: `["cy","ann"]`, approvers: `["bo","eve"]`)
    id = ask(ann)
    grant = approve(bo, ask(ann))
    expect grant.status() == 201 and grant.int_at("policy_id") == policy.int_at("id")

    offered = offer(ann, grant.int_at("id"), "cy").int_at("id")
    for each_id in [earlier, id, offered, grant.int_at("request_id")] {
      expect outcome(approve(fay, each_id)) == "403 not_role_approver"
      expect outcome(fay.post("/requests/{each_id}/refuse", "")) == "403 not_role_approver"
    }

    expect eve.post("/requests/{id}/refuse", "").text_at("state") == "refused"
    expect approve(fay, ask(di, role: "logs")).json_at("policy_id") == "null"
    _ = set_policy(olga)
    expect approve(fay, earlier).int_at("policy_id") == policy.int_at("id") + 1
    expect ann.get("/grants/{grant.int_at("id")}").body == grant.body
  })
}
