import keys
import tasks
import server/scenarios { move_clock }
import ./scene {
  approve, ask, delegate, hire, moment_at, offer, open_office, outcome, revoke, test_keys,
  with_server,
}

with scenarios
with Keys, keys.KeyChecks = test_keys()

test "a grant runs from its approval, for as long as was asked" {
  with_server(() => {
    (_, ann, bo) = (open_office(), hire("ann", "engineer"), hire("bo", "approver"))
    request_id = ask(ann, minutes: 90)
    move_clock(1h)
    grant = approve(bo, request_id)
    expect grant.text_at("holder") == "ann" and grant.text_at("role") == "dba"
    expect grant.text_at("approved_by") == "bo"
    expect moment_at(grant, "expires_at") - moment_at(grant, "starts_at") == 90m

    move_clock(89m)
    expect ann.get("/grants?holder=ann&role=dba&state=active").json_at("items.0") == grant.body
    move_clock(1m)
    expect ann.get("/grants?state=active").int_at("items.size") == 0
    expect ann.get("/grants/{grant.int_at("id")}").text_at("state") == "expired"
  })
}

test "an engineer doesn't see a colleague's grant, and a filter matches exactly" {
  with_server(() => {
    (olga, bo) = (open_office(), hire("bo", "approver"))
    (ann, eve) = (hire("ann", "engineer"), hire("eve", "engineer"))
    id = approve(bo, ask(ann)).int_at("id")
    expect eve.get("/grants/{id}").status() == 404 and eve.get("/grants").int_at("items.size") == 0
    expect olga.get("/grants?holder=eve").int_at("items.size") == 0
    expect olga.get("/grants?role=root").int_at("items.size") == 0
    expect olga.get("/grants?holder=").status() == 400
  })
}

test "revoking a grant ends its descendants at the same moment, and nothing else" {
  with_server(() => {
    (olga, bo) = (open_office(), hire("bo", "approver"))
    (ann, cy, di) = (hire("ann", "engineer"), hire("cy", "engineer"), hire("di", "engineer"))
    root = approve(bo, ask(ann)).int_at("id")
    (child, sibling) = (delegate(ann, root, "cy", bo), delegate(ann, root, "di", bo))
    grandchild = delegate(cy, child, "di", bo)
    great_grandchild = delegate(di, grandchild, "ann", bo)
    pending = offer(di, grandchild, "cy").int_at("id")

    revoked = revoke(ann, child)
    expect revoked.int_at("descendants_ended") == 2
    for id in [child, grandchild, great_grandchild] {
      grant = olga.get("/grants/{id}")
      expect grant.text_at("state") == "revoked" and grant.int_at("revoked_with") == child
      expect grant.text_at("ends_at") == revoked.text_at("grant.ends_at")
    }

    expect olga.get("/requests/{pending}").text_at("state") == "lapsed"
    expect outcome(approve(bo, pending)) == "409 parent_ended"
    for id in [root, sibling] { expect olga.get("/grants/{id}").text_at("state") == "active" }

    // What had already ended keeps the record of how it did.
    expect revoke(olga, root).int_at("descendants_ended") == 1
    expect olga.get("/grants/{child}").body == revoked.json_at("grant")
    expect outcome(revoke(olga, root)) == "409 already_ended"
  })
}

test "a grant is revoked by an officer, its holder or its approver, and not by a bystander" {
  with_server(() => {
    (olga, ann, bo) = (open_office(), hire("ann", "engineer"), hire("bo", "approver"))
    (eve, ed) = (hire("eve", "engineer"), hire("ed", "approver"))
    for client in [olga, ann, bo] {
      id = approve(bo, ask(ann)).int_at("id")
      expect revoke(eve, id).status() == 404 and revoke(ed, id).status() == 403
      expect revoke(client, id).status() == 200
    }
  })
}

test "a revoked grant stays ended when the clock is set back" {
  with_server(() => {
    (olga, ann, bo) = (open_office(), hire("ann", "engineer"), hire("bo", "approver"))
    id = approve(bo, ask(ann)).int_at("id")
    pending = offer(ann, id, "bo").int_at("id")
    move_clock(10s)
    _ = revoke(olga, id)
    move_clock(-5s)
    expect outcome(approve(hire("ed", "approver"), pending)) == "409 parent_ended"
  })
}

test "descendants that are being approved as their root is revoked end with it" {
  with_server(() => {
    (olga, bo) = (open_office(), hire("bo", "approver"))
    (ann, cy, _) = (hire("ann", "engineer"), hire("cy", "engineer"), hire("di", "engineer"))
    root = approve(bo, ask(ann)).int_at("id")
    child = delegate(ann, root, "cy", bo)
    offers = [offer(ann, root, "di").int_at("id"), offer(cy, child, "di").int_at("id")]

    replies = simulate(only: [], () => {
      tasks.map_index(3, i => if i == 1 { revoke(olga, root) } else { approve(bo, offers[i / 2]) })
    })

    approvals = [outcome(replies[0]), outcome(replies[2])]
    expect approvals.all(answer => answer == "201" or answer == "409 parent_ended")
    expect replies[1].int_at("descendants_ended") == 1 + approvals.count(answer => answer == "201")
    expect olga.get("/grants?state=active").int_at("items.size") == 0
  })
}

test "whatever fails, a revocation is all or nothing, and a retry doesn't grant twice" {
  set_time_limit(120s)
  with_server(() => {
    (olga, bo) = (open_office(), hire("bo", "approver"))
    (ann, cy) = (hire("ann", "engineer"), hire("cy", "engineer"))
    root = approve(bo, ask(ann)).int_at("id")
    _ = delegate(ann, root, "cy", bo)
    (request_id, retrying_bo) = (ask(cy), bo.with_header("idempotency-key", "k"))

    (revoked, _) =
      simulate(() => tasks.all(() => revoke(olga, root), () => approve(retrying_bo, request_id)))

    expect approve(retrying_bo, request_id).status() == 201
    expect olga.get("/grants").int_at("items.size") == 3
    ended = olga.get("/grants?state=revoked").int_at("items.size")
    expect ended == 2 or (ended == 0 and revoked.end is not :status(200))
  })
}
