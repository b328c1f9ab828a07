import keys
import server/scenarios { move_clock }
import ./scene { approve, ask, hire, offer, open_office, outcome, test_keys, with_server }

with scenarios
with Keys, keys.KeyChecks = test_keys()

test "an engineer asks for a known role, within its limit and with a reason" {
  with_server(() => {
    (olga, ann) = (open_office(), hire("ann", "engineer"))
    longest = `{"role":"dba","minutes":480,"reason":"an outage"}`
    asked = ann.post("/requests", longest)
    expect asked.status() == 201
    expect asked.text_at("requester") == "ann" and asked.text_at("state") == "pending"
    expect ann.get("/requests/{asked.int_at("id")}").body == asked.body

    expect outcome(ann.post("/requests", longest.replace("480", "481"))) == "400 too_long"
    expect ann.post("/requests", longest.replace("480", "0")).status() == 400
    expect ann.post("/requests", longest.replace("dba", "root")).status() == 400
    expect ann.post("/requests", longest.replace("an outage", " ")).status() == 400
    expect olga.post("/requests", longest).status() == 403
  })
}

test "approvers and officers see every request, and an engineer only their own" {
  with_server(() => {
    (olga, bo) = (open_office(), hire("bo", "approver"))
    (ann, eve) = (hire("ann", "engineer"), hire("eve", "engineer"))
    id = ask(ann)
    for client in [ann, bo, olga] { expect client.get("/requests").int_at("items.0.id") == id }
    expect eve.get("/requests").int_at("items.size") == 0
    expect eve.get("/requests/{id}").status() == 404
  })
}

test "a request is refused by an approver or withdrawn by its requester, once" {
  with_server(() => {
    (olga, ann, bo) = (open_office(), hire("ann", "engineer"), hire("bo", "approver"))
    (first, second, third) = (ask(ann), ask(ann), ask(ann))
    for client in [ann, olga] {
      expect client.post("/requests/{first}/refuse", "").status() == 403
    }

    refused = bo.post("/requests/{first}/refuse", "")
    expect refused.text_at("state") == "refused" and refused.text_at("closed_by") == "bo"
    expect outcome(ann.post("/requests/{first}/withdraw", "")) == "409 already_closed"

    expect bo.post("/requests/{second}/withdraw", "").status() == 404
    expect ann.post("/requests/{second}/withdraw", "").text_at("state") == "withdrawn"
    expect outcome(bo.post("/requests/{second}/refuse", "")) == "409 already_closed"

    queue = bo.get("/requests?state=pending")
    expect queue.int_at("items.size") == 1 and queue.int_at("items.0.id") == third
  })
}

test "only a grant's holder offers it, to another engineer, and that alone grants nothing" {
  with_server(() => {
    (_, bo) = (open_office(), hire("bo", "approver"))
    (ann, cy) = (hire("ann", "engineer"), hire("cy", "engineer"))
    grant_id = approve(bo, ask(ann)).int_at("id")
    expect offer(bo, grant_id, "cy").status() == 403 and offer(cy, grant_id, "bo").status() == 404
    for to in ["ann", "olga", "nobody"] {
      expect outcome(offer(ann, grant_id, to)) == "400 not_a_colleague"
    }

    expect outcome(offer(ann, grant_id, "cy", minutes: 481)) == "400 too_long"
    offered = offer(ann, grant_id, "cy")
    expect offered.text_at("role") == "dba" and offered.int_at("parent_id") == grant_id
    expect cy.get("/requests").json_at("items.0") == offered.body
    expect cy.get("/grants").int_at("items.size") == 0
  })
}

test "an offer lapses when its grant expires" {
  with_server(() => {
    (_, ann, bo) = (open_office(), hire("ann", "engineer"), hire("bo", "approver"))
    _ = hire("cy", "engineer")
    grant_id = approve(bo, ask(ann)).int_at("id")
    id = offer(ann, grant_id, "cy").int_at("id")
    move_clock(1h)
    expect bo.get("/requests?state=pending").int_at("items.size") == 0
    expect bo.get("/requests?state=lapsed").int_at("items.0.id") == id
    expect outcome(approve(bo, id)) == "409 parent_ended"
    expect outcome(offer(ann, grant_id, "cy")) == "409 parent_ended"
  })
}
