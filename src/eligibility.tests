// Someone who isn't eligible for a role loses it and their requests for it, and can't ask again.
import keys
import server/scenarios { move_clock }
import ./scene {
  Office, approve, ask, audit, chain_ids, column, delegate, lock_out, moment_at, offer, outcome,
  revoke, set_policy, staffed_office, test_keys, with_server,
}

with scenarios
with Keys, keys.KeyChecks = test_keys()

const an_hour: Str = `{"role":"dba","minutes":60,"reason":"an outage"}`

test "only someone who's eligible may ask for a role or be offered it, and other refusals come first" {
  with_server(() => {
    Office { olga, bo, ann, di, .. } = staffed_office()
    _ = set_policy(olga, eligible: `["cy","ann"]`)
    expect outcome(di.post("/requests", an_hour)) == "409 not_eligible"
    expect outcome(di.post("/requests", an_hour.replace("60", "481"))) == "400 too_long"
    expect approve(bo, ask(di, role: "logs")).status() == 201

    held = approve(bo, ask(ann)).int_at("id")
    expect outcome(offer(ann, held, "di")) == "409 not_eligible"
    expect offer(ann, held, "cy").status() == 201
    expect outcome(offer(ann, held, "di", minutes: 481)) == "400 too_long"
    expect outcome(offer(ann, held, "olga")) == "400 not_a_colleague"
    _ = lock_out("di")
    expect outcome(offer(ann, held, "di")) == "409 locked_out"
  })
}

test "a policy ends the role's grants and requests for those who aren't eligible, for good" {
  with_server(() => {
    Office { olga, bo, ann, cy, di, .. } = staffed_office()
    _ = delegate(cy, delegate(ann, approve(bo, ask(ann)).int_at("id"), "cy", bo), "di", bo)
    _ = (approve(bo, ask(di)), approve(bo, ask(cy, role: "logs")))
    _ = (ask(cy), offer(di, 4, "cy"), ask(ann), ask(cy, role: "logs"))
    policy = set_policy(olga, eligible: `["ann","di"]`, approvers: `["eve","fay"]`, needed: 2)

    (grants, set_at) = (olga.get("/grants"), moment_at(policy, "set_at"))
    expect column(grants, "state") == "active active revoked revoked active"
    expect column(grants, "revoked_by") == "null null olga olga null"
    expect column(grants, "revoked_with") == "null null 2 2 null"
    for i in [2, 3] { expect moment_at(grants, "items.{i}.ends_at") == set_at }
    expect chain_ids(audit(olga, set_at - 1us)) == [[1], [1, 2], [1, 2, 3], [4]]
    expect chain_ids(audit(olga, set_at)) == [[1], [4]]

    requests = olga.get("/requests?limit=4")
    expect column(requests, "state") == "pending pending withdrawn withdrawn"
    expect column(requests, "closed_by") == "null null olga olga"
    expect column(requests, "approvals_left") == "1 2 null null"
    for i in [2, 3] { expect moment_at(requests, "items.{i}.closed_at") == set_at }

    _ = set_policy(olga, eligible: "[]")
    expect outcome(ann.post("/requests", an_hour)) == "409 not_eligible"
    _ = set_policy(olga)
    expect column(olga.get("/grants"), "state") == "active revoked revoked revoked revoked"
    expect column(olga.get("/grants"), "revoked_with") == "null 4 2 2 1"
    expect column(olga.get("/requests?limit=4"), "state") == "pending withdrawn withdrawn withdrawn"
  })
}

test "each chain is revoked from its first holder who isn't eligible, and its offers end too" {
  with_server(() => {
    Office { olga, bo, eve, ann, cy, di, .. } = staffed_office()
    second = delegate(ann, approve(bo, ask(ann)).int_at("id"), "cy", bo)
    third = delegate(cy, second, "eve", bo)
    _ = delegate(di, delegate(eve, third, "di", bo), "ann", bo)
    _ = (offer(cy, second, "ann"), offer(eve, third, "ann"), offer(ann, 1, "eve"))
    _ = set_policy(olga, eligible: `["ann","eve"]`)
    expect column(olga.get("/grants"), "revoked_with") == "2 2 2 2 null"
    expect column(olga.get("/requests?limit=3"), "state") == "pending lapsed withdrawn"
  })
}

test "a policy keeps what had already ended as it was, and ends what's suspended" {
  with_server(() => {
    Office { olga, bo, ann, .. } = staffed_office()
    _ = offer(ann, approve(bo, ask(ann, minutes: 1)).int_at("id"), "cy")
    _ = revoke(bo, approve(bo, ask(ann)).int_at("id"))
    move_clock(10m)
    _ = offer(ann, approve(bo, ask(ann)).int_at("id"), "cy")
    move_clock(-5m)
    expect column(olga.get("/grants"), "state") == "suspended revoked expired"

    expect set_policy(olga, eligible: `["cy"]`).status() == 201
    move_clock(5m)
    expect column(olga.get("/grants"), "revoked_by") == "olga bo null"
    expect column(olga.get("/requests"), "state") == "withdrawn approved approved lapsed approved"
  })
}

test "whatever fails, a policy is saved with all that it ends, or not at all" {
  set_time_limit(120s)
  with_server(() => {
    Office { olga, bo, ann, .. } = staffed_office()
    _ = (delegate(ann, approve(bo, ask(ann)).int_at("id"), "cy", bo), ask(ann))
    set = simulate(() => set_policy(olga, eligible: `["cy"]`))

    after = (
      olga.get("/roles/dba/policies").int_at("items.size"),
      column(olga.get("/grants"), "state"),
      olga.get("/requests/3").text_at("state"),
    )
    expect after == (1, "revoked revoked", "withdrawn")
      or (after == (0, "active active", "pending") and set.end is not :status(201))
  })
}
