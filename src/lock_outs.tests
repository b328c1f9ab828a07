// Someone who's locked out loses their roles and their requests, and gains no more.
import keys
import sql
import tasks
import server/scenarios { Reply, move_clock }
import ./database
import ./old_builds { old_grant, old_office, old_request, with_old_database }
import ./scene {
  Office, approve, ask, audit, column, delegate, hire, lock_out, moment_at, new_token, offer,
  open_office, operator, outcome, register, revoke, set_policy, signed_in, staffed_office,
  test_keys, with_server,
}

with scenarios
with Keys, keys.KeyChecks = test_keys()

test "a lock-out revokes the person's grants and their descendants at one moment, and no others" {
  with_server(() => {
    Office { olga, bo, ann, cy, .. } = staffed_office()
    first = approve(bo, ask(ann)).int_at("id")
    _ = delegate(cy, delegate(ann, first, "cy", bo), "ann", bo)
    _ = approve(bo, ask(cy))
    expect lock_out("ann").status() == 204

    grants = olga.get("/grants")
    expect column(grants, "id") == "4 3 2 1"
    expect column(grants, "state") == "active revoked revoked revoked"
    expect column(grants, "revoked_by") == "null (operator) (operator) (operator)"
    expect column(grants, "revoked_with") == "null 1 1 1"
    end = moment_at(grants, "items.1.ends_at")
    for i in [2, 3] { expect moment_at(grants, "items.{i}.ends_at") == end }
    expect column(audit(olga, end - 1us), "holder") == "ann cy ann cy"
    expect column(audit(olga, end), "holder") == "cy"
  })
}

test "each chain is revoked from the first grant that the person holds in it" {
  with_server(() => {
    Office { olga, bo, ann, cy, di, .. } = staffed_office()
    passed = delegate(di, approve(bo, ask(di)).int_at("id"), "ann", bo)
    again = delegate(cy, delegate(ann, passed, "cy", bo), "ann", bo)
    _ = delegate(ann, again, "di", bo)
    _ = delegate(ann, approve(bo, ask(ann)).int_at("id"), "cy", bo)
    expect lock_out("ann").status() == 204
    expect column(olga.get("/grants"), "revoked_with") == "6 6 2 2 2 2 null"
  })
}

test "a lock-out withdraws the requests that the person made or would gain by, for good" {
  with_server(() => {
    Office { olga, bo, ann, cy, di, .. } = staffed_office()
    held = approve(bo, ask(cy)).int_at("id")
    ended = [ask(ann), offer(cy, held, "ann").int_at("id")]
    _ = ask(di)
    expect lock_out("ann").status() == 204

    requests = olga.get("/requests")
    expect column(requests, "state") == "pending withdrawn withdrawn approved"
    expect column(requests, "closed_by") == "null (operator) (operator) bo"
    for id in ended { expect outcome(approve(bo, id)) == "409 already_closed" }
    expect column(olga.get("/grants"), "state") == "active"

    people = olga.get("/people")
    expect column(people, "name") == "ann bo cy di eve fay olga"
    expect column(people, "locked_out") == "true false false false false false false"
    expect outcome(offer(cy, held, "ann")) == "409 locked_out"

    _ = new_token("ann")
    expect olga.get("/requests").body == requests.body
    expect offer(cy, held, "ann").status() == 201
  })
}

test "a lock-out leaves the grants that the person only approved, and a new token ends nothing" {
  with_server(() => {
    Office { olga, bo, eve, ann, di, .. } = staffed_office()
    _ = (approve(eve, ask(di)), approve(bo, ask(ann)), ask(ann))
    expect lock_out("eve").status() == 204
    _ = new_token("ann")
    expect column(olga.get("/grants"), "state") == "active active"
    expect column(olga.get("/requests"), "state") == "pending approved approved"
  })
}

test "a lock-out keeps what had already ended as it was, and ends what's suspended" {
  with_server(() => {
    Office { olga, bo, ann, .. } = staffed_office()
    _ = offer(ann, approve(bo, ask(ann, minutes: 1)).int_at("id"), "cy")
    _ = revoke(olga, approve(bo, ask(ann)).int_at("id"))
    move_clock(10m)
    _ = offer(ann, approve(bo, ask(ann)).int_at("id"), "cy")
    move_clock(-5m)
    expect column(olga.get("/grants"), "state") == "suspended revoked expired"

    expect lock_out("ann").status() == 204
    move_clock(5m)
    (grants, requests) = (olga.get("/grants"), olga.get("/requests"))
    expect column(grants, "revoked_by") == "(operator) olga null"
    expect column(requests, "state") == "withdrawn approved approved lapsed approved"

    expect lock_out("ann").status() == 204 and lock_out("nobody").status() == 404
    expect olga.get("/grants").body == grants.body and olga.get("/requests").body == requests.body
  })
}

test "a lock-out leaves what a policy had ended as it was, and ends the rest of the family" {
  with_server(() => {
    Office { olga, bo, ann, cy, .. } = staffed_office()
    first = approve(bo, ask(ann)).int_at("id")
    _ = (delegate(cy, delegate(ann, first, "cy", bo), "di", bo), delegate(ann, first, "di", bo))
    _ = set_policy(olga, eligible: `["ann","di"]`)
    third = olga.get("/grants/3")
    expect lock_out("ann").status() == 204

    grants = olga.get("/grants")
    expect column(grants, "id") == "4 3 2 1"
    expect column(grants, "revoked_by") == "(operator) olga olga (operator)"
    expect column(grants, "revoked_with") == "1 2 2 1"
    expect olga.get("/grants/3").body == third.body
  })
}

test "an officer's policy and scheduled shift outlast their lock-out" {
  with_server(() => {
    Office { olga, bo, ann, .. } = staffed_office()
    mal = hire("mal", "officer")
    policy = set_policy(mal, eligible: `["ann","cy"]`)
    _ = approve(bo, ask(ann))
    _ = mal.post("/shifts", `{"name":"late","starts_at":"2027-03-01T09:30:00Z"}`)
    expect lock_out("mal").status() == 204
    expect olga.get("/shifts/current").text_at("name") == "day"

    move_clock(31m)
    expect olga.get("/shifts/current").text_at("name") == "late"
    expect olga.get("/roles").json_at("items.0.policy") == policy.body
    expect ann.get("/grants/1").text_at("state") == "active"
    expect outcome(offer(ann, 1, "mal")) == "400 not_a_colleague"
  })
}

test "someone who has just been added is locked out until they have a token" {
  with_server(() => {
    Office { olga, bo, ann, .. } = staffed_office()
    _ = register("al", "engineer")
    expect olga.get("/people").json_at("items.0")
      == `{"name":"al","kind":"engineer","locked_out":true}`
    expect outcome(offer(ann, approve(bo, ask(ann)).int_at("id"), "al")) == "409 locked_out"
  })
}

test "an older build's lock-out lets them gain nothing, and ends what it left once it's repeated" {
  old_lock_out: Sql = "update person set token_hash = null where name = 'ann'"
  rows = [old_office, old_grant, old_request("ann"), old_lock_out]
  with_old_database(database.before_lock_outs, rows, () => {
    bo = signed_in("bo")
    expect outcome(approve(bo, 2)) == "409 locked_out"
    expect column(bo.get("/grants"), "state") == "active"
    expect column(bo.get("/requests"), "state") == "pending approved"

    expect lock_out("ann").status() == 204
    expect column(bo.get("/grants"), "state") == "revoked"
    expect column(bo.get("/requests"), "state") == "withdrawn approved"
  })
}

// ## Idempotency keys

fn lock_out_di() -> Reply {
  operator().with_header("idempotency-key", "lock-out-di").delete("/people/di/token")
}

// Di has been locked out under that key before.
fn expect_key_is_ignored() {
  (olga, bo, di) = (open_office(), hire("bo", "approver"), signed_in("di"))
  _ = hire("cy", "engineer")
  _ = (delegate(di, approve(bo, ask(di)).int_at("id"), "cy", bo), ask(di))
  expect lock_out_di().status() == 204 and di.get("/roles").status() == 401

  grants = olga.get("/grants")
  expect column(grants, "state") == "revoked revoked"
  expect column(grants, "revoked_by") == "(operator) (operator)"
  expect column(olga.get("/requests"), "state") == "withdrawn approved approved"
  expect lock_out_di().status() == 204 and olga.get("/grants").body == grants.body
}

test "a lock-out acts even if an earlier one had the same idempotency key" {
  with_server(() => {
    _ = hire("di", "engineer")
    expect lock_out_di().status() == 204
    expect_key_is_ignored()
  })
}

// This is what the last build that kept a lock-out's key saved for `lock_out_di`.
const kept_key: Sql = """
  insert into acted_once (who, key, sum, status, rank, response)
  values ('setting:operator',
    chr(10) || chr(10) || '7e839bd105d8f69ad9fe48011952795ae838c18007e39bda9675a12e6275cd29',
    decode('2b78f1854c57f58b19a23e683922ce523298d0d4f91988e2dd66821d36c95790', 'hex'), 204, 3,
    decode('6b65707431ea5e9c77a319abc17128be0395f8652a2d76e86bff5b1eb1'
      || '909be72f12c9baf97f42b5f513386c8c77d25b9accd0d7beb7d98e8328', 'hex'))
  """

test "a lock-out acts even if an older build kept its idempotency key" {
  di: Sql = "insert into person values ('di', 'engineer')"
  with_old_database(database.before_token_lapses, [di, kept_key], expect_key_is_ignored)
}

test "a lock-out ends the person's token and grants every time, whatever its headers" {
  (header, value) = each<(Str, Text)>(
    ("idempotency-key", "k"),
    ("idempotency-key", "for-another-route"),
    ("idempotency-key", ""),
    ("idempotency-key", "k".repeat(2000)),
    ("if-match", `"x"`),
    ("if-none-match", "*"),
    ("x-http-method-override", "GET"),
  )
  with_server(() => {
    Office { olga, bo, .. } = staffed_office()
    keyed = operator().with_header("idempotency-key", "for-another-route")
    expect keyed.post("/people", `{"name":"al","kind":"engineer"}`).status() == 201

    for name in ["ann", "ann", "cy", "ann"] {
      leaver = signed_in(name)
      expect approve(bo, ask(leaver)).status() == 201
      expect operator().with_header(header, value).delete("/people/{name}/token").status() == 204
      expect leaver.get("/roles").status() == 401
      expect olga.get("/grants?state=active").json_at("items") == "[]"
    }
  })
}

// ## Races and faults

test "an approval that's on its way as either side is locked out leaves no grant behind" {
  leaver = each("ann", "cy")
  with_server(() => {
    Office { olga, bo, ann, .. } = staffed_office()
    offered = offer(ann, approve(bo, ask(ann)).int_at("id"), "cy").int_at("id")
    (approved, locked) =
      simulate(only: [], () => tasks.all(() => approve(bo, offered), () => lock_out(leaver)))

    expect locked.status() == 204
    (states, parent) =
      (column(olga.get("/grants"), "state"), if leaver == "ann" { "revoked" } else { "active" })
    if approved.status() == 201 {
      expect states == "revoked {parent}"
    } else {
      expect outcome(approved) == "409 already_closed" and states == parent
    }
  })
}

test "whatever fails, a lock-out is all or nothing" {
  set_time_limit(120s)
  with_server(() => {
    Office { olga, bo, ann, .. } = staffed_office()
    _ = (delegate(ann, approve(bo, ask(ann)).int_at("id"), "cy", bo), ask(ann))
    locked = simulate(() => lock_out("ann"))

    after = (
      ann.get("/roles").status(),
      column(olga.get("/grants"), "state"),
      olga.get("/requests/3").text_at("state"),
    )
    expect after == (401, "revoked revoked", "withdrawn")
      or (after == (200, "active active", "pending") and locked.end is not :status(204))
  })
}
