import keys
import tasks
import server/scenarios { Reply, kill, move_clock, start }
import ./database
import ./old_builds { old_grant, old_office, old_request, with_old_database }
import ./scene {
  Office, after, approve, ask, column, lock_out, moment_at, new_token, offer, outcome, revoke,
  set_policy, signed_in, staffed_office, test_keys, two_person, while_locked, with_server,
  with_token,
}

with scenarios
with Keys, keys.KeyChecks = test_keys()

// A request's approvals, with those that don't count in parentheses, as in "(bo) eve".
fn approvals(request: Reply) -> Text {
  List
    .filled_by(request.int_at("approvals.size"), i => {
      by = request.text_at("approvals.{i}.by")
      if request.json_at("approvals.{i}.counts") == "true" { by } else { "({by})" }
    })
    .join(" ")
}

fn left(request: Reply) -> Text { request.json_at("approvals_left") }

test "a request shows its approval, and a grant its approver" {
  with_server(() => {
    Office { bo, ann, .. } = staffed_office()
    _ = (ask(ann), ask(ann))
    expect ann.get("/requests/1").json_at("approvals") == "[]"
    grant = approve(bo, 1)
    expect grant.json_at("approvers") == `["bo"]`

    approved = ann.get("/requests/1")
    expect approved.json_at("approvals")
      == `[{"by":"bo","at":AT,"counts":true}]`.replace("AT", grant.json_at("starts_at"))
    refused = bo.post("/requests/2/refuse", "")
    expect ann.get("/requests").json_at("items") == "[{refused.body},{approved.body}]"
  })
}

test "a grant waits for its last approval, runs from then, and any who counted may revoke it" {
  with_server(() => {
    Office { olga, bo, eve, fay, ann, .. } = staffed_office()
    _ = set_policy(olga, needed: 2)
    asked = ann.post("/requests", `{"role":"dba","minutes":60,"reason":"an outage"}`)
    first = approve(bo, 1)
    expect left(asked) == "2" and first.status() == 202 and first.text_at("state") == "pending"
    expect left(first) == "1"
      and approvals(first) == "bo"
      and ann.get("/requests/1").body == first.body
    expect olga.get("/roles/dba/holders").json_at("items") == "[]"
    expect outcome(approve(bo, 1)) == "409 already_approved"

    move_clock(10m)
    (grant, request) = (approve(eve, 1), ann.get("/requests/1"))
    starts_at = moment_at(grant, "starts_at")
    expect grant.status() == 201 and starts_at == moment_at(request, "approvals.1.at")
    expect starts_at - moment_at(request, "approvals.0.at") >= 10m
    expect moment_at(grant, "expires_at") == starts_at + 60m
    expect grant.json_at("approvers") == `["bo","eve"]` and grant.text_at("approved_by") == "eve"
    expect approvals(request) == "bo eve" and left(request) == "null"
    expect olga.get("/roles/dba/holders").json_at("items.0.chain.0") == grant.body

    offered = offer(ann, 1, "cy", minutes: 120).int_at("id")
    expect approve(eve, offered).status() == 202
    expect approve(fay, offered).text_at("expires_at") == grant.text_at("expires_at")
    expect revoke(fay, 1).status() == 403 and revoke(bo, 1).int_at("descendants_ended") == 1
    expect ann.get("/requests/1").body == request.body
  })
}

test "a role that's added with a policy is never open" {
  with_server(() => {
    Office { olga, bo, ann, .. } = staffed_office()
    _ = olga.post("/roles", `{"name":"root","max_minutes":60,"policy":` + two_person + `}`)
    expect approve(bo, ask(ann, role: "root")).status() == 202
  })
}

test "a request stays pending if too few of its role's approvers can approve it" {
  with_server(() => {
    Office { olga, bo, eve, fay, .. } = staffed_office()
    _ = (set_policy(olga, approvers: `["bo","eve"]`, needed: 2), ask(bo))
    expect approve(eve, 1).status() == 202
    expect outcome(approve(bo, 1)) == "409 own_request"
    expect outcome(approve(fay, 1)) == "403 not_role_approver"
    request = bo.get("/requests/1")
    expect request.text_at("state") == "pending" and left(request) == "1"
  })
}

test "a lapsed approval's repeat gets its first reply, and only a new key approves again" {
  with_server(() => {
    Office { olga, bo, ann, .. } = staffed_office()
    _ = (set_policy(olga, needed: 2), ask(ann))
    keyed = bo.with_header("idempotency-key", "k")
    first = approve(keyed, 1)
    _ = olga.post("/shifts", `{"name":"next"}`)
    again = approve(keyed, 1)
    expect first.status() == 202 and again.status() == 202 and again.body == first.body
    expect left(ann.get("/requests/1")) == "2"

    anew = approve(bo.with_header("idempotency-key", "k2"), 1)
    expect anew.status() == 202 and left(anew) == "1" and approvals(anew) == "(bo) bo"
  })
}

test "an approval counts toward circles for its whole shift, even if no grant comes of it" {
  with_server(() => {
    Office { olga, bo, eve, fay, .. } = staffed_office()
    _ = set_policy(olga, needed: 2)
    (of_bo, of_eve) = (ask(bo), ask(eve))
    expect outcome(approve(bo, of_bo)) == "409 own_request" and approve(eve, of_bo).status() == 202
    expect outcome(approve(bo, of_eve)) == "409 circle"
    expect approvals(bo.get("/requests/{of_eve}")) == ""

    refused = fay.post("/requests/{of_bo}/refuse", "")
    expect refused.status() == 200 and approvals(refused) == "(eve)" and left(refused) == "null"
    expect outcome(approve(bo, of_eve)) == "409 circle"
    _ = olga.post("/shifts", `{"name":"next"}`)
    expect approve(bo, of_eve).status() == 202
  })
}

test "a new shift, a lock-out and a new policy lapse an approval, and another's token doesn't" {
  with_server(() => {
    Office { olga, bo, eve, fay, ann, .. } = staffed_office()
    _ = olga.post("/shifts", `{"name":"late","starts_at":"2027-03-01T10:00:00Z"}`)
    _ = (set_policy(olga, needed: 2), ask(ann))
    expect approve(bo, 1).status() == 202
    move_clock(2h)
    expect approvals(ann.get("/requests/1")) == "(bo)" and left(ann.get("/requests/1")) == "2"
    move_clock(-2h)
    expect approvals(ann.get("/requests/1")) == "(bo)"
    move_clock(2h)

    expect approve(eve, 1).status() == 202
    _ = lock_out("eve")
    eve_again = signed_in("eve")
    expect approve(fay, 1).status() == 202
    _ = set_policy(olga, needed: 2)
    expect approve(bo, 1).status() == 202
    _ = (new_token("di"), set_policy(olga, role: "logs"))
    expect approve(eve_again, 1).json_at("approvers") == `["bo","eve"]`
    expect approvals(ann.get("/requests/1")) == "(bo) (eve) (fay) bo eve"
    expect revoke(fay, 1).status() == 403

    // Nothing changes what went into a grant.
    _ = (lock_out("bo"), set_policy(olga, needed: 3), olga.post("/shifts", `{"name":"next"}`))
    expect approvals(ann.get("/requests/1")) == "(bo) (eve) (fay) bo eve"
    expect ann.get("/grants/1").text_at("state") == "active"
  })
}

test "an approval lapses however its request ends without a grant" {
  way = each(0..5)
  with_server(() => {
    Office { olga, bo, ann, .. } = staffed_office()
    offered = offer(ann, approve(bo, ask(ann)).int_at("id"), "cy").int_at("id")
    _ = set_policy(olga, needed: 2)
    expect approvals(approve(bo, offered)) == "bo"
    match way {
      0 => expect approvals(ann.post("/requests/{offered}/withdraw", "")) == "(bo)"
      1 => expect approvals(bo.post("/requests/{offered}/refuse", "")) == "(bo)"
      2 => _ = lock_out("cy")
      3 => _ = revoke(olga, 1)
      else => move_clock(1h)
    }

    ended = ann.get("/requests/{offered}")
    expect approvals(ended) == "(bo)" and left(ended) == "null"
    expect outcome(approve(bo, offered))
      == if way < 3 { "409 already_closed" } else { "409 parent_ended" }
  })
}

test "replacing a token lapses its waiting approval, and leaves one that went into a grant" {
  with_server(() => {
    Office { olga, bo, eve, ann, .. } = staffed_office()
    _ = (set_policy(olga, needed: 2), ask(ann))
    expect approve(bo, 1).status() == 202
    bo_again = signed_in("bo")
    expect approvals(ann.get("/requests/1")) == "(bo)" and left(ann.get("/requests/1")) == "2"

    expect approve(eve, 1).status() == 202
    grant = approve(bo_again, 1)
    expect grant.status() == 201 and grant.json_at("approvers") == `["eve","bo"]`
    expect approvals(olga.get("/requests/1")) == "(bo) eve bo"

    _ = (new_token("eve"), new_token("ann"))
    expect olga.get("/grants/1").body == grant.body and grant.text_at("state") == "active"
    expect approvals(olga.get("/requests/1")) == "(bo) eve bo"
  })
}

test "an approval still counts toward circles once its token is replaced" {
  with_server(() => {
    Office { olga, bo, eve, .. } = staffed_office()
    _ = set_policy(olga, needed: 2)
    expect approve(bo, ask(eve)).status() == 202
    of_bo = ask(signed_in("bo"), role: "logs")
    expect outcome(approve(eve, of_bo)) == "409 circle"
    expect eve.get("/requests/1").text_at("state") == "pending"
  })
}

// ## Calls that arrive together

test "of three approvals that arrive together where two are needed, one waits and one grants" {
  with_server(() => {
    Office { olga, bo, eve, fay, ann, .. } = staffed_office()
    _ = (set_policy(olga, needed: 2), ask(ann))
    outcomes =
      simulate(only: [], () => tasks.map([bo, eve, fay], each => outcome(approve(each, 1))))
    expect outcomes.sorted() == ["201", "202", "409 already_closed"]
    expect olga.get("/grants").int_at("items.size") == 1
  })
}

test "one approver isn't two, even if they approve twice at once" {
  with_server(() => {
    Office { olga, bo, ann, .. } = staffed_office()
    _ = (set_policy(olga, needed: 2), ask(ann))
    outcomes = simulate(only: [], () => tasks.map_index(2, _ => outcome(approve(bo, 1))))
    expect outcomes.sorted() == ["202", "409 already_approved"]
  })
}

test "two approvals that would wait can't close a circle together" {
  with_server(() => {
    Office { olga, bo, eve, .. } = staffed_office()
    _ = (set_policy(olga, needed: 2), ask(bo), ask(eve))
    (of_bo, of_eve) =
      simulate(only: [], () => tasks.all(() => approve(eve, 1), () => approve(bo, 2)))
    expect [outcome(of_bo), outcome(of_eve)].sorted() == ["202", "409 circle"]
  })
}

test "a last approval that's on its way as its recipient stops being eligible leaves them nothing" {
  with_server(() => {
    Office { olga, bo, eve, cy, .. } = staffed_office()
    _ = (set_policy(olga, needed: 2), approve(bo, ask(cy)))
    (approved, set) = simulate(only: [], () => {
      tasks.all(() => approve(eve, 1), () => set_policy(olga, eligible: `["ann","di"]`, needed: 2))
    })

    expect set.status() == 201
    after = (outcome(approved), column(olga.get("/grants"), "revoked_by"))
    expect after == ("201", "olga") or after == ("409 already_closed", "")
  })
}

test "a last approval that's on its way as the first one's giver is locked out grants or waits" {
  with_server(() => {
    Office { olga, bo, eve, di, .. } = staffed_office()
    _ = (set_policy(olga, needed: 2), approve(bo, ask(di)))
    (approved, locked) =
      simulate(only: [], () => tasks.all(() => approve(eve, 1), () => lock_out("bo")))

    expect locked.status() == 204
    after =
      (approved.status(), column(olga.get("/grants"), "state"), approvals(di.get("/requests/1")))
    expect after == (201, "active", "bo eve") or after == (202, "", "(bo) eve")
  })
}

// The two run in any order, or else the approval is held up, before its turn or once it's counted.
fn race<A: Owned, B: Owned>(approval: fn() -> A, other: fn() -> B) -> (A, B) {
  held_up_by = each<Sql?>(none, "select from clock for update", "select from request for update")
  locks = held_up_by else return simulate(only: [], () => tasks.all(approval, other))
  while_locked(locks, 2s, () => tasks.all(approval, () => after(500ms, other)))
}

test "an approval that's on its way as its token is replaced never counts" {
  with_server(() => {
    Office { olga, bo, ann, .. } = staffed_office()
    _ = (set_policy(olga, needed: 2), ask(ann))
    (approved, token) = race(() => approve(bo, 1), () => new_token("bo"))

    request = ann.get("/requests/1")
    expect (approved.status(), approvals(request)) is (202, "(bo)") | (401, "")
    expect left(request) == "2"
    expect approvals(approve(with_token("bo", token), 1)).ends_with("bo")
  })
}

test "once a token's replacement is answered, no grant is made on an approval that it gave" {
  with_server(() => {
    Office { olga, bo, eve, ann, .. } = staffed_office()
    _ = (set_policy(olga, needed: 2), approve(bo, ask(ann)))
    (approved, grants_then) = race(
      () => approve(eve, 1),
      () => {
        _ = new_token("bo")
        column(olga.get("/grants"), "state")
      },
    )

    request = ann.get("/requests/1")
    expect column(olga.get("/grants"), "state") == grants_then
    seen = (approved.status(), grants_then, approvals(request), left(request))
    expect seen == (201, "active", "bo eve", "null") or seen == (202, "", "(bo) eve", "1")
  })
}

test "whatever fails, a retried approval is given once, and gets its 202 again" {
  set_time_limit(120s)
  with_server(() => {
    Office { olga, bo, ann, .. } = staffed_office()
    _ = (set_policy(olga, needed: 2), ask(ann))
    retrying = bo.with_header("idempotency-key", "k")
    _ = simulate(() => approve(retrying, 1))
    expect approve(retrying, 1).status() == 202 and approvals(ann.get("/requests/1")) == "bo"
  })
}

// ## Old data

test "a database from before policies shows each grant's one approval, and takes new policies" {
  with_old_database(database.before_policies, [old_office, old_grant, old_request("cy")], () => {
    bo = signed_in("bo")
    (grant, approved) = (bo.get("/grants/1"), bo.get("/requests/1"))
    expect grant.json_at("approvers") == `["bo"]` and grant.json_at("policy_id") == "null"
    expect approvals(approved) == "bo"
    expect approved.text_at("approvals.0.at") == grant.text_at("starts_at")
    expect approvals(bo.get("/requests/2")) == "" and left(bo.get("/requests/2")) == "1"

    (olga, eve, fay, di) = (signed_in("olga"), signed_in("eve"), signed_in("fay"), signed_in("di"))
    (two, three) = (set_policy(olga, needed: 2), set_policy(olga, needed: 3))
    expect approve(bo, 2).status() == 202
    kill()
    start([])
    expect di.get("/roles/dba/policies").json_at("items") == "[{three.body},{two.body}]"
    expect di.get("/roles").json_at("items.0.policy") == three.body
    expect di.get("/roles").json_at("items.1.policy") == "null"
    expect approve(eve, 2).status() == 202
    expect approve(fay, 2).json_at("approvers") == `["bo","eve","fay"]`
    expect bo.get("/grants/1").body == grant.body and grant.text_at("state") == "active"
    expect bo.get("/requests/1").body == approved.body
  })
}

// Bo's token gave request 1 one of its two approvals, and was then replaced.
const replaced_by_older_build: Sql = """
  do $$ begin
    update clock set at = at + interval '1 second';
    insert into policy select 1, 'dba', null, null, 2, 'olga', at from clock;
    update clock set at = at + interval '1 second';
    insert into approval values (1, 1, 'bo', 'ann', 'ann');
    update person set token_hash = 'another' where name = 'bo';
  end $$
  """

test "a replacement from before they were dated lapses nothing, and a later one does" {
  is_replaced_again = each(false, true)
  rows = [old_office, old_request("ann"), replaced_by_older_build]
  with_old_database(database.before_token_lapses, rows, () => {
    if is_replaced_again { _ = new_token("bo") }
    eve = signed_in("eve")
    expect approve(eve, 1).status() == if is_replaced_again { 202 } else { 201 }
  })
}
