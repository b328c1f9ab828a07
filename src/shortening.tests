// Shortening a grant.
import keys
import tasks
import server/scenarios { Reply, TestClient, kill, move_clock, start }
import ./database
import ./old_builds { old_grant, old_office, with_old_database }
import ./scene {
  Office, approve, ask, audit, moment_at, offer, operator, outcome, revoke, set_clock, set_policy,
  shorten, signed_in, staffed_office, test_keys, with_server,
}

with scenarios
with Keys, keys.KeyChecks = test_keys()

// Ann holds grant 1 for four hours from `noon`, on Bo's approval. It's now ten minutes later.
fn with_grant(scene: fn(Office, Moment)) {
  with_server(() => {
    office = staffed_office()
    noon = moment_at(approve(office.bo, ask(office.ann, minutes: 240)), "starts_at")
    move_clock(10m)
    scene(office, noon)
  })
}

fn expires(grant: Reply) -> Moment { moment_at(grant, "expires_at") }

// Each call takes a little of the test's time.
fn is_just_after(at: Moment, from: Moment) -> Bool { from <= at < from + 5s }

fn is_unshortened(grant: Reply) -> Bool {
  grant.json_at("shortened_by") == "null" and grant.json_at("shortened_at") == "null"
}

fn shorten_to_an_hour(ann: TestClient, olga: TestClient, noon: Moment) {
  expect is_unshortened(ann.get("/grants/1"))
  short = shorten(ann, 1, 60)
  expect short.status() == 200 and short.text_at("state") == "active"
  expect expires(short) == noon + 1h and moment_at(short, "ends_at") == noon + 1h
  expect short.text_at("shortened_by") == "ann"
  expect is_just_after(moment_at(short, "shortened_at"), noon + 10m)
  expect ann.get("/grants").json_at("items.0") == short.body
  expect ann.get("/requests/1").int_at("minutes") == 240

  set_clock(noon + 1h + 1ms)
  ended = ann.get("/grants/1")
  expect ended.body == short.body.replace(`"active"`, `"expired"`)
  expect ended.json_at("revoked_by") == "null"
  expect outcome(shorten(ann, 1, 30)) == "409 already_ended"
  expect audit(olga, noon + 1h - 1us).json_at("items.0.chain.0") == ended.body
  expect audit(olga, noon + 1h).json_at("items") == "[]"
}

test "a shortened grant runs out at its new end, as any grant does" {
  with_grant((office, noon) => shorten_to_an_hour(office.ann, office.olga, noon))
}

test "it can be shortened again, but not lengthened, and can still be revoked" {
  with_grant((office, noon) => {
    Office { olga, bo, ann, .. } = office
    first = shorten(bo, 1, 120)
    expect first.status() == 200 and first.text_at("shortened_by") == "bo"
    for minutes in [120, 121, 500, 527_040] {
      expect outcome(shorten(ann, 1, minutes)) == "409 not_shorter"
      expect ann.get("/grants/1").body == first.body
    }

    set_clock(noon + 20m)
    second = shorten(olga, 1, 90)
    expect expires(second) == noon + 90m and second.text_at("shortened_by") == "olga"
    expect is_just_after(moment_at(second, "shortened_at"), noon + 20m)

    set_clock(noon + 30m)
    expect revoke(ann, 1).status() == 200
    revoked = ann.get("/grants/1")
    expect revoked.text_at("state") == "revoked" and expires(revoked) == noon + 90m
    expect is_just_after(moment_at(revoked, "ends_at"), noon + 30m)
    expect outcome(shorten(ann, 1, 45)) == "409 already_ended"
  })
}

test "only those who may revoke a grant shorten it, and the refusals are in revoking's order" {
  with_server(() => {
    Office { olga, bo, eve, fay, ann, di, .. } = staffed_office()
    _ = (set_policy(olga, needed: 2), approve(bo, ask(ann, minutes: 240)))
    made = approve(eve, 1)
    move_clock(10m)
    for minutes in [60, 500] {
      expect shorten(fay, 1, minutes).status() == 403 and shorten(di, 1, minutes).status() == 404
      expect shorten(operator(), 1, minutes).status() == 403
    }

    expect ann.get("/grants/1").body == made.body
    expect shorten(bo, 1, 60).status() == 200 and shorten(eve, 1, 59).status() == 200
    expect shorten(olga, 2, 60).status() == 404

    move_clock(1h)
    expect outcome(shorten(fay, 1, 500)) == "409 already_ended"
    expect shorten(di, 1, 500).status() == 404
  })
}

test "a new policy doesn't change who may shorten or revoke a grant" {
  with_server(() => {
    Office { olga, bo, eve, ann, .. } = staffed_office()
    _ = approve(bo, ask(ann))
    expect set_policy(olga, approvers: `["eve"]`).status() == 201

    (not_shortened, short) = (shorten(eve, 1, 30), shorten(bo, 1, 30))
    expect not_shortened.status() == 403 and short.status() == 200
    expect not_shortened.text_at("error") == "only an officer or a party to a grant may shorten it"
    (not_revoked, revoked) = (revoke(eve, 1), revoke(bo, 1))
    expect not_revoked.status() == 403 and revoked.status() == 200
    expect not_revoked.text_at("error") == "only an officer or a party to a grant may revoke it"

    grant = ann.get("/grants/1")
    expect grant.text_at("shortened_by") == "bo" and grant.text_at("revoked_by") == "bo"
  })
}

test "the new length is a whole number of minutes, and nothing else is taken" {
  with_grant((office, noon) => {
    lengths = ["0", "-5", "1.5", `"60"`, "null", "527041"].map(given => "\{\"minutes\":{given}}")
    for body in lengths + ["", `{}`, `{"minutes":60,"why":"done"}`] {
      expect office.ann.post("/grants/1/shorten", body).status() == 400
    }

    expect expires(office.ann.get("/grants/1")) == noon + 4h
  })
}

test "a child that its parent cut short is measured by its expiry, and is shortened alone" {
  with_grant((office, noon) => {
    Office { bo, ann, cy, .. } = office
    set_clock(noon + 210m)
    child = approve(bo, offer(ann, 1, "cy", minutes: 120).int_at("id"))
    expect expires(child) == noon + 4h

    move_clock(5m)
    for minutes in [45, 30] { expect outcome(shorten(cy, 2, minutes)) == "409 not_shorter" }
    expect shorten(cy, 1, 230).status() == 404  // Holding a child gives no say over its parent.
    expect expires(shorten(ann, 2, 20)) == moment_at(child, "starts_at") + 20m
    expect expires(ann.get("/grants/1")) == noon + 4h and is_unshortened(ann.get("/grants/1"))
  })
}

test "a grant from before shortening shows that nobody has, and can be shortened" {
  with_old_database(database.before_shortening, [old_office, old_grant], () => {
    (ann, olga) = (signed_in("ann"), signed_in("olga"))
    noon = moment_at(ann.get("/grants/1"), "starts_at")
    set_clock(noon + 10m + 1ms)
    shorten_to_an_hour(ann, olga, noon)
  })
}

// ## What the ticket's cases leave out

// Returns the child.
fn pass_on(holder: TestClient, grant_id: Int, to: Str, minutes: Int, bo: TestClient) -> Reply {
  approve(bo, offer(holder, grant_id, to, minutes).int_at("id"))
}

test "descendants that would outlive a shortened grant end with it, and the rest are as they were" {
  with_grant((office, noon) => {
    Office { olga, bo, ann, cy, di, .. } = office
    _ = (pass_on(ann, 1, "cy", 200, bo), pass_on(cy, 2, "di", 100, bo))
    _ = (pass_on(ann, 1, "di", 30, bo), pass_on(cy, 2, "di", 1, bo))
    _ = (pass_on(ann, 1, "di", 200, bo), pass_on(di, 6, "cy", 200, bo), revoke(di, 6))
    _ = approve(bo, ask(ann, minutes: 240))
    move_clock(5m)
    others = [4, 5, 6, 7, 8].map(id => olga.get("/grants/{id}").body)

    short = shorten(ann, 1, 60)
    for id in [2, 3] {
      cut = olga.get("/grants/{id}")
      expect expires(cut) == noon + 1h and cut.text_at("state") == "active"
      expect cut.text_at("shortened_by") == "ann"
      expect cut.text_at("shortened_at") == short.text_at("shortened_at")
    }

    expect [4, 5, 6, 7, 8].map(id => olga.get("/grants/{id}").body) == others
    move_clock(1h)
    expect audit(olga, noon + 1h - 1us).int_at("items.size") == 4
    expect audit(olga, noon + 1h).int_at("items.size") == 1
    expect di.get("/grants/3").text_at("state") == "expired"
  })
}

test "an offer that was pending is held to the new end, and lapses there" {
  with_grant((office, noon) => {
    Office { bo, ann, .. } = office
    [early, late] = ["cy", "di"].map(name => offer(ann, 1, name, minutes: 200).int_at("id"))
      else panic("there are two")
    _ = shorten(ann, 1, 60)
    child = approve(bo, early)
    expect expires(child) == noon + 1h and is_unshortened(child)

    move_clock(50m)
    expect ann.get("/requests/{late}").text_at("state") == "lapsed"
    expect outcome(approve(bo, late)) == "409 parent_ended"
  })
}

test "a length that has already gone by ends the grant now, and no audit's answer changes" {
  with_grant((office, noon) => {
    Office { olga, bo, ann, cy, .. } = office
    set_clock(noon + 80m)
    _ = pass_on(ann, 1, "cy", 60, bo)  // It starts after the hour that Ann then asks for.
    set_clock(noon + 90m)
    asked_at = moment_at(olga.get("/roles/dba/holders"), "at")

    short = shorten(ann, 1, 60)
    end = moment_at(short, "shortened_at")
    expect short.status() == 200 and asked_at < end and is_just_after(end, noon + 90m)
    for grant in [short, cy.get("/grants/2")] {
      expect grant.text_at("state") == "expired" and grant.json_at("revoked_by") == "null"
      expect expires(grant) == end
    }

    expect audit(olga, noon + 70m).int_at("items.size") == 1
    for at in [asked_at, end - 1us] { expect audit(olga, at).int_at("items.size") == 2 }
    expect audit(olga, end).int_at("items.size") == 0
  })
}

test "a suspended grant can be shortened, though not to before the broker's time" {
  with_grant((office, noon) => {
    Office { olga, ann, .. } = office
    saved = moment_at(olga.get("/roles/dba/holders"), "at")
    set_clock(noon)
    short = shorten(ann, 1, 60)
    expect short.text_at("state") == "suspended" and expires(short) == noon + 1h

    ended = shorten(ann, 1, 5)
    expect ended.text_at("state") == "expired" and is_just_after(expires(ended), saved)
    expect audit(olga, saved).int_at("items.size") == 1
  })
}

test "once it's seen to have run out, setting the clock back doesn't revive it" {
  is_read = each(true, false)
  with_grant((office, _) => {
    _ = shorten(office.ann, 1, 60)
    move_clock(50m + 10s)
    if is_read {
      expect office.ann.get("/grants/1").text_at("state") == "expired"
    } else {
      expect outcome(shorten(office.ann, 1, 30)) == "409 already_ended"
    }

    move_clock(-30s)
    expect office.ann.get("/grants/1").text_at("state") == "expired"
  })
}

// ## Races and faults

test "of two shortenings that arrive together the shorter stands, even after a restart" {
  with_grant((office, noon) => {
    Office { bo, ann, .. } = office
    (hers, his) =
      simulate(only: [], () => tasks.all(() => shorten(ann, 1, 120), () => shorten(bo, 1, 60)))

    expect his.status() == 200 and outcome(hers) is "200" | "409 not_shorter"
    expect expires(his) == noon + 1h and his.text_at("shortened_by") == "bo"
    kill()
    start([])
    expect ann.get("/grants/1").body == his.body
  })
}

test "a descendant that's being approved as its root is shortened ends with it" {
  with_grant((office, noon) => {
    Office { olga, bo, ann, cy, .. } = office
    _ = pass_on(ann, 1, "cy", 200, bo)
    offered = offer(cy, 2, "di", minutes: 200).int_at("id")
    (approved, short) =
      simulate(only: [], () => tasks.all(() => approve(bo, offered), () => shorten(ann, 1, 60)))

    expect approved.status() == 201 and short.status() == 200
    for id in 1..=3 { expect expires(olga.get("/grants/{id}")) == noon + 1h }
  })
}

test "whatever fails, a shortening is all or nothing, and its retry isn't refused" {
  set_time_limit(120s)
  with_grant((office, noon) => {
    Office { olga, bo, ann, .. } = office
    _ = pass_on(ann, 1, "cy", 240, bo)
    retrying = ann.with_header("idempotency-key", "k")
    short = simulate(() => shorten(retrying, 1, 120))

    [parent, child] =
      [1, 2].map(id => expires(olga.get("/grants/{id}"))) else panic("there are two")
    expect child == parent
    expect parent == noon + 2h or (parent == noon + 4h and short.end is not :status(200))
    expect expires(shorten(retrying, 1, 120)) == noon + 2h
  })
}
