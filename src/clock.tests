// The broker's time never goes back, whatever the database's clock does.
import keys
import random
import time
import server/scenarios { TestClient, checkpoint, kill, move_clock, served_routes, start }
import server/test_db
import ./scene {
  approve, ask, audit, hire, moment_at, offer, open_office, outcome, revoke, set_clock, test_keys,
  with_server,
}

with scenarios
with Keys, keys.KeyChecks = test_keys()

// Ann holds grant 1 for an hour, and has offered it to Cy in request 2. Then 90 minutes pass.
fn with_expired_grant(scene: fn(TestClient, TestClient, TestClient)) {
  with_server(() => {
    (olga, ann, bo) = (open_office(), hire("ann", "engineer"), hire("bo", "approver"))
    _ = hire("cy", "engineer")
    _ = offer(ann, approve(bo, ask(ann, minutes: 60)).int_at("id"), "cy")
    move_clock(90m)
    scene(olga, ann, bo)
  })
}

// The restart shows that the time was saved where every copy of the server finds it.
fn set_clock_back(by: Duration) {
  move_clock(-by)
  kill()
  start([])
}

fn expect_still_expired(olga: TestClient, ann: TestClient, bo: TestClient) {
  expect ann.get("/grants/1").text_at("state") == "expired"
  expect ann.get("/grants?state=active").int_at("items.size") == 0
  expect ann.get("/requests/2").text_at("state") == "lapsed"
  expect outcome(olga.get("/roles/dba/holders")) == "503 clock_set_back"
  expect audit(olga, saved_time()).int_at("items.size") == 0
  expect outcome(offer(ann, 1, "cy")) == "409 parent_ended"
  expect approve(bo, 2).status() == 503
}

test "once any read has shown that a grant expired, setting the clock back doesn't revive it" {
  (path, field, shown) = each<(Str, Str, Str)>(
    ("/grants/1", "state", `"expired"`),
    ("/grants?state=active", "items", "[]"),
    ("/requests/2", "state", `"lapsed"`),
    ("/requests?state=pending", "items", "[]"),
    ("/roles/dba/holders", "items", "[]"),
  )
  with_expired_grant((olga, ann, bo) => {
    expect olga.get(path).json_at(field) == shown
    set_clock_back(60m)
    expect_still_expired(olga, ann, bo)
  })
}

test "nor does it once a change has been refused because the grant expired" {
  refusal = each(0..5)
  with_expired_grant((olga, ann, bo) => {
    reply = match refusal {
      0 => revoke(olga, 1)
      1 => offer(ann, 1, "cy")
      2 => approve(bo.with_header("idempotency-key", "k"), 2)
      3 => bo.post("/requests/2/refuse", "")
      else => ann.post("/requests/2/withdraw", "")
    }

    expect outcome(reply) == if refusal == 0 { "409 already_ended" } else { "409 parent_ended" }
    set_clock_back(60m)
    expect_still_expired(olga, ann, bo)
  })
}

test "once a shift is known to have started, setting the clock back doesn't undo that" {
  way = each(0..3)
  with_server(() => {
    olga = open_office()
    late = olga.post("/shifts", `{"name":"late","starts_at":"2027-03-01T10:00:00Z"}`).int_at("id")
    move_clock(90m)
    earlier = `{"name":"earlier","starts_at":"2027-03-01T09:59:00Z"}`
    match way {
      0 => expect olga.get("/shifts/current").text_at("name") == "late"
      1 => expect outcome(olga.delete("/shifts/{late}")) == "409 shift_started"
      else => expect outcome(olga.post("/shifts", earlier)) == "409 in_the_past"
    }

    set_clock_back(60m)
    expect olga.get("/shifts/current").text_at("name") == "late"
    expect outcome(olga.delete("/shifts/{late}")) == "409 shift_started"
    expect outcome(olga.post("/shifts", earlier)) == "409 in_the_past"
  })
}

test "a refusal for being too late saves nothing else, and its repeat is refused alike" {
  with_expired_grant((_, _, bo) => {
    before = test_db.rows("select * from request")
    retrying = bo.with_header("idempotency-key", "k")
    first = approve(retrying, 2)
    expect outcome(first) == "409 parent_ended" and approve(retrying, 2).body == first.body
    expect test_db.rows("select * from request") == before
  })
}

test "a read only takes a turn if something has fallen due since the last" {
  with_expired_grant((_, ann, _) => {
    before = test_db.rows("select at from clock")
    _ = ann.get("/grants/1")
    after = test_db.rows("select at from clock")
    expect after != before

    move_clock(24h)
    for path in ["/grants", "/grants/1", "/requests", "/requests/2", "/shifts/current"] {
      expect ann.get(path).status() == 200
    }

    expect test_db.rows("select at from clock") == after
  })
}

// ## Suspension

test "a grant that was made by a clock a year ahead is suspended once that's put right" {
  with_server(() => {
    (olga, ann, bo) = (open_office(), hire("ann", "engineer"), hire("bo", "approver"))
    _ = hire("cy", "engineer")
    move_clock(24h * 365)
    made = approve(bo, ask(ann, minutes: 60))
    set_clock_back(24h * 365)
    move_clock(24h * 30)

    suspended = made.body.replace(`"active"`, `"suspended"`)
    expect ann.get("/grants/1").body == suspended
    expect olga.get("/grants?state=active").json_at("items") == "[]"
    expect olga.get("/grants?state=suspended").json_at("items") == "[{suspended}]"
    expect outcome(offer(ann, 1, "cy")) == "503 clock_set_back"
    expect outcome(olga.get("/roles/dba/holders")) == "503 clock_set_back"

    then = audit(olga, moment_at(made, "starts_at"))
    expect then.text_at("items.0.holder") == "ann" and then.json_at("items.0.chain.0") == suspended
    expect revoke(olga, 1).status() == 200 and ann.get("/grants/1").text_at("state") == "revoked"
  })
}

fn today_at(clock_time: Str) -> Moment {
  time.parse("2027-03-01T{clock_time}Z") else panic("that isn't a time")
}

test "a suspended grant is active again once the clock is within a minute, and ends on time" {
  with_server(() => {
    (olga, ann, bo) = (open_office(), hire("ann", "engineer"), hire("bo", "approver"))
    request_id = ask(ann, minutes: 60)
    set_clock(today_at("12:00:00"))
    made = approve(bo, request_id)
    set_clock(today_at("12:10:00"))
    expect olga.get("/roles/dba/holders").text_at("items.0.holder") == "ann"
    set_clock(today_at("12:00:00"))

    set_clock(today_at("12:05:00"))
    expect ann.get("/grants/1").text_at("state") == "suspended"
    set_clock(today_at("12:09:30"))
    expect ann.get("/grants/1").body == made.body
    expect olga.get("/roles/dba/holders").text_at("items.0.holder") == "ann"
    set_clock(today_at("13:01:00"))
    expect ann.get("/grants/1").body == made.body.replace(`"active"`, `"expired"`)
    expect made.text_at("ends_at").starts_with("2027-03-01T13:00:00")
  })
}

fn saved_time() -> Moment {
  rows = test_db.rows("select (extract(epoch from at) * 1000000)::bigint from clock")
  micros = rows[0][0]?.to_int() else panic("the clock has a time")
  Moment.checked_from_micros(micros) else panic("the clock's time is a moment")
}

// Checks every route that reads, so a new one is covered. Returns whether a grant is suspended.
fn check_what_is_held(olga: TestClient) -> Bool {
  (clock_time, listed) = (Moment.from_ms(checkpoint().at), olga.get("/grants"))
  saved = saved_time()
  is_set_back = saved - clock_time > 1m
  for i in 0..listed.int_at("items.size") {
    (state, end) = (listed.text_at("items.{i}.state"), moment_at(listed, "items.{i}.ends_at"))
    if listed.json_at("items.{i}.revoked_by") != "null" {
      expect state == "revoked"
    } else if end <= max(saved, clock_time) {
      expect state == "expired"
    } else {
      expect state == if is_set_back { "suspended" } else { "active" }
    }

    // The harm, whatever was saved: nobody holds a role over a minute outside its own times.
    start = moment_at(listed, "items.{i}.starts_at")
    expect state != "active" or start - 1m <= clock_time < end
  }

  newest = listed.text_at("items.0.id")
  paths = served_routes()
    .filter(route => route.0 == "GET")
    .map(route => route.1.replace(":id", newest).replace(":role", "dba"))
  past = "/roles/dba/holders?at={listed.text_at("items.0.starts_at")}"
  for path in paths + [past] {
    reply = olga.get(path)
    is_refused = is_set_back and path == "/roles/dba/holders"
    expect outcome(reply) == if is_refused { "503 clock_set_back" } else { "200" }
    expect not (is_set_back and reply.body.contains(`"active"`))
  }

  listed.body.contains(`"suspended"`)
}

// Where the clock is put, from the broker's saved time.
const clock_errors: List<Duration> = [-24h * 365, -2h, -61s, -59s, 0s, 7m, 50m, 24h * 365]

test "however the clock is moved, no route says that a role is held while it's far behind" {
  set_time_limit(120s)
  var rng = random.new(each(1..=4))
  with_server(() => {
    (olga, ann, bo) = (open_office(), hire("ann", "engineer"), hire("bo", "approver"))
    _ = hire("cy", "engineer")
    var root = approve(bo, ask(ann)).int_at("id"), suspensions = 0
    for _ in 0..30 {
      set_clock(saved_time() + clock_errors[rng.below(clock_errors.size)])
      if check_what_is_held(olga) { suspensions += 1 }

      state = olga.get("/grants/{root}").text_at("state")
      match rng.below(4) {
        0..=1 => {
          made = approve(bo, ask(ann, minutes: 1 + rng.below(120)))
          if made.status() == 201 { root = made.int_at("id") }
        }
        2 => {
          offered = offer(ann, root, "cy")
          expect outcome(offered) == match state {
            "active" => "201"
            "suspended" => "503 clock_set_back"
            else => "409 parent_ended"
          }

          if state == "active" { expect approve(bo, offered.int_at("id")).status() == 201 }
        }
        else => expect (revoke(olga, root).status() == 200) == (state is "active" | "suspended")
      }
    }

    expect suspensions > 0
  })
}
