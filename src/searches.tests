// Searches over every route, as every kind of caller, for a call that reaches too much or breaks.
import keys
import server/access_test { Customer }
import server/request_search
import server/scenarios { TestClient }
import server/test_db
import ./scene {
  approve, ask, delegate, hire, offer, open_office, operator, set_policy, shorten, test_keys,
  with_server,
}

with scenarios
with Keys, keys.KeyChecks = test_keys()

fn with_office(scene: fn()) {
  with_server(() => {
    _ = open_office()
    scene()
  })
}

// A role that's only for the team, from the start, and needs both of its approvers.
fn add_guarded_role(name: Str, officer: TestClient) {
  policy = """
    \{"eligible":["{name}","{name}-colleague"],"approvers":["{name}-approver","{name}-second"],
    "approvals_needed":2}
    """
  role = `{"name":"NAME-guarded","max_minutes":60,"policy":`.replace("NAME", name) + policy + `}`
  expect officer.post("/roles", role).status() == 201
  expect officer.post("/roles/{name}-guarded/policies", policy).status() == 201
}

// An engineer with a grant, a colleague that they passed it to, and requests that are still open.
// One of those has an approval waiting.
fn set_up_team(name: Str) -> Customer {
  (engineer, colleague) = (hire(name, "engineer"), hire("{name}-colleague", "engineer"))
  (approver, officer) = (hire("{name}-approver", "approver"), hire("{name}-officer", "officer"))
  second = hire("{name}-second", "approver")
  add_guarded_role(name, officer)
  grant_id = approve(approver, ask(engineer)).int_at("id")
  _ = delegate(engineer, grant_id, "{name}-colleague", approver)
  _ = offer(engineer, grant_id, "{name}-colleague")
  _ = ask(engineer)
  expect approve(approver, ask(engineer, role: "{name}-guarded")).status() == 202

  // A shift that's canceled, and one that still can be.
  next_shift =
    `{"name":"next","starts_at":"YEAR-01-01T00:00:00Z"}`.replace("YEAR", "{2030 + grant_id}")
  _ = officer.delete("/shifts/{officer.post("/shifts", next_shift).int_at("id")}")
  _ = officer.post("/shifts", next_shift)
  Customer {
    people: [engineer, colleague],
    staff: [officer, approver, second],
    staff_only: [
      "POST /roles",
      "POST /roles/:role/policies",
      "GET /roles/:role/holders",
      "POST DELETE /shifts/*",
      "POST /requests/:id/approve",
      "POST /requests/:id/refuse",
    ],
    never_changes: [
      ([engineer, colleague, officer], "select id, holder, role, starts_at from role_grant"),
      ([colleague], "select id, expires_at, shortened_by from role_grant where id = {grant_id}"),
      ([engineer, colleague, approver], "select name from role union select name from shift"),
      ([engineer, colleague, approver], "select policy::text from policy"),
    ],
  }
}

// The same call can't work twice, so this goes last in a set-up.
fn shorten_a_grant(team: Customer) {
  holder = team.people[0]
  id = holder.get("/grants?holder={holder.name}").int_at("items.0.id")
  expect shorten(holder, id, 59).status() == 200
}

fn set_up_search(name: Str) -> Customer {
  team = set_up_team(name)
  shorten_a_grant(team)
  team
}

// The request search does without the operator, who would lock out those that it needs.
fn set_up_team_and_operator(name: Str) -> Customer {
  var team = set_up_team(name)
  (officer, approver) = (copy team.staff[0], copy team.staff[1])
  everyone = team.people + team.staff

  // An example of each request that the test doesn't find by itself.
  _ = hire("{name}-spare", "approver")
  _ = operator().delete("/people/{name}-spare/token")
  _ = officer.post("/roles", `{"name":"NAME-role","max_minutes":60}`.replace("NAME", name))
  _ = officer.post("/shifts", `{"name":"now"}`)
  _ = (set_policy(officer), set_policy(officer))
  for list in ["/grants", "/roles", "/roles/dba/policies", "/shifts"] {
    _ = everyone[0].get("{list}?after={everyone[0].get("{list}?limit=1").text_at("next")}")
  }

  team.staff.push(operator())
  team.staff_only.push("POST DELETE /people/*")
  team.refused = [
    (officer, "POST DELETE /people/*"),
    (approver, "POST DELETE /people/*"),
    (operator(), "/* except /people/* /healthz"),
  ]
  team.never_sees = [([operator()], "select reason from request")]
  team.never_changes.extend([
    (everyone, "select name, kind, token_hash::text from person"),
    ([operator()], "select id, nullif(closed_by, '(operator)') from request"),
    ([operator()], "select id, state from request where state in ('approved', 'refused')"),
    ([operator()], "select id, nullif(revoked_by, '(operator)') from role_grant"),
    ([operator()], "select id, expires_at, shortened_by from role_grant"),
    ([operator()], "select name from role union select name from shift"),
    ([operator()], "select policy::text from policy"),
  ])
  shorten_a_grant(team)
  team
}

test "no route shows or changes what isn't its caller's, and only the operator manages people" {
  set_time_limit(5m)
  access_test.run(with_office, set_up_team_and_operator, read_rows: test_db.rows, except: [
    :shared("GET /people"),
    :shared("GET /roles"),
    :shared("GET /roles/:role/policies"),
    :shared("GET /shifts/*"),
    :shared_input("POST /grants/:id/pass-on", "to"),
  ])
}

// Before it searches, each seed runs the set-up about 100 times, and more for each request that's
// added to that. So a few long seeds cost far less than many short ones.
type LongSeed = request_search.Seed where it < 32

test "no sequence of requests breaks one of the database's rules, or gets a 500" (seed: LongSeed) {
  set_time_limit(10m)
  request_search.run(with_office, seed, set_up_search, requests: 1600)
}
