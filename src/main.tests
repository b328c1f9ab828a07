// Tests of the whole service: against a plain model, under faults, and with every kind of caller.
import keys
import random
import tasks
import time
import server/access_test { Customer }
import server/request_search
import server/scenarios { TestClient, checkpoint, move_clock, set_peer }
import server/test_db
import ./scene {
  approve, ask, delegate, hire, lock_out, new_token, offer, open_office, operator, outcome, revoke,
  set_clock, set_policy, test_keys, with_server, with_token,
}

with scenarios
with Keys, keys.KeyChecks = test_keys()

// ## A model, written from the spec's words
// People are numbered from 0, and rows in the order in which they were made. A step is a minute.

data Asked { role: Text, requester: Int, recipient: Int, parent: Int?, minutes: Int, id: Int }
data Held { role: Text, holder: Int, parent: Int?, from: Int, until: Int, id: Int }

data Model {
  minute: Int = 0,
  pending: List<Asked> = [],
  grants: List<Held> = [],
  approved_this_shift: List<(Int, Int)> = [],
  locked_out: Set<Int> = Set(),
}

// A grant is held while its own time lasts and its parent is held.
fn Model.is_held(self, index: Int, minute: Int) -> Bool {
  grant = @grants[index]
  grant.from <= minute < grant.until
    and (grant.parent.map(parent => @is_held(parent, minute)) else true)
}

fn Model.held_at(self, minute: Int) -> List<Int> {
  List.filled_by(@grants.size, index => index).filter(index => @is_held(index, minute))
}

fn Model.leads(self, from: Int, to: Int) -> Bool {
  from == to or @approved_this_shift.any(pair => pair.0 == from and @leads(pair.1, to))
}

fn Model.has_lapsed(self, asked: Asked) -> Bool {
  asked.parent is some(parent) and not @is_held(parent, @minute)
}

fn Model.answer(self, approver: Int, asked: Asked) -> Text {
  sides = [asked.requester, asked.recipient]
  if @has_lapsed(asked) { return "409 parent_ended" }
  if sides.has(approver) { return "409 own_request" }
  if sides.any(side => @leads(side, approver)) { "409 circle" } else { "201" }
}

const staff_size = 5
const role_names: List<Text> = ["dba", "root"]

fn take_step(edit model: Model, edit rng: random.Rng, olga: TestClient, edit staff: [TestClient]) {
  (person, minutes) = (rng.below(staff_size), 1 + rng.below(40))
  if model.locked_out.has(person) {
    staff[person] = with_token("p{person}", new_token("p{person}"))
    _ = model.locked_out.swap_remove(person)
  }

  live = model.held_at(model.minute)
  match rng.below(17) {
    0..=1 => {
      role = role_names[minutes % 2]
      id = ask(staff[person], minutes, role)
      model.pending.push(Asked {
        role,
        requester: person,
        recipient: person,
        parent: none,
        minutes,
        id,
      })
    }
    2..=5 => if rng.choice(live.last_items(3)) is some(parent) {
      requester = model.grants[parent].holder
      recipient = (requester + 1 + rng.below(staff_size - 1)) % staff_size
      offered = offer(staff[requester], model.grants[parent].id, "p{recipient}", minutes)
      if model.locked_out.has(recipient) {
        expect outcome(offered) == "409 locked_out"
        return
      }

      id = offered.int_at("id")
      model.pending.push(Asked {
        role: model.grants[parent].role,
        requester,
        recipient,
        parent,
        minutes,
        id,
      })
    }
    6..=13 => if not model.pending.is_empty() {
      index = rng.below(model.pending.size)
      try_approving(edit model, person, staff[person], index)
    }
    14 => if rng.choice(live) is some(index) {
      ended = revoke(olga, model.grants[index].id).int_at("descendants_ended")
      model.grants[index].until = model.minute
      expect ended + 1 == live.size - model.held_at(model.minute).size
    }
    15 => try_locking_out(edit model, person, olga)
    else => {
      expect olga.post("/shifts", `{"name":"next"}`).status() == 201
      model.approved_this_shift.clear()
    }
  }
}

fn try_approving(edit model: Model, approver: Int, client: TestClient, index: Int) {
  asked = copy model.pending[index]
  (reply, expected) = (approve(client, asked.id), model.answer(approver, asked))
  expect outcome(reply) == expected
  if expected == "409 parent_ended" { model.pending.remove(index) }
  if expected != "201" { return }

  model.pending.remove(index)
  model.approved_this_shift.extend([(approver, asked.requester), (approver, asked.recipient)])
  model.grants.push(Held {
    role: asked.role,
    holder: asked.recipient,
    parent: asked.parent,
    from: model.minute,
    until: model.minute + asked.minutes,
    id: reply.int_at("id"),
  })
}

// The id of the first grant that `person` holds in the chain down to this one.
fn Model.first_held_by(self, person: Int, index: Int) -> Int? {
  grant = @grants[index]
  if grant.parent is some(parent) and @first_held_by(person, parent) is some(id) { return id }
  if grant.holder == person { grant.id } else { none }
}

fn try_locking_out(edit model: Model, person: Int, olga: TestClient) {
  expect lock_out("p{person}").status() == 204
  model.locked_out.add(person)
  for asked in copy model.pending {
    if person != asked.requester and person != asked.recipient { continue }
    state = olga.get("/requests/{asked.id}").text_at("state")
    expect state == if model.has_lapsed(asked) { "lapsed" } else { "withdrawn" }
    model.pending.retain(other => other.id != asked.id)
  }

  for index in model.held_at(model.minute) {
    first = model.first_held_by(person, index) else continue
    ended = olga.get("/grants/{model.grants[index].id}")
    expect ended.text_at("revoked_by") == "(operator)" and ended.int_at("revoked_with") == first
    model.grants[index].until = model.minute
  }
}

fn Model.chain(self, index: Int) -> List<Int> {
  grant = @grants[index]
  (grant.parent.map(parent => @chain(parent)) else []) + [grant.id]
}

fn audited_chains(olga: TestClient, role: Str, at: Moment) -> List<List<Int>> {
  reply = olga.get("/roles/{role}/holders?at={time.format(at)}")
  List.filled_by(reply.int_at("items.size"), i => {
    List.filled_by(
      reply.int_at("items.{i}.chain.size"),
      j => reply.int_at("items.{i}.chain.{j}.id"),
    )
  })
}

fn listed_ids(olga: TestClient, path: Str) -> List<Int> {
  reply = olga.get(path)
  List.filled_by(reply.int_at("items.size"), i => reply.int_at("items.{i}.id")).sorted()
}

test "the service agrees with a plain model, about each approval, the present and every past minute" {
  set_time_limit(120s)
  var rng = random.new(each(1..=12))
  with_server(() => {
    olga = open_office()
    _ = olga.post("/roles", `{"name":"root","max_minutes":60}`)
    var staff = List.filled_by(staff_size, i => hire("p{i}", "approver"))
    start = Moment.from_ms(checkpoint().at) + 1m
    var model = Model {}
    for minute in 0..100 {
      // Each step is a little later in its minute than the last, so that a grant which ends in
      // this minute has ended by the time of the step.
      set_clock(start + 1m * minute + 200ms * minute)
      model.minute = minute
      expect listed_ids(olga, "/grants?state=active")
        == model.held_at(minute).map(index => model.grants[index].id)
      expect listed_ids(olga, "/requests?state=pending")
        == model.pending.filter(asked => not model.has_lapsed(asked)).map(asked => asked.id)
      take_step(edit model, edit rng, olga, edit staff)
    }

    move_clock(24h)
    for minute in 0..140 {
      for role in role_names {
        held = model.held_at(minute).filter(index => model.grants[index].role == role)
        expect audited_chains(olga, role, start + 1m * minute + 30s)
          == held.map(index => model.chain(index))
      }
    }
  })
}

// ## Faults

test "whatever fails, a revocation is all or nothing, and a retry doesn't grant twice" {
  set_time_limit(120s)
  with_server(() => {
    (olga, bo) = (open_office(), hire("bo", "approver"))
    (ann, cy) = (hire("ann", "engineer"), hire("cy", "engineer"))
    root = approve(bo, ask(ann)).int_at("id")
    _ = delegate(ann, root, "cy", bo)
    (request_id, retrying_bo) = (ask(cy), bo.with_header("idempotency-key", "k"))

    (revoked, _) =
      simulate(() => tasks.all(() => revoke(olga, root), () => approve(retrying_bo, request_id)))

    expect approve(retrying_bo, request_id).status() == 201
    expect olga.get("/grants").int_at("items.size") == 3
    ended = olga.get("/grants?state=revoked").int_at("items.size")
    expect ended == 2 or (ended == 0 and revoked.end is not :status(200))
  })
}

test "the health check answers without the database, and a signed-in route doesn't" {
  with_server(() => {
    olga = open_office()
    set_peer("sql", :down)
    expect olga.get("/healthz").status() == 200 and olga.get("/grants").status() == 503
  })
}

// ## Every route, as every kind of caller

fn with_office(scene: fn()) {
  with_server(() => {
    _ = open_office()
    scene()
  })
}

// A role that's only for the team, from the start.
fn add_guarded_role(name: Str, officer: TestClient) {
  _ = hire("{name}-second", "approver")
  policy = """
    \{"eligible":["{name}","{name}-colleague"],"approvers":["{name}-approver","{name}-second"],
    "approvals_needed":2}
    """
  role = `{"name":"NAME-guarded","max_minutes":60,"policy":`.replace("NAME", name) + policy + `}`
  expect officer.post("/roles", role).status() == 201
  expect officer.post("/roles/{name}-guarded/policies", policy).status() == 201
}

// An engineer with a grant, a colleague that they passed it to, and requests that are still open.
fn set_up_team(name: Str) -> Customer {
  (engineer, colleague) = (hire(name, "engineer"), hire("{name}-colleague", "engineer"))
  (approver, officer) = (hire("{name}-approver", "approver"), hire("{name}-officer", "officer"))
  _ = (set_policy(officer), set_policy(officer))
  add_guarded_role(name, officer)
  grant_id = approve(approver, ask(engineer)).int_at("id")
  _ = delegate(engineer, grant_id, "{name}-colleague", approver)
  _ = offer(engineer, grant_id, "{name}-colleague")
  _ = ask(engineer)

  // A shift that's canceled, and one that still can be.
  next_shift =
    `{"name":"next","starts_at":"YEAR-01-01T00:00:00Z"}`.replace("YEAR", "{2030 + grant_id}")
  _ = officer.delete("/shifts/{officer.post("/shifts", next_shift).int_at("id")}")
  _ = officer.post("/shifts", next_shift)
  Customer {
    people: [engineer, colleague],
    staff: [officer, approver],
    staff_only: [
      "POST /roles",
      "POST /roles/:role/policies",
      "GET /roles/:role/holders",
      "POST DELETE /shifts/*",
      "POST /requests/:id/approve",
      "POST /requests/:id/refuse",
    ],
    never_changes: [
      ([engineer, colleague, officer], "select id, holder, role, expires_at from role_grant"),
      ([engineer, colleague, approver], "select name from role union select name from shift"),
      ([engineer, colleague, approver], "select policy::text from policy"),
    ],
  }
}

// The request search does without the operator, who would lock out those that it needs.
fn set_up_team_and_operator(name: Str) -> Customer {
  var team = set_up_team(name)
  (officer, approver) = (copy team.staff[0], copy team.staff[1])
  everyone = team.people + team.staff

  // An example of each request that the test doesn't find by itself.
  _ = hire("{name}-spare", "approver")
  _ = operator().delete("/people/{name}-spare/token")
  _ = officer.post("/roles", `{"name":"NAME-role","max_minutes":60}`.replace("NAME", name))
  _ = officer.post("/shifts", `{"name":"now"}`)
  for list in ["/grants", "/roles", "/roles/dba/policies", "/shifts"] {
    _ = everyone[0].get("{list}?after={everyone[0].get("{list}?limit=1").text_at("next")}")
  }

  team.staff.push(operator())
  team.staff_only.push("POST DELETE /people/*")
  team.refused = [
    (officer, "POST DELETE /people/*"),
    (approver, "POST DELETE /people/*"),
    (operator(), "/* except /people/* /healthz"),
  ]
  team.never_sees = [([operator()], "select reason from request")]
  team.never_changes.extend([
    (everyone, "select name, kind, token_hash::text from person"),
    ([operator()], "select id, nullif(closed_by, '(operator)') from request"),
    ([operator()], "select id, state from request where state in ('approved', 'refused')"),
    ([operator()], "select id, nullif(revoked_by, '(operator)') from role_grant"),
    ([operator()], "select name from role union select name from shift"),
    ([operator()], "select policy::text from policy"),
  ])
  team
}

test "no route shows or changes what isn't its caller's, and only the operator manages people" {
  set_time_limit(5m)
  access_test.run(with_office, set_up_team_and_operator, read_rows: test_db.rows, except: [
    :shared("GET /people"),
    :shared("GET /roles"),
    :shared("GET /roles/:role/policies"),
    :shared("GET /shifts/*"),
    :shared_input("POST /grants/:id/pass-on", "to"),
  ])
}

test "no sequence of requests breaks one of the database's rules, or gets a 500" (
  seed: request_search.Seed,
) {
  set_time_limit(5m)
  request_search.run(with_office, seed, set_up_team, requests: 400)
}
