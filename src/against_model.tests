// Sends the service a random call each minute, and compares every answer with model.tests.
import json
import keys
import random
import server/scenarios { TestClient, checkpoint, move_clock }
import ./model { Asked, Held, Model, Rules, allows }
import ./scene {
  approve, ask, audit, chain_ids, hire, lock_out, offer, open_office, outcome, revoke, set_clock,
  set_policy, shorten, signed_in, test_keys, with_server,
}

with scenarios
with Keys, keys.KeyChecks = test_keys()

// A step takes one of its test's actions, in proportion to their weights.
table Action     | weight: Size {
  ask            | 2
  offer          | 4
  approve_any    | 8
  revoke         | 1
  lock_out       | 1
  start_shift    | 1
  set_policy     | 2
  approve_newest | 5  // so that one request's approvals can add up
  shorten        | 7
  replace_token  | 3
}

const basics: List<Action> = [:ask, :offer, :approve_any, :revoke, :lock_out, :start_shift]
const with_policies: List<Action> = basics + [:set_policy, :approve_newest]

const staff_size = 5
const role_names: List<Text> = ["dba", "root"]

data Run {
  model: Model = Model {},
  rng: random.Rng,
  olga: TestClient,
  staff: List<TestClient>,
  seen: Set<Text> = Set(),  // the kinds of thing that have happened
}

fn Run.take_step(edit self, actions: [Action]) {
  (person, minutes) = (@rng.below(staff_size), 1 + @rng.below(40))
  role = role_names[minutes % 2]
  if @model.locked_out.has(person) { @give_token(person) }

  weighted = actions.flat_map(action => List.filled(action.weight, action))
  pending = @model.pending.size
  match weighted[@rng.below(weighted.size)] {
    :ask => @ask(person, role, minutes)
    :offer => @offer(minutes)
    :approve_any => if pending > 0 { @approve(person, @rng.below(pending)) }
    :approve_newest => if pending > 0 { @approve(person, pending - 1) }
    :revoke => @revoke()
    :shorten => @shorten(person)
    :lock_out => @lock_out(person)
    :replace_token => @replace_token(person)
    :start_shift => @start_shift()
    :set_policy => @set_policy(role)
  }
}

// ## The actions

fn Run.ask(edit self, person: Int, role: Text, minutes: Int) {
  body = json.object().put("role", role).put("minutes", minutes).put("reason", "an outage")
  (reply, expected) =
    (@staff[person].post("/requests", body.finish()), @model.answer_to_asking(role, person))
  expect outcome(reply) == expected
  @seen.add("asking got {expected}")
  if expected != "201" { return }

  id = reply.int_at("id")
  @model.pending.push(Asked {
    role,
    requester: person,
    recipient: person,
    parent: none,
    minutes,
    id,
  })
}

// It's one of the newest grants, so that chains grow.
fn Run.offer(edit self, minutes: Int) {
  live = @model.held_at(@model.minute)
  parent = @rng.choice(live.last_items(3)) else return
  Held { role, holder, id: parent_id, .. } = copy @model.grants[parent]
  recipient = (holder + 1 + @rng.below(staff_size - 1)) % staff_size
  reply = offer(@staff[holder], parent_id, "p{recipient}", minutes)
  expected = @model.answer_to_asking(role, recipient)
  expect outcome(reply) == expected
  @seen.add("offering got {expected}")
  if expected != "201" { return }

  id = reply.int_at("id")
  @model.pending.push(Asked { role, requester: holder, recipient, parent, minutes, id })
}

fn Run.approve(edit self, approver: Int, index: Int) {
  asked = copy @model.pending[index]
  reply = approve(@staff[approver], asked.id)
  expected = @model.answer_to_approval(approver, asked)
  expect outcome(reply) == expected
  @seen.add("{expected} with {asked.waiting().size} waiting")
  if asked.approvals.has((approver, false)) { @seen.add("{expected} after a lapse") }

  match expected {
    "409 parent_ended" => _ = @model.pending.remove(index)
    "202" => @model.approve(approver, index)
    "201" => {
      expect reply.json_at("approvers") == names_json(asked.waiting() + [approver])
      @model.approve(approver, index)
      @model.grant(index, reply.int_at("id"))
    }
    else => {}
  }
}

fn Run.revoke(edit self) {
  live = @model.held_at(@model.minute)
  index = @rng.choice(live) else return
  ended = revoke(@olga, @model.grants[index].id).int_at("descendants_ended")
  @model.revoke(index)
  expect ended + 1 == live.size - @model.held_at(@model.minute).size
  if ended > 0 { @seen.add("a revocation ended a descendant") }
}

// It's one of the newest grants, which may have ended.
fn Run.shorten(edit self, person: Int) {
  if @model.grants.is_empty() { return }
  index = @model.grants.size - 1 - @rng.below(min(@model.grants.size, 4))
  (grant, minutes) = (copy @model.grants[index], 1 + @rng.below(30))
  expected = @model.answer_to_shortening(person, index, minutes)
  expect outcome(shorten(@staff[person], grant.id, minutes)) == expected
  @seen.add("shortening got {expected}")
  if expected != "200" { return }

  before = copy @model
  @model.shorten(index, minutes)
  end = @model.grants[index].until
  if end > grant.from + minutes { @seen.add("a new length had gone by") }
  if before.held_at(end).any(other => before.grants[other].parent == some(index)) {
    @seen.add("shortening cut a child short")
  }
}

fn Run.lock_out(edit self, person: Int) {
  expect lock_out("p{person}").status() == 204
  @model.lock_out(person)
  @expect_ended([person], role_names, "(operator)")
}

// It's often someone whose approval is waiting, in place of `someone`.
fn Run.replace_token(edit self, someone: Int) {
  givers = @model.pending.flat_map(asked => asked.waiting())
  person = @rng.choice(givers + [someone]) else panic("there's at least one")
  @give_token(person)
  if givers.has(person) { @seen.add("a new token lapsed an approval") }
  if givers.has(person) and givers.any(other => other != person) {
    @seen.add("a new token left another's approval")
  }
}

fn Run.give_token(edit self, person: Int) {
  @staff[person] = signed_in("p{person}")
  @model.replace_token(person)
}

fn Run.start_shift(edit self) {
  expect @olga.post("/shifts", `{"name":"next"}`).status() == 201
  @model.start_shift()
}

fn Run.set_policy(edit self, role: Text) {
  rules = Rules {
    eligible: some_staff(edit @rng, fewest: 2),
    approvers: some_staff(edit @rng, fewest: 4),
    needed: [1, 2, 2, 3][@rng.below(4)],
  }

  (eligible, approvers) = (names_json(rules.eligible), names_json(rules.approvers))
  expect set_policy(@olga, eligible, approvers, rules.needed, role).status() == 201
  @model.set_policy(role, rules)
  @expect_ended(everyone().filter(person => not allows(rules.eligible, person)), [role], "olga")
}

fn everyone() -> List<Int> { List.filled_by(staff_size, i => i) }

// Half the time, it's anyone.
fn some_staff(edit rng: random.Rng, fewest: Size) -> List<Int>? {
  if rng.below(2) == 0 { return none }
  var people = everyone()
  rng.shuffle(edit people)
  people.truncate(fewest + rng.below(staff_size - fewest + 1))
  people
}

fn names_json(people: List<Int>?) -> Text {
  people.map(list => json.encode(list.map(person => "p{person}"))) else "null"
}

// ## Comparing

// Checks that `by` has just ended the grants and requests that `people` had for these roles, and
// ends them in the model.
fn Run.expect_ended(edit self, people: [Int], roles: [Text], by: Str) {
  for asked in copy @model.pending {
    if not people.has(asked.requester) and not people.has(asked.recipient) { continue }
    if not roles.has(asked.role) { continue }
    state = @olga.get("/requests/{asked.id}").text_at("state")
    expect state == if @model.has_lapsed(asked) { "lapsed" } else { "withdrawn" }
    @seen.add("{by} left a request {state}")
    @model.pending.retain(other => other.id != asked.id)
  }

  for index in @model.held_at(@model.minute) {
    if not roles.has(@model.grants[index].role) { continue }
    first = @model.first_held_by(people, index) else continue
    ended = @olga.get("/grants/{@model.grants[index].id}")
    expect ended.text_at("revoked_by") == by and ended.int_at("revoked_with") == first
    if first != @model.grants[index].id { @seen.add("{by} ended a descendant") }
    @model.revoke(index)
  }
}

fn Run.expect_same_grants(self) {
  listed = @olga.get("/grants?state=active")
  expect List.filled_by(listed.int_at("items.size"), i => listed.int_at("items.{i}.id")).sorted()
    == @model.held_at(@model.minute).map(index => @model.grants[index].id)
}

fn Run.expect_same_requests(self) {
  listed = @olga.get("/requests?state=pending")
  pending = @model.pending.filter(asked => not @model.has_lapsed(asked)).reversed()
  expect listed.int_at("items.size") == pending.size
  for i, asked in pending {
    expect listed.int_at("items.{i}.id") == asked.id
    expect listed.int_at("items.{i}.approvals_left")
      == @model.rules(asked.role).needed - asked.waiting().size
    expect listed.int_at("items.{i}.approvals.size") == asked.approvals.size
    for j, (giver, is_waiting) in asked.approvals {
      expect listed.text_at("items.{i}.approvals.{j}.by") == "p{giver}"
      expect listed.json_at("items.{i}.approvals.{j}.counts") == "{is_waiting}"
    }
  }
}

fn Run.expect_same_history(self, start: Moment) {
  for minute in 0..140 {
    for role in role_names {
      held = @model.held_at(minute).filter(index => @model.grants[index].role == role)
      expect chain_ids(audit(@olga, start + 1m * minute + 30s, role))
        == held.map(index => @model.chain(index))
    }
  }
}

// Makes a run for each seed, and returns the kinds of thing that happened in them.
fn compare_with_model(seeds: [Int], actions: [Action]) -> Set<Text> {
  var seen = Set<Text>()
  for seed in seeds {
    with_server(() => {
      olga = open_office()
      _ = olga.post("/roles", `{"name":"root","max_minutes":60}`)
      staff = everyone().map(person => hire("p{person}", "approver"))
      var run = Run { rng: random.new(seed), olga, staff }
      start = Moment.from_ms(checkpoint().at) + 1m
      for minute in 0..100 {
        // Each step is a little later in its minute than the last, so that a grant which ends in
        // this minute has ended by the time of the step.
        set_clock(start + 1m * minute + 200ms * minute)
        run.model.minute = minute
        run.expect_same_grants()
        run.expect_same_requests()
        run.take_step(actions)
      }

      move_clock(24h)
      run.expect_same_history(start)
      seen.add_all(run.seen)
    })
  }

  seen
}

fn seeds(count: Size) -> List<Int> { List.filled_by(count, i => i + 1) }

// Checks that the runs did reach the cases that matter. If a change to the actions loses one, find
// a seed that reaches it, and add that.
fn expect_reached(seen: Set<Text>, cases: [Text]) {
  expect cases.filter(wanted => not seen.has(wanted)) == []
}

test "the service agrees with a plain model, about each approval, the present and every past minute" {
  set_time_limit(5m)
  seen = compare_with_model(seeds(12), basics)
  expect_reached(seen, [
    "(operator) ended a descendant",
    "(operator) left a request lapsed",
    "(operator) left a request withdrawn",
    "201 with 0 waiting",
    "409 circle with 0 waiting",
    "409 own_request with 0 waiting",
    "409 parent_ended with 0 waiting",
    "a revocation ended a descendant",
    "offering got 409 locked_out",
  ])
}

test "it still agrees with the model while officers change the roles' policies" {
  set_time_limit(5m)
  seen = compare_with_model(seeds(16), with_policies)
  expect_reached(seen, [
    "201 after a lapse",
    "201 with 1 waiting",
    "201 with 2 waiting",
    "202 after a lapse",
    "202 with 0 waiting",
    "202 with 1 waiting",
    "403 not_role_approver after a lapse",
    "403 not_role_approver with 0 waiting",
    "403 not_role_approver with 1 waiting",
    "409 already_approved after a lapse",
    "409 already_approved with 1 waiting",
    "409 already_approved with 2 waiting",
    "409 circle with 1 waiting",
    "409 own_request with 1 waiting",
    "409 own_request with 2 waiting",
    "409 parent_ended with 1 waiting",
    "asking got 409 not_eligible",
    "offering got 409 not_eligible",
    "olga ended a descendant",
    "olga left a request lapsed",
    "olga left a request withdrawn",
  ])
}

test "it still agrees with the model while people shorten grants" {
  set_time_limit(5m)
  var seen = compare_with_model(seeds(8) + [21], basics + [:shorten])
  seen.add_all(compare_with_model(seeds(4) + [10, 15, 17], with_policies + [:shorten]))
  expect_reached(seen, [
    "201 after a lapse",
    "409 parent_ended with 1 waiting",
    "a new length had gone by",
    "offering got 409 locked_out",
    "offering got 409 not_eligible",
    "shortening cut a child short",
    "shortening got 200",
    "shortening got 403",
    "shortening got 409 already_ended",
    "shortening got 409 not_shorter",
  ])
}

test "it still agrees with the model while the operator replaces tokens" {
  set_time_limit(5m)
  seen = compare_with_model(seeds(10) + [35, 83], with_policies + [:replace_token])
  expect_reached(seen, [
    "(operator) ended a descendant",
    "201 after a lapse",
    "202 after a lapse",
    "409 circle with 2 waiting",
    "409 parent_ended after a lapse",
    "a new token lapsed an approval",
    "a new token left another's approval",
  ])
}
