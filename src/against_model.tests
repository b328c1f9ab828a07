// Sends the service random calls, and compares every answer with a plain model's.
import json
import keys
import random
import server/scenarios { TestClient, checkpoint, move_clock }
import ./scene {
  approve, ask, audit, chain_ids, hire, lock_out, offer, open_office, outcome, revoke, set_clock,
  set_policy, shorten, signed_in, test_keys, with_server,
}

with scenarios
with Keys, keys.KeyChecks = test_keys()

// ## A model, written from the spec's words
// People are numbered from 0, and rows in the order in which they were made. A step is a minute.

data Asked {
  role: Text,
  requester: Int,
  recipient: Int,
  parent: Int?,
  minutes: Int,
  id: Int,
  approvals: List<(Int, Bool)> = [],
}

data Held {
  role: Text,
  holder: Int,
  parent: Int?,
  from: Int,
  until: Int,
  id: Int,
  parties: List<Int>,  // who holds it, passed it on or approved it
}

data Rules { eligible: List<Int>? = none, approvers: List<Int>? = none, needed: Int = 1 }

data Model {
  policies: Map<Text, Rules> = Map(),
  minute: Int = 0,
  pending: List<Asked> = [],
  grants: List<Held> = [],
  approved_this_shift: List<(Int, Int)> = [],
  locked_out: Set<Int> = Set(),
  seen: Set<Text> = Set(),  // the kinds of thing that have happened
}

// A grant is held while its own time lasts and its parent is held.
fn Model.is_held(self, index: Int, minute: Int) -> Bool {
  grant = @grants[index]
  grant.from <= minute < grant.until
    and (grant.parent.map(parent => @is_held(parent, minute)) else true)
}

fn Model.held_at(self, minute: Int) -> List<Int> {
  List.filled_by(@grants.size, index => index).filter(index => @is_held(index, minute))
}

fn Model.leads(self, from: Int, to: Int) -> Bool {
  from == to or @approved_this_shift.any(pair => pair.0 == from and @leads(pair.1, to))
}

fn Model.has_lapsed(self, asked: Asked) -> Bool {
  asked.parent is some(parent) and not @is_held(parent, @minute)
}

fn Model.rules(self, role: Text) -> Rules { @policies.get(role) else Rules {} }

fn allows(list: List<Int>?, person: Int) -> Bool {
  list.map(people => people.has(person)) else true
}

// Each approval is its giver, and whether it's waiting.
fn Asked.waiting(self) -> List<Int> { @approvals.filter(each => each.1).map(each => each.0) }

fn Model.lapse_approvals(edit self, lapses: fn(Text, Int) -> Bool) {
  for edit asked in @pending {
    for edit each in asked.approvals {
      if lapses(asked.role, each.0) { each.1 = false }
    }
  }
}

fn Model.answer(self, approver: Int, asked: Asked) -> Text {
  (sides, rules) = ([asked.requester, asked.recipient], @rules(asked.role))
  if not allows(rules.approvers, approver) { return "403 not_role_approver" }
  if @has_lapsed(asked) { return "409 parent_ended" }
  if sides.has(approver) { return "409 own_request" }
  if asked.waiting().has(approver) { return "409 already_approved" }
  if sides.any(side => @leads(side, approver)) { return "409 circle" }
  if asked.waiting().size + 1 == rules.needed { "201" } else { "202" }
}

const staff_size = 5
const role_names: List<Text> = ["dba", "root"]

fn take_step(
  edit model: Model,
  edit rng: random.Rng,
  olga: TestClient,
  edit staff: [TestClient],
  has_policies: Bool,
) {
  (person, minutes) = (rng.below(staff_size), 1 + rng.below(40))
  if model.locked_out.has(person) {
    staff[person] = signed_in("p{person}")
    _ = model.locked_out.swap_remove(person)
  }

  live = model.held_at(model.minute)
  match rng.below(if has_policies { 24 } else { 17 }) {
    0..=1 => {
      role = role_names[minutes % 2]
      if not allows(model.rules(role).eligible, person) {
        body = json.object().put("role", role).put("minutes", minutes).put("reason", "an outage")
        expect outcome(staff[person].post("/requests", body.finish())) == "409 not_eligible"
        return
      }

      id = ask(staff[person], minutes, role)
      model.pending.push(Asked {
        role,
        requester: person,
        recipient: person,
        parent: none,
        minutes,
        id,
      })
    }
    2..=5 => if rng.choice(live.last_items(3)) is some(parent) {
      requester = model.grants[parent].holder
      recipient = (requester + 1 + rng.below(staff_size - 1)) % staff_size
      offered = offer(staff[requester], model.grants[parent].id, "p{recipient}", minutes)
      if model.locked_out.has(recipient) {
        expect outcome(offered) == "409 locked_out"
        return
      }

      if not allows(model.rules(model.grants[parent].role).eligible, recipient) {
        expect outcome(offered) == "409 not_eligible"
        return
      }

      id = offered.int_at("id")
      model.pending.push(Asked {
        role: model.grants[parent].role,
        requester,
        recipient,
        parent,
        minutes,
        id,
      })
    }
    6..=13 => if not model.pending.is_empty() {
      index = rng.below(model.pending.size)
      try_approving(edit model, person, staff[person], index)
    }
    14 => if rng.choice(live) is some(index) {
      ended = revoke(olga, model.grants[index].id).int_at("descendants_ended")
      model.grants[index].until = model.minute
      expect ended + 1 == live.size - model.held_at(model.minute).size
    }
    15 => try_locking_out(edit model, person, olga)
    16 => {
      expect olga.post("/shifts", `{"name":"next"}`).status() == 201
      model.approved_this_shift.clear()
      model.lapse_approvals((_, _) => true)
    }
    17..=18 => {
      rules = Rules {
        eligible: some_staff(edit rng, fewest: 2),
        approvers: some_staff(edit rng, fewest: 4),
        needed: [1, 2, 2, 3][rng.below(4)],
      }

      try_policy(edit model, role_names[minutes % 2], rules, olga)
    }

    // The newest request gets more attention, so that its approvals can add up.
    else => if not model.pending.is_empty() {
      try_approving(edit model, person, staff[person], model.pending.size - 1)
    }
  }
}

fn try_approving(edit model: Model, approver: Int, client: TestClient, index: Int) {
  asked = copy model.pending[index]
  (reply, expected) = (approve(client, asked.id), model.answer(approver, asked))
  expect outcome(reply) == expected
  model.seen.add("{expected} with {asked.waiting().size} waiting")
  if asked.approvals.has((approver, false)) { model.seen.add("{expected} after a lapse") }
  if expected == "409 parent_ended" { model.pending.remove(index) }
  if expected != "201" and expected != "202" { return }

  model.approved_this_shift.extend([(approver, asked.requester), (approver, asked.recipient)])
  if expected == "202" { return model.pending[index].approvals.push((approver, true)) }

  expect reply.json_at("approvers") == names_json(asked.waiting() + [approver])
  model.pending.remove(index)
  model.grants.push(Held {
    role: asked.role,
    holder: asked.recipient,
    parent: asked.parent,
    from: model.minute,
    until: model.minute + asked.minutes,
    id: reply.int_at("id"),
    parties: [asked.recipient, asked.requester, approver] + asked.waiting(),
  })
}

fn Model.end_of(self, index: Int) -> Int {
  grant = @grants[index]
  grant.parent.map(parent => min(grant.until, @end_of(parent))) else grant.until
}

fn try_shortening(edit model: Model, edit rng: random.Rng, staff: [TestClient]) {
  (person, minutes) = (rng.below(staff_size), 1 + rng.below(30))
  if model.grants.is_empty() or model.locked_out.has(person) { return }

  index = model.grants.size - 1 - rng.below(min(model.grants.size, 4))
  grant = copy model.grants[index]

  // A child starts later in its minute than its parent, so an end in the same minute isn't sooner.
  expected: Str = if not model.is_held(index, model.minute) {
    "409 already_ended"
  } else if not grant.parties.has(person) {
    "403"
  } else if grant.from + minutes >= model.end_of(index) {
    "409 not_shorter"
  } else {
    "200"
  }

  expect outcome(shorten(staff[person], grant.id, minutes)) == expected
  model.seen.add("shortening got {expected}")
  if expected != "200" { return }

  // The minutes in which it has already been held stay so.
  end = max(grant.from + minutes, model.minute)
  if end > grant.from + minutes { model.seen.add("a new length had gone by") }
  if model.held_at(end).any(other => model.grants[other].parent == some(index)) {
    model.seen.add("shortening cut a child short")
  }

  model.grants[index].until = end
}

// The id of the first grant that one of `people` holds in the chain down to this one.
fn Model.first_held_by(self, people: [Int], index: Int) -> Int? {
  grant = @grants[index]
  if grant.parent is some(parent) and @first_held_by(people, parent) is some(id) { return id }
  if people.has(grant.holder) { grant.id } else { none }
}

// Checks that `by` has just ended the grants and requests that `people` had for these roles.
fn expect_ended(edit model: Model, people: [Int], roles: [Text], by: Str, olga: TestClient) {
  for asked in copy model.pending {
    if not people.has(asked.requester) and not people.has(asked.recipient) { continue }
    if not roles.has(asked.role) { continue }
    state = olga.get("/requests/{asked.id}").text_at("state")
    expect state == if model.has_lapsed(asked) { "lapsed" } else { "withdrawn" }
    model.pending.retain(other => other.id != asked.id)
  }

  for index in model.held_at(model.minute) {
    if not roles.has(model.grants[index].role) { continue }
    first = model.first_held_by(people, index) else continue
    ended = olga.get("/grants/{model.grants[index].id}")
    expect ended.text_at("revoked_by") == by and ended.int_at("revoked_with") == first
    if first != model.grants[index].id { model.seen.add("{by} ended a descendant") }
    model.grants[index].until = model.minute
  }
}

fn try_locking_out(edit model: Model, person: Int, olga: TestClient) {
  expect lock_out("p{person}").status() == 204
  model.locked_out.add(person)
  model.lapse_approvals((_, giver) => giver == person)
  expect_ended(edit model, [person], role_names, "(operator)", olga)
}

// It's often someone whose approval is waiting.
fn replace_a_token(edit model: Model, edit rng: random.Rng, edit staff: [TestClient]) {
  givers = model.pending.flat_map(asked => asked.waiting())
  person = rng.choice(givers + [rng.below(staff_size)]) else panic("there's at least one")
  staff[person] = signed_in("p{person}")
  _ = model.locked_out.swap_remove(person)
  model.lapse_approvals((_, giver) => giver == person)
  if givers.has(person) { model.seen.add("a new token lapsed an approval") }
  if givers.has(person) and givers.any(other => other != person) {
    model.seen.add("a new token left another's approval")
  }
}

// Half the time, it's anyone.
fn some_staff(edit rng: random.Rng, fewest: Size) -> List<Int>? {
  if rng.below(2) == 0 { return none }
  var people = List.filled_by(staff_size, i => i)
  rng.shuffle(edit people)
  people.truncate(fewest + rng.below(staff_size - fewest + 1))
  people
}

fn names_json(people: List<Int>?) -> Text {
  people.map(list => json.encode(list.map(person => "p{person}"))) else "null"
}

fn try_policy(edit model: Model, role: Text, rules: Rules, olga: TestClient) {
  set = set_policy(
    olga,
    names_json(rules.eligible),
    names_json(rules.approvers),
    rules.needed,
    role,
  )
  expect set.status() == 201
  model.policies[role] = rules
  model.lapse_approvals((asked_role, _) => asked_role == role)
  ineligible =
    List.filled_by(staff_size, i => i).filter(person => not allows(rules.eligible, person))
  expect_ended(edit model, ineligible, [role], "olga", olga)
}

fn check_pending(model: Model, olga: TestClient) {
  listed = olga.get("/requests?state=pending")
  pending = model.pending.filter(asked => not model.has_lapsed(asked)).reversed()
  expect listed.int_at("items.size") == pending.size
  for i, asked in pending {
    expect listed.int_at("items.{i}.id") == asked.id
    expect listed.int_at("items.{i}.approvals_left")
      == model.rules(asked.role).needed - asked.waiting().size
    expect listed.int_at("items.{i}.approvals.size") == asked.approvals.size
    for j, (giver, is_waiting) in asked.approvals {
      expect listed.text_at("items.{i}.approvals.{j}.by") == "p{giver}"
      expect listed.json_at("items.{i}.approvals.{j}.counts") == "{is_waiting}"
    }
  }
}

fn Model.chain(self, index: Int) -> List<Int> {
  grant = @grants[index]
  (grant.parent.map(parent => @chain(parent)) else []) + [grant.id]
}

fn listed_ids(olga: TestClient, path: Str) -> List<Int> {
  reply = olga.get(path)
  List.filled_by(reply.int_at("items.size"), i => reply.int_at("items.{i}.id")).sorted()
}

fn compare_with_model(
  seed: Int,
  has_policies: Bool,
  shortens: Bool = false,
  replaces_tokens: Bool = false,
) -> Set<Text> {
  var rng = random.new(seed), model = Model {}
  with_server(() => {
    olga = open_office()
    _ = olga.post("/roles", `{"name":"root","max_minutes":60}`)
    var staff = List.filled_by(staff_size, i => hire("p{i}", "approver"))
    start = Moment.from_ms(checkpoint().at) + 1m
    for minute in 0..100 {
      // Each step is a little later in its minute than the last, so that a grant which ends in
      // this minute has ended by the time of the step.
      set_clock(start + 1m * minute + 200ms * minute)
      model.minute = minute
      expect listed_ids(olga, "/grants?state=active")
        == model.held_at(minute).map(index => model.grants[index].id)
      check_pending(model, olga)
      if shortens and rng.below(4) == 0 {
        try_shortening(edit model, edit rng, staff)
      } else if replaces_tokens and rng.below(10) == 0 {
        replace_a_token(edit model, edit rng, edit staff)
      } else {
        take_step(edit model, edit rng, olga, edit staff, has_policies)
      }
    }

    move_clock(24h)
    for minute in 0..140 {
      for role in role_names {
        held = model.held_at(minute).filter(index => model.grants[index].role == role)
        expect chain_ids(audit(olga, start + 1m * minute + 30s, role))
          == held.map(index => model.chain(index))
      }
    }
  })

  model.seen
}

test "the service agrees with a plain model, about each approval, the present and every past minute" {
  set_time_limit(120s)
  _ = compare_with_model(each(1..=12), has_policies: false)
}

test "it still agrees with the model while officers change the roles' policies" {
  set_time_limit(5m)
  var seen = Set<Text>()
  for seed in 1..=16 { seen.add_all(compare_with_model(seed, has_policies: true)) }

  // The runs did reach the cases that matter.
  for wanted in [
    "201 with 1 waiting",
    "201 with 2 waiting",
    "202 after a lapse",
    "409 already_approved with 1 waiting",
    "409 circle with 1 waiting",
    "403 not_role_approver with 0 waiting",
    "olga ended a descendant",
  ] {
    expect seen.has(wanted)
  }
}

test "it still agrees with the model while people shorten grants" {
  set_time_limit(5m)
  var seen = Set<Text>()
  for seed in 1..=12 {
    seen.add_all(compare_with_model(seed, has_policies: seed % 3 == 0, shortens: true))
  }

  for wanted in [
    "shortening got 200",
    "shortening got 403",
    "shortening got 409 already_ended",
    "shortening got 409 not_shorter",
    "a new length had gone by",
    "shortening cut a child short",
  ] {
    expect seen.has(wanted)
  }
}

test "it still agrees with the model while the operator replaces tokens" {
  set_time_limit(5m)
  var seen = Set<Text>()
  for seed in 1..=10 {
    seen.add_all(compare_with_model(seed, has_policies: true, replaces_tokens: true))
  }

  for wanted in [
    "a new token lapsed an approval",
    "a new token left another's approval",
    "202 after a lapse",
    "201 after a lapse",
  ] {
    expect seen.has(wanted)
  }
}
