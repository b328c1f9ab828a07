import json
import keys
import server/scenarios { kill, start }
import ./scene {
  column, register, lock_out, open_office, outcome, set_policy, staffed_office, test_keys,
  two_person, with_server, Office,
}

with scenarios
with Keys, keys.KeyChecks = test_keys()

test "an officer sets a policy, which keeps its order, and anyone lists them newest first" {
  with_server(() => {
    Office { olga, di, .. } = staffed_office()
    expect di.get("/roles/dba/policies").json_at("items") == "[]"
    _ = lock_out("eve")
    first = set_policy(olga, eligible: `["cy","eve","ann"]`, approvers: `["eve","bo"]`, needed: 2)
    expect first.status() == 201 and first.text_at("set_by") == "olga"
    expect first.json_at("eligible") == `["cy","eve","ann"]`
    expect first.json_at("approvers") == `["eve","bo"]` and first.int_at("approvals_needed") == 2

    second = set_policy(olga, needed: 3)
    expect second.json_at("eligible") == "null" and second.json_at("approvers") == "null"
    kill()
    start([])
    expect di.get("/roles/dba/policies").json_at("items") == "[{second.body},{first.body}]"
    expect di.get("/roles/logs/policies").json_at("items") == "[]"
    expect di.get("/roles/nope/policies").status() == 404
    expect column(di.get("/roles"), "name") == "dba logs"
    expect di.get("/roles").json_at("items.0.policy") == second.body
    expect di.get("/roles").json_at("items.1.policy") == "null"
  })
}

// Each is a change to the two-person policy.
const mistakes: List<(Text, Text)> = [
  (`"eligible":null,`, ""),
  (`"approvers":null,`, ""),
  (`,"approvals_needed":2`, ""),
  (`2`, `0`),
  (`2`, `4`),
  (`2`, `null`),
  (`2`, `2,"role":"logs"`),
  (`"eligible":null`, `"eligible":["olga"]`),
  (`"eligible":null`, `"eligible":["nobody"]`),
  (`"eligible":null`, `"eligible":["ann","ann"]`),
  (`"eligible":null`, `"eligible":["ann",null]`),
  (`"eligible":null`, `"eligible":["Ann"]`),
  (`"eligible":null`, `"eligible":"ann"`),
  (`"eligible":null`, `"eligible":["ann"],"eligible":null`),
  (`"approvers":null`, `"approvers":["ann","bo"]`),
  (`"approvers":null`, `"approvers":["bo","eve","olga"]`),
  (`"approvers":null`, `"approvers":["bo","bo"]`),
  (`"approvers":null`, `"approvers":["bo"]`),
  (`"approvers":null`, `"approvers":[]`),
]

fn root_with(policy: Str) -> Text { `{"name":"root","max_minutes":60,"policy":` + policy + `}` }

test "a mistaken policy saves nothing, and nor does a role that carries one" {
  with_server(() => {
    Office { olga, bo, .. } = staffed_office()
    for (right, wrong) in mistakes {
      mistaken = two_person.replace(right, wrong)
      expect olga.post("/roles/dba/policies", mistaken).status() == 400
      expect olga.post("/roles", root_with(mistaken)).status() == 400
    }

    expect bo.post("/roles/dba/policies", two_person).status() == 403
    expect olga.post("/roles/nope/policies", two_person).status() == 404
    expect outcome(olga.post("/roles", root_with(two_person).replace("root", "dba")))
      == "409 name_taken"
    expect column(olga.get("/roles"), "name") == "dba logs"
    expect column(olga.get("/roles"), "policy") == "null null"
  })
}

test "a role can be added with its first policy" {
  with_server(() => {
    Office { olga, .. } = staffed_office()
    added = olga.post("/roles", root_with(two_person))
    expect added.status() == 201 and added.int_at("policy.approvals_needed") == 2
    expect olga.get("/roles").json_at("items.2") == added.body
    expect olga.get("/roles/root/policies").json_at("items") == "[{added.json_at("policy")}]"
    expect olga.post("/roles", root_with("null").replace("root", "vpn")).json_at("policy") == "null"
  })
}

test "a list has up to 200 names" {
  with_server(() => {
    olga = open_office()
    names = List.filled_by(201, i => "p{i}")
    for name in names { _ = register(name, "approver") }
    (most, too_many) = (json.encode(names[..200]), json.encode(names))
    expect set_policy(olga, eligible: most, approvers: most).json_at("eligible") == most
    expect set_policy(olga, eligible: too_many).status() == 400
    expect set_policy(olga, approvers: too_many).status() == 400
  })
}
