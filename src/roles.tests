import keys
import server/scenarios
import ./scene { hire, outcome, test_keys, with_server }

with scenarios
with Keys, keys.KeyChecks = test_keys()

test "an officer defines a role, and everyone can see it" {
  with_server(() => {
    (olga, bo) = (hire("olga", "officer"), hire("bo", "approver"))
    role = `{"name":"dba","max_minutes":480}`
    expect bo.post("/roles", role).status() == 403
    expect olga.post("/roles", role).status() == 201
    expect outcome(olga.post("/roles", role)) == "409 name_taken"
    expect olga.post("/roles", `{"name":"root","max_minutes":0}`).status() == 400
    expect bo.get("/roles").json_at("items") == `[{"name":"dba","max_minutes":480,"policy":null}]`
  })
}
