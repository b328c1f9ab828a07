// A scene's clock starts just after 09:00 on 2027-03-01.
import json
import keys
import time
import server/scenarios { Reply, TestClient, move_clock }
import ./scene { hire, outcome, test_keys, with_server }

with scenarios
with Keys, keys.KeyChecks = test_keys()

fn schedule(client: TestClient, name: Str, starts_at: Str) -> Reply {
  client.post("/shifts", json.object().put("name", name).put("starts_at", starts_at).finish())
}

test "a shift runs until the next one starts" {
  with_server(() => {
    (olga, ann) = (hire("olga", "officer"), hire("ann", "engineer"))
    expect schedule(olga, "night", "2027-03-01T22:00:00Z").status() == 201
    expect schedule(olga, "late", "2027-03-01T14:00:00Z").status() == 201
    expect ann.get("/shifts/current").status() == 404

    expect olga.post("/shifts", `{"name":"early"}`).status() == 201
    expect ann.get("/shifts/current").text_at("name") == "early"
    move_clock(5h)
    expect ann.get("/shifts/current").text_at("name") == "late"
    move_clock(100h)
    expect ann.get("/shifts/current").text_at("name") == "night"
    expect ann.get("/shifts").int_at("items.size") == 3
  })
}

test "only an officer changes the schedule, and only its future" {
  with_server(() => {
    (olga, bo) = (hire("olga", "officer"), hire("bo", "approver"))
    expect schedule(bo, "late", "2027-03-01T14:00:00Z").status() == 403
    expect outcome(schedule(olga, "night", "2027-03-01T08:00:00Z")) == "409 in_the_past"

    early = olga.post("/shifts", `{"name":"early"}`).int_at("id")
    late = schedule(olga, "late", "2027-03-01T14:00:00Z").int_at("id")
    expect outcome(schedule(olga, "twin", "2027-03-01T15:00:00+01:00")) == "409 start_taken"
    expect outcome(olga.delete("/shifts/{early}")) == "409 shift_started"
    expect bo.delete("/shifts/{late}").status() == 403
    expect olga.delete("/shifts/{late}").status() == 204

    move_clock(6h)
    expect bo.get("/shifts/current").text_at("name") == "early"
  })
}

test "changes keep their order when the clock is set back" {
  with_server(() => {
    olga = hire("olga", "officer")
    first = olga.post("/shifts", `{"name":"first"}`).text_at("starts_at")
    move_clock(-1h)
    expect olga.post("/shifts", `{"name":"second"}`).text_at("starts_at") != first
    expect olga.get("/shifts/current").text_at("name") == "second"
  })
}

test "a shift in the year 10000 doesn't make the schedule unreadable" {
  with_server(() => {
    olga = hire("olga", "officer")
    _ = olga.post("/shifts", `{"name":"day"}`)
    _ = schedule(olga, "never", "9999-12-31T23:59:59-05:00")
    expect time.parse(olga.get("/shifts").text_at("items.0.starts_at")) is not none
  })
}
