// Calls that are queued for their turn hold up no call that needs none.
import keys
import tasks
import server/scenarios { TestClient, becomes_true, checkpoint, move_clock }
import ./examples { example, for_each_route }
import ./scene {
  Office, after, approve, ask, during_slow_change, hire, operator, register, set_policy, signed_in,
  staffed_office, test_keys, while_locked, with_server,
}

with scenarios
with Keys, keys.KeyChecks = test_keys()

// Each has to be answered within a second.
fn look_up_and_replace(officer: TestClient, name: Str) {
  expect officer.with_timeout(1s).get("/grants/1").end is :status(200)
  expect operator().with_timeout(1s).post("/people/{name}/token", "").end is :status(201)
}

test "60 queued changes hold up neither a lookup nor a new token, and are then made" {
  with_server(() => {
    Office { olga, bo, ann, cy, .. } = staffed_office()
    _ = approve(bo, ask(ann, minutes: 240))
    (ids, _) = during_slow_change(() => {
      tasks.all(
        () => tasks.map_index(60, _ => ask(cy), max_tasks: 60),
        () => after(1s, () => look_up_and_replace(olga, "bo")),
      )
    })

    expect ids.sorted() == List.filled_by(60, i => i + 2)
  })
}

test "nor does a crowd of calls on any route, and each of those is answered too" {
  set_time_limit(120s)
  for_each_route((method, pattern) => {
    name = "reader{checkpoint().at}"
    (reader, call) = (hire(name, "officer"), example(method, pattern))
    _ = register("for-{name}", "engineer")
    client = signed_in(call.caller)
    (statuses, _) = during_slow_change(() => {
      tasks.all(
        () => tasks.map_index(20, _ => client.call(method, call.path, call.body).status()),
        () => after(1s, () => look_up_and_replace(reader, "for-{name}")),
      )
    })

    // Some can only be done once.
    expect statuses.any(status => status < 300)
    expect statuses.all(status => status < 300 or status is 404 | 409)
  })
}

test "lookups that are queued for an expiry to be saved don't hold up a new token" {
  with_server(() => {
    Office { olga, bo, ann, .. } = staffed_office()
    _ = approve(bo, ask(ann, minutes: 1))
    move_clock(2m)
    (states, replaced) = during_slow_change(() => {
      tasks.all(
        () => tasks.map_index(20, _ => olga.get("/grants/1").text_at("state")),
        () => after(1s, () => operator().with_timeout(1s).post("/people/bo/token", "")),
      )
    })

    expect replaced.end is :status(201) and states.all(state => state == "expired")
  })
}

test "a lock-out and a policy wait as long as it takes, and another change for 30 s" {
  with_server(() => {
    Office { olga, ann, .. } = staffed_office()
    patient = operator().with_timeout(2m)
    (asked, locked, set) = during_slow_change(time: 75s, () => {
      tasks.all(
        () => tasks.map_index(20, _ => {
          ann.with_timeout(35s)
            .post("/requests", `{"role":"dba","minutes":60,"reason":"an outage"}`)
        }),
        () => after(1s, () => tasks.map_index(20, _ => patient.delete("/people/di/token"))),
        () => after(1s, () => set_policy(olga.with_timeout(2m))),
      )
    })

    expect asked.all(reply => reply.end is :status(503))
    expect locked.all(reply => reply.status() == 204) and set.status() == 201
    expect olga.get("/requests").json_at("items") == "[]"
  })
}

test "a lock-out is made even if its caller hangs up while it waits" {
  with_server(() => {
    Office { ann, di, .. } = staffed_office()
    _ = during_slow_change(() => {
      tasks.all(
        () => tasks.map_index(20, _ => ask(ann)),
        () => after(1s, () => operator().with_timeout(1s).delete("/people/di/token")),
      )
    })

    expect becomes_true(1s, () => di.get("/roles").status() == 401)
  })
}

test "replacing a token doesn't wait while a large change has the database's rules checked" {
  with_server(() => {
    Office { olga, bo, ann, .. } = staffed_office()
    _ = approve(bo, ask(ann))

    // Rules keep their locks in that table, and a large change may hold any of them.
    while_locked("select from st_rule_turns for update", 2s, () => look_up_and_replace(olga, "ann"))
  })
}
