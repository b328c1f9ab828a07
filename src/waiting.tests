// Calls that wait for their turn hold up no call that needs none.
import keys
import tasks
import server/scenarios { TestClient }
import ./scene {
  Office, after, approve, ask, operator, staffed_office, test_keys, while_locked, with_server,
}

with scenarios
with Keys, keys.KeyChecks = test_keys()

// Runs `scene` while a slow change has the turn.
fn during_slow_change<R: Owned>(scene: fn() -> R, time: Duration = 10s) -> R {
  while_locked("select from clock for update", time, scene)
}

// Each has to be answered within a second.
fn look_up_and_replace(officer: TestClient, name: Str) {
  expect officer.with_timeout(1s).get("/grants/1").end is :status(200)
  expect operator().with_timeout(1s).post("/people/{name}/token", "").end is :status(201)
}

test "60 changes that wait hold up neither a lookup nor a new token, and are then made" {
  with_server(() => {
    Office { olga, bo, ann, cy, .. } = staffed_office()
    _ = approve(bo, ask(ann, minutes: 240))
    (ids, _) = during_slow_change(() => {
      tasks.all(
        () => tasks.map_index(60, _ => ask(cy), max_tasks: 60),
        () => after(1s, () => look_up_and_replace(olga, "bo")),
      )
    })

    expect ids.sorted() == List.filled_by(60, i => i + 2)
  })
}
