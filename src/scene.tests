// Helpers for the tests that run the real server beside an empty database, on a simulated network
// and clock.
import json
import keys { FakeKeys }
import sql
import tasks
import time
import server/db { Schema }
import server/scenarios { Reply, TestClient, as_user, checkpoint, move_clock }
import server/test_db
import ./database
import ./main

pub const operator_token: Str = "the operator's token for tests"

// The test database accepts any client, so its password is empty.
pub fn test_keys() -> FakeKeys {
  FakeKeys.with_keys([("DATABASE_URL", "".bytes), ("OPERATOR_TOKEN", operator_token.bytes)])
}

pub fn with_server(scene: fn()) { test_db.run(main.main, database.Migrations.steps, scene) }

pub fn with_token(name: Str, token: Str) -> TestClient {
  as_user(name).with_header("authorization", "Bearer {token}")
}

pub fn operator() -> TestClient { with_token("operator", operator_token) }

// Gives a person a new token, which ends their last one.
pub fn signed_in(name: Str) -> TestClient {
  if name == "operator" { operator() } else { with_token(name, new_token(name)) }
}

pub fn register(name: Str, kind: Str) -> Reply {
  operator().post("/people", json.object().put("name", name).put("kind", kind).finish())
}

// Adds a person, and returns a client that's signed in as them.
pub fn hire(name: Str, kind: Str) -> TestClient {
  expect register(name, kind).status() == 201
  signed_in(name)
}

pub fn lock_out(name: Str) -> Reply { operator().delete("/people/{name}/token") }

pub fn new_token(name: Str) -> Text { operator().post("/people/{name}/token", "").text_at("token") }

// Adds the role "dba", which lasts up to 8 hours, and starts a shift. Returns the officer who did.
pub fn open_office() -> TestClient {
  olga = hire("olga", "officer")
  expect olga.post("/roles", `{"name":"dba","max_minutes":480}`).status() == 201
  expect olga.post("/shifts", `{"name":"day"}`).status() == 201
  olga
}

pub data Office {
  olga: TestClient,
  bo: TestClient,
  eve: TestClient,
  fay: TestClient,
  ann: TestClient,
  cy: TestClient,
  di: TestClient,
}

// Like `open_office`, with the role "logs" too, three approvers and three engineers.
pub fn staffed_office() -> Office {
  olga = open_office()
  expect olga.post("/roles", `{"name":"logs","max_minutes":480}`).status() == 201
  Office {
    olga,
    bo: hire("bo", "approver"),
    eve: hire("eve", "approver"),
    fay: hire("fay", "approver"),
    ann: hire("ann", "engineer"),
    cy: hire("cy", "engineer"),
    di: hire("di", "engineer"),
  }
}

pub const two_person: Str = `{"eligible":null,"approvers":null,"approvals_needed":2}`

// The lists are given as JSON.
pub fn set_policy(
  officer: TestClient,
  eligible: Str = "null",
  approvers: Str = "null",
  needed: Int = 1,
  role: Str = "dba",
) -> Reply {
  officer.post(
    "/roles/{role}/policies",
    "\{\"eligible\":{eligible},\"approvers\":{approvers},\"approvals_needed\":{needed}}",
  )
}

// Returns the request's id.
pub fn ask(client: TestClient, minutes: Int = 60, role: Str = "dba") -> Int {
  body = json.object().put("role", role).put("minutes", minutes).put("reason", "an outage")
  client.post("/requests", body.finish()).int_at("id")
}

pub fn offer(holder: TestClient, grant_id: Int, to: Str, minutes: Int = 60) -> Reply {
  body = json.object().put("to", to).put("minutes", minutes).put("reason", "a handover")
  holder.post("/grants/{grant_id}/pass-on", body.finish())
}

pub fn approve(client: TestClient, request_id: Int) -> Reply {
  client.post("/requests/{request_id}/approve", "")
}

// Has a grant passed on and approved, and returns the child's id.
pub fn delegate(holder: TestClient, grant_id: Int, to: Str, approver: TestClient) -> Int {
  approve(approver, offer(holder, grant_id, to).int_at("id")).int_at("id")
}

pub fn revoke(client: TestClient, grant_id: Int) -> Reply {
  client.post("/grants/{grant_id}/revoke", "")
}

pub fn shorten(client: TestClient, grant_id: Int, minutes: Int) -> Reply {
  client.post("/grants/{grant_id}/shorten", json.object().put("minutes", minutes).finish())
}

// Asks who held the role at that moment.
pub fn audit(officer: TestClient, at: Moment, role: Str = "dba") -> Reply {
  officer.get("/roles/{role}/holders?at={time.format(at)}")
}

// Maps each grant of each chain in an audit's answer. `describe` is given the path to the grant.
pub fn map_chains<T: Owned>(answer: Reply, describe: fn(Str) -> T) -> List<List<T>> {
  List.filled_by(answer.int_at("items.size"), i => {
    List.filled_by(answer.int_at("items.{i}.chain.size"), j => describe("items.{i}.chain.{j}"))
  })
}

pub fn chain_ids(answer: Reply) -> List<List<Int>> {
  map_chains(answer, grant => answer.int_at("{grant}.id"))
}

// A reply's status, and its code if it's a refusal that has one, as in "409 name_taken".
pub fn outcome(reply: Reply) -> Text {
  if not reply.body.contains(`"code":`) { return "{reply.status()}" }
  "{reply.status()} {reply.text_at("code")}"
}

// One field of each item in a list, as in "pending withdrawn".
pub fn column(list: Reply, field: Str) -> Text {
  List
    .filled_by(list.int_at("items.size"), i => list.json_at("items.{i}.{field}").replace(`"`, ""))
    .join(" ")
}

pub fn moment_at(reply: Reply, path: Str) -> Moment {
  time.parse(reply.text_at(path)) else panic("that field isn't a time")
}

// Runs `scene` while another transaction has taken `locks`, which it keeps for `time`. The scene
// begins 100 ms after that transaction.
pub fn while_locked<R: Owned>(locks: Sql, time: Duration, scene: fn() -> R) -> R {
  with db.Pool = db.new_pool(), db.Db = test_db.of_scene() {
    (_, result) = tasks.all(
      () => db.transaction_no_retry(tx => {
        // The database ends a transaction that's idle for 3 s.
        for _ in 0..time.seconds() {
          _ = tx.execute_and_count(db.unchecked(locks))
          _ = tasks.sleep(1s)
        }
      }),
      () => after(100ms, scene),
    )
    result
  }
}

// Runs `scene` while a slow change has the turn.
pub fn during_slow_change<R: Owned>(scene: fn() -> R, time: Duration = 10s) -> R {
  while_locked("select from clock for update", time, scene)
}

pub fn after<R: Owned>(delay: Duration, step: fn() -> R) -> R {
  _ = tasks.sleep(delay)
  step()
}

pub fn set_clock(to: Moment) { move_clock(to - Moment.from_ms(checkpoint().at)) }
