// Once the operator has been told that a token is gone, it does nothing more on any route, however
// far its request had got.
import keys
import tasks
import server/db
import server/scenarios { Reply, TestClient, served_routes, write }
import server/test_db
import ./scene {
  approve, ask, hire, lock_out, new_token, open_office, register, test_keys, with_server,
  with_token,
}

with scenarios
with Keys, keys.KeyChecks = test_keys()

data Call { caller: Text, method: Text, path: Text, body: Text }

fn signed_in(name: Str) -> TestClient { with_token(name, new_token(name)) }

// A lock-out ends what Bo had, so each call of his is given a grant or a request of its own.
fn grant_of_bo() -> Int { approve(signed_in("cy"), ask(signed_in("bo"))).int_at("id") }

// A call that succeeds in the scene of `for_each_route`. A new route has to be added.
fn example(method: Str, pattern: Str) -> Call {
  (caller, id, body): (Str, Int, Str) = match "{method} {pattern}" {
    "POST /roles" => ("olga", 0, `{"name":"root","max_minutes":60}`)
    "POST /shifts" => ("olga", 0, `{"name":"next"}`)
    "DELETE /shifts/:id" => ("olga", 2, `{}`)
    "POST /requests" => ("bo", 0, `{"role":"dba","minutes":60,"reason":"an outage"}`)
    "POST /grants/:id/pass-on" =>
      ("bo", grant_of_bo(), `{"to":"ann","minutes":60,"reason":"a handover"}`)
    "POST /grants/:id/revoke" => ("bo", grant_of_bo(), `{}`)
    "POST /requests/:id/withdraw" => ("bo", ask(signed_in("bo")), `{}`)
    "POST /requests/:id/approve" | "POST /requests/:id/refuse" =>
      ("bo", ask(signed_in("ann")), `{}`)
    else => if method == "GET" { ("olga", 1, `{}`) } else { panic("give an example of this route") }
  }

  Call { caller, method, path: pattern.replace(":id", "{id}").replace(":role", "dba"), body }
}

// Gives `check` the method and the pattern of each route that a person may use.
fn for_each_route(check: fn(Str, Str)) {
  with_server(() => {
    _ = open_office().post("/shifts", `{"name":"later","starts_at":"2030-01-01T00:00:00Z"}`)
    _ = (hire("ann", "engineer"), hire("bo", "approver"), hire("cy", "approver"), grant_of_bo())

    routes = served_routes().filter(route => {
      route.1 != "/healthz" and (route.0 == "GET" or not route.1.starts_with("/people"))
    })

    expect routes.size == 18
    for (method, pattern) in routes { check(method, pattern) }
  })
}

type Way = removed | replaced

fn end_token(name: Str, way: Way) {
  match way {
    :removed => expect lock_out(name).status() == 204
    :replaced => _ = new_token(name)
  }
}

// All that people have saved, and not what a lock-out did. The database only lets a request be
// closed and a grant be revoked, so who did that stands for the rest of the row.
fn saved_by_people() -> List<List<Text?>> {
  test_db.rows("""
    select role::text from role union all select shift::text from shift
    union all select approval::text from approval
    union all select (id, nullif(closed_by, '(operator)'))::text from request
    union all select (id, holder, nullif(revoked_by, '(operator)'))::text from role_grant
    order by 1
    """)
}

// Sends the call's headers, and its body only after `meanwhile`.
fn with_late_body(call: Call, meanwhile: fn()) -> Reply {
  head = "{call.method} {call.path} HTTP/1.1\r\nhost: localhost\r\n"
    + "authorization: Bearer {new_token(call.caller)}\r\n"
    + "content-type: application/json\r\ncontent-length: {call.body.size}\r\n\r\n"
  connection = "{call.method} {call.path}"
  expect write(connection, head, 100ms).all(reply => reply.end is :gave_up)
  meanwhile()
  replies = write(connection, call.body, 1s)
  expect replies.size == 1
  copy replies[0]
}

test "a token that ends before a request's body arrives can't read or change anything" {
  way = each(Way.all)
  for_each_route((method, pattern) => {
    call = example(method, pattern)
    before = saved_by_people()
    expect with_late_body(call, () => end_token(call.caller, way)).status() == 401
    expect saved_by_people() == before
    expect with_late_body(example(method, pattern), () => ()).status() < 300
  })
}

// Another change has the turn for 2 s. The call is sent after 500 ms, and `meanwhile` runs at
// `start`.
fn behind_another_change(call: Call, start: Duration, meanwhile: fn()) -> Reply {
  client = signed_in(call.caller)
  with db.Pool = db.new_pool(), db.Db = test_db.of_scene() {
    (_, reply, _) = tasks.all(
      () => db.transaction_no_retry(tx => {
        _ = tx.execute_and_count(db.unchecked("select from clock for update"))
        _ = tasks.sleep(2s)
      }),
      () => {
        _ = tasks.sleep(500ms)
        client.call(call.method, call.path, call.body)
      },
      () => {
        _ = tasks.sleep(start)
        meanwhile()
      },
    )
    reply
  }
}

test "a token that ends while a change waits for its turn can't make that change" {
  // A lock-out waits for a turn too. It joins the queue first, and is saved after the call signs
  // in.
  (way, start) = each<(Way, Duration)>((:removed, 250ms), (:replaced, 1s))
  for_each_route((method, pattern) => if method != "GET" {
    call = example(method, pattern)
    before = saved_by_people()
    expect behind_another_change(call, start, () => end_token(call.caller, way)).status() == 401
    expect saved_by_people() == before
    expect behind_another_change(example(method, pattern), start, () => ()).status() < 300
  })
}
