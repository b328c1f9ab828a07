// Once the operator has been told that a token is gone, it does nothing more on any route, however
// far its request had got.
import keys
import tasks
import server/db
import server/scenarios { Reply, served_routes, write }
import server/test_db
import ./scene {
  approve, ask, hire, lock_out, new_token, open_office, register, test_keys, with_server,
  with_token,
}

with scenarios
with Keys, keys.KeyChecks = test_keys()

data Call { caller: Text, method: Text, path: Text, body: Text }

// A call that succeeds in the scene of `for_each_call`. A new route has to be added.
fn example(method: Str, pattern: Str) -> Call {
  (caller, id, body): (Str, Int, Str) = match "{method} {pattern}" {
    "POST /roles" => ("olga", 0, `{"name":"root","max_minutes":60}`)
    "POST /shifts" => ("olga", 0, `{"name":"next"}`)
    "DELETE /shifts/:id" => ("olga", 2, `{}`)
    "POST /requests" => ("bo", 0, `{"role":"dba","minutes":60,"reason":"an outage"}`)
    "POST /grants/:id/pass-on" => ("bo", 1, `{"to":"ann","minutes":60,"reason":"a handover"}`)
    "POST /grants/:id/revoke" => ("bo", 2, `{}`)
    "POST /requests/:id/withdraw" => ("bo", 3, `{}`)
    "POST /requests/:id/approve" => ("bo", 4, `{}`)
    "POST /requests/:id/refuse" => ("bo", 5, `{}`)
    else => if method == "GET" { ("olga", 1, `{}`) } else { panic("give an example of this route") }
  }

  Call { caller, method, path: pattern.replace(":id", "{id}").replace(":role", "dba"), body }
}

// Gives `check` a call of each route that a person may use.
fn for_each_call(check: fn(Call)) {
  with_server(() => {
    (olga, ann) = (open_office(), hire("ann", "engineer"))
    (bo, cy) = (hire("bo", "approver"), hire("cy", "approver"))
    _ = olga.post("/shifts", `{"name":"later","starts_at":"2030-01-01T00:00:00Z"}`)
    _ = (approve(cy, ask(bo)), approve(cy, ask(bo)), ask(bo), ask(ann), ask(ann))

    routes = served_routes().filter(route => {
      route.1 != "/healthz" and (route.0 == "GET" or not route.1.starts_with("/people"))
    })

    expect routes.size == 18
    for (method, pattern) in routes { check(example(method, pattern)) }
  })
}

type Way = removed | replaced

fn end_token(name: Str, way: Way) {
  match way {
    :removed => expect lock_out(name).status() == 204
    :replaced => _ = new_token(name)
  }
}

fn everything_saved() -> List<List<Text?>> {
  test_db.rows("""
    select role::text from role union all select shift::text from shift
    union all select request::text from request union all select approval::text from approval
    union all select role_grant::text from role_grant order by 1
    """)
}

// Sends the call's headers, and its body only after `meanwhile`.
fn with_late_body(call: Call, meanwhile: fn()) -> Reply {
  head = "{call.method} {call.path} HTTP/1.1\r\nhost: localhost\r\n"
    + "authorization: Bearer {new_token(call.caller)}\r\n"
    + "content-type: application/json\r\ncontent-length: {call.body.size}\r\n\r\n"
  connection = "{call.method} {call.path}"
  expect write(connection, head, 100ms).all(reply => reply.end is :gave_up)
  meanwhile()
  replies = write(connection, call.body, 1s)
  expect replies.size == 1
  copy replies[0]
}

test "a token that ends before a request's body arrives can't read or change anything" {
  way = each(Way.all)
  for_each_call(call => {
    before = everything_saved()
    expect with_late_body(call, () => end_token(call.caller, way)).status() == 401
    expect everything_saved() == before
    expect with_late_body(call, () => ()).status() < 300
  })
}

// Sends the call while another change has the turn, and keeps it waiting until after `meanwhile`.
fn behind_another_change(call: Call, meanwhile: fn()) -> Reply {
  client = with_token(call.caller, new_token(call.caller))
  with db.Pool = db.new_pool(), db.Db = test_db.of_scene() {
    (_, reply) = tasks.all(
      () => db.transaction_no_retry(tx => {
        _ = tx.execute_and_count(db.unchecked("select from clock for update"))
        _ = tasks.sleep(1s)
        meanwhile()
      }),
      () => {
        _ = tasks.sleep(500ms)
        client.call(call.method, call.path, call.body)
      },
    )
    reply
  }
}

test "a token that ends while a change waits for its turn can't make that change" {
  way = each(Way.all)
  for_each_call(call => if call.method != "GET" {
    before = everything_saved()
    expect behind_another_change(call, () => end_token(call.caller, way)).status() == 401
    expect everything_saved() == before
    expect behind_another_change(call, () => ()).status() < 300
  })
}
