// Once the operator has been told that a token is gone, it does nothing more on any route, however
// far its request had got.
import keys
import tasks
import server/scenarios { Reply, write }
import server/test_db
import ./examples { Call, example, for_each_route }
import ./scene { after, during_slow_change, lock_out, new_token, signed_in, test_keys }

with scenarios
with Keys, keys.KeyChecks = test_keys()

// The operator's token is a setting, which can't end.
fn for_each_route_of_people(check: fn(Str, Str)) {
  for_each_route((method, pattern) => {
    if method == "GET" or not pattern.starts_with("/people") { check(method, pattern) }
  })
}

type Way = removed | replaced

fn end_token(name: Str, way: Way) {
  match way {
    :removed => expect lock_out(name).status() == 204
    :replaced => _ = new_token(name)
  }
}

// All that people have saved, and not what a lock-out did. The database only lets a request be
// closed and a grant be revoked or shortened, so who did that stands for the rest of the row.
fn saved_by_people() -> List<List<Text?>> {
  test_db.rows("""
    select role::text from role union all select shift::text from shift
    union all select approval::text from approval union all select policy::text from policy
    union all select (id, nullif(closed_by, '(operator)'))::text from request
    union all select (id, holder, shortened_by, nullif(revoked_by, '(operator)'))::text
      from role_grant
    order by 1
    """)
}

// Sends the call's headers, and its body only after `meanwhile`.
fn with_late_body(call: Call, meanwhile: fn()) -> Reply {
  head = "{call.method} {call.path} HTTP/1.1\r\nhost: localhost\r\n"
    + "authorization: Bearer {new_token(call.caller)}\r\n"
    + "content-type: application/json\r\ncontent-length: {call.body.size}\r\n\r\n"
  connection = "{call.method} {call.path}"
  expect write(connection, head, 100ms).all(reply => reply.end is :gave_up)
  meanwhile()
  replies = write(connection, call.body, 1s)
  expect replies.size == 1
  copy replies[0]
}

test "a token that ends before a request's body arrives can't read or change anything" {
  way = each(Way.all)
  for_each_route_of_people((method, pattern) => {
    call = example(method, pattern)
    before = saved_by_people()
    expect with_late_body(call, () => end_token(call.caller, way)).status() == 401
    expect saved_by_people() == before
    expect with_late_body(example(method, pattern), () => ()).status() < 300
  })
}

// Another change has the turn for 2 s. The call is sent after 400 ms, and `meanwhile` runs at
// `start`.
fn while_queued(call: Call, start: Duration, meanwhile: fn()) -> Reply {
  client = signed_in(call.caller)
  (reply, _) = during_slow_change(time: 2s, () => {
    tasks.all(
      () => after(400ms, () => client.call(call.method, call.path, call.body)),
      () => after(start, meanwhile),
    )
  })

  reply
}

test "a token that ends while a change waits for its turn can't make that change" {
  // A lock-out waits for a turn too. It joins the queue first, and is saved after the call signs
  // in.
  (way, start) = each<(Way, Duration)>((:removed, 150ms), (:replaced, 900ms))
  for_each_route_of_people((method, pattern) => if method != "GET" {
    call = example(method, pattern)
    before = saved_by_people()
    expect while_queued(call, start, () => end_token(call.caller, way)).status() == 401
    expect saved_by_people() == before
    expect while_queued(example(method, pattern), start, () => ()).status() < 300
  })
}
