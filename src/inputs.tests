// Input that a route would ignore is refused.
import keys
import server/scenarios { Reply, anonymous, close, write }
import server/test_db
import ./examples { example, for_each_route }
import ./scene {
  Office, approve, ask, hire, moment_at, new_token, open_office, operator_token, set_policy,
  signed_in, staffed_office, test_keys, with_server, with_token,
}

with scenarios
with Keys, keys.KeyChecks = test_keys()

test "a misspelled or empty filter is refused, and doesn't list everyone's" {
  with_server(() => {
    (olga, ann, bo) = (open_office(), hire("ann", "engineer"), hire("bo", "approver"))
    _ = approve(bo, ask(ann))
    misspelled = olga.get("/grants?holdr=cy&role=dba&state=active")
    expect misspelled.status() == 400 and misspelled.text_at("error").contains("holdr")
    expect olga.get("/roles/dba/holders?time=2020-01-01T00:00:00Z").status() == 400
    expect olga.get("/requests?state=").status() == 400

    expect olga.get("/grants?holder=cy&limit=1").status() == 200
    expect olga.get("/healthz?probe=1").status() == 200
    expect anonymous().get("/grants?holdr=cy").status() == 401
  })
}

test "an approver who tries to shorten a grant is refused, and doesn't give all of it" {
  with_server(() => {
    (_, ann, bo) = (open_office(), hire("ann", "engineer"), hire("bo", "approver"))
    path = "/requests/{ask(ann, minutes: 60)}"
    expect bo.post("{path}/approve", `{"minutes":5}`).status() == 400
    expect bo.post("{path}/approve?minutes=5", "").status() == 400
    expect bo.post("{path}/refuse", `{"reason":"no"}`).status() == 400
    expect bo.get(path).text_at("state") == "pending"

    grant = bo.post("{path}/approve", `{}`)
    expect grant.status() == 201
    expect moment_at(grant, "ends_at") - moment_at(grant, "starts_at") == 60m
  })
}

test "an unknown parameter is refused ahead of a 403 or a 404, and an empty cursor isn't" {
  with_server(() => {
    Office { olga, bo, ann, .. } = staffed_office()
    _ = ask(ann)
    for client in [ann, bo] {
      expect client.post("/requests/999/approve?x=1", "").status() == 400
    }

    expect approve(ann, 999).status() == 403 and approve(bo, 999).status() == 404

    page = olga.get("/requests?after=")
    expect page.int_at("items.size") == 1 and page.body == olga.get("/requests").body
  })
}

// ## Every route

fn everything_saved() -> List<List<Text?>> {
  test_db.rows("""
    select person::text from person union all select role::text from role
    union all select shift::text from shift union all select request::text from request
    union all select role_grant::text from role_grant
    union all select policy::text from policy order by 1
    """)
}

// Those that some route takes, those that are in a path or a body, and near misses.
const names: List<Text> = [
  "limit", "after", "holder", "role", "state", "at", "id", "name", "minutes", "Limit", "states",
  "x",
]

// No parameter can have this value, so a route that doesn't refuse it has ignored it.
const nonsense: Str = "no%20such%20thing"

test "no route ignores a query parameter" {
  set_time_limit(120s)
  for_each_route((method, pattern) => {
    call = example(method, pattern)
    (client, before) = (signed_in(call.caller), everything_saved())
    for name in names {
      refusal = client.call(method, "{call.path}?{name}={nonsense}", call.body)
      expect refusal.status() == 400 and refusal.text_at("error").contains(name)
    }

    for query in [
      "x",
      "x=",
      "=1",
      "limit=1&x=1",
      "%6Cimit={nonsense}",
      "limit=1&limit=2",
      "%FF%00",
    ] {
      expect client.call(method, "{call.path}?{query}", call.body).status() == 400
    }

    expect anonymous().call(method, "{call.path}?x=1", call.body).status() == 401
    expect everything_saved() == before
    expect client.call(method, "{call.path}?", call.body).status() < 300
  })
}

test "no route ignores a body, or a part of one" {
  for_each_route((method, pattern) => {
    call = example(method, pattern)
    (client, before) = (signed_in(call.caller), everything_saved())
    with_extra = call.body.replace(`{"`, `{"x":1,"`).replace(`{}`, `{"x":null}`)
    for body in [with_extra, call.body + `{"x":1}`, "[]", "null", "5", " ", "minutes=5"] {
      expect client.call(method, call.path, body).status() == 400
      expect anonymous().call(method, call.path, body).status() == 401
    }

    expect client.call(method, call.path, " ".repeat(65_537)).status() == 413
    expect everything_saved() == before
    expect client.call(method, call.path, call.body + "\n").status() < 300
  })
}

// This is from README.md.
test "each list still takes all of its parameters" {
  with_server(() => {
    (olga, ann, bo) = (open_office(), hire("ann", "engineer"), hire("bo", "approver"))
    _ = olga.post("/roles", `{"name":"root","max_minutes":60}`)
    _ = olga.post("/shifts", `{"name":"next"}`)
    _ = (set_policy(olga), set_policy(olga), approve(bo, ask(ann)))
    at = approve(bo, ask(ann)).text_at("starts_at")
    for list in [
      "/people?",
      "/roles?",
      "/roles/dba/policies?",
      "/shifts?",
      "/requests?state=approved&",
      "/grants?holder=ann&role=dba&state=active&",
      "/roles/dba/holders?at={at}&",
    ] {
      first = olga.get("{list}limit=1")
      second = olga.get("{list}limit=1&after={first.text_at("next")}")
      expect second.int_at("items.size") == 1 and second.json_at("items") != first.json_at("items")
      expect olga.call("HEAD", "{list}limit=1", "").status() == 200
    }
  })
}

// ## Large bodies

// Sends the body in chunks of `size` bytes, with no content-length.
fn in_chunks(token: Str, method: Str, path: Str, body: Str, size: Int = 100_000) -> Reply {
  var sent = "{method} {path} HTTP/1.1\r\nhost: localhost\r\nauthorization: Bearer {token}\r\n"
    + "content-type: application/json\r\ntransfer-encoding: chunked\r\n\r\n"
  for chunk in body.bytes.chunks(size) {
    sent.add("{chunk.size.to_radix(16, 1)}\r\n{chunk.utf8_lossy()}\r\n")
  }

  replies = write("chunks", sent + "0\r\n\r\n", 1s)
  close("chunks")
  expect replies.size == 1
  copy replies[0]
}

test "a chunked body that's too large gets 413, and one that just fits is read" {
  with_server(() => {
    (olga, bo) = (open_office(), hire("bo", "approver"))
    _ = approve(bo, ask(hire("ann", "engineer")))
    ann = new_token("ann")
    for size in [65_537, 70_000] {
      spaces = " ".repeat(size)
      expect in_chunks(ann, "POST", "/requests", spaces).status() == 413
      expect in_chunks(ann, "POST", "/grants/1/revoke", spaces).status() == 413
      expect in_chunks(ann, "GET", "/grants", spaces).status() == 413
      expect in_chunks(operator_token, "POST", "/people", spaces).status() == 413
      expect in_chunks("the token of a stranger", "POST", "/requests", spaces).status() == 401
    }

    expect olga.get("/grants/1").text_at("state") == "active"
    padded = `{"role":"dba","minutes":60,"reason":"an outage"}`.pad_end(65_536)
    expect in_chunks(ann, "POST", "/requests", padded).status() == 201
  })
}

test "every route answers a body alike, whether or not it comes in chunks" {
  set_time_limit(120s)
  chunk_size = each(4096, 65_536, 1_000_000)
  for_each_route((method, pattern) => {
    call = example(method, pattern)
    token: Text = if call.caller == "operator" { operator_token } else { new_token(call.caller) }
    before = everything_saved()
    for body in [call.body.pad_end(65_537), call.body.pad_end(140_000), "[]".pad_end(65_536)] {
      for sender in [token, "the token of a stranger"] {
        whole = with_token(call.caller, sender).call(method, call.path, body)
        chunked = in_chunks(sender, method, call.path, body, chunk_size)
        expect chunked.status() == whole.status() and chunked.body == whole.body
        expect chunked.status()
          == if sender != token { 401 } else if body.size > 65_536 { 413 } else { 400 }
      }
    }

    expect everything_saved() == before
    expect in_chunks(token, method, call.path, call.body.pad_end(65_536), chunk_size).status() < 300
  })
}

test "a chunked body that's broken or never ends isn't taken for one that's too large" {
  (sent, status) = each<(Str, Int)>(("2\r\n\{}\r\nzz\r\n", 400), ("2\r\n\{}\r\n", 408))
  with_server(() => {
    head = "POST /people HTTP/1.1\r\nhost: localhost\r\nauthorization: Bearer {operator_token}\r\n"
      + "transfer-encoding: chunked\r\n\r\n"
    expect write("chunks", head + sent, 70s).map(reply => reply.status()) == [status]
  })
}
