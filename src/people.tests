import keys
import server/scenarios { anonymous, wait, write }
import ./scene {
  ask, hire, open_office, operator, outcome, register, test_keys, with_server, with_token,
}

with scenarios
with Keys, keys.KeyChecks = test_keys()

test "the operator adds a person once, under a plain name" {
  with_server(() => {
    expect register("ann", "engineer").body == `{"name":"ann","kind":"engineer"}`
    expect outcome(register("ann", "officer")) == "409 name_taken"
    expect register("Ann", "engineer").status() == 400
    expect register("bo", "operator").status() == 400
  })
}

test "a stranger adds nobody" {
  with_server(() => {
    body = `{"name":"eve","kind":"officer"}`
    expect anonymous().post("/people", body).status() == 401
    expect with_token("eve", "a guess at the operator's token").post("/people", body).status()
      == 401
  })
}

test "a token works until it's replaced or removed" {
  with_server(() => {
    ann = hire("ann", "engineer")
    expect ann.get("/people").json_at("items")
      == `[{"name":"ann","kind":"engineer","locked_out":false}]`

    renewed = with_token("ann", operator().post("/people/ann/token", "").text_at("token"))
    expect ann.get("/people").status() == 401 and renewed.get("/people").status() == 200

    expect operator().delete("/people/ann/token").status() == 204
    expect renewed.get("/people").status() == 401
    expect operator().post("/people/nobody/token", "").status() == 404
  })
}

test "only the operator manages people, and does nothing else" {
  with_server(() => {
    for kind in ["engineer", "approver", "officer"] {
      person = hire(kind, kind)
      expect person.post("/people", `{"name":"eve","kind":"approver"}`).status() == 403
      expect person.post("/people/engineer/token", "").status() == 403
      expect person.delete("/people/engineer/token").status() == 403
    }

    expect operator().get("/people").status() == 403
  })
}

test "a request can't be held open to use a token long after it's removed" {
  with_server(() => {
    olga = open_office()
    _ = register("eve", "engineer")
    token = operator().post("/people/eve/token", "").text_at("token")
    body = `{"role":"dba","minutes":60,"reason":"an outage"}`
    head = "POST /requests HTTP/1.1\r\nhost: localhost\r\nauthorization: Bearer {token}\r\n"
      + "content-type: application/json\r\ncontent-length: {body.size}\r\n\r\n"
    _ = write("eve", head, 1s)
    expect operator().delete("/people/eve/token").status() == 204

    wait(15s)
    _ = write("eve", body, 1s)
    expect olga.get("/requests").int_at("items.size") == 0
  })
}

test "an approver who's locked out can't finish an approval that they had begun to send" {
  with_server(() => {
    (olga, request_id) = (open_office(), ask(hire("ann", "engineer")))
    _ = register("eve", "approver")
    token = operator().post("/people/eve/token", "").text_at("token")
    head = "POST /requests/{request_id}/approve HTTP/1.1\r\nhost: localhost\r\n"
      + "authorization: Bearer {token}\r\ncontent-length: 2\r\n\r\n"
    _ = write("eve", head, 100ms)
    expect operator().delete("/people/eve/token").status() == 204

    replies = write("eve", `{}`, 1s)
    expect olga.get("/grants").int_at("items.size") == 0
    expect replies.map(reply => reply.status()) == [401]
  })
}
