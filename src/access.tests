// Who may call each route, and what they can learn from it.
import keys
import server/scenarios { anonymous, served_routes }
import server/two_worlds
import ./scene {
  approve, ask, hire, offer, open_office, operator, revoke, shorten, test_keys, with_server,
}

with scenarios
with Keys, keys.KeyChecks = test_keys()

// This is from the table in README.md, and not from the handlers. A new route has to be added.
fn allowed(route: Str) -> Str {
  match route {
    "POST /people" | "POST /people/:name/token" | "DELETE /people/:name/token" => "operator"
    "POST /roles" | "POST /roles/:role/policies" | "POST /shifts" | "DELETE /shifts/:id"
      | "GET /roles/:role/holders" => "officer"
    "POST /requests/:id/approve" | "POST /requests/:id/refuse" => "approver"
    "POST /requests" | "POST /requests/:id/withdraw" | "POST /grants/:id/pass-on" =>
      "engineer approver"
    "GET /people" | "GET /roles" | "GET /shifts" | "GET /shifts/current" | "GET /requests"
      | "GET /requests/:id" | "GET /grants" | "GET /grants/:id" | "POST /grants/:id/revoke"
      | "POST /grants/:id/shorten" | "GET /roles/:role/policies" => "engineer approver officer"
    else => panic("say who may call this route")
  }
}

test "each route lets in just the kinds of caller that it's for, and nobody who's locked out" {
  with_server(() => {
    kinds = ["engineer", "approver", "officer"]
    callers = kinds.map(kind => hire(kind, kind)) + [operator()]
    strangers = kinds.map(kind => hire("former-{kind}", kind)) + [anonymous()]
    for kind in kinds {
      expect operator().delete("/people/former-{kind}/token").status() == 204
    }

    routes = served_routes().filter(route => route.1 != "/healthz")
    expect routes.size == 24
    for (method, pattern) in routes {
      path = pattern.replace(":id", "1").replace(":name", "nobody").replace(":role", "dba")
      admitted = callers.filter(caller => caller.call(method, path, "").status() != 403)
      expect admitted.map(caller => caller.name).join(" ") == allowed("{method} {pattern}")
      for stranger in strangers { expect stranger.call(method, path, "").status() == 401 }
    }
  })
}

// Ids are counted, so others can tell that a request was made, though nothing about it.
test "an engineer learns nothing of a colleague's requests and grants, and nor does the operator" {
  set_time_limit(120s)
  two_worlds.run(with_server, worlds => {
    (olga, bo) = (open_office(), hire("bo", "approver"))
    (ann, eve, _) = (hire("ann", "engineer"), hire("eve", "engineer"), hire("cy", "engineer"))
    _ = olga.post("/roles", `{"name":"root","max_minutes":60}`)
    _ = offer(eve, approve(bo, ask(eve)).int_at("id"), "ann")
    outsiders = [eve, operator(), anonymous()]

    asked = worlds.secretly_either(
      owner: ann,
      outsiders: outsiders,
      () => ann.post("/requests", `{"role":"dba","minutes":480,"reason":"an outage"}`),
      () => ann.post("/requests", `{"role":"root","minutes":30,"reason":"a break-in"}`),
    )
    grant_id = approve(bo, asked.int_at("id")).int_at("id")
    offered = offer(ann, grant_id, "cy").int_at("id")
    _ = worlds.secretly(owner: ann, outsiders: outsiders, () => approve(bo, offered))
    _ = worlds.secretly(owner: ann, outsiders: outsiders, () => shorten(ann, grant_id, 20))
    _ = worlds.secretly(owner: ann, outsiders: outsiders, () => revoke(olga, grant_id))

    for id in [asked.int_at("id"), offered] { _ = eve.post("/requests/{id}/withdraw", "") }
    for id in [grant_id, grant_id + 1] {
      _ = (revoke(eve, id), shorten(eve, id, 25), offer(eve, id, "cy"))
    }

    worlds.also_get([
      "/grants?holder=ann",
      "/grants?role=root",
      "/grants?state=revoked&limit=1",
      "/requests?state=approved&limit=1",
    ])
  })
}
