// Who may call each route. A new route fails this test until it's listed.
import keys
import server/scenarios { anonymous, served_routes }
import ./scene { hire, operator, test_keys, with_server }

with scenarios
with Keys, keys.KeyChecks = test_keys()

// This is written from README.md's table, and not from the handlers.
fn allowed(route: Str) -> Str {
  match route {
    "POST /people" | "POST /people/:name/token" | "DELETE /people/:name/token" => "operator"
    "POST /roles" | "POST /shifts" | "DELETE /shifts/:id" | "GET /roles/:role/holders" => "officer"
    "POST /requests/:id/approve" | "POST /requests/:id/refuse" => "approver"
    "POST /requests" | "POST /requests/:id/withdraw" | "POST /grants/:id/pass-on" =>
      "engineer approver"
    "GET /people" | "GET /roles" | "GET /shifts" | "GET /shifts/current" | "GET /requests"
      | "GET /requests/:id" | "GET /grants" | "GET /grants/:id" | "POST /grants/:id/revoke" =>
        "engineer approver officer"
    else => panic("say who may call this route")
  }
}

test "each route lets in just the kinds of caller that it's for, and nobody who's locked out" {
  with_server(() => {
    kinds = ["engineer", "approver", "officer"]
    callers = kinds.map(kind => hire(kind, kind)) + [operator()]
    strangers = kinds.map(kind => hire("former-{kind}", kind)) + [anonymous()]
    for kind in kinds {
      expect operator().delete("/people/former-{kind}/token").status() == 204
    }

    routes = served_routes().filter(route => route.1 != "/healthz")
    expect routes.size == 21
    for (method, pattern) in routes {
      path = pattern.replace(":id", "1").replace(":name", "nobody").replace(":role", "dba")
      admitted = callers.filter(caller => caller.call(method, path, "").status() != 403)
      expect admitted.map(caller => caller.name).join(" ") == allowed("{method} {pattern}")
      for stranger in strangers { expect stranger.call(method, path, "").status() == 401 }
    }
  })
}
