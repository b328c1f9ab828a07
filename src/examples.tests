// A working call of every route, for the tests that cover them all.
import server/scenarios { TestClient, served_routes }
import ./scene { approve, ask, hire, open_office, signed_in, with_server }

pub data Call { caller: Text, method: Text, path: Text, body: Text }

// A lock-out ends what Bo had, so each call of his is given a grant or a request of its own.
fn grant_of_bo() -> Int { approve(signed_in("cy"), ask(signed_in("bo"))).int_at("id") }

// A call that succeeds in the scene of `for_each_route`. A new route has to be added.
pub fn example(method: Str, pattern: Str) -> Call {
  (caller, id, body): (Str, Int, Str) = match "{method} {pattern}" {
    "POST /people" => ("operator", 0, `{"name":"eve","kind":"engineer"}`)
    "POST /people/:name/token" | "DELETE /people/:name/token" => ("operator", 0, `{}`)
    "POST /roles" => ("olga", 0, `{"name":"root","max_minutes":60}`)
    "POST /roles/:role/policies" =>
      ("olga", 0, `{"eligible":null,"approvers":null,"approvals_needed":1}`)
    "POST /shifts" => ("olga", 0, `{"name":"next"}`)
    "DELETE /shifts/:id" => ("olga", 2, `{}`)
    "POST /requests" => ("bo", 0, `{"role":"dba","minutes":60,"reason":"an outage"}`)
    "POST /grants/:id/pass-on" =>
      ("bo", grant_of_bo(), `{"to":"ann","minutes":60,"reason":"a handover"}`)
    "POST /grants/:id/revoke" => ("bo", grant_of_bo(), `{}`)
    "POST /grants/:id/shorten" => ("bo", grant_of_bo(), `{"minutes":30}`)
    "POST /requests/:id/withdraw" => ("bo", ask(signed_in("bo")), `{}`)
    "POST /requests/:id/approve" | "POST /requests/:id/refuse" =>
      ("bo", ask(signed_in("ann")), `{}`)
    else => if method == "GET" { ("olga", 1, `{}`) } else { panic("give an example of this route") }
  }

  path = pattern.replace(":id", "{id}").replace(":role", "dba").replace(":name", "bo")
  Call { caller, method, path, body }
}

// Gives `check` the method and the pattern of each route, apart from the health check.
pub fn for_each_route(check: fn(Str, Str)) {
  with_server(() => {
    _ = open_office().post("/shifts", `{"name":"later","starts_at":"2030-01-01T00:00:00Z"}`)
    _ = (hire("ann", "engineer"), hire("bo", "approver"), hire("cy", "approver"), grant_of_bo())

    routes = served_routes().filter(route => route.1 != "/healthz")
    expect routes.size == 24
    for (method, pattern) in routes { check(method, pattern) }
  })
}
