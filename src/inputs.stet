// Refuses input that a route would ignore. The library only reads what a handler asks for, so a
// misspelled filter would match everything.
import error
import json { Json }
import url
import server/http
import ./callers { Account }

pub const max_body = 65_536

data Takes { parameters: List<Str> = [], has_body: Bool = false }

// What each route's handler reads. One that isn't listed takes nothing.
fn takes(route: Str) -> Takes {
  match route {
    "GET /people" | "GET /roles" | "GET /roles/:role/policies" | "GET /shifts" => Takes {
      parameters: ["limit", "after"],
    }
    "GET /requests" => Takes { parameters: ["limit", "after", "state"] }
    "GET /grants" => Takes { parameters: ["limit", "after", "holder", "role", "state"] }
    "GET /roles/:role/holders" => Takes { parameters: ["limit", "after", "at"] }
    "POST /people" | "POST /roles" | "POST /roles/:role/policies" | "POST /shifts"
      | "POST /requests" | "POST /grants/:id/pass-on" | "POST /grants/:id/shorten" => Takes {
        has_body: true,
      }
    else => Takes {}
  }
}

data NoFields is Json {}

// The library itself refuses an unknown field in a body that's read.
fn refuse_unread(taken: Takes, query: Str, body: [u8]) {
  for parameter in url.parse_query(query) {
    if not taken.parameters.has(parameter.name) {
      fail error.with_field(error.bad_request("isn't a parameter of this route"), parameter.name)
    }
  }

  if taken.has_body or body.is_empty() { return }
  _ = json.decode_strict<NoFields>(body) catch _ {
    fail error.bad_request("this route takes no body")
  }
}

// Every request goes through this, apart from the health check. A stranger still gets 401.
pub data NothingIgnored {}

pub NothingIgnored is http.Order<Account> {
  fn answer(
    self,
    edit arrived: http.Arrived<Account>,
    steps: http.OrderSteps<Account>,
  ) -> http.Response {
    arrived.require_path()
    route = arrived.require_route()
    arrived.require_caller()
    arrived.read_body(steps, max_body)

    // That only refuses a body that states its size. One in chunks is dropped at the limit instead.
    body = arrived.body() catch _ { fail error.new(413, "the request is too large") }

    method: Str = if route.method == "HEAD" { "GET" } else { route.method }
    (_, query) = arrived.request().target().cut('?')
    refuse_unread(takes("{method} {arrived.pattern(route)}"), query else "", body)
    arrived.run(steps, route)
  }
}
