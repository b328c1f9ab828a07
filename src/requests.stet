// Requests for roles. Each is closed once, when it's approved, refused or withdrawn.
import error
import json { Json }
import sql { Row }
import server/db { Page, Tx }
import server/http { Created }
import server/owned
import server/row
import server/row_ids { Id }
import server/verbs { Verbs }
import ./access { Approver, Engineer, Person, Requests, Roles }
import ./clock { Turn }
import ./names { Name }
import ./roles { Minutes, Role }

pub fn add_routes(edit router: http.Router<Text>) {
  router.change("POST /requests", request_role)
  router.query("GET /requests", list_requests)
  router.query("GET /requests/:id", show_request)
  router.change("POST /requests/:id/refuse", refuse)
  router.change("POST /requests/:id/withdraw", withdraw)
}

pub type State = pending | approved | refused | withdrawn
pub State is Json
pub State is Row

pub type Reason = Text
  where not it.is_blank() and it.char_count() <= 1000, "must be 1 to 1000 characters, and not blank"

pub data Request is Row {
  id: Id<Requests>,
  role: Text,
  requester: Text,
  minutes: Minutes,
  reason: Text,
  requested_at: Moment,
  state: State,
  closed_by: Text?,
  closed_at: Moment?,
}

pub Request is Json { writes_null = true }

// ## Asking

data NewRequest is Json { role: Name, minutes: Minutes, reason: Reason }

fn request_role(engineer: Engineer, edit tx: Tx, new: NewRequest) -> Created<Request> {
  turn = clock.take_turn(edit tx)
  role = error.check_field(
    "role",
    tx.find<Role>(access.roles(engineer.person), Id<Roles>(new.role)),
    "isn't a role",
  )
  if new.minutes > role.max_minutes {
    fail error.bad_request("that role lasts at most {role.max_minutes} minutes", code: "too_long")
  }

  Created(row.required(tx.execute_one<Request>("""
    insert into {access.own_requests(engineer, turn)} (role, requester, minutes, reason, requested_at)
    values ({new.role}, {engineer.person.name}, {new.minutes}, {new.reason}, {turn.now})
    returning *
    """)))
}

// ## Looking

data Filter is http.Query { state: State? = none }

fn list_requests(
  person: Person,
  edit tx: Tx,
  filter: Filter,
  paging: owned.Wanted<100>,
) -> Page<Request> {
  var rows = access.visible_requests(person)
  if filter.state is some(state) { rows = rows.where("state = {state}") }
  tx.page<Request>(rows, "id desc", paging.page())
}

fn show_request(person: Person, edit tx: Tx, id: Int) -> Request {
  error.found(tx.find<Request>(access.visible_requests(person), id))
}

// ## Closing

fn refuse(approver: Approver, edit tx: Tx, id: Int) -> Request {
  turn = clock.take_turn(edit tx)
  close(edit tx, turn, access.requests_to_decide(approver, turn), id, approver.person, :refused)
}

fn withdraw(engineer: Engineer, edit tx: Tx, id: Int) -> Request {
  turn = clock.take_turn(edit tx)
  close(edit tx, turn, access.own_requests(engineer, turn), id, engineer.person, :withdrawn)
}

// Closes one of `requests`, and returns it as it then is. It fails unless that was pending.
pub fn close(
  edit tx: Tx,
  turn: Turn,
  requests: sql.Writable<Requests, sql.Everyone>,
  id: Int,
  by: Person,
  state: State,
) -> Request {
  pending = error.found(tx.find<Request>(requests, id))
  if pending.state != :pending {
    fail error.conflict("that request is already {pending.state}", code: "already_closed")
  }

  closed = Request { ..copy pending, state, closed_by: by.name, closed_at: turn.now }
  tx.save(requests, pending, closed)
  closed
}
