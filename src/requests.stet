// Requests to get a role, or to pass one on. Each is closed once, when it's approved, refused or
// withdrawn.
import error
import format
import json { Json }
import sql { Row }
import server/db { Page, Tx }
import server/http { Attempt, Created }
import server/owned
import server/row
import server/row_ids { Id }
import server/verbs { Verbs }
import ./access { Requests, Roles }
import ./callers { Account, Approver, Engineer, Kind, Person }
import ./clock { Turn }
import ./grants
import ./names { Name }
import ./people
import ./policies { Policy }
import ./queues
import ./roles { Minutes, Role }
import ./shifts { Shift }
import ./tally

pub fn add_routes(edit router: http.Router<Account>) {
  queues.add_change(edit router, "POST /requests", request_role)
  queues.add_change(edit router, "POST /grants/:id/pass-on", pass_on)
  router.read("GET /requests", list_requests)
  router.read("GET /requests/:id", show_request)
  queues.add_change(edit router, "POST /requests/:id/refuse", refuse_request)
  queues.add_change(edit router, "POST /requests/:id/withdraw", withdraw_request)
}

// A request to pass a grant on lapses if that ends first.
pub type State = pending | approved | refused | withdrawn | lapsed
pub State is Json
pub State is Row

pub type Reason = Text
  where not it.is_blank() and it.char_count() <= 1000, "must be 1 to 1000 characters, and not blank"

pub data Request is Row {
  id: Id<Requests>,
  role: Text,
  requester: Text,
  recipient: Text,  // the requester, unless they're passing on the grant `parent_id`
  parent_id: Int?,
  minutes: Minutes,
  reason: Text,
  requested_at: Moment,
  state: State,
  closed_by: Text?,
  closed_at: Moment?,
}

pub Request is Json { writes_null = true }

// Marks the requests that have lapsed, which isn't stored, since a grant can end with no write.
fn as_of(requests: sql.Rows<Requests>, now: Moment) -> sql.Rows<Request> {
  """
    select request.id, role, requester, recipient, parent_id, minutes, reason, requested_at,
      case when state = 'pending' and parent.ends_at <= {now} then 'lapsed' else state end as state,
      closed_by, closed_at
    from {requests} left join {access.grant_ends()} parent on parent.id = request.parent_id
    """
}

pub fn parent_ended() -> clock.TooLate {
  clock.too_late("the grant to be passed on has ended", code: "parent_ended")
}

data Approval is Json { by: Text, at: Moment, counts: Bool }

// What a caller is shown of a request.
pub data RequestView {
  request: format.Flat<Request>,
  approvals: List<Approval>,
  approvals_left: Int?,
}

pub RequestView is Json { writes_null = true }
pub RequestView is row_ids.Searchable { skip approvals }

fn views(edit tx: Tx, person: Person, requests: [Request], now: Moment) -> List<RequestView> {
  given = tally.given_to(edit tx, person, requests.map(request => request.id.value))
    .group_by(each => each.request_id)

  // These only matter to a request that's pending.
  var in_force = Map<Text, Policy>(), shift: Shift? = none
  pending = requests.filter(request => request.state == :pending)
  if not pending.is_empty() {
    in_force =
      policies.of_roles(edit tx, person, Set.of(pending.map(request => copy request.role)).keys())
    shift = shifts.shift_at(edit tx, person, now)
  }

  requests.map(request => {
    policy = copy in_force.get(request.role)
    is_pending = request.state == :pending
    approvals = (given.get(request.id.value) else []).map(each => {
      is_waiting =
        is_pending and shift is some(running) and each.is_waiting(running.id.value, policy)
      Approval { by: each.by, at: each.at, counts: is_waiting or each.went_into_grant }
    })

    left = policies.approvals_needed(policy) - approvals.count(approval => approval.counts)
    RequestView {
      request: format.Flat(request),
      approvals,
      approvals_left: if is_pending { left } else { none },
    }
  })
}

pub fn view(edit tx: Tx, person: Person, request: Request, now: Moment) -> RequestView {
  views(edit tx, person, [request], now)[0]
}

// ## Asking

data Asked { role: Text, recipient: Text, parent_id: Int?, minutes: Minutes, reason: Text }

data NewRequest is Json { role: Name, minutes: Minutes, reason: Reason }

fn request_role(engineer: Engineer, edit tx: Tx, new: NewRequest) -> Attempt<Created<RequestView>> {
  clock.change(edit tx, engineer.person, (same, turn) => {
    add(edit same, turn, engineer, Asked {
      role: new.role,
      recipient: engineer.person.name,
      parent_id: none,
      minutes: new.minutes,
      reason: new.reason,
    })
  })
}

// How many times over a role can be passed on. It keeps the audit's chains to a size that it can
// send.
const max_depth = 100

data Delegation is Json { to: Name, minutes: Minutes, reason: Reason }

fn pass_on(
  engineer: Engineer,
  edit tx: Tx,
  id: Int,
  new: Delegation,
) -> Attempt<Created<RequestView>> {
  clock.change(edit tx, engineer.person, (same, turn) => {
    me = engineer.person
    parent = grants.find(edit same, me, id, turn.present())
    if parent.holder != me.name { fail error.forbidden("only its holder may pass a grant on") }
    if parent.state.has_ended() { fail parent_ended() }
    if parent.state == :suspended { fail clock.set_back() }
    if parent.depth >= max_depth {
      fail error.conflict("that has been passed on {max_depth} times", code: "chain_too_long")
    }

    kind = same.one<Kind>("select kind from {access.people(me)} where name = {new.to}")
    if new.to == me.name or kind is none or kind == :officer {
      fail error.bad_request(
        "a role can only be passed to another engineer",
        code: "not_a_colleague",
      )
    }

    people.require_not_locked_out(edit same, me, new.to)
    add(edit same, turn, engineer, Asked {
      role: parent.role,
      recipient: new.to,
      parent_id: id,
      minutes: new.minutes,
      reason: new.reason,
    })
  })
}

fn add(edit tx: Tx, turn: Turn, engineer: Engineer, new: Asked) -> Created<RequestView> {
  role = error.check_field(
    "role",
    tx.find<Role>(access.roles(engineer.person), Id<Roles>(new.role)),
    "isn't a role",
  )
  if new.minutes > role.max_minutes {
    fail error.bad_request("that role lasts at most {role.max_minutes} minutes", code: "too_long")
  }

  policy = policies.of_role(edit tx, engineer.person, new.role)
  if not policies.is_eligible(policy, new.recipient) { fail policies.not_eligible() }

  added = row.required(tx.execute_one<Request>("""
    insert into {access.own_requests(engineer, turn)}
      (role, requester, recipient, parent_id, minutes, reason, requested_at)
    values ({new.role}, {engineer.person.name}, {new.recipient}, {new.parent_id}, {new.minutes},
      {new.reason}, {turn.now})
    returning *
    """))
  Created(RequestView {
    request: format.Flat(added),
    approvals: [],
    approvals_left: policies.approvals_needed(policy),
  })
}

// ## Looking

data Filter { state: State? = none }
Filter is http.Query { null_is_none = false }

fn list_requests(person: Person, filter: Filter, paging: owned.Wanted<100>) -> Page<RequestView> {
  var stored = access.visible_requests(person)
  if filter.state is some(state) {
    // This only narrows the search, by what an index holds.
    stored = stored.where("state = {if state == :lapsed { State.pending } else { state }}")
  }

  clock.read((tx, now) => {
    var rows = as_of(stored, now.at)
    if filter.state is some(state) { rows = rows.where("state = {state}") }
    page = tx.page<Request>(rows, "id desc", paging.page())
    Page { items: views(edit tx, person, page.items, now.at), next: page.next }
  })
}

fn show_request(person: Person, id: Int) -> RequestView {
  requests = access.visible_requests(person)
  clock.read((tx, now) => view(edit tx, person, find(edit tx, requests, id, now.at), now.at))
}

// Fails with 404 unless it's one of `requests`.
pub fn find(edit tx: Tx, requests: sql.Rows<Requests>, id: Int, now: Moment) -> Request {
  error.found(tx.find<Request>(as_of(requests, now), id))
}

// ## Closing

fn refuse_request(approver: Approver, edit tx: Tx, id: Int) -> Attempt<RequestView> {
  clock.change(edit tx, approver.person, (same, turn) => {
    (me, requests) = (approver.person, access.requests_to_decide(approver, turn))
    request = find(edit same, requests.read_only(), id, turn.now)
    policy = policies.of_role(edit same, me, request.role)
    if not policies.is_approver(policy, me.name) { fail policies.not_role_approver() }
    view(edit same, me, close(edit same, turn, requests, request, me, :refused), turn.now)
  })
}

fn withdraw_request(engineer: Engineer, edit tx: Tx, id: Int) -> Attempt<RequestView> {
  clock.change(edit tx, engineer.person, (same, turn) => {
    (me, requests) = (engineer.person, access.own_requests(engineer, turn))
    request = find(edit same, requests.read_only(), id, turn.now)
    view(edit same, me, close(edit same, turn, requests, request, me, :withdrawn), turn.now)
  })
}

pub fn require_pending(request: Request) {
  if request.state == :lapsed { fail parent_ended() }
  if request.state != :pending {
    fail error.conflict("that request is already {request.state}", code: "already_closed")
  }
}

// Closes one of `requests`, and returns it as it then is. It fails unless that was pending.
pub fn close(
  edit tx: Tx,
  turn: Turn,
  requests: sql.Writable<Requests, sql.Everyone>,
  pending: Request,
  by: Person,
  state: State,
) -> Request {
  require_pending(pending)
  closed = Request { ..copy pending, state, closed_by: by.name, closed_at: turn.now }
  tx.save(requests, pending, closed)
  closed
}
