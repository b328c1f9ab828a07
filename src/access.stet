// Who may touch which rows. A statement takes each table from one of these functions. Nearly all
// ask for a kind of caller (see callers.stet) or for what only one can get, such as a `Loss`, so a
// handler can only touch what its caller may.

import sql { Row }
import server/row_ids
import server/tables
import ./callers { Approver, Engineer, Kind, Officer, Operator, Person }
import ./clock { Turn }
import ./decision { Permit }
import ./families
import ./grants { Grant }
import ./losses { Loss }
import ./tally { Quorum }

// ## People

pub type People {}

People is tables.Shared {
  name = "person"
  fixed = ["name", "kind"]
}

pub People is row_ids.Table {
  fn column() -> row_ids.Column { People.whole().ids_in("name") }
}

pub fn people_to_manage(_: Operator) -> sql.Writable<People, sql.Everyone> { People.rows() }

pub fn people(_: Person) -> sql.Rows<People> { People.rows().read_only() }

pub data TokenOwner is Row { name: Text, kind: Kind }

// Signing in has no caller yet, so it finds a person only by their token.
pub fn token_owner(hash: [u8; 32]) -> TokenOwner? {
  People.whole().find_by_token<TokenOwner>("token_hash", hash)
}

// These two are for holding tokens. A lock needs writable rows, so main.stet claims that nothing
// else takes them.
pub fn owner_to_hold(token_hash: [u8; 32]?) -> sql.Writable<People, sql.Everyone> {
  People.rows().where("token_hash = {token_hash}")
}

pub fn givers_to_hold(_: Approver, request_id: Int) -> sql.Writable<People, sql.Everyone> {
  People.rows().where("""
    name in (
      select given.approver from {Approvals.rows()} given where given.request_id = {request_id})
    """)
}

// ## Roles, policies and shifts

pub type Roles {}
Roles is tables.Shared { name = "role" }

pub Roles is row_ids.Table {
  fn column() -> row_ids.Column { Roles.whole().ids_in("name") }
}

pub fn roles(_: Person) -> sql.Rows<Roles> { Roles.rows().read_only() }

pub fn roles_to_manage(_: Officer, _turn: Turn) -> sql.Writable<Roles, sql.Everyone> {
  Roles.rows()
}

pub type Policies {}
Policies is tables.Shared { name = "policy" }

pub Policies is row_ids.Table {
  Key = Int
  fn column() -> row_ids.Column { Policies.whole().ids_in("id") }
}

pub fn policies(_: Person) -> sql.Rows<Policies> { Policies.rows().read_only() }

pub fn policies_to_set(_: Officer, _turn: Turn) -> sql.Writable<Policies, sql.Everyone> {
  Policies.rows()
}

pub type Shifts {}
Shifts is tables.Shared { name = "shift" }

pub Shifts is row_ids.Table {
  Key = Int
  fn column() -> row_ids.Column { Shifts.whole().ids_in("id") }
}

pub fn shifts(_: Person) -> sql.Rows<Shifts> { Shifts.rows().read_only() }

pub fn shifts_to_manage(_: Officer, _turn: Turn) -> sql.Writable<Shifts, sql.Everyone> {
  Shifts.rows()
}

// ## Requests and approvals

pub type Requests {}

Requests is tables.Shared {
  name = "request"
  fixed = ["role", "requester", "recipient", "parent_id", "minutes", "reason", "requested_at"]
}

pub Requests is row_ids.Table {
  Key = Int
  fn column() -> row_ids.Column { Requests.whole().ids_in("id") }
}

// Approvers and officers see every request, and other engineers those that they made or would gain
// by.
pub fn visible_requests(person: Person) -> sql.Rows<Requests> {
  match person.kind {
    :approver | :officer => Requests.rows().read_only()
    :engineer => Requests.rows()
      .where_any(["requester = {person.name}", "recipient = {person.name}"])
      .read_only()
  }
}

pub fn own_requests(engineer: Engineer, _turn: Turn) -> sql.Writable<Requests, sql.Everyone> {
  Requests.rows().restrict_to("requester = {engineer.person.name}")
}

pub fn requests_to_decide(_: Approver, _turn: Turn) -> sql.Writable<Requests, sql.Everyone> {
  Requests.rows()
}

// The requests that someone affected made, or would gain by.
pub fn lost_requests(loss: Loss, _turn: Turn) -> sql.Writable<Requests, sql.Everyone> {
  match loss.affected {
    :locked_out(name) => Requests.rows().where_any(["requester = {name}", "recipient = {name}"])
    :ineligible(role, eligible) => Requests.rows()
      .where("role = {role} and (requester <> all({eligible}) or recipient <> all({eligible}))")
  }
}

pub type Approvals {}
Approvals is tables.Shared { name = "approval" }

// An approval is seen with its request.
pub fn visible_approvals(person: Person) -> sql.Rows<Approvals> {
  match person.kind {
    :approver | :officer => Approvals.rows().read_only()
    :engineer => Approvals.rows().where("{person.name} in (requester, recipient)").read_only()
  }
}

// Searching these takes a turn, since a circle could be closed by one that isn't saved yet.
pub fn approvals(_: Approver, _turn: Turn) -> sql.Writable<Approvals, sql.Everyone> {
  Approvals.rows()
}

// ## Grants

pub type Grants {}
Grants is tables.Shared { name = "role_grant" }

pub Grants is row_ids.Table {
  Key = Int
  fn column() -> row_ids.Column { Grants.whole().ids_in("id") }
}

// Approvers and officers see every grant, and other engineers those that they got or passed on.
pub fn visible_grants(person: Person) -> sql.Rows<Grants> {
  match person.kind {
    :approver | :officer => Grants.rows().read_only()
    :engineer => Grants.rows()
      .where_any(["holder = {person.name}", "requested_by = {person.name}"])
      .read_only()
  }
}

pub data GrantEnd is Row { id: Int, ends_at: Moment }

// Whoever sees a request to pass a grant on learns whether that has ended, and no more about it.
pub fn grant_ends() -> sql.Rows<GrantEnd> { "select id, ends_at from {Grants.rows()}" }

pub fn grants_to_issue(_: Permit, _quorum: Quorum) -> sql.Writable<Grants, sql.Everyone> {
  Grants.rows()
}

// An officer may revoke or shorten a grant, and so may whoever holds it, passed it on or approved
// it.
fn may_end_early(person: Person, grant: Grant) -> Bool {
  person.kind == :officer
    or person.name == grant.holder
    or person.name == grant.requested_by
    or grant.approvers.has(person.name)
}

// The grant and its descendants, to revoke or to shorten. It's none if the person may not do that.
pub fn grants_to_end_early(
  person: Person,
  turn: Turn,
  grant: Grant,
) -> sql.Writable<Grants, sql.Everyone>? {
  if not may_end_early(person, grant) { return none }
  families.live(Grants.rows(), turn, "id = {grant.id}")
}

fn held_by_affected(loss: Loss) -> sql.Fragment<Grants> {
  match loss.affected {
    :locked_out(name) => "holder = {name}"
    :ineligible(role, eligible) => "role = {role} and holder <> all({eligible})"
  }
}

// The grants that someone affected holds, with their descendants.
pub fn lost_grants(loss: Loss, turn: Turn) -> sql.Writable<Grants, sql.Everyone> {
  families.live(Grants.rows(), turn, "{held_by_affected(loss)}")
}

pub data Descent is Row { id: Int, parent_id: Int?, is_affected: Bool }

// Just enough of every grant to find where in a chain the loss begins: its parent, and whether
// someone affected holds it.
pub fn descents(loss: Loss) -> sql.Rows<Descent> {
  "select id, parent_id, ({held_by_affected(loss)}) as is_affected from {Grants.rows()}"
}

// ## For the clock
// It has no caller, and tells nobody what it reads. main.stet claims that nothing else takes these.

pub fn grants_for_clock() -> sql.Rows<Grants> { Grants.rows().read_only() }
pub fn shifts_for_clock() -> sql.Rows<Shifts> { Shifts.rows().read_only() }
