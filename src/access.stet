// Who is calling, and which rows they may reach. A statement takes each table from one of these
// functions, so a handler can only touch what its kind of caller may.

import error
import json { Json }
import keys
import sql { Row }
import server/auth
import server/db { Tx }
import server/http { SignedIn }
import server/row_ids { Id }
import server/tables
import server/verbs { NoDatabase }
import ./clock { Turn }
import ./decision { Permit }
import ./grants { Grant }
import ./losses { Loss }
import ./tally { Quorum }

// ## Signing in

// An approver is an engineer who may also decide on requests. An officer does neither.
pub type Kind = engineer | approver | officer
pub Kind is Json
pub Kind is Row

// The library knows a caller's kind by a number. These aren't ranks, so each is tested exactly.
fn Kind.number(self) -> Int { Int(self) }

// The operator isn't a person, and no person's name has a colon.
const operator_id: Str = "setting:operator"
const operator_number = Kind.all.size

// Who signed in, and with which of the stored tokens. The operator's isn't one of those.
pub type Account { name: Text, token_hash: [u8; 32]? }

data TokenOwner is Row { name: Text, kind: Kind }

// The operator's token is a setting. Every other is stored, as its hash.
pub fn sign_in(request: http.SignInRequest, operator_token: keys.Key) -> auth.SignIn<Account> {
  // Wait for the body, or a caller could hold that back until their token had been removed.
  if request.with_body() is none { return :down }

  proof = auth.verify_key("OPERATOR_TOKEN", request.bearer(), operator_token) catch e {
    return auth.key_unavailable(e)
  }

  if proof is not none {
    return auth.by_proof_lookup_with_id(
      proof,
      _ => :found(Account { name: operator_id, token_hash: none }, operator_number),
      account => copy account.name,
    )
  }

  auth.by_hash_with_id(request.bearer(), find_account, account => copy account.name)
}

fn find_account(take hash: [u8; 32]) -> auth.LookupResult<Account> {
  owner = People.whole().find_by_token<TokenOwner>("token_hash", hash) else return :unknown
  :found(Account { name: owner.name, token_hash: hash }, owner.kind.number())
}

// Fails unless the token that the person signed in with is still theirs. It then can't be removed
// or replaced until this transaction ends.
pub fn hold_token(edit tx: Tx, person: Person) {
  held = tx.one<Text>(
    "select name from {People.rows()} where token_hash = {person.token_hash} for share"
  )
  if held is none {
    fail error.new(401, "that token has been removed or replaced")
  }
}

// Those who have approved the request can't have their tokens replaced until this transaction ends.
// A replacement takes no turn, so call this before counting their approvals.
pub fn hold_tokens_of_givers(edit tx: Tx, _: Approver, request_id: Int) {
  _ = tx.all<Text>("""
    select name from {People.rows()} where name in (
      select given.approver from {Approvals.rows()} given where given.request_id = {request_id})
    for share
    """)
}

// ## Callers
// A handler's first parameter is one of these.

// Whoever runs the service. They add people, hand out tokens and lock people out, and nothing else.
pub check Operator {}

// What history calls them. No person's name has a parenthesis.
pub const operator_name: Str = "(operator)"

pub Operator is verbs.Caller<Account> {
  checks = ["operator"]
  fn admit(take by: SignedIn<Account>, _given: (), edit _tx: NoDatabase) -> Operator {
    if by.role != operator_number { fail error.forbidden("only the operator may do that") }
    Operator {}
  }
}

// Anyone who's signed in, apart from the operator.
pub check Person { pub name: Text, pub kind: Kind, token_hash: [u8; 32]? }

pub Person is verbs.Caller<Account> {
  checks = ["person"]
  fn admit(take by: SignedIn<Account>, _given: (), edit _tx: NoDatabase) -> Person {
    person_among(by, Kind.all, "the operator only manages people")
  }
}

// Someone who may hold a role, which includes approvers.
pub check Engineer { pub person: Person }

pub Engineer is verbs.Caller<Account> {
  checks = ["person", "not an officer"]
  fn admit(take by: SignedIn<Account>, _given: (), edit _tx: NoDatabase) -> Engineer {
    Engineer { person: person_among(by, [:engineer, :approver], "only an engineer may do that") }
  }
}

pub check Approver { pub person: Person }

pub Approver is verbs.Caller<Account> {
  checks = ["person", "not an engineer", "not an officer"]
  fn admit(take by: SignedIn<Account>, _given: (), edit _tx: NoDatabase) -> Approver {
    Approver { person: person_among(by, [:approver], "only an approver may do that") }
  }
}

pub check Officer { pub person: Person }

pub Officer is verbs.Caller<Account> {
  checks = ["person", "not an engineer", "not an approver"]
  fn admit(take by: SignedIn<Account>, _given: (), edit _tx: NoDatabase) -> Officer {
    Officer { person: person_among(by, [:officer], "only an officer may do that") }
  }
}

fn person_among(by: SignedIn<Account>, allowed: [Kind], take refusal: error.Sentence) -> Person {
  kind = allowed.first_where(each_kind => each_kind.number() == by.role)
    else fail error.forbidden(refusal)
  Person { name: by.id.name, kind, token_hash: by.id.token_hash }
}

// ## Tables

pub type People {}

People is tables.Shared {
  name = "person"
  fixed = ["name", "kind"]
}

pub People is row_ids.Table {
  fn column() -> row_ids.Column { People.whole().ids_in("name") }
}

pub fn people_to_manage(_: Operator) -> sql.Writable<People, sql.Everyone> { People.rows() }

pub fn people(_: Person) -> sql.Rows<People> { People.rows().read_only() }

pub type Roles {}
Roles is tables.Shared { name = "role" }

pub Roles is row_ids.Table {
  fn column() -> row_ids.Column { Roles.whole().ids_in("name") }
}

pub fn roles(_: Person) -> sql.Rows<Roles> { Roles.rows().read_only() }

pub fn roles_to_manage(_: Officer, _turn: Turn) -> sql.Writable<Roles, sql.Everyone> {
  Roles.rows()
}

pub type Policies {}
Policies is tables.Shared { name = "policy" }

pub Policies is row_ids.Table {
  Key = Int
  fn column() -> row_ids.Column { Policies.whole().ids_in("id") }
}

pub fn policies(_: Person) -> sql.Rows<Policies> { Policies.rows().read_only() }

pub fn policies_to_set(_: Officer, _turn: Turn) -> sql.Writable<Policies, sql.Everyone> {
  Policies.rows()
}

pub type Shifts {}
Shifts is tables.Shared { name = "shift" }

pub Shifts is row_ids.Table {
  Key = Int
  fn column() -> row_ids.Column { Shifts.whole().ids_in("id") }
}

pub fn shifts(_: Person) -> sql.Rows<Shifts> { Shifts.rows().read_only() }

pub fn shifts_to_manage(_: Officer, _turn: Turn) -> sql.Writable<Shifts, sql.Everyone> {
  Shifts.rows()
}

pub type Requests {}

Requests is tables.Shared {
  name = "request"
  fixed = ["role", "requester", "recipient", "parent_id", "minutes", "reason", "requested_at"]
}

pub Requests is row_ids.Table {
  Key = Int
  fn column() -> row_ids.Column { Requests.whole().ids_in("id") }
}

// Approvers and officers see every request, and other engineers those that they made or would gain
// by.
pub fn visible_requests(person: Person) -> sql.Rows<Requests> {
  match person.kind {
    :approver | :officer => Requests.rows().read_only()
    :engineer => Requests.rows()
      .where_any(["requester = {person.name}", "recipient = {person.name}"])
      .read_only()
  }
}

pub fn own_requests(engineer: Engineer, _turn: Turn) -> sql.Writable<Requests, sql.Everyone> {
  Requests.rows().restrict_to("requester = {engineer.person.name}")
}

pub fn requests_to_decide(_: Approver, _turn: Turn) -> sql.Writable<Requests, sql.Everyone> {
  Requests.rows()
}

// The requests that a loser made, or would gain by.
pub fn lost_requests(loss: Loss, _turn: Turn) -> sql.Writable<Requests, sql.Everyone> {
  match loss.losers {
    :locked_out(name) => Requests.rows().where_any(["requester = {name}", "recipient = {name}"])
    :ineligible(role, eligible) => Requests.rows()
      .where("role = {role} and (requester <> all({eligible}) or recipient <> all({eligible}))")
  }
}

pub type Approvals {}
Approvals is tables.Shared { name = "approval" }

// An approval is seen with its request.
pub fn visible_approvals(person: Person) -> sql.Rows<Approvals> {
  match person.kind {
    :approver | :officer => Approvals.rows().read_only()
    :engineer => Approvals.rows().where("{person.name} in (requester, recipient)").read_only()
  }
}

// Searching these takes a turn, since a circle could be closed by one that isn't saved yet.
pub fn approvals(_: Approver, _turn: Turn) -> sql.Writable<Approvals, sql.Everyone> {
  Approvals.rows()
}

pub type Grants {}
Grants is tables.Shared { name = "role_grant" }

pub Grants is row_ids.Table {
  Key = Int
  fn column() -> row_ids.Column { Grants.whole().ids_in("id") }
}

// Approvers and officers see every grant, and other engineers those that they got or passed on.
pub fn visible_grants(person: Person) -> sql.Rows<Grants> {
  match person.kind {
    :approver | :officer => Grants.rows().read_only()
    :engineer => Grants.rows()
      .where_any(["holder = {person.name}", "requested_by = {person.name}"])
      .read_only()
  }
}

pub data GrantEnd is Row { id: Int, ends_at: Moment }

// Whoever sees a request to pass a grant on learns whether that has ended, and no more about it.
pub fn grant_ends() -> sql.Rows<GrantEnd> { "select id, ends_at from {Grants.rows()}" }

pub fn grants_to_issue(_: Permit, _quorum: Quorum) -> sql.Writable<Grants, sql.Everyone> {
  Grants.rows()
}

// The grants that `named` picks out and their descendants, leaving out those that have ended.
fn live_families(turn: Turn, named: sql.Where<Grants>) -> sql.Writable<Grants, sql.Everyone> {
  live = Grants.rows().where("ends_at > {turn.now}")
  live.where("""
    id in (
      with recursive family as (
        select id from {live.where(named)}
        union
        select child.id from {live} child join family on child.parent_id = family.id)
      select id from family)
    """)
}

// An officer may revoke or shorten a grant, and so may whoever holds it, passed it on or approved
// it.
fn may_end_early(person: Person, grant: Grant) -> Bool {
  person.kind == :officer
    or person.name == grant.holder
    or person.name == grant.requested_by
    or grant.approvers.has(person.name)
}

// The grant and its descendants, to revoke or to shorten. It's none if the person may not do that.
pub fn grants_to_end_early(
  person: Person,
  turn: Turn,
  grant: Grant,
) -> sql.Writable<Grants, sql.Everyone>? {
  if not may_end_early(person, grant) { return none }
  live_families(turn, "id = {grant.id}")
}

fn held_by_loser(loss: Loss) -> sql.Fragment<Grants> {
  match loss.losers {
    :locked_out(name) => "holder = {name}"
    :ineligible(role, eligible) => "role = {role} and holder <> all({eligible})"
  }
}

// The grants that a loser holds, with their descendants.
pub fn lost_grants(loss: Loss, turn: Turn) -> sql.Writable<Grants, sql.Everyone> {
  live_families(turn, "{held_by_loser(loss)}")
}

pub data Descent is Row { id: Int, parent_id: Int?, is_held_by_loser: Bool }

// Just enough of every grant to find where in its chain the loss begins.
pub fn descents(loss: Loss) -> sql.Rows<Descent> {
  "select id, parent_id, ({held_by_loser(loss)}) as is_held_by_loser from {Grants.rows()}"
}

pub data DueTime is Row { at: Moment }

// The moments at which the passing of time alone changes an answer. They're only for the clock,
// which tells nobody of them.
pub fn expiries() -> sql.Rows<DueTime> { "select expires_at as at from {Grants.rows()}" }
pub fn handovers() -> sql.Rows<DueTime> { "select starts_at as at from {Shifts.rows()}" }
