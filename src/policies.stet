// A role's policy says who may hold it, who approves it, and how many must agree. The newest one
// applies, and a role that has none is open to any engineer, on any one approver's word.
import error
import json { Json }
import sql { Row }
import server/db { Page, Tx }
import server/http { Attempt, Created }
import server/owned
import server/row
import server/row_ids { Id }
import server/verbs { Verbs }
import ./access { Policies, Roles }
import ./callers { Account, Kind, Officer, Person }
import ./clock { Turn }
import ./losses
import ./names { Name }
import ./queues
import ./roles { Role }

pub fn add_routes(edit router: http.Router<Account>) {
  router.query("GET /roles/:role/policies", list_policies)

  // Requests have no quota, so whoever a policy shuts out could make enough to outlast any limit.
  queues.add_change(edit router, "POST /roles/:role/policies", add_policy, time_limit: forever)
}

pub type ApprovalsNeeded = Int where 1 <= it <= 3

// A list that's none allows anyone.
pub data Policy is Row {
  id: Id<Policies>,
  eligible: List<Text>?,
  approvers: List<Text>?,
  approvals_needed: ApprovalsNeeded,
  set_by: Text,
  set_at: Moment,
}

pub Policy is Json { writes_null = true }

pub fn is_eligible(policy: Policy?, name: Text) -> Bool {
  if policy is some(newest) and newest.eligible is some(names) { names.has(name) } else { true }
}

pub fn is_approver(policy: Policy?, name: Text) -> Bool {
  if policy is some(newest) and newest.approvers is some(names) { names.has(name) } else { true }
}

pub fn approvals_needed(policy: Policy?) -> ApprovalsNeeded { policy?.approvals_needed else 1 }

pub fn not_role_approver() -> error.Error {
  error.forbidden("you aren't one of that role's approvers", code: "not_role_approver")
}

pub fn not_eligible() -> error.Error {
  error.conflict("whoever would get the role isn't eligible for it", code: "not_eligible")
}

// ## Setting

type Names = List<Name>
  where it.size <= 200 and Set.of(it).size == it.size, "must have up to 200 names, without repeats"

// A list may be null, but not left out, so that nobody opens a role by forgetting one.
pub data NewPolicy { eligible: Names??, approvers: Names??, approvals_needed: ApprovalsNeeded }
pub NewPolicy is Json

fn add_policy(
  officer: Officer,
  edit tx: Tx,
  role: Name,
  new: NewPolicy,
) -> Attempt<Created<Policy>> {
  clock.change(edit tx, officer.person, (same, turn) => {
    _ = error.found(same.find<Role>(access.roles(officer.person), Id<Roles>(role)))
    Created(set(edit same, turn, officer, role, new))
  })
}

// An approval either had its turn before this one, and its grant is ended here if need be, or has
// it afterward, and finds this policy.
pub fn set(edit tx: Tx, turn: Turn, officer: Officer, role: Str, new: NewPolicy) -> Policy {
  eligible = error.check_field("eligible", new.eligible, "is needed, though it may be null")
  approvers = error.check_field("approvers", new.approvers, "is needed, though it may be null")
  if eligible is some(names) and not are_all(edit tx, officer, names, [:engineer, :approver]) {
    fail error.with_field(error.bad_request("must name only engineers and approvers"), "eligible")
  }

  if approvers is some(names)
      and (names.size < new.approvals_needed or not are_all(edit tx, officer, names, [:approver])) {
    fail error.with_field(
      error.bad_request("must name only approvers, and at least as many as are needed"),
      "approvers",
    )
  }

  if eligible is some(names) {
    losses.end_access(edit tx, turn, losses.by_policy(officer, role, names))
  }

  row.required(tx.execute_one<Policy>("""
    insert into {access.policies_to_set(officer, turn)}
      (role, eligible, approvers, approvals_needed, set_by, set_at)
    values ({role},
      case when {eligible is not none} then {eligible else []}::text[] end,
      case when {approvers is not none} then {approvers else []}::text[] end,
      {new.approvals_needed}, {officer.person.name}, {turn.now})
    returning *
    """))
}

// Whether each name is that of a person of one of these kinds.
fn are_all(edit tx: Tx, officer: Officer, names: Names, kinds: [Kind]) -> Bool {
  found = tx.all<Kind>("select kind from {access.people(officer.person)} where name = any({names})")
  found.count(kind => kinds.has(kind)) == names.size
}

// ## Looking

fn list_policies(
  person: Person,
  edit tx: Tx,
  role: Name,
  paging: owned.Wanted<100>,
) -> Page<Policy> {
  _ = error.found(tx.find<Role>(access.roles(person), Id<Roles>(role)))
  tx.page<Policy>(access.policies(person).where("role = {role}"), "id desc", paging.page())
}

data InForce is Row { role: Text, policy: Policy }

// The newest policy of each of these roles that has one.
pub fn of_roles(edit tx: Tx, person: Person, names: [Text]) -> Map<Text, Policy> {
  found = tx.all<InForce>("""
    select newest.* from unnest({names}::text[]) wanted (name), lateral (
      select * from {access.policies(person)} where role = wanted.name order by id desc limit 1) newest
    """)
  Map.of(found, each => (copy each.role, copy each.policy))
}

pub fn of_role(edit tx: Tx, person: Person, role: Text) -> Policy? {
  of_roles(edit tx, person, [role]).get(role)
}
