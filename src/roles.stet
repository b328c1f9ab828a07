// Officers define the roles that can be requested.
import error
import json { Json }
import sql { Row }
import server/db { Page, Tx }
import server/http { Attempt, Created }
import server/owned
import server/row_ids { Id }
import server/verbs { Verbs }
import ./access { Roles }
import ./callers { Account, Officer, Person }
import ./clock
import ./names { Name }
import ./policies { NewPolicy, Policy }
import ./queues

pub fn add_routes(edit router: http.Router<Account>) {
  queues.add_change(edit router, "POST /roles", add_role)
  router.query("GET /roles", list_roles)
}

// How long a role is held. Each role has its own limit, and nothing temporary lasts over a year.
pub type Minutes = Int where 1 <= it <= 366 * 24 * 60

data NewRole is Json { name: Name, max_minutes: Minutes, policy: NewPolicy? = none }
pub data Role { name: Id<Roles>, max_minutes: Minutes }
pub Role is Row { keyed_by = ["name"] }

data RoleView { name: Id<Roles>, max_minutes: Minutes, policy: Policy? }
RoleView is Json { writes_null = true }

fn Role.view(self, take policy: Policy?) -> RoleView {
  RoleView { name: @name, max_minutes: @max_minutes, policy }
}

fn add_role(officer: Officer, edit tx: Tx, new: NewRole) -> Attempt<Created<RoleView>> {
  clock.change(edit tx, officer.person, (same, turn) => {
    added = same.execute_one<Role>("""
      insert into {access.roles_to_manage(officer, turn)} (name, max_minutes)
      values ({new.name}, {new.max_minutes})
      on conflict (name) do nothing returning *
      """)
      else fail error.conflict("that name is taken", code: "name_taken")
    Created(
      added.view(new.policy.map(first => policies.set(edit same, turn, officer, new.name, first)))
    )
  })
}

fn list_roles(person: Person, edit tx: Tx, paging: owned.Wanted<100>) -> Page<RoleView> {
  page = tx.page<Role>(access.roles(person), "name", paging.page())
  in_force = policies.of_roles(edit tx, person, page.items.map(role => copy role.name.value))
  Page { items: page.items.map(role => role.view(in_force.get(role.name.value))), next: page.next }
}
