// Officers define the roles that can be requested.
import error
import json { Json }
import sql { Row }
import server/db { Page, Tx }
import server/http { Attempt, Created }
import server/owned
import server/row_ids { Id }
import server/verbs { Verbs }
import ./access { Account, Officer, Person, Roles }
import ./clock
import ./names { Name }

pub fn add_routes(edit router: http.Router<Account>) {
  router.change("POST /roles", add_role)
  router.read("GET /roles", list_roles)
}

// How long a role is held. Each role has its own limit, and nothing temporary lasts over a year.
pub type Minutes = Int where 1 <= it <= 366 * 24 * 60

data NewRole is Json { name: Name, max_minutes: Minutes }
pub data Role is Json { name: Id<Roles>, max_minutes: Minutes }
pub Role is Row { keyed_by = ["name"] }

fn add_role(officer: Officer, edit tx: Tx, new: NewRole) -> Attempt<Created<Role>> {
  clock.change(edit tx, officer.person, (same, turn) => {
    added = same.execute_one<Role>("""
      insert into {access.roles_to_manage(officer, turn)} (name, max_minutes)
      values ({new.name}, {new.max_minutes})
      on conflict (name) do nothing returning *
      """)
    Created(added else fail error.conflict("that name is taken", code: "name_taken"))
  })
}

fn list_roles(person: Person, paging: owned.Wanted<100>) -> Page<Role> {
  db.page<Role>(access.roles(person), "name", paging.page())
}
