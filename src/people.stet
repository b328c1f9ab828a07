// The operator adds people, and hands out their tokens.
import error
import json { Json }
import sql { Row }
import server/auth
import server/db { Page, Tx }
import server/http { Created }
import server/owned
import server/row_ids { Id }
import server/verbs { Verbs }
import ./access { Account, Kind, Operator, People, Person }
import ./names { Name }

pub fn add_routes(edit router: http.Router<Account>) {
  router.change("POST /people", add_person)
  router.read("GET /people", list_people)

  // A token is never stored, so a retry can't be sent the same one. It gets a new one.
  router.change("POST /people/:name/token", replace_token, key: :ignored)
  router.change("DELETE /people/:name/token", remove_token)
}

data NewPerson is Json { name: Name, kind: Kind }
data Profile is Json, Row { name: Id<People>, kind: Kind }

fn add_person(operator: Operator, edit tx: Tx, new: NewPerson) -> Created<Profile> {
  added = tx.execute_one<Profile>("""
    insert into {access.people_to_manage(operator)} (name, kind) values ({new.name}, {new.kind})
    on conflict (name) do nothing returning name, kind
    """)
  Created(added else fail error.conflict("that name is taken", code: "name_taken"))
}

fn list_people(person: Person, paging: owned.Wanted<100>) -> Page<Profile> {
  db.page<Profile>(access.people(person), "name", paging.page())
}

// The person's last token stops working.
fn replace_token(operator: Operator, edit tx: Tx, name: Name) -> http.Response {
  token = auth.new_token()
  tx.must_change(
    "update {access.people_to_manage(operator)} set token_hash = {token.hash} where name = {name}"
  )
  http.json_with_token(201, "token", token)
}

// Locks someone out. They're never deleted, since history names them.
fn remove_token(operator: Operator, edit tx: Tx, name: Name) {
  tx.must_change(
    "update {access.people_to_manage(operator)} set token_hash = null where name = {name}"
  )
}
