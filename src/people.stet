// The operator adds people, hands out their tokens and locks them out.
import error
import json { Json }
import sql { Row }
import server/auth
import server/db { Page, Tx }
import server/http { Created }
import server/owned
import server/row_ids { Id }
import server/verbs { Verbs }
import ./access { People }
import ./callers { Account, Kind, Operator, Person }
import ./clock
import ./losses
import ./names { Name }
import ./queues

pub fn add_routes(edit router: http.Router<Account>) {
  router.change("POST /people", add_person)
  router.read("GET /people", list_people)

  // A token is never stored, so a retry can't be sent the same one. It gets a new one.
  router.change("POST /people/:name/token", replace_token, key: :ignored)

  // Requests have no quota, so a stolen account could make enough to outlast any time limit.
  // A late retry may remove a newer token, which is safer than answering 204 and doing nothing.
  queues.add_change(
    edit router,
    "DELETE /people/:name/token",
    lock_out,
    time_limit: forever,
    key: :ignored,
  )
}

data NewPerson is Json { name: Name, kind: Kind }
data Profile is Json, Row { name: Id<People>, kind: Kind }

fn add_person(operator: Operator, edit tx: Tx, new: NewPerson) -> Created<Profile> {
  added = tx.execute_one<Profile>("""
    insert into {access.people_to_manage(operator)} (name, kind) values ({new.name}, {new.kind})
    on conflict (name) do nothing returning name, kind
    """)
  Created(added else fail error.conflict("that name is taken", code: "name_taken"))
}

data Standing is Json, Row { name: Id<People>, kind: Kind, locked_out: Bool }

// Anyone without a token is locked out, even if they've never had one.
fn standings(asker: Person) -> sql.Rows<Standing> {
  "select name, kind, token_hash is null as locked_out from {access.people(asker)}"
}

fn list_people(person: Person, paging: owned.Wanted<100>) -> Page<Standing> {
  db.page<Standing>(standings(person), "name", paging.page())
}

// Fails if whoever would get a role is locked out. Ask in a turn, so that they can't be until the
// change is saved.
pub fn require_not_locked_out(edit tx: Tx, asker: Person, recipient: Str) {
  if tx.one<Bool>("select locked_out from {standings(asker)} p where name = {recipient}") == true {
    fail error.conflict("whoever would get the role is locked out", code: "locked_out")
  }
}

// The person's last token stops working, and its approvals that are waiting lapse. An approval that
// would count them either holds that token, and is saved first, or finds that they've lapsed.
fn replace_token(operator: Operator, edit tx: Tx, name: Name) -> http.Response {
  token = auth.new_token()
  tx.must_change(
    "update {access.people_to_manage(operator)} set token_hash = {token.hash} where name = {name}"
  )
  http.json_with_token(201, "token", token)
}

// They're never deleted, since history names them. An approval either had its turn before this one,
// and its grant is ended here, or has it afterward, and finds that its request is over.
fn lock_out(operator: Operator, edit tx: Tx, name: Name) {
  turn = clock.operator_turn(edit tx, operator)
  tx.must_change(
    "update {access.people_to_manage(operator)} set token_hash = null where name = {name}"
  )
  losses.end_access(edit tx, turn, losses.by_lock_out(operator, name))
}
