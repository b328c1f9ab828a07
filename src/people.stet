// The operator adds people, and hands out their tokens.
import error
import json { Json }
import sql { Row }
import server/db { Tx }
import server/http { Created }
import server/row_ids { Id }
import server/verbs { Verbs }
import ./access { Kind, Operator, People }
import ./names { Name }

pub fn add_routes(edit router: http.Router<Text>) { router.change("POST /people", add_person) }

data NewPerson is Json { name: Name, kind: Kind }
data Profile is Json, Row { name: Id<People>, kind: Kind }

fn add_person(operator: Operator, edit tx: Tx, new: NewPerson) -> Created<Profile> {
  added = tx.execute_one<Profile>("""
    insert into {access.people_to_manage(operator)} (name, kind) values ({new.name}, {new.kind})
    on conflict (name) do nothing returning name, kind
    """)
  Created(added else fail error.conflict("that name is taken", code: "name_taken"))
}
