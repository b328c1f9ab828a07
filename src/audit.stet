// An officer asks who held a role at some moment, through which grants and on whose approval.
import error
import json { Json }
import server/db { Tx }
import server/http
import server/owned
import server/row_ids { Id }
import server/verbs { Verbs }
import ./access { Roles }
import ./callers { Account, Officer }
import ./clock { GivenTime, Present }
import ./grants { Grant }
import ./names { Name }
import ./roles { Role }

pub fn add_routes(edit router: http.Router<Account>) {
  router.read("GET /roles/:role/holders", list_holders)
}

data Question { at: GivenTime? = none }  // It's about now, if that's left out.
Question is http.Query { null_is_none = false }

// Someone who held the role by two grants has two of these.
data Holding is Json { holder: Text, chain: List<Grant> }

data Answer { at: Moment, items: List<Holding>, next: Text? }
Answer is Json

fn list_holders(
  officer: Officer,
  role: Name,
  question: Question,
  paging: owned.Wanted<100>,
) -> Answer {
  clock.read_settled(question.at, (tx, now) => {
    holders_at(edit tx, officer, role, question.at, now, paging.page())
  })
}

fn holders_at(
  edit tx: Tx,
  officer: Officer,
  role: Name,
  asked_about: Moment?,
  now: Present,
  wanted: db.PageRequest,
) -> Answer {
  _ = error.found(tx.find<Role>(access.roles(officer.person), Id<Roles>(role)))
  if asked_about is none and now.is_set_back { fail clock.set_back() }

  at = asked_about else now.at
  if at > now.at {
    fail error.bad_request("that moment hasn't come yet", code: "in_the_future")
  }

  // A range has its start and not its end.
  all_grants = grants.with_state(access.visible_grants(officer.person), now)
  held = all_grants.where("role = {role} and tstzrange(starts_at, ends_at) @> {at}::timestamptz")
  page = tx.page<Grant>(held, "id", wanted)

  ancestors = tx.all<Grant>("""
    with recursive ancestor as (
      select * from {all_grants} g where id = any({page.items.filter_map(grant => grant.parent_id)})
      union
      select parent.* from {all_grants} parent join ancestor on parent.id = ancestor.parent_id)
    select * from ancestor
    """)
  by_id = Map.of(ancestors, grant => (grant.id.value, copy grant))
  items = page.items.map(grant => Holding { holder: grant.holder, chain: chain_to(grant, by_id) })
  Answer { at, items, next: page.next }
}

// The grants through which the role came, from the one that was requested outright down to `last`.
fn chain_to(last: Grant, ancestors: Map<Int, Grant>) -> List<Grant> {
  claim result.size >= 1 and result[0].parent_id is none and result[result.size - 1] == last
  claim every i in 1..result.size {
    result[i].parent_id is some(id) and ancestors.get(id) == some(result[i - 1])
  }

  var chain: List<Grant> = [last]
  while chain[0].parent_id is some(id) {
    chain.insert(0, ancestors.get(id) else panic("a foreign key keeps each grant's parent"))
  }

  chain
}
