// Grants: who holds a role, from when and until when. Nothing has to run for one to expire.
import error
import json { Json }
import sql { Row }
import server/db { Page, Tx }
import server/http
import server/owned
import server/row_ids { Id }
import server/verbs { Verbs }
import ./access { Grants, Person }
import ./clock
import ./names { Name }

pub fn add_routes(edit router: http.Router<Text>) {
  router.query("GET /grants", list_grants)
  router.query("GET /grants/:id", show_grant)
}

pub type State = active | expired
pub State is Json
pub State is Row

pub data Grant is Row {
  id: Id<Grants>,
  request_id: Int,
  role: Text,
  holder: Text,
  parent_id: Int?,  // the grant that it was passed on from
  depth: Int,       // how many times it was passed on
  requested_by: Text,
  approved_by: Text,
  starts_at: Moment,
  expires_at: Moment,
  state: State,
}

pub Grant is Json { writes_null = true }

pub fn Grant.ends_at(self) -> Moment { @expires_at }

// Adds the state that each grant has now. One has ended at the very moment of its end.
fn with_state(grants: sql.Rows<Grants>, now: Moment) -> sql.Rows<Grant> {
  """
    select *, case when expires_at > {now} then 'active' else 'expired' end as state
    from {grants}
    """
}

// Fails with 404 unless the person may see it.
pub fn find(edit tx: Tx, person: Person, id: Int, now: Moment) -> Grant {
  error.found(tx.find<Grant>(with_state(access.visible_grants(person), now), Id<Grants>(id)))
}

fn show_grant(person: Person, edit tx: Tx, id: Int) -> Grant {
  now = clock.now(edit tx)
  find(edit tx, person, id, now)
}

data Filter { holder: Name? = none, role: Name? = none, state: State? = none }

// `?holder=` is refused, or a caller with an empty name would be shown someone else's grant.
Filter is http.Query { null_is_none = false }

fn list_grants(
  person: Person,
  edit tx: Tx,
  filter: Filter,
  paging: owned.Wanted<100>,
) -> Page<Grant> {
  var rows = with_state(access.visible_grants(person), clock.now(edit tx))
  if filter.holder is some(holder) { rows = rows.where("holder = {holder}") }
  if filter.role is some(role) { rows = rows.where("role = {role}") }
  if filter.state is some(state) { rows = rows.where("state = {state}") }
  tx.page<Grant>(rows, "id desc", paging.page())
}
