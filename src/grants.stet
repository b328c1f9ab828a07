// Grants: who holds a role, from when and until when. Nothing has to run for one to expire.
import error
import json { Json }
import sql { Row }
import server/db { Page, Tx }
import server/http { Attempt }
import server/owned
import server/row_ids { Id }
import server/verbs { Verbs }
import ./access { Grants }
import ./callers { Account, Person }
import ./clock { Present, Turn }
import ./names { Name }
import ./queues
import ./roles { Minutes }

pub fn add_routes(edit router: http.Router<Account>) {
  router.read("GET /grants", list_grants)
  router.read("GET /grants/:id", show_grant)
  queues.add_change(edit router, "POST /grants/:id/revoke", revoke_grant)
  queues.add_change(edit router, "POST /grants/:id/shorten", shorten_grant)
}

// A grant that hasn't ended is suspended while the database's clock is set back.
pub type State = active | suspended | expired | revoked
pub State is Json
pub State is Row

pub fn State.has_ended(self) -> Bool { self is :expired | :revoked }

pub data Grant is Row {
  id: Id<Grants>,
  request_id: Int,
  role: Text,
  holder: Text,
  parent_id: Int?,  // the grant that it was passed on from
  depth: Int,       // how many times it was passed on
  requested_by: Text,
  approved_by: Text,
  approvers: List<Text>,  // all who counted, oldest first, so `approved_by` is the last
  policy_id: Int?,        // the policy that it was made under
  starts_at: Moment,
  expires_at: Moment,
  ends_at: Moment,  // when it was revoked, or else when it expires
  revoked_by: Text?,
  revoked_with: Int?,   // the first in its chain that was revoked with it, maybe this one
  shortened_by: Text?,  // who last shortened it, or an ancestor that it would have outlived
  shortened_at: Moment?,
  state: State,
}

pub Grant is Json { writes_null = true }

// Adds the state that each grant has now. One has ended at the very moment of its end.
pub fn with_state(grants: sql.Rows<Grants>, now: Present) -> sql.Rows<Grant> {
  """
    select *, earlier_approvers || approved_by as approvers,
      case when revoked_at is not null then 'revoked' when ends_at <= {now.at} then 'expired'
        when {now.is_set_back} then 'suspended' else 'active' end as state
    from {grants}
    """
}

// Fails with 404 unless the person may see it.
pub fn find(edit tx: Tx, person: Person, id: Int, now: Present) -> Grant {
  error.found(tx.find<Grant>(with_state(access.visible_grants(person), now), Id<Grants>(id)))
}

fn show_grant(person: Person, id: Int) -> Grant {
  clock.read((tx, now) => find(edit tx, person, id, now))
}

data Filter { holder: Name? = none, role: Name? = none, state: State? = none }

// `?holder=` is refused, or a caller with an empty name would be shown someone else's grant.
Filter is http.Query { null_is_none = false }

fn list_grants(person: Person, filter: Filter, paging: owned.Wanted<100>) -> Page<Grant> {
  clock.read((tx, now) => {
    var rows = with_state(access.visible_grants(person), now)
    if filter.holder is some(holder) { rows = rows.where("holder = {holder}") }
    if filter.role is some(role) { rows = rows.where("role = {role}") }
    if filter.state is some(state) { rows = rows.where("state = {state}") }
    tx.page<Grant>(rows, "id desc", paging.page())
  })
}

fn find_unended(edit tx: Tx, person: Person, id: Int, turn: Turn) -> Grant {
  grant = find(edit tx, person, id, turn.present())
  if grant.state.has_ended() {
    fail clock.too_late("that grant has already ended", code: "already_ended")
  }

  grant
}

data NewLength is Json { minutes: Minutes }

// Descendants that would outlive the grant are cut short with it. An approval of a child either had
// its turn before this one, and its grant is among those, or has it afterward, and finds the new
// end.
fn shorten_grant(person: Person, edit tx: Tx, id: Int, new: NewLength) -> Attempt<Grant> {
  clock.change(edit tx, person, (same, turn) => {
    grant = find_unended(edit same, person, id, turn)
    family = access.grants_to_end_early(person, turn, grant)
      else fail error.forbidden("only an officer or a party to a grant may shorten it")
    end = shortened_end(grant, new.minutes, turn.now)
      else fail error.conflict("that wouldn't make the grant any shorter", code: "not_shorter")
    same.execute("""
      update {family}
      set expires_at = {end}, shortened_by = {person.name}, shortened_at = {turn.now}
      where expires_at > {end}
      """)
    find(edit same, person, id, turn.present())
  })
}

// It's none unless that's sooner than the grant expires. If the minutes are already up, it ends
// now, since the role has been held until now and history isn't rewritten.
fn shortened_end(grant: Grant, minutes: Minutes, now: Moment) -> Moment? {
  // Nobody gains any time, and nothing changes about a moment that has passed.
  claim if result is some(end) { now <= end < grant.expires_at }

  // It then lasts just as long as was asked, unless it has already lasted longer.
  claim if result is some(end) {
    length = end.micros() - grant.starts_at.micros()
    length == minutes * 60_000_000 or (end == now and length > minutes * 60_000_000)
  }

  // While it lasts, only a length that's no shorter is refused.
  claim if result is none and now < grant.expires_at {
    grant.expires_at.micros() - grant.starts_at.micros() <= minutes * 60_000_000
  }

  end = max(grant.starts_at + 1m * minutes, now)
  if end < grant.expires_at { end } else { none }
}

data Revocation is Json { grant: Grant, descendants_ended: Int }

// An approval of a child either had its turn before this one, and its grant is ended here, or has
// it afterward, and finds that its parent has ended.
fn revoke_grant(person: Person, edit tx: Tx, id: Int) -> Attempt<Revocation> {
  clock.change(edit tx, person, (same, turn) => {
    grant = find_unended(edit same, person, id, turn)
    family = access.grants_to_end_early(person, turn, grant)
      else fail error.forbidden("only an officer or a party to a grant may revoke it")
    ended = same.execute_and_count("""
      update {family} set revoked_at = {turn.now}, revoked_by = {person.name}, revoked_with = {id}
      """)
    Revocation { grant: find(edit same, person, id, turn.present()), descendants_ended: ended - 1 }
  })
}
