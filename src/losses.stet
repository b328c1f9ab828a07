// Ending someone's access, which a lock-out and a policy both do. Their pending requests are
// withdrawn, and their grants are revoked with their descendants. access.stet picks out those rows.
import server/db { Tx }
import ./access
import ./callers { Officer, Operator }
import ./clock { Turn }

// Who is losing access: one person to every role, or to one role all who aren't eligible for it.
pub type Affected = locked_out(name: Text) | ineligible(role: Text, eligible: List<Text>)

// Only the operator and an officer can cause one of these. `by` is what history calls them.
pub check Loss { pub affected: Affected, pub by: Text }

pub fn by_lock_out(_: Operator, name: Str) -> Loss {
  Loss { affected: :locked_out(name), by: callers.operator_name }
}

pub fn by_policy(officer: Officer, role: Str, eligible: [Text]) -> Loss {
  Loss { affected: :ineligible(role, eligible), by: officer.person.name }
}

pub fn end_access(edit tx: Tx, turn: Turn, loss: Loss) {
  // Requests go first, or their offers would lapse with their grants and not be withdrawn.
  withdraw_requests(edit tx, turn, loss)
  revoke_grants(edit tx, turn, loss)
}

// A request that has lapsed stays so.
fn withdraw_requests(edit tx: Tx, turn: Turn, loss: Loss) {
  tx.execute("""
    update {access.lost_requests(loss, turn)}
    set state = 'withdrawn', closed_by = {loss.by}, closed_at = {turn.now}
    where state = 'pending' and not exists (
      select 1 from {access.grant_ends()} parent
      where parent.id = request.parent_id and parent.ends_at <= {turn.now})
    """)
}

// Each grant goes with the first in its chain that someone affected holds, which has the lowest id.
fn revoke_grants(edit tx: Tx, turn: Turn, loss: Loss) {
  descents = access.descents(loss)
  tx.execute("""
    update {access.lost_grants(loss, turn)}
    set revoked_at = {turn.now}, revoked_by = {loss.by}, revoked_with = (
      with recursive chain as (
        select * from {descents} own where own.id = role_grant.id
        union all
        select parent.* from {descents} parent join chain on parent.id = chain.parent_id)
      select min(chain.id) from chain where chain.is_affected)
    """)
}
