// A grant's family is that grant and its descendants.
import sql
import ./access { Grants }
import ./clock { Turn }

// Narrows `grants` to the families of those that `heads` picks out, leaving out any that has ended.
pub fn live(
  grants: sql.Writable<Grants, sql.Everyone>,
  turn: Turn,
  heads: sql.Where<Grants>,
) -> sql.Writable<Grants, sql.Everyone> {
  unended = grants.where("ends_at > {turn.now}")
  unended.where("""
    id in (
      with recursive family as (
        select id from {unended.where(heads)}
        union
        select child.id from {unended} child join family on child.parent_id = family.id)
      select id from family)
    """)
}
