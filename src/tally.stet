// The approvals that a request has been given, and which of them count.
import sql { Row }
import server/db { Tx }
import ./access { Person }

pub data Given is Row { request_id: Int, by: Text, at: Moment, went_into_grant: Bool }

// All the approvals of these requests, oldest first. An older build saved each with its grant, and
// with no time of its own.
pub fn given_to(edit tx: Tx, person: Person, request_ids: [Int]) -> List<Given> {
  grants = access.visible_grants(person)
  tx.all<Given>("""
    select request_id, approver as by,
      coalesce(at, (select starts_at from {grants} made where made.request_id = given.request_id)) as at,
      exists (
        select 1 from {grants} made
        where made.request_id = given.request_id
          and given.approver = any(made.earlier_approvers || made.approved_by)) as went_into_grant
    from {access.visible_approvals(person)} given
    where request_id = any({request_ids}) order by given.at
    """)
}
