// The approvals that a request has been given, which of them count, and whether that's enough.
import sql { Row }
import server/db { Tx }
import ./access
import ./callers { Person }
import ./circles { Link }
import ./policies { Policy }

pub data Given is Row {
  request_id: Int,
  by: Text,
  at: Moment,
  shift_id: Int,
  giver_locked_out_at: Moment?,  // the last time that they were
  token_replaced_at: Moment?,    // the last time that the giver's was
  went_into_grant: Bool,
}

// All the approvals of these requests, oldest first. An older build saved each with its grant, and
// with no time of its own. Only someone's last approval can be in a grant, since any other lapsed.
pub fn given_to(edit tx: Tx, person: Person, request_ids: [Int]) -> List<Given> {
  grants = access.visible_grants(person)
  tx.all<Given>("""
    select request_id, approver as by, shift_id,
      coalesce(at, (select starts_at from {grants} made where made.request_id = given.request_id)) as at,
      (select locked_out_at from {access.people(person)} where name = given.approver)
        as giver_locked_out_at,
      (select token_replaced_at from {access.people(person)} where name = given.approver)
        as token_replaced_at,
      row_number() over (partition by request_id, approver order by given.at desc) = 1 and exists (
        select 1 from {grants} made
        where made.request_id = given.request_id
          and given.approver = any(made.earlier_approvers || made.approved_by)) as went_into_grant
    from {access.visible_approvals(person)} given
    where request_id = any({request_ids}) order by given.at
    """)
}

// Whether an approval of a pending request still counts, in the running shift and under the newest
// policy. No lapse is stored, since a shift can start with no write.
pub fn Given.is_waiting(self, shift_id: Int, policy: Policy?) -> Bool {
  if policy is some(newest) and newest.set_at >= @at { return false }
  if @giver_locked_out_at is some(moment) and moment >= @at { return false }
  if @token_replaced_at is some(moment) and moment >= @at { return false }
  @shift_id == shift_id and policies.is_approver(policy, @by)
}

pub type Objection = not_eligible | already_approved

// Enough approvers agree. A grant can only be made with one of these.
pub check Quorum { pub earlier_approvers: List<Text>, pub policy_id: Int? }

// These three restate the rules for the claims below, and share nothing with the code.
spec fn allows(list: List<Text>?, name: Text) -> Bool {
  if list is some(names) { names.has(name) } else { true }
}

spec fn needed(policy: Policy?) -> Int {
  if policy is some(newest) { newest.approvals_needed } else { 1 }
}

// Whether the policy allows `name` to approve, and they gave an approval that hasn't lapsed.
spec fn agrees(name: Text, given: [Given], shift_id: Int, policy: Policy?) -> Bool {
  any each in given {
    each.by == name
      and each.shift_id == shift_id
      and (if policy is some(newest) { newest.set_at < each.at and allows(newest.approvers, name) })
      and (if each.giver_locked_out_at is some(moment) { moment < each.at })
      and (if each.token_replaced_at is some(moment) { moment < each.at })
  }
}

// Those whose approvals are waiting, oldest first.
fn waiting_among(given: [Given], shift_id: Int, policy: Policy?) -> List<Text> {
  claim every name: Text { result.has(name) == agrees(name, given, shift_id, policy) }
  claim every i in 0..result.size, j in 0..i { result[i] != result[j] }

  var waiting = List<Text>()
  for each in given {
    if each.is_waiting(shift_id, policy) { waiting.push_unique(each.by) }
  }

  waiting
}

// Adds the approval `link` to those that its request was `given`. It's none if more are needed.
pub fn count(link: Link, given: [Given], shift_id: Int, policy: Policy?) -> Quorum? {
  proved require if policy is some(newest) { allows(newest.approvers, link.approver) }

  // A quorum is the caller and all who agree. They're different people, and as many as are needed.
  claim if succeeds and result is some(quorum) {
    earlier = quorum.earlier_approvers
    earlier.size + 1 >= needed(policy)
      and not earlier.has(link.approver)
      and (every i in 0..earlier.size, j in 0..i { earlier[i] != earlier[j] })
      and every name: Text { earlier.has(name) == agrees(name, given, shift_id, policy) }
  }

  // The harm: where a policy asks for more, nobody makes a grant alone, however often they approve.
  claim if succeeds and result is not none and needed(policy) > 1 {
    any each in given { each.by != link.approver }
  }

  // It waits only if too few agree.
  claim if succeeds and result is none {
    waiting_among(given, shift_id, policy).size + 1 < needed(policy)
  }

  // It's refused just if the recipient isn't eligible, or the caller's approval is already waiting.
  claim fails
    == ((policy is some(newest) and not allows(newest.eligible, link.recipient))
      or agrees(link.approver, given, shift_id, policy))

  if not policies.is_eligible(policy, link.recipient) { fail Objection.not_eligible }

  waiting = waiting_among(given, shift_id, policy)
  if waiting.has(link.approver) { fail Objection.already_approved }
  if waiting.size + 1 < policies.approvals_needed(policy) { return none }
  Quorum { earlier_approvers: waiting, policy_id: policy.map(newest => newest.id.value) }
}
