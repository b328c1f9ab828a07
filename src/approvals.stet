// Approving a request, which is the only way that a grant is made.
import error
import sql
import server/db { Tx }
import server/http { Accepted, Attempt, Created, Reply }
import server/row
import ./access { Approvals }
import ./callers { Account, Approver }
import ./circles { Link }
import ./clock { Turn }
import ./decision { Refusal }
import ./grants { Grant }
import ./people
import ./policies
import ./queues
import ./requests { RequestView }
import ./shifts { Shift }
import ./tally { Objection }

pub fn add_routes(edit router: http.Router<Account>) {
  queues.add_change(edit router, "POST /requests/:id/approve", approve_request)
}

type Outcome = waiting(RequestView) | granted(Grant)

Outcome is Reply {
  fn respond(take self) -> http.Response {
    match take self {
      :waiting(request) => Accepted(request).respond()
      :granted(grant) => Created(grant).respond()
    }
  }
}

fn approve_request(approver: Approver, edit tx: Tx, id: Int) -> Attempt<Outcome> {
  clock.change(
    edit tx,
    approver.person,
    (same, turn) => give_approval(edit same, turn, approver, id),
  )
}

// A refusal undoes all of this, so the request stays pending for another approver.
fn give_approval(edit tx: Tx, turn: Turn, approver: Approver, id: Int) -> Outcome {
  // A grant needs a permit, and that's decided on this caller, request and turn.
  claim before access.grants_to_issue(permit, _) {
    any decision.decide(_, _, _, _, _) returned given { identical(given, permit) }
  }

  claim before decision.decide(link, minutes, _, _, now) {
    link.approver == approver.person.name
      and now == turn.now
      and any requests.find(_, _, found_id, _) returned request {
        found_id == id
          and minutes == request.minutes
          and link.requester == request.requester
          and link.recipient == request.recipient
      }
  }

  // A child is decided on its own parent's end.
  claim before decision.decide(_, _, parent_ends_at, _, _) {
    any requests.find(_, _, _, _) returned request {
      (request.parent_id is none and parent_ends_at is none)
        or any grants.find(_, _, found_id, _) returned parent {
          request.parent_id == some(found_id) and parent_ends_at == some(parent.ends_at)
        }
    }
  }

  // The search for a circle is given all that was found for the shift at this turn's time.
  claim before shifts.shift_at(_, _, moment) { moment == turn.now }
  claim before decision.decide(_, _, _, earlier, _) {
    any shifts.shift_at(_, _, _) returned running {
      any links_in(_, _, searched) returned found { running == some(searched) and earlier == found }
    }
  }

  // Even an approval that only waits has passed that decision.
  claim if succeeds { decision.decide returned _ }

  // A grant needs a quorum too. That's counted for the same approval, from this request's others,
  // in the running shift and under the policy of this request's role.
  claim before access.grants_to_issue(_, quorum) {
    any tally.count(_, _, _, _) returned counted { identical(counted, some(quorum)) }
  }

  claim before tally.count(link, given, shift_id, policy) {
    (any decision.decide(_, _, _, _, _) returned permit { permit.link == link })
      and (any tally.given_to(_, _, ids) returned found { ids == [id] and given == found })
      and (any shifts.shift_at(_, _, _) returned running {
        running is some(shift) and shift.id.value == shift_id
      })
      and any requests.find(_, _, _, _) returned request {
        any policies.of_role(_, _, role) returned newest {
          role == request.role and newest == policy
        }
      }
  }

  // Those others are looked up only once their givers' tokens are held.
  claim before tally.given_to(_, _, _) { callers.hold_tokens_of_givers(request_id: id) returned _ }

  // The grant's time wouldn't start to run out until the clock had caught up.
  if turn.is_set_back { fail clock.set_back() }

  me = approver.person
  to_decide = access.requests_to_decide(approver, turn)
  request = requests.find(edit tx, to_decide.read_only(), id, turn.now)
  policy = policies.of_role(edit tx, me, request.role)
  if not policies.is_approver(policy, me.name) { fail policies.not_role_approver() }

  requests.require_pending(request)
  shift = shifts.shift_at(edit tx, me, turn.now)
    else fail error.conflict("the first shift hasn't started", code: "no_shift")

  // An older build's lock-out left its requests pending.
  people.require_not_locked_out(edit tx, me, request.recipient)

  var parent: Grant? = none
  if request.parent_id is some(parent_id) {
    parent = grants.find(edit tx, me, parent_id, turn.present())
  }

  approvals = access.approvals(approver, turn)
  earlier = links_in(edit tx, approvals.read_only(), shift)
  link = Link { approver: me.name, requester: request.requester, recipient: request.recipient }
  permit = decision.decide(
    link,
    request.minutes,
    parent?.ends_at,
    earlier,
    turn.now,
  ) catch refusal {
    fail_with_refusal(refusal)
  }

  callers.hold_tokens_of_givers(edit tx, approver, id)
  given = tally.given_to(edit tx, me, [id])
  counted = tally.count(link, given, shift.id.value, policy) catch objection {
    fail_with_objection(objection)
  }

  tx.execute("""
    insert into {approvals} (request_id, shift_id, approver, requester, recipient, at)
    values ({id}, {shift.id}, {link.approver}, {link.requester}, {link.recipient}, {turn.now})
    """)
  quorum = counted else return :waiting(requests.view(edit tx, me, request, turn.now))

  _ = requests.close(edit tx, turn, to_decide, request, me, :approved)
  depth = parent.map(grant => grant.depth + 1) else 0
  grant_id = row.required(tx.execute_one<Int>("""
    insert into {access.grants_to_issue(permit, quorum)}
      (request_id, role, holder, parent_id, depth, requested_by, approved_by, starts_at, expires_at,
        earlier_approvers, policy_id)
    values ({id}, {request.role}, {permit.link.recipient}, {request.parent_id}, {depth},
      {permit.link.requester}, {permit.link.approver}, {permit.starts_at}, {permit.expires_at},
      {quorum.earlier_approvers}::text[], {quorum.policy_id})
    returning id
    """))
  :granted(grants.find(edit tx, me, grant_id, turn.present()))
}

fn links_in(edit tx: Tx, approvals: sql.Rows<Approvals>, shift: Shift) -> List<Link> {
  tx.all<Link>(
    "select distinct approver, requester, recipient from {approvals} where shift_id = {shift.id}"
  )
}

fn fail_with_refusal(refusal: Refusal) -> never {
  match refusal {
    :own_request => fail error.conflict("nobody may approve themselves", code: "own_request")
    :parent_ended => fail requests.parent_ended()
    :circle =>
      fail error.conflict("that would close a circle of approvals in this shift", code: "circle")
  }
}

fn fail_with_objection(objection: Objection) -> never {
  match objection {
    :not_eligible => fail policies.not_eligible()  // An older build that's still serving took it.
    :already_approved =>
      fail error.conflict("your approval is waiting for others", code: "already_approved")
  }
}
