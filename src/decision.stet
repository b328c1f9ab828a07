// Decides whether an approval may be given, and how long its grant lasts.
import ./circles { Link, closes_circle, has_circle }
import ./roles { Minutes }

pub type Refusal = own_request | circle | parent_ended

// An approval that passed every test. A grant can only be made from one of these.
pub check Permit { pub link: Link, pub starts_at: Moment, pub expires_at: Moment }

// `parent_ends_at` is none unless the role is being passed on. `earlier` holds all the approvals of
// the current shift.
pub fn decide(
  link: Link,
  minutes: Minutes,
  parent_ends_at: Moment?,
  earlier: [Link],
  now: Moment,
) -> Permit {
  claim if succeeds { result.link == link and result.starts_at == now }

  // It lasts as long as was asked, unless its parent ends first, and never longer than either.
  claim if succeeds {
    result.expires_at == now + 1m * minutes or parent_ends_at == some(result.expires_at)
  }

  claim if succeeds {
    result.expires_at.micros() - now.micros() <= minutes * 60_000_000
  }

  claim if succeeds and parent_ends_at is some(end) { now < end and result.expires_at <= end }

  // Nobody approves themselves, and a shift that has no circle never gets one.
  claim if succeeds {
    link.approver != link.requester and link.approver != link.recipient
  }

  claim if succeeds and not has_circle(earlier) { not has_circle(earlier + [link]) }

  // Nothing else is refused.
  claim if fails {
    has_circle(earlier + [link]) or (parent_ends_at is some(end) and end <= now)
  }

  var expires_at = now + 1m * minutes
  if parent_ends_at is some(end) {
    if end <= now { fail Refusal.parent_ended }
    expires_at = min(expires_at, end)
  }

  if closes_circle(earlier, link) {
    is_own = link.approver == link.requester or link.approver == link.recipient
    fail if is_own { Refusal.own_request } else { Refusal.circle }
  }

  Permit { link, starts_at: now, expires_at }
}
