// Decides whether an approval may be given, and how long its grant lasts.
import ./circles { Link, closes_circle, has_circle }
import ./roles { Minutes }

pub type Refusal = own_request | circle

// An approval that passed every test. A grant can only be made from one of these.
pub check Permit { pub link: Link, pub starts_at: Moment, pub expires_at: Moment }

// `earlier` holds all the approvals of the current shift.
pub fn decide(link: Link, minutes: Minutes, earlier: [Link], now: Moment) -> Permit {
  claim if succeeds { result.link == link and result.starts_at == now }
  claim if succeeds { result.expires_at == now + 1m * minutes }

  // Nobody approves themselves, and a shift that has no circle never gets one.
  claim if succeeds {
    link.approver != link.requester and link.approver != link.recipient
  }

  claim if succeeds and not has_circle(earlier) { not has_circle(earlier + [link]) }

  // Nothing else is refused.
  claim if fails { has_circle(earlier + [link]) }

  if closes_circle(earlier, link) {
    is_own = link.approver == link.requester or link.approver == link.recipient
    fail if is_own { Refusal.own_request } else { Refusal.circle }
  }

  Permit { link, starts_at: now, expires_at: now + 1m * minutes }
}
