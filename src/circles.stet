// Circles of approval: people who each approved the next, where the last approved the first.
part proofs/circles

import graph
import sql { Row }

// Who approved whom. An approval counts for both the one who asked and the one who gets the role,
// who are the same person unless the role is being passed on.
pub data Link { approver: Text, requester: Text, recipient: Text }
pub Link is Row

pub spec fn approved(links: [Link], approver: Text, person: Text) -> Bool {
  any link in links {
    link.approver == approver and (link.requester == person or link.recipient == person)
  }
}

// Whether each of these people approved the next.
pub spec fn is_chain(links: [Link], people: [Text]) -> Bool {
  every i in 1..people.size { approved(links, people[i - 1], people[i]) }
}

// [ann, ann] is approving yourself, and [ann, bo, ann] is two people approving each other.
pub spec fn is_circle(links: [Link], people: [Text]) -> Bool {
  people.size >= 2 and people[0] == people[people.size - 1] and is_chain(links, people)
}

pub spec data Walk { people: List<Text> }  // of any length

pub spec fn has_circle(links: [Link]) -> Bool {
  any walk: Walk { is_circle(links, walk.people) }
}

// Whether `new` would close a circle among a shift's `earlier` approvals. It takes linear time.
pub fn closes_circle(earlier: [Link], new: Link) -> Bool {
  claim if result { has_circle(earlier + [new]) }
  claim if not result and not has_circle(earlier) { not has_circle(earlier + [new]) }
  claim if new.approver == new.requester or new.approver == new.recipient { result }

  approved_by = group_by_approver(earlier)
  downstream = graph.reachable<Text>(
    [new.requester, new.recipient],
    person => copy approved_by.get(person) else [],
  )
  proof reaching_closes_circle(earlier, new, downstream.keys())
  proof missing_closes_nothing(earlier, new, downstream)
  downstream.has(new.approver)
}

// For each approver, the people whom they approved.
fn group_by_approver(links: [Link]) -> Map<Text, List<Text>> {
  claim every approver: Text, person: Text {
    approved(links, approver, person)
      == (result.get(approver) is some(people) and people.has(person))
  }

  var approved_by = Map<Text, List<Text>>()
  for link in links {
    edit people = approved_by.get_or_insert(link.approver, [])
    people.push(link.requester)
    people.push(link.recipient)
  }

  approved_by
}
