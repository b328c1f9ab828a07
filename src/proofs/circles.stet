// Why a search from the people who gain by an approval finds exactly the circles that it closes.
part of circles

// ## If the search reaches the approver, there's a circle

// Whether each person gains by `new`, or was approved by someone before them.
spec fn is_search_order(earlier: [Link], new: Link, order: [Text]) -> Bool {
  every at, person in order {
    person == new.requester
      or person == new.recipient
      or any prior in 0..at { approved(earlier, order[prior], person) }
  }
}

// Retraces the search, to give a chain from the new approver to `order[at]`.
spec fn trail(earlier: [Link], new: Link, order: [Text], at: Int) -> [Text] {
  decreases at

  if not (0 <= at < order.size) { return [] }
  prior = order[..at].find_where(person => approved(earlier, person, order[at]))
    else return [new.approver, order[at]]
  trail(earlier, new, order, prior) + [order[at]]
}

proof fn trail_is_chain(earlier: [Link], new: Link, order: [Text], at: Int) {
  require is_search_order(earlier, new, order), 0 <= at < order.size
  decreases at

  spec people = trail(earlier, new, order, at)
  claim people.size >= 2 and people[0] == new.approver and people[people.size - 1] == order[at]
  claim is_chain(earlier + [new], people)

  if order[..at].find_where(person => approved(earlier, person, order[at])) is some(prior) {
    trail_is_chain(earlier, new, order, prior)
  }
}

proof fn reaching_closes_circle(earlier: [Link], new: Link, order: [Text]) {
  require is_search_order(earlier, new, order)
  claim if order.has(new.approver) { has_circle(earlier + [new]) }

  if order.find(new.approver) is some(at) { trail_is_chain(earlier, new, order, at) }
}

// ## If it doesn't, there's no new one

spec fn is_closed(links: [Link], group: Set<Text>) -> Bool {
  every approver: Text, person: Text {
    if group.has(approver) and approved(links, approver, person) { group.has(person) }
  }
}

proof fn chain_stays_inside(links: [Link], group: Set<Text>, people: [Text], from: Int, to: Int) {
  require is_closed(links, group), is_chain(links, people), 0 <= from <= to < people.size
  decreases to
  claim if group.has(people[from]) { group.has(people[to]) }

  if from < to { chain_stays_inside(links, group, people, from, to - 1) }
}

// The new approval leads into a group that no approval leads out of, so no circle goes through it.
proof fn missing_closes_nothing(earlier: [Link], new: Link, group: Set<Text>) {
  require is_closed(earlier, group), group.has(new.requester), group.has(new.recipient)
  claim if not group.has(new.approver) and not has_circle(earlier) {
    not has_circle(earlier + [new])
  }

  if not group.has(new.approver) and not has_circle(earlier) {
    prove every walk: Walk {
      if is_circle(earlier + [new], walk.people) { false }
    } by {
      spec people = walk.people
      prove every i in 1..people.size { approved(earlier, people[i - 1], people[i]) } by {
        chain_stays_inside(earlier + [new], group, people, i, people.size - 1)
        chain_stays_inside(earlier + [new], group, people, 0, i - 1)
      }
    }
  }
}
