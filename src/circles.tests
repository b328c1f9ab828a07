fn approves(approver: Str, person: Str) -> Link {
  Link { approver, requester: person, recipient: person }
}

expect closes_circle([], approves("ann", "ann"))
expect closes_circle([approves("ann", "bo")], approves("bo", "ann"))
expect closes_circle([approves("bo", "cy"), approves("ann", "bo")], approves("cy", "ann"))

// Approving someone twice, or by two ways, isn't a circle.
expect not closes_circle([approves("ann", "bo")], approves("ann", "bo"))
expect not closes_circle([approves("ann", "bo"), approves("bo", "cy")], approves("ann", "cy"))

test "passing a role on counts for both sides" {
  passed_on = Link { approver: "cy", requester: "ann", recipient: "bo" }
  side = each("ann", "bo")
  expect closes_circle([passed_on], approves(side, "cy"))
  expect closes_circle([approves(side, "cy")], passed_on)
  expect not closes_circle([passed_on], approves(side, "di"))
}

test "a circle of ten thousand is found, and isn't once a link is gone" {
  var line = List.filled_by(10_000, i => approves("p{i}", "p{i + 1}"))
  expect closes_circle(line, approves("p10000", "p0"))
  line.remove(5000)
  expect not closes_circle(line, approves("p10000", "p0"))
}
