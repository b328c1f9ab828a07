// A plain model of the broker, written from the spec's words. It imports none of the code that it
// checks. People are numbered from 0, and a grant is known by its place in `grants`. An `id` is
// what the service called the row. Time goes in whole minutes.

pub data Asked {
  role: Text,
  requester: Int,
  recipient: Int,
  parent: Int?,
  minutes: Int,
  id: Int,
  approvals: List<(Int, Bool)> = [],  // Each is its giver, and whether it's waiting.
}

pub fn Asked.waiting(self) -> List<Int> { @approvals.filter(each => each.1).map(each => each.0) }

pub data Held {
  role: Text,
  holder: Int,
  parent: Int?,
  from: Int,
  until: Int,
  id: Int,
  parties: List<Int>,  // who holds it, passed it on or approved it
}

pub data Rules { eligible: List<Int>? = none, approvers: List<Int>? = none, needed: Int = 1 }

pub fn allows(list: List<Int>?, person: Int) -> Bool {
  list.map(people => people.has(person)) else true
}

pub data Model {
  policies: Map<Text, Rules> = Map(),
  minute: Int = 0,
  pending: List<Asked> = [],
  grants: List<Held> = [],
  approved_this_shift: List<(Int, Int)> = [],
  locked_out: Set<Int> = Set(),
}

// ## Grants

// A grant is held while its own time lasts and its parent is held.
fn Model.is_held(self, index: Int, minute: Int) -> Bool {
  grant = @grants[index]
  grant.from <= minute < grant.until
    and (grant.parent.map(parent => @is_held(parent, minute)) else true)
}

pub fn Model.held_at(self, minute: Int) -> List<Int> {
  List.filled_by(@grants.size, index => index).filter(index => @is_held(index, minute))
}

// The ids of the grants from the first down to this one.
pub fn Model.chain(self, index: Int) -> List<Int> {
  grant = @grants[index]
  (grant.parent.map(parent => @chain(parent)) else []) + [grant.id]
}

// The id of the first grant that one of `people` holds in the chain down to this one.
pub fn Model.first_held_by(self, people: [Int], index: Int) -> Int? {
  grant = @grants[index]
  if grant.parent is some(parent) and @first_held_by(people, parent) is some(id) { return id }
  if people.has(grant.holder) { grant.id } else { none }
}

pub fn Model.revoke(edit self, index: Int) { @grants[index].until = @minute }

fn Model.end_of(self, index: Int) -> Int {
  grant = @grants[index]
  grant.parent.map(parent => min(grant.until, @end_of(parent))) else grant.until
}

pub fn Model.answer_to_shortening(self, person: Int, index: Int, minutes: Int) -> Text {
  grant = @grants[index]
  if not @is_held(index, @minute) { return "409 already_ended" }
  if not grant.parties.has(person) { return "403" }

  // A child starts later in its minute than its parent, so an end in the same minute isn't sooner.
  if grant.from + minutes >= @end_of(index) { "409 not_shorter" } else { "200" }
}

// The minutes in which it has already been held stay so.
pub fn Model.shorten(edit self, index: Int, minutes: Int) {
  @grants[index].until = max(@grants[index].from + minutes, @minute)
}

// ## Requests and approvals

pub fn Model.rules(self, role: Text) -> Rules { @policies.get(role) else Rules {} }

pub fn Model.answer_to_asking(self, role: Text, recipient: Int) -> Text {
  if @locked_out.has(recipient) { return "409 locked_out" }
  if allows(@rules(role).eligible, recipient) { "201" } else { "409 not_eligible" }
}

pub fn Model.has_lapsed(self, asked: Asked) -> Bool {
  asked.parent is some(parent) and not @is_held(parent, @minute)
}

fn Model.leads(self, from: Int, to: Int) -> Bool {
  from == to or @approved_this_shift.any(pair => pair.0 == from and @leads(pair.1, to))
}

pub fn Model.answer_to_approval(self, approver: Int, asked: Asked) -> Text {
  (sides, rules) = ([asked.requester, asked.recipient], @rules(asked.role))
  if not allows(rules.approvers, approver) { return "403 not_role_approver" }
  if @has_lapsed(asked) { return "409 parent_ended" }
  if sides.has(approver) { return "409 own_request" }
  if asked.waiting().has(approver) { return "409 already_approved" }
  if sides.any(side => @leads(side, approver)) { return "409 circle" }
  if asked.waiting().size + 1 == rules.needed { "201" } else { "202" }
}

// Records an approval of the pending request at `index`.
pub fn Model.approve(edit self, approver: Int, index: Int) {
  edit asked = @pending[index]
  @approved_this_shift.extend([(approver, asked.requester), (approver, asked.recipient)])
  asked.approvals.push((approver, true))
}

// Turns the pending request at `index` into a grant.
pub fn Model.grant(edit self, index: Int, id: Int) {
  asked = @pending.remove(index)
  @grants.push(Held {
    role: asked.role,
    holder: asked.recipient,
    parent: asked.parent,
    from: @minute,
    until: @minute + asked.minutes,
    id,
    parties: [asked.recipient, asked.requester] + asked.waiting(),
  })
}

// ## What lapses an approval

// `lapses` is given each approval's role and giver.
fn Model.lapse_approvals(edit self, lapses: fn(Text, Int) -> Bool) {
  for edit asked in @pending {
    for edit each in asked.approvals {
      if lapses(asked.role, each.0) { each.1 = false }
    }
  }
}

pub fn Model.start_shift(edit self) {
  @approved_this_shift.clear()
  @lapse_approvals((_, _) => true)
}

pub fn Model.set_policy(edit self, role: Text, rules: Rules) {
  @policies[role] = rules
  @lapse_approvals((asked_role, _) => asked_role == role)
}

pub fn Model.lock_out(edit self, person: Int) {
  @locked_out.add(person)
  @lapse_approvals((_, giver) => giver == person)
}

pub fn Model.replace_token(edit self, person: Int) {
  _ = @locked_out.swap_remove(person)
  @lapse_approvals((_, giver) => giver == person)
}
