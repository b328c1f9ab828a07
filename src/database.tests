// No route sends these statements. They show that the database would refuse a route's mistake.
import keys
import sql
import tasks
import server/scenarios { move_clock }
import server/test_db
import ./scene {
  Office, approve, ask, delegate, hire, new_token, offer, open_office, revoke, set_policy,
  signed_in, staffed_office, test_keys, with_server,
}

with scenarios
with Keys, keys.KeyChecks = test_keys()

// Ann holds grant 1, and passed it to Cy as grant 2. Grant 3 is revoked. Request 4 is pending.
fn with_history(scene: fn()) {
  with_server(() => {
    (olga, ann, bo) = (open_office(), hire("ann", "engineer"), hire("bo", "approver"))
    _ = hire("cy", "engineer")
    _ = delegate(ann, approve(bo, ask(ann)).int_at("id"), "cy", bo)
    _ = revoke(olga, approve(bo, ask(ann)).int_at("id"))
    _ = ask(ann)
    scene()
  })
}

const turn: Sql = "update clock set at = greatest(at + interval '1 microsecond', clock_timestamp())"

// Runs the statements in one transaction, at the level that the server uses.
fn save(statements: [Sql]) {
  with db.Pool = db.new_pool(), db.Db = test_db.of_scene() {
    db.read_committed(tx => {
      for statement in statements { tx.execute(db.unchecked(statement)) }
    })
  }
}

// Whether saving the statements fails, because of the rule or the constraint of that name.
fn refuses(rule: Str, statements: [Sql]) -> Bool {
  save(statements) catch e { return e.operator_message().contains(rule) }
  false
}

const source: Str = embed "database.stet"

// The names in the list at the top of database.stet.
fn listed_rules() -> List<Text> {
  source.lines().filter_map(line => line.strip_prefix("// - ").map(item => copy item.cut(':').0))
}

// A rule from db_rules is a function with a prefix. Postgres names a constraint that we don't.
fn rules_in_force() -> List<Text> {
  test_db.rows("""
    select substr(proname, 9) from pg_proc where starts_with(proname, 'st_rule_')
    union all
    select tgname::text from pg_trigger where not tgisinternal and not starts_with(tgname, 'st_')
    union all
    select conname::text from pg_constraint
    where connamespace = current_schema()::regnamespace and contype in ('c', 'f', 'p', 'u', 'x')
      and conname !~ '_(pkey|fkey|key|check[0-9]*)$'
    """)
    .map(row => row[0] else panic("each has a name"))
}

test "database.stet lists just the rules that are in force" {
  with_server(() => {
    expect listed_rules().sorted() == rules_in_force().sorted()
    expect listed_rules().has("grant_goes_to_nobody_locked_out")
  })
}

test "history can't be deleted or rewritten" {
  with_history(() => {
    expect refuses("grant_is_kept", ["delete from role_grant where id = 2"])
    expect refuses("request_is_kept", ["delete from request where id = 4"])
    expect refuses("approval_is_final", ["update approval set approver = 'olga'"])
    expect refuses("request_is_closed_once", ["update request set closed_by = 'olga' where id = 1"])
    expect refuses("request_is_closed_once", ["update request set minutes = 480 where id = 4"])
    expect refuses("grant_keeps_its_approvers", [
      "update role_grant set earlier_approvers = array['cy'] where id = 1",
    ])
    expect refuses("grant_is_shortened_in_its_turn", [
      "update role_grant set expires_at = expires_at + interval '1 hour' where id = 1",
    ])
    expect refuses("grant_only_ends_sooner", ["update role_grant set holder = 'bo' where id = 2"])
    expect refuses("grant_only_ends_sooner", [
      "update role_grant set revoked_at = null, revoked_by = null, revoked_with = null where id = 3",
    ])
  })
}

test "a parent can't be revoked without its child" {
  with_history(() => {
    expect refuses("child_ends_within_parent", [
      turn,
      """
        update role_grant set revoked_at = (select at from clock), revoked_by = 'olga',
          revoked_with = 1
        where id = 1
        """,
    ])
  })
}

// Has the grant expire when `left` has passed since the last turn.
fn shortening(id: Int, left: Duration, by: Str = "olga") -> Sql {
  """
    update role_grant set expires_at = (select at from clock) + {left}::interval,
      shortened_by = {by}, shortened_at = (select at from clock)
    where id = {id}
    """
}

test "a grant's expiry is only brought forward, by a person in their turn, and not into the past" {
  rule: Str = "grant_is_shortened_in_its_turn"
  with_history(() => {
    expect refuses(rule, [shortening(2, 10m)])
    expect refuses(rule, [turn, shortening(2, -1us)])
    expect refuses(rule, [turn, shortening(2, 10m, by: "nobody")])
    expect refuses(rule, [
      turn,
      "update role_grant set expires_at = expires_at - interval '1 minute' where id = 2",
    ])
    expect refuses("grant_is_revoked_in_its_turn", [turn, shortening(3, 10m)])  // It was revoked.

    save([turn, shortening(2, 10m)])
    expect refuses(rule, [turn, shortening(2, 11m)])
    expect refuses(rule, [turn, "update role_grant set shortened_by = 'bo' where id = 2"])
    save([turn, shortening(2, 0s)])
    expect refuses(rule, [turn, shortening(2, 0s)])  // It has expired.
  })
}

test "a parent can't be shortened without its child, unless that was revoked" {
  with_history(() => {
    expect refuses("child_ends_within_parent", [turn, shortening(1, 10m)])
    save([turn, shortening(1, 10m), shortening(2, 10m)])
    expect revoke(signed_in("cy"), 2).status() == 200
    save([turn, shortening(1, 5m)])
  })
}

fn grant_for(length: Duration) -> Sql {
  """
    insert into role_grant
      (request_id, role, holder, depth, requested_by, approved_by, starts_at, expires_at)
    select 4, 'dba', 'ann', 0, 'ann', 'bo', at, at + {length}::interval from clock
    """
}

test "a grant has to be the one that a peer approved" {
  close: Sql = """
    update request set state = 'approved', closed_by = 'bo', closed_at = (select at from clock)
    where id = 4
    """
  approval: Sql = "insert into approval values (4, 1, 'bo', 'ann', 'ann')"
  with_history(() => {
    expect refuses("approver_is_a_peer", [
      "insert into approval values (4, 1, 'ann', 'ann', 'ann')",
    ])
    expect refuses("grant_is_what_was_approved", [turn, close, grant_for(60m)])
    expect refuses("grant_is_what_was_approved", [turn, close, approval, grant_for(61m)])
    expect refuses("only_a_holder_passes_on", [
      """
        insert into request (role, requester, recipient, parent_id, minutes, reason, requested_at)
        values ('dba', 'cy', 'bo', 1, 60, 'not mine to give', now())
        """,
    ])
  })
}

// All that an approval saves, with none of the route's tests.
fn approval_by_hand(
  request_id: Int,
  approver: Str,
  shift_id: Int = 1,
  backdated_by: Duration = 0s,
  policy_id: Int? = none,
  after: [Text] = [],
) -> List<Sql> {
  rows: Sql = """
    with closed as (
      update request set state = 'approved', closed_by = {approver},
        closed_at = (select at from clock) - {backdated_by}::interval
      where id = {request_id} returning *),
    approved as (
      insert into approval select id, {shift_id}, closed_by, requester, recipient from closed)
    insert into role_grant (request_id, role, holder, parent_id, depth, requested_by,
      approved_by, starts_at, expires_at, policy_id, earlier_approvers)
    select id, role, recipient, parent_id, num_nonnulls(parent_id), requester, closed_by,
      closed_at, closed_at + interval '1 minute', {policy_id}, {after}::text[]
    from closed
    """
  [turn, rows]
}

test "the saved approvals of a shift never form a circle, whatever their roles" {
  size = each(2..=4)
  with_server(() => {
    olga = open_office()
    _ = olga.post("/roles", `{"name":"root","max_minutes":60}`)
    ring = List.filled_by(size, i => hire("p{i}", "approver"))
    for i in 1..size { save(approval_by_hand(ask(ring[i]), "p{i - 1}")) }

    (last, approver) = (ask(ring[0], role: "root"), "p{size - 1}")
    expect refuses("approval_closes_no_circle", approval_by_hand(last, approver))
    next_shift = olga.post("/shifts", `{"name":"next"}`).int_at("id")
    save(approval_by_hand(last, approver, next_shift))
  })
}

test "a saved circle can't run through either side of a delegation" {
  (side, is_delegation_last) = (each("ann", "cy"), each(false, true))
  with_server(() => {
    (_, bo, ed) = (open_office(), hire("bo", "approver"), hire("ed", "approver"))
    (ann, _) = (hire("ann", "approver"), hire("cy", "approver"))
    offered = offer(ann, approve(bo, ask(ann)).int_at("id"), "cy").int_at("id")
    var pair: List<(Int, Str)> = [(offered, "ed"), (ask(ed), side)]
    if is_delegation_last { pair.reverse() }
    save(approval_by_hand(pair[0].0, pair[0].1))
    expect refuses("approval_closes_no_circle", approval_by_hand(pair[1].0, pair[1].1))
  })
}

test "two halves of a circle can't be saved together" {
  with_server(() => {
    _ = open_office()
    ids = ["p0", "p1"].map(name => ask(hire(name, "approver")))
    refused = simulate(only: [], () => {
      tasks.map_index(2, i => {
        refuses("approval_closes_no_circle", approval_by_hand(ids[i], "p{1 - i}"))
      })
    })

    expect refused.sorted() == [false, true]
    expect test_db.rows("select 1 from approval").size == 1
  })
}

test "an approval that's enough is saved with its grant, under the shift that's running" {
  with_history(() => {
    save([
      turn,
      "insert into shift select 2, 'running', at, 'olga' from clock",
      "insert into shift select 3, 'coming', at + interval '1 hour', 'olga' from clock",
    ])
    for shift_id in [1, 3] {
      expect refuses("approval_is_in_running_shift", approval_by_hand(4, "bo", shift_id))
    }

    expect refuses("approval_waits_or_makes_its_grant", [
      turn,
      "insert into approval values (4, 2, 'bo', 'ann', 'ann')",
    ])
    save(approval_by_hand(4, "bo", shift_id: 2))
  })
}

test "the schedule's past can't be changed, even if no approval is in it" {
  add: Sql = "insert into shift select 2, 'next', at + interval '1 hour', 'olga' from clock"
  cancel: Sql = "delete from shift where id = 2"
  with_server(() => {
    _ = open_office()
    expect refuses("shift_is_not_backdated", [add])
    expect refuses("shift_is_not_backdated", [
      turn,
      "insert into shift select 2, 'late', at - interval '1 microsecond', 'olga' from clock",
    ])
    expect refuses("shift_is_final", [turn, "update shift set starts_at = '2030-01-01'"])

    save([turn, add])
    save([turn, cancel])
    save([turn, add])
    move_clock(2h)
    expect refuses("started_shift_is_kept", [cancel])
    expect refuses("started_shift_is_kept", [turn, cancel])
    expect refuses("started_shift_is_kept", [
      "update clock set at = (select starts_at from shift where id = 2)",
      cancel,
    ])
  })
}

test "no grant starts or is revoked in the past, and the clock doesn't go back" {
  revoke_child: Sql = """
    update role_grant set revoked_at = (select at from clock), revoked_by = 'olga', revoked_with = 2
    where id = 2
    """
  with_history(() => {
    expect refuses("grant_starts_in_its_turn", approval_by_hand(4, "bo", backdated_by: 1us))
    expect refuses("approval_is_given_in_its_turn", [
      turn,
      "insert into approval select 4, 1, 'bo', 'ann', 'ann', at - interval '1 microsecond' from clock",
    ])
    expect refuses("grant_is_revoked_in_its_turn", [revoke_child])
    expect refuses("grant_is_revoked_in_its_turn", [revoke_child, turn])
    save([turn, revoke_child])

    expect refuses("clock_only_moves_forward", ["update clock set at = at"])
    expect refuses("clock_only_moves_forward", ["update clock set at = 'epoch'"])
    expect refuses("clock_is_kept", ["delete from clock"])
  })
}

test "only an approver's approval is saved, for an engineer and within the role's limit" {
  with_history(() => {
    for name in ["cy", "olga"] {
      expect refuses("approver_approves_an_engineer", approval_by_hand(4, name))
    }

    save([
      """
        insert into request (id, role, requester, recipient, minutes, reason, requested_at)
        values (5, 'dba', 'olga', 'olga', 480, 'for an officer', now())
        """,
    ])
    expect refuses("approver_approves_an_engineer", approval_by_hand(5, "bo"))
    expect refuses("request_is_within_role_limit", [
      """
        insert into request (id, role, requester, recipient, minutes, reason, requested_at)
        values (6, 'dba', 'ann', 'ann', 481, 'for too long', now())
        """,
    ])
  })
}

test "people and roles aren't changed or deleted, even before any history names them" {
  with_server(() => {
    (_, _) = (open_office(), hire("ann", "engineer"))
    expect refuses("person_keeps_name_and_kind", ["update person set kind = 'approver'"])
    expect refuses("person_keeps_name_and_kind", [
      "update person set name = 'x' where name = 'ann'",
    ])
    expect refuses("person_is_kept", ["delete from person where name = 'ann'"])
    expect refuses("role_is_final", ["update role set max_minutes = 481"])
    expect refuses("role_is_kept", ["delete from role"])
  })
}

test "a request is closed and a grant revoked by a person, or else by the operator's lock-out" {
  with_history(() => {
    expect refuses("request_names_its_closer", [
      "update request set state = 'withdrawn', closed_by = 'nobody', closed_at = now() where id = 4",
    ])
    expect refuses("request_names_its_closer", [
      "update request set state = 'refused', closed_by = '(operator)', closed_at = now() where id = 4",
    ])
    expect refuses("request_names_its_closer", [
      """
        insert into request
        values (5, 'dba', 'ann', 'ann', null, 60, 'an outage', now(), 'refused', 'nobody', now())
        """,
    ])
    expect refuses("grant_names_its_revoker", [
      turn,
      """
        update role_grant set revoked_at = (select at from clock), revoked_by = 'nobody',
          revoked_with = 2
        where id = 2
        """,
    ])
  })
}

test "no grant is saved for someone who's locked out" {
  with_history(() => {
    save(["update person set token_hash = null where name = 'ann'"])
    expect refuses("grant_goes_to_nobody_locked_out", approval_by_hand(4, "bo"))
  })
}

test "a policy is set in its turn, and is never changed or deleted" {
  add: Sql = "insert into policy select 1, 'dba', null, null, 2, 'olga', at from clock"
  with_history(() => {
    expect refuses("policy_is_set_in_its_turn", [add])
    save([turn, add])
    expect refuses("policy_is_final", ["update policy set approvals_needed = 1"])
    expect refuses("policy_is_kept", ["delete from policy"])
  })
}

test "no grant is saved for someone who isn't eligible, and no policy leaves one with them" {
  with_history(() => {
    expect refuses("policy_leaves_only_eligible_holders", [
      turn,
      "insert into policy select 1, 'dba', array['ann'], null, 1, 'olga', at from clock",
    ])
    move_clock(1h)
    save([turn, "insert into policy select 1, 'dba', array['cy'], null, 1, 'olga', at from clock"])
    expect refuses("grant_goes_to_someone_eligible", approval_by_hand(4, "bo", policy_id: 1))
  })
}

test "a grant is saved under its role's newest policy, on the word of one of its approvers" {
  with_server(() => {
    (olga, ann) = (open_office(), hire("ann", "engineer"))
    _ = (hire("bo", "approver"), hire("eve", "approver"))
    _ = (ask(ann), set_policy(olga), set_policy(olga, approvers: `["eve"]`))
    expect refuses("approver_is_among_the_roles", approval_by_hand(1, "bo", policy_id: 2))
    expect refuses("grant_is_under_newest_policy", approval_by_hand(1, "eve"))
    expect refuses("grant_is_under_newest_policy", approval_by_hand(1, "eve", policy_id: 1))
    save(approval_by_hand(1, "eve", policy_id: 2))
    expect refuses("grant_keeps_its_policy", ["update role_grant set policy_id = 1"])
  })
}

test "no grant is saved without enough different approvers, who each approved that request" {
  with_server(() => {
    Office { olga, bo, eve, ann, .. } = staffed_office()
    _ = hire("gus", "approver")
    _ = (set_policy(olga, needed: 3), ask(ann), ask(ann))
    _ = (approve(bo, 1), approve(eve, 1), approve(hire("hal", "approver"), 2))
    for names in ["", "bo", "bo bo", "bo fay", "bo gus", "bo hal", "bo eve gus"] {
      after: List<Text> = names.words().map(name => copy name)
      expect refuses(
        "grant_has_enough_approvers",
        approval_by_hand(1, "fay", policy_id: 1, after: after),
      )
    }

    save(approval_by_hand(1, "fay", policy_id: 1, after: ["bo", "eve"]))
  })
}

test "no grant is saved on an approval that has lapsed" {
  way = each(0..3)
  with_server(() => {
    Office { olga, bo, ann, .. } = staffed_office()
    _ = (set_policy(olga, needed: 2), approve(bo, ask(ann)))
    var shift_id = 1, policy_id = 1
    match way {
      0 => shift_id = olga.post("/shifts", `{"name":"next"}`).int_at("id")
      1 => policy_id = set_policy(olga, needed: 2).int_at("id")
      else => {
        // This is all that an older build's lock-out does to an approver.
        save([turn, "update person set token_hash = null where name = 'bo'"])
        _ = new_token("bo")
        save(["update person set locked_out_at = null"])
      }
    }

    expect refuses(
      "grant_has_enough_approvers",
      approval_by_hand(1, "eve", shift_id, policy_id: policy_id, after: ["bo"]),
    )

    expect ann.get("/requests/1").int_at("approvals_left") == 2
  })
}

test "no grant is saved on an approval whose token has been replaced" {
  with_server(() => {
    Office { olga, bo, ann, .. } = staffed_office()
    _ = (set_policy(olga, needed: 2), approve(bo, ask(ann)))

    // This is all that an older build's replacement does.
    save(["update person set token_hash = 'another' where name = 'bo'"])
    save(["update person set token_hash = token_hash"])
    expect refuses(
      "grant_rests_on_no_replaced_token",
      approval_by_hand(1, "eve", policy_id: 1, after: ["bo"]),
    )

    expect approve(signed_in("bo"), 1).status() == 202
    save(approval_by_hand(1, "eve", policy_id: 1, after: ["bo"]))
  })
}

test "an approval that waits is for its own request's people, while that's pending" {
  with_server(() => {
    Office { olga, ann, .. } = staffed_office()
    _ = (set_policy(olga, needed: 2), ask(ann), ann.post("/requests/{ask(ann)}/withdraw", ""))
    rule: Str = "approval_waits_or_makes_its_grant"
    expect refuses(rule, [turn, "insert into approval values (1, 1, 'bo', 'cy', 'cy')"])
    expect refuses(rule, [turn, "insert into approval values (2, 1, 'bo', 'ann', 'ann')"])
    save([turn, "insert into approval values (1, 1, 'bo', 'ann', 'ann')"])
  })
}
