import keys
import server/scenarios { Reply }
import ./scene {
  Office, approve, ask, new_token, staffed_office, test_keys, with_old_rows, with_server,
  with_token,
}

with scenarios
with Keys, keys.KeyChecks = test_keys()

// A request's approvals, with those that don't count in parentheses, as in "(bo) eve".
fn approvals(request: Reply) -> Text {
  List
    .filled_by(request.int_at("approvals.size"), i => {
      by = request.text_at("approvals.{i}.by")
      if request.json_at("approvals.{i}.counts") == "true" { by } else { "({by})" }
    })
    .join(" ")
}

test "a request shows its approval, and a grant its approver" {
  with_server(() => {
    Office { bo, ann, .. } = staffed_office()
    _ = (ask(ann), ask(ann))
    expect ann.get("/requests/1").json_at("approvals") == "[]"
    grant = approve(bo, 1)
    expect grant.json_at("approvers") == `["bo"]`

    approved = ann.get("/requests/1")
    expect approved.json_at("approvals")
      == `[{"by":"bo","at":AT,"counts":true}]`.replace("AT", grant.json_at("starts_at"))
    refused = bo.post("/requests/2/refuse", "")
    expect ann.get("/requests").json_at("items") == "[{refused.body},{approved.body}]"
  })
}

// Ann holds grant 1, on Bo's approval, and Cy's request 2 is pending. It's one block, since rows
// have to be saved in the transaction of their turn.
const before_policies: Sql = """
  do $$ begin
    insert into person values ('ann', 'engineer', 'a'), ('cy', 'engineer', 'c'),
      ('di', 'engineer', 'd'), ('bo', 'approver', 'b'), ('eve', 'approver', 'e'),
      ('fay', 'approver', 'f'), ('olga', 'officer', 'o');
    insert into role values ('dba', 480), ('logs', 480);
    update clock set at = now();
    insert into shift (name, starts_at, added_by) values ('day', now(), 'olga');
    insert into request
      (role, requester, recipient, minutes, reason, requested_at, state, closed_by, closed_at)
    values ('dba', 'ann', 'ann', 480, 'an outage', now(), 'approved', 'bo', now()),
      ('dba', 'cy', 'cy', 480, 'another', now(), 'pending', null, null);
    insert into approval values (1, 1, 'bo', 'ann', 'ann');
    insert into role_grant
      (request_id, role, holder, depth, requested_by, approved_by, starts_at, expires_at)
    values (1, 'dba', 'ann', 0, 'ann', 'bo', now(), now() + interval '8 hours');
  end $$
  """

test "a database from before policies shows each grant's one approval" {
  with_old_rows(35, [before_policies], () => {
    bo = with_token("bo", new_token("bo"))
    (grant, approved) = (bo.get("/grants/1"), bo.get("/requests/1"))
    expect grant.json_at("approvers") == `["bo"]` and grant.json_at("policy_id") == "null"
    expect approvals(approved) == "bo"
    expect approved.text_at("approvals.0.at") == grant.text_at("starts_at")
    expect approvals(bo.get("/requests/2")) == ""
  })
}
