import keys
import server/scenarios { move_clock }
import ./scene { approve, ask, hire, moment_at, open_office, test_keys, with_server }

with scenarios
with Keys, keys.KeyChecks = test_keys()

test "a grant runs from its approval, for as long as was asked" {
  with_server(() => {
    (_, ann, bo) = (open_office(), hire("ann", "engineer"), hire("bo", "approver"))
    request_id = ask(ann, minutes: 90)
    move_clock(1h)
    grant = approve(bo, request_id)
    expect grant.text_at("holder") == "ann" and grant.text_at("role") == "dba"
    expect grant.text_at("approved_by") == "bo"
    expect moment_at(grant, "expires_at") - moment_at(grant, "starts_at") == 90m

    move_clock(89m)
    expect ann.get("/grants?holder=ann&role=dba&state=active").json_at("items.0") == grant.body
    move_clock(1m)
    expect ann.get("/grants?state=active").int_at("items.size") == 0
    expect ann.get("/grants/{grant.int_at("id")}").text_at("state") == "expired"
  })
}

test "an engineer doesn't see a colleague's grant, and a filter matches exactly" {
  with_server(() => {
    (olga, bo) = (open_office(), hire("bo", "approver"))
    (ann, eve) = (hire("ann", "engineer"), hire("eve", "engineer"))
    id = approve(bo, ask(ann)).int_at("id")
    expect eve.get("/grants/{id}").status() == 404 and eve.get("/grants").int_at("items.size") == 0
    expect olga.get("/grants?holder=eve").int_at("items.size") == 0
    expect olga.get("/grants?role=root").int_at("items.size") == 0
    expect olga.get("/grants?holder=").status() == 400
  })
}
