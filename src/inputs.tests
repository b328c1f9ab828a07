// Input that a route would ignore is refused.
import keys
import server/scenarios { anonymous }
import ./scene { approve, ask, hire, moment_at, open_office, test_keys, with_server }

with scenarios
with Keys, keys.KeyChecks = test_keys()

test "a misspelled or empty filter is refused, and doesn't list everyone's" {
  with_server(() => {
    (olga, ann, bo) = (open_office(), hire("ann", "engineer"), hire("bo", "approver"))
    _ = approve(bo, ask(ann))
    misspelled = olga.get("/grants?holdr=cy&role=dba&state=active")
    expect misspelled.status() == 400 and misspelled.text_at("error").contains("holdr")
    expect olga.get("/roles/dba/holders?time=2020-01-01T00:00:00Z").status() == 400
    expect olga.get("/requests?state=").status() == 400

    expect olga.get("/grants?holder=cy&limit=1").status() == 200
    expect olga.get("/healthz?probe=1").status() == 200
    expect anonymous().get("/grants?holdr=cy").status() == 401
  })
}

test "an approver who tries to shorten a grant is refused, and doesn't give all of it" {
  with_server(() => {
    (_, ann, bo) = (open_office(), hire("ann", "engineer"), hire("bo", "approver"))
    path = "/requests/{ask(ann, minutes: 60)}"
    expect bo.post("{path}/approve", `{"minutes":5}`).status() == 400
    expect bo.post("{path}/approve?minutes=5", "").status() == 400
    expect bo.post("{path}/refuse", `{"reason":"no"}`).status() == 400
    expect bo.get(path).text_at("state") == "pending"

    grant = bo.post("{path}/approve", `{}`)
    expect grant.status() == 201
    expect moment_at(grant, "ends_at") - moment_at(grant, "starts_at") == 60m
  })
}
