import keys
import server/scenarios { set_peer }
import ./scene { open_office, test_keys, with_server }

with scenarios
with Keys, keys.KeyChecks = test_keys()

test "the health check answers without the database, and a signed-in route doesn't" {
  with_server(() => {
    olga = open_office()
    set_peer("sql", :down)
    expect olga.get("/healthz").status() == 200 and olga.get("/grants").status() == 503
  })
}
