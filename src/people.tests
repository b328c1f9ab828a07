import keys
import server/scenarios { anonymous }
import ./scene { outcome, register, test_keys, with_server, with_token }

with scenarios
with Keys, keys.KeyChecks = test_keys()

test "the operator adds a person once, under a plain name" {
  with_server(() => {
    expect register("ann", "engineer").body == `{"name":"ann","kind":"engineer"}`
    expect outcome(register("ann", "officer")) == "409 name_taken"
    expect register("Ann", "engineer").status() == 400
    expect register("bo", "operator").status() == 400
  })
}

test "a stranger adds nobody" {
  with_server(() => {
    body = `{"name":"eve","kind":"officer"}`
    expect anonymous().post("/people", body).status() == 401
    expect with_token("eve", "a guess at the operator's token").post("/people", body).status()
      == 401
  })
}
