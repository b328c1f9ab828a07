// A time that a caller gives is refused, or else comes back as the same moment in RFC 3339.
import json
import keys
import time
import server/scenarios { Reply }
import ./scene { moment_at, open_office, test_keys, with_server }

with scenarios
with Keys, keys.KeyChecks = test_keys()

const zones: List<(Text, Duration)> = [
  ("Z", 0s),
  ("+00:01", 1m),
  ("-00:01", -1m),
  ("+23:59", 24h - 1m),
  ("-23:59", 1m - 24h),
]

fn in_utc(local: Str) -> Moment { time.parse("{local}Z") else panic("that isn't a time") }

// Sends `local` in each zone. It has to be accepted whenever RFC 3339 can write it in UTC.
fn check_zones(local: Str, field: Str, send: fn(Str) -> Reply) {
  for (zone, offset) in zones {
    (meant, reply) = (in_utc(local) - offset, send("{local}{zone}"))
    if in_utc("0000-01-01T00:00:00") <= meant <= in_utc("9999-12-31T23:59:59.999999") {
      expect reply.status() < 300 and moment_at(reply, field) == meant
    } else {
      expect reply.status() == 400
    }
  }
}

test "a shift starts at the moment that was given, up to the end of 9999" {
  local = each("2030-06-01T12:00:00.000001", "9999-12-31T23:59:00", "9999-12-31T23:59:59.999999")
  with_server(() => {
    olga = open_office()
    check_zones(local, "starts_at", given => {
      olga.post("/shifts", json.object().put("name", "next").put("starts_at", given).finish())
    })
  })
}

test "an audit is about the moment that was given, back to the start of the year 0" {
  local = each("2020-06-01T12:00:00.000001", "0000-01-01T00:00:59.999999", "0000-01-01T00:00:00")
  with_server(() => {
    olga = open_office()
    check_zones(local, "at", given => olga.get("/roles/dba/holders?at={given.replace("+", "%2B")}"))
  })
}
