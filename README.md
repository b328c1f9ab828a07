# Timed Privilege Broker

An HTTP service on Postgres that grants temporary administrator roles after a peer's approval. It
refuses approvals that would form a circle within a shift, lets a holder pass a role on, revokes a
grant together with its descendants, and tells an officer who held a role at any past moment. It
keeps the record of who holds what, and the systems that honor a role ask it.

## Running it
It needs Postgres 14 or later. To try it on a development database, at http://127.0.0.1:8080:

    stet build
    export OPERATOR_TOKEN=$(openssl rand -hex 16)
    kit/bin/with-database tmp/main &

For production, build with `stet release`, and set OPERATOR_TOKEN, DATABASE_URL, and if you need
them HOST, PORT and HOSTS (the names that it answers to). Several copies can share a database.

```sh
post() { curl -s "127.0.0.1:8080$2" -H "Authorization: Bearer $1" --json "${3-}"; echo; }
hire() {
  post "$OPERATOR_TOKEN" /people "{\"name\":\"$1\",\"kind\":\"$2\"}" > /dev/null
  post "$OPERATOR_TOKEN" "/people/$1/token" | cut -d'"' -f4
}
olga=$(hire olga officer) bo=$(hire bo approver) ann=$(hire ann engineer) cy=$(hire cy engineer)

post $olga /roles '{"name":"dba","max_minutes":480}'
post $olga /shifts '{"name":"Monday day"}'
post $ann /requests '{"role":"dba","minutes":120,"reason":"replica is lagging"}'
post $bo /requests/1/approve
post $ann /grants/1/pass-on '{"to":"cy","minutes":60,"reason":"covering for me"}'
post $bo /requests/2/approve
curl -s 127.0.0.1:8080/roles/dba/holders -H "Authorization: Bearer $olga"; echo
post $olga /grants/1/revoke    # ends Cy's grant too
```

## Routes
Callers send `Authorization: Bearer TOKEN`. A person is an `engineer`, an `approver` (an engineer
who may also approve) or an `officer`. The operator is whoever has OPERATOR_TOKEN.

| Route | Who | What it does |
|-|-|-|
| `POST /people` `{name, kind}` | operator | Adds a person |
| `POST`, `DELETE /people/:name/token` | operator | Replaces their token, or locks them out |
| `POST /roles` `{name, max_minutes}` | officer | Defines a role |
| `POST /shifts` `{name, starts_at?}` | officer | Schedules a shift, or starts one now. Each runs until the next starts |
| `DELETE /shifts/:id` | officer | Cancels a shift that hasn't started |
| `GET /people`, `/roles`, `/shifts`, `/shifts/current` | any person | |
| `POST /requests` `{role, minutes, reason}` | engineer | Asks for a role |
| `POST /grants/:id/pass-on` `{to, minutes, reason}` | its holder | Asks to pass it to a colleague |
| `POST /requests/:id/approve` | approver | Makes the grant, and returns it |
| `POST /requests/:id/refuse` | approver | |
| `POST /requests/:id/withdraw` | its requester | |
| `GET /requests?state=`, `/requests/:id` | any person | `pending`, `approved`, `refused`, `withdrawn` or `lapsed` |
| `GET /grants?holder=&role=&state=`, `/grants/:id` | any person | `active`, `expired` or `revoked` |
| `POST /grants/:id/revoke` | an officer, or whoever holds, passed on or approved it | Ends it and its descendants |
| `GET /roles/:role/holders?at=` | officer | Who held it then, or now, each with the `chain` of grants from the first down to theirs |
| `GET /healthz` | anyone | |

Approvers and officers see every request and grant, and other engineers only those that they asked
for or got. Times are RFC 3339, to the microsecond. A list has up to 100 `items`, and takes `limit`,
and its `next` as `after`. To page through holders, also pass the `at` of the first reply. A write
that's repeated with the same `idempotency-key` header is done once, except for replacing a token.

A refusal is `{error, code}`. An approval can get 409 with `own_request`, `circle`, `parent_ended`,
`already_closed` or `no_shift`.

## How sure it is
**Proved,** of the function that decides each approval (src/policy.stet), for any facts it's given:
- Nobody approves themselves, and a shift that has no circle never gets one, of any length.
- It refuses only an approval that would leave a circle, or whose parent has ended.
- A grant starts when it's approved and expires when its minutes are up, or when its parent ends if
  that's sooner.

It's also proved that an audit's chain leads from a grant with no parent down to the holder's, by
looking up each parent in turn. Reading those facts from the database is only tested.

**Checked by the database at each commit** (src/database.stet): a grant matches its request and a
peer's approval, only a grant's holder passes it on, a child lies within its parent's life even
after a revocation, and no request, approval or grant is deleted or changed, except to close or
revoke it once.

**Only tested:** that approvals and revocations which arrive together take turns (src/clock.stet),
in simulation and across two real copies of the server; which shift an approval falls in; which
grants a revocation ends and an audit finds, against a plain model; who may call and see what; and
crashes and retries. test/largest.py runs a shift of 20,000 approvals.
