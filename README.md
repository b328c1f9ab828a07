# Timed Privilege Broker

Engineers sometimes need an administrator role, such as `dba`, for a few hours. They ask this HTTP
service for it, a peer approves or refuses, and the role ends by itself. The broker keeps the record of
who holds what in Postgres, and the systems that honor a role ask it. A security officer can learn who
held a role at any past moment, through whom, and on whose approval.

- An **engineer** may ask for roles and hold them. An **approver** is an engineer who may also approve
  or refuse. An **officer** defines roles and shifts and reads the audit, but holds no role. The
  **operator** runs the service, adds people and gives them their tokens.
- A **grant** says that one person holds one role until a set time. It's made when their **request** has
  been approved. Its holder may **offer** to pass the role on to a colleague, and if that's approved too,
  the colleague gets a **child** grant. A child never outlives its parent, so revoking a grant ends all of
  its descendants.
- A **shift** is a period of work. Everyone shares one schedule, and each shift runs until the next starts.
- A **circle** is a loop of approvals: you approve yourself, two people approve each other, or a longer
  chain comes back to where it began. The broker refuses an approval that would close a circle within one
  shift, so two people may approve each other only in different shifts.
- A role's **policy** says who may hold it, who approves it, and how many of them must agree.

## Trying it
You need Stet, curl 7.82 or later, and Postgres 14 or later. Paste this into bash in the project's folder,
with no DATABASE_URL or PORT set. It builds the broker, which takes a few minutes the first time, and
starts it on a new database. Ann then gets `dba` and passes it to Cy, and Olga audits and revokes it.

```bash
stet build
export OPERATOR_TOKEN=$(openssl rand -hex 16)
DATA=$(mktemp -d) kit/bin/with-database tmp/main > tmp/broker.log 2>&1 &
broker=$!
until curl -fs 127.0.0.1:8080/healthz > /dev/null; do kill -0 $broker || break; sleep 1; done

get() { curl -sS "127.0.0.1:8080$2" -H "Authorization: Bearer $1"; }
post() { curl -sS "127.0.0.1:8080$2" -H "Authorization: Bearer $1" --json "${3-}"; }
show() { grep -oE "\"($1)\":[^],}]*" | paste -sd ' ' -; }
hire() {
  post "$OPERATOR_TOKEN" /people "{\"name\":\"$1\",\"kind\":\"$2\"}" > /dev/null
  post "$OPERATOR_TOKEN" "/people/$1/token" | cut -d'"' -f4
}
olga=$(hire olga officer) bo=$(hire bo approver) ann=$(hire ann engineer) cy=$(hire cy engineer)

post $olga /roles '{"name":"dba","max_minutes":480}' | show name
post $olga /shifts '{"name":"Monday day"}' | show name
post $ann /requests '{"role":"dba","minutes":120,"reason":"replica is lagging"}' | show 'id|state'
post $bo /requests/1/approve | show 'id|holder|state'
post $ann /grants/1/pass-on '{"to":"cy","minutes":60,"reason":"covering for me"}' | show 'id|state'
post $bo /requests/2/approve | show 'id|holder|parent_id|state'
get $olga /roles/dba/holders | show 'holder|approved_by'
post $olga /grants/1/revoke | show 'state|descendants_ended'
get $cy /grants/2 | show 'holder|state'
kill $broker
```

Each reply is JSON, from which `show` picks a few fields. After the build's messages you should see these
lines, and if you don't, tmp/broker.log says why. The seventh has each holder, followed by their chain.

```text
"name":"dba"
"name":"Monday day"
"id":1 "state":"pending"
"id":1 "holder":"ann" "state":"active"
"id":2 "state":"pending"
"id":2 "holder":"cy" "parent_id":1 "state":"active"
"holder":"ann" "holder":"ann" "approved_by":"bo" "holder":"cy" "holder":"ann" "approved_by":"bo" "holder":"cy" "approved_by":"bo"
"state":"revoked" "descendants_ended":1
"holder":"cy" "state":"revoked"
```

## Routes
Callers send `Authorization: Bearer TOKEN`. The operator is whoever has OPERATOR_TOKEN.

**The operator has to be trusted, since they could act as anyone.** They can give themselves any
person's token, and an audit can't tell what they do with it from what that person did.

| Route | Who | What it does |
|-|-|-|
| `POST /people` `{name, kind}` | operator | Adds an `engineer`, an `approver` or an `officer` |
| `POST /people/:name/token` | operator | Gives them a token, in place of any that they had |
| `DELETE /people/:name/token` | operator | Locks them out (see below) |
| `GET /people` | any person | Lists people. `locked_out` is true for anyone without a token, even someone just added |
| `POST /roles` `{name, max_minutes, policy?}` | officer | Defines a role, with its first policy if it should never be open |
| `GET /roles` | any person | Lists the roles, each with its current `policy` or null |
| `POST /roles/:role/policies` `{eligible, approvers, approvals_needed}` | officer | Sets its policy (see below) |
| `GET /roles/:role/policies` | any person | Lists its policies, newest first |
| `POST /shifts` `{name, starts_at?}` | officer | Schedules a shift, or starts one now |
| `DELETE /shifts/:id` | officer | Cancels a shift that hasn't started |
| `GET /shifts`, `/shifts/current` | any person | Shows the schedule, or the running shift |
| `POST /requests` `{role, minutes, reason}` | engineer | Asks for a role |
| `POST /grants/:id/pass-on` `{to, minutes, reason}` | its holder | Offers it to a colleague, which makes a request |
| `POST /requests/:id/approve` | one of the role's approvers | Approves it. The last approval that's needed gets 201 and the grant, and an earlier one gets 202 and the request |
| `POST /requests/:id/refuse` | one of the role's approvers | Refuses it, which closes it |
| `POST /requests/:id/withdraw` | its requester | Withdraws it |
| `GET /requests?state=`, `/requests/:id` | any person | Shows requests, which are `pending`, `approved`, `refused`, `withdrawn` or `lapsed` |
| `GET /grants?holder=&role=&state=`, `/grants/:id` | any person | Shows grants, which are `active`, `suspended`, `expired` or `revoked` |
| `POST /grants/:id/revoke` | an officer, or whoever holds it, passed it on or is among its `approvers` | Ends it and its descendants |
| `POST /grants/:id/shorten` `{minutes}` | whoever may revoke it | Brings its expiry forward (see below) |
| `GET /roles/:role/holders?at=` | officer | Audits who held it then, or now, each with the `chain` of grants from the first down to theirs |
| `GET /healthz` | anyone | Says that the server is up |

**Only an `active` grant is held.** A grant is `suspended` while the database's clock is far behind.

Approvers and officers see every request and grant, and other engineers only those that they asked
for or got. Times are RFC 3339, to the microsecond. A list has up to 100 `items`, and takes `limit`,
and its `next` as `after`. To page through holders, also pass the `at` of the first reply. A write
that's repeated with the same `idempotency-key` header is done once. Replacing a token and locking
someone out ignore that header, and act every time.

Every route but `/healthz` answers 400 to a query parameter that it doesn't take, and names it. An
empty filter, such as `?state=`, gets 400 too. Where the table shows no body, any but an empty one or
`{}` gets 400. A body of over 65,536 bytes gets 413, whether or not it comes in chunks.

A refusal is `{error}`, and may also have a `code`. An approval can get 409 with `own_request`,
`circle`, `parent_ended`, `already_closed`, `already_approved`, `no_shift` or `locked_out`.

## Policies
A role with no policy is open to any engineer, on any one approver's word. A policy has three fields,
and none may be left out:
- `eligible` lists who may hold the role, or is null for any engineer or approver. `[]` retires the role.
- `approvers` lists who may approve or refuse it, or is null for any approver. A list needs at least
  `approvals_needed` names.
- `approvals_needed` is 1 to 3, for asking and for passing on alike.

A list has up to 200 names, without repeats, and may name someone who's locked out. A policy also
shows its `id`, `set_by` and `set_at`. The newest applies at once, to pending requests too.

**Holding.** Asking for a role, or to pass it on, gets 409 `not_eligible` if whoever would get it isn't
eligible, unless it's refused for another reason. At its `set_at`, a policy ends that role's grants and
pending requests for everyone who isn't eligible, as a lock-out would (see below). `revoked_by` and
`closed_by` name the officer, and `revoked_with` is the chain's first grant whose holder isn't eligible.
Other grants stay, however they were approved.

**Approving.** An approver who isn't among the role's gets 403 `not_role_approver`. An approval that
isn't the last one needed waits, and counts toward circles for that whole shift. It lapses, which means
that it will never count toward the grant, when the next shift starts, the role gets any new policy, its
giver is locked out or has their token replaced, or the request ends without a grant. Its giver may then
approve again.
- A request has `approvals`, oldest first, each `{by, at, counts}`. One counts if it's waiting or went
  into the grant. `approvals_left` is how many more it needs, or null unless it's pending.
- A grant has `approvers`, who are those that counted, oldest first. `approved_by` is the last, and its
  time runs from their approval. `policy_id` is the policy that it was made under, or null.

## Shortening a grant
`minutes`, from 1 to 527,040, is the grant's new length in all, counted from its `starts_at`. It needs
no approval, doesn't count toward circles, and works on a suspended grant too. The reply is the grant,
which then runs out as any does. Its request still shows the minutes that were asked for.
- The refusals are those of revoking, in order: 404, 409 `already_ended` and 403. Then a length that
  wouldn't bring `expires_at` any earlier gets 409 `not_shorter`.
- Descendants that would outlive the new end expire at it too.
- **If that many minutes have already gone by, the grant expires at once,** and not in the past.
- Every grant shows who last shortened it and when, in `shortened_by` and `shortened_at`, or null.

## Locking someone out
A lock-out removes the person's token, and does these at the same moment:
- It revokes each grant that they hold and that hasn't ended, with its descendants. `revoked_by` is
  `(operator)`, which is nobody's name, and `revoked_with` is the first of their grants in that chain.
  Grants that they only approved stay.
- It withdraws each pending request that they made or would gain by, with `closed_by` `(operator)`.
- It lapses each approval of theirs that's waiting. Replacing their token does this too, but leaves
  grants and requests as they are.

Asking to pass a role to them then gets 409 `locked_out`. A new token brings nothing back. A lock-out
that's retried late removes any token that they've been given since.

An officer's policies stay in force after their lock-out, and the shifts that they scheduled still start.
Another officer has to find those shifts and cancel them, since a new shift can clear the way for a circle.

## How sure it is
### What's proved
These hold of the functions that make each decision, whatever facts they're given.
- **Circles** (src/decision.stet). Nobody approves themselves, and a shift that has no circle never gets
  one, of any length. This step refuses an approval only if the shift would then have a circle, or the
  grant to be passed on has ended.
- **A new grant's length** (src/decision.stet). It starts when it's approved. It's set to expire when its
  minutes are up, or when its parent ends if that's sooner.
- **Counting approvals** (src/tally.stet). A grant needs as many different approvers as the role's policy
  asks for, each allowed by that policy, and with that many this step allows it. An earlier approval
  counts exactly when it was given in this shift, after the policy was set, and after its giver was last
  locked out or had their token replaced. Dating those is only tested. This step refuses exactly when the
  recipient isn't eligible, or the caller's approval is already waiting.
- **Approving** (src/approvals.stet). Every approval has to pass the step for circles, and every grant the
  count too. They're given the caller, the time, and the request, parent, shift, policy and earlier
  approvals that were looked up for that call.
- **Shortening** (src/grants.stet). The new end is earlier than the grant's expiry, and not in the past. It
  gives the length that was asked for, or is now if the grant has already lasted longer. For a grant that
  hasn't ended, a length is refused only if it's no shorter. That the route gives this arithmetic the
  right grant, minutes and time is only tested.
- **Audits** (src/audit.stet). A chain runs from a grant with no parent down to the holder's, and each
  grant in it is the one that was looked up as the next one's parent. Finding who held the role is only
  tested.

It isn't proved that the SQL finds the right rows and saves what was decided, or that the rules hold when
calls arrive together. Nor is it proved who may call a route, revoke or shorten, which code a refusal
gets, or what a revocation, a shortening, a lock-out or a policy ends. Those are left to what follows.

### What the database checks
It checks these on every write. The top of src/database.stet lists each rule by name.
- A shift's approvals never form a circle, whatever their roles, even if they're saved together.
- A grant matches its request, is within its role's limit, and has as many different approvers as the
  role's newest policy needs. Each is a peer whom that policy allows, and whose approval hadn't lapsed.
- No grant is made for an officer, or for someone who's locked out or isn't eligible, and no policy leaves
  one with someone who isn't eligible.
- Only a grant's holder passes it on, and a child lies within its parent's life, even after a revocation
  or a shortening. A grant's expiry is only ever brought forward, and never into the past.
- The broker's saved time only moves forward, and no grant, revocation, shortening, approval, policy or
  shift is backdated. No shift is changed, or deleted once it has started.
- No person, role, policy, request, approval or grant is deleted or changed, except to replace or remove
  a token, to close a request or revoke a grant once, or to shorten a grant that hasn't ended.

These don't stop the database's owner from truncating a table or turning a check off. The checks on
circles, shifts, dates, limits, tokens and kinds of people came later, and didn't look at rows already
saved.

### What's only tested
- The service agrees with a plain model about who may ask, which approvals are accepted and shown as
  waiting, who holds a role now, who may shorten a grant, what each kind of change ends, and which grants
  an audit finds.
- Changes that arrive together are made one at a time, in simulation and across two real copies of the
  server. An audit's answer is final, even if it's given during a change.
- A revocation, a shortening, a lock-out or a policy is all or nothing, despite crashes and retries.
- Each route lets in only the callers that it's for, who see and change only what they may. An engineer
  who's no party to a request or a grant gets the same replies whatever is in it, and so does the
  operator. How long a reply takes isn't tested.
- A token that's removed or replaced while its request is on the way gets 401 on every route, and no grant
  is made on a replaced token's approval, which the database checks too. A lock-out acts whatever its
  headers.
- A mistaken policy is refused, and only a role's approvers may refuse its requests.
- No route ignores a query parameter or a body, and each answers a chunked body as it would a whole one.
- What has been shown to be over stays over when the database's clock is set back. While that's over a
  minute behind, no route says that a role is held now.
- Queued calls, on any route, hold up neither reading a grant nor replacing a token.
- Databases from older builds open. The example above and the commands for moving to a backup run as
  they're shown, though on the tests' own build and database.
- The scripts in test/ run a shift of 20,000 approvals, a shortening of as many children, the longest
  policies, a policy that ends 100,000 requests, a lock-out that ends 200,000, and 1,000 queued changes.

## For the operator
### Running it in production
Build it with `stet release`. Set DATABASE_URL and an OPERATOR_TOKEN of at least 16 bytes, and if you need
them HOST, PORT and HOSTS (the names that it answers to). Several copies can share a database.

### Upgrading from an older build
A new build brings the database up to date as it starts.
- **Stop every copy of a build from before policies before you set one.** Such a build won't start on
  this database, but one that's still running ignores policies. The database refuses its grants for a
  role that has one, but it would let anyone ask for that role, and any approver refuse.
- **An older build's lock-out only removed the token, so repeat it** to end what it left. Until then,
  approving a role for that person gets 409 `locked_out`, but they keep their grants, and their offers to
  others can still be approved.
- **A token that an older build replaced lapsed no approvals.** If such a build still serves, it counts an
  approval that a later replacement lapsed, but the database refuses its grant.

### Queues
Changes take turns, so while a slow one is being made the rest are queued. Each has 30 s in all, and gets
503 if its turn hasn't come by then. A lock-out or a policy has as long as it needs.

In trials, a lock-out took 5 to 10 s to end 100,000 requests, and 5 to 12 s for 20,000 grants. A policy
costs about the same, and revoking or shortening 20,000 descendants took 3 s. Replacing a token takes no
turn, so do that first to stop an account that's flooding the broker.

**Reads and replacing a token aren't queued,** with these exceptions:
- An audit of now, or of a moment since the last change, takes a turn, so it waits for a slow change.
  So does a read of grants, requests or the current shift, if a grant has expired or a shift has started
  since the last change.
- Replacing a token waits for the change that's being made, if that's by or about its owner, or counts
  their approval.

**How many can be queued** at one copy depends on its machine: 28% of `ulimit -Hn`, such as 1,152 for 4,096,
and at most 3 for each MiB of memory. Any more may get 503, and then aren't made. Calls that take a turn
use at most 4 of a copy's 16 database connections, so if you set SQL_POOL, keep it at 8 or more.

### If the database's clock is wrong
The broker takes its time from the database, and saves it as it goes. That saved time never goes back,
so if the clock is set back, it stands still until the clock catches up. While the clock is over a
minute behind it:
- Every grant that hasn't ended is `suspended`. Its times don't change, and it can be revoked or
  shortened.
- Approving, passing a grant on and asking for a role's holders with no `at` get 503 `clock_set_back`.
  An audit with `at` still works.

Once the clock is within a minute, those grants are `active` again until their ends.

**Whoever mends the clock needs a way in without the broker,** since nobody holds a role meanwhile.

The broker has no other clock to compare with, so these limits remain:
- A clock that's behind by a minute or less suspends nothing, so a grant can gain that minute each time.
- Time that passed with nothing saved isn't remembered. If the clock is set back into such a stretch,
  a grant gains that much, and an expiry that nobody was there to see can be undone.
- A clock that has stopped or runs slow isn't noticed, and grants last longer by it.
- Nor is a clock that's ahead, until it's put right. It ends grants early, for good, and whatever
  happens meanwhile keeps its wrong date.

**After a large error,** such as a clock that was a year ahead, no route moves the saved time back,
because that would rewrite history. `select at from clock` shows it. You have three choices:
- Wait for the clock to catch up. Have an officer revoke what `GET /grants?state=suspended` lists, or
  those grants become active then.
- Move to a new database, or to a backup from before the error, as below.
- Put the clock forward again, as a stopgap. The broker then works at once, but with wrong dates.

### Moving to a backup
A backup can't know what came later, so **no access comes with it.** These steps end all of its grants,
pending requests and tokens, and start a new shift, since its circles lack the later approvals. From the
old database, which they have to be able to read, they take the people and roles that were added since,
each role's last policy, and how far the ids had got.

1. Stop every copy of the broker, so that the old database changes no more.
2. Create an empty database that nothing else uses yet, and set these:
   - `OLD_URL` and `NEW_URL`: the two databases.
   - `BACKUP`: a file from `pg_dump -Fc`.
   - `PROGRAM`: this build, such as `out/main`.
   - `SPARE_PORT`: a free port that no proxy leads to.
3. Run this in bash. If it doesn't print `Moved.`, start again with an empty database.

```bash
export OPERATOR_TOKEN=$(openssl rand -hex 16)
(
  set -euo pipefail
  old() { psql -XAtq -F ' ' -v ON_ERROR_STOP=1 -d "$OLD_URL" "$@"; }
  new() { psql -XAtq -v ON_ERROR_STOP=1 -d "$NEW_URL" "$@"; }
  send() { curl -fsS -X "$2" "127.0.0.1:$SPARE_PORT$3" -H "Authorization: Bearer $1" --json "${4-}"; }

  # Restore it, with no tokens. To move to a new database with no history, leave out these two lines.
  pg_restore --exit-on-error --no-owner -d "$NEW_URL" "$BACKUP"
  new -c "update person set token_hash = null"

  # Start a copy for these steps alone.
  DATABASE_URL=$NEW_URL HOST=127.0.0.1 PORT=$SPARE_PORT "$PROGRAM" &
  broker=$!
  trap 'kill $broker; wait' EXIT
  until curl -fs "127.0.0.1:$SPARE_PORT/healthz" > /dev/null; do kill -0 $broker; sleep 1; done

  # Add the later people and roles, and skip every id that was used.
  old <<'SQL' | new > /dev/null
    select format('insert into person values (%L, %L) on conflict do nothing;', name, kind) from person;
    select format('insert into role values (%L, %s) on conflict do nothing;', name, max_minutes) from role;
    select format('select setval(%L, %s);', 'request_id_seq', last_value) from request_id_seq;
    select format('select setval(%L, %s);', 'role_grant_id_seq', last_value) from role_grant_id_seq;
    select format('select setval(%L, %s);', 'policy_id_seq', last_value) from policy_id_seq;
    select format('select setval(%L, %s);', 'shift_id_seq', last_value) from shift_id_seq;
SQL

  # Lock everyone out, which ends every grant and pending request.
  new -c "select name from person" | while read -r name; do
    send "$OPERATOR_TOKEN" DELETE "/people/$name/token"
  done

  # An officer who's added just for this sets each role's last policy, and starts a shift.
  mover=move-$(date +%s)
  send "$OPERATOR_TOKEN" POST /people "{\"name\":\"$mover\",\"kind\":\"officer\"}" > /dev/null
  token=$(send "$OPERATOR_TOKEN" POST "/people/$mover/token" | cut -d'"' -f4)
  old -c "select distinct on (role) role, json_build_object(
      'eligible', eligible, 'approvers', approvers, 'approvals_needed', approvals_needed)
    from policy order by role, id desc" | while read -r role policy; do
    send "$token" POST "/roles/$role/policies" "$policy" > /dev/null
  done
  send "$token" POST /shifts '{"name":"After the move"}' > /dev/null
  send "$OPERATOR_TOKEN" DELETE "/people/$mover/token"
  echo Moved.
)
```

4. Start the broker with `NEW_URL` as its DATABASE_URL, and the new OPERATOR_TOKEN that's now in your
   shell. Only then let others reach it.
5. Hand out new tokens, but not to anyone who had been locked out. Those who hadn't are in the old
   database's `select name from person where token_hash is not null`.
6. Have an officer check `GET /shifts`. The shifts to come are the backup's, so they lack any that was
   scheduled since, and have any that was canceled.

**Audits of the time before the move belong to the old database,** so keep it. The new one lacks what
came after the backup, and shows the backup's grants as held until they expired or the move ended them.
A copy that serves the old one still takes its tokens and shows its grants, so let only officers reach it.
