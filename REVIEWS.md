# Reviews

## 2027-01-07, at e298b7e (after shortening)
**No bug found.** All of this ran against the built program on Postgres, moving the database's clock
where needed:
- About 24,000 random calls to two copies, from one caller and from twelve at once, with the clock
  jumping both ways. No circle formed, no child outlived its parent, no shortening added time or came
  from the wrong person, every grant met its policy, no audit's answer changed, and nothing got a 500.
- Odd numbers, JSON, names, times, paths, query parameters, cursors and idempotency keys, and strangers.
- Shortening a suspended grant, one whose minutes had gone by, and one with a revoked child, a
  grandchild and a pending offer. Upgrading from the build before shortening while that still served.
- Killing the server during retried shortenings, cutting its database connections, and freezing a copy.
- 20,000 descendants, in a wide tree and at depth 100. Shortening or revoking them took 3 s, and a
  lock-out 9 s. A lock-out that ended 200,000 requests took 8 s.

### For the owner to decide
Each of these was seen and could hurt a user, but may be as you want it. Worst first:
1. **A mistaken length ends a grant at once.** Thirty minutes in, Ann sent `{"minutes":5}`, as she
   might for "five more". She got 200, and her grant and Cy's child expired then. Only a new approval
   brings them back. This is the open question in NOTES.md.
2. **A repeated lock-out can answer 204 and do nothing.** Di was locked out, and later got a new token
   and a grant. A lock-out under the first one's `idempotency-key` left her both. A script that always
   uses a key such as `lock-out-di` would meet this. Likewise, a repeated approval said `active` of a
   revoked grant. NOTES.md has both.
3. **A wrong clock can add time, or stop the broker.** A 60-minute grant was `active` after the clock
   ran on 100 minutes with no calls and was set back. One read while the clock was 14 months ahead
   ended a grant for good, and approvals got 503 once it was put right. README.md has both.
4. **One slow change can hold up everyone.** During the 8 s lock-out, 60 changes queued at one copy.
   A plain `GET /grants` and a token replacement there then waited 7 s too, though neither takes a turn.
   With one copy frozen during a flood, a revocation on the other took 18 s. Only that wait is in NOTES.md.
5. **A grant reads as `active` until the call that ends it is saved.** While a grant with 20,000
   children was being shortened to expire at once, it was `active` 1.5 s after its new `expires_at`.
   Rule 17 in NOTES.md holds from the reply on. An audit waits for the change, so it isn't affected.
6. **An approver who's been taken off a role can still cut short a grant that they approved,** by
   shortening it as well as by revoking it. NOTES.md has this.

## 2027-01-07, at 747cf85 (where the review above didn't look)
**One small bug found.** All of this ran against the built program on Postgres, and the rest held:
- HTTP itself: chunked, compressed, pipelined and held-back bodies, repeated parameters, headers and
  fields, other methods, a key reused on another route, and 900 strangers who never finish a body.
- A million grants over nearly six years, where no call took a second. An audit of 100 separate chains
  of depth 100, with the longest names and three approvers each, even with 48 such pages at once.
- 5,400 token replacements racing approvals, lock-outs and policies on two copies. Replacing a token
  during a flood from 800 connections. 300 readers across an expiry, by the real clock.
- A lock-out and a policy that waited 75 s for their turn, and a lock-out whose caller hung up.
- Four copies starting together on an empty database, kills during start-up and migration, upgrades
  from the first build and the one before policies, a dump and restore, and a database whose defaults
  have another time zone, date style and isolation level.

### Bug: a chunked body that's too large gets 500
- **Input:** anyone who's signed in sends over 65,536 bytes with `Transfer-Encoding: chunked`, as a
  client does when it streams a body:

      head -c 65537 /dev/zero | tr '\0' ' ' |
        curl -X POST -T - -H "Authorization: Bearer $ann" 127.0.0.1:8080/grants/1/revoke

  A request whose `reason` is a pasted log of 70,000 characters does it too.
- **Right answer:** 413, which the same bytes get with a `Content-Length`, or else 400. The mistake is
  the caller's. README.md and rule 11 in NOTES.md say that an unwanted body gets 400, and a 500 tells a
  client that the write may have been saved and is worth retrying.
- **What it did:** 500 `{"error":"it failed"}`, on all five routes that I tried, and it logged "the
  request's body isn't available here". Nothing was changed. A chunked body of 65,536 bytes is handled
  properly, and a stranger gets 401.

### For the owner to decide
These were seen too, and are in addition to the six above. Worst first:
1. **README.md's steps for moving to a backup give roles back.** They say to repeat later revocations,
   lock-outs and new tokens, but not policies or shortenings. After a restore, Cy again held a role that
   a policy had taken from him, Di got it on one approval though that policy needed three and left her
   out, and a grant that was shortened to a minute had its four hours back. Also, a circle that had been
   refused was accepted, and ids were given out again: approving what had been Ann's request 7 for
   `dba` gave Di `root`.
2. **Replacing a stolen token leaves the thief's approval waiting.** Bo's old token gave one of two
   approvals. After it was replaced, Eve's approval made the grant. Only a lock-out lapses it.
   README.md has this.
3. **An older build's lock-out leaves that person's offers open.** Di was locked out under the first
   build. After the upgrade, her offer to Cy was approved, and he got the role through her. Repeating the
   lock-out, as README.md says to, ended both grants.
4. **A locked-out officer's scheduled shifts still start.** One did, and a circle that had just been
   refused was then accepted. Another officer has to find such shifts and cancel them.
5. **Nobody can decline a role that's being passed to them.** Cy could read the offer, but got 404 for
   withdrawing it and 403 for refusing it. He then held the role, as audits will show, and can only
   revoke it afterward.
