# Reviews

## 2027-01-07, at e298b7e (after shortening)
**No bug found.** All of this ran against the built program on Postgres, moving the database's clock
where needed:
- About 24,000 random calls to two copies, from one caller and from twelve at once, with the clock
  jumping both ways. No circle formed, no child outlived its parent, no shortening added time or came
  from the wrong person, every grant met its policy, no audit's answer changed, and nothing got a 500.
- Odd numbers, JSON, names, times, paths, query parameters, cursors and idempotency keys, and strangers.
- Shortening a suspended grant, one whose minutes had gone by, and one with a revoked child, a
  grandchild and a pending offer. Upgrading from the build before shortening while that still served.
- Killing the server during retried shortenings, cutting its database connections, and freezing a copy.
- 20,000 descendants, in a wide tree and at depth 100. Shortening or revoking them took 3 s, and a
  lock-out 9 s. A lock-out that ended 200,000 requests took 8 s.

### For the owner to decide
Each of these was seen and could hurt a user, but may be as you want it. Worst first:
1. **A mistaken length ends a grant at once.** Thirty minutes in, Ann sent `{"minutes":5}`, as she
   might for "five more". She got 200, and her grant and Cy's child expired then. Only a new approval
   brings them back. This is the open question in NOTES.md.
2. **A repeated lock-out can answer 204 and do nothing.** Di was locked out, and later got a new token
   and a grant. A lock-out under the first one's `idempotency-key` left her both. A script that always
   uses a key such as `lock-out-di` would meet this. Likewise, a repeated approval said `active` of a
   revoked grant. NOTES.md has both.
3. **A wrong clock can add time, or stop the broker.** A 60-minute grant was `active` after the clock
   ran on 100 minutes with no calls and was set back. One read while the clock was 14 months ahead
   ended a grant for good, and approvals got 503 once it was put right. README.md has both.
4. **One slow change can hold up everyone.** During the 8 s lock-out, 60 changes queued at one copy.
   A plain `GET /grants` and a token replacement there then waited 7 s too, though neither takes a turn.
   With one copy frozen during a flood, a revocation on the other took 18 s. Only that wait is in NOTES.md.
5. **A grant reads as `active` until the call that ends it is saved.** While a grant with 20,000
   children was being shortened to expire at once, it was `active` 1.5 s after its new `expires_at`.
   Rule 17 in NOTES.md holds from the reply on. An audit waits for the change, so it isn't affected.
6. **An approver who's been taken off a role can still cut short a grant that they approved,** by
   shortening it as well as by revoking it. NOTES.md has this.
