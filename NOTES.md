# Notes

## Open questions
None.

## Rules that must always hold
1. Nobody gets a role unless a peer approved it, and they get just the role that was asked for, for
   no longer than was asked.
2. Within a shift, approvals never form a circle: not yourself, not two people, not more, and not
   when they arrive together. That includes approvals that wait or have lapsed.
3. A child grant never outlives its parent, even if that's shortened.
4. Once a grant is revoked, nobody holds the role through it, even if their approval was on its way.
5. History is never lost or rewritten: an officer can always learn who held a role at a past moment,
   through which grants and on whose approval, and never gets two answers about one moment.
6. Only approvers approve, and only officers define roles and shifts or read the audit.
7. The broker's time never goes back. Once anyone has been told that a grant has ended or a shift has
   started, that stays so, whatever the database's clock does.
8. Once the operator has been told that a token is removed or replaced, it changes nothing more,
   however far its request had got. Only a read that had already arrived in full can still be answered.
9. While the broker can tell that its clock is over a minute behind, no new reply says that a role is
   held now.
10. Once a lock-out gets 204, whatever its headers, that person's token, grants and their descendants
    have ended, and they gain none until they have a new token, even if an approval was on its way.
11. No route but `/healthz` ignores a query parameter or a body. It gets 400, or 413 if it's too large,
    and changes nothing.
12. No grant is made without as many different approvers as the role's policy then needs, each allowed
    by it, and none of whose approvals had lapsed, even when calls arrive together.
13. While a policy is in force, nobody who isn't eligible holds the role, even if an approval was on
    its way. Becoming eligible again brings nothing back.
14. Only officers set policies, and none is ever changed or deleted.
15. A waiting approval lapses for good when the next shift starts, the role gets any new policy, its
    giver is locked out or has their token replaced, or the request ends without a grant.
16. Shortening never makes a grant last longer, even when calls arrive together.
17. A shortened grant isn't held at or after its new `expires_at`.
18. Only someone who may revoke a grant can shorten it. As with revoking, its descendants go with it.
19. Once a token's replacement is answered, no grant is made on an approval that it gave, even when
    calls arrive together.
20. No access comes with a backup. After README.md's steps, nothing from it is held or pending, no
    earlier token works, each role has its last policy, no id is used again, and the shift is new.
21. Reading a grant and replacing a token don't stall because other changes are queued, though a read
    that takes a turn waits for one.

## Other rules that a user would notice
The owner has settled these five:
- A delegation's approval counts toward circles for both the holder who passes the role on and the
  colleague who gets it. A grant's approver may later be passed it, if a third person approves that.
- Circles count within one shift, so two people may approve each other across a handover. An officer
  may start a shift at any moment, even one that clears the way for a circle that was refused.
- The operator adds people, and has to be trusted.
- Requests have no expiry or quota.
- Shortening to a length that has gone by gets 200, and ends the grant at once.

The rest:
- Everyone shares one schedule of shifts. Nothing can be approved before the first starts, and the
  last runs on until another is added. A shift can't start in the past, or after 9999 in UTC.
- An approval counts toward circles in the shift in which it's given, and for all of that shift, even
  if no grant comes of it or that has ended. It counts whatever the role is. Refusing a request doesn't.
- When an approval is refused as a circle, the request stays pending for another approver.
- A grant's time runs from its last approval. A request to pass a grant on lapses when that grant ends.
- A child that would outlast its parent is cut short, and not refused. Its parent's holder keeps the
  role meanwhile.
- A role can be passed on 100 times over, to any engineer but yourself. Officers hold no roles.
- A grant is held from its `starts_at` up to, but not at, its `ends_at`. Someone may hold one role by
  several grants, and revoking one leaves the others.
- Revoking a grant that has already ended gets 409. A descendant that had ended keeps its own end.
- A descendant that's cut short with its ancestor shows that call's `shortened_by` and `shortened_at`.
  One that would end by then anyway is left as it is. So is one that was revoked, whose `expires_at`
  may then be later than its parent's.
- A lock-out leaves a request that had lapsed as `lapsed`. An offer between two others lapses if the
  lock-out ends its grant. An offer to an officer gets `not_a_colleague`, even if they're locked out.
- A policy withdraws a request if either its requester or its recipient isn't eligible. As with a
  lock-out, one that had lapsed stays `lapsed`, and an offer between two others lapses with its grant.
- `not_role_approver` comes after `clock_set_back` and a missing request's 404, and ahead of every 409.
- A policy can be set while the clock is set back, and then ends suspended grants too.
- A policy is accepted even if too few could approve under it, as when a listed approver is the one
  who asks. The request then stays pending.
- An approver who's no longer among the role's may still revoke or shorten a grant that they counted
  toward. One whose approval had lapsed may not. An approval can't be taken back, except by refusing
  the request.
- A token that was replaced under a build from before rule 19 lapsed nothing. If such a build still
  serves, it counts an approval that a later replacement lapsed, but the database refuses its grant.
- An audit shows each grant as it is now, so it may say `revoked` of one that was held at the moment
  in question. A moment in the future gets 400. A question about now, or about a moment since the last
  change, waits for any change that's being saved.
- Ids are counted, so an engineer can tell how many requests and grants others have made.
- A refusal for being too late (`already_ended`, `parent_ended`, `shift_started`, `in_the_past`) is
  remembered under its `idempotency-key`. Other refusals aren't.
- A write that's repeated under its `idempotency-key` gets its first reply, which may say `active` of
  a grant that has since ended or been suspended, or show an end that has since been brought forward.
  A repeated approval gets its 202 even if it has lapsed, so approve again under a new key.
- An unknown query parameter or an unwanted body gets its 400 ahead of a 403, or a 404 for a missing
  row. `{}` may have white space in or around it. An empty `after` asks for the first page.
- While changes are waiting, a write waits with them even if it's a repeat, or will get 400 for its
  fields or 403.
- `/healthz` says that the server is up, whether or not its database is.
- If one copy of the server freezes, changes on the others wait 3 s for each turn that it was
  taking, which is at most four.
- People and roles are never renamed, changed or deleted, though a role can get a new policy. A name
  has 1 to 64 of `a-z 0-9 . _ -`, and begins with a letter. A reason has up to 1,000 characters, and a
  role lasts at most 366 days.
- Time is the database's. The broker saves it at each change, at an audit of a later moment, and at
  the first read after a grant expires or a shift starts, which then waits its turn as a change does.
- While the clock is set back, a grant that had ended still gets `parent_ended` or `already_ended`, an
  unknown role still gets 404, and an offer of a suspended grant stays `pending`.
