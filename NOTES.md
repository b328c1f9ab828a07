# Notes

## Open questions
None.

## Rules that must always hold
1. **A role needs its approvals.** No grant is made without as many different peers as the role's policy
   then needs, each allowed by it, and none of whose approvals had lapsed, even when calls arrive
   together. It gives just the role that was asked for, for no longer than was asked. A waiting approval
   lapses for good when the next shift starts, the role gets any new policy, its giver is locked out or
   has their token replaced, or the request ends without a grant.
2. **Within a shift, approvals never form a circle:** not yourself, not two people, not more, and not
   when they arrive together. That includes approvals that wait or have lapsed.
3. **A grant's end only comes sooner, and is final.** Once a grant is revoked, or reaches its
   `expires_at`, nobody holds the role through it, so a child never outlives its parent. That holds when
   a grant is shortened, when calls arrive together, and when an approval was on its way.
4. **While a policy is in force, nobody who isn't eligible holds the role,** even if an approval was on
   its way. Becoming eligible again brings nothing back.
5. **A token that has ended does nothing more.** Once the operator has been told that it's removed or
   replaced, it changes nothing, however far its request had got, and no grant is made on an approval
   that it gave. Only a read that had already arrived in full can still be answered. Once a lock-out gets
   204, whatever its headers, that person's grants and their descendants have ended too, and they gain
   none until they have a new token. All of this holds even when calls arrive together.
6. **Each kind of caller keeps to its own work.** Only approvers approve. Only officers define roles and
   shifts, set policies or read the audit. Only someone who may revoke a grant can shorten it.
7. **History is never lost or rewritten.** An officer can always learn who held a role at a past moment,
   through which grants and on whose approval, and never gets two answers about one moment. No policy is
   ever changed or deleted.
8. **The broker's time never goes back.** Once anyone has been told that a grant has ended or a shift has
   started, that stays so, whatever the database's clock does.
9. **While the broker can tell that its clock is over a minute behind,** no new reply says that a role is
   held now.
10. **No route but `/healthz` ignores a query parameter or a body.** It gets 400, or 413 if it's too
    large, and changes nothing.
11. **No access comes with a backup.** After README.md's steps, nothing from it is held or pending, no
    earlier token works, each role has its last policy, no id is used again, and the shift is new.
12. **Reading a grant and replacing a token don't stall because other changes are queued,** though a read
    that takes a turn waits for one.

## Other rules that a user would notice
### People, roles and shifts
- People and roles are never renamed, changed or deleted, though a role can get a new policy. A name
  has 1 to 64 of `a-z 0-9 . _ -`, and begins with a letter. A role lasts at most 366 days.
- Nothing can be approved before the first shift starts, and the last runs on until another is added.
  A shift can't start in the past, or after 9999 in UTC.
- An officer may start a shift at any moment, even one that clears the way for a circle that was refused.

### Requests and approvals
- Requests have no expiry or quota. A reason has up to 1,000 characters.
- An approval counts toward circles in the shift in which it's given, and for all of that shift, even
  if no grant comes of it or that has ended. It counts whatever the role is. Refusing a request doesn't.
- When an approval is refused as a circle, the request stays pending for another approver.
- An approval can't be taken back, except by refusing the request.
- `not_role_approver` comes after `clock_set_back` and a missing request's 404, and ahead of every 409.
- A policy is accepted even if too few could approve under it, as when a listed approver is the one
  who asks. The request then stays pending.

### Passing a role on
- A role can be passed on 100 times over, to any engineer but yourself. An offer to an officer gets
  `not_a_colleague`, even if they're locked out.
- An offer's approval counts toward circles for both the holder who passes the role on and the
  colleague who gets it. A grant's approver may later be passed it, if a third person approves that.
- A child that would outlast its parent is cut short, and not refused. Its parent's holder keeps the
  role meanwhile.
- An offer lapses when its grant ends.
- Nobody can decline an offer, though an approver may refuse it. Once it's approved, its recipient holds
  the role, as audits will show, and can only revoke it.

### How grants end
- A grant is held from its `starts_at` up to, but not at, its `ends_at`. Someone may hold one role by
  several grants, and revoking one leaves the others.
- A grant still reads as `active` until the call that ends it is saved. If that ends thousands, it can be
  seconds past its new end, so rule 3 holds from that call's reply on. An audit waits for the call.
- Revoking a grant that has already ended gets 409. A descendant that had ended keeps its own end.
- An approver who's no longer among the role's may still revoke or shorten a grant that they counted
  toward. One whose approval had lapsed may not.
- A descendant that's cut short with its ancestor shows that call's `shortened_by` and `shortened_at`.
  One that would end by then anyway is left as it is. So is one that was revoked, whose `expires_at`
  may then be later than its parent's.
- A policy withdraws a request if either its requester or its recipient isn't eligible. After a policy
  or a lock-out, a request that had lapsed stays `lapsed`, and an offer between two others lapses if its
  grant was ended.

### Time and audits
- The broker saves its time at each change, at an audit of a later moment, and at the first read after
  a grant expires or a shift starts.
- While the clock is set back, a grant that had ended still gets `parent_ended` or `already_ended`, an
  unknown role still gets 404, and an offer of a suspended grant stays `pending`. A policy can be set,
  and ends suspended grants too.
- An audit shows each grant as it is now, so it may say `revoked` of one that was held at the moment
  in question. A moment in the future gets 400.

### Calls
- Ids are counted, so an engineer can tell how many requests and grants others have made.
- A write that's repeated under its `idempotency-key` gets its first reply, which may say `active` of
  a grant that has since ended or been suspended, or show an end that has since been brought forward.
  A repeated approval gets its 202 even if it has lapsed, so approve again under a new key.
- A refusal for being too late (`already_ended`, `parent_ended`, `shift_started`, `in_the_past`) is
  remembered under its `idempotency-key`. Other refusals aren't.
- An unknown query parameter or an unwanted body gets its 400 ahead of a 403, or a 404 for a missing
  row. `{}` may have white space in or around it. An empty `after` asks for the first page.
- While changes are queued, a write is queued with them even if it's a repeat, or will get 400 for its
  fields or 403.
- `/healthz` says that the server is up, whether or not its database is.
- If one copy of the server freezes, changes on the others wait 3 s for each turn that it was
  taking, which is at most four.
