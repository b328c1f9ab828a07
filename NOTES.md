# Notes

## Open questions
- **Whom does an approval of a delegation count for?** Here it counts for both the holder who passes
  the role on and the colleague who gets it, since both gain by it. Passing a role on isn't itself an
  approval, so Bo may approve Ann's grant and later be passed it, if a third person approves that.
- **Should a circle that spans a handover be refused?** The spec says "within one shift", so it
  isn't. Ann may approve Bo just before a handover, and Bo may approve Ann just after it.
- **Who adds people?** The spec doesn't say. Whoever hands out tokens could act as anyone, so that's
  left to an operator with a token of their own, and not to officers.
- **What if the database's clock is wrongly set far ahead?** Once the broker has saved that time (see
  the last line below), every grant that expired by it stays expired, and approvals get 503 until that
  time really comes. The broker can't tell this from a right clock that was then set back, so it takes
  the side that gives nobody a role. There's no route to undo it.

## Rules that must always hold
1. Nobody gets a role unless a peer approved it, and they get just the role that was asked for, for
   no longer than was asked.
2. Within a shift, approvals never form a circle: not yourself, not two people, not more, and not
   when they arrive together.
3. A child grant never outlives its parent.
4. Once a grant is revoked, nobody holds the role through it, even if their approval was on its way.
5. History is never lost or rewritten: an officer can always learn who held a role at a past moment,
   through which grants and on whose approval, and never gets two answers about one moment.
6. Only approvers approve, and only officers define roles and shifts or read the audit.
7. The broker's time never goes back. Once anyone has been told that a grant has ended or a shift has
   started, that stays so, whatever the database's clock does.
8. Once the operator has been told that a token is removed or replaced, it changes nothing more,
   however far its request had got. Only a read that had already arrived in full can still be answered.

## Other rules that a user would notice
- Everyone shares one schedule of shifts. Nothing can be approved before the first starts, and the
  last runs on until another is added. A shift can't start in the past, or after 9999 in UTC.
- An approval counts toward circles in the shift in which it's given, and for all of that shift, even
  once its grant has ended. It counts whatever the role is. Refusing a request doesn't count.
- When an approval is refused as a circle, the request stays pending for another approver.
- A grant's time runs from its approval. A request waits for as long as it takes, but one to pass a
  grant on lapses when that grant ends.
- A child that would outlast its parent is cut short, and not refused. Its parent's holder keeps the
  role meanwhile.
- A role can be passed on 100 times over, to any engineer but yourself. Officers hold no roles.
- A grant is held from its `starts_at` up to, but not at, its `ends_at`. Someone may hold one role by
  several grants, and revoking one leaves the others.
- Revoking a grant that has already ended gets 409. A descendant that had ended keeps its own end.
- An audit shows each grant as it is now, so it may say `revoked` of one that was held at the moment
  in question. A moment in the future gets 400. A question about now, or about a moment since the last
  change, waits for any change that's being saved.
- Ids are counted, so an engineer can tell how many requests and grants others have made.
- A refusal for being too late (`already_ended`, `parent_ended`, `shift_started`, `in_the_past`) is
  remembered under its `idempotency-key`. Other refusals aren't.
- Locking someone out doesn't revoke their grants or close their requests. An officer revokes those
  grants, and an approver refuses those requests.
- People and roles are never renamed, changed or deleted. A name has 1 to 64 of `a-z 0-9 . _ -`, and
  begins with a letter. A reason has up to 1,000 characters, and a role lasts at most 366 days.
- Time is the database's. The broker saves it at each change, at an audit of a later moment, and at
  the first read after a grant expires or a shift starts, which then waits its turn as a change does.
  If the database's clock is set back, the broker's time stands still at the last that it saved until
  that catches up, and approvals get 503 while it's over a minute behind. Time that passed with
  nothing saved isn't remembered, so an expiry that nobody was there to see can be undone.
