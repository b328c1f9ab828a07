# Notes

## Open questions
- **Whom does an approval of a delegation count for?** Here it counts for both the holder who passes
  the role on and the colleague who gets it, since both gain by it. Passing a role on isn't itself an
  approval, so Bo may approve Ann's grant and later be passed it, if a third person approves that.
- **Should a circle that spans a handover be refused?** The spec says "within one shift", so it
  isn't. Ann may approve Bo just before a handover, and Bo may approve Ann just after it.
- **Who adds people?** The spec doesn't say. Whoever hands out tokens could act as anyone, so that's
  left to an operator with a token of their own, and not to officers.

## Rules that must always hold
1. Nobody gets a role unless a peer approved it, and they get just the role that was asked for, for
   no longer than was asked.
2. Within a shift, approvals never form a circle: not yourself, not two people, not more, and not
   when they arrive together.
3. A child grant never outlives its parent.
4. Once a grant is revoked, nobody holds the role through it, even if their approval was on its way.
5. History is never lost or rewritten: an officer can always learn who held a role at a past moment,
   through which grants and on whose approval.
6. Only approvers approve, and only officers define roles and shifts or read the audit.
