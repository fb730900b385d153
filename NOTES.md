# Notes

## Open questions
None.

## Rules that must always hold
1. No wire end is ever joined to two others, and no two subscribers have the same port.
2. Every pair that's on record as joined or faulty belongs to a cable that's on record.
3. An approved sheet leaves every subscriber connected to their own exchange port over sound pairs.
4. The outage list names exactly the subscribers whose paths are broken, also after a partial commit.
5. A commit records the steps that were reported done and no others, or else nothing. The rest stay on the remaining list.
6. After a settlement is entered, its joins change only by commits, so never by an amendment or a dropped step.
7. No work is recorded from a sheet until a planner, other than its author, has approved it, nor once a later sheet has been approved in that settlement.
8. A settlement has one sheet under way at a time, and its remaining steps can always be done, whatever has been reported.
9. A sheet that has ever been approved is never removed, and its commits are only added to.
10. A step never changes, nor does its number. Each is in one commit, or dropped by one approved amendment, or remaining.
11. A step is added to a sheet, or dropped from it, only when a planner approves someone else's amendment, and only if the steps then remaining can all be done and would leave every subscriber with service.
12. Only a planner removes a cable, and that changes no subscriber's line.
13. No upload takes a member's drafts over 100, or over 60,000 steps in all, even when uploads arrive together.
14. Work that's acknowledged is never lost, and a request that gets 507 records nothing.
15. The disk that's needed follows the size of the records, however fast reports arrive.
16. On a server with the memory and disk that README.md asks for, no number of uploads or proposals makes it refuse a report, a fault, a withdrawal or the outage list.

## Other rules

### Records
- The two wires of a pair are handled together, so a split pair can't be recorded or found.
- A line is traced from its port. So if Ane's port reaches Bo's house while Bo's port reaches nothing, hers is `crossed` and his is a `dead_end`.
- A cabinet exists by being named, and the exchange counts as one. A cable runs between two different cabinets, and a wire can only be joined where it ends.
- A path with a name that isn't valid gets 404 `not_found`, and not a code such as `no_such_cable`.

### Subscribers
- A subscriber with a new name is on the outage list until a sheet joins them up.
- A subscriber can't be removed while the sheet under way has yet to join their house. No other sheet holds that up, and a late report that joins a house or a cable that has gone gets 409 `out_of_order`.
- A subscriber who's removed keeps their joins until a sheet disconnects them, though a settlement can't be entered with a join to a house that has no subscriber.
- A name stands for a house, and a newcomer with that name takes over any joins that were left. While it's joined, the name can be added again only at that cabinet. So moving a drop wire takes two sheets, one after the removal and one after the addition, and in between the subscriber isn't on the outage list.

### Sheets and reports
- A draft can't be edited. One that fails its check can be approved if it passes later.
- Among the remaining steps or in a report, disconnections count as done before joins, so a sheet can't hold a temporary join and its removal.
- Any technician may report a sheet's steps. All staff see every settlement.
- A commit can't be undone, except by the steps of a new sheet or an amendment.
- A report that names a dropped step is refused even if the step was done before its technician heard. He has to undo it in the cabinet, or get it added again by an amendment.
- An amendment's lists have no limit but the 8 MB of its request, so one that adds over 20,000 steps gets 409 `too_many_steps`, where an upload gets 400. It can't drop a step that it adds itself.
- A step names a cable by its name alone. So once that name is used again, a draft, a waiting amendment or a late report goes by the new cable.
- A technician who asks to remove someone else's sheet gets 403, whether or not it's a draft. So does an author who's now a visitor.

### Older data
- Someone who's over a limit on drafts keeps them all, and is refused uploads until they're within it.
- Where the times of approvals have to say which was last, a sheet that's under way comes before any time. If the latest times are tied, none of those sheets takes late reports.

### Repeats and memory
- A write that's sent again under the same `idempotency-key` gets 409 `already_done` if its first reply was too large to keep. That's over 1 MB, or over 2,000 bytes while memory is short. Each member may have 100,000 keys, and the limits on drafts don't count them.
- Memory is short once more than an eighth of `STET_MEMORY` plus 16 MB is in use. Reads then wait their turn, as writes always do.
- A full server gives a plan 507 only if it has no other reason to refuse it, and answers the repeat of a saved plan like any other repeat.
- The store has a limit of its own, at three quarters of `STET_MEMORY` or on a full disk. Reports of steps and of faults, the removal of a draft and the withdrawal of an amendment may then use its small reserve. A report's reply is never shortened to fit.

### Members
- Two admins who were both named at startup can't change each other's role. The reply to a login gives such an admin's `role` as 4, and any other admin's as 3.
