# Notes

## Open questions
None.

## Rules that must always hold
1. No wire end is ever joined to two others.
2. An approved plan leaves every subscriber connected to their own exchange port over sound pairs.
3. The outage list names exactly the subscribers whose paths are broken, also after a partial commit.
4. A commit records the steps that were reported done and no others, or else nothing. The rest stay on the remaining list.
5. No work is recorded from a sheet until a planner, other than its author, has approved it.
6. A settlement has one sheet under way at a time, so two plans can't spoil each other.
7. The remaining steps of the sheet under way can always be done, whatever has been reported.
8. A sheet's commits are only added to. A step never changes, nor does its number, and each is in one commit, or dropped by one approved amendment, or remaining.
9. No two subscribers have the same port.
10. No upload takes a member's drafts over 100, or over 60,000 steps in all, even when uploads arrive together.
11. A sheet that has ever been approved is never removed, and nor is any of its commits.
12. A report on one sheet never changes the wiring once a later sheet has been approved in that settlement.
13. A step is added to a sheet, or dropped from it, only when a planner approves someone else's amendment, and only if the steps then remaining can all be done and would leave every subscriber with service.
14. Neither an amendment nor a dropped step ever changes the wiring.
15. Only a planner removes a cable, and removing one changes no join and no subscriber's line.
16. Every pair that's on record as joined or faulty belongs to a cable that's on record.
17. Work that's acknowledged is never lost, and a request that gets 507 records nothing.
18. The disk that's needed follows the size of the records, however fast reports arrive.
19. On a server with the memory and disk that README.md asks for, no number of uploads or proposals makes it refuse a report, a fault, a withdrawal or the outage list.

## Other rules
- A crossed line is an outage, and so is one over a known faulty pair. A subscriber is on the list unless their own port reaches their own house over sound pairs, and each entry says why.
- Anyone whom a sheet would leave out blocks its approval, even if it doesn't touch their line. The sheet has to mend that line too, or a planner has to remove the subscriber.
- After a later fault, an approved sheet shows as `suspended` for as long as finishing it would leave someone out. Steps that are reported done are still recorded.
- Moving a drop wire to another cabinet under the same name takes two sheets: one to disconnect the house after the subscriber is removed, and one to join it after they're added again. In between they aren't on the outage list.
- A name stands for a house, and may be used again. A newcomer with a removed subscriber's name, cabinet and port takes over any joins that were left.
- The two wires of a pair are handled together, so a split pair can't be recorded or found.
- A line is traced from its port. So if Ane's port reaches Bo's house while Bo's port reaches nothing, hers is `crossed` and his is a `dead_end`.
- A cabinet exists by being named, and the exchange counts as one. A cable runs between two different cabinets, and a wire can only be joined where it ends.
- A sheet's steps are numbered from 1 as uploaded, and an amendment's go on from the highest. Among the remaining steps or in a report, disconnections count as done before joins, so a sheet can't plan a temporary join and its removal. An amendment can remove a join that's been reported.
- Steps may be reported in any order, except that a join can't be reported before the disconnections that free its ends. Such a report is refused whole.
- A report that names a dropped step is refused whole, even if the step was done before its technician heard. He has to undo it in the cabinet, or get it added again by an amendment.
- A step that's reported twice is recorded once. A commit can't be undone, except by a new sheet.
- A write that's sent again under the same `idempotency-key` gets its first reply, with the outages as they were then, or 409 `already_done` if that reply was too large to keep. That's over 1 MB, or over 2,000 bytes while memory is short. A repeat of a plan that was saved is answered this way on a full server too.
- The library keeps up to 100,000 idempotency keys for each member, in memory, for a day, and the limits on drafts don't count them.
- Any technician may report a sheet's steps, and the sheet says who did. All staff see every settlement.
- A draft can't be edited. One that fails its check is kept as `proposed`, and can be approved if it passes later.
- A sheet that's under way can be amended, with one amendment waiting at a time. That one holds nothing up, and goes when its sheet is finished or canceled. An approved one stays for good.
- An amendment's lists have no limit but the 8 MB of its request, so one that adds over 20,000 steps gets 409 `too_many_steps`, where an upload gets 400. It can't drop a step that it adds itself.
- A technician who asks to withdraw someone else's amendment gets 403, whether or not it's been approved.
- Someone who's over a limit on drafts in older data keeps them all, and is refused uploads until there's room.
- A technician who asks to remove someone else's sheet gets 403, whether or not it's a draft. So does an author who's now a visitor.
- A sheet is under way from its approval until it's finished or canceled, even while it's suspended.
- Canceling keeps what's been committed. A canceled sheet isn't under way, so it holds up neither an approval nor the removal of a subscriber or a cable. A late report that joins a house or a cable that's been removed gets 409 `out_of_order`.
- In data from before approvals were noted in order, their times say which was last. If the latest are tied, none of those sheets takes late reports. A sheet that's under way is always the last.
- A settlement can't be entered with a join to a house that has no subscriber, though its records may come to show one after a removal.
- After a settlement is entered, its joins change only by commits. Settlements are never removed.
- A draft or a waiting amendment doesn't hold up the removal of a cable that it joins.
- A path whose cable isn't a valid name gets 404 `not_found`, as on other routes, and not `no_such_cable`.
- A step names a cable by its name alone. So once that name is used again, a draft, a waiting amendment or a late report goes by the new cable.
- A subscriber with a new name is out until a sheet joins them up, so adding one suspends a sheet that's under way and doesn't.
- A subscriber who's removed keeps their joins until a sheet disconnects them. They can't be removed while the sheet under way has yet to join their house.
- While a removed subscriber's house is still joined, their name can be added again only at that cabinet.
- Memory is short once more than an eighth of `STET_MEMORY` plus 16 MB is in use. Reads then wait their turn, as writes always do.
- A full server gives a plan 507 only if it has no other reason to refuse it.
- Even at three quarters of `STET_MEMORY`, or on a full disk, reports of steps and of faults, the removal of a draft and the withdrawal of an amendment may use the store's small reserve. A report's reply is never shortened to fit.
- Two admins who were both named at startup can't change each other's role. The reply to a login gives such an admin's `role` as 4, and any other admin's as 3.
