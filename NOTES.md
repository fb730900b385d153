# Notes

## Open questions
- **Is a line over a known faulty pair "broken"?** Here it is, and so is a crossed line. A subscriber is on the outage list unless their own port reaches their own house over sound pairs, and each entry says why.
- **May a sheet be approved while someone whom it doesn't touch is already out?** The spec says "every subscriber", so it may not. The sheet has to mend that line too, or a planner has to remove the subscriber.
- **What if a fault is found after approval?** The sheet then shows as `suspended`, and not `approved`, for as long as finishing it would leave someone out. Steps that are reported done are still recorded, since the technician may have been out of reach and the record has to match the cabinets.

## Rules that must always hold
1. No wire end is ever joined to two others.
2. An approved plan leaves every subscriber connected to their own exchange port over sound pairs.
3. The outage list names exactly the subscribers whose paths are broken, also after a partial commit.
4. A commit records the steps that were reported done and no others, or else nothing. The rest stay on the remaining list.
5. No work is recorded from a sheet until a planner, other than its author, has approved it.
6. A settlement has one sheet under way at a time, so two plans can't spoil each other.
