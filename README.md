# Copper cable cutover sheets

This is an HTTP service for moving a settlement's telephone lines from one cable to another without leaving anyone cut off. Each line runs from a port at the exchange to a house, over numbered wire pairs that are joined in cabinets.

A technician uploads a *sheet*, which lists the disconnections and joins that he means to make. The service checks it by tracing every subscriber's line, and finds crossed lines, dead ends and known faulty pairs. A planner approves a sheet that passes. The technician then reports the steps that he has finished, and gets back the steps that remain and the subscribers who are out.

This page uses these words throughout:
- A *draft* is a sheet that has never been approved.
- A sheet is *under way* from its approval until it's finished or canceled. A settlement has one such sheet at a time.
- A *commit* is the record of the steps in one report.
- An *amendment* changes the steps of a sheet that's under way. Someone *proposes* it, and a planner approves it.
- A *plan* is a request that uploads a sheet, proposes an amendment or enters a new settlement. These are the requests that the server turns away first when it runs short of memory.

## Run a cutover

Build the server and start it. It listens on `HOST` and `PORT` (127.0.0.1:8080), and keeps its data in the folder `DATA` (data/).

```sh
stet build
ADMIN_NAME=root ADMIN_PASSWORD='a long password' tmp/main
```

Run the rest in another shell, which needs curl and Python 3. First hire Pia as a planner and Tom as a technician. `show` prints the fields of a reply that you name, one on each line. Long lines are wrapped on this page.

```sh
U=127.0.0.1:8080
show() { python3 -c '
import json, sys
reply = json.load(sys.stdin)
for name in sys.argv[1:]:
    print(reply[name] if isinstance(reply[name], str) else json.dumps(reply[name]))' "$@"; }
token() { curl -s $U/$1 -d "name=$2&password=a long password" | show token; }
root=$(token login root) pia=$(token join pia) tom=$(token join tom)
curl -s -X PUT $U/members/pia/role --oauth2-bearer $root --json '{"role":"planner"}'
curl -s -X PUT $U/members/tom/role --oauth2-bearer $root --json '{"role":"technician"}'
```

**1. Pia enters the settlement as it stands.** Ane's line runs from port 1 over pair 3 of the old cable, and pair 1 of the new cable is known to be faulty.

```sh
curl -s $U/settlements --oauth2-bearer $pia --json '{
  "name": "saattut", "exchange": "ex",
  "cables": [{"name": "old", "from": "ex", "to": "hill", "pairs": 10},
             {"name": "new", "from": "ex", "to": "hill", "pairs": 20}],
  "subscribers": [{"name": "ane", "port": 1, "cabinet": "hill"}],
  "joins": [{"at": "ex", "a": {"port": 1}, "b": {"pair": ["old", 3]}},
            {"at": "hill", "a": {"pair": ["old", 3]}, "b": {"house": "ane"}}],
  "faulty_pairs": [["new", 1]]}' | show name
```
```text
saattut
```

**2. Tom uploads a sheet with a mistake.** It moves Ane to pair 1 of the new cable. The sheet is saved as a draft, but its check fails, and says that her line would run over a faulty pair.

```sh
sheets=$U/settlements/saattut/sheets
upload() { curl -s $sheets --oauth2-bearer $tom --json '{"title": "Hill cutover", "steps": [
  {"action": "disconnect", "at": "ex", "a": {"port": 1}, "b": {"pair": ["old", 3]}},
  {"action": "join", "at": "ex", "a": {"port": 1}, "b": {"pair": ["new", '$1']}},
  {"action": "disconnect", "at": "hill", "a": {"pair": ["old", 3]}, "b": {"house": "ane"}},
  {"action": "join", "at": "hill", "a": {"pair": ["new", '$1']}, "b": {"house": "ane"}}]}'; }
upload 1 | show status check
```
```text
proposed
{"passes": false, "conflicts": [], "outages": [
  {"subscriber": "ane", "port": 1, "condition": "faulty_pair", "path": [["new", 1]],
   "faulty_pairs": [["new", 1]], "ends": {"at": "hill", "wire": {"house": "ane"}}}]}
```

**3. He uploads another that uses pair 2, and Pia approves it.** This one passes, and is now under way.

```sh
id=$(upload 2 | show id)
curl -s -X POST $sheets/$id/approve --oauth2-bearer $pia | show status check
```
```text
approved
{"passes": true, "conflicts": [], "outages": []}
```

**4. Tom reports the two steps that he has done at the exchange.** Steps are numbered from 1, as they were uploaded. The reply says that steps 3 and 4 remain, and that Ane is out, because her line now has a dead end at the hill.

```sh
report() { curl -s $sheets/$id/commits --oauth2-bearer $tom --json '{"steps": '$1'}'; }
report '[1,2]' | show remaining outages
```
```text
[{"number": 3, "action": "disconnect", "at": "hill", "a": {"pair": ["old", 3]}, "b": {"house": "ane"}},
 {"number": 4, "action": "join", "at": "hill", "a": {"pair": ["new", 2]}, "b": {"house": "ane"}}]
[{"subscriber": "ane", "port": 1, "condition": "dead_end", "path": [["new", 2]],
  "faulty_pairs": [], "ends": {"at": "hill", "wire": {"pair": ["new", 2]}}}]
```

**5. He reports the other two.** The sheet is finished, no step remains, and nobody is out.

```sh
report '[3,4]' | show status remaining outages
```
```text
finished
[]
[]
```

## Take care

- **Collect any reports on a canceled sheet before approving another sheet, or removing a cable that it joins.** After that they may be refused, and whoever they cut off is missing from the outage list.
- **A cable that's entered again needs its faults marked again.** They were forgotten when it was removed.
- **A password can't be changed,** even by a new `ADMIN_PASSWORD`. If one is lost or stolen, take away that member's role, and have them join under a new name. An admin who was named at startup can't be dismissed.
- **A restored copy of the data may lack its last reports,** and the server may not say so. Ask the technicians to send theirs again, since a step that's reported twice is recorded once.

## Members and roles

Anyone may `POST /join`, `/login` and `/logout`, but sees nothing until an admin gives them a role by `PUT /members/NAME/role`. The roles are `visitor`, `technician`, `planner` and `admin`, and each includes those before it.

An admin who's named by `ADMIN_NAME` at startup may also change the role of any admin who was given it by that route. Other admins can't change an admin's role, nobody can change their own, and the route can't give anyone this extra power. A change applies from the member's next request.

In data from an earlier version, the first admin is an ordinary one. Start the server with a new `ADMIN_NAME`, which no member has, to get one with this power. The new one can change the first one's role too.

## Routes

Below, `S` is `/settlements/NAME`, and `A` is `S/sheets/ID/amendments`.

| Route | Role | What it does |
|-|-|-|
| `POST /settlements` | planner | Enters a settlement's records |
| `GET /settlements`, `GET S` | technician | Lists the settlements, or shows one's records as they are now |
| `POST S/cables`, `POST S/subscribers` | planner | Adds one, written as in the records |
| `DELETE S/cables/CABLE` | planner | Removes a cable that's out of use |
| `DELETE S/subscribers/NAME` | planner | Removes a subscriber |
| `PUT S/faults/CABLE/PAIR` | technician | Marks a pair as faulty |
| `DELETE S/faults/CABLE/PAIR` | planner | Marks it as repaired |
| `GET S/subscribers/NAME` | technician | Traces one line |
| `GET S/outages` | technician | Traces every line, and lists those that don't work |
| `POST S/sheets` | technician | Uploads a sheet, and checks it |
| `GET S/sheets`, `GET S/sheets/ID` | technician | Lists sheets, newest first (`?limit=`, and `?from=` with the last page's `next`), or shows one |
| `POST S/sheets/ID/approve`, `…/cancel` | planner | Approves a sheet, or ends it |
| `POST S/sheets/ID/commits` | technician | Records the steps with these numbers as done |
| `DELETE S/sheets/ID` | its author, or a planner | Removes a draft, also when the server is full |
| `POST A` | technician | Proposes an amendment to a sheet that's under way |
| `POST A/AID/approve` | planner | Approves someone else's amendment, even to their own sheet |
| `DELETE A/AID` | its author, or a planner | Withdraws a waiting amendment, also when the server is full |

### Sheets and reports

A sheet is shown with its `status` (`proposed`, `approved`, `suspended`, `finished` or `canceled`), its `commits`, its `remaining` steps, its `amendments`, the settlement's `outages` now, and a `check` of what the remaining steps would leave. The check has `passes`, the `conflicts` of steps that can't be done, and its own `outages`. A traced line has its `condition` (`working`, `crossed`, `dead_end` or `faulty_pair`), its `path`, its `faulty_pairs` and where it `ends`. A refusal has an `error` code and a `message`.

A sheet passes its check only if it would leave every subscriber with service, including those whose lines it doesn't touch. If a later fault or a new subscriber means that finishing it would leave someone out, a sheet that's under way shows as `suspended` for as long as that's so. It's still under way, and still takes reports.

Steps may be reported in any order, except that a join can't be reported before the disconnections that free its ends. Such a report is refused whole. A step that's reported twice is recorded once.

A draft may be `proposed` or `canceled`. A member's drafts, across all settlements, may number 100 and hold 60,000 steps in all. An upload that would go over either limit gets 409 `too_many_drafts`, whatever the member's role. A draft stops counting once it's approved or removed. A sheet that has ever been approved can't be removed, and gets 409 `already_approved`.

Canceling a sheet keeps its commits. If it had been approved it still takes *late reports*, since its technician may have been out of reach. It stays `canceled`, even when no step remains. Once a later sheet has been approved in that settlement, those reports get 409 `canceled` for good, and so do reports on a canceled draft.

### Amendments

An amendment is how a sheet that's under way gets round a surprise, such as a pair that proves faulty. A proposal has a `reason`, which like a title has 1 to 200 characters, and at least one of `drop`, a list of step numbers, and `add`, a list of steps as in an upload. Added steps are numbered after the sheet's highest number, counting dropped steps but not withdrawn amendments. An amendment doesn't count among drafts.

One amendment may wait on a sheet, and the list of sheets says so in `amendment_waiting`. Until it's approved it changes nothing, and its added steps can't be reported. It goes if it's withdrawn, or if the sheet is finished or canceled, and its id then gets 404. Approving it takes the dropped steps out of `remaining` and puts the added ones in, where they're like any others. If none remains, the sheet is finished.

A sheet's `amendments` are shown oldest first, each with its `id`, `reason`, `proposed` (`by` and `at`), and `drop` and `add` as whole steps in number order. An approved one has `approved`. A waiting one has its own `check`, of the steps that would remain. Its conflicts begin with any steps to drop that are already done or dropped, as `not_remaining`. One that fails its check is kept, and may pass later.

| Request | Its refusals, in order |
|-|-|
| Proposing | 409 `not_approved`, `canceled` or `finished`; 409 `amendment_waiting`; 400 `no_such_step`; 409 `too_many_steps` if a number would pass 20,000 |
| Approving | 409 `already_approved`; 403 `own_amendment`; 409 `check_failed` |
| Withdrawing | 403 for another technician; 409 `already_approved` |
| Reporting steps | 400 `no_such_step`; 409 `step_dropped`, which names the lowest; 409 `out_of_order` |

### Removing a cable

A cable leaves the records with its faulty pairs, and its pairs stop counting toward the settlement's limit. The other cables keep their order. It's then like one that was never entered, so a step that joins it is a `no_such_end` conflict, though commits and amendments still show their steps as they were written. Its name may be used again, with any cabinets and size. The refusals are, in order:
- 404 `no_such_cable`.
- 409 `cable_in_use` if a pair is joined at either end, even with no line over it. The message has the lowest such pair and where it's joined, which is the cable's `from` cabinet if it's joined in both.
- 409 `conflict` if the sheet under way has yet to join one of its pairs. A removal never cancels a sheet, so cancel it first, or drop those joins by an amendment.

### Limits

A name is up to 32 lower-case letters, digits or hyphens. A settlement may have 10,000 subscribers, on ports 1 to 99,999, and 50,000 pairs, with 4,800 in a cable. A sheet may have 20,000 steps, counting those that were added or dropped. At that size any change to the settlement or its sheets may take about a second, during which other writes wait.

## Memory and disk

Work that's done comes before plans. The server measures its records in *entries*. **It has room for 1,000 entries for each MB of `STET_MEMORY`, and a plan that would go over that gets 507 `memory`,** and saves nothing. The server is then *full*. The rest of the memory is kept for reports, faults, withdrawals and the outage list.

A step on any sheet is one entry, and so is one that an amendment adds or drops, a cable, a subscriber or a faulty pair. A join on record is two. Each settlement, sheet and amendment is ten more.

Size the server for its largest settlement. With these, no number of uploads or proposals gets that work refused:

| Settlement | `STET_MEMORY` | Disk | Steps of drafts that fit beside its cutover |
|-|-|-|-|
| 200 lines | 128M | 256 MB | about 125,000 |
| 4,800 lines | 256M | 512 MB | about 210,000 |
| The largest, of 10,000 lines | 1G | 2 GB | about 865,000 |

They allow for the longest names and the largest waiting amendment. The scripts in test/ get the last two through a cutover with half of that memory. Unset, `STET_MEMORY` is all of the machine's or the container's memory, so set it unless the disk is twice that size.

The data folder stays under about four times the memory in use, however fast reports arrive, because now and then a write waits a few seconds for the store's journal to be rewritten. The largest cutover by itself stays under 500 MB.

### When memory runs short

If plans get 507, remove drafts in any settlement, withdraw waiting amendments, or restart with a larger `STET_MEMORY` and a disk to match. Settlements and approved sheets stay for good, so a server needs more as the summers go by.

Other things can take the memory that's kept for reports. If they bring what's in use to half of `STET_MEMORY`, there's no room for any plan.
- Commits, approved amendments, and cables, subscribers and faults that are added later, which a full server never refuses.
- Members and their sessions. Anyone may join.
- Writes under an `idempotency-key`, which are remembered for a day. Each takes up to about 2.5 KB, or more while there's plenty of memory.
- Dozens of large replies that their callers have yet to read, other than replies to plans.
- Drafts that were taken by an earlier version, or with a larger `STET_MEMORY`. They're all kept.

A request that then doesn't fit gets 507 or 503, and records nothing, or sometimes 500, and may have been saved. Make room in the same ways, and send it again. A server that's nearly out of memory may answer even a removal that way now and then, so a restart with more is surest.

The server takes in one plan at a time for each 64 MB of `STET_MEMORY`, up to eight, so a caller who's slow to send one, or to read its reply, can hold up other plans. Counting those that wait, there may be three plans for each 5 MB, which is 76 at 128M, or fewer if the limit on open files is low. Any more get 503 at once, and can be sent again. A request that waits 30 s for its turn gets 503.

### When the disk is full

Whatever takes memory for good takes disk too. So do logs, backups and other programs' files on the same disk. Once it's full, writes get 507 and record nothing, apart from a few small reports. Don't count on removing drafts to free it, since the journal only shrinks by being written out again. Delete other files, enlarge the disk, or stop the server and move the whole data folder to a larger one. Never delete the files in that folder. Then restart the server, and send the refused reports again.

## What's proved, and what is only tested

What's *proved* holds for every input, and `stet prove` checks the proofs. What's *tested* has held for the cases that `stet test` tries.

### Proved of every network and sheet
- No wire end is ever joined to two others, and no two subscribers have the same port.
- A port or a house is joined in one cabinet at most. This is proved of a new settlement, and to stay true through every edit.
- Every pair that's joined or faulty belongs to a cable on record. Older data is checked for this when it's opened.
- The outage list names exactly the subscribers whose own port doesn't reach their house over sound pairs, once each.
- A trace always ends. The path, faulty pairs, end and condition that it gives are true of the records.
- A sheet passes its check if and only if its steps can all be done, and would leave every subscriber with service. Its status is `approved` only while its remaining steps pass.
- Steps can be done if each disconnection is of a real join, and each join is of two different, real ends that are free or being freed. No end may be disconnected twice or joined twice.
- If steps can all be done, any part of them can be done first, so long as each end is freed before it's joined. The rest can then still be done.
- A sheet that passed before a report passes after it. So once it's finished nobody is out, unless a fault or a change of subscribers has suspended it meanwhile.
- Each of a sheet's steps is in one commit, or dropped by one approved amendment, or remaining. They're numbered from 1 with no gaps.
- An amendment waits only on a sheet that's under way, and its added steps have the next numbers.
- An amendment passes its check if and only if each step that it drops still remains, and the steps that would then remain pass as a sheet's do.

### Proved of every write
These hold for any route, including one that's added later.
- A sheet is approved only once, only by a planner who isn't its author, and only if it passes against the saved records.
- Only a planner cancels a sheet, adds a settlement, changes its cables or subscribers, or clears a fault.
- A sheet is removed only by its author or a planner, and never once it has been approved.
- A sheet's steps and their numbers never change. Its commits and approved amendments are only added to.
- Each commit, proposal and approval is saved under the member who sent it. That the name and time beside it are right is only tested.
- Steps are added or dropped only when a planner approves someone else's waiting amendment, and only if the steps then remaining pass. Just that amendment's steps are added and dropped.
- A waiting amendment isn't edited. Until its sheet is finished, only its author or a planner can take it away.
- The wiring changes only by the steps of a new commit, so never by an amendment or a dropped step.
- Only the last sheet to be approved in a settlement gains commits. In older data, the times of the approvals say which that is.
- A settlement has one sheet under way at most, and its remaining steps can all be done. This is proved of a new server, and to stay true.

### Proved of particular routes
Here "accepted" means that the route agrees to a well-formed request from someone with its role. A full server still refuses an upload or a proposal, and one that's out of memory or disk may refuse anything.
- An upload to a settlement that exists is saved with the steps that were sent, unless the limits on drafts refuse it.
- A sheet's removal is accepted if and only if it has never been approved, and the caller is its author or a planner. Just that sheet goes.
- A cable's removal is accepted if and only if it's on record, none of its pairs is joined, and the sheet under way has no join to it remaining. Just that cable and its faulty pairs go, and no join, subscriber's line, sheet or other settlement changes. The pair and the cabinet that a refusal names, and the order of the other cables, are only tested.
- A sheet's approval is accepted if and only if it's someone else's, is still proposed and passes, and no other is under way.
- A report is accepted if and only if its sheet takes reports, it names only that sheet's steps and none that's dropped, and those not yet recorded can be done. A sheet takes reports once it's approved, and if it's canceled, until another is approved there. Just the reported steps then change the wiring and leave the remaining list.
- A proposal is accepted if and only if the sheet is under way, has no amendment waiting, has the steps to drop, and has numbers left for those to add. It's saved with the numbers and steps that were sent.
- An amendment's approval is accepted if and only if it's waiting, is someone else's and passes. Its withdrawal is accepted if and only if it's waiting, and the caller is its author or a planner.
- A fault or a cancellation that's accepted is saved. That a valid one is accepted is only tested.
- The outage list and a traced line are worked out from the saved records.
- The reply to a report, an approval, a cancellation or a look at a sheet shows what's saved: its commits, remaining steps, status and check, whether its waiting amendment passes, and the outages. But a write that's sent again under the same `idempotency-key` gets its first reply, which may be out of date.

### Where the proofs stop
They're about the saved records. That a settlement, a cable or a subscriber is saved just as the planner entered it is only tested. Work or a fault whose report was refused isn't in the records, so the outage list doesn't show it.

They take the library's word that the store saves a change whole or not at all, that a caller is who it says, and that JSON is read and written faithfully. They say nothing of a request that panics or runs out of time or memory.

The limits on a member's drafts are checked on every write that adds a sheet, and no route can skip that check. That it counts the drafts and their steps rightly is only tested.

Each write is also checked as it runs, and nothing is saved if it breaks a rule. That the checks on the wiring and on finishing a sheet never refuse good work is only tested.

### Only tested
Everything else is only tested, including:
- That it takes a technician to see the records, upload a sheet, propose an amendment, or report steps or a fault, and who may change whose role.
- Which steps are named as conflicts and why, the outages shown beside conflicts, and the order of the outage list.
- How records and amendments are shown, the replies to an upload and a proposal, the list of sheets, the error codes and the JSON.
- Crashes, disk faults, simultaneous writes, and the largest settlement and amendments.
- All that this page says of memory and disk. The compiler checks only that routes call the store's `read` and `write` through src/room.stet, which keeps the room.

Many of these tests play generated summers on generated networks, both on the functions and through the routes, and compare the answers with a plain model. The summers have uploads, reports, cancellations, faults and subscribers who come and go. Those through the routes also have late reports, amendments, and the removal of drafts and cables.

`stet test --scripts` also runs the scripts in test/ on the built program. Those in slow/ are run by hand, after `stet build`:

    PROGRAM=tmp/main PORT=8099 URL=http://127.0.0.1:8099 slow/many_reports.py
