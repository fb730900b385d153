# Reviews

The bugs in the reviews at bd353ea and 5a43feb have been fixed, and the owner has settled their questions. README.md says what holds now.

## 2027-01-07, at bd353ea

I found three bugs, all on a server whose memory is full. None lost work that had been acknowledged. With memory to spare, I found no wrong answer.

### What I tried
All of it was against the built program.
- 150 random summers of up to 200 writes, compared with a separate model, with restarts. They had cables and subscribers that come and go, faults, partial and late reports, and amendments.
- Odd JSON, titles, paths, page cursors and member names. Strangers, visitors and technicians on routes that aren't theirs, and repeats under one `idempotency-key`.
- Two approvals racing with the removal of a cable and of a draft, and 800 reports on one sheet from 16 callers.
- The largest settlement and sheet, and one line over 50,000 faulty cables. No single request took over a second.
- Data from the build at 7a5e51b, a second server on the same folder, and a journal that was cut short.
- A full memory, with 200 to 4,000 lines. I didn't try a full disk.

### Bugs
Each starts as test/full.py does, with `STET_MEMORY=128M`: a settlement of `LINES` lines on `old`, and its cutover to `new` approved. To fill the server, technicians upload drafts to another settlement until one of a single step gets 507.

**1. A waiting amendment can't always be withdrawn when the server is full.**
- Input: with 1,000 lines, report steps 1 to 3,999, and propose `{"reason": "x", "drop": [4000]}`. Fill the server, and send `DELETE A/AID`.
- Right answer: 204. README.md says that this works "also when the server is full", and gives it as the first way to make room.
- What happened: 507 `memory`, for the author and for a planner, in each of three runs. An amendment that added 4,000 steps got the same. With just 2,000 steps reported, the withdrawal got 204. With `STET_MEMORY=512M`, it got 507 at 4,000 lines with 15,999 steps reported.

**2. A fault can't be reported on a full server, in a settlement of 1,000 lines.**
- Input: as in bug 1, and then `PUT S/faults/new/1`.
- Right answer: 204, with the first subscriber on the outage list. NOTES.md lets reports of faults through when the server is full. The only exception that it or README.md gives is a report whose reply is too large, and this one has no reply to fit.
- What happened: 507 `memory`, and the outage list left that subscriber out. It also happened with no steps reported, at 500 lines with a large amendment waiting, and at 4,000 lines with `STET_MEMORY=512M`.

**3. Reports sometimes get 500 on a server that stays full.**
- Input: with 200 lines and a draft of 20,000 steps elsewhere, fill the server. Then mark and repair pairs of `old` 2,400 times each, with a one-step report after every third.
- Right answer: each is saved, or gets 507 and records nothing, as README.md says of reports.
- What happened: 8 of those writes got 500 `unsure`, "it may have been done". With a waiting amendment of 19,000 steps in place of the draft, 8 did again, and one was a report of steps. The log said that "the journal will keep growing", and it reached 175 MB.

### For the owner to decide
I saw each of these. They look deliberate, or are the library's way, but could hurt a user.
- **Should a canceled sheet that still takes reports hold up a cable's removal?** Pia cancels a sheet while tom is out of reach, and removes `new`. His report of a disconnection and a join to `new` is refused whole, with "can't be done yet: no_such_end". The subscriber whom he cut off isn't on the outage list until he sends the disconnection alone.
- **Should a late report go by a cable that was entered again?** If `new` had a faulty pair, and is removed and entered again to correct its size, the fault is forgotten. A late report that moves a line onto that pair then shows nobody out.
- **Should an unrelated approval end a canceled sheet's reports?** After a sheet of one spare join is approved, a late report of a disconnection gets 409 `canceled`, and the outage list stays empty. Nothing warns the planner that the earlier sheet had steps unreported.
- **Is README.md's guide to a full server too hopeful?** It says that a report on 300 lines went through. With 200 lines reported a step at a time, about 100 reports did, and no later one.
- **Must the outage list be readable on a full server?** With `STET_MEMORY=128M` it got 503 at 2,000 lines. That settlement's list of sheets, which is how a planner finds drafts to remove, got 503 at 1,000.
- **Should README.md say how much disk to allow?** In the largest settlement, each one-step report added about 40 MB to the data folder. It peaked at 3.5 GB, for 20 MB of data. With 4,800 lines on one cable, it stayed under 10 MB.
- **Should it say to check the log after restoring a copy of the data?** A journal that's cut short after a clean stop is refused. One that's cut short after a kill is opened without its last reports, and the log mentions only an incomplete line.

## 2027-01-07, at 5a43feb

I found two more bugs. In both, the server refuses reports of work that's done. Neither lost work that had been acknowledged, and I found no wrong trace, check or role. The program is the same as in the review above, whose bugs and questions still stand.

### What I tried
All of it was against the built program.
- A small or full disk, with 10 to 10,000 lines. It was simulated, by a ptrace wrapper that gives `ENOSPC` to any write that would take the data folder past a set size.
- A memory that fills by degrees, with a report after each batch of uploads. Logins, a change of role and restarts once it was full.
- 60 kills and stops while six callers reported and two read, and kills during startup. Every acknowledged step was kept, and every reply's outages matched its commits.
- Long histories: 200 approved sheets of 19,200 steps, 60 such drafts before any approval, and 2,500 approved amendments on one sheet. The lists, faults and approvals that I timed took under 0.1 s, and a restart took 5 s at most.
- Data from the builds at 4f1e5a4, 4360a02, d05f144 and c7615f6, and going back to each. The first two then refuse to start, and leave the data whole.
- A member who's dismissed while their request is arriving, or before they repeat it. A connection that drops before the body's end or the reply, and 700 sign-ups by a stranger.

### Bugs
"The largest cutover" is `largest_records()` of test/largest.py, with its `largest_sheet()` approved. The reports are of one step each: 1, 3, 5 and so on.

**1. About 100 reports can fill a 1 GB disk that holds 20 MB of records, and the server doesn't recover.**
- Input: the largest cutover, with 1 GB for the data folder. One caller sends reports, each as soon as the last is answered, as when catching up after being out of reach.
- Right answer: each is saved, or at worst is saved when it's sent again later. The cutover is within README.md's limits, and the disk is 50 times the size of the records. `stet doc STORE.limits` asks for twelve times.
- What happened: the 23rd report got 507 `full`, and later ones went through. But after 102 had been saved, and 104 in a second run, every report got 507. That was still so three minutes later, and after a restart, when a fault got 507 too. So the outage list stopped following the work. The log said "compaction failed (full)", of a journal of 952 MB. There were no drafts to remove. A report went through once I gave it more disk.
- With 8 s between reports, all of 58 were saved, and the folder peaked at 479 MB. The review above asked about disk use, but hadn't seen it stop the server.

**2. Reports are refused while the server isn't full, and uploads are still taken.**
- Input: with `STET_MEMORY=128M`, approve test/full.py's cutover with 4,800 lines. Technicians upload drafts of 1,000 steps, its `junk`, to another settlement, 200,000 steps in all. Then report a step.
- Right answer: 200. README.md says that the server is full at three quarters of its limit, and only then may refuse a report that doesn't fit. It and NOTES.md have uploads stop first, so that work that's done can still be recorded.
- What happened: 507 `over_memory`, "ask for less at a time", for a report of one step. It got the same three more times over 45 s, and after a restart, when the log said that 61 MB of the 128 were in use. The subscriber who'd been cut off wasn't on the outage list. Drafts of another 130,000 steps then got 201.
- The largest cutover with `STET_MEMORY=384M` did the same at 200,000 steps, with 99 MB in use, and then took 803,000 more. From 240,000 steps it refused faults too.

### For the owner to decide
I saw each of these. They look deliberate, or are the library's way, but could hurt a user.
- **Should README.md say what to do when the disk is full?** Its ways of making room are for memory. Once drafts had filled the disk, the reserve took 12 one-step reports at 200 lines, 2 at 1,000 and none at 4,800. At 200 lines, withdrawing an amendment then got 507. Removing every draft got 204, but freed no disk, and reports still got 507, even after a restart. At 1,000 lines, a server that had been killed and started on the full disk stayed read-only when space was added, and its log asked for another restart.
- **Should there be a way to change a password?** No route does, and a restart with a new `ADMIN_PASSWORD` leaves that admin's as it was. Someone whose password is lost or stolen has to be dismissed and join under a new name.
