# Reviews

## 2027-01-07, at bd353ea

I found three bugs, all on a server whose memory is full. None lost work that had been acknowledged. With memory to spare, I found no wrong answer.

### What I tried
All of it was against the built program.
- 150 random summers of up to 200 writes, compared with a separate model, with restarts. They had cables and subscribers that come and go, faults, partial and late reports, and amendments.
- Odd JSON, titles, paths, page cursors and member names. Strangers, visitors and technicians on routes that aren't theirs, and repeats under one `idempotency-key`.
- Two approvals racing with the removal of a cable and of a draft, and 800 reports on one sheet from 16 callers.
- The largest settlement and sheet, and one line over 50,000 faulty cables. No single request took over a second.
- Data from the build at 7a5e51b, a second server on the same folder, and a journal that was cut short.
- A full memory, with 200 to 4,000 lines. I didn't try a full disk.

### Bugs
Each starts as test/full.py does, with `STET_MEMORY=128M`: a settlement of `LINES` lines on `old`, and its cutover to `new` approved. To fill the server, technicians upload drafts to another settlement until one of a single step gets 507.

**1. A waiting amendment can't always be withdrawn when the server is full.**
- Input: with 1,000 lines, report steps 1 to 3,999, and propose `{"reason": "x", "drop": [4000]}`. Fill the server, and send `DELETE A/AID`.
- Right answer: 204. README.md says that this works "also when the server is full", and gives it as the first way to make room.
- What happened: 507 `memory`, for the author and for a planner, in each of three runs. An amendment that added 4,000 steps got the same. With just 2,000 steps reported, the withdrawal got 204. With `STET_MEMORY=512M`, it got 507 at 4,000 lines with 15,999 steps reported.

**2. A fault can't be reported on a full server, in a settlement of 1,000 lines.**
- Input: as in bug 1, and then `PUT S/faults/new/1`.
- Right answer: 204, with the first subscriber on the outage list. NOTES.md lets reports of faults through when the server is full. The only exception that it or README.md gives is a report whose reply is too large, and this one has no reply to fit.
- What happened: 507 `memory`, and the outage list left that subscriber out. It also happened with no steps reported, at 500 lines with a large amendment waiting, and at 4,000 lines with `STET_MEMORY=512M`.

**3. Reports sometimes get 500 on a server that stays full.**
- Input: with 200 lines and a draft of 20,000 steps elsewhere, fill the server. Then mark and repair pairs of `old` 2,400 times each, with a one-step report after every third.
- Right answer: each is saved, or gets 507 and records nothing, as README.md says of reports.
- What happened: 8 of those writes got 500 `unsure`, "it may have been done". With a waiting amendment of 19,000 steps in place of the draft, 8 did again, and one was a report of steps. The log said that "the journal will keep growing", and it reached 175 MB.

### For the owner to decide
I saw each of these. They look deliberate, or are the library's way, but could hurt a user.
- **Should a canceled sheet that still takes reports hold up a cable's removal?** Pia cancels a sheet while tom is out of reach, and removes `new`. His report of a disconnection and a join to `new` is refused whole, with "can't be done yet: no_such_end". The subscriber whom he cut off isn't on the outage list until he sends the disconnection alone.
- **Should a late report go by a cable that was entered again?** If `new` had a faulty pair, and is removed and entered again to correct its size, the fault is forgotten. A late report that moves a line onto that pair then shows nobody out.
- **Should an unrelated approval end a canceled sheet's reports?** After a sheet of one spare join is approved, a late report of a disconnection gets 409 `canceled`, and the outage list stays empty. Nothing warns the planner that the earlier sheet had steps unreported.
- **Is README.md's guide to a full server too hopeful?** It says that a report on 300 lines went through. With 200 lines reported a step at a time, about 100 reports did, and no later one.
- **Must the outage list be readable on a full server?** With `STET_MEMORY=128M` it got 503 at 2,000 lines. That settlement's list of sheets, which is how a planner finds drafts to remove, got 503 at 1,000.
- **Should README.md say how much disk to allow?** In the largest settlement, each one-step report added about 40 MB to the data folder. It peaked at 3.5 GB, for 20 MB of data. With 4,800 lines on one cable, it stayed under 10 MB.
- **Should it say to check the log after restoring a copy of the data?** A journal that's cut short after a clean stop is refused. One that's cut short after a kill is opened without its last reports, and the log mentions only an incomplete line.
