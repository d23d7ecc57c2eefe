# Reviews

## 2027-01-07, of a32e3f6
**No bug found.**

### What was tried, on the built server
- 30,000 random steps of surveys, retractions, breaks, parcels, notice, `ACK`s, stops and kills, against
  an exact model written for this review. Every reply, warning and queue agreed, and so did `WHY`'s dates
  and figures and the number of log lines. Notice was often a day either side of due.
- Odd numbers, dates, names, spaces and token lists, lines at the size limit, a line cut off by a closed
  connection, a watcher with half a line sent, and requests sent without waiting for replies.
- Twelve stops and kills under 16 busy crews. All 279,805 confirmed surveys came back.
- Data files cut short, altered, emptied or removed, a folder replaced while in use or reached by a link,
  a second server on one folder, and a file size limit. It kept what it had confirmed, or refused to
  start. A folder from the build before notice opens with the same answers.
- 100,000 surveys on a transect (37 s for test/run.py), 500 watchers, and 30 crews each moving 1,000
  dates at once, when no reply took over 0.4 s.
- Not tried: a real midnight, a power failure and short memory.

### For the owner to decide
README.md or NOTES.md gives each of these, so none counts as a bug. Each was seen, and could hurt a user.
`spit` has the nine surveys of the ticket for notice, and today is 2027-01-07.

1. **Notice can come to almost nothing, with no sign.** Ann watches, and sends `REGISTER shed spit 75.01`
   (2032-07-30), `REGISTER farm spit 75` (2032-08-01) and `NOTICE farm 3650`. She gets `OK`, and `WHY farm`
   says `notice 3650`, but no warning comes. It waits for the shed's, so she'd have two days' notice in
   place of over five years. Giving the shed 90 days doesn't bring it now either. This is NOTES.md's open
   question. It's also an exception to rule 6 there, since the farm's warning is due and isn't offered.
2. **A waiting break leaves a date that's decades too late.** A transect is at 100 m each June from 1992
   to 2021, has a break on 2022-01-01, and is at 97, 94, 91 and 88 m in the next four Junes from 2023. A
   setback of 83 m gets 2071-11-26, out of reach of any notice. A fifth survey, 86.5 m on 2026-12-01,
   makes that 2028-01-30. Until then, `REGISTER` and `QUEUE` give no hint that a break is waiting.
3. **`never` can rest on very little.** Two surveys of 50.001 m, on 2020-01-01 and the next day, give
   `OK never` for a setback of 50 m.
4. **A mistyped transect leaves a parcel unwatched.** `REGISTER u Spit 95` gets `OK unsurveyed`, though
   `spit` is past that setback. The parcel isn't in `QUEUE`, and no command lists parcels without dates.
5. **One crew's survey silently replaces another's.** Lee's `SURVEY spit 2023-06-01 91.101` gets `OK 9`,
   and Kim's 91.1 is gone. The log has the dates that moved, but not the old position.
6. **The log can lose most of a burst.** With standard error unread for four seconds, 38,394 of 50,000
   moves weren't logged, and one line said so. None were lost when it was read promptly.
