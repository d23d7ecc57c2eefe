# Reviews

## 2027-01-07, of a32e3f6
**No bug found.**

### What was tried, on the built server
- 30,000 random steps of surveys, retractions, breaks, parcels, notice, `ACK`s, stops and kills, against
  an exact model written for this review. Every reply, warning and queue agreed, and so did `WHY`'s dates
  and figures and the number of log lines. Notice was often a day either side of due.
- Odd numbers, dates, names, spaces and token lists, lines at the size limit, a line cut off by a closed
  connection, a watcher with half a line sent, and requests sent without waiting for replies.
- Twelve stops and kills under 16 busy crews. All 279,805 confirmed surveys came back.
- Data files cut short, altered, emptied or removed, a folder replaced while in use or reached by a link,
  a second server on one folder, and a file size limit. It kept what it had confirmed, or refused to
  start. A folder from the build before notice opens with the same answers.
- 100,000 surveys on a transect (37 s for test/run.py), 500 watchers, and 30 crews each moving 1,000
  dates at once, when no reply took over 0.4 s.
- Not tried: a real midnight, a power failure and short memory.

### For the owner to decide
README.md or NOTES.md gives each of these, so none counts as a bug. Each was seen, and could hurt a user.
`spit` has the nine surveys of the ticket for notice, and today is 2027-01-07.

1. **Notice can come to almost nothing, with no sign.** Ann watches, and sends `REGISTER shed spit 75.01`
   (2032-07-30), `REGISTER farm spit 75` (2032-08-01) and `NOTICE farm 3650`. She gets `OK`, and `WHY farm`
   says `notice 3650`, but no warning comes. It waits for the shed's, so she'd have two days' notice in
   place of over five years. Giving the shed 90 days doesn't bring it now either. This is NOTES.md's open
   question. It's also an exception to rule 6 there, since the farm's warning is due and isn't offered.
2. **A waiting break leaves a date that's decades too late.** A transect is at 100 m each June from 1992
   to 2021, has a break on 2022-01-01, and is at 97, 94, 91 and 88 m in the next four Junes from 2023. A
   setback of 83 m gets 2071-11-26, out of reach of any notice. A fifth survey, 86.5 m on 2026-12-01,
   makes that 2028-01-30. Until then, `REGISTER` and `QUEUE` give no hint that a break is waiting.
3. **`never` can rest on very little.** Two surveys of 50.001 m, on 2020-01-01 and the next day, give
   `OK never` for a setback of 50 m.
4. **A mistyped transect leaves a parcel unwatched.** `REGISTER u Spit 95` gets `OK unsurveyed`, though
   `spit` is past that setback. The parcel isn't in `QUEUE`, and no command lists parcels without dates.
5. **One crew's survey silently replaces another's.** Lee's `SURVEY spit 2023-06-01 91.101` gets `OK 9`,
   and Kim's 91.1 is gone. The log has the dates that moved, but not the old position.
6. **The log can lose most of a burst.** With standard error unread for four seconds, 38,394 of 50,000
   moves weren't logged, and one line said so. None were lost when it was read promptly.

## 2027-01-07, a second review, of 2cd70c6
**One bug found,** and it's a small one. The code is the same as in the review above.

### Bug: an officer whose token has a space is locked out, and the start doesn't name them
**Input.**
1. Start with README.md's tokens. Kim sends `SURVEY spit 2023-06-01 91.1`. Ann's `REGISTER inn spit 95`
   gets `OK 2023-06-01`, so her warning is due. Stop the server.
2. Start it on the same folder with `OFFICER_TOKENS='ann:correct horse battery staple'`.
3. Send `OFFICER correct horse battery staple`.

**The right answer.** NOTES.md's rule 9 says that the server never starts without naming each officer
whose parcels nobody can be warned of. So either Ann gets `OK ann`, or the server refuses to start, or it
logs `nobody is warned of these parcels` for her. README.md advises random tokens, but doesn't rule out
spaces. A new token is also just what it tells the owner to give a departed officer's name.

**What it did.** It started and logged nothing. Ann got `ERR denied`, as she did with the token quoted or
without its spaces, so nobody could be sent the inn's warning. With her name left out, it does log her.

The start is just as silent, and Ann is locked out, with a space in place of the list's comma
(`ann:the-long-token-of-ann bob:the-long-token-of-bob`), with a spaced token in the JSON form, and with a
token of 1,100 bytes, which gets `ERR long`. A crew whose token has a space can't sign in either.

### What else was tried, on the built server
- Midnight, with the server's clock shifted and its time zone west of UTC, and a leap day. Warnings came
  within ten seconds. Setting the clock back or years ahead lost no warning or `ACK`.
- Short memory, with limits of 32 and 64 MB filled by parcels or transects. `NOTICE`, `UNBREAK`,
  `RETRACT`, `WITHDRAW` and warnings still worked, and it started again after a kill and after a stop.
- Failed syncs and a full disk, both passing and lasting. It kept just the surveys that it had confirmed.
- A watcher's own requests beside 16 busy crews, also with 8 ms syncs. None took over 0.04 s.
- Loading a history after the parcels: 1,000 surveys under 1,000 parcels took 4 s, and 14,600 under 20
  parcels took 7 s. Uploads that lasted 42 s, in pieces that ended mid-line, were all answered.
- Ten real minutes of silence, which closed an idle connection and kept a watcher. Closed standard input
  and error, and quotes in logged names.
- Folders from the first ticket's build and the one for breaks, stopped or killed. Both open with their
  dates and `ACK`s, though a killed one is refused without `DATA_NEW_RULES=1`.
- Not tried: a real power failure.

### For the owner to decide
These follow the rules as they're written, so none counts as a bug. Each was seen, and could hurt a user.
They're in addition to the six above, and `spit` is the same.

1. **One mistyped year can make a parcel look safe.** `REGISTER inn spit 82` gets 2027-12-10. Kim means to
   send `SURVEY spit 2024-06-01 88`, which would make that 2026-03-21, and so due. With 2004 for the year,
   it's 2053-11-05. With 1924 or 0224, it's `never`, and the inn leaves `QUEUE`. Kim gets `OK 10` each
   time, Ann is sent nothing, and only the log shows the move. `RETRACT` mends it, if someone notices.
2. **An officer who's away may never learn that the shoreline crossed a setback.** A transect is at 100 m
   on 2000-06-01, and gains 0.5 m each June to 2025. Bob's cafe has a setback of 95 m. A survey of 94 m on
   2026-01-10 queues its warning. One of 113 m on 2026-06-01 makes it `never`, and empties his `QUEUE`.
3. **One unacknowledged warning holds back all the rest, with no reminder.** Ann watches, is sent
   `WARNING 2020-01-01 hut` for another transect, and doesn't `ACK` it. `SURVEY spit 2027-01-06 70` then
   finds the shoreline 12 m behind the inn's setback, and she's sent nothing. `QUEUE` does show it.
4. **A stray Enter ends a watch.** README.md suggests `nc`, where an empty line or `queue` in lower case
   gets `ERR unknown` and closes the connection. No warning comes until the officer connects again.
