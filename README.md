# Setback Line Watch
A TCP server that warns property officers when an eroding shoreline may reach a parcel's setback line.

Crews send shoreline positions, in meters seaward of a transect's baseline. The server fits a
least-squares line to each transect, with a 95% prediction band. A parcel's *date* is the first day,
from the newest survey's on, on which the band's landward edge reaches its setback. If that survey
found the shoreline there already, it's that survey's day. NOTES.md has the open questions.

## Running it
    stet build
    export CREW_TOKENS=kim:the-long-token-of-kim OFFICER_TOKENS=ann:the-long-token-of-ann
    tmp/main --listen 127.0.0.1:9000 --data data

Each variable is a comma-separated list of `name:token`. Use random tokens of 16 bytes or more. There's
no TLS, so keep the server on a network that you trust. It logs each warning that it sends, and each
date that a survey moves, to standard error. Stop it with SIGTERM before you change builds.

Connect with any line client, such as `nc 127.0.0.1 9000`. Here `>` marks what you type. A crew sends:

    > CREW the-long-token-of-kim
    OK kim
    > SURVEY north 2020-05-21 107.9
    OK 1
    > SURVEY north 2022-06-14 103.2
    OK 2
    > SURVEY north 2024-05-30 101.8
    OK 3
    > SURVEY north 2026-06-08 97.6
    OK 4

And an officer, on another connection:

    > OFFICER the-long-token-of-ann
    OK ann
    > REGISTER inn north 95
    OK 2026-06-08
    > REGISTER farm north 50
    OK 2044-03-23
    > WATCH
    OK
    WARNING 2026-06-08 inn
    > ACK 2026-06-08 inn
    OK
    > WHY farm
    OK 11
    officer ann
    transect north
    setback 50.000
    date 2044-03-23
    reason the band's landward edge reaches the setback
    acknowledged no
    central-date 2056-02-15
    surveys 4
    newest-survey 2026-06-08 97.600
    retreat-per-year 1.609
    band 2044-03-23 49.997 69.145 88.294

## The protocol
A request is one line, and the first has to be `CREW token` or `OFFICER token`.

| Who | Request | Reply |
|-|-|-|
| Crew | `SURVEY transect date meters` | `OK` and the transect's number of surveys. It replaces one of the same date |
| Crew | `RETRACT transect date` | The same, once that survey is removed |
| Officer | `REGISTER parcel transect meters` | `OK` and its date, `never` (not by the year 9999) or `unsurveyed` |
| Officer | `WITHDRAW parcel` | `OK`. To change a setback, withdraw it and register it again |
| Officer | `QUEUE [date parcel]` | `OK n`, and n lines of `date parcel`: your next 100 unacknowledged dates, after the one given |
| Officer | `WHY parcel` | `OK n`, and n lines as above. `band` has a day, then the landward edge, the center and the seaward edge |
| Officer | `WATCH` | `OK`. From then on, `WARNING date parcel` can come between replies |
| Officer | `ACK date parcel` | `OK`. It takes that warning out of your queue |

**Warnings come one at a time.** You're sent the earliest of yours that's due, and the next after you
`ACK` it. Until then it stays in the queue, so you may get it again, as when you reconnect. Whenever a
parcel's date changes, that's a new warning. Only the officer who registered a parcel is warned of it,
or can withdraw it.

Dates are `YYYY-MM-DD` in UTC, and a survey can't be dated after today. Meters have up to three
decimals, within ±100,000. A name is 1 to 64 ASCII characters, with no spaces or control characters. A
transect holds 100,000 surveys and 1,000 parcels.

A refused request gets `ERR word` and changes nothing. src/refusal.stet explains the words, apart from
`long`, for a line over 1,024 bytes, and `down`, for a failing disk or full memory. The server closes
the connection after those two, after `unknown` and after a failed sign-in. After `down` or no reply, a
write may or may not have been saved, and it's safe to send it again.

## What's proved
- Given a transect's line and band, a parcel's date is the one described at the top. It's never later
  than the central estimate's date, and it's only `never` if that is too.
- After any change, every parcel's date comes from the surveys that its transect has now.
- Transects with the same surveys have the same line and band, however those surveys arrived.
- The warning that the queue picks for an officer is due, and is for a registered parcel of theirs, with
  its current date. None of their unacknowledged dates is earlier, and if any is due, one is picked.
- A withdrawn parcel stays out until it's registered again. No command removes a parcel but its own
  officer's `WITHDRAW`, and none marks it acknowledged but their `ACK` of its current date.

## What's only tested
- That the line and the band are the right statistics, against the textbook's formulas and dates worked
  out separately. Their arithmetic is exact. It's checked for overflow as it runs, and tested at the
  ends of every range.
- That commands add just the surveys and parcels that they name, and that a snapshot brings them back,
  against a plain model.
- Parsing, sign-in and roles, the replies, the log, and sending the picked warning to the connection.
- That confirmed writes survive shutdowns, kills, power failures and disk faults, and that clients can
  act at the same time.

## The code
forecast.stet has the statistics, transect.stet the surveys, and parcels.stet the queue. coast.stet joins
them into one state, which engine.stet runs from a log. talk.stet serves a connection, and feed.stet
sends its warnings.
