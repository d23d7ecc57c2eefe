# Setback Line Watch
Setback Line Watch is a TCP server for a county whose beaches are eroding. It works out when the sea may
come too close to each property, and warns the officer who looks after that property.

A *transect* is a line that runs out to sea from a fixed baseline on land. From time to time a crew
*surveys* it, by measuring how many meters from the baseline the shoreline is. That number shrinks as the
beach erodes. A *parcel* is a property, and its *setback* is the point on a transect that the shoreline
shouldn't reach, which is also given in meters from the baseline.

The server fits a least-squares line to each transect's surveys, and puts a 95% prediction *band* around
that line to show how uncertain it is. A parcel's *date* is the first day, from the newest survey's on, on
which the band's landward edge reaches its setback. If that survey found the shoreline there already, the
date is that survey's day. The parcel's officer is warned when the date comes, or earlier if they ask for
*notice*. When a beach changes, as it may after a jetty is built, a crew marks a *break*, and the forecast
starts afresh from there.

## Try it
Build the server and start it from the project's top. This lets in a crew named Kim and an officer named
Ann, and keeps what they send in a new folder named data.

    stet build
    export CREW_TOKENS=kim:the-long-token-of-kim OFFICER_TOKENS=ann:the-long-token-of-ann
    tmp/main --listen 127.0.0.1:9000 --data data

In a second terminal, connect with `nc 127.0.0.1 9000`. If you don't have nc, this does the same:

    bash -c 'exec 3<>/dev/tcp/127.0.0.1/9000; cat <&3 & cat >&3; kill $!'

Type each line that's marked with `>`, without the mark. The others are the server's. Kim signs in, and
sends four surveys of a transect named north:

    > CREW the-long-token-of-kim
    OK kim
    > SURVEY north 2020-05-21 107.9
    OK 1
    > SURVEY north 2022-06-14 103.2
    OK 2
    > SURVEY north 2024-05-30 101.8
    OK 3
    > SURVEY north 2026-06-08 97.6
    OK 4

Connect again in a third terminal. Ann registers two parcels, with setbacks at 95 m and 50 m, and is told
their dates. The inn's has already come, so she's warned as soon as she watches. She acknowledges that
warning, and asks why the farm has its date:

    > OFFICER the-long-token-of-ann
    OK ann
    > REGISTER inn north 95
    OK 2026-06-08
    > REGISTER farm north 50
    OK 2044-03-23
    > WATCH
    OK
    WARNING 2026-06-08 inn
    > ACK 2026-06-08 inn
    OK
    > WHY farm
    OK 11
    officer ann
    transect north
    setback 50.000
    date 2044-03-23
    reason the band's landward edge reaches the setback
    acknowledged no
    central-date 2056-02-15
    surveys 4
    newest-survey 2026-06-08 97.600
    retreat-per-year 1.609
    band 2044-03-23 49.997 69.145 88.294

Press Ctrl-C in the first terminal to stop the server. It will have all of this when it starts again.

## The protocol
A request is one line, and the first has to be `CREW token` or `OFFICER token`. NOTES.md has the rules
that must always hold, and some finer points.

| Who | Request | Reply |
|-|-|-|
| Crew | `SURVEY transect date meters` | `OK` and the transect's number of surveys. It replaces one of the same date |
| Crew | `RETRACT transect date` | The same, once that survey is removed |
| Crew | `BREAK transect date cause` | `OK` and the number of surveys that the transect now uses. It replaces one of the same date |
| Crew | `UNBREAK transect date` | The same, once that break is removed |
| Either | `SURVEYS transect [date]` | `OK n`, and n lines of `date meters used` or `date meters unused`: the first 100, or the next 100 after the date given |
| Either | `BREAKS transect` | `OK n`, and n lines of `date cause state`, oldest first |
| Officer | `REGISTER parcel transect meters` | `OK` and its date, or else `never`, `undetermined` or `unsurveyed` |
| Officer | `WITHDRAW parcel` | `OK`. To change a setback, withdraw it and register it again |
| Officer | `NOTICE parcel days` | `OK`. Your parcel's warning is now due that many days before its date, from 0 to 3650 |
| Officer | `QUEUE [date parcel]` | `OK n`, and n lines of `date parcel`: your next 100 unacknowledged dates, after the one given |
| Officer | `WHY parcel` | `OK n`, and n lines as above. `band` has a day, then the landward edge, the center and the seaward edge |
| Officer | `WATCH` | `OK`. From then on, `WARNING date parcel` can come between replies |
| Officer | `ACK date parcel` | `OK`. It takes that warning out of your queue. It has to be due, or acknowledged already |

**A parcel without a date** isn't queued or warned of. It's `unsurveyed` if its transect has no surveys,
and `undetermined` if it has just one, which is seaward of the setback. Neither means that it's safe.
`never` takes at least two surveys, and means not by the year 9999. With one survey, `WHY` also gives
`retreat-per-year` as `undetermined`.

**A break** waits until at least five surveys are dated on or after it. The latest that has five is
`in-force`, earlier ones are `past`, and the rest are `waiting`. The transect uses the surveys dated on or
after the break in force, or all of them if there's none. The others are kept, and still count in the
replies to `SURVEY` and `RETRACT`. A transect needs no surveys to have breaks. Where it has both, `WHY`
ends with `surveys-used n`, then `break date cause` or `break none`, and `breaks-waiting n`. Its `surveys`
line counts them all, and its other figures come from those used.

**Warnings come one at a time.** You're sent the earliest of yours once it's due, and the next after you
`ACK` it. Parcels that share a date go in order of name. A warning stays in the queue until it's
acknowledged, so you may get it again, as when you reconnect. Whenever a parcel's date changes, that's a
new warning, and a date that stays the same stays acknowledged. Only the officer who registered a parcel
is warned of it, or can withdraw it. A refused `ACK` gets the first that applies of `missing`, `denied`,
`stale` and `future`.

**Notice** makes a warning due once its date is at most that many days after today. It's the same warning,
with the parcel's own date, so once it's acknowledged it isn't sent again on the day. A parcel starts with
0 days, needs no date to have notice, and keeps it until it's withdrawn. If it isn't 0, `WHY` has
`notice days` as its very last line. Warnings still go in order of their dates, so **a warning is also due
while one behind it in your `QUEUE` is due by its own notice,** even if their dates tie. That changes no
parcel's own notice or `WHY`. If it stops being due before you acknowledge it, it's put off.

Dates are `YYYY-MM-DD` in UTC, and a survey or a break can't be dated after today. Meters have up to
three decimals, within ±100,000. A name or a cause is 1 to 64 ASCII characters, with no spaces or control
characters, and capitals matter. A transect holds 100,000 surveys, used or not, 100 breaks and 1,000
parcels.

**A mistyped year can make a parcel look safe.** A `SURVEY` dated before 1700-01-01 gets `ERR bad`, though
any that's already saved stays. But no rule can tell a mistyped 1924 from a real old survey, so that's
accepted, and can put a date off by decades or make it `never`. To find such a slip, send
`SURVEYS transect`, which lists the oldest first, and compare its dates with your field notes. The log's
`deadline moved` lines show which transect and crew moved a date. To mend it, `RETRACT` the wrong date, and
send the `SURVEY` again with the right one. If the slip replaced a real survey, send that again too, from
the log's `survey replaced` line.

A refused request gets `ERR word` and changes nothing. src/refusal.stet explains the words, apart from
`long`, for a line over 1,024 bytes, and `down`, for a failing disk or full memory. The server closes
the connection after those two, after `busy`, and after a failed sign-in. Any other refusal leaves it open,
and any watch running. After `down` or no reply, a write may or may not have been saved, and it's safe to
send it again.

## Looking after a server
**Tokens.** `CREW_TOKENS` and `OFFICER_TOKENS` are each a comma-separated list of `name:token`, and a name
can have more than one token. Use random tokens of 16 bytes or more. If one has white space in it or is
over 1,000 bytes, the server says which variable and why, and doesn't start. There's no TLS, so keep the
server on a network that you trust.

**The log.** The server logs each warning that it sends, and each date that a survey or a break moves, to
standard error. It also logs each position that's replaced or retracted, with the crew that did so. To
undo a slip, send the `from` position in a new `SURVEY`:

    info: survey replaced transect="spit" date="2023-06-01" from="91.100" to="91.101" crew="lee"
    info: survey retracted transect="old" date="1700-01-01" from="88.000" crew="kim"

**Changing builds.** Stop the server with SIGTERM first. If it was killed instead, another build only
opens its folder with `DATA_NEW_RULES=1`, and an older build may not open it at all. A build from before
notice can't open a folder once this one has saved a parcel there, even with no notice, so copy the folder
first if you may want to go back.

**Officers who leave.** Parcels belong to a name in `OFFICER_TOKENS`, and stay that name's if it's dropped.
The server still starts, and each time it logs `nobody is warned of these parcels`, with the `officer` and
their number of `parcels`. To mend that, put the name back with a new token, and give that to whoever takes
them over.

## What's proved
The proofs take it that memory doesn't run out, and rely on the claims of Stet's own libraries. Most are
about the *engine*, which holds the data and runs each request once it's been parsed.
"What's only tested", below, has the jobs that they leave out.

**Dates**
- A transect's line is the least-squares line of the surveys that it uses, and is level if there's only
  one. Its band is the textbook's prediction band for them, with the t from the program's table.
- A parcel's date is the one described at the top. It's never later than the central estimate's date,
  which also counts from the newest survey's day, and it's only `never` if that is too.
- A parcel is `never` only if at least two surveys are used, and their line and band stay clear of its
  setback. It's `undetermined` just if its transect has one survey, seaward of the setback, and
  `unsurveyed` just if it has none.
- After any change, every parcel's date comes from the surveys that its transect uses now.
- Transects with the same surveys and breaks have the same line and band, however those arrived.

**Breaks**
- A transect uses just the surveys dated on or after the latest break that has five, or all of them if no
  break has. So it always uses its newest survey, and at least five if it has that many.
- While a break is in force, adding, changing or retracting surveys from before it leaves it in force,
  with the same line and band.
- The engine's list for `BREAKS` has all of a transect's breaks, oldest first, each with its right state.
  Its page for `SURVEYS` has the next 100, skips none, and says rightly which are used. `WHY` is given
  that list of breaks, and the number of all the surveys.

**Commands,** from when they're parsed until the engine answers. A failing disk can still give any of them
`ERR down`.
- A survey replaces one of the same date, or else is added unless its transect is full. A retraction
  removes the one that it names. No other survey is lost or made up. The engine reports each date that
  moved, once, for the log.
- The same goes for marking and removing a break, and the engine also reports the number of surveys used.
  Neither loses or changes a survey, and no other command changes a break.
- Whenever a position is replaced by another or retracted, and at no other time, the engine reports it,
  with its transect, its date and what took its place.
- A new parcel is registered unless its transect is full. Its own officer can always withdraw it or set
  its notice. Their `ACK` is accepted just if it names the parcel's current date, and that warning is due
  or already acknowledged. None of these touches another parcel.
- A parcel starts with no notice, and only its own officer's `NOTICE` changes that. Setting notice changes
  neither its date nor whether it's acknowledged.
- A withdrawn parcel stays out until it's registered again. No command removes a parcel but its own
  officer's `WITHDRAW`, and none marks it acknowledged but their `ACK`. It then stays acknowledged until
  its date moves, and no longer.
- A command that the engine refuses changes nothing.
- Only a crew changes surveys or breaks, and an officer acts only in their own name, given who signed in.
  No survey or break that's dated after today gets through, and no survey from before 1700.
- A command gets its `OK` only after the state machine has run and saved it.
- No command or query overflows, panics or runs forever in the engine. That leaves out a queue of 2^48
  dates, and running out of stack in the library that multiplies big numbers.

**Warnings**
- The engine offers an officer only their earliest unacknowledged date, with ties in order of name, and
  offers it just if it's due, by its own notice or that of one behind it. It's always the current date of
  a registered parcel of theirs.
- From the day that a parcel's date is within its notice until it's acknowledged, the engine offers its
  warning or one ahead of it, whatever dates and notice the other parcels have.
- Each time that a watching connection checks, it sends the warning on offer, unless its last check found
  the same one. It sends no other, though a change on another connection can come between the check and
  the send.
- The engine's page for `QUEUE` has the officer's next 100 unacknowledged dates, in that order, and
  skips none. `WHY` is answered from the parcel and its transect's current forecast.

**Starting**
- The server doesn't listen until it has logged a line for each name that has parcels and isn't found
  among the officers, with the number of all its parcels.

**Snapshots**
- A snapshot restores exactly the surveys, breaks, parcels, dates, notice and acknowledgments that it was
  made from.

## What's checked as it runs
- Names, dates, distances and days of notice are checked against their ranges as they're read, from a
  client or the disk.
- Each token is checked for white space and size as the server starts.
- A snapshot with a parcel twice, or with a transect's surveys or breaks out of order or over the limit,
  stops the server from starting.

## What's only tested
The tests check each of these on examples or on random inputs, and no proof covers them.

**Dates and breaks**
- Each t in the table covers 95%, and `WHY` rounds its figures rightly.
- `WHY`'s lines say what the engine found.
- Replies and the log show the right one of `never`, `undetermined` and `unsurveyed`.
- Today's date is read rightly from the clock.

**Requests and connections**
- A request's words become the right names, dates and numbers, and a survey that's dated from 1700 to
  today does get through.
- The replies, the warnings and the log have the right wording, including which `ERR` is sent.
- Each position that the engine reports as replaced or retracted is logged.
- A refused line leaves a signed-in connection open, and its watch running.
- Clients can act at the same time, and a full server answers `ERR busy` and keeps serving its watchers.

**Warnings**
- `WATCH` and `QUEUE` ask the engine about the officer who signed in, and so show nobody else's dates.
- A watcher checks again after each change and each midnight.
- A warning is sent again after it has left the queue, or been put off.

**Starting and signing in**
- The server starts just if every token can be sent, in either form of list. Each token then signs in its
  owner, and a wrong one signs in nobody.
- A name is looked up rightly in `OFFICER_TOKENS`. The lines about officers who have left are in order,
  and name nobody else.

**Saved data**
- Confirmed writes survive shutdowns, kills, power failures and disk faults.
- A snapshot is written to the disk and read back, and passes the check above.
- The commands that an older build logged are read as the same commands today.

**The whole server**
- The parts work together. The whole server is compared with a plain model, across restarts. That model
  has no breaks, but the engine's does.
- It works at the largest sizes. test/surveys_breaks_notice_restarts.py has a transect with 1,000 parcels
  and 100 breaks, and another whose 1,000 all have notice. slow/full_transect.sh, which you run by hand,
  gives the first 100,000 surveys. test/long_queue.py has a queue of 20,000, and checks that the next
  warning typically follows an `ACK` within 10 ms, besides the time that any write takes.

## The code
To check a change, run `stet prove --thorough`, and then `stet test --thorough --scripts`.

In src/, forecast.stet has the statistics, and transect.stet has one transect's surveys and breaks.
by_day.stet keeps those in order, and breaks.stet finds the break in force. parcels.stet has the queue, and
its section "Changing parcels" is the one to read before you add a command. outlook.stet has the words for
a parcel without a date. coast.stet joins all of these into one state, which engine.stet runs from a log
of commands. old_logs.stet has what only older builds' logs need. protocol.stet parses a request,
talk.stet serves a connection, and feed.stet sends its warnings.

The claims on `execute` and `look_up` in engine.stet state most of the rules, and src/proofs/ has the
longer proofs. The tests in src/scenes/ run the whole server on a simulated network, with a file for each
subject. The scripts in test/ run the built server, through test/rig.py.
