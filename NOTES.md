# Notes

## Open questions about the spec
None.

## Rules that must always hold
1. My warnings reach me in order of their dates: none is sent while an earlier one is waiting.
2. I'm never warned about a parcel whose setback I've withdrawn.
3. After a survey arrives, or a break is marked or removed, no parcel on its transect keeps a date from
   older data.
4. My parcel's date is the first day on which the band reaches its setback, unless the newest survey
   found the shoreline there already. It's never later than the central estimate's date.
5. The same surveys and breaks give the same dates, whenever and in whatever order they arrive, unless
   a survey replaces another of its day.
6. I miss no warning: while any of mine is due, I'm offered the first in my queue, until I acknowledge it.
7. Whatever the server has confirmed is still there after a restart.
8. I'm told `never` only when at least two surveys say so.
9. The server never starts without naming each officer whose parcels nobody can be warned of.
10. While a break is in force, no survey from before it affects any date. The break in force is the
    latest with at least five surveys dated on or after it.
11. Marking or removing a break never loses or changes a survey.
12. Setting notice never changes a parcel's date, or whether it's acknowledged.
13. Notice never makes a warning come later than it would without.
14. Everyone whose token the server starts with can sign in.

## Other rules
- A new survey, break or parcel can bring a date that's earlier than a warning already delivered. It goes
  out as soon as it's due, ahead of every warning that's still waiting.
- A due warning's `ACK` is accepted while it's still waiting its turn. Its notice then stops making the
  warnings ahead of it due.
- A warning that's put off is sent again when it's due, however quickly that happens. Shorter notice can
  put it off, and so can the `WITHDRAW`, `ACK` or move of a warning behind it. One that stays due and at
  the front isn't sent again.
- `NOTICE`'s days are digits alone, so `+5` gets `ERR bad`. An officer gets `bad` before `missing` or
  `denied`.
- Once the band has reached a setback, each newer survey that still has it there moves the parcel's date
  to its own day, and so warns the officer again.
- A survey replaces one of its day, whichever crew sent that. `survey replaced` or `survey retracted` is
  logged ahead of the request's moves, even if there are none. A new survey, a repeat of the same position,
  a refused request and a restart log neither.
- Any crew may replace or remove a break, whichever crew marked it.
- `UNBREAK` with a date after today gets `ERR missing`, as `RETRACT` does.
- A break that's older than every survey comes into force like any other, and leaves none unused.
- Each page of `SURVEYS` shows the transect as it is then, so a change between two pages can make them
  disagree about which surveys are used.
- When memory is short, `BREAK` gets `ERR down`, as `SURVEY` and `REGISTER` do. `UNBREAK` and
  `NOTICE` still work.
- It takes three surveys to give a band. With two, the date comes from the central estimate alone.
- A date that stays the same through a survey or a break stays acknowledged. One that moves and comes
  back, or a parcel that's withdrawn and registered again, is a new warning, however quickly that happens.
- If a survey or a break puts off a warning that was sent but not acknowledged, no line recalls it. Its
  `ACK` gets `ERR stale`.
- A warning that was already on its way can cross with a `WITHDRAW` on another connection. On the
  connection that withdrew the parcel, none follows the `OK`.
- Each of an officer's watching connections is sent the front of the queue, and any may acknowledge
  it. Parcels that share a date go in order of name. A second `WATCH` sends the warning on offer again.
- A warning that comes due at midnight is sent within ten seconds.
- The lines that name departed officers go in order of name, and count all of a name's parcels, dated or
  not, acknowledged or not. Being in `CREW_TOKENS` doesn't stop one.
- A connection that's silent for ten minutes is closed, unless it has sent `WATCH`.
- White space in a token includes Unicode's, such as a no-break space. A name may have spaces inside it.
- A token under 16 bytes gets a warning at startup, and is accepted. Wrong guesses at a token aren't
  slowed down from a private or local address.
- The log may miss lines. A crash or a failed sync can keep a crew's change and lose its lines, even the
  one with a replaced or retracted position. Lines are dropped if standard error isn't read in time. Until
  it's listening, the server waits instead.
- A logged move's `from` and `to` are what `REGISTER` would have answered just before and just after it.
  Going from one word to another, such as `unsurveyed` to `undetermined`, isn't a move.
- A figure in `WHY` that rounds to zero is `0.000`, with no sign.
- Past 32 surveys in use, the band uses a slightly larger t than the exact one, by under 1.1%.
