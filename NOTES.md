# Notes

## Open questions about the spec
None.

## Rules that must always hold
1. My warnings reach me in order of their dates: none is sent while an earlier one is waiting.
2. I'm never warned about a parcel whose setback I've withdrawn.
3. I miss no warning, and notice makes none later: while any of mine is due, by its date or through
   notice, I'm offered the first in my queue, until I acknowledge it.
4. Setting notice never changes a parcel's date, or whether it's acknowledged.
5. My parcel's date is the first day on which the band reaches its setback, unless the newest survey
   found the shoreline there already. It's never later than the central estimate's date, and I'm told
   `never` only when at least two surveys say so.
6. A date always comes from the surveys and breaks that its transect has now. So no parcel keeps a date
   from older data, and it doesn't matter when or in what order they arrived, unless one replaced another
   of its day.
7. While a break is in force, no survey from before it affects any date. The break in force is the
   latest with at least five surveys dated on or after it.
8. Marking or removing a break never loses or changes a survey.
9. Whatever the server has confirmed is still there after a restart.
10. Nobody is shut out unawares. Everyone whose token the server starts with can sign in, and it never
    starts without naming each officer whose parcels nobody can be warned of.

## Other rules
**Dates**
- Once the band has reached a setback, each newer survey that still has it there moves the parcel's date
  to its own day, and so warns the officer again.
- It takes three surveys to give a band. With two, the date comes from the central estimate alone.
- Past 32 surveys in use, the band uses a slightly larger t than the exact one, by under 1.1%.
- A figure in `WHY` that rounds to zero is `0.000`, with no sign.

**Warnings**
- A new survey, break or parcel can bring a date that's earlier than a warning already delivered. It goes
  out as soon as it's due, ahead of every warning that's still waiting.
- A warning that's put off or leaves the queue is sent again once it's due again, however quickly that
  happens. That includes a date that moves and comes back, and a parcel that's withdrawn and registered
  again. One that stays due and at the front is only sent again after another `WATCH`.
- No line recalls a warning that was sent. Its `ACK` gets `ERR stale` if its date has moved since.
- A warning that was already on its way can cross with a `WITHDRAW` on another connection. On the
  connection that withdrew the parcel, none follows the `OK`.
- Each of an officer's watching connections is sent the front of the queue, and any may acknowledge it.
- A warning that comes due at midnight is sent within ten seconds.

**Requests**
- Any crew may replace or remove a survey or a break, whichever crew sent it.
- `RETRACT` or `UNBREAK` with a date after today gets `ERR missing`.
- `NOTICE`'s days are digits alone, so `+5` gets `ERR bad`. An officer gets `bad` before `missing` or
  `denied`.
- Each page of `SURVEYS` shows the transect as it is then, so a change between two pages can make them
  disagree about which surveys are used.
- When memory is short, only `SURVEY`, `BREAK` and `REGISTER` get `ERR down`.

**Connections and tokens**
- A connection that's silent for ten minutes is closed, unless it has sent `WATCH`.
- White space in a token includes Unicode's, such as a no-break space. The name that goes with a token
  may have spaces inside it.
- A token under 16 bytes gets a warning at startup, and is accepted. Wrong guesses at a token aren't
  slowed down from a private or local address.

**The log**
- `survey replaced` or `survey retracted` is logged ahead of the request's moves, even if there are none.
  A new survey, a repeat of the same position, a refused request and a restart log neither.
- A logged move's `from` and `to` are what `REGISTER` would have answered just before and just after it.
  Going from one word to another, such as `unsurveyed` to `undetermined`, isn't a move.
- The lines that name departed officers go in order of name, and count all of a name's parcels, dated or
  not, acknowledged or not. Being in `CREW_TOKENS` doesn't stop one.
- The log may miss lines. A crash or a failed sync can keep a crew's change and lose its lines, even the
  one with a replaced or retracted position. Lines are dropped if standard error isn't read in time. Until
  it's listening, the server waits instead.
