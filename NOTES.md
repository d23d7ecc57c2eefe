# Notes

## Open questions about the spec
- **What if a date turns up that's earlier than a warning already delivered?** A new survey or a new
  parcel can bring one, and then the warnings can't all arrive in order. Here it goes out at once,
  ahead of every warning that's still waiting. Holding it back or changing its date seemed worse.
- **What if the newest survey finds the shoreline past a setback, but the band isn't there yet?**
  That can happen after a storm, on a transect with a long, calm record. Here the parcel gets that
  survey's date, so that the officer isn't told that it's safe.
- **Which way does a transect point?** Here the baseline is on land and distances grow seaward, so a
  retreating shoreline's distance falls. Data from an offshore baseline has to be negated.
- **How wide is the band?** Here it's the 95% prediction band of a least-squares line. That takes
  three surveys. With fewer, the date comes from the central estimate alone.
- **Who is warned?** Here it's the officer who registered the parcel, and nobody else. If that
  officer's name is dropped from `OFFICER_TOKENS`, the parcels stay, and nobody is warned of them.
- **What's the date if the band arrived before the newest survey?** Here it's that survey's day, and
  so is the central estimate's. So a line that crossed in 2016 can give 2026, and each newer survey
  moves the date and warns the officer again. The alternative is the past day on which it crossed.
- **What if two surveys of a transect have the same date?** Here the last to arrive replaces the
  other, even if it's another crew's, so their order matters. The alternative is to fit both.
- **Should a transect with one survey say `never`?** Here it does, even for a setback 1 mm away, and
  only `WHY` says that there's no rate yet. The alternative is a word of its own, like `unsurveyed`.
- **Must the log have every move and warning?** Here it can miss some. A crash or a failed sync can
  keep a survey and lose its lines, and lines are dropped if standard error isn't read in time. A
  complete record would have to be saved with the surveys.
- **Should a short token be refused?** Here one under 16 bytes only gets a warning at startup. Wrong
  guesses at it aren't slowed down from a private or local address.

## Rules that must always hold
1. My warnings reach me in order of their dates: none is sent while an earlier one is waiting.
2. I'm never warned about a parcel whose setback I've withdrawn.
3. After a survey arrives, no parcel on its transect keeps a date from older data.
4. My parcel's date is the first day on which the band reaches its setback, unless the newest survey
   found the shoreline there already. It's never later than the central estimate's date.
5. The same surveys give the same dates, whenever and in whatever order they arrive, unless one
   replaces another of its day.
6. I miss no warning: once it's due, it's offered to me until I acknowledge it.
7. Whatever the server has confirmed is still there after a restart.

## Other rules
- A date that stays the same through a survey stays acknowledged. One that moves and comes back, or a
  parcel that's withdrawn and registered again, is a new warning, however quickly that happens.
- If a survey puts off a warning that was sent but not acknowledged, no line recalls it. Its `ACK`
  gets `ERR stale`.
- A warning that was already on its way can cross with a `WITHDRAW` on another connection. On the
  connection that withdrew the parcel, none follows the `OK`.
- Each of an officer's watching connections is sent the front of the queue, and any may acknowledge
  it. Parcels that share a date go in order of name.
- A warning that comes due at midnight is sent within ten seconds.
- Parcels belong to a name in `OFFICER_TOKENS`. To hand them to someone else, give that name a new
  token.
- A connection that's silent for ten minutes is closed, unless it has sent `WATCH`.
- The log has `never` for any parcel without a date, even one that's `unsurveyed`.
- Past 32 surveys, the band uses a slightly larger t than the exact one, by under 1.1%.
