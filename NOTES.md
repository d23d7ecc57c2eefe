# Notes

## Open questions about the spec
- **What if a date turns up that's earlier than a warning already delivered?** A new survey or a new
  parcel can bring one, and then the warnings can't all arrive in order. Here it goes out at once,
  ahead of every warning that's still waiting. Holding it back or changing its date seemed worse.
- **What if the newest survey finds the shoreline past a setback, but the band isn't there yet?**
  That can happen after a storm, on a transect with a long, calm record. Here the parcel gets that
  survey's date, so that the officer isn't told that it's safe.
- **Which way does a transect point?** Here the baseline is on land and distances grow seaward, so a
  retreating shoreline's distance falls. Data from an offshore baseline has to be negated.
- **How wide is the band?** Here it's the 95% prediction band of a least-squares line. That takes
  three surveys. With fewer, the date comes from the central estimate alone.
- **Who is warned?** Here it's the officer who registered the parcel, and nobody else.

## Rules that must always hold
1. My warnings reach me in order of their dates: none is sent while an earlier one is waiting.
2. I'm never warned about a parcel whose setback I've withdrawn.
3. After a survey arrives, no parcel on its transect keeps a date from older data.
4. My parcel's date is the first day on which the band reaches its setback, so it's never later
   than the date from the central estimate alone.
5. The same surveys give the same dates, whenever and in whatever order they arrive.
6. I miss no warning: once it's due, it's offered to me until I acknowledge it.
7. Whatever the server has confirmed is still there after a restart.
