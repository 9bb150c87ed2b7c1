# Notes

## Open questions
SPEC.md is a short brief, so these were decided here. Each is the owner's to change.

- **Who may operate the meter?** Anyone who can connect may read it, since the household is made
  up. Anything that changes it needs a token.
- **Which tariff applies while the clock is wrong?** The one that the meter's clock shows. A
  correction never moves energy that is already counted, and the flags show where to look.
- **Is history ever overwritten?** No. A real meter's is, but then the intervals would stop adding
  up to the totals.

## Rules that must always hold
1. **The intervals add up.** The watt-hours in the intervals equal the change in the totals, for
   each tariff and each direction, whatever is done to the clock and whenever the power fails.
2. **What I export never cancels what I import,** nor the other way, not even by a fraction of a
   watt-hour. No total ever goes down.
3. **The supply is never reconnected while there is voltage on my side.**
4. **History stays as I read it.** A finished interval or a closed bill is never changed or lost.
5. **An interval with no flags can be trusted.** It is one whole quarter-hour with the power on and
   the supply connected, and no earlier interval covers any of its time.
6. **My peak demand is power that I really drew,** in this billing period. A clock correction or an
   outage can't raise it or erase it.
7. **Nothing is billed twice or left out.** Each period begins with the readings that the last one
   ended on, and a repeated request doesn't close a second period.
