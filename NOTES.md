# Notes

## Rules that must always hold
1. **My totals grow by exactly the energy that passed through the meter, and the intervals add up to
   that,** for each tariff and each direction, whatever the drift, whatever is done to the clock and
   whenever the power fails.
2. **What I export never cancels what I import,** nor the other way, not even by a fraction of a
   watt-hour. No total ever goes down.
3. **The supply is never reconnected while there is voltage on my side.**
4. **History stays as I read it.** A finished interval or a closed bill is never changed or lost.
5. **An interval with no flags can be trusted.** It is one whole quarter-hour with the power on and
   the supply connected, and no earlier interval covers any of its time.
6. **My peak demand is the most that I really drew in any 900 true seconds of the period,** with no
   allowance for drift. A clock correction or an outage can't raise it or erase it.
7. **Nothing is billed twice or left out.** Each period begins with the readings that the last one
   ended on, and a repeated request doesn't close a second period.
8. **At speed 0, splitting a `RUN` or an `OUTAGE`** into shorter ones of the same total length changes
   no later reply.
9. **Every flag is explained.** Since the log began, an interval has `outage`, `disconnected`,
   `clock_forward`, `clock_back` or `billing` exactly when `WHY` gives me an event for that flag.
10. **An event that I've read never changes or goes missing,** and the numbers have no gaps. It's
    saved together with what it tells of, or neither is.
11. **The supply never comes back by itself early,** or when my latest `DISCONNECT` gave no time.
12. **A restart neither loses the timer nor starts it again.**
13. **A timer that runs out with the generator on waits, and logs nothing.** The supply comes back as
    the first true second with the grid up and the generator off begins.
14. **The meter records no outage that didn't happen,** beyond one second for each restart that
    listened. The limit is that downtime goes by the machine's date, so a step of the date that the
    server never got to save counts as downtime.
15. **Above speed 0, a running meter's time neither jumps nor stands still** because of its restarts
    or the machine's date.
16. **Idle callers with no login can't keep me out,** and a connection that has logged in is never
    closed to make room. The limit is that a reader who has asked for replies and stopped reading
    them doesn't count as idle.

## Other rules that a user would notice
- Anyone who can connect may read the meter, with no login. Anything that changes it needs a token.
- A connection that's closed to make room gets `ERR busy` if it has sent no request, or just part of
  one. Between requests, it's sent nothing.
- Energy stays under the tariff that the meter's clock showed, even if that was wrong. A correction
  never moves energy that is already counted, and the flags show where to look.
- History is never overwritten, however long it grows.
- After the clock is set back, a new interval can land on a page of `RANGE` that's already been read.
- The household uses its own solar power first, so at any one instant power flows only one way.
- A true second belongs, whole, to the interval that's open as it begins, and so to that tariff and
  period, even if the clock ticks twice in it or not at all.
- An interval gets `outage` or `disconnected` if a true second that belongs to it had the power off
  or the switch open, or if the clock ticked in it during such a second. `DISCONNECT` flags the open
  interval at once.
- Part of a watt-hour is carried, in its own direction, to the interval and tariff in which it
  becomes a whole one.
- A correction of any size ends the open interval. Time that the clock skips gets no intervals,
  but an outage gets one for each quarter-hour.
- With a slow clock, an interval can hold watt-hours before the clock has moved in it. If a correction
  or a `CLOSE` ends it then, it's recorded with `end` equal to `start`. It's `partial`, and covers no
  time, so it's never `repeated` and makes no other interval so.
- An interval with neither clock time nor watt-hours isn't recorded, and its flags go to the next one.
  Setting the clock to the time that it shows does nothing.
- Closing a period flags the intervals on both sides as `billing`, except one that a correction has
  already finished. On a quarter-hour it flags nothing, unless the open interval holds watt-hours.
- A period's demand starts from an empty window, so no load counts toward two periods' peaks. 8 kW
  for 15 minutes with a `CLOSE` halfway is a peak of 4 kW on each bill.
- Demand is rounded down to a watt, `peak_at` is what the clock showed when the window's last second
  ended, and the first of equal peaks stays.
- Saved data opens as it was. What an earlier version counted by the clock's ticks isn't recounted,
  whether it's in a total, an interval, a bill, the peak or the window of demand.
- The clock keeps running through an outage, and the switch stays as it was.
- A restart is an outage as long as the real time since the meter last ran by itself or started,
  whatever the speed, and of at least a second. It's exactly one second if the speed was 0 either
  before it or after it. Data from a version that didn't save its speed counts as above 0.
- Quick restarts put the true time ahead, by up to a second each. That's never paid back, by waiting
  or by shortening a later outage.
- While the server runs, setting the machine's date changes nothing, and a later restart doesn't count
  the step either, once the server has saved it. It does that each second, before each command and at
  a clean stop.
- A stall of over a minute, as from a full disk, is an outage too.
- If the server can't save that outage as it starts, it exits.
- A start that can't listen changes nothing about the meter, and makes none. The start that does
  listen records all of the downtime, before it answers anyone.
- A command takes effect after all the time that passed before it arrived, even just after a stall.
  If that time can't be saved, the command isn't run, and gets `not_saved` or `maybe_saved`.
- `DISCONNECT` or `RECONNECT` succeeds if the switch is already that way. Solar panels put no voltage
  on a disconnected house, since their inverter stops without the grid.
- A repeated `DISCONNECT seconds` starts the timer again, so retrying one lengthens the disconnection.
  A refused `RECONNECT` leaves the timer running.
- A timer that runs out just as a quarter-hour ends doesn't flag the next interval, unless a fast
  clock ticked in that during the timer's last second.
- Parts of a second in a request's time are dropped.
- An outage lasts until a true second passes with the grid up. `OUTAGE`s, restarts and stalls with no
  such second between them are one outage, whatever other commands come between, and whether or not
  the switch is open.
- A command that finds its work already done logs nothing. If a repeated `DISCONNECT` flags the open
  interval, `WHY` gives the `disconnect` that opened the switch.
- `ERR voltage_present` is the only refusal that's logged. It changes nothing else, and is sent only
  once its event is on disk. If that fails, the reply is `not_saved` or `maybe_saved`.
- `WHY` gives an event even if the interval had that flag already, or got it from an interval that
  wasn't recorded. It never gives a `CLOSE` that flagged nothing.
- An event keeps the name that its token had then, whatever `TOKENS` says later. A timer keeps the
  name from when it was set.
- Data from before the log gets no events for its past. Its log begins with the outage of that
  restart, and a switch that was already open goes on flagging intervals with no event.
- A number in a request that's 2^63 or more gets `bad_arguments`, in `WHY` as in any other.
