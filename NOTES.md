# Notes

## Rules that must always hold
1. **My totals grow by exactly the energy that passed through the meter, and the intervals add up to
   that,** for each tariff and each direction, whatever the drift, whatever is done to the clock and
   whenever the power fails.
2. **What I export never cancels what I import,** nor the other way, not even by a fraction of a
   watt-hour. No total ever goes down.
3. **The supply is never reconnected while there is voltage on my side.**
4. **History stays as I read it.** A finished interval, a closed bill or an event is never changed or
   lost. Events are numbered with no gaps, and each is saved together with what it tells of, or
   neither is.
5. **An interval with no flags can be trusted.** It is one whole quarter-hour with the power on and
   the supply connected, and no earlier interval covers any of its time.
6. **Every flag is explained.** Since the log began, an interval has `outage`, `disconnected`,
   `clock_forward`, `clock_back` or `billing` exactly when `WHY` gives me an event for that flag.
7. **My peak demand is the most that I really drew in any 900 true seconds of the period,** with no
   allowance for drift. A clock correction or an outage can't raise it or erase it.
8. **Nothing is billed twice or left out.** Each period begins with the readings that the last one
   ended on, and a repeated request doesn't close a second period.
9. **At speed 0, splitting a `RUN` or an `OUTAGE`** into shorter ones of the same total length changes
   no later reply.
10. **The supply comes back by itself only when my latest `DISCONNECT` gave a time, and never early.**
    A restart neither loses that timer nor starts it again. If it runs out with the generator on, it
    waits and logs nothing, until a true second begins with the grid up and the generator off.
11. **Restarts and the machine's date make up no time.** The meter records no outage that didn't
    happen, beyond one second for each restart that listened. Above speed 0, they make a running
    meter's time neither jump nor stand still. The limit is that downtime goes by the machine's date,
    so a step of the date that the server never got to save counts as downtime.
12. **Idle callers with no login can't keep me out,** and a connection that has logged in is never
    closed to make room. The limit is that a reader who has asked for replies and stopped reading
    them doesn't count as idle.

## Other rules that a user would notice

### Energy and intervals
- The household uses its own solar power first, so at any one instant power flows only one way. Its
  panels put no voltage on a disconnected house, since their inverter stops without the grid.
- A true second belongs, whole, to the interval that's open as it begins, and so to that tariff and
  period, even if the clock ticks twice in it or not at all. Part of a watt-hour is carried, in its
  own direction, to the interval and tariff in which it becomes a whole one.
- Energy stays under the tariff that the meter's clock showed, even if that was wrong. A correction
  never moves energy that is already counted.
- A correction of any size ends the open interval, and time that the clock skips gets no intervals.
  Setting the clock to the time that it shows does nothing.
- The clock keeps running through an outage, which gets an interval for each quarter-hour, and the
  switch stays as it was.
- An interval gets `outage` or `disconnected` if a true second that belongs to it had the power off
  or the switch open, or if the clock ticked in it during such a second. So a timer that runs out as
  a quarter-hour ends flags the next only if a fast clock ticked in it. `DISCONNECT` flags the open
  interval at once.
- An interval that's cut with watt-hours but no clock time is recorded. It covers no time, so it's
  never `repeated` and makes no other interval so. One with neither isn't recorded, and its flags go
  to the next.

### Bills and demand
- Closing a period flags the intervals on both sides as `billing`, except one that a correction has
  already finished. On a quarter-hour it flags nothing, unless the open interval holds watt-hours.
- A period's demand starts from an empty window, so no load counts toward two periods' peaks. 8 kW
  for 15 minutes with a `CLOSE` halfway is a peak of 4 kW on each bill.
- Demand is rounded down to a watt, `peak_at` is what the clock showed when the window's last second
  ended, and the first of equal peaks stays.

### The switch and the log
- `DISCONNECT` or `RECONNECT` succeeds if the switch is already that way. Retrying a
  `DISCONNECT seconds` lengthens the disconnection.
- A refused `RECONNECT` changes nothing but the log, so a timer goes on. If its event can't be saved,
  the reply is `not_saved` or `maybe_saved`.
- `WHY` gives an event even if the interval had that flag already, or got it from an interval that
  wasn't recorded. For a repeated `DISCONNECT`, it gives the one that opened the switch. It never
  gives a `CLOSE` that flagged nothing.
- An event or a timer keeps the name that its token had then, whatever `TOKENS` says later.

### Real time
- No request is answered until the start has recorded all of its downtime. A command takes effect
  after all the time that passed before it arrived, even just after a stall. If that time can't be
  saved, the command isn't run, and gets `not_saved` or `maybe_saved`.
- A full disk is a stall like any other.
- Above speed 0, the server saves a step of the date each second, before each command and at a clean
  stop.

### Requests and connections
- Parts of a second in a request's time are dropped, and a number that's 2^63 or more gets
  `bad_arguments`.
- A `LOGIN` that gets `bad_arguments` leaves the connection's earlier login as it was.
- A connection that's closed to make room gets `ERR busy` if it has sent no request, or just part of
  one. Between requests, it's sent nothing.
