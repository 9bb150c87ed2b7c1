# Interval electricity meter

This is a TCP server that plays an electricity meter. It's for trying out a utility's collection software, which has to cope with meters whose clocks wander and whose power fails.

The meter is fed by a made-up household with solar panels. It keeps 15-minute intervals, time-of-day totals, peak demand and bills on disk. You can read those, correct its clock, cut its power and operate its supply switch. Each irregular interval is flagged, and an event log explains the flags.

The meter's own clock drifts, and can be set. *True* time and *true* seconds are those of the made-up world around it, and *real* time is yours.

## Running it
Build the server, and start a new meter in which only commands move time:

    stet build
    TOKENS=utility:0123456789abcdef tmp/main --listen 127.0.0.1:4059 --speed 0 --start 2027-06-01T06:45:00Z

Then, from another bash shell, log in and import 1,200 W for 20 minutes. Set the clock back by two minutes, export 1,800 W for 12 more, and read the intervals:

    exec 3<> /dev/tcp/127.0.0.1/4059
    printf '%s\n' 'LOGIN 0123456789abcdef' 'LOAD 1200 0' 'RUN 1200' \
      'SETCLOCK 2027-06-01T07:03:00Z' 'LOAD 300 2100' 'RUN 720' 'INTERVALS 1 10' >&3
    head -n 11 <&3 | tail -n 4

That prints:

    OK 3
    interval number=1 start=2027-06-01T06:45:00Z end=2027-06-01T07:00:00Z tariff=off_peak import_wh=300 export_wh=0 flags=none
    interval number=2 start=2027-06-01T07:00:00Z end=2027-06-01T07:05:00Z tariff=shoulder import_wh=100 export_wh=0 flags=partial,clock_back
    interval number=3 start=2027-06-01T07:03:00Z end=2027-06-01T07:15:00Z tariff=shoulder import_wh=0 export_wh=360 flags=partial,clock_back,repeated

The meter is saved in the folder `data`, so stop the server and remove that folder before you try the example again.

| Setting | Meaning |
|-|-|
| `--listen HOST:PORT` | This is where callers connect. There's no TLS, so tokens travel in the clear. |
| `--data DIR` | This folder holds the meter, and is `data` by default. |
| `--speed N` | This many true seconds pass in each real one. It's 1 by default, and at most 3600. At 0, only commands move time. |
| `--start TIME`, `--seed N` | These say when a new meter's life begins, and which household it gets. An existing meter ignores them. |
| `TOKENS` | This environment variable says who may send commands, as `name:token` pairs with commas between them. Without it, callers can only read. The names go in the event log, which anyone may read. A token that has a space in it, or is too long for a request, is accepted here, but can't log in. |

The server exits with 2 for a bad setting, 3 if another server is using the data, 4 if the data is damaged, and 1 for any other failure.

## The protocol
A request is one line of words, which ends in LF or CR LF. The reply is `ERR reason`, or `OK n` followed by n records. A record is one line, with a kind and then `name=value` fields. Times are RFC 3339, from 1970 on, and replies give them in UTC.

Anyone who can connect may read:

| Request | Records |
|-|-|
| `STATUS` | `meter`: the clock, tariff, open period, switch, customer-side voltage, power, rolling demand and its peak. While there's a timer, it ends with `reconnect_in=N`, the true seconds left. |
| `TOTALS` | A `total` for each tariff, and the `open` interval. That and the intervals numbered below it add up to those totals. |
| `INTERVALS first count` | Up to `count` (at most 1000) of the finished intervals, in the order that they were recorded. They're numbered from 1. |
| `RANGE from to [after]` | Up to 1000 intervals that start at or after `from` and before `to`, by start and then by number. For the next page, pass the last one's number as `after`. If the clock has been set back, a new interval can land on a page that you've already read, so use `INTERVALS` to collect them all. |
| `EVENTS first count` | Up to `count` (at most 1000) events, from number `first` on. |
| `WHY interval [after]` | Up to 1000 of the events that earned a finished or open interval a flag, in order of number. For the next page, pass the last one's number as `after`. An interval past the open one gets `ERR no_such_interval`. |
| `BILL period` | `bill`: a closed period's span, intervals and peak. Then a `usage` for each tariff. |
| `SITE` | `site`: what a real meter wouldn't tell you, which is the true time, the drift, the household's use and solar power, and the generator |

Commands need `LOGIN token` on the same connection, and are answered once they're on disk:

| Command | Effect |
|-|-|
| `SETCLOCK time` | Corrects the clock, to a time in the years 1970 to 2999. A `clock` record says what it showed before. |
| `CLOSE period` | Closes the open billing period and returns its bill. A period that's already closed just returns its bill, so it's safe to retry. |
| `DISCONNECT`, `RECONNECT` | Operate the supply switch. Reconnection gets `ERR voltage_present` while the customer's generator is on. |
| `DISCONNECT seconds` | Opens the switch, and sets a timer that closes it after 1 to 2678400 true seconds. |

These commands control the world around the meter:

| Command | Effect |
|-|-|
| `RUN seconds`, `OUTAGE seconds` | Let up to 31 days pass at once, with the grid up or down. |
| `LOAD use solar`, `LOAD AUTO` | Replace the household with steady watts (up to 100000 each), or bring it back. |
| `DRIFT ppm` | Sets how fast the clock runs, from -10000 to 10000. It starts at 25, or about two seconds a day. |
| `GENERATOR ON`, `GENERATOR OFF` | The customer's backup generator, which puts voltage on their side of an open switch. |

### Refusals
| `ERR` reason | What it means | Is the connection closed? |
|-|-|-|
| `unknown_command` | The line is blank, isn't UTF-8, or doesn't begin with one of the words above, in capitals. | Yes |
| `too_long` | The line has over 1,024 bytes, not counting its ending. | Yes |
| `bad_arguments` | An argument is missing, extra, malformed or out of range. | No |
| `bad_token` | `LOGIN` was given a token that isn't in `TOKENS`. | Yes |
| `busy` | The server is full, or your address has tried too many wrong tokens. Try again later. | Yes |
| `login_required` | The request is a command, and this connection hasn't logged in. | No |
| `no_such_interval` | `WHY` named an interval that hasn't begun, or `RANGE` one that isn't finished. | No |
| `no_such_period` | `BILL` named a period that isn't closed, or `CLOSE` one that hasn't begun. | No |
| `voltage_present` | `RECONNECT` found the switch open and the customer's generator on. | No |
| `not_saved` | The command couldn't be saved, and had no effect. | Yes |
| `maybe_saved` | The disk failed, and the command may or may not have happened. | Yes |

When a refusal closes the connection, the lines that were sent behind it aren't run. A connection is also closed after 20 idle minutes. A command that got no reply may or may not have happened.

**When the server is full,** a new caller takes the place of one that hasn't logged in and has been idle for five seconds, which is closed. In a flood, one that has never finished a request can go sooner. A logged-in connection is never closed to make room, and if nobody can make room, the new caller gets `ERR busy`. So readers who keep talking can still fill the server. A reader who stops reading its replies doesn't count as idle. It keeps its place for ten seconds, or for a minute if it asked for more than the network can hold.

## Tariffs, demand and flags
**Tariffs** go by the meter's clock, every day: `peak` is 17:00 to 21:00, `off_peak` is 22:00 to 07:00, and the rest is `shoulder`. **Demand** is the average import over the last 900 true seconds. **Drift** changes how energy is dated, and never how much there is. Intervals end on the clock's quarter-hours, so one may hold more or fewer than 900 true seconds, which earns no flag.

| Flag | Meaning |
|-|-|
| `partial` | The interval isn't a whole quarter-hour of the clock. If it was cut before a slow clock had moved in it, its `end` equals its `start`. |
| `outage` | The meter lost power during it. Stopping the server counts. |
| `disconnected` | The supply switch was open during it. |
| `clock_forward`, `clock_back` | A correction cut it short, or came just before it. |
| `repeated` | An earlier interval covers some of the same clock time. |
| `billing` | The end of a billing period cut its quarter-hour in two. |

## Restarts and real time
While the server runs, only time that really passes moves the meter, whatever is done to the machine's date. A stall of over a minute is an outage.

A restart is an outage as long as the real time since the meter last ran by itself or started, whatever the speed. It lasts at least a second, so quick restarts put the true time ahead for good. It's exactly one second if the speed was 0 before it or after it. A start that can't listen exits with 1, and neither changes the meter nor makes one.

Downtime goes by the machine's date, so setting that while the server is down lengthens or shortens the outage, and can end a timer early. So does a step that the server never got to save, because it came in the last second before a kill, or while the disk couldn't be written. A sleep of the whole machine may count as no time.

## A disconnection that ends by itself
After `DISCONNECT 3600`, the meter reconnects as the 3600th true second ends, even in the middle of a `RUN`, and whatever the drift, the speed or `SETCLOCK` does. That's logged as a `reconnect` by the caller who set the timer.

- If the switch is already open, `DISCONNECT seconds` sets a new timer from now, and a plain `DISCONNECT` removes it. Neither is logged. The timer also goes when the switch closes.
- Above speed 0, time moves once in each real second, so a timer can be up to one real second short. It counts from when the command arrived, so a slow disk can use it up before the `OK` is sent.
- Seconds of outage count, and so does a restart. If the last one is in an outage, the supply comes back just after the `power_up`.
- **The timer never closes the switch while the generator is on.** It waits at `reconnect_in=0` and logs nothing, until a true second begins with the grid up and the generator off.

## The event log
An event is a record like this one:

    event number=4 at=2027-06-01T07:17:05Z interval=3 kind=power_up seconds=1800

Events are numbered from 1 in the order that they happened, whatever the clock does. `at` and `interval` are the meter's clock and the open interval just before the event.

| Kind and further fields | When | The flag that it can earn |
|-|-|-|
| `power_down` | An outage's first true second begins. | `outage` |
| `power_up seconds=N` | The first true second with the grid up begins, after N true seconds of outage. | |
| `clock_set to=TIME by=NAME` | `SETCLOCK` moves the clock. | `clock_forward` or `clock_back` |
| `disconnect by=NAME` | The switch opens. | `disconnected` |
| `reconnect by=NAME` | The switch closes, by `RECONNECT` or its timer. | |
| `reconnect_refused by=NAME` | `RECONNECT` gets `ERR voltage_present`, which is sent only once this is on disk. | |
| `period_closed period=N by=NAME` | `CLOSE` closes a period. | `billing` |

Nothing else is logged: no other refusal, and no command that finds its work already done. `OUTAGE`s, restarts and stalls are one outage until a true second passes with the grid up, whatever commands come between them, and even if the switch is open. `by` is the name that `TOKENS` gave to the connection's latest login, with each byte but ASCII letters, digits, `-`, `_` and `.` written as `%` and two capital hex digits.

`WHY` gives the event that began each outage or disconnection that flagged the interval, however long ago, and each correction or close that flagged it from either side. `partial` and `repeated` have no events of their own.

## Limits
- **`STATUS` doesn't show an outage.** It gives the voltage and the power that there would be with the grid up. To see an outage that's going on, look for a `power_down` with no `power_up` after it.
- **While the disk can't be written, reads go stale,** and don't say so. They show what was last saved. A server that has stopped can't be started until the disk is back, so nothing can be read at all.
- **After a kill, a data file that has been cut short can open without its last changes.** Only a line in the server's log says so. After a clean stop, the same damage is refused with exit code 4.
- **History and events are never dropped.** Each year of history takes about 2 MB of RAM, and 50 years take about two seconds to start.
- **Cutting one quarter-hour into tens of thousands of intervals,** by corrections or closes, slows requests in that quarter-hour to a few milliseconds each.
- **Callers on local or private addresses may guess tokens without limit,** so use long, random tokens.

## Data from older versions
Data from any earlier version opens as it was. What one of them counted by the clock's ticks, and not by true seconds, isn't recounted. The table goes from newer to older, so each version also lacks what the rows above it do.

| A version that lacks | When this version opens its data | Going back to it |
|-|-|-|
| A saved speed, and saved steps of the date | The first restart goes by the date, unless the new speed is 0. | It refuses the data if this version last ran at speed 0 or saw the date set. Start this one above speed 0 and stop it cleanly first. |
| Timers | There's no timer. | It refuses the data while there's a timer. Remove that first, with a plain `DISCONNECT` or a `RECONNECT`. |
| The event log | The log begins with the outage of that restart. Earlier flags have no events, and nor do those that a switch that was already open goes on setting. | It refuses the data once that has a log. |

## What's proved
`stet prove` proves these rules of the meter's stored values and the operations on them. The proofs trust the libraries that store rows, check tokens and accept connections, and don't rule out a panic. Of an older version's data, they show only that a rule that held goes on holding.

- **The sums add up.** For each tariff and direction, the intervals and the open one add up to the total. No total goes down, and neither direction loses even part of a watt-hour.
- **Energy is counted exactly.** Whatever the drift, a `RUN` counts just what the customer drew or exported while the switch was closed. An outage or a correction counts nothing.
- **History stays.** A finished interval, a bill or an event is never changed or removed, and the events' numbers have no gaps.
- **Irregular intervals are flagged.** One with no flags is a whole quarter-hour that no earlier one overlaps. Any true second of an outage, or with the switch open, flags its interval.
- **Flags have events.** An interval has `outage`, `disconnected`, `clock_forward`, `clock_back` or `billing` exactly when the log links it to an event of the kind that earns that flag.
- **Bills join up.** A bill's usage is the sum of the intervals that it names, and each period begins where the last ended. No command closes a period but a `CLOSE` that names the open one.
- **The peak is fair.** As time passes, it becomes the most that the 900-second window has held in the period. It never falls within a period, a correction leaves it alone, and it goes on the bill.
- **The switch never closes while the generator is on.**
- **A timer runs its course.** Passing time never closes the switch before a timer has run out. A `RUN` does close it then, if the generator is off.
- **Commands need a login.** A connection changes nothing until a token that it sent has been accepted.
- **Downtime has the right length.** If the server read and saved the right times and speed, a restart's outage is as long as is said above, and a stall of over a minute is an outage of its real length.

## What's only tested
`stet test --scripts` tests the whole server, on simulated machines and as it's built. It also compares the replies with those of a slow model that logs every true second. These jobs are tested, but not proved:

- Requests are parsed, `OUTAGE`, `SETCLOCK`, `LOAD`, `DRIFT` and `GENERATOR` call the right operations, and the right records are found and printed.
- The household, the tariffs' hours and the settings are as described.
- `clock_forward`, `clock_back` and `billing` go on the right intervals, and a regular interval has no flags.
- Each event is logged at the right moment with the right fields, and is linked to the right intervals.
- No other command adds energy or disturbs the demand's window, and splitting a `RUN` or an `OUTAGE` changes no later reply.
- The server reads the machine's clocks and catches up when it should, and a timer runs out while the meter runs by itself.
- What was confirmed survives a crash or a bad disk, including a timer.
- A good token is accepted and isn't logged or saved, connections are closed when they should be, and a full server makes room.

The `ERR busy` that follows too many wrong tokens is neither proved nor tested.
