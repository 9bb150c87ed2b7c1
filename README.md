# Interval electricity meter

A TCP server that plays an electricity meter, for trying collection software against. It's fed by a made-up household with solar panels, and its clock drifts. It keeps 15-minute intervals, time-of-day totals, peak demand and bills on disk, through outages, clock corrections and disconnection, and an event log that explains each interval's flags.

## Running it

    stet build
    TOKENS=utility:0123456789abcdef tmp/main --listen 127.0.0.1:4059 --speed 0 --start 2027-06-01T06:45:00Z

| Setting | Meaning |
|-|-|
| `--listen HOST:PORT` | Where callers connect. There's no TLS, so tokens travel in the clear. |
| `--data DIR` | The meter's memory, `data` by default. History and events are never dropped. History takes about 2 MB of RAM for each year. |
| `--speed N` | How many seconds pass in each real one: 1 by default, and up to 3600. At 0, only commands move time. |
| `--start TIME`, `--seed N` | When a new meter's life begins, and which household it gets. An existing meter ignores them. |
| `TOKENS` | Who may send commands, as `name:token` pairs with commas between them. Without it, callers can only read. The names go in the event log, which anyone may read. A token with a space in it is accepted here, but can't log in. |

Then, from another bash shell, run for 20 minutes, set the clock back by two, and run on:

    exec 3<> /dev/tcp/127.0.0.1/4059
    printf '%s\n' 'LOGIN 0123456789abcdef' 'LOAD 1200 0' 'RUN 1200' \
      'SETCLOCK 2027-06-01T07:03:00Z' 'LOAD 300 2100' 'RUN 720' 'INTERVALS 1 10' >&3
    head -n 11 <&3 | tail -n 4

That prints:

    OK 3
    interval number=1 start=2027-06-01T06:45:00Z end=2027-06-01T07:00:00Z tariff=off_peak import_wh=300 export_wh=0 flags=none
    interval number=2 start=2027-06-01T07:00:00Z end=2027-06-01T07:05:00Z tariff=shoulder import_wh=100 export_wh=0 flags=partial,clock_back
    interval number=3 start=2027-06-01T07:03:00Z end=2027-06-01T07:15:00Z tariff=shoulder import_wh=0 export_wh=360 flags=partial,clock_back,repeated

## The protocol
A request is one line of words. The reply is `ERR reason`, or `OK n` followed by n records. A record is one line, with a kind and then `name=value` fields. Times are RFC 3339, from 1970 on, and replies give them in UTC.

Anyone who can connect may read:

| Request | Records |
|-|-|
| `STATUS` | `meter`: the clock, tariff, open period, switch, customer-side voltage, power, rolling demand and its peak. While there's a timer, it ends with `reconnect_in=N`, the true seconds left. |
| `TOTALS` | A `total` for each tariff, and the `open` interval. That and the intervals numbered below it add up to those totals. |
| `INTERVALS first count` | Up to `count` (at most 1000) of the finished intervals, in the order that they were recorded. They're numbered from 1. |
| `RANGE from to [after]` | Up to 1000 intervals that start at or after `from` and before `to`, by start and then by number. For the next page, pass the last one's number as `after`. If the clock has been set back, a new interval can land on a page that you've already read, so use `INTERVALS` to collect them all. |
| `EVENTS first count` | Up to `count` (at most 1000) events, from number `first` on. |
| `WHY interval [after]` | Up to 1000 of the events that earned a finished or open interval a flag, in order of number. For the next page, pass the last one's number as `after`. An interval past the open one gets `ERR no_such_interval`. |
| `BILL period` | `bill`: a closed period's span, intervals and peak. Then a `usage` for each tariff. |
| `SITE` | `site`: what a real meter wouldn't tell you, which is the true time, the drift, the household's use and solar power, and the generator |

Commands need `LOGIN token` on the same connection, and are answered once they're on disk:

| Command | Effect |
|-|-|
| `SETCLOCK time` | Corrects the clock, to a time in the years 1970 to 2999. A `clock` record says what it showed before. |
| `CLOSE period` | Closes the open billing period and returns its bill. A period that's already closed just returns its bill, so it's safe to retry. |
| `DISCONNECT`, `RECONNECT` | Operate the supply switch. Reconnection gets `ERR voltage_present` while the customer's generator is on. |
| `DISCONNECT seconds` | Opens the switch, and sets a timer that closes it after 1 to 2678400 true seconds. |

These commands control the world around the meter:

| Command | Effect |
|-|-|
| `RUN seconds`, `OUTAGE seconds` | Let up to 31 days pass at once, with the grid up or down. |
| `LOAD use solar`, `LOAD AUTO` | Replace the household with steady watts (up to 100000 each), or bring it back. |
| `DRIFT ppm` | Sets how fast the clock runs, from -10000 to 10000. It starts at 25, or about two seconds a day. |
| `GENERATOR ON`, `GENERATOR OFF` | The customer's backup generator, which puts voltage on their side of an open switch. |

src/rejection.stet explains the reasons. The server closes the connection after `unknown_command`, `bad_token`, `busy`, `not_saved`, `maybe_saved` and `too_long` (a line of over 1,024 bytes), and after 20 idle minutes. After `maybe_saved` or no reply, a command may or may not have happened.

**When the server is full,** a new caller takes the place of one that hasn't logged in and has been idle for five seconds, which is closed. In a flood, one that has never finished a request can go sooner. A logged-in connection is never closed to make room, and if nobody can make room, the new caller gets `ERR busy`. So readers who keep talking can still fill the server. A reader who stops reading its replies keeps its place for ten seconds, or for a minute if it asked for more than the network can hold.

**While the disk can't be written, reads go stale,** and don't say so. They show what was last saved until the disk is back.

**Tariffs** go by the meter's clock, every day: `peak` is 17:00 to 21:00, `off_peak` is 22:00 to 07:00, and the rest is `shoulder`. **Demand** is the average import over the last 900 true seconds. **Drift** changes how energy is dated, and never how much there is. Intervals end on the clock's quarter-hours, so one may hold more or fewer than 900 true seconds, which earns no flag.

| Flag | Meaning |
|-|-|
| `partial` | The interval isn't a whole quarter-hour of the clock. If it was cut before a slow clock had moved in it, its `end` equals its `start`. |
| `outage` | The meter lost power during it. Stopping the server counts. |
| `disconnected` | The supply switch was open during it. |
| `clock_forward`, `clock_back` | A correction cut it short, or came just before it. |
| `repeated` | An earlier interval covers some of the same clock time. |
| `billing` | The end of a billing period cut its quarter-hour in two. |

## Restarts and real time
While the server runs, only time that really passes moves the meter, whatever is done to the machine's date. A stall of over a minute is an outage.

A restart is an outage as long as the downtime, and of at least a second, so quick restarts put the true time ahead for good. It's exactly one second if the speed was 0 before it or after it. A start that can't listen exits with 1, and neither changes the meter nor makes one.

- **A sleep of the whole machine may count as no time.**
- **Downtime goes by the machine's date,** so setting that while the server is down lengthens or shortens the outage, and can end a timer early. So does a step that the server couldn't save: one in its last second before a kill, or while the disk couldn't be written.

Data from earlier versions opens as it was. It doesn't say its speed, so its first restart goes by the date unless the new speed is 0. **The last version can still open the data,** unless this one last ran at speed 0 or saw the date set. In those cases it refuses, so start this one above speed 0 and stop it cleanly before you go back.

## A disconnection that ends by itself
After `DISCONNECT 3600`, the meter reconnects as the 3600th true second ends, even in the middle of a `RUN`, and whatever the drift, the speed or `SETCLOCK` does. That's logged as a `reconnect` by the caller who set the timer.

- If the switch is already open, `DISCONNECT seconds` sets a new timer from now, and a plain `DISCONNECT` removes it. Neither is logged. The timer also goes when the switch closes.
- Above speed 0, time moves once in each real second, so a timer can be up to one real second short.
- Seconds of outage count, and so does a restart. If the last one is in an outage, the supply comes back just after the `power_up`.
- **The timer never closes the switch while the generator is on.** It waits at `reconnect_in=0` and logs nothing, until a true second begins with the grid up and the generator off.

Older data opens with no timer. The version before timers refuses the data while there's a timer, so remove that with a plain `DISCONNECT` or a `RECONNECT` before you go back.

## The event log

    event number=4 at=2027-06-01T07:17:05Z interval=3 kind=power_up seconds=1800

Events are numbered from 1 in the order that they happened, whatever the clock does. `at` and `interval` are the meter's clock and the open interval just before the event.

| Kind and further fields | When | The flag that it can earn |
|-|-|-|
| `power_down` | An outage's first true second begins. | `outage` |
| `power_up seconds=N` | The first true second with the grid up begins, after N true seconds of outage. | |
| `clock_set to=TIME by=NAME` | `SETCLOCK` moves the clock. | `clock_forward` or `clock_back` |
| `disconnect by=NAME` | The switch opens. | `disconnected` |
| `reconnect by=NAME` | The switch closes, by `RECONNECT` or its timer. | |
| `reconnect_refused by=NAME` | `RECONNECT` gets `ERR voltage_present`, which is sent only once this is on disk. | |
| `period_closed period=N by=NAME` | `CLOSE` closes a period. | `billing` |

Nothing else is logged: no other refusal, and no command that finds its work already done. `OUTAGE`s, restarts and stalls are one outage until a true second passes with the grid up. `by` is the name that `TOKENS` gave to the connection's latest login, with each byte but ASCII letters, digits, `-`, `_` and `.` written as `%` and two capital hex digits.

`WHY` gives the event that began each outage or disconnection that flagged the interval, however long ago, and each correction or close that flagged it from either side. `partial` and `repeated` have no events of their own.

**Data from before the log** opens as it was, and no events are made up for its past. Its log begins with the outage of that restart. Flags that come from before then have no events, and nor do those that a switch that was already open goes on setting. Once the data has a log, versions from before the log refuse it.

## What's proved
The proofs trust the libraries that store rows, check tokens and accept connections. They don't rule out a panic, such as an overflow.

The rules below count in true seconds, which `SITE` shows. Above speed 0, those follow real time, and reading that from the machine's clocks is only tested.

**Of every change that's saved.** These are also checked as each change is saved.
- For each tariff and direction, the intervals, with the open one, grow by exactly as much as the total.
- No total goes down, and neither direction loses even part of a watt-hour.
- A finished interval or a bill is never changed or removed.
- An event is never changed or removed, and new ones take the next numbers, with no gaps.
- An open switch never closes while the generator is on.
- The open interval keeps its flags until it's recorded, except that `repeated` is worked out afresh.
- An interval is flagged `disconnected` if a true second begins in it, or the clock ticks in it, while the switch is open.
- As time passes, even in a restart's outage, the switch only closes if its timer has run out. Until the switch closes, passing time neither removes the timer nor starts it again. Once it closes, the timer is gone.
- Within a period, the peak never falls, and only an import can raise it. It rises to no more than that import plus what the demand's 900-second window already held.
- A change closes at most one period. The bill gets the meter's peak, and runs from the reading that opened the period to the meter's reading now. The next period starts from that reading, with no peak and an empty interval. If that's inside a quarter-hour, or the interval that was open held watt-hours, the new one is flagged `billing`.

**Of all the saved data.** These hold for a new meter, and every change keeps them true. Nothing checks them at run time, or of data that an earlier version saved.
- An interval with no flags is one whole quarter-hour of the clock, and no earlier interval covers any of its time.
- A finished interval is flagged `repeated` exactly when an earlier one covers some of its time.
- An interval, finished or open, has `outage`, `disconnected`, `clock_forward`, `clock_back` or `billing` exactly when the log links it to an event of the kind that earns that flag. That it's the right event of that kind, and that `WHY` finds it, is only tested.
- All the intervals, with the open one, add up to the totals.
- A bill's usage is the sum of the intervals that it names, for each tariff and direction. The first period starts at interval 1, and each later one with the reading and the interval where the last one stopped.
- The energy in a bill's peak window is less than what the bill imported, plus the one watt-hour that may have been carried.

**Of data from before the log.** An interval is only linked to events of the kinds that earn its flags. Each flag that it gains has such an event, except `disconnected` from a switch that was already open.

**Of the meter's operations.** These say what each operation does by itself. That nothing else, such as a `DISCONNECT`, adds energy or disturbs the demand's window is only tested.
- `RUN` lets just that many true seconds pass. The clock ticks as often as its drift says, and the intervals gain that many seconds. For each true second, whatever the drift, the totals gain one second of the customer's power at that moment, to the joule and in its own direction, or nothing if the switch is open in that second.
- Each watt-hour goes to the interval and the tariff in which the true second that completes it began, though the tariffs' hours are only tested.
- An outage keeps the clock running, counts no energy, leaves the peak, the switch and its timer alone, and flags each interval that gains a true second or a tick in it.
- Setting the clock leaves the totals and the demand as they were.
- In each true second of a `RUN` or an outage, whatever the drift, the demand's window gains what the customer drew, and drops the oldest of its 900 seconds. The peak is the most that it has held in the period. The first of equal peaks stays, and a new one is dated by the clock as its last second ended. Closing a period empties both.
- `DISCONNECT` opens the switch. `RECONNECT` closes it, and is refused only when it's open with the generator on. A refusal adds a `reconnect_refused`, and changes nothing but the log.
- `DISCONNECT seconds` sets the timer to just that many true seconds from now, and a plain `DISCONNECT` leaves none.
- A `RUN` closes the switch exactly when its timer has run out by the end and the generator is off. Energy counts from the first second that's past the timer. That the supply comes back in the same way when the meter runs by itself is only tested.
- No command but `DISCONNECT`, `RECONNECT` and `RUN` moves the switch or the timer.
- No command closes a period but a `CLOSE` that names the open one, and that always does. Closing any other changes nothing.
- Given a login and good arguments, the meter refuses no command but a `RECONNECT`, or a `CLOSE` of a period that isn't open. Saving one can still fail.
- A connection changes nothing until a token that it sent has been accepted.
- While a connection waits for a request, the listener may close it to make room only if it hasn't logged in, and is told that it may once that connection is idle. That the listener does so is only tested.
- The last message to a caller that the server has no room for is `ERR busy`. When it has no room is only tested.

**Of keeping pace.** These take as given the time that the server read, and the speed and step of the date that it saved. That it reads and saves the right ones, and starts and catches up when it should, is only tested.
- A restart is an outage of one second if the speed was 0 before or after it. Otherwise it's the whole seconds since the meter last ran or started, by the date and less any saved step, and at least one. Once that's recorded, the meter has no time to wait for or make up.
- A meter that's up to a minute behind runs for just that long at its speed, with the grid up. Any more is an outage, of its real length.

## What's only tested
- Parsing requests, and finding and printing records. The proofs stop at the stored values.
- When `clock_forward` and `clock_back` are set, which other intervals get `billing`, and that a regular interval has no flags.
- When each event is logged and what its fields say, including whose name a timer keeps, and that it's on disk before the reply.
- That the timer is read back from disk after a restart.
- That splitting a `RUN` or an `OUTAGE` changes no later reply.
- That `OUTAGE`, `SETCLOCK`, `LOAD`, `DRIFT` and `GENERATOR` call just the right operation.
- That a good token is accepted and isn't logged or saved.
- What the household does, `--seed` and `--start`, that a start that can't listen changes nothing, that setting the date moves nothing, catching up before a command, when a connection is closed, and surviving crashes and bad disks.

One test compares the reply to every kind of read with a model that logs every true second, under drift, outages, corrections, bills, disconnection and timers. Another sends each command just after a stall. A third draws histories of restarts, failed starts, speeds and steps of the date, and checks the outage and the running time against the time that really passed. test/run.py drives the built server through a year. test/events.py starts it on data from before the log, and grows that to ten years and 100,000 events. test/busy.py fills it with connections, and checks that new callers take the places of just the idle ones with no login, and otherwise get `ERR busy`. No test gets the `ERR busy` that follows too many wrong tokens.
