# Reviews

## 2027-01-07, of 82bb596
One bug, which needs the server's own clock to be stepped. I found none that a caller can cause.

### Bug: a step of the server's clock makes up an outage, and ends a timer early
**Input.** With `--speed 1 --start 2027-06-01T06:40:00Z`, send `LOAD 3600 0` and `DISCONNECT 1800`.
After 5 seconds, the server's own clock is set back an hour by mistake. After 5 more, it's put right.
Wait 5 more. I saw this in a scenario test of the committed `main`, and didn't move a real clock:

    with_speed("1", () => {
      command(["LOAD 3600 0", "DISCONNECT 1800"])
      wait(5s)
      move_clock(-1h)
      wait(5s)
      move_clock(1h)
      wait(5s)
      trace(send("reader", "EVENTS 1 10"))
    })

**The right answer.** Only the `disconnect` is logged, and `STATUS` has `supply=disconnected` with
`reconnect_in` at about 1785. Just 15 seconds have passed, both really and by the corrected clock, and
the server neither stopped nor stalled. Rule 11 of NOTES.md says that the supply never comes back early.

**What it did.** The supply was back after about 10 seconds:

    event number=2 at=2027-06-01T06:40:09Z interval=1 kind=power_down
    event number=3 at=2027-06-01T07:40:10Z interval=5 kind=power_up seconds=3601
    event number=4 at=2027-06-01T07:40:10Z interval=5 kind=reconnect by=utility

Intervals 1 to 4 are recorded for good with `outage`, and `SITE` and the meter's clock are left an
hour ahead. The step back alone does no harm. A step forward alone does the same as both, though the
tests use that to stand for a suspended server.

### For the owner to decide
README.md or NOTES.md allows each of these. I saw each in the built server.
- **Time from before a `DISCONNECT` can use up its timer.** At speed 0, wait 12 seconds, send
  `DISCONNECT 10`, and restart at once at speed 1. The outage is 12 seconds long, and the supply is back
  within about one. NOTES.md measures a restart from when the meter last ran by itself or started, but
  also says that a command takes effect after all the time that passed before it.
- **The generator holds a timer up with no event.** After `GENERATOR ON`, `DISCONNECT 10` and `RUN 86400`,
  the supply is still off, and the log doesn't say why. This is the open question in NOTES.md.
- **`STATUS` shows power during an outage.** After `LOAD 1200 0` and `OUTAGE 100`, it has
  `customer_voltage=present import_w=1200`, while the log ends with `power_down`.
- **With a disk that can't be written, reads are stale and don't say so.** At speed 1, six seconds after
  `DISCONNECT 4`, `STATUS` still had `reconnect_in=4`. It caught up once the disk was back.
- **A `CLOSE` can halve a peak.** 8 kW for 15 minutes, with a `CLOSE` halfway, is 4 kW on each bill.
- **Paging by `RANGE` can miss an interval** that's recorded after the clock is set back.
- **A switch that was open before the log began** goes on flagging new intervals, for which `WHY` is empty.
- **After a kill, a data file that's been cut short opens without its last changes.** Cutting `state.1`
  halfway through its records lost three bills and a `DISCONNECT`, with only a line in the server's log.
  After a clean stop, the same cut is refused with exit code 4.

### What else I tried
- A separate model of the rules, against the built server: 52,400 random commands and restarts, aimed at
  quarter-hours, skipped and doubled ticks, and timers' last seconds. Every reply agreed, including
  `WHY` and `RANGE` with any `after`.
- Six callers at once at speed 3600, through 25 kills. No interval, bill or event that had been read
  changed, and the intervals added up. A real stall of three minutes was one outage.
- Commands with no login, lines that were cut off or too long, the largest numbers and seeds, leap seconds,
  1970 and 2999, odd `TOKENS`, and strangers who guess tokens or flood the server with reads. Local
  addresses aren't limited in their guesses, so I didn't see the `ERR busy` for that.
- Data that was missing, damaged, replaced while in use, reached through a link, or from before the log.
- 50 years of history, which took 95 MB and restarted in 2 seconds. Cutting one quarter-hour into 40,000
  intervals slows each command to about 2 ms.
