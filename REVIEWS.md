# Reviews

## 2027-01-07, of 82bb596
One bug, which needs the server's own clock to be stepped. I found none that a caller can cause.

### Bug: a step of the server's clock makes up an outage, and ends a timer early
**Input.** With `--speed 1 --start 2027-06-01T06:40:00Z`, send `LOAD 3600 0` and `DISCONNECT 1800`.
After 5 seconds, the server's own clock is set back an hour by mistake. After 5 more, it's put right.
Wait 5 more. I saw this in a scenario test of the committed `main`, and didn't move a real clock:

    with_speed("1", () => {
      command(["LOAD 3600 0", "DISCONNECT 1800"])
      wait(5s)
      move_clock(-1h)
      wait(5s)
      move_clock(1h)
      wait(5s)
      trace(send("reader", "EVENTS 1 10"))
    })

**The right answer.** Only the `disconnect` is logged, and `STATUS` has `supply=disconnected` with
`reconnect_in` at about 1785. Just 15 seconds have passed, both really and by the corrected clock, and
the server neither stopped nor stalled. Rule 11 of NOTES.md says that the supply never comes back early.

**What it did.** The supply was back after about 10 seconds:

    event number=2 at=2027-06-01T06:40:09Z interval=1 kind=power_down
    event number=3 at=2027-06-01T07:40:10Z interval=5 kind=power_up seconds=3601
    event number=4 at=2027-06-01T07:40:10Z interval=5 kind=reconnect by=utility

Intervals 1 to 4 are recorded for good with `outage`, and `SITE` and the meter's clock are left an
hour ahead. The step back alone does no harm. A step forward alone does the same as both, though the
tests use that to stand for a suspended server.

### For the owner to decide
README.md or NOTES.md allows each of these. I saw each in the built server.
- **Time from before a `DISCONNECT` can use up its timer.** At speed 0, wait 12 seconds, send
  `DISCONNECT 10`, and restart at once at speed 1. The outage is 12 seconds long, and the supply is back
  within about one. NOTES.md measures a restart from when the meter last ran by itself or started, but
  also says that a command takes effect after all the time that passed before it.
- **The generator holds a timer up with no event.** After `GENERATOR ON`, `DISCONNECT 10` and `RUN 86400`,
  the supply is still off, and the log doesn't say why. This is the open question in NOTES.md.
- **`STATUS` shows power during an outage.** After `LOAD 1200 0` and `OUTAGE 100`, it has
  `customer_voltage=present import_w=1200`, while the log ends with `power_down`.
- **With a disk that can't be written, reads are stale and don't say so.** At speed 1, six seconds after
  `DISCONNECT 4`, `STATUS` still had `reconnect_in=4`. It caught up once the disk was back.
- **A `CLOSE` can halve a peak.** 8 kW for 15 minutes, with a `CLOSE` halfway, is 4 kW on each bill.
- **Paging by `RANGE` can miss an interval** that's recorded after the clock is set back.
- **A switch that was open before the log began** goes on flagging new intervals, for which `WHY` is empty.
- **After a kill, a data file that's been cut short opens without its last changes.** Cutting `state.1`
  halfway through its records lost three bills and a `DISCONNECT`, with only a line in the server's log.
  After a clean stop, the same cut is refused with exit code 4.

### What else I tried
- A separate model of the rules, against the built server: 52,400 random commands and restarts, aimed at
  quarter-hours, skipped and doubled ticks, and timers' last seconds. Every reply agreed, including
  `WHY` and `RANGE` with any `after`.
- Six callers at once at speed 3600, through 25 kills. No interval, bill or event that had been read
  changed, and the intervals added up. A real stall of three minutes was one outage.
- Commands with no login, lines that were cut off or too long, the largest numbers and seeds, leap seconds,
  1970 and 2999, odd `TOKENS`, and strangers who guess tokens or flood the server with reads. Local
  addresses aren't limited in their guesses, so I didn't see the `ERR busy` for that.
- Data that was missing, damaged, replaced while in use, reached through a link, or from before the log.
- 50 years of history, which took 95 MB and restarted in 2 seconds. Cutting one quarter-hour into 40,000
  intervals slows each command to about 2 ms.

## 2027-01-07, second review, of ea01469
The code is the same as in the review above, so its bug is still open, and I looked where it didn't.
I found two more in the built server. Both need it to be started more than once a second, above
speed 0, and neither needs its clock to be stepped. I found none that a caller can cause.

### Bug 1: starts that fail make up an outage, and end a timer early
**Input.** With `--speed 1 --start 2027-06-01T06:45:00Z`, send `LOAD 3600 0` and `DISCONNECT 180`.
Stop the server, and have another program hold its port for 30 seconds. Meanwhile retry, as a script
or a supervisor would, with the same data. Each try exits with 1, since it can't listen:

    until tmp/main --listen 127.0.0.1:4059 --speed 1; do sleep 0.1; done

Once it's been up for 3 seconds, send `STATUS` and `EVENTS 1 10`.

**The right answer.** One outage of about 30 seconds, and `supply=disconnected` with `reconnect_in` at
about 147. Rule 11 says that the supply never comes back early. NOTES.md makes a restart an outage of
its real length and of at least a second, but the meter was down just once, and no try ever served.

**What it did.** After 267 tries, the supply was back about 30 seconds into a timer of 180:

    event number=3 at=2027-06-01T06:49:29Z interval=1 kind=power_up seconds=268
    event number=4 at=2027-06-01T06:49:29Z interval=1 kind=reconnect by=utility

`SITE` and the meter's clock were four minutes ahead, and ran on from there. With no pause between
tries, 20 real seconds were recorded for good as an outage of 3,475, over four intervals.

### Bug 2: after quick restarts the meter stands still, and nothing says so
**Input.** At speed 1, stop the server and start it again 20 times in a row, as a test of collection
software might. That took 0.2 seconds. Then send `LOAD 3600 0` and `DISCONNECT 2`, and poll `STATUS`.

**The right answer.** The supply is back after about 2 seconds. README.md says that `--speed` seconds
pass in each real one, and neither it nor NOTES.md gives a pause after a restart.

**What it did.** 15 seconds later, `STATUS` still had the same `clock=2027-06-01T06:45:20Z` and
`reconnect_in=2`. The supply came back after 21.6 seconds, and the log shows a disconnection of 2.
At speed 3600 it also stood still for about 20 real seconds, in which 20 hours should have passed.

### For the owner to decide
README.md or NOTES.md allows each of these, or doesn't say. I saw each in the built server.
- **A first start that fails still makes the meter.** If its port is in use, the next start ignores
  `--start` with no warning, and the log begins with a `power_down`.
- **With a full disk, a server that has stopped can't be started,** so no history or bill can be read.
- **Callers with no login can keep the utility out.** Silent ones are dropped to make room, but those
  that have sent one `STATUS` aren't. Once they fill the server from a local address, a new `LOGIN`
  gets `ERR busy`, and so can't send `RECONNECT`. A connection that was already open goes on working.
- **A slow disk can use up a timer before its `OK`.** With one sync held for 20 seconds,
  `DISCONNECT 10` was answered after 18. `STATUS` then had `reconnect_in=10`, and a second later the
  supply was on. The log dates the ten seconds from when the command arrived.
- **A timer can be up to one real second short.** Sent late in a second, `DISCONNECT 1` at speed 1
  lasted 0.05 seconds, and so did `DISCONNECT 3600` at speed 3600. The true seconds are right.
- **A token with a space in it, or too long for a line, is accepted in `TOKENS` but can't log in.**
  `LOGIN correct horse battery staple` gets `ERR bad_arguments`.
- **A blank line closes the connection,** with `ERR unknown_command`.

### What else I tried
- Upgrades, with builds of e3e7214, 55329e2 and 9dea9ed: 150 random histories, each passed up through
  some of those to this version, with kills and clean stops. Intervals, totals and the first bill were
  kept, and the sums held. Going back is allowed and refused just as README.md says.
- 60 runs of six callers while real writes and syncs failed or were slow, each ending in a kill. Of
  216,000 corrections, every `OK` was saved once and no `not_saved` was saved. No event or bill that
  had been read changed, and commands worked again once the disk did.
- 2,000 callers who each sent `RUN 2678400` at once, at speed 1. All were answered, with no false
  outage. Those 170 years took 313 MB, and restarted in 7 seconds.
- 2,000 strangers who asked for pages and never read them, which held up no command for over 0.3
  seconds. 2,000 pages in one pipeline all arrived, and so did a page of events with 254-byte names.
- SIGTERM during 400 pipelined `RUN`s. Just the 78 that got `OK` were saved.
- Tokens that look like paths or URLs, CR LF, a byte order mark, an HTTP request, dates that don't
  exist, and offsets that cross 1970 and 3000. I didn't get the `ERR busy` for wrong tokens either.
