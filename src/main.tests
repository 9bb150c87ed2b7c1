// These tests run the real main on a simulated network, disk and clock.
import tasks
import server/scenarios { DiskFault, checkpoint, move_clock, set_disk_fault, wait }
import ./commands
import ./household
import ./protocol
import ./queries
import ./state { State }
import ./scenes/helpers {
  Stall, Stop, causes, command, count_logged, event_numbers, every_command, every_query,
  expect_supply, fail_to_start, flags_of, log_in, night_token, numbers_of, outages, restart,
  seconds_left, send, set_clock, stall, start, stop, time_of, token, wait_for_next_second,
  with_meter, with_no_meter,
}

with scenarios

test "without TOKENS, nobody can log in" {
  scenarios.run(main, settings: ["--listen", "127.0.0.1:8090"], () => {
    expect send("operator", "LOGIN {token}") == "ERR bad_token"
    expect send("reader", "TOTALS").starts_with("OK 4")
  })
}

// Runs for a day, and checks each hour that the load is that of the seed's household. One reading
// wouldn't do, since households often agree.
fn expect_household(seed: Int, from: Time) {
  connection = "operator-{from}"
  log_in(connection)
  for at in from..from + clock.day by clock.hour {
    load = household.load_at(seed, at)
    expect send(connection, "SITE")
      .contains("time={clock.format(at)} drift_ppm=25 use_w={load.use} solar_w={load.solar} ")
    expect send(connection, "RUN 3600") == "OK 0"
  }
}

test "a new meter gets the household of its seed, and an old one ignores --seed and --start" {
  (seed, midsummer) = (each(7, 8), 1_813_536_000)
  with_no_meter(() => {
    start(begins: clock.format(midsummer), more: ["--seed", "{seed}"])
    expect_household(seed, midsummer)
    start(begins: clock.format(0), more: ["--seed", "1"])
    expect_household(seed, midsummer + clock.day + 1)
  })
}

test "a --start that the clock can't be set to is a bad setting" {
  begins = each("1969-12-31T23:59:59Z", "3000-01-01T00:00:00Z")
  with_no_meter(() => {
    expect scenarios.run_command("--listen 127.0.0.1:8090 --start {begins}").exit_code == 2
  })
}

test "the meter runs by itself, and the time that the server is down is an outage" {
  with_meter("06:40:00", speed: 60, () => {
    command(["LOAD 3600 0"])
    wait(21s)
    expect send("reader", "INTERVALS 2 10").ends_with("import_wh=900 export_wh=0 flags=none")

    restart(:power_cut, speed: 60, while_down: () => wait(40m))
    wait(20s)
    expect flags_of("INTERVALS 2 5") == ["none", "outage", "outage", "outage", "none"]
  })
}

test "a restart is an outage of its real length, but of one second at speed 0" {
  (speed, shown) = each((0, "06:40:01"), (1, "07:20:00"), (3_600, "07:20:00"))
  with_meter("06:40:00", speed, () => {
    restart(:power_cut, speed, while_down: () => wait(40m))
    expect send("reader", "SITE").contains("time=2027-06-01T{shown}Z")
    expect send("reader", "STATUS").contains("clock=2027-06-01T{shown}Z")
    expect send("reader", "TOTALS").ends_with("import_wh=0 export_wh=0 flags=partial,outage")
  })
}

test "the meter catches up after the disk has been full for a while" {
  with_meter("06:40:00", speed: 1, () => {
    command(["LOAD 3600 0"])
    set_disk_fault(:full)
    wait(2m)
    expect send("reader", "SITE").contains("time=2027-06-01T06:40:0")
    set_disk_fault(:ok)
    wait(2s)
    expect send("reader", "SITE").contains("time=2027-06-01T06:42:0")
    expect send("reader", "TOTALS").ends_with("flags=partial,outage")
  })
}

test "a clock that's corrected just after a stall stays right" {
  with_meter("06:40:00", speed: 1, () => {
    stall(:full_disk, 2m)
    set_clock("06:42:00")
    wait(2s)
    expect send("reader", "STATUS").contains("clock=2027-06-01T06:42:02Z")
  })
}

test "a reconnection just after a stall doesn't bill the time that the supply was off" {
  with_meter("06:40:00", speed: 60, () => {
    command(["DISCONNECT", "LOAD 3600 0"])
    stall(:suspension, 50s)
    command(["RECONNECT"])
    wait(2s)
    expect flags_of("INTERVALS 2 3") == ["disconnected", "disconnected", "disconnected"]
    expect numbers_of(send("reader", "INTERVALS 1 4"), "interval", "import_wh").sum() == 0
  })
}

// Returns the reply of a meter that has no server, and so never stalls.
fn reply_of(edit twin: State, request: Str) -> Text {
  records = {
    match protocol.parse(request) {
      :query(query) => queries.run(twin, query)
      :command(parsed) => commands.run(edit twin, parsed, "utility").records()
      :login(_) => panic("a twin needs no login")
    }
  } catch reason {
    return "ERR {reason.name}"
  }

  (["OK {records.size}"] + records).join("\n")
}

test "every command comes after the time that passed before it, however the server stalled" {
  (cause, seconds) = (each(Stall.all), each(1, 60, 61))
  with_meter("06:40:00", speed: 20, () => {
    var twin = State.new()
    twin.install(1_811_832_000, 1)
    for request in every_command {
      stall(cause, Duration.from_seconds(seconds))
      if seconds > 60 { twin.black_out(seconds) } else { twin.run(20 * seconds) }
      expect send("operator", request) == reply_of(edit twin, request)

      wait_for_next_second()
      twin.run(20)
      for query in every_query { expect send("reader", query) == reply_of(edit twin, query) }
    }
  })
}

test "a command waits for all of a stall that's too long for one change" {
  with_meter("06:40:00", speed: 1, () => {
    stall(:suspension, 24h * 32)
    expect send("operator", "CLOSE 1").contains(" end=2027-07-03T06:41:09Z ")
  })
}

test "whatever fails, callers that correct the clock after a stall don't leave it fast" {
  with_meter("06:40:00", speed: 1, () => {
    for i in 0..2 { log_in("collector-{i}") }
    stall(:suspension, 2m)
    _ = simulate(() => {
      tasks.map_index(2, i => send("collector-{i}", "SETCLOCK 2027-06-01T06:42:00Z"))
    })

    wait(2s)
    shown = time_of(send("auditor", "STATUS"), "meter", "clock")
    expect shown <= time_of(send("auditor", "SITE"), "site", "time")
  })
}

test "each outage is logged as it begins, and with its length once it has ended" {
  with_meter("06:45:00", () => {
    expect send("reader", "EVENTS 1 10") == "OK 0"
    command(["RUN 60", "OUTAGE 5", "RUN 60", "OUTAGE 1800", "RUN 1800"])
    expect send("reader", "EVENTS 1 10") == """
      OK 4
      event number=1 at=2027-06-01T06:46:00Z interval=1 kind=power_down
      event number=2 at=2027-06-01T06:46:05Z interval=1 kind=power_up seconds=5
      event number=3 at=2027-06-01T06:47:05Z interval=1 kind=power_down
      event number=4 at=2027-06-01T07:17:05Z interval=3 kind=power_up seconds=1800
      """
    expect causes() == [[1, 3], [3], [3], [], []]
  })
}

test "an outage is dated by the clock, and measured in true seconds" {
  with_meter("06:45:00", () => {
    command(["DRIFT 10000", "OUTAGE 1000", "RUN 1"])
    expect send("reader", "EVENTS 1 10") == """
      OK 2
      event number=1 at=2027-06-01T06:45:00Z interval=1 kind=power_down
      event number=2 at=2027-06-01T07:01:50Z interval=2 kind=power_up seconds=1000
      """
  })
}

test "an OUTAGE, a stall and a restart are one outage, which ends when the meter runs by itself" {
  with_meter("06:40:00", speed: 1, () => {
    command(["OUTAGE 5"])
    stall(:suspension, 2m)
    command(["DRIFT 0"])
    restart(:power_cut, speed: 1, while_down: () => wait(10m))
    wait(2s)
    expect send("reader", "EVENTS 1 10") == """
      OK 2
      event number=1 at=2027-06-01T06:40:00Z interval=1 kind=power_down
      event number=2 at=2027-06-01T06:52:05Z interval=2 kind=power_up seconds=725
      """
  })
}

test "an outage goes on through a restart and a correction, until a second has power" {
  with_meter("06:45:00", () => {
    command(["OUTAGE 100", "OUTAGE 200"])
    restart(:killed)
    expect send("reader", "EVENTS 1 10")
      == "OK 1\nevent number=1 at=2027-06-01T06:45:00Z interval=1 kind=power_down"

    set_clock("06:40:00")
    command(["OUTAGE 9", "RUN 1"])
    expect send("reader", "EVENTS 2 10") == """
      OK 2
      event number=2 at=2027-06-01T06:50:01Z interval=1 kind=clock_set to=2027-06-01T06:40:00Z by=utility
      event number=3 at=2027-06-01T06:40:09Z interval=2 kind=power_up seconds=310
      """
    expect causes() == [[1, 2], [1, 2]]
  })
}

test "each correction that moves the clock is logged" {
  with_meter("06:45:00", () => {
    command(["RUN 1200"])
    for to in ["07:05:00", "09:00:00", "07:03:00"] { set_clock(to) }
    command(["RUN 1620"])
    expect send("reader", "EVENTS 1 10") == """
      OK 2
      event number=1 at=2027-06-01T07:05:00Z interval=2 kind=clock_set to=2027-06-01T09:00:00Z by=utility
      event number=2 at=2027-06-01T09:00:00Z interval=3 kind=clock_set to=2027-06-01T07:03:00Z by=utility
      """
    expect causes() == [[], [1], [1, 2], [], []]
    expect flags_of("INTERVALS 3 1") == ["partial,clock_forward,clock_back,repeated"]
  })
}

test "a period's close is logged once, under the name of the connection's latest login" {
  with_meter("06:45:00", () => {
    for request in ["RUN 900", "CLOSE 1", "LOGIN {night_token}", "RUN 300", "CLOSE 2", "CLOSE 2"] {
      expect send("operator", request).starts_with("OK ")
    }

    expect send("operator", "CLOSE 9") == "ERR no_such_period"
    expect send("reader", "EVENTS 1 10") == """
      OK 2
      event number=1 at=2027-06-01T07:00:00Z interval=2 kind=period_closed period=1 by=utility
      event number=2 at=2027-06-01T07:05:00Z interval=2 kind=period_closed period=2 by=night%20shift
      """
    expect causes() == [[], [2], [2]]
  })
}

test "each refused reconnection is logged and outlasts a crash, but a repeated command isn't" {
  with_meter("06:45:00", () => {
    command(["RUN 60", "DISCONNECT", "DISCONNECT", "GENERATOR ON", "RUN 900"])
    for _ in 0..2 {
      expect send("operator", "RECONNECT") == "ERR voltage_present"
    }

    restart(:killed)
    command(["GENERATOR OFF", "RECONNECT", "RECONNECT"])
    expect send("reader", "EVENTS 1 10") == """
      OK 5
      event number=1 at=2027-06-01T06:46:00Z interval=1 kind=disconnect by=utility
      event number=2 at=2027-06-01T07:01:00Z interval=2 kind=reconnect_refused by=utility
      event number=3 at=2027-06-01T07:01:00Z interval=2 kind=reconnect_refused by=utility
      event number=4 at=2027-06-01T07:01:00Z interval=2 kind=power_down
      event number=5 at=2027-06-01T07:01:01Z interval=2 kind=reconnect by=utility
      """
    expect causes() == [[1], [1, 4]]
  })
}

test "a refusal that can't be logged gets the reply of a command that can't be saved" {
  (fault, reason) = each((DiskFault.full, "not_saved"), (DiskFault.error, "maybe_saved"))
  with_meter("06:45:00", () => {
    command(["DISCONNECT", "GENERATOR ON"])
    set_disk_fault(fault)
    expect send("operator", "RECONNECT") == "ERR {reason}"
  })
}

test "whatever fails, a refusal that was sent is in the log" {
  with_meter("06:45:00", () => {
    command(["DISCONNECT", "GENERATOR ON"])
    reply = simulate(() => send("operator", "RECONNECT"))
    restart(:power_cut)
    refusals = count_logged("reconnect_refused")
    match reply {
      "ERR voltage_present" => expect refusals == 1
      "ERR not_saved" => expect refusals == 0
      else => expect reply is "" | "ERR maybe_saved" and refusals <= 1
    }
  })
}

test "whatever fails, an event is saved with what it tells of, and one that was read stays" {
  with_meter("06:45:00", () => {
    expect send("night", "LOGIN {night_token}") == "OK 0"
    (_, _, seen) = simulate(() => {
      tasks.all(
        () => send("operator", "DISCONNECT"),
        () => send("night", "CLOSE 1"),
        () => {
          wait(1ms)
          send("reader", "EVENTS 1 10")
        },
      )
    })

    restart(:killed)
    status = send("auditor", "STATUS")
    expect count_logged("disconnect by=utility") == status.count("supply=disconnected")
    expect count_logged("period_closed period=1 by=night%20shift") == status.count(" period=2 ")

    later = send("auditor", "EVENTS 1 10")
    for i, record in later.lines()[1..] { expect record.starts_with("event number={i + 1} ") }
    for record in seen.lines().filter(line => line.starts_with("event ")) {
      expect later.contains(record)
    }
  })
}

test "the events that flagged an interval come in pages of 1000" {
  with_meter("06:45:00", () => {
    for _ in 0..1_001 { command(["DISCONNECT", "RECONNECT"]) }
    expect event_numbers("WHY 1") == List.filled_by(1_000, i => 2 * i + 1)
    expect event_numbers("WHY 1 1999") == [2_001] and event_numbers("WHY 1 1998") == [1_999, 2_001]
    expect event_numbers("EVENTS 2002 5") == [2_002]
    for request in [
      "WHY 1 5000",
      "EVENTS 2003 5",
      "WHY 1 {Int.max_value()}",
      "EVENTS {Int.max_value()} 1000",
    ] {
      expect send("reader", request) == "OK 0"
    }

    for request in ["WHY 0", "WHY 1 0", "EVENTS 0 1", "EVENTS 1 0", "EVENTS 1 1001"] {
      expect send("reader", request) == "ERR bad_arguments"
    }
  })
}

test "at speed 0, starts that can't listen add nothing to the outage" {
  with_meter("06:45:00", () => {
    command(["DISCONNECT 10"])
    restart(:clean, while_down: () => for _ in 0..20 { fail_to_start(0) })
    command(["RUN 1"])
    expect_supply("disconnected", 8)
    expect send("reader", "EVENTS 1 10") == """
      OK 3
      event number=1 at=2027-06-01T06:45:00Z interval=1 kind=disconnect by=utility
      event number=2 at=2027-06-01T06:45:00Z interval=1 kind=power_down
      event number=3 at=2027-06-01T06:45:01Z interval=1 kind=power_up seconds=1
      """
  })
}

test "five seconds of starts that can't listen are an outage of five seconds" {
  with_meter("06:45:00", speed: 1, () => {
    command(["DISCONNECT 180"])
    restart(:clean, speed: 1, while_down: () => {
      stopped = Clock.monotonic()
      while Clock.monotonic() - stopped < 5s {
        fail_to_start(1)
        wait(50ms)
      }
    })

    wait(2s)
    expect outages() is [seconds] and 4 <= seconds <= 7
    expect count_logged("reconnect") == 0 and 170 <= seconds_left() <= 175
  })
}

test "a first start that can't listen makes no meter" {
  with_no_meter(() => {
    fail_to_start(1)
    start()
    expect send("reader", "STATUS").contains(" clock=2027-06-01T06:45:00Z ")
    expect send("reader", "EVENTS 1 10") == "OK 0"
  })
}

test "a start that can't save its outage exits, and the next one records it" {
  with_meter("06:45:00", speed: 1, () => {
    restart(:clean, speed: 1, while_down: () => {
      wait(10s)
      set_disk_fault(:full)
      tried = scenarios.run_command("--listen 127.0.0.1:8090")
      expect tried.exit_code == 1 and tried.stdout == ""
      set_disk_fault(:ok)
    })

    wait(2s)
    expect outages() == [10]
  })
}

test "a caller who connects during a slow start sees the meter only after its outage" {
  (downtime, shown) = each((0s, "2027-06-01T06:45:0"), (24h * 32, "2027-07-03T06:45:0"))
  with_no_meter(() => {
    if downtime > 0s {
      start(speed: 1)
      stop(:clean)
      move_clock(downtime)
    }

    set_disk_fault(:slow(300ms))
    server = scenarios.start_command("--listen 127.0.0.1:8090 --start 2027-06-01T06:45:00Z")
    var reply = "", tries = 0
    while reply == "" and tries < 1_000 {
      wait(10ms)
      tries += 1
      reply = send("reader-{tries}", "SITE")
    }

    expect reply.contains(" time={shown}")
    server.signal(:kill)
  })
}

test "time spent idle at speed 0 isn't an outage when the server restarts at speed 1" {
  how = each(Stop.all)
  with_meter("06:45:00", () => {
    wait(5s)
    command(["DISCONNECT 60"])
    wait(3s)
    restart(how, speed: 1)
    wait(2s)
    expect send("reader", "EVENTS 3 10")
      == "OK 1\nevent number=3 at=2027-06-01T06:45:01Z interval=1 kind=power_up seconds=1"
    expect 56 <= seconds_left() <= 58
  })
}

// Starts a new meter, and restarts it 20 times as fast as it will go.
fn with_quick_restarts(speed: Speed, scene: fn()) {
  with_meter("06:45:00", speed, () => {
    for _ in 0..19 { start(speed) }  // These don't wait for a login.
    restart(:clean, speed)
    scene()
  })
}

test "after quick restarts a timer runs at once, and each restart was a second of outage" {
  with_quick_restarts(1, () => {
    command(["DISCONNECT 2"])
    wait(2.8s)
    expect_supply("connected", none)
    expect outages().sum() >= 20
  })
}

test "quick restarts don't shorten a later outage" {
  with_quick_restarts(1, () => {
    wait(2s)
    restart(:clean, speed: 1, while_down: () => wait(5s))
    wait(2s)
    expect outages().last() is some(seconds) and 4 <= seconds <= 7
  })
}

test "after quick restarts the meter runs on at its full speed" {
  with_quick_restarts(3_600, () => {
    began = time_of(send("reader", "SITE"), "site", "time")
    wait(1.8s)
    expect time_of(send("reader", "SITE"), "site", "time") - began >= 1h
  })
}

test "setting the machine's date moves neither the meter nor its next restart" {
  size = each(1h, 30s)
  (first, second) = each((-size, size), (-size, 0s), (0s, size))
  with_meter("06:45:00", speed: 1, () => {
    began = time_of(send("reader", "SITE"), "site", "time")
    command(["DISCONNECT 1800"])
    for step in [first, second] {
      wait(5s)
      move_clock(step)
    }

    wait(5s)
    expect 1_784 <= seconds_left() <= 1_786
    expect 14s <= time_of(send("reader", "SITE"), "site", "time") - began <= 16s
    expect send("reader", "EVENTS 1 10")
      == "OK 1\nevent number=1 at=2027-06-01T06:45:00Z interval=1 kind=disconnect by=utility"

    restart(:killed, speed: 1)
    wait(2s)
    expect outages() is [1 | 2]
  })
}

test "a step of the date just before a clean stop, or before a command and a kill, isn't downtime" {
  (step, how) = (each(1h, -1h, 30s, -30s), each(Stop.all))
  with_meter("06:40:00", speed: 1, () => {
    wait_for_next_second()
    move_clock(step)
    if how is not :clean { command(["DRIFT 0"]) }
    restart(how, speed: 1, while_down: () => wait(10s))
    wait(2s)
    expect outages() == [10]
  })
}

test "the meter runs on when the date is set far back, while the server is up or down" {
  with_meter("06:40:00", speed: 1, () => {
    move_clock(-24h * 365)
    wait(10s)
    expect send("operator", "SITE").contains(" time=2027-06-01T06:40:10Z ")

    restart(:killed, speed: 1, while_down: () => move_clock(-24h * 365))
    wait(2s)
    expect send("operator", "SITE").contains(" time=2027-06-01T06:40:13Z ")
    expect outages() == [1]
  })
}

test "a stall keeps its real length when the date is set during it" {
  (step, seconds) = (each(1h, -1h), each(50, 70))
  with_meter("06:40:00", speed: 1, () => {
    move_clock(step)
    stall(:full_disk, Duration.from_seconds(seconds))
    command(["DRIFT 0"])
    wait(2s)
    expect outages() == if seconds > 60 { [seconds] } else { [] }
  })
}

// ## Keeping to real time

// What a meter with no drift and a load of a watt-hour a second has counted, in true seconds.
data Tally { real_time: Duration, powered: Int, outage: Int }

// Unlike `send`, this returns as soon as the reply is whole, so that restarts can be quick.
fn tally() -> Tally {
  reply = scenarios.write_bytes_until("operator", "TOTALS\n", 10s, it => {
    it.bytes().count(byte => byte == '\n') == 5
  })

  totals = reply.bytes().utf8_lossy()
  powered = numbers_of(totals, "total", "import_wh").sum()
  Tally {
    real_time: Duration.from_ms(checkpoint().since),
    powered,
    outage: time_of(totals, "open", "end").seconds() - powered,
  }
}

fn Tally.since(self, earlier: Tally) -> Tally {
  Tally {
    real_time: @real_time - earlier.real_time,
    powered: @powered - earlier.powered,
    outage: @outage - earlier.outage,
  }
}

// The meter counts whole real seconds, and a reader sees each one only once it's saved.
const resolution = 1s + 50ms

table Rate  | speed: Speed {
  paused    | 0
  real_time | 1
  fastest   | 3_600
}

type Milliseconds = Int where 0 <= it <= 3_000
type Tries = Int where 0 <= it <= 4
type Scale = Int where -2_000 <= it <= 2_000
data Restart { how: Stop, down: Milliseconds, failed_starts: Tries, rate: Rate }

// Something that happens to the server or its machine.
type Happening =
  | pass(Milliseconds)
  | restart(Restart)
  | quick_restarts(Tries, Stop)
  | set_date(by: Milliseconds, times: Scale)

type Happenings = List<Happening> where it.size <= 12

// Restarts a server that had this speed, and checks the outage against how long it really took.
fn check_restart(speed: Speed, plan: Restart) {
  before = tally()
  down = Duration.from_ms(plan.down)
  restart(plan.how, plan.rate.speed, while_down: () => {
    for _ in 0..plan.failed_starts { fail_to_start(plan.rate.speed) }
    wait(down)
  })

  gained = tally().since(before)
  expect gained.powered <= speed + plan.rate.speed
  if speed == 0 or plan.rate.speed == 0 {
    expect gained.outage == 1
  } else {
    expect gained.outage >= max(down.seconds(), 1)
    expect Duration.from_seconds(gained.outage) <= gained.real_time + resolution
  }
}

fn check_life(first: Rate, life: [Happening]) {
  with_meter("06:45:00", first.speed, () => {
    command(["DRIFT 0", "LOAD 3600 0"])
    var rate = first, started = tally()
    for happening in life + [:pass(2_000)] {
      match happening {
        :pass(ms) => wait(Duration.from_ms(ms))
        :restart(plan) => {
          check_restart(rate.speed, plan)
          rate = plan.rate
          started = tally()
        }
        :quick_restarts(times, how) => for _ in 0..times {
          check_restart(rate.speed, Restart { how, down: 0, failed_starts: 0, rate })
          started = tally()
        }
        :set_date(ms, times) => {
          move_clock(Duration.from_ms(ms * times))
          wait(resolution)  // If it were killed sooner, no server could tell this from downtime.
        }
      }

      // Since it started, it has had no outage, and has kept pace.
      gained = tally().since(started)
      expect gained.outage == 0
      expect (Duration.from_seconds(gained.powered) - gained.real_time * rate.speed).abs()
        <= resolution * rate.speed
    }
  })
}

test "the meter counts the time that really passed, and only downtime as outage" (
  first: Rate,
  life: Happenings,
) {
  check_life(first, life)
}

test "a second that begins while a start is being saved is counted at once, and isn't an outage" {
  early = Duration.from_ms(each(0..100))
  with_meter("06:45:00", speed: 1, () => {
    command(["DRIFT 0", "LOAD 3600 0"])
    restart(:killed, speed: 1, while_down: () => {
      wait_for_next_second()
      wait(990ms - early)
    })

    wait(500ms)
    check_restart(1, Restart { how: :killed, down: 400, failed_starts: 0, rate: :real_time })
  })
}
