// These tests run the real main on a simulated network, disk and clock.
import server/scenarios { checkpoint, move_clock, set_disk_fault, wait }
import ./household
import ./scenes/helpers {
  Stop, command, count_logged, expect_supply, fail_to_start, flags_of, log_in, numbers_of, outages,
  restart, seconds_left, send, start, stop, time_of, token, wait_for_next_second, with_meter,
  with_no_meter,
}

with scenarios

test "without TOKENS, nobody can log in" {
  scenarios.run(main, settings: ["--listen", "127.0.0.1:8090"], () => {
    expect send("operator", "LOGIN {token}") == "ERR bad_token"
    expect send("reader", "TOTALS").starts_with("OK 4")
  })
}

// Runs for a day, and checks each hour that the load is that of the seed's household. One reading
// wouldn't do, since households often agree.
fn expect_household(seed: Int, from: Time) {
  connection = "operator-{from}"
  log_in(connection)
  for at in from..from + clock.day by clock.hour {
    load = household.load_at(seed, at)
    expect send(connection, "SITE")
      .contains("time={clock.format(at)} drift_ppm=25 use_w={load.use} solar_w={load.solar} ")
    expect send(connection, "RUN 3600") == "OK 0"
  }
}

test "a new meter gets the household of its seed, and an old one ignores --seed and --start" {
  (seed, midsummer) = (each(7, 8), 1_813_536_000)
  with_no_meter(() => {
    start(begins: clock.format(midsummer), more: ["--seed", "{seed}"])
    expect_household(seed, midsummer)
    start(begins: clock.format(0), more: ["--seed", "1"])
    expect_household(seed, midsummer + clock.day + 1)
  })
}

test "a --start that the clock can't be set to is a bad setting" {
  begins = each("1969-12-31T23:59:59Z", "3000-01-01T00:00:00Z")
  with_no_meter(() => {
    expect scenarios.run_command("--listen 127.0.0.1:8090 --start {begins}").exit_code == 2
  })
}

test "the meter runs by itself, and the time that the server is down is an outage" {
  with_meter("06:40:00", speed: 60, () => {
    command(["LOAD 3600 0"])
    wait(21s)
    expect send("reader", "INTERVALS 2 10").ends_with("import_wh=900 export_wh=0 flags=none")

    restart(:power_cut, speed: 60, while_down: () => wait(40m))
    wait(20s)
    expect flags_of("INTERVALS 2 5") == ["none", "outage", "outage", "outage", "none"]
  })
}

test "a restart is an outage of its real length, but of one second at speed 0" {
  (speed, shown) = each((0, "06:40:01"), (1, "07:20:00"), (3_600, "07:20:00"))
  with_meter("06:40:00", speed, () => {
    restart(:power_cut, speed, while_down: () => wait(40m))
    expect send("reader", "SITE").contains("time=2027-06-01T{shown}Z")
    expect send("reader", "STATUS").contains("clock=2027-06-01T{shown}Z")
    expect send("reader", "TOTALS").ends_with("import_wh=0 export_wh=0 flags=partial,outage")
  })
}

test "at speed 0, starts that can't listen add nothing to the outage" {
  with_meter("06:45:00", () => {
    command(["DISCONNECT 10"])
    restart(:clean, while_down: () => for _ in 0..20 { fail_to_start(0) })
    command(["RUN 1"])
    expect_supply("disconnected", 8)
    expect send("reader", "EVENTS 1 10") == """
      OK 3
      event number=1 at=2027-06-01T06:45:00Z interval=1 kind=disconnect by=utility
      event number=2 at=2027-06-01T06:45:00Z interval=1 kind=power_down
      event number=3 at=2027-06-01T06:45:01Z interval=1 kind=power_up seconds=1
      """
  })
}

test "five seconds of starts that can't listen are an outage of five seconds" {
  with_meter("06:45:00", speed: 1, () => {
    command(["DISCONNECT 180"])
    restart(:clean, speed: 1, while_down: () => {
      stopped = Clock.monotonic()
      while Clock.monotonic() - stopped < 5s {
        fail_to_start(1)
        wait(50ms)
      }
    })

    wait(2s)
    expect outages() is [seconds] and 4 <= seconds <= 7
    expect count_logged("reconnect") == 0 and 170 <= seconds_left() <= 175
  })
}

test "a first start that can't listen makes no meter" {
  with_no_meter(() => {
    fail_to_start(1)
    start()
    expect send("reader", "STATUS").contains(" clock=2027-06-01T06:45:00Z ")
    expect send("reader", "EVENTS 1 10") == "OK 0"
  })
}

test "a start that can't save its outage exits, and the next one records it" {
  with_meter("06:45:00", speed: 1, () => {
    restart(:clean, speed: 1, while_down: () => {
      wait(10s)
      set_disk_fault(:full)
      tried = scenarios.run_command("--listen 127.0.0.1:8090")
      expect tried.exit_code == 1 and tried.stdout == ""
      set_disk_fault(:ok)
    })

    wait(2s)
    expect outages() == [10]
  })
}

test "a caller who connects during a slow start sees the meter only after its outage" {
  (downtime, shown) = each((0s, "2027-06-01T06:45:0"), (24h * 32, "2027-07-03T06:45:0"))
  with_no_meter(() => {
    if downtime > 0s {
      start(speed: 1)
      stop(:clean)
      move_clock(downtime)
    }

    set_disk_fault(:slow(300ms))
    server = scenarios.start_command("--listen 127.0.0.1:8090 --start 2027-06-01T06:45:00Z")
    var reply = "", tries = 0
    while reply == "" and tries < 1_000 {
      wait(10ms)
      tries += 1
      reply = send("reader-{tries}", "SITE")
    }

    expect reply.contains(" time={shown}")
    server.signal(:kill)
  })
}

test "time spent idle at speed 0 isn't an outage when the server restarts at speed 1" {
  how = each(Stop.all)
  with_meter("06:45:00", () => {
    wait(5s)
    command(["DISCONNECT 60"])
    wait(3s)
    restart(how, speed: 1)
    wait(2s)
    expect send("reader", "EVENTS 3 10")
      == "OK 1\nevent number=3 at=2027-06-01T06:45:01Z interval=1 kind=power_up seconds=1"
    expect 56 <= seconds_left() <= 58
  })
}

// Starts a new meter, and restarts it 20 times as fast as it will go.
fn with_quick_restarts(speed: Speed, scene: fn()) {
  with_meter("06:45:00", speed, () => {
    for _ in 0..19 { start(speed) }  // These don't wait for a login.
    restart(:clean, speed)
    scene()
  })
}

test "after quick restarts a timer runs at once, and each restart was a second of outage" {
  with_quick_restarts(1, () => {
    command(["DISCONNECT 2"])
    wait(2.8s)
    expect_supply("connected", none)
    expect outages().sum() >= 20
  })
}

test "quick restarts don't shorten a later outage" {
  with_quick_restarts(1, () => {
    wait(2s)
    restart(:clean, speed: 1, while_down: () => wait(5s))
    wait(2s)
    expect outages().last() is some(seconds) and 4 <= seconds <= 7
  })
}

test "after quick restarts the meter runs on at its full speed" {
  with_quick_restarts(3_600, () => {
    began = time_of(send("reader", "SITE"), "site", "time")
    wait(1.8s)
    expect time_of(send("reader", "SITE"), "site", "time") - began >= 1h
  })
}

test "setting the machine's date moves neither the meter nor its next restart" {
  size = each(1h, 30s)
  (first, second) = each((-size, size), (-size, 0s), (0s, size))
  with_meter("06:45:00", speed: 1, () => {
    began = time_of(send("reader", "SITE"), "site", "time")
    command(["DISCONNECT 1800"])
    for step in [first, second] {
      wait(5s)
      move_clock(step)
    }

    wait(5s)
    expect 1_784 <= seconds_left() <= 1_786
    expect 14s <= time_of(send("reader", "SITE"), "site", "time") - began <= 16s
    expect send("reader", "EVENTS 1 10")
      == "OK 1\nevent number=1 at=2027-06-01T06:45:00Z interval=1 kind=disconnect by=utility"

    restart(:killed, speed: 1)
    wait(2s)
    expect outages() is [1 | 2]
  })
}

test "a step of the date just before a clean stop, or before a command and a kill, isn't downtime" {
  (step, how) = (each(1h, -1h, 30s, -30s), each(Stop.all))
  with_meter("06:40:00", speed: 1, () => {
    wait_for_next_second()
    move_clock(step)
    if how is not :clean { command(["DRIFT 0"]) }
    restart(how, speed: 1, while_down: () => wait(10s))
    wait(2s)
    expect outages() == [10]
  })
}

test "the meter runs on when the date is set far back, while the server is up or down" {
  with_meter("06:40:00", speed: 1, () => {
    move_clock(-24h * 365)
    wait(10s)
    expect send("operator", "SITE").contains(" time=2027-06-01T06:40:10Z ")

    restart(:killed, speed: 1, while_down: () => move_clock(-24h * 365))
    wait(2s)
    expect send("operator", "SITE").contains(" time=2027-06-01T06:40:13Z ")
    expect outages() == [1]
  })
}

// ## Keeping to real time

// What a meter with no drift and a load of a watt-hour a second has counted, in true seconds.
data Tally { real_time: Duration, powered: Int, outage: Int }

// Unlike `send`, this returns as soon as the reply is whole, so that restarts can be quick.
fn tally() -> Tally {
  reply = scenarios.write_bytes_until("operator", "TOTALS\n", 10s, it => {
    it.bytes().count(byte => byte == '\n') == 5
  })

  totals = reply.bytes().utf8_lossy()
  powered = numbers_of(totals, "total", "import_wh").sum()
  Tally {
    real_time: Duration.from_ms(checkpoint().since),
    powered,
    outage: time_of(totals, "open", "end").seconds() - powered,
  }
}

fn Tally.since(self, earlier: Tally) -> Tally {
  Tally {
    real_time: @real_time - earlier.real_time,
    powered: @powered - earlier.powered,
    outage: @outage - earlier.outage,
  }
}

// The meter counts whole real seconds, and a reader sees each one only once it's saved.
const resolution = 1s + 50ms

table Rate  | speed: Speed {
  paused    | 0
  real_time | 1
  fastest   | 3_600
}

type Milliseconds = Int where 0 <= it <= 3_000
type Tries = Int where 0 <= it <= 4
type Scale = Int where -2_000 <= it <= 2_000
data Restart { how: Stop, down: Milliseconds, failed_starts: Tries, rate: Rate }

// Something that happens to the server or its machine.
type Happening =
  | pass(Milliseconds)
  | restart(Restart)
  | quick_restarts(Tries, Stop)
  | set_date(by: Milliseconds, times: Scale)

type Happenings = List<Happening> where it.size <= 12

// Restarts a server that had this speed, and checks the outage against how long it really took.
fn check_restart(speed: Speed, plan: Restart) {
  before = tally()
  down = Duration.from_ms(plan.down)
  restart(plan.how, plan.rate.speed, while_down: () => {
    for _ in 0..plan.failed_starts { fail_to_start(plan.rate.speed) }
    wait(down)
  })

  gained = tally().since(before)
  expect gained.powered <= speed + plan.rate.speed
  if speed == 0 or plan.rate.speed == 0 {
    expect gained.outage == 1
  } else {
    expect gained.outage >= max(down.seconds(), 1)
    expect Duration.from_seconds(gained.outage) <= gained.real_time + resolution
  }
}

fn check_life(first: Rate, life: [Happening]) {
  with_meter("06:45:00", first.speed, () => {
    command(["DRIFT 0", "LOAD 3600 0"])
    var rate = first, started = tally()
    for happening in life + [:pass(2_000)] {
      match happening {
        :pass(ms) => wait(Duration.from_ms(ms))
        :restart(plan) => {
          check_restart(rate.speed, plan)
          rate = plan.rate
          started = tally()
        }
        :quick_restarts(times, how) => for _ in 0..times {
          check_restart(rate.speed, Restart { how, down: 0, failed_starts: 0, rate })
          started = tally()
        }
        :set_date(ms, times) => {
          move_clock(Duration.from_ms(ms * times))
          wait(resolution)  // If it were killed sooner, no server could tell this from downtime.
        }
      }

      // Since it started, it has had no outage, and has kept pace.
      gained = tally().since(started)
      expect gained.outage == 0
      expect (Duration.from_seconds(gained.powered) - gained.real_time * rate.speed).abs()
        <= resolution * rate.speed
    }
  })
}

test "the meter counts the time that really passed, and only downtime as outage" (
  first: Rate,
  life: Happenings,
) {
  check_life(first, life)
}

test "a second that begins while a start is being saved is counted at once, and isn't an outage" {
  early = Duration.from_ms(each(0..100))
  with_meter("06:45:00", speed: 1, () => {
    command(["DRIFT 0", "LOAD 3600 0"])
    restart(:killed, speed: 1, while_down: () => {
      wait_for_next_second()
      wait(990ms - early)
    })

    wait(500ms)
    check_restart(1, Restart { how: :killed, down: 400, failed_starts: 0, rate: :real_time })
  })
}
