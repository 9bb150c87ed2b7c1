// Only time that really passes moves the meter, whatever is done to the server or the machine's
// date.
import server/scenarios { checkpoint, move_clock, wait }
import ../pace { Speed }
import ./helpers {
  Stop, command, fail_to_start, numbers_of, outages, restart, seconds_left, send, time_of,
  wait_for_next_second, with_meter,
}

with scenarios

test "setting the machine's date moves neither the meter nor its next restart" {
  size = each(1h, 30s)
  (first, second) = each((-size, size), (-size, 0s), (0s, size))
  with_meter("06:45:00", speed: 1, () => {
    began = time_of(send("reader", "SITE"), "site", "time")
    command(["DISCONNECT 1800"])
    for step in [first, second] {
      wait(5s)
      move_clock(step)
    }

    wait(5s)
    expect 1_784 <= seconds_left() <= 1_786
    expect 14s <= time_of(send("reader", "SITE"), "site", "time") - began <= 16s
    expect send("reader", "EVENTS 1 10")
      == "OK 1\nevent number=1 at=2027-06-01T06:45:00Z interval=1 kind=disconnect by=utility"

    restart(:killed, speed: 1)
    wait(2s)
    expect outages() is [1 | 2]
  })
}

test "a step of the date just before a clean stop, or before a command and a kill, isn't downtime" {
  (step, how) = (each(1h, -1h, 30s, -30s), each(Stop.all))
  with_meter("06:40:00", speed: 1, () => {
    wait_for_next_second()
    move_clock(step)
    if how is not :clean { command(["DRIFT 0"]) }
    restart(how, speed: 1, while_down: () => wait(10s))
    wait(2s)
    expect outages() == [10]
  })
}

test "the meter runs on when the date is set far back, while the server is up or down" {
  with_meter("06:40:00", speed: 1, () => {
    move_clock(-24h * 365)
    wait(10s)
    expect send("operator", "SITE").contains(" time=2027-06-01T06:40:10Z ")

    restart(:killed, speed: 1, while_down: () => move_clock(-24h * 365))
    wait(2s)
    expect send("operator", "SITE").contains(" time=2027-06-01T06:40:13Z ")
    expect outages() == [1]
  })
}

// ## Any history of restarts and steps of the date

// What a meter with no drift and a load of a watt-hour a second has counted, in true seconds.
data Tally { real_time: Duration, powered: Int, outage: Int }

// Unlike `send`, this returns as soon as the reply is whole, so that restarts can be quick.
fn tally() -> Tally {
  reply = scenarios.write_bytes_until("operator", "TOTALS\n", 10s, it => {
    it.bytes().count(byte => byte == '\n') == 5
  })

  totals = reply.bytes().utf8_lossy()
  powered = numbers_of(totals, "total", "import_wh").sum()
  Tally {
    real_time: Duration.from_ms(checkpoint().since),
    powered,
    outage: time_of(totals, "open", "end").seconds() - powered,
  }
}

fn Tally.since(self, earlier: Tally) -> Tally {
  Tally {
    real_time: @real_time - earlier.real_time,
    powered: @powered - earlier.powered,
    outage: @outage - earlier.outage,
  }
}

// The meter counts whole real seconds, and a reader sees each one only once it's saved.
const resolution = 1s + 50ms

table Rate  | speed: Speed {
  paused    | 0
  real_time | 1
  fastest   | 3_600
}

type Milliseconds = Int where 0 <= it <= 3_000
type Tries = Int where 0 <= it <= 4
type Scale = Int where -2_000 <= it <= 2_000
data Restart { how: Stop, down: Milliseconds, failed_starts: Tries, rate: Rate }

// Something that happens to the server or its machine.
type Happening =
  | pass(Milliseconds)
  | restart(Restart)
  | quick_restarts(Tries, Stop)
  | set_date(by: Milliseconds, times: Scale)

type Happenings = List<Happening> where it.size <= 12

// Restarts a server that had this speed, and checks the outage against how long it really took.
fn check_restart(speed: Speed, plan: Restart) {
  before = tally()
  down = Duration.from_ms(plan.down)
  restart(plan.how, plan.rate.speed, while_down: () => {
    for _ in 0..plan.failed_starts { fail_to_start(plan.rate.speed) }
    wait(down)
  })

  gained = tally().since(before)
  expect gained.powered <= speed + plan.rate.speed
  if speed == 0 or plan.rate.speed == 0 {
    expect gained.outage == 1
  } else {
    expect gained.outage >= max(down.seconds(), 1)
    expect Duration.from_seconds(gained.outage) <= gained.real_time + resolution
  }
}

fn check_life(first: Rate, life: [Happening]) {
  with_meter("06:45:00", first.speed, () => {
    command(["DRIFT 0", "LOAD 3600 0"])
    var rate = first, started = tally()
    for happening in life + [:pass(2_000)] {
      match happening {
        :pass(ms) => wait(Duration.from_ms(ms))
        :restart(plan) => {
          check_restart(rate.speed, plan)
          rate = plan.rate
          started = tally()
        }
        :quick_restarts(times, how) => for _ in 0..times {
          check_restart(rate.speed, Restart { how, down: 0, failed_starts: 0, rate })
          started = tally()
        }
        :set_date(ms, times) => {
          move_clock(Duration.from_ms(ms * times))
          wait(resolution)  // If it were killed sooner, no server could tell this from downtime.
        }
      }

      // Since it started, it has had no outage, and has kept pace.
      gained = tally().since(started)
      expect gained.outage == 0
      expect (Duration.from_seconds(gained.powered) - gained.real_time * rate.speed).abs()
        <= resolution * rate.speed
    }
  })
}

test "the meter counts the time that really passed, and only downtime as outage" (
  first: Rate,
  life: Happenings,
) {
  check_life(first, life)
}

test "a second that begins while a start is being saved is counted at once, and isn't an outage" {
  early = Duration.from_ms(each(0..100))
  with_meter("06:45:00", speed: 1, () => {
    command(["DRIFT 0", "LOAD 3600 0"])
    restart(:killed, speed: 1, while_down: () => {
      wait_for_next_second()
      wait(990ms - early)
    })

    wait(500ms)
    check_restart(1, Restart { how: :killed, down: 400, failed_starts: 0, rate: :real_time })
  })
}
