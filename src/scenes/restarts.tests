// The outage that a restart makes.
import server/scenarios { move_clock, set_disk_fault, wait }
import ../pace { Speed }
import ./helpers {
  Stop, command, count_logged, expect_supply, fail_to_start, flags_of, outages, restart,
  seconds_left, send, start, stop, time_of, with_meter, with_no_meter,
}

with scenarios

test "the meter runs by itself, and the time that the server is down is an outage" {
  with_meter("06:40:00", speed: 60, () => {
    command(["LOAD 3600 0"])
    wait(21s)
    expect send("reader", "INTERVALS 2 10").ends_with("import_wh=900 export_wh=0 flags=none")

    restart(:power_cut, speed: 60, while_down: () => wait(40m))
    wait(20s)
    expect flags_of("INTERVALS 2 5") == ["none", "outage", "outage", "outage", "none"]
  })
}

test "a restart is an outage of its real length, but of one second at speed 0" {
  (speed, shown) = each((0, "06:40:01"), (1, "07:20:00"), (3_600, "07:20:00"))
  with_meter("06:40:00", speed, () => {
    restart(:power_cut, speed, while_down: () => wait(40m))
    expect send("reader", "SITE").contains("time=2027-06-01T{shown}Z")
    expect send("reader", "STATUS").contains("clock=2027-06-01T{shown}Z")
    expect send("reader", "TOTALS").ends_with("import_wh=0 export_wh=0 flags=partial,outage")
  })
}

test "time spent idle at speed 0 isn't an outage when the server restarts at speed 1" {
  how = each(Stop.all)
  with_meter("06:45:00", () => {
    wait(5s)
    command(["DISCONNECT 60"])
    wait(3s)
    restart(how, speed: 1)
    wait(2s)
    expect send("reader", "EVENTS 3 10")
      == "OK 1\nevent number=3 at=2027-06-01T06:45:01Z interval=1 kind=power_up seconds=1"
    expect 56 <= seconds_left() <= 58
  })
}

test "a caller who connects during a slow start sees the meter only after its outage" {
  (downtime, shown) = each((0s, "2027-06-01T06:45:0"), (24h * 32, "2027-07-03T06:45:0"))
  with_no_meter(() => {
    if downtime > 0s {
      start(speed: 1)
      stop(:clean)
      move_clock(downtime)
    }

    set_disk_fault(:slow(300ms))
    server = scenarios.start_command("--listen 127.0.0.1:8090 --start 2027-06-01T06:45:00Z")
    var reply = "", tries = 0
    while reply == "" and tries < 1_000 {
      wait(10ms)
      tries += 1
      reply = send("reader-{tries}", "SITE")
    }

    expect reply.contains(" time={shown}")
    server.signal(:kill)
  })
}

// ## Starts that fail

test "at speed 0, starts that can't listen add nothing to the outage" {
  with_meter("06:45:00", () => {
    command(["DISCONNECT 10"])
    restart(:clean, while_down: () => for _ in 0..20 { fail_to_start(0) })
    command(["RUN 1"])
    expect_supply("disconnected", 8)
    expect send("reader", "EVENTS 1 10") == """
      OK 3
      event number=1 at=2027-06-01T06:45:00Z interval=1 kind=disconnect by=utility
      event number=2 at=2027-06-01T06:45:00Z interval=1 kind=power_down
      event number=3 at=2027-06-01T06:45:01Z interval=1 kind=power_up seconds=1
      """
  })
}

test "five seconds of starts that can't listen are an outage of five seconds" {
  with_meter("06:45:00", speed: 1, () => {
    command(["DISCONNECT 180"])
    restart(:clean, speed: 1, while_down: () => {
      stopped = Clock.monotonic()
      while Clock.monotonic() - stopped < 5s {
        fail_to_start(1)
        wait(50ms)
      }
    })

    wait(2s)
    expect outages() is [seconds] and 4 <= seconds <= 7
    expect count_logged("reconnect") == 0 and 170 <= seconds_left() <= 175
  })
}

test "a first start that can't listen makes no meter" {
  with_no_meter(() => {
    fail_to_start(1)
    start()
    expect send("reader", "STATUS").contains(" clock=2027-06-01T06:45:00Z ")
    expect send("reader", "EVENTS 1 10") == "OK 0"
  })
}

test "a start that can't save its outage exits, and the next one records it" {
  with_meter("06:45:00", speed: 1, () => {
    restart(:clean, speed: 1, while_down: () => {
      wait(10s)
      set_disk_fault(:full)
      tried = scenarios.run_command("--listen 127.0.0.1:8090")
      expect tried.exit_code == 1 and tried.stdout == ""
      set_disk_fault(:ok)
    })

    wait(2s)
    expect outages() == [10]
  })
}

// ## Quick restarts

// Starts a new meter, and restarts it 20 times as fast as it will go.
fn with_quick_restarts(speed: Speed, scene: fn()) {
  with_meter("06:45:00", speed, () => {
    for _ in 0..19 { start(speed) }  // These don't wait for a login.
    restart(:clean, speed)
    scene()
  })
}

test "after quick restarts a timer runs at once, and each restart was a second of outage" {
  with_quick_restarts(1, () => {
    command(["DISCONNECT 2"])
    wait(2.8s)
    expect_supply("connected", none)
    expect outages().sum() >= 20
  })
}

test "quick restarts don't shorten a later outage" {
  with_quick_restarts(1, () => {
    wait(2s)
    restart(:clean, speed: 1, while_down: () => wait(5s))
    wait(2s)
    expect outages().last() is some(seconds) and 4 <= seconds <= 7
  })
}

test "after quick restarts the meter runs on at its full speed" {
  with_quick_restarts(3_600, () => {
    began = time_of(send("reader", "SITE"), "site", "time")
    wait(1.8s)
    expect time_of(send("reader", "SITE"), "site", "time") - began >= 1h
  })
}
