// A running server that falls behind real time, and has to catch up.
import tasks
import server/scenarios { move_clock, set_disk_fault, wait }
import ../commands
import ../protocol
import ../queries
import ../state { State }
import ./helpers {
  Stall, command, every_command, every_query, flags_of, log_in, numbers_of, outages, send,
  set_clock, stall, time_of, wait_for_next_second, with_meter,
}

with scenarios

test "the meter catches up after the disk has been full for a while" {
  with_meter("06:40:00", speed: 1, () => {
    command(["LOAD 3600 0"])
    set_disk_fault(:full)
    wait(2m)
    expect send("reader", "SITE").contains("time=2027-06-01T06:40:0")
    set_disk_fault(:ok)
    wait(2s)
    expect send("reader", "SITE").contains("time=2027-06-01T06:42:0")
    expect send("reader", "TOTALS").ends_with("flags=partial,outage")
  })
}

test "a clock that's corrected just after a stall stays right" {
  with_meter("06:40:00", speed: 1, () => {
    stall(:full_disk, 2m)
    set_clock("06:42:00")
    wait(2s)
    expect send("reader", "STATUS").contains("clock=2027-06-01T06:42:02Z")
  })
}

test "a reconnection just after a stall doesn't bill the time that the supply was off" {
  with_meter("06:40:00", speed: 60, () => {
    command(["DISCONNECT", "LOAD 3600 0"])
    stall(:suspension, 50s)
    command(["RECONNECT"])
    wait(2s)
    expect flags_of("INTERVALS 2 3") == ["disconnected", "disconnected", "disconnected"]
    expect numbers_of(send("reader", "INTERVALS 1 4"), "interval", "import_wh").sum() == 0
  })
}

// Returns the reply of a meter that has no server, and so never stalls.
fn reply_of(edit twin: State, request: Str) -> Text {
  records = {
    match protocol.parse(request) {
      :query(query) => queries.run(twin, query)
      :command(parsed) => commands.run(edit twin, parsed, "utility").records()
      :login(_) => panic("a twin needs no login")
    }
  } catch reason {
    return "ERR {reason.name}"
  }

  (["OK {records.size}"] + records).join("\n")
}

test "every command comes after the time that passed before it, however the server stalled" {
  (cause, seconds) = (each(Stall.all), each(1, 60, 61))
  with_meter("06:40:00", speed: 20, () => {
    var twin = State.new()
    twin.install(1_811_832_000, 1)
    for request in every_command {
      stall(cause, Duration.from_seconds(seconds))
      if seconds > 60 { twin.black_out(seconds) } else { twin.run(20 * seconds) }
      expect send("operator", request) == reply_of(edit twin, request)

      wait_for_next_second()
      twin.run(20)
      for query in every_query { expect send("reader", query) == reply_of(edit twin, query) }
    }
  })
}

test "a command waits for all of a stall that's too long for one change" {
  with_meter("06:40:00", speed: 1, () => {
    stall(:suspension, 24h * 32)
    expect send("operator", "CLOSE 1").contains(" end=2027-07-03T06:41:09Z ")
  })
}

test "whatever fails, callers that correct the clock after a stall don't leave it fast" {
  with_meter("06:40:00", speed: 1, () => {
    for i in 0..2 { log_in("collector-{i}") }
    stall(:suspension, 2m)
    _ = simulate(() => {
      tasks.map_index(2, i => send("collector-{i}", "SETCLOCK 2027-06-01T06:42:00Z"))
    })

    wait(2s)
    shown = time_of(send("auditor", "STATUS"), "meter", "clock")
    expect shown <= time_of(send("auditor", "SITE"), "site", "time")
  })
}

test "a stall keeps its real length when the date is set during it" {
  (step, seconds) = (each(1h, -1h), each(50, 70))
  with_meter("06:40:00", speed: 1, () => {
    move_clock(step)
    stall(:full_disk, Duration.from_seconds(seconds))
    command(["DRIFT 0"])
    wait(2s)
    expect outages() == if seconds > 60 { [seconds] } else { [] }
  })
}
