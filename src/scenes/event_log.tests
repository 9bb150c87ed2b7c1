// Which events are logged, and which intervals WHY gives them for.
import tasks
import server/scenarios { DiskFault, set_disk_fault, wait }
import ./helpers {
  causes, command, count_logged, event_numbers, flags_of, log_in, night_token, restart, send,
  set_clock, stall, start, token, with_meter, with_no_meter,
}

with scenarios

// ## Outages

test "each outage is logged as it begins, and with its length once it has ended" {
  with_meter("06:45:00", () => {
    expect send("reader", "EVENTS 1 10") == "OK 0"
    command(["RUN 60", "OUTAGE 5", "RUN 60", "OUTAGE 1800", "RUN 1800"])
    expect send("reader", "EVENTS 1 10") == """
      OK 4
      event number=1 at=2027-06-01T06:46:00Z interval=1 kind=power_down
      event number=2 at=2027-06-01T06:46:05Z interval=1 kind=power_up seconds=5
      event number=3 at=2027-06-01T06:47:05Z interval=1 kind=power_down
      event number=4 at=2027-06-01T07:17:05Z interval=3 kind=power_up seconds=1800
      """
    expect causes() == [[1, 3], [3], [3], [], []]
  })
}

test "an outage is dated by the clock, and measured in true seconds" {
  with_meter("06:45:00", () => {
    command(["DRIFT 10000", "OUTAGE 1000", "RUN 1"])
    expect send("reader", "EVENTS 1 10") == """
      OK 2
      event number=1 at=2027-06-01T06:45:00Z interval=1 kind=power_down
      event number=2 at=2027-06-01T07:01:50Z interval=2 kind=power_up seconds=1000
      """
  })
}

test "an OUTAGE, a stall and a restart are one outage, which ends when the meter runs by itself" {
  with_meter("06:40:00", speed: 1, () => {
    command(["OUTAGE 5"])
    stall(:suspension, 2m)
    command(["DRIFT 0"])
    restart(:power_cut, speed: 1, while_down: () => wait(10m))
    wait(2s)
    expect send("reader", "EVENTS 1 10") == """
      OK 2
      event number=1 at=2027-06-01T06:40:00Z interval=1 kind=power_down
      event number=2 at=2027-06-01T06:52:05Z interval=2 kind=power_up seconds=725
      """
  })
}

test "an outage goes on through a restart and a correction, until a second has power" {
  with_meter("06:45:00", () => {
    command(["OUTAGE 100", "OUTAGE 200"])
    restart(:killed)
    expect send("reader", "EVENTS 1 10")
      == "OK 1\nevent number=1 at=2027-06-01T06:45:00Z interval=1 kind=power_down"

    set_clock("06:40:00")
    command(["OUTAGE 9", "RUN 1"])
    expect send("reader", "EVENTS 2 10") == """
      OK 2
      event number=2 at=2027-06-01T06:50:01Z interval=1 kind=clock_set to=2027-06-01T06:40:00Z by=utility
      event number=3 at=2027-06-01T06:40:09Z interval=2 kind=power_up seconds=310
      """
    expect causes() == [[1, 2], [1, 2]]
  })
}

// ## Commands

test "each correction that moves the clock is logged" {
  with_meter("06:45:00", () => {
    command(["RUN 1200"])
    for to in ["07:05:00", "09:00:00", "07:03:00"] { set_clock(to) }
    command(["RUN 1620"])
    expect send("reader", "EVENTS 1 10") == """
      OK 2
      event number=1 at=2027-06-01T07:05:00Z interval=2 kind=clock_set to=2027-06-01T09:00:00Z by=utility
      event number=2 at=2027-06-01T09:00:00Z interval=3 kind=clock_set to=2027-06-01T07:03:00Z by=utility
      """
    expect causes() == [[], [1], [1, 2], [], []]
    expect flags_of("INTERVALS 3 1") == ["partial,clock_forward,clock_back,repeated"]
  })
}

test "a period's close is logged once, under the name of the connection's latest login" {
  with_meter("06:45:00", () => {
    for request in ["RUN 900", "CLOSE 1", "LOGIN {night_token}", "RUN 300", "CLOSE 2", "CLOSE 2"] {
      expect send("operator", request).starts_with("OK ")
    }

    expect send("operator", "CLOSE 9") == "ERR no_such_period"
    expect send("reader", "EVENTS 1 10") == """
      OK 2
      event number=1 at=2027-06-01T07:00:00Z interval=2 kind=period_closed period=1 by=utility
      event number=2 at=2027-06-01T07:05:00Z interval=2 kind=period_closed period=2 by=night%20shift
      """
    expect causes() == [[], [2], [2]]
  })
}

test "an event and a timer keep the name that their token had then" {
  with_no_meter(() => {
    start(more: ["TOKENS=night:{token}"])
    log_in("operator")
    command(["DISCONNECT 10"])
    restart(:clean, more: ["TOKENS=day:{token}"])
    command(["RUN 9", "DISCONNECT"])
    expect send("reader", "EVENTS 1 10") == """
      OK 5
      event number=1 at=2027-06-01T06:45:00Z interval=1 kind=disconnect by=night
      event number=2 at=2027-06-01T06:45:00Z interval=1 kind=power_down
      event number=3 at=2027-06-01T06:45:01Z interval=1 kind=power_up seconds=1
      event number=4 at=2027-06-01T06:45:10Z interval=1 kind=reconnect by=night
      event number=5 at=2027-06-01T06:45:10Z interval=1 kind=disconnect by=day
      """
  })
}

test "each refused reconnection is logged and outlasts a crash, but a repeated command isn't" {
  with_meter("06:45:00", () => {
    command(["RUN 60", "DISCONNECT", "DISCONNECT", "GENERATOR ON", "RUN 900"])
    for _ in 0..2 {
      expect send("operator", "RECONNECT") == "ERR voltage_present"
    }

    restart(:killed)
    command(["GENERATOR OFF", "RECONNECT", "RECONNECT"])
    expect send("reader", "EVENTS 1 10") == """
      OK 5
      event number=1 at=2027-06-01T06:46:00Z interval=1 kind=disconnect by=utility
      event number=2 at=2027-06-01T07:01:00Z interval=2 kind=reconnect_refused by=utility
      event number=3 at=2027-06-01T07:01:00Z interval=2 kind=reconnect_refused by=utility
      event number=4 at=2027-06-01T07:01:00Z interval=2 kind=power_down
      event number=5 at=2027-06-01T07:01:01Z interval=2 kind=reconnect by=utility
      """
    expect causes() == [[1], [1, 4]]
  })
}

test "a refusal that can't be logged gets the reply of a command that can't be saved" {
  (fault, reason) = each((DiskFault.full, "not_saved"), (DiskFault.error, "maybe_saved"))
  with_meter("06:45:00", () => {
    command(["DISCONNECT", "GENERATOR ON"])
    set_disk_fault(fault)
    expect send("operator", "RECONNECT") == "ERR {reason}"
  })
}

test "whatever fails, a refusal that was sent is in the log" {
  with_meter("06:45:00", () => {
    command(["DISCONNECT", "GENERATOR ON"])
    reply = simulate(() => send("operator", "RECONNECT"))
    restart(:power_cut)
    refusals = count_logged("reconnect_refused")
    match reply {
      "ERR voltage_present" => expect refusals == 1
      "ERR not_saved" => expect refusals == 0
      else => expect reply is "" | "ERR maybe_saved" and refusals <= 1
    }
  })
}

test "whatever fails, an event is saved with what it tells of, and one that was read stays" {
  with_meter("06:45:00", () => {
    expect send("night", "LOGIN {night_token}") == "OK 0"
    (_, _, seen) = simulate(() => {
      tasks.all(
        () => send("operator", "DISCONNECT"),
        () => send("night", "CLOSE 1"),
        () => {
          wait(1ms)
          send("reader", "EVENTS 1 10")
        },
      )
    })

    restart(:killed)
    status = send("auditor", "STATUS")
    expect count_logged("disconnect by=utility") == status.count("supply=disconnected")
    expect count_logged("period_closed period=1 by=night%20shift") == status.count(" period=2 ")

    later = send("auditor", "EVENTS 1 10")
    for i, record in later.lines()[1..] { expect record.starts_with("event number={i + 1} ") }
    for record in seen.lines().filter(line => line.starts_with("event ")) {
      expect later.contains(record)
    }
  })
}

// ## Reading

test "the events that flagged an interval come in pages of 1000" {
  with_meter("06:45:00", () => {
    for _ in 0..1_001 { command(["DISCONNECT", "RECONNECT"]) }
    expect event_numbers("WHY 1") == List.filled_by(1_000, i => 2 * i + 1)
    expect event_numbers("WHY 1 1999") == [2_001] and event_numbers("WHY 1 1998") == [1_999, 2_001]
    expect event_numbers("EVENTS 2002 5") == [2_002]
    for request in [
      "WHY 1 5000",
      "EVENTS 2003 5",
      "WHY 1 {Int.max_value()}",
      "EVENTS {Int.max_value()} 1000",
    ] {
      expect send("reader", request) == "OK 0"
    }

    for request in ["WHY 0", "WHY 1 0", "EVENTS 0 1", "EVENTS 1 0", "EVENTS 1 1001"] {
      expect send("reader", request) == "ERR bad_arguments"
    }
  })
}
