// The supply switch, and the timer that ends a disconnection.
import tasks
import server/scenarios { wait }
import ./helpers {
  audited_import, causes, command, count_logged, expect_supply, flags_of, log_in, night_token,
  restart, send, set_clock, time_of, with_meter,
}

with scenarios

test "nothing flows while the supply is off, and it stays off while the generator runs" {
  with_meter("06:40:00", () => {
    command(["LOAD 3600 0", "RUN 300", "DISCONNECT", "RUN 900", "LOAD 0 3600", "RUN 900"])
    expect send("reader", "STATUS")
      .contains("disconnected customer_voltage=absent import_w=0 export_w=0")

    command(["GENERATOR ON"])
    expect send("operator", "RECONNECT") == "ERR voltage_present"
    expect send("reader", "STATUS").contains("supply=disconnected customer_voltage=present")

    command(["GENERATOR OFF", "RECONNECT", "RUN 900"])
    expect flags_of("INTERVALS 1 9") == ["partial", "disconnected", "disconnected", "none"]
    expect send("reader", "TOTALS").contains("off_peak import_wh=300 export_wh=0")
    expect send("reader", "TOTALS").contains("shoulder import_wh=0 export_wh=900")

    // A repeat of a request that worked isn't a reconnection.
    command(["GENERATOR ON", "RECONNECT"])
  })
}

test "the switch stays open through a restart, and the refusal still holds" {
  with_meter("06:40:00", () => {
    command(["DISCONNECT", "GENERATOR ON"])
    restart(:power_cut)
    expect send("operator", "RECONNECT") == "ERR voltage_present"
  })
}

test "when a reconnection races the generator, its reply agrees with the switch" {
  with_meter("06:40:00", () => {
    command(["DISCONNECT"])
    log_in("customer")
    (reply, started) = simulate(only: [], () => {
      tasks.all(() => send("operator", "RECONNECT"), () => send("customer", "GENERATOR ON"))
    })

    expect started == "OK 0"
    is_connected = send("reader", "STATUS").contains("supply=connected")
    expect reply == if is_connected { "OK 0" } else { "ERR voltage_present" }
  })
}

// ## The timer

test "the supply comes back in the middle of a RUN, and the next quarter-hour has no flag" {
  with_meter("06:45:00", () => {
    command(["LOAD 1200 0", "RUN 300", "DISCONNECT 1500", "RUN 2400"])
    expect send("reader", "INTERVALS 1 10") == """
      OK 3
      interval number=1 start=2027-06-01T06:45:00Z end=2027-06-01T07:00:00Z tariff=off_peak import_wh=100 export_wh=0 flags=disconnected
      interval number=2 start=2027-06-01T07:00:00Z end=2027-06-01T07:15:00Z tariff=shoulder import_wh=0 export_wh=0 flags=disconnected
      interval number=3 start=2027-06-01T07:15:00Z end=2027-06-01T07:30:00Z tariff=shoulder import_wh=300 export_wh=0 flags=none
      """
    expect send("reader", "EVENTS 1 10") == """
      OK 2
      event number=1 at=2027-06-01T06:50:00Z interval=1 kind=disconnect by=utility
      event number=2 at=2027-06-01T07:15:00Z interval=3 kind=reconnect by=utility
      """
    expect causes() == [[1], [1], [], []]
  })
}

test "STATUS counts the timer down, and the supply is back as its last second ends" {
  with_meter("06:45:00", () => {
    command(["LOAD 0 0", "DISCONNECT 60", "RUN 59"])
    expect send("reader", "STATUS") == """
      OK 1
      meter clock=2027-06-01T06:45:59Z tariff=off_peak period=1 supply=disconnected customer_voltage=absent import_w=0 export_w=0 demand_w=0 peak_w=0 peak_at=none reconnect_in=1
      """

    command(["RUN 1"])
    expect send("reader", "STATUS") == """
      OK 1
      meter clock=2027-06-01T06:46:00Z tariff=off_peak period=1 supply=connected customer_voltage=present import_w=0 export_w=0 demand_w=0 peak_w=0 peak_at=none
      """
  })
}

test "the timer counts true seconds, whatever is done to the clock" {
  with_meter("06:45:00", () => {
    command(["DRIFT 10000", "LOAD 3600 0", "DISCONNECT 1000", "RUN 500"])
    set_clock("09:00:00")
    expect_supply("disconnected", 500)

    command(["RUN 600"])
    expect send("reader", "EVENTS 3 10")
      == "OK 1\nevent number=3 at=2027-06-01T09:08:25Z interval=2 kind=reconnect by=utility"
    expect send("reader", "TOTALS").contains("total tariff=shoulder import_wh=100 ")
    expect send("reader", "STATUS").contains(" demand_w=400 ")
  })
}

test "a timer ends on the same true second at any speed" {
  (speed, seconds) = each((1, 101), (7, 16), (3_600, 2))
  with_meter("06:40:00", speed, () => {
    command(["DISCONNECT 100"])
    wait(Duration.from_seconds(seconds))
    expect send("reader", "EVENTS 2 10")
      == "OK 1\nevent number=2 at=2027-06-01T06:41:40Z interval=1 kind=reconnect by=utility"
  })
}

test "a new timer replaces the old one, and its reconnection names a caller who has hung up" {
  with_meter("06:45:00", () => {
    command(["DISCONNECT 600", "RUN 100"])
    for request in ["LOGIN {night_token}", "DISCONNECT 50"] {
      expect send("night", request) == "OK 0"
    }

    scenarios.close("night")
    command(["RUN 900"])
    expect send("reader", "EVENTS 1 10") == """
      OK 2
      event number=1 at=2027-06-01T06:45:00Z interval=1 kind=disconnect by=utility
      event number=2 at=2027-06-01T06:47:30Z interval=1 kind=reconnect by=night%20shift
      """
  })
}

test "a plain DISCONNECT removes the timer, and so does RECONNECT" {
  with_meter("06:45:00", () => {
    command(["DISCONNECT 60", "DISCONNECT", "RUN 120"])
    expect_supply("disconnected", none)
    command(["DISCONNECT 60", "RUN 10", "RECONNECT"])
    expect_supply("connected", none)

    command(["RUN 120"])
    expect send("reader", "EVENTS 1 10") == """
      OK 2
      event number=1 at=2027-06-01T06:45:00Z interval=1 kind=disconnect by=utility
      event number=2 at=2027-06-01T06:47:10Z interval=1 kind=reconnect by=utility
      """
  })
}

test "a DISCONNECT with a bad time or no login leaves the timer alone" {
  with_meter("06:45:00", () => {
    command(["DISCONNECT 2678400"])
    for seconds in ["0", "-5", "1.5", "2678401", "60 60"] {
      expect send("operator", "DISCONNECT {seconds}") == "ERR bad_arguments"
    }

    expect send("stranger", "DISCONNECT 60") == "ERR login_required"
    expect_supply("disconnected", 2_678_400)
  })
}

test "a timer never closes the switch onto the generator, and outlasts a refused RECONNECT" {
  with_meter("06:45:00", () => {
    command(["LOAD 3600 0", "DISCONNECT 60", "GENERATOR ON", "RUN 120"])
    expect send("operator", "RECONNECT") == "ERR voltage_present"
    command(["GENERATOR OFF"])
    expect_supply("disconnected", 0)

    command(["RUN 1"])
    expect_supply("connected", none)
    expect audited_import() == 1
    expect send("reader", "EVENTS 2 10") == """
      OK 2
      event number=2 at=2027-06-01T06:47:00Z interval=1 kind=reconnect_refused by=utility
      event number=3 at=2027-06-01T06:47:00Z interval=1 kind=reconnect by=utility
      """
  })
}

test "a timer that runs out with the generator on waits, and logs nothing" {
  with_meter("06:45:00", () => {
    command(["GENERATOR ON", "DISCONNECT 10", "RUN 100"])
    expect_supply("disconnected", 0)
    expect send("reader", "EVENTS 1 10")
      == "OK 1\nevent number=1 at=2027-06-01T06:45:00Z interval=1 kind=disconnect by=utility"

    command(["GENERATOR OFF", "RUN 1"])
    expect send("reader", "EVENTS 2 10")
      == "OK 1\nevent number=2 at=2027-06-01T06:46:40Z interval=1 kind=reconnect by=utility"
  })
}

test "the timer goes on through a restart, and if it ends in an outage, waits for the power" {
  with_meter("06:45:00", () => {
    command(["LOAD 3600 0", "DISCONNECT 100", "RUN 30"])
    restart(:killed)
    expect_supply("disconnected", 69)
    command(["OUTAGE 200"])
    expect_supply("disconnected", 0)

    command(["RUN 1"])
    expect send("reader", "TOTALS").contains("total tariff=off_peak import_wh=1 ")
    expect send("reader", "EVENTS 3 10") == """
      OK 2
      event number=3 at=2027-06-01T06:48:51Z interval=1 kind=power_up seconds=201
      event number=4 at=2027-06-01T06:48:51Z interval=1 kind=reconnect by=utility
      """
  })
}

test "a timer that runs out while the server is down ends once the meter runs again" {
  with_meter("06:40:00", speed: 1, () => {
    command(["DISCONNECT 100"])
    restart(:power_cut, speed: 1, while_down: () => wait(10m))
    wait(2s)
    expect send("reader", "EVENTS 3 10") == """
      OK 2
      event number=3 at=2027-06-01T06:50:00Z interval=2 kind=power_up seconds=600
      event number=4 at=2027-06-01T06:50:00Z interval=2 kind=reconnect by=utility
      """
  })
}

test "whatever fails, a timer runs out once, and on time" {
  with_meter("06:45:00", () => {
    due = time_of(send("reader", "SITE"), "site", "time") + 100s
    command(["LOAD 3600 0", "DISCONNECT 100"])
    _ = simulate(() => send("operator", "RUN 150"))
    restart(:killed)

    // If the RUN was lost, only the restarts have used any of the time.
    left = (due - time_of(send("auditor", "SITE"), "site", "time")).seconds()
    if left > 0 {
      expect_supply("disconnected", left)
      command(["RUN {left + 50}"])
    }

    expect_supply("connected", none)
    expect audited_import() == 50 and count_logged("reconnect ") == 1
    expect send("auditor", "EVENTS 1 10").contains("T06:46:40Z interval=1 kind=reconnect ")
  })
}

test "a plain DISCONNECT that races the end of a timer always leaves the supply off" {
  with_meter("06:45:00", () => {
    command(["DISCONNECT 60"])
    log_in("other")
    replies = simulate(only: [], () => {
      tasks.all(() => send("operator", "RUN 60"), () => send("other", "DISCONNECT"))
    })

    expect replies == ("OK 0", "OK 0")
    command(["RUN 60"])
    expect_supply("disconnected", none)
    expect count_logged("disconnect ") == count_logged("reconnect ") + 1
  })
}
