// Intervals, totals and demand, through corrections of the clock and outages.
import server/scenarios
import ./helpers { command, numbers_of, send, set_clock, with_meter }

with scenarios

test "imports and exports show in the intervals and in the totals" {
  with_meter("06:40:00", () => {
    command(["LOAD 1200 0", "RUN 600", "LOAD 300 3900", "RUN 660"])
    expect send("reader", "INTERVALS 1 10") == """
      OK 2
      interval number=1 start=2027-06-01T06:40:00Z end=2027-06-01T06:45:00Z tariff=off_peak import_wh=100 export_wh=0 flags=partial
      interval number=2 start=2027-06-01T06:45:00Z end=2027-06-01T07:00:00Z tariff=off_peak import_wh=100 export_wh=600 flags=none
      """
    expect send("reader", "TOTALS") == """
      OK 4
      total tariff=off_peak import_wh=200 export_wh=600
      total tariff=shoulder import_wh=0 export_wh=60
      total tariff=peak import_wh=0 export_wh=0
      open number=3 start=2027-06-01T07:00:00Z end=2027-06-01T07:01:00Z tariff=shoulder import_wh=0 export_wh=60 flags=partial
      """
  })
}

test "a clock that has run fast is set back, and the intervals still add up" {
  with_meter("06:40:00", () => {
    command(["DRIFT 10000", "LOAD 3600 0", "RUN 500"])
    expect send("reader", "SITE")
      == "OK 1\nsite time=2027-06-01T06:48:20Z drift_ppm=10000 use_w=3600 solar_w=0 generator=off"
    expect send("operator", "SETCLOCK 2027-06-01T06:48:20Z")
      == "OK 1\nclock was=2027-06-01T06:48:25Z now=2027-06-01T06:48:20Z"

    command(["DRIFT 0", "RUN 700"])
    expect send("reader", "INTERVALS 1 10") == """
      OK 3
      interval number=1 start=2027-06-01T06:40:00Z end=2027-06-01T06:45:00Z tariff=off_peak import_wh=297 export_wh=0 flags=partial
      interval number=2 start=2027-06-01T06:45:00Z end=2027-06-01T06:48:25Z tariff=off_peak import_wh=203 export_wh=0 flags=partial,clock_back
      interval number=3 start=2027-06-01T06:48:20Z end=2027-06-01T07:00:00Z tariff=off_peak import_wh=700 export_wh=0 flags=partial,clock_back,repeated
      """
    expect send("reader", "TOTALS").contains("total tariff=off_peak import_wh=1200 export_wh=0")
  })
}

test "a range of times has both passes of a quarter-hour that was repeated" {
  with_meter("06:40:00", () => {
    command(["LOAD 400 0", "RUN 2100"])
    set_clock("06:45:00")
    command(["LOAD 800 0", "RUN 1800"])
    expect send("reader", "RANGE 2027-06-01T07:00:00Z 2027-06-01T07:15:00Z") == """
      OK 2
      interval number=3 start=2027-06-01T07:00:00Z end=2027-06-01T07:15:00Z tariff=shoulder import_wh=100 export_wh=0 flags=none
      interval number=5 start=2027-06-01T07:00:00Z end=2027-06-01T07:15:00Z tariff=shoulder import_wh=200 export_wh=0 flags=repeated
      """
    expect send("reader", "RANGE 2027-06-01T07:00:00Z 2027-06-01T07:15:00Z 5") == "OK 0"
    expect send("reader", "RANGE 2027-06-01T07:00:00Z 2027-06-01T07:15:00Z 6")
      == "ERR no_such_interval"
  })
}

test "after the clock is set back, the next page of RANGE misses an interval that INTERVALS has" {
  with_meter("06:45:00", () => {
    range = "RANGE 2027-06-01T06:00:00Z 2027-06-01T08:00:00Z"
    command(["LOAD 400 0", "RUN 1800"])
    expect numbers_of(send("reader", range), "interval", "number") == [1, 2]

    set_clock("06:45:00")
    command(["RUN 900"])
    expect send("reader", "{range} 2") == "OK 0"
    expect send("reader", "INTERVALS 3 10") == """
      OK 1
      interval number=3 start=2027-06-01T06:45:00Z end=2027-06-01T07:00:00Z tariff=off_peak import_wh=100 export_wh=0 flags=clock_back,repeated
      """
  })
}

test "an outage flags each interval that it touches, and leaves no gap" {
  with_meter("06:40:00", () => {
    command(["LOAD 3600 0", "RUN 1100", "OUTAGE 1100", "RUN 1700"])
    expect send("reader", "INTERVALS 2 10") == """
      OK 4
      interval number=2 start=2027-06-01T06:45:00Z end=2027-06-01T07:00:00Z tariff=off_peak import_wh=800 export_wh=0 flags=outage
      interval number=3 start=2027-06-01T07:00:00Z end=2027-06-01T07:15:00Z tariff=shoulder import_wh=0 export_wh=0 flags=outage
      interval number=4 start=2027-06-01T07:15:00Z end=2027-06-01T07:30:00Z tariff=shoulder import_wh=800 export_wh=0 flags=outage
      interval number=5 start=2027-06-01T07:30:00Z end=2027-06-01T07:45:00Z tariff=shoulder import_wh=900 export_wh=0 flags=none
      """
  })
}

test "during an outage, STATUS shows the voltage and the power that the grid would give" {
  with_meter("06:45:00", () => {
    command(["LOAD 1200 0", "OUTAGE 100"])
    expect send("reader", "STATUS") == """
      OK 1
      meter clock=2027-06-01T06:46:40Z tariff=off_peak period=1 supply=connected customer_voltage=present import_w=1200 export_w=0 demand_w=0 peak_w=0 peak_at=none
      """
  })
}

test "the peak outlasts an outage, which empties the window" {
  with_meter("06:40:00", () => {
    expect send("reader", "STATUS").ends_with("demand_w=0 peak_w=0 peak_at=none")
    command(["LOAD 6000 0", "RUN 600", "OUTAGE 900", "LOAD 900 0", "RUN 100", "LOAD 200 700"])
    expect send("reader", "STATUS") == """
      OK 1
      meter clock=2027-06-01T07:06:40Z tariff=shoulder period=1 supply=connected customer_voltage=present import_w=0 export_w=500 demand_w=100 peak_w=4000 peak_at=2027-06-01T06:50:00Z
      """
  })
}
