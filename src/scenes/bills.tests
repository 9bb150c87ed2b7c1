// Closing a billing period.
import tasks
import server/scenarios
import ./helpers { command, flags_of, log_in, number_of, send, with_meter }

with scenarios

test "closing a period splits the interval, and the next period starts with no peak" {
  with_meter("06:40:00", () => {
    command(["LOAD 3600 0", "RUN 1260"])
    first_bill = send("operator", "CLOSE 1")
    expect first_bill == """
      OK 4
      bill period=1 start=2027-06-01T06:40:00Z end=2027-06-01T07:01:00Z first_interval=1 intervals=3 peak_w=3600 peak_at=2027-06-01T06:55:00Z
      usage tariff=off_peak import_wh=1200 export_wh=0
      usage tariff=shoulder import_wh=60 export_wh=0
      usage tariff=peak import_wh=0 export_wh=0
      """

    command(["LOAD 900 0", "RUN 440", "LOAD 0 900", "RUN 400"])
    expect send("operator", "CLOSE 2") == """
      OK 4
      bill period=2 start=2027-06-01T07:01:00Z end=2027-06-01T07:15:00Z first_interval=4 intervals=1 peak_w=440 peak_at=2027-06-01T07:08:20Z
      usage tariff=off_peak import_wh=0 export_wh=0
      usage tariff=shoulder import_wh=110 export_wh=100
      usage tariff=peak import_wh=0 export_wh=0
      """
    expect send("reader", "BILL 1") == first_bill

    // The second period ended on a quarter-hour, so it cut nothing.
    command(["RUN 900"])
    expect flags_of("INTERVALS 3 9") == ["partial,billing", "partial,billing", "none"]
  })
}

test "a period that's closed straight after a correction still flags the quarter-hour it cuts" {
  with_meter("06:40:00", () => {
    command(["RUN 600"])
    for request in ["SETCLOCK 2027-06-01T06:50:02Z", "CLOSE 1", "RUN 600"] {
      expect send("operator", request).starts_with("OK ")
    }

    expect flags_of("INTERVALS 2 9") == ["partial,clock_forward", "partial,clock_forward,billing"]
  })
}

test "a close in the middle of a load halves its peak on both bills" {
  with_meter("06:45:00", () => {
    command(["LOAD 8000 0", "RUN 450"])
    first = send("operator", "CLOSE 1")
    command(["RUN 450"])
    second = send("operator", "CLOSE 2")
    expect "{first.lines()[1]}\n{second.lines()[1]}" == """
      bill period=1 start=2027-06-01T06:45:00Z end=2027-06-01T06:52:30Z first_interval=1 intervals=1 peak_w=4000 peak_at=2027-06-01T06:52:30Z
      bill period=2 start=2027-06-01T06:52:30Z end=2027-06-01T07:00:00Z first_interval=2 intervals=1 peak_w=4000 peak_at=2027-06-01T07:00:00Z
      """
    for bill in [first, second] {
      expect bill.contains("usage tariff=off_peak import_wh=1000 ")
    }
  })
}

test "a period in which no time passes has an empty bill, and its close flags nothing" {
  with_meter("06:45:00", () => {
    for period in 1..=2 {
      expect send("operator", "CLOSE {period}") == """
        OK 4
        bill period={period} start=2027-06-01T06:45:00Z end=2027-06-01T06:45:00Z first_interval=1 intervals=0 peak_w=0 peak_at=none
        usage tariff=off_peak import_wh=0 export_wh=0
        usage tariff=shoulder import_wh=0 export_wh=0
        usage tariff=peak import_wh=0 export_wh=0
        """
    }

    totals = send("reader", "TOTALS")
    expect number_of(totals, "open", "number") == 1 and totals.ends_with(" flags=partial")
    expect send("reader", "WHY 1") == "OK 0"
  })
}

test "callers that close the same period at once, or again, all get the one bill" {
  with_meter("06:40:00", () => {
    command(["LOAD 3600 0", "RUN 100"])
    for i in 0..3 { log_in("collector-{i}") }
    bills = simulate(only: [], () => tasks.map_index(3, i => send("collector-{i}", "CLOSE 1")))
    expect bills[0].contains("import_wh=100") and bills.all(bill => bill == bills[0])

    command(["RUN 100"])
    expect send("operator", "CLOSE 1") == bills[0]
    expect send("operator", "CLOSE 3") == "ERR no_such_period"
    expect send("reader", "BILL 2") == "ERR no_such_period"
    expect send("reader", "STATUS").contains(" period=2 ")
  })
}
