// A clock that runs fast or slow, and so ticks twice in some true seconds, or not at all.
import server/scenarios
import ./helpers { command, number_of, numbers_of, send, set_clock, with_meter }

with scenarios

// Starts a meter on a quarter-hour, with its clock half a second from a tick. At 1% fast, that
// ticks twice in the 50th second. At 1% slow, it doesn't tick in the 51st.
fn with_drift(ppm: Int, scene: fn()) {
  with_meter("06:45:00", () => {
    command(["DRIFT {ppm}"])
    scene()
  })
}

test "drift changes neither the energy nor the peak" {
  (ppm, shown) = each((10_000, "06:58:28"), (-10_000, "06:58:12"))
  with_drift(ppm, () => {
    command(["LOAD 9000 0", "RUN 800"])
    expect send("reader", "TOTALS").contains("total tariff=off_peak import_wh=2000 ")
    status = send("reader", "STATUS")
    expect status.contains(" clock=2027-06-01T{shown}Z ")
    expect status.ends_with(" demand_w=8000 peak_w=8000 peak_at=2027-06-01T{shown}Z")
  })
}

test "over a month, drift only moves energy between the tariffs" {
  (ppm, watt_hours) = each(
    (25, [270_013, 329_991, 119_996]),
    (10_000, [267_574, 333_615, 118_811]),
    (-10_000, [265_454, 333_334, 121_212]),
  )
  (load, field, peak) = each(("1000 0", "import_wh", 1_000), ("0 1000", "export_wh", 0))
  with_drift(ppm, () => {
    command(["LOAD {load}", "RUN 2592000"])
    totals = send("reader", "TOTALS")
    expect numbers_of(totals, "total", field) == watt_hours
    expect numbers_of(totals, "total", field).sum() == 720_000
    expect send("reader", "STATUS").contains(" peak_w={peak} ")
  })
}

test "a quarter-hour of a drifting clock holds more or fewer seconds, and isn't flagged" {
  (ppm, first, rest, peak_at) = each((10_000, 891, 109, "07:00:09"), (-10_000, 909, 91, "06:59:51"))
  with_drift(ppm, () => {
    command(["LOAD 3600 0", "RUN 1000"])
    expect send("reader", "INTERVALS 1 10") == """
      OK 1
      interval number=1 start=2027-06-01T06:45:00Z end=2027-06-01T07:00:00Z tariff=off_peak import_wh={first} export_wh=0 flags=none
      """
    expect number_of(send("reader", "TOTALS"), "open", "import_wh") == rest
    expect send("reader", "STATUS").ends_with(" peak_w=3600 peak_at=2027-06-01T{peak_at}Z")
  })
}

test "a second in which the clock ticks twice belongs to the tariff that it began in" {
  with_drift(10_000, () => {
    command(["LOAD 0 0", "RUN 49"])
    set_clock("06:59:59")
    command(["LOAD 7200 0", "RUN 1"])
    expect send("reader", "INTERVALS 2 10") == """
      OK 1
      interval number=2 start=2027-06-01T06:59:59Z end=2027-06-01T07:00:00Z tariff=off_peak import_wh=2 export_wh=0 flags=partial,clock_forward
      """
    expect send("reader", "TOTALS") == """
      OK 4
      total tariff=off_peak import_wh=2 export_wh=0
      total tariff=shoulder import_wh=0 export_wh=0
      total tariff=peak import_wh=0 export_wh=0
      open number=3 start=2027-06-01T07:00:00Z end=2027-06-01T07:00:01Z tariff=shoulder import_wh=0 export_wh=0 flags=partial
      """
  })
}

test "an interval is flagged if its first second had no supply, though the clock didn't tick in it" {
  (requests, flag) = each(
    ("OUTAGE 2", "outage"),
    ("OUTAGE 1,OUTAGE 1", "outage"),
    ("DISCONNECT,RUN 2,RECONNECT", "disconnected"),
  )
  with_drift(-10_000, () => {
    command(["LOAD 3600 0", "RUN 49"])
    set_clock("06:59:59")
    command(requests.split(',').list())
    command(["RUN 1000"])
    expect send("reader", "INTERVALS 3 10") == """
      OK 1
      interval number=3 start=2027-06-01T07:00:00Z end=2027-06-01T07:15:00Z tariff=shoulder import_wh=909 export_wh=0 flags={flag}
      """
  })
}

// Leaves a watt-hour in an interval that opened at 07:00, and in which the clock hasn't ticked yet.
fn with_energy_before_a_tick(scene: fn()) {
  with_drift(-10_000, () => {
    command(["LOAD 3600 0", "RUN 50"])
    set_clock("07:00:00")
    command(["RUN 1"])
    scene()
  })
}

test "a close records an interval that has energy but no clock time, and flags both sides" {
  with_energy_before_a_tick(() => {
    expect send("operator", "CLOSE 1") == """
      OK 4
      bill period=1 start=2027-06-01T06:45:00Z end=2027-06-01T07:00:00Z first_interval=1 intervals=2 peak_w=204 peak_at=2027-06-01T07:00:00Z
      usage tariff=off_peak import_wh=50 export_wh=0
      usage tariff=shoulder import_wh=1 export_wh=0
      usage tariff=peak import_wh=0 export_wh=0
      """
    expect send("reader", "INTERVALS 2 10") == """
      OK 1
      interval number=2 start=2027-06-01T07:00:00Z end=2027-06-01T07:00:00Z tariff=shoulder import_wh=1 export_wh=0 flags=partial,clock_forward,billing
      """
    expect send("reader", "TOTALS").lines().last() == """
      open number=3 start=2027-06-01T07:00:00Z end=2027-06-01T07:00:00Z tariff=shoulder import_wh=0 export_wh=0 flags=partial,billing
      """
  })
}

test "a correction records an interval that has energy but no clock time, under its own tariff" {
  with_energy_before_a_tick(() => {
    set_clock("17:00:00")
    expect send("reader", "RANGE 2027-06-01T07:00:00Z 2027-06-01T07:15:00Z") == """
      OK 1
      interval number=2 start=2027-06-01T07:00:00Z end=2027-06-01T07:00:00Z tariff=shoulder import_wh=1 export_wh=0 flags=partial,clock_forward
      """
    expect send("reader", "TOTALS").contains("total tariff=peak import_wh=0 ")
  })
}
