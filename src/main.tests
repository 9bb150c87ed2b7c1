// The server's settings. The other scenes are in scenes/, by subject.
import server/scenarios
import ./household
import ./scenes/helpers { command, log_in, restart, send, start, token, with_no_meter }

with scenarios

test "without TOKENS, nobody can log in" {
  scenarios.run(main, settings: ["--listen", "127.0.0.1:8090"], () => {
    expect send("operator", "LOGIN {token}") == "ERR bad_token"
    expect send("reader", "TOTALS").starts_with("OK 4")
  })
}

// Runs for a day, and checks each hour that the load is that of the seed's household. One reading
// wouldn't do, since households often agree.
fn expect_household(seed: Int, from: Time) {
  connection = "operator-{from}"
  log_in(connection)
  for at in from..from + clock.day by clock.hour {
    load = household.load_at(seed, at)
    expect send(connection, "SITE")
      .contains("time={clock.format(at)} drift_ppm=25 use_w={load.use} solar_w={load.solar} ")
    expect send(connection, "RUN 3600") == "OK 0"
  }
}

test "a new meter gets the household of its seed, and an old one ignores --seed and --start" {
  (seed, midsummer) = (each(7, 8), 1_813_536_000)
  with_no_meter(() => {
    start(begins: clock.format(midsummer), more: ["--seed", "{seed}"])
    expect_household(seed, midsummer)
    start(begins: clock.format(0), more: ["--seed", "1"])
    expect_household(seed, midsummer + clock.day + 1)
  })
}

test "each --data folder holds a meter of its own" {
  with_no_meter(() => {
    start(more: ["--data", "one"])
    log_in("operator")
    command(["RUN 60"])

    restart(:clean, more: ["--data", "two"])
    expect send("operator", "SITE").contains(" time=2027-06-01T06:45:00Z ")
    expect send("operator", "EVENTS 1 10") == "OK 0"

    restart(:clean, more: ["--data", "one"])
    expect send("operator", "SITE").contains(" time=2027-06-01T06:46:01Z ")
  })
}

test "a --start that the clock can't be set to, or a --speed above 3600, is a bad setting" {
  flag = each("--start 1969-12-31T23:59:59Z", "--start 3000-01-01T00:00:00Z", "--speed 3601")
  with_no_meter(() => {
    expect scenarios.run_command("--listen 127.0.0.1:8090 {flag}").exit_code == 2
  })
}
