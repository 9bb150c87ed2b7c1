// What the scenes share. A scene runs the real main on a simulated network, disk and clock.
//
// Each connection has a name, and stays open from one request to the next. "operator" is the one
// that's logged in.
import server/scenarios
import ../main
import ../pace { Speed }

pub const token = "0123456789abcdef"
pub const night_token = "abcdef0123456789"

// ## Starting and stopping

// Runs a scene on a new meter, whose life begins at that time of day on 1 June 2027.
pub fn with_meter(time_of_day: Str, speed: Speed = 0, scene: fn()) {
  with_no_meter(() => {
    start(speed, on_first_day(time_of_day))
    log_in("operator")
    scene()
  })
}

// Runs a scene that makes the first start itself.
pub fn with_no_meter(scene: fn()) {
  tokens = "TOKENS=utility:{token},night shift:{night_token}"
  scenarios.run(main.main, autostart: false, settings: [tokens], scene)
}

// Starts the server, after a clean stop if it's running. `more` has any other flags and variables.
pub fn start(speed: Speed = 0, begins: Str = "2027-06-01T06:45:00Z", more: [Text] = []) {
  flags: List<Text> = ["--listen", "127.0.0.1:8090", "--speed", "{speed}", "--start", begins]
  scenarios.start(flags + more)
}

pub type Stop = clean | killed | power_cut

pub fn stop(how: Stop) {
  match how {
    :clean => scenarios.send_sigterm()
    :killed => scenarios.kill()
    :power_cut => scenarios.power_loss()
  }
}

// Stops the server, starts it again at that speed, and logs "operator" back in.
pub fn restart(how: Stop, speed: Speed = 0, more: [Text] = [], while_down: fn() = do_nothing) {
  stop(how)
  scenarios.close("operator")
  while_down()
  start(speed, more: more)
  log_in("operator")
}

pub fn do_nothing() {}

fn on_first_day(time_of_day: Str) -> Text { "2027-06-01T{time_of_day}Z" }

// ## Sending requests

// Returns the reply, which is empty if there wasn't one.
pub fn send(connection: Str, request: Str) -> Text {
  scenarios.write_bytes(connection, "{request}\n", 10s).bytes().utf8_lossy().trim_end()
}

pub fn log_in(connection: Str) { expect send(connection, "LOGIN {token}") == "OK 0" }

// Sends commands whose replies have no records.
pub fn command(requests: [Str]) {
  for request in requests { expect send("operator", request) == "OK 0" }
}

// Sets the meter's clock to that time of day on 1 June 2027.
pub fn set_clock(to: Str) {
  expect send("operator", "SETCLOCK {on_first_day(to)}").starts_with("OK 1")
}
