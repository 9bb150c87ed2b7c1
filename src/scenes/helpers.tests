// What the scenes share. A scene runs the real main on a simulated network, disk and clock.
//
// Each connection has a name, and stays open from one request to the next. "operator" is the one
// that's logged in.
import time
import server/scenarios
import ../main
import ../pace { Speed }

pub const token = "0123456789abcdef"
pub const night_token = "abcdef0123456789"

// ## Starting and stopping

// Runs a scene on a new meter, whose life begins at that time of day on 1 June 2027.
pub fn with_meter(time_of_day: Str, speed: Speed = 0, scene: fn()) {
  with_no_meter(() => {
    start(speed, on_first_day(time_of_day))
    log_in("operator")
    scene()
  })
}

// Runs a scene that makes the first start itself.
pub fn with_no_meter(scene: fn()) {
  tokens = "TOKENS=utility:{token},night shift:{night_token}"
  scenarios.run(main.main, autostart: false, settings: [tokens], scene)
}

// Starts the server, after a clean stop if it's running. `more` has any other flags and variables.
pub fn start(speed: Speed = 0, begins: Str = "2027-06-01T06:45:00Z", more: [Text] = []) {
  flags: List<Text> = ["--listen", "127.0.0.1:8090", "--speed", "{speed}", "--start", begins]
  scenarios.start(flags + more)
}

pub type Stop = clean | killed | power_cut

pub fn stop(how: Stop) {
  match how {
    :clean => scenarios.send_sigterm()
    :killed => scenarios.kill()
    :power_cut => scenarios.power_loss()
  }
}

// Stops the server, starts it again at that speed, and logs "operator" back in.
pub fn restart(how: Stop, speed: Speed = 0, more: [Text] = [], while_down: fn() = do_nothing) {
  stop(how)
  scenarios.close("operator")
  while_down()
  start(speed, more: more)
  log_in("operator")
}

pub fn do_nothing() {}

// Tries to start the server while another program has its port.
pub fn fail_to_start(speed: Speed) {
  scenarios.listen_at("squatter", 8090)
  tried = scenarios.run_command("--listen 127.0.0.1:8090 --speed {speed}")
  expect tried.exit_code == 1 and tried.stderr.contains("already in use")
  scenarios.close("squatter")
}

fn on_first_day(time_of_day: Str) -> Text { "2027-06-01T{time_of_day}Z" }

// ## Sending requests

// Returns the reply, which is empty if there wasn't one.
pub fn send(connection: Str, request: Str) -> Text {
  scenarios.write_bytes(connection, "{request}\n", 10s).bytes().utf8_lossy().trim_end()
}

pub fn log_in(connection: Str) { expect send(connection, "LOGIN {token}") == "OK 0" }

// Sends commands whose replies have no records.
pub fn command(requests: [Str]) {
  for request in requests { expect send("operator", request) == "OK 0" }
}

// Sets the meter's clock to that time of day on 1 June 2027.
pub fn set_clock(to: Str) {
  expect send("operator", "SETCLOCK {on_first_day(to)}").starts_with("OK 1")
}

// In this order, each one changes something.
pub const every_command: List<Text> = [
  "LOAD 500 0",
  "DRIFT 0",
  "RUN 100",
  "OUTAGE 100",
  "SETCLOCK 2027-06-01T06:00:00Z",
  "DISCONNECT",
  "RECONNECT",
  "DISCONNECT 50",
  "GENERATOR ON",
  "GENERATOR OFF",
  "LOAD AUTO",
  "CLOSE 1",
]

// These show all that a reader can see of a meter that has closed at most one period.
pub const every_query: List<Text> = [
  "STATUS", "TOTALS", "SITE", "INTERVALS 1 1000", "BILL 1", "EVENTS 1 1000", "WHY 1",
]

// ## Reading replies

// Returns a field, such as "import_wh", of each of the reply's records of that kind.
fn fields_of(reply: Str, kind: Str, name: Str) -> List<Text> {
  reply.lines().filter(line => line.starts_with("{kind} ")).map(record => {
    word = record.words().first_where(word => word.starts_with("{name}=")) else panic("no field")
    "{word.trim_prefix("{name}=")}"
  })
}

// The same, for a field that's a number.
pub fn numbers_of(reply: Str, kind: Str, name: Str) -> List<Int> {
  fields_of(reply, kind, name).map(value => value.to_int() else panic("not a number"))
}

// Returns a number from the reply's only record of that kind.
pub fn number_of(reply: Str, kind: Str, name: Str) -> Int {
  [number] = numbers_of(reply, kind, name) else panic("not just one such record")
  number
}

// Returns a time from the reply's only record of that kind.
pub fn time_of(reply: Str, kind: Str, name: Str) -> Moment {
  [value] = fields_of(reply, kind, name) else panic("not just one such record")
  time.parse(value) else panic("not a time")
}

// ## Asking about the meter

// Returns the flags of each interval in the reply.
pub fn flags_of(request: Str) -> List<Text> {
  fields_of(send("auditor", request), "interval", "flags")
}

// Checks that the intervals add up to the totals, and returns the total import. A command that got
// no reply may still be saved between two reads, so this asks for just the intervals that the
// totals were read with.
pub fn audited_import() -> Int {
  totals = send("auditor", "TOTALS")
  count = number_of(totals, "open", "number") - 1
  finished = if count > 0 { send("auditor", "INTERVALS 1 {count}") } else { "" }
  for name in ["import_wh", "export_wh"] {
    expect numbers_of(finished, "interval", name).sum() + number_of(totals, "open", name)
      == numbers_of(totals, "total", name).sum()
  }

  numbers_of(totals, "total", "import_wh").sum()
}

// Checks the switch, and the seconds that STATUS says are left on the timer.
pub fn expect_supply(supply: Str, left: Int?) {
  status = send("auditor", "STATUS")
  expect status.contains(" supply={supply} ")
  match left {
    some(seconds) => expect status.ends_with(" reconnect_in={seconds}")
    none => expect not status.contains("reconnect_in")
  }
}

pub fn seconds_left() -> Int {
  number_of(send("operator", "STATUS"), "meter", "reconnect_in")
}

// Returns the numbers of the events in the reply.
pub fn event_numbers(request: Str) -> List<Int> {
  reply = send("auditor", request)
  expect reply.starts_with("OK ")
  numbers_of(reply, "event", "number")
}

// Returns what WHY gives for each interval, up to the open one.
pub fn causes() -> List<List<Int>> {
  open = number_of(send("auditor", "TOTALS"), "open", "number")
  expect send("auditor", "WHY {open + 1}") == "ERR no_such_interval"
  List.filled_by(open, i => event_numbers("WHY {i + 1}"))
}

// Counts the events whose kind and further fields begin like this.
pub fn count_logged(kind: Str) -> Int { send("auditor", "EVENTS 1 1000").count(" kind={kind}") }

// Returns the seconds of each outage that has ended.
pub fn outages() -> List<Int> {
  ends = send("operator", "EVENTS 1 1000").lines().filter(line => line.contains(" kind=power_up "))
  ends.map(line => number_of(line, "event", "seconds"))
}

// ## Real time

pub type Stall =
  | full_disk   // The server runs, but can't save.
  | suspension  // None of its sleeps end, so the next command is the first to wake it.
  | freeze      // It doesn't run at all, and then its sleeps end.

// Keeps the meter from running while that much time passes on both of the machine's clocks.
pub fn stall(cause: Stall, length: Duration) {
  match cause {
    :full_disk => {
      scenarios.set_disk_fault(:full)
      scenarios.wait(length)
      scenarios.set_disk_fault(:ok)
    }
    :suspension => {
      scenarios.main_host().set_clock_speed(100 * (length / 1ms))
      scenarios.wait(1ms)
      scenarios.main_host().set_clock_speed(100)
    }
    :freeze => {
      scenarios.main_host().pause(length)
      scenarios.wait(length)
    }
  }
}

// Waits until just after the next real second has begun.
pub fn wait_for_next_second() {
  scenarios.wait(1_010ms - Duration.from_ms(Clock.now().ms() % 1_000))
}
