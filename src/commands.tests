// Compares the meter's replies with those of a slow model, which logs every second and works each
// answer out from the log. The model calls none of the meter's code, and only shares its household.
import time
import ./household { Load }
import ./protocol
import ./queries

// It's ten minutes before the peak tariff starts, and the steps stay within hours of it.
const origin = 1_811_868_600
const seed = 5

type Span = Int where 1 <= it <= 1_000
type Power = Int where 0 <= it <= 100_000
type Shift = Int where -2_000 <= it <= 2_000
type Ppm = Int where -10_000 <= it <= 10_000

type Step =
  | run(seconds: Span, use: Power, solar: Power)
  | run_household(Span)
  | run_to_quarter_hour
  | outage(Span)
  | shift_clock(Shift)
  | drift(Ppm)
  | close_period
  | close_again
  | disconnect
  | reconnect
  | generator(Bool)
  | read_everything

// `imported` and `exported` are all the joules so far.
data Second { at: Int, piece: Int, period: Int, imported: Int, exported: Int }

data Model {
  now: Int = origin,
  true_time: Int = origin,
  drift: Int = 25,
  microseconds: Int = 500_000,  // how long the meter's clock has run, from half a second
  load: Load? = none,
  log: List<Second> = [],
  marks: Set<(Int, Text)> = Set(),  // a flag, and the position of the second that earned it
  piece: Int = 0,                   // It changes whenever an interval has to end.
  period: Int = 1,
  period_began: Int = origin,
  billed_intervals: Int = 0,
  bills: List<List<Text>> = [],
  is_connected: Bool = true,
  is_generator_on: Bool = false,
}

fn stamp(at: Int) -> Text { time.format(Moment.from_seconds(at)).replace(".000", "") }

fn tariff_name(at: Int) -> Str {
  hour = at / 3_600 % 24
  if hour >= 22 or hour < 7 { "off_peak" } else if 17 <= hour < 21 { "peak" } else { "shoulder" }
}

// The joules that were imported and exported in the first `count` seconds.
fn Model.joules(self, count: Int) -> (Int, Int) {
  if count == 0 { (0, 0) } else { (@log[count - 1].imported, @log[count - 1].exported) }
}

fn Model.watt_hours(self, from: Int, to: Int) -> (Int, Int) {
  (before, after) = (@joules(from), @joules(to))
  (after.0 / 3_600 - before.0 / 3_600, after.1 / 3_600 - before.1 / 3_600)
}

fn Model.is_mid_interval(self) -> Bool { @log.last()?.piece == @piece }

fn Model.mark(edit self, flag: Str) {
  @marks.add((if @is_mid_interval() { @log.size - 1 } else { @log.size }, "{flag}"))
}

fn Model.split(edit self, flag: Str) {
  @mark(flag)
  @piece += 1
  @mark(flag)
}

fn Model.load_now(self) -> Load { @load else household.load_at(seed, @true_time) }

fn Model.flow(self) -> Int {
  load = @load_now()
  if @is_connected { load.use - load.solar } else { 0 }
}

// In each true second the meter counts one of its own, or with drift, sometimes two or none.
fn Model.pass(edit self, seconds: Int, is_outage: Bool) {
  if is_outage { @mark("outage") }
  for _ in 0..seconds {
    @microseconds += 1_000_000 + @drift
    while @log.size < @microseconds / 1_000_000 { @count_second(is_outage) }
    @true_time += 1
  }
}

fn Model.count_second(edit self, is_outage: Bool) {
  if is_outage { @mark("outage") }
  if not @is_connected { @mark("disconnected") }
  flow = if is_outage { 0 } else { @flow() }
  (imported, exported) = @joules(@log.size)
  @log.push(Second {
    at: @now,
    piece: @piece,
    period: @period,
    imported: imported + max(flow, 0),
    exported: exported + max(-flow, 0),
  })

  @now += 1
  if @now % 900 == 0 { @piece += 1 }
}

// The lines for the finished intervals, and then for the open one.
fn Model.intervals(self) -> List<Text> {
  var lines = List<Text>(), seen = Set<Int>(), from = 0
  for seconds in @log.chunks_by(second => second.piece) {
    kind = if seconds[0].piece == @piece { "open" } else { "interval" }
    is_repeated = seconds.any(second => seen.has(second.at))
    lines.push("{kind} number={lines.size + 1} {@fields(from, seconds.size, is_repeated)}")
    for second in seconds { seen.add(second.at) }
    from += seconds.size
  }

  if not @is_mid_interval() {
    lines.push("open number={lines.size + 1} {@fields(from, 0, false)}")
  }

  lines
}

// Describes the interval that has `size` seconds of the log, from position `from` on.
fn Model.fields(self, from: Int, size: Int, is_repeated: Bool) -> Text {
  var flags = List<Str>()
  for flag in [
    "partial", "outage", "disconnected", "clock_forward", "clock_back", "repeated", "billing",
  ] {
    applies = match flag {
      "partial" => size != 900
      "repeated" => is_repeated
      else => @marks.any(((at, name)) => name == flag and from <= at < from + max(size, 1))
    }

    if applies { flags.push(flag) }
  }

  if flags.is_empty() { flags.push("none") }
  start = @log.get(from)?.at else @now
  (imported, exported) = @watt_hours(from, from + size)
  "start={stamp(start)} end={stamp(start + size)} tariff={tariff_name(start)} "
    + "import_wh={imported} export_wh={exported} flags={flags.join(",")}"
}

// A line for each tariff, with the energy in the log from position `from` on.
fn Model.totals(self, kind: Str, from: Int) -> List<Text> {
  ["off_peak", "shoulder", "peak"].map(tariff => {
    var imported = 0, exported = 0
    for position in from..@log.size {
      if tariff_name(@log[position].at) != tariff { continue }
      gained = @watt_hours(position, position + 1)
      imported += gained.0
      exported += gained.1
    }

    "{kind} tariff={tariff} import_wh={imported} export_wh={exported}"
  })
}

fn Model.period_start(self) -> Int { @log.partition_point(second => second.period < @period) }

fn Model.peak(self) -> Text {
  from = @period_start()
  var highest = 0, at = "none"
  for to in from + 1..=@log.size {
    joules = @joules(to).0 - @joules(max(to - 900, from)).0
    if joules > highest {
      highest = joules
      at = stamp(@log[to - 1].at + 1)
    }
  }

  "peak_w={highest / 900} peak_at={at}"
}

fn Model.status(self) -> Text {
  window = @joules(@log.size).0 - @joules(max(@log.size - 900, @period_start())).0
  supply = if @is_connected { "connected" } else { "disconnected" }
  voltage = if @is_connected or @is_generator_on { "present" } else { "absent" }
  "meter clock={stamp(@now)} tariff={tariff_name(@now)} period={@period} supply={supply} "
    + "customer_voltage={voltage} import_w={max(@flow(), 0)} export_w={max(-@flow(), 0)} "
    + "demand_w={window / 900} {@peak()}"
}

fn Model.site(self) -> Text {
  load = @load_now()
  generator = if @is_generator_on { "on" } else { "off" }
  "site time={stamp(@true_time)} drift_ppm={@drift} use_w={load.use} solar_w={load.solar} "
    + "generator={generator}"
}

fn Model.close_period(edit self) {
  if @now % 900 != 0 { @split("billing") }
  count = @log[@period_start()..].chunks_by(second => second.piece).size
  heading = "bill period={@period} start={stamp(@period_began)} end={stamp(@now)} "
    + "first_interval={@billed_intervals + 1} intervals={count} {@peak()}"
  @bills.push([heading] + @totals("usage", @period_start()))
  @period += 1
  @period_began = @now
  @billed_intervals += count
}

fn ask(edit state: State, line: Str) -> List<Text> {
  match protocol.parse(line) {
    :query(query) => queries.run(state, query)
    :command(command) => run(edit state, command)
    :login(_) => panic("these tests don't log in")
  }
}

fn take_step(edit state: State, edit model: Model, step: Step) {
  match step {
    :run(seconds, use, solar) => {
      for line in ["LOAD {use} {solar}", "RUN {seconds}"] { _ = ask(edit state, line) }
      model.load = Load { use, solar }
      model.pass(seconds, false)
    }
    :run_household(seconds) => {
      for line in ["LOAD AUTO", "RUN {seconds}"] { _ = ask(edit state, line) }
      model.load = none
      model.pass(seconds, false)
    }
    :run_to_quarter_hour => {
      // Without drift, this ends exactly on the quarter-hour.
      drift = model.drift
      for part in [Step.drift(0), :run(900 - model.now % 900, 777, 0), :drift(drift)] {
        take_step(edit state, edit model, part)
      }
    }
    :outage(seconds) => {
      _ = ask(edit state, "OUTAGE {seconds}")
      model.pass(seconds, true)
    }
    :shift_clock(shift) => {
      (was, to) = (stamp(model.now), stamp(model.now + shift))
      expect ask(edit state, "SETCLOCK {to}") == ["clock was={was} now={to}"]
      if shift != 0 {
        model.split(if shift > 0 { "clock_forward" } else { "clock_back" })
      }

      model.now += shift
    }
    :drift(ppm) => {
      _ = ask(edit state, "DRIFT {ppm}")
      model.drift = ppm
    }
    :close_period => {
      model.close_period()
      expect ask(edit state, "CLOSE {model.bills.size}") == model.bills.last()
    }
    :close_again => if model.bills.last() is some(bill) {
      expect ask(edit state, "CLOSE {model.bills.size}") == bill
    }
    :disconnect => {
      _ = ask(edit state, "DISCONNECT")
      model.is_connected = false
      model.mark("disconnected")
    }
    :reconnect if model.is_generator_on and not model.is_connected => {
      expect ask(edit state, "RECONNECT") fails :voltage_present
    }
    :reconnect => {
      _ = ask(edit state, "RECONNECT")
      model.is_connected = true
    }
    :generator(is_on) => {
      _ = ask(edit state, if is_on { "GENERATOR ON" } else { "GENERATOR OFF" })
      model.is_generator_on = is_on
    }
    :read_everything => compare_replies(edit state, model)
  }
}

fn compare_replies(edit state: State, model: Model) {
  var intervals = model.intervals()
  open = intervals.pop() else panic("one is always open")
  expect ask(edit state, "INTERVALS 1 1000") == intervals
  expect ask(edit state, "RANGE 2027-01-01T00:00:00Z 2028-01-01T00:00:00Z")
    == intervals.sorted_by(line => "{line.words().get(2) else panic("it has a start")}")
  expect ask(edit state, "TOTALS") == model.totals("total", 0) + [open]
  expect ask(edit state, "STATUS") == [model.status()]
  expect ask(edit state, "SITE") == [model.site()]
  for i, bill in model.bills { expect ask(edit state, "BILL {i + 1}") == bill }
  expect ask(edit state, "BILL {model.period}") fails :no_such_period
}

fn compare_after(steps: [Step]) {
  var state = State.new(), model = Model {}
  state.install(origin, seed)
  for step in steps { take_step(edit state, edit model, step) }
  compare_replies(edit state, model)
}

type Steps = List<Step> where it.size <= 30

test "the meter agrees with a log of every second" (steps: Steps) { compare_after(steps) }

test "the meter agrees with the log when a drifting clock is set back, and the household returns" {
  compare_after([
    :drift(each(-10_000, -1, 0, 10_000)),
    :run(1_000, 5_000, 0),
    :shift_clock(-300),
    :run_household(100),
    :read_everything,
    :outage(700),
    :close_period,
    :run_household(1_000),
    :close_again,
    :close_period,
  ])
}
