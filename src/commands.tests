// Compares the meter's replies with those of a slow model, which logs every second and works each
// answer out from the log. The model calls none of the meter's code.
import time
import ./protocol
import ./queries

// It's ten minutes before the peak tariff starts, and the steps stay within hours of it.
const origin = 1_811_868_600

type Span = Int where 1 <= it <= 1_000
type Power = Int where 0 <= it <= 100_000
type Shift = Int where -2_000 <= it <= 2_000

type Step =
  | run(seconds: Span, use: Power, solar: Power)
  | run_to_quarter_hour
  | outage(Span)
  | shift_clock(Shift)
  | close_period
  | disconnect
  | reconnect
  | generator(Bool)

// `imported` and `exported` are all the joules so far.
data Second { at: Int, piece: Int, period: Int, imported: Int, exported: Int }

data Model {
  now: Int = origin,
  log: List<Second> = [],
  marks: Set<(Int, Text)> = Set(),  // a flag, and the position of the second that earned it
  piece: Int = 0,                   // It changes whenever an interval has to end.
  period: Int = 1,
  is_connected: Bool = true,
  is_generator_on: Bool = false,
}

fn stamp(at: Int) -> Text { time.format(Moment.from_seconds(at)).replace(".000", "") }

fn tariff_name(at: Int) -> Str {
  hour = at / 3_600 % 24
  if hour >= 22 or hour < 7 { "off_peak" } else if 17 <= hour < 21 { "peak" } else { "shoulder" }
}

// The joules that were imported and exported in the first `count` seconds.
fn Model.joules(self, count: Int) -> (Int, Int) {
  if count == 0 { (0, 0) } else { (@log[count - 1].imported, @log[count - 1].exported) }
}

fn Model.watt_hours(self, from: Int, to: Int) -> (Int, Int) {
  (before, after) = (@joules(from), @joules(to))
  (after.0 / 3_600 - before.0 / 3_600, after.1 / 3_600 - before.1 / 3_600)
}

fn Model.is_mid_interval(self) -> Bool { @log.last()?.piece == @piece }

fn Model.mark(edit self, flag: Str) {
  @marks.add((if @is_mid_interval() { @log.size - 1 } else { @log.size }, "{flag}"))
}

fn Model.split(edit self, flag: Str) {
  @mark(flag)
  @piece += 1
  @mark(flag)
}

fn Model.pass(edit self, seconds: Int, watts: Int, is_outage: Bool) {
  flow = if @is_connected { watts } else { 0 }
  for _ in 0..seconds {
    if is_outage { @mark("outage") }
    if not @is_connected { @mark("disconnected") }
    (imported, exported) = @joules(@log.size)
    @log.push(Second {
      at: @now,
      piece: @piece,
      period: @period,
      imported: imported + max(flow, 0),
      exported: exported + max(-flow, 0),
    })

    @now += 1
    if @now % 900 == 0 { @piece += 1 }
  }
}

// The lines for the finished intervals.
fn Model.intervals(self) -> List<Text> {
  var lines = List<Text>(), seen = Set<Int>(), from = 0
  for seconds in @log.chunks_by(second => second.piece) {
    if seconds[0].piece == @piece { break }
    (start, to) = (seconds[0].at, from + seconds.size)
    var flags = List<Str>()
    for flag in [
      "partial", "outage", "disconnected", "clock_forward", "clock_back", "repeated", "billing",
    ] {
      applies = match flag {
        "partial" => seconds.size != 900
        "repeated" => seconds.any(second => seen.has(second.at))
        else => @marks.any(((position, name)) => name == flag and from <= position < to)
      }

      if applies { flags.push(flag) }
    }

    if flags.is_empty() { flags.push("none") }
    (imported, exported) = @watt_hours(from, to)
    lines.push(
      "interval number={lines.size + 1} start={stamp(start)} end={stamp(start + seconds.size)} "
        + "tariff={tariff_name(start)} import_wh={imported} export_wh={exported} "
        + "flags={flags.join(",")}"
    )
    for second in seconds { seen.add(second.at) }
    from = to
  }

  lines
}

// A line for each tariff, with the energy in the log from position `from` on.
fn Model.totals(self, kind: Str, from: Int) -> List<Text> {
  ["off_peak", "shoulder", "peak"].map(tariff => {
    var imported = 0, exported = 0
    for position in from..@log.size {
      if tariff_name(@log[position].at) != tariff { continue }
      gained = @watt_hours(position, position + 1)
      imported += gained.0
      exported += gained.1
    }

    "{kind} tariff={tariff} import_wh={imported} export_wh={exported}"
  })
}

fn Model.period_start(self) -> Int { @log.partition_point(second => second.period < @period) }

fn Model.peak(self) -> Text {
  from = @period_start()
  var highest = 0, at = "none"
  for to in from + 1..=@log.size {
    joules = @joules(to).0 - @joules(max(to - 900, from)).0
    if joules > highest {
      highest = joules
      at = stamp(@log[to - 1].at + 1)
    }
  }

  "peak_w={highest / 900} peak_at={at}"
}

fn ask(edit state: State, line: Str) -> List<Text> {
  match protocol.parse(line) {
    :query(query) => queries.run(state, query)
    :command(command) => run(edit state, command)
    :login(_) => panic("these tests don't log in")
  }
}

fn take_step(edit state: State, edit model: Model, step: Step) {
  match step {
    :run(seconds, use, solar) => {
      for line in ["LOAD {use} {solar}", "RUN {seconds}"] { _ = ask(edit state, line) }
      model.pass(seconds, use - solar, false)
    }
    :run_to_quarter_hour => take_step(edit state, edit model, :run(900 - model.now % 900, 777, 0))
    :outage(seconds) => {
      _ = ask(edit state, "OUTAGE {seconds}")
      model.pass(seconds, 0, true)
    }
    :shift_clock(shift) => {
      _ = ask(edit state, "SETCLOCK {stamp(model.now + shift)}")
      if shift != 0 {
        model.split(if shift > 0 { "clock_forward" } else { "clock_back" })
      }

      model.now += shift
    }
    :close_period => {
      bill = ask(edit state, "CLOSE {model.period}")
      expect bill[0].ends_with(model.peak())
      expect bill[1..] == model.totals("usage", model.period_start())
      if model.is_mid_interval() { model.split("billing") }
      model.period += 1
    }
    :disconnect => {
      _ = ask(edit state, "DISCONNECT")
      model.is_connected = false
      model.mark("disconnected")
    }
    :reconnect if model.is_generator_on and not model.is_connected => {
      expect ask(edit state, "RECONNECT") fails :voltage_present
    }
    :reconnect => {
      _ = ask(edit state, "RECONNECT")
      model.is_connected = true
    }
    :generator(is_on) => {
      _ = ask(edit state, if is_on { "GENERATOR ON" } else { "GENERATOR OFF" })
      model.is_generator_on = is_on
    }
  }
}

type Steps = List<Step> where it.size <= 30

test "the meter agrees with a log of every second" (steps: Steps) {
  var state = State.new(), model = Model {}
  state.install(origin, 1)
  _ = ask(edit state, "DRIFT 0")
  for step in steps { take_step(edit state, edit model, step) }

  intervals = model.intervals()
  expect ask(edit state, "INTERVALS 1 1000") == intervals
  expect ask(edit state, "RANGE 2027-01-01T00:00:00Z 2028-01-01T00:00:00Z")
    == intervals.sorted_by(line => "{line.words().get(2) else panic("it has a start")}")
  expect ask(edit state, "TOTALS")[..3] == model.totals("total", 0)

  status = ask(edit state, "STATUS")[0]
  expect status.starts_with("meter clock={stamp(model.now)} tariff={tariff_name(model.now)} ")
  expect status.ends_with(model.peak())
}
