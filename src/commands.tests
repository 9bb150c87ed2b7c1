// Compares the meter's replies with those of a slow model, which logs every true second and works
// each answer out from the log. It calls none of the meter's code, and only shares its household.
import time
import server/saved_state
import ./household { Load }
import ./protocol
import ./queries

// It's ten minutes before the peak tariff starts, and the steps stay within hours of it.
const origin = 1_811_868_600
const seed = 5

type Span = Int where 1 <= it <= 1_000
type Power = Int where 0 <= it <= 100_000
type Shift = Int where -2_000 <= it <= 2_000
type Ppm = Int where -10_000 <= it <= 10_000

type Step =
  | run(seconds: Span, use: Power, solar: Power)
  | run_household(Span)
  | run_to_quarter_hour
  | outage(Span)
  | shift_clock(Shift)
  | drift(Ppm)
  | close_period
  | close_again
  | disconnect
  | disconnect_for(Span)
  | reconnect
  | generator(Bool)
  | read_everything

// A true second, with the clock's time at each end. `imported` and `exported` are all the joules so
// far.
data Second { began: Int, ended: Int, period: Int, imported: Int, exported: Int }

// An interval's clock time, and the positions in the log of the seconds that began in it. `causes`
// has the numbers of the events that flagged it.
data Piece {
  start: Int,
  end: Int,
  from: Int,
  to: Int,
  flags: Set<Text> = Set(),
  causes: Set<Int> = Set(),
}

data Model {
  now: Int = origin,
  true_time: Int = origin,
  drift: Int = 25,
  microseconds: Int = 500_000,  // how long the meter's clock has run since it ticked
  load: Load? = none,
  log: List<Second> = [],
  finished: List<Piece> = [],
  open: Piece = Piece { start: origin, end: origin, from: 0, to: 0 },
  period: Int = 1,
  period_began: Int = origin,
  billed_intervals: Int = 0,
  bills: List<List<Text>> = [],
  is_connected: Bool = true,
  countdown: Int? = none,  // the true seconds left on the timer
  is_generator_on: Bool = false,
  events: List<Text> = [],
  latest: Map<Text, Int> = Map(),  // the number of the latest event of each kind
  seconds_down: Int = 0,           // the true seconds since the last one with the grid up
}

fn stamp(at: Int) -> Text { time.format(Moment.from_seconds(at)).replace(".000", "") }

fn tariff_name(at: Int) -> Str {
  hour = at / 3_600 % 24
  if hour >= 22 or hour < 7 { "off_peak" } else if 17 <= hour < 21 { "peak" } else { "shoulder" }
}

// The joules that were imported and exported in the first `count` seconds.
fn Model.joules(self, count: Int) -> (Int, Int) {
  if count == 0 { (0, 0) } else { (@log[count - 1].imported, @log[count - 1].exported) }
}

fn Model.watt_hours(self, from: Int, to: Int) -> (Int, Int) {
  (before, after) = (@joules(from), @joules(to))
  (after.0 / 3_600 - before.0 / 3_600, after.1 / 3_600 - before.1 / 3_600)
}

fn Model.has_open_energy(self) -> Bool { @watt_hours(@open.from, @open.to) != (0, 0) }

// Flags the open interval, because of the latest event of the kind that earns that flag.
fn Model.mark(edit self, flag: Str) {
  kind = match flag {
    "outage" => "power_down"
    "disconnected" => "disconnect"
    "billing" => "period_closed"
    else => "clock_set"
  }

  @open.flags.add("{flag}")
  @open.causes.add(@latest.get(kind) else panic("nothing earned that flag"))
}

fn Model.log_event(edit self, kind: Str) {
  @events.push(
    "event number={@events.size + 1} at={stamp(@now)} interval={@finished.size + 1} kind={kind}"
  )
  @latest[kind.cut(' ').0] = @events.size
}

// Opens an interval at the clock's time.
fn Model.begin_interval(edit self) {
  var next = Piece { start: @now, end: @now, from: @open.to, to: @open.to }
  if @open.start < @open.end or @has_open_energy() {
    @finished.push(@open)
  } else {
    next.flags = @open.flags
    next.causes = @open.causes
  }

  @open = next
}

fn Model.split(edit self, flag: Str) {
  @mark(flag)
  @begin_interval()
  @mark(flag)
}

fn Model.load_now(self) -> Load { @load else household.load_at(seed, @true_time) }

fn Model.flow(self) -> Int {
  load = @load_now()
  if @is_connected { load.use - load.solar } else { 0 }
}

fn Model.pass(edit self, seconds: Int, is_outage: Bool) {
  for _ in 0..seconds { @count_second(is_outage) }
}

// In each true second the clock ticks once, or with drift, sometimes twice or not at all.
fn Model.count_second(edit self, is_outage: Bool) {
  if is_outage and @seconds_down == 0 { @log_event("power_down") }
  if not is_outage and @seconds_down > 0 { @log_event("power_up seconds={@seconds_down}") }
  @seconds_down = if is_outage { @seconds_down + 1 } else { 0 }
  if not is_outage { @check_countdown() }

  @mark_supply(is_outage)
  began = @now
  @open.to += 1
  @microseconds += 1_000_000 + @drift
  while @microseconds >= 1_000_000 { @tick(is_outage) }

  flow = if is_outage { 0 } else { @flow() }
  (imported, exported) = @joules(@log.size)
  @log.push(Second {
    began,
    ended: @now,
    period: @period,
    imported: imported + max(flow, 0),
    exported: exported + max(-flow, 0),
  })

  @true_time += 1
  if @countdown is some(left) and left > 0 { @countdown = left - 1 }
  if not is_outage { @check_countdown() }
}

fn Model.check_countdown(edit self) {
  if @countdown == 0 and not @is_generator_on { @reconnect() }
}

fn Model.disconnect(edit self, seconds: Int?) {
  if @is_connected { @log_event("disconnect by=utility") }
  @is_connected = false
  @countdown = seconds
  @mark("disconnected")
}

fn Model.reconnect(edit self) {
  if not @is_connected { @log_event("reconnect by=utility") }
  @is_connected = true
  @countdown = none
}

fn Model.mark_supply(edit self, is_outage: Bool) {
  if is_outage { @mark("outage") }
  if not @is_connected { @mark("disconnected") }
}

fn Model.tick(edit self, is_outage: Bool) {
  @mark_supply(is_outage)
  @microseconds -= 1_000_000
  @now += 1
  @open.end = @now
  if @now % 900 == 0 { @begin_interval() }
}

// The lines for the finished intervals, and then for the open one.
fn Model.intervals(self) -> List<Text> {
  var lines = List<Text>(), seen = Set<Int>()
  for i, piece in @finished + [@open] {
    var is_repeated = false
    for at in piece.start..piece.end {
      if not seen.add(at) { is_repeated = true }
    }

    kind = if i == @finished.size { "open" } else { "interval" }
    lines.push("{kind} number={i + 1} {@fields(piece, is_repeated)}")
  }

  lines
}

fn Model.fields(self, piece: Piece, is_repeated: Bool) -> Text {
  var flags = List<Str>()
  for flag in [
    "partial", "outage", "disconnected", "clock_forward", "clock_back", "repeated", "billing",
  ] {
    applies = match flag {
      "partial" => piece.end - piece.start != 900
      "repeated" => is_repeated
      else => piece.flags.has(flag)
    }

    if applies { flags.push(flag) }
  }

  if flags.is_empty() { flags.push("none") }
  (imported, exported) = @watt_hours(piece.from, piece.to)
  "start={stamp(piece.start)} end={stamp(piece.end)} tariff={tariff_name(piece.start)} "
    + "import_wh={imported} export_wh={exported} flags={flags.join(",")}"
}

// A line for each tariff, with the energy in the log from position `from` on.
fn Model.totals(self, kind: Str, from: Int) -> List<Text> {
  ["off_peak", "shoulder", "peak"].map(tariff => {
    var imported = 0, exported = 0
    for position in from..@log.size {
      if tariff_name(@log[position].began) != tariff { continue }
      gained = @watt_hours(position, position + 1)
      imported += gained.0
      exported += gained.1
    }

    "{kind} tariff={tariff} import_wh={imported} export_wh={exported}"
  })
}

fn Model.period_start(self) -> Int { @log.partition_point(second => second.period < @period) }

fn Model.peak(self) -> Text {
  from = @period_start()
  var highest = 0, at = "none"
  for to in from + 1..=@log.size {
    joules = @joules(to).0 - @joules(max(to - 900, from)).0
    if joules > highest {
      highest = joules
      at = stamp(@log[to - 1].ended)
    }
  }

  "peak_w={highest / 900} peak_at={at}"
}

fn Model.status(self) -> Text {
  window = @joules(@log.size).0 - @joules(max(@log.size - 900, @period_start())).0
  supply = if @is_connected { "connected" } else { "disconnected" }
  voltage = if @is_connected or @is_generator_on { "present" } else { "absent" }
  timer = @countdown.map(left => " reconnect_in={left}") else ""
  "meter clock={stamp(@now)} tariff={tariff_name(@now)} period={@period} supply={supply} "
    + "customer_voltage={voltage} import_w={max(@flow(), 0)} export_w={max(-@flow(), 0)} "
    + "demand_w={window / 900} {@peak()}{timer}"
}

fn Model.site(self) -> Text {
  load = @load_now()
  generator = if @is_generator_on { "on" } else { "off" }
  "site time={stamp(@true_time)} drift_ppm={@drift} use_w={load.use} solar_w={load.solar} "
    + "generator={generator}"
}

fn Model.close_period(edit self) {
  @log_event("period_closed period={@period} by=utility")
  if @now % 900 != 0 or @has_open_energy() { @split("billing") }
  count = @finished.size - @billed_intervals
  heading = "bill period={@period} start={stamp(@period_began)} end={stamp(@now)} "
    + "first_interval={@billed_intervals + 1} intervals={count} {@peak()}"
  @bills.push([heading] + @totals("usage", @period_start()))
  @period += 1
  @period_began = @now
  @billed_intervals += count
}

fn ask(edit state: State, line: Str) -> List<Text> {
  match protocol.parse(line) {
    :query(query) => queries.run(state, query)
    :command(command) => {
      before = copy state
      outcome = run(edit state, command, "utility")
      var tx = saved_state.fake_tx("", Moment.epoch())
      saved_state.run_rules(before, state, edit tx)
      expect tx.broken_rule is none
      outcome.records()
    }
    :login(_) => panic("these tests don't log in")
  }
}

fn take_step(edit state: State, edit model: Model, step: Step) {
  match step {
    :run(seconds, use, solar) => {
      for line in ["LOAD {use} {solar}", "RUN {seconds}"] { _ = ask(edit state, line) }
      model.load = Load { use, solar }
      model.pass(seconds, false)
    }
    :run_household(seconds) => {
      for line in ["LOAD AUTO", "RUN {seconds}"] { _ = ask(edit state, line) }
      model.load = none
      model.pass(seconds, false)
    }
    :run_to_quarter_hour => {
      // Without drift, this ends exactly on the quarter-hour.
      drift = model.drift
      for part in [Step.drift(0), :run(900 - model.now % 900, 777, 0), :drift(drift)] {
        take_step(edit state, edit model, part)
      }
    }
    :outage(seconds) => {
      _ = ask(edit state, "OUTAGE {seconds}")
      model.pass(seconds, true)
    }
    :shift_clock(shift) => {
      (was, to) = (stamp(model.now), stamp(model.now + shift))
      expect ask(edit state, "SETCLOCK {to}") == ["clock was={was} now={to}"]
      if shift != 0 {
        model.log_event("clock_set to={to} by=utility")
        model.now += shift
        model.split(if shift > 0 { "clock_forward" } else { "clock_back" })
      }
    }
    :drift(ppm) => {
      _ = ask(edit state, "DRIFT {ppm}")
      model.drift = ppm
    }
    :close_period => {
      model.close_period()
      expect ask(edit state, "CLOSE {model.bills.size}") == model.bills.last()
    }
    :close_again => if model.bills.last() is some(bill) {
      expect ask(edit state, "CLOSE {model.bills.size}") == bill
    }
    :disconnect => {
      _ = ask(edit state, "DISCONNECT")
      model.disconnect(none)
    }
    :disconnect_for(seconds) => {
      _ = ask(edit state, "DISCONNECT {seconds}")
      model.disconnect(seconds)
    }
    :reconnect if model.is_generator_on and not model.is_connected => {
      expect ask(edit state, "RECONNECT") fails :voltage_present
      model.log_event("reconnect_refused by=utility")
    }
    :reconnect => {
      _ = ask(edit state, "RECONNECT")
      model.reconnect()
    }
    :generator(is_on) => {
      _ = ask(edit state, if is_on { "GENERATOR ON" } else { "GENERATOR OFF" })
      model.is_generator_on = is_on
    }
    :read_everything => compare_replies(edit state, model)
  }
}

fn compare_replies(edit state: State, model: Model) {
  var intervals = model.intervals()
  open = intervals.pop() else panic("one is always open")
  expect ask(edit state, "INTERVALS 1 1000") == intervals
  expect ask(edit state, "RANGE 2027-01-01T00:00:00Z 2028-01-01T00:00:00Z")
    == intervals.sorted_by(line => "{line.words().get(2) else panic("it has a start")}")
  expect ask(edit state, "TOTALS") == model.totals("total", 0) + [open]
  expect ask(edit state, "STATUS") == [model.status()]
  expect ask(edit state, "SITE") == [model.site()]
  for i, bill in model.bills { expect ask(edit state, "BILL {i + 1}") == bill }
  expect ask(edit state, "BILL {model.period}") fails :no_such_period
  expect ask(edit state, "EVENTS 1 1000") == model.events
  for i, piece in model.finished + [model.open] {
    expect ask(edit state, "WHY {i + 1}")
      == piece.causes.keys().sorted().map(number => model.events[number - 1])
  }

  expect ask(edit state, "WHY {model.finished.size + 2}") fails :no_such_interval
}

fn compare_after(steps: [Step]) {
  var state = State.new(), model = Model {}
  state.install(origin, seed)
  for step in steps { take_step(edit state, edit model, step) }
  compare_replies(edit state, model)
}

type Steps = List<Step> where it.size <= 30

test "the meter agrees with a log of every second" (steps: Steps) { compare_after(steps) }

test "the meter agrees with the log when a drifting clock is set back, and the household returns" {
  compare_after([
    :drift(each(-10_000, -1, 0, 10_000)),
    :run(1_000, 5_000, 0),
    :shift_clock(-300),
    :run_household(100),
    :read_everything,
    :outage(700),
    :close_period,
    :run_household(1_000),
    :close_again,
    :close_period,
  ])
}

// Each of these takes two seconds at most. The last run is too small to make a watt-hour.
const brief_steps: List<Step> = [
  :run(1, 7_200, 0),
  :run(1, 0, 7_200),
  :run(2, 9_000, 0),
  :run(1, 1, 0),
  :outage(1),
  :outage(2),
  :shift_clock(-1),
  :shift_clock(900),
  :close_period,
  :disconnect,
  :disconnect_for(1),
  :disconnect_for(2),
  :reconnect,
]

// Generated steps seldom land on such a second, so this tries every pair of brief ones around it.
test "the meter agrees with the log around a second in which the clock ticks twice, or not at all" {
  (ppm, regular_seconds) = each((10_000, 49), (-10_000, 50))
  seconds = regular_seconds - each(0, 1)
  until_tariff_changes = each(-1, 0, 1, 2)
  compare_after([
    :drift(ppm),
    :run(seconds, 3_600, 0),
    :shift_clock(600 - seconds - until_tariff_changes),
    each(brief_steps),
    each(brief_steps),
    :read_everything,
    :reconnect,
    :shift_clock(-2),
    :run(4, 3_600, 0),
  ])
}

test "the meter agrees with the log when a timer ends around such a second and a quarter-hour" {
  (ppm, regular_seconds) = each((10_000, 49), (-10_000, 50))
  seconds = regular_seconds - each(0, 1)
  compare_after([
    :drift(ppm),
    :disconnect_for(seconds + each(1..=3)),
    :run(seconds, 3_600, 0),
    :shift_clock(600 - seconds - each(0..=2)),
    :generator(each(false, true)),
    each(brief_steps),
    :read_everything,
    :generator(false),
    :run(4, 3_600, 0),
  ])
}

// With no time between them, these pass flags on from intervals that aren't recorded.
const instant_steps: List<Step> = [
  :shift_clock(-1),
  :shift_clock(1),
  :close_period,
  :disconnect,
  :reconnect,
]

test "the meter agrees with the log after any three commands on a quarter-hour with no supply" {
  compare_after([
    :shift_clock(598),
    each(Step.disconnect, Step.reconnect),
    :outage(2),
    each(instant_steps),
    each(instant_steps),
    each(instant_steps),
    :read_everything,
    each(Step.outage(1), Step.run(1, 0, 0)),
  ])
}

// Returns every reply after a RUN or an OUTAGE of each length, and again after the next
// quarter-hour.
fn replies_after(setup: [Text], verb: Str, lengths: [Int]) -> List<Text> {
  var state = State.new(), replies = List<Text>()
  state.install(origin, seed)
  reads: List<Text> = ["STATUS", "TOTALS", "SITE", "INTERVALS 1 1000", "EVENTS 1 1000"]
  later: List<Text> = ["RECONNECT", "RUN 910", "CLOSE 1"]
  for line in setup + lengths.map(seconds => "{verb} {seconds}") + reads + later + reads {
    replies.append(ask(edit state, line))
  }

  for number in 1..=state.history.next_number() {
    replies.push(ask(edit state, "WHY {number}").join("\n"))
  }

  replies
}

type Lengths = List<Span> where 1 <= it.size <= 5

test "splitting a RUN or an OUTAGE changes no later reply" (ppm: Ppm, spans: Lengths) {
  (verb, switch) = (each("RUN", "OUTAGE"), each("RECONNECT", "DISCONNECT"))
  setup: List<Text> = ["DRIFT {ppm}", switch]
  lengths = spans.map(span => Int(span))
  expect replies_after(setup, verb, lengths) == replies_after(setup, verb, [lengths.sum()])
}

test "splitting changes no reply while a timer runs out" (ppm: Ppm, timer: Span, spans: Lengths) {
  verb = each("RUN", "OUTAGE")
  setup: List<Text> = ["DRIFT {ppm}", "DISCONNECT {timer}"]
  lengths = spans.map(span => Int(span))
  expect replies_after(setup, verb, lengths) == replies_after(setup, verb, [lengths.sum()])
}

test "splitting changes no reply where a quarter-hour meets a second with two ticks, or none" {
  (verb, switch) = (each("RUN", "OUTAGE"), each("RECONNECT", "DISCONNECT", "DISCONNECT 2"))
  setup: List<Text> = [
    "DRIFT {each(10_000, -10_000)}",
    "LOAD 7200 0",
    "RUN 48",
    "SETCLOCK {stamp(origin + 600 - each(0..4))}",
    switch,
  ]
  seconds = each(2..5)
  expect replies_after(setup, verb, List.filled(seconds, 1))
    == replies_after(setup, verb, [seconds])
}
