import ./demand { Peak }
import ./energy { Energy, Totals }
import ./household { Load }
import ./intervals { Interval }

// Returns the first rule that's broken by this edit of a meter that has imported 1 kW for 20
// minutes, and closed a period after 10.
fn refusal(make_edit: fn(edit State)) -> Text? {
  var before = State.new()
  before.site.fixed_load = Load { use: 1_000, solar: 0 }
  before.run(600)
  before.close_period(1, "utility")
  before.run(600)
  broken_rule(before, make_edit)
}

// Returns the name of the first rule that the edit breaks.
fn broken_rule(before: State, make_edit: fn(edit State)) -> Text? {
  var after = copy before, tx = saved_state.fake_tx("", Moment.epoch())
  make_edit(edit after)
  saved_state.run_rules(before, after, edit tx)
  tx.broken_rule.map(failure => "{failure.text()}")
}

test "the rules refuse an interval that's lost, made up or edited" {
  rule = "the intervals add up to the change in the totals"
  expect refusal(state => state.run(900)) is none
  expect refusal(state => for _ in 0..900 { _ = state.meter.count_second(:up(1_000), 1) }) == rule
  expect rule == refusal(state => {
    state.history.record(Interval {
      start: 0,
      end: 900,
      tariff: :peak,
      energy: Energy { exported: 1 },
    })
  })

  expect "a finished interval never changes" == refusal(state => {
    recorded = state.history.from_number(1, 9)
    state.history = History()
    for (_, interval) in recorded { state.history.record(Interval { ..interval, start: 1 }) }
  })
}

test "the rules refuse a total that goes down, even along with the open interval" {
  expect "no total goes down" == refusal(state => {
    state.meter = Meter(0)
    for _ in 0..900 { _ = state.meter.count_second(:up(1_000), 1) }
  })
}

test "the rules refuse to lose a bill" {
  expect refusal(state => state.close_period(2, "utility")) is none
  expect refusal(state => { state.billing = Billing() }) == "a bill never changes"
}

test "the rules refuse to lose an event, or to change one" {
  var before = State.new()
  before.black_out(5)
  expect broken_rule(before, state => state.run(1)) is none

  rule = "the log only grows, with no gaps"
  expect broken_rule(before, state => { state.log = EventLog() }) == rule
  expect rule == broken_rule(before, state => {
    state.log = EventLog()
    state.black_out(1)
  })
}

test "the household's day comes out the same however it's cut into runs" {
  var whole = State.new(), pieces = State.new()
  whole.run(86_400)
  for _ in 0..864 {
    pieces.run(7)
    pieces.run(93)
  }

  expect whole.meter.totals.shoulder.imported > 0 and whole.meter.totals.shoulder.exported > 0
  expect pieces.meter == whole.meter
  expect pieces.history.from_number(1, 100) == whole.history.from_number(1, 100)
}

test "an outage is flagged even if a slow clock doesn't tick during it" {
  var state = State.new()
  state.site = Site { drift: -1, phase: 0 }
  state.black_out(1)
  expect state.meter.now() == 0 and state.meter.open.flags.outage
}

test "the rules refuse to close the switch while the generator is on" {
  var before = State.new()
  before.disconnect("utility")
  before.site.is_generator_on = each(false, true)

  var after = copy before, tx = saved_state.fake_tx("", Moment.epoch())
  after.meter.reconnect(false)
  saved_state.run_rules(before, after, edit tx)
  expect (tx.broken_rule is not none) == before.site.is_generator_on
}

test "the rules refuse to lose a flag" {
  expect refusal(state => state.black_out(2_000)) is none

  // The period's end flagged the open interval, and the new meter's is the same but for that.
  var before = State.new()
  before.site.fixed_load = Load { use: 0, solar: 0 }
  before.run(100)
  before.close_period(1, "utility")
  seconds = each(0, 900)  // It's still open, or has finished.
  expect "no flag is lost or left off" == broken_rule(before, state => {
    state.meter = Meter(100)
    state.run(seconds)
  })
}

test "the rules refuse unflagged time in a change that begins with the switch open" {
  var before = State.new()
  before.disconnect("utility")
  before.run(900)
  seconds = each(1, 900)
  expect broken_rule(before, state => state.run(seconds)) is none
  expect "no flag is lost or left off" == broken_rule(before, state => {
    state.reconnect("utility")
    state.run(seconds)
  })
}

test "the rules refuse such a change even if the clock doesn't tick in it" {
  var before = State.new()
  before.disconnect("utility")
  before.run(900)
  before.site = Site { now: 900, drift: -1, phase: 0 }
  expect broken_rule(before, state => state.run(1)) is none
  expect "no flag is lost or left off" == broken_rule(before, state => {
    state.reconnect("utility")
    state.run(1)
  })
}

// An installed meter that has imported 1 kW for 10 minutes.
fn ten_minutes_in() -> State {
  var state = State.new()
  state.install(0, 1)
  state.site.fixed_load = Load { use: 1_000, solar: 0 }
  state.run(600)
  state
}

test "the rules refuse a period that doesn't begin with the meter's readings" {
  before = ten_minutes_in()
  expect broken_rule(before, state => state.close_period(1, "utility")) is none

  rule = "each period begins where the last ended"
  expect broken_rule(before, state => state.billing.begin(5)) == rule
  expect rule == broken_rule(before, state => {
    state.close_period(1, "utility")
    state.close_period(2, "utility")
  })

  fair = Reading { at: 600, totals: before.meter.totals, next_interval: 2 }
  for closing in [
    fair,
    Reading { ..fair, at: 599 },
    Reading { ..fair, totals: Totals {} },
    Reading { ..fair, next_interval: 1 },
  ] {
    broken = broken_rule(before, state => {
      state.history.record(state.meter.end_period()?.finished)
      state.billing.close(closing, before.meter.demand.peak)
    })

    if closing == fair { expect broken is none } else { expect broken == rule }
  }

  // The open interval's energy would be on this bill, and the interval itself on the next.
  uncut = Reading { ..fair, next_interval: 1 }
  expect broken_rule(before, state => state.billing.close(uncut, before.meter.demand.peak)) == rule
}

test "the rules refuse a period whose first interval has the last one's energy, and no clock time" {
  var before = State.new()
  before.install(0, 1)
  _ = before.meter.count_second(:up(-3_600), 0)
  expect broken_rule(before, state => state.close_period(1, "utility")) is none

  uncut = Reading { at: 0, totals: before.meter.totals }
  expect broken_rule(before, state => state.billing.close(uncut, Peak {}))
    == "each period begins where the last ended"
}

test "the rules refuse a period that begins inside a quarter-hour with no flag" {
  (at, rule) = each((900, none), (901, "a cut quarter-hour is flagged"))
  var before = State.new()
  before.install(Time(at), 1)
  expect broken_rule(before, state => state.billing.close(Reading { at }, Peak {})) == rule
}

test "the rules refuse a peak that's erased, or that isn't the one on the bill" {
  before = ten_minutes_in()
  rule = "no peak is made up or lost"
  expect broken_rule(before, state => state.history.record(state.meter.end_period()?.finished))
    == rule

  closing = Reading { at: 600, totals: before.meter.totals, next_interval: 2 }
  peak = before.meter.demand.peak
  billed = each(Peak {}, Peak { ..peak, joules: peak.joules + 1 }, Peak { ..peak, at: 1 })
  expect rule == broken_rule(before, state => {
    state.history.record(state.meter.end_period()?.finished)
    state.billing.close(closing, billed)
  })
}

test "the rules refuse a peak that goes on into the next period" {
  var before = ten_minutes_in()
  before.run(300)
  closing = Reading { at: 900, totals: before.meter.totals, next_interval: 2 }
  expect broken_rule(before, state => state.billing.close(closing, before.meter.demand.peak))
    == "no peak is made up or lost"
}

test "the rules refuse a peak that rises with no import" {
  // The same energy, drawn over two windows or over one.
  var before = State.new(), sharper = Meter(0)
  before.site.fixed_load = Load { use: 1_000, solar: 0 }
  before.run(1_800)
  for second in 0..1_800 {
    _ = sharper.count_second(:up(if second < 900 { 0 } else { 2_000 }), 1)
  }

  expect broken_rule(before, state => { state.meter = sharper }) == "no peak is made up or lost"
}

test "the rules refuse to cancel part of a watt-hour" {
  var before = State.new(), netted = Meter(0)
  flow = each(1, -1)
  for watts in [flow, -flow] { _ = before.meter.count_second(:up(watts), 1) }
  for watts in [flow, 0] { _ = netted.count_second(:up(watts), 1) }
  expect broken_rule(before, state => { state.meter = netted }) == "no joule is canceled"
}

test "a switch that was opened before the log began goes on flagging intervals, with no event" {
  var state = State.new()
  state.meter.disconnect()
  state.run(1_000)
  state.disconnect("utility")
  expect state.meter.open.flags.disconnected
  expect state.log.from_number(1, 9) == [] and state.log.causes.size() == 0
}

// ## The timer

// A meter whose supply has just been cut off for that many seconds.
fn disconnected_for(seconds: Size) -> State {
  var state = State.new()
  state.site.fixed_load = Load { use: 3_600, solar: 0 }
  state.disconnect("utility", seconds)
  state
}

test "a timer closes the switch in the middle of a run, and the rules allow that" {
  var state = disconnected_for(1_000)
  expect broken_rule(state, draft => draft.run(2_700)) is none
  state.run(2_700)
  expect state.meter.is_connected and state.timer is none
  rows = state.history.from_number(1, 9)
  expect rows.map(((_, row)) => (Int(row.energy.imported), row.flags.disconnected))
    == [(0, true), (800, true), (900, false)]
}

test "a timer that has run out waits for a second with the grid up and the generator off" {
  var state = disconnected_for(10)
  state.black_out(20)
  state.run(0)
  state.site.is_generator_on = true
  state.run(20)
  expect not state.meter.is_connected and state.reconnect_in() == 0

  state.site.is_generator_on = false
  state.run(1)
  expect state.meter.is_connected and state.meter.open.energy.imported == 1
}

test "the rules refuse an unflagged interval that even the timer's last second belongs to" {
  var before = disconnected_for(901)
  before.run(900)
  before.site = Site { now: 900, drift: each(-1, 0), phase: 0 }  // It may not tick in that second.
  expect broken_rule(before, state => state.run(2_000)) is none
  expect "no flag is lost or left off" == broken_rule(before, state => {
    state.reconnect("utility")
    state.run(2_000)
  })
}

test "the rules refuse a timer that ends early, is lost, starts again or outlasts the disconnection" {
  before = disconnected_for(100)
  rule = "no timer is cut short, lost or restarted"
  expect broken_rule(before, state => state.meter.reconnect(false)) == rule
  expect rule == broken_rule(before, state => {
    state.run(99)
    state.reconnect("utility")
  })

  seconds: Size? = each(none, 100)
  expect rule == broken_rule(before, state => {
    state.black_out(1)
    state.disconnect("utility", seconds)
  })
}
