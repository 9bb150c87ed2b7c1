import ./energy { Energy, Totals }
import ./household { Load }
import ./intervals { Interval }

// Returns whether the rules allow this edit of a meter that has imported 1 kW for 20 minutes,
// and closed a period after 10.
fn is_allowed(make_edit: fn(edit State)) -> Bool {
  var before = State.new()
  before.site.fixed_load = Load { use: 1_000, solar: 0 }
  before.run(600)
  before.close_period(1)
  before.run(600)
  broken_rule(before, make_edit) is none
}

// Returns the name of the first rule that the edit breaks.
fn broken_rule(before: State, make_edit: fn(edit State)) -> Text? {
  var after = copy before, tx = saved_state.fake_tx("", Moment.epoch())
  make_edit(edit after)
  saved_state.run_rules(before, after, edit tx)
  tx.broken_rule.map(failure => "{failure.text()}")
}

test "the rules refuse an interval that's lost, made up or edited" {
  expect is_allowed(state => state.run(900))
  expect not is_allowed(state => for _ in 0..900 { _ = state.meter.tick(1_000) })
  expect not is_allowed(state => {
    state.history.record(Interval {
      start: 0,
      end: 900,
      tariff: :peak,
      energy: Energy { exported: 1 },
    })
  })

  expect not is_allowed(state => {
    recorded = state.history.from_number(1, 9)
    state.history = History()
    for (_, interval) in recorded { state.history.record(Interval { ..interval, start: 1 }) }
  })
}

test "the rules refuse a total that goes down, even along with the open interval" {
  expect not is_allowed(state => {
    state.meter = Meter(0)
    for _ in 0..900 { _ = state.meter.tick(1_000) }
  })
}

test "the rules refuse to lose a bill" {
  expect is_allowed(state => state.close_period(2))
  expect not is_allowed(state => { state.billing = Billing() })
}

test "the household's day comes out the same however it's cut into runs" {
  var whole = State.new(), pieces = State.new()
  whole.run(86_400)
  for _ in 0..864 {
    pieces.run(7)
    pieces.run(93)
  }

  expect whole.meter.totals.shoulder.imported > 0 and whole.meter.totals.shoulder.exported > 0
  expect pieces.meter == whole.meter
  expect pieces.history.from_number(1, 100) == whole.history.from_number(1, 100)
}

test "an outage is flagged even if a slow clock doesn't tick during it" {
  var state = State.new()
  state.site = Site { drift: -1, phase: 0 }
  state.black_out(1)
  expect state.meter.now() == 0 and state.meter.open.flags.outage
}

test "the rules refuse to close the switch while the generator is on" {
  var before = State.new()
  before.disconnect()
  before.site.is_generator_on = each(false, true)

  var after = copy before, tx = saved_state.fake_tx("", Moment.epoch())
  after.meter.reconnect(false)
  saved_state.run_rules(before, after, edit tx)
  expect (tx.broken_rule is not none) == before.site.is_generator_on
}

test "the rules refuse to lose a flag" {
  expect is_allowed(state => state.black_out(2_000))

  // The period's end flagged the open interval, and the new meter's is the same but for that.
  var before = State.new()
  before.site.fixed_load = Load { use: 0, solar: 0 }
  before.run(100)
  before.close_period(1)
  seconds = each(0, 900)  // It's still open, or has finished.
  expect "no flag is lost or left off" == broken_rule(before, state => {
    state.meter = Meter(100)
    state.run(seconds)
  })
}

test "the rules refuse unflagged time in a change that begins with the switch open" {
  var before = State.new()
  before.disconnect()
  before.run(900)
  seconds = each(1, 900)
  expect broken_rule(before, state => state.run(seconds)) is none
  expect "no flag is lost or left off" == broken_rule(before, state => {
    state.reconnect()
    state.run(seconds)
  })
}

// An installed meter that has imported 1 kW for 10 minutes.
fn ten_minutes_in() -> State {
  var state = State.new()
  state.install(0, 1)
  state.site.fixed_load = Load { use: 1_000, solar: 0 }
  state.run(600)
  state
}

test "the rules refuse a period that doesn't begin with the meter's readings" {
  before = ten_minutes_in()
  expect broken_rule(before, state => state.close_period(1)) is none

  rule = "each period begins where the last ended"
  expect broken_rule(before, state => state.billing.begin(5)) == rule
  expect rule == broken_rule(before, state => {
    state.close_period(1)
    state.close_period(2)
  })

  fair = Reading { at: 600, totals: before.meter.totals, next_interval: 2 }
  for closing in [
    fair,
    Reading { ..fair, at: 599 },
    Reading { ..fair, totals: Totals {} },
    Reading { ..fair, next_interval: 1 },
  ] {
    broken = broken_rule(before, state => {
      state.history.record(state.meter.end_period())
      state.billing.close(closing, before.meter.demand.peak)
    })

    if closing == fair { expect broken is none } else { expect broken == rule }
  }

  // The open interval's energy would be on this bill, and the interval itself on the next.
  uncut = Reading { ..fair, next_interval: 1 }
  expect broken_rule(before, state => state.billing.close(uncut, before.meter.demand.peak)) == rule
}
