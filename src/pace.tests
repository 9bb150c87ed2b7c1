test "a second that's been accounted for isn't counted again" {
  var state = State.new()
  for second in [2, 2, 1, 3] { expect catch_up(edit state, Moment.from_seconds(second), 10) }
  expect state.meter.now() == 30 and not state.meter.open.flags.outage
}

test "a stall of over a minute is an outage, of its real length" {
  var state = State.new()
  expect catch_up(edit state, Moment.from_seconds(60), 2)
  expect state.meter.now() == 120 and not state.meter.open.flags.outage
  expect catch_up(edit state, Moment.from_seconds(121), 2)
  expect state.meter.now() == 181 and state.meter.open.flags.outage
}

test "a long downtime is recorded a month at a time" {
  var state = State.new()
  now = Moment.from_seconds(32 * clock.day)
  expect not catch_up(edit state, now, 1)
  expect catch_up(edit state, now, 1)
  expect state.site.now == 32 * clock.day
  expect state.history.next_number() == 32 * 96 + 1
  expect state.history.from_number(1, 32 * 96).all(((_, row)) => row.flags.outage)
}

test "data that doesn't say its speed restarts by the date, unless the new speed is 0" {
  (speed, outage) = each((0, 1), (1, 12))

  // An earlier version's data has the defaults of the fields that it lacks.
  var state = State.new()
  expect restart(edit state, Moment.from_seconds(12), speed)
  expect state.site.now == outage
}

test "a long restart allows for a step of the date just once" {
  var state = State.new()
  state.date_shift = 1h
  now = Moment.from_seconds(32 * clock.day)
  expect not restart(edit state, now, 1)
  expect restart(edit state, now, 1)
  expect state.site.now == 32 * clock.day - clock.hour
}
