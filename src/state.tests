import ./clock

fn quarter_hour(start: clock.Time) -> Interval {
  Interval { start, end: start + 900, tariff: :off_peak }
}

test "intervals are read in pages, by number" {
  var state = State.new()
  for number in 1..=5 { state.intervals.insert(number, quarter_hour(number * 900)) }

  expect state.intervals_from(2, 2) == [(2, quarter_hour(1800)), (3, quarter_hour(2700))]
  expect state.intervals_from(5, 2) == [(5, quarter_hour(4500))]
  expect state.intervals_from(6, 2) == []
}
