// Counts that many seconds of `flow`, and returns the intervals that finished.
fn Meter.run(edit self, seconds: Int, flow: Flow) -> List<Interval> {
  var finished = List<Interval>()
  for _ in 0..seconds {
    if @count_second(:up(flow), 1) is some(interval) { finished.push(interval) }
  }

  finished
}

test "intervals end on the quarter-hour, and their energy goes to their own tariff" {
  seven = 7 * clock.hour
  var meter = Meter(seven - 300)
  expect meter.run(1_260, 1_200) == [
    Interval {
      start: seven - 300,
      end: seven,
      tariff: :off_peak,
      energy: Energy { imported: 100 },
    },
    Interval {
      start: seven,
      end: seven + 900,
      tariff: :shoulder,
      energy: Energy { imported: 300 },
    },
  ]
  expect meter.open.energy == Energy { imported: 20 }
  expect meter.totals
    == Totals { off_peak: Energy { imported: 100 }, shoulder: Energy { imported: 320 } }
}

test "an interval with equal imports and exports shows both" {
  var meter = Meter(0)
  expect meter.run(450, 2_000) == []
  expect meter.run(450, -2_000).map(it => it.energy) == [Energy { imported: 250, exported: 250 }]
}

test "a load too small for one interval to show is counted in a later one" {
  var meter = Meter(0)
  expect meter.run(3_600, 1).map(it => it.energy.imported) == [0, 0, 0, 1]
}

test "setting the clock back cuts the interval, and the energy stays under its old tariff" {
  five = 17 * clock.hour
  var meter = Meter(five)
  expect meter.run(60, 3_600) == []
  before = meter.set_clock(five - 30)?.finished else panic("a minute had passed")
  expect (before.start, before.end, before.energy.imported) == (five, five + 60, 60)
  expect before.flag_names() == ["partial", "clock_back"]

  expect meter.run(930, 3_600).map(it => it.flag_names().join(",")) == ["partial,clock_back", ""]
  expect meter.totals
    == Totals { shoulder: Energy { imported: 30 }, peak: Energy { imported: 960 } }
}

test "a correction on the quarter-hour makes no empty interval, and still shows" {
  var meter = Meter(900)
  expect meter.set_clock(9_000) == Cut { finished: none }
  expect meter.set_clock(1_800) == Cut { finished: none }
  expect meter.run(900, 0).map(it => it.flag_names().join(",")) == ["clock_forward,clock_back"]
}

test "setting the clock to the time that it shows does nothing" {
  var meter = Meter(0)
  _ = meter.run(10, 500)
  before = copy meter
  expect meter.set_clock(10) is none and meter == before
}

test "an outage that ends on the quarter-hour doesn't flag the next interval" {
  var meter = Meter(0)
  _ = meter.run(899, 3_600)
  expect meter.count_second(:down, 1)?.flags.outage == true
  expect meter.run(900, 3_600).map(it => it.flag_names().size) == [0]
}

test "demand ignores exports and corrections of the clock" {
  var meter = Meter(9_000)
  _ = meter.run(450, 4_000)
  _ = meter.run(450, -4_000)
  for _ in 0..3 {
    _ = meter.set_clock(9_000)
    _ = meter.run(900, 1_500)
  }

  expect demand.average_watts(meter.demand.peak.joules) == 2_000
}
