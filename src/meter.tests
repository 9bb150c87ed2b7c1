import ./energy { Energy }

// Counts that many seconds of `flow`, and returns the intervals that finished.
fn Meter.run(edit self, seconds: Int, flow: Flow) -> List<Interval> {
  var finished = List<Interval>()
  for _ in 0..seconds {
    if @tick(flow) is some(interval) { finished.push(interval) }
  }

  finished
}

test "intervals end on the quarter-hour, and their energy goes to their own tariff" {
  seven = 7 * clock.hour
  var meter = Meter(seven - 300)
  expect meter.run(1_260, 1_200) == [
    Interval {
      start: seven - 300,
      end: seven,
      tariff: :off_peak,
      energy: Energy { imported: 100 },
    },
    Interval {
      start: seven,
      end: seven + 900,
      tariff: :shoulder,
      energy: Energy { imported: 300 },
    },
  ]
  expect meter.open.energy == Energy { imported: 20 }
  expect meter.totals
    == Totals { off_peak: Energy { imported: 100 }, shoulder: Energy { imported: 320 } }
}

test "an interval with equal imports and exports shows both" {
  var meter = Meter(0)
  expect meter.run(450, 2_000) == []
  expect meter.run(450, -2_000).map(it => it.energy) == [Energy { imported: 250, exported: 250 }]
}

test "a load too small for one interval to show is counted in a later one" {
  var meter = Meter(0)
  expect meter.run(3_600, 1).map(it => it.energy.imported) == [0, 0, 0, 1]
}
