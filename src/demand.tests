fn demand_after(stretches: [(Int, Watts)]) -> Demand {
  var demand = Demand(), now = 0
  for (seconds, watts) in stretches {
    for _ in 0..seconds {
      now += 1
      demand.add_second(watts, now)
    }
  }

  demand
}

test "a burst that straddles two intervals counts in full" {
  demand = demand_after([(450, 0), (900, 8_000), (2_000, 100)])
  expect average_watts(demand.peak.joules) == 8_000 and demand.peak.at == 1_350
  expect average_watts(demand.joules) == 100
}

test "a short burst is averaged over the whole window, even at the start" {
  expect average_watts(demand_after([(60, 9_000)]).peak.joules) == 600
}

test "of two equal peaks, the first is kept" {
  expect demand_after([(900, 500), (900, 0), (900, 500)]).peak.at == 900
}

test "with no import there's no peak" { expect demand_after([(1_000, 0)]).peak == Peak {} }
