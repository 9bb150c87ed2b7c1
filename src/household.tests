const new_year = 1_798_761_600
const june = new_year + 151 * clock.day

// Returns the kilowatt-hours that are used and made in the four weeks from `start`.
fn four_weeks(seed: Int, start: Time) -> (Int, Int) {
  loads = List.filled_by(28 * 1_440, minute => load_at(seed, start + minute * 60))
  (loads.sum(load => load.use) / 60_000, loads.sum(load => load.solar) / 60_000)
}

test "the household uses a believable amount, and makes far more in summer than in winter" {
  seed = each(1, 2)
  (used, summer_solar) = four_weeks(seed, june)
  (_, winter_solar) = four_weeks(seed, new_year)
  expect 250 <= used <= 600
  expect 0 < 3 * winter_solar < summer_solar <= 1_000
}

test "something is always on, the panels sleep at night, and a minute's load is steady" (
  seed: Int,
  at: Time,
) {
  load = load_at(seed, at)
  expect load.use > 0
  if not (3 <= at % clock.day / clock.hour < 21) { expect load.solar == 0 }
  expect load == load_at(seed, at - at % 60)
}

test "another seed is another household" { expect four_weeks(1, june) != four_weeks(2, june) }
