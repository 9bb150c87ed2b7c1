test "a drifting clock gains or loses its share, however the time is cut up" {
  (drift, expected) = each((0, 100_000), (250, 100_025), (-10_000, 99_000))
  step = each(1, 100_000)
  var site = Site { drift }, counted = 0
  while site.now < 100_000 { counted += site.pass(step) }
  expect counted == expected
}
