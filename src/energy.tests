test "each tariff starts on its hour" {
  for (hour, before, after) in [
    (7, Tariff.off_peak, Tariff.shoulder),
    (17, Tariff.shoulder, Tariff.peak),
    (21, Tariff.peak, Tariff.shoulder),
    (22, Tariff.shoulder, Tariff.off_peak),
    (24, Tariff.off_peak, Tariff.off_peak),
  ] {
    expect tariff_at(hour * 3600 - 1) == before and tariff_at(hour * 3600) == after
  }
}

test "part of a watt-hour is kept for later, and isn't canceled by the other direction" {
  var remainder = Remainder {}
  expect remainder.count_second(3_599) == Energy {}
  expect remainder.count_second(-3_599) == Energy {}
  expect remainder.count_second(1) == Energy { imported: 1 }
  expect remainder.count_second(-3_602) == Energy { exported: 2 }
  expect remainder == Remainder { exported: 1 }
}
