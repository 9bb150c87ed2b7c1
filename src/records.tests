test "an interval's line has its number, span, tariff, energy and flags" {
  counted = Energy { imported: 12, exported: 5 }
  expect interval(3, Interval { start: 0, end: 900, tariff: :peak, energy: counted })
    == "interval number=3 start=1970-01-01T00:00:00Z end=1970-01-01T00:15:00Z tariff=peak "
      + "import_wh=12 export_wh=5 flags=none"
  expect interval(3, Interval { start: 1, end: 900, tariff: :peak }).ends_with(" flags=partial")
}
