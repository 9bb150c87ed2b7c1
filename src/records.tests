test "an interval's line has its number, span, tariff, energy and flags" {
  counted = Energy { imported: 12, exported: 5 }
  expect interval(3, Interval { start: 0, end: 900, tariff: :peak, energy: counted })
    == "interval number=3 start=1970-01-01T00:00:00Z end=1970-01-01T00:15:00Z tariff=peak "
      + "import_wh=12 export_wh=5 flags=none"
  expect interval(3, Interval { start: 1, end: 900, tariff: :peak }).ends_with(" flags=partial")
}

test "a name keeps its ASCII letters, digits, hyphens, underscores and dots, and nothing else" {
  expect by_field("azAZ09-_.") == "by=azAZ09-_."
  expect by_field("a b~%=+/é") == "by=a%20b%7E%25%3D%2B%2F%C3%A9"
}
