fn history_of(spans: [(Time, Time)]) -> History {
  var history = History.new()
  for (start, end) in spans { history.record(Interval { start, end, tariff: :off_peak }) }
  history
}

fn numbers(page: [Numbered]) -> List<Int> { page.map(((number, _)) => Int(number)) }

test "intervals are read in pages, by number" {
  history = history_of([(900, 1_800), (0, 900), (900, 1_800), (1_800, 2_700)])
  expect numbers(history.from_number(2, 2)) == [2, 3]
  expect numbers(history.from_number(4, 2)) == [4]
  expect history.from_number(5, 2) == []
}

test "a range has each interval that starts in it, and pages can split a repeated time" {
  history = history_of([(900, 1_800), (0, 900), (900, 1_800), (1_800, 2_700)])
  expect numbers(history.between(0, 1_801, none, 9)) == [2, 1, 3, 4]
  expect numbers(history.between(1, 1_800, none, 9)) == [1, 3]
  expect history.between(900, 900, none, 9) == []

  expect numbers(history.between(0, 9_000, none, 2)) == [2, 1]
  expect numbers(history.between(0, 9_000, 1, 2)) == [3, 4]
  expect history.between(0, 9_000, 4, 2) == []
  expect history.between(0, 9_000, 5, 2) fails :no_such_interval
}

test "a page stays in its range, even after an interval that's outside it" {
  history = history_of([(0, 900), (900, 1_800), (1_800, 2_700), (2_700, 3_600)])
  expect numbers(history.between(1_800, 2_700, 1, 9)) == [3]
  expect history.between(0, 900, 3, 9) == []
}

test "an interval is repeated only if it shares a second with an earlier one" {
  (start, end, is_repeated) = each(
    (900, 1_000, false),
    (900, 1_001, true),
    (1_099, 1_800, true),
    (1_100, 1_800, false),
    (0, 900, false),
  )
  history = history_of([(1_000, 1_100), (start, end)])
  expect history.from_number(1, 2).map(((_, it)) => it.flags.repeated) == [false, is_repeated]
}

test "a quarter-hour's last second is repeated, though the earlier interval began long before" {
  history = history_of([(900, 1_800), (1_799, 1_800)])
  expect history.from_number(1, 2).map(((_, it)) => it.flags.repeated) == [false, true]
}

test "an interval with no clock time isn't repeated, and makes no other so" {
  history = history_of([(1_000, 1_000), (1_000, 1_000), (900, 1_800), (1_000, 1_000), (900, 900)])
  expect history.from_number(1, 5).count(((_, it)) => not it.flags.repeated) == 5
}
