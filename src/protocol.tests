expect parse("INTERVALS 7 1000") == :query(:intervals(7, 1000))
expect parse("  INTERVALS   7 1 ") == :query(:intervals(7, 1))
expect parse("EVENTS 7 1000") == :query(:events(7, 1000))
expect parse("RUN 2678400") == :command(:run(2_678_400))
expect parse("DISCONNECT") == :command(:disconnect(none))
expect parse("DISCONNECT 1") == :command(:disconnect(1))
expect parse("DRIFT -10000") == :command(:set_drift(-10_000))
expect parse("SETCLOCK 1970-01-01T02:00:01.9+01:00") == :command(:set_clock(3_601))
expect parse("LOAD AUTO") == :command(:set_load(none))
expect parse("LOAD 100000 0") == :command(:set_load(Load { use: 100_000, solar: 0 }))

test "a line that isn't a request is told apart from one with bad arguments" {
  expect parse(each("", " ", "HELLO", "intervals 1 1")) fails :unknown_command
  expect parse([0xff]) fails :unknown_command
}

test "a page has a first number and a size" {
  arguments = each("", "1", "0 1", "1 0", "1 1001", "1 x", "1 1 1", "99999999999999999999 1")
  expect parse("{each("INTERVALS", "EVENTS")} {arguments}") fails :bad_arguments
}

test "an argument that's missing, extra or out of range is rejected" {
  for line in [
    "LOGIN", "TOTALS 1", "CLOSE", "RECONNECT NOW", "GENERATOR 1", "BILL 0", "RUN", "RUN 0",
    "RUN 2678401", "LOAD 5", "LOAD -1 0", "LOAD 0 100001", "DRIFT 10001",
  ] {
    expect parse(line) fails :bad_arguments
  }
}

test "a clock can be set to a real time in the years 1970 to 2999" {
  expect parse("SETCLOCK 2999-12-31T23:59:59Z") is :command(_)
  to = each("1969-12-31T23:59:59Z", "3000-01-01T00:00:00Z", "2027-02-30T00:00:00Z", "noon")
  expect parse("SETCLOCK {to}") fails :bad_arguments
}

test "a range has two times in order, and may go on after an interval" {
  (early, late) = ("1970-01-01T00:00:05Z", "9999-12-31T23:59:59Z")
  expect parse("RANGE {early} {late}") == :query(:range(5, 253_402_300_799, none))
  expect parse("RANGE {early} {early} 7") == :query(:range(5, 5, 7))
  arguments = each("{early}", "{late} {early}", "{early} {late} 0", "{early} {late} 1 1")
  expect parse("RANGE {arguments}") fails :bad_arguments
}

test "WHY has an interval, and may go on after an event" {
  expect parse("WHY 3") == :query(:why(3, none)) and parse("WHY 3 7") == :query(:why(3, 7))
  arguments = each("", "0", "-1", "x", "1.5", "1 0", "1 x", "1 1 1")
  expect parse("WHY {arguments}") fails :bad_arguments
}

test "no line makes the parser panic" (line: List<u8>) {
  _ = parse(line) catch _ {}
}
