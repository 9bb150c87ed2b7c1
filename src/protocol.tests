expect parse("INTERVALS 7 1000") == :query(:intervals(7, 1000))
expect parse("  INTERVALS   7 1 ") == :query(:intervals(7, 1))
expect parse("RUN 2678400") == :command(:run(2_678_400))
expect parse("LOAD AUTO") == :command(:set_load(none))
expect parse("LOAD 100000 0") == :command(:set_load(Load { use: 100_000, solar: 0 }))

test "a line that isn't a request is told apart from one with bad arguments" {
  expect parse(each("", " ", "HELLO", "intervals 1 1")) fails :unknown_command
  expect parse([0xff]) fails :unknown_command
}

test "a page has a first number and a size" {
  arguments = each("", "1", "0 1", "1 0", "1 1001", "1 x", "1 1 1", "99999999999999999999 1")
  expect parse("INTERVALS {arguments}") fails :bad_arguments
}

test "an argument that's missing, extra or out of range is rejected" {
  for line in [
    "LOGIN", "TOTALS 1", "RUN", "RUN 0", "RUN 2678401", "LOAD 5", "LOAD -1 0", "LOAD 0 100001",
  ] {
    expect parse(line) fails :bad_arguments
  }
}

test "no line makes the parser panic" (line: List<u8>) {
  _ = parse(line) catch _ {}
}
