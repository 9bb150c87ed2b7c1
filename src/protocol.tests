expect parse("INTERVALS 7 1000") == :intervals(7, 1000)
expect parse("  INTERVALS   7 1 ") == :intervals(7, 1)

test "a line that isn't a request is told apart from one with bad arguments" {
  expect parse(each("", " ", "HELLO", "intervals 1 1")) fails :unknown_command
  expect parse([0xff]) fails :unknown_command
}

test "a page has a first number and a size" {
  arguments = each("", "1", "0 1", "1 0", "1 1001", "1 x", "1 1 1", "99999999999999999999 1")
  expect parse("INTERVALS {arguments}") fails :bad_arguments
}

test "no line makes the parser panic" (line: List<u8>) {
  _ = parse(line) catch _ {}
}
