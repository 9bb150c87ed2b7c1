// Parses a line into a request. README.md describes each one.
import ./intervals { IntervalNumber }
import ./rejection { Rejection }

// The most records that one reply holds.
pub const max_page_size = 1_000

pub type PageSize = Int where 1 <= it <= max_page_size

// A request that only reads.
pub type Query = intervals(first: IntervalNumber, count: PageSize)

pub fn parse(line: [u8]) -> Query {
  text = line.utf8() else fail Rejection.unknown_command
  words = text.words().list()
  verb = words.first() else fail Rejection.unknown_command
  arguments = words[1..]
  request = match verb {
    "INTERVALS" => parse_intervals(arguments)
    else => fail Rejection.unknown_command
  }

  request else fail Rejection.bad_arguments
}

fn parse_intervals(arguments: [Str]) -> Query? {
  [first, count] = arguments else return none
  :intervals(try IntervalNumber.of(try first.to_int()), try PageSize.of(try count.to_int()))
}
