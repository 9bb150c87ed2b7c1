// Parses a line into a request. README.md describes each one.
import ./clock
import ./energy { Watts }
import ./household { Load }
import ./intervals { IntervalNumber }
import ./rejection { Rejection }

// The most records that one reply holds.
pub const max_page_size = 1_000

pub type PageSize = Int where 1 <= it <= max_page_size

// How much time one command can let pass. It's all one change, which other changes wait for.
pub type Seconds = Int where 1 <= it <= 31 * clock.day

pub type Request = login(token: Text) | query(Query) | command(Command)

// A request that only reads.
pub type Query = totals | intervals(first: IntervalNumber, count: PageSize)

// A request that changes the meter, or the world around it.
pub type Command = run(Seconds) | set_load(Load?)

pub fn parse(line: [u8]) -> Request {
  text = line.utf8() else fail Rejection.unknown_command
  words = text.words().list()
  verb = words.first() else fail Rejection.unknown_command
  arguments = words[1..]
  request: Request? = match verb {
    "LOGIN" => if arguments is [token] { :login(token) } else { none }
    "TOTALS" => if arguments.is_empty() { :query(:totals) } else { none }
    "INTERVALS" => parse_intervals(arguments)
    "RUN" => parse_seconds(arguments).map(seconds => Request.command(:run(seconds)))
    "LOAD" => parse_load(arguments)
    else => fail Rejection.unknown_command
  }

  request else fail Rejection.bad_arguments
}

fn parse_intervals(arguments: [Str]) -> Request? {
  [first, count] = arguments else return none
  number = try IntervalNumber.of(try first.to_int())
  :query(:intervals(number, try PageSize.of(try count.to_int())))
}

fn parse_seconds(arguments: [Str]) -> Seconds? {
  [seconds] = arguments else return none
  Seconds.of(try seconds.to_int())
}

fn parse_load(arguments: [Str]) -> Request? {
  if arguments is ["AUTO"] { return :command(:set_load(none)) }
  [use, solar] = arguments else return none
  :command(:set_load(Load { use: try parse_watts(use), solar: try parse_watts(solar) }))
}

fn parse_watts(word: Str) -> Watts? { Watts.of(try word.to_int()) }
