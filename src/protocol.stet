// Parses a line into a request. README.md describes each one.
import time
import ./billing { PeriodNumber }
import ./clock { Time }
import ./energy { Watts }
import ./events { EventNumber }
import ./household { Load }
import ./intervals { IntervalNumber }
import ./rejection { Rejection }
import ./site { Drift }

// The most records that one reply holds.
pub const max_page_size = 1_000

pub type PageSize = Int where 1 <= it <= max_page_size

// How much time one command can let pass, or set a timer for.
pub type Seconds = Int where 1 <= it <= clock.max_step_seconds

pub type Request = login(token: Text) | query(Query) | command(Command)

// A request that only reads.
pub type Query =
  | status
  | totals
  | bill(PeriodNumber)
  | site
  | intervals(first: IntervalNumber, count: PageSize)
  | range(from: Time, to: Time, after: IntervalNumber?)
  | events(first: EventNumber, count: PageSize)
  | why(interval: IntervalNumber, after: EventNumber?)

// A request that changes the meter, or the world around it.
pub type Command =
  | set_clock(Time)
  | close_period(PeriodNumber)
  | disconnect(Seconds?)
  | reconnect
  | run(Seconds)
  | outage(Seconds)
  | set_load(Load?)
  | set_drift(Drift)
  | set_generator(is_on: Bool)

pub fn parse(line: [u8]) -> Request {
  text = line.utf8() else fail Rejection.unknown_command
  words = text.words().list()
  verb = words.first() else fail Rejection.unknown_command
  arguments = words[1..]
  request: Request? = match verb {
    "LOGIN" => if arguments is [token] { :login(token) } else { none }
    "STATUS" => alone(:query(:status), arguments)
    "TOTALS" => alone(:query(:totals), arguments)
    "SITE" => alone(:query(:site), arguments)
    "INTERVALS" => parse_intervals(arguments)
    "RANGE" => parse_range(arguments)
    "EVENTS" => parse_events(arguments)
    "WHY" => parse_why(arguments)
    "BILL" => parse_period(arguments).map(period => Request.query(:bill(period)))
    "CLOSE" => parse_period(arguments).map(period => Request.command(:close_period(period)))
    "SETCLOCK" => parse_set_clock(arguments)
    "DISCONNECT" => parse_disconnect(arguments)
    "RECONNECT" => alone(:command(:reconnect), arguments)
    "RUN" => parse_seconds(arguments).map(seconds => Request.command(:run(seconds)))
    "OUTAGE" => parse_seconds(arguments).map(seconds => Request.command(:outage(seconds)))
    "LOAD" => parse_load(arguments)
    "DRIFT" => parse_drift(arguments)
    "GENERATOR" => parse_generator(arguments)
    else => fail Rejection.unknown_command
  }

  request else fail Rejection.bad_arguments
}

// For a request that takes no arguments.
fn alone(request: Request, arguments: [Str]) -> Request? {
  if arguments.is_empty() { request } else { none }
}

fn parse_intervals(arguments: [Str]) -> Request? {
  [first, count] = arguments else return none
  number = try IntervalNumber.of(try first.to_int())
  :query(:intervals(number, try PageSize.of(try count.to_int())))
}

fn parse_range(arguments: [Str]) -> Request? {
  [first, second, ..] = arguments else return none
  from = try parse_time(first)
  to = try parse_time(second)
  if to < from { return none }
  match arguments[2..] {
    [] => :query(:range(from, to, none))
    [after] => :query(:range(from, to, try IntervalNumber.of(try after.to_int())))
    else => none
  }
}

fn parse_events(arguments: [Str]) -> Request? {
  [first, count] = arguments else return none
  number = try EventNumber.of(try first.to_int())
  :query(:events(number, try PageSize.of(try count.to_int())))
}

fn parse_why(arguments: [Str]) -> Request? {
  [first, ..] = arguments else return none
  interval = try IntervalNumber.of(try first.to_int())
  match arguments[1..] {
    [] => :query(:why(interval, none))
    [after] => :query(:why(interval, try EventNumber.of(try after.to_int())))
    else => none
  }
}

fn parse_period(arguments: [Str]) -> PeriodNumber? {
  [period] = arguments else return none
  PeriodNumber.of(try period.to_int())
}

fn parse_set_clock(arguments: [Str]) -> Request? {
  [to] = arguments else return none
  :command(:set_clock(try clock.settable(try parse_time(to))))
}

fn parse_disconnect(arguments: [Str]) -> Request? {
  if arguments.is_empty() { return :command(:disconnect(none)) }
  :command(:disconnect(try parse_seconds(arguments)))
}

fn parse_seconds(arguments: [Str]) -> Seconds? {
  [seconds] = arguments else return none
  Seconds.of(try seconds.to_int())
}

fn parse_load(arguments: [Str]) -> Request? {
  if arguments is ["AUTO"] { return :command(:set_load(none)) }
  [use, solar] = arguments else return none
  :command(:set_load(Load { use: try parse_watts(use), solar: try parse_watts(solar) }))
}

fn parse_drift(arguments: [Str]) -> Request? {
  [drift] = arguments else return none
  :command(:set_drift(try Drift.of(try drift.to_int())))
}

fn parse_generator(arguments: [Str]) -> Request? {
  match arguments {
    ["ON"] => :command(:set_generator(true))
    ["OFF"] => :command(:set_generator(false))
    else => none
  }
}

fn parse_time(word: Str) -> Time? { clock.of_moment(try time.parse(word)) }

fn parse_watts(word: Str) -> Watts? { Watts.of(try word.to_int()) }
