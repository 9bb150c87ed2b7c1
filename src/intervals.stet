// One record of the meter's history.
import ./clock { Time }
import ./energy { Direction, Energy, Tariff, WattHours }

// Intervals are numbered from 1 in the order that they were recorded, whatever the clock showed.
pub type IntervalNumber = Int where it >= 1

// What happened during an interval, or at one of its ends.
pub data Flags {
  outage: Bool = false,         // The meter had no power for some or all of it.
  disconnected: Bool = false,   // The supply switch was open for some or all of it.
  clock_forward: Bool = false,  // The clock was set forward.
  clock_back: Bool = false,     // The clock was set back.
  repeated: Bool = false,       // An earlier interval covers some of the same time.
  billing: Bool = false,        // The end of a billing period cut its quarter-hour in two.
}

// The two flags that a true second can set.
pub fn Flags.of_supply(self) -> (Bool, Bool) { (@outage, @disconnected) }

pub fn Flags.mark_correction(edit self, is_forward: Bool) {
  if is_forward { @clock_forward = true } else { @clock_back = true }
}

// The energy of the true seconds that began while the clock ran from `start` up to `end`. A slow
// clock may not have moved in that time.
pub data Interval {
  start: Time,
  end: Time,
  tariff: Tariff,
  energy: Energy = Energy {},
  flags: Flags = Flags {},
}

// Returns an interval in which no time has passed yet.
pub fn starting_at(start: Time) -> Interval {
  Interval { start, end: start, tariff: energy.tariff_at(start) }
}

pub fn Interval.seconds(self) -> Int { @end - @start }

// Whether it has neither clock time nor watt-hours.
pub fn Interval.is_empty(self) -> Bool { @start == @end and @energy == Energy {} }

// Returns what the interval adds to one of the totals.
pub fn Interval.share_of(self, tariff: Tariff, direction: Direction) -> WattHours {
  if @tariff == tariff { @energy.get(direction) } else { 0 }
}

// Whether it's inside one of the clock's quarter-hours, and has some time or energy in it.
pub spec fn Interval.is_in_one_quarter_hour(self) -> Bool {
  @start <= @end <= @start - @start % 900 + 900 and (@start < @end or @energy != Energy {})
}

// Whether the two have a second of clock time in common.
pub spec fn Interval.overlaps(self, other: Interval) -> Bool {
  max(@start, other.start) < min(@end, other.end)
}

// Returns the names of all the ways in which the interval is irregular.
pub fn Interval.flag_names(self) -> List<Str> {
  claim result.is_empty() == (@end - @start == 900 and @flags == Flags {})

  var names = List<Str>()
  if @end - @start != clock.interval_seconds { names.push("partial") }
  if @flags.outage { names.push("outage") }
  if @flags.disconnected { names.push("disconnected") }
  if @flags.clock_forward { names.push("clock_forward") }
  if @flags.clock_back { names.push("clock_back") }
  if @flags.repeated { names.push("repeated") }
  if @flags.billing { names.push("billing") }
  names
}
