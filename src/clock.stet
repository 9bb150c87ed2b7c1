// Times, as a clock shows them.
import time

pub const minute = 60
pub const hour = 60 * minute
pub const day = 24 * hour

// Intervals end on the clock's quarter-hours.
pub const interval_seconds = 15 * minute

// The most time that passes in one change to the store, which other changes have to wait for.
pub const max_step_seconds = 31 * day

// Whole seconds since 1970 in UTC, up to the end of the year 9999.
pub type Time = Int where 0 <= it <= 253_402_300_799

// How often a clock ticks in one true second. It's once, unless the clock drifts.
pub type Ticks = Int where 0 <= it <= 2

// A clock can't be set to the year 3000 or later, which leaves it plenty of time to run.
const first_unsettable = 32_503_680_000

pub fn settable(at: Time) -> Time? {
  if at < first_unsettable { at } else { none }
}

// Part of a second is dropped.
pub fn of_moment(moment: Moment) -> Time? {
  if moment < Moment.epoch() { none } else { Time.of(moment.seconds()) }
}

pub fn format(at: Time) -> Text { time.Timestamp.of(Moment.from_seconds(at)).format_fixed(0) }

expect format(1_798_761_600) == "2027-01-01T00:00:00Z"
expect of_moment(Moment.from_ms(1_999)) == 1 and of_moment(Moment.from_ms(-1)) is none
