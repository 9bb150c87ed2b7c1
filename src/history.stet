// The finished intervals, which can be found by number or by the clock's time.
import server/store
import ./clock { Time }
import ./energy { Direction, Tariff, Totals }
import ./intervals { Flags, Interval, IntervalNumber }
import ./rejection { Rejection }

pub type Numbered = (IntervalNumber, Interval)

// A clock that's set back gives several intervals the same start, so the key has the number too.
pub data Indexes { by_start: store.Index<(Time, IntervalNumber)> }

pub Indexes is store.Indexes<IntervalNumber, Interval> {
  fn add_keys(edit self, number: IntervalNumber, interval: Interval) {
    @by_start.add((interval.start, number))
  }
}

pub type History {
  pub readonly intervals: store.Table<IntervalNumber, Interval, store.InMemory, Indexes> =
    store.Table(),
}

pub History is store.Tables

pub fn History.new() -> History { History {} }

// The number that the open interval will be recorded under.
pub fn History.next_number(self) -> IntervalNumber { @intervals.size() + 1 }

// What's true of every history that a meter can record.
pub spec fn History.is_sound(self) -> Bool {
  every number: IntervalNumber {
    if @intervals.row(number) is some(row) {
      number < @next_number()
        and row.is_in_one_quarter_hour()
        and row.flags.repeated == @covers_before(number, row)
    } else {
      number >= @next_number()
    }
  }
}

// Whether an interval that's numbered below `number` has any of the same time as `interval`.
pub spec fn History.covers_before(self, number: Int, interval: Interval) -> Bool {
  any earlier: IntervalNumber {
    earlier < number and @intervals.row(earlier) is some(row) and row.overlaps(interval)
  }
}

// **An interval with no flags** is one whole quarter-hour, and no earlier one has any of its time.
pub proof fn unflagged_is_whole_and_first(history: History, number: IntervalNumber) {
  require history.is_sound()
  claim if history.intervals.row(number) is some(row) and row.flag_names().is_empty() {
    row.start % 900 == 0 and row.end == row.start + 900 and not history.covers_before(number, row)
  }
}

// The watt-hours of one tariff and direction in the intervals from `first` up to `end`.
pub spec fn History.energy_of(
  self,
  first: Int,
  end: Int,
  tariff: Tariff,
  direction: Direction,
) -> Int {
  decreases end - first
  claim result >= 0

  if end <= first { return 0 }
  @energy_of(first, end - 1, tariff, direction) + @share_of(end - 1, tariff, direction)
}

spec fn History.share_of(self, number: Int, tariff: Tariff, direction: Direction) -> Int {
  key = IntervalNumber.of(number) else return 0
  @intervals.row(key)?.share_of(tariff, direction) else 0
}

// Whether the intervals that are numbered below `end` add up to `totals`.
pub spec fn History.adds_up_to(self, end: IntervalNumber, totals: Totals) -> Bool {
  end <= @next_number() and every tariff: Tariff {
    every direction: Direction {
      @energy_of(1, end, tariff, direction) == totals.under(tariff).get(direction)
    }
  }
}

// The sum of all the intervals below `end` can be split at any number.
pub proof fn energy_splits(
  history: History,
  middle: Int,
  end: Int,
  tariff: Tariff,
  direction: Direction,
) {
  require 1 <= middle <= end
  decreases end - middle
  claim history.energy_of(1, end, tariff, direction)
    == history.energy_of(1, middle, tariff, direction)
      + history.energy_of(middle, end, tariff, direction)

  if middle < end { energy_splits(history, middle, end - 1, tariff, direction) }
}

// Records the interval that the meter has just finished, if there is one.
pub fn History.record(edit self, finished: Interval?) {
  claim if (old self).is_sound() and (finished?.is_in_one_quarter_hour() else true) { @is_sound() }

  // The sums up to each earlier interval stay as they were, and the sum of them all gains this one.
  claim every end: IntervalNumber {
    every tariff: Tariff {
      every direction: Direction {
        if end <= (old self).next_number() {
          @energy_of(1, end, tariff, direction) == (old self).energy_of(1, end, tariff, direction)
        }
      }
    }
  }

  claim every tariff: Tariff {
    every direction: Direction {
      @energy_of(1, @next_number(), tariff, direction)
        == (old self).energy_of(1, (old self).next_number(), tariff, direction)
          + (finished?.share_of(tariff, direction) else 0)
    }
  }

  if finished is some(interval) { @intervals.insert(@next_number(), @flag_repeat(interval)) }
}

// Returns an interval that isn't recorded yet, flagged if one that is covers some of the same time.
pub fn History.flag_repeat(self, take interval: Interval) -> Interval {
  claim if @is_sound() {
    result.flags.repeated == @covers_before(@next_number(), old interval)
  }

  claim result == Interval {
    ..old interval,
    flags: Flags { ..old interval.flags, repeated: result.flags.repeated },
  }

  // No interval crosses a quarter-hour, so only those in the same one can overlap.
  quarter_hour = interval.start - interval.start % clock.interval_seconds
  neighbors = @intervals.all_by(it => it.by_start).from(quarter_hour).before(interval.end)
  prove every number: IntervalNumber {
    if @intervals.row(number) is some(row) and quarter_hour <= row.start < interval.end {
      neighbors.rows_left().get(number) == row
    }
  }

  prove every number: IntervalNumber {
    if neighbors.rows_left().get(number) is some(row) { @intervals.row(number) == row }
  }

  for neighbor in take neighbors {
    invariant interval == old interval
    invariant every number: IntervalNumber {
      if _rest.rows_left().get(number) is some(row) { @intervals.row(number) == row }
    }

    invariant every number: IntervalNumber {
      if @intervals.row(number) is some(row)
          and row.start >= quarter_hour
          and row.overlaps(interval) {
        _rest.rows_left().has(number)
      }
    }

    row = neighbor.value()
    if max(row.start, interval.start) < min(row.end, interval.end) {
      prove @intervals.row(neighbor.key()) == row
      interval.flags.repeated = true
      return interval
    }
  }

  interval.flags.repeated = false
  interval
}

// Returns up to `count` intervals, starting with number `first`.
pub fn History.from_number(self, first: IntervalNumber, count: Size) -> List<Numbered> {
  @intervals.all().from(first).limit(count).to_list()
}

// Returns up to `count` of the intervals that start at or after `from` and before `to`, in order of
// start and then of number. For a later page, `after` is the last interval of the one before.
pub fn History.between(
  self,
  from: Time,
  to: Time,
  after: IntervalNumber?,
  count: Size,
) -> List<Numbered> {
  var walk = @intervals.all_by(it => it.by_start).from(from).before(to)
  if after is some(number) {
    last_read = @intervals.get(number) else fail Rejection.no_such_interval
    walk = walk.after((last_read.start, number))
  }

  walk.limit(count).to_list()
}
