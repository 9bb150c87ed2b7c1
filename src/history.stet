// The finished intervals, which can be found by number or by the clock's time.
import server/store
import ./clock { Time }
import ./intervals { Interval, IntervalNumber }
import ./rejection { Rejection }

pub type Numbered = (IntervalNumber, Interval)

// A clock that's set back gives several intervals the same start, so the key has the number too.
pub data Indexes { by_start: store.Index<(Time, IntervalNumber)> }

pub Indexes is store.Indexes<IntervalNumber, Interval> {
  fn add_keys(edit self, number: IntervalNumber, interval: Interval) {
    @by_start.add((interval.start, number))
  }
}

pub type History {
  pub readonly intervals: store.Table<IntervalNumber, Interval, store.InMemory, Indexes> =
    store.Table(),
}

pub History is store.Tables

pub fn History.new() -> History { History {} }

// The number that the open interval will be recorded under.
pub fn History.next_number(self) -> IntervalNumber { @intervals.size() + 1 }

// Records the interval that the meter has just finished, if there is one.
pub fn History.record(edit self, finished: Interval?) {
  if finished is some(interval) { @intervals.insert(@next_number(), @flag_repeat(interval)) }
}

// Returns an interval that isn't recorded yet, flagged if one that is covers some of the same time.
pub fn History.flag_repeat(self, take interval: Interval) -> Interval {
  // No interval crosses a quarter-hour, so only those in the same one can overlap.
  quarter_hour = interval.start - interval.start % clock.interval_seconds
  neighbors = @intervals.all_by(it => it.by_start).from(quarter_hour).before(interval.end)
  interval.flags.repeated =
    (take neighbors).any(row => min(row.value().end, interval.end) > interval.start)
  interval
}

// Returns up to `count` intervals, starting with number `first`.
pub fn History.from_number(self, first: IntervalNumber, count: Size) -> List<Numbered> {
  @intervals.all().from(first).limit(count).to_list()
}

// Returns up to `count` of the intervals that start at or after `from` and before `to`, in order of
// start and then of number. For a later page, `after` is the last interval of the one before.
pub fn History.between(
  self,
  from: Time,
  to: Time,
  after: IntervalNumber?,
  count: Size,
) -> List<Numbered> {
  var walk = @intervals.all_by(it => it.by_start).from(from).before(to)
  if after is some(number) {
    last_read = @intervals.get(number) else fail Rejection.no_such_interval
    walk = walk.after((last_read.start, number))
  }

  walk.limit(count).to_list()
}
