// What the store's rules ask of each change. These only compare the data before and after, and call
// none of the code that changes it.
import ./billing { Reading }
import ./demand { Peak }
import ./energy { Direction, Energy, Tariff, Totals }
import ./events { EventLog, EventNumber }
import ./intervals { Flags, Interval, IntervalNumber }
import ./meter { Meter }
import ./state { State }

// ## What an operation claims, so that the rules can be proved of it

// Whether nothing that was counted or recorded has been lost or changed, and whatever was added is
// sound, balanced and fairly flagged. Any operation that may finish intervals claims this.
pub spec fn keeps_records(before: State, after: State) -> Bool {
  (if before.is_sound() { after.is_sound() })
    and keeps_every_joule(before.meter, after.meter)
    and keeps_flags_fair(before, after)
    and keeps_events(before.log, after.log)
    and after.meter.totals.is_at_least(before.meter.totals)
    and keeps_intervals(before, after)
    and every tariff: Tariff {
      every direction: Direction { is_balanced(before, after, tariff, direction) }
    }
}

// The same, for an operation that closes no period, and so has to carry the peak on too.
pub spec fn keeps_records_and_peak(before: State, after: State) -> Bool {
  keeps_records(before, after) and peak_goes_on(before.meter, after.meter)
}

// Whether the switch and its timer are as they were.
pub spec fn keeps_switch(before: State, after: State) -> Bool {
  after.meter.is_connected == before.meter.is_connected and after.timer == before.timer
}

// ## Sums

// Whether each total changed by as much as its intervals did, counting the open one.
pub fn adds_up(before: State, after: State) -> Bool {
  Tariff.all.all(tariff => {
    total_adds_up(before, after, tariff, :imported)
      and total_adds_up(before, after, tariff, :exported)
  })
}

fn total_adds_up(before: State, after: State, tariff: Tariff, direction: Direction) -> Bool {
  claim if is_balanced(before, after, tariff, direction) { result }

  after.history.intervals.total_change(
    before.history.intervals,
    interval => interval.share_of(tariff, direction),
  ) == after.meter.settled(tariff, direction) - before.meter.settled(tariff, direction)
}

// The same, in the terms that a proof can follow through a loop.
spec fn is_balanced(before: State, after: State, tariff: Tariff, direction: Direction) -> Bool {
  after.history.intervals.sum_change(
    before.history.intervals,
    interval => interval.share_of(tariff, direction),
  ) == after.meter.settled(tariff, direction) - before.meter.settled(tariff, direction)
}

// ## Parts of a watt-hour

// Whether neither direction has lost a joule, counting what's carried toward the next watt-hour.
pub fn keeps_every_joule(before: Meter, after: Meter) -> Bool {
  joules(after, :imported) >= joules(before, :imported)
    and joules(after, :exported) >= joules(before, :exported)
}

fn joules(device: Meter, direction: Direction) -> i128 {
  Totals { off_peak, shoulder, peak } = device.totals
  watt_hours =
    i128(off_peak.get(direction)) + i128(shoulder.get(direction)) + i128(peak.get(direction))
  spare = if direction is :imported { device.remainder.imported } else { device.remainder.exported }
  watt_hours * 3_600 + i128(spare)
}

// ## Flags

// Whether the interval that was open keeps its flags, and all time with the switch open is flagged.
// Only a timer says when in a change the switch moved, so one that moves it in any other way
// shouldn't count time too.
pub fn flags_are_fair(before: State, after: State) -> Bool {
  claim if keeps_intervals(before, after) and keeps_flags_fair(before, after) { result }

  is_flagged_fairly(before, after, after.history.next_number(), after.meter.open)
    and after.history.intervals.all_changes(before.history.intervals, (number, _, row) => {
      if row is some(interval) { is_flagged_fairly(before, after, number, interval) } else { true }
    })
}

// The same, in the terms that a proof can follow through a loop.
pub spec fn keeps_flags_fair(before: State, after: State) -> Bool {
  every_new_interval(before, after, (number, it) => is_flagged_fairly(before, after, number, it))
}

// Whether every finished interval is still as it was.
pub spec fn keeps_intervals(before: State, after: State) -> Bool {
  every number: IntervalNumber {
    if before.history.intervals.row(number) is some(row) {
      after.history.intervals.row(number) == row
    }
  }
}

// Whether a period that has just begun inside a quarter-hour has its first interval flagged. A slow
// clock can still show the start of a quarter-hour that already has energy in it.
pub fn flags_billing_cut(before: State, after: State) -> Bool {
  after.billing.open_period() == before.billing.open_period()
    or (after.billing.opening.at % 900 == 0 and before.meter.open.energy == Energy {})
    or after.meter.open.flags.billing
}

// Whether every interval that has gained a second since `before` is flagged as an outage.
pub spec fn is_all_outage(before: State, after: State) -> Bool {
  every_new_interval(before, after, (number, it) => {
    it.flags.outage or not has_gained_time(before, after, number, it)
  })
}

// Whether `holds` is true of each interval that has finished since `before`, and of the open one.
spec fn every_new_interval(
  before: State,
  after: State,
  holds: pure fn(IntervalNumber, Interval) -> Bool,
) -> Bool {
  before.history.next_number() <= after.history.next_number()
    and holds(after.history.next_number(), after.meter.open)
    and every number: IntervalNumber {
      if after.history.intervals.row(number) is some(row)
          and before.history.intervals.row(number) is none {
        before.history.next_number() <= number < after.history.next_number() and holds(number, row)
      }
    }
}

fn is_flagged_fairly(before: State, after: State, number: IntervalNumber, it: Interval) -> Bool {
  was_open = number == before.history.next_number()
  if was_open and not has_all(it.flags, before.meter.open.flags) { return false }
  was_supplied =
    after.meter.is_connected and (before.meter.is_connected or follows_timer(before, it))
  was_supplied or it.flags.disconnected or not has_gained_time(before, after, number, it)
}

// Whether there was a timer, and the seconds left on it neither began nor ticked in the interval.
fn follows_timer(before: State, it: Interval) -> Bool {
  timer = before.timer else return false
  left = timer.due - before.site.now
  left <= 0 or (it.start > clock_after(before, left - 1) and it.start >= clock_after(before, left))
}

// Whether the open interval has any flag that it's owed for the timer, and no later one is owed it.
pub spec fn has_left_timer_behind(before: State, after: State) -> Bool {
  timer = before.timer else return false
  left = timer.due - before.site.now
  (after.meter.open.flags.disconnected or follows_timer(before, after.meter.open))
    and (left <= 0
      or clock_after(before, left - 1) <= clock_after(before, left) <= after.meter.now())
}

// Whether the open interval has either gone on, or been recorded and followed by a later one.
pub spec fn moves_on(before: State, after: State) -> Bool {
  (number, start) = (before.history.next_number(), before.meter.open.start)
  if after.history.next_number() == number { return after.meter.open.start == start }
  after.history.next_number() == number + 1
    and after.history.intervals.row(number)?.start == start
    and after.meter.open.start > before.meter.now()
}

// One more true second keeps the flags fair, on either side of a timer's end.
pub proof fn second_keeps_flags_fair(first: State, before: State, after: State) {
  require keeps_intervals(first, before) and keeps_flags_fair(first, before)
  require keeps_intervals(before, after) and keeps_flags_fair(before, after)
  require moves_on(before, after) and after.meter.is_connected == before.meter.is_connected
  require after.site.now > before.site.now and after.meter.now() >= before.meter.now()

  spec was_reconnected = before.meter.is_connected and not first.meter.is_connected

  require if was_reconnected { has_left_timer_behind(first, before) }

  claim if was_reconnected { has_left_timer_behind(first, after) }
  claim keeps_flags_fair(first, after)
}

pub proof fn reconnecting_keeps_flags_fair(first: State, before: State, after: State) {
  require keeps_flags_fair(first, before)
  require identical(after.history, before.history) and after.meter.open == before.meter.open
  require after.site == before.site and (after.meter.is_connected or not before.meter.is_connected)
  claim keeps_flags_fair(first, after)
}

// What the meter's clock will show after that many true seconds.
pub fn clock_after(state: State, seconds: Int) -> Int {
  state.meter.now() + (state.site.phase + seconds * (1_000_000 + state.site.drift)) / 1_000_000
}

// Whether the interval has gained a second of the clock's, or a true one. It can only have the
// latter alone if it's still open, and a slow clock didn't tick in the last true second.
fn has_gained_time(before: State, after: State, number: IntervalNumber, it: Interval) -> Bool {
  had = if number == before.history.next_number() { before.meter.open.seconds() } else { 0 }
  has_stood_still =
    after.site.now > before.site.now and after.site.phase >= 1_000_000 + after.site.drift
  it.seconds() > had or (has_stood_still and number == after.history.next_number())
}

// This leaves out `repeated`, which is worked out from the history when an interval is recorded.
fn has_all(flags: Flags, earlier: Flags) -> Bool {
  (flags.outage or not earlier.outage)
    and (flags.disconnected or not earlier.disconnected)
    and (flags.clock_forward or not earlier.clock_forward)
    and (flags.clock_back or not earlier.clock_back)
    and (flags.billing or not earlier.billing)
}

// ## The timer

// Whether the timer goes when the switch closes, and passing time leaves both alone until it's due.
pub fn timer_is_fair(before: State, after: State) -> Bool {
  is_instant = after.site.now == before.site.now
  was_reconnected = after.meter.is_connected and not before.meter.is_connected
  if not was_reconnected { return is_instant or after.timer == before.timer }
  is_due = before.timer is some(timer) and timer.due <= after.site.now
  after.timer is none and (is_instant or is_due)
}

// ## The peak

// Whether the peak has either gone on from what it was, or moved to a new bill and started again.
pub fn peak_is_fair(before: State, after: State) -> Bool {
  period = before.billing.open_period()
  if after.billing.open_period() == period { return peak_goes_on(before.meter, after.meter) }
  after.billing.bills.get(period)?.peak == before.meter.demand.peak
    and after.meter.demand.peak == Peak {}
    and joules(after.meter, :imported) == joules(before.meter, :imported)
}

// Whether the peak is the same, or has risen to no more than the window held before plus what has
// been imported since. So with no import, it's the same.
pub fn peak_goes_on(before: Meter, after: Meter) -> Bool {
  drawn = joules(after, :imported) - joules(before, :imported)
  most = i128(before.demand.joules) + drawn
  (was, now) = (before.demand.peak, after.demand.peak)
  after.demand.joules <= most and (now == was or was.joules < now.joules <= most)
}

// ## Bills

// Whether the open period either goes on from the same reading, or has become a bill that runs from
// that reading to what the meter shows now.
pub fn periods_join_up(before: State, after: State) -> Bool {
  (period, was) = (before.billing.open_period(), before.billing.opening)
  opening = after.billing.opening
  if after.billing.open_period() == period {
    // Installing a meter dates its first period.
    return opening == if before.is_installed { was } else { Reading { ..was, at: opening.at } }
  }

  after.billing.open_period() == period + 1
    and after.billing.bills.get(period) is some(bill)
    and bill.opening == was
    and bill.closing == opening
    and opening.at == after.meter.now()
    and opening.totals == after.meter.totals
    and opening.next_interval == after.history.next_number()
    and after.meter.open.seconds() == 0
    and after.meter.open.energy == Energy {}
}

// ## The event log

// Whether no event has changed or gone, and the new ones have just the next numbers.
pub fn log_only_grows(before: State, after: State) -> Bool {
  after.log.events.all_changes(before.log.events, (number, was, _) => {
    was is none and before.log.next_number() <= number < after.log.next_number()
  })
}

// The same, in the terms that a proof can follow through a loop. It adds that no number is skipped.
pub spec fn keeps_events(before: EventLog, after: EventLog) -> Bool {
  before.next_number() <= after.next_number() and every number: EventNumber {
    if before.next_number() <= number < after.next_number() {
      before.events.row(number) is none and after.events.row(number) is not none
    } else {
      identical(after.events.row(number), before.events.row(number))
    }
  }
}
