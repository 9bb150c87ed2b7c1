// The meter's registers, and the rules for changing them. Other modules can't write its fields.
//
// It counts one second at a time. A method that finishes an interval returns it, and the caller
// has to record it.
import server/store
import ./clock { Time }
import ./demand { Demand }
import ./energy { Direction, Energy, Flow, Remainder, Tariff, Totals }
import ./intervals { Flags, Interval }
import ./rejection { Rejection }

pub type Meter {
  pub readonly open: Interval,  // the interval in progress, which ends at the clock's time
  pub readonly totals: Totals = Totals {},
  pub readonly remainder: Remainder = Remainder {},
  pub readonly demand: Demand = Demand(),
  pub readonly is_connected: Bool = true,  // whether the supply switch is closed
}
  // The open interval is inside one quarter-hour, and is counted under that time's tariff.
  claim @open.start <= @open.end
  claim @open.start / clock.interval_seconds == @open.end / clock.interval_seconds
  claim @open.tariff == energy.tariff_at(@open.start)
  claim if @open.start == @open.end { @open.energy == Energy {} }

pub Meter is store.Row

pub fn Meter.new(now: Time) -> Meter { Meter { open: intervals.starting_at(now) } }

// The time on the meter's clock.
pub fn Meter.now(self) -> Time { @open.end }

// The part of a total that belongs to finished intervals.
pub fn Meter.settled(self, tariff: Tariff, direction: Direction) -> Int {
  @totals.under(tariff).get(direction) - @open.share_of(tariff, direction)
}

// Whether the step from `before` to `after` settled just the energy of the interval it finished.
pub spec fn settles(before: Meter, after: Meter, finished: Interval?) -> Bool {
  every tariff: Tariff {
    every direction: Direction {
      after.settled(tariff, direction) - before.settled(tariff, direction)
        == if finished is some(interval) { interval.share_of(tariff, direction) } else { 0 }
    }
  }
}

// All that has ever flowed in one direction, to the joule.
pub spec fn Meter.joules(self, direction: Direction) -> Int {
  spare = if direction is :imported { @remainder.imported } else { @remainder.exported }
  @totals.sum(direction) * 3_600 + spare
}

// Returns what gets through the supply switch.
pub fn Meter.flow(self, wanted: Flow) -> Flow {
  if @is_connected { wanted } else { 0 }
}

// Counts one second in which the customer would draw `wanted`.
pub fn Meter.tick(edit self, wanted: Flow) -> Interval? {
  claim settles(old self, self, result)

  // **No netting.** Each joule is counted once in its own direction, and leaves the other alone.
  spec supplied = if old @is_connected { wanted } else { 0 }
  claim @joules(:imported) == (old self).joules(:imported) + max(supplied, 0)
  claim @joules(:exported) == (old self).joules(:exported) + max(-supplied, 0)

  // It goes to the tariff that the clock showed, and only an import counts as demand.
  claim @now() == old @now() + 1
  claim every tariff: Tariff {
    if tariff != energy.tariff_at(old @now()) {
      @totals.under(tariff) == (old @totals).under(tariff)
    }
  }

  // The interval that gets this second gains a flag only if the switch is open. The next has none.
  spec was = old @open.flags
  claim (result else @open).flags
    == Flags { ..was, disconnected: was.disconnected or not @is_connected }
  claim if result is not none { @open.flags == Flags {} }

  claim @demand.window() == (old @demand).window()[1..] + [max(supplied, 0)]
  claim @demand.peak.joules == max(old @demand.peak.joules, @demand.window().sum())

  if not @is_connected { @open.flags.disconnected = true }
  flow = @flow(wanted)
  counted = @remainder.count_second(flow)
  @totals.add(@open.tariff, counted)
  @open.energy.add(counted)
  @open.end += 1
  @demand.add_second(max(flow, 0), @open.end)
  if @open.end % clock.interval_seconds != 0 { return none }
  replace(edit @open, intervals.starting_at(@open.end))
}

pub fn Meter.flag_outage(edit self) { @open.flags.outage = true }

// Counts one second with no power. The clock runs on its battery.
pub fn Meter.tick_unpowered(edit self) -> Interval? {
  claim settles(old self, self, result)
  claim @totals == old @totals and @remainder == old @remainder
  claim @demand.peak == old @demand.peak

  @flag_outage()
  @tick(0)
}

// Sets the clock. No interval spans the jump, and those on both sides of it are flagged.
pub fn Meter.set_clock(edit self, to: Time) -> Interval? {
  claim settles(old self, self, result)
  claim @now() == to

  // **Corrections.** Setting the clock, even backward, neither adds energy nor removes any.
  claim @totals == old @totals and @remainder == old @remainder
  claim @demand == old @demand

  if to == @now() { return none }
  is_forward = to > @now()
  @open.flags.mark_correction(is_forward)
  finished = @cut(to)
  @open.flags.mark_correction(is_forward)
  finished
}

// Ends a billing period, so that no interval and no window of demand belongs to two of them.
pub fn Meter.end_period(edit self) -> Interval? {
  claim settles(old self, self, result)
  claim @totals == old @totals and @remainder == old @remainder and @now() == old @now()
  claim @open.energy == Energy {} and @demand.joules == 0 and @demand.peak.joules == 0

  @demand = Demand()
  if @now() % clock.interval_seconds == 0 { return none }
  @open.flags.billing = true
  finished = @cut(@now())
  @open.flags.billing = true
  finished
}

// Ends the open interval early, and opens one at `next_start`. An interval in which no time has
// passed isn't worth a record, so it passes its flags on instead.
fn Meter.cut(edit self, next_start: Time) -> Interval? {
  ended = replace(edit @open, intervals.starting_at(next_start))
  if ended.start < ended.end { return ended }
  @open.flags = ended.flags
  none
}

// ## The supply switch

pub fn Meter.disconnect(edit self) {
  claim not @is_connected

  @is_connected = false
  @open.flags.disconnected = true
}

// `is_back_fed` says whether a source of the customer's own is putting voltage on their side.
pub fn Meter.reconnect(edit self, is_back_fed: Bool) {
  // **Safety.** An open switch closes exactly when the customer's side is dead.
  claim succeeds == (old @is_connected or not is_back_fed)
  claim @is_connected == succeeds

  if not @is_connected and is_back_fed { fail Rejection.voltage_present }
  @is_connected = true
}
