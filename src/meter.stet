// The meter's registers, and the rules for changing them. Other modules can't write its fields.
//
// It counts one true second at a time, and its clock only dates them. A method that finishes an
// interval returns it, and the caller has to record it.
import server/store
import ./clock { Ticks, Time }
import ./demand { Demand }
import ./energy { Direction, Energy, Flow, Remainder, Tariff, Totals }
import ./intervals { Flags, Interval }
import ./rejection { Rejection }

// While the grid is up, this has what the customer would draw from it.
pub type Grid = up(Flow) | down

// The open interval was ended early, and both it and the next one were flagged. `finished` is none
// if it was empty.
pub data Cut { finished: Interval? }

pub type Meter {
  pub readonly open: Interval,  // the interval in progress, which ends at the clock's time
  pub readonly totals: Totals = Totals {},
  pub readonly remainder: Remainder = Remainder {},
  pub readonly demand: Demand = Demand(),
  pub readonly is_connected: Bool = true,  // whether the supply switch is closed
}
  // The open interval is inside one quarter-hour, and is counted under that time's tariff.
  claim @open.start <= @open.end
  claim @open.start / clock.interval_seconds == @open.end / clock.interval_seconds
  claim @open.tariff == energy.tariff_at(@open.start)

pub Meter is store.Row

pub fn Meter.new(now: Time) -> Meter { Meter { open: intervals.starting_at(now) } }

// The time on the meter's clock.
pub fn Meter.now(self) -> Time { @open.end }

// The part of a total that belongs to finished intervals.
pub fn Meter.settled(self, tariff: Tariff, direction: Direction) -> Int {
  @totals.under(tariff).get(direction) - @open.share_of(tariff, direction)
}

// Whether the step from `before` to `after` settled just the energy of the interval it finished.
pub spec fn settles(before: Meter, after: Meter, finished: Interval?) -> Bool {
  every tariff: Tariff {
    every direction: Direction {
      after.settled(tariff, direction) - before.settled(tariff, direction)
        == if finished is some(interval) { interval.share_of(tariff, direction) } else { 0 }
    }
  }
}

// All that has ever flowed in one direction, to the joule.
pub spec fn Meter.joules(self, direction: Direction) -> Int {
  spare = if direction is :imported { @remainder.imported } else { @remainder.exported }
  @totals.sum(direction) * 3_600 + spare
}

// Returns what gets through the supply switch.
pub fn Meter.flow(self, wanted: Flow) -> Flow {
  if @is_connected { wanted } else { 0 }
}

// Counts one true second, in which the clock ticks that many times.
pub fn Meter.count_second(edit self, grid: Grid, ticks: Ticks) -> Interval? {
  claim settles(old self, self, result)

  // **No netting.** Each joule is counted once in its own direction, and leaves the other alone.
  spec supplied = if grid is :up(wanted) and old @is_connected { wanted } else { 0 }
  claim @joules(:imported) == (old self).joules(:imported) + max(supplied, 0)
  claim @joules(:exported) == (old self).joules(:exported) + max(-supplied, 0)

  // It all goes to the interval and the tariff that the second began in.
  claim @now() == old @now() + ticks
  claim if result is not none { @open.energy == Energy {} }
  claim every tariff: Tariff {
    if tariff != energy.tariff_at(old @now()) {
      @totals.under(tariff) == (old @totals).under(tariff)
    }
  }

  // That interval is flagged for an outage or an open switch, and so is the next if it gets a tick.
  claim (result else @open).flags == @flagged(old @open.flags, grid)
  claim if result is not none {
    @open.flags == if @open.seconds() > 0 { @flagged(Flags {}, grid) } else { Flags {} }
  }

  // Only an import counts as demand, and a new peak is dated by the clock as the second ends.
  claim @demand.window() == (old @demand).window()[1..] + [max(supplied, 0)]
  claim @demand.peak.joules == max(old @demand.peak.joules, @demand.window().sum())
  claim @demand.peak == old @demand.peak or (supplied > 0 and @demand.peak.at == @now())

  flow = if grid is :up(wanted) { @flow(wanted) } else { 0 }
  counted = @remainder.count_second(flow)
  @totals.add(@open.tariff, counted)
  @open.energy.add(counted)
  @flag_supply(grid)
  @demand.add_second(max(flow, 0), @now() + ticks)
  until_quarter_hour = clock.interval_seconds - @now() % clock.interval_seconds
  if ticks < until_quarter_hour {
    @open.end += ticks
    return none
  }

  @open.end += until_quarter_hour
  finished = replace(edit @open, intervals.starting_at(@open.end))
  if ticks > until_quarter_hour {
    // The second of two ticks falls in the next interval.
    @open.end += 1
    @flag_supply(grid)
  }

  finished
}

// What `flags` ought to become, given the grid and the switch.
spec fn Meter.flagged(self, flags: Flags, grid: Grid) -> Flags {
  Flags {
    ..flags,
    outage: flags.outage or grid is :down,
    disconnected: flags.disconnected or not @is_connected,
  }
}

fn Meter.flag_supply(edit self, grid: Grid) {
  if grid is :down { @open.flags.outage = true }
  if not @is_connected { @open.flags.disconnected = true }
}

// Sets the clock. No interval spans the jump, and those on both sides of it are flagged. Returns
// none if the clock already shows that time.
pub fn Meter.set_clock(edit self, to: Time) -> Cut? {
  claim settles(old self, self, result?.finished)
  claim @now() == to

  // **Corrections.** Setting the clock, even backward, neither adds energy nor removes any.
  claim @totals == old @totals and @remainder == old @remainder
  claim @demand == old @demand

  if to == @now() { return none }
  is_forward = to > @now()
  @open.flags.mark_correction(is_forward)
  cut = @cut(to)
  @open.flags.mark_correction(is_forward)
  cut
}

// Ends a billing period, so that no interval and no window of demand belongs to two of them.
// Returns none if it falls between two quarter-hours, where there's nothing to cut.
pub fn Meter.end_period(edit self) -> Cut? {
  claim settles(old self, self, result?.finished)
  claim @totals == old @totals and @remainder == old @remainder and @now() == old @now()
  claim @open.energy == Energy {} and @demand.joules == 0 and @demand.peak.joules == 0
  claim if result?.finished is some(finished) { finished.flags.billing and @open.flags.billing }

  @demand = Demand()
  if @now() % clock.interval_seconds == 0 and @open.is_empty() { return none }
  @open.flags.billing = true
  cut = @cut(@now())
  @open.flags.billing = true
  cut
}

// Ends the open interval early, and opens one at `next_start`. An empty interval isn't worth a
// record, so it passes its flags on instead.
fn Meter.cut(edit self, next_start: Time) -> Cut {
  ended = replace(edit @open, intervals.starting_at(next_start))
  if not ended.is_empty() { return Cut { finished: ended } }
  @open.flags = ended.flags
  Cut { finished: none }
}

// ## The supply switch

pub fn Meter.disconnect(edit self) {
  claim not @is_connected

  @is_connected = false
  @open.flags.disconnected = true
}

// `is_back_fed` says whether a source of the customer's own is putting voltage on their side.
pub fn Meter.reconnect(edit self, is_back_fed: Bool) {
  // **Safety.** An open switch closes exactly when the customer's side is dead.
  claim succeeds == (old @is_connected or not is_back_fed)
  claim @is_connected == succeeds

  if not @is_connected and is_back_fed { fail Rejection.voltage_present }
  @is_connected = true
}
