// The stored data, and the rules that every change to it has to follow.
import server/saved_state
import server/store
import ./audit
import ./billing { Billing, PeriodNumber, Reading }
import ./clock { Ticks, Time }
import ./energy { Direction, Tariff }
import ./events { EventLog, Stamp }
import ./explained
import ./history { History }
import ./intervals { IntervalNumber }
import ./meter { Grid, Meter }
import ./site { Site }
import ./time_spec

// When the supply is due back, and who said so. `due` is the true time, so neither drift nor a
// correction moves it, and an outage brings it nearer.
pub data Timer { due: Time, by: Text }

pub type State {
  pub readonly is_installed: Bool = false,
  pub synced_at: Int = 0,  // the second, on the server's own clock, that has been accounted for
  pub date_shift: Duration = 0s,  // how far the machine's date has been set ahead of that clock
  pub is_paused: Bool = false,  // whether the server last started at speed 0
  pub readonly meter: Meter = Meter(0),
  pub site: Site = Site {},
  pub readonly history: History = History(),
  pub readonly billing: Billing = Billing(),
  pub readonly log: EventLog = EventLog(),
  pub readonly timer: Timer? = none,  // Only an open switch has one.
}

pub State is store.Tables

pub const database = saved_state.Database<State>.new()

pub fn State.new() -> State { State {} }

pub State is saved_state.Stored {
  // This runs after every change, and nothing is saved if a rule is broken.
  fn rules(before: State, after: State, edit tx: saved_state.Tx) {
    intervals_are_fixed = after.history.intervals.all_old_rows(before.history.intervals, _ => false)
    kept_intervals = tx.keeps_rule("a finished interval never changes", intervals_are_fixed)
    proved require kept_intervals

    bills_are_fixed = after.billing.bills.all_old_rows(before.billing.bills, _ => false)
    kept_bills = tx.keeps_rule("a bill never changes", bills_are_fixed)
    proved require kept_bills

    kept_events =
      tx.keeps_rule("the log only grows, with no gaps", audit.log_only_grows(before, after))
    proved require kept_events

    kept_sums = tx.keeps_rule(
      "the intervals add up to the change in the totals",
      audit.adds_up(before, after),
    )
    proved require kept_sums

    kept_totals =
      tx.keeps_rule("no total goes down", after.meter.totals.is_at_least(before.meter.totals))
    proved require kept_totals

    kept_joules =
      tx.keeps_rule("no joule is canceled", audit.keeps_every_joule(before.meter, after.meter))
    proved require kept_joules

    was_reconnected = after.meter.is_connected and not before.meter.is_connected
    was_live = before.site.is_generator_on or after.site.is_generator_on
    kept_safe =
      tx.keeps_rule("the switch never closes onto a live side", not (was_reconnected and was_live))
    proved require kept_safe

    kept_flags = tx.keeps_rule("no flag is lost or left off", audit.flags_are_fair(before, after))
    proved require kept_flags

    kept_timer =
      tx.keeps_rule("no timer is cut short, lost or restarted", audit.timer_is_fair(before, after))
    proved require kept_timer

    kept_periods =
      tx.keeps_rule("each period begins where the last ended", audit.periods_join_up(before, after))
    proved require kept_periods

    kept_peak = tx.keeps_rule("no peak is made up or lost", audit.peak_is_fair(before, after))
    proved require kept_peak

    kept_cut =
      tx.keeps_rule("a cut quarter-hour is flagged", audit.flags_billing_cut(before, after))
    proved require kept_cut

    // These read every row, so they're only proved. Tests that break the rules skip them.
    if not tx.skips_proof {
      proved require if before.is_sound() { after.is_sound() }
      proved require explained.keeps_up(before, after)
    }
  }
}

// What's true of a new meter, and stays true through every change.
pub spec fn State.is_sound(self) -> Bool {
  opaque
  @history.is_sound()
    and @billing.is_sound(@history)
    and @meter.demand.peak.joules
      <= @meter.joules(:imported) - 3_600 * @billing.opening.totals.sum(:imported)
    and every tariff: Tariff {
      every direction: Direction {
        @history.energy_of(1, @history.next_number(), tariff, direction)
          == @meter.settled(tariff, direction)
      }
    }
}

pub proof fn new_state_is_sound() { claim State.new().is_sound() }

// ## Running

// Puts a new meter on the wall, with its clock right.
pub fn State.install(edit self, now: Time, seed: Int) {
  require not @is_installed and @meter == Meter(0) and @billing.open_period() == 1

  @is_installed = true
  @meter = Meter(now)
  @billing.begin(now)
  @site = Site { now, seed }
}

// What an event that happened now would be stamped with.
fn State.stamp(self) -> Stamp { Stamp { at: @meter.now(), interval: @history.next_number() } }

// The true seconds that are left on the timer, if there is one.
pub fn State.reconnect_in(self) -> Int? { @timer.map(timer => max(timer.due - @site.now, 0)) }

// Lets that many seconds pass.
pub fn State.run(edit self, seconds: Size) {
  claim audit.keeps_records_and_peak(old self, self)
  claim explained.keeps_up(old self, self)

  // **Nothing is missed.** The clock moves on at its own rate, and while the switch is closed, the
  // totals gain just what the customer drew or exported, to the joule and whatever the drift. The
  // peak becomes the most that they've drawn in 900 true seconds.
  claim time_spec.has_run(old self, self, seconds)

  // **The timer** closes the switch once it has run out, and never sooner.
  claim time_spec.obeys_timer(old self, self, seconds)

  spec dark = time_spec.dark_seconds(self, seconds)
  if seconds == 0 { return }
  @end_any_outage()
  @reconnect_if_due()  // The timer may have been waiting for the grid, or the generator.

  var flow = @site.flow()
  for done in 0..seconds {
    invariant audit.keeps_records_and_peak(old self, self)
    invariant explained.keeps_up(old self, self)
    invariant time_spec.has_counted(old self, self, done, dark)
    invariant @log.outage is none
    invariant if time_spec.is_due_back(old self, done) {
      @meter.is_connected and @timer is none and audit.has_left_timer_behind(old self, self)
    } else {
      audit.keeps_switch(old self, self)
    }

    invariant @site.is_new_minute() or (old @site).watts_at(@site.now, :imported) == max(flow, 0)
    invariant @site.is_new_minute() or (old @site).watts_at(@site.now, :exported) == max(-flow, 0)

    if @site.is_new_minute() { flow = @site.flow() }  // It's too slow to work out every second.
    prove (old @site).watts_at(old @site.now + done, :imported) == max(flow, 0)
    prove (old @site).watts_at(old @site.now + done, :exported) == max(-flow, 0)
    spec previous = self
    @count_second(:up(flow))
    proof audit.second_keeps_flags_fair(old self, previous, self)
    prove audit.keeps_records_and_peak(old self, self)
    prove @meter.demand.window() == time_spec.window_after(old self, done + 1, dark)
    prove time_spec.has_counted(old self, self, done + 1, dark)

    // If that was the timer's last second, the open interval is flagged, or began as it ended.
    prove previous.meter.now() == audit.clock_after(old self, done)
    prove @meter.now() == audit.clock_after(old self, done + 1)
    prove @meter.is_connected
      or @meter.open.flags.disconnected
      or (previous.meter.now() < @meter.open.start and @meter.open.start == @meter.now())
    prove if time_spec.is_due_back(old self, done + 1) {
      audit.has_left_timer_behind(old self, self)
    }

    spec counted = self
    @reconnect_if_due()
    proof audit.reconnecting_keeps_flags_fair(old self, counted, self)
  }
}

fn State.end_any_outage(edit self) {
  claim explained.keeps_up(old self, self)

  if @log.outage is some(outage) { @log.end_outage(@stamp(), @site.now - outage.began) }
}

// A timer that has run out waits for as long as the customer's side is live.
fn State.reconnect_if_due(edit self) {
  claim audit.keeps_records_and_peak(old self, self)
  claim explained.keeps_up(old self, self)
  claim identical(@history, old @history) and @site == old @site and @meter.open == old @meter.open
  claim if time_spec.is_due_back(old self, 0) {
    @meter.is_connected and @timer is none
  } else {
    audit.keeps_switch(old self, self)
  }

  if @timer is some(timer) and timer.due <= @site.now and not @site.is_generator_on {
    @reconnect(timer.by) catch _ { panic("only the generator can stop the switch closing") }
  }
}

// Lets that many seconds pass with the grid down.
pub fn State.black_out(edit self, seconds: Size) {
  claim audit.keeps_records_and_peak(old self, self) and audit.keeps_switch(old self, self)
  claim explained.keeps_up(old self, self)

  // The clock keeps running, and no energy is counted.
  claim time_spec.has_counted(old self, self, seconds, seconds)

  // **Outages show.** Each interval that gains a second, true or the clock's, is flagged.
  claim audit.is_all_outage(old self, self)

  for done in 0..seconds {
    invariant audit.keeps_records_and_peak(old self, self) and audit.keeps_switch(old self, self)
    invariant explained.keeps_up(old self, self)
    invariant time_spec.has_counted(old self, self, done, seconds)
    invariant audit.is_all_outage(old self, self)

    @count_second(:down)
  }
}

fn State.count_second(edit self, grid: Grid) {
  proved require grid is :down or @log.outage is none
  claim audit.keeps_records_and_peak(old self, self) and audit.keeps_switch(old self, self)
  claim explained.keeps_up(old self, self)
  claim time_spec.has_passed(old self, self, 1) and audit.moves_on(old self, self)
  claim if grid is :up(_) { @log.outage is none }
  claim if grid is :down { audit.is_all_outage(old self, self) }

  spec supplied = if grid is :up(wanted) and old @meter.is_connected { wanted } else { 0 }
  claim @meter.joules(:imported) == (old @meter).joules(:imported) + max(supplied, 0)
  claim @meter.joules(:exported) == (old @meter).joules(:exported) + max(-supplied, 0)
  claim @meter.demand.window() == (old @meter.demand).window()[1..] + [max(supplied, 0)]
  claim @meter.demand.peak.joules
    == max(old @meter.demand.peak.joules, @meter.demand.window().sum())

  @log_second(grid)
  finished = @meter.count_second(grid, Ticks(@site.pass(1)))
  prove audit.peak_goes_on(old @meter, @meter)
  @history.record(finished)
  if finished is not none and @meter.open.seconds() > 0 {
    // The second of two ticks fell in the next interval.
    @log.blame_outage(@history.next_number())
    @log.blame_disconnection(@history.next_number())
  }

  prove if (old self).is_sound() { @billing.is_sound(@history) }
  prove if (old self).is_sound() { @is_sound() }

  spec first = (old @history).next_number()
  spec last = if @meter.open.seconds() > 0 { @history.next_number() } else { first }
  proof explained.second_keeps_up(old self, self, first, last)
}

// Logs what the true second that's about to begin changes. For speed, an outage or a disconnection
// that goes on is blamed for an interval just once, as it first flags it.
fn State.log_second(edit self, grid: Grid) {
  flags = @meter.open.flags
  match (grid, @log.outage) {
    (:up(_), _) => {}  // `run` has already ended any outage.
    (:down, none) => @log.begin_outage(@stamp(), @site.now)
    (:down, some(_)) => if not flags.outage { @log.blame_outage(@history.next_number()) }
  }

  if not @meter.is_connected and not flags.disconnected {
    @log.blame_disconnection(@history.next_number())
  }
}

// ## Commands
//
// Each is logged under the name `by`, unless it finds its work already done.

pub fn State.set_clock(edit self, to: Time, by: Str) {
  claim audit.keeps_records_and_peak(old self, self) and audit.keeps_switch(old self, self)
  claim explained.keeps_up(old self, self)

  if to == @meter.now() { return }
  stamp = @stamp()
  @history.record(@meter.set_clock(to))
  @log.add_cut(stamp, :clock_set(to, by), @history.next_number())
}

// With `seconds`, this sets a timer. Either way, any earlier one is gone.
pub fn State.disconnect(edit self, by: Str, seconds: Size? = none) {
  claim explained.keeps_up(old self, self)

  if @meter.is_connected { @log.begin_disconnection(@stamp(), by) }
  @meter.disconnect()
  @log.blame_disconnection(@history.next_number())  // Even a repeat flags the open interval.
  @timer = seconds.map(length => Timer { due: @site.now + length, by })
}

// If this fails, it has logged the refusal, which the caller has to save.
pub fn State.reconnect(edit self, by: Str) {
  claim explained.keeps_up(old self, self)

  // A refusal is logged, and changes nothing else.
  claim if fails {
    identical(self, State { ..old self, log: @log })
      and @log.events.row((old @log).next_number())?.kind is some(:reconnect_refused(_))
  }

  if @meter.is_connected { return }
  @meter.reconnect(@site.is_generator_on) catch reason {
    @log.add(@stamp(), :reconnect_refused(by))
    fail reason
  }

  @log.end_disconnection(@stamp(), by)
  @timer = none
}

// Closes the period if it's the open one. Naming it makes the request safe to repeat.
pub fn State.close_period(edit self, period: PeriodNumber, by: Str) {
  claim audit.keeps_records(old self, self) and audit.keeps_switch(old self, self)
  claim explained.keeps_up(old self, self)
  claim audit.peak_is_fair(old self, self)

  // **Retries.** Any other number changes nothing, and the same one won't be open again.
  spec is_open = period == (old @billing).open_period()
  claim if not is_open { identical(self, old self) }
  claim if is_open { @billing.open_period() == period + 1 }

  // **No gap or overlap.** The bill runs from the last reading to the one that opens the next
  // period.
  claim if is_open {
    @billing.bills.row(period) is some(bill)
      and bill.opening == old @billing.opening
      and bill.closing == @billing.opening
      and bill.closing.totals == old @meter.totals
      and bill.peak == old @meter.demand.peak
  }

  if period != @billing.open_period() { return }
  (stamp, peak) = (@stamp(), @meter.demand.peak)
  flags_nothing = @meter.is_between_quarter_hours()
  @history.record(@meter.end_period())
  if flags_nothing {
    @log.add(stamp, :period_closed(period, by))
  } else {
    @log.add_cut(stamp, :period_closed(period, by), @history.next_number())
  }

  closing = Reading {
    at: @meter.now(),
    totals: @meter.totals,
    next_interval: @history.next_number(),
  }

  @billing.close(closing, peak)
  prove audit.keeps_events(old @log, @log)
  prove if (old self).is_sound() { @billing.is_sound(@history) }
  prove if (old self).is_sound() { @is_sound() }
}
