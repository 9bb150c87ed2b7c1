// The stored data, and the rules that every change to it has to follow.
import server/saved_state
import server/store
import ./billing { Billing, PeriodNumber, Reading }
import ./clock { Time }
import ./energy { Direction, Tariff }
import ./history { History }
import ./intervals { IntervalNumber }
import ./meter { Meter }
import ./site { Site }

pub type State {
  pub readonly is_installed: Bool = false,
  pub synced_at: Int = 0,  // the second, on this machine's clock, that has been accounted for
  pub readonly meter: Meter = Meter(0),
  pub site: Site = Site {},
  pub readonly history: History = History(),
  pub readonly billing: Billing = Billing(),
}

pub State is store.Tables

pub const database = saved_state.Database<State>.new()

pub fn State.new() -> State { State {} }

pub State is saved_state.Stored {
  // This runs after every change, and nothing is saved if a rule is broken.
  fn rules(before: State, after: State, edit tx: saved_state.Tx) {
    intervals_are_fixed = after.history.intervals.all_old_rows(before.history.intervals, _ => false)
    kept_intervals = tx.keeps_rule("a finished interval never changes", intervals_are_fixed)
    proved require kept_intervals

    bills_are_fixed = after.billing.bills.all_old_rows(before.billing.bills, _ => false)
    kept_bills = tx.keeps_rule("a bill never changes", bills_are_fixed)
    proved require kept_bills

    kept_sums =
      tx.keeps_rule("the intervals add up to the change in the totals", adds_up(before, after))
    proved require kept_sums

    kept_totals =
      tx.keeps_rule("no total goes down", after.meter.totals.is_at_least(before.meter.totals))
    proved require kept_totals

    was_reconnected = after.meter.is_connected and not before.meter.is_connected
    was_live = before.site.is_generator_on or after.site.is_generator_on
    kept_safe =
      tx.keeps_rule("the switch never closes onto a live side", not (was_reconnected and was_live))
    proved require kept_safe
  }
}

// Whether each total changed by as much as its intervals did, counting the open one.
fn adds_up(before: State, after: State) -> Bool {
  Tariff.all.all(tariff => {
    total_adds_up(before, after, tariff, :imported)
      and total_adds_up(before, after, tariff, :exported)
  })
}

fn total_adds_up(before: State, after: State, tariff: Tariff, direction: Direction) -> Bool {
  claim if is_balanced(before, after, tariff, direction) { result }

  after.history.intervals.total_change(
    before.history.intervals,
    interval => interval.share_of(tariff, direction),
  ) == after.meter.settled(tariff, direction) - before.meter.settled(tariff, direction)
}

// The same, in the terms that a proof can follow through a loop.
spec fn is_balanced(before: State, after: State, tariff: Tariff, direction: Direction) -> Bool {
  after.history.intervals.sum_change(
    before.history.intervals,
    interval => interval.share_of(tariff, direction),
  ) == after.meter.settled(tariff, direction) - before.meter.settled(tariff, direction)
}

// What the rules need to know of a stretch of time passing.
spec fn only_counted(before: State, after: State) -> Bool {
  after.meter.is_connected == before.meter.is_connected
    and after.meter.totals.is_at_least(before.meter.totals)
    and (every number: IntervalNumber {
      if before.history.intervals.row(number) is some(row) {
        after.history.intervals.row(number) == row
      }
    })
    and every tariff: Tariff {
      every direction: Direction { is_balanced(before, after, tariff, direction) }
    }
}

// ## Running

// Puts a new meter on the wall, with its clock right.
pub fn State.install(edit self, now: Time, seed: Int) {
  require @meter == Meter(0)

  @is_installed = true
  @meter = Meter(now)
  @billing.begin(now)
  @site = Site { now, seed }
}

// Lets that many seconds pass.
pub fn State.run(edit self, seconds: Size) {
  claim only_counted(old self, self)

  var left = seconds
  while left > 0 {
    invariant only_counted(old self, self)

    stretch = min(left, @site.steady_seconds())
    flow = @site.flow()
    for _ in 0..@site.pass(stretch) {
      invariant only_counted(old self, self)

      @history.record(@meter.tick(flow))
    }

    left -= stretch
  }
}

// Lets that many seconds pass with the grid down.
pub fn State.black_out(edit self, seconds: Size) {
  claim only_counted(old self, self)

  @meter.flag_outage()  // A slow clock may not tick at all in a short outage.
  for _ in 0..@site.pass(seconds) {
    invariant only_counted(old self, self)

    @history.record(@meter.tick_unpowered())
  }
}

// ## Commands

pub fn State.set_clock(edit self, to: Time) { @history.record(@meter.set_clock(to)) }

pub fn State.disconnect(edit self) { @meter.disconnect() }

pub fn State.reconnect(edit self) { @meter.reconnect(@site.is_generator_on) }

// Closes the period if it's the open one. Naming it makes the request safe to repeat.
pub fn State.close_period(edit self, period: PeriodNumber) {
  // **Retries.** Any other number changes nothing, and the same one won't be open again.
  spec is_open = period == (old @billing).open_period()
  claim if not is_open { identical(self, old self) }
  claim if is_open { @billing.open_period() == period + 1 }

  // **No gap or overlap.** The bill runs from the last reading to the one that opens the next
  // period.
  claim if is_open {
    @billing.bills.row(period) is some(bill)
      and bill.opening == old @billing.opening
      and bill.closing == @billing.opening
      and bill.closing.totals == old @meter.totals
      and bill.peak == old @meter.demand.peak
  }

  if period != @billing.open_period() { return }
  peak = @meter.demand.peak
  @history.record(@meter.end_period())
  closing = Reading {
    at: @meter.now(),
    totals: @meter.totals,
    next_interval: @history.next_number(),
  }

  @billing.close(closing, peak)
}
