// The stored data, and the rules that every change to it has to follow.
import server/saved_state
import server/store
import ./billing { Billing, PeriodNumber, Reading }
import ./clock { Time }
import ./energy { Direction, Tariff }
import ./history { History }
import ./meter { Meter }
import ./site { Site }

pub type State {
  pub readonly is_installed: Bool = false,
  pub synced_at: Int = 0,  // the second, on this machine's clock, that has been accounted for
  pub readonly meter: Meter = Meter(0),
  pub site: Site = Site {},
  pub readonly history: History = History(),
  pub readonly billing: Billing = Billing(),
}

pub State is store.Tables

pub const database = saved_state.Database<State>.new()

pub fn State.new() -> State { State {} }

pub State is saved_state.Stored {
  // This runs after every change, and nothing is saved if a rule is broken.
  fn rules(before: State, after: State, edit tx: saved_state.Tx) {
    intervals_are_fixed = after.history.intervals.all_old_rows(before.history.intervals, _ => false)
    tx.guard_rule("a finished interval is never changed or removed", intervals_are_fixed)

    bills_are_fixed = after.billing.bills.all_old_rows(before.billing.bills, _ => false)
    tx.guard_rule("a bill is never changed or removed", bills_are_fixed)

    intervals_add_up = Tariff.all.all(
      tariff => Direction.all.all(direction => adds_up(before, after, tariff, direction))
    )
    tx.guard_rule("the intervals add up to the change in the totals", intervals_add_up)

    totals_only_rise = Tariff.all.all(tariff => {
      was = before.meter.totals.under(tariff)
      now = after.meter.totals.under(tariff)
      now.imported >= was.imported and now.exported >= was.exported
    })

    tx.guard_rule("no total goes down", totals_only_rise)

    was_reconnected = after.meter.is_connected and not before.meter.is_connected
    was_live = before.site.is_generator_on or after.site.is_generator_on
    tx.guard_rule("the switch never closes onto a live side", not (was_reconnected and was_live))
  }
}

// Whether one total changed by as much as its intervals did, counting the open one.
fn adds_up(before: State, after: State, tariff: Tariff, direction: Direction) -> Bool {
  after.history.intervals.total_change(
    before.history.intervals,
    interval => interval.share_of(tariff, direction),
  ) == after.meter.settled(tariff, direction) - before.meter.settled(tariff, direction)
}

// ## Running

// Puts a new meter on the wall, with its clock right.
pub fn State.install(edit self, now: Time, seed: Int) {
  require @meter == Meter(0)

  @is_installed = true
  @meter = Meter(now)
  @billing.begin(now)
  @site = Site { now, seed }
}

// Lets that many seconds pass.
pub fn State.run(edit self, seconds: Size) {
  var left = seconds
  while left > 0 {
    stretch = min(left, @site.steady_seconds())
    flow = @site.flow()
    for _ in 0..@site.pass(stretch) { @history.record(@meter.tick(flow)) }
    left -= stretch
  }
}

// Lets that many seconds pass with the grid down.
pub fn State.black_out(edit self, seconds: Size) {
  @meter.flag_outage()  // A slow clock may not tick at all in a short outage.
  for _ in 0..@site.pass(seconds) { @history.record(@meter.tick_unpowered()) }
}

// ## Commands

pub fn State.set_clock(edit self, to: Time) { @history.record(@meter.set_clock(to)) }

pub fn State.disconnect(edit self) { @meter.disconnect() }

pub fn State.reconnect(edit self) { @meter.reconnect(@site.is_generator_on) }

// Closes the period if it's the open one. Naming it makes the request safe to repeat.
pub fn State.close_period(edit self, period: PeriodNumber) {
  if period != @billing.open_period() { return }
  peak = @meter.demand.peak
  @history.record(@meter.end_period())
  closing = Reading {
    at: @meter.now(),
    totals: @meter.totals,
    next_interval: @history.next_number(),
  }

  @billing.close(closing, peak)
}
