// The stored data. Its parts have the rules for every change, and the code that makes the changes.
import server/saved_state
import server/store
import ./audit
import ./billing { Billing, PeriodNumber, Reading }
import ./clock { Ticks, Time }
import ./energy { Direction, Tariff }
import ./events { EventLog, EventNumber, Stamp }
import ./explained
import ./history { History }
import ./intervals { Interval }
import ./meter { Cut, Grid, Meter }
import ./run_proof
import ./site { Site }
import ./time_spec

part state/rules, state/passing_time, state/operations, state/logging

// When the supply is due back, and who said so. `due` is the true time, so neither drift nor a
// correction moves it, and an outage brings it nearer.
pub data Timer { due: Time, by: Text }

pub type State {
  pub readonly is_installed: Bool = false,
  pub synced_at: Int = 0,  // the second, on the server's own clock, that has been accounted for
  pub date_shift: Duration = 0s,  // how far the machine's date has been set ahead of that clock
  pub is_paused: Bool = false,  // whether the server last started at speed 0
  pub readonly meter: Meter = Meter(0),
  pub site: Site = Site {},
  pub readonly history: History = History(),
  pub readonly billing: Billing = Billing(),
  pub readonly log: EventLog = EventLog(),
  pub readonly timer: Timer? = none,  // Only an open switch has one.
}

pub State is store.Tables

pub const database = saved_state.Database<State>.new()

pub fn State.new() -> State { State {} }

// Puts a new meter on the wall, with its clock right.
pub fn State.install(edit self, now: Time, seed: Int) {
  require not @is_installed and @meter == Meter(0) and @billing.open_period() == 1

  @is_installed = true
  @meter = Meter(now)
  @billing.begin(now)
  @site = Site { now, seed }
}

// The true seconds that are left on the timer, if there is one.
pub fn State.reconnect_in(self) -> Int? { @timer.map(timer => max(timer.due - @site.now, 0)) }
