// The event log, which says what happened to the meter and when.
import server/store
import ./billing { PeriodNumber }
import ./clock { Time }
import ./intervals { IntervalNumber }

// Events are numbered from 1 in the order that they happened, whatever the clock showed.
pub type EventNumber = Int where it >= 1

// `by` is the name of the token that the caller logged in with.
pub type Kind =
  | power_down
  | power_up(seconds: Int)
  | clock_set(to: Time, by: Text)
  | disconnect(by: Text)
  | reconnect(by: Text)
  | reconnect_refused(by: Text)
  | period_closed(period: PeriodNumber, by: Text)

// The meter's clock and its open interval, just before an event.
pub data Stamp { at: Time, interval: IntervalNumber }

pub data Event { stamp: Stamp, kind: Kind }

pub type Numbered = (EventNumber, Event)

pub type EventLog {
  pub readonly events: store.Table<EventNumber, Event> = store.Table(),
  pub readonly outage: Outage? = none,  // the outage that hasn't ended yet
}

// `began` is the true time, since the clock may drift or be set before the outage ends.
pub data Outage { began: Time }

pub EventLog is store.Tables

pub fn EventLog.new() -> EventLog { EventLog {} }

pub fn EventLog.next_number(self) -> EventNumber { @events.size() + 1 }

pub fn EventLog.add(edit self, stamp: Stamp, take kind: Kind) {
  @events.insert(@next_number(), Event { stamp, kind })
}

// ## Outages

// Notes that the true second `now` begins with the grid down.
pub fn EventLog.grid_is_down(edit self, stamp: Stamp, now: Time) {
  if @outage is not none { return }
  @outage = Outage { began: now }
  @add(stamp, :power_down)
}

// Notes that it begins with the grid up.
pub fn EventLog.grid_is_up(edit self, stamp: Stamp, now: Time) {
  began = @outage?.began else return
  @outage = none
  @add(stamp, :power_up(now - began))
}

// ## Reading

// Returns up to `count` events, starting with number `first`.
pub fn EventLog.from_number(self, first: EventNumber, count: Size) -> List<Numbered> {
  @events.all().from(first).limit(count).to_list()
}
