// The event log, which says what happened to the meter, and which intervals that flagged.
import server/store
import ./billing { PeriodNumber }
import ./clock { Time }
import ./intervals { Flags, IntervalNumber }

// Events are numbered from 1 in the order that they happened, whatever the clock showed.
pub type EventNumber = Int where it >= 1

// `by` is the name of the token that the caller logged in with.
pub type Kind =
  | power_down
  | power_up(seconds: Int)
  | clock_set(to: Time, by: Text)
  | disconnect(by: Text)
  | reconnect(by: Text)
  | reconnect_refused(by: Text)
  | period_closed(period: PeriodNumber, by: Text)

// The meter's clock and its open interval, just before an event.
pub data Stamp { at: Time, interval: IntervalNumber }

pub data Event { stamp: Stamp, kind: Kind }

pub type Numbered = (EventNumber, Event)

// That an event earned an interval a flag. The row's key says all that there is to say.
pub data Cause {}

// `began` is the true time, since the clock may drift or be set before the outage ends.
pub data Outage { event: EventNumber, began: Time }

pub type EventLog {
  pub readonly events: store.Table<EventNumber, Event> = store.Table(),
  pub readonly causes: store.Table<(IntervalNumber, EventNumber), Cause> = store.Table(),
  pub readonly outage: Outage? = none,  // the one that hasn't ended yet
  // The event that opened the switch. It's none if that's closed, or was opened before the log
  // began.
  pub readonly disconnection: EventNumber? = none,
}

pub EventLog is store.Tables

pub fn EventLog.new() -> EventLog { EventLog {} }

pub fn EventLog.next_number(self) -> EventNumber { @events.size() + 1 }

// Logs an event, and returns its number.
pub fn EventLog.add(edit self, stamp: Stamp, take kind: Kind) -> EventNumber {
  number = @next_number()
  @events.insert(number, Event { stamp, kind })
  number
}

// Notes that the event earned the interval a flag. Doing so again changes nothing.
pub fn EventLog.link(edit self, event: EventNumber, interval: IntervalNumber) {
  @causes.put((interval, event), Cause {})
}

// ## Outages and disconnections

pub fn EventLog.begin_outage(edit self, stamp: Stamp, now: Time) {
  @outage = Outage { event: @add(stamp, :power_down), began: now }
}

pub fn EventLog.end_outage(edit self, stamp: Stamp, seconds: Int) {
  @outage = none
  _ = @add(stamp, :power_up(seconds))
}

pub fn EventLog.begin_disconnection(edit self, stamp: Stamp, by: Str) {
  @disconnection = @add(stamp, :disconnect(by))
}

pub fn EventLog.end_disconnection(edit self, stamp: Stamp, by: Str) {
  @disconnection = none
  _ = @add(stamp, :reconnect(by))
}

// Links the interval to the outage and the disconnection that are going on, if it has their flags.
pub fn EventLog.link_ongoing(edit self, interval: IntervalNumber, flags: Flags) {
  if flags.outage and @outage is some(outage) { @link(outage.event, interval) }
  if flags.disconnected and @disconnection is some(event) { @link(event, interval) }
}

// ## Reading

// Returns up to `count` events, starting with number `first`.
pub fn EventLog.from_number(self, first: EventNumber, count: Size) -> List<Numbered> {
  @events.all().from(first).limit(count).to_list()
}

// Returns up to `count` of the events that earned the interval a flag, in order of number. For a
// later page, they're those numbered above `after`.
pub fn EventLog.causes_of(
  self,
  interval: IntervalNumber,
  after: EventNumber?,
  count: Size,
) -> List<Numbered> {
  var walk = @causes.all().under(interval)
  if after is some(number) { walk = walk.after((interval, number)) }
  @events.get_all(walk.limit(count).keys().map(((_, number)) => number))
}
