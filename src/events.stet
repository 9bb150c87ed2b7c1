// The event log, which says what happened to the meter, and which intervals that flagged.
import server/store
import ./billing { PeriodNumber }
import ./clock { Time }
import ./intervals { IntervalNumber }

// Events are numbered from 1 in the order that they happened, whatever the clock showed.
pub type EventNumber = Int where it >= 1

// `by` is the name of the token that the caller logged in with.
pub type Kind =
  | power_down
  | power_up(seconds: Int)
  | clock_set(to: Time, by: Text)
  | disconnect(by: Text)
  | reconnect(by: Text)
  | reconnect_refused(by: Text)
  | period_closed(period: PeriodNumber, by: Text)

// The meter's clock and its open interval, just before an event.
pub data Stamp { at: Time, interval: IntervalNumber }

pub data Event { stamp: Stamp, kind: Kind }

pub type Numbered = (EventNumber, Event)

// That an event earned an interval a flag. The row's key says all that there is to say.
pub data Cause {}

// An outage or a disconnection that hasn't ended, with the event that began it. `blamed_for` is the
// latest interval that it has flagged, which saves a look at the table in each second.
pub data Ongoing { event: EventNumber, blamed_for: IntervalNumber }

pub type EventLog {
  pub readonly events: store.Table<EventNumber, Event> = store.Table(),
  pub readonly causes: store.Table<(IntervalNumber, EventNumber), Cause> = store.Table(),
  pub readonly outage: Ongoing? = none,
  pub readonly outage_began: Time = 0,  // in true time, since the clock may drift or be set
  // This is also none if the switch has been open since before the log began.
  pub readonly disconnection: Ongoing? = none,
}

pub EventLog is store.Tables

pub fn EventLog.new() -> EventLog { EventLog {} }

pub fn EventLog.next_number(self) -> EventNumber { @events.size() + 1 }

// Logs an event that flags nothing.
pub fn EventLog.add(edit self, stamp: Stamp, take kind: Kind) {
  @events.insert(@next_number(), Event { stamp, kind })
}

// Logs an event that flagged both sides of a cut. `next` is the interval that's open after it,
// which has the same number if the last one wasn't recorded.
pub fn EventLog.add_cut(edit self, stamp: Stamp, take kind: Kind, next: IntervalNumber) {
  @blame(@next_number(), stamp.interval)
  @blame(@next_number(), next)
  @add(stamp, kind)
}

fn EventLog.blame(edit self, event: EventNumber, interval: IntervalNumber) {
  @causes.put((interval, event), Cause {})
}

// ## Outages and disconnections

// Notes that the true second `now` begins with the grid down.
pub fn EventLog.grid_is_down(edit self, stamp: Stamp, now: Time) {
  if @outage is not none { return }
  @outage = @begin(stamp, :power_down)
  @outage_began = now
}

// Notes that it begins with the grid up.
pub fn EventLog.grid_is_up(edit self, stamp: Stamp, now: Time) {
  if @outage is none { return }
  @outage = none
  @add(stamp, :power_up(now - @outage_began))
}

pub fn EventLog.switch_opens(edit self, stamp: Stamp, by: Str) {
  @disconnection = @begin(stamp, :disconnect(by))
}

pub fn EventLog.switch_closes(edit self, stamp: Stamp, by: Str) {
  @disconnection = none
  @add(stamp, :reconnect(by))
}

// Notes that time has passed in this interval, so any outage or disconnection has flagged it.
pub fn EventLog.blame_supply(edit self, interval: IntervalNumber) {
  @blame_disconnection(interval)
  if @outage is some(outage) and outage.blamed_for != interval {
    @outage = @carry_on(outage.event, interval)
  }
}

pub fn EventLog.blame_disconnection(edit self, interval: IntervalNumber) {
  if @disconnection is some(disconnection) and disconnection.blamed_for != interval {
    @disconnection = @carry_on(disconnection.event, interval)
  }
}

fn EventLog.begin(edit self, stamp: Stamp, take kind: Kind) -> Ongoing {
  event = @next_number()
  @add(stamp, kind)
  @carry_on(event, stamp.interval)
}

fn EventLog.carry_on(edit self, event: EventNumber, interval: IntervalNumber) -> Ongoing {
  @blame(event, interval)
  Ongoing { event, blamed_for: interval }
}

// ## Reading

// Returns up to `count` events, starting with number `first`.
pub fn EventLog.from_number(self, first: EventNumber, count: Size) -> List<Numbered> {
  @events.all().from(first).limit(count).to_list()
}

// Returns up to `count` of the events that earned the interval a flag, in order of number. For a
// later page, they're those numbered above `after`.
pub fn EventLog.causes_of(
  self,
  interval: IntervalNumber,
  after: EventNumber?,
  count: Size,
) -> List<Numbered> {
  var walk = @causes.all().under(interval)
  if after is some(number) { walk = walk.after((interval, number)) }
  @events.get_all(walk.limit(count).keys().map(((_, number)) => number))
}
