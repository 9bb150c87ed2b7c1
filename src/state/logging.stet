// Links events to the intervals that they flagged, which is what WHY reads. The meter sets the
// flags, and the links follow them in just two ways:
//
// - While an outage or a disconnection goes on, the event that began it is linked to each interval
//   that's open and has its flag.
// - A correction or a close that cuts the open interval is linked to both sides of the cut.
part of state

// What an event that happened now would be stamped with.
fn State.stamp(self) -> Stamp { Stamp { at: @meter.now(), interval: @history.next_number() } }

// ## Outages and disconnections

// Logs `power_down`, unless an outage is already going on.
fn State.log_grid_down(edit self) {
  claim explained.keeps_up(old self, self)

  if @log.outage is not none { return }
  @log.begin_outage(@stamp(), @site.now)
  @link_open_interval()  // It may have the flag already, from an earlier outage.
}

// Logs `power_up`, if an outage is going on.
fn State.log_grid_up(edit self) {
  claim explained.keeps_up(old self, self)

  if @log.outage is some(outage) { @log.end_outage(@stamp(), @site.now - outage.began) }
}

fn State.link_open_interval(edit self) {
  @log.link_ongoing(@history.next_number(), @meter.open.flags)
}

// Records any interval that a true second finished, and links what's going on to the intervals that
// it flagged. Those are two if the clock ticked twice, across a quarter-hour.
fn State.record_second(edit self, finished: Interval?) {
  claim if @billing.is_sound(old @history) { @billing.is_sound(@history) }

  if finished is some(interval) { @log.link_ongoing(@history.next_number(), interval.flags) }
  @history.record(finished)
  @link_open_interval()
}

// ## Corrections and closes

// Records a cut, and links the event that made it to both sides. They have the same number if the
// first was too empty to record.
fn State.record_cut(edit self, cut: Cut, event: EventNumber) {
  @log.link(event, @history.next_number())
  @history.record(cut.finished)
  @log.link(event, @history.next_number())
}
