// The proof that State.run's loop does what time_spec.stet says, one true second at a time.
import ./audit
import ./explained
import ./site { Site }
import ./state { State }
import ./time_spec

// What holds once `done` of the `seconds` of a run that began at `first` have passed.
pub spec fn is_partway(first: State, state: State, done: Int, seconds: Int) -> Bool {
  audit.keeps_records_and_peak(first, state)
    and explained.keeps_up(first, state)
    and time_spec.has_counted(first, state, done, time_spec.dark_seconds(first, seconds))
    and if time_spec.is_due_back(first, done) {
      state.meter.is_connected and state.timer is none and audit.has_left_timer_behind(first, state)
    } else {
      audit.keeps_switch(first, state)
    }
}

// Whether `flow` is what the customer would draw or export at the true time `at`.
pub spec fn is_flow_at(site: Site, at: Int, flow: Int) -> Bool {
  site.watts_at(at, :imported) == max(flow, 0) and site.watts_at(at, :exported) == max(-flow, 0)
}

// The loop goes on from `before`, through counting a second to `counted`, and through looking at
// the timer to `after`.
pub proof fn one_more_second(
  first: State,
  before: State,
  counted: State,
  after: State,
  done: Int,
  seconds: Int,
  flow: Int,
) {
  require 0 <= done < seconds and is_partway(first, before, done, seconds)
  require is_flow_at(first.site, before.site.now, flow)
  require time_spec.has_counted_one(
    before,
    counted,
    if before.meter.is_connected { flow } else { 0 },
  )
  require time_spec.has_checked_timer(counted, after)
  claim is_partway(first, after, done + 1, seconds)

  // The second's flags are fair, on either side of the timer's end.
  audit.second_keeps_flags_fair(first, before, counted)
  prove audit.keeps_records_and_peak(first, counted)

  // The window and the totals gained the customer's flow, unless the second was a dark one.
  dark = time_spec.dark_seconds(first, seconds)
  prove counted.meter.demand.window() == time_spec.window_after(first, done + 1, dark)
  prove time_spec.has_counted(first, counted, done + 1, dark)

  // If that was the timer's last second, the open interval is flagged, or began as it ended.
  prove before.meter.now() == audit.clock_after(first, done)
  prove counted.meter.now() == audit.clock_after(first, done + 1)
  open = counted.meter.open
  prove counted.meter.is_connected
    or open.flags.disconnected
    or (before.meter.now() < open.start and open.start == counted.meter.now())
  prove if time_spec.is_due_back(first, done + 1) { audit.has_left_timer_behind(first, counted) }

  // So closing the switch now leaves no interval short of a flag.
  audit.reconnecting_keeps_flags_fair(first, counted, after)
}
