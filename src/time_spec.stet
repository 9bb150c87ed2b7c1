// What the passing of time ought to do to the meter. This is only for proofs, and calls none of the
// code that counts a second.
import ./audit
import ./energy { Direction }
import ./explained
import ./state { State }

// Whether just that many true seconds have passed, with the grid up.
pub spec fn has_run(before: State, after: State, seconds: Int) -> Bool {
  has_counted(before, after, seconds, dark_seconds(before, seconds))
}

// Whether that many seconds with the grid up closed the switch if it was due, and else left it.
pub spec fn obeys_timer(before: State, after: State, seconds: Int) -> Bool {
  if seconds > 0 and is_due_back(before, seconds) {
    after.meter.is_connected and after.timer is none
  } else {
    audit.keeps_switch(before, after)
  }
}

// Whether the meter has counted just that many true seconds, with no supply in the first `dark`.
pub spec fn has_counted(before: State, after: State, seconds: Int, dark: Int) -> Bool {
  has_passed(before, after, seconds)
    and after.meter.demand.window() == window_after(before, seconds, dark)
    and after.meter.demand.peak.joules == peak_after(before, seconds, dark)
    and every direction: Direction {
      after.meter.joules(direction) - before.meter.joules(direction)
        == if seconds > dark {
          before.site.joules_in(seconds, direction) - before.site.joules_in(dark, direction)
        } else {
          0
        }
    }
}

// Whether just that many true seconds have passed, and the clock and the intervals have gained as
// many seconds as the drift says.
spec fn has_passed(before: State, after: State, seconds: Int) -> Bool {
  ticks = before.site.ticks_in(seconds)
  after.site.is_later_by(before.site, seconds)
    and after.meter.now() == before.meter.now() + ticks
    and after.history.intervals.sum_change(before.history.intervals, it => it.seconds())
      == ticks + before.meter.open.seconds() - after.meter.open.seconds()
}

// What the customer will have drawn in each of the last 900 true seconds, after that many more.
pub spec fn window_after(state: State, seconds: Int, dark: Int) -> [Int] {
  claim result.size == 900

  if seconds <= 0 { return state.meter.demand.window() }
  drawn = if seconds > dark {
    state.site.watts_at(state.site.now + seconds - 1, :imported)
  } else {
    0
  }

  window_after(state, seconds - 1, dark)[1..] + [drawn]
}

// The most that any of those windows will have held, or the peak so far if that's higher.
spec fn peak_after(state: State, seconds: Int, dark: Int) -> Int {
  if seconds <= 0 { return state.meter.demand.peak.joules }
  max(peak_after(state, seconds - 1, dark), window_after(state, seconds, dark).sum())
}

// How many of the next `seconds`, with the grid up, pass before the switch is closed.
pub spec fn dark_seconds(state: State, seconds: Int) -> Int {
  if state.meter.is_connected { return 0 }
  timer = state.timer else return seconds
  if is_due_back(state, seconds) { max(timer.due - state.site.now, 0) } else { seconds }
}

// Whether an open switch's timer runs out within that many true seconds, and it's safe to close.
pub spec fn is_due_back(state: State, seconds: Int) -> Bool {
  not state.meter.is_connected
    and not state.site.is_generator_on
    and state.timer is some(timer)
    and timer.due <= state.site.now + seconds
}

// ## The two steps of each true second

// Whether one true second has been counted, in which `supplied` watts went through the switch.
pub spec fn has_counted_one(before: State, after: State, supplied: Int) -> Bool {
  (was, meter) = (before.meter, after.meter)
  audit.keeps_records_and_peak(before, after)
    and audit.keeps_switch(before, after)
    and explained.keeps_up(before, after)
    and has_passed(before, after, 1)
    and audit.moves_on(before, after)
    and meter.joules(:imported) == was.joules(:imported) + max(supplied, 0)
    and meter.joules(:exported) == was.joules(:exported) + max(-supplied, 0)
    and meter.demand.window() == was.demand.window()[1..] + [max(supplied, 0)]
    and meter.demand.peak.joules == max(was.demand.peak.joules, meter.demand.window().sum())
}

// Whether the switch has closed just if its timer was due, with nothing counted meanwhile.
pub spec fn has_checked_timer(before: State, after: State) -> Bool {
  audit.keeps_records_and_peak(before, after)
    and explained.keeps_up(before, after)
    and identical(after.history, before.history)
    and after.site == before.site
    and after.meter.open == before.meter.open
    and after.meter.demand == before.meter.demand
    and after.meter.totals == before.meter.totals
    and after.meter.remainder == before.meter.remainder
    and if is_due_back(before, 0) {
      after.meter.is_connected and after.timer is none
    } else {
      audit.keeps_switch(before, after)
    }
}
