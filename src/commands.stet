// The requests that change something. Each one edits a draft of the State, which is discarded if
// the command fails.
import ./audit
import ./explained
import ./protocol { Command }
import ./records
import ./rejection { Rejection }
import ./state { State }
import ./time_spec

// What to reply once the draft has been saved.
pub type Outcome =
  | done(records: List<Text>)
  | refused(Rejection)  // It isn't a failure, which would discard the refusal's event.

pub fn Outcome.records(take self) -> List<Text> {
  match take self {
    :done(lines) => lines
    :refused(reason) => fail reason
  }
}

// `by` is the caller's name, for the log.
pub fn run(edit state: State, command: Command, by: Str) -> Outcome {
  // These spare the proof of the store's rules from going through each command.
  claim audit.keeps_intervals(old state, state) and audit.keeps_flags_fair(old state, state)
  claim audit.keeps_events(old state.log, state.log)
  claim explained.keeps_up(old state, state)
  claim if (old state).is_sound() { state.is_sound() }

  // Time passes for as long as was asked, with the grid up or down.
  claim if command is :run(seconds) { time_spec.has_run(old state, state, seconds) }
  claim if command is :outage(seconds) {
    state.site.now == old state.site.now + seconds and audit.is_all_outage(old state, state)
  }

  claim if command is not :run(_) | :outage(_) { state.site.now == old state.site.now }

  // **Retries.** A period is closed only by a request that names the open one.
  spec open = (old state).billing.open_period()
  claim state.billing.open_period() == if command == :close_period(open) { open + 1 } else { open }

  // **The switch** moves only when it's asked to or its timer runs out, and only the generator can
  // stop it closing. The timer is always that of the latest DISCONNECT.
  spec can_close = old state.meter.is_connected or not old state.site.is_generator_on
  claim if succeeds {
    (result is :refused(_)) == (command is :reconnect and not can_close)
  }

  claim match command {
    :disconnect(none) => not state.meter.is_connected and state.timer is none
    :disconnect(some(seconds)) => not state.meter.is_connected
      and state.timer is some(timer)
      and timer.due == old state.site.now + seconds
      and timer.by == by
    :reconnect if can_close and not old state.meter.is_connected =>
      state.meter.is_connected and state.timer is none
    :run(seconds) => time_spec.obeys_timer(old state, state, seconds)
    else => audit.keeps_switch(old state, state)
  }

  // Nothing else is refused but the closing of a period that isn't open.
  claim if fails { command is :close_period(period) and period != open }

  match command {
    :set_clock(to) => {
      was = state.meter.now()
      state.set_clock(to, by)
      return :done([records.correction(was, to)])
    }
    :close_period(period) => {
      state.close_period(period, by)
      return :done(records.bill(period, state.billing.bill(period)))
    }
    :disconnect(seconds) => state.disconnect(by, seconds)
    :reconnect => state.reconnect(by) catch reason { return :refused(reason) }
    :run(seconds) => state.run(seconds)
    :outage(seconds) => state.black_out(seconds)
    :set_load(load) => state.site.fixed_load = load
    :set_drift(drift) => state.site.drift = drift
    :set_generator(is_on) => state.site.is_generator_on = is_on
  }

  :done([])
}
