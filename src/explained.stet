// What it means for the log to explain the flags. This is only for proofs, and calls none of the
// code that sets a flag or logs an event.
import ./events { EventLog, EventNumber }
import ./intervals { Flags, IntervalNumber }
import ./state { State }

// The flags that events earn.
pub type Flag = outage | disconnected | clock_forward | clock_back | billing

pub spec fn is_set(flags: Flags, flag: Flag) -> Bool {
  match flag {
    :outage => flags.outage
    :disconnected => flags.disconnected
    :clock_forward => flags.clock_forward
    :clock_back => flags.clock_back
    :billing => flags.billing
  }
}

// Whether there's such an interval, finished or open, and it has the flag.
pub spec fn has_flag(state: State, interval: IntervalNumber, flag: Flag) -> Bool {
  if interval == state.history.next_number() { return is_set(state.meter.open.flags, flag) }
  interval < state.history.next_number()
    and state.history.intervals.row(interval) is some(row)
    and is_set(row.flags, flag)
}

// The flag that an event is for, if any.
pub spec fn flag_of(log: EventLog, number: EventNumber) -> Flag? {
  event = log.events.row(number) else return none
  match event.kind {
    :power_down => :outage
    :disconnect(_) => :disconnected
    :clock_set(to, _) => if to > event.stamp.at { :clock_forward } else { :clock_back }
    :period_closed(_, _) => :billing
    :power_up(_) | :reconnect(_) | :reconnect_refused(_) => none
  }
}

// Whether WHY has that event for the interval.
pub spec fn is_cause(log: EventLog, interval: IntervalNumber, number: EventNumber) -> Bool {
  log.causes.row((interval, number)) is not none
}

// Whether WHY has an event for that flag of the interval.
pub spec fn has_cause(log: EventLog, interval: IntervalNumber, flag: Flag) -> Bool {
  any number: EventNumber {
    is_cause(log, interval, number) and flag_of(log, number) == flag
  }
}

// Whether each event that WHY has for an interval is for one of its flags, and it has the outage
// and the disconnection that are going on, if the open interval has their flags.
pub spec fn is_truthful(state: State) -> Bool {
  (every interval: IntervalNumber {
    every number: EventNumber {
      if is_cause(state.log, interval, number) {
        flag_of(state.log, number) is some(flag) and has_flag(state, interval, flag)
      }
    }
  })
    and (if state.log.outage is some(outage) { goes_on(state, outage.event, :outage) })
    and if state.log.disconnection is some(number) {
      not state.meter.is_connected and goes_on(state, number, :disconnected)
    }
}

spec fn goes_on(state: State, number: EventNumber, flag: Flag) -> Bool {
  flag_of(state.log, number) == flag
    and if is_set(state.meter.open.flags, flag) {
      is_cause(state.log, state.history.next_number(), number)
    }
}

// Whether the switch has been open since before the log began.
spec fn has_unlogged_disconnection(state: State) -> Bool {
  not state.meter.is_connected and state.log.disconnection is none
}

spec fn lacks_cause(state: State, interval: IntervalNumber, flag: Flag) -> Bool {
  has_flag(state, interval, flag) and not has_cause(state.log, interval, flag)
}

// Whether a truthful log stays so, and a flag only lacks an event if it did before, or comes from a
// switch that was opened before the log began.
pub spec fn keeps_up(before: State, after: State) -> Bool {
  opaque
  if not is_truthful(before) { return true }
  is_truthful(after)
    and (if has_unlogged_disconnection(after) { has_unlogged_disconnection(before) })
    and every interval: IntervalNumber {
      every flag: Flag {
        if lacks_cause(after, interval, flag) {
          lacks_cause(before, interval, flag)
            or (flag is :disconnected and has_unlogged_disconnection(before))
        }
      }
    }
}

// Data from before the log opens with an empty one.
pub proof fn empty_log_is_truthful(state: State) {
  require identical(state.log, EventLog())
  claim is_truthful(state)
}

// **Every flag is explained.** An interval has a flag exactly when WHY has an event for it.
pub spec fn is_exact(state: State) -> Bool {
  is_truthful(state) and not has_unlogged_disconnection(state) and every interval: IntervalNumber {
    every flag: Flag {
      has_flag(state, interval, flag) == has_cause(state.log, interval, flag)
    }
  }
}

pub proof fn new_meter_is_exact() { claim is_exact(State.new()) }

pub proof fn stays_exact(before: State, after: State) {
  require is_exact(before) and keeps_up(before, after)
  claim is_exact(after)
}

// What holds of each change holds of any run of them.
pub proof fn keeps_up_twice(first: State, second: State, third: State) {
  require keeps_up(first, second) and keeps_up(second, third)
  claim keeps_up(first, third)
}

// A true second flags the intervals from `first` to `last` for the outage and the disconnection
// that are going on, and the log keeps up if it links just those.
pub proof fn second_keeps_up(before: State, after: State, first: Int, last: Int) {
  require after.meter.is_connected == before.meter.is_connected
  require after.log.disconnection == before.log.disconnection
  require first == before.history.next_number() and first <= last <= after.history.next_number()
  require if is_truthful(before) and after.log.outage is some(outage) {
    flag_of(after.log, outage.event) == :outage
  }

  require every number: EventNumber {
    if flag_of(before.log, number) is some(flag) { flag_of(after.log, number) == flag }
  }

  require every interval: IntervalNumber {
    every flag: Flag {
      is_earned = (flag is :outage and after.log.outage is not none)
        or (flag is :disconnected and not after.meter.is_connected)
      has_flag(after, interval, flag)
        == (has_flag(before, interval, flag) or (first <= interval <= last and is_earned))
    }
  }

  require if is_truthful(before) {
    every interval: IntervalNumber {
      every number: EventNumber {
        is_going_on = after.log.outage?.event == number or after.log.disconnection == number
        is_cause(after.log, interval, number)
          == (is_cause(before.log, interval, number) or (first <= interval <= last and is_going_on))
      }
    }
  }

  claim keeps_up(before, after)
}
