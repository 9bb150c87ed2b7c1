// The requests that only read.
import ./events
import ./history { Numbered }
import ./protocol { Query }
import ./records
import ./rejection { Rejection }
import ./state { State }

// Returns the reply's records.
pub fn run(state: State, query: Query) -> List<Text> {
  match query {
    :status => [
      records.status(state.meter, state.site, state.billing.open_period(), state.reconnect_in()),
    ]
    :totals => {
      open = state.history.flag_repeat(state.meter.open)
      records.totals(state.meter.totals)
        + [records.open_interval(state.history.next_number(), open)]
    }
    :bill(period) => records.bill(period, state.billing.bill(period))
    :site => [records.surroundings(state.site)]
    :intervals(first, count) => listing(state.history.from_number(first, count))
    :range(from, to, after) =>
      listing(state.history.between(from, to, after, protocol.max_page_size))
    :events(first, count) => event_listing(state.log.from_number(first, count))
    :why(interval, after) => {
      if interval > state.history.next_number() { fail Rejection.no_such_interval }
      event_listing(state.log.causes_of(interval, after, protocol.max_page_size))
    }
  }
}

fn listing(page: [Numbered]) -> List<Text> {
  page.map(((number, interval)) => records.interval(number, interval))
}

fn event_listing(page: [events.Numbered]) -> List<Text> {
  page.map(((number, event)) => records.event(number, event))
}
