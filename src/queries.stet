// The requests that only read.
import ./protocol { Query }
import ./records
import ./state { State }

// Returns the reply's records.
pub fn run(state: State, query: Query) -> List<Text> {
  match query {
    :totals => {
      records.totals(state.meter.totals)
        + [records.open_interval(state.open_number(), state.meter.open)]
    }
    :site => [records.surroundings(state.site)]
    :intervals(first, count) => {
      state.intervals_from(first, count).map(((number, row)) => records.interval(number, row))
    }
  }
}
