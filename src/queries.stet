// The requests that only read.
import ./protocol { Query }
import ./records
import ./state { State }

// Returns the reply's records.
pub fn run(state: State, query: Query) -> List<Text> {
  match query {
    :intervals(first, count) => {
      state.intervals_from(first, count).map(((number, row)) => records.interval(number, row))
    }
  }
}
