// The stored data, and the rules that every change to it has to follow.
import server/saved_state
import server/store
import ./intervals { Interval, IntervalNumber }

pub type State { intervals: store.Table<IntervalNumber, Interval> = store.Table() }

pub State is store.Tables

pub const database = saved_state.Database<State>.new()

pub fn State.new() -> State { State {} }

pub State is saved_state.Stored {
  // This runs after every change, and nothing is saved if a rule is broken.
  fn rules(before: State, after: State, edit tx: saved_state.Tx) {
    intervals_are_fixed = after.intervals.all_old_rows(before.intervals, _ => false)
    tx.guard_rule("a finished interval is never changed or removed", intervals_are_fixed)
  }
}

// Returns up to `count` finished intervals, starting with number `first`.
pub fn State.intervals_from(
  self,
  first: IntervalNumber,
  count: Size,
) -> List<(IntervalNumber, Interval)> {
  @intervals.all().from(first).limit(count).to_list()
}
