// Keeps the meter's time in step with real time. Time that the server spends stopped is an outage
// for the meter, and only that is measured by this machine's date.
import tasks
import server/rules
import ./audit
import ./clock { Time }
import ./explained
import ./state { database, State }
import ./time_spec

// How many of the site's seconds pass in each real one. At 0, only commands move time.
pub type Speed = Int where 0 <= it <= 3_600

// A server that falls further behind than this was suspended, or couldn't save.
const max_lag_seconds = 60

// The machine's two clocks can't be read at one instant, so a smaller shift between them is noise.
// Saving it would cost each command a second write.
const max_jitter = 10ms

// Drives the meter from the server's start to its stop.
pub type Pacer { speed: Speed, start_date: Moment, started: MonotonicTime }

pub fn Pacer.new(speed: Speed) -> Pacer {
  Pacer { speed, start_date: Clock.now(), started: Clock.monotonic() }
}

// The server's own clock. It's set from the machine's date as the server starts, and from then on
// only time that really passes moves it.
fn Pacer.now(self) -> Moment { @start_date + (Clock.monotonic() - @started) }

// Installs a new meter, or records the outage that an old one has just been through.
pub fn Pacer.start(self, begins: Time?, seed: Int) {
  if database.state().is_installed {
    return save_until_done(state => restart(edit state, @now(), @speed))
  }

  database.change(rules.no_caller(), (state, _) => {
    second = @now().seconds()

    // allow(slow-guard): it reads the 900 seconds of demand, just once in a meter's life
    state.install(begins else Time(second), seed)
    state.synced_at = second
    state.is_paused = @speed == 0
  })
}

// Saves any step of the date since the last second, which the next start would take for downtime.
// It's that start that logs the outage.
pub fn Pacer.stop(self) {
  @bring_up_to_date() catch e { Log.line("the meter couldn't save as it stopped: {e}") }
}

// Moves time on as each real second begins, until it's canceled.
pub fn Pacer.keep_running(self) {
  if @speed == 0 { return }

  // The first one may have begun already, while the start was being saved.
  var due = Moment.from_seconds(database.state().synced_at + 1), is_failing = false
  while tasks.sleep(due - @now()) is :woke {
    was_failing = replace(edit is_failing, false)
    _ = @bring_up_to_date() catch e {
      if not was_failing and not tasks.is_canceled() {
        Log.line("the meter can't save, so it has stopped: {e}")
      }

      is_failing = true
    }

    due = @now().round_down(1s) + 1s
  }
}

// Counts and saves all the real time that the meter is behind by, and any step of the date.
pub fn Pacer.bring_up_to_date(self) {
  if @speed == 0 { return }
  save_until_done(state => {
    // The store dates each change too, but holds that date still through a small step back.
    now = @now()
    shift = Clock.now() - now
    if (shift - state.date_shift).abs() > max_jitter { state.date_shift = shift }
    catch_up(edit state, now, @speed)
  })
}

// Saves `step` as one change after another, until it returns true. A long outage takes several.
inline fn save_until_done(step: fn(edit State) -> Bool) {
  loop {
    is_done = database.change(rules.no_caller(), (state, _) => step(edit state))
    if is_done { return }
  }
}

// Records the outage of a restart, and moves the meter over to the new server's clock, which shows
// `now`. Returns false if some of the outage is left, for another call.
fn restart(edit state: State, now: Moment, speed: Speed) -> Bool {
  // This spares the proof of the store's rules from going through each branch.
  claim audit.keeps_records_and_peak(old state, state) and explained.keeps_up(old state, state)

  // **Time runs on at once.** The meter is left neither ahead of real time nor behind it.
  claim if result { state.synced_at == now.seconds() }

  // **The outage** is the time since the date of the last second that was counted, or one second.
  spec gap = (now - old state.date_shift).seconds() - old state.synced_at
  spec owed = if old state.is_paused or speed == 0 or gap < 1 { 1 } else { gap }
  claim state.site.now - old state.site.now == owed - (now.seconds() - state.synced_at)
  claim audit.is_all_outage(old state, state) and audit.keeps_switch(old state, state)

  // What's left is saved as plain downtime, with no step of the date to allow for again. So the
  // next call finds just that much, and so does the next start if this one is killed.
  claim if not result {
    state.synced_at < now.seconds() and state.date_shift == 0s and not state.is_paused
  }

  // At speed 0 real time means nothing to the meter, so it doesn't say how long the outage was.
  downtime = if state.is_paused or speed == 0 {
    1
  } else {
    max((now - state.date_shift).seconds() - state.synced_at, 1)
  }

  state.date_shift = 0s
  state.is_paused = speed == 0
  count_downtime(edit state, downtime, now)
}

// Accounts for the real time up to `now`. Returns false if some is left for another change.
fn catch_up(edit state: State, now: Moment, speed: Speed) -> Bool {
  // This spares the proof of the store's rules from going through each branch.
  claim audit.keeps_records_and_peak(old state, state) and explained.keeps_up(old state, state)

  spec behind = now.seconds() - old state.synced_at
  claim if result and behind >= 0 { state.synced_at == now.seconds() }

  // Up to a minute passes at the meter's speed, with the grid up.
  claim if 0 <= behind <= 60 {
    result and time_spec.has_run(old state, state, behind * speed)
  }

  // Any more is an outage, of its real length.
  claim if behind > 60 {
    state.site.now - old state.site.now == state.synced_at - old state.synced_at
      and state.synced_at <= now.seconds()
      and audit.is_all_outage(old state, state)
  }

  lag = now.seconds() - state.synced_at
  if lag > max_lag_seconds { return count_downtime(edit state, lag, now) }
  if lag > 0 {
    state.run(lag * speed)
    state.synced_at = now.seconds()
  }

  true
}

// Records an outage of that many seconds, which ends at `now`. Returns false if that was too much
// for one change, and then the meter is left behind `now` by the rest.
fn count_downtime(edit state: State, seconds: Int, now: Moment) -> Bool {
  require seconds > 0
  claim audit.is_all_outage(old state, state) and state.site.now > old state.site.now
  claim audit.keeps_switch(old state, state)

  counted = min(seconds, clock.max_step_seconds)
  state.black_out(counted)
  left = seconds - counted
  state.synced_at = now.seconds() - left
  left == 0
}
