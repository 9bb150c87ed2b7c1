// Keeps the meter's time in step with this machine's. Time that the server spends stopped is an
// outage for the meter.
import tasks
import server/rules
import ./audit
import ./clock { Time }
import ./state { database, keeps_switch, State }

// How many of the site's seconds pass in each real one. At 0, only commands move time.
pub type Speed = Int where 0 <= it <= 3_600

// A server that falls further behind than this was suspended, or couldn't save.
const max_lag_seconds = 60

// Installs a new meter, or records the outage that an old one has just been through.
pub fn power_up(start: Time?, seed: Int, speed: Speed) {
  if not database.state().is_installed {
    return database.change(rules.no_caller(), (state, tx) => {
      state.install(start else Time(tx.now.seconds()), seed)
      state.synced_at = tx.now.seconds()
      state.is_paused = speed == 0
    })
  }

  loop {
    is_done = database.change(
      rules.no_caller(),
      (state, tx) => restart(edit state, tx.now.seconds(), speed),
    )
    if is_done { return }
  }
}

// Moves time on as each real second begins, until it's canceled.
pub fn keep_running(speed: Speed) {
  if speed == 0 { return }
  var is_failing = false
  while tasks.sleep(1s - Duration.from_ms(Clock.now().ms().floor_mod(1_000))) is :woke {
    bring_up_to_date(speed) catch e {
      if not is_failing and not tasks.is_canceled() {
        Log.line("the meter can't save, so it has stopped: {e}")
      }

      is_failing = true
      continue
    }

    is_failing = false
  }
}

// Counts and saves all the real time that the meter is behind by.
pub fn bring_up_to_date(speed: Speed) {
  if speed == 0 { return }
  loop {
    is_done = database.change(
      rules.no_caller(),
      (state, tx) => catch_up(edit state, tx.now.seconds(), speed),
    )
    if is_done { return }
  }
}

// Records the outage of a restart. Returns false if some is left for another change.
fn restart(edit state: State, now: Int, speed: Speed) -> Bool {
  // **Time runs on at once.** The meter is left neither ahead of real time nor behind it.
  claim if result { state.synced_at == now }

  // At speed 0 real time means nothing to the meter, so it doesn't say how long the outage was.
  downtime = if state.is_paused or speed == 0 { 1 } else { max(now - state.synced_at, 1) }
  state.synced_at = now - downtime
  state.is_paused = speed == 0
  count_downtime(edit state, now)
}

// Accounts for the real time up to `now`. Returns false if some is left for another change.
fn catch_up(edit state: State, now: Int, speed: Speed) -> Bool {
  lag = now - state.synced_at
  if lag > max_lag_seconds { return count_downtime(edit state, now) }
  if lag > 0 {
    state.run(lag * speed)
    state.synced_at = now
  } else if lag < -max_lag_seconds {
    // This machine's clock was set back, by too much to wait for it.
    state.synced_at = now
  }

  true
}

// Records the real time up to `now` as an outage. Returns false if that was too much for one
// change, and some is left.
fn count_downtime(edit state: State, now: Int) -> Bool {
  require state.synced_at < now
  claim audit.is_all_outage(old state, state) and state.site.now > old state.site.now
  claim keeps_switch(old state, state)

  seconds = min(now - state.synced_at, clock.max_step_seconds)
  state.black_out(seconds)
  state.synced_at += seconds
  state.synced_at == now
}
