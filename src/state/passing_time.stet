// Lets true seconds pass, with the grid up or down. time_spec.stet says what that ought to do.
part of state

// Lets that many seconds pass.
pub fn State.run(edit self, seconds: Size) {
  claim audit.keeps_records_and_peak(old self, self)
  claim explained.keeps_up(old self, self)

  // **Nothing is missed.** The clock moves on at its own rate, and while the switch is closed, the
  // totals gain just what the customer drew or exported, to the joule and whatever the drift. The
  // peak becomes the most that they've drawn in 900 true seconds.
  claim time_spec.has_run(old self, self, seconds)

  // **The timer** closes the switch once it has run out, and never sooner.
  claim time_spec.obeys_timer(old self, self, seconds)

  spec dark = time_spec.dark_seconds(self, seconds)
  if seconds == 0 { return }
  @log_grid_up()
  @reconnect_if_due()  // The timer may have been waiting for the grid, or the generator.

  var flow = @site.flow()
  for done in 0..seconds {
    invariant audit.keeps_records_and_peak(old self, self)
    invariant explained.keeps_up(old self, self)
    invariant time_spec.has_counted(old self, self, done, dark)
    invariant @log.outage is none
    invariant if time_spec.is_due_back(old self, done) {
      @meter.is_connected and @timer is none and audit.has_left_timer_behind(old self, self)
    } else {
      audit.keeps_switch(old self, self)
    }

    invariant @site.is_new_minute() or (old @site).watts_at(@site.now, :imported) == max(flow, 0)
    invariant @site.is_new_minute() or (old @site).watts_at(@site.now, :exported) == max(-flow, 0)

    if @site.is_new_minute() { flow = @site.flow() }  // It's too slow to work out every second.
    prove (old @site).watts_at(old @site.now + done, :imported) == max(flow, 0)
    prove (old @site).watts_at(old @site.now + done, :exported) == max(-flow, 0)
    spec previous = self
    @count_second(:up(flow))
    proof audit.second_keeps_flags_fair(old self, previous, self)
    prove audit.keeps_records_and_peak(old self, self)
    prove @meter.demand.window() == time_spec.window_after(old self, done + 1, dark)
    prove time_spec.has_counted(old self, self, done + 1, dark)

    // If that was the timer's last second, the open interval is flagged, or began as it ended.
    prove previous.meter.now() == audit.clock_after(old self, done)
    prove @meter.now() == audit.clock_after(old self, done + 1)
    prove @meter.is_connected
      or @meter.open.flags.disconnected
      or (previous.meter.now() < @meter.open.start and @meter.open.start == @meter.now())
    prove if time_spec.is_due_back(old self, done + 1) {
      audit.has_left_timer_behind(old self, self)
    }

    spec counted = self
    @reconnect_if_due()
    proof audit.reconnecting_keeps_flags_fair(old self, counted, self)
  }
}

// A timer that has run out waits for as long as the customer's side is live.
fn State.reconnect_if_due(edit self) {
  claim audit.keeps_records_and_peak(old self, self)
  claim explained.keeps_up(old self, self)
  claim identical(@history, old @history) and @site == old @site and @meter.open == old @meter.open
  claim if time_spec.is_due_back(old self, 0) {
    @meter.is_connected and @timer is none
  } else {
    audit.keeps_switch(old self, self)
  }

  if @timer is some(timer) and timer.due <= @site.now and not @site.is_generator_on {
    @reconnect(timer.by) catch _ { panic("only the generator can stop the switch closing") }
  }
}

// Lets that many seconds pass with the grid down.
pub fn State.black_out(edit self, seconds: Size) {
  claim audit.keeps_records_and_peak(old self, self) and audit.keeps_switch(old self, self)
  claim explained.keeps_up(old self, self)

  // The clock keeps running, and no energy is counted.
  claim time_spec.has_counted(old self, self, seconds, seconds)

  // **Outages show.** Each interval that gains a second, true or the clock's, is flagged.
  claim audit.is_all_outage(old self, self)

  if seconds == 0 { return }
  @log_grid_down()
  for done in 0..seconds {
    invariant @log.outage is not none
    invariant audit.keeps_records_and_peak(old self, self) and audit.keeps_switch(old self, self)
    invariant explained.keeps_up(old self, self)
    invariant time_spec.has_counted(old self, self, done, seconds)
    invariant audit.is_all_outage(old self, self)

    @count_second(:down)
  }
}

fn State.count_second(edit self, grid: Grid) {
  proved require (grid is :down) == (@log.outage is not none)
  claim audit.keeps_records_and_peak(old self, self) and audit.keeps_switch(old self, self)
  claim explained.keeps_up(old self, self)
  claim time_spec.has_passed(old self, self, 1) and audit.moves_on(old self, self)
  claim @log.outage == old @log.outage
  claim if grid is :down { audit.is_all_outage(old self, self) }

  spec supplied = if grid is :up(wanted) and old @meter.is_connected { wanted } else { 0 }
  claim @meter.joules(:imported) == (old @meter).joules(:imported) + max(supplied, 0)
  claim @meter.joules(:exported) == (old @meter).joules(:exported) + max(-supplied, 0)
  claim @meter.demand.window() == (old @meter.demand).window()[1..] + [max(supplied, 0)]
  claim @meter.demand.peak.joules
    == max(old @meter.demand.peak.joules, @meter.demand.window().sum())

  flags = @meter.open.flags
  finished = @meter.count_second(grid, Ticks(@site.pass(1)))
  prove audit.peak_goes_on(old @meter, @meter)

  // Most seconds neither finish an interval nor flag one, and so needn't touch the tables.
  if finished is not none or @meter.open.flags != flags { @record_second(finished) }

  prove if (old self).is_sound() { @billing.is_sound(@history) }
  prove if (old self).is_sound() { @is_sound() }

  spec first = (old @history).next_number()
  spec last = if @meter.open.seconds() > 0 { @history.next_number() } else { first }
  proof explained.second_keeps_up(old self, self, first, last)
}
