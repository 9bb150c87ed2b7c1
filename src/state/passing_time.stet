// Lets true seconds pass, with the grid up or down. time_spec.stet says what that ought to do.
part of state

// Lets that many seconds pass with the grid up.
pub fn State.run(edit self, seconds: Size) {
  claim audit.keeps_records_and_peak(old self, self)
  claim explained.keeps_up(old self, self)

  // **Nothing is missed.** The clock moves on at its own rate, and while the switch is closed, the
  // totals gain just what the customer drew or exported, to the joule and whatever the drift. The
  // peak becomes the most that they've drawn in 900 true seconds.
  claim time_spec.has_run(old self, self, seconds)

  // **The timer** closes the switch once it has run out, and never sooner.
  claim time_spec.obeys_timer(old self, self, seconds)

  if seconds == 0 { return }
  @log_grid_up()
  @reconnect_if_due()  // The timer may have been waiting for the grid, or the generator.

  var flow = @site.flow()
  for done in 0..seconds {
    invariant run_proof.is_partway(old self, self, done, seconds) and @log.outage is none
    invariant @site.is_new_minute() or run_proof.is_flow_at(old @site, @site.now, flow)

    spec before = self
    if @site.is_new_minute() { flow = @site.flow() }  // It's too slow to work out every second.
    @count_second(:up(flow))
    spec counted = self
    @reconnect_if_due()
    proof run_proof.one_more_second(old self, before, counted, self, done, seconds, flow)
  }
}

// A timer that has run out waits for as long as the customer's side is live.
fn State.reconnect_if_due(edit self) {
  claim time_spec.has_checked_timer(old self, self)

  if @timer is some(timer) and timer.due <= @site.now and not @site.is_generator_on {
    @reconnect(timer.by) catch _ { panic("only the generator can stop the switch closing") }
  }
}

// Lets that many seconds pass with the grid down.
pub fn State.black_out(edit self, seconds: Size) {
  claim audit.keeps_records_and_peak(old self, self) and audit.keeps_switch(old self, self)
  claim explained.keeps_up(old self, self)

  // The clock keeps running, and no energy is counted.
  claim time_spec.has_counted(old self, self, seconds, seconds)

  // **Outages show.** Each interval that gains a second, true or the clock's, is flagged.
  claim audit.is_all_outage(old self, self)

  if seconds == 0 { return }
  @log_grid_down()
  for done in 0..seconds {
    invariant @log.outage is not none
    invariant audit.keeps_records_and_peak(old self, self) and audit.keeps_switch(old self, self)
    invariant explained.keeps_up(old self, self)
    invariant time_spec.has_counted(old self, self, done, seconds)
    invariant audit.is_all_outage(old self, self)

    @count_second(:down)
  }
}

// Counts one true second. The log has to know already whether the grid is down.
fn State.count_second(edit self, grid: Grid) {
  proved require (grid is :down) == (@log.outage is not none)
  spec supplied = if grid is :up(wanted) and old @meter.is_connected { wanted } else { 0 }
  claim time_spec.has_counted_one(old self, self, supplied)
  claim @log.outage == old @log.outage
  claim if grid is :down { audit.is_all_outage(old self, self) }

  had = @meter.open.flags.of_supply()
  finished = @meter.count_second(grid, Ticks(@site.pass(1)))

  // Most seconds neither finish an interval nor flag one, and so needn't touch the tables.
  if finished is not none or @meter.open.flags.of_supply() != had { @record_second(finished) }

  // The prover only finds these parts of `keeps_records_and_peak` if it takes them one at a time.
  prove audit.peak_goes_on(old @meter, @meter)
  prove if (old self).is_sound() { @billing.is_sound(@history) }
  prove if (old self).is_sound() { @is_sound() }

  // The second flagged the interval that it began in, and the next if the clock ticked in that.
  spec first = (old @history).next_number()
  spec last = if @meter.open.seconds() > 0 { @history.next_number() } else { first }
  proof explained.second_keeps_up(old self, self, first, last)
}
