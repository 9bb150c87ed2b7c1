// What a caller can do to the meter at an instant. Each operation is logged under the name `by`,
// unless it finds its work already done.
part of state

pub fn State.set_clock(edit self, to: Time, by: Str) {
  claim audit.keeps_records_and_peak(old self, self) and audit.keeps_switch(old self, self)
  claim explained.keeps_up(old self, self)

  stamp = @stamp()
  cut = @meter.set_clock(to) else return
  event = @log.add(stamp, :clock_set(to, by))
  @record_cut(cut, event)
}

// With `seconds`, this sets a timer. Either way, any earlier one is gone.
pub fn State.disconnect(edit self, by: Str, seconds: Size? = none) {
  claim explained.keeps_up(old self, self)

  if @meter.is_connected { @log.begin_disconnection(@stamp(), by) }
  @meter.disconnect()
  @link_open_interval()  // Even a repeat flags the open interval.
  @timer = seconds.map(length => Timer { due: @site.now + length, by })
}

// If this fails, it has logged the refusal, which the caller has to save.
pub fn State.reconnect(edit self, by: Str) {
  claim explained.keeps_up(old self, self)

  // A refusal is logged, and changes nothing else.
  claim if fails {
    identical(self, State { ..old self, log: @log })
      and @log.events.row((old @log).next_number())?.kind is some(:reconnect_refused(_))
  }

  if @meter.is_connected { return }
  @meter.reconnect(@site.is_generator_on) catch reason {
    _ = @log.add(@stamp(), :reconnect_refused(by))
    fail reason
  }

  @log.end_disconnection(@stamp(), by)
  @timer = none
}

// Closes the period if it's the open one. Naming it makes the request safe to repeat.
pub fn State.close_period(edit self, period: PeriodNumber, by: Str) {
  claim audit.keeps_records(old self, self) and audit.keeps_switch(old self, self)
  claim explained.keeps_up(old self, self)
  claim audit.peak_is_fair(old self, self)

  // **Retries.** Any other number changes nothing, and the same one won't be open again.
  spec is_open = period == (old @billing).open_period()
  claim if not is_open { identical(self, old self) }
  claim if is_open { @billing.open_period() == period + 1 }

  // **No gap or overlap.** The bill runs from the last reading to the one that opens the next
  // period.
  claim if is_open {
    @billing.bills.row(period) is some(bill)
      and bill.opening == old @billing.opening
      and bill.closing == @billing.opening
      and bill.closing.totals == old @meter.totals
      and bill.peak == old @meter.demand.peak
  }

  if period != @billing.open_period() { return }
  peak = @meter.demand.peak
  @end_period(period, by)
  closing = Reading {
    at: @meter.now(),
    totals: @meter.totals,
    next_interval: @history.next_number(),
  }

  @billing.close(closing, peak)
}

// Logs the close, and ends the period in the meter, which may cut the open interval.
fn State.end_period(edit self, period: PeriodNumber, by: Str) {
  claim explained.keeps_up(old self, self) and audit.keeps_records(old self, self)

  event = @log.add(@stamp(), :period_closed(period, by))
  if @meter.end_period() is some(cut) { @record_cut(cut, event) }
}
