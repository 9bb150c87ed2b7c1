// The rules that every change to the State has to follow. Their checks are in audit.stet.
part of state

pub State is saved_state.Stored {
  // This runs after every change, and nothing is saved if a rule is broken.
  fn rules(before: State, after: State, edit tx: saved_state.Tx) {
    intervals_are_fixed = after.history.intervals.all_old_rows(before.history.intervals, _ => false)
    kept_intervals = tx.keeps_rule("a finished interval never changes", intervals_are_fixed)
    proved require kept_intervals

    bills_are_fixed = after.billing.bills.all_old_rows(before.billing.bills, _ => false)
    kept_bills = tx.keeps_rule("a bill never changes", bills_are_fixed)
    proved require kept_bills

    kept_events =
      tx.keeps_rule("the log only grows, with no gaps", audit.log_only_grows(before, after))
    proved require kept_events

    kept_sums = tx.keeps_rule(
      "the intervals add up to the change in the totals",
      audit.adds_up(before, after),
    )
    proved require kept_sums

    kept_totals =
      tx.keeps_rule("no total goes down", after.meter.totals.is_at_least(before.meter.totals))
    proved require kept_totals

    kept_joules =
      tx.keeps_rule("no joule is canceled", audit.keeps_every_joule(before.meter, after.meter))
    proved require kept_joules

    was_reconnected = after.meter.is_connected and not before.meter.is_connected
    was_live = before.site.is_generator_on or after.site.is_generator_on
    kept_safe =
      tx.keeps_rule("the switch never closes onto a live side", not (was_reconnected and was_live))
    proved require kept_safe

    kept_flags = tx.keeps_rule("no flag is lost or left off", audit.flags_are_fair(before, after))
    proved require kept_flags

    kept_timer =
      tx.keeps_rule("no timer is cut short, lost or restarted", audit.timer_is_fair(before, after))
    proved require kept_timer

    kept_periods =
      tx.keeps_rule("each period begins where the last ended", audit.periods_join_up(before, after))
    proved require kept_periods

    kept_peak = tx.keeps_rule("no peak is made up or lost", audit.peak_is_fair(before, after))
    proved require kept_peak

    kept_cut =
      tx.keeps_rule("a cut quarter-hour is flagged", audit.flags_billing_cut(before, after))
    proved require kept_cut

    // These read every row, so they're only proved. Tests that break the rules skip them.
    if not tx.skips_proof {
      proved require if before.is_sound() { after.is_sound() }
      proved require explained.keeps_up(before, after)
    }
  }
}

// What's true of a new meter, and stays true through every change.
pub spec fn State.is_sound(self) -> Bool {
  opaque
  @history.is_sound()
    and @billing.is_sound(@history)
    and @meter.demand.peak.joules
      <= @meter.joules(:imported) - 3_600 * @billing.opening.totals.sum(:imported)
    and every tariff: Tariff {
      every direction: Direction {
        @history.energy_of(1, @history.next_number(), tariff, direction)
          == @meter.settled(tariff, direction)
      }
    }
}

pub proof fn new_state_is_sound() { claim State.new().is_sound() }
