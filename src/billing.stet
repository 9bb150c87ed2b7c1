// Billing periods. One is always open, and closing it makes a bill and opens the next.
import server/store
import ./clock { Time }
import ./demand { Peak }
import ./energy { Energy, Tariff, Totals }
import ./history { History }
import ./intervals { IntervalNumber }
import ./rejection { Rejection }

pub type PeriodNumber = Int where it >= 1

// What the meter showed where one period ended and the next began.
pub data Reading { at: Time, totals: Totals = Totals {}, next_interval: IntervalNumber = 1 }

pub data Bill { opening: Reading, closing: Reading, peak: Peak }

pub fn Bill.usage(self, tariff: Tariff) -> Energy {
  (opening, closing) = (@opening.totals.under(tariff), @closing.totals.under(tariff))
  Energy {
    imported: closing.imported - opening.imported,
    exported: closing.exported - opening.exported,
  }
}

// Whether the peak's window holds no more than the period imported. Part of a watt-hour may have
// been carried to the next period.
spec fn Bill.covers_its_peak(self) -> Bool {
  @peak.joules < 3_600 * (@closing.totals.sum(:imported) - @opening.totals.sum(:imported) + 1)
}

pub type Billing {
  pub readonly opening: Reading = Reading { at: 0 },  // where the open period began
  pub readonly bills: store.Table<PeriodNumber, Bill> = store.Table(),
}

pub Billing is store.Tables

pub fn Billing.new() -> Billing { Billing {} }

// Dates the start of a new meter's first period.
pub fn Billing.begin(edit self, at: Time) { @opening.at = at }

pub fn Billing.open_period(self) -> PeriodNumber { @bills.size() + 1 }

pub fn Billing.bill(self, period: PeriodNumber) -> Bill {
  @bills.get(period) else fail Rejection.no_such_period
}

pub fn Billing.close(edit self, closing: Reading, peak: Peak) {
  @bills.insert(@open_period(), Bill { opening: @opening, closing, peak })
  @opening = closing
}

// ## What's true of every meter's bills

pub spec fn Billing.is_sound(self, recorded: History) -> Bool {
  recorded.adds_up_to(@opening.next_interval, @opening.totals)
    and @opening_of(1)?.next_interval == 1
    and every period: PeriodNumber {
      if @bills.row(period) is some(bill) {
        period < @open_period()
          and @opening_of(period + 1) == bill.closing
          and bill.opening.next_interval <= bill.closing.next_interval
          and recorded.adds_up_to(bill.opening.next_interval, bill.opening.totals)
          and recorded.adds_up_to(bill.closing.next_interval, bill.closing.totals)
          and bill.covers_its_peak()
      } else {
        period >= @open_period()
      }
    }
}

// The reading that a period began with, if it has begun.
pub spec fn Billing.opening_of(self, period: PeriodNumber) -> Reading? {
  if period == @open_period() { @opening } else { @bills.row(period)?.opening }
}

// **A bill's usage** is the sum of the intervals that it names, and the next period starts with the
// interval after those.
pub proof fn bill_is_its_intervals(
  billing: Billing,
  recorded: History,
  period: PeriodNumber,
  tariff: Tariff,
) {
  require billing.is_sound(recorded)
  claim if billing.bills.row(period) is some(bill) {
    (first, end) = (bill.opening.next_interval, bill.closing.next_interval)
    bill.usage(tariff) returns _
      and bill.usage(tariff).imported == recorded.energy_of(first, end, tariff, :imported)
      and bill.usage(tariff).exported == recorded.energy_of(first, end, tariff, :exported)
      and billing.opening_of(period + 1) == bill.closing
  }

  if billing.bills.row(period) is some(bill) {
    (first, end) = (bill.opening.next_interval, bill.closing.next_interval)

    // Each reading is the sum of all the intervals before it, so two differ by those between them.
    history.energy_splits(recorded, first, end, tariff, :imported)
    history.energy_splits(recorded, first, end, tariff, :exported)  // Likewise.
  }
}
