// Billing periods. One is always open, and closing it makes a bill and opens the next.
import server/store
import ./clock { Time }
import ./demand { Peak }
import ./energy { Energy, Tariff, Totals }
import ./intervals { IntervalNumber }
import ./rejection { Rejection }

pub type PeriodNumber = Int where it >= 1

// What the meter showed where one period ended and the next began.
pub data Reading { at: Time, totals: Totals = Totals {}, next_interval: IntervalNumber = 1 }

pub data Bill { opening: Reading, closing: Reading, peak: Peak }

pub fn Bill.usage(self, tariff: Tariff) -> Energy {
  (opening, closing) = (@opening.totals.under(tariff), @closing.totals.under(tariff))
  Energy {
    imported: closing.imported - opening.imported,
    exported: closing.exported - opening.exported,
  }
}

pub type Billing {
  pub readonly opening: Reading = Reading { at: 0 },  // where the open period began
  pub readonly bills: store.Table<PeriodNumber, Bill> = store.Table(),
}

pub Billing is store.Tables

pub fn Billing.new() -> Billing { Billing {} }

// Dates the start of a new meter's first period.
pub fn Billing.begin(edit self, at: Time) { @opening.at = at }

pub fn Billing.open_period(self) -> PeriodNumber { @bills.size() + 1 }

pub fn Billing.bill(self, period: PeriodNumber) -> Bill {
  @bills.get(period) else fail Rejection.no_such_period
}

pub fn Billing.close(edit self, closing: Reading, peak: Peak) {
  @bills.insert(@open_period(), Bill { opening: @opening, closing, peak })
  @opening = closing
}
