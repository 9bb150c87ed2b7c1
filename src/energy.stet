// Power, amounts of energy, and the tariffs that they're counted under.
import ./clock { Time }

pub const max_watts = 100_000
pub const joules_per_watt_hour = 3_600

pub type Watts = Int where 0 <= it <= max_watts
pub type WattHours = Int where it >= 0

// The power through the meter at one instant. It's positive for an import.
pub type Flow = Int where -max_watts <= it <= max_watts

pub type Direction = imported | exported

// The two directions are always kept apart. Nothing in the program holds their difference.
pub data Energy { imported: WattHours = 0, exported: WattHours = 0 }

pub fn Energy.get(self, direction: Direction) -> WattHours {
  match direction {
    :imported => @imported
    :exported => @exported
  }
}

pub fn Energy.add(edit self, more: Energy) {
  @imported += more.imported
  @exported += more.exported
}

// ## Parts of a watt-hour

type SpareJoules = Int where 0 <= it < joules_per_watt_hour

// The energy that has flowed each way, but doesn't yet make a whole watt-hour.
pub data Remainder { imported: SpareJoules = 0, exported: SpareJoules = 0 }

// Adds one second of `flow`, and takes out the watt-hours that it completes.
pub fn Remainder.count_second(edit self, flow: Flow) -> Energy {
  imported = @imported + max(flow, 0)
  exported = @exported + max(-flow, 0)
  @imported = imported % joules_per_watt_hour
  @exported = exported % joules_per_watt_hour
  Energy { imported: imported / joules_per_watt_hour, exported: exported / joules_per_watt_hour }
}

// ## Tariffs

pub type Tariff = off_peak | shoulder | peak

pub fn tariff_at(at: Time) -> Tariff {
  match at % clock.day / clock.hour {
    7..=16 | 21 => :shoulder
    17..=20 => :peak
    else => :off_peak
  }
}

// The time-of-day totals.
pub data Totals {
  off_peak: Energy = Energy {},
  shoulder: Energy = Energy {},
  peak: Energy = Energy {},
}

pub fn Totals.under(self, tariff: Tariff) -> Energy {
  match tariff {
    :off_peak => @off_peak
    :shoulder => @shoulder
    :peak => @peak
  }
}

// The watt-hours in one direction, under all the tariffs.
pub spec fn Totals.sum(self, direction: Direction) -> Int {
  @off_peak.get(direction) + @shoulder.get(direction) + @peak.get(direction)
}

pub fn Totals.add(edit self, tariff: Tariff, more: Energy) {
  match tariff {
    :off_peak => @off_peak.add(more)
    :shoulder => @shoulder.add(more)
    :peak => @peak.add(more)
  }
}

pub fn Totals.is_at_least(self, earlier: Totals) -> Bool {
  Tariff.all.all(tariff => {
    (now, was) = (@under(tariff), earlier.under(tariff))
    now.imported >= was.imported and now.exported >= was.exported
  })
}
