// Amounts of energy, and the tariffs that they're counted under.

pub type WattHours = Int where it >= 0

// The two directions are always kept apart. Nothing in the program holds their difference.
pub data Energy { imported: WattHours = 0, exported: WattHours = 0 }

pub type Tariff = off_peak | shoulder | peak
