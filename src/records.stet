// The lines that replies are made of. Each is a kind, followed by fields as name=value.
import ./clock
import ./energy { Energy }
import ./intervals { Interval, IntervalNumber }

pub fn interval(number: IntervalNumber, finished: Interval) -> Text {
  names = finished.flag_names()
  flags = if names.is_empty() { "none" } else { names.join(",") }
  span = "start={clock.format(finished.start)} end={clock.format(finished.end)}"
  counted = "tariff={finished.tariff.name} {energy_fields(finished.energy)}"
  "interval number={number} {span} {counted} flags={flags}"
}

fn energy_fields(amount: Energy) -> Text {
  "import_wh={amount.imported} export_wh={amount.exported}"
}
