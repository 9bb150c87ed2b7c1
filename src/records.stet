// The lines that replies are made of. Each is a kind, followed by fields as name=value.
import ./billing { Bill, PeriodNumber }
import ./clock { Time }
import ./demand { Peak }
import ./energy { Energy, Tariff, Totals }
import ./events { Event, EventNumber }
import ./intervals { Interval, IntervalNumber }
import ./meter { Meter }
import ./site { Site }

pub fn interval(number: IntervalNumber, finished: Interval) -> Text {
  "interval {interval_fields(number, finished)}"
}

// The interval in progress, as it would be recorded if it ended now.
pub fn open_interval(number: IntervalNumber, open: Interval) -> Text {
  "open {interval_fields(number, open)}"
}

pub fn totals(readings: Totals) -> List<Text> {
  Tariff.all.map(tariff => "total tariff={tariff.name} {energy_fields(readings.under(tariff))}")
}

pub fn status(device: Meter, place: Site, period: PeriodNumber, reconnect_in: Int?) -> Text {
  flow = device.flow(place.flow())
  supply = if device.is_connected { "connected" } else { "disconnected" }
  voltage = if device.is_connected or place.is_generator_on { "present" } else { "absent" }
  line = [
    "meter clock={clock.format(device.now())} tariff={device.open.tariff.name} period={period}",
    "supply={supply} customer_voltage={voltage}",
    "import_w={max(flow, 0)} export_w={max(-flow, 0)}",
    "demand_w={demand.average_watts(device.demand.joules)} {peak_fields(device.demand.peak)}",
  ].join(" ")
  if reconnect_in is some(seconds) { "{line} reconnect_in={seconds}" } else { line }
}

pub fn bill(period: PeriodNumber, closed: Bill) -> List<Text> {
  Bill { opening, closing, peak } = closed
  heading = [
    "bill period={period} start={clock.format(opening.at)} end={clock.format(closing.at)}",
    "first_interval={opening.next_interval}",
    "intervals={closing.next_interval - opening.next_interval} {peak_fields(peak)}",
  ].join(" ")
  [heading]
    + Tariff.all.map(tariff => "usage tariff={tariff.name} {energy_fields(closed.usage(tariff))}")
}

pub fn correction(was: Time, now: Time) -> Text {
  "clock was={clock.format(was)} now={clock.format(now)}"
}

pub fn surroundings(place: Site) -> Text {
  load = place.load()
  generator = if place.is_generator_on { "on" } else { "off" }
  power = "use_w={load.use} solar_w={load.solar} generator={generator}"
  "site time={clock.format(place.now)} drift_ppm={place.drift} {power}"
}

pub fn event(number: EventNumber, logged: Event) -> Text {
  kind: Text = match logged.kind {
    :power_down => "power_down"
    :power_up(seconds) => "power_up seconds={seconds}"
    :clock_set(to, by) => "clock_set to={clock.format(to)} {by_field(by)}"
    :disconnect(by) => "disconnect {by_field(by)}"
    :reconnect(by) => "reconnect {by_field(by)}"
    :reconnect_refused(by) => "reconnect_refused {by_field(by)}"
    :period_closed(period, by) => "period_closed period={period} {by_field(by)}"
  }

  stamp = logged.stamp
  "event number={number} at={clock.format(stamp.at)} interval={stamp.interval} kind={kind}"
}

const plain_in_names =
  ascii_set_where(c => c is 'a'..='z' | 'A'..='Z' | '0'..='9' | '-' | '_' | '.')

fn by_field(name: Str) -> Text { "by={name.percent_encode(keep: plain_in_names)}" }

fn interval_fields(number: IntervalNumber, row: Interval) -> Text {
  names = row.flag_names()
  flags = if names.is_empty() { "none" } else { names.join(",") }
  span = "start={clock.format(row.start)} end={clock.format(row.end)}"
  counted = "tariff={row.tariff.name} {energy_fields(row.energy)}"
  "number={number} {span} {counted} flags={flags}"
}

fn peak_fields(peak: Peak) -> Text {
  at = peak.at.map(time => clock.format(time)) else "none"
  "peak_w={demand.average_watts(peak.joules)} peak_at={at}"
}

fn energy_fields(amount: Energy) -> Text {
  "import_wh={amount.imported} export_wh={amount.exported}"
}
