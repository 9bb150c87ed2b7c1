// A made-up household with solar panels, at about 50 degrees north on the prime meridian. What it
// does depends only on its seed and the minute, so a run can be repeated.
import math { tau }
import random
import time
import ./clock { Time }
import ./energy { Watts }

// What the household is using, and what its solar panels are making.
pub data Load { use: Watts, solar: Watts }

const standby_watts = 120
const fridge_watts = 90
const panel_watts = 4_000.0

// On a day that it's used, an appliance starts at some minute between the hours `from` and `until`.
table Appliance | watts: Int | minutes: Int | from: Int | until: Int | days_a_week: Int {
  shower        | 8_500      | 7            | 6         | 8          | 6
  morning_tea   | 2_800      | 3            | 6         | 9          | 7
  washing       | 2_000      | 25           | 9         | 14         | 3
  lunch         | 1_200      | 12           | 12        | 14         | 5
  afternoon_tea | 2_800      | 3            | 14        | 17         | 6
  oven          | 2_400      | 50           | 17        | 19         | 5
  hob           | 1_500      | 20           | 17        | 20         | 6
  evening       | 280        | 240          | 17        | 19         | 7
  dishwasher    | 1_800      | 35           | 20        | 23         | 4
  car           | 7_200      | 150          | 0         | 3          | 2
}

pub fn load_at(seed: Int, at: Time) -> Load {
  load_in_minute(seed, at - at % clock.minute)
    else panic("the panels make no more than their rating")
}

// The load in the minute that begins at `start`. Claims use this, since it can't panic.
pub fn load_in_minute(seed: Int, start: Time) -> Load? {
  Load { use: use_at(seed, start), solar: try solar_at(seed, start) }
}

fn use_at(seed: Int, at: Time) -> Watts {
  minute_of_day = at % clock.day / clock.minute
  var watts = standby_watts, plans = dice(seed, :plans, at / clock.day)
  if minute_of_day % 45 < 15 { watts += fridge_watts }
  for appliance in Appliance.all {
    is_used_today = plans.below(7) < appliance.days_a_week
    start = appliance.from * 60 + plans.below((appliance.until - appliance.from) * 60)
    if is_used_today and start <= minute_of_day < start + appliance.minutes {
      watts += appliance.watts
    }
  }

  watts
}

fn solar_at(seed: Int, at: Time) -> Watts? {
  var weather = dice(seed, :weather, at / clock.day)
  var clouds = dice(seed, :clouds, at / (5 * clock.minute))
  cloud_cover = weather.float()
  clearness = if clouds.chance(cloud_cover) { 0.1 + 0.3 * clouds.float() } else { 1.0 }
  watts = panel_watts * max(sun_height(at), 0.0) * clearness
  watts.to_int(0, energy.max_watts)
}

// Returns the sine of the sun's angle above the horizon.
fn sun_height(at: Time) -> F64 {
  latitude = 50.0.to_radians()
  days_since_midwinter = time.date(Moment.from_seconds(at)).day_of_year() + 10
  declination = -(23.44.to_radians()) * (tau * F64(days_since_midwinter) / 365.0).cos()
  hour_angle = tau * (F64(at % clock.day / clock.minute) / 1_440.0 - 0.5)
  latitude.sin() * declination.sin() + latitude.cos() * declination.cos() * hour_angle.cos()
}

type Subject = plans | weather | clouds

// Returns the random numbers for one subject in one stretch of time.
fn dice(seed: Int, subject: Subject, stretch: Int) -> random.Rng {
  random.stream(seed, stretch * Subject.all.size + Int(subject))
}
