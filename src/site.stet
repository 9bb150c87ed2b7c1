// The made-up world around the meter, which the meter only knows by what it measures.
import ./clock { Time }
import ./energy { Direction, Flow }
import ./household { Load }

const million = 1_000_000

// How fast the meter's clock runs, in parts per million. It's negative for a slow clock.
pub type Drift = Int where -10_000 <= it <= 10_000

type Microseconds = Int where 0 <= it < million

pub data Site {
  now: Time = 0,  // the true time, which the meter's clock may not show
  seed: Int = 0,
  fixed_load: Load? = none,  // a steady load that takes the household's place
  // The solar inverter stops without the grid, so only the backup generator can put voltage on the
  // customer's side of an open switch. It stands idle while the supply is connected.
  is_generator_on: Bool = false,
  drift: Drift = 25,                  // about two seconds a day
  phase: Microseconds = million / 2,  // how far the meter's clock is into its current second
}

pub fn Site.load(self) -> Load { @fixed_load else household.load_at(@seed, @now) }

// The household uses its own solar power first, so only the rest goes through the meter.
pub fn Site.flow(self) -> Flow {
  load = @load()
  load.use - load.solar
}

// Whether the flow can differ from what it was a second ago.
pub fn Site.is_new_minute(self) -> Bool { @now % clock.minute == 0 }

// Lets true time pass, and returns how many times the meter's clock ticks in that time.
pub fn Site.pass(edit self, seconds: Size) -> Size {
  claim result == (old self).ticks_in(seconds) and @is_later_by(old self, seconds)

  counted = @phase + seconds * (million + @drift)
  @now += seconds
  @phase = counted % million
  counted / million
}

// ## What the meter ought to count

// How many times the meter's clock ticks in the next `seconds` of true time.
pub spec fn Site.ticks_in(self, seconds: Int) -> Int {
  opaque
  (@phase + seconds * (1_000_000 + @drift)) / 1_000_000
}

// Whether this is the site `earlier`, after that many seconds have passed.
pub spec fn Site.is_later_by(self, earlier: Site, seconds: Int) -> Bool {
  @now == earlier.now + seconds
    and @phase + 1_000_000 * earlier.ticks_in(seconds)
      == earlier.phase + seconds * (1_000_000 + earlier.drift)
    and self == Site { ..earlier, now: @now, phase: @phase }
}

// The watts that the customer would import or export at the true time `at`.
pub spec fn Site.watts_at(self, at: Int, direction: Direction) -> Int {
  opaque
  minute = Time.of(at - at % 60) else return 0
  known: Load? = @fixed_load else household.load_in_minute(@seed, minute)
  load = known else return 0
  match direction {
    :imported => max(load.use - load.solar, 0)
    :exported => max(load.solar - load.use, 0)
  }
}

// The energy of the next `seconds` of true time, which the meter's clock has no part in.
pub spec fn Site.joules_in(self, seconds: Int, direction: Direction) -> Int {
  if seconds <= 0 { return 0 }
  @joules_in(seconds - 1, direction) + @watts_at(@now + seconds - 1, direction)
}
