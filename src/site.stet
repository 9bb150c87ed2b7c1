// The made-up world around the meter, which the meter only knows by what it measures.
import ./clock { Time }
import ./energy { Flow }
import ./household { Load }

const million = 1_000_000

// How fast the meter's clock runs, in parts per million. It's negative for a slow clock.
pub type Drift = Int where -10_000 <= it <= 10_000

type Microseconds = Int where 0 <= it < million

pub data Site {
  now: Time = 0,  // the true time, which the meter's clock may not show
  seed: Int = 0,
  fixed_load: Load? = none,  // a steady load that takes the household's place
  // The solar inverter stops without the grid, so only the backup generator can put voltage on the
  // customer's side of an open switch. It stands idle while the supply is connected.
  is_generator_on: Bool = false,
  drift: Drift = 25,                  // about two seconds a day
  phase: Microseconds = million / 2,  // how far the meter's clock is into its current second
}

pub fn Site.load(self) -> Load { @fixed_load else household.load_at(@seed, @now) }

// The household uses its own solar power first, so only the rest goes through the meter.
pub fn Site.flow(self) -> Flow {
  load = @load()
  load.use - load.solar
}

// How long the flow stays as it is, at least.
pub fn Site.steady_seconds(self) -> Size { clock.minute - @now % clock.minute }

// Lets true time pass, and returns how many seconds the meter counts in that time.
pub fn Site.pass(edit self, seconds: Size) -> Size {
  counted = @phase + seconds * (million + @drift)
  @now += seconds
  @phase = counted % million
  counted / million
}
