// The made-up world around the meter, which the meter only knows by what it measures.
import ./clock { Time }
import ./energy { Flow }
import ./household { Load }

pub data Site {
  now: Time = 0,  // the true time, which the meter's clock may not show
  seed: Int = 0,
  fixed_load: Load? = none,  // a steady load that takes the household's place
}

// The household uses its own solar power first, so only the rest goes through the meter.
pub fn Site.flow(self) -> Flow {
  load = @fixed_load else household.load_at(@seed, @now)
  load.use - load.solar
}

// How long the flow stays as it is, at least.
pub fn Site.steady_seconds(self) -> Size { clock.minute - @now % clock.minute }
