// The made-up world around the meter, which the meter only knows by what it measures.
import ./clock { Time }
import ./energy { Flow, Watts }

// What the household is using, and what its solar panels are making.
pub data Load { use: Watts, solar: Watts }

pub data Site {
  now: Time = 0,  // the true time, which the meter's clock may not show
  load: Load = Load { use: 0, solar: 0 },
}

// The household uses its own solar power first, so only the rest goes through the meter.
pub fn Site.flow(self) -> Flow { @load.use - @load.solar }
