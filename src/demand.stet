// Rolling demand, which is the average import over the last 15 minutes.
//
// The window moves with each true second, and never looks at the clock. So neither drift nor a
// correction can squeeze more energy into it.
import server/store
import ./clock { Time }
import ./energy { Watts }

const window_seconds = 900

// The most energy that any one window has held, and the clock's time when it first did.
pub data Peak { joules: Size = 0, at: Time? = none }

pub type Demand {
  // A ring of the latest seconds' imports, in which `oldest` is the next to be replaced.
  ring: List<Watts> = List.filled(window_seconds, Watts(0)),
  oldest: Size = 0,
  pub readonly joules: Size = 0,
  pub readonly peak: Peak = Peak {},
}
  claim @ring.size == window_seconds and @oldest < window_seconds
  claim @joules == @ring.sum() and @joules <= @peak.joules

pub Demand is store.Row

pub fn Demand.new() -> Demand { Demand {} }

// The import in each second of the window, from the oldest to the newest.
pub spec fn Demand.window(self) -> [Watts] { @ring[@oldest..] + @ring[..@oldest] }

// Moves the window on by a second, which ended when the clock showed `now`.
pub fn Demand.add_second(edit self, imported: Watts, now: Time) {
  claim @window() == (old self).window()[1..] + [imported]
  claim @window().size == 900 and @joules == @window().sum()
  claim @peak.joules == max(old @peak.joules, @joules)

  // The first of equal peaks stays, and a new one is dated by the end of its window.
  claim if @joules > old @peak.joules { @peak.at == now } else { @peak == old @peak }

  // A second with no import never sets a new peak.
  claim if imported == 0 { @peak == old @peak }

  @joules = @joules - @ring[@oldest] + imported
  @ring[@oldest] = imported
  @oldest = (@oldest + 1) % window_seconds
  if @joules > @peak.joules { @peak = Peak { joules: @joules, at: now } }
}

// Returns the average power of a window that holds that much, rounded down.
pub fn average_watts(joules: Size) -> Int { joules / window_seconds }
