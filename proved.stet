// The rules as the switches see them, one tick at a time. Nothing imports this file.

import ./core/modulation { Sector, Wire }
import ./core/settings { Settings }
import ./core/timing { Timing }

// Whichever safe settings run in two periods in a row, a whole dead time lies between any tick
// at which a wire's high switch is on and any at which its low one is. Ticks count on from the
// first period into the second.
pub proof fn switches_keep_their_distance(
  timing: Timing,
  first: Settings,
  second: Settings,
  wire: Wire,
  high: Int,
  low: Int,
) {
  require first.is_safe(timing), second.is_safe(timing)
  require 0 <= high < 2 * timing.period, 0 <= low < 2 * timing.period
  require if high < timing.period {
    first.leg(wire).is_high_on(high)
  } else {
    second.leg(wire).is_high_on(high - timing.period)
  }

  require if low < timing.period {
    first.leg(wire).is_low_on(low)
  } else {
    second.leg(wire).is_low_on(low - timing.period)
  }

  claim high - low > timing.dead_time or low - high > timing.dead_time
}

// Each sector has a pulse for each wire, so what's claimed of its three pulses leaves none out.
pub proof fn every_wire_has_a_pulse(sector: Sector, wire: Wire) {
  claim wire == sector.longest or wire == sector.middle or wire == sector.shortest
}
