// Makes up the voltage that the dead time takes.
//
// While both of a wire's switches are off, a current into the motor holds it low, and one out of
// the motor holds it high. So its pulse loses a dead time, or gains one.

must not panic

import ./correction { Correction, Corrections }
import ./currents { Currents }
import ./timing { Timing }

// The current from which a whole dead time is made up, in microamps. A smaller one gets its share,
// since its ripple may turn it around within the period.
pub type Band = Int where 1 <= it <= 1_000_000_000

pub fn corrections(timing: Timing, band: Band, currents: Currents) -> Corrections {
  [
    correction_for(timing, band, currents.a),
    correction_for(timing, band, currents.b),
    correction_for(timing, band, currents.c),
  ]
}

fn correction_for(timing: Timing, band: Band, microamps: Int) -> Correction {
  claim result == max(-timing.dead_time, min(timing.dead_time * microamps / band, timing.dead_time))

  // Limiting the current first keeps the product small, whatever the caller expects.
  timing.dead_time * microamps.clamp(-band, band) / band
}
