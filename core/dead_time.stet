// Makes up the voltage that the dead time takes.
//
// While both of a wire's switches are off, a current into the motor holds it low, and one out of
// the motor holds it high. So its pulse loses a dead time, or gains one.

must not panic

import ./correction { Correction, Corrections }
import ./currents { Currents }
import ./modulation { Amplitude, Angle, Wire, modulate }
import ./settings { plan }
import ./timing { Timing }

// The current from which a whole dead time is made up, in microamps. A smaller one gets its share,
// since its ripple may turn it around within the period.
pub type Band = Int where 1 <= it <= 1_000_000_000

pub fn ticks_to_add(timing: Timing, band: Band, currents: Currents) -> Corrections {
  claim every wire: Wire {
    share = timing.dead_time * currents.of(wire) / band
    result[Int(wire)] == max(-timing.dead_time, min(share, timing.dead_time))
  }

  // From the band on, a whole dead time is made up. That follows from the claim above, but without
  // it `pauses_are_made_up` needs a long search.
  claim every wire: Wire {
    (currents.of(wire) < band or result[Int(wire)] == timing.dead_time)
      and (currents.of(wire) > -band or result[Int(wire)] == -timing.dead_time)
  }

  [
    ticks_for(timing, band, currents.a),
    ticks_for(timing, band, currents.b),
    ticks_for(timing, band, currents.c),
  ]
}

fn ticks_for(timing: Timing, band: Band, microamps: Int) -> Correction {
  // Limiting the current first keeps the product small, whatever the caller expects.
  timing.dead_time * microamps.clamp(-band, band) / band
}

pub spec fn fills_band(currents: Currents, band: Band) -> Bool {
  every wire: Wire { currents.of(wire) >= band or currents.of(wire) <= -band }
}

// Currents of at least the band get a whole dead time each, which is just what their pauses undo.
pub proof fn pauses_are_made_up(
  timing: Timing,
  amplitude: Amplitude,
  angle: Angle,
  band: Band,
  currents: Currents,
) {
  planned = plan(timing, amplitude, angle, ticks_to_add(timing, band, currents))

  claim if fills_band(currents, band) and not planned.is_cut {
    planned.settings.delivers_with_pauses(timing, amplitude, angle, [
      currents.a,
      currents.b,
      currents.c,
    ])
  }

  if fills_band(currents, band) and not planned.is_cut {
    // Each wire is then high for just as long as the modulation asked.
    asked = modulate(timing, amplitude, angle)
    prove planned.settings.leg(:a).ticks_high(currents.of(:a)) == asked.of(:a)
    prove planned.settings.leg(:b).ticks_high(currents.of(:b)) == asked.of(:b)

    // The prover can do without the third wire, but a reader would miss it.
    prove planned.settings.leg(:c).ticks_high(currents.of(:c)) == asked.of(:c)
  }
}
