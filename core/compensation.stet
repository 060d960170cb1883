// Makes up the voltage that the dead time takes.
//
// While both of a wire's switches are off, a current into the motor holds it low, and one out of
// the motor holds it high. So its pulse loses a dead time, or gains one.

must not panic

import ./correction { Correction, Corrections }
import ./currents { Currents, Reading }
import ./modulation { Amplitude, Angle, Wire, modulate }
import ./settings { plan }
import ./timing { Timing }

// The current from which a whole dead time is made up, in microamps. A smaller one gets its share,
// since its ripple may turn it around within the period.
pub type Band = Int where 1 <= it <= 1_000_000_000

pub fn corrections(timing: Timing, band: Band, currents: Currents) -> Corrections {
  claim every wire: Wire {
    share = timing.dead_time * currents.of(wire) / band
    result[Int(wire)] == max(-timing.dead_time, min(share, timing.dead_time))
  }

  // From the band on, a whole dead time is made up.
  claim every wire: Wire {
    (currents.of(wire) < band or result[Int(wire)] == timing.dead_time)
      and (currents.of(wire) > -band or result[Int(wire)] == -timing.dead_time)
  }

  [
    correction_for(timing, band, currents.a),
    correction_for(timing, band, currents.b),
    correction_for(timing, band, currents.c),
  ]
}

fn correction_for(timing: Timing, band: Band, microamps: Int) -> Correction {
  // Limiting the current first keeps the product small, whatever the caller expects.
  timing.dead_time * microamps.clamp(-band, band) / band
}

pub spec fn fills_band(currents: Currents, band: Band) -> Bool {
  every wire: Wire { currents.of(wire) >= band or currents.of(wire) <= -band }
}

// Currents of at least the band get a whole dead time each, which is just what their pauses undo.
pub proof fn pauses_are_made_up(
  timing: Timing,
  amplitude: Amplitude,
  angle: Angle,
  band: Band,
  currents: Currents,
) {
  planned = plan(timing, amplitude, angle, corrections(timing, band, currents))

  claim if fills_band(currents, band) and not planned.is_cut {
    planned.settings.delivers_with_pauses(timing, amplitude, angle, [
      currents.a,
      currents.b,
      currents.c,
    ])
  }

  if fills_band(currents, band) and not planned.is_cut {
    // Each wire is then high for just as long as the modulation asked.
    asked = modulate(timing, amplitude, angle)
    prove planned.settings.leg(:a).ticks_high(currents.of(:a)) == asked.of(:a)
    prove planned.settings.leg(:b).ticks_high(currents.of(:b)) == asked.of(:b)
    prove planned.settings.leg(:c).ticks_high(currents.of(:c)) == asked.of(:c)
  }
}

// A correction can shut the very window that would show that its current has changed. So a wire's
// current is forgotten after this many readings in a row without it.
const report_lifetime = 8

type ReadingsLeft = Int where 0 <= it <= report_lifetime

// One wire's last reported current, or 0 if there's none.
pub data Report { microamps: Int = 0, readings_left: ReadingsLeft = 0 }

// The currents to correct for when the caller expects none.
pub data Reports { wires: [Report; 3] = [Report {}; 3] }

pub fn Reports.currents(self) -> Currents {
  Currents { a: @wires[0].microamps, b: @wires[1].microamps, c: @wires[2].microamps }
}

pub fn Reports.updated(self, reading: Reading) -> Reports {
  [a, b, c] = @wires
  Reports { wires: [a.updated(reading, :a), b.updated(reading, :b), c.updated(reading, :c)] }
}

fn Report.updated(self, reading: Reading, wire: Wire) -> Report {
  match reading {
    :all_three(found) => Report { microamps: found.of(wire), readings_left: report_lifetime }
    :only_one(measured, microamps) if measured == wire => Report {
      microamps,
      readings_left: report_lifetime,
    }
    else => if @readings_left > 1 {
      Report { ..self, readings_left: @readings_left - 1 }
    } else {
      Report {}
    }
  }
}
