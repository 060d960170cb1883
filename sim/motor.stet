// A permanent-magnet motor that turns a pump, for the simulated board. Its windings meet in a star.

import math { tau }

// The defaults are for a small pump of a few hundred watts. Speeds are electrical, in radians a
// second, as if the rotor had one pair of poles.
pub data Motor {
  ohms: F64 = 4.0,
  henries: F64 = 0.008,

  // The peak voltage that each winding makes at a speed of 1.
  flux: F64 = 0.25,
  inertia: F64 = 0.00002,

  // The water's torque at a speed of 1. It grows with the square of the speed.
  drag: F64 = 0.000002,

  // Set this to stop the impeller dead.
  is_jammed: Bool = false,
  amps: [F64; 3] = [0.0; 3],
  back_volts: [F64; 3] = [0.0; 3],
  speed: F64 = 0.0,
  angle: F64 = 0.0,
}

// Holds the wires at these voltages for a moment.
pub fn Motor.apply(edit self, volts: [F64; 3], seconds: F64) {
  star = (volts[0] + volts[1] + volts[2]) / 3.0
  gain = seconds / @henries
  for i in 0..3 {
    @amps[i] += (volts[i] - star - @back_volts[i] - @ohms * @amps[i]) * gain
  }
}

// Moves the rotor for a moment. It overshoots unless that's much shorter than it takes to follow a
// voltage, which is about a millisecond by default. If the currents changed in that moment, give
// their means, or their ripple would push it like a steady current.
pub fn Motor.turn(edit self, seconds: F64, mean_amps: [F64; 3]? = none) {
  amps = mean_amps else @amps
  var torque = -@drag * @speed * @speed.abs()
  for i in 0..3 {
    coupling = -@flux * (@angle - tau * F64(i) / 3.0).sin()
    torque += coupling * amps[i]
    @back_volts[i] = coupling * @speed
  }

  @speed = if @is_jammed { 0.0 } else { @speed + torque / @inertia * seconds }
  @angle += @speed * seconds
}
