// What the timer is told to do in one period, in which it counts from 0 up to `period`.

must not panic

import ./correction { Corrected, Corrections, correct, wanted_width }
import ./modulation { Amplitude, Angle, Sector, Wire, is_voltage, modulate }
import ./shifting { Pulse, can_open_both_windows, place }
import ./timing { Timing }

// The ticks at which one wire's two switches move. The low switch is on at the start of the period.
// If `high_on` equals `high_off`, the high switch stays off.
pub data Leg { low_off: u16, high_on: u16, high_off: u16, low_on: u16 }

pub fn Leg.is_high_on(self, tick: Int) -> Bool { @high_on <= tick < @high_off }
pub fn Leg.is_low_on(self, tick: Int) -> Bool { tick < @low_off or tick >= @low_on }

// Whether the high switch keeps the dead time away from the low one. Since that's off for all of
// the pause, and within the period, any such leg may follow any other.
pub spec fn Leg.is_safe(self, timing: Timing) -> Bool {
  @low_on <= timing.period
    and @high_on <= @high_off
    and @high_off + timing.dead_time <= @low_on
    and (@high_on == @high_off or @low_off + timing.dead_time <= @high_on)
}

// Whether the switches make a pulse of this many ticks. Each one turns on a dead time late.
pub spec fn Leg.has_width(self, timing: Timing, width: Int) -> Bool {
  @low_on - @low_off == width + timing.dead_time
    and @high_off - @high_on == max(width - timing.dead_time, 0)
}

// How long the wire is at the supply's voltage. While both switches are off, a current out of the
// motor holds it there through the high one's diode, and a current into the motor doesn't.
pub spec fn Leg.ticks_high(self, microamps: Int) -> Int {
  if microamps < 0 { @low_on - @low_off } else { @high_off - @high_on }
}

pub data Settings {
  period: u16,

  // For wires a, b and c.
  legs: [Leg; 3],

  // The ticks at which the converter starts its two samples. A window that's too short has none.
  // A period that measures the sensor's zero has only the first.
  triggers: [u16?; 2],
}

pub fn Settings.leg(self, wire: Wire) -> Leg { @legs[Int(wire)] }

pub spec fn Settings.is_safe(self, timing: Timing) -> Bool {
  @period == timing.period and every wire: Wire { @leg(wire).is_safe(timing) }
}

// Whether the pulses put the requested voltage between each two wires. A wire's low switch is off
// for its pulse and one pause, and the pauses cancel.
pub spec fn Settings.delivers(self, timing: Timing, amplitude: Amplitude, angle: Angle) -> Bool {
  a = @leg(:a).low_on - @leg(:a).low_off
  b = @leg(:b).low_on - @leg(:b).low_off
  c = @leg(:c).low_on - @leg(:c).low_off
  is_voltage(a - b, timing, amplitude, angle, :a, :b)
    and is_voltage(b - c, timing, amplitude, angle, :b, :c)
    and is_voltage(c - a, timing, amplitude, angle, :c, :a)
}

// Whether the motor gets the requested voltage, pauses included, if wires a, b and c keep the
// directions of these currents through the period.
pub spec fn Settings.delivers_with_pauses(
  self,
  timing: Timing,
  amplitude: Amplitude,
  angle: Angle,
  microamps: [Int; 3],
) -> Bool {
  a = @leg(:a).ticks_high(microamps[0])
  b = @leg(:b).ticks_high(microamps[1])
  c = @leg(:c).ticks_high(microamps[2])
  is_voltage(a - b, timing, amplitude, angle, :a, :b)
    and is_voltage(b - c, timing, amplitude, angle, :b, :c)
    and is_voltage(c - a, timing, amplitude, angle, :c, :a)
}

// Whether a sample is a good one of the zero: from a settling time before its trigger until it's
// done, every wire is low, so the sensor carries nothing.
pub spec fn Settings.is_idle(self, timing: Timing, trigger: Int) -> Bool {
  timing.settle_time <= trigger <= timing.period - timing.sample_time and every wire: Wire {
    every tick in trigger - timing.settle_time..trigger + timing.sample_time {
      @leg(wire).is_low_on(tick)
    }
  }
}

// The sector says which wire each sample is of, unless the plan is for the sensor's zero. A plan is
// cut if a corrected pulse didn't fit.
pub data Plan { settings: Settings, sector: Sector, is_cut: Bool, is_for_zero: Bool = false }

// Whether a sample is a good one: from a settling time before its trigger until it's done, the
// longest wire is high, the shortest is low, and the middle one is as given.
pub spec fn Plan.is_steady(self, timing: Timing, trigger: Int, is_middle_high: Bool) -> Bool {
  middle = @settings.leg(@sector.middle)
  timing.settle_time <= trigger <= timing.period - timing.sample_time
    and every tick in trigger - timing.settle_time..trigger + timing.sample_time {
      @settings.leg(@sector.longest).is_high_on(tick)
        and @settings.leg(@sector.shortest).is_low_on(tick)
        and if is_middle_high { middle.is_high_on(tick) } else { middle.is_low_on(tick) }
    }
}

// Whether the switches are safe, and every sample that's triggered is a good one. A plan only gives
// up its currents for a sample of the zero.
pub spec fn Plan.is_sound(self, timing: Timing) -> Bool {
  [first, second] = @settings.triggers
  @settings.is_safe(timing)
    and if @is_for_zero {
      first is some(at) and @settings.is_idle(timing, at) and second is none
    } else {
      (if first is some(at) { @is_steady(timing, at, false) } else { true })
        and (if second is some(at) { @is_steady(timing, at, true) } else { true })
    }
}

// Works out one period's settings. It touches no hardware.
pub fn plan(
  timing: Timing,
  amplitude: Amplitude,
  angle: Angle,
  corrections: Corrections? = none,
) -> Plan {
  spec asked = modulate(timing, amplitude, angle)
  spec corrected = correct(timing, asked, corrections)

  claim result.is_sound(timing) and not result.is_for_zero
  claim if corrections is none { result.settings.delivers(timing, amplitude, angle) }

  // However the pulses were shifted, each wire has the length that the modulation asked for, with
  // as much of its correction as fits.
  claim every wire: Wire {
    wanted = wanted_width(asked, corrections, wire)
    result.settings.leg(wire).has_width(timing, max(0, min(wanted, timing.span())))
  }

  claim result.is_cut == any wire: Wire {
    not result.settings.leg(wire).has_width(timing, wanted_width(asked, corrections, wire))
  }

  // The converter is triggered wherever a window can open.
  claim (result.settings.triggers is [some(_), some(_)])
    == can_open_both_windows(timing, corrected.widths)
  claim if corrections is none {
    (result.settings.triggers[0] is none) == (timing.span() - asked.middle < timing.window())
      and (result.settings.triggers[1] is none) == (asked.middle < timing.window())
  }

  // The third current is only right if the others hardly change between the two samples.
  claim if result.settings.triggers is [some(first), some(second)] {
    second - first == timing.window()
  }

  // It runs in an interrupt, in every period.
  claim terminates
  claim never allocates

  Corrected { widths, is_cut } = correct(timing, modulate(timing, amplitude, angle), corrections)
  pulses = place(timing, widths)
  sector = widths.sector

  var legs = [leg_for(timing, pulses.middle); 3]
  legs[Int(sector.longest)] = leg_for(timing, pulses.longest)
  legs[Int(sector.shortest)] = leg_for(timing, pulses.shortest)

  // The samples hug the middle pulse's rise, so that the currents change least between them.
  edge = pulses.middle.rise
  var triggers: [u16?; 2] = [none, none]
  if pulses.has_first_window(timing) { triggers[0] = u16(edge - timing.sample_time) }
  if pulses.has_second_window(timing) {
    triggers[1] = u16(edge + timing.dead_time + timing.settle_time)
  }

  Plan { settings: Settings { period: u16(timing.period), legs, triggers }, sector, is_cut }
}

// The same pulses, with a sample of the sensor's zero in place of the currents'. Pulses that end
// too late leave no room for it, and then the plan stays as it is.
pub fn Plan.with_zero_if_room(self, timing: Timing) -> Plan {
  spec trigger = timing.period - timing.sample_time

  // Every leg that `plan` makes has a pause, which ends within its period.
  proved require every wire: Wire {
    @settings.leg(wire).low_off < @settings.leg(wire).low_on <= timing.period
  }

  // The zero is sampled as the period ends, just when the sensor carries nothing then. No edge
  // moves, and only that sample costs a plan its currents.
  claim result
    == if @settings.is_idle(timing, trigger) {
      Plan {
        settings: Settings { ..@settings, triggers: [u16(trigger), none] },
        sector: @sector,
        is_cut: @is_cut,
        is_for_zero: true,
      }
    } else {
      self
    }

  // It runs in an interrupt.
  claim terminates
  claim never allocates

  // A shift can make any of the three pulses the last to end.
  [a, b, c] = @settings.legs
  settled = Int(max(a.low_on, max(b.low_on, c.low_on))) + timing.settle_time
  at = timing.period - timing.sample_time
  if settled > at { return self }
  Plan { ..self, settings: Settings { ..@settings, triggers: [u16(at), none] }, is_for_zero: true }
}

fn leg_for(timing: Timing, pulse: Pulse) -> Leg {
  require pulse.rise <= pulse.fall <= timing.span()

  Leg {
    low_off: u16(pulse.rise),
    high_on: u16(min(pulse.rise + timing.dead_time, pulse.fall)),
    high_off: u16(pulse.fall),
    low_on: u16(pulse.fall + timing.dead_time),
  }
}
