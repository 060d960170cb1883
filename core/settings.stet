// What the timer is told to do in one period, in which it counts from 0 up to `period`.

must not panic

import ./modulation { Amplitude, Angle, Sector, Wire, modulate }
import ./shifting { Pulse, place }
import ./timing { Timing }

// The ticks at which one wire's two switches move. The low switch is on at the start of the period.
// If `high_on` equals `high_off`, the high switch stays off.
pub data Leg { low_off: u16, high_on: u16, high_off: u16, low_on: u16 }

pub fn Leg.is_high_on(self, tick: Int) -> Bool { @high_on <= tick < @high_off }
pub fn Leg.is_low_on(self, tick: Int) -> Bool { tick < @low_off or tick >= @low_on }

// Whether the high switch keeps the dead time away from the low one. Since that's off for all of
// the pause, and within the period, any such leg may follow any other.
pub spec fn Leg.is_safe(self, timing: Timing) -> Bool {
  @low_on <= timing.period
    and @high_on <= @high_off
    and @high_off + timing.dead_time <= @low_on
    and (@high_on == @high_off or @low_off + timing.dead_time <= @high_on)
}

// Whether the switches make a pulse of this many ticks. Each one turns on a dead time late.
pub spec fn Leg.has_width(self, timing: Timing, width: Int) -> Bool {
  @low_on - @low_off == width + timing.dead_time
    and @high_off - @high_on == max(width - timing.dead_time, 0)
}

pub data Settings {
  period: u16,

  // For wires a, b and c.
  legs: [Leg; 3],
}

pub fn Settings.leg(self, wire: Wire) -> Leg { @legs[Int(wire)] }

pub spec fn Settings.is_safe(self, timing: Timing) -> Bool {
  @period == timing.period and every wire: Wire { @leg(wire).is_safe(timing) }
}

pub data Plan { settings: Settings, sector: Sector }

// Works out one period's settings. It touches no hardware.
pub fn plan(timing: Timing, amplitude: Amplitude, angle: Angle) -> Plan {
  spec asked = modulate(timing, amplitude, angle)

  claim result.settings.is_safe(timing)

  // However the pulses were shifted, each wire has the length that the modulation asked for.
  claim result.settings.leg(asked.sector.longest).has_width(timing, asked.longest)
  claim result.settings.leg(asked.sector.middle).has_width(timing, asked.middle)
  claim result.settings.leg(asked.sector.shortest).has_width(timing, asked.shortest)

  widths = modulate(timing, amplitude, angle)
  pulses = place(timing, widths)
  sector = widths.sector

  var legs = [leg_for(timing, pulses.middle); 3]
  legs[Int(sector.longest)] = leg_for(timing, pulses.longest)
  legs[Int(sector.shortest)] = leg_for(timing, pulses.shortest)
  Plan { settings: Settings { period: u16(timing.period), legs }, sector }
}

fn leg_for(timing: Timing, pulse: Pulse) -> Leg {
  require pulse.rise <= pulse.fall <= timing.span()

  Leg {
    low_off: u16(pulse.rise),
    high_on: u16(min(pulse.rise + timing.dead_time, pulse.fall)),
    high_off: u16(pulse.fall),
    low_on: u16(pulse.fall + timing.dead_time),
  }
}
