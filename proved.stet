// The rules as the switches and the sensor see them, one tick at a time. Only proofs use this file.

import ./core/currents { Codes, CurrentLimit, Currents, Reading, Sensor, measure }
import ./core/modulation { Sector, Wire }
import ./core/settings { Plan, Settings }
import ./core/timing { Timing }

// Whichever safe settings run in two periods in a row, a whole dead time lies between any tick
// at which a wire's high switch is on and any at which its low one is. Ticks count on from the
// first period into the second.
pub proof fn switches_keep_their_distance(
  timing: Timing,
  first: Settings,
  second: Settings,
  wire: Wire,
  high: Int,
  low: Int,
) {
  require first.is_safe(timing), second.is_safe(timing)
  require 0 <= high < 2 * timing.period, 0 <= low < 2 * timing.period
  require if high < timing.period {
    first.leg(wire).is_high_on(high)
  } else {
    second.leg(wire).is_high_on(high - timing.period)
  }

  require if low < timing.period {
    first.leg(wire).is_low_on(low)
  } else {
    second.leg(wire).is_low_on(low - timing.period)
  }

  claim high - low > timing.dead_time or low - high > timing.dead_time
}

// Each sector has a pulse for each wire, so what's claimed of its three pulses leaves none out.
pub proof fn every_wire_has_a_pulse(sector: Sector, wire: Wire) {
  claim wire == sector.longest or wire == sector.middle or wire == sector.shortest
}

// Whether every wire has a switch on, and none moves, from a settling time before a trigger until
// its sample is done.
spec fn is_quiet(timing: Timing, settings: Settings, trigger: Int) -> Bool {
  timing.settle_time <= trigger <= timing.period - timing.sample_time and every wire: Wire {
    leg = settings.leg(wire)
    every tick in trigger - timing.settle_time..trigger + timing.sample_time {
      if leg.is_high_on(trigger) { leg.is_high_on(tick) } else { leg.is_low_on(tick) }
    }
  }
}

// The sensor carries the currents of the wires that are high.
spec fn sensor_current(settings: Settings, tick: Int, currents: Currents) -> Int {
  (if settings.leg(:a).is_high_on(tick) { currents.a } else { 0 })
    + (if settings.leg(:b).is_high_on(tick) { currents.b } else { 0 })
    + (if settings.leg(:c).is_high_on(tick) { currents.c } else { 0 })
}

// Whether a motor with these currents could have given these codes. That says nothing of a code
// that had no trigger, wasn't taken in quiet, or is clipped, so the converter may put anything
// there.
pub spec fn could_give(
  currents: Currents,
  timing: Timing,
  sensor: Sensor,
  settings: Settings,
  codes: Codes,
) -> Bool {
  currents.a + currents.b + currents.c == 0 and every sample in 0..2 {
    if settings.triggers[sample] is some(at)
        and is_quiet(timing, settings, at)
        and codes[sample] is some(code)
        and 0 < code < sensor.highest_code {
      (code - sensor.zero_code) * sensor.microamps_per_code
        == sensor_current(settings, at, currents)
    }
  }
}

// Whether each clipped code that was taken in quiet came from a current that was at its end of the
// converter's range, or beyond it. Only the limit relies on that.
pub spec fn clips_truly(
  currents: Currents,
  timing: Timing,
  sensor: Sensor,
  settings: Settings,
  codes: Codes,
) -> Bool {
  every sample in 0..2 {
    if settings.triggers[sample] is some(at)
        and is_quiet(timing, settings, at)
        and codes[sample] is some(code)
        and (code == 0 or code >= sensor.highest_code) {
      end_code = if code == 0 { 0 } else { sensor.highest_code }
      end = (end_code - sensor.zero_code) * sensor.microamps_per_code
      carried = sensor_current(settings, at, currents)
      if end > 0 { carried >= end } else { carried <= end }
    }
  }
}

// Whether what the sensor carries at each trigger is short of both ends of the converter's range.
pub spec fn is_in_range(currents: Currents, sensor: Sensor, settings: Settings) -> Bool {
  bottom = (0 - sensor.zero_code) * sensor.microamps_per_code
  top = (sensor.highest_code - sensor.zero_code) * sensor.microamps_per_code
  every sample in 0..2 {
    if settings.triggers[sample] is some(at) {
      min(bottom, top) < sensor_current(settings, at, currents) < max(bottom, top)
    }
  }
}

// Whether the true currents are within the limit, as far as the converter got to sample them. One
// sample is of one wire's current, and two fix all three. It doesn't matter what their codes are.
pub spec fn is_sampled_within(
  currents: Currents,
  settings: Settings,
  codes: Codes,
  limit: CurrentLimit,
) -> Bool {
  (every sample in 0..2 {
    if settings.triggers[sample] is some(at) and codes[sample] is not none {
      -limit <= sensor_current(settings, at, currents) <= limit
    }
  })
    and if settings.triggers is [some(_), some(_)] and codes is [some(_), some(_)] {
      Reading.all_three(currents).is_within(limit)
    }
}

pub spec fn is_true_of(reading: Reading, currents: Currents) -> Bool {
  match reading {
    :all_three(found) => found == currents
    :only_one(wire, microamps) => microamps == currents.of(wire)
    :unmeasured => true
  }
}

// Whatever currents gave a plan's codes, those are the ones that are reported.
pub proof fn readings_are_true(
  currents: Currents,
  timing: Timing,
  sensor: Sensor,
  plan: Plan,
  codes: Codes,
) {
  require plan.is_sound(timing), could_give(currents, timing, sensor, plan.settings, codes)

  claim is_true_of(measure(sensor, plan, codes).reading, currents)
}

// Currents that are within the limit and the converter's range never trip it.
pub proof fn trips_are_true(
  currents: Currents,
  timing: Timing,
  sensor: Sensor,
  plan: Plan,
  codes: Codes,
  limit: CurrentLimit,
) {
  require plan.is_sound(timing), could_give(currents, timing, sensor, plan.settings, codes)
  require clips_truly(currents, timing, sensor, plan.settings, codes)
  require Reading.all_three(currents).is_within(limit), is_in_range(currents, sensor, plan.settings)

  claim not measure(sensor, plan, codes).is_over_limit(limit)
}
