// Rebuilds the three wires' currents from the two samples of one period.

must not panic

import ./modulation { Sector, Wire }
import ./settings { Plan }

// How the converter's codes stand for the current that the bridge draws from its supply.
pub data Sensor {
  zero_code: u16,
  highest_code: u16,

  // It's negative if the amplifier inverts.
  microamps_per_code: i32,
} where 0 < zero_code < highest_code and microamps_per_code != 0

// In microamps. A current into the motor is positive.
pub data Currents { a: Int, b: Int, c: Int }

pub fn Currents.of(self, wire: Wire) -> Int {
  match wire {
    :a => @a
    :b => @b
    :c => @c
  }
}

// What was measured in a period. Nothing here is an estimate, or left over from an earlier one.
pub type Reading = all_three(Currents) | only_one(Wire, Int) | unmeasured

// The most that any wire may carry, in microamps and in either direction.
pub type CurrentLimit = Int where it > 0

pub spec fn Reading.is_within(self, limit: CurrentLimit) -> Bool {
  match self {
    :all_three(currents) => every wire: Wire { -limit <= currents.of(wire) <= limit }
    :only_one(_, microamps) => -limit <= microamps <= limit
    :unmeasured => true
  }
}

// The converter's result for each of a period's two triggers, or none if it has none.
pub type Codes = [u16?; 2]

// Whether a sample may be believed. Without a trigger its code is stale, and a code at either end
// of the converter's range only says that the current was at least that large.
spec fn is_good(sensor: Sensor, plan: Plan, codes: Codes, sample: Int) -> Bool {
  0 <= sample < 2
    and plan.settings.triggers[sample] is not none
    and codes[sample] is some(code)
    and 0 < code < sensor.highest_code
}

// Whether the converter took a sample of a current, and its code can't be believed.
pub spec fn has_clipped_current(sensor: Sensor, plan: Plan, codes: Codes) -> Bool {
  not plan.is_for_zero and any sample in 0..2 {
    plan.settings.triggers[sample] is not none
      and codes[sample] is not none
      and not is_good(sensor, plan, codes, sample)
  }
}

// Whether the sensor, carrying this current, gives this code.
spec fn explains(sensor: Sensor, code: u16?, microamps: Int) -> Bool {
  code is some(n) and (n - sensor.zero_code) * sensor.microamps_per_code == microamps
}

// What a period's samples say of its currents. The reading leaves out a clipped one.
pub data Measurement { reading: Reading, is_clipped: Bool }

pub fn measure(sensor: Sensor, plan: Plan, codes: Codes) -> Measurement {
  spec first_is_good = not plan.is_for_zero and is_good(sensor, plan, codes, 0)
  spec second_is_good = not plan.is_for_zero and is_good(sensor, plan, codes, 1)

  // The sensor carries the currents of the wires that are high, and the three add up to nothing.
  claim match result.reading {
    :all_three(currents) => first_is_good
      and second_is_good
      and currents.a + currents.b + currents.c == 0
      and explains(sensor, codes[0], currents.of(plan.sector.longest))
      and explains(
        sensor,
        codes[1],
        currents.of(plan.sector.longest) + currents.of(plan.sector.middle),
      )
    :only_one(wire, current) => first_is_good != second_is_good
      and if first_is_good {
        wire == plan.sector.longest and explains(sensor, codes[0], current)
      } else {
        wire == plan.sector.shortest and explains(sensor, codes[1], -current)
      }
    :unmeasured => not first_is_good and not second_is_good
  }

  claim result.is_clipped == has_clipped_current(sensor, plan, codes)

  // It runs in an interrupt, in every period.
  claim terminates
  claim never allocates

  if plan.is_for_zero {
    return Measurement { reading: :unmeasured, is_clipped: false }
  }

  first = sensor.sample(plan.settings.triggers[0], codes[0])
  second = sensor.sample(plan.settings.triggers[1], codes[1])
  Measurement {
    reading: reconstruct(plan.sector, sensor.microamps(first), sensor.microamps(second)),
    is_clipped: first == :clipped or second == :clipped,
  }
}

// The first sample is taken with one wire high, and the second with two.
fn reconstruct(sector: Sector, first: Microamps?, second: Microamps?) -> Reading {
  match (first, second) {
    (some(one_high), some(two_high)) => {
      var currents = [two_high - one_high; 3]
      currents[Int(sector.longest)] = one_high
      currents[Int(sector.shortest)] = -two_high
      :all_three(Currents { a: currents[0], b: currents[1], c: currents[2] })
    }
    (some(one_high), none) => :only_one(sector.longest, one_high)
    (none, some(two_high)) => :only_one(sector.shortest, -two_high)
    (none, none) => :unmeasured
  }
}

// Whether any wire has too much current. A clipped one could be of any size, so it's over every
// limit.
pub fn Measurement.is_over_limit(self, limit: CurrentLimit) -> Bool {
  claim result == (@is_clipped or not @reading.is_within(limit))

  // It runs in an interrupt, in every period.
  claim terminates
  claim never allocates

  @is_clipped or match @reading {
    :all_three(Currents { a, b, c }) => exceeds(a, limit) or exceeds(b, limit) or exceeds(c, limit)
    :only_one(_, microamps) => exceeds(microamps, limit)
    :unmeasured => false
  }
}

fn exceeds(microamps: Int, limit: CurrentLimit) -> Bool { microamps > limit or microamps < -limit }

// The sensor once a period's samples are in. Only a good sample of its zero changes it.
pub fn recalibrate(sensor: Sensor, plan: Plan, codes: Codes) -> Sensor {
  claim result.highest_code == sensor.highest_code
    and result.microamps_per_code == sensor.microamps_per_code
  claim if plan.is_for_zero and is_good(sensor, plan, codes, 0) {
    codes[0] == result.zero_code
  } else {
    result.zero_code == sensor.zero_code
  }

  // It runs in an interrupt, in every period.
  claim terminates
  claim never allocates

  if not plan.is_for_zero { return sensor }
  :good(zero_code) = sensor.sample(plan.settings.triggers[0], codes[0]) else return sensor
  Sensor { ..sensor, zero_code }
}

// A sample that had no trigger is missing, whatever code the converter still holds.
type Sample = missing | clipped | good(u16)

fn Sensor.sample(self, trigger: u16?, converted: u16?) -> Sample {
  code = converted else return :missing
  if trigger is none { return :missing }
  if code == 0 or code >= @highest_code { :clipped } else { :good(code) }
}

// Any 16-bit code times any 32-bit scale.
type Microamps = Int where -(1 << 47) <= it <= 1 << 47

fn Sensor.microamps(self, sample: Sample) -> Microamps? {
  :good(code) = sample else return none
  (Int(code) - Int(@zero_code)) * Int(@microamps_per_code)
}
