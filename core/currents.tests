import ./settings
import ./timing { Timing }

const sensor_12_bit = Sensor { zero_code: 2048, highest_code: 4095, microamps_per_code: 10_000 }

fn read_at(amplitude: u16, angle: u16, codes: Codes) -> Reading {
  reconstruct(sensor_12_bit, settings.plan(Timing(5000, 100, 250, 50), amplitude, angle), codes)
}

// The plain version of the sensor adds up the wires that are high at the trigger.
fn code_at(plan: Plan, trigger: u16?, currents: Currents) -> u16? {
  tick = try trigger
  total =
    Wire.all.filter(wire => plan.settings.leg(wire).is_high_on(tick)).sum(wire => currents.of(wire))
  u16(2048 + total / 10_000)
}

test "the three currents come back in every sector" {
  plan = settings.plan(Timing(5000, 100, 250, 50), each(u16(0), 50_000), u16(each(0..16) * 4096))
  currents = Currents { a: 3_000_000, b: -7_000_000, c: 4_000_000 }
  [first, second] = plan.settings.triggers
  codes = [code_at(plan, first, currents), code_at(plan, second, currents)]
  expect reconstruct(sensor_12_bit, plan, codes) == :all_three(currents)
}

test "a code left over from a window that's now too short is ignored" {
  expect read_at(65_535, 0, [2148, 2348]) == :only_one(:a, 1_000_000)
  expect read_at(65_535, 10_923, [2148, 2348]) == :only_one(:c, -3_000_000)
}

test "a clipped or missing sample isn't a measurement" {
  bad: u16? = each(none, 0, 4095, 65_535)
  expect read_at(0, 0, [bad, 4094]) == :only_one(:c, -20_460_000)
  expect read_at(0, 0, [1, bad]) == :only_one(:a, -20_470_000)
  expect read_at(0, 0, [bad, bad]) == :unmeasured
}

test "an amplifier may invert" {
  sensor = Sensor { ..sensor_12_bit, microamps_per_code: -10_000 }
  expect reconstruct(sensor, settings.plan(Timing(5000, 100, 250, 50), 0, 0), [2047, 2045])
    == :all_three(Currents { a: 10_000, b: 20_000, c: -30_000 })
}

fn is_over_at(amplitude: u16, angle: u16, codes: Codes, limit: CurrentLimit) -> Bool {
  plan = settings.plan(Timing(5000, 100, 250, 50), amplitude, angle)
  is_over_limit(sensor_12_bit, plan, codes, limit)
}

test "the limit applies to each of the three currents" {
  (codes, largest): (Codes, Int) = each(
    ([2348, 2148], 3_000_000),
    ([1948, 1748], 3_000_000),
    ([2148, 1848], 3_000_000),
    ([4094, 4094], 20_460_000),
    ([4094, none], 20_460_000),
    ([none, 1], 20_470_000),
    ([4094, 1948], 21_460_000),
    ([1, 4094], 40_930_000),
  )
  expect is_over_at(0, 0, codes, largest - 1)
  expect not is_over_at(0, 0, codes, largest)
}

test "a clipped sample is over any limit, whatever the other is" (limit: CurrentLimit) {
  clipped: u16? = each(0, 4095, 65_535)
  other: u16? = each(none, 0, 1948, 4095)
  expect is_over_at(0, 0, [clipped, other], limit)
  expect is_over_at(0, 0, [other, clipped], limit)
}

test "missing samples are over no limit" { expect not is_over_at(0, 0, [none, none], 1) }

test "with a window shut, the limit applies to the other sample alone" {
  (angle, codes): (u16, Codes) = each((0, [2148, 0]), (10_923, [4095, 1948]))
  expect is_over_at(65_535, angle, codes, 999_999)
  expect not is_over_at(65_535, angle, codes, 1_000_000)
  expect is_over_at(65_535, angle, [codes[1], codes[0]], Int.max_value())
}

fn zero_plan(amplitude: u16 = 0) -> Plan {
  timing = Timing(5000, 100, 250, 50)
  settings.plan(timing, amplitude, 5461).for_zero(timing)
}

test "a sample of the zero isn't a current, and is never over the limit" (codes: Codes) {
  expect reconstruct(sensor_12_bit, zero_plan(), codes) == :unmeasured
  expect not is_over_limit(sensor_12_bit, zero_plan(), codes, 1)
}

test "a sample of the zero replaces it, unless it's clipped or missing" {
  (code, zero_code): (u16?, u16) =
    each((1, 1), (2068, 2068), (4094, 4094), (0, 2048), (4095, 2048), (65_535, 2048), (none, 2048))
  expect recalibrate(sensor_12_bit, zero_plan(), [code, 3000])
    == Sensor { ..sensor_12_bit, zero_code }
}

test "a current's code never becomes the zero, even after a request that had no room" {
  plan = each(settings.plan(Timing(5000, 100, 250, 50), 0, 0), zero_plan(65_535))
  expect recalibrate(sensor_12_bit, plan, [2068, 2068]) == sensor_12_bit
}
