import ../fixtures { pump_sensor }
import ./settings
import ./timing { Timing }

// The windows are wide enough that one shuts at full voltage, where two sectors meet.
fn plan_at(amplitude: u16, angle: u16, measure_zero: Bool = false) -> Plan {
  timing = Timing(period: 5000, dead_time: 100, settle_time: 250, sample_time: 50)
  usual = settings.plan(timing, amplitude, angle)
  if measure_zero { usual.with_zero_if_room(timing) } else { usual }
}

fn read_at(amplitude: u16, angle: u16, codes: Codes) -> Reading {
  measure(pump_sensor, plan_at(amplitude, angle), codes).reading
}

// The plain version of the sensor adds up the wires that are high at the trigger.
fn code_at(plan: Plan, trigger: u16?, currents: Currents) -> u16? {
  tick = try trigger
  total =
    Wire.all.filter(wire => plan.settings.leg(wire).is_high_on(tick)).sum(wire => currents.of(wire))
  u16(2048 + total / 10_000)
}

fn is_over_at(amplitude: u16, angle: u16, codes: Codes, limit: CurrentLimit) -> Bool {
  measure(pump_sensor, plan_at(amplitude, angle), codes).is_over_limit(limit)
}

test "the three currents come back in every sector" {
  plan = plan_at(each(u16(0), 50_000), u16(each(0..16) * 4096))
  currents = Currents { a: 3_000_000, b: -7_000_000, c: 4_000_000 }
  [first, second] = plan.settings.triggers
  codes = [code_at(plan, first, currents), code_at(plan, second, currents)]
  expect measure(pump_sensor, plan, codes).reading == :all_three(currents)
}

test "a code left over from a window that's now too short is ignored" {
  expect read_at(65_535, 0, [2148, 2348]) == :only_one(:a, 1_000_000)
  expect read_at(65_535, 10_923, [2148, 2348]) == :only_one(:c, -3_000_000)
}

test "a clipped or missing sample isn't a measurement" {
  bad: u16? = each(none, 0, 4095, 65_535)
  expect read_at(0, 0, [bad, 4094]) == :only_one(:c, -20_460_000)
  expect read_at(0, 0, [1, bad]) == :only_one(:a, -20_470_000)
  expect read_at(0, 0, [bad, bad]) == :unmeasured
}

test "an amplifier may invert" {
  sensor = Sensor { ..pump_sensor, microamps_per_code: -10_000 }
  expect measure(sensor, plan_at(0, 0), [2047, 2045]).reading
    == :all_three(Currents { a: 10_000, b: 20_000, c: -30_000 })
}

test "the limit applies to each of the three currents" {
  (codes, largest): (Codes, Int) = each(
    ([2348, 2148], 3_000_000),
    ([1948, 1748], 3_000_000),
    ([2148, 1848], 3_000_000),
    ([4094, 4094], 20_460_000),
    ([4094, none], 20_460_000),
    ([none, 1], 20_470_000),
    ([4094, 1948], 21_460_000),
    ([1, 4094], 40_930_000),
  )
  expect is_over_at(0, 0, codes, largest - 1)
  expect not is_over_at(0, 0, codes, largest)
}

test "a clipped sample is over any limit, whatever the other is" (limit: CurrentLimit) {
  clipped: u16? = each(0, 4095, 65_535)
  other: u16? = each(none, 0, 1948, 4095)
  expect is_over_at(0, 0, [clipped, other], limit)
  expect is_over_at(0, 0, [other, clipped], limit)
}

test "missing samples are over no limit" { expect not is_over_at(0, 0, [none, none], 1) }

test "with a window shut, the limit applies to the other sample alone" {
  (angle, codes): (u16, Codes) = each((0, [2148, 0]), (10_923, [4095, 1948]))
  expect is_over_at(65_535, angle, codes, 999_999)
  expect not is_over_at(65_535, angle, codes, 1_000_000)
  expect is_over_at(65_535, angle, [codes[1], codes[0]], Int.max_value())
}

test "a sample of the zero isn't a current, and is never over the limit" (codes: Codes) {
  measured = measure(pump_sensor, plan_at(0, 5461, measure_zero: true), codes)
  expect measured.reading == :unmeasured
  expect not measured.is_over_limit(1)
}

test "a sample of the zero replaces it, unless it's clipped or missing" {
  (code, zero_code): (u16?, u16) =
    each((1, 1), (2068, 2068), (4094, 4094), (0, 2048), (4095, 2048), (65_535, 2048), (none, 2048))
  expect recalibrate(pump_sensor, plan_at(0, 5461, measure_zero: true), [code, 3000])
    == Sensor { ..pump_sensor, zero_code }
}

test "a current's code never becomes the zero, even after a request that had no room" {
  plan = each(plan_at(0, 0), plan_at(65_535, 5461, measure_zero: true))
  expect recalibrate(pump_sensor, plan, [2068, 2068]) == pump_sensor
}
