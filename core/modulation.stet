// Space-vector modulation in fixed point: turns a voltage and an angle into three pulse lengths.
//
// Six patterns of the switches push the motor in directions that are 60 degrees apart. A direction
// between two of them is a blend of both, and the rest of the period is split evenly between the
// two patterns that give no voltage, all low and all high.

part tables

must not panic

import math { pi }
import ./timing { Ticks, Timing }

pub type Wire = a | b | c

// The peak voltage between two wires, in 65,536ths of the most that fits in a period.
pub type Amplitude = u16

// In 65,536ths of a turn. Wire a peaks at 0, and b a third of a turn later.
pub type Angle = u16

// Each sixth of a turn ranks the wires' pulses in its own order. At its start, the pattern has one
// wire high or two.
pub table Sector | longest: Wire | middle: Wire | shortest: Wire | starts_with_one_high: Bool {
  abc            | :a            | :b           | :c             | true
  bac            | :b            | :a           | :c             | false
  bca            | :b            | :c           | :a             | true
  cba            | :c            | :b           | :a             | false
  cab            | :c            | :a           | :b             | true
  acb            | :a            | :c           | :b             | false
}

// How long each wire is to be high. The sector says which wire has which length.
pub data Widths { sector: Sector, longest: Ticks, middle: Ticks, shortest: Ticks }

pub spec fn Widths.of(self, wire: Wire) -> Int {
  if wire == @sector.longest { return @longest }
  if wire == @sector.middle { @middle } else { @shortest }
}

pub fn Widths.is_in_order(self, timing: Timing) -> Bool {
  @shortest <= @middle <= @longest <= timing.span()
}

// Whether the lengths are in order, and the time with all wires high is the time with all low, to
// within a tick.
pub spec fn Widths.is_balanced(self, timing: Timing) -> Bool {
  span = timing.span()
  @is_in_order(timing) and span - 1 <= @longest + @shortest <= span
}

// The motor only feels the differences between its wires.
pub spec fn Widths.delivers(self, timing: Timing, amplitude: Amplitude, angle: Angle) -> Bool {
  is_voltage(@of(:a) - @of(:b), timing, amplitude, angle, :a, :b)
    and is_voltage(@of(:b) - @of(:c), timing, amplitude, angle, :b, :c)
    and is_voltage(@of(:c) - @of(:a), timing, amplitude, angle, :c, :a)
}

// Whether keeping one wire high for this many ticks more than another puts the requested voltage
// between them, to within a tick and a quarter.
pub spec fn is_voltage(
  ticks: Int,
  timing: Timing,
  amplitude: Amplitude,
  angle: Angle,
  from: Wire,
  to: Wire,
) -> Bool {
  peak = (timing.period - timing.dead_time) * amplitude
  is_close(ticks, peak * (wave(angle, from) - wave(angle, to)))
}

// The ideal has the fractional bits of both an amplitude and a wave.
spec fn is_close(ticks: Int, ideal: Int) -> Bool {
  tick = 65_536 * whole
  -5 * tick <= 4 * (ticks * tick - ideal) <= 5 * tick
}

// A wire's ideal voltage, scaled so that the difference between two wires peaks at `whole`. This is
// what an angle means, so it mustn't use the sectors or the tables. The driver never runs it.
fn wave(angle: Angle, wire: Wire) -> Int {
  turns = F64(angle) / 65_536.0 - F64(Int(wire)) / 3.0
  scaled = (2.0 * pi * turns).cos() / F64(3).sqrt() * F64(whole)
  scaled.round().to_int_clamped(-whole, whole)
}

pub fn modulate(timing: Timing, amplitude: Amplitude, angle: Angle) -> Widths {
  claim result.is_balanced(timing)
  claim result.delivers(timing, amplitude, angle)

  blend = tables.blend(angle)
  sector = blend.sector
  span = timing.span()
  peak = span * Int(amplitude)
  active = round_off(peak * blend.active, 16 + fraction_bits)
  ahead = round_off(active * blend.ahead, fraction_bits)
  behind = active - ahead
  two_high = if sector.starts_with_one_high { ahead } else { behind }

  shortest = (span - active) >> 1
  widths = Widths { sector, longest: shortest + active, middle: shortest + two_high, shortest }
  proof {
    (behind_gap, ahead_gap) = gaps(sector, angle)
    rounding_stays_close(peak, blend.active, active, blend.ahead, ahead, ahead_gap)
    rounding_stays_close(peak, blend.active, active, whole - blend.ahead, behind, behind_gap)
    rounding_stays_close(peak, blend.active, active, whole, active, behind_gap + ahead_gap)
    three_pairs_are_all(widths, timing, amplitude, angle)
  }

  widths
}

proof fn three_pairs_are_all(widths: Widths, timing: Timing, amplitude: Amplitude, angle: Angle) {
  (sector, longest, middle, shortest) =
    (widths.sector, widths.longest, widths.middle, widths.shortest)

  require is_voltage(longest - middle, timing, amplitude, angle, sector.longest, sector.middle)
  require is_voltage(middle - shortest, timing, amplitude, angle, sector.middle, sector.shortest)
  require is_voltage(longest - shortest, timing, amplitude, angle, sector.longest, sector.shortest)

  claim widths.delivers(timing, amplitude, angle)
}

// `active` is a share of the peak, and `ticks` is a part of that. Rounding each costs half a tick,
// and the tables' error costs a quarter.
proof fn rounding_stays_close(peak: Int, share: Int, active: Int, part: Int, ticks: Int, gap: Int) {
  require 0 <= peak <= 1 << 32, 0 <= part <= whole
  require (active * 65_536 * whole - peak * share).abs() <= 65_536 * whole / 2
  require (ticks * whole - active * part).abs() <= whole / 2
  require (share * part - gap * whole).abs() <= tolerance * whole

  claim is_close(ticks, peak * gap)

  // Taking a part of `active` can only shrink the error that it already has.
  first_error = active * 65_536 * whole - peak * share
  prove (first_error * part).abs() <= 65_536 * whole / 2 * whole
}

inline fn round_off(value: Int, bits: Int) -> Int { (value + (1 << (bits - 1))) >> bits }

// Whether an amplitude stands for these millivolts: it gives no more than that, and falls short by
// one of its own steps at most. None is right only if the whole span wouldn't be enough.
pub spec fn stands_for(
  amplitude: Amplitude?,
  timing: Timing,
  millivolts: Int,
  supply_millivolts: Int,
) -> Bool {
  // Both are in millivolts times ticks.
  wanted = millivolts * timing.period
  most = supply_millivolts * (timing.period - timing.dead_time)
  match amplitude {
    some(steps) => most > 0 and steps * most <= wanted * 65_536 <= (steps + 1) * most
    none => most == 0 or wanted > most
  }
}

// Returns the amplitude that gives this peak voltage between two wires, or none if the supply can't
// deliver it.
pub fn amplitude_for(timing: Timing, millivolts: u32, supply_millivolts: u32) -> Amplitude? {
  claim stands_for(result, timing, millivolts, supply_millivolts)

  wanted = u64(millivolts) * u64(timing.period)
  most = u64(supply_millivolts) * u64(timing.span())
  if most == 0 or wanted > most { return none }

  // The very top of the range is one step beyond what an amplitude can hold.
  u16(min((wanted << 16) / most, 65_535))
}
