// Space-vector modulation in fixed point: turns a voltage and an angle into three pulse lengths.
//
// Six patterns of the switches push the motor in directions that are 60 degrees apart. A direction
// between two of them is a blend of both, and the rest of the period is split evenly between the
// two patterns that give no voltage, all low and all high.

must not panic

import math { pi }
import ./timing { Ticks, Timing }

pub type Wire = a | b | c

// The peak voltage between two wires, in 65,536ths of the most that fits in a period.
pub type Amplitude = u16

// In 65,536ths of a turn. Wire a peaks at 0, and b a third of a turn later.
pub type Angle = u16

// Each sixth of a turn ranks the wires' pulses in its own order. At its start, the pattern has one
// wire high or two.
pub table Sector | longest: Wire | middle: Wire | shortest: Wire | starts_with_one_high: Bool {
  abc            | :a            | :b           | :c             | true
  bac            | :b            | :a           | :c             | false
  bca            | :b            | :c           | :a             | true
  cba            | :c            | :b           | :a             | false
  cab            | :c            | :a           | :b             | true
  acb            | :a            | :c           | :b             | false
}

// How long each wire is to be high. The sector says which wire has which length.
pub data Widths { sector: Sector, longest: Ticks, middle: Ticks, shortest: Ticks }

// Whether the lengths are in order, and the time with all wires high is the time with all low, to
// within a tick.
pub fn Widths.is_balanced(self, timing: Timing) -> Bool {
  span = timing.span()
  @shortest <= @middle <= @longest <= span and span - 1 <= @longest + @shortest <= span
}

pub fn modulate(timing: Timing, amplitude: Amplitude, angle: Angle) -> Widths {
  claim result.is_balanced(timing)

  sixths = Int(angle) * 6
  sector = Sector.all[sixths >> 16]
  position = sixths & 0xffff

  span = timing.span()
  active = round_off(span * Int(amplitude) * look_up(active_table, position), 16 + fraction_bits)
  ahead = round_off(active * look_up(ahead_table, position), fraction_bits)
  two_high = if sector.starts_with_one_high { ahead } else { active - ahead }

  shortest = (span - active) >> 1
  Widths { sector, longest: shortest + active, middle: shortest + two_high, shortest }
}

// A table has 256 steps across a sector, and interpolating between two entries adds 8 bits.
const entry_bits = 22
const fraction_bits = entry_bits + 8

type Entry = u32 where it <= 1 << entry_bits
type Table = [Entry; 257]
type Fraction = Int where 0 <= it <= 1 << fraction_bits

// The share of the span that the two neighboring patterns take together, at full amplitude.
const active_table = tabulate(x => (pi / 6.0 - x).cos()) else panic("a share is from 0 to 1")

// The part of that which goes to the pattern ahead. Since it's a share, and not a second sine, no
// rounding can put the three pulses out of order.
const ahead_table =
  tabulate(x => x.sin() / (pi / 6.0 - x).cos()) else panic("a share is from 0 to 1")

// This runs when the package is built, so the driver itself uses no floating point.
fn tabulate(f: fn(F64) -> F64) -> Table? {
  var entries: Table = [0; 257]
  for i in 0..257 {
    scaled = f(F64(i) / 256.0 * pi / 3.0) * F64(1 << entry_bits)
    entries[i] = u32(try scaled.round().to_int(0, 1 << entry_bits))
  }

  entries
}

fn look_up(entries: Table, position: Int) -> Fraction {
  require 0 <= position < 1 << 16

  step = position >> 8
  weight = position & 0xff
  Int(entries[step]) * (256 - weight) + Int(entries[step + 1]) * weight
}

inline fn round_off(value: Int, bits: Int) -> Int { (value + (1 << (bits - 1))) >> bits }

// Whether an amplitude stands for these millivolts: it gives no more than that, and falls short by
// one of its own steps at most. None is right only if the whole span wouldn't be enough.
pub spec fn stands_for(
  amplitude: Amplitude?,
  timing: Timing,
  millivolts: Int,
  supply_millivolts: Int,
) -> Bool {
  // Both are in millivolts times ticks.
  wanted = millivolts * timing.period
  most = supply_millivolts * (timing.period - timing.dead_time)
  match amplitude {
    some(steps) => most > 0 and steps * most <= wanted * 65_536 <= (steps + 1) * most
    none => most == 0 or wanted > most
  }
}

// Returns the amplitude that gives this peak voltage between two wires, or none if the supply can't
// deliver it.
pub fn amplitude_for(timing: Timing, millivolts: u32, supply_millivolts: u32) -> Amplitude? {
  claim (result is none)
    == (millivolts * timing.period > supply_millivolts * timing.span() or supply_millivolts == 0)
  claim stands_for(result, timing, millivolts, supply_millivolts)

  wanted = u64(millivolts) * u64(timing.period)
  most = u64(supply_millivolts) * u64(timing.span())
  if most == 0 or wanted > most { return none }

  // The very top of the range is one step beyond what an amplitude can hold.
  u16(min((wanted << 16) / most, 65_535))
}
