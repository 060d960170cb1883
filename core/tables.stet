// The tables that stand in for sines.
//
// A proof can't follow a cosine. So the build compares the tables with `wave` at all 65,536 angles,
// and stops if one is off. The proofs go on from there, to every timing and amplitude.

part of modulation

// A table has 256 steps across a sector, and interpolating between two entries adds 8 bits.
const entry_bits = 22
const fraction_bits = entry_bits + 8
const whole = 1 << fraction_bits

// This is a quarter of a tick, in the longest period at full amplitude.
const tolerance = whole >> 18

type Entry = u32 where it <= 1 << entry_bits
type Table = [Entry; 257]
type Fraction = Int where 0 <= it <= whole

// How an angle is made from the two patterns on either side of it.
data Blend {
  sector: Sector,

  // The share of the span that the two take together, at full amplitude.
  active: Fraction,

  // The part of that which goes to the pattern ahead. Since it's a share, and not a second sine, no
  // rounding can put the three pulses out of order.
  ahead: Fraction,
}

// The ideal shares of the span for the pattern behind and the one ahead. One wire is high for as
// long as the longest pulse outlasts the middle one, and two while that outlasts the shortest.
fn gaps(sector: Sector, angle: Angle) -> (Int, Int) {
  one_high = wave(angle, sector.longest) - wave(angle, sector.middle)
  two_high = wave(angle, sector.middle) - wave(angle, sector.shortest)
  if sector.starts_with_one_high { (one_high, two_high) } else { (two_high, one_high) }
}

fn Blend.follows_waves(self, angle: Angle) -> Bool {
  (behind, ahead) = gaps(@sector, angle)
  (@active - (behind + ahead)).abs() <= tolerance
    and (@active * @ahead - ahead * whole).abs() <= tolerance * whole
    and (@active * (whole - @ahead) - behind * whole).abs() <= tolerance * whole
}

type Tables { active: Table, ahead: Table }
  claim every angle: Angle { blend_from(@active, @ahead, angle).follows_waves(angle) }

// This is worked out when the package is built, so the driver itself uses no floating point.
const tables = checked_tables() else panic("the tables follow the sine waves at every angle")

fn checked_tables() -> Tables? {
  active = try tabulate(x => (pi / 6.0 - x).cos())
  ahead = try tabulate(x => x.sin() / (pi / 6.0 - x).cos())
  for angle in 0..65_536 {
    if not blend_from(active, ahead, u16(angle)).follows_waves(u16(angle)) { return none }
  }

  Tables { active, ahead }
}

fn tabulate(f: fn(F64) -> F64) -> Table? {
  var entries: Table = [0; 257]
  for i in 0..257 {
    scaled = f(F64(i) / 256.0 * pi / 3.0) * F64(1 << entry_bits)
    entries[i] = u32(try scaled.round().to_int(0, 1 << entry_bits))
  }

  entries
}

fn Tables.blend(self, angle: Angle) -> Blend {
  claim result.follows_waves(angle)

  blend_from(@active, @ahead, angle)
}

fn blend_from(active: Table, ahead: Table, angle: Angle) -> Blend {
  sixths = Int(angle) * 6
  position = sixths & 0xffff
  Blend {
    sector: Sector.all[sixths >> 16],
    active: look_up(active, position),
    ahead: look_up(ahead, position),
  }
}

fn look_up(entries: Table, position: Int) -> Fraction {
  require 0 <= position < 1 << 16

  step = position >> 8
  weight = position & 0xff
  Int(entries[step]) * (256 - weight) + Int(entries[step + 1]) * weight
}
