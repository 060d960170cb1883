// Lengthens or shortens each wire's pulse, between the modulation and the shifting.

must not panic

import ./modulation { Widths, Wire }
import ./timing { Ticks, Timing, longest_period }

// How many ticks to add to a pulse.
pub type Correction = Int where -longest_period <= it <= longest_period

// For wires a, b and c.
pub type Corrections = [Correction; 3]

// A pulse is cut if its corrected length would be below 0 or above the span.
pub data Corrected { widths: Widths, is_cut: Bool }

// A wire's corrected length, before any cut.
pub spec fn wanted_width(asked: Widths, corrections: Corrections?, wire: Wire) -> Int {
  asked.of(wire) + if corrections is some(ticks) { ticks[Int(wire)] } else { 0 }
}

pub fn correct(timing: Timing, asked: Widths, corrections: Corrections?) -> Corrected {
  require asked.is_in_order(timing)

  claim every wire: Wire {
    result.widths.of(wire) == max(0, min(wanted_width(asked, corrections, wire), timing.span()))
  }

  claim result.is_cut == any wire: Wire {
    result.widths.of(wire) != wanted_width(asked, corrections, wire)
  }

  claim result.widths.is_in_order(timing)

  // Even equal pulses keep their ranks then.
  claim if corrections is none { result.widths == asked }

  ticks = corrections else return Corrected { widths: asked, is_cut: false }
  var widths = [asked.middle; 3]
  widths[Int(asked.sector.longest)] = asked.longest
  widths[Int(asked.sector.shortest)] = asked.shortest

  span = timing.span()
  (a, b, c) = (widths[0] + ticks[0], widths[1] + ticks[1], widths[2] + ticks[2])
  Corrected {
    widths: ranked(a.clamp(0, span), b.clamp(0, span), c.clamp(0, span)),
    is_cut: not (0 <= a <= span and 0 <= b <= span and 0 <= c <= span),
  }
}

// The sector says which wire each sample is of, so it has to follow the lengths and not the angle.
fn ranked(a: Ticks, b: Ticks, c: Ticks) -> Widths {
  if a >= b {
    if b >= c {
      return Widths { sector: :abc, longest: a, middle: b, shortest: c }
    }

    if a >= c {
      return Widths { sector: :acb, longest: a, middle: c, shortest: b }
    }

    Widths { sector: :cab, longest: c, middle: a, shortest: b }
  } else {
    if a >= c {
      return Widths { sector: :bac, longest: b, middle: a, shortest: c }
    }

    if b >= c {
      return Widths { sector: :bca, longest: b, middle: c, shortest: a }
    }

    Widths { sector: :cba, longest: c, middle: b, shortest: a }
  }
}
