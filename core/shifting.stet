// Places the three pulses in the period, so that the sensor can see two different wires.
//
// The sensor carries the sum of the currents in the wires that are high. So it sees one wire once
// the longest pulse has risen, and the opposite of another once the middle pulse has risen too:
//
//     longest    ___/------------------------\___
//     middle     _________/------------\_________
//     shortest   _______________/--\_____________
//                    first second
//
// Centered pulses ripple least, but those of about the same length rise too close together. They're
// moved apart whole, so the voltage is the same.

must not panic

import ./modulation { Widths }
import ./timing { Ticks, Timing }

// A wire is to be high from `rise` up to `fall`.
pub data Pulse { rise: Ticks, fall: Ticks }

pub data Pulses { longest: Pulse, middle: Pulse, shortest: Pulse }

pub spec fn Pulse.fits(self, timing: Timing, width: Int) -> Bool {
  @fall - @rise == width and @fall <= timing.span()
}

spec fn Pulse.is_centered(self, timing: Timing) -> Bool {
  @rise <= timing.span() - @fall <= @rise + 1
}

// Whether only the longest pulse is high for a whole window before the middle one rises.
pub fn Pulses.has_first_window(self, timing: Timing) -> Bool {
  @longest.rise + timing.window() <= @middle.rise
    and @middle.rise <= min(@longest.fall, @shortest.rise)
}

// Whether only the shortest pulse is low for a whole window after the middle one rises.
pub fn Pulses.has_second_window(self, timing: Timing) -> Bool {
  @longest.rise <= @middle.rise
    and @middle.rise + timing.window() <= min(@shortest.rise, min(@longest.fall, @middle.fall))
}

// Whether both windows can be opened. The middle wire has to be low through the first and high
// through the second, while the longest is high and the shortest is low through both.
pub spec fn can_open_both_windows(timing: Timing, widths: Widths) -> Bool {
  span = timing.span()
  min(widths.middle, span - widths.middle) >= timing.window()
    and min(widths.longest, span - widths.shortest) >= 2 * timing.window()
}

pub fn place(timing: Timing, widths: Widths) -> Pulses {
  require widths.is_in_order(timing)

  // Each pulse keeps its length, and stays inside the span.
  claim result.longest.fits(timing, widths.longest)
  claim result.middle.fits(timing, widths.middle)
  claim result.shortest.fits(timing, widths.shortest)

  // Both windows open if they can, and otherwise nothing moves.
  claim (result.has_first_window(timing) and result.has_second_window(timing))
    == can_open_both_windows(timing, widths)
  claim if not can_open_both_windows(timing, widths) {
    result.longest.is_centered(timing)
      and result.middle.is_centered(timing)
      and result.shortest.is_centered(timing)
  }

  // With the modulation's own lengths, only the middle one can keep a window shut, and never both.
  claim if widths.is_balanced(timing) {
    result.has_first_window(timing) == (timing.span() - widths.middle >= timing.window())
      and result.has_second_window(timing) == (widths.middle >= timing.window())
  }

  span = timing.span()
  window = timing.window()
  var first = (span - widths.longest) >> 1
  var second = (span - widths.middle) >> 1
  var third = (span - widths.shortest) >> 1

  if window <= widths.middle <= span - window
      and widths.longest >= 2 * window
      and widths.shortest <= span - 2 * window {
    second = max(second, window)
    first = min(first, second - window)
    third = max(third, second + window)
  }

  Pulses {
    longest: Pulse { rise: first, fall: first + widths.longest },
    middle: Pulse { rise: second, fall: second + widths.middle },
    shortest: Pulse { rise: third, fall: third + widths.shortest },
  }
}
