// The span is 100 ticks, and wires a, b and c were given 50, 90 and 10.
fn corrected(corrections: Corrections) -> Corrected {
  asked = Widths { sector: :bac, longest: 90, middle: 50, shortest: 10 }
  correct(Timing(102, 2, 5, 3), asked, corrections)
}

test "the pulses are ranked by their corrected lengths" {
  expect corrected([5, -50, 60]).widths
    == Widths { sector: :cab, longest: 70, middle: 55, shortest: 40 }
}

test "a pulse may reach either end of the span without being cut" {
  expect corrected([0, 10, -10]) == Corrected {
    widths: Widths { sector: :bac, longest: 100, middle: 50, shortest: 0 },
    is_cut: false,
  }
}

test "a pulse beyond either end is cut, and the others keep their lengths" {
  expect corrected([1, 11, 2]) == Corrected {
    widths: Widths { sector: :bac, longest: 100, middle: 51, shortest: 12 },
    is_cut: true,
  }

  expect corrected([1, 2, -11]) == Corrected {
    widths: Widths { sector: :bac, longest: 92, middle: 51, shortest: 0 },
    is_cut: true,
  }
}
