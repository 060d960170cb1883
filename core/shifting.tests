// The span is 100 ticks, and a window is 10.
fn placed(longest: Ticks, middle: Ticks, shortest: Ticks) -> [(Int, Int); 3] {
  pulses = place(Timing(102, 2, 5, 3), Widths { sector: :abc, longest, middle, shortest })
  [ends(pulses.longest), ends(pulses.middle), ends(pulses.shortest)]
}

fn ends(pulse: Pulse) -> (Int, Int) { (pulse.rise, pulse.fall) }

test "pulses that are far enough apart stay centered" {
  expect placed(80, 50, 20) == [(10, 90), (25, 75), (40, 60)]
}

test "equal pulses are moved apart, around the middle one" {
  expect placed(50, 50, 50) == [(15, 65), (25, 75), (35, 85)]
}

test "only the pulse that's in the way moves" {
  expect placed(70, 66, 30) == [(7, 77), (17, 83), (35, 65)]
  expect placed(70, 34, 30) == [(15, 85), (33, 67), (43, 73)]
}

test "the middle pulse moves when the longest has no more room" {
  expect placed(90, 90, 10) == [(0, 90), (10, 100), (45, 55)]
}

test "nothing moves when no shift would open both windows" {
  expect placed(92, 91, 8) == [(4, 96), (4, 95), (46, 54)]
  expect placed(92, 9, 8) == [(4, 96), (45, 54), (46, 54)]
}

test "nothing moves when the longest pulse, or the gap around the shortest, is under two windows" {
  expect placed(20, 20, 20) == [(30, 50), (40, 60), (50, 70)]
  expect placed(19, 19, 19) == [(40, 59), (40, 59), (40, 59)]
  expect placed(80, 80, 80) == [(0, 80), (10, 90), (20, 100)]
  expect placed(81, 81, 81) == [(9, 90), (9, 90), (9, 90)]
}

// The plain version looks at each tick. It returns how many different wires the sensor sees for a
// whole window, if the pulses have these rises.
fn wires_seen(timing: Timing, widths: [Int; 3], rises: [Int; 3]) -> Int {
  var seen = [false; 3], previous = [false; 3], run = 0
  for tick in 0..timing.span() {
    var high = [false; 3]
    for i in 0..3 { high[i] = rises[i] <= tick < rises[i] + widths[i] }
    run = if high == previous { run + 1 } else { 1 }
    previous = high
    for i in 0..3 {
      is_alone = high[i] != high[(i + 1) % 3] and high[i] != high[(i + 2) % 3]
      if is_alone and run >= timing.window() { seen[i] = true }
    }
  }

  seen.count(is_seen => is_seen)
}

test "no other placement in the span would let the sensor see more" {
  timing = Timing(each(13, 14, 18), 1, 1, 1)
  span = timing.span()
  for active in 0..=span {
    shortest = (span - active) / 2
    longest = shortest + active
    for middle in shortest..=longest {
      widths = [longest, middle, shortest]
      pulses = place(timing, Widths { sector: :abc, longest, middle, shortest })
      rises = [Int(pulses.longest.rise), pulses.middle.rise, pulses.shortest.rise]
      opened = Int(pulses.has_first_window(timing)) + Int(pulses.has_second_window(timing))
      expect wires_seen(timing, widths, rises) >= opened >= 1
      if opened == 2 { continue }

      for x in 0..=span - longest {
        for y in 0..=span - middle {
          for z in 0..=span - shortest { expect wires_seen(timing, widths, [x, y, z]) <= 1 }
        }
      }
    }
  }
}
