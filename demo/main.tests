import system { FakeLog, FakeStdout }

test "the pump reaches its speed, and a jam turns every switch off" {
  set_time_limit(120s)
  var stdout = FakeStdout.new()
  code = with Console = edit stdout, Log = FakeLog.new() { main() }
  expect code == 0
  printed = stdout.out.utf8_lossy()
  expect printed.contains("\n  500  100 ")
  expect printed.contains("an overcurrent has latched the switches off")
  expect printed.count(".".repeat(77)) == 3
}

test "on a turning motor, each reading is within the ripple of the true current" {
  set_time_limit(120s)
  var pump = Pump()
  for period in 1..=9000 {
    reading = pump.run_period(min(period * 25 / 2, 100_000))
    for wire in Wire.all {
      measured = match reading {
        :all_three(currents) => currents.of(wire)
        :only_one(one, microamps) if one == wire => microamps
        else => continue
      }

      // A quarter of the supply across a winding, for half of a period, makes 0.25 A of ripple.
      expect (F64(measured) / 1e6 - pump.board.motor.amps[Int(wire)]).abs() < 0.3
    }

    expect reading != :unmeasured or period <= 2
  }

  expect pump.board.spoiled_samples == 0
}

test "a held rotor's currents are shown with a band and without" {
  var stdout = FakeStdout.new()
  with Console = edit stdout { compare_bands() }
  printed = stdout.out.utf8_lossy()
  expect printed.contains("no band         2.17  -1.08  -1.08\n")
  expect printed.contains("band of 0.2 A   4.33  -2.17  -2.17\n")
}
