import ./fixtures { pump_sensor }

// Nothing happens here but what a test asks for.
type Calm { periods: u32 = 0 }

Calm is World {
  fn periods_ended(edit self) -> u32 { replace(edit @periods, 0) }
  fn is_current_too_high(self) -> Bool { false }
  fn codes(self) -> Codes { [2148, 2348] }
}

fn started_inverter() -> Inverter {
  var inverter = Inverter(Timing(5000, 100, 250, 50), pump_sensor, 0)
  with World = Calm {} { inverter.start() }
  inverter
}

// The proofs would also hold of a model that never gave a reading.
test "the model measures once its switches have run for a whole period" {
  var inverter = started_inverter(), readings = List<Reading>()
  for _ in 0..3 {
    with World = Calm { periods: 1 } {
      readings.push(inverter.read_currents())
      inverter.set_voltage(0, 0)
    }
  }

  currents = Currents { a: 1_000_000, b: 2_000_000, c: -3_000_000 }
  expect readings == [:unmeasured, :unmeasured, :all_three(currents)]
}

test "the model takes a zero from the period that asked for it" {
  var inverter = started_inverter(), zeros = List<u16>()
  for period in 0..3 {
    with World = Calm { periods: 1 } {
      expect inverter.read_currents() == :unmeasured
      inverter.set_voltage(0, 0, measure_zero: period == 0)
    }

    zeros.push(inverter.driver.zero_code())
  }

  expect zeros == [2048, 2048, 2148]
}
