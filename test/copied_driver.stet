// A driver mirrors its board, so a program that would copy one mustn't build.

import exec
import io

// It stores a driver, and then stops the one that's named.
fn program(stopped: Str) -> Text {
  """
    import monoshunt \{ Driver, Sensor, Timing }

    pub data Pump \{ driver: Driver }

    pub fn stopped_pump(timing: Timing, sensor: Sensor) -> Pump \{
      var driver = Driver(timing, sensor)
      driver.start()
      var pump = Pump \{ driver }
      pump.driver.set_voltage(0, 0)
      {stopped}.stop()
      pump
    }

    """
}

fn builds(source: Str) -> Bool {
  io.make_folders("tmp")
  io.save("tmp/copied_driver.stet", source)
  exec.run("stet check tmp/copied_driver.stet").code() == 0
}

fn main() -> u8 {
  if not builds(program(stopped: "pump.driver")) {
    Console.print("a program that only moves its driver was refused")
    return 1
  }

  if builds(program(stopped: "driver")) {
    Console.print("a program can stop a copy of its driver, and leave the other running")
    return 1
  }

  0
}
