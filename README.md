# monoshunt

A driver for a pump's inverter that measures all three motor currents with one sensor in the DC link. It turns a voltage and an angle into timer settings for six switches by space-vector modulation, shifts whole pulses to open two measuring windows, triggers the converter in them, and rebuilds the currents. Its arithmetic is fixed point. An overcurrent latches everything off.

    stet run demo/main.stet                # draws the pulses, runs a simulated pump up to speed, and jams it
    stet add PATH/TO/THIS pump/monoshunt   # in your own project

## Using it

```stet
import pump/monoshunt { Bridge, Driver, Sensor, Timing }
import pump/monoshunt/simulator { Board, Hardware }

fn main() {
  // In ticks of a 20 MHz timer, so this switches at 20 kHz.
  timing = Timing(period: 1000, dead_time: 20, settle_time: 30, sample_time: 10)
  sensor = Sensor { zero_code: 2048, highest_code: 4095, microamps_per_code: 10_000 }
  var board = Board(Hardware { timing, sensor, ticks_per_second: 20e6 })
  var driver = Driver(timing, sensor)
  amplitude = driver.amplitude_for(millivolts: 30_000, supply_millivolts: 325_000) else return

  with Bridge = edit board { driver.start() }
  for _ in 0..6 {
    interrupt = board.run_until_interrupt()
    with Bridge = edit board {
      match interrupt {
        :overcurrent => monoshunt.on_overcurrent()
        :period_started => {
          match driver.read_currents() {
            :all_three(i) => Console.print("a {i.a}, b {i.b}, c {i.c} microamps")
            :only_one(wire, microamps) => Console.print("only {wire.name}: {microamps} microamps")
            :unmeasured => Console.print("not measured")
          }

          driver.set_voltage(amplitude, angle: 0)  // A whole turn is 65,536.
        }
      }
    }
  }
}
```

- **Hardware** is the port `Bridge`, whose eight operations are described in monoshunt.stet. simulator.stet provides it, with a pump.
- **Each period,** call `read_currents` and then `set_voltage`. The voltage takes effect in the next period, and its currents are read in the one after.
- **A reading** has all three currents whenever both windows are open and neither sample is clipped. A window is the dead, settling and sample times together. Up to a sixteenth of the period less its dead time, it opens at every voltage. A longer one can shut near full voltage, and that period then gives one wire's current.
- **Faults** are an overcurrent and a missed period. Either turns all six switches off, and calls fail until you call `clear_fault` and then `start`. `on_overcurrent` needs no driver, so its interrupt may cut into any other call.

## What's proved

These hold for every timing, voltage and angle, on hardware that does what `Bridge` describes.

- In all settings that the driver loads, a wire's two switches are never on together and have the dead time between them, even from one period into the next.
- Each wire's pulse has exactly as many ticks after shifting as the modulation gave it.
- The converter is triggered only where no switch moves from a settling time before the sample until it ends. It's triggered in both windows unless the middle pulse, or the time left around it, is shorter than a window.
- A current is reported only from samples that had a trigger and weren't clipped, with the right wire and sign for their plan, and only if the latch was clear and the period was the expected one. That the driver remembers the right plan for each period is only tested.
- Once a call has seen the latch set, the driver is in a fault and has disabled the switches. No call but `clear_fault` ends a fault, clears the latch or enables the switches during one. After that, only `start` can lead to enabling them.
- The driver's calls can't panic, overflow or hang. Planning a period and rebuilding its currents allocate nothing.

## What's only tested

- The voltage between any two wires is within 1.5 ticks of a true sine wave's, before the dead time's effect. Converting millivolts to an amplitude is tested by examples.
- Windows of a sixteenth open at every angle, and where one stays shut, no other shift would have opened two (by trying every shift, for short periods).
- The whole driver, on a simulated board that rings and checks every tick: readings while the voltage jumps about, and an overcurrent or the end of the period cutting in before each hardware operation.
- The time. One period's work has no loops, and takes about 20 ns in an optimized x86-64 build, of the 50,000 ns in a period at 20 kHz (test/budget.stet). It hasn't run on real hardware. On any processor, a missed period is caught at run time.

A `Sensor` is checked at run time where it's made, and panics unless its zero is inside its range and its scale isn't 0.
