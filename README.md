# monoshunt

A driver for a pump's inverter that measures all three motor currents with one sensor in the DC link. It turns a voltage and an angle into timer settings for six switches by space-vector modulation, shifts whole pulses to open two measuring windows, triggers the converter in them, and rebuilds the currents. It can also make up the voltage that the dead time takes, and measure the sensor's zero while the pump runs. Its arithmetic is fixed point. An overcurrent latches everything off.

    stet run demo/main.stet                # draws the pulses, runs a simulated pump up to speed, jams it, and tries a band
    stet add PATH/TO/THIS pump/monoshunt   # in your own project

## Using it

```stet
import pump/monoshunt { Bridge, Driver, Sensor, Timing }
import pump/monoshunt/simulator { Board, Hardware }

fn main() {
  // In ticks of a 20 MHz timer, so this switches at 20 kHz.
  timing = Timing(period: 1000, dead_time: 20, settle_time: 30, sample_time: 10)
  sensor = Sensor { zero_code: 2048, highest_code: 4095, microamps_per_code: 10_000 }
  var board = Board(Hardware { timing, sensor, ticks_per_second: 20e6 })
  var driver = Driver(timing, sensor, limit_microamps: 12_000_000)
  amplitude = driver.amplitude_for(millivolts: 30_000, supply_millivolts: 325_000) else return

  with Bridge = edit board { driver.start() }
  for _ in 0..6 {
    interrupt = board.run_until_interrupt()
    with Bridge = edit board {
      match interrupt {
        :overcurrent => monoshunt.on_overcurrent()
        :period_started => {
          match driver.read_currents() {
            :all_three(i) => Console.print("a {i.a}, b {i.b}, c {i.c} microamps")
            :only_one(wire, microamps) => Console.print("only {wire.name}: {microamps} microamps")
            :unmeasured => Console.print("not measured")
          }

          driver.set_voltage(amplitude, angle: 0)  // A whole turn is 65,536.
        }
      }
    }
  }
}
```

- **Hardware** is the port `Bridge`, whose eight operations are described in monoshunt.stet. simulator.stet provides it, with a pump.
- **The board must have a watchdog** that turns the switches off if the calls stop. Without one, the timer would go on repeating its last voltage. The simulated board has none.
- **One driver** runs each board. It can't be copied, and it must be stopped before it's replaced. To change its timing or its sensor, `stop` it and then make another. That loses a measured zero, unless you [carry it over](#carrying-the-zero-over).
- **Each period,** call `read_currents` and then `set_voltage`. Both have to be done before the period ends. The voltage takes effect in the next period, and its currents are read in the one after.
- **The first voltage** after `start` may be set there too, or at any other moment, as from start-up code with interrupts masked. One period may end during that call. An interrupt that was waiting is then handled as usual, and reads `:unmeasured`. It may have begun late, and if its `set_voltage` ends in the next period, that's a missed period. So if you can, have start-up code discard a waiting period interrupt just before `set_voltage`, and unmask straight after.
- **A reading** has all three currents whenever both windows are open and neither sample is clipped, unless its period sampled the zero. A window is the dead, settling and sample times together. Up to a sixteenth of the period less its dead time, it opens at every voltage, if the driver has no band. A longer one can shut near full voltage, and that period then gives one wire's current.
- **Ripple offsets the readings,** since they're the currents at the two samples and not the period's means. On a jammed motor of 1 mH, the offset is 0.5 A at zero voltage, and with the default 8 mH it's 0.06 A. Neither averaging nor measuring the zero removes it.
- **The current limit** is optional. The board's own trip sees only what the sensor carries, which is never the middle wire's current, so that wire can reach twice the board's trip. With a limit, `read_currents` sets the latch and fails with `:overcurrent` if any current in the reading is larger, in either direction. Exactly the limit is allowed.
- **A clipped sample of a current is an overcurrent too,** for a driver with a limit, since nobody can tell how large that current is. So such a driver trips at the converter's range, if that comes before its limit. With the sensor above, that's at 20.47 A one way and 20.48 A the other. A driver with no limit just leaves the sample out.
- **The limit can't see** the other two wires when a window is shut, any wire when both are or when the zero is sampled, or anything before the next reading. The board's trip is still needed.
- **Faults** are an overcurrent and a missed period. Either turns all six switches off, and calls fail until you call `clear_fault` and then `start`. `on_overcurrent` needs no driver, so its interrupt may cut into any other call.

## Making up the dead time

During each pause, a wire's voltage follows its current and not the switches. At low voltage that takes most of what was asked for: with the simulated rotor held, 30 V drives 2.17 A in place of 4.33. To make it up, give the driver a *band*, the current from which a whole dead time is made up:

```stet
var driver = Driver(timing, sensor, limit_microamps: 12_000_000, band_microamps: 200_000)

// In each period, either correct for the currents that the driver last reported:
driver.set_voltage(amplitude, angle)

// Or for those that your controller expects, in microamps. They count for this voltage alone.
driver.set_voltage(amplitude, angle, expected: monoshunt.Currents { a: 720_000, b: -360_000, c: -360_000 })

is_saturated = driver.was_cut()
```

Before shifting, each pulse is lengthened by the dead time times its wire's current over the band, and by one dead time at most. A current out of the motor shortens it.

- **Choose a band** a little above the ripple and noise in a wire's current, so that a current of that size keeps its direction through a period. Keep it below the currents that you need to control, since a smaller one gets only its share. The simulated pump has about 0.1 A of ripple at low voltage, and 0.2 A suits it. A band can be 1 to 1,000,000,000 microamps.
- **Reported currents** are two periods old and carry ripple, so a small current can stick at zero, or flow at zero voltage. On the held rotor, 5 V drives 0.04 A in place of 0.72, 15 V leaves one wire at zero, and 0 V drives 0.06 A. A wire's current counts as 0 until it's reported, after eight readings in a row without it, and after a stop or a fault.
- **Expected currents** avoid that, so use them to start a pump at low voltage. They may have any size, needn't add up to zero, are never reported, and never trip the limit. A driver with no band ignores them.
- **Near full voltage,** a corrected pulse may not fit between 0 and the span, which is the period less a dead time. It's then cut to that end, and the other wires keep their lengths, so the motor doesn't get quite its voltage. `was_cut` says whether that happened to the latest voltage, and is false unless the driver is running.
- **A correction can shut a window** near full voltage. If the span is under four windows and two dead times, it can shut both even at zero voltage. Such a period reads `:unmeasured`, which isn't a fault, and only the board's trip watches its currents.

## Measuring the zero

The sensor's zero drifts as the board warms up, and 20 codes of drift put a false 0.2 A on two wires. Now and then, ask that a voltage's period measure the zero in place of the currents:

```stet
var wants_zero = true  // Set this again whenever a new zero is due.

// In each period. Not every voltage has room, so keep asking until the answer is yes.
driver.set_voltage(amplitude, angle, measure_zero: wants_zero)
if driver.samples_zero() { wants_zero = false }

// At any time. It's the code that the driver was made with, until a zero has been measured.
zero = driver.zero_code()
```

`samples_zero` says whether the latest voltage's period samples the zero, and is false unless the driver is running. A request that has no room costs no currents.

The sensor carries nothing once the pulses are over, so a period that samples the zero has a single trigger, one sample time before it ends. No switch's edge moves. Its reading, two periods after you ask, is `:unmeasured`, and counts as one of a band's eight. From that reading on, the sample's code is the zero for readings and for the limit.

- **The zero comes from one sample, noise included.** Nothing is averaged, and any code that isn't clipped is believed. A clipped or missing one leaves the zero as it was, and isn't a fault.
- **The limit sees nothing in that period,** so only the board's trip watches its currents. The converter's range also moves with the zero: at a zero of 3,500, the sensor above clips at 5.95 A one way, and a driver with a limit trips there.
- **Near full voltage the zero can't be measured.** Every wire has to be low for the period's last settling and sample times, or the sample would be of a current or of ringing. If one isn't, the voltage is just as if it hadn't asked: its currents are measured and limited as usual, the zero stays, and the request isn't kept for a later voltage. With the timing above, there's room at every angle up to an amplitude of 55,000, or 52,000 with a band, and above that only at some angles. If the answer stays no, lower the voltage that asks.
- **A period of under eight windows can lack room at low voltage too,** where the pulses are shifted furthest. With the window above at 50 kHz, there's none at zero voltage, and there is from an amplitude of 5,000 to 30,000 without a band. Try your own timing on the simulated board.
- **A request goes with its voltage,** which may be the first. A period with no new voltage repeats it. A voltage that's replaced in its own period takes its request with it, so if start-up code asks, have an interrupt that was waiting ask too, even if the answer was yes.
- **A stop or a fault** drops a request that hasn't been read, even after a yes, so ask again when you restart. A zero that has been measured outlasts both.

### Carrying the zero over

**A new driver knows nothing of the zero that the last one measured.** If you make it with the same `Sensor`, the drift comes back into its readings and its limit, with no fault. So to change the timing, give it the old driver's zero, along with your limit and any band:

```stet
with Bridge = edit board { driver.stop() }
slower = Timing(period: 2000, dead_time: 20, settle_time: 30, sample_time: 10)
zeroed = Sensor { ..sensor, zero_code: driver.zero_code() }
driver = Driver(slower, zeroed, limit_microamps: 12_000_000)
with Bridge = edit board { driver.start() }
```

## What's proved

These hold for every timing, voltage, angle, band, expected current and request for the zero. What they assume is listed after them.

- **The pause.** In all settings that the driver loads, a wire's two switches are never on together and have the dead time between them, even from one period into the next.
- **The voltage.** Without a band, the pulses give the requested amplitude and angle between any two wires, to within 1.25 ticks of a sine wave. That's before the dead time takes its share.
- **The voltage with a band** is just as close with the dead time included, if no pulse is cut. Each current that's corrected for has to be at least the band in size, and the wire's true current has to flow that way through the whole period.
- **Millivolts.** `amplitude_for` rounds down by one step in 65,536 at most, and returns none only if the supply is 0 or can't deliver the voltage.
- **The correction.** Each pulse is corrected and cut as described above, for the expected currents or else the last reported ones, and `was_cut` is true just when one was cut. Whatever the currents, no pulse's length changes by more than a dead time.
- **Shifting** keeps each pulse's length exactly.
- **Windows.** The converter is triggered only where no switch moves, from a settling time before the sample until it ends. The currents get both samples, one window apart, whenever the middle pulse is at least a window long, and at least a window shorter than the span. With a band, the longest pulse also has to be at least two windows long, and the shortest at least two shorter than the span.
- **Readings.** A reported current is that wire's true one, in the period that has just ended. It comes only from samples that were triggered and weren't clipped, in a period when the switches were never held off. From the period after that of the first voltage, every such sample of a current is reported, unless the call fails.
- **Asking for the zero** moves no edge in that period, with a band or without. The zero is sampled if every wire is low for the period's last settling and sample times. That period's reading is unmeasured, and never trips the limit. Otherwise the voltage is planned just as if it hadn't asked, and so costs no currents. `samples_zero` says which it was. Which voltages leave that room is only tested.
- **The zero** becomes that sample's code, unless it's clipped or missing. That's the board's true zero, whatever the currents. Nothing else changes the zero, and the sensor's scale and highest code never change. A stop or a fault drops a request and keeps the zero.
- **The latch.** Once it's set, the switches stay off until `clear_fault` and then `start`. `start`, `clear_fault`, `read_currents` and `set_voltage` succeed only if they've seen it clear. For `read_currents`, that's proved only from the second period after that of the first voltage, when currents begin to arrive.
- **Faults.** A call that sees the latch set, or finds the timer in the wrong period, disables the switches and leaves the driver in a fault. `start`, `read_currents` and `set_voltage` then fail with that `Problem`, until `clear_fault` ends it.
- **The limit.** A driver with a limit never returns a current above it. From the second period after that of the first voltage, when currents begin to arrive, it never runs on after a reading in which a current's sample was clipped. Nor does it after a reading that sampled a wire whose true current was over the limit, or that had both samples while any wire's was. It sets the latch and faults instead, and does so only if a wire's true current was over the limit, or a sampled one had reached an end of the converter's range. It doesn't catch a current that isn't sampled: see "The limit can't see", above.
- **A healthy driver keeps running.** Once it's started, `read_currents` and `set_voltage` fail, or disable the switches, only for the latch, the limit or the wrong period. The wrong period may be too early as well as too late, as NOTES.md describes.
- **Starting.** The first voltage may be set at any moment, with a period ending during the call, an interrupt waiting, or both. Only an overcurrent then stops the driver, if each interrupt is done before its period ends. That includes the one that was waiting, which may have little time left.
- **The work.** The driver's calls can't panic, overflow or hang, and each makes six hardware operations at most. They allocate nothing of their own, which the compiler checks on the `Bridge` in test/firmware.

The proofs assume:

- **That the board does what `Bridge` describes.** The rules that span several calls are proved on a model of it (model.stet). There the calls come in any order, and before each hardware operation the latch may be set and any number of periods may end. Nothing proves that a real board, or simulator.stet, behaves as the model does. Apart from the limit, noticing an overcurrent is the board's job.
- **Ideal parts.** The switches and their diodes are ideal, and the sensor settles in the time that you gave. The converter has no noise or rounding, and clips only at the ends of its range. On a real board, readings, the zero and the limit all carry its errors.
- **A right zero and steady currents,** wherever a rule says "true current". The driver's zero and scale are the board's, and the currents hold still between a period's two samples.
- **One driver, whose calls don't stop.** While it runs, it gets a `read_currents` or a `set_voltage` at least once in 2^32 periods, which is 59 hours at 20 kHz. The watchdog has to cover a longer gap.
- **The standard library's sine,** rounded to 30 bits. Each build compares the driver's tables with it at all 65,536 angles, and the proof goes on from there.

## What's only tested

- The time. No proof counts steps. In its place, test/longest_path.stet finds no loop and no call in the driver's x86-64 machine code, and counts the longest path, which covers every input: about 700 instructions for a period's six calls, of the 800 that they may have, apart from the hardware's own time. It's skipped on other processors, or without objdump.
- test/budget.stet times every angle by itself, at 16 amplitudes, without asking for the zero. In an optimized build on a shared machine, a period takes 60 to 130 ns without a band and 130 to 200 ns with one, of the 50,000 ns at 20 kHz. Nothing has run on real hardware. Stet has no microcontroller target yet, so the time has to be measured again on the real processor.
- Without a band, windows of a sixteenth open at every angle, and where one stays shut, no other shift would have opened two (by trying every shift, for short periods).
- The amplitudes up to which the zero has room, at 20 kHz.
- `read_currents` notices the latch in the period of the first voltage.
- When a correction leaves one window open, that one is sampled.
- The currents that a band drives through the simulated motor, and that its diodes give the voltage that the proof counts.
- The simulated pump stays still at zero voltage, and comes to rest at a steady voltage's angle with the currents that Ohm's law gives, at periods from 260 to 65,535 ticks of a 20 MHz timer.
- The simulated board raises its interrupt whenever its sensor has carried too much, in either direction.
- The whole driver, on a simulated board that rings and checks every tick: readings while the voltage jumps about and while the motor turns, and an overcurrent or the end of the period cutting in before each hardware operation.

## What's checked at run time

- A missed period is a fault, on any processor. The driver notices it at its next `read_currents` or `set_voltage`.
- A `Sensor` panics where it's made, unless its zero is inside its range and its scale isn't 0.
- A current limit panics where it's given, unless it's positive. For a number from outside, `CurrentLimit.of` tests that.
- A band panics in the same way, unless it's 1 to 1,000,000,000 microamps. `Band.of` tests that.
