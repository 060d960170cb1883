# monoshunt

monoshunt drives a three-wire pump motor, and measures the current in all three wires with only one sensor. You give it a voltage and an angle. It gives the timer its settings for the six switches, and tells you the currents. If there's too much current, it turns everything off.

It's a Stet package, and comes with a simulated board and pump. Nothing has run on real hardware.

## Try it

To watch the simulated pump speed up and jam, run `stet run demo/main.stet` in this folder.

To use the package, run `stet add PATH/TO/THIS pump/monoshunt` in your own project, and put this in src/main.stet. It gives the pump 30 V for six periods.

```stet
import pump/monoshunt { Bridge, Driver, Sensor, Timing }
import pump/monoshunt/simulator { Board, Hardware }

fn main() {
  // Times are in ticks of a 20 MHz timer, so this switches 20,000 times a second.
  timing = Timing(period: 1000, dead_time: 20, settle_time: 30, sample_time: 10)
  sensor = Sensor { zero_code: 2048, highest_code: 4095, microamps_per_code: 10_000 }
  var board = Board(Hardware { timing, sensor, ticks_per_second: 20e6 })
  var driver = Driver(timing, sensor, limit_microamps: 12_000_000)
  amplitude = driver.amplitude_for(millivolts: 30_000, supply_millivolts: 325_000) else return

  with Bridge = edit board { driver.start() }
  for _ in 0..6 {
    interrupt = board.run_until_interrupt()
    with Bridge = edit board {
      match interrupt {
        :overcurrent => monoshunt.on_overcurrent()
        :period_started => {
          match driver.read_currents() {
            :all_three(i) => Console.print("a {i.a}, b {i.b}, c {i.c} microamps")
            :only_one(wire, microamps) => Console.print("only {wire.name}: {microamps} microamps")
            :unmeasured => Console.print("not measured")
          }

          driver.set_voltage(amplitude, angle: 0)  // A whole turn is 65,536.
        }
      }
    }
  }
}
```

`stet run src/main.stet` prints this. A voltage takes effect in the period after it's set, and its currents are read in the one after that.

```text
not measured
not measured
a 50000, b 60000, c -110000 microamps
a 110000, b 20000, c -130000 microamps
a 160000, b -10000, c -150000 microamps
a 210000, b -40000, c -170000 microamps
```

## How it works

Each wire has two switches, which connect it to the high side of the supply or to the low side. In each *period* of the timer, every wire goes high for one *pulse*, and the three pulses' lengths make the voltage. The method that picks those lengths is called space-vector modulation.

A wire's two switches must never be on together, so both are off for a pause, the *dead time*, at each change. The *span* is the part of a period that a pulse may take, which is all but one dead time.

The sensor carries the currents of the wires that are high, and a converter samples it to give a number, or *code*. One sample with one wire high and another with two are enough to work out all three currents. Each needs a *window*, which is a stretch long enough for a dead time, for the sensor to settle and for the sample. If the pulses rise too close together for that, the driver shifts them apart, and keeps their lengths.

The *latch* is a part of the board that holds all six switches off, from when it's set until it's cleared. An overcurrent sets it.

## Running a board

Your board provides the port `Bridge`, whose eight operations are described in monoshunt.stet.

- **Call `read_currents` and then `set_voltage` in each period,** and finish both before it ends.
- **The board must have a watchdog** that turns the switches off if the calls stop, or the timer would go on repeating its last voltage. The simulated board has none.
- **Each board has one driver,** which can't be copied. To change its timing or its sensor, `stop` it first and then make another. That loses a measured zero, unless you [carry it over](#carrying-the-zero-over).
- **A fault** is an overcurrent or a missed period. Either turns all six switches off, and calls fail until you call `clear_fault` and then `start`. `on_overcurrent` needs no driver, so its interrupt may cut into any other call.
- **The first voltage** may be set at any moment after `start`, as from start-up code with interrupts masked. An interrupt that was waiting then reads `:unmeasured`. It may have begun late, and if its `set_voltage` ends in the next period, that's a missed period. So if you can, discard a waiting period interrupt just before the first voltage, and unmask straight after.

### Readings

A reading has all three currents if both windows were open and neither sample was *clipped*, which means that its code was at an end of the converter's range.

- **A long window can shut near full voltage,** and that period gives only one wire's current. Without a [band](#making-up-the-dead-time), a window of up to a sixteenth of the span is always open.
- **Ripple offsets the readings,** since they're the currents at the two samples and not the period's means. At zero voltage the offset is 0.5 A on a jammed motor of 1 mH, and 0.06 A with the default 8 mH. Neither averaging nor measuring the zero removes it.

### The current limit

The board's own overcurrent trip only sees what the sensor carries, which is never the current of the wire with the middle pulse. That wire can reach twice the board's trip. So you may give the driver a limit too. `read_currents` then sets the latch and fails with `:overcurrent` if any current is larger, in either direction. Exactly the limit is allowed.

- **With a limit, a clipped sample of a current is an overcurrent,** since it could be of any size. The example's sensor clips at 20.47 A one way and 20.48 A the other, however high the limit is. A driver with no limit just leaves the sample out.
- **The board's trip is still needed.** The limit can't see the other two wires when a window is shut, any wire when both are shut or the zero is sampled, or anything before the next reading.

## Making up the dead time

During each pause, a wire's voltage follows its current and not the switches. That takes much of a low voltage: with the simulated rotor held, 30 V drives 2.17 A in place of 4.33. To make it up, give the driver a *band*, the current from which a whole dead time is made up.

```stet
var driver = Driver(timing, sensor, limit_microamps: 12_000_000, band_microamps: 200_000)

// In each period, either correct for the currents that the driver last reported,
driver.set_voltage(amplitude, angle)

// or for those that your controller expects with this one voltage, in microamps.
driver.set_voltage(amplitude, angle, expected: monoshunt.Currents { a: 720_000, b: -360_000, c: -360_000 })
```

Each pulse is then lengthened by the dead time times its wire's current over the band, and by one dead time at most. A current out of the motor shortens it.

- **Choose a band** a little above the ripple and noise in a wire's current, and below the currents that you need to control. The simulated pump has about 0.1 A of ripple at low voltage, and 0.2 A suits it.
- **Reported currents are two periods old and carry ripple,** so a small current can stick at zero, or flow at zero voltage. On the held rotor, 5 V drives 0.04 A in place of 0.72, 15 V leaves one wire at zero, and 0 V drives 0.06 A. A wire's current counts as 0 until it's reported, after eight readings in a row without it, and after a stop or a fault.
- **Expected currents avoid that,** so use them to start at low voltage. They may have any size, needn't add up to zero, are never reported, and never trip the limit. A driver with no band ignores them.
- **Near full voltage a corrected pulse may be cut** to 0 or to the span. The other wires keep their lengths, so the motor doesn't get quite its voltage. `was_cut` says whether that happened to a running driver's latest voltage.
- **A correction can shut a window** near full voltage. If the span is under four windows and two dead times, it can shut both even at zero voltage. Such a period reads `:unmeasured`, which isn't a fault, and only the board's trip watches its currents.

## Measuring the zero

The sensor's *zero* is the code that it gives for no current. It drifts as the board warms up, and 20 codes of drift put a false 0.2 A on two wires. So now and then, ask that a voltage's period measure the zero in place of the currents.

```stet
var wants_zero = true  // Set this again whenever a new zero is due.

// In each period. Not every voltage has room, so keep asking until the answer is yes.
driver.set_voltage(amplitude, angle, measure_zero: wants_zero)
if driver.samples_zero() { wants_zero = false }
```

A voltage has *room* if every wire is low for the period's last settling and sample times, when the one sample is taken. Two periods after you ask, the reading is `:unmeasured`, and counts as one of a band's eight. From then on, readings and the limit go by the new zero, which `zero_code` returns. A voltage with no room is just as if it hadn't asked, and its request isn't kept.

- **The zero comes from one sample, noise included.** Any code that isn't clipped is believed. A clipped or missing one leaves the zero as it was, and isn't a fault.
- **Only the board's trip watches that period's currents.**
- **The converter's range moves with the zero.** At a zero of 3,500, the example's sensor clips at 5.95 A one way, and a driver with a limit trips there.
- **There may be no room near full voltage.** With the example's timing, every angle has room up to an amplitude of 55,000, or 52,000 with a band. If the answer stays no, lower the voltage that asks.
- **A period of under eight windows can lack room at low voltage too.** With the example's window at 50 kHz, there's none at zero voltage, and there is from an amplitude of 5,000 to 30,000 without a band. Try your own timing on the simulated board.
- **A request goes with its voltage,** even the first. A period with no new voltage repeats it, and a voltage that's replaced in its own period loses it. So if start-up code asks, have an interrupt that was waiting ask too, even after a yes.
- **A stop or a fault drops a request that hasn't been read,** even after a yes, so ask again when you restart. A zero that has been measured outlasts both.

### Carrying the zero over

**A new driver knows nothing of the zero that the last one measured.** If you make it with the same `Sensor`, the drift comes back into its readings and its limit, with no fault. So give it the old driver's zero, along with your limit and any band.

```stet
with Bridge = edit board { driver.stop() }
slower = Timing(period: 2000, dead_time: 20, settle_time: 30, sample_time: 10)
zeroed = Sensor { ..sensor, zero_code: driver.zero_code() }
driver = Driver(slower, zeroed, limit_microamps: 12_000_000)
with Bridge = edit board { driver.start() }
```

## What's proved

`stet prove` shows that these hold for every input, under the assumptions that follow them. Currents begin to arrive in the second period after that of the first voltage.

- **The pause.** A wire's two switches are never on together, and have the dead time between them, even from one period into the next.
- **The voltage.** Without a band, the pulses give the requested voltage between any two wires to within 1.25 ticks, before the dead time takes its share.
- **The voltage with a band** is as close with the dead time included, if no pulse is cut. Each current that's corrected for has to be at least the band, and really flow that way through the whole period.
- **Millivolts.** `amplitude_for` rounds down by one step in 65,536 at most, and returns none only if the supply is 0 or can't deliver the voltage.
- **The pulses.** Shifting keeps each length exactly. A band corrects and cuts them as described above, and changes none by more than a dead time. `was_cut` is true just when one was cut.
- **The windows.** No switch moves from a settling time before a sample until it ends. The currents get both samples, one window apart, at all the pulse lengths that NOTES.md gives.
- **Readings.** A reported current is that wire's true one, in the period that has just ended. It comes only from samples that were triggered and weren't clipped, in a period when the switches were never held off. Once currents arrive, every such sample of a current is reported, unless the call fails.
- **Asking for the zero** moves no switch's edge. If there's room, the zero is sampled, and that reading is unmeasured and never trips the limit. Otherwise the request changes nothing. `samples_zero` says which it was.
- **The zero** becomes that sample's code, which is the board's true zero, unless it's clipped or missing. Nothing else changes the sensor. A stop or a fault drops a request and keeps the zero.
- **The latch.** Once it's set, the switches stay off until `clear_fault` and then `start`. Those two and `set_voltage` succeed only if they've seen it clear, and so does `read_currents` once currents arrive.
- **Faults.** A call that sees the latch set, or finds the timer in the wrong period, disables the switches. `start`, `read_currents` and `set_voltage` then fail with that `Problem` until `clear_fault` ends it.
- **The limit.** A driver never returns a current above its limit. Once currents arrive, it never runs on if a current's sample was clipped, or a sampled wire's true current was over the limit. Two samples cover all three wires. It sets the latch only if a true current was over the limit, or a sampled one had reached an end of the converter's range. It doesn't catch a current that isn't sampled.
- **A healthy driver keeps running.** Once it's started, `read_currents` and `set_voltage` fail, or disable the switches, only for the latch, the limit or the wrong period, which may be too early as well as too late (see NOTES.md).
- **Starting.** The first voltage may be set at any moment, and one period may end during the call. Only an overcurrent then stops the driver, if each interrupt is done before its period ends, even one that was waiting.
- **The work.** The driver's calls can't panic, overflow or hang, and each makes six hardware operations at most. They allocate nothing of their own, which the compiler checks on the `Bridge` in test/firmware.

### What the proofs assume

- **The board does what `Bridge` describes.** The rules that span several calls are proved on a model of it, in model.stet. There the calls come in any order, and before each hardware operation the latch may be set and any number of periods may end. Nothing proves that a real board, or the simulated one, behaves as the model does. Apart from the limit, noticing an overcurrent is the board's job.
- **The parts are ideal.** That includes the switches and their diodes. The sensor settles in the time that you gave, and the converter has no noise or rounding, and clips only at the ends of its range. On a real board, readings, the zero and the limit all carry its errors.
- **The zero is right and the currents are steady,** wherever a rule speaks of a true current. That is, the driver's zero and scale are the board's, and the currents hold still between a period's two samples.
- **There's one driver, and its calls don't stop.** While it runs, it gets a `read_currents` or a `set_voltage` at least once in 2^32 periods, which is 59 hours at 20 kHz. The watchdog has to cover a longer gap.
- **The standard library's sine is right,** rounded to 30 bits. Each build compares the driver's tables with it at all 65,536 angles.

## What's only tested

`stet test --scripts` runs these.

- **The time.** A period may make six calls: `amplitude_for`, `read_currents`, `set_voltage`, `was_cut`, `samples_zero` and `zero_code`. With one `on_overcurrent`, they take 673 instructions at most, of the 800 that they may have, apart from the hardware's own time. test/longest_path.stet counts that on the longest path through their x86-64 code, which has no loop and no call. It's skipped on other processors, or without objdump.
- **The speed.** test/budget.stet times every angle at 16 amplitudes, without asking for the zero. Optimized, on a shared machine, a period takes 60 to 130 ns without a band and 120 to 200 ns with one, of the 50,000 ns at 20 kHz. Stet has no microcontroller target yet, so measure the time again on your own processor.
- **Which voltages open the windows.** Without a band, windows of a sixteenth open at every angle, and where one stays shut, no other shift would have opened two (tried for short periods). When a correction leaves one window open, that one is sampled.
- **Which voltages leave room for the zero,** at 20 kHz.
- **That `read_currents` notices the latch** in the period of the first voltage.
- **The simulator.** Its board raises the interrupt whenever the sensor has carried too much, in either direction. Its pump stays still at zero voltage, and comes to rest at a steady voltage's angle with the currents that Ohm's law gives, at periods from 260 to 65,535 ticks. A band drives the currents given above, and the diodes give the voltage that the proof counts.
- **The whole driver,** on that board, which rings and checks every tick. The voltage jumps about, the motor turns, and an overcurrent or the period's end cuts in before each hardware operation.

## What's checked at run time

- A missed period is a fault, on any processor. The driver notices it at its next `read_currents` or `set_voltage`.
- A `Sensor` panics where it's made, unless its zero is inside its range and its scale isn't 0.
- A limit panics where it's given unless it's positive, and a band does unless it's 1 to 1,000,000,000 microamps. For a number from outside, `CurrentLimit.of` and `Band.of` test that.
