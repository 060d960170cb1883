# Reviews

## 2027-01-08, at f9fd46e

**No bug found.**

### What I tried
All of it was from another project that imports the package, on the simulated board.

- README.md's example, the demo, and the count of instructions (668 a period).
- 1.2 million random steps, over 6,000 timings from the shortest allowed to 65,535 ticks. They had inverting and drifted sensors, bands from none to the widest, the largest expected currents, voltages at the sectors' edges, requests for the zero, skipped calls, stops, restarts and a period number that wraps. A trip or a period's end could come before any hardware operation. The pause always held, no switch moved after a stop or a trip, the limit never tripped falsely, every measured zero was the true one, and no reading was out by more than the drift.
- Where the zero has room, at 11 periods, 14 amplitudes and 96 angles.
- The gaps below.

### Gaps for the owner to decide
Each follows README.md or NOTES.md, but could hurt a user. The worst is first. Unless they say otherwise, they use README.md's timing, sensor and limit, and angle 5,461.

1. **A request for the zero can do nothing, and nothing says so.** The ticket lets any voltage ask. This is NOTES.md's open question, but it reaches further than full voltage.
   - With a true zero of 2,068, amplitude 60,000 asks. The zero stays 2,048, and 2, -0.5 and -1.5 A go on reading as 2.2, -0.5 and -1.7. Only 24% of angles have room at that amplitude, and 4% at full.
   - At 50 kHz (a period of 400, with the same window), no angle has room at zero voltage, though all do from 5,000 to 30,000. So measuring the zero before the pump turns does nothing, and lowering the voltage makes it worse. That's so up to a period of 416, which is nearly seven windows, and up to nearly eight with a short dead time. README.md said "little more than four".
   - The caller can't tell a request that failed from a zero that hasn't drifted. One that keeps asking at 60,000 ran 2,000 periods with no reading and no fault, with 20 A in the middle wire.
2. **One bad sample spoils every reading until the next zero.** With a true zero of 2,048, the converter gives 2,348 once. Then 2, -0.5 and -1.5 A read as -1, -0.5 and 1.5 A, with no fault. The ticket asks for this. Should a zero that's far from the last be refused?
3. **The limit can be blind for as long as the voltage lasts.** Each of these ran on with no fault, and under the board's trip:
   - With a band of 0.2 A, amplitude 65,535 at angle 0, and 1, -0.5 and -0.5 A expected, only wire a was read while c carried 20 A.
   - With that band, a period of 260, zero voltage and 0.01 A expected in each wire, nothing was read while 10 A flowed against a 4 A limit.
   - After measuring a zero of 3,500, wire a's 11 A was clipped, and passed an 8 A limit.
4. **A request from start-up code is lost to a waiting interrupt that doesn't ask.** In the ticket's case 2 (a true zero of 3,500), the driver then fails with an overcurrent while no current flows. With a small drift it would just keep the old zero.
5. **Nothing in the package turns the switches off if the calls stop, or a running driver is replaced.** 400 periods after a replacement, the new driver said `:stopped` and 4.9 A was flowing. After a gap of 2^32 periods (made by setting the counter back), two wires' currents were swapped, and in another run a current's code, 2,248, became the zero. NOTES.md leaves the calls stopping to a watchdog, and the replacement to the caller.
6. **A waiting interrupt can fail a start.** If the period ends between its `read_currents` and its `set_voltage`, that's `:missed_deadline`, which latches. The switches are left off.

### What's called proved
- README.md said that `read_currents` succeeds only if it has seen the latch clear. The code does that, but the claims ask it only of a call that fetches samples. In a scratch copy, I made the calls before the first samples skip the latch, and every proof passed. A test caught it, for the period of the first voltage. The latch would still hold the switches off.
- The claims on true currents take the converter to be exact, which README.md didn't say. With rounding, 11.996 A trips a limit of 11.998 A.

## 2027-01-08, at ee1b0ce

**Two bugs, both in the simulated pump that users import from simulator.stet. None found in the driver.**

### What I tried
The last review fuzzed the driver's calls, so this one looked elsewhere, from other projects that import the package.

- The simulated pump with a free rotor, at periods from 1,000 to 65,535 ticks. I compared it with a model of the same motor and pulses that I wrote apart from it, in C. That found both bugs.
- The demo's ramp to 100 Hz, both ways round, with bands of none, 1 microamp and 0.2 A, with the zero measured as it turned, and then coasting. Every measured zero was the true one, no sample was spoiled, and no reading was over 0.05 A outside what its wire carried in that period.
- 13,280 changes of driver on a running board: a stop at every tick, and a start at once with the same period or another. The pause held, and every reading was right.
- README.md's amplitudes for the zero (20 kHz with a band and without, and 50 kHz) and for both windows, at all 65,536 angles and 480 million voltages in all. They hold, as do its currents for the held rotor.
- The largest and smallest scales, zeros and codes, against the arithmetic. `stet add`, and `stet release --scripts`, which passes.

### Bugs
Both use README.md's example, with its sensor, limit and default `Motor`, and no band. Each period gets the same voltage.

1. **At a low switching frequency, the simulated pump shakes itself into a false overcurrent.** README.md tells users to try their own timing on this board, and a period may be up to 65,535 ticks.
   - **Input:** `Timing(period: 20_000, dead_time: 20, settle_time: 30, sample_time: 10)`, which is 1 kHz, and 30,000 of 325,000 millivolts at angle 5,461.
   - **Right answer:** the rotor turns to 30 degrees and rests, with about 3.7 A in two wires, and there's no fault. That's all that a steady 30 V drives through these windings. My model does so, and never passes 4.4 A. So does the package's own `Motor`, if the caller turns it every tick.
   - **What it did:** the board tripped at 12 A after 47 ms, with the rotor doing 149 radians a second, and the driver failed with `:overcurrent`.
   - At a period of 16,000 there's no fault in the first second, but the rotor swings at 338 radians a second and draws 11.7 A. At 40,000 it trips in 54 ms **at zero voltage**, where my model stays under 0.12 A. It settles at 14,000 and below, or with the rotor jammed.
2. **With README.md's own timing, the simulated pump turns at zero voltage.** That misleads anyone who tries a start from rest on it, such as measuring the zero before the pump turns.
   - **Input:** `set_voltage(0, 0)` in each of 20,000 periods, which is a second.
   - **Right answer:** `board.motor.angle` stays at 0. The three pulses are equally long, and on the same board with the rotor jammed, each wire's mean current is under 0.001 A. The rotor moves less than 0.1 degree in my model, and in the package's own `Motor` if the caller turns it every tick.
   - **What it did:** the rotor turned 144 degrees backwards, at up to 17 radians a second. Left longer, it rests at 150.

### More gaps for the owner to decide
The last review's six still stand. These follow README.md or NOTES.md too, and use README.md's timing and sensor. The worst is first.

1. **A limit beyond the converter's range is accepted, and can miss a current far above it.** The sensor clips at 20.47 A. With a limit of 25 A and the board's trip at 40, 30 A ran in wire a for 2,000 periods, and only c's -15 A was reported. A limit of 20 A trips at the first reading. Should `Driver` refuse such a limit?
2. **Ripple gives readings a steady offset, which grows as the inductance falls.** With a jammed motor of 1 mH at zero voltage, no mean current flows, but the reading settles at 0.18, 0.33 and -0.51 A. At 30 V and angle 0, b and c each carry -1.08 A, and read -0.71 and -1.52. With the default 8 mH it's 0.06 A. Averaging readings won't remove it, and neither will measuring the zero. README.md's advice on a band gives the ripple for the default motor only.
3. **Changing the timing loses the measured zero.** README.md says to stop the driver and make another. With the same `Sensor` and a true zero of 2,068, the new one read 2, -0.5 and -1.5 A as 2.2, -0.5 and -1.7 again. It doesn't say to carry `zero_code()` over.
4. **A band without expected currents can't drive a held rotor at low voltage.** 5 V drives 0.04 A in place of 0.72, and 15 V leaves wire b at zero, as README.md says. Nothing tells the caller.
