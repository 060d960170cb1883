# Reviews

## 2027-01-08, at f9fd46e

**No bug found.**

### What I tried
All of it was from another project that imports the package, on the simulated board.

- README.md's example, the demo, and the count of instructions (668 a period).
- 1.2 million random steps, over 6,000 timings from the shortest allowed to 65,535 ticks. They had inverting and drifted sensors, bands from none to the widest, the largest expected currents, voltages at the sectors' edges, requests for the zero, skipped calls, stops, restarts and a period number that wraps. A trip or a period's end could come before any hardware operation. The pause always held, no switch moved after a stop or a trip, the limit never tripped falsely, every measured zero was the true one, and no reading was out by more than the drift.
- Where the zero has room, at 11 periods, 14 amplitudes and 96 angles.
- The gaps below.

### Gaps for the owner to decide
Each follows README.md or NOTES.md, but could hurt a user. The worst is first. Unless they say otherwise, they use README.md's timing, sensor and limit, and angle 5,461.

1. **A request for the zero can do nothing, and nothing says so.** The ticket lets any voltage ask. This is NOTES.md's open question, but it reaches further than full voltage.
   - With a true zero of 2,068, amplitude 60,000 asks. The zero stays 2,048, and 2, -0.5 and -1.5 A go on reading as 2.2, -0.5 and -1.7. Only 24% of angles have room at that amplitude, and 4% at full.
   - At 50 kHz (a period of 400, with the same window), no angle has room at zero voltage, though all do from 5,000 to 30,000. So measuring the zero before the pump turns does nothing, and lowering the voltage makes it worse. That's so up to a period of 416, which is nearly seven windows, and up to nearly eight with a short dead time. README.md said "little more than four".
   - The caller can't tell a request that failed from a zero that hasn't drifted. One that keeps asking at 60,000 ran 2,000 periods with no reading and no fault, with 20 A in the middle wire.
2. **One bad sample spoils every reading until the next zero.** With a true zero of 2,048, the converter gives 2,348 once. Then 2, -0.5 and -1.5 A read as -1, -0.5 and 1.5 A, with no fault. The ticket asks for this. Should a zero that's far from the last be refused?
3. **The limit can be blind for as long as the voltage lasts.** Each of these ran on with no fault, and under the board's trip:
   - With a band of 0.2 A, amplitude 65,535 at angle 0, and 1, -0.5 and -0.5 A expected, only wire a was read while c carried 20 A.
   - With that band, a period of 260, zero voltage and 0.01 A expected in each wire, nothing was read while 10 A flowed against a 4 A limit.
   - After measuring a zero of 3,500, wire a's 11 A was clipped, and passed an 8 A limit.
4. **A request from start-up code is lost to a waiting interrupt that doesn't ask.** In the ticket's case 2 (a true zero of 3,500), the driver then fails with an overcurrent while no current flows. With a small drift it would just keep the old zero.
5. **Nothing in the package turns the switches off if the calls stop, or a running driver is replaced.** 400 periods after a replacement, the new driver said `:stopped` and 4.9 A was flowing. After a gap of 2^32 periods (made by setting the counter back), two wires' currents were swapped, and in another run a current's code, 2,248, became the zero. NOTES.md leaves the calls stopping to a watchdog, and the replacement to the caller.
6. **A waiting interrupt can fail a start.** If the period ends between its `read_currents` and its `set_voltage`, that's `:missed_deadline`, which latches. The switches are left off.

### What's called proved
- README.md said that `read_currents` succeeds only if it has seen the latch clear. The code does that, but the claims ask it only of a call that fetches samples. In a scratch copy, I made the calls before the first samples skip the latch, and every proof passed. A test caught it, for the period of the first voltage. The latch would still hold the switches off.
- The claims on true currents take the converter to be exact, which README.md didn't say. With rounding, 11.996 A trips a limit of 11.998 A.
