# Notes

## Open questions
- **Which hardware?** SPEC.md names none. The driver is written for a 16-bit timer with its own edges for each of the six switches, a sensor in the DC link, and a latch that holds the switches off.
- **How long is a period, and on which processor?** SPEC.md doesn't say, so the timing is the caller's. The examples switch at 20 kHz. Stet has no microcontroller target yet, so the time that the calculation takes has to be measured again on the real processor.
- **What gives way when both windows can't be opened?** Near full voltage a pulse can be too short, or too long, for any shift to help. The voltage wins: it's delivered unchanged, and that period reports one wire's current and not three.
- **Should a missed period stop the motor?** SPEC.md says only that the calculation must fit. Here it's a fault that latches like an overcurrent, since the timer would be repeating an old voltage.

## Rules that must always hold
1. The two switches on one wire are never on together, and always have the required pause between them, even from one period into the next.
2. Shifting a pulse keeps its length in timer ticks exactly.
3. The pulses give the voltage and the angle that were asked for, before the pauses are cut out of them.
4. A sample from too short a window is never reported as measured, and no sample is credited to the wrong wire.
5. After an overcurrent everything is off, and stays off until the fault is cleared and the driver is started again.
6. The calculation fits within every switching period.
7. A started driver keeps running until it's stopped, or there's an overcurrent, or a call comes in the wrong period.

## Other rules
- A timing is refused if its dead time or sample time is 0, its period is over 65,535 ticks, or four windows and a dead time don't fit in its period. Without those four, the currents couldn't be measured at zero voltage.
- Pulses stay centered unless moving them opens both windows.
- Every pulse ends a dead time before its period does. So full amplitude is the supply's voltage less that share of it, and `amplitude_for` returns none for anything higher. It rounds down.
- A pulse's length is counted before the pause is cut out of it. Each switch turns on a dead time late, and a pulse no longer than that leaves its high switch off. The voltage that this costs isn't compensated for.
- Currents are as they were at the samples, switching ripple included, and not the period's mean. The two samples are a window apart, and the third current is worked out from them.
- A code at either end of the converter's range counts as clipped, and isn't reported.
- After a start, the switches move from the period after the first `set_voltage`, and the first two readings are `:unmeasured`.
- A period with no `set_voltage` repeats the last voltage. Once the driver is running, a second `read_currents` in one period is a fault, even if it runs on into the next. So is one that follows the first `set_voltage` in the same period.
- The driver notices a missed period at its next `read_currents` or `set_voltage`, and in no other call.
- `clear_fault` always leaves the switches off, and fails while the current is still too high. `stop` doesn't clear a fault.
- A fault keeps its first cause. An overcurrent that comes after a missed period was reported still sets the latch, but calls go on failing with `:missed_deadline`, and one `clear_fault` clears both.
- On the simulated board, an interrupt waits until `run_until_interrupt` returns it. Setting the latch also answers an overcurrent.
