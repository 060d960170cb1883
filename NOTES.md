# Notes

## Open questions
- **Should the driver trip on a wire's current too?** Only the board's interrupt trips it, and the sensor never carries the current of the wire with the middle pulse. While the angle stays in one sector, that wire can reach twice the limit: a simulated board that trips at 12 A runs on with -11.5, 23 and -11.5 A. The reading shows it, so a caller can call `on_overcurrent`. The alternative is a limit that `read_currents` checks.
- **Should the dead time be compensated for?** SPEC.md asks only that shifting leave the voltage alone, so it isn't. That matters at low voltage. With README.md's timing and a jammed motor, 30 V gives 2.2 A in place of 4.3, and 10 V gives almost none. The alternative is to lengthen or shorten each pulse by the sign of its wire's current.
- **Does the board have a watchdog?** If the calls stop, the timer repeats its last voltage until something stops it. If they come back after exactly 2^32 periods (59 hours at 20 kHz), the gap goes unnoticed, and one reading can have its wires swapped. A watchdog rules out both, and a 64-bit period number just the second.
- **Must a driver be replaced while the motor runs?** A new one takes the switches to be off. If the old one wasn't stopped, the new one says `:stopped` while the timer repeats the old voltage. The alternative is for `Driver.new` to disable them, so that it would need the `Bridge`.
- **May the first voltage be set outside the period's interrupt?** Here that can fault with `:missed_deadline` though no switch has moved, if the period ends during the call or its interrupt is still waiting. The alternative is to stay `:starting`, and try again in the next period.
- **Which hardware?** SPEC.md names none. The driver is written for a 16-bit timer with its own edges for each of the six switches, a sensor in the DC link, and a latch that holds the switches off.
- **How long is a period, and on which processor?** SPEC.md doesn't say, so the timing is the caller's. The examples switch at 20 kHz. Stet has no microcontroller target yet, so the time that the calculation takes has to be measured again on the real processor.
- **What gives way when both windows can't be opened?** Near full voltage a pulse can be too short, or too long, for any shift to help. The voltage wins: it's delivered unchanged, and that period reports one wire's current and not three.
- **Should a missed period stop the motor?** SPEC.md says only that the calculation must fit. Here it's a fault that latches like an overcurrent, since the timer would be repeating an old voltage.

## Rules that must always hold
1. The two switches on one wire are never on together, and always have the required pause between them, even from one period into the next.
2. Shifting a pulse keeps its length in timer ticks exactly.
3. The pulses give the voltage and the angle that were asked for, before the pauses are cut out of them.
4. A sample from too short a window is never reported as measured, and no sample is credited to the wrong wire.
5. After an overcurrent everything is off, and stays off until the fault is cleared and the driver is started again.
6. The calculation fits within every switching period.
7. A started driver keeps running until it's stopped, or there's an overcurrent, or a call comes in the wrong period.

## Other rules
- A timing is refused if its dead time or sample time is 0, its period is over 65,535 ticks, or four windows and a dead time don't fit in its period. Without those four, the currents couldn't be measured at zero voltage.
- Pulses stay centered unless moving them opens both windows.
- Every pulse ends a dead time before its period does. So full amplitude is the supply's voltage less that share of it, and `amplitude_for` returns none for anything higher. It rounds down.
- A pulse's length is counted before the pause is cut out of it. Each switch turns on a dead time late, and a pulse no longer than that leaves its high switch off. The voltage that this costs isn't compensated for.
- Currents are as they were at the samples, switching ripple included, and not the period's mean. The two samples are a window apart, and the third current is worked out from them.
- A code at either end of the converter's range counts as clipped, and isn't reported.
- After a start, the switches move from the period after the first `set_voltage`, and the first two readings are `:unmeasured`.
- A period with no `set_voltage` repeats the last voltage. Once the driver is running, a second `read_currents` in one period is a fault, even if it runs on into the next. So is one that follows the first `set_voltage` in the same period.
- The driver notices a missed period at its next `read_currents` or `set_voltage`, and in no other call.
- `clear_fault` always leaves the switches off, and fails while the current is still too high. `stop` doesn't clear a fault.
- A fault keeps its first cause. An overcurrent that comes after a missed period was reported still sets the latch, but calls go on failing with `:missed_deadline`, and one `clear_fault` clears both.
- On the simulated board, an interrupt waits until `run_until_interrupt` returns it. Setting the latch also answers an overcurrent.
