# Notes

## Open questions
- **May the interrupt that was waiting at start-up run into the next period?** It can begin just before its period ends. If that ends before its `set_voltage` does, the voltage is late, and that's `:missed_deadline`, since only the first one may cross into a new period. A real handler takes time, so this can still stop a start, unless the caller does as README.md says. The alternative is to allow one late `set_voltage` before the first reading that's due, at the cost of one more `:unmeasured`.

## Rules that must always hold
1. The two switches on one wire are never on together, and always have the required pause between them, even from one period into the next.
2. Shifting a pulse keeps its length in timer ticks exactly.
3. The pulses give the voltage and the angle that were asked for, before the pauses are cut out of them.
4. A sample from too short a window is never reported as measured, and no reading is ever of the wrong period or the wrong wire.
5. After an overcurrent everything is off, and stays off until the fault is cleared and the driver is started again.
6. The calculation fits within every switching period.
7. Whenever its first voltage was set, a driver that's served in each period's interrupt keeps running until it's stopped, there's an overcurrent, or a period is really missed.
8. A driver with a limit never returns a current above it. It latches everything off instead, until the fault is cleared and it's started again.

## Other rules
- The hardware is a 16-bit timer with its own edges for each of the six switches, a sensor in the DC link, and a latch that holds the switches off.
- The timing is the caller's. The examples switch at 20 kHz. Stet has no microcontroller target yet, so the time that the calculation takes has to be measured again on the real processor.
- A timing is refused if its dead time or sample time is 0, its period is over 65,535 ticks, or four windows and a dead time don't fit in its period. Without those four, the currents couldn't be measured at zero voltage.
- Pulses stay centered unless moving them opens both windows.
- The voltage wins over a shut window. Near full voltage a pulse can be too short, or too long, for any shift to help. It's delivered unchanged, and that period reports one wire's current and not three.
- Every pulse ends a dead time before its period does. So full amplitude is the supply's voltage less that share of it, and `amplitude_for` returns none for anything higher. It rounds down.
- A pulse's length is counted before the pause is cut out of it. Each switch turns on a dead time late, and a pulse no longer than that leaves its high switch off. The voltage that this costs isn't compensated for, which matters at low voltage. With README.md's timing and a jammed motor, 30 V gives 2.2 A in place of 4.3.
- Currents are as they were at the samples, switching ripple included, and not the period's mean. The two samples are a window apart, and the third current is worked out from them.
- A code at either end of the converter's range counts as clipped, and isn't reported. For the limit alone, it counts as the current at that end, also in working out the third. So does a code above the highest.
- A sample that wasn't triggered, or is from a period that the switches didn't follow, never trips the limit. A call in the wrong period is `:missed_deadline`, however large its currents.
- The first `set_voltage` after a start may come at any moment. One period may end during it, and it then counts as made in the new period, though the switches may already move in that one. If more end, that's a missed period.
- In the period of the first voltage, any later `read_currents` gives `:unmeasured` and isn't a fault, and a later `set_voltage` replaces the voltage. Both still notice the latch.
- The switches move from the period after that of the first voltage. That period's reading is `:unmeasured` too, and currents arrive in the next.
- A period with no `set_voltage` repeats the last voltage. After the period of the first voltage, a second `read_currents` in one period is a fault, even if it runs on into the next. So is a skipped period, or a `set_voltage` that doesn't end in the period of the reading before it.
- A missed period is a fault that latches like an overcurrent, since the timer would be repeating an old voltage. The driver notices it at its next `read_currents` or `set_voltage`, and in no other call.
- The board must have a watchdog that turns the switches off if the calls stop. That also covers a gap of 2^32 periods, which the driver can't see.
- A driver must be stopped before it's replaced, since a new one takes the switches to be off.
- `clear_fault` always leaves the switches off, and fails while the current is still too high for the board. It doesn't look at the driver's limit. `stop` doesn't clear a fault.
- A fault keeps its first cause. An overcurrent that comes after a missed period was reported still sets the latch, but calls go on failing with `:missed_deadline`, and one `clear_fault` clears both.
- On the simulated board, an interrupt waits until `run_until_interrupt` returns it. Setting the latch also answers an overcurrent.
