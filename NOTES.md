# Notes

## Open questions
None.

## Rules that must always hold
1. The two switches on one wire are never on together, and always have the required pause between them, even from one period into the next.
2. Shifting a pulse keeps its length in timer ticks exactly. With a band, that's its corrected length.
3. Without a band, the pulses give the voltage and the angle that were asked for, before the pauses are cut out of them. With one, the motor gets them with the pauses included, whenever no pulse is cut, and each current used is at least the band in size and has the direction that its wire's true current keeps through that period. Both are to within 1.25 ticks.
4. A sample from too short a window is never reported as measured, as a current or as the zero, and no reading is ever of the wrong period or the wrong wire.
5. After an overcurrent everything is off, and stays off until the fault is cleared and the driver is started again.
6. The calculation fits within every switching period.
7. Whenever its first voltage was set, a driver that's served in each period's interrupt keeps running until it's stopped, there's an overcurrent, or a period is really missed.
8. A driver with a limit never returns a current above it, and never runs on after a reading in which a current's sample was clipped. Either is an overcurrent.
9. Whatever the currents, no pulse's length is more than a dead time from what the modulation gave it. Rules 1 and 4 hold with any correction.
10. The zero changes only to a code that was sampled for it, at a voltage's request. A request moves no switch's edge, and a period gives up its currents only if it samples the zero.
11. The simulated pump follows the voltage that it's given, at any period that a timing allows.

## Other rules
README.md explains the terms, and gives the rest of the rules.

### Pulses
- The timer has 16 bits. A timing is refused if a time is negative, its dead time or sample time is 0, its period is over 65,535 ticks, or four windows and a dead time don't fit in its period. Without those four, the currents couldn't be measured at zero voltage.
- Every pulse ends a dead time before its period does, so full amplitude is the supply's voltage less that share of it.
- A pulse's length is counted before the pause is cut out of it. Each switch turns on a dead time late, and a pulse no longer than that leaves its high switch off.
- Both windows open if the middle pulse, and the span less that pulse, are each at least one window. With a band, the longest pulse, and the span less the shortest, also have to be at least two each.
- Otherwise the pulses stay centered, and only a window that's open anyway is sampled. Without a band, one always is.
- A band's correction is rounded toward zero. Windows, readings, the limit and the zero's room all go by the corrected pulses, and equal ones may rank either way.

### Readings
- A code above the converter's highest counts as clipped.
- A sample that's missing, wasn't triggered, or is from a period that the switches didn't follow, is left out and never trips the limit.
- A reading of one wire renews that wire's current for a band. A new zero doesn't change the currents that a band remembers.
- A period that samples the zero has just the first trigger, one sample time before it ends.
- `was_cut` and `samples_zero` are false unless the driver is running.
- A period with no `set_voltage` repeats the same pulses, whatever has been reported since.

### Starting
- If a period ends during the first `set_voltage`, the call counts as made in the new period, though the switches may already move in that one. If more end, that's a missed period.
- In the period of the first voltage, any later `read_currents` gives `:unmeasured` and isn't a fault, and a later `set_voltage` replaces the voltage. Both still notice the latch.

### Faults
- After the period of the first voltage, each of these is a missed period: a skipped period, a second `read_currents` in one period even if it runs on into the next, and a `set_voltage` that doesn't end in the period of the reading before it. Only those two calls notice one.
- A call in the wrong period fails with `:missed_deadline`, however large its currents.
- A fault keeps its first cause. An overcurrent that comes after a missed period was reported still sets the latch, but calls go on failing with `:missed_deadline`, and one `clear_fault` clears both.
- `clear_fault` always leaves the switches off, and fails while the current is still too high for the board. It doesn't look at the driver's limit. `stop` doesn't clear a fault.

### The simulated board
- An interrupt waits until `run_until_interrupt` returns it. Setting the latch also answers an overcurrent.
- The currents change in every tick. The rotor moves every 5 microseconds, or every tick if that's longer, and as each period ends, by the mean currents since it last moved.
