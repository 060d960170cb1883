# Notes

## Open questions
None.

## Rules that must always hold
1. The two switches on one wire are never on together, and always have the required pause between them, even from one period into the next.
2. Shifting a pulse keeps its length in timer ticks exactly. With a band, that's its corrected length.
3. Without a band, the pulses give the voltage and the angle that were asked for, before the pauses are cut out of them. With one, the motor gets them with the pauses included, whenever no pulse is cut, and each current used is at least the band in size and has the direction that its wire's true current keeps through that period. Both are to within 1.25 ticks.
4. A sample from too short a window is never reported as measured, as a current or as the zero, and no reading is ever of the wrong period or the wrong wire.
5. After an overcurrent everything is off, and stays off until the fault is cleared and the driver is started again.
6. The calculation fits within every switching period.
7. Whenever its first voltage was set, a driver that's served in each period's interrupt keeps running until it's stopped, there's an overcurrent, or a period is really missed.
8. A driver with a limit never returns a current above it, and never runs on after a reading in which a current's sample was clipped. It latches everything off instead, until the fault is cleared and it's started again.
9. Whatever the currents, no pulse's length is more than a dead time from what the modulation gave it. Rules 1 and 4 hold with any correction.
10. Asking for the zero moves no switch's edge in that period, with a band or without.
11. The zero changes only to a code that was sampled for it.
12. A driver that's never asked for the zero keeps the one that it was made with, and every period measures the currents as the other rules say.
13. Asking for the zero costs a period's currents only if that period samples the zero.
14. The simulated pump follows the voltage that it's given, at any period that a timing allows.

## Other rules
- The hardware is a 16-bit timer with its own edges for each of the six switches, a sensor in the DC link, and a latch that holds the switches off.
- The timing is the caller's. The examples switch at 20 kHz. Stet has no microcontroller target yet, so the time that the calculation takes has to be measured again on the real processor.
- A timing is refused if its dead time or sample time is 0, its period is over 65,535 ticks, or four windows and a dead time don't fit in its period. Without those four, the currents couldn't be measured at zero voltage.
- Both windows open whenever the middle pulse, and the span less that pulse, are each at least one window, and the longest pulse, and the span less the shortest, are each at least two. The span is the period less a dead time.
- Otherwise the voltage wins: the pulses stay centered, and only a window that's open anyway is sampled. Without a band that's always one of them, and with one it may be neither.
- Every pulse ends a dead time before its period does. So full amplitude is the supply's voltage less that share of it, and `amplitude_for` returns none for anything higher. It rounds down.
- A pulse's length is counted before the pause is cut out of it. Each switch turns on a dead time late, and a pulse no longer than that leaves its high switch off. Only a driver with a band makes up the voltage that this costs.
- A band is 1 to 1,000,000,000 microamps. Before shifting, each pulse is lengthened by the dead time times its wire's current over the band, rounded toward zero, and by one dead time at most either way. A current out of the motor shortens it.
- Expected currents may have any size, and needn't add up to zero. They count for their own voltage alone, are never reported, and never trip the limit. A driver with no band ignores them.
- With none expected, each wire's current is the last that was reported for it, also by a reading of one wire. It's 0 until there's one, and again once eight readings in a row have gone without that wire. An `:unmeasured` reading is one of those. A stop or a fault forgets them all.
- A corrected length below 0, or above the span, is cut to that end, and the other wires keep theirs. The driver says whether a pulse of its latest voltage was cut, and says no unless it's running.
- Windows, readings and the limit go by the corrected pulses. Equal ones may rank either way.
- A voltage may ask that its period measure the zero in place of the currents. That period has just the first trigger, one sample time before it ends. There's room for it only if all three low switches are on from a settling time before that, going by the corrected and shifted pulses.
- A voltage whose request has no room is just as if it hadn't asked: the same triggers, reading and limit, and the same currents remembered for a band. The request isn't kept for a later voltage.
- The driver says whether its latest voltage's period samples the zero, and says no unless it's running. A yes doesn't say that the sample will be good, or will be read.
- A period that samples the zero reads `:unmeasured`, and its sample never trips the limit. At that reading the code becomes the zero, for later readings and the limit. A clipped or missing one leaves the zero as it was, and isn't a fault. The sensor's scale and highest code never change, nor do currents that were already reported.
- A request goes with its voltage, even the first. So it's repeated in a period with no new voltage, and is lost if that voltage is replaced before it runs. A stop or a fault drops one that hasn't been read, and keeps a zero that has.
- A period's calls may take 800 instructions in all.
- Currents are as they were at the samples, switching ripple included, and not the period's mean. The two samples are a window apart, and the third current is worked out from them.
- A code at either end of the converter's range counts as clipped, and isn't reported. So does a code above the highest. For a driver with a limit, a clipped sample of a current is an overcurrent, whatever the limit, the zero and the other sample are.
- A sample that's missing, wasn't triggered, or is from a period that the switches didn't follow, never trips the limit. A call in the wrong period is `:missed_deadline`, however large its currents.
- The first `set_voltage` after a start may come at any moment. One period may end during it, and it then counts as made in the new period, though the switches may already move in that one. If more end, that's a missed period.
- In the period of the first voltage, any later `read_currents` gives `:unmeasured` and isn't a fault, and a later `set_voltage` replaces the voltage. Both still notice the latch.
- An interrupt that was waiting at start-up, and whose `set_voltage` ends in the next period, is a missed period.
- The switches move from the period after that of the first voltage. That period's reading is `:unmeasured` too, and currents arrive in the next.
- A period with no `set_voltage` repeats the same pulses, whatever has been reported since. After the period of the first voltage, a second `read_currents` in one period is a fault, even if it runs on into the next. So is a skipped period, or a `set_voltage` that doesn't end in the period of the reading before it.
- A missed period is a fault that latches like an overcurrent, since the timer would be repeating an old voltage. The driver notices it at its next `read_currents` or `set_voltage`, and in no other call.
- The board must have a watchdog that turns the switches off if the calls stop. That also covers a gap of 2^32 periods, which the driver can't see.
- A driver must be stopped before it's replaced, since a new one takes the switches to be off.
- `clear_fault` always leaves the switches off, and fails while the current is still too high for the board. It doesn't look at the driver's limit. `stop` doesn't clear a fault.
- A fault keeps its first cause. An overcurrent that comes after a missed period was reported still sets the latch, but calls go on failing with `:missed_deadline`, and one `clear_fault` clears both.
- On the simulated board, an interrupt waits until `run_until_interrupt` returns it. Setting the latch also answers an overcurrent.
- The simulated currents change in every tick. The rotor moves every 5 microseconds, or every tick if that's longer, and as each period ends, by the mean currents since it last moved.
