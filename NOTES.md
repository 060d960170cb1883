# Notes

## Open questions
- **Which hardware?** SPEC.md names none. The driver is written for a 16-bit timer with its own edges for each of the six switches, a sensor in the DC link, and a latch that holds the switches off.
- **How long is a period, and on which processor?** SPEC.md doesn't say, so the timing is the caller's. The examples use 20 kHz from a 100 MHz timer. Stet has no microcontroller target yet, so the time that the calculation takes has to be measured again on the real processor.
- **What gives way when both windows can't be opened?** Near full voltage a pulse can be too short, or too long, for any shift to help. The voltage wins: it's delivered unchanged, and that period reports one wire's current and not three.

## Rules that must always hold
1. The two switches on one wire are never on together, and always have the required pause between them, even from one period into the next.
2. Shifting a pulse keeps its length in timer ticks exactly.
3. The motor gets the voltage and the angle that were asked for.
4. A sample from too short a window is never reported as measured, and no sample is credited to the wrong wire.
5. After an overcurrent everything is off, and stays off until the fault is cleared and the driver is started again.
6. The calculation fits within every switching period.
