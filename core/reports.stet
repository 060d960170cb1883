// Remembers each wire's last reported current, for a driver with a band to correct for.

must not panic

import ./currents { Currents, Reading }
import ./modulation { Wire }

// A correction can shut the very window that would show that its current has changed. So a wire's
// current is forgotten after this many readings in a row without it.
const report_lifetime = 8

type ReadingsLeft = Int where 0 <= it <= report_lifetime

// One wire's last reported current, or 0 if there's none.
pub data Report { microamps: Int = 0, readings_left: ReadingsLeft = 0 }

// The currents to correct for when the caller expects none.
pub data Reports { wires: [Report; 3] = [Report {}; 3] }

pub fn Reports.currents(self) -> Currents {
  Currents { a: @wires[0].microamps, b: @wires[1].microamps, c: @wires[2].microamps }
}

pub fn Reports.updated(self, reading: Reading) -> Reports {
  [a, b, c] = @wires
  Reports { wires: [a.updated(reading, :a), b.updated(reading, :b), c.updated(reading, :c)] }
}

fn Report.updated(self, reading: Reading, wire: Wire) -> Report {
  match reading {
    :all_three(found) => Report { microamps: found.of(wire), readings_left: report_lifetime }
    :only_one(measured, microamps) if measured == wire => Report {
      microamps,
      readings_left: report_lifetime,
    }
    else => if @readings_left > 1 {
      Report { ..self, readings_left: @readings_left - 1 }
    } else {
      Report {}
    }
  }
}

// The rest is the proof that this follows the rule, as it's stated over a whole list of readings.

spec fn current_in(reading: Reading, wire: Wire) -> Int? {
  match reading {
    :all_three(found) => found.of(wire)
    :only_one(measured, microamps) => if measured == wire { microamps } else { none }
    :unmeasured => none
  }
}

// How many readings in a row, up to the latest, have gone without this wire.
spec fn readings_without(readings: [Reading], wire: Wire) -> Int {
  claim 0 <= result <= readings.size

  latest = readings.last() else return 0
  if current_in(latest, wire) is not none { return 0 }
  readings_without(readings[..readings.size - 1], wire) + 1
}

// The last current that was reported for a wire. It's 0 until there's one, and again once eight
// readings in a row have gone without that wire.
spec fn last_reported(readings: [Reading], wire: Wire) -> Int? {
  missed = readings_without(readings, wire)
  if missed == readings.size or missed >= 8 { return 0 }
  current_in(readings[readings.size - 1 - missed], wire)
}

// After any readings, that's the current that the reports give.
pub fn reported_after(readings: [Reading], wire: Wire) -> Int {
  claim result == last_reported(readings, wire)

  var reports = Reports {}
  for at, reading in readings {
    invariant reports.currents().of(wire) == last_reported(readings[..at], wire)
    invariant {
      missed = readings_without(readings[..at], wire)
      reports.wires[Int(wire)].readings_left == if missed == at { 0 } else { max(8 - missed, 0) }
    }

    reports = reports.updated(reading)
  }

  reports.currents().of(wire)
}
