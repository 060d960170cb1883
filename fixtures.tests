// README.md's sensor and timing, for the tests of every module.

import ./core/currents { Sensor }
import ./core/timing { Timing }

pub const pump_sensor = Sensor { zero_code: 2048, highest_code: 4095, microamps_per_code: 10_000 }

pub fn pump_timing(period: Int = 1000) -> Timing {
  Timing(period, dead_time: 20, settle_time: 30, sample_time: 10)
}
