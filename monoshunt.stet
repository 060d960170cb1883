// Drives a three-wire motor, and measures all three currents with one sensor.

pub module

must not panic

import ./core/currents
import ./core/modulation
import ./core/settings
import ./core/timing

pub type Ticks = timing.Ticks

pub type Timing = timing.Timing
pub type BadTiming = timing.BadTiming
pub type Wire = modulation.Wire
pub type Amplitude = modulation.Amplitude
pub type Angle = modulation.Angle
pub type Settings = settings.Settings
pub type Leg = settings.Leg
pub type Sensor = currents.Sensor
pub type Codes = currents.Codes
pub type Currents = currents.Currents
pub type Reading = currents.Reading
