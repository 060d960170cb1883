// The lengths of time that the hardware sets. They're all in ticks of the timer.

must not panic

// The timer counts in 16 bits.
pub const longest_period = 65_535

pub type Ticks = Int where 0 <= it <= longest_period

pub type BadTiming =
  | negative_time
  | no_dead_time
  | no_sample_time
  | period_too_long
  | period_too_short

pub BadTiming is Shown {
  fn text(self) -> Text {
    match self {
      :negative_time => "a time is negative"
      :no_dead_time => "the dead time has to be at least one tick"
      :no_sample_time => "the sample time has to be at least one tick"
      :period_too_long => "the period doesn't fit a 16-bit timer"
      :period_too_short => "the period has no room to measure the currents at zero voltage"
    }
  }
}

pub type Timing {
  pub readonly period: Ticks,

  // The pause between one of a wire's switches turning off and the other turning on.
  pub readonly dead_time: Ticks,

  // How long the sensor rings after any switch has moved.
  pub readonly settle_time: Ticks,

  // How long the converter needs from its trigger, before it can be triggered again.
  pub readonly sample_time: Ticks,
}
  where dead_time >= 1
    and sample_time >= 1
    and 4 * (dead_time + settle_time + sample_time) <= period - dead_time

pub fn Timing.new(period: Int, dead_time: Int, settle_time: Int, sample_time: Int) -> Timing
    fails BadTiming {
  claim succeeds
    == (dead_time >= 1
      and settle_time >= 0
      and sample_time >= 1
      and 5 * dead_time + 4 * (settle_time + sample_time) <= period <= longest_period)
  claim if succeeds {
    result.period == period
      and result.dead_time == dead_time
      and result.settle_time == settle_time
      and result.sample_time == sample_time
  }

  if period < 0 or dead_time < 0 or settle_time < 0 or sample_time < 0 { fail :negative_time }

  // A real switch takes time to turn off, so with no pause each edge would short the supply.
  if dead_time == 0 { fail :no_dead_time }
  if sample_time == 0 { fail :no_sample_time }
  if period > longest_period { fail :period_too_long }
  if dead_time > period or settle_time > period or sample_time > period { fail :period_too_short }

  // At zero voltage each pulse is half of the span, and the first has to last through both windows.
  if 4 * (dead_time + settle_time + sample_time) > period - dead_time { fail :period_too_short }
  Timing { period, dead_time, settle_time, sample_time }
}

// The part of the period that a pulse may take. The rest is the pause after the last pulse, so no
// period's settings depend on the one before.
pub fn Timing.span(self) -> Ticks {
  // The code and its claims both call this, so a slip here would otherwise change them alike.
  claim result + @dead_time == @period

  @period - @dead_time
}

// How far apart two wires' edges have to be for a good sample to fit between them.
pub fn Timing.window(self) -> Ticks {
  claim result == @dead_time + @settle_time + @sample_time

  @dead_time + @settle_time + @sample_time
}
