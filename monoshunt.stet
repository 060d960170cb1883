// Drives a three-wire motor, and measures all three currents with one sensor.

pub module

// A panic or a hang in an interrupt would leave the timer repeating its last voltage.
must not panic
must terminate

import ./core/dead_time
import ./core/correction { Corrections }
import ./core/currents
import ./core/modulation
import ./core/reports { Reports }
import ./core/settings { Plan }
import ./core/timing

pub type Ticks = timing.Ticks

pub type Timing = timing.Timing
pub type BadTiming = timing.BadTiming
pub type Wire = modulation.Wire
pub type Amplitude = modulation.Amplitude
pub type Angle = modulation.Angle
pub type Settings = settings.Settings
pub type Leg = settings.Leg
pub type Sensor = currents.Sensor
pub type Codes = currents.Codes
pub type Currents = currents.Currents
pub type Reading = currents.Reading
pub type CurrentLimit = currents.CurrentLimit
pub type Band = dead_time.Band

// The hardware: a timer that runs freely, six switches, a converter, and a latch. The switches
// follow the timer only while they're enabled and the latch is clear. Otherwise all six are off. A
// board begins with them disabled.
pub port Bridge {
  // The timer takes the settings whole when its next period starts, and repeats them until it has
  // others.
  load(settings: Settings)

  // The converter's results from the last period that has ended.
  codes() -> Codes

  // It goes up by one as each period starts, even if that period's interrupt is never handled. It
  // wraps around at 2^32, and no sooner.
  period_number() -> u32

  // Enables the switches when the next period starts.
  enable()

  // Disables them at once, and cancels an `enable` that's waiting.
  disable()

  // Sets the latch. This has to be safe in the middle of any other operation.
  trip()
  is_tripped() -> Bool

  // Clears the latch, unless the current is still too high.
  clear_trip()
}

// The claims on Driver only cover its methods, so no other function may go around them.
claim never uses Bridge.load except [Driver.set_voltage]
claim never uses Bridge.enable except [Driver.set_voltage]
claim never uses Bridge.disable except [Driver.shut_down]
claim never uses Bridge.trip except [on_overcurrent, Driver.read_currents]
claim never uses Bridge.clear_trip except [Driver.clear_fault]

// Whether the timer was in this period each time that it was asked.
spec fn is_timer_in(period: u32) -> Bool {
  every Bridge.period_number() returned now { now == period }
}

// Whether the timer got no further than the period after the one that it was first seen in.
spec fn is_timer_within_a_period() -> Bool {
  after Bridge.period_number() returned began { is_timer_in(began) or is_timer_in(began +% 1) }
}

spec fn is_latch_known_set() -> Bool { Bridge.is_tripped() returned true or Bridge.trip called }

spec fn hardware_operations() -> Int {
  Bridge.load.calls.size
    + Bridge.codes.calls.size
    + Bridge.period_number.calls.size
    + Bridge.enable.calls.size
    + Bridge.disable.calls.size
    + Bridge.trip.calls.size
    + Bridge.is_tripped.calls.size
    + Bridge.clear_trip.calls.size
}

// Call this from the overcurrent interrupt. It takes no Driver, so it may cut into any of a
// driver's calls, and none but `clear_fault` can undo it.
pub fn on_overcurrent() uses Bridge {
  claim Bridge.trip called
  claim never uses Bridge except [Bridge.trip]

  Bridge.trip()
}

// A driver that's starting enables the switches once it has been given a voltage.
pub type State = stopped | starting | running | faulted(Problem)

spec fn State.is_started(self) -> Bool { self is :starting | :running }

pub type Problem = not_started | overcurrent | missed_deadline

pub Problem is Shown {
  fn text(self) -> Text {
    match self {
      :not_started => "the driver hasn't been started"
      :overcurrent => "an overcurrent has latched the switches off"
      :missed_deadline => "the driver fell out of step with the timer, and turned the switches off"
    }
  }
}

// Once it's started, call `read_currents` and then `set_voltage` each time that a period starts.
//
// It mirrors the board, so nothing else may load, enable or disable that. It's unique because a
// copy wouldn't know what the original had done.
pub unique type Driver {
  pub readonly state: State = :stopped,

  // The rest are only visible in this folder, where model.stet's proofs read them.
  internal readonly timing: Timing,
  internal readonly sensor: Sensor,  // Its zero is the last that was measured, if any was.
  internal readonly limit_microamps: CurrentLimit?,
  internal readonly band_microamps: Band?,

  // These mirror the timer, which has one plan waiting while it runs another. Samples arrive two
  // periods after their plan was made, and only that plan says which wires they're of. None is
  // active until the first reading after the period of the first voltage.
  internal readonly loaded: Plan? = none,
  internal readonly active: Plan? = none,

  // The period in which the mirror is right. If a call comes in any other, the timer has run a plan
  // that the driver didn't expect.
  internal readonly period_number: u32 = 0,

  // Only a driver with a band keeps these.
  internal readonly reports: Reports = Reports {},
}
  // The mirror. Only a running driver has plans, so nothing from before a shutdown is reported
  // after it. model.stet only has the calls that there are today, so no new one may change it.
  claim if @state == :running { @loaded is not none } else { @loaded is none and @active is none }
  claim every pub method except [read_currents, set_voltage] {
    if @state == :running {
      old @state == :running
        and @loaded == old @loaded
        and @active == old @active
        and @period_number == old @period_number
    }
  }

  // The switches. They only get safe settings, and only a start leads to their being enabled. A
  // call that disables them never undoes that, or leaves the driver to carry on.
  claim every method {
    before Bridge.load(sent) { sent.is_safe(old @timing) }
  }
  claim every pub method except [start] { @state != :starting or old @state == :starting }
  claim every pub method {
    before Bridge.enable() { old @state == :starting and Bridge.disable never called }
  }
  claim every pub method {
    if Bridge.disable called { not @state.is_started() }
  }

  // How a fault begins. Of these calls, only a reading sets the latch. One that sees it set, or
  // sets it, ends in a fault. A new fault disables the switches, and names its cause.
  claim every method except [read_currents] { Bridge.trip never called }
  claim every pub method {
    if is_latch_known_set() { @state == :faulted(:overcurrent) }
  }
  claim every pub method {
    if @state != old @state and @state is :faulted(problem) {
      Bridge.disable called and (problem == :missed_deadline or is_latch_known_set())
    }
  }

  // How a fault ends. Nothing but `clear_fault` clears the latch, or leaves that state.
  claim every pub method except [clear_fault] {
    Bridge.clear_trip never called and if old @state is :faulted(_) { @state == old @state }
  }

  // Failures, of the calls that can fail. A started driver only fails by a fault, and a call fails
  // with the fault that it leaves.
  claim every pub method except [amplitude_for, stop, was_cut, samples_zero, zero_code] {
    (if fails and (old @state).is_started() { @state is :faulted(_) })
      and (fails Problem.overcurrent) == (fails and @state == :faulted(:overcurrent))
      and (fails Problem.missed_deadline) == (fails and @state == :faulted(:missed_deadline))
  }

  // The reported currents. A stop or a fault forgets them, and nothing else but a reading changes
  // one.
  claim if @active is none { @reports == Reports {} }
  claim every pub method except [read_currents] {
    if @state == :running { @reports == old @reports }
  }

  // The zero. Only a reading changes it, so it outlasts a stop or a fault. Only a voltage can ask
  // for it, and it never changes unasked.
  claim every method except [read_currents] { @sensor == old @sensor }
  claim every pub method except [set_voltage] {
    if not (old self).is_asked_for_zero() { not @is_asked_for_zero() and @sensor == old @sensor }
  }

  // All else that the driver was made with stays, so what's claimed of each call is about that.
  claim every method {
    @timing == old @timing
      and @sensor.highest_code == old @sensor.highest_code
      and @sensor.microamps_per_code == old @sensor.microamps_per_code
      and @limit_microamps == old @limit_microamps
      and @band_microamps == old @band_microamps
  }

  // The work. No call polls the hardware, so the time that it spends there is bounded.
  claim every method { hardware_operations() <= 6 }

spec fn Driver.is_asked_for_zero(self) -> Bool {
  (@loaded is some(waiting) and waiting.is_for_zero)
    or (@active is some(running) and running.is_for_zero)
}

// Without a limit, only the board's interrupt notices an overcurrent. Without a band, the voltage
// that the dead time takes isn't made up.
pub fn Driver.new(
  timing: Timing,
  sensor: Sensor,
  limit_microamps: CurrentLimit? = none,
  band_microamps: Band? = none,
) -> Driver {
  claim result.timing == timing and result.sensor == sensor and result.state == :stopped
  claim result.limit_microamps == limit_microamps and result.band_microamps == band_microamps

  Driver { timing, sensor, limit_microamps, band_microamps }
}

// Returns the amplitude that gives this peak voltage between two wires, or none if the supply can't
// deliver it.
pub fn Driver.amplitude_for(self, millivolts: u32, supply_millivolts: u32) -> Amplitude? {
  claim modulation.stands_for(result, @timing, millivolts, supply_millivolts)

  modulation.amplitude_for(@timing, millivolts, supply_millivolts)
}

// Lets the next `set_voltage` enable the switches. It fails while there's a fault.
pub fn Driver.start(edit self) fails Problem uses Bridge {
  claim fails == (old @state is :faulted(_) or Bridge.is_tripped() returned true)
  claim if succeeds {
    Bridge.is_tripped() returned false
      and @state == (if old @state == :running { :running } else { :starting })
      and @period_number == old @period_number
  }

  if @state is :faulted(problem) { fail problem }
  @check_latch()
  if @state == :stopped { @state = :starting }
}

// Turns all six switches off at once, and lets the motor coast. A fault stays.
pub fn Driver.stop(edit self) uses Bridge {
  claim Bridge.disable called
  claim old @state is :faulted(_) or @state == :stopped

  @shut_down(if @state is :faulted(_) { @state } else { :stopped })
}

// Forgets a fault and leaves the driver stopped. It fails if the current is still too high.
pub fn Driver.clear_fault(edit self) fails Problem uses Bridge {
  // The latch may be all that's holding the switches off, if no call has noticed it yet.
  claim before Bridge.clear_trip() { Bridge.disable called }
  claim Bridge.enable never called
  claim @state == if succeeds { :stopped } else { :faulted(:overcurrent) }

  // It fails only if the latch stays set.
  claim before Bridge.is_tripped() { Bridge.clear_trip called }
  claim fails == (Bridge.is_tripped() returned true)
  claim if succeeds { Bridge.is_tripped() returned false }

  @shut_down(:stopped)
  Bridge.clear_trip()
  @check_latch()
}

// Whether this period is still that of a running driver's first voltage. The mirror stays in that
// period, with no active plan, until a reading in a later one.
internal spec fn Driver.is_first_period(self, period: u32) -> Bool {
  @active is none and period == @period_number
}

// Whether a reading has to move the mirror on by a period. None does until the period of the first
// voltage is over.
spec fn Driver.is_reading_due(self) -> Bool {
  is_still_first = Bridge.period_number called
    and every Bridge.period_number() returned now { @is_first_period(now) }
  @state == :running and not is_still_first
}

// Returns what was measured in the period that has just ended. After the period of its first
// voltage, a driver has to get exactly one such call in each period, or it faults. A current above
// its limit is an overcurrent, and so is a clipped one if it has a limit. A period that was for the
// zero is unmeasured, and a good sample from it becomes the zero.
pub fn Driver.read_currents(edit self) -> Reading fails Problem uses Bridge {
  spec was = old self

  // Nothing stops a healthy driver.
  claim fails
    == (not was.state.is_started()
      or is_latch_known_set()
      or (was.is_reading_due() and not is_timer_in(was.period_number +% 1)))

  // As in the timer, the plan that was waiting is now running, and repeats unless it's replaced.
  claim if succeeds {
    @state == was.state
      and @loaded == was.loaded
      and if was.is_reading_due() {
        @active == was.loaded and @period_number == was.period_number +% 1
      } else {
        @active is none and @period_number == was.period_number
      }
  }

  // The period is checked on both sides of fetching the samples, or they could be another's. A trip
  // cuts the windows short, so the latch has to be seen clear after they're in.
  claim before Bridge.codes() { Bridge.period_number called }
  claim if succeeds {
    (after Bridge.codes() returned _ { Bridge.is_tripped() returned false })
      and if was.is_reading_due() {
        after Bridge.codes() returned _ { Bridge.period_number called }
      }
  }

  // The reading and the zero come only from good samples of the plan that ran in that period. Every
  // reading counts toward the currents that are corrected for, even one that's unmeasured.
  claim if succeeds and was.active is some(finished) {
    last Bridge.codes() returned codes
      and result == currents.measure(was.sensor, finished, codes).reading
      and @sensor == currents.recalibrate(was.sensor, finished, codes)
  } else {
    @sensor == was.sensor and if succeeds { result == :unmeasured }
  }

  claim if succeeds and @band_microamps is not none { @reports == was.reports.updated(result) }

  // It sets the latch just when the samples that it would have reported from are over the limit.
  claim (Bridge.trip called)
    == (is_timer_in(was.period_number +% 1)
      and Bridge.is_tripped() never returned true
      and @limit_microamps is some(limit)
      and was.active is some(finished)
      and last Bridge.codes() returned codes
      and currents.measure(was.sensor, finished, codes).is_over_limit(limit))

  // This is the harm that the limit prevents, stated apart from that rule in case it's wrong. No
  // current above it is returned, and the driver never runs on after a clipped one.
  claim if succeeds and @limit_microamps is some(limit) {
    result.is_within(limit)
      and if was.active is some(finished) {
        last Bridge.codes() returned codes
          and not currents.has_clipped_current(was.sensor, finished, codes)
      }
  }

  @check_started()
  called_in = Bridge.period_number()
  codes = Bridge.codes()
  @check_latch()
  if @state == :starting { return :unmeasured }

  // The first voltage may have been set while this period's interrupt was still waiting.
  is_first_period = @active is none and called_in == @period_number
  if is_first_period { return :unmeasured }

  @period_number = @period_number +% 1
  @check_period(called_in)
  @check_period(Bridge.period_number())
  finished = replace(edit @active, @loaded) else return :unmeasured
  measured = currents.measure(@sensor, finished, codes)
  if @limit_microamps is some(limit) and measured.is_over_limit(limit) {
    Bridge.trip()
    @fault(:overcurrent)
  }

  @sensor = currents.recalibrate(@sensor, finished, codes)
  if @band_microamps is not none { @reports = @reports.updated(measured.reading) }
  measured.reading
}

// Sets the voltage from the next period on. It faults unless it's done within the same period as
// the `read_currents` before it. The first one after a start may come at any moment, and one period
// may end during it. It counts as made in the period that it ends in, where another may replace it.
//
// A driver with a band corrects the pulses for the expected currents, or else for the last that
// it reported.
//
// With `measure_zero`, this voltage's period samples the sensor's zero in place of the currents. If
// its pulses end too late for that, as they do near full voltage, it's just as if it hadn't asked.
// `samples_zero` says which.
pub fn Driver.set_voltage(
  edit self,
  amplitude: Amplitude,
  angle: Angle,
  expected: Currents? = none,
  measure_zero: Bool = false,
) fails Problem uses Bridge {
  spec planned = (old self).plan_for(amplitude, angle, expected, measure_zero)

  // Nothing stops a healthy driver.
  claim fails
    == (not (old @state).is_started()
      or Bridge.is_tripped() returned true
      or (old @state == :starting and not is_timer_within_a_period())
      or (old @state == :running and not is_timer_in(@period_number)))

  // The timer gets just what was planned, so `plan_for` has the rules for the voltage. As in the
  // timer, the new plan waits, and the one that's running stays.
  claim before Bridge.load(sent) { sent == planned.settings }
  claim if succeeds {
    Bridge.load called and @state == :running and @loaded == planned and @active == old @active
  }

  // No request for the zero comes from anywhere but the caller.
  claim if not measure_zero and not (old self).is_asked_for_zero() { not @is_asked_for_zero() }

  // Only the first voltage takes its period from the timer, and it enables the switches once they
  // have settings.
  claim before Bridge.load(_) { old @state == :running or Bridge.period_number called }
  claim before Bridge.enable() { Bridge.load called }
  claim if old @state == :starting {
    (fails or Bridge.enable called)
      and any Bridge.period_number() returned now { now == @period_number }
  } else {
    @period_number == old @period_number
  }

  // It succeeds only if the latch was clear, and the timer in the mirror's period, when the
  // settings were in.
  claim after Bridge.load(_) returned _ {
    Bridge.is_tripped() returned true or Bridge.period_number called
  }

  claim if succeeds {
    last Bridge.period_number() returned now
      and now == @period_number
      and after Bridge.load(_) returned _ { Bridge.is_tripped() returned false }
  }

  @check_started()

  // The first voltage has no reading before it to say which period its work begins in.
  first_began_in: u32? = if @state == :starting { Bridge.period_number() } else { none }
  plan = @plan_for(amplitude, angle, expected, measure_zero)
  if first_began_in is some(period) { @load_first(plan, period) } else { @load_next(plan) }
}

// Whether a pulse of the latest voltage had no room for all of its correction, so that the motor
// may not get that voltage. It's false unless the driver is running.
pub fn Driver.was_cut(self) -> Bool {
  claim result == (@state == :running and @loaded is some(latest) and latest.is_cut)

  @loaded is some(plan) and plan.is_cut
}

// Whether the latest voltage's period samples the zero, because it asked to and had room. It's
// false unless the driver is running.
pub fn Driver.samples_zero(self) -> Bool {
  claim result == (@state == :running and @loaded is some(latest) and latest.is_for_zero)

  @loaded is some(plan) and plan.is_for_zero
}

// The code that's taken to mean no current. It's the sensor's own until a zero has been measured.
pub fn Driver.zero_code(self) -> u16 {
  claim result == @sensor.zero_code

  @sensor.zero_code
}

// Works out a voltage's period. It touches no hardware.
fn Driver.plan_for(
  self,
  amplitude: Amplitude,
  angle: Angle,
  expected: Currents?,
  measure_zero: Bool,
) -> Plan {
  spec used = expected else @reports.currents()
  spec added = @band_microamps.map(band => dead_time.ticks_to_add(@timing, band, used))
  spec usual = settings.plan(@timing, amplitude, angle, added)
  spec asked = modulation.modulate(@timing, amplitude, angle)

  // `with_zero_if_room` has the rule for what a request does.
  claim result == if measure_zero { usual.with_zero_if_room(@timing) } else { usual }
  claim result.is_sound(@timing)

  // Without a band, the pulses give the voltage. With one, the motor gets it with the pauses too,
  // if its currents flow the way that the driver took them to.
  claim match @band_microamps {
    none => result.settings.delivers(@timing, amplitude, angle)
    some(band) => if not result.is_cut and dead_time.fills_band(used, band) {
      result.settings.delivers_with_pauses(@timing, amplitude, angle, [used.a, used.b, used.c])
    }
  }

  // However wrong those currents are, no pulse is over a dead time from the modulation's length.
  claim every wire: Wire {
    leg = result.settings.leg(wire)
    width = leg.low_on - leg.low_off - @timing.dead_time
    (width - asked.of(wire)).abs() <= @timing.dead_time
  }

  proof {
    if @band_microamps is some(band) {
      dead_time.pauses_are_made_up(@timing, amplitude, angle, band, used)
    }
  }

  plan = settings.plan(@timing, amplitude, angle, @corrections(expected))
  if measure_zero { plan.with_zero_if_room(@timing) } else { plan }
}

fn Driver.corrections(self, expected: Currents?) -> Corrections? {
  dead_time.ticks_to_add(@timing, try @band_microamps, expected else @reports.currents())
}

fn Driver.load_first(edit self, plan: Plan, began_in: u32) fails Problem {
  proved require @state == :starting and plan.is_sound(@timing)

  Bridge.load(plan.settings)
  Bridge.enable()
  @loaded = plan
  @state = :running
  @period_number = began_in
  @check_latch()
  ended_in = Bridge.period_number()

  // If a period has ended, there's no telling whether the switches were enabled in time for the new
  // one. So its samples are passed over, as if they weren't.
  if ended_in == began_in +% 1 { @period_number = ended_in }
  @check_period(ended_in)
}

fn Driver.load_next(edit self, plan: Plan) fails Problem {
  proved require @state == :running and plan.is_sound(@timing)

  Bridge.load(plan.settings)
  @loaded = plan
  @check_latch()
  @check_period(Bridge.period_number())
}

fn Driver.check_started(self) fails Problem {
  match @state {
    :stopped => fail :not_started
    :faulted(problem) => fail problem
    :starting | :running => {}
  }
}

fn Driver.check_latch(edit self) fails Problem {
  if Bridge.is_tripped() { @fault(:overcurrent) }
}

fn Driver.check_period(edit self, now: u32) fails Problem {
  if now != @period_number { @fault(:missed_deadline) }
}

fn Driver.fault(edit self, problem: Problem) fails Problem {
  @shut_down(:faulted(problem))
  fail problem
}

fn Driver.shut_down(edit self, state: State) {
  proved require not state.is_started()

  Bridge.disable()
  @loaded = none
  @active = none
  @reports = Reports {}
  @state = state
}
