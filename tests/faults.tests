// Overcurrents and missed periods, and the latch that holds the switches off after them.

import monoshunt { Amplitude, Angle, Bridge }
import ./preempted { Preempted, preempted_cycle }
import ./rig { Rig, all_three, is_true, quick, running_rig, steady }

// Overcurrents.

test "an overcurrent turns everything off on the next tick, before the driver runs again" {
  var rig = running_rig(quick)
  rig.may_spoil_samples = true
  for _ in 0..each(0..100) { rig.board.run_tick() }
  rig.trip()
  expect not rig.finish_period()
  expect rig.cycle(0, 0) fails :overcurrent
}

test "the interrupt wins wherever it cuts into the driver, even as that enables the switches" {
  var rig = Rig(quick), operations_left = each(0..27)
  while operations_left >= 0 {
    _ = rig.finish_period()
    _ = preempted_cycle(edit rig, :overcurrent, edit operations_left)
  }

  for _ in 0..3 {
    expect not rig.finish_period()
    expect preempted_cycle(edit rig, :overcurrent, edit operations_left) is none
    expect rig.driver.state == :faulted(:overcurrent)
  }
}

test "a new driver can't start a board that has tripped" {
  var rig = running_rig(quick)
  rig.trip()
  rig.driver = Rig(quick).driver
  expect rig.start() fails :overcurrent
}

// Missed periods.

test "a skipped period is a fault, which latches like an overcurrent" {
  var rig = running_rig(quick)
  _ = rig.finish_period()
  expect rig.cycle(0, 0) fails :missed_deadline
  expect not rig.finish_period()
  expect rig.start() fails :missed_deadline
  rig.clear_fault()
  rig.start()
  for _ in 0..2 { expect rig.cycle(0, 0) == :unmeasured }
  expect rig.cycle(0, 0) == :all_three(steady)
}

test "reading twice in one period is a fault" {
  var rig = running_rig(quick)
  expect rig.read_currents() fails :missed_deadline
}

test "a second reading that runs into the next period doesn't credit old samples to its wires" {
  var rig = running_rig(quick)
  for angle in [u16(0), 21_845, 43_690] { _ = rig.cycle(30_000, angle) }
  var bridge = Preempted { board: rig.board, event: :period_ends, operations_left: each(1..4) }
  with Bridge = edit bridge { expect rig.driver.read_currents() fails :missed_deadline }
}

test "wherever the driver runs out of time, it faults before it can report a wrong current" {
  var rig = running_rig(quick), operations_left = each(0..16)
  for _ in 0..4 {
    _ = rig.finish_period()
    if preempted_cycle(edit rig, :period_ends, edit operations_left) is some(reading) {
      expect is_true(reading)
    }
  }

  expect rig.driver.state == :faulted(:missed_deadline)
  expect not rig.finish_period()
}

// Clearing a fault.

test "a fault stays until it's cleared, and then the driver has to be started" {
  var rig = running_rig(quick)
  rig.trip()
  expect rig.cycle(0, 0) fails :overcurrent
  rig.stop()
  expect rig.start() fails :overcurrent
  expect rig.cycle(0, 0) fails :overcurrent
  rig.clear_fault()
  expect rig.cycle(0, 0) fails :not_started
  expect not rig.finish_period()

  rig.start()
  for _ in 0..2 { expect rig.cycle(0, 0) == :unmeasured }
  expect rig.cycle(0, 0) == :all_three(steady)
}

test "a fault can't be cleared while the current is still too high" {
  var rig = running_rig(quick)
  expect rig.board.run_until_interrupt() == :period_started  // The rig leaves this one pending.
  rig.board.motor.amps = [20.0, -10.0, -10.0]
  expect rig.board.run_until_interrupt() == :overcurrent
  rig.trip()
  expect rig.clear_fault() fails :overcurrent
  expect rig.start() fails :overcurrent
}

test "clearing a trip that the driver hasn't seen doesn't bring the switches back" {
  var rig = running_rig(quick)
  rig.trip()
  rig.clear_fault()
  for _ in 0..2 { expect not rig.finish_period() }
}

test "a fault keeps its first cause, and one clearing ends a later overcurrent too" {
  var rig = Rig()
  rig.begin()
  _ = rig.finish_period()
  expect rig.next_reading() fails :missed_deadline
  rig.trip()
  expect rig.read_currents() fails :missed_deadline
  expect rig.start() fails :missed_deadline
  expect rig.set_voltage() fails :missed_deadline

  rig.clear_fault()
  rig.begin()
  expect rig.next_reading([2248, 2198]) == all_three(2_000_000, -500_000, -1_500_000)
}

test "clearing the fault of a running driver that has none stops it" {
  var rig = Rig()
  rig.begin()
  expect rig.finish_period()
  expect rig.clear_fault() succeeds
  expect not rig.finish_period()
  expect rig.driver.state == :stopped
  expect rig.read_currents() fails :not_started
  expect rig.set_voltage() fails :not_started
}

// Any calls, in any order.

type Step =
  | cycle(Amplitude, Angle)
  | run_a_while(Angle)
  | wait(u8)
  | start
  | stop
  | trip
  | clear_fault

fn check_cycle(edit rig: Rig, amplitude: Amplitude, angle: Angle) {
  reading = rig.cycle(amplitude, angle) catch _ { return }
  expect reading == :unmeasured or is_true(reading)
}

test "whatever is called when, readings are true and a trip holds until a clear and a start" (
  steps: List<Step>,
) {
  var rig = running_rig(quick), is_latched = false, is_started = true
  rig.may_spoil_samples = true
  for step in steps {
    match step {
      :cycle(amplitude, angle) => check_cycle(edit rig, amplitude, angle)
      :run_a_while(angle) => for i in 0..4 {
        check_cycle(edit rig, 60_000, angle +% u16(i * 11_000))
      }
      :wait(ticks) => for _ in 0..Int(ticks) { rig.board.run_tick() }
      :start => {
        rig.start() catch _ {}
        is_started = not is_latched
      }
      :stop => {
        rig.stop()
        is_started = false
      }
      :trip => {
        rig.trip()
        (is_latched, is_started) = (true, false)
      }
      :clear_fault => {
        rig.clear_fault()
        (is_latched, is_started) = (false, false)
      }
    }

    if not is_started { expect not rig.finish_period() }
  }
}
