// Starting and stopping, and the period of the first voltage.

import monoshunt { Amplitude, Angle, Bridge }
import ./preempted { Preempted, preempted_cycle }
import ./rig { Rig, Setup, all_three, is_true, quick, run_to_period_end, running_rig, steady }

// Starts as start-up code does, this far into a period whose interrupt is still waiting.
fn start_at(edit rig: Rig, tick: Int) {
  for _ in 0..1000 + tick { rig.board.run_tick() }
  rig.start()
  rig.set_voltage(0, 0)
}

// Handles the first interrupt after the first voltage, as soon as the board gives it.
fn handle_first_interrupt(edit rig: Rig) {
  expect rig.board.run_until_interrupt() == :period_started
  expect rig.read_currents() == :unmeasured
  rig.set_voltage(0, 0)
}

test "nothing moves until the driver is started and given a voltage" {
  var rig = Rig(quick)
  expect rig.cycle(1000, 0) fails :not_started
  rig.start()
  expect not rig.finish_period()
  _ = rig.cycle(1000, 0)
  expect not rig.finish_period()
  expect rig.finish_period()
}

test "the first currents arrive two periods after the first voltage" {
  var rig = Rig(quick)
  rig.start()
  for _ in 0..2 { expect rig.cycle(0, 0) == :unmeasured }
  expect rig.cycle(0, 0) == :all_three(steady)
}

test "starting a driver that's running doesn't disturb it" {
  var rig = running_rig(quick)
  rig.start()
  expect rig.driver.state == :running
  expect rig.cycle(0, 0) == :all_three(steady)
}

test "stopping turns everything off, and a restart reports nothing from before it" {
  var rig = running_rig(quick)
  rig.stop()
  expect not rig.finish_period()
  rig.start()
  for _ in 0..2 { expect rig.cycle(0, 0) == :unmeasured }
  expect rig.cycle(0, 0) == :all_three(steady)
}

test "a stop undoes a start that has had no voltage" {
  var rig = Rig()
  rig.start()
  rig.stop()
  expect rig.read_currents() fails :not_started
  expect rig.set_voltage() fails :not_started
}

// The first voltage may come at any moment.

test "start-up code may set the first voltage at any tick, with an interrupt waiting" {
  set_time_limit(120s)
  var rig = Rig()
  start_at(edit rig, each(0..1000))
  handle_first_interrupt(edit rig)
  second = rig.cycle(0, 0)
  expect second == :unmeasured or second == all_three(0, 0, 0)
  for _ in 0..2 { expect rig.cycle(0, 0) == all_three(0, 0, 0) }
}

test "a period may end anywhere in the first set_voltage" {
  var rig = Rig(Setup { motor: quick.motor })
  rig.board.periods = each(0, u32.max_value())
  rig.start()

  // The second is in another sector than the voltages that follow, so a mix-up would swap wires.
  (amplitude, angle): (Amplitude, Angle) = each((0, 0), (30_000, 30_000))
  var bridge = Preempted { board: rig.board, event: :period_ends, operations_left: each(0..5) }
  with Bridge = edit bridge { rig.driver.set_voltage(amplitude, angle) }
  expect bridge.operations_left < 0
  rig.board = bridge.board

  handle_first_interrupt(edit rig)
  expect rig.cycle(0, 0) == :unmeasured
  for _ in 0..3 { expect rig.cycle(0, 0) == :all_three(steady) }
}

test "a late start measures truly, and doesn't fault" {
  var rig = Rig(quick), operations_left = each(0..9)
  for _ in 0..5 {
    if preempted_cycle(edit rig, :period_ends, edit operations_left) is some(reading) {
      expect reading == :unmeasured or is_true(reading)
    }

    was_on = rig.finish_period()
    expect not was_on or rig.driver.state == :running
  }

  expect rig.driver.state == :running
}

test "two periods that end during the first set_voltage are a missed period" {
  var rig = Rig(quick)
  rig.start()
  var bridge = Preempted { board: rig.board, event: :two_periods_end, operations_left: each(1..5) }
  with Bridge = edit bridge { expect rig.driver.set_voltage(0, 0) fails :missed_deadline }
  for _ in 0..2 { expect not run_to_period_end(edit bridge.board) }
}

// The rest of its period.

test "in the period of the first voltage, readings are unmeasured and a voltage replaces it" {
  var rig = Rig(quick)
  rig.start()
  rig.set_voltage(0, 0)
  for _ in 0..each(0..4) { expect rig.read_currents() == :unmeasured }
  rig.set_voltage(65_535, 10_923)
  expect not rig.finish_period()
  expect rig.read_currents() == :unmeasured
  expect rig.cycle(0, 0) == :only_one(:c, steady.c)
}

test "in the period of the first voltage, both calls notice the latch" {
  var rig = Rig()
  start_at(edit rig, each(0, 500, 998, 999))
  rig.trip()
  if each(true, false) {
    expect rig.board.run_until_interrupt() == :period_started
    expect rig.read_currents() fails :overcurrent
  } else {
    expect rig.set_voltage(0, 0) fails :overcurrent
  }

  for _ in 0..3 { expect not rig.finish_period() }
}

test "a waiting interrupt's reading may run into the next period, but its voltage is then late" {
  var rig = Rig()
  start_at(edit rig, 500)
  var bridge = Preempted { board: rig.board, event: :period_ends, operations_left: each(1..3) }
  with Bridge = edit bridge {
    expect rig.driver.read_currents() == :unmeasured
    expect rig.driver.set_voltage(0, 0) fails :missed_deadline
  }
}

test "only the first set_voltage may run into the next period" {
  var rig = Rig()
  start_at(edit rig, 500)
  handle_first_interrupt(edit rig)
  var bridge = Preempted { board: rig.board, event: :period_ends, operations_left: each(0..3) }
  with Bridge = edit bridge { expect rig.driver.set_voltage(0, 0) fails :missed_deadline }
}

// After that period, the usual rules apply.

test "after the period of the first voltage, a skipped period is a fault" {
  var rig = Rig()
  start_at(edit rig, each(0, 500, 998, 999))
  handle_first_interrupt(edit rig)
  _ = rig.finish_period()
  expect rig.cycle(0, 0) fails :missed_deadline
}

test "after the period of the first voltage, a second reading is a fault" {
  var rig = Rig()
  start_at(edit rig, 500)
  handle_first_interrupt(edit rig)
  _ = rig.cycle(0, 0)
  expect rig.read_currents() fails :missed_deadline
}
