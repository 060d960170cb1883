// Runs a simulated pump up to speed, and jams it. Then it shows what a band does for a held rotor.

import math
import monoshunt { Amplitude, Angle, Band, Bridge, Driver, Reading, Sensor, Timing, Wire }
import monoshunt/simulator { Board, Hardware, Side }

const periods_per_second = 20_000
const supply_millivolts = 325_000

type Pump { driver: Driver, board: Board, angle: Angle = 0 }

fn Pump.new(band: Band? = none) -> Pump {
  // A 20 MHz timer, so a tick is 50 ns.
  timing = Timing(period: 1000, dead_time: 20, settle_time: 60, sample_time: 10)
  sensor = Sensor { zero_code: 2048, highest_code: 4095, microamps_per_code: 10_000 }
  var pump = Pump {
    driver: Driver(timing, sensor, band_microamps: band),
    board: Board(Hardware { timing, sensor, ticks_per_second: 20e6 }),
  }

  with Bridge = edit pump.board { pump.driver.start() }
  pump
}

// Handles interrupts as firmware would, up to and including the next period's.
fn Pump.run_period(edit self, millihertz: Int) -> Reading {
  while @board.run_until_interrupt() == :overcurrent {
    with Bridge = edit @board { monoshunt.on_overcurrent() }
  }

  // The simplest control there is: the voltage rises with the speed.
  millivolts = u32(30_000 + millihertz * 28 / 10)
  amplitude =
    @driver.amplitude_for(millivolts, supply_millivolts) else panic("the top speed is in reach")
  @angle = @angle +% u16(millihertz * 65_536 / 1000 / periods_per_second)

  with Bridge = edit @board {
    reading = @driver.read_currents()
    @driver.set_voltage(amplitude, @angle)
    reading
  }
}

// Draws the period that's starting, from a copy of the board.
fn draw_period(original: Board) {
  var board = copy original
  var rows: List<Text> = ["", "", ""]
  for tick in 0..1000 {
    board.run_tick()
    if tick % 13 != 0 { continue }
    for wire, side in board.switches() { rows[wire].add(symbol(side)) }
  }

  for wire in Wire.all { Console.print("  {wire.name}  {rows[Int(wire)]}") }
}

table symbol(side: Side) -> Str {
  :high    => "#"
  :low     => "_"
  :neither => "."
}

fn column(amps: F64) -> Text { amps.to_fixed(2).pad_start(7) }

fn measured_column(reading: Reading, wire: Wire) -> Text {
  match reading {
    :all_three(currents) => column(F64(currents.of(wire)) / 1e6)
    :only_one(measured, microamps) if measured == wire => column(F64(microamps) / 1e6)
    else => "      -"
  }
}

// Speeds up to 100 Hz in 0.4 s, and holds it for another 0.1 s.
fn speed_up(edit pump: Pump) {
  Console.print("\n   ms   Hz    measured a, b, c (A)      true a, b, c (A)   all three")
  var complete = 0
  for period in 1..=10_000 {
    reading = pump.run_period(min(period * 25 / 2, 100_000))
    complete += Int(reading is :all_three(_))
    if period % 1000 != 0 { continue }

    motor = pump.board.motor
    hertz = (motor.speed / math.tau).to_fixed(0).pad_start(5)
    measured = Wire.all.map(wire => measured_column(reading, wire)).join("")
    actual = motor.amps.map(amps => column(amps)).join("")
    Console.print(
      "{"{period / 20}".pad_start(5)}{hertz}   {measured} {actual}{"{complete / 10}%".pad_start(12)}"
    )
    complete = 0
  }
}

fn jam(edit pump: Pump) {
  pump.board.motor.is_jammed = true
  for period in 0..1000 {
    _ = pump.run_period(100_000) catch problem {
      Console.print("\nThe impeller jams. Within {(period + 1) * 50} us, {problem}:")
      draw_period(pump.board)
      return
    }
  }

  panic("a jam draws enough current to trip")
}

// Holds the rotor at the starting voltage, and returns the mean currents once they've settled.
fn held_currents(band: Band?) -> [F64; 3] {
  var pump = Pump(band), means = [0.0; 3]
  pump.board.motor.is_jammed = true
  for _ in 0..600 { _ = pump.run_period(0) }
  for _ in 0..1000 {
    pump.board.run_tick()
    for wire, amps in pump.board.motor.amps { means[wire] += amps / 1000.0 }
  }

  means
}

fn compare_bands() {
  Console.print(
    "\nWith the rotor held, 30 V should drive 4.33 A through wire a. The pauses take half of"
  )
  Console.print("that voltage, unless the driver has a band. The mean currents in a, b and c (A):")
  Console.print("  no band      {held_currents(none).map(amps => column(amps)).join("")}")
  Console.print("  band of 0.2 A{held_currents(200_000).map(amps => column(amps)).join("")}")
}

fn main() {
  var pump = Pump()
  for _ in 0..2 { _ = pump.run_period(0) }
  Console.print("One period at a low voltage (# high, _ low, . both off). Centered, these pulses")
  Console.print("would rise almost together, so they've been shifted apart:")
  draw_period(pump.board)
  speed_up(edit pump)
  jam(edit pump)
  compare_bands()
}
