// Cuts into the driver's calls, between their hardware operations.

import monoshunt { Bridge, Codes, Reading, Settings, on_overcurrent }
import monoshunt/simulator { Board }
import ./rig { Rig, run_to_period_end }

// A board on which something else happens just before one of the driver's operations.
pub data Preempted { board: Board, event: Event, operations_left: Int }
pub type Event = overcurrent | period_ends | two_periods_end

fn Preempted.count(edit self) {
  if @operations_left == 0 {
    match @event {
      :overcurrent => with Bridge = edit @board { on_overcurrent() }
      :period_ends => _ = run_to_period_end(edit @board)
      :two_periods_end => for _ in 0..2 { _ = run_to_period_end(edit @board) }
    }
  }

  @operations_left -= 1
}

pub Preempted is Bridge {
  fn load(edit self, settings: Settings) {
    @count()
    with Bridge = edit @board { Bridge.load(settings) }
  }

  fn codes(edit self) -> Codes {
    @count()
    with Bridge = edit @board { Bridge.codes() }
  }

  fn period_number(edit self) -> u32 {
    @count()
    with Bridge = edit @board { Bridge.period_number() }
  }

  fn enable(edit self) {
    @count()
    with Bridge = edit @board { Bridge.enable() }
  }

  fn disable(edit self) {
    @count()
    with Bridge = edit @board { Bridge.disable() }
  }

  fn trip(edit self) {
    @count()
    with Bridge = edit @board { Bridge.trip() }
  }

  fn is_tripped(edit self) -> Bool {
    @count()
    with Bridge = edit @board { Bridge.is_tripped() }
  }

  fn clear_trip(edit self) {
    @count()
    with Bridge = edit @board { Bridge.clear_trip() }
  }
}

// Starts the driver and handles one period, with a preemption if the count runs out.
pub fn preempted_cycle(edit rig: Rig, event: Event, edit operations_left: Int) -> Reading? {
  angle = u16.wrap(Int(rig.board.periods) * 24_064)  // Each period is in a new sector.
  var bridge = Preempted { board: rig.board, event, operations_left }, reading: Reading? = none
  with Bridge = edit bridge {
    {
      rig.driver.start()
      reading = rig.driver.read_currents()
      rig.driver.set_voltage(30_000, angle)
    } catch _ {}
  }

  rig.board = bridge.board
  operations_left = bridge.operations_left
  reading
}
