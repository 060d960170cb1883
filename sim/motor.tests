fn hold(edit motor: Motor, volts: [F64; 3]) {
  for _ in 0..20_000 {
    motor.apply(volts, 0.00005)
    motor.turn(0.00005)
  }
}

test "a jammed motor obeys Ohm's law" {
  var motor = Motor { is_jammed: true }
  hold(edit motor, [12.0, 0.0, 0.0])
  for i, amps in [2.0, -1.0, -1.0] { expect (motor.amps[i] - amps).abs() < 0.001 }
}

test "a free rotor lines up with the wire that's high" {
  var motor = Motor {}
  hold(edit motor, [0.0, 12.0, 0.0])
  expect (motor.angle - tau / 3.0).abs() < 0.001
}
